// The day's closing account. Each of its two columns adds up to its last line.
import extra/tui { Frame, Style }
import ./account { Account, dough_cost }
import ./paint

const left = 14
const grams_end = 54
const pence_end = 66

data Line { title: Text, grams: Int? = none, pence: Int? = none, style: Style = paint.plain }

fn dough_line(title: Str, grams: Int, style: Style = paint.plain) -> Line {
  Line { title, grams, pence: -dough_cost(grams), style }
}

fn entries(account: Account) -> List<Line> {
  (fines, charges) = (account.fines(), account.order_charges())
  [
    Line { title: "Bread sold", pence: account.sales() },
    dough_line("Dough that customers paid for", account.sold),
    dough_line("Lost in the oven", account.lost_in_oven),
    dough_line("Scraps in the bin", account.binned),
    Line { title: "Scraps kept for leaven", grams: account.leftover },
    dough_line("Dough given away", account.given_away, paint.doubtful),
    Line {
      title: "Fines for short weight",
      pence: -fines,
      style: if fines == 0 { paint.good } else { paint.bad },
    },
    Line { title: "Orders met", pence: account.order_payments() },
    Line {
      title: "Orders missed",
      pence: -charges,
      style: if charges == 0 { paint.plain } else { paint.bad },
    },
  ]
}

fn totals(account: Account) -> List<Line> {
  profit = account.profit()
  [
    Line { title: "Dough that left the mixer", grams: account.mixed },
    Line { title: if profit < 0 { "Loss" } else { "Profit" }, pence: profit, style: paint.heading },
  ]
}

pub fn draw(edit frame: Frame, account: Account) {
  paint.centered(edit frame, 4, "The closing account", paint.heading)
  var row = 6
  for group in [entries(account), totals(account)] {
    frame.put(left, row, "─".repeat(pence_end - left), paint.faint)
    for index, line in group { draw_line(edit frame, row + 1 + index, line) }
    row += 1 + group.size
  }
}

fn draw_line(edit frame: Frame, row: Int, line: Line) {
  frame.put(left, row, line.title, line.style)
  if line.grams is some(grams) {
    paint.right_aligned(edit frame, grams_end, row, paint.grams(grams), line.style)
  }

  if line.pence is some(pence) {
    paint.right_aligned(edit frame, pence_end, row, paint.money(pence), line.style)
  }
}
