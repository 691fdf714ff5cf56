// The baked trays, with the weights responsible for each failure.
import extra/tui { Frame, Style }
import ./account { Account, BakedTray }
import ./inspector { loaves_per_tray }
import ./order { miss_charge }
import ./paint
import ./tray_picture

const trays_top = 7
const complaints_top = 16

pub fn draw(edit frame: Frame, account: Account) {
  (face, remark) = reaction(account.trays.count(tray => not tray.findings.has_passed()))
  paint.lines(
    edit frame,
    4,
    2,
    ["  ▄▄▄▄▄  ", " ▄█████▄ ", "", " ▄▄▄▄▄▄▄ ", "▐███ ███▌"],
    paint.steel,
  )
  frame.put(5, 4, face, paint.dough)
  frame.put(16, 3, "The town inspector weighs the trays.", paint.faint)
  frame.put(16, 4, "\"{remark}\"", paint.plain)

  for tray in account.trays {
    tray_picture.draw_baked(edit frame, trays_top, tray)
    left = tray_picture.left_of(tray.bread)
    for row, (text, style) in verdict_lines(tray) + order_lines(tray) {
      frame.put(left, complaints_top + row, text, style)
    }
  }
}

fn verdict_lines(tray: BakedTray) -> List<(Text, Style)> {
  if tray.findings.has_passed() {
    return [("{paint.grams(tray.given_away())} given away", paint.faint)]
  }

  var lines = complaints(tray).map(line => (line, paint.plain))
  lines.push(("Fined {paint.money(tray.fine())}", paint.bad))
  lines
}

fn order_lines(tray: BakedTray) -> List<(Text, Style)> {
  order = tray.order else return []
  if tray.has_met_order() {
    return [("Order met: {paint.money(order.payment)}", paint.good)]
  }

  var lines = tray.over_places().map(place => {
    ("Loaf {place + 1} is {paint.grams(tray.loaves[place])} > {order.maximum}", paint.plain)
  })

  lines.push(("Order missed: {paint.money(-miss_charge)}", paint.bad))
  lines
}

table reaction(failed_trays: Int) -> (Str, Str) {
  0    => ("( ^_^ )", "An honest dozen. How very disappointing.")
  1    => ("( o_O )", "Well, well. What have we here?")
  2    => ("( ¬_¬ )", "Once is an accident, baker.")
  else => ("( >_< )", "I shall need a longer pencil.")
}

fn complaints(tray: BakedTray) -> List<Text> {
  findings = tray.findings
  var lines = findings.light_places.map(place => {
    "Loaf {place + 1} is {paint.grams(tray.loaves[place])} < {tray.limits.lightest}"
  })

  if findings.grams_short > 0 {
    lines.push("Total is {paint.grams(tray.total())} < {Int(tray.limits.total).with_commas()}")
  }

  if findings.missing_loaves > 0 {
    lines.push("Only {tray.loaves.size} of {loaves_per_tray} loaves")
  }

  lines
}
