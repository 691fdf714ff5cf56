// What's shown before and after the week, and the line above each of its days.
import extra/tui { Frame, Style }
import ./account { Account }
import ./day { Day }
import ./game { Game }
import ./order { miss_charge }
import ./paint

pub fn draw_title(edit frame: Frame) {
  paint.centered(edit frame, 1, "A N   H O N E S T   D O Z E N", paint.heading)
  rope = ["▁▁▂▄▆▇▇▆▄▂▁      ▁▂▃▄▄▃▂▂▃▅▆▇    ▇▆▄▂▁", "███████████▇▆▅▅▆▇████████████    █████▇▆▅"]
  paint.lines(edit frame, 8, 4, rope, paint.dough)
  paint.lines(edit frame, 37, 3, ["▜██▛", " ▐▌", " ▐▌"], paint.blade)
  frame.put(53, 5, "▄▆▆▄  ▄▆▆▆▄  ▄▆▆▆▆▄", paint.crust)

  rules = """
    Cut a dozen loaves a day, by eye: four for each of three trays.
    Space drops the knife. Then 1, 2 or 3 flicks the piece to a tray,
    where you learn what it weighs, or X throws it in the bin.

    The chalk marks are about right for an even rope. Cut sooner where
    it swells and later where it thins. A blister (°) by the mixer is
    a bubble, which sinks out of sight and weighs nothing.

    Loaves lose weight in the oven. The inspector then fines a tray
    if its lightest loaf or its total is under the posted limit.
    So make up for a short loaf with a longer one, but not by much:
    every gram over the limit is dough that you gave away.

    Each morning, 1, 2 or 3 takes an order. It pays if its tray passes
    with no baked loaf over the maximum. Missing it costs {miss_charge}p.
    """
  paint.lines(edit frame, 8, 7, rules.lines(), paint.plain)
}

pub fn draw_header(edit frame: Frame, game: Game) {
  frame.put(0, 0, "An Honest Dozen", paint.heading)
  day = "{game.day.title}, day {Int(game.day) + 1} of {Day.all.size}"
  till = "Till {paint.money(game.till())}"
  paint.right_aligned(edit frame, paint.width, 0, "{day}    {till}", paint.plain)
}

pub fn draw_summary(edit frame: Frame, game: Game) {
  paint.centered(edit frame, 3, "The week's book", paint.heading)
  headings: [Text; 5] = ["Trays passed", "Orders", "Given away", "Fines", "Profit"]
  draw_row(edit frame, 5, "", headings, paint.faint)
  for index in 0..game.accounts.size {
    cells = figures(game.accounts[index..index + 1])
    draw_row(edit frame, 7 + index, Day.all[index].title, cells, paint.plain)
  }

  for row in [6, 12] { paint.centered(edit frame, row, "─".repeat(72), paint.faint) }
  draw_row(edit frame, 13, "The week", figures(game.accounts), paint.heading)

  (rank, remark) = standing(game.till())
  paint.centered(edit frame, 16, rank, paint.heading)
  paint.centered(edit frame, 17, remark, paint.plain)
  paint.centered(edit frame, 20, "This week's dough was --seed {game.seed}", paint.faint)
}

fn figures(accounts: [Account]) -> [Text; 5] {
  passed = accounts.sum(account => account.trays.count(tray => tray.findings.has_passed()))
  met = accounts.sum(account => account.trays.count(tray => tray.has_met_order()))
  taken = accounts.sum(account => account.trays.count(tray => tray.order is not none))
  [
    "{passed} of {accounts.sum(account => account.trays.size)}",
    "{met} of {taken}",
    paint.grams(accounts.sum(account => account.given_away)),
    paint.money(accounts.sum(account => account.fines())),
    paint.money(accounts.sum(account => account.profit())),
  ]
}

fn draw_row(edit frame: Frame, row: Int, title: Str, cells: [Text; 5], style: Style) {
  frame.put(4, row, title, style)
  for index, cell in cells {
    paint.right_aligned(edit frame, 28 + index * 12, row, cell, style)
  }
}

// A faultless week makes about £18, and all its orders pay £10.50 more.
fn standing(pence: Int) -> (Text, Text) {
  if pence >= 2400 {
    return ("By royal appointment", "The palace will have no other bread.")
  }

  if pence >= 1900 {
    return ("Master baker", "The town sets its scales by your eye. A royal appointment takes £24.")
  }

  if pence >= 1200 {
    return ("Journeyman", "Good, honest work. A master makes £19.")
  }

  if pence >= 800 {
    return ("Apprentice", "The shop stays open. A journeyman makes £12.")
  }

  if pence >= 0 {
    return ("Floor sweeper", "Here's your broom. An apprentice makes £8.")
  }

  ("In the pillory", "At least the loaves that they throw are light.")
}
