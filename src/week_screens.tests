import ./bakers { Baker, monday_morning }
import ./fixtures { account_for, mixed_friday }
import ./paint { money }
import ./reading { rows_of }

test "the title promises only that the chalk marks are about right" {
  var frame = Frame.new((paint.width, paint.height))
  draw_title(edit frame)
  expect frame.text().contains("The chalk marks are about right for an even rope.")
}

test "the title explains orders, above the keys" {
  var frame = Frame.new((paint.width, paint.height - 1))
  draw_title(edit frame)
  rows = rows_of(frame)
  expect rows.has("Each morning, 1, 2 or 3 takes an order. It pays if its tray passes")
  expect rows.has("with no baked loaf over the maximum. Missing it costs 50p.")
}

test "the book's figures are trays passed, orders, dough given away, fines and profit" {
  close = account_for([[22, 22, 22, 23], [33, 33, 34, 34], [44, 44, 45, 45]], binned_slices: 5)
  fined = account_for([[22, 22, 22, 22], [40, 40, 40, 40], [44, 44, 45, 45]], binned_slices: 5)
  expect figures([fined]) == ["2 of 3", "0 of 0", "484 g", "£1.04", "£2.35"]
  expect figures([fined, close, fined]) == ["7 of 9", "0 of 0", "986 g", "£2.08", "£8.58"]
}

test "the book has the orders met out of those taken" {
  (ordered, plain) = (mixed_friday(is_ordered: true), mixed_friday(is_ordered: false))
  expect figures([ordered]) == ["2 of 3", "1 of 3", "310 g", "£1.07", "£2.82"]
  expect figures([plain]) == ["2 of 3", "0 of 0", "310 g", "£1.07", "£2.62"]
  expect figures([ordered, plain, ordered])[1] == "2 of 6"
}

// No two of its days have the same figures.
fn uneven_week() -> Game {
  var game = monday_morning(1)
  for baker in [Baker.exact, :generous, :mean, :chalk, :exact] { baker.play_day(edit game) }
  game
}

test "each day has its own row in the book, and the week's row adds them up" {
  game = uneven_week()
  var frame = Frame.new((paint.width, paint.height))
  draw_summary(edit frame, game)
  rows = rows_of(frame)
  expect rows.has("Trays passed Orders Given away Fines Profit")

  var passed = 0, given_away = 0, fines = 0, profit = 0
  for index, title in ["Monday", "Tuesday", "Wednesday", "Thursday", "Friday"] {
    day = game.accounts[index]
    unfined = day.trays.count(tray => tray.fine() == 0)
    pence = "{money(day.fines())} {money(day.profit())}"
    expect rows.has("{title} {unfined} of 3 0 of 0 {day.given_away.with_commas()} g {pence}")

    passed += unfined
    given_away += day.given_away
    fines += day.fines()
    profit += day.profit()
  }

  pence = "{money(fines)} {money(profit)}"
  expect rows.has("The week {passed} of 15 0 of 0 {given_away.with_commas()} g {pence}")
  expect game.till() == profit and rows.has(standing(profit).0)
}

test "the header has the day, and the profit so far" {
  var game = monday_morning(1), frame = Frame.new((paint.width, paint.height))
  for baker in [Baker.exact, :mean] { baker.play_day(edit game) }
  draw_header(edit frame, game)
  till = money(game.accounts[0].profit() + game.accounts[1].profit())
  expect rows_of(frame)[0] == "An Honest Dozen Wednesday, day 3 of 5 Till {till}"
}

test "the rank changes at £0, £8, £12, £19 and £24" {
  ranks = [
    "In the pillory",
    "Floor sweeper",
    "Apprentice",
    "Journeyman",
    "Master baker",
    "By royal appointment",
  ]
  for below, pence in [0, 800, 1200, 1900, 2400] {
    expect standing(pence - 1).0 == ranks[below] and standing(pence).0 == ranks[below + 1]
  }
}

test "a journeyman and a master are told the next step" {
  expect standing(1899).1.contains("£19")
  expect standing(each(1900, 2399)).1.contains("£24")
}
