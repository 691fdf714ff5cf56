// Whole days and weeks, played from one screen to the next.
import ./bakers { Baker, cut_to, monday_morning, morning_of }
import ./bread { Bread }
import ./day { Day, news }
import ./fixtures { Share }
import ./game { Game, rolling_thirteenth }
import ./paint
import ./player { Player }
import ./reading { styles_of }

test "Monday of --seed 7 starts as the README shows" {
  var player = Player(Game(7))
  player.press("\r")
  trays = """
    ╭ 1 Cobs ────────────────╮ ╭ 2 Bloomers ────────────╮ ╭ 3 Farmhouses ──────────╮
    │ ····                   │ │ ······                 │ │ ········               │
    │ ····                   │ │ ······                 │ │ ········               │
    │ ····                   │ │ ······                 │ │ ········               │
    │ ····                   │ │ ······                 │ │ ········               │
    │ Aim for 470 g raw      │ │ Aim for 700 g raw      │ │ Aim for 930 g raw      │
    ├ at least, once baked ──┤ ├ at least, once baked ──┤ ├ at least, once baked ──┤
    │ each 320   total 1,600 │ │ each 480   total 2,400 │ │ each 640   total 3,200 │
    ╰ Max 460 g pays £0.60 ──╯ ╰ Max 660 g pays £1.20 ──╯ ╰ Max 960 g pays £0.30 ──╯
    """
  expect player.look().contains(trays)
  player.press("1")
  expect player.borders()[0] == "Max 460 g: open"
  expect player.look_at(:cob).contains("Cut 470 to 510 g")
}

test "each day's limits are posted in the bakery, and are the same at the inspection" {
  (day, lightest) = each(
    (Day.monday, [320, 480, 640]),
    (Day.tuesday, [328, 492, 656]),
    (Day.wednesday, [340, 510, 680]),
    (Day.thursday, [352, 528, 704]),
    (Day.friday, [360, 540, 720]),
  )

  totals = ["1,600", "2,400", "3,200"]
  posted = List.filled_by(3, tray => "each {lightest[tray]}   total {totals[tray]}")

  var player = Player(morning_of(day, 1))
  expect player.look().contains("The oven takes 10-14%") and player.look().contains(news(day))
  for tray, bread in Bread.all { expect player.look_at(bread).contains(posted[tray]) }

  player.cut_dozen(:mean)
  player.press("\r")
  for tray, bread in Bread.all {
    shown = player.look_at(bread)
    expect shown.contains(posted[tray]) and shown.contains("FAIL")
  }
}

test "a light loaf is red in the bakery, and so is its tray's verdict" {
  var player = Player(rolling_thirteenth([360, 300, 480, 480], none, piece: 0))
  expect player.look().contains("360 g risky") and player.look().contains("300 g light")
  expect styles_of(player.frame(), "risky") == [paint.doubtful]

  // The word is in the thirteenth's prompt, beside the loaf and in the advice.
  expect styles_of(player.frame(), "light") == [paint.plain, paint.bad, paint.bad]

  player.press("\r")
  expect player.look().contains("Well, well. What have we here?")
  expect styles_of(player.frame(), "FAIL") == [paint.bad]
  expect styles_of(player.frame(), "PASS") == [paint.good, paint.good]
}

test "an order that's still open when the dough runs out is missed" {
  var player = Player(monday_morning(1))
  player.press("1 ")
  cut_to(edit player.app.game, :cob, 468)
  while not player.app.game.bench.has_run_out() { player.app.game.tick() }
  expect player.look_at(:cob).contains("468 g    +2") and player.borders()[0] == "Max 440 g: open"

  player.press("\r")
  expect player.look().contains("I shall need a longer pencil.")
  cobs = player.look_at(:cob)
  expect cobs.contains("Only 1 of 4 loaves") and cobs.contains("Order missed: -£0.50")
  expect player.look().count("Order missed") == 1
}

test "what the bakery says of a tray comes true at the inspection" (
  seed: u32,
  day: Day,
  shares: [[Share; 4]; 3],
  is_ordered: [Bool; 3],
) {
  var player = Player(morning_of(day, seed))
  for tray in 0..3 {
    if is_ordered[tray] { player.press("{tray + 1}") }
  }

  player.press(" ")
  for tray, bread in Bread.all {
    for share in shares[tray] {
      cut_to(edit player.app.game, bread, bread.grams * share / 100)
    }
  }

  forecasts = Bread.all.map(bread => player.look_at(bread))
  player.press("\r")
  for tray, bread in Bread.all {
    (before, after) = (forecasts[tray], player.look_at(bread))
    if before.contains("Safe") { expect after.contains("PASS") }
    if before.contains("too light") { expect after.contains("FAIL") }
    expect after.contains("FAIL") != after.contains("PASS")
    expect after.contains("FAIL") == after.contains("Fined")
    expect after.contains("FAIL") == after.contains(" g < ")

    (light, risky) = (before.count("g light"), before.count("g risky"))
    expect light <= after.count("g light") <= light + risky
    expect after.count("g light") + after.count(" g > ") == after.count("Loaf ")

    expect after.count("Order m") == if is_ordered[tray] { 1 } else { 0 }
    if before.contains(": sure") { expect after.contains("Order met") }
    if before.contains(": lost") { expect after.contains("Order missed") }

    (heavy, plump) = (before.count("g heavy"), before.count("g plump"))
    expect heavy <= after.count(" g > ") <= heavy + plump
    expect is_ordered[tray] or heavy + plump == 0
  }
}

test "a week is played from the title to the book, and then another begins" {
  var player = Player(Game(7))
  expect player.look().contains("Cut a dozen loaves a day")
  for day in ["Monday", "Tuesday", "Wednesday", "Thursday", "Friday"] {
    player.press("\r")
    expect player.look().contains(day)
    expect player.look().contains("↑1") == (day != "Friday")
    player.cut_dozen(:exact)
    expect player.look().count("Safe") == 3
    player.press("\r")
    expect player.look().count("PASS") == 3
    player.press(" ")
    expect player.look().contains("The closing account")
    expect player.look().contains(paint.grams(player.app.game.bench.tally().mixed))
  }

  // An Enter too many leaves the book open.
  player.press("\r\r")
  book = player.look()
  expect book.contains("15 of 15") and book.contains("Journeyman") and book.contains("--seed 7")

  (key, seed) = each(("r", 7), ("n", 8))
  player.press(key)
  expect player.app.game.seed == seed and player.app.game.accounts.is_empty()
}

test "the seed after the last is 0" {
  var player = Player(Baker.exact.play_week(u32.max_value()))
  player.press("N")
  expect player.app.game.seed == 0
}

test "a sharp eye that takes every order earns a royal appointment" {
  var player = Player(monday_morning(7))
  for _ in Day.all {
    player.press("123")
    player.cut_dozen(:exact)
    player.press("\r \r")
  }

  expect player.look().contains("By royal appointment")
}
