// These tests play the game through its keys and its screen, with no terminal.
import ./bakers { Baker, Scene, cut_to, game_at, monday_morning, morning_of }
import ./bread { Bread }
import ./day { Day, news }
import ./fixtures { Share, sure_cobs }
import ./game { rolling_thirteenth }
import ./player { Player, plain_tally, rolling_for, with_cobs_full }

test "the belt waits for Space, and then moves a slice at each beat" {
  var player = Player(monday_morning(1))
  player.wait(5)
  expect player.look().contains("Space starts the belt.")
  player.press(" ")
  player.wait(7)
  expect player.app.game.bench.slices_past_knife() == 7
}

test "the belt is quicker each day" {
  index = each(0..5)
  var player = Player(morning_of(Day.all[index], 1))
  player.press(" ")
  for _ in 0..40 { player.wait_for(50ms) }

  expect player.app.game.bench.slices_past_knife() == [20, 22, 23, 28, 30][index]
}

test "a digit or an arrow flicks the piece to its tray" {
  (key, tray) = each(("1", 0), ("2", 1), ("3", 2), ("\x1b[D", 0), ("\x1b[B", 1), ("\x1b[C", 2))
  var player = rolling_for(3)
  player.press(" {key}")
  expect player.app.game.bench.trays[tray].size == 1
}

test "X bins the piece, and the tally shows it" {
  var player = rolling_for(1)
  player.press(each(" x", " X"))
  expect player.look().contains("trays 0 g + bin 20 g")
}

test "the knife falls and the piece flies, and then both are still" {
  var player = rolling_for(20)
  player.press(" ")
  expect player.look().count("▐▌") == 5
  player.press("x")
  expect player.look().count("▐▌") == 1 and player.look().contains(" ▄▆▆▄ ")
  player.wait(8)
  expect player.app.motion is none and not player.look().contains(" ▄▆▆▄ ")
}

test "a second chop says why it did nothing" {
  var player = rolling_for(3)
  player.press("  ")
  expect player.look().contains("Flick that piece first")
}

test "the screen stops saying that there's no dough once some has passed the knife" {
  var player = rolling_for(0)
  player.press(" ")
  expect player.look().contains("no dough past the knife")
  player.wait(each(1, 50))
  expect not player.look().contains("no dough past the knife")
}

test "a chop after the rope's last piece doesn't promise more dough" {
  var player = rolling_for(0)
  player.wait(player.app.game.bench.rope.size)
  player.press(" x ")
  player.wait(5)
  expect player.look().contains("There's no dough past the knife. Enter bakes.")
}

test "a bubble shows by the mixer, hides on the belt, and shows again when it's cut" {
  var player = rolling_for(0)
  bubble = player.app.game.bench.rope.find_where(slice => slice.air > 0) else panic("no bubble")
  player.wait(bubble - 34)
  expect player.look().contains("°")
  player.wait(44)
  expect not player.look().contains("°")
  player.press(" ")
  expect player.look().contains("A bubble!")
}

test "the day's first bubble isn't cut without warning" {
  var player = Player(monday_morning(26))
  bubble = player.app.game.bench.rope.find_where(slice => slice.air > 0) else panic("no bubble")
  var was_warned = player.look().contains("°")
  player.press(" ")
  for _ in 0..=bubble {
    player.wait(1)
    if player.look().contains("°") { was_warned = true }
  }

  player.press(" ")
  expect player.look().contains("A bubble!")
  expect was_warned
}

test "a pause covers the dough" {
  var player = rolling_for(3)
  player.press(each("p", "P", "\x1b"))
  player.wait(5)
  expect player.look().contains("▚▚▚")
  expect player.app.game.bench.slices_past_knife() == 3
}

test "the belt doesn't wait for a piece on the board, or after a refusal" {
  var player = with_cobs_full()
  start = player.app.game.bench.travel
  player.wait(10)
  expect player.app.game.bench.travel == start + 10
  player.press("1")
  expect player.app.game.refusal == :tray_full
  player.wait(10)
  expect player.app.game.bench.travel == start + 20
}

test "a full tray says that it's full, however light the piece is" {
  var player = with_cobs_full()
  before = copy player.app.game.bench
  expect before.tray(:cob).all(grams => grams > 400)
  expect 150 < before.board.sum(slice => slice.grams) < 250
  player.press("1")
  expect player.look().contains("That tray is full.") and player.app.game.bench == before
}

test "a week is played from the title to the book, and then another begins" {
  var player = Player(Game(7))
  expect player.look().contains("Cut a dozen loaves a day")
  for day in ["Monday", "Tuesday", "Wednesday", "Thursday", "Friday"] {
    player.press("\r")
    expect player.look().contains(day)
    expect player.look().contains("↑1") == (day != "Friday")
    player.cut_dozen(:exact)
    expect player.look().count("Safe") == 3
    player.press("\r")
    expect player.look().count("PASS") == 3
    player.press(" ")
    expect player.look().contains("The closing account")
    expect player.look().contains(paint.grams(player.app.game.bench.tally().mixed))
  }

  // An Enter too many leaves the book open.
  player.press("\r\r")
  book = player.look()
  expect book.contains("15 of 15") and book.contains("Journeyman") and book.contains("--seed 7")

  (key, seed) = each(("r", 7), ("n", 8))
  player.press(key)
  expect player.app.game.seed == seed and player.app.game.accounts.is_empty()
}

test "a held Enter stops at the inspection, and a held Space at the account" {
  var player = Player(monday_morning(1))
  player.cut_dozen(:exact)
  player.press("\r".repeat(20))
  expect player.look().contains("The town inspector weighs the trays.")
  expect player.bottom_line() == "Space see the account   Q quit"
  player.press(" ".repeat(20))
  expect player.look().contains("The closing account") and player.look().contains("Monday")
  player.press("\r")
  expect player.look().contains("Tuesday") and player.app.game.stage is :morning
}

test "no held key takes me past an inspection, unless it's Space pressed there" {
  game = game_at(each(Scene.all), each(Day.monday, Day.friday))
  for key in ["\r", " ", "1", "2", "3", "x", "p", "q", "y", "n", "r", "\x1b"] {
    if key == " " and game.stage is :inspection { continue }

    var player = Player(game)
    for _ in 0..5 {
      player.press(key)
      expect inspections_left_behind(player.app.game) == inspections_left_behind(game)
    }
  }
}

fn inspections_left_behind(game: Game) -> Int {
  game.accounts.size - if game.stage is :inspection { 1 } else { 0 }
}

test "each day's limits are posted in the bakery, and are the same at the inspection" {
  (day, lightest) = each(
    (Day.monday, [320, 480, 640]),
    (Day.tuesday, [328, 492, 656]),
    (Day.wednesday, [340, 510, 680]),
    (Day.thursday, [352, 528, 704]),
    (Day.friday, [360, 540, 720]),
  )

  totals = ["1,600", "2,400", "3,200"]
  posted = List.filled_by(3, tray => "each {lightest[tray]}   total {totals[tray]}")

  var player = Player(morning_of(day, 1))
  expect player.look().contains("The oven takes 10-14%") and player.look().contains(news(day))
  for tray, bread in Bread.all { expect player.look_at(bread).contains(posted[tray]) }

  player.cut_dozen(:mean)
  player.press("\r")
  for tray, bread in Bread.all {
    shown = player.look_at(bread)
    expect shown.contains(posted[tray]) and shown.contains("FAIL")
  }
}

test "what the bakery says of a tray comes true at the inspection" (
  seed: u32,
  day: Day,
  shares: [[Share; 4]; 3],
  is_ordered: [Bool; 3],
) {
  var player = Player(morning_of(day, seed))
  for tray in 0..3 {
    if is_ordered[tray] { player.press("{tray + 1}") }
  }

  player.press(" ")
  for tray, bread in Bread.all {
    for share in shares[tray] {
      cut_to(edit player.app.game, bread, bread.grams * share / 100)
    }
  }

  forecasts = Bread.all.map(bread => player.look_at(bread))
  player.press("\r")
  for tray, bread in Bread.all {
    (before, after) = (forecasts[tray], player.look_at(bread))
    if before.contains("Safe") { expect after.contains("PASS") }
    if before.contains("too light") { expect after.contains("FAIL") }
    expect after.contains("FAIL") != after.contains("PASS")
    expect after.contains("FAIL") == after.contains("Fined")
    expect after.contains("FAIL") == after.contains(" g < ")

    (light, risky) = (before.count("g light"), before.count("g risky"))
    expect light <= after.count("g light") <= light + risky
    expect after.count("g light") + after.count(" g > ") == after.count("Loaf ")

    expect after.count("Order m") == if is_ordered[tray] { 1 } else { 0 }
    if before.contains(": sure") { expect after.contains("Order met") }
    if before.contains(": lost") { expect after.contains("Order missed") }

    (heavy, plump) = (before.count("g heavy"), before.count("g plump"))
    expect heavy <= after.count(" g > ") <= heavy + plump
    expect is_ordered[tray] or heavy + plump == 0
  }
}

test "the end of the rope can still be used once the dough has run out" {
  var player = rolling_for(0)
  for _ in 0..1000 { player.app.game.tick() }
  expect player.look().contains("That's all the dough.")
  player.press(" 3\r")
  expect player.look_at(:farmhouse).contains("Only 1 of 4 loaves")
}

test "the seed after the last is 0" {
  var player = Player(Baker.exact.play_week(u32.max_value()))
  player.press("N")
  expect player.app.game.seed == 0
}

test "N and R don't throw away a week that's under way" {
  var player = rolling_for(3)
  player.press("nr")
  expect player.app.game.stage is :rolling
}

table Stroke | keys: Str {
  chop       | " "
  cob        | " 1"
  bloomer    | " 2"
  farmhouse  | " 3"
  scrap      | "x"
  pause      | "p"
  enter      | "\r"
}

test "any keys at any moments leave a screen with a true tally" (steps: List<(u8, Stroke)>) {
  var player = rolling_for(0)
  for (beats, stroke) in steps {
    for _ in 0..beats { player.app.game.tick() }
    player.press(stroke.keys)
    if player.app.game.stage is :morning | :stopped | :rolling | :paused {
      expect player.look().contains(plain_tally(player.app.game))
    }
  }

  expect player.look().contains("Q quit")
}

test "a tray's keys take its order or drop it, until the belt first starts" {
  var player = Player(monday_morning(1))
  offers = player.borders()
  expect offers == ["Max 440 g pays £1.20", "Max 720 g pays £0.30", "Max 920 g pays £0.60"]
  expect player.prompt()
    == "1 2 3 takes or drops an order. A miss costs 50p. Space starts the belt."

  player.press("13\x1b[C\x1b[B")
  expect player.borders() == ["Max 440 g: open", "Max 720 g: open", offers[2]]
  player.press(" ")
  expect player.borders() == ["Max 440 g: open", "Max 720 g: open", ""]
}

test "no key changes an order after the morning, and the next day starts with none" {
  key = each("1", "2", "3", "\x1b[D", "\x1b[B", "\x1b[C")
  var player = Player(monday_morning(1))
  player.press("12")
  taken = player.app.game.orders
  for lead_in in [" ", "p"] {
    player.press("{lead_in}{key}")
    expect player.app.game.orders == taken
  }

  player.cut_dozen(:exact)
  for lead_in in ["", "\r", " "] {
    player.press("{lead_in}{key}")
    expect player.app.game.orders == taken and not player.look().contains("pays")
  }

  player.press("\r")
  expect player.look().contains("Tuesday") and player.look().count(" pays ") == 3
}

test "a key at the title, or one that answers Q, takes no order" {
  var player = Player(Game(1))
  player.press(each("1\r", "\rq1"))
  expect player.look().count(" pays ") == 3
}

test "R offers the same orders on each day" {
  var player = Player(Game(7)), shown = List<List<Text>>()
  for _ in 0..2 {
    player.press("\r")
    for _ in Day.all {
      shown.push(player.borders())
      Baker.exact.play_day(edit player.app.game)
    }

    player.press("r")
  }

  expect shown[..5] == shown[5..]
}

test "the other refusals after the dozen just add that Enter bakes" {
  var player = Player(rolling_thirteenth(sure_cobs, :snug, piece: 882))
  player.press("1")
  expect player.prompt() == "Chop a piece first, with Space. Enter bakes."
  player.press("  ")
  expect player.prompt() == "Flick that piece first: 1, 2, 3, or X for the bin. Enter bakes."
}

test "a sharp eye that takes every order earns a royal appointment" {
  var player = Player(monday_morning(7))
  for _ in Day.all {
    player.press("123")
    player.cut_dozen(:exact)
    player.press("\r \r")
  }

  expect player.look().contains("By royal appointment")
}
