// What each key does, and how the belt keeps time.
import ./bakers { Scene, game_at, monday_morning, morning_of }
import ./day { Day }
import ./player { Player, rolling_for, with_cobs_full }

test "the belt waits for Space, and then moves a slice at each beat" {
  var player = Player(monday_morning(1))
  player.wait(5)
  expect player.look().contains("Space starts the belt.")
  player.press(" ")
  player.wait(7)
  expect player.app.game.bench.slices_past_knife() == 7
}

test "the belt is quicker each day" {
  index = each(0..5)
  var player = Player(morning_of(Day.all[index], 1))
  player.press(" ")
  for _ in 0..40 { player.wait_for(50ms) }

  expect player.app.game.bench.slices_past_knife() == [20, 22, 23, 28, 30][index]
}

test "a digit or an arrow flicks the piece to its tray" {
  (key, tray) = each(("1", 0), ("2", 1), ("3", 2), ("\x1b[D", 0), ("\x1b[B", 1), ("\x1b[C", 2))
  var player = rolling_for(3)
  player.press(" {key}")
  expect player.app.game.bench.trays[tray].loaves.size == 1
}

test "X bins the piece, and the tally shows it" {
  var player = rolling_for(1)
  player.press(each(" x", " X"))
  expect player.look().contains("trays 0 g + bin 20 g")
}

test "the knife falls and the piece flies, and then both are still" {
  var player = rolling_for(20)
  player.press(" ")
  expect player.look().count("▐▌") == 5
  player.press("x")
  expect player.look().count("▐▌") == 1 and player.look().contains(" ▄▆▆▄ ")
  player.wait(8)
  expect player.app.motion is none and not player.look().contains(" ▄▆▆▄ ")
}

test "a pause covers the dough" {
  var player = rolling_for(3)
  player.press(each("p", "P", "\x1b"))
  player.wait(5)
  expect player.look().contains("▚▚▚")
  expect player.app.game.bench.slices_past_knife() == 3
}

test "the belt doesn't wait for a piece on the board, or after a refusal" {
  var player = with_cobs_full()
  start = player.app.game.bench.travel
  player.wait(10)
  expect player.app.game.bench.travel == start + 10
  player.press("1")
  expect player.app.game.refusal == :tray_full
  player.wait(10)
  expect player.app.game.bench.travel == start + 20
}

test "a held Enter stops at the inspection, and a held Space at the account" {
  var player = Player(monday_morning(1))
  player.cut_dozen(:exact)
  player.press("\r".repeat(20))
  expect player.look().contains("The town inspector weighs the trays.")
  expect player.bottom_line() == "Space see the account   Q quit"
  player.press(" ".repeat(20))
  expect player.look().contains("The closing account") and player.look().contains("Monday")
  player.press("\r")
  expect player.look().contains("Tuesday") and player.app.game.stage is :morning
}

fn inspections_left_behind(game: Game) -> Int {
  game.accounts.size - if game.stage is :inspection { 1 } else { 0 }
}

test "no held key takes me past an inspection, unless it's Space pressed there" {
  game = game_at(each(Scene.all), each(Day.monday, Day.friday))
  for key in ["\r", " ", "1", "2", "3", "x", "p", "q", "y", "n", "r", "\x1b"] {
    if key == " " and game.stage is :inspection { continue }

    var player = Player(game)
    for _ in 0..5 {
      player.press(key)
      expect inspections_left_behind(player.app.game) == inspections_left_behind(game)
    }
  }
}

test "the end of the rope can still be used once the dough has run out" {
  var player = rolling_for(0)
  for _ in 0..1000 { player.app.game.tick() }
  expect player.look().contains("That's all the dough.")
  player.press(" 3\r")
  expect player.look_at(:farmhouse).contains("Only 1 of 4 loaves")
}

test "N and R don't throw away a week that's under way" {
  var player = rolling_for(3)
  player.press("nr")
  expect player.app.game.stage is :rolling
}
