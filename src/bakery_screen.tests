import ./bakers { monday_morning }
import ./fixtures { sure_cobs }
import ./game { rolling_thirteenth }
import ./player { Player, plain_tally, rolling_for, with_cobs_full }

test "a second chop says why it did nothing, until the next move, except during a pause" {
  refusal = "Flick that piece first: 1, 2, 3, or X for the bin."
  var player = rolling_for(3)
  player.press("  ")
  expect player.prompt() == refusal
  player.press("p")
  expect player.prompt() == "The dough is resting. Space carries on, and Q quits."
  player.press(" ")
  expect player.prompt() == refusal
  player.press("1")
  expect player.prompt() == ""
}

test "the screen stops saying that there's no dough once some has passed the knife" {
  var player = rolling_for(0)
  player.press(" ")
  expect player.look().contains("no dough past the knife")
  player.wait(each(1, 50))
  expect not player.look().contains("no dough past the knife")
}

test "a chop after the rope's last piece doesn't promise more dough" {
  var player = rolling_for(0)
  player.wait(player.app.game.bench.rope.size)
  player.press(" x ")
  player.wait(5)
  expect player.look().contains("There's no dough past the knife. Enter bakes.")
}

test "a full tray says that it's full, however light the piece is" {
  var player = with_cobs_full()
  before = copy player.app.game.bench
  expect before.tray(:cob).loaves.all(grams => grams > 400)
  expect 150 < before.board.sum(slice => slice.grams) < 250
  player.press("1")
  expect player.look().contains("That tray is full.") and player.app.game.bench == before
}

test "the other refusals after the dozen just add that Enter bakes" {
  var player = Player(rolling_thirteenth(sure_cobs, :snug, piece: 882))
  player.press("1")
  expect player.prompt() == "Chop a piece first, with Space. Enter bakes."
  player.press("  ")
  expect player.prompt() == "Flick that piece first: 1, 2, 3, or X for the bin. Enter bakes."
}

test "a bubble shows by the mixer, hides on the belt, and shows again when it's cut" {
  var player = rolling_for(0)
  bubble = player.app.game.bench.rope.find_where(slice => slice.air > 0) else panic("no bubble")
  player.wait(bubble - 34)
  expect player.look().contains("°")
  player.wait(44)
  expect not player.look().contains("°")
  player.press(" ")
  expect player.look().contains("A bubble!")
}

test "the day's first bubble isn't cut without warning" {
  var player = Player(monday_morning(26))
  bubble = player.app.game.bench.rope.find_where(slice => slice.air > 0) else panic("no bubble")
  var was_warned = player.look().contains("°")
  player.press(" ")
  for _ in 0..=bubble {
    player.wait(1)
    if player.look().contains("°") { was_warned = true }
  }

  player.press(" ")
  expect player.look().contains("A bubble!")
  expect was_warned
}

table Stroke | keys: Str {
  chop       | " "
  cob        | " 1"
  bloomer    | " 2"
  farmhouse  | " 3"
  scrap      | "x"
  pause      | "p"
  enter      | "\r"
}

test "any keys at any moments leave a screen with a true tally" (steps: List<(u8, Stroke)>) {
  var player = rolling_for(0)
  for (beats, stroke) in steps {
    for _ in 0..beats { player.app.game.tick() }
    player.press(stroke.keys)
    if player.app.game.stage is :morning | :stopped | :rolling | :paused {
      expect player.look().contains(plain_tally(player.app.game))
    }
  }

  expect player.look().contains("Q quit")
}
