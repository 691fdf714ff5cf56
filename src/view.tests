// These tests play the game through its keys and its screen, with no terminal.
import ./bakers { monday_morning }

type Player { app: App, session: ui.Session }

fn Player.new(take game: Game) -> Player {
  var player = Player { app: App { game }, session: ui.Session.new((80, 24)) }
  _ = player.look()
  player
}

fn Player.look(edit self) -> Text {
  edit app = @app
  @session.render((edit provider) => with ui.View = edit provider { show(edit app) }).text()
}

fn Player.press(edit self, keys: Str) {
  @session.send_keys(keys)
  _ = @look()
}

fn Player.wait(edit self, beats: Int) {
  for _ in 0..beats {
    @session.advance(@app.game.day.beat)
    _ = @look()
  }
}

// Starts the belt on the first day, and lets this many slices pass the knife.
fn rolling_for(beats: Int) -> Player {
  var player = Player(monday_morning(1))
  player.press(" ")
  player.wait(beats)
  player
}

test "the belt waits for Space, and then moves a slice at each beat" {
  var player = Player(monday_morning(1))
  player.wait(5)
  expect player.look().contains("Space starts the belt.")
  player.press(" ")
  player.wait(7)
  expect player.app.game.bench.slices_past_knife() == 7
}

test "a digit or an arrow flicks the piece to its tray" {
  (key, tray) = each(("1", 0), ("2", 1), ("3", 2), ("\x1b[D", 0), ("\x1b[B", 1), ("\x1b[C", 2))
  var player = rolling_for(3)
  player.press(" {key}")
  expect player.app.game.bench.trays[tray].size == 1
}

test "X bins the piece, and the tally shows it" {
  var player = rolling_for(1)
  player.press(each(" x", " X"))
  expect player.look().contains("trays 0 g + bin 20 g")
}

test "a second chop says why it did nothing" {
  var player = rolling_for(3)
  player.press("  ")
  expect player.look().contains("Flick that piece first")
}

test "a bubble shows by the mixer, hides on the belt, and shows again when it's cut" {
  var player = rolling_for(0)
  bubble = player.app.game.bench.rope.find_where(slice => slice.air > 0) else panic("no bubble")
  player.wait(bubble - 34)
  expect player.look().contains("°")
  player.wait(44)
  expect not player.look().contains("°")
  player.press(" ")
  expect player.look().contains("A bubble!")
}

test "a pause covers the dough" {
  var player = rolling_for(3)
  player.press("p")
  player.wait(5)
  expect player.look().contains("▚▚▚")
  expect player.app.game.bench.slices_past_knife() == 3
}

test "while the belt runs, it takes two presses of Q to quit" {
  var player = rolling_for(3)
  player.press("q")
  expect not player.session.has_quit()
  player.press("q")
  expect player.session.has_quit()
}

test "a terminal that's too small pauses the game" {
  var player = rolling_for(3)
  player.session.resize(each((79, 24), (80, 23)))
  expect player.look().contains("needs 80 columns and 24 rows")
  player.wait(5)
  player.session.resize((80, 24))
  player.wait(5)
  expect player.app.game.stage is :paused and player.app.game.bench.slices_past_knife() == 3
}

test "a screen of any size can be drawn" (columns: u8, rows: u8) {
  var player = rolling_for(0)
  player.session.resize((Int(columns), Int(rows)))
  player.wait(1)
}
