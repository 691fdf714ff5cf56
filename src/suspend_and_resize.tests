// What happens to the game when it's suspended, or when its terminal changes size.
import ./bakers { Scene, game_at, monday_morning }
import ./day { Day }
import ./paint
import ./player { AnyKey, Player, ctrl_z, plain_tally, rolling_for }

test "after Ctrl-Z the rope is hidden, and the tally stays still until Space" {
  var player = rolling_for(3)
  tally = plain_tally(player.app.game)
  player.press(ctrl_z)
  player.wait(5)
  expect player.look().contains("▚▚▚") and player.look().contains(tally)
  player.press(" ")
  player.wait(1)
  expect not player.look().contains("▚▚▚") and player.app.game.bench.slices_past_knife() == 4
}

test "a game that's suspended at the inspection comes back there" {
  var player = Player(game_at(:inspection, :monday))
  before = player.look()
  player.press(ctrl_z)
  expect player.look() == before and before.contains("The town inspector weighs the trays.")
}

test "after any keys, Ctrl-Z leaves the game as it was, but with a running belt paused" (
  day: Day,
  keys: List<AnyKey>,
) {
  set_time_limit(120s)
  for scene in Scene.all {
    var player = Player(game_at(scene, day))
    for key in keys { player.press(key.bytes()) }
    if player.has_quit() { continue }

    var expected = copy player.app.game
    expected.pause()
    player.press(ctrl_z)
    player.wait(2)
    expect player.app.game == expected and not player.has_quit()
  }
}

test "a terminal that's too small pauses the game" {
  var player = rolling_for(3)
  player.resize(each((79, 24), (80, 23)))
  expect player.look().contains("needs 80 columns and 24 rows")
  player.wait(5)
  player.resize((80, 24))
  player.wait(5)
  expect player.app.game.stage is :paused and player.app.game.bench.slices_past_knife() == 3
}

test "a large terminal has the same picture in its middle" {
  var player = Player(monday_morning(1)), expected = paint.blank(120, 30)
  expected.put_frame(20, 3, player.frame())
  player.resize((120, 30))
  expect player.frame().runs() == expected.runs()
}

test "a screen of any size can be drawn" (columns: u8, rows: u8) {
  var player = rolling_for(0)
  player.resize((Int(columns), Int(rows)))
  player.wait(1)
}
