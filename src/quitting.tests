// What ends a week early, in a terminal of any size.
import ./bakers { Baker, Scene, game_at, monday_morning, morning_of }
import ./day { Day }
import ./game { Game }
import ./player { AnyKey, Player, plain_tally, rolling_for }

const question = "Give up the week? Y quits, and any other key stays."

const week_is_waiting = "The bakery needs 80 columns and 24 rows. Your week is waiting. Q quits."

table Window | columns: Int | rows: Int | fits: Bool {
  exact      | 80           | 24        | true
  large      | 100          | 30        | true
  narrow     | 79           | 24        | false
  low        | 80           | 23        | false
  small      | 40           | 10        | false
  one_cell   | 1            | 1         | false
  no_columns | 0            | 24        | false
  no_rows    | 80           | 0         | false
}

test "Q on a stopped belt asks first, and only Y gives up the week" {
  var player = Player(morning_of(:tuesday, 1))
  before = player.look()
  player.press(each("q", "Q"))
  expect not player.has_quit() and player.bottom_line() == question
  player.press(each("q", " "))
  expect not player.has_quit() and player.look() == before
  expect player.app.game.stage is :morning
  player.press(each("qy", "qY"))
  expect player.has_quit()
}

test "Q and then Enter leave the account open" {
  var player = Player(monday_morning(1))
  player.cut_dozen(:exact)
  player.press("\r q")
  expect not player.has_quit() and player.bottom_line() == question
  player.press("\r")
  expect player.look().contains("The closing account") and player.look().contains("Monday")
  expect player.bottom_line() == "Enter go on   Q quit"
}

test "Q or Alt+Q pauses a running belt, and the next key only puts the question away" {
  var player = rolling_for(20)
  player.press(" ")
  before = copy player.app.game
  player.press(each("q", "\x1bq"))
  expect not player.has_quit() and player.bottom_line() == question
  expect player.look().contains("▚▚▚")

  player.press("1")
  player.wait(5)
  expect player.bottom_line() != question and player.look().contains(plain_tally(before))
  expect player.app.game.stage is :paused and player.app.game.bench == before.bench
  player.press(" ")
  expect player.app.game == before
}

test "any key but Y only puts the question away" {
  var player = Player(game_at(each(Scene.all), :monday))
  player.press("p")
  (game, shown) = (copy player.app.game, player.look())
  bytes = List.filled_by(128, byte => "{Char(u8(byte))}")
  for key in bytes + ["é", "\x1b[A", "\x1b[1;2D", "\x1b[Z", "\x1bOP"] {
    if key is "y" | "Y" | "\x03" { continue }

    player.press("q")
    expect player.bottom_line() == question
    player.press(key)
    expect not player.has_quit() and player.app.game == game and player.look() == shown
  }
}

test "in a terminal that's too small, Q asks before it ends the week" {
  var player = Player(game_at(each(Scene.all), :monday))
  player.resize((79, 24))
  player.press("q")
  expect not player.has_quit() and player.read_all() == question
  player.press("qy")
  expect not player.has_quit() and player.read_all() == week_is_waiting
  player.press(each("qy", "QY"))
  expect player.has_quit()
}

test "one Q quits at the title and at the week's book, even in a terminal that's too small" {
  var player = Player(each(Game(1), Baker.exact.play_week(1)))
  window = each(Window.exact, Window.narrow, Window.small)
  player.resize((window.columns, window.rows))
  if not window.fits {
    before = copy player.app.game
    player.press("nr\r")
    expect player.app.game == before
    expect player.read_all() == "The bakery needs 80 columns and 24 rows. Q quits."
  }

  player.press(each("q", "Q"))
  expect player.has_quit()
}

test "the question stays up when the terminal grows, and Space only puts it away" {
  var player = rolling_for(3)
  player.resize((79, 24))
  player.press("q")
  player.resize((80, 24))
  expect not player.has_quit() and player.bottom_line() == question
  player.press(" ")
  player.wait(5)
  expect player.bottom_line() != question and player.app.game.stage is :paused
  expect player.app.game.bench.slices_past_knife() == 3
}

test "the question stays up when the terminal shrinks, and Y quits" {
  var player = rolling_for(3)
  player.press("q")
  player.resize((40, 10))
  expect player.read_all() == question
  player.press("y")
  expect player.has_quit()
}

test "Ctrl-C, or Q and then Y, quits at any size" {
  var player = Player(game_at(each(Scene.all), :monday))
  window = each(Window.all)
  player.resize((window.columns, window.rows))
  (first, last) = each(("", "\x03"), ("", "q\x03"), ("", "qy"), ("q", "y"))
  player.press(first)
  expect not player.has_quit()
  player.press(last)
  expect player.has_quit()
}

// Each step is a key, which may follow a resize.
fn expect_only_q_then_y_quits(game: Game, steps: [(Window?, AnyKey)]) {
  var player = Player(game), window = Window.exact, was_asked = false
  for (resized, key) in steps {
    if player.app.game.stage is :week_over { return }

    window = resized else window
    if resized is not none { player.resize((window.columns, window.rows)) }
    if window.columns > 1 and window.rows > 1 {
      expect player.read_all().contains(question) == was_asked
    }

    before = copy player.app.game
    var paused = copy before
    paused.pause()
    player.press(key.bytes())
    letter = key.bytes().lower_ascii()
    expect player.has_quit() == (was_asked and letter == "y")
    if player.has_quit() { return }

    // A game that can't be seen can't be played.
    if not window.fits {
      expect player.app.game == before or player.app.game == paused
    }

    // Asking pauses the game, and answering changes nothing.
    if was_asked or letter == "q" { expect player.app.game == paused }
    if was_asked { expect player.app.game == before }

    was_asked = not was_asked and letter == "q"
    if window is :exact { expect (player.bottom_line() == question) == was_asked }
  }
}

test "a week that's under way ends by key only after Q and then Y" (
  scene: Scene,
  day: Day,
  keys: List<AnyKey>,
) {
  var steps = List<(Window?, AnyKey)>()
  for key in keys { steps.push((none, key)) }
  expect_only_q_then_y_quits(game_at(scene, day), steps)
}

test "at any size, and through any resize, a week ends by key only after Q and then Y" (
  scene: Scene,
  steps: List<(Window?, AnyKey)>,
) {
  expect_only_q_then_y_quits(game_at(scene, :monday), steps)
}
