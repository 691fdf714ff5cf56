// Plays the game for the tests, through its keys and its screen, with no terminal.
import extra/term_ui as ui
import extra/tui { Frame }
import ./bakers { Baker, monday_morning }
import ./bread { Bread }
import ./game { Game }
import ./reading { border_words, tray_columns }
import ./view { App, show }

pub type Player { pub app: App, session: ui.Session, size: (Int, Int) = (80, 24) }

pub fn Player.new(take game: Game) -> Player {
  var player = Player { app: App { game }, session: ui.Session.new((80, 24)) }
  _ = player.look()
  player
}

pub fn Player.frame(edit self) -> Frame {
  edit app = @app
  @session.render((edit provider) => with ui.View = edit provider { show(edit app) })
}

pub fn Player.look(edit self) -> Text { @frame().text() }

pub fn Player.prompt(edit self) -> Text { @look().lines()[12].trim() }

pub fn Player.bottom_line(edit self) -> Text { @look().lines()[23].trim() }

// All that's on the screen, however it's wrapped.
pub fn Player.read_all(edit self) -> Text { @look().words().list().join(" ") }

// One tray, with the inspector's remarks below it.
pub fn Player.look_at(edit self, bread: Bread) -> Text { tray_columns(@look(), bread).join("\n") }

// What's written on each tray's bottom border.
pub fn Player.borders(edit self) -> List<Text> {
  screen = @look()
  Bread.all.map(bread => border_words(screen, bread, row: 21))
}

pub const ctrl_z = "\x1a"

pub fn Player.press(edit self, keys: Str) {
  @session.send_keys(keys, uses_alt: false)  // as main reads them
  _ = @look()

  // A Session takes no more keys once it's suspended, so a new one stands in for `fg`.
  if keys.ends_with(ctrl_z) and not @session.has_quit() {
    @session = ui.Session.new(@size)
    _ = @look()
  }
}

pub fn Player.resize(edit self, size: (Int, Int)) {
  @size = size
  @session.resize(size)
  _ = @look()
}

pub fn Player.wait_for(edit self, time: Duration) {
  @session.advance(time)
  _ = @look()
}

pub fn Player.wait(edit self, beats: Int) {
  for _ in 0..beats { @wait_for(@app.game.day.beat) }
}

pub fn Player.has_quit(self) -> Bool { @session.has_quit() }

pub fn Player.cut_loaf(edit self, baker: Baker, bread: Bread) {
  baker.wait_for_loaf(edit @app.game, bread)
  @press(" {Int(bread) + 1}")
}

pub fn Player.cut_dozen(edit self, baker: Baker) {
  @press(" ")
  for _ in 0..4 {
    for bread in Bread.all { @cut_loaf(baker, bread) }
  }
}

// Starts the belt on the first day, and lets this many slices pass the knife.
pub fn rolling_for(beats: Int) -> Player {
  var player = Player(monday_morning(1))
  player.press(" ")
  player.wait(beats)
  player
}

// The belt is running, with four cobs on their tray and a piece of about 200 g on the board.
pub fn with_cobs_full() -> Player {
  var player = rolling_for(0)
  for _ in 0..4 { player.cut_loaf(:exact, :cob) }
  player.wait(8)
  player.press(" ")
  player
}

// Whatever has left the mixer, and isn't on a tray or in the bin, has to be on the bench.
pub fn plain_tally(game: Game) -> Text {
  mixed = game.bench.rope.first_items(game.bench.travel).sum(slice => slice.grams)
  (trays, bin) = (game.bench.trays.sum(tray => tray.loaves.sum()), game.bench.binned)
  "Mixed {mixed.with_commas()} g = trays {trays.with_commas()} g + bin {bin.with_commas()} g"
    + " + bench {(mixed - trays - bin).with_commas()} g"
}

// A byte that a key can send, apart from Ctrl-C's.
pub type KeyByte = u8 where it < 128 and it != 3

pub type AnyKey =
  | q
  | capital_q
  | y
  | capital_y
  | space
  | enter
  | escape
  | left
  | shift_left
  | other(KeyByte)

pub fn AnyKey.bytes(self) -> Text {
  match self {
    :q => "q"
    :capital_q => "Q"
    :y => "y"
    :capital_y => "Y"
    :space => " "
    :enter => "\r"
    :escape => "\x1b"
    :left => "\x1b[D"
    :shift_left => "\x1b[1;2D"
    :other(byte) => "{Char(byte)}"
  }
}
