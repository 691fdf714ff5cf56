// The top half of the bakery: the mixer, the belt, the knife, the board and the bin.
import extra/tui { Frame, Style }
import ./bench { Bench, knife_to_end, mixer_to_knife }
import ./game { Game }
import ./oven
import ./paint
import ./rope { Slice, even_girth }

const slices_per_column = 2
const belt_left = 8

// The first column past the knife.
const knife_column = belt_left + mixer_to_knife / slices_per_column
pub const belt_end = knife_column + knife_to_end / slices_per_column
const belt_row = 7

pub const board_row = 11
const board_width = 24

// A bubble shows for this many columns after the mixer, and then sinks out of sight.
const blister_columns = 9

const hole = Style { ..paint.dough, reverse: true }

pub fn draw(edit frame: Frame, game: Game) {
  draw_machine(edit frame, game.bench.travel)
  draw_bin(edit frame, game.bench.binned)
  if game.day.has_chalk_marks() { draw_chalk_marks(edit frame, game.bench) }

  // Without the cloth, a player could pause and measure the rope.
  if game.stage is :paused { draw_cloth(edit frame) } else { draw_rope(edit frame, game.bench) }

  draw_knife(edit frame, 0)
  draw_board(edit frame, game.bench.board)
}

// `drop` is how many rows the blade has fallen.
pub fn draw_knife(edit frame: Frame, drop: Int) {
  frame.put(knife_column - 2, 1, "▜██▛", paint.blade)
  for row in 2..=2 + drop { frame.put(knife_column - 1, row, "▐▌", paint.blade) }
}

fn draw_machine(edit frame: Frame, travel: Size) {
  mixer = ["▗▄▄▄▄▄▄▖", "▐ MIXER█", "▐ ╭──╮ █", "▐ │  │ █", "▐ ╰──╯ █", "▐▄▄▄▄▄▄█", " █    █ "]
  paint.lines(edit frame, 0, 1, mixer, paint.steel)
  frame.put(3, 4, ["▀ ", " ▀", " ▄", "▄ "][travel / 2 % 4], paint.dough)

  for column in belt_left..belt_end {
    is_seam = (column - travel / slices_per_column).floor_mod(6) == 0
    frame.put(column, belt_row, if is_seam { "▔" } else { "▀" }, paint.faint)
  }

  frame.put(knife_column - 1, belt_row, "▜▛", paint.blade)
}

fn draw_rope(edit frame: Frame, bench: Bench) {
  for offset in 0..belt_end - belt_left {
    end = bench.travel - offset * slices_per_column
    from = max(end - slices_per_column, bench.tip)
    to = min(end, bench.slices_mixed())
    if from >= to { continue }

    slices = bench.rope[from..to]
    column = belt_left + offset
    paint.bar(edit frame, column, belt_row - 1, bulk(slices) / slices_per_column, paint.dough)
    if offset < blister_columns and has_air(slices) { frame.put(column, belt_row - 1, "°", hole) }
  }
}

fn bulk(slices: [Slice]) -> Int { slices.sum(slice => slice.girth()) }

fn has_air(slices: [Slice]) -> Bool { slices.any(slice => slice.air > 0) }

fn draw_cloth(edit frame: Frame) {
  cloth = "▚".repeat(belt_end - belt_left)
  for row in 3..belt_row { frame.put(belt_left, row, cloth, paint.steel) }
}

// Each mark is where the tip of an even rope would be when it's long enough for that tray.
fn draw_chalk_marks(edit frame: Frame, bench: Bench) {
  for index, tray in bench.trays {
    slices = oven.exact_aim(tray.limits).ceil_div(even_girth)
    column = knife_column + (slices - 1) / slices_per_column
    frame.put(column, belt_row + 1, "↑{index + 1}", paint.plain)
  }
}

// The piece is drawn at half its size, and cut open to show any bubble.
fn draw_board(edit frame: Frame, piece: [Slice]) {
  paint.centered(edit frame, board_row, "▀".repeat(board_width), paint.wood)

  columns = piece.chunks(slices_per_column * 2).list().reversed()
  left = (paint.width - columns.size) / 2
  for offset, slices in columns {
    eighths = bulk(slices).ceil_div(slices_per_column * 4)
    paint.bar(edit frame, left + offset, board_row - 1, eighths, paint.dough)
    if has_air(slices) { frame.put(left + offset, board_row - 1, "o", hole) }
  }

  if has_air(piece) {
    frame.put((paint.width + board_width) / 2 + 1, board_row - 1, "A bubble!", paint.doubtful)
  }
}

fn draw_bin(edit frame: Frame, grams: Size) {
  paint.lines(edit frame, belt_end, belt_row + 2, ["│     │", "│     │", "╰ bin ╯"], paint.steel)

  // The heap stops growing when it reaches the belt.
  eighths = min(grams.ceil_div(100), 24)
  for offset in 1..=5 {
    paint.bar(edit frame, belt_end + offset, belt_row + 3, eighths, paint.dough)
  }
}
