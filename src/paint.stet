// The colors and small drawing helpers that all the screens share. Color never carries a meaning
// by itself, so the game can be played without it.
import extra/tui { Color, Frame, Style }

// Every screen is drawn at this size, in the middle of the terminal.
pub const width = 80
pub const height = 24

const wall: Color = :numbered(234)

fn ink(number: u8, bold: Bool = false) -> Style {
  Style { color: :numbered(number), background: wall, bold }
}

pub const plain = ink(252)
pub const faint = ink(244)
pub const heading = ink(222, bold: true)
pub const dough = ink(223)
pub const crust = ink(172)
pub const steel = ink(110)
pub const blade = ink(255)
pub const wood = ink(137)
pub const good = ink(114, bold: true)
pub const doubtful = ink(214, bold: true)
pub const bad = ink(203, bold: true)

pub fn blank(columns: Size, rows: Size) -> Frame {
  var frame = Frame.new((columns, rows))
  for row in 0..rows { frame.put(0, row, " ".repeat(columns), plain) }
  frame
}

pub fn centered(edit frame: Frame, row: Int, text: Str, style: Style) {
  frame.put((frame.columns - text.char_count()) / 2, row, text, style)
}

// The text ends just before the column `end`.
pub fn right_aligned(edit frame: Frame, end: Int, row: Int, text: Str, style: Style) {
  frame.put(end - text.char_count(), row, text, style)
}

pub fn lines(edit frame: Frame, left: Int, top: Int, texts: [Str], style: Style) {
  for row, text in texts { frame.put(left, top + row, text, style) }
}

const blocks = ["▁", "▂", "▃", "▄", "▅", "▆", "▇", "█"]

// Draws a bar upward from the row `bottom`. Its height is in eighths of a row.
pub fn bar(edit frame: Frame, column: Int, bottom: Int, eighths: Int, style: Style) {
  for rise in 0..eighths.ceil_div(8) {
    frame.put(column, bottom - rise, blocks[min(eighths - rise * 8, 8) - 1], style)
  }
}

pub fn grams(weight: Int) -> Text { "{weight.with_commas()} g" }

pub fn money(pence: Int) -> Text {
  sign = if pence < 0 { "-" } else { "" }
  "{sign}£{pence.abs() / 100}.{(pence.abs() % 100).zero_pad(2)}"
}

expect money(1205) == "£12.05"
expect money(-8) == "-£0.08"
