// Reads back what was drawn, for the tests.
import extra/tui { Frame, Style }
import ./bread { Bread }

// The columns of a screen that one tray takes up, from the top row to the bottom.
pub fn tray_columns(screen: Str, bread: Bread) -> List<Text> {
  screen.lines().map(line => {
    var strip = ""
    for column, char in line.char_list() {
      if column / 27 == Int(bread) { strip.push_char(char) }
    }

    strip
  })
}

// What's written on a tray's bottom border, which is on this row of the screen.
pub fn border_words(screen: Str, bread: Bread, row: Size) -> Text {
  tray_columns(screen, bread)[row].replace("╰", "").replace("─", "").replace("╯", "").trim()
}

// Each line of the frame, with one space between its words.
pub fn rows_of(frame: Frame) -> List<Text> {
  frame.text().lines().map(line => line.words().list().join(" "))
}

// The style of each stretch of the frame that has these words in it.
pub fn styles_of(frame: Frame, words: Str) -> List<Style> {
  frame.runs().flat_map(row => row.filter(run => run.text.contains(words)).map(run => run.style))
}
