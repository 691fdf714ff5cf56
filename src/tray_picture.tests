import ./day { Day }
import ./fixtures { tray_of }
import ./order { Tin }
import ./reading { border_words, styles_of }

fn picture_of(tray: RawTray) -> Frame {
  var frame = Frame.new((paint.width, 9))
  draw_raw(edit frame, 0, tray)
  frame
}

// The top of a raw tray's border, and its advice, as they're drawn.
pub data DrawnTray { top: Text, advice: Text, advice_style: Style }

pub fn drawn(tray: RawTray) -> DrawnTray {
  frame = picture_of(tray)
  runs =
    frame.runs()[status_row].filter(run => run.style != paint.faint and not run.text.is_blank())
  expect runs.size == 1
  DrawnTray {
    top: frame.text().lines()[0].trim(),
    advice: runs[0].text,
    advice_style: runs[0].style,
  }
}

// The same words without the drawing, for tests that try many trays.
pub fn advice_words(tray: RawTray) -> Text {
  words = advice_line(advise(tray)).0
  expect words.size <= text_width
  words
}

pub fn remark_on(raw: Size, tray: RawTray) -> Text { loaf_remark(raw, tray).0 }

// The marks beside an ordered tray's loaves, and the words on its bottom border.
pub fn marks_and_border(tray: RawTray) -> (Text, Text) {
  text = picture_of(tray).text()
  marks = text.lines()[1..status_row]
    .join(" ")
    .words()
    .filter(word => { word is "light" | "risky" | "plump" | "heavy" })
    .join(" ")

  (marks, border_words(text, tray.bread, bottom_row))
}

test "a raw tray shows each weight, what to make up and the limits" {
  frame = picture_of(tray_of(:cob, [480, 410, 450]))
  expect frame.text().trim() == """
    ╭ 1 Cobs: at risk ───────╮
    │ ▄▆▆▄       480 g   +14 │
    │ ▄▆▆▄       410 g risky │
    │ ▄▆▆▄       450 g   -16 │
    │ ····                   │
    │ Make up 60 g           │
    ├ at least, once baked ──┤
    │ each 360   total 1,600 │
    ╰────────────────────────╯
    """
}

test "an ordered tray marks its plump and heavy loaves, and has the order on its border" {
  frame = picture_of(tray_of(:cob, [488, 489, 511, 512], :friday, :tight))
  expect frame.text().trim() == """
    ╭ 1 Cobs ────────────────╮
    │ ▄▆▆▄       488 g   +22 │
    │ ▄▆▆▄       489 g plump │
    │ ▄▆▆▆▄      511 g plump │
    │ ▄▆▆▆▄      512 g heavy │
    │ Safe                   │
    ├ at least, once baked ──┤
    │ each 360   total 1,600 │
    ╰ Max 440 g: lost ───────╯
    """
}

test "a space parts a loaf's picture from a four-digit weight" {
  (grams, row) = each((1000, "│ ▄▆▆▆▆▆▆▄ 1,000 g  +534 │"), (2520, "│ ▄▆▆▆▆▆▆▄ 2,520 g +2054 │"))
  frame = picture_of(tray_of(:cob, [grams]))
  expect frame.text().lines()[1] == row
}

test "an unfilled tray with a risky loaf is headed as at risk, and its advice is amber" {
  (usual, at_risk) = ("╭ 1 Cobs ────────────────╮", "╭ 1 Cobs: at risk ───────╮")
  cases: List<(List<Size>, Str, Str, Style)> = [
    ([410, 530], at_risk, "10 g in hand", paint.doubtful),
    ([417, 530], at_risk, "20 g in hand", paint.doubtful),
    ([418, 530], usual, "20 g in hand", paint.good),
    ([410, 600], at_risk, "Cut at least 420 g", paint.doubtful),
    ([410, 398], usual, "A loaf is too light", paint.bad),
    ([410, 530, 466, 466], usual, "At the oven's mercy", paint.doubtful),
  ]

  for (raw, top, advice, advice_style) in cases {
    expect drawn(tray_of(:cob, raw, :friday)) == DrawnTray { top, advice, advice_style }
  }
}

test "the advice is in round tens, and the rest of the tray stays to the gram" {
  cases: List<(Size, Str, Str, Style)> = [
    (438, "438 g   -28", "Make up 30 g", paint.doubtful),
    (441, "441 g   -25", "Make up 30 g", paint.doubtful),
    (442, "442 g   -24", "Make up 20 g", paint.doubtful),
    (464, "464 g    -2", "Make up 10 g", paint.doubtful),
    (508, "508 g   +42", "40 g in hand", paint.good),
    (486, "486 g   +20", "20 g in hand", paint.good),
    (471, "471 g    +5", "10 g in hand", paint.good),
    (468, "468 g    +2", "0 g in hand", paint.good),
    (600, "600 g  +134", "Cut at least 420 g", paint.good),
    (409, "409 g risky", "Make up 60 g", paint.doubtful),
  ]

  for (grams, loaf, advice, advice_style) in cases {
    top = if grams == 409 { "╭ 1 Cobs: at risk ───────╮" } else { "╭ 1 Cobs ────────────────╮" }
    expect drawn(tray_of(:cob, [grams], :friday)) == DrawnTray { top, advice, advice_style }

    frame = picture_of(tray_of(:cob, [grams]))
    expect frame.text().contains(loaf) and frame.text().contains("each 360   total 1,600")
  }
}

test "the longest heading fits within its tray's border" {
  expect drawn(tray_of(:farmhouse, [836], :friday)).top == "╭ 3 Farmhouses: at risk ─╮"
}

// A raw loaf's weight, as a percentage of the posted lightest. About 111 to 116 is risky.
type Margin = Int where 108 <= it <= 180
type Margins = List<Margin> where it.size <= 3

test "a tray's heading and the color of its advice follow its worst loaf" (
  day: Day,
  bread: Bread,
  others: Margins,
  place: u8,
  tin: Tin?,
) {
  limits = bread.limits(day.lightest)
  for margin in 108..120 {
    var margins: List<Margin> = copy others
    margins.insert(place % (others.size + 1), margin)
    raw: List<Size> = margins.map(percent => Size(limits.lightest * percent / 100))
    may_fail = raw.any(grams => oven.baked_weight(grams, 14) < limits.lightest)
    must_fail = raw.any(grams => oven.baked_weight(grams, 10) < limits.lightest)

    tray = drawn(tray_of(bread, raw, day, tin))
    expect tray.top.contains(": at risk") == (raw.size < 4 and may_fail and not must_fail)
    if tray.top.contains(": at risk") { expect tray.advice_style == paint.doubtful }
    if may_fail { expect tray.advice_style.color != paint.good.color }
  }
}

test "an ordered tray's marks, order and advice follow its loaves" {
  cases: List<(List<Size>, Str, Str, Str, Style)> = [
    ([], "", "open", "Cut 470 to 480 g", paint.plain),
    ([430], "", "open", "Cut 480 to 480 g", paint.plain),
    ([488, 488, 488], "", "open", "Cut 420 to 480 g", paint.plain),
    ([466, 466, 444], "", "open", "Cut 488 to 488 g", paint.plain),
    ([466, 466, 443], "", "at risk", "Make up 20 g (plump)", paint.doubtful),
    ([489], "plump", "at risk", "Cut 460 to 480 g", paint.doubtful),
    ([511], "plump", "at risk", "Cut 450 to 480 g", paint.doubtful),
    ([512], "heavy", "lost", "40 g in hand", paint.good),
    ([417], "risky", "at risk", "Cut 480 to 480 g", paint.doubtful),
    ([398], "light", "lost", "A loaf is too light", paint.bad),
    ([466, 466, 466, 488], "", "sure", "Safe", paint.good),
    ([466, 466, 466, 489], "plump", "at risk", "Safe", paint.good),
    ([430, 430, 430, 505], "plump", "at risk", "At the oven's mercy", paint.doubtful),
    ([425, 425, 425, 505], "plump", "lost", "At the oven's mercy", paint.doubtful),
  ]

  for (raw, mark, prospect, advice, advice_style) in cases {
    top = if raw == [417] { "╭ 1 Cobs: at risk ───────╮" } else { "╭ 1 Cobs ────────────────╮" }
    expect drawn(tray_of(:cob, raw, :friday, :tight)) == DrawnTray { top, advice, advice_style }
    (marks, border) = marks_and_border(tray_of(:cob, raw, :friday, :tight))
    expect marks == mark and border == "Max 440 g: {prospect}"
  }
}

test "an order's border has the color of its prospect, and so does the mark that's to blame" {
  cases: List<(List<Size>, Str?, Str, Style)> = [
    ([], none, "open", paint.plain),
    ([490], "plump", "at risk", paint.doubtful),
    ([540], "heavy", "lost", paint.bad),
    ([473, 472, 466, 474], none, "sure", paint.good),
  ]

  for (raw, mark, prospect, style) in cases {
    frame = picture_of(tray_of(:cob, raw, :monday, :tight))
    expect styles_of(frame, "Max 440 g: {prospect}") == [style]
    if mark is some(word) { expect styles_of(frame, word) == [style] }
  }
}

test "a loaf that's above the rounded range but within the exact one isn't plump" {
  tray = tray_of(:cob, [466, 466, 466, 511], :friday, :snug)
  (marks, border) = marks_and_border(tray)
  expect marks == "" and border == "Max 460 g: sure"
  expect drawn(tray).advice == "Safe"
}

test "a range of four-digit weights fits its tray" {
  tray = tray_of(:farmhouse, [850, 870], :monday, :roomy)
  expect drawn(tray).advice == "Cut 1,000 to 1,060 g"
  expect marks_and_border(tray).1 == "Max 960 g: open"
}

test "the longest warning fits inside its tray" {
  frame = picture_of(tray_of(:cob, [380, 384, 375], :monday, :tight))
  expect frame.text().lines()[status_row] == "│ Make up 260 g (heavy)  │"
}
