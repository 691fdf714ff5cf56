import ./bread { Percent }
import ./day { Day }
import ./fixtures { tray_of }
import ./order { Tin }
import ./reading { border_words, styles_of }

fn picture_of(tray: RawTray) -> Frame {
  var frame = Frame.new((paint.width, 9))
  draw_raw(edit frame, 0, tray)
  frame
}

// The top of a raw tray's border, and its advice, as they're drawn.
data DrawnTray { top: Text, advice: Text, advice_style: Style }

fn drawn(tray: RawTray) -> DrawnTray {
  frame = picture_of(tray)
  runs =
    frame.runs()[status_row].filter(run => run.style != paint.faint and not run.text.is_blank())
  expect runs.size == 1
  DrawnTray {
    top: frame.text().lines()[0].trim(),
    advice: runs[0].text,
    advice_style: runs[0].style,
  }
}

fn advice_words(tray: RawTray) -> Text { advice_line(advise(tray)).0 }

// The marks beside an ordered tray's loaves, and the words on its bottom border.
fn marks_and_border(tray: RawTray) -> (Text, Text) {
  text = picture_of(tray).text()
  marks = text.lines()[1..status_row]
    .join(" ")
    .words()
    .filter(word => { word is "light" | "risky" | "plump" | "heavy" })
    .join(" ")

  (marks, border_words(text, tray.bread, bottom_row))
}

test "a raw tray shows each weight, what to make up and the limits" {
  frame = picture_of(tray_of(:cob, [480, 410, 450]))
  expect frame.text().trim() == """
    ╭ 1 Cobs: at risk ───────╮
    │ ▄▆▆▄       480 g   +14 │
    │ ▄▆▆▄       410 g risky │
    │ ▄▆▆▄       450 g   -16 │
    │ ····                   │
    │ Make up 60 g           │
    ├ at least, once baked ──┤
    │ each 360   total 1,600 │
    ╰────────────────────────╯
    """
}

test "an ordered tray marks its plump and heavy loaves, and has the order on its border" {
  frame = picture_of(tray_of(:cob, [488, 489, 511, 512], :friday, :tight))
  expect frame.text().trim() == """
    ╭ 1 Cobs ────────────────╮
    │ ▄▆▆▄       488 g   +22 │
    │ ▄▆▆▄       489 g plump │
    │ ▄▆▆▆▄      511 g plump │
    │ ▄▆▆▆▄      512 g heavy │
    │ Safe                   │
    ├ at least, once baked ──┤
    │ each 360   total 1,600 │
    ╰ Max 440 g: lost ───────╯
    """
}

test "a space parts a loaf's picture from a four-digit weight" {
  (grams, row) = each((1000, "│ ▄▆▆▆▆▆▆▄ 1,000 g  +534 │"), (2520, "│ ▄▆▆▆▆▆▆▄ 2,520 g +2054 │"))
  frame = picture_of(tray_of(:cob, [grams]))
  expect frame.text().lines()[1] == row
}

test "the advice follows the tray" {
  expect advice_words(tray_of(:cob, [])) == "Aim for 470 g raw"
  expect advice_words(tray_of(:cob, [500])) == "30 g in hand"
  expect advice_words(tray_of(:cob, [466])) == "0 g in hand"
  expect advice_words(tray_of(:cob, [465])) == "Make up 10 g"
  expect advice_words(tray_of(:cob, [900, 300])) == "A loaf is too light"
  expect advice_words(tray_of(:cob, [466, 466, 466, 466])) == "Safe"
  expect advice_words(tray_of(:cob, [455, 455, 455, 455])) == "At the oven's mercy"
  expect advice_words(tray_of(:cob, [440, 440, 440, 440])) == "The total is too light"
}

test "no more is said to be in hand than the next loaf can spare" {
  expect advice_words(tray_of(:cob, [482, 482, 482])) == "40 g in hand"
  expect advice_words(tray_of(:cob, [482, 482, 483])) == "Cut at least 420 g"
  expect advice_words(tray_of(:farmhouse, [1063, 1331, 1331])) == "Cut at least 840 g"
}

test "an unfilled tray with a risky loaf is headed as at risk, and its advice is amber" {
  (usual, at_risk) = ("╭ 1 Cobs ────────────────╮", "╭ 1 Cobs: at risk ───────╮")
  cases: List<(List<Size>, Str, Str, Style)> = [
    ([410, 530], at_risk, "10 g in hand", paint.doubtful),
    ([417, 530], at_risk, "20 g in hand", paint.doubtful),
    ([418, 530], usual, "20 g in hand", paint.good),
    ([410, 600], at_risk, "Cut at least 420 g", paint.doubtful),
    ([410, 398], usual, "A loaf is too light", paint.bad),
    ([410, 530, 466, 466], usual, "At the oven's mercy", paint.doubtful),
  ]

  for (raw, top, advice, advice_style) in cases {
    expect drawn(tray_of(:cob, raw, :friday)) == DrawnTray { top, advice, advice_style }
  }
}

test "an empty tray's aim is rounded to the nearest ten" {
  (bread, aim) = each((Bread.cob, 470), (Bread.bloomer, 700), (Bread.farmhouse, 930))
  tray = drawn(tray_of(bread, [], :friday))
  expect tray.advice == "Aim for {aim} g raw" and tray.advice_style == paint.plain
}

test "the advice is in round tens, and the rest of the tray stays to the gram" {
  cases: List<(Size, Str, Str, Style)> = [
    (438, "438 g   -28", "Make up 30 g", paint.doubtful),
    (441, "441 g   -25", "Make up 30 g", paint.doubtful),
    (442, "442 g   -24", "Make up 20 g", paint.doubtful),
    (464, "464 g    -2", "Make up 10 g", paint.doubtful),
    (508, "508 g   +42", "40 g in hand", paint.good),
    (486, "486 g   +20", "20 g in hand", paint.good),
    (471, "471 g    +5", "10 g in hand", paint.good),
    (468, "468 g    +2", "0 g in hand", paint.good),
    (600, "600 g  +134", "Cut at least 420 g", paint.good),
    (409, "409 g risky", "Make up 60 g", paint.doubtful),
  ]

  for (grams, loaf, advice, advice_style) in cases {
    top = if grams == 409 { "╭ 1 Cobs: at risk ───────╮" } else { "╭ 1 Cobs ────────────────╮" }
    expect drawn(tray_of(:cob, [grams], :friday)) == DrawnTray { top, advice, advice_style }

    frame = picture_of(tray_of(:cob, [grams]))
    expect frame.text().contains(loaf) and frame.text().contains("each 360   total 1,600")
  }
}

test "a figure is rounded the other way if the nearest ten would make a risky loaf" {
  // There's 45 g in hand, and the lightest safe cob is 48 g under the aim.
  expect drawn(tray_of(:cob, [511], :friday)).advice == "40 g in hand"
  expect drawn(tray_of(:cob, [511], :monday)).advice == "50 g in hand"

  expect oven.lightest_safe_cut(Bread.cob.limits(Day.monday.lightest)) == 371
  expect drawn(tray_of(:cob, [600], :monday)).advice == "Cut at least 380 g"
}

test "the fourth loaf's figure is rounded the other way only if the total needs it" {
  // Both have 25 g in hand, but the oven leaves more parts of a gram on the first.
  expect drawn(tray_of(:cob, [466, 466, 491], :friday)).advice == "30 g in hand"
  expect drawn(tray_of(:cob, [466, 466, 491, 436], :friday)).advice == "Safe"
  expect drawn(tray_of(:cob, [465, 479, 479], :friday)).advice == "20 g in hand"
  expect drawn(tray_of(:cob, [465, 479, 479, 436], :friday)).advice == "At the oven's mercy"

  // Both have 24 g to make up.
  expect drawn(tray_of(:bloomer, [698, 698, 674], :friday)).advice == "Make up 20 g"
  expect drawn(tray_of(:bloomer, [698, 698, 674, 718], :friday)).advice == "Safe"
  expect drawn(tray_of(:bloomer, [700, 700, 670], :friday)).advice == "Make up 30 g"
  expect drawn(tray_of(:bloomer, [700, 700, 670, 718], :friday)).advice == "At the oven's mercy"
}

test "the longest heading fits within its tray's border" {
  expect drawn(tray_of(:farmhouse, [836], :friday)).top == "╭ 3 Farmhouses: at risk ─╮"
}

// A raw loaf's weight, as a percentage of the posted lightest. About 111 to 116 is risky.
type Margin = Int where 108 <= it <= 180
type Margins = List<Margin> where it.size <= 3

test "a tray's heading and the color of its advice follow its worst loaf" (
  day: Day,
  bread: Bread,
  others: Margins,
  place: u8,
  tin: Tin?,
) {
  limits = bread.limits(day.lightest)
  for margin in 108..120 {
    var margins: List<Margin> = copy others
    margins.insert(place % (others.size + 1), margin)
    raw: List<Size> = margins.map(percent => Size(limits.lightest * percent / 100))
    may_fail = raw.any(grams => oven.baked_weight(grams, 14) < limits.lightest)
    must_fail = raw.any(grams => oven.baked_weight(grams, 10) < limits.lightest)

    tray = drawn(tray_of(bread, raw, day, tin))
    expect tray.top.contains(": at risk") == (raw.size < 4 and may_fail and not must_fail)
    if tray.top.contains(": at risk") { expect tray.advice_style == paint.doubtful }
    if may_fail { expect tray.advice_style.color != paint.good.color }
  }
}

// The most that a player who reads the advice would cut next, or none if it gives no weight.
fn next_cut(tray: RawTray, aim: Int) -> Int? {
  text = advice_words(tray).replace(",", "")
  match text.words().list()[..] {
    ["Cut", _, "to", grams, ..] => grams.to_int()
    ["Aim", "for", grams, ..] | ["Cut", "at", "least", grams, ..] => grams.to_int()
    ["Make", "up", grams, ..] => aim + try grams.to_int()
    [grams, "g", "in", "hand"] => aim - try grams.to_int()
    else => none
  }
}

// How far a loaf is from the aim, in grams, from much too light to more than the next can spare.
type WildMiss = Int where -250 <= it <= 400
type WildMisses = List<WildMiss> where it.size <= 3

test "a baker who follows the advice is safe, unless an earlier loaf was marked" (
  day: Day,
  bread: Bread,
  misses: WildMisses,
  counts_from_shown_aim: Bool,
) {
  var tray = tray_of(bread, [], day)
  exact_aim = oven.exact_aim(tray.limits)
  for miss in misses { tray.loaves.push(exact_aim + miss) }
  remarks = tray.loaves.map(grams => loaf_remark(grams, tray).0)

  aim = if counts_from_shown_aim { [470, 700, 930][Int(bread)] } else { exact_aim }
  while next_cut(tray, aim) is some(grams) { tray.loaves.push(grams) }
  expect advice_words(tray)
    == if remarks.has("light") {
      "A loaf is too light"
    } else if remarks.has("risky") {
      "At the oven's mercy"
    } else {
      "Safe"
    }
}

test "an ordered tray's marks, order and advice follow its loaves" {
  cases: List<(List<Size>, Str, Str, Str, Style)> = [
    ([], "", "open", "Cut 470 to 480 g", paint.plain),
    ([430], "", "open", "Cut 480 to 480 g", paint.plain),
    ([488, 488, 488], "", "open", "Cut 420 to 480 g", paint.plain),
    ([466, 466, 444], "", "open", "Cut 488 to 488 g", paint.plain),
    ([466, 466, 443], "", "at risk", "Make up 20 g (plump)", paint.doubtful),
    ([489], "plump", "at risk", "Cut 460 to 480 g", paint.doubtful),
    ([511], "plump", "at risk", "Cut 450 to 480 g", paint.doubtful),
    ([512], "heavy", "lost", "40 g in hand", paint.good),
    ([417], "risky", "at risk", "Cut 480 to 480 g", paint.doubtful),
    ([398], "light", "lost", "A loaf is too light", paint.bad),
    ([466, 466, 466, 488], "", "sure", "Safe", paint.good),
    ([466, 466, 466, 489], "plump", "at risk", "Safe", paint.good),
    ([430, 430, 430, 505], "plump", "at risk", "At the oven's mercy", paint.doubtful),
    ([425, 425, 425, 505], "plump", "lost", "At the oven's mercy", paint.doubtful),
  ]

  for (raw, mark, prospect, advice, advice_style) in cases {
    top = if raw == [417] { "╭ 1 Cobs: at risk ───────╮" } else { "╭ 1 Cobs ────────────────╮" }
    expect drawn(tray_of(:cob, raw, :friday, :tight)) == DrawnTray { top, advice, advice_style }
    (marks, border) = marks_and_border(tray_of(:cob, raw, :friday, :tight))
    expect marks == mark and border == "Max 440 g: {prospect}"
  }
}

test "an order's border has the color of its prospect, and so does the mark that's to blame" {
  cases: List<(List<Size>, Str?, Str, Style)> = [
    ([], none, "open", paint.plain),
    ([490], "plump", "at risk", paint.doubtful),
    ([540], "heavy", "lost", paint.bad),
    ([473, 472, 466, 474], none, "sure", paint.good),
  ]

  for (raw, mark, prospect, style) in cases {
    frame = picture_of(tray_of(:cob, raw, :monday, :tight))
    expect styles_of(frame, "Max 440 g: {prospect}") == [style]
    if mark is some(word) { expect styles_of(frame, word) == [style] }
  }
}

test "a range is in round tens, and the border keeps the exact maximum" {
  cases: List<(Bread, Tin, List<Size>, Str, Str)> = [
    (:cob, :snug, [], "Cut 470 to 510 g", "Max 460 g: open"),
    (:bloomer, :tight, [], "Cut 700 to 730 g", "Max 660 g: open"),
    (:bloomer, :roomy, [], "Cut 700 to 800 g", "Max 720 g: open"),
    (:farmhouse, :snug, [], "Cut 930 to 1,020 g", "Max 920 g: open"),
    (:farmhouse, :snug, [850], "Cut 960 to 1,020 g", "Max 920 g: open"),
  ]

  for (bread, tin, raw, advice, border) in cases {
    tray = drawn(tray_of(bread, raw, :friday, tin))
    expect tray.advice == advice and tray.advice_style == paint.plain
    expect marks_and_border(tray_of(bread, raw, :friday, tin)).1 == border
  }
}

test "a loaf that's above the rounded range but within the exact one isn't plump" {
  tray = tray_of(:cob, [466, 466, 466, 511], :friday, :snug)
  (marks, border) = marks_and_border(tray)
  expect marks == "" and border == "Max 460 g: sure"
  expect drawn(tray).advice == "Safe"
}

test "a range's end isn't rounded to a loaf that would put the order at risk" {
  cases: List<(Bread, List<Size>, Size, Str)> = [
    (:cob, [], 490, "Cut 470 to 480 g"),                   // it would be plump
    (:bloomer, [733, 733, 733], 590, "Cut 600 to 730 g"),  // it would be risky
    (:bloomer, [700, 700, 678], 710, "Cut 720 to 730 g"),  // the total could be short
    (:bloomer, [664, 664], 730, "Cut 732 to 733 g"),       // it would leave no range for the fourth
    (:cob, [466, 466, 446], 490, "Cut 486 to 488 g"),      // and 480 g could leave the total short
  ]

  for (bread, raw, nearest, advice) in cases {
    expect drawn(tray_of(bread, raw, :wednesday, :tight)).advice == advice
    expect marks_and_border(tray_of(bread, raw, :wednesday, :tight)).1.ends_with(": open")
    expect marks_and_border(tray_of(bread, raw + [nearest], :wednesday, :tight)).1
      .ends_with(": at risk")
  }
}

test "a range of four-digit weights fits its tray" {
  tray = tray_of(:farmhouse, [850, 870], :monday, :roomy)
  expect drawn(tray).advice == "Cut 1,000 to 1,060 g"
  expect marks_and_border(tray).1 == "Max 960 g: open"
}

test "four loaves that are cut within the ranges on the screen make the order sure" (
  day: Day,
  bread: Bread,
  tin: Tin,
  positions: [Percent; 4],
) {
  var raw = List<Size>()
  for position in positions {
    expect marks_and_border(tray_of(bread, raw, day, tin)).1.ends_with(": open")
    text = drawn(tray_of(bread, raw, day, tin)).advice.replace(",", "")
    [low, high] = text.words().filter_map(word => word.to_int()) else panic("no range in {text}")
    raw.push(low + (high - low) * position / 100)
  }

  expect marks_and_border(tray_of(bread, raw, day, tin)).1.ends_with(": sure")
}

test "what to make up comes with a warning if that loaf would endanger the order" {
  cases: List<(Day, Bread, Tin?, List<Size>, Str)> = [
    (:friday, :cob, :tight, [466, 466, 421], "Make up 50 g (heavy)"),
    (:friday, :cob, :tight, [466, 466, 440], "Make up 30 g (plump)"),
    (:monday, :cob, :tight, [380, 384, 375], "Make up 260 g (heavy)"),
    (:friday, :cob, none, [466, 466, 421], "Make up 50 g"),
    (:monday, :cob, :tight, [380, 520], "Make up 30 g"),            // the order is lost already
    (:monday, :farmhouse, :snug, [931, 931, 839], "Make up 90 g"),  // 1,021 g fits
  ]

  for (day, bread, tin, raw, advice) in cases {
    tray = drawn(tray_of(bread, raw, day, tin))
    expect tray.advice == advice and tray.advice_style == paint.doubtful
  }
}

test "the longest warning fits inside its tray" {
  frame = picture_of(tray_of(:cob, [380, 384, 375], :monday, :tight))
  expect frame.text().lines()[status_row] == "│ Make up 260 g (heavy)  │"
}

// How far a loaf is from the aim, in grams. Most of these leave an order some chance.
type OrderedMiss = Int where -120 <= it <= 60
type OrderedMisses = List<OrderedMiss> where it.size <= 2

test "while an order isn't lost, the advice warns of just the mark that its loaf would get" (
  day: Day,
  bread: Bread,
  tin: Tin,
  misses: OrderedMisses,
) {
  aim = [470, 700, 931][Int(bread)]
  for last_miss in -220..=200 {
    var raw: List<Size> = misses.map(miss => Size(aim + miss))
    raw.push(aim + last_miss)
    tray = tray_of(bread, raw, day, tin)
    next = next_cut(tray, aim) else continue
    mark = loaf_remark(next, tray).0
    advice = advice_words(tray)
    if mark is "plump" | "heavy" and tray.prospect() != :lost {
      expect advice.ends_with(" g ({mark})") and advice.size <= text_width
    } else {
      expect not advice.contains("(")
    }
  }
}
