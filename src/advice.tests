// Most of these read the advice off the tray's picture, as a player does.
import ./bread { Percent }
import ./fixtures { tray_of }
import ./paint
import ./tray_picture { advice_words, drawn, marks_and_border, remark_on }

test "the advice follows the tray" {
  expect advice_words(tray_of(:cob, [])) == "Aim for 470 g raw"
  expect advice_words(tray_of(:cob, [500])) == "30 g in hand"
  expect advice_words(tray_of(:cob, [466])) == "0 g in hand"
  expect advice_words(tray_of(:cob, [465])) == "Make up 10 g"
  expect advice_words(tray_of(:cob, [900, 300])) == "A loaf is too light"
  expect advice_words(tray_of(:cob, [466, 466, 466, 466])) == "Safe"
  expect advice_words(tray_of(:cob, [455, 455, 455, 455])) == "At the oven's mercy"
  expect advice_words(tray_of(:cob, [440, 440, 440, 440])) == "The total is too light"
}

test "no more is said to be in hand than the next loaf can spare" {
  expect advice_words(tray_of(:cob, [482, 482, 482])) == "40 g in hand"
  expect advice_words(tray_of(:cob, [482, 482, 483])) == "Cut at least 420 g"
  expect advice_words(tray_of(:farmhouse, [1063, 1331, 1331])) == "Cut at least 840 g"
}

test "an empty tray's aim is rounded to the nearest ten" {
  (bread, aim) = each((Bread.cob, 470), (Bread.bloomer, 700), (Bread.farmhouse, 930))
  tray = drawn(tray_of(bread, [], :friday))
  expect tray.advice == "Aim for {aim} g raw" and tray.advice_style == paint.plain
}

test "a figure is rounded the other way if the nearest ten would make a risky loaf" {
  // There's 45 g in hand, and the lightest safe cob is 48 g under the aim.
  expect drawn(tray_of(:cob, [511], :friday)).advice == "40 g in hand"
  expect drawn(tray_of(:cob, [511], :monday)).advice == "50 g in hand"

  expect oven.lightest_safe_cut(Bread.cob.limits(Day.monday.lightest)) == 371
  expect drawn(tray_of(:cob, [600], :monday)).advice == "Cut at least 380 g"
}

test "the fourth loaf's figure is rounded the other way only if the total needs it" {
  // Both have 25 g in hand, but the oven leaves more parts of a gram on the first.
  expect drawn(tray_of(:cob, [466, 466, 491], :friday)).advice == "30 g in hand"
  expect drawn(tray_of(:cob, [466, 466, 491, 436], :friday)).advice == "Safe"
  expect drawn(tray_of(:cob, [465, 479, 479], :friday)).advice == "20 g in hand"
  expect drawn(tray_of(:cob, [465, 479, 479, 436], :friday)).advice == "At the oven's mercy"

  // Both have 24 g to make up.
  expect drawn(tray_of(:bloomer, [698, 698, 674], :friday)).advice == "Make up 20 g"
  expect drawn(tray_of(:bloomer, [698, 698, 674, 718], :friday)).advice == "Safe"
  expect drawn(tray_of(:bloomer, [700, 700, 670], :friday)).advice == "Make up 30 g"
  expect drawn(tray_of(:bloomer, [700, 700, 670, 718], :friday)).advice == "At the oven's mercy"
}

test "a range is in round tens, and the border keeps the exact maximum" {
  cases: List<(Bread, Tin, List<Size>, Str, Str)> = [
    (:cob, :snug, [], "Cut 470 to 510 g", "Max 460 g: open"),
    (:bloomer, :tight, [], "Cut 700 to 730 g", "Max 660 g: open"),
    (:bloomer, :roomy, [], "Cut 700 to 800 g", "Max 720 g: open"),
    (:farmhouse, :snug, [], "Cut 930 to 1,020 g", "Max 920 g: open"),
    (:farmhouse, :snug, [850], "Cut 960 to 1,020 g", "Max 920 g: open"),
  ]

  for (bread, tin, raw, advice, border) in cases {
    tray = drawn(tray_of(bread, raw, :friday, tin))
    expect tray.advice == advice and tray.advice_style == paint.plain
    expect marks_and_border(tray_of(bread, raw, :friday, tin)).1 == border
  }
}

test "a range's end isn't rounded to a loaf that would put the order at risk" {
  cases: List<(Bread, List<Size>, Size, Str)> = [
    (:cob, [], 490, "Cut 470 to 480 g"),                   // it would be plump
    (:bloomer, [733, 733, 733], 590, "Cut 600 to 730 g"),  // it would be risky
    (:bloomer, [700, 700, 678], 710, "Cut 720 to 730 g"),  // the total could be short
    (:bloomer, [664, 664], 730, "Cut 732 to 733 g"),       // it would leave no range for the fourth
    (:cob, [466, 466, 446], 490, "Cut 486 to 488 g"),      // and 480 g could leave the total short
  ]

  for (bread, raw, nearest, advice) in cases {
    expect drawn(tray_of(bread, raw, :wednesday, :tight)).advice == advice
    expect marks_and_border(tray_of(bread, raw, :wednesday, :tight)).1.ends_with(": open")
    expect marks_and_border(tray_of(bread, raw + [nearest], :wednesday, :tight)).1
      .ends_with(": at risk")
  }
}

test "what to make up comes with a warning if that loaf would endanger the order" {
  cases: List<(Day, Bread, Tin?, List<Size>, Str)> = [
    (:friday, :cob, :tight, [466, 466, 421], "Make up 50 g (heavy)"),
    (:friday, :cob, :tight, [466, 466, 440], "Make up 30 g (plump)"),
    (:monday, :cob, :tight, [380, 384, 375], "Make up 260 g (heavy)"),
    (:friday, :cob, none, [466, 466, 421], "Make up 50 g"),
    (:monday, :cob, :tight, [380, 520], "Make up 30 g"),            // the order is lost already
    (:monday, :farmhouse, :snug, [931, 931, 839], "Make up 90 g"),  // 1,021 g fits
  ]

  for (day, bread, tin, raw, advice) in cases {
    tray = drawn(tray_of(bread, raw, day, tin))
    expect tray.advice == advice and tray.advice_style == paint.doubtful
  }
}

const fiercest_oven: oven.Heat = [14; 4]

fn Tip.figures(self) -> List<Int> {
  match self {
    :aim_for(grams) | :make_up(grams) | :in_hand(grams) | :cut_at_least(grams) => [grams]
    :cut_between(range) => [range.low, range.high]
    :loaf_too_light | :full(_) => []
  }
}

// Cuts the loaf that this tip would ask for with `figure` in it, and looks at the tray.
fn Tip.could_say(self, figure: Int, tray: RawTray) -> Bool {
  // Each bread's exact aim, and the rounded one.
  [[466, 470], [698, 700], [931, 930]][Int(tray.bread)].all(aim => {
    next = match self {
      :make_up(_) => if figure < 10 { return false } else { aim + figure }
      :in_hand(_) => aim - figure
      else => figure
    }

    loaves = tray.loaves + [Size(next)]
    baked = oven.bake(loaves, fiercest_oven)
    if baked[tray.loaves.size] < tray.limits.lightest { return false }
    if loaves.size == 4 and baked.sum() < tray.limits.total { return false }
    if self is not :cut_between(_) { return true }
    tray.order?.fit(next) == :fits
      and (loaves.size == 4 or exact_tip(RawTray { ..tray, loaves }) is :cut_between(_))
  })
}

// How far a fairly well cut loaf is from the aim, in grams.
type NearMiss = Int where -60 <= it <= 60
type NearMisses = List<NearMiss> where it.size <= 2

test "each figure is the nearest ten that's safe to follow, or else exact" (
  day: Day,
  bread: Bread,
  tin: Tin?,
  misses: NearMisses,
) {
  aim = exact_aim(bread.limits(day.lightest))
  for last_miss in -100..=200 {
    var raw: List<Size> = misses.map(miss => Size(aim + miss))
    raw.push(aim + last_miss)
    tray = tray_of(bread, raw, day, tin)
    exact = exact_tip(tray)
    expected = exact.figures().map(grams => {
      List
          .filled_by(19, step => grams - 9 + step)
          .filter(figure => figure % 10 == 0 and exact.could_say(figure, tray))
          .min_by(figure => ((figure - grams).abs(), -figure))
        else grams
    })

    expect advise(tray).tip.figures() == expected
  }
}

// The most that a player who reads the advice would cut next, or none if it gives no weight.
fn next_cut(tray: RawTray, aim: Int) -> Int? {
  text = advice_words(tray).replace(",", "")
  match text.words().list()[..] {
    ["Cut", _, "to", grams, ..] => grams.to_int()
    ["Aim", "for", grams, ..] | ["Cut", "at", "least", grams, ..] => grams.to_int()
    ["Make", "up", grams, ..] => aim + try grams.to_int()
    [grams, "g", "in", "hand"] => aim - try grams.to_int()
    else => none
  }
}

// How far a loaf is from the aim, in grams, from much too light to more than the next can spare.
type WildMiss = Int where -250 <= it <= 400
type WildMisses = List<WildMiss> where it.size <= 3

test "a baker who follows the advice is safe, unless an earlier loaf was marked" (
  day: Day,
  bread: Bread,
  misses: WildMisses,
  counts_from_shown_aim: Bool,
) {
  var tray = tray_of(bread, [], day)
  exact = exact_aim(tray.limits)
  for miss in misses { tray.loaves.push(exact + miss) }
  remarks = tray.loaves.map(grams => remark_on(grams, tray))

  shown = [470, 700, 930][Int(bread)]
  aim = if counts_from_shown_aim { shown } else { exact }
  while next_cut(tray, aim) is some(grams) { tray.loaves.push(grams) }
  expect advice_words(tray)
    == if remarks.has("light") {
      "A loaf is too light"
    } else if remarks.has("risky") {
      "At the oven's mercy"
    } else {
      "Safe"
    }
}

test "four loaves that are cut within the ranges on the screen make the order sure" (
  day: Day,
  bread: Bread,
  tin: Tin,
  positions: [Percent; 4],
) {
  var raw = List<Size>()
  for position in positions {
    expect marks_and_border(tray_of(bread, raw, day, tin)).1.ends_with(": open")
    text = drawn(tray_of(bread, raw, day, tin)).advice.replace(",", "")
    [low, high] = text.words().filter_map(word => word.to_int()) else panic("no range in {text}")
    raw.push(low + (high - low) * position / 100)
  }

  expect marks_and_border(tray_of(bread, raw, day, tin)).1.ends_with(": sure")
}

// How far a loaf is from the aim, in grams. Most of these leave an order some chance.
type OrderedMiss = Int where -120 <= it <= 60
type OrderedMisses = List<OrderedMiss> where it.size <= 2

test "while an order isn't lost, the advice warns of just the mark that its loaf would get" (
  day: Day,
  bread: Bread,
  tin: Tin,
  misses: OrderedMisses,
) {
  // The heavier of the exact aim and the rounded one.
  aim = [470, 700, 931][Int(bread)]
  for last_miss in -220..=200 {
    var raw: List<Size> = misses.map(miss => Size(aim + miss))
    raw.push(aim + last_miss)
    tray = tray_of(bread, raw, day, tin)
    next = next_cut(tray, aim) else continue
    mark = remark_on(next, tray)
    advice = advice_words(tray)
    if mark is "plump" | "heavy" and tray.prospect() != :lost {
      expect advice.ends_with(" g ({mark})")
    } else {
      expect not advice.contains("(")
    }
  }
}
