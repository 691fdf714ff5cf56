import ./fixtures { friday_cobs }

test "each loaf loses what its place in the oven takes" {
  expect bake([500, 500, 499], [10, 14, 12, 11]) == [450, 430, 440]
}

test "each place in the oven takes each loss about equally often, whatever the others take" {
  var rng = random.new(1), heats = List<Heat>()
  for _ in 0..10_000 { heats.push(random_heat(edit rng)) }
  for place in 0..4 {
    for loss in 10..=14 {
      expect 1850 <= heats.count(heat => heat[place] == loss) <= 2150
    }
  }

  expect Set.of(heats).size == 5 * 5 * 5 * 5
}

test "a loaf's outlook changes where the oven could make the difference" {
  expect [398, 399, 417, 418].map(raw => loaf_outlook(raw, friday_cobs))
    == [:short, :risky, :risky, :safe]
}

test "a tray's outlook covers its count, its lightest loaf and its total" {
  expect tray_outlook([466, 466, 466, 466], friday_cobs) == :safe
  expect tray_outlook([455, 455, 455, 455], friday_cobs) == :risky
  expect tray_outlook([410, 500, 500, 500], friday_cobs) == :risky
  expect tray_outlook([440, 440, 440, 440], friday_cobs) == :short
  expect tray_outlook([390, 600, 600, 600], friday_cobs) == :short
  expect tray_outlook([900, 900, 900], friday_cobs) == :short
}

test "a generous loaf makes up for a short one" {
  expect exact_aim(friday_cobs) == 466
  expect grams_ahead([430], friday_cobs) == -36
  expect grams_ahead([430, 502], friday_cobs) == 0
}

// A raw cob that's safe by itself, and light enough that three leave a safe one to cut.
type SafeCob = Size where 418 <= it <= 482

test "a baker who makes up exactly what's asked for is safe" (a: SafeCob, b: SafeCob, c: SafeCob) {
  last = exact_aim(friday_cobs) - grams_ahead([a, b, c], friday_cobs)
  expect tray_outlook([a, b, c, last], friday_cobs) == :safe
}
