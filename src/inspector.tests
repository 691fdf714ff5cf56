import ./fixtures { friday_cobs }

test "a tray that's exactly at both limits passes" {
  findings = inspect([360, 440, 400, 400], friday_cobs)
  expect findings.has_passed() and findings.fine() == 0
}

test "a good total doesn't excuse a light loaf" {
  findings = inspect([500, 359, 500, 359], friday_cobs)
  expect findings == Findings { missing_loaves: 0, light_places: [1, 3], grams_short: 0 }
  expect findings.fine() == 100
}

test "good loaves don't excuse a light total" {
  findings = inspect([400, 399, 400, 400], friday_cobs)
  expect findings == Findings { missing_loaves: 0, light_places: [], grams_short: 1 }
  expect findings.fine() == 101
}

test "one giant loaf isn't a tray" {
  findings = inspect([2000], friday_cobs)
  expect findings.missing_loaves == 3 and not findings.has_passed()
}

test "an empty tray is short by its whole weight" { expect inspect([], friday_cobs).fine() == 420 }
