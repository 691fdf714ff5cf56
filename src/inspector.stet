// What the town inspector asks of a tray of baked loaves, and the fine for falling short.

pub const loaves_per_tray = 4

// A failed tray costs `flat_fine` pence, and a penny more for each `grams_per_penny_fined` that its
// total is short.
const flat_fine = 100
const grams_per_penny_fined = 5

// The posted limits, in grams after baking.
pub data Limits { lightest: u16, total: u16 }

pub data Findings {
  missing_loaves: Int,
  // The places on the tray of the loaves that are under the limit.
  light_places: List<Int>,
  // How far the total is under its limit, or 0 if it isn't.
  grams_short: Int,
}

pub fn Findings.has_passed(self) -> Bool {
  @missing_loaves == 0 and @light_places.is_empty() and @grams_short == 0
}

pub spec fn meets_limits(baked: [Int], limits: Limits) -> Bool {
  baked.size >= 4
    and baked.sum() >= limits.total
    and every grams in baked { grams >= limits.lightest }
}

// Every light loaf is blamed, and no other, and both shortfalls are exact.
pub spec fn Findings.are_true_of(self, baked: [Int], limits: Limits) -> Bool {
  @grams_short == max(limits.total - baked.sum(), 0)
    and @missing_loaves == max(4 - baked.size, 0)
    and every place in @light_places { 0 <= place < baked.size }
    and every place, grams in baked { @light_places.has(place) == (grams < limits.lightest) }
}

pub fn inspect(baked: [Int], limits: Limits) -> Findings {
  claim result.has_passed() == meets_limits(baked, limits)
  claim result.are_true_of(baked, limits)

  var light_places = List<Int>()
  for place, grams in baked {
    if grams < limits.lightest { light_places.push(place) }
  }

  Findings {
    missing_loaves: max(loaves_per_tray - baked.size, 0),
    light_places,
    grams_short: max(limits.total - baked.sum(), 0),
  }
}

// In pence.
pub fn Findings.fine(self) -> Int {
  if @has_passed() { 0 } else { flat_fine + @grams_short.ceil_div(grams_per_penny_fined) }
}
