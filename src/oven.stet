// Loaves lose weight as they bake, and the baker knows only roughly how much.
import random { Rng }
import ./inspector { Limits, inspect, loaves_per_tray, meets_limits }

pub const least_loss = 10
pub const most_loss = 14

// A percentage of a loaf's raw weight.
pub type Loss = Int where least_loss <= it <= most_loss

// The loss at each place on a tray.
pub type Heat = [Loss; loaves_per_tray]

pub fn random_heat(edit rng: Rng) -> Heat {
  var heat: Heat = [least_loss; loaves_per_tray]
  for edit loss in heat { loss = rng.between(least_loss, most_loss) }
  heat
}

// Part of a gram is left with the baker.
pub fn baked_weight(raw: Size, loss: Loss) -> Int {
  claim raw * 86 <= result * 100 < raw * 90 + 100

  raw - raw * loss / 100
}

pub fn bake(raw: [Size], heat: Heat) -> List<Int> {
  require raw.size <= loaves_per_tray

  claim result.size == raw.size
  claim every place in 0..raw.size { result[place] == baked_weight(raw[place], heat[place]) }
  claim raw.sum() * 86 <= result.sum() * 100 <= raw.sum() * 100

  List.filled_by(raw.size, place => baked_weight(raw[place], heat[place]))
}

// Whether dough will meet a limit however it bakes, only with luck, or never.
pub type Outlook = safe | risky | short

pub fn loaf_outlook(raw: Size, limits: Limits) -> Outlook {
  claim every loss: Loss {
    if result is :safe { baked_weight(raw, loss) >= limits.lightest }
  }

  claim every loss: Loss {
    if result is :short { baked_weight(raw, loss) < limits.lightest }
  }

  claim if result is :risky {
    baked_weight(raw, 14) < limits.lightest <= baked_weight(raw, 10)
  }

  if baked_weight(raw, most_loss) >= limits.lightest { return :safe }
  if baked_weight(raw, least_loss) >= limits.lightest { :risky } else { :short }
}

pub const fiercest: Heat = [most_loss; loaves_per_tray]
const gentlest: Heat = [least_loss; loaves_per_tray]

pub fn tray_outlook(raw: [Size], limits: Limits) -> Outlook {
  require raw.size <= loaves_per_tray

  if inspect(bake(raw, fiercest), limits).has_passed() { return :safe }
  if inspect(bake(raw, gentlest), limits).has_passed() { :risky } else { :short }
}

pub proof fn outlook_comes_true(raw: [Size], limits: Limits, heat: Heat) {
  require raw.size <= loaves_per_tray

  claim if tray_outlook(raw, limits) is :safe { meets_limits(bake(raw, heat), limits) }
  claim if tray_outlook(raw, limits) is :short { not meets_limits(bake(raw, heat), limits) }

  // A tray is called risky only if one oven would pass it and another would fail it.
  claim if tray_outlook(raw, limits) is :risky {
    meets_limits(bake(raw, [10; 4]), limits) and not meets_limits(bake(raw, [14; 4]), limits)
  }
}

// The raw weight to aim for, before the advice rounds it. A tray of such loaves makes its total in
// the fiercest oven.
pub fn exact_aim(limits: Limits) -> Int {
  (Int(limits.total) * 100).ceil_div((100 - most_loss) * loaves_per_tray)
}

// The least that one raw loaf can weigh and still be heavy enough in the fiercest oven.
pub fn lightest_safe_cut(limits: Limits) -> Int {
  claim every raw: Size { (loaf_outlook(raw, limits) is :safe) == (raw >= result) }

  (Int(limits.lightest) - 1) * 100 / (100 - most_loss) + 1
}

// How many raw grams these loaves are above that aim. If it's negative, the next have to make it
// up.
pub fn grams_ahead(raw: [Size], limits: Limits) -> Int {
  raw.sum(grams => grams - exact_aim(limits))
}
