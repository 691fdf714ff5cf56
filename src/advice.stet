// What the baker is told about a tray that hasn't been baked yet. Weights are in raw grams.
import ./bread { Bread }
import ./day { Day }
import ./inspector { Limits, loaves_per_tray }
import ./order { CutRange, Fit, Order, Tin }
import ./oven { Outlook, grams_ahead, loaf_outlook, exact_aim, tray_outlook }

pub type Advice =
  | aim_for(Int)
  | make_up(Int)
  | in_hand(Int)
  | cut_at_least(Int)  // there's more in hand than one loaf can spare
  | cut_between(CutRange)
  | loaf_too_light
  | full(Outlook)

// What a baker who does exactly as advised cuts next.
spec fn Advice.next_cut(self, limits: Limits) -> Int? {
  match self {
    :aim_for(grams) | :cut_at_least(grams) => grams
    :make_up(grams) => exact_aim(limits) + grams
    :in_hand(grams) => exact_aim(limits) - grams
    :cut_between(range) => range.low
    :loaf_too_light | :full(_) => none
  }
}

// Whether it's the same advice as `exact`, with no figure more than 9 g away.
spec fn Advice.is_close_to(self, exact: Advice) -> Bool {
  match self {
    :aim_for(shown) => exact is :aim_for(grams) and -9 <= shown - grams <= 9
    :make_up(shown) => exact is :make_up(grams) and -9 <= shown - grams <= 9
    :in_hand(shown) => exact is :in_hand(grams) and -9 <= shown - grams <= 9
    :cut_at_least(shown) => exact is :cut_at_least(grams) and -9 <= shown - grams <= 9
    :cut_between(shown) => exact is :cut_between(range)
      and -9 <= shown.low - range.low <= 9
      and -9 <= shown.high - range.high <= 9
    :loaf_too_light | :full(_) => self == exact
  }
}

spec fn lightest_baked(raw: Int) -> Int { raw - raw * 14 / 100 }

// Whether the next loaf meets its limit however it bakes, and so does the total if it's the fourth.
spec fn is_never_short(next: Int, raw: [Int], limits: Limits) -> Bool {
  if lightest_baked(next) < limits.lightest { return false }
  [first, second, third] = raw else return true
  lightest_baked(first) + lightest_baked(second) + lightest_baked(third) + lightest_baked(next)
    >= limits.total
}

// The exact grams choose the advice, and then its figures are rounded.
pub fn advise(raw: [Size], limits: Limits, order: Order?) -> Advice {
  require raw.size <= loaves_per_tray

  claim result.is_close_to(exact_advice(raw, limits, order))
  claim if result is :make_up(grams) { grams >= 10 }
  claim if result is :cut_between(range) {
    0 <= range.low <= range.high and order?.fit(range.high) == :fits
  }

  // A loaf that's cut as advised, or heavier, is safe, and so is the total if it's the last.
  claim every next: Size {
    if result.next_cut(limits) is some(advised) and next >= advised {
      is_never_short(next, raw, limits)
    }
  }

  // A baker may count from the exact aim or from the rounded one, so allow for the lighter.
  aim = min(exact_aim(limits), nearest_ten(exact_aim(limits)))
  match exact_advice(raw, limits, order) {
    :aim_for(grams) => :aim_for(round_figure(grams, next => is_enough(next, raw, limits)))
    :make_up(grams) =>
      :make_up(round_figure(max(grams, 10), extra => is_enough(aim + extra, raw, limits)))
    :in_hand(grams) => :in_hand(round_figure(grams, spare => is_enough(aim - spare, raw, limits)))
    :cut_at_least(grams) => :cut_at_least(round_figure(grams, next => is_enough(next, raw, limits)))
    :cut_between(range) => {
      taken = order else panic("only an ordered tray has a range")
      low = round_figure(range.low, next => suits_order(next, raw, limits, taken))
      high = round_figure(range.high, next => suits_order(next, raw, limits, taken))
      :cut_between(CutRange { low, high })
    }
    :loaf_too_light => :loaf_too_light
    :full(outlook) => :full(outlook)
  }
}

fn nearest_ten(grams: Int) -> Int { (grams + 5).floor_div(10) * 10 }

// The nearest ten, or else the ten on the other side. If neither is safe to follow, the figure
// stays exact.
fn round_figure(grams: Int, is_safe_to_follow: fn(Int) -> Bool) -> Int {
  nearest = nearest_ten(grams)
  if nearest == grams or is_safe_to_follow(nearest) { return nearest }

  other = if nearest < grams { nearest + 10 } else { nearest - 10 }
  if is_safe_to_follow(other) { other } else { grams }
}

// Whether the next loaf is heavy enough in the fiercest oven, and so is the total if it's the last.
fn is_enough(next: Int, raw: [Size], limits: Limits) -> Bool {
  claim result == (next >= 0 and is_never_short(next, raw, limits))

  if next < oven.lightest_safe_cut(limits) { return false }
  [first, second, third] = raw else return true
  oven.bake([first, second, third, next], oven.fiercest).sum() >= limits.total
}

// Whether the next loaf is enough and fits the tin, and leaves a range for any loaf after it.
fn suits_order(next: Int, raw: [Size], limits: Limits, order: Order) -> Bool {
  require raw.size < loaves_per_tray

  claim if order.cut_range(raw, limits) is some(range) and range.low <= next <= range.high {
    result
  }

  if not is_enough(next, raw, limits) or order.fit(next) is not :fits { return false }
  loaves = raw + [Size(next)]
  loaves.size == loaves_per_tray or order.cut_range(loaves, limits) is not none
}

fn exact_advice(raw: [Size], limits: Limits, order: Order?) -> Advice {
  require raw.size <= loaves_per_tray

  claim (result is :loaf_too_light) == raw.any(grams => loaf_outlook(grams, limits) is :short)
  claim if result is not :loaf_too_light { (result is :full(_)) == (raw.size == 4) }
  claim if result is :full(outlook) { outlook == tray_outlook(raw, limits) }

  // A range is advised for exactly the unfilled trays that have one, unless the order is lost.
  claim (result is :cut_between(_))
    == (raw.size < 4
      and order is some(taken)
      and taken.prospect(raw, limits) is not :lost
      and taken.cut_range(raw, limits) is not none)

  // A loaf that's cut as advised, or heavier, is safe, and so is the total if it's the last.
  claim every next: Size {
    if result.next_cut(limits) is some(advised) and next >= advised {
      loaf_outlook(next, limits) is :safe
        and (raw.size < 3 or (raw.sum() + next) * 86 >= Int(limits.total) * 100)
    }
  }

  if raw.any(grams => loaf_outlook(grams, limits) is :short) { return :loaf_too_light }
  if raw.size == loaves_per_tray { return :full(tray_outlook(raw, limits)) }

  if order is some(taken)
      and taken.prospect(raw, limits) is not :lost
      and taken.cut_range(raw, limits) is some(range) {
    return :cut_between(range)
  }

  ahead = grams_ahead(raw, limits)
  lightest = oven.lightest_safe_cut(limits)
  if exact_aim(limits) - ahead < lightest { return :cut_at_least(lightest) }
  if raw.is_empty() { return :aim_for(exact_aim(limits)) }
  if ahead < 0 { :make_up(-ahead) } else { :in_hand(ahead) }
}

// Whether the oven may fail an unfilled tray, however well the rest of its loaves are cut.
pub fn risks_fine(raw: [Size], limits: Limits) -> Bool {
  raw.size < loaves_per_tray
    and raw.any(grams => loaf_outlook(grams, limits) is :risky)
    and not raw.any(grams => loaf_outlook(grams, limits) is :short)
}

// The mark that a loaf which makes up `grams` would get, if it has one and the order isn't lost.
pub fn make_up_warning(grams: Size, raw: [Size], limits: Limits, order: Order?) -> Fit? {
  // The loaf fits if there's no warning, whichever of the two aims it's counted from.
  claim every bread: Bread {
    if limits.total == bread.grams * 4 and order is some(taken) {
      heavier = [470, 700, 931][Int(bread)] + grams
      if taken.prospect(raw, limits) is :lost {
        result is none
      } else if result is some(warning) {
        warning is not :fits and taken.fit(heavier) == warning
      } else {
        every next: Size { next > heavier or taken.fit(next) is :fits }
      }
    }
  }

  taken = try order
  if taken.prospect(raw, limits) is :lost { return none }

  // A baker may count from the exact aim or from the rounded one, so allow for the heavier.
  fit = taken.fit(max(exact_aim(limits), nearest_ten(exact_aim(limits))) + grams)
  if fit is :fits { none } else { fit }
}

pub proof fn single_figures_are_tens(raw: [Size], day: Day, bread: Bread, order: Order?) {
  require raw.size <= 4

  claim match advise(raw, bread.limits(day.lightest), order) {
    :aim_for(grams) | :make_up(grams) | :in_hand(grams) | :cut_at_least(grams) => grams % 10 == 0
    :cut_between(_) | :loaf_too_light | :full(_) => true
  } by {
    cases bread
  }
}

// Only a range with no ten in it can be left unrounded.
pub proof fn ranges_are_tens(raw: [Size], limits: Limits, order: Order, ten: Size) {
  require raw.size < 4 and ten % 10 == 0
  require exact_advice(raw, limits, order).has_in_range(ten)

  claim advise(raw, limits, order) is :cut_between(range)
    and range.low % 10 == 0
    and range.high % 10 == 0
}

// The advice is also safe for a baker who counts from the aim that the empty tray gave.
pub proof fn shown_aim_is_safe(raw: [Size], day: Day, bread: Bread, order: Order?) {
  require raw.size <= 4

  spec limits = bread.limits(day.lightest)
  claim advise([], limits, none) is :aim_for(aim) and match advise(raw, limits, order) {
    :make_up(grams) => is_never_short(aim + grams, raw, limits)
    :in_hand(grams) => is_never_short(aim - grams, raw, limits)
    else => true
  } by {
    cases bread
  }
}

// After any three loaves that are safe by themselves, the advice leads to a tray that passes.
pub proof fn following_advice_passes(raw: [Size], limits: Limits, order: Order?, heat: oven.Heat) {
  require raw.size == 4
  require every grams in raw[..3] { loaf_outlook(grams, limits) is :safe }

  claim advise(raw[..3], limits, order).next_cut(limits) is some(advised)
    and (raw[3] < advised or inspector.meets_limits(oven.bake(raw, heat), limits))

  prove if is_never_short(raw[3], raw[..3], limits) {
    inspector.meets_limits(oven.bake(raw, heat), limits)
  }
}

spec fn Advice.has_in_range(self, grams: Int) -> Bool {
  self is :cut_between(range) and range.low <= grams <= range.high
}

proof fn loaf_in_range_is_right(next: Size, raw: [Size], limits: Limits, order: Order) {
  require raw.size < 4 and advise(raw, limits, order).has_in_range(next)

  claim is_never_short(next, raw, limits) and order.fit(next) is :fits
}

proof fn right_loaves_are_sure(raw: [Size], limits: Limits, order: Order) {
  require raw.size == 4 and is_never_short(raw[3], raw[..3], limits)
  require every grams in raw {
    lightest_baked(grams) >= limits.lightest and order.fit(grams) is :fits
  }

  claim order.is_sure_with(raw, limits)
}

pub proof fn following_ranges_is_sure(raw: [Size], limits: Limits, order: Order) {
  require raw.size == 4
  require advise(raw[..0], limits, order).has_in_range(raw[0])
  require advise(raw[..1], limits, order).has_in_range(raw[1])
  require advise(raw[..2], limits, order).has_in_range(raw[2])
  require advise(raw[..3], limits, order).has_in_range(raw[3])

  claim order.prospect(raw, limits) is :sure

  loaf_in_range_is_right(raw[0], raw[..0], limits, order)
  loaf_in_range_is_right(raw[1], raw[..1], limits, order)
  loaf_in_range_is_right(raw[2], raw[..2], limits, order)
  loaf_in_range_is_right(raw[3], raw[..3], limits, order)
  right_loaves_are_sure(raw, limits, order)
}

// Every order that's offered starts out open, with a range to follow.
pub proof fn orders_start_open(day: Day, bread: Bread, tin: Tin) {
  claim tin.order_for(bread).prospect([], bread.limits(day.lightest)) is :open
  claim advise([], bread.limits(day.lightest), tin.order_for(bread)) is :cut_between(_)
}

// The ranges never lead to a dead end.
pub proof fn following_a_range_stays_open(raw: [Size], limits: Limits, order: Order) {
  require 1 <= raw.size < 4
  require order.prospect(raw[..raw.size - 1], limits) is :open
  require advise(raw[..raw.size - 1], limits, order).has_in_range(raw[raw.size - 1])

  claim order.prospect(raw, limits) is :open and advise(raw, limits, order) is :cut_between(_)
}

// While an order isn't lost, the only weights that are advised are a range and what to make up.
pub proof fn live_order_gets_range_or_make_up(raw: [Size], day: Day, bread: Bread, tin: Tin) {
  require raw.size <= 4
  require tin.order_for(bread).prospect(raw, bread.limits(day.lightest)) is not :lost

  claim advise(raw, bread.limits(day.lightest), tin.order_for(bread)) is :cut_between(_)
      | :make_up(_)
      | :full(_) by {
    cases raw.size
  }
}
