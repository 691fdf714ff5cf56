// What the baker is told about a tray that hasn't been baked yet. Weights are in raw grams.
import ./bread { Bread }
import ./day { Day }
import ./inspector { Limits, meets_limits }
import ./order { CutRange, Fit, Prospect, Tin }
import ./oven { Outlook, exact_aim, grams_ahead, loaf_outlook }
import ./raw_tray { RawTray }

// What to cut next, or why there's nothing to cut. What there is to make up, or in hand, is counted
// from the weight to aim for.
pub type Tip =
  | aim_for(Int)
  | make_up(Int)
  | in_hand(Int)
  | cut_at_least(Int)  // there's more in hand than one loaf can spare
  | cut_between(CutRange)
  | loaf_too_light
  | full(Outlook)

pub data Advice {
  tip: Tip,
  // The mark that the loaf would get, if the tip is to make up more than the order has room for.
  warning: Fit?,
  // Whether an unfilled tray may be fined, however well the rest of its loaves are cut.
  risks_fine: Bool,
  // How the tray's order stands, if it has one.
  prospect: Prospect?,
}

pub fn advise(tray: RawTray) -> Advice {
  // So what's proved of each part below holds of the advice that's given.
  claim result.tip == rounded_tip(tray)
  claim if result.tip is :make_up(grams) { result.warning == make_up_warning(grams, tray) }
  claim result.risks_fine == risks_fine(tray) and result.prospect == tray.prospect()

  tip = rounded_tip(tray)
  warning = if tip is :make_up(grams) { make_up_warning(grams, tray) } else { none }
  Advice { tip, warning, risks_fine: risks_fine(tray), prospect: tray.prospect() }
}

// The tip, to the gram.
fn exact_tip(tray: RawTray) -> Tip {
  claim (result is :loaf_too_light)
    == tray.loaves.any(grams => loaf_outlook(grams, tray.limits) is :short)
  claim if result is not :loaf_too_light { (result is :full(_)) == (tray.loaves.size == 4) }
  claim if result is :full(outlook) { outlook == tray.outlook() }

  // A range is advised for exactly the unfilled trays that have one, unless the order is lost.
  claim (result is :cut_between(_))
    == (tray.loaves.size < 4
      and tray.order is some(taken)
      and taken.prospect(tray.loaves, tray.limits) is not :lost
      and taken.cut_range(tray.loaves, tray.limits) is not none)

  // A loaf that's cut as advised, or heavier, is safe, and so is the total if it's the last.
  claim every next: Size {
    if result.next_cut(tray.limits) is some(advised) and next >= advised {
      loaf_outlook(next, tray.limits) is :safe
        and (tray.loaves.size < 3
          or (tray.loaves.sum() + next) * 86 >= Int(tray.limits.total) * 100)
    }
  }

  if tray.loaves.any(grams => loaf_outlook(grams, tray.limits) is :short) { return :loaf_too_light }
  if tray.is_full() { return :full(tray.outlook()) }

  if tray.prospect() != :lost and tray.cut_range() is some(range) { return :cut_between(range) }

  ahead = grams_ahead(tray.loaves, tray.limits)
  lightest = oven.lightest_safe_cut(tray.limits)
  if exact_aim(tray.limits) - ahead < lightest { return :cut_at_least(lightest) }
  if tray.loaves.is_empty() { return :aim_for(exact_aim(tray.limits)) }
  if ahead < 0 { :make_up(-ahead) } else { :in_hand(ahead) }
}

// The same tip in round tens, as far as those are safe to follow.
fn rounded_tip(tray: RawTray) -> Tip {
  claim result.is_close_to(exact_tip(tray))
  claim if result is :make_up(grams) { grams >= 10 }
  claim if result is :cut_between(range) {
    0 <= range.low <= range.high and tray.order?.fit(range.high) == :fits
  }

  // A loaf that's cut as advised, or heavier, is safe, and so is the total if it's the last.
  claim every next: Size {
    if result.next_cut(tray.limits) is some(advised) and next >= advised {
      is_never_short(next, tray)
    }
  }

  aim = aims(tray.limits).lighter
  match exact_tip(tray) {
    :aim_for(grams) => :aim_for(round_figure(grams, next => is_enough(next, tray)))
    :make_up(grams) => :make_up(round_figure(max(grams, 10), extra => is_enough(aim + extra, tray)))
    :in_hand(grams) => :in_hand(round_figure(grams, spare => is_enough(aim - spare, tray)))
    :cut_at_least(grams) => :cut_at_least(round_figure(grams, next => is_enough(next, tray)))
    :cut_between(range) => {
      low = round_figure(range.low, next => suits_order(next, tray))
      high = round_figure(range.high, next => suits_order(next, tray))
      :cut_between(CutRange { low, high })
    }
    :loaf_too_light => :loaf_too_light
    :full(outlook) => :full(outlook)
  }
}

// A baker may count from the exact aim or from the rounded one. The advice has to be enough from
// the lighter, and has to warn of a loaf that's too big from the heavier.
data Aims { lighter: Int, heavier: Int }

fn aims(limits: Limits) -> Aims {
  exact = exact_aim(limits)
  rounded = nearest_ten(exact)
  Aims { lighter: min(exact, rounded), heavier: max(exact, rounded) }
}

fn nearest_ten(grams: Int) -> Int { (grams + 5).floor_div(10) * 10 }

// The nearest ten, or else the ten on the other side. If neither is safe to follow, the figure
// stays exact.
fn round_figure(grams: Int, is_safe_to_follow: fn(Int) -> Bool) -> Int {
  nearest = nearest_ten(grams)
  if nearest == grams or is_safe_to_follow(nearest) { return nearest }

  other = if nearest < grams { nearest + 10 } else { nearest - 10 }
  if is_safe_to_follow(other) { other } else { grams }
}

// Whether the next loaf is heavy enough in the fiercest oven, and so is the total if it's the last.
fn is_enough(next: Int, tray: RawTray) -> Bool {
  claim result == (next >= 0 and is_never_short(next, tray))

  if next < oven.lightest_safe_cut(tray.limits) { return false }
  [first, second, third] = tray.loaves else return true
  oven.bake([first, second, third, next], oven.fiercest).sum() >= tray.limits.total
}

// Whether the next loaf is enough and fits the tin, and leaves a range for any loaf after it.
fn suits_order(next: Int, tray: RawTray) -> Bool {
  require not tray.is_full()

  claim if tray.cut_range() is some(range) and range.low <= next <= range.high { result }

  if not is_enough(next, tray) or tray.order?.fit(next) != :fits { return false }
  after = tray.with_loaf(next)
  after.is_full() or after.cut_range() is not none
}

fn risks_fine(tray: RawTray) -> Bool {
  not tray.is_full()
    and tray.loaves.any(grams => loaf_outlook(grams, tray.limits) is :risky)
    and not tray.loaves.any(grams => loaf_outlook(grams, tray.limits) is :short)
}

// The mark that a loaf which makes up `grams` would get, if it has one and the order isn't lost.
fn make_up_warning(grams: Size, tray: RawTray) -> Fit? {
  // The loaf fits if there's no warning, whichever of the two aims it's counted from.
  claim if tray.limits.total == tray.bread.grams * 4 and tray.order is some(taken) {
    heavier = heavier_aim(tray.bread) + grams
    if taken.prospect(tray.loaves, tray.limits) is :lost {
      result is none
    } else if result is some(warning) {
      warning is not :fits and taken.fit(heavier) == warning
    } else {
      every next: Size { next > heavier or taken.fit(next) is :fits }
    }
  }

  taken = try tray.order
  if tray.prospect() == :lost { return none }

  fit = taken.fit(aims(tray.limits).heavier + grams)
  if fit is :fits { none } else { fit }
}

// The rest of this file is for the proofs.

// The exact aims are 466, 698 and 931 g, and they're shown as 470, 700 and 930 g.
spec fn heavier_aim(bread: Bread) -> Int {
  match bread {
    :cob => 470
    :bloomer => 700
    :farmhouse => 931
  }
}

// What a baker who does exactly as advised cuts next.
spec fn Tip.next_cut(self, limits: Limits) -> Int? {
  match self {
    :aim_for(grams) | :cut_at_least(grams) => grams
    :make_up(grams) => exact_aim(limits) + grams
    :in_hand(grams) => exact_aim(limits) - grams
    :cut_between(range) => range.low
    :loaf_too_light | :full(_) => none
  }
}

spec fn Tip.has_in_range(self, grams: Int) -> Bool {
  self is :cut_between(range) and range.low <= grams <= range.high
}

// Whether it's the same tip as `exact`, with no figure more than 9 g away.
spec fn Tip.is_close_to(self, exact: Tip) -> Bool {
  match self {
    :aim_for(shown) => exact is :aim_for(grams) and -9 <= shown - grams <= 9
    :make_up(shown) => exact is :make_up(grams) and -9 <= shown - grams <= 9
    :in_hand(shown) => exact is :in_hand(grams) and -9 <= shown - grams <= 9
    :cut_at_least(shown) => exact is :cut_at_least(grams) and -9 <= shown - grams <= 9
    :cut_between(shown) => exact is :cut_between(range)
      and -9 <= shown.low - range.low <= 9
      and -9 <= shown.high - range.high <= 9
    :loaf_too_light | :full(_) => self == exact
  }
}

spec fn lightest_baked(raw: Int) -> Int { raw - raw * 14 / 100 }

// Whether the next loaf meets its limit however it bakes, and so does the total if it's the fourth.
spec fn is_never_short(next: Int, tray: RawTray) -> Bool {
  if lightest_baked(next) < tray.limits.lightest { return false }
  [first, second, third] = tray.loaves else return true
  lightest_baked(first) + lightest_baked(second) + lightest_baked(third) + lightest_baked(next)
    >= tray.limits.total
}

// Whether the tray has the limits that are posted for its bread on that day.
spec fn is_posted(tray: RawTray, day: Day) -> Bool {
  tray.limits == tray.bread.limits(day.lightest)
}

// The tray as it was when it had only `count` loaves.
spec fn earlier(tray: RawTray, count: Int) -> RawTray {
  RawTray { ..tray, loaves: tray.loaves[..count] }
}

pub proof fn single_figures_are_tens(tray: RawTray, day: Day) {
  require is_posted(tray, day)

  claim if rounded_tip(tray) returns tip {
    match tip {
      :aim_for(grams) | :make_up(grams) | :in_hand(grams) | :cut_at_least(grams) => grams % 10 == 0
      :cut_between(_) | :loaf_too_light | :full(_) => true
    }
  } by {
    cases tray.bread
  }
}

// Only a range with no ten in it can be left unrounded.
pub proof fn ranges_are_tens(tray: RawTray, ten: Size) {
  require ten % 10 == 0 and exact_tip(tray).has_in_range(ten)

  claim if rounded_tip(tray) returns tip {
    tip is :cut_between(range) and range.low % 10 == 0 and range.high % 10 == 0
  }
}

// The advice is also safe for a baker who counts from the aim that the empty tray gave.
pub proof fn shown_aim_is_safe(tray: RawTray, day: Day) {
  require is_posted(tray, day)

  spec empty = RawTray(tray.bread, day.lightest)
  claim if rounded_tip(tray) returns tip {
    rounded_tip(empty) is :aim_for(aim) and match tip {
      :make_up(grams) => is_never_short(aim + grams, tray)
      :in_hand(grams) => is_never_short(aim - grams, tray)
      else => true
    }
  } by {
    cases tray.bread
  }
}

// After any three loaves that are safe by themselves, the advice leads to a tray that passes.
pub proof fn following_advice_passes(tray: RawTray, heat: oven.Heat) {
  require tray.loaves.size == 4
  require every grams in tray.loaves[..3] { loaf_outlook(grams, tray.limits) is :safe }

  claim if rounded_tip(earlier(tray, 3)) returns tip {
    tip.next_cut(tray.limits) is some(advised)
      and (tray.loaves[3] < advised or meets_limits(oven.bake(tray.loaves, heat), tray.limits))
  }

  prove if is_never_short(tray.loaves[3], earlier(tray, 3)) {
    meets_limits(oven.bake(tray.loaves, heat), tray.limits)
  }
}

proof fn loaf_in_range_is_right(next: Size, tray: RawTray) {
  require rounded_tip(tray).has_in_range(next)

  claim is_never_short(next, tray) and tray.order?.fit(next) == :fits
}

proof fn right_loaves_are_sure(tray: RawTray) {
  require tray.loaves.size == 4 and is_never_short(tray.loaves[3], earlier(tray, 3))
  require every grams in tray.loaves {
    lightest_baked(grams) >= tray.limits.lightest and tray.order?.fit(grams) == :fits
  }

  claim tray.has_sure_order()
}

pub proof fn following_ranges_is_sure(tray: RawTray) {
  require tray.loaves.size == 4
  require rounded_tip(earlier(tray, 0)).has_in_range(tray.loaves[0])
  require rounded_tip(earlier(tray, 1)).has_in_range(tray.loaves[1])
  require rounded_tip(earlier(tray, 2)).has_in_range(tray.loaves[2])
  require rounded_tip(earlier(tray, 3)).has_in_range(tray.loaves[3])

  claim tray.prospect() == :sure

  loaf_in_range_is_right(tray.loaves[0], earlier(tray, 0))
  loaf_in_range_is_right(tray.loaves[1], earlier(tray, 1))
  loaf_in_range_is_right(tray.loaves[2], earlier(tray, 2))
  loaf_in_range_is_right(tray.loaves[3], earlier(tray, 3))

  // Each loaf is now known to be safe and to fit, and the fourth makes the total.
  right_loaves_are_sure(tray)
}

// Every order that's offered starts out open, with a range to follow.
pub proof fn orders_start_open(day: Day, bread: Bread, tin: Tin) {
  spec tray = RawTray { bread, limits: bread.limits(day.lightest), order: tin.order_for(bread) }
  claim tray.prospect() == :open
  claim rounded_tip(tray) is :cut_between(_)
}

// The ranges never lead to a dead end.
pub proof fn following_a_range_stays_open(tray: RawTray) {
  require 1 <= tray.loaves.size < 4
  require earlier(tray, tray.loaves.size - 1).prospect() == :open
  require rounded_tip(earlier(tray, tray.loaves.size - 1))
    .has_in_range(tray.loaves[tray.loaves.size - 1])

  claim tray.prospect() == :open
  claim if rounded_tip(tray) returns tip { tip is :cut_between(_) }
}

// While an order isn't lost, the only weights that are advised are a range and what to make up.
pub proof fn live_order_gets_range_or_make_up(tray: RawTray, day: Day, tin: Tin) {
  require is_posted(tray, day) and tray.order == tin.order_for(tray.bread)
  require tray.prospect() != :lost

  claim if rounded_tip(tray) returns tip { tip is :cut_between(_) | :make_up(_) | :full(_) } by {
    cases tray.loaves.size
  }
}
