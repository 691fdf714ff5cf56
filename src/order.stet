// Orders for loaves that fit a tin, and the chances of meeting one with the loaves cut so far.
import random { Rng }
import ./bread { Bread }
import ./inspector { Limits, inspect, loaves_per_tray, meets_limits }
import ./oven { Heat, Loss, bake, baked_weight, least_loss, loaf_outlook, most_loss }

// What it costs to miss an order that was taken, in pence.
pub const miss_charge = 50

// No baked loaf on the tray may weigh more than `maximum` grams. The payment is in pence.
pub data Order { maximum: u16, payment: u16 }

pub spec fn Order.is_met_by(self, baked: [Int], limits: Limits) -> Bool {
  meets_limits(baked, limits) and every grams in baked { grams <= @maximum }
}

// A tin holds `percent` of the weight that a loaf is sold as.
pub table Tin | percent: Int | payment: u16 {
  roomy       | 120          | 30
  snug        | 115          | 60
  tight       | 110          | 120
}

pub fn Tin.order_for(self, bread: Bread) -> Order {
  Order { maximum: u16(bread.grams * @percent / 100), payment: @payment }
}

// Returns an order for each tray, using each tin once.
pub fn deal_offers(edit rng: Rng) -> [Order; 3] {
  var tins = copy Tin.all
  rng.shuffle(edit tins)
  [tins[0].order_for(:cob), tins[1].order_for(:bloomer), tins[2].order_for(:farmhouse)]
}

// Whether a raw loaf is left over the maximum by no oven, by some, or by all.
pub type Fit = fits | plump | heavy

pub fn Order.fit(self, raw: Size) -> Fit {
  claim every loss: Loss {
    if result is :fits { baked_weight(raw, loss) <= @maximum }
  }

  claim every loss: Loss {
    if result is :heavy { baked_weight(raw, loss) > @maximum }
  }

  claim if result is :plump { baked_weight(raw, 14) <= @maximum < baked_weight(raw, 10) }

  if baked_weight(raw, least_loss) <= @maximum { return :fits }
  if baked_weight(raw, most_loss) <= @maximum { :plump } else { :heavy }
}

fn Order.fits_all(self, raw: [Size]) -> Bool { raw.all(grams => @fit(grams) is :fits) }

pub fn Order.heaviest_fitting_cut(self) -> Int {
  claim every raw: Size { (@fit(raw) is :fits) == (raw <= result) }

  Int(@maximum) * 100 / (100 - least_loss)
}

// In raw grams, with both ends included.
pub data CutRange { low: Int, high: Int }

// What the next loaf of an unfilled tray should weigh. It's none if the range is empty.
pub fn Order.cut_range(self, raw: [Size], limits: Limits) -> CutRange? {
  require raw.size < loaves_per_tray

  lacking = loaves_per_tray * oven.exact_aim(limits) - raw.sum()
  low = max(lacking.ceil_div(loaves_per_tray - raw.size), oven.lightest_safe_cut(limits))
  high = @heaviest_fitting_cut()
  if low <= high { CutRange { low, high } } else { none }
}

// Whether a raw tray passes even if the oven takes 14% off every loaf.
spec fn always_passes(raw: [Int], limits: Limits) -> Bool {
  meets_limits(raw.map(grams => grams - grams * 14 / 100), limits)
}

// Whether no loaf is over the maximum even if the oven takes only 10% off it.
pub spec fn Order.always_fits(self, raw: [Int]) -> Bool {
  every grams in raw { grams - grams * 10 / 100 <= @maximum }
}

pub spec fn Order.is_sure_with(self, raw: [Int], limits: Limits) -> Bool {
  always_passes(raw, limits) and @always_fits(raw)
}

pub spec fn Order.is_safe_but_over(self, raw: [Int], limits: Limits) -> Bool {
  always_passes(raw, limits) and not @always_fits(raw)
}

// Whether the tray is safe from the inspector, but has a plump or heavy loaf.
pub fn Order.needs_lighter_loaf(self, raw: [Size], limits: Limits) -> Bool {
  require raw.size <= loaves_per_tray

  claim result == @is_safe_but_over(raw, limits)

  oven.tray_outlook(raw, limits) is :safe and not @fits_all(raw)
}

// Only an unfilled tray's order is open, and only a full one's is sure.
pub type Prospect = open | sure | at_risk | lost

pub fn Order.prospect(self, raw: [Size], limits: Limits) -> Prospect {
  require raw.size <= loaves_per_tray

  claim (result is :sure) == @is_sure_with(raw, limits)

  if raw.any(grams => loaf_outlook(grams, limits) is :short or @fit(grams) is :heavy) {
    return :lost
  }

  if raw.size < loaves_per_tray {
    is_unmarked = @fits_all(raw) and raw.all(grams => loaf_outlook(grams, limits) is :safe)
    return if is_unmarked and @cut_range(raw, limits) is not none { :open } else { :at_risk }
  }

  if @fits_all(raw) and oven.tray_outlook(raw, limits) is :safe { return :sure }
  if inspect(bake(raw, @kindest_heat(raw)), limits).has_passed() { :at_risk } else { :lost }
}

// Each loaf has its own loss, so an order's best chance is that each is left as heavy as will fit.
fn Order.kindest_heat(self, raw: [Size]) -> Heat {
  require raw.size == loaves_per_tray

  [@kindest_loss(raw[0]), @kindest_loss(raw[1]), @kindest_loss(raw[2]), @kindest_loss(raw[3])]
}

fn Order.kindest_loss(self, raw: Size) -> Loss {
  claim every loss: Loss {
    if baked_weight(raw, loss) <= @maximum {
      baked_weight(raw, loss) <= baked_weight(raw, result) <= @maximum
    }
  }

  for loss in least_loss..most_loss {
    if baked_weight(raw, loss) <= @maximum { return loss }
  }

  most_loss
}

pub proof fn prospect_comes_true(order: Order, raw: [Size], limits: Limits, heat: Heat) {
  require raw.size <= loaves_per_tray

  claim if order.prospect(raw, limits) is :sure { order.is_met_by(bake(raw, heat), limits) }
  claim if order.prospect(raw, limits) is :lost { not order.is_met_by(bake(raw, heat), limits) }

  // A full tray's order is at risk only if one oven would meet it and another would miss it.
  claim if raw.size == 4 and order.prospect(raw, limits) is :at_risk {
    order.is_met_by(bake(raw, order.kindest_heat(raw)), limits)
      and not (order.is_met_by(bake(raw, [10; 4]), limits)
        and order.is_met_by(bake(raw, [14; 4]), limits))
  }
}
