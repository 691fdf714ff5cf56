// The closing account of a day: what the inspector found, where the dough went, and the profit.
// Weights are in grams, and money is in pence.
import ./bench { Bench, grams_in }
import ./bread { Bread }
import ./inspector { Findings, Limits, inspect, meets_limits }
import ./order { Order, Prospect, miss_charge, prospect_comes_true }
import ./oven { Heat }
import ./raw_tray { RawTray }

const grams_per_penny = 10

// To the nearest penny.
pub fn dough_cost(grams: Int) -> Int {
  claim if grams >= 0 { grams - 5 < result * 10 <= grams + 5 }

  (grams + grams_per_penny / 2) / grams_per_penny
}

pub type BakedTray {
  pub readonly bread: Bread,
  pub readonly limits: Limits,
  pub readonly order: Order?,
  pub readonly loaves: List<Int>,
  pub readonly findings: Findings,
}
  claim @findings.has_passed() == meets_limits(@loaves, @limits)
  claim @findings.are_true_of(@loaves, @limits)

// Whether this is the raw tray, with its limits and its order, baked at `heat`.
spec fn BakedTray.is_from(self, tray: RawTray, heat: Heat) -> Bool {
  @bread == tray.bread
    and @limits == tray.limits
    and @order == tray.order
    and @loaves.size == tray.loaves.size
    and every place, raw in tray.loaves { @loaves[place] == oven.baked_weight(raw, heat[place]) }
}

// An order that was sure on the raw tray is met, and one that was lost isn't.
pub spec fn BakedTray.bears_out_prospect(self, tray: RawTray) -> Bool {
  taken = @order else return true
  ruled_out: Prospect = if taken.is_met_by(@loaves, @limits) { :lost } else { :sure }
  tray.prospect() != ruled_out
}

fn bake_tray(tray: RawTray, heat: Heat) -> BakedTray {
  proved require tray.limits.total == tray.bread.grams * 4

  claim result.is_from(tray, heat)
  claim result.bears_out_prospect(tray)
  claim 0 <= result.loaves.sum() <= tray.loaves.sum()
  claim if result.findings.has_passed() {
    result.given_away() == result.loaves.sum() - result.limits.total
  }

  claim if tray.outlook() is :safe { result.findings.fine() == 0 }

  // However a tray fails, it would have been cheaper to cut four loaves to the advised weight.
  claim if not result.findings.has_passed() {
    result.findings.fine() * 10 > 4 * oven.exact_aim(result.limits) - tray.loaves.sum()
  }

  loaves = oven.bake(tray.loaves, heat)
  proof oven.outlook_comes_true(tray.loaves, tray.limits, heat)
  if tray.order is some(taken) {
    proof prospect_comes_true(taken, tray.loaves, tray.limits, heat)
  }

  findings = inspect(loaves, tray.limits)
  BakedTray { bread: tray.bread, limits: tray.limits, order: tray.order, loaves, findings }
}

pub fn BakedTray.total(self) -> Int { @loaves.sum() }

pub fn BakedTray.fine(self) -> Int {
  claim (result == 0) == meets_limits(@loaves, @limits)
  claim result == 0 or result == 100 + max(@limits.total - @loaves.sum(), 0).ceil_div(5)

  @findings.fine()
}

// The places on the tray of the loaves that are over its order's maximum.
pub fn BakedTray.over_places(self) -> List<Int> {
  claim every place in result { 0 <= place < @loaves.size }
  claim every place, grams in @loaves {
    result.has(place) == (@order is some(taken) and grams > taken.maximum)
  }

  order = @order else return []
  var places = List<Int>()
  for place, grams in @loaves {
    if grams > order.maximum { places.push(place) }
  }

  places
}

pub fn BakedTray.has_met_order(self) -> Bool {
  claim result == (@order is some(taken) and taken.is_met_by(@loaves, @limits))

  @order is not none and @findings.has_passed() and @over_places().is_empty()
}

fn BakedTray.order_payment(self) -> Int {
  if @order is some(order) and @has_met_order() { order.payment } else { 0 }
}

fn BakedTray.order_charge(self) -> Int {
  if @order is not none and not @has_met_order() { miss_charge } else { 0 }
}

// A loaf sells for the same price however heavy it is.
fn BakedTray.sales(self) -> Int { @loaves.size * @bread.price }

fn BakedTray.sold(self) -> Int { min(@total(), @loaves.size * @bread.grams) }

pub fn BakedTray.given_away(self) -> Int { @total() - @sold() }

pub data Account {
  trays: [BakedTray; 3],
  mixed: Int,
  sold: Int,
  given_away: Int,
  lost_in_oven: Int,
  binned: Int,
  // The scraps that were still on the bench. They're clean enough to keep, so they cost nothing.
  leftover: Int,
}

pub spec fn Account.has_trays_of(self, bench: Bench, heats: [Heat; 3]) -> Bool {
  every bread: Bread {
    @trays[Int(bread)].is_from(bench.trays[Int(bread)], heats[Int(bread)])
  }
}

// Whether each gram is on the right line. Customers pay for a loaf's nominal weight, and no more.
pub spec fn Account.has_weights_of(self, bench: Bench) -> Bool {
  end = min(bench.travel, bench.rope.size)
  baked = @trays.sum(tray => tray.loaves.sum())
  extra = @trays.sum(tray => max(tray.loaves.sum() - tray.loaves.size * tray.bread.grams, 0))
  @mixed == grams_in(bench.rope[..end])
    and @given_away == extra
    and @sold == baked - extra
    and @lost_in_oven == bench.trays.sum(tray => tray.loaves.sum()) - baked
    and @binned == bench.binned
    and @leftover == grams_in(bench.rope[bench.tip..end]) + grams_in(bench.board)
}

pub fn Account.close(bench: Bench, heats: [Heat; 3]) -> Account {
  claim every bread: Bread {
    result.trays[Int(bread)].bears_out_prospect(bench.tray(bread))
  }

  claim result.has_trays_of(bench, heats)
  claim result.has_weights_of(bench)
  claim result.mixed == bench.tally().mixed
  claim result.mixed
    == result.sold + result.given_away + result.lost_in_oven + result.binned + result.leftover

  claim every bread: Bread {
    if bench.tray(bread).outlook() is :safe { result.trays[Int(bread)].findings.has_passed() }
  }

  // No line hides dough by being negative.
  claim result.sold >= 0 and result.lost_in_oven >= 0

  tally = bench.tally()
  trays = [
    bake_tray(bench.tray(:cob), heats[0]),
    bake_tray(bench.tray(:bloomer), heats[1]),
    bake_tray(bench.tray(:farmhouse), heats[2]),
  ]

  prove trays[0].bread == :cob and trays[1].bread == :bloomer and trays[2].bread == :farmhouse
  Account {
    mixed: tally.mixed,
    sold: trays.sum(tray => tray.sold()),
    given_away: trays.sum(tray => tray.given_away()),
    lost_in_oven: tally.on_trays - trays.sum(tray => tray.total()),
    binned: tally.binned,
    leftover: tally.on_bench,
    trays,
  }
}

pub fn Account.sales(self) -> Int { @trays.sum(tray => tray.sales()) }

pub fn Account.fines(self) -> Int {
  claim (result == 0) == every tray in @trays { meets_limits(tray.loaves, tray.limits) }

  @trays.sum(tray => tray.fine())
}

pub fn Account.order_payments(self) -> Int {
  claim result == @trays.sum(tray => {
    if tray.order is some(taken) and taken.is_met_by(tray.loaves, tray.limits) {
      Int(taken.payment)
    } else {
      0
    }
  })

  @trays.sum(tray => tray.order_payment())
}

pub fn Account.order_charges(self) -> Int {
  claim result
    == 50 * @trays.count(tray => {
      tray.order is some(taken) and not taken.is_met_by(tray.loaves, tray.limits)
    })

  @trays.sum(tray => tray.order_charge())
}

// Each cost is rounded by itself, so that the account adds up as it's printed.
pub fn Account.profit(self) -> Int {
  costs = [@sold, @lost_in_oven, @given_away, @binned].sum(grams => dough_cost(grams))
  @sales() - costs - @fines() + @order_payments() - @order_charges()
}

// `saved` is any amount of dough that could have baked down to no more than the tray lacks.
pub proof fn short_weight_never_pays(loaves: [Int], limits: Limits, saved: Size, loss: oven.Loss) {
  require not meets_limits(loaves, limits)
  require oven.baked_weight(saved, loss) <= limits.total - loaves.sum()

  claim inspect(loaves, limits).fine() > dough_cost(saved)
}
