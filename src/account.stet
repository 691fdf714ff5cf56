// The closing account of a day: what the inspector found, where the dough went, and the profit.
// Weights are in grams, and money is in pence.
import ./bench { Bench }
import ./bread { Bread, Percent }
import ./inspector { Findings, Limits, inspect, meets_limits }
import ./oven { Heat }

const grams_per_penny = 10

// To the nearest penny.
pub fn dough_cost(grams: Int) -> Int { (grams + grams_per_penny / 2) / grams_per_penny }

pub type BakedTray {
  pub readonly bread: Bread,
  pub readonly limits: Limits,
  pub readonly loaves: List<Int>,
  pub readonly findings: Findings,
}
  claim @findings.has_passed() == meets_limits(@loaves, @limits)
  claim @findings.grams_short == max(@limits.total - @loaves.sum(), 0)

fn bake_tray(bench: Bench, bread: Bread, lightest: Percent, heat: Heat) -> BakedTray {
  claim result.bread == bread and result.limits == bread.limits(lightest)
  claim result.loaves == oven.bake(bench.tray(bread), heat)
  claim if result.findings.has_passed() {
    result.given_away() == result.loaves.sum() - result.limits.total
  }

  claim if oven.tray_outlook(bench.tray(bread), result.limits) is :safe {
    result.findings.fine() == 0
  }

  limits = bread.limits(lightest)
  loaves = oven.bake(bench.tray(bread), heat)
  proof oven.outlook_comes_true(bench.tray(bread), limits, heat)
  BakedTray { bread, limits, findings: inspect(loaves, limits), loaves }
}

pub fn BakedTray.total(self) -> Int { @loaves.sum() }

pub fn BakedTray.fine(self) -> Int {
  claim (result == 0) == meets_limits(@loaves, @limits)

  @findings.fine()
}

// A loaf sells for the same price however heavy it is.
fn BakedTray.sales(self) -> Int { @loaves.size * @bread.price }

fn BakedTray.sold(self) -> Int { min(@total(), @loaves.size * @bread.grams) }

pub fn BakedTray.given_away(self) -> Int { @total() - @sold() }

pub data Account {
  trays: [BakedTray; 3],
  mixed: Int,
  sold: Int,
  given_away: Int,
  lost_in_oven: Int,
  binned: Int,
  // The scraps that were still on the bench. They're clean enough to keep, so they cost nothing.
  leftover: Int,
}

pub fn Account.close(bench: Bench, lightest: Percent, heats: [Heat; 3]) -> Account {
  claim result.mixed == bench.tally().mixed
  claim result.mixed
    == result.sold + result.given_away + result.lost_in_oven + result.binned + result.leftover

  tally = bench.tally()
  trays = [
    bake_tray(bench, :cob, lightest, heats[0]),
    bake_tray(bench, :bloomer, lightest, heats[1]),
    bake_tray(bench, :farmhouse, lightest, heats[2]),
  ]

  Account {
    mixed: tally.mixed,
    sold: trays.sum(tray => tray.sold()),
    given_away: trays.sum(tray => tray.given_away()),
    lost_in_oven: tally.on_trays - trays.sum(tray => tray.total()),
    binned: tally.binned,
    leftover: tally.on_bench,
    trays,
  }
}

pub fn Account.sales(self) -> Int { @trays.sum(tray => tray.sales()) }

pub fn Account.fines(self) -> Int { @trays.sum(tray => tray.fine()) }

// Each cost is rounded by itself, so that the account adds up as it's printed.
pub fn Account.profit(self) -> Int {
  costs = [@sold, @lost_in_oven, @given_away, @binned].sum(grams => dough_cost(grams))
  @sales() - costs - @fines()
}

// `saved` is any amount of dough that could have baked down to no more than the tray lacks.
pub proof fn short_weight_never_pays(loaves: [Int], limits: Limits, saved: Size, loss: oven.Loss) {
  require not meets_limits(loaves, limits)
  require oven.baked_weight(saved, loss) <= limits.total - loaves.sum()

  claim inspect(loaves, limits).fine() > dough_cost(saved)
}
