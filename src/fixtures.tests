// Limits, benches and accounts that the tests make by hand. Unless one says otherwise, it's Friday.
import ./account { Account }
import ./bench { Bench, knife_to_end }
import ./bread { Bread, Percent }
import ./day { Day }
import ./inspector { Limits }
import ./order { Tin }
import ./oven { Heat }
import ./raw_tray { RawTray }
import ./rope { Slice }

pub const friday_cobs = Limits { lightest: 360, total: 1600 }
pub const tight_cobs = Tin.tight.order_for(:cob)

// It takes 10% off every loaf of every tray.
const gentlest_oven: [Heat; 3] = [[10; 4]; 3]

pub fn tray_of(bread: Bread, loaves: [Size], day: Day = :friday, tin: Tin? = none) -> RawTray {
  RawTray { bread, limits: bread.limits(day.lightest), order: tin?.order_for(bread), loaves }
}

fn cut_slices(edit bench: Bench, bread: Bread, slices: Int) {
  for _ in 0..slices { bench.roll() }
  bench.chop()
  bench.flick(bread)
}

pub type Cut = Int where 1 <= it <= knife_to_end
pub type Cuts = List<Cut> where it.size <= 4

// Cuts loaves of these many 20 g slices for each tray, and bakes 10% off them.
pub fn account_for(cuts: [Cuts; 3], binned_slices: Int = 0) -> Account {
  var bench = Bench(List.filled(1200, Slice { grams: 20 }), Day.friday.lightest)
  for bread in Bread.all {
    for slices in cuts[Int(bread)] { cut_slices(edit bench, bread, slices) }
  }

  for _ in 0..binned_slices {
    bench.roll()
    bench.chop()
    bench.scrap()
  }

  Account.close(bench, gentlest_oven)
}

// Up to a whole belt of the thickest dough.
pub type RawLoaf = Size where 1 <= it <= knife_to_end * 30
pub type RawLoaves = List<RawLoaf> where it.size <= 4

// A loaf's raw weight, as a percentage of the weight that it's sold as. About 116 is right.
pub type Share = Int where 90 <= it <= 140

// These make any order sure.
pub const sure_cobs: RawLoaves = [473, 472, 466, 474]

pub fn slices_of(grams: Int) -> List<Slice> {
  List.filled_by(grams.ceil_div(30), index => Slice { grams: min(grams - index * 30, 30) })
}

// A bench whose loaves have exactly these raw weights, with only `uncut` left of its rope.
pub fn bench_with(
  trays: [RawLoaves; 3],
  tins: [Tin?; 3] = [none; 3],
  lightest: Percent = Day.friday.lightest,
  uncut: [Slice] = [],
) -> Bench {
  var dough = List<Slice>()
  for tray in trays {
    for grams in tray { dough.append(slices_of(grams)) }
  }

  var bench = Bench(dough + uncut, lightest)
  for bread in Bread.all {
    bench.set_order(bread, tins[Int(bread)]?.order_for(bread))
    for grams in trays[Int(bread)] { cut_slices(edit bench, bread, grams.ceil_div(30)) }
  }

  bench
}

pub fn gently_baked(trays: [RawLoaves; 3], tins: [Tin?; 3] = [none; 3]) -> Account {
  Account.close(bench_with(trays, tins), gentlest_oven)
}

// Good cobs, one large bloomer and short farmhouses, with all three orders taken or with none.
pub fn mixed_friday(is_ordered: Bool) -> Account {
  tins: [Tin?; 3] = if is_ordered { [:tight, :snug, :roomy] } else { [none; 3] }
  gently_baked([[480, 480, 488, 460], [700, 780, 700, 700], [880, 880, 880, 880]], tins)
}
