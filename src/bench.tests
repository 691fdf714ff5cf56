import ./day { Day }
import ./fixtures { friday_cobs, slices_of, tight_cobs }
import ./order { Prospect, Tin }

fn even_bench(slices: Size) -> Bench { Bench(List.filled(slices, Slice { grams: 20 })) }

fn Bench.cut_after(edit self, slices: Int) {
  for _ in 0..slices { @roll() }
  @chop()
}

fn Bench.flick_to(edit self, bread: Bread, tin: Tin? = none) {
  @flick(bread, bread.limits(Day.friday.lightest), tin?.order_for(bread))
}

test "a piece is the dough that passed the knife, and its air weighs nothing" {
  var bench = Bench([Slice { grams: 20 }, Slice { grams: 11, air: 9 }, Slice { grams: 25 }])
  bench.cut_after(2)
  bench.flick_to(:bloomer)
  expect bench.tray(:bloomer) == [31] and bench.tray(:cob).is_empty()
  expect bench.tally() == Tally { mixed: 56, on_trays: 31, binned: 0, on_bench: 25 }
}

test "the knife waits until the board is clear" {
  var bench = even_bench(100)
  expect bench.chop() fails :nothing_to_cut
  bench.cut_after(5)
  expect bench.cut_after(3) fails :board_taken
  bench.scrap()
  bench.chop()
  expect bench.binned == 100 and bench.board.size == 3
}

test "there's nothing to flick from an empty board" {
  var bench = even_bench(100)
  expect bench.flick_to(:cob) fails :board_empty
  expect bench.scrap() fails :board_empty
}

test "a full tray leaves the piece on the board" {
  var bench = even_bench(100)
  for _ in 0..4 {
    bench.cut_after(2)
    bench.flick_to(:cob)
  }

  bench.cut_after(3)
  expect bench.flick_to(:cob) fails :tray_full
  expect bench.board.size == 3
}

test "dough that isn't cut falls off the end of the belt" {
  var bench = even_bench(200)
  for _ in 0..knife_to_end { bench.roll() }
  expect bench.binned == 0
  bench.roll()
  expect bench.binned == 20
}

test "the belt stops when the end of the rope reaches the knife" {
  var bench = even_bench(10)
  bench.cut_after(500)
  expect bench.has_run_out() and bench.board.size == 10
}

// Each tray has loaves of 100, 60, 60 and 80 g.
fn full_bench() -> Bench {
  var bench = even_bench(200)
  for bread in Bread.all {
    for slices in [5, 3, 3, 4] {
      bench.cut_after(slices)
      bench.flick_to(bread)
    }
  }

  bench
}

test "a thirteenth loaf replaces the lightest, and there's no fourteenth" {
  var bench = full_bench()
  bench.cut_after(6)
  bench.flick_to(:bloomer)
  expect bench.tray(:bloomer) == [100, 120, 60, 80] and bench.binned == 60
  bench.cut_after(6)
  expect bench.flick_to(each(Bread.all)) fails :tray_full
}

test "a thirteenth that wouldn't help isn't used up" {
  var bench = full_bench()
  bench.cut_after(each(2, 3))
  expect bench.flick_to(:cob) fails :no_heavier
  expect bench.allows_thirteenth()
}

// A dozen with these cobs, and a thirteenth of `piece` grams on the board.
fn with_thirteenth(cobs: [Int; 4], piece: Int) -> Bench {
  weights = cobs[..] + [700, 700, 700, 700, 940, 940, 940, 940, piece]
  var bench = Bench(weights.flat_map(grams => slices_of(grams)))
  for index, grams in weights {
    bench.cut_after(slices_of(grams).size)
    if index < 12 { bench.flick_to(Bread.all[index / 4]) }
  }

  bench
}

fn Bench.tight_cobs(self) -> Prospect { tight_cobs.prospect(@tray(:cob), friday_cobs) }

test "a thirteenth replaces a safe tray's heaviest loaf if that makes its order sure" {
  (over, prospect) = each((530, Prospect.lost), (489, Prospect.at_risk))
  piece = each(461, 488)
  var bench = with_thirteenth([466, over, 466, 466], piece)
  expect bench.tight_cobs() == prospect
  bench.flick_to(:cob, :tight)
  expect bench.tray(:cob) == [466, piece, 466, 466] and bench.binned == over
  expect bench.tight_cobs() == :sure and not bench.allows_thirteenth()
}

test "such a tray refuses any other piece, which stays on the board" {
  (third_cob, piece) = each((466, 460), (466, 489), (530, 470), (489, 470))
  var bench = with_thirteenth([466, 530, third_cob, 466], piece)
  before = copy bench
  expect bench.flick_to(:cob, :tight) fails :order_not_sure
  expect bench == before
}

test "a thirteenth replaces the lightest loaf of an ordered tray that isn't safe" {
  var bench = with_thirteenth([410, 530, 466, 466], 470)
  bench.flick_to(:cob, :tight)
  expect bench.tray(:cob) == [470, 530, 466, 466] and bench.tight_cobs() == :lost
}

test "a sure order refuses a plump or heavy thirteenth, which stays on the board" {
  var bench = with_thirteenth([470, 466, 470, 470], each(489, 530))
  expect bench.tight_cobs() == :sure
  before = copy bench
  expect bench.flick_to(:cob, :tight) fails :spoils_order
  expect bench == before
}

type Move = roll(u8) | chop | flick(Bread, Tin?) | scrap

test "the dough adds up after every move" (rope: List<Slice>, moves: List<Move>) {
  var bench = Bench(rope + List.filled(300, Slice { grams: 17 }))
  for move in moves {
    {
      match move {
        :roll(slices) => for _ in 0..slices { bench.roll() }
        :chop => bench.chop()
        :flick(bread, tin) => bench.flick_to(bread, tin)
        :scrap => bench.scrap()
      }
    } catch Refusal(_) {}

    tally = bench.tally()
    expect tally.mixed == tally.on_trays + tally.binned + tally.on_bench
  }
}
