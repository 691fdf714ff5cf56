import ./day { Day }
import ./fixtures { friday_cobs, tight_cobs }
import ./game { rolling_thirteenth }
import ./order { Prospect, Tin }

fn even_bench(slices: Size) -> Bench { Bench(List.filled(slices, Slice { grams: 20 })) }

fn Bench.cut_after(edit self, slices: Int) {
  for _ in 0..slices { @roll() }
  @chop()
}

fn Bench.flick_to(edit self, bread: Bread, tin: Tin? = none) {
  @flick(bread, bread.limits(Day.friday.lightest), tin?.order_for(bread))
}

test "a piece is the dough that passed the knife, and its air weighs nothing" {
  var bench = Bench([Slice { grams: 20 }, Slice { grams: 11, air: 9 }, Slice { grams: 25 }])
  bench.cut_after(2)
  bench.flick_to(:bloomer)
  expect bench.tray(:bloomer) == [31] and bench.tray(:cob).is_empty()
  expect bench.tally() == Tally { mixed: 56, on_trays: 31, binned: 0, on_bench: 25 }
}

test "the knife waits until the board is clear" {
  var bench = even_bench(100)
  expect bench.chop() fails :nothing_to_cut
  bench.cut_after(5)
  expect bench.cut_after(3) fails :board_taken
  bench.scrap()
  bench.chop()
  expect bench.binned == 100 and bench.board.size == 3
}

test "there's nothing to flick from an empty board" {
  var bench = even_bench(100)
  expect bench.flick_to(:cob) fails :board_empty
  expect bench.scrap() fails :board_empty
}

test "a full tray leaves the piece on the board" {
  var bench = even_bench(100)
  for _ in 0..4 {
    bench.cut_after(2)
    bench.flick_to(:cob)
  }

  bench.cut_after(3)
  expect bench.flick_to(:cob) fails :tray_full
  expect bench.board.size == 3
}

test "dough that isn't cut falls off the end of the belt" {
  var bench = even_bench(200)
  for _ in 0..knife_to_end { bench.roll() }
  expect bench.binned == 0
  bench.roll()
  expect bench.binned == 20
}

test "the belt stops when the end of the rope reaches the knife" {
  var bench = even_bench(10)
  bench.cut_after(500)
  expect bench.has_run_out() and bench.board.size == 10
}

test "a thirteenth loaf replaces the lightest, and there's no fourteenth" {
  var bench = rolling_thirteenth([100, 60, 60, 80], none, piece: 120, bread: :bloomer).bench
  bench.chop()
  bench.flick_to(:bloomer)
  expect bench.tray(:bloomer) == [100, 120, 60, 80] and bench.binned == 60

  // This is heavier than any loaf on the trays.
  bench.cut_after(33)
  expect bench.flick_to(each(Bread.all)) fails :tray_full
}

test "a thirteenth that wouldn't help isn't used up" {
  var bench = rolling_thirteenth([100, 60, 60, 80], none, piece: each(40, 60)).bench
  bench.chop()
  expect bench.flick_to(:cob) fails :no_heavier
  expect bench.allows_thirteenth()
}

fn Bench.tight_cobs(self) -> Prospect { tight_cobs.prospect(@tray(:cob), friday_cobs) }

test "a thirteenth replaces a safe tray's heaviest loaf if that makes its order sure" {
  (over, prospect) = each((530, Prospect.lost), (489, Prospect.at_risk))
  piece = each(461, 488)
  var bench = rolling_thirteenth([466, over, 466, 466], :tight, piece, day: :friday).bench
  bench.chop()
  expect bench.tight_cobs() == prospect
  bench.flick_to(:cob, :tight)
  expect bench.tray(:cob) == [466, piece, 466, 466] and bench.binned == over
  expect bench.tight_cobs() == :sure and not bench.allows_thirteenth()
}

test "such a tray refuses any other piece, which stays on the board" {
  (third_cob, piece) = each((466, 460), (466, 489), (530, 470), (489, 470))
  var bench = rolling_thirteenth([466, 530, third_cob, 466], :tight, piece, day: :friday).bench
  bench.chop()
  before = copy bench
  expect bench.flick_to(:cob, :tight) fails :order_not_sure
  expect bench == before
}

test "a thirteenth replaces the lightest loaf of an ordered tray that isn't safe" {
  var bench = rolling_thirteenth([410, 530, 466, 466], :tight, 470, day: :friday).bench
  bench.chop()
  bench.flick_to(:cob, :tight)
  expect bench.tray(:cob) == [470, 530, 466, 466] and bench.tight_cobs() == :lost
}

test "a sure order refuses a plump or heavy thirteenth, which stays on the board" {
  var bench = rolling_thirteenth([470, 466, 470, 470], :tight, each(489, 530), day: :friday).bench
  bench.chop()
  expect bench.tight_cobs() == :sure
  before = copy bench
  expect bench.flick_to(:cob, :tight) fails :spoils_order
  expect bench == before
}

type Move = roll(u8) | chop | flick(Bread, Tin?) | scrap

test "the dough adds up after every move" (rope: List<Slice>, moves: List<Move>) {
  var bench = Bench(rope + List.filled(300, Slice { grams: 17 }))
  for move in moves {
    {
      match move {
        :roll(slices) => for _ in 0..slices { bench.roll() }
        :chop => bench.chop()
        :flick(bread, tin) => bench.flick_to(bread, tin)
        :scrap => bench.scrap()
      }
    } catch Refusal(_) {}

    tally = bench.tally()
    expect tally.mixed == tally.on_trays + tally.binned + tally.on_bench
  }
}
