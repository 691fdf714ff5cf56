import ./day { Day }
import ./order { Tin }

fn even_bench(slices: Size) -> Bench {
  Bench(List.filled(slices, Slice { grams: 20 }), Day.friday.lightest)
}

fn Bench.cut_after(edit self, slices: Int) {
  for _ in 0..slices { @roll() }
  @chop()
}

test "a piece is the dough that passed the knife, and its air weighs nothing" {
  dough: List<Slice> = [Slice { grams: 20 }, Slice { grams: 11, air: 9 }, Slice { grams: 25 }]
  var bench = Bench(dough, Day.friday.lightest)
  bench.cut_after(2)
  bench.flick(:bloomer)
  expect bench.tray(:bloomer).loaves == [31] and bench.tray(:cob).loaves.is_empty()
  expect bench.tally() == Tally { mixed: 56, on_trays: 31, binned: 0, on_bench: 25 }
}

test "the knife waits until the board is clear" {
  var bench = even_bench(100)
  expect bench.chop() fails :nothing_to_cut
  bench.cut_after(5)
  expect bench.cut_after(3) fails :board_taken
  bench.scrap()
  bench.chop()
  expect bench.binned == 100 and bench.board.size == 3
}

test "there's nothing to flick from an empty board" {
  var bench = even_bench(100)
  expect bench.flick(:cob) fails :board_empty
  expect bench.scrap() fails :board_empty
}

test "a full tray leaves the piece on the board" {
  var bench = even_bench(100)
  for _ in 0..4 {
    bench.cut_after(2)
    bench.flick(:cob)
  }

  bench.cut_after(3)
  expect bench.flick(:cob) fails :tray_full
  expect bench.board.size == 3
}

test "dough that isn't cut falls off the end of the belt" {
  var bench = even_bench(200)
  for _ in 0..knife_to_end { bench.roll() }
  expect bench.binned == 0
  bench.roll()
  expect bench.binned == 20
}

test "the belt stops when the end of the rope reaches the knife" {
  var bench = even_bench(10)
  bench.cut_after(500)
  expect bench.has_run_out() and bench.board.size == 10
}

type Move = roll(u8) | chop | flick(Bread, Tin?) | scrap

test "the dough adds up after every move" (rope: List<Slice>, moves: List<Move>) {
  var bench = Bench(rope + List.filled(300, Slice { grams: 17 }), Day.friday.lightest)
  for move in moves {
    {
      match move {
        :roll(slices) => for _ in 0..slices { bench.roll() }
        :chop => bench.chop()
        :flick(bread, tin) => {
          bench.set_order(bread, tin?.order_for(bread))
          bench.flick(bread)
        }
        :scrap => bench.scrap()
      }
    } catch Refusal(_) {}

    tally = bench.tally()
    expect tally.mixed == tally.on_trays + tally.binned + tally.on_bench
  }
}
