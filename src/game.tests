import ./bakers { Baker, monday_morning, morning_of }
import ./fixtures { RawLoaves, bench_with, slices_of, sure_cobs }
import ./order { Tin }

// A dozen in which one tray has these loaves and this order, and the others are safe. The belt is
// running, and a chop would cut a thirteenth of `piece` grams. This is here since it sets fields
// that only the game's own tests may.
pub fn rolling_thirteenth(
  loaves: RawLoaves,
  tin: Tin?,
  piece: Int,
  bread: Bread = :cob,
  day: Day = :monday,
) -> Game {
  var trays: [RawLoaves; 3] = [sure_cobs, [703, 716, 707, 718], [938, 950, 940, 942]]
  trays[Int(bread)] = loaves

  var game = morning_of(day, 1)
  game.start_belt()
  game.bench = bench_with(trays, lightest: day.lightest, uncut: slices_of(piece) + slices_of(1000))
  if tin?.order_for(bread) is some(order) {
    game.offers[Int(bread)] = order
    game.bench.set_order(bread, order)
  }

  for _ in slices_of(piece) { game.tick() }
  game
}

test "every day can be passed at a profit" (seed: u32) {
  game = Baker.exact.play_week(seed)
  expect game.stage is :week_over and game.accounts.size == 5
  expect game.accounts.all(account => account.fines() == 0 and account.profit() > 300)
}

test "a good eye beats the chalk marks, generosity and meanness" {
  seed = u32(each(0..10))
  best = Baker.exact.play_week(seed).till()
  for baker in [Baker.chalk, Baker.generous, Baker.mean] {
    expect baker.play_week(seed).till() < best - 200
  }
}

test "each day starts with a whole batch, with that day's lumps and bubbles" (seed: u32, day: Day) {
  bench = copy morning_of(day, seed).bench
  expect bench == Bench(bench.rope, day.lightest)
  expect 12_000 <= bench.rope.sum(slice => slice.grams) < 12_800

  // A bubble is seven slices long.
  (swell, bubbles) = [(5, 1), (8, 2), (8, 7), (10, 4), (10, 5)][Int(day)]
  expect bench.rope.count(slice => slice.air > 0) == bubbles * 7
  expect bench.rope.all(slice => (slice.girth() - 20).abs() <= swell)
}

test "the dough gets lumpier during the week" {
  swells = Day.all.filter_map(day => {
    morning_of(day, 1).bench.rope.map(slice => (slice.girth() - 20).abs()).max()
  })

  expect swells == [5, 8, 8, 10, 10]
}

test "each day of each week has its own dough, and each tray its own heat" {
  var ropes = List<List<rope.Slice>>(), heats = List<Heat>()
  for seed in [u32(1), 2] {
    for day in Day.all {
      game = morning_of(day, seed)
      ropes.push_unique(game.bench.rope)
      for heat in game.heats { heats.push_unique(heat) }
    }
  }

  expect (ropes.size, heats.size) == (10, 30)
}

test "how Monday was played doesn't change Tuesday's luck" (
  seed: u32,
  baker: Baker,
  toggled: List<Bread>,
) {
  var game = monday_morning(seed)
  for bread in toggled { game.toggle_order(bread) }
  baker.play_day(edit game)
  other = morning_of(:tuesday, seed)
  expect game.bench == other.bench and game.heats == other.heats and game.offers == other.offers
}

test "the deal changes with the seed and with the day" {
  expect Set.of(List.filled_by(40, seed => Game(u32(seed)).offers)).size == 6
  expect Set.of(Day.all.map(day => morning_of(day, 1).offers)).size > 1
}

test "a seed that a player has noted still gives the same dough and ovens" {
  game = morning_of(:friday, 7)
  expect (game.bench.rope.size, game.bench.tally().mixed, game.till()) == (601, 986, 1437)
  expect game.heats == [[12, 10, 11, 11], [12, 10, 12, 14], [14, 11, 10, 13]]
}

test "nothing moves and nothing is cut during a pause" {
  var game = monday_morning(1)
  game.start_belt()
  game.tick()
  game.pause()
  before = copy game.bench
  game.tick()
  expect not game.play(:chop)
  expect game.bench == before
  game.start_belt()
  expect game.play(:chop)
}

test "a refusal lasts until the next move" {
  var game = monday_morning(1)
  game.start_belt()
  expect not game.play(:flick(:cob))
  game.tick()
  expect game.refusal == :board_empty
  expect game.play(:chop)
  expect game.refusal is none
}

test "unfilled trays can be baked only when the rope has run out" {
  var game = monday_morning(1)
  game.start_belt()
  while not game.bench.has_run_out() {
    game.advance()
    expect game.stage is :rolling
    game.tick()
  }

  game.advance()
  expect game.stage is :inspection and game.till() < 0
}

test "the belt stops at the twelfth loaf" {
  var game = monday_morning(1)
  Baker.exact.cut_dozen(edit game)
  expect game.stage is :stopped and game.can_bake()
}
