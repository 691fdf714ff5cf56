import ./bakers { Baker, monday_morning }

test "every day can be passed at a profit" (seed: u32) {
  game = Baker.exact.play_week(seed)
  expect game.stage is :week_over and game.accounts.size == 5
  expect game.accounts.all(account => account.fines() == 0 and account.profit() > 300)
}

test "a good eye beats the chalk marks, generosity and meanness" {
  seed = u32(each(0..10))
  best = Baker.exact.play_week(seed).till()
  for baker in [Baker.chalk, Baker.generous, Baker.mean] {
    expect baker.play_week(seed).till() < best - 200
  }
}

test "nothing moves and nothing is cut during a pause" {
  var game = monday_morning(1)
  game.start_belt()
  game.tick()
  game.pause()
  before = copy game.bench
  game.tick()
  expect not game.play(:chop)
  expect game.bench == before
  game.start_belt()
  expect game.play(:chop)
}

test "a refusal lasts until the next move" {
  var game = monday_morning(1)
  game.start_belt()
  expect not game.play(:flick(:cob))
  game.tick()
  expect game.refusal == :board_empty
  expect game.play(:chop)
  expect game.refusal is none
}

test "unfilled trays can be baked only when the rope has run out" {
  var game = monday_morning(1)
  game.start_belt()
  while not game.bench.has_run_out() {
    game.advance()
    expect game.stage is :rolling
    game.tick()
  }

  game.advance()
  expect game.stage is :inspection and game.till() < 0
}

test "the belt stops at the twelfth loaf" {
  var game = monday_morning(1)
  Baker.exact.cut_dozen(edit game)
  expect game.stage is :stopped and game.can_bake()
}
