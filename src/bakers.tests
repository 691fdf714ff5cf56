// Players for the tests.
import ./account { Account }
import ./bench { Bench, knife_to_end }
import ./bread { Bread }
import ./day { Day }
import ./game { Game }
import ./order { Order, Tin }
import ./oven
import ./rope { Slice, even_girth, weigh }

pub type Baker =
  | exact     // knows every weight, and makes up for each short loaf
  | chalk     // goes by length alone
  | generous  // adds a quarter to every loaf
  | mean      // takes a quarter off every loaf

fn past_knife(game: Game) -> [Slice] {
  game.bench.rope[game.bench.tip..game.bench.slices_past_knife()]
}

pub fn Baker.would_chop(self, game: Game, bread: Bread) -> Bool {
  limits = bread.limits(game.day.lightest)
  piece = past_knife(game)
  aim = oven.safe_cut(limits)
  match self {
    :exact => weigh(piece) >= aim - oven.grams_ahead(game.bench.tray(bread), limits)
    :chalk => piece.size * even_girth >= aim
    :generous => weigh(piece) >= aim * 5 / 4
    :mean => weigh(piece) >= aim * 3 / 4
  }
}

fn cut_when(edit game: Game, bread: Bread, is_ready: fn(Game) -> Bool) {
  while not is_ready(game) {
    expect game.stage is :rolling and not game.bench.has_run_out()
    game.tick()
  }

  expect game.play(:chop)
  expect game.play(:flick(bread))
}

pub fn cut_to(edit game: Game, bread: Bread, grams: Int) {
  cut_when(edit game, bread, now => weigh(past_knife(now)) >= grams)
}

pub fn Baker.cut_loaf(self, edit game: Game, bread: Bread) {
  cut_when(edit game, bread, now => @would_chop(now, bread))
}

pub fn Baker.cut_dozen(self, edit game: Game) {
  game.start_belt()
  for bread in Bread.all {
    while game.bench.tray(bread).size < 4 { @cut_loaf(edit game, bread) }
  }
}

// Plays from one morning to the next.
pub fn Baker.play_day(self, edit game: Game) {
  @cut_dozen(edit game)
  game.advance()
  game.leave_inspection()
  game.advance()
}

pub fn monday_morning(seed: u32) -> Game {
  var game = Game(seed)
  game.advance()
  game
}

pub fn morning_of(day: Day, seed: u32) -> Game {
  var game = monday_morning(seed)
  for _ in 0..Int(day) { Baker.exact.play_day(edit game) }
  game
}

pub fn Baker.play_week(self, seed: u32) -> Game {
  var game = monday_morning(seed)
  for _ in Day.all { @play_day(edit game) }
  game
}

// Each kind of moment in a day at which a key may be pressed, in the order that they come.
pub type Scene =
  | morning
  | piece_on_board
  | paused
  | dozen_cut
  | thirteenth_rolling
  | out_of_dough
  | thirteenth_cut
  | inspection
  | account

pub fn game_at(scene: Scene, day: Day) -> Game {
  var game = morning_of(day, 1)
  for step in Scene.all[..Int(scene) + 1] {
    match step {
      :morning => {}
      :piece_on_board => {
        game.start_belt()
        for _ in 0..20 { game.tick() }
        expect game.play(:chop)
      }
      :paused => game.pause()
      :dozen_cut => {
        game.start_belt()
        expect game.play(:flick(:cob))
        Baker.exact.cut_dozen(edit game)
      }
      :thirteenth_rolling => game.start_belt()
      :out_of_dough => for _ in 0..game.bench.rope.size { game.tick() }
      :thirteenth_cut => Baker.generous.cut_loaf(edit game, :cob)
      :inspection => game.advance()
      :account => game.leave_inspection()
    }
  }

  game
}

fn cut_slices(edit bench: Bench, bread: Bread, slices: Int) {
  for _ in 0..slices { bench.roll() }
  bench.chop()
  bench.flick(bread, bread.limits(90), none)
}

pub type Cut = Int where 1 <= it <= knife_to_end
pub type Cuts = List<Cut> where it.size <= 4

// Cuts loaves of these many 20 g slices for each tray, and bakes 10% off them.
pub fn account_for(cuts: [Cuts; 3], binned_slices: Int = 0) -> Account {
  var bench = Bench(List.filled(1200, Slice { grams: 20 }))
  for bread in Bread.all {
    for slices in cuts[Int(bread)] { cut_slices(edit bench, bread, slices) }
  }

  for _ in 0..binned_slices {
    bench.roll()
    bench.chop()
    bench.scrap()
  }

  Account.close(bench, 90, [[10; 4]; 3], [none; 3])
}

// Up to a whole belt of the thickest dough.
pub type RawLoaf = Size where 1 <= it <= knife_to_end * 30
pub type RawTray = List<RawLoaf> where it.size <= 4

pub fn slices_of(grams: Int) -> List<Slice> {
  List.filled_by(grams.ceil_div(30), index => Slice { grams: min(grams - index * 30, 30) })
}

// A bench whose loaves have exactly these raw weights, with only `uncut` left of its rope.
pub fn bench_with(trays: [RawTray; 3], uncut: [Slice] = []) -> Bench {
  var dough = List<Slice>()
  for tray in trays {
    for grams in tray { dough.append(slices_of(grams)) }
  }

  var bench = Bench(dough + uncut)
  for bread in Bread.all {
    for grams in trays[Int(bread)] { cut_slices(edit bench, bread, grams.ceil_div(30)) }
  }

  bench
}

pub fn orders_for(tins: [Tin?; 3]) -> [Order?; 3] {
  [tins[0]?.order_for(:cob), tins[1]?.order_for(:bloomer), tins[2]?.order_for(:farmhouse)]
}

// Good cobs, one large bloomer and short farmhouses, with all three orders taken or with none.
pub fn mixed_friday(is_ordered: Bool) -> Account {
  bench = bench_with([[480, 480, 488, 460], [700, 780, 700, 700], [880, 880, 880, 880]])
  tins: [Tin?; 3] = if is_ordered { [:tight, :snug, :roomy] } else { [none; 3] }
  Account.close(bench, 90, [[10; 4]; 3], orders_for(tins))
}
