// Simulated bakers, and the games that they lead to.
import ./bread { Bread }
import ./day { Day }
import ./game { Game }
import ./oven
import ./rope { Slice, even_girth, weigh }

pub type Baker =
  | exact     // knows every weight, and makes up for each short loaf
  | chalk     // goes by length alone
  | generous  // adds a quarter to every loaf
  | mean      // takes a quarter off every loaf

fn past_knife(game: Game) -> [Slice] {
  game.bench.rope[game.bench.tip..game.bench.slices_past_knife()]
}

fn Baker.would_chop(self, game: Game, bread: Bread) -> Bool {
  tray = game.bench.tray(bread)
  piece = past_knife(game)
  aim = oven.exact_aim(tray.limits)
  match self {
    :exact => weigh(piece) >= aim - oven.grams_ahead(tray.loaves, tray.limits)
    :chalk => piece.size * even_girth >= aim
    :generous => weigh(piece) >= aim * 5 / 4
    :mean => weigh(piece) >= aim * 3 / 4
  }
}

fn roll_until(edit game: Game, is_ready: fn(Game) -> Bool) {
  while not is_ready(game) {
    expect game.stage is :rolling and not game.bench.has_run_out()
    game.tick()
  }
}

fn chop_and_flick(edit game: Game, bread: Bread) {
  expect game.play(:chop)
  expect game.play(:flick(bread))
}

pub fn cut_to(edit game: Game, bread: Bread, grams: Int) {
  roll_until(edit game, now => weigh(past_knife(now)) >= grams)
  chop_and_flick(edit game, bread)
}

pub fn Baker.wait_for_loaf(self, edit game: Game, bread: Bread) {
  roll_until(edit game, now => @would_chop(now, bread))
}

fn Baker.cut_loaf(self, edit game: Game, bread: Bread) {
  @wait_for_loaf(edit game, bread)
  chop_and_flick(edit game, bread)
}

pub fn Baker.cut_dozen(self, edit game: Game) {
  game.start_belt()
  for bread in Bread.all {
    while game.bench.tray(bread).loaves.size < 4 { @cut_loaf(edit game, bread) }
  }
}

// Plays from one morning to the next.
pub fn Baker.play_day(self, edit game: Game) {
  @cut_dozen(edit game)
  game.advance()
  game.leave_inspection()
  game.advance()
}

pub fn monday_morning(seed: u32) -> Game {
  var game = Game(seed)
  game.advance()
  game
}

pub fn morning_of(day: Day, seed: u32) -> Game {
  var game = monday_morning(seed)
  for _ in 0..Int(day) { Baker.exact.play_day(edit game) }
  game
}

pub fn Baker.play_week(self, seed: u32) -> Game {
  var game = monday_morning(seed)
  for _ in Day.all { @play_day(edit game) }
  game
}

// Each kind of moment in a day at which a key may be pressed, in the order that they come.
pub type Scene =
  | morning
  | piece_on_board
  | paused
  | dozen_cut
  | thirteenth_rolling
  | out_of_dough
  | thirteenth_cut
  | inspection
  | account

pub fn game_at(scene: Scene, day: Day) -> Game {
  var game = morning_of(day, 1)
  for step in Scene.all[..Int(scene) + 1] {
    match step {
      :morning => {}
      :piece_on_board => {
        game.start_belt()
        for _ in 0..20 { game.tick() }
        expect game.play(:chop)
      }
      :paused => game.pause()
      :dozen_cut => {
        game.start_belt()
        expect game.play(:flick(:cob))
        Baker.exact.cut_dozen(edit game)
      }
      :thirteenth_rolling => game.start_belt()
      :out_of_dough => for _ in 0..game.bench.rope.size { game.tick() }
      :thirteenth_cut => Baker.generous.cut_loaf(edit game, :cob)
      :inspection => game.advance()
      :account => game.leave_inspection()
    }
  }

  game
}
