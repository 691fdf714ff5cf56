// The screen on which the dough is cut.
import extra/tui { Frame }
import ./belt_picture
import ./bench { Refusal }
import ./bread { Bread }
import ./day
import ./game { Game }
import ./oven
import ./paint
import ./tray_picture

const prompt_row = 12
const trays_top = 13

pub fn draw(edit frame: Frame, game: Game) {
  belt_picture.draw(edit frame, game)
  frame.put(37, 1, day.news(game.day), paint.faint)
  frame.put(0, 9, "The oven takes {oven.least_loss}-{oven.most_loss}%", paint.faint)
  frame.put(0, 10, "off every loaf.", paint.faint)
  for bread in Bread.all {
    limits = bread.limits(game.day.lightest)
    tray_picture.draw_raw(edit frame, trays_top, bread, game.bench.tray(bread), limits)
  }

  if game.stage is :rolling and game.refusal is some(refusal) and not game.bench.has_run_out() {
    paint.centered(edit frame, prompt_row, explain(refusal), paint.doubtful)
  } else {
    paint.centered(edit frame, prompt_row, prompt(game), paint.plain)
  }

  paint.centered(edit frame, paint.height - 2, tally_line(game), paint.faint)
}

fn prompt(game: Game) -> Text {
  if game.stage is :paused {
    return "The dough is resting. Space carries on, and Q quits."
  }

  if game.bench.has_dozen() { return "That's the dozen. Enter bakes it." }
  if game.stage is :stopped { return "Space starts the belt." }
  if game.bench.has_run_out() {
    return "That's all the dough. Use what you can, then Enter bakes."
  }

  if game.bench.board.is_empty() { "" } else { "← 1      ↓ 2      3 →" }
}

table explain(refusal: Refusal) -> Str {
  :nothing_to_cut => "There's no dough past the knife yet."
  :board_taken    => "Flick that piece first: 1, 2, 3, or X for the bin."
  :board_empty    => "Chop a piece first, with Space."
  :tray_full      => "That tray is full."
}

fn tally_line(game: Game) -> Text {
  tally = game.bench.tally()
  "Mixed {paint.grams(tally.mixed)} = trays {paint.grams(tally.on_trays)}"
    + " + bin {paint.grams(tally.binned)} + bench {paint.grams(tally.on_bench)}"
}
