// The screen on which the dough is cut.
import extra/tui { Frame }
import ./belt_picture
import ./bench { Refusal }
import ./day
import ./game { Game }
import ./order { miss_charge }
import ./oven
import ./paint
import ./thirteenth { has_order_to_save }
import ./tray_picture

const prompt_row = 12
pub const trays_top = 13

pub fn draw(edit frame: Frame, game: Game) {
  belt_picture.draw(edit frame, game)
  frame.put(37, 1, day.news(game.day), paint.faint)
  frame.put(0, 9, "The oven takes {oven.least_loss}-{oven.most_loss}%", paint.faint)
  frame.put(0, 10, "off every loaf.", paint.faint)
  for tray in game.bench.trays {
    tray_picture.draw_raw(edit frame, trays_top, tray)
    if game.stage is :morning and tray.order is none {
      tray_picture.draw_offer(edit frame, trays_top, tray.bread, game.offers[Int(tray.bread)])
    }
  }

  if game.stage is :rolling and game.refusal is some(refusal) {
    text = "{explain(refusal)}{way_out(refusal, game.can_bake())}"
    paint.centered(edit frame, prompt_row, text, paint.doubtful)
  } else {
    paint.centered(edit frame, prompt_row, prompt(game), paint.plain)
  }

  paint.centered(edit frame, paint.height - 2, tally_line(game), paint.faint)
}

fn prompt(game: Game) -> Text {
  bench = game.bench
  match game.stage {
    :morning => "1 2 3 takes or drops an order. A miss costs {miss_charge}p. Space starts the belt."
    :paused => "The dough is resting. Space carries on, and Q quits."
    :stopped if bench.has_used_thirteenth => "That's a baker's dozen. Enter bakes."
    _ if bench.has_run_out() => "That's all the dough. Use what you can, then Enter bakes."
    :stopped => "That's the dozen. Enter bakes, or Space rolls out a thirteenth."
    _ if bench.has_dozen() and has_order_to_save(bench.trays) =>
      "The thirteenth replaces the lightest, or heaviest to save an order. Enter bakes."
    _ if bench.has_dozen() =>
      "The thirteenth replaces a tray's lightest loaf. Enter bakes without it."
    else => if bench.board.is_empty() { "" } else { "← 1      ↓ 2      3 →" }
  }
}

table explain(refusal: Refusal) -> Str {
  :nothing_to_cut              => "There's no dough past the knife."
  :board_taken                 => "Flick that piece first: 1, 2, 3, or X for the bin."
  :board_empty                 => "Chop a piece first, with Space."
  :tray_full                   => "That tray is full."
  :thirteenth(:no_heavier)     => "That's no heavier than the lightest."
  :thirteenth(:order_not_sure) => "That wouldn't make the order sure."
  :thirteenth(:spoils_order)   => "That would spoil a sure order."
}

// A piece that's left on the board is free, but one in the bin is paid for.
table way_out(refusal: Refusal, can_bake: Bool) -> Str {
  :thirteenth(_) | _     => " Enter bakes and saves it. X wastes it."
  _              | true  => " Enter bakes."
  _              | false => ""
}

fn tally_line(game: Game) -> Text {
  tally = game.bench.tally()
  "Mixed {paint.grams(tally.mixed)} = trays {paint.grams(tally.on_trays)}"
    + " + bin {paint.grams(tally.binned)} + bench {paint.grams(tally.on_bench)}"
}
