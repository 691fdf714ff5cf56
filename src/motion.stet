// The fall of the knife and the flight of a piece. These are only for show: the move has already
// been made, and the next one doesn't wait for them.
import extra/tui { Frame }
import ./bakery_screen
import ./belt_picture
import ./game { Move }
import ./paint
import ./tray_picture

pub const frame_time = 30ms
const frames = 6

pub data Motion { move: Move, age: Size = 0 }

// Returns none when the motion is over.
pub fn Motion.next(self) -> Motion? {
  if @age < frames { Motion { move: @move, age: @age + 1 } } else { none }
}

pub fn Motion.draw(self, edit frame: Frame) {
  match @move {
    :chop => belt_picture.draw_knife(edit frame, [4, 4, 4, 3, 2, 1, 0][@age])
    :flick(bread) => @draw_flight(edit frame, tray_picture.left_of(bread), bakery_screen.trays_top)
    :scrap => @draw_flight(edit frame, belt_picture.belt_end + 1, belt_picture.board_row - 2)
  }
}

fn Motion.draw_flight(self, edit frame: Frame, to_column: Int, to_row: Int) {
  (from_column, from_row) = (paint.width / 2 - 2, belt_picture.board_row - 1)
  column = from_column + (to_column - from_column) * @age / frames
  row = from_row + (to_row - from_row) * @age * @age / (frames * frames)
  frame.put(column, row, "▄▆▆▄", paint.dough)
}
