import ./bakers { monday_morning, morning_of }
import ./day { Day }

test "a piece lies on the board the way it lay on the belt, with its tip to the right" {
  var frame = Frame.new((paint.width, paint.height))
  draw_board(edit frame, List.filled(4, Slice { grams: 10 }) + List.filled(4, Slice { grams: 16 }))
  expect frame.text().contains("█▅")
}

fn eighths_in(picture: Str) -> Int {
  // A blister is drawn in reverse, so it fills its cell with dough.
  var eighths = 8 * picture.count("°")
  for index, block in "▁▂▃▄▅▆▇█".char_list() { eighths += (index + 1) * picture.count("{block}") }
  eighths
}

// The player has only the picture to go by. Each column may round away half an eighth of a cell.
test "the rope's area on the screen is its bulk" (seed: u32, beats: u8) {
  var bench = copy Game(seed).bench, frame = Frame.new((paint.width, paint.height))
  for _ in 0..beats { bench.roll() }
  draw_rope(edit frame, bench)

  on_belt = bench.rope[bench.tip..bench.slices_mixed()]
  unseen = on_belt.sum(slice => slice.grams + slice.air) - eighths_in(frame.text()) * 2
  expect 0 <= unseen <= on_belt.size.ceil_div(2)
}

fn picture_of(game: Game) -> Text {
  var frame = Frame.new((paint.width, paint.height))
  draw(edit frame, game)
  frame.text()
}

fn rolled(seed: u32, beats: Int) -> Game {
  var game = monday_morning(seed)
  game.start_belt()
  for _ in 0..beats { game.tick() }
  game
}

test "the piece that's cut is the dough that was drawn past the blade" (seed: u32, beats: u8) {
  var game = rolled(seed, 1 + Int(beats)), past_blade = ""
  rows = picture_of(game).lines().map(line => line.char_list())
  blade = rows[2].find('▌') else panic("the knife isn't drawn")
  for row in rows[3..belt_row] {
    for column in blade..row.size { past_blade.push_char(row[column]) }
  }

  expect game.play(:chop)
  piece = game.bench.board
  unseen = piece.sum(slice => slice.grams + slice.air) - eighths_in(past_blade) * 2
  expect 0 <= unseen <= piece.size.ceil_div(2)
}

test "an even rope is as long as a chalk mark when it has that tray's weight" {
  // These are the fewest 20 g slices that make 466, 698 and 931 g.
  (tray, slices) = each(('1', 24), ('2', 35), ('3', 47))
  var bench = Bench(List.filled(200, Slice { grams: 20 }), Day.monday.lightest)
  for _ in 0..slices { bench.roll() }

  var frame = Frame.new((paint.width, paint.height))
  draw_rope(edit frame, bench)
  draw_chalk_marks(edit frame, bench)
  rows = frame.text().lines().map(line => line.char_list())
  tip = rows[belt_row - 1].find_last_where(char => char != ' ') else panic("no rope is drawn")
  expect rows[belt_row + 1].find(Char(tray)) == tip + 1 and rows[belt_row + 1][tip] == '↑'
}

test "every bubble shows as a blister before the knife, and nothing else does" (
  seed: u32,
  day: Day,
) {
  var bench = copy morning_of(day, seed).bench
  var is_shown = List.filled(bench.rope.size, false)
  while not bench.has_run_out() {
    var frame = Frame.new((paint.width, belt_row))
    draw_rope(edit frame, bench)
    for line in frame.text().lines() {
      for column, char in line.char_list() {
        if char != '°' { continue }

        end = bench.travel - (column - belt_left) * slices_per_column
        (from, to) = (max(end - slices_per_column, 0), min(end, bench.rope.size))
        expect column < knife_column and bench.rope[from..to].any(slice => slice.air > 0)
        for at in from..to { is_shown[at] = true }
      }
    }

    bench.roll()
  }

  for at, slice in bench.rope { expect slice.air == 0 or is_shown[at] }
}

test "a bubble is out of sight well before it reaches the knife" {
  pictures = [Slice { grams: 20 }, Slice { grams: 11, air: 9 }].map(slice => {
    var frame = Frame.new((paint.width, paint.height))
    dough = List.filled(26, slice) + List.filled(100, Slice { grams: 20 })
    draw_rope(edit frame, Bench(dough, Day.monday.lightest))
    frame.text()
  })

  expect pictures[0] == pictures[1]
}

test "every rope looks the same during a pause" (seed: u32, beats: u8) {
  var game = rolled(seed, Int(beats)), other = rolled(seed +% 1, Int(beats))
  game.pause()
  other.pause()
  expect picture_of(game).lines()[..belt_row] == picture_of(other).lines()[..belt_row]
}
