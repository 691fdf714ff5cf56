test "a piece lies on the board the way it lay on the belt, with its tip to the right" {
  var frame = Frame.new((paint.width, paint.height))
  draw_board(edit frame, List.filled(4, Slice { grams: 10 }) + List.filled(4, Slice { grams: 16 }))
  expect frame.text().contains("█▅")
}

// The player has only the picture to go by. Each column may round away half an eighth of a cell.
test "the rope's area on the screen is its bulk" (seed: u32, beats: u8) {
  var bench = copy Game(seed).bench, frame = Frame.new((paint.width, paint.height))
  for _ in 0..beats { bench.roll() }
  draw_rope(edit frame, bench)

  // A blister is drawn in reverse, so it fills its cell with dough.
  picture = frame.text().replace("°", "█")
  var eighths = 0
  for index, block in "▁▂▃▄▅▆▇█".char_list() { eighths += (index + 1) * picture.count("{block}") }
  on_belt = bench.rope[bench.tip..bench.slices_mixed()]
  unseen = on_belt.sum(slice => slice.grams + slice.air) - eighths * 2
  expect 0 <= unseen <= on_belt.size.ceil_div(2)
}
