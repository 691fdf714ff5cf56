fn rope_from(seed: u32, swell: Swell, bubbles: Size) -> List<Slice> {
  var rng = random.new(seed)
  mix(10_000, swell, bubbles, solid_lead: 40, edit rng)
}

type Bubbles = Size where it <= 20

test "a rope has the dough that was asked for, in one piece" (
  seed: u32,
  swell: Swell,
  bubbles: Bubbles,
) {
  rope = rope_from(seed, swell, bubbles)
  expect 10_000 <= weigh(rope) < 11_000
  expect rope.all(slice => slice.grams > 0 and (slice.girth() - even_girth).abs() <= swell)
  expect rope.count(slice => slice.air > 0) == bubbles * bubble_shape.size
  expect rope.sum(slice => slice.air) == bubbles * 49
  expect rope[..40].all(slice => slice.air == 0)
}

test "the outline is smooth, so it doesn't give a bubble away" (seed: u32, swell: Swell) {
  rope = rope_from(seed, swell, 8)
  for at in 1..rope.size { expect (rope[at].girth() - rope[at - 1].girth()).abs() <= 4 }
}

test "a rope swells and thins" {
  rope = rope_from(1, 10, 0)
  expect rope.any(slice => slice.grams >= 27) and rope.any(slice => slice.grams <= 13)
}

test "a seed always gives the same rope" {
  expect rope_from(1, 8, 3) == rope_from(1, 8, 3)
  expect rope_from(1, 8, 3) != rope_from(2, 8, 3)
}
