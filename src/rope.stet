// The rope of dough, as a row of thin slices. The knife always falls between two of them.
import math { pi }
import random { Rng }

// A gram of dough takes up one unit of girth, so a rope with no bubbles weighs what it looks.
const min_girth = 10
pub const even_girth = 20
const max_girth = 32

type Girth = Int where 0 <= it <= max_girth

// How far the girth may stray from `even_girth`.
pub type Swell = Int where 0 <= it <= even_girth - min_girth

pub data Slice { grams: Girth, air: Girth = 0 }

pub fn Slice.girth(self) -> Int { @grams + @air }

pub fn weigh(slices: [Slice]) -> Int { slices.sum(slice => slice.grams) }

// The air in each slice of a bubble. It's always less than `min_girth`, so the rope never breaks.
const bubble_shape = [4, 7, 9, 9, 9, 7, 4]

// Returns a rope that weighs at least `grams`, with the slice that leaves the mixer first at 0.
// Its first `solid_lead` slices have no bubbles.
pub fn mix(
  grams: Int,
  swell: Swell,
  bubbles: Size,
  solid_lead: Size,
  edit rng: Rng,
) -> List<Slice> {
  claim weigh(result) >= grams

  var rope = solid_rope(grams + bubbles * bubble_shape.sum(), swell, edit rng)

  // Each bubble has a stretch of the rope to itself, so that no two overlap.
  for index in 0..bubbles {
    invariant weigh(rope) >= grams + (bubbles - index) * bubble_shape.sum()

    stretch = (rope.size - solid_lead) / bubbles
    start = solid_lead + index * stretch + rng.between(0, stretch - bubble_shape.size)
    for offset, air in bubble_shape {
      invariant weigh(rope) + bubble_shape[..offset].sum()
        >= grams + (bubbles - index) * bubble_shape.sum()

      edit slice = rope[start + offset]
      slice = Slice { grams: slice.grams - air, air }
    }
  }

  rope
}

// The girth eases from one random value to the next, over stretches about as long as a small loaf.
// Much shorter ones would average out, and every loaf could be cut by its length alone.
fn solid_rope(grams: Int, swell: Swell, edit rng: Rng) -> List<Slice> {
  claim weigh(result) >= grams

  var rope = List<Slice>(), from = even_girth
  while weigh(rope) < grams {
    to = even_girth + rng.between(-swell, swell)
    length = rng.between(8, 26)
    for step in 1..=length {
      eased = (1.0 - (pi * F64(step) / F64(length)).cos()) / 2.0
      change = (F64(to - from) * eased).round().to_int() else panic("a girth is a small number")
      rope.push(Slice { grams: from + change })
    }

    from = to
  }

  rope
}
