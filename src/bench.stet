// Where all the dough is. The belt carries the rope from the mixer and under the knife. A piece
// that's cut off drops onto the board, and from there it's flicked to a tray or into the bin.
import ./bread { Bread }
import ./inspector { Limits, loaves_per_tray }
import ./order { Order }
import ./rope { Slice, weigh }

// The two parts of the belt, in slices.
pub const mixer_to_knife = 44
pub const knife_to_end = 84

pub type Bench {
  // The whole batch, including what's still in the mixer and what has been cut off.
  pub readonly rope: List<Slice>,
  // How many slices the belt has moved by.
  pub readonly travel: Size = 0,
  // The first slice that's still on the belt.
  pub readonly tip: Size = 0,
  // The piece that's waiting to be flicked. It's empty if there's none.
  pub readonly board: List<Slice> = [],
  // The raw weight of each loaf, for each kind of bread.
  pub readonly trays: [List<Size>; 3] = [[], [], []],
  // The grams in the bin.
  pub readonly binned: Size = 0,
  pub readonly has_used_thirteenth: Bool = false,
}
  claim mixer_to_knife <= @travel <= @rope.size + mixer_to_knife
  claim 0 <= @travel - mixer_to_knife - @tip <= knife_to_end
  claim every tray in @trays { tray.size <= loaves_per_tray }
  claim if @has_used_thirteenth { is_dozen(@trays) }
  claim grams_in(@rope[..@tip]) == grams_in(@board) + grams_on(@trays) + @binned

pub spec fn grams_in(slices: [Slice]) -> Int { slices.sum(slice => slice.grams) }

spec fn grams_on(trays: [List<Size>; 3]) -> Int { trays[0].sum() + trays[1].sum() + trays[2].sum() }

pub spec fn is_dozen(trays: [List<Size>; 3]) -> Bool {
  trays[0].size == 4 and trays[1].size == 4 and trays[2].size == 4
}

// The rope starts with its tip under the knife.
pub fn Bench.new(take rope: List<Slice>) -> Bench { Bench { rope, travel: mixer_to_knife } }

pub fn Bench.slices_mixed(self) -> Size { min(@travel, @rope.size) }

pub fn Bench.slices_past_knife(self) -> Size { max(@travel - mixer_to_knife, 0) }

pub fn Bench.has_dough_to_cut(self) -> Bool { @slices_past_knife() > @tip }

pub fn Bench.has_run_out(self) -> Bool { @slices_past_knife() == @rope.size }

pub fn Bench.tray(self, bread: Bread) -> [Size] { @trays[Int(bread)] }

pub fn Bench.has_dozen(self) -> Bool { @trays.all(tray => tray.size == loaves_per_tray) }

pub fn Bench.allows_thirteenth(self) -> Bool { @has_dozen() and not @has_used_thirteenth }

// In raw grams. The dough on the bench is the uncut rope and the piece on the board.
pub data Tally { mixed: Int, on_trays: Int, binned: Int, on_bench: Int }

pub fn Bench.tally(self) -> Tally {
  claim result.mixed == grams_in(@rope[..min(@travel, @rope.size)])
  claim result.mixed == result.on_trays + result.binned + result.on_bench
  claim result.on_trays == grams_on(@trays) and result.binned == @binned
  claim result.on_bench == grams_in(@rope[@tip..min(@travel, @rope.size)]) + grams_in(@board)

  Tally {
    mixed: weigh(@rope[..@slices_mixed()]),
    on_trays: @trays.sum(tray => tray.sum()),
    binned: @binned,
    on_bench: weigh(@rope[@tip..@slices_mixed()]) + weigh(@board),
  }
}

// Moves the belt by one slice. Dough that goes over its end falls into the bin.
pub fn Bench.roll(edit self) {
  claim identical(self, Bench { ..old self, travel: @travel, tip: @tip, binned: @binned })
  claim @travel == min(old @travel + 1, @rope.size + mixer_to_knife)
  claim @tip == max(old @tip, @travel - mixer_to_knife - knife_to_end)

  if @has_run_out() { return }

  if @slices_past_knife() - @tip == knife_to_end {
    @binned += @rope[@tip].grams
    @tip += 1
  }

  @travel += 1
}

pub type Refusal =
  | nothing_to_cut
  | board_taken
  | board_empty
  | tray_full
  | no_heavier
  | order_not_sure
  | spoils_order

// Cuts off all the dough that has passed the knife.
pub fn Bench.chop(edit self) {
  claim succeeds == ((old @board).is_empty() and old @tip < @travel - mixer_to_knife)
  claim if fails { identical(self, old self) }
  claim if succeeds {
    @tip == @travel - mixer_to_knife and @board == @rope[old @tip..@tip]
  }

  claim identical(self, Bench { ..old self, tip: @tip, board: @board })

  if not @board.is_empty() { fail Refusal.board_taken }
  if not @has_dough_to_cut() { fail Refusal.nothing_to_cut }

  cut = @slices_past_knife()
  @board = copy @rope[@tip..cut]
  @tip = cut
}

spec fn replaces_lightest(before: [Size], piece: Int, after: [Size]) -> Bool {
  after.size == before.size and any lightest in 0..before.size {
    every place in 0..before.size {
      before[lightest] <= before[place]
        and after[place] == if place == lightest { piece } else { before[place] }
    }
  }
}

spec fn replaces_heaviest(before: [Size], piece: Int, after: [Size]) -> Bool {
  after.size == before.size and any heaviest in 0..before.size {
    every place in 0..before.size {
      before[heaviest] >= before[place]
        and after[place] == if place == heaviest { piece } else { before[place] }
    }
  }
}

spec fn may_replace(bench: Bench) -> Bool {
  is_dozen(bench.trays) and not bench.has_used_thirteenth
}

spec fn gives_up_heaviest(tray: [Int], limits: Limits, order: Order?) -> Bool {
  order is some(taken) and taken.is_safe_but_over(tray, limits)
}

// Whether the order would be sure with the piece in place of any one of the tray's loaves.
spec fn could_make_sure(tray: [Int], piece: Int, limits: Limits, order: Order?) -> Bool {
  order is some(taken) and any place in 0..tray.size {
    taken.is_sure_with(tray[..place] + [piece] + tray[place + 1..], limits)
  }
}

// Whether a thirteenth would be taken in place of the heaviest loaf, and make the order sure.
pub spec fn would_save(tray: [Int], piece: Int, limits: Limits, order: Order?) -> Bool {
  gives_up_heaviest(tray, limits, order) and could_make_sure(tray, piece, limits, order)
}

// Whether the tray's order is sure, and the piece would be plump or heavy there.
spec fn would_spoil(tray: [Int], piece: Int, limits: Limits, order: Order?) -> Bool {
  order is some(taken) and taken.is_sure_with(tray, limits) and not taken.always_fits([piece])
}

// A tray with room takes any piece. A full one takes only a thirteenth that's an improvement.
pub spec fn takes_piece(bench: Bench, bread: Bread, limits: Limits, order: Order?) -> Bool {
  tray = bench.trays[Int(bread)]
  piece = grams_in(bench.board)
  is_improvement = if gives_up_heaviest(tray, limits, order) {
    could_make_sure(tray, piece, limits, order)
  } else {
    tray.any(grams => grams < piece) and not would_spoil(tray, piece, limits, order)
  }

  not bench.board.is_empty() and (tray.size < 4 or (may_replace(bench) and is_improvement))
}

// The whole piece lands on the chosen tray, and no other tray changes.
pub spec fn lands_on_tray(
  before: Bench,
  bread: Bread,
  limits: Limits,
  order: Order?,
  after: Bench,
) -> Bool {
  had = before.trays[Int(bread)]
  weight = grams_in(before.board)
  after.board.is_empty()
    and every other: Bread {
      other == bread or after.trays[Int(other)] == before.trays[Int(other)]
    }
    and if had.size < 4 {
      after.trays[Int(bread)] == had + [weight] and not after.has_used_thirteenth
    } else if gives_up_heaviest(had, limits, order) {
      after.has_used_thirteenth
        and replaces_heaviest(had, weight, after.trays[Int(bread)])
        and order is some(taken)
        and taken.is_sure_with(after.trays[Int(bread)], limits)
    } else {
      after.has_used_thirteenth and replaces_lightest(had, weight, after.trays[Int(bread)])
    }
}

// Whether this is the true reason that a flick to the chosen tray is refused.
pub spec fn Refusal.explains_flick(
  self,
  bench: Bench,
  bread: Bread,
  limits: Limits,
  order: Order?,
) -> Bool {
  tray = bench.trays[Int(bread)]
  piece = grams_in(bench.board)
  has_piece = not bench.board.is_empty()
  is_thirteenth = has_piece and may_replace(bench)
  is_for_order = gives_up_heaviest(tray, limits, order)
  match self {
    :board_empty => not has_piece
    :tray_full => has_piece and tray.size == 4 and not may_replace(bench)
    :no_heavier => is_thirteenth and not is_for_order and tray.all(grams => grams >= piece)
    :order_not_sure =>
      is_thirteenth and is_for_order and not could_make_sure(tray, piece, limits, order)
    :spoils_order => is_thirteenth and would_spoil(tray, piece, limits, order)
    :nothing_to_cut | :board_taken => false
  }
}

// Once the dozen is cut, a thirteenth loaf may push one of its tray's into the bin. The tray's
// limits and order decide which.
pub fn Bench.flick(edit self, bread: Bread, limits: Limits, order: Order?) {
  claim if fails { identical(self, old self) }
  claim if not gives_up_heaviest((old @trays)[Int(bread)], limits, order) {
    every place, grams in (old @trays)[Int(bread)] { @trays[Int(bread)][place] >= grams }
  }

  claim succeeds == takes_piece(old self, bread, limits, order)
  claim if succeeds { lands_on_tray(old self, bread, limits, order, self) }
  claim if fails Refusal(reason) { reason.explains_flick(old self, bread, limits, order) }
  claim @rope == old @rope and @travel == old @travel and @tip == old @tip

  if @board.is_empty() { fail Refusal.board_empty }

  piece = weigh(@board)
  if @tray(bread).size < loaves_per_tray {
    @trays[Int(bread)].push(piece)
  } else {
    if not @allows_thirteenth() { fail Refusal.tray_full }

    place = place_for_thirteenth(@tray(bread), piece, limits, order)
    @binned += replace(edit @trays[Int(bread)][place], piece)
    @has_used_thirteenth = true
  }

  @board.clear()
}

fn place_for_thirteenth(tray: [Size], piece: Size, limits: Limits, order: Order?) -> Size {
  if order is some(taken) and taken.needs_lighter_loaf(tray, limits) {
    heaviest = tray.find_max_by(grams => grams) else panic("a full tray has a heaviest loaf")
    var swapped = copy tray
    swapped[heaviest] = piece
    if taken.prospect(swapped, limits) is not :sure { fail Refusal.order_not_sure }
    return heaviest
  }

  if order?.prospect(tray, limits) == :sure and order?.fit(piece) != :fits {
    fail Refusal.spoils_order
  }

  lightest = tray.find_min_by(grams => grams) else panic("a full tray has a lightest loaf")
  if piece <= tray[lightest] { fail Refusal.no_heavier }
  lightest
}

// Whether a thirteenth of some weight would replace the heaviest loaf, and make the order sure.
pub fn can_save_order(tray: [Size], limits: Limits, order: Order?) -> Bool {
  claim result == any piece: Size { would_save(tray, piece, limits, order) }

  taken = order else return false
  if not taken.needs_lighter_loaf(tray, limits) { return false }

  // If any piece would do, so would the heaviest that fits.
  best = taken.heaviest_fitting_cut()
  _ = place_for_thirteenth(tray, best, limits, order) catch Refusal(_) { return false }
  prove would_save(tray, best, limits, order)
  true
}

pub fn Bench.scrap(edit self) {
  claim fails == (old @board).is_empty()
  claim if fails { identical(self, old self) }
  claim identical(self, Bench { ..old self, board: [], binned: @binned })

  if @board.is_empty() { fail Refusal.board_empty }

  @binned += weigh(@board)
  @board.clear()
}
