// Where all the dough is. The belt carries the rope from the mixer and under the knife. A piece
// that's cut off drops onto the board, and from there it's flicked to a tray or into the bin.
import ./bread { Bread, Percent }
import ./order { Order }
import ./raw_tray { RawTray }
import ./rope { Slice, weigh }
import ./thirteenth

// The two parts of the belt, in slices.
pub const mixer_to_knife = 44
pub const knife_to_end = 84

pub type Bench {
  // The whole batch, including what's still in the mixer and what has been cut off.
  pub readonly rope: List<Slice>,
  // How many slices the belt has moved by.
  pub readonly travel: Size = 0,
  // The first slice that's still on the belt.
  pub readonly tip: Size = 0,
  // The piece that's waiting to be flicked. It's empty if there's none.
  pub readonly board: List<Slice> = [],
  // One for each kind of bread.
  pub readonly trays: [RawTray; 3],
  // The grams in the bin.
  pub readonly binned: Size = 0,
  pub readonly has_used_thirteenth: Bool = false,
}
  claim mixer_to_knife <= @travel <= @rope.size + mixer_to_knife
  claim 0 <= @travel - mixer_to_knife - @tip <= knife_to_end
  claim every bread: Bread {
    @trays[Int(bread)].bread == bread and @trays[Int(bread)].limits.total == bread.grams * 4
  }
  claim if @has_used_thirteenth { is_dozen(@trays) }
  claim grams_in(@rope[..@tip]) == grams_in(@board) + grams_on(@trays) + @binned

pub spec fn grams_in(slices: [Slice]) -> Int { slices.sum(slice => slice.grams) }

spec fn grams_on(trays: [RawTray; 3]) -> Int {
  trays[0].loaves.sum() + trays[1].loaves.sum() + trays[2].loaves.sum()
}

pub spec fn is_dozen(trays: [RawTray; 3]) -> Bool {
  trays[0].loaves.size == 4 and trays[1].loaves.size == 4 and trays[2].loaves.size == 4
}

// The rope starts with its tip under the knife. `lightest` is how light a loaf may be that day.
pub fn Bench.new(take rope: List<Slice>, lightest: Percent) -> Bench {
  trays = [RawTray(:cob, lightest), RawTray(:bloomer, lightest), RawTray(:farmhouse, lightest)]
  Bench { rope, travel: mixer_to_knife, trays }
}

pub fn Bench.slices_mixed(self) -> Size { min(@travel, @rope.size) }

pub fn Bench.slices_past_knife(self) -> Size { max(@travel - mixer_to_knife, 0) }

pub fn Bench.has_dough_to_cut(self) -> Bool { @slices_past_knife() > @tip }

pub fn Bench.has_run_out(self) -> Bool { @slices_past_knife() == @rope.size }

pub fn Bench.tray(self, bread: Bread) -> read RawTray { @trays[Int(bread)] }

pub fn Bench.set_order(edit self, bread: Bread, order: Order?) { @trays[Int(bread)].order = order }

pub spec fn Bench.differs_only_in_orders(self, other: Bench) -> Bool {
  identical(self, Bench { ..other, trays: @trays }) and every place, tray in @trays {
    identical(tray, RawTray { ..other.trays[place], order: tray.order })
  }
}

pub fn Bench.has_dozen(self) -> Bool { @trays.all(tray => tray.is_full()) }

pub fn Bench.allows_thirteenth(self) -> Bool { @has_dozen() and not @has_used_thirteenth }

// In raw grams. The dough on the bench is the uncut rope and the piece on the board.
pub data Tally { mixed: Int, on_trays: Int, binned: Int, on_bench: Int }

pub fn Bench.tally(self) -> Tally {
  claim result.mixed == grams_in(@rope[..min(@travel, @rope.size)])
  claim result.mixed == result.on_trays + result.binned + result.on_bench
  claim result.on_trays == grams_on(@trays) and result.binned == @binned
  claim result.on_bench == grams_in(@rope[@tip..min(@travel, @rope.size)]) + grams_in(@board)

  Tally {
    mixed: weigh(@rope[..@slices_mixed()]),
    on_trays: @trays.sum(tray => tray.loaves.sum()),
    binned: @binned,
    on_bench: weigh(@rope[@tip..@slices_mixed()]) + weigh(@board),
  }
}

// Moves the belt by one slice. Dough that goes over its end falls into the bin.
pub fn Bench.roll(edit self) {
  claim identical(self, Bench { ..old self, travel: @travel, tip: @tip, binned: @binned })
  claim @travel == min(old @travel + 1, @rope.size + mixer_to_knife)
  claim @tip == max(old @tip, @travel - mixer_to_knife - knife_to_end)

  if @has_run_out() { return }

  if @slices_past_knife() - @tip == knife_to_end {
    @binned += @rope[@tip].grams
    @tip += 1
  }

  @travel += 1
}

pub type Refusal =
  | nothing_to_cut
  | board_taken
  | board_empty
  | tray_full
  | thirteenth(thirteenth.Refusal)

// Cuts off all the dough that has passed the knife.
pub fn Bench.chop(edit self) {
  claim succeeds == ((old @board).is_empty() and old @tip < @travel - mixer_to_knife)
  claim if fails { identical(self, old self) }
  claim if succeeds {
    @tip == @travel - mixer_to_knife and @board == @rope[old @tip..@tip]
  }

  claim identical(self, Bench { ..old self, tip: @tip, board: @board })

  if not @board.is_empty() { fail Refusal.board_taken }
  if not @has_dough_to_cut() { fail Refusal.nothing_to_cut }

  cut = @slices_past_knife()
  @board = copy @rope[@tip..cut]
  @tip = cut
}

spec fn may_replace(bench: Bench) -> Bool {
  is_dozen(bench.trays) and not bench.has_used_thirteenth
}

// A tray with room takes any piece. A full one takes only a thirteenth, by that loaf's rules.
pub spec fn takes_piece(bench: Bench, bread: Bread) -> Bool {
  tray = bench.trays[Int(bread)]
  piece = grams_in(bench.board)
  not bench.board.is_empty()
    and (tray.loaves.size < 4 or (may_replace(bench) and thirteenth.is_taken(tray, piece)))
}

// The whole piece lands on the chosen tray, and no other tray changes.
pub spec fn lands_on_tray(before: Bench, bread: Bread, after: Bench) -> Bool {
  had = before.trays[Int(bread)]
  has = after.trays[Int(bread)]
  weight = grams_in(before.board)
  after.board.is_empty()
    and every other: Bread {
      other == bread or after.trays[Int(other)] == before.trays[Int(other)]
    }
    and if had.loaves.size < 4 {
      has.loaves == had.loaves + [weight] and not after.has_used_thirteenth
    } else {
      after.has_used_thirteenth and thirteenth.replaces_right_loaf(had, weight, has)
    }
}

// Whether this is the true reason that a flick to the chosen tray is refused.
pub spec fn Refusal.explains_flick(self, bench: Bench, bread: Bread) -> Bool {
  tray = bench.trays[Int(bread)]
  piece = grams_in(bench.board)
  has_piece = not bench.board.is_empty()
  match self {
    :board_empty => not has_piece
    :tray_full => has_piece and tray.loaves.size == 4 and not may_replace(bench)
    :thirteenth(reason) => has_piece and may_replace(bench) and reason.is_true_of(tray, piece)
    :nothing_to_cut | :board_taken => false
  }
}

// Once the dozen is cut, a thirteenth loaf may push one of its tray's into the bin.
pub fn Bench.flick(edit self, bread: Bread) {
  claim if fails { identical(self, old self) }
  claim if not thirteenth.gives_up_heaviest((old @trays)[Int(bread)]) {
    every place, grams in (old @trays)[Int(bread)].loaves {
      @trays[Int(bread)].loaves[place] >= grams
    }
  }

  claim succeeds == takes_piece(old self, bread)
  claim if succeeds { lands_on_tray(old self, bread, self) }
  claim if fails Refusal(reason) { reason.explains_flick(old self, bread) }
  claim @rope == old @rope and @travel == old @travel and @tip == old @tip
  claim every place, tray in old @trays {
    @trays[place].limits == tray.limits and @trays[place].order == tray.order
  }

  claim if (old @trays)[Int(bread)].has_sure_order() { @trays[Int(bread)].has_sure_order() }

  if @board.is_empty() { fail Refusal.board_empty }

  piece = weigh(@board)
  if not @tray(bread).is_full() {
    @trays[Int(bread)].loaves.push(piece)
  } else {
    if not @allows_thirteenth() { fail Refusal.tray_full }

    place = thirteenth.place_for(@tray(bread), piece) catch reason {
      fail Refusal.thirteenth(reason)
    }

    @binned += replace(edit @trays[Int(bread)].loaves[place], piece)
    @has_used_thirteenth = true
  }

  @board.clear()
}

pub fn Bench.scrap(edit self) {
  claim fails == (old @board).is_empty()
  claim if fails { identical(self, old self) }
  claim identical(self, Bench { ..old self, board: [], binned: @binned })

  if @board.is_empty() { fail Refusal.board_empty }

  @binned += weigh(@board)
  @board.clear()
}
