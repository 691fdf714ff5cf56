// Where all the dough is. The belt carries the rope from the mixer and under the knife. A piece
// that's cut off drops onto the board, and from there it's flicked to a tray or into the bin.
import ./bread { Bread }
import ./inspector { loaves_per_tray }
import ./rope { Slice, weigh }

// The two parts of the belt, in slices.
pub const mixer_to_knife = 44
pub const knife_to_end = 84

pub type Bench {
  // The whole batch, including what's still in the mixer and what has been cut off.
  pub readonly rope: List<Slice>,
  // How many slices the belt has moved by.
  pub readonly travel: Size = 0,
  // The first slice that's still on the belt.
  pub readonly tip: Size = 0,
  // The piece that's waiting to be flicked. It's empty if there's none.
  pub readonly board: List<Slice> = [],
  // The raw weight of each loaf, for each kind of bread.
  pub readonly trays: [List<Size>; 3] = [[], [], []],
  // The grams in the bin.
  pub readonly binned: Size = 0,
  pub readonly has_used_thirteenth: Bool = false,
}
  claim @travel <= @rope.size + mixer_to_knife
  claim @tip <= max(@travel - mixer_to_knife, 0)
  claim every tray in @trays { tray.size <= loaves_per_tray }
  claim grams_in(@rope[..@tip]) == grams_in(@board) + grams_on(@trays) + @binned

pub spec fn grams_in(slices: [Slice]) -> Int { slices.sum(slice => slice.grams) }

spec fn grams_on(trays: [List<Size>; 3]) -> Int { trays[0].sum() + trays[1].sum() + trays[2].sum() }

// The rope starts with its tip under the knife.
pub fn Bench.new(take rope: List<Slice>) -> Bench { Bench { rope, travel: mixer_to_knife } }

pub fn Bench.slices_mixed(self) -> Size { min(@travel, @rope.size) }

pub fn Bench.slices_past_knife(self) -> Size { max(@travel - mixer_to_knife, 0) }

pub fn Bench.has_run_out(self) -> Bool { @slices_past_knife() == @rope.size }

pub fn Bench.tray(self, bread: Bread) -> [Size] { @trays[Int(bread)] }

pub fn Bench.has_dozen(self) -> Bool { @trays.all(tray => tray.size == loaves_per_tray) }

pub fn Bench.allows_thirteenth(self) -> Bool { @has_dozen() and not @has_used_thirteenth }

// In raw grams. The dough on the bench is the uncut rope and the piece on the board.
pub data Tally { mixed: Int, on_trays: Int, binned: Int, on_bench: Int }

pub fn Bench.tally(self) -> Tally {
  claim result.mixed == grams_in(@rope[..min(@travel, @rope.size)])
  claim result.mixed == result.on_trays + result.binned + result.on_bench

  Tally {
    mixed: weigh(@rope[..@slices_mixed()]),
    on_trays: @trays.sum(tray => tray.sum()),
    binned: @binned,
    on_bench: weigh(@rope[@tip..@slices_mixed()]) + weigh(@board),
  }
}

// Moves the belt by one slice. Dough that goes over its end falls into the bin.
pub fn Bench.roll(edit self) {
  if @has_run_out() { return }

  @travel += 1
  if @slices_past_knife() - @tip > knife_to_end {
    @binned += @rope[@tip].grams
    @tip += 1
  }
}

pub type Refusal = nothing_to_cut | board_taken | board_empty | tray_full | no_heavier

// Cuts off all the dough that has passed the knife.
pub fn Bench.chop(edit self) {
  claim if fails { identical(self, old self) }

  cut = @slices_past_knife()
  if not @board.is_empty() { fail Refusal.board_taken }
  if cut == @tip { fail Refusal.nothing_to_cut }

  @board = copy @rope[@tip..cut]
  @tip = cut
}

// Once the dozen is cut, a thirteenth loaf may push its tray's lightest into the bin.
pub fn Bench.flick(edit self, bread: Bread) {
  claim if fails { identical(self, old self) }
  claim every place, grams in (old @trays)[Int(bread)] { @trays[Int(bread)][place] >= grams }

  if @board.is_empty() { fail Refusal.board_empty }

  piece = weigh(@board)
  if @tray(bread).size < loaves_per_tray {
    @trays[Int(bread)].push(piece)
  } else {
    if not @allows_thirteenth() { fail Refusal.tray_full }
    place = @tray(bread).find_min_by(grams => grams) else panic("a full tray has a lightest loaf")
    if piece <= @tray(bread)[place] { fail Refusal.no_heavier }

    @binned += replace(edit @trays[Int(bread)][place], piece)
    @has_used_thirteenth = true
  }

  @board.clear()
}

pub fn Bench.scrap(edit self) {
  claim if fails { identical(self, old self) }

  if @board.is_empty() { fail Refusal.board_empty }

  @binned += weigh(@board)
  @board.clear()
}
