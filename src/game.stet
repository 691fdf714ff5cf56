// A week at the bakery, and what the player can do at each stage of it.
import random
import ./account { Account }
import ./bench { Bench, Refusal, grams_in, lands_on_tray, mixer_to_knife, takes_piece }
import ./bread { Bread }
import ./day { Day }
import ./order { Order, deal_offers }
import ./oven { Heat, random_heat }
import ./rope

// A dozen takes about 8,400 g, so this leaves room to spoil a few loaves.
const batch_grams = 12_000

pub type Stage =
  | title
  | morning  // before the belt first starts
  | stopped  // after the twelfth loaf, or the thirteenth
  | rolling
  | paused
  | inspection
  | account
  | week_over

spec fn Stage.is_after_baking(self) -> Bool { self is :inspection | :account | :week_over }

spec fn is_judged_by(account: Account, day: Day) -> Bool {
  every bread: Bread {
    account.trays[Int(bread)].limits == bread.limits(day.lightest)
  }
}

spec fn is_true_of(refusal: Refusal, game: Game) -> Bool {
  bench = game.bench
  match refusal {
    :nothing_to_cut => bench.tip == bench.travel - mixer_to_knife
    :board_taken => not bench.board.is_empty()
    :board_empty | :tray_full | :thirteenth(_) => any bread: Bread {
      refusal.explains_flick(bench, bread)
    }
  }
}

spec fn orders_on(bench: Bench) -> [Order?; 3] {
  [bench.trays[0].order, bench.trays[1].order, bench.trays[2].order]
}

pub type Game {
  pub readonly seed: u32,
  pub readonly day: Day,
  pub readonly stage: Stage = :title,
  pub readonly bench: Bench,
  // The day's offer for each tray. One that the player has taken is also on its tray.
  pub readonly offers: [Order; 3],
  // Why the player's last move did nothing, for as long as that's still true.
  pub readonly refusal: Refusal? = none,
  // One for each day that has been baked.
  pub readonly accounts: List<Account> = [],
  heats: [Heat; 3],
}
  // Each day is baked once, in order, and is judged by that day's limits.
  claim @accounts.size == Int(@day) + if @stage.is_after_baking() { 1 } else { 0 }
  claim every day: Day {
    if Int(day) < @accounts.size { is_judged_by(@accounts[Int(day)], day) }
  }

  // The inspection and the account are about the player's dough and orders of that day.
  claim if @stage.is_after_baking() {
    today = @accounts[Int(@day)]
    today.has_trays_of(@bench, @heats) and today.has_weights_of(@bench)
  }

  // The reason that's shown for a refused move is still true.
  claim if @refusal is some(refusal) { @stage is :rolling | :paused and is_true_of(refusal, self) }

  // Each tray on the bench has the day's limits.
  claim every bread: Bread {
    @bench.trays[Int(bread)].limits == bread.limits(@day.lightest)
  }

  // A tray's order is the one that was offered for it.
  claim every bread: Bread {
    orders_on(@bench)[Int(bread)] is none or orders_on(@bench)[Int(bread)] == @offers[Int(bread)]
  }

  // Each day starts with no orders, and they're fixed once its morning is over.
  claim every method {
    if @day != old @day { orders_on(@bench) == [none; 3] }
  }
  claim every method {
    if @day == old @day and old @stage is not :title | :morning {
      orders_on(@bench) == orders_on(old @bench) and @stage is not :title | :morning
    }
  }

  // While an order can still be dropped, its tray is empty.
  claim every bread: Bread {
    if @stage is :title | :morning { @bench.trays[Int(bread)].loaves.is_empty() }
  }

  // An order that's sure stays so for the rest of its day, whatever the player does.
  claim every method {
    every bread: Bread {
      if @day == old @day and (old @bench).trays[Int(bread)].has_sure_order() {
        @bench.trays[Int(bread)].has_sure_order()
      }
    }
  }

  claim grams_in(@bench.rope) >= 12_000
  claim if @stage is :week_over { @day is :friday }

  // The belt doesn't start again after a thirteenth loaf, so a pause then could never be ended.
  claim if @stage is :title | :morning | :rolling | :paused { not @bench.has_used_thirteenth }

pub fn Game.new(seed: u32) -> Game {
  claim orders_on(result.bench) == [none; 3]

  (bench, heats, offers) = prepare(seed, :monday)
  Game { seed, day: :monday, bench, heats, offers }
}

// All of a day's luck is drawn here, so nothing that the player does can change it.
fn prepare(seed: u32, day: Day) -> (Bench, [Heat; 3], [Order; 3]) {
  var rng = random.stream(seed, Int(day))

  // A bubble shows only as it leaves the mixer, so the dough that starts on the belt has none.
  dough = rope.mix(batch_grams, day.swell, day.bubbles, solid_lead: mixer_to_knife, edit rng)
  heats = [random_heat(edit rng), random_heat(edit rng), random_heat(edit rng)]

  // Anything that's drawn sooner would change the dough or the ovens of every seed.
  (Bench(dough, day.lightest), heats, deal_offers(edit rng))
}

// The week's profit so far, in pence.
pub fn Game.till(self) -> Int { @accounts.sum(account => account.profit()) }

pub fn Game.latest_account(self) -> read Account {
  @accounts.last() else panic("nothing has been baked yet")
}

pub fn Game.tick(edit self) {
  claim identical(self, Game { ..old self, bench: @bench, refusal: @refusal })
  claim if @stage is not :rolling { identical(self, old self) }
  claim if old @refusal is some(refusal) and is_true_of(refusal, self) { @refusal == refusal }
  claim if old @refusal != :nothing_to_cut { @refusal == old @refusal }
  claim @refusal is none or @refusal == old @refusal

  // The belt doesn't wait for the player. It moves a slice at each beat, until the rope ends.
  claim if @stage is :rolling {
    @bench.travel == min((old @bench).travel + 1, (old @bench).rope.size + mixer_to_knife)
  }

  if @stage is not :rolling { return }

  @bench.roll()
  if @refusal == :nothing_to_cut and @bench.has_dough_to_cut() { @refusal = none }
}

// Takes a tray's order, or drops it again.
pub fn Game.toggle_order(edit self, bread: Bread) {
  claim identical(self, Game { ..old self, bench: @bench })
  claim @bench.differs_only_in_orders(old @bench)
  claim every other: Bread {
    (orders_on(@bench)[Int(other)] != orders_on(old @bench)[Int(other)])
      == (other == bread and @stage is :morning)
  }

  if @stage is not :morning { return }

  is_taken = @bench.tray(bread).order is not none
  @bench.set_order(bread, if is_taken { none } else { @offers[Int(bread)] })
}

pub fn Game.start_belt(edit self) {
  if @stage is :morning | :paused | :stopped and not @bench.has_used_thirteenth {
    @stage = :rolling
  }
}

pub fn Game.pause(edit self) {
  if @stage is :rolling { @stage = :paused }
}

pub type Move = chop | flick(Bread) | scrap

spec fn Move.is_allowed(self, game: Game) -> Bool {
  bench = game.bench
  match self {
    :chop => bench.board.is_empty() and bench.tip < bench.travel - mixer_to_knife
    :flick(bread) => takes_piece(bench, bread)
    :scrap => not bench.board.is_empty()
  }
}

spec fn Move.is_made(self, game: Game, after: Bench) -> Bool {
  before = game.bench
  match self {
    :chop => after.trays == before.trays
      and after.board == before.rope[before.tip..before.travel - mixer_to_knife]
    :flick(bread) => lands_on_tray(before, bread, after)
    :scrap => after.trays == before.trays
      and after.board.is_empty()
      and after.binned == before.binned + grams_in(before.board)
  }
}

spec fn Move.is_refused_for(self, reason: Refusal, game: Game) -> Bool {
  match self {
    :chop => reason is :board_taken | :nothing_to_cut and is_true_of(reason, game)
    :flick(bread) => reason.explains_flick(game.bench, bread)
    :scrap => reason is :board_empty and is_true_of(reason, game)
  }
}

// Returns whether the move was made.
pub fn Game.play(edit self, move: Move) -> Bool {
  claim @accounts == old @accounts
  claim if old @stage is not :rolling { identical(self, old self) }
  claim if not result { identical(@bench, old @bench) }

  // While the belt runs, any move that's allowed is made, and the dough goes where it was sent.
  claim result == (old @stage is :rolling and move.is_allowed(old self))
  claim if result { move.is_made(old self, @bench) }

  // A refusal gives the true reason for the move, and the tray, that the player chose.
  claim if old @stage is :rolling and not result {
    @refusal is some(reason) and move.is_refused_for(reason, self)
  }

  if @stage is not :rolling { return false }

  {
    match move {
      :chop => @bench.chop()
      :flick(bread) => @bench.flick(bread)
      :scrap => @bench.scrap()
    }
  } catch refusal {
    @refusal = refusal
    return false
  }

  @refusal = none
  if move is :flick(_) and @bench.has_dozen() { @stage = :stopped }
  true
}

// A stray key mustn't send half-filled trays to the inspector while there's dough to fill them.
pub fn Game.can_bake(self) -> Bool {
  @stage is :stopped | :rolling and (@bench.has_dozen() or @bench.has_run_out())
}

// Goes on to the next stage, if this one is finished.
pub fn Game.advance(edit self) {
  // A closed account is never changed.
  claim @accounts[..(old @accounts).size] == old @accounts

  // However often it's called, a day that it bakes goes as far as the inspection and stays there.
  claim if @accounts.size > (old @accounts).size { @stage is :inspection }
  claim if old @stage is :inspection { identical(self, old self) }

  match @stage {
    :title => @stage = :morning
    :stopped | :rolling => if @can_bake() { @bake() }
    :account => @start_next_day()
    :morning | :paused | :inspection | :week_over => {}
  }
}

// This is apart from `advance`, so that holding the key that bakes can't skip the inspection.
pub fn Game.leave_inspection(edit self) {
  if @stage is :inspection { @stage = :account }
}

fn Game.bake(edit self) {
  proved require @can_bake()

  // A tray that looked safe on the bench isn't fined.
  claim every bread: Bread {
    if @bench.tray(bread).outlook() is :safe { @latest_account().trays[Int(bread)].fine() == 0 }
  }

  // An order that looked sure is met, and one that looked lost isn't.
  claim every bread: Bread {
    @latest_account().trays[Int(bread)].bears_out_prospect(@bench.tray(bread))
  }

  @accounts.push(Account.close(@bench, @heats))
  @refusal = none
  @stage = :inspection
}

fn Game.start_next_day(edit self) {
  proved require @stage is :account

  @day = @day.next() else {
    @stage = :week_over
    return
  }

  (@bench, @heats, @offers) = prepare(@seed, @day)
  @stage = :morning
}
