// The thirteenth loaf, which may take the place of one on a full tray once the dozen is cut.
import ./raw_tray { RawTray }

pub type Refusal = no_heavier | order_not_sure | spoils_order

// The place of the loaf that the piece would replace. A tray that's safe from the inspector, but
// has a loaf too big for its order, gives up its heaviest. Any other gives up its lightest.
pub fn place_for(tray: RawTray, piece: Size) -> Size {
  if tray.order is some(taken) and taken.needs_lighter_loaf(tray.loaves, tray.limits) {
    instead_of_heaviest(tray, piece)
  } else {
    instead_of_lightest(tray, piece)
  }
}

fn instead_of_heaviest(tray: RawTray, piece: Size) -> Size {
  heaviest = tray.loaves.find_max_by(grams => grams) else panic("a full tray has a heaviest loaf")
  var swapped = copy tray
  swapped.loaves[heaviest] = piece
  if swapped.prospect() != :sure { fail Refusal.order_not_sure }
  heaviest
}

fn instead_of_lightest(tray: RawTray, piece: Size) -> Size {
  // A heavier loaf can't fail the inspector, but it can be too big for the order. There's no
  // fourteenth to put that right, so one wrong key would lose a payment that was certain.
  if tray.prospect() == :sure and tray.order?.fit(piece) != :fits { fail Refusal.spoils_order }

  lightest = tray.loaves.find_min_by(grams => grams) else panic("a full tray has a lightest loaf")
  if piece <= tray.loaves[lightest] { fail Refusal.no_heavier }
  lightest
}

pub fn has_order_to_save(trays: [RawTray; 3]) -> Bool {
  claim result == any tray in trays {
    any piece: Size { would_save(tray, piece) }
  }

  trays.any(tray => can_save_order(tray))
}

// Whether a thirteenth of some weight would replace the heaviest loaf, and make the order sure.
fn can_save_order(tray: RawTray) -> Bool {
  claim result == any piece: Size { would_save(tray, piece) }

  taken = tray.order else return false
  if not taken.needs_lighter_loaf(tray.loaves, tray.limits) { return false }

  // If any piece would do, so would the heaviest that fits.
  best = taken.heaviest_fitting_cut()
  _ = place_for(tray, best) catch Refusal(_) { return false }
  prove would_save(tray, best)
  true
}

// The rest of this file states the same rules for the claims, without calling the code above.

pub spec fn gives_up_heaviest(tray: RawTray) -> Bool {
  tray.order is some(taken) and taken.is_safe_but_over(tray.loaves, tray.limits)
}

// Whether the order would be sure with the piece in place of any one of the tray's loaves.
spec fn could_make_sure(tray: RawTray, piece: Int) -> Bool {
  loaves: [Int] = tray.loaves
  tray.order is some(taken) and any place in 0..loaves.size {
    taken.is_sure_with(loaves[..place] + [piece] + loaves[place + 1..], tray.limits)
  }
}

// Whether a thirteenth would be taken in place of the heaviest loaf, and make the order sure.
spec fn would_save(tray: RawTray, piece: Int) -> Bool {
  gives_up_heaviest(tray) and could_make_sure(tray, piece)
}

// Whether the tray's order is sure, and the piece would be plump or heavy there.
spec fn would_spoil(tray: RawTray, piece: Int) -> Bool {
  tray.has_sure_order() and tray.order is some(taken) and not taken.always_fits([piece])
}

// A tray that gives up its lightest loaf takes a heavier one even if it's safe already, when that
// only gives more dough away.
pub spec fn is_taken(tray: RawTray, piece: Int) -> Bool {
  if gives_up_heaviest(tray) {
    could_make_sure(tray, piece)
  } else {
    tray.loaves.any(grams => grams < piece) and not would_spoil(tray, piece)
  }
}

pub spec fn Refusal.is_true_of(self, tray: RawTray, piece: Int) -> Bool {
  match self {
    :no_heavier => not gives_up_heaviest(tray) and tray.loaves.all(grams => grams >= piece)
    :order_not_sure => gives_up_heaviest(tray) and not could_make_sure(tray, piece)
    :spoils_order => would_spoil(tray, piece)
  }
}

spec fn replaces_lightest(before: [Size], piece: Int, after: [Size]) -> Bool {
  after.size == before.size and any lightest in 0..before.size {
    every place in 0..before.size {
      before[lightest] <= before[place]
        and after[place] == if place == lightest { piece } else { before[place] }
    }
  }
}

spec fn replaces_heaviest(before: [Size], piece: Int, after: [Size]) -> Bool {
  after.size == before.size and any heaviest in 0..before.size {
    every place in 0..before.size {
      before[heaviest] >= before[place]
        and after[place] == if place == heaviest { piece } else { before[place] }
    }
  }
}

pub spec fn replaces_right_loaf(before: RawTray, piece: Int, after: RawTray) -> Bool {
  if gives_up_heaviest(before) {
    replaces_heaviest(before.loaves, piece, after.loaves) and after.has_sure_order()
  } else {
    replaces_lightest(before.loaves, piece, after.loaves)
  }
}
