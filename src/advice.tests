import ./fixtures { tray_of }

fn Tip.figures(self) -> List<Int> {
  match self {
    :aim_for(grams) | :make_up(grams) | :in_hand(grams) | :cut_at_least(grams) => [grams]
    :cut_between(range) => [range.low, range.high]
    :loaf_too_light | :full(_) => []
  }
}

// Cuts the loaf that this tip would ask for with `figure` in it, and looks at the tray.
fn Tip.could_say(self, figure: Int, tray: RawTray) -> Bool {
  [[466, 470], [698, 700], [931, 930]][Int(tray.bread)].all(aim => {
    next = match self {
      :make_up(_) => if figure < 10 { return false } else { aim + figure }
      :in_hand(_) => aim - figure
      else => figure
    }

    loaves = tray.loaves + [Size(next)]
    baked = oven.bake(loaves, [14; 4])
    if baked[tray.loaves.size] < tray.limits.lightest { return false }
    if loaves.size == 4 and baked.sum() < tray.limits.total { return false }
    if self is not :cut_between(_) { return true }
    tray.order?.fit(next) == :fits
      and (loaves.size == 4 or exact_tip(RawTray { ..tray, loaves }) is :cut_between(_))
  })
}

// How far a fairly well cut loaf is from the aim, in grams.
type NearMiss = Int where -60 <= it <= 60
type NearMisses = List<NearMiss> where it.size <= 2

test "each figure is the nearest ten that's safe to follow, or else exact" (
  day: Day,
  bread: Bread,
  tin: Tin?,
  misses: NearMisses,
) {
  aim = exact_aim(bread.limits(day.lightest))
  for last_miss in -100..=200 {
    var raw: List<Size> = misses.map(miss => Size(aim + miss))
    raw.push(aim + last_miss)
    tray = tray_of(bread, raw, day, tin)
    exact = exact_tip(tray)
    expected = exact.figures().map(grams => {
      List
          .filled_by(19, step => grams - 9 + step)
          .filter(figure => figure % 10 == 0 and exact.could_say(figure, tray))
          .min_by(figure => ((figure - grams).abs(), -figure))
        else grams
    })

    expect advise(tray).tip.figures() == expected
  }
}
