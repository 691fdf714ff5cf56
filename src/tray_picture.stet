// The three trays, side by side, each with its posted limits.
import extra/tui { Frame, Style }
import ./account { BakedTray }
import ./advice { Advice, advise }
import ./bread { Bread }
import ./inspector { Limits, loaves_per_tray }
import ./order { Order, Prospect }
import ./oven
import ./paint
import ./raw_tray { RawTray }

const text_width = 22
const weight_end = 16
const spacing = 27
const status_row = 1 + loaves_per_tray
const bottom_row = status_row + 3

// The first column inside a tray.
pub fn left_of(bread: Bread) -> Int { Int(bread) * spacing + 2 }

fn draw_outline(edit frame: Frame, top: Int, bread: Bread, title: Str, limits: Limits) {
  left = left_of(bread)
  rule = "─".repeat(text_width + 2)
  for row in 1..=status_row + 2 {
    frame.put(left - 2, top + row, "│ {" ".repeat(text_width)} │", paint.faint)
  }

  frame.put(left - 2, top, "╭{rule}╮", paint.faint)
  frame.put(left - 1, top, " {Int(bread) + 1} {title} ", paint.heading)
  frame.put(left - 2, top + status_row + 1, "├{rule}┤", paint.faint)
  frame.put(left - 1, top + status_row + 1, " at least, once baked ", paint.faint)
  frame.put(left, top + status_row + 2, "each {limits.lightest}", paint.plain)
  total = "total {Int(limits.total).with_commas()}"
  paint.right_aligned(edit frame, left + text_width, top + status_row + 2, total, paint.plain)
  frame.put(left - 2, top + bottom_row, "╰{rule}╯", paint.faint)
}

// A loaf is drawn longer the more it weighs, as far as there's room beside a four-digit weight.
fn loaf_shape(grams: Int) -> Text { "▄{"▆".repeat((grams / 100 - 2).clamp(0, 6))}▄" }

fn draw_loaf(edit frame: Frame, left: Int, row: Int, grams: Int, style: Style) {
  frame.put(left, row, loaf_shape(grams), style)
  paint.right_aligned(edit frame, left + weight_end, row, paint.grams(grams), paint.plain)
}

pub fn draw_raw(edit frame: Frame, top: Int, tray: RawTray) {
  advice = advise(tray)
  warning = if advice.risks_fine { ": at risk" } else { "" }
  draw_outline(edit frame, top, tray.bread, "{tray.bread.title}{warning}", tray.limits)
  left = left_of(tray.bread)
  for place, grams in tray.loaves {
    draw_loaf(edit frame, left, top + 1 + place, grams, paint.dough)
    (remark, style) = loaf_remark(grams, tray)
    paint.right_aligned(edit frame, left + text_width, top + 1 + place, remark, style)
  }

  gap = "·".repeat(loaf_shape(oven.exact_aim(tray.limits)).char_count())
  for place in tray.loaves.size..loaves_per_tray {
    frame.put(left, top + 1 + place, gap, paint.faint)
  }

  (text, style) = advice_line(advice)
  frame.put(left, top + status_row, text, style)
  if tray.order is some(taken) and advice.prospect is some(prospect) {
    draw_order(edit frame, top, tray.bread, taken, prospect)
  }
}

fn draw_order(edit frame: Frame, top: Int, bread: Bread, order: Order, prospect: Prospect) {
  (label, style) = prospect_label(prospect)
  text = " Max {paint.grams(order.maximum)}: {label} "
  frame.put(left_of(bread) - 1, top + bottom_row, text, style)
}

pub fn draw_offer(edit frame: Frame, top: Int, bread: Bread, offer: Order) {
  text = " Max {paint.grams(offer.maximum)} pays {paint.money(offer.payment)} "
  frame.put(left_of(bread) - 1, top + bottom_row, text, paint.steel)
}

table prospect_label(prospect: Prospect) -> (Str, Style) {
  :open    => ("open", paint.plain)
  :sure    => ("sure", paint.good)
  :at_risk => ("at risk", paint.doubtful)
  :lost    => ("lost", paint.bad)
}

fn loaf_remark(raw: Size, tray: RawTray) -> (Text, Style) {
  fit = tray.order?.fit(raw)
  if fit == :plump { return ("plump", paint.doubtful) }
  if fit == :heavy { return ("heavy", paint.bad) }

  over = raw - oven.exact_aim(tray.limits)
  match oven.loaf_outlook(raw, tray.limits) {
    :safe => (if over < 0 { "{over}" } else { "+{over}" }, paint.faint)
    :risky => ("risky", paint.doubtful)
    :short => ("light", paint.bad)
  }
}

fn advice_line(advice: Advice) -> (Text, Style) {
  // Dough in hand helps the total, but can't make up for a risky loaf.
  ahead_style = if advice.risks_fine { paint.doubtful } else { paint.good }
  match advice.tip {
    :aim_for(grams) => ("Aim for {paint.grams(grams)} raw", paint.plain)
    :make_up(grams) => {
      warning = advice.warning.map(fit => " ({fit.name})") else ""
      ("Make up {paint.grams(grams)}{warning}", paint.doubtful)
    }
    :in_hand(grams) => ("{paint.grams(grams)} in hand", ahead_style)
    :cut_at_least(grams) => ("Cut at least {paint.grams(grams)}", ahead_style)
    :cut_between(range) => {
      style = if advice.prospect == :open { paint.plain } else { paint.doubtful }
      ("Cut {range.low.with_commas()} to {paint.grams(range.high)}", style)
    }
    :loaf_too_light => ("A loaf is too light", paint.bad)
    :full(:safe) => ("Safe", paint.good)
    :full(:risky) => ("At the oven's mercy", paint.doubtful)
    :full(:short) => ("The total is too light", paint.bad)
  }
}

// The advice is green only if no oven could make any of the tray's loaves too light.
pub proof fn green_advice_is_safe(tray: RawTray) {
  claim if advise(tray) returns advice {
    advice_line(advice).1.color != paint.good.color or every grams in tray.loaves {
      every loss: oven.Loss { oven.baked_weight(grams, loss) >= tray.limits.lightest }
    }
  }
}

pub fn draw_baked(edit frame: Frame, top: Int, tray: BakedTray) {
  draw_outline(edit frame, top, tray.bread, tray.bread.title, tray.limits)
  left = left_of(tray.bread)
  right = left + text_width
  for place, grams in tray.loaves {
    draw_loaf(edit frame, left, top + 1 + place, grams, paint.crust)
  }

  for place in tray.findings.light_places {
    paint.right_aligned(edit frame, right, top + 1 + place, "light", paint.bad)
  }

  (verdict, style) = if tray.findings.has_passed() {
    ("PASS", paint.good)
  } else {
    ("FAIL", paint.bad)
  }

  frame.put(left, top + status_row, "Total", paint.plain)
  paint.right_aligned(
    edit frame,
    left + weight_end,
    top + status_row,
    paint.grams(tray.total()),
    style,
  )
  paint.right_aligned(edit frame, right, top + status_row, verdict, style)
}
