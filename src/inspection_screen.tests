import ./bread { Bread }
import ./fixtures { Cuts, RawLoaves, account_for, gently_baked, mixed_friday }
import ./reading { tray_columns }

fn screen_for(account: Account) -> Text {
  var frame = Frame.new((paint.width, paint.height))
  draw(edit frame, account)
  frame.text()
}

test "each failure names the weights responsible" {
  account = account_for([[30, 19, 30, 30], [33, 33, 33, 33], [70, 70, 70]])
  expect complaints(account.trays[0]) == ["Loaf 2 is 342 g < 360"]
  expect complaints(account.trays[1]) == ["Total is 2,376 g < 2,400"]
  expect complaints(account.trays[2]) == ["Only 3 of 4 loaves"]
  expect screen_for(account).count("FAIL") == 3
  expect screen_for(account).contains("Fined £1.05")
}

test "a tray that passes has no complaint and no fine" {
  screen = screen_for(account_for([[20, 24, 22, 23], [33, 33, 34, 34], [44, 44, 45, 45]]))
  expect screen.count("PASS") == 3 and screen.contains("12 g given away")
  expect not screen.contains(" < ") and not screen.contains("Fined")
}

test "every weight under its limit is on the screen, and no other is blamed" (cuts: [Cuts; 3]) {
  account = account_for(cuts)
  screen = screen_for(account)
  var blamed = 0
  for index, (lightest, total) in [(360, 1600), (540, 2400), (720, 3200)] {
    baked = cuts[index].map(slices => slices * 18)
    for place, grams in baked {
      if grams >= lightest { continue }
      expect screen.contains("Loaf {place + 1} is {grams} g < {lightest}")
      blamed += 1
    }

    if baked.sum() < total {
      expect screen.contains("Total is {baked.sum().with_commas()} g < {total.with_commas()}")
      blamed += 1
    }
  }

  expect screen.count(" g < ") == blamed
}

test "one gram decides a verdict, and each weight is shown beside its own loaf" {
  account = gently_baked([[500, 398, 500, 399], [666, 666, 666, 665], [888, 888, 888, 888]])
  screen = screen_for(account)
  lines = screen.lines()[trays_top..complaints_top + 2].map(line => Text(line.trim_end()))
  expect lines.join("\n") == """
    ╭ 1 Cobs ────────────────╮ ╭ 2 Bloomers ────────────╮ ╭ 3 Farmhouses ──────────╮
    │ ▄▆▆▄       450 g       │ │ ▄▆▆▆▆▄     600 g       │ │ ▄▆▆▆▆▆▆▄   800 g       │
    │ ▄▆▄        359 g light │ │ ▄▆▆▆▆▄     600 g       │ │ ▄▆▆▆▆▆▆▄   800 g       │
    │ ▄▆▆▄       450 g       │ │ ▄▆▆▆▆▄     600 g       │ │ ▄▆▆▆▆▆▆▄   800 g       │
    │ ▄▆▄        360 g       │ │ ▄▆▆▆▄      599 g       │ │ ▄▆▆▆▆▆▆▄   800 g       │
    │ Total    1,619 g  FAIL │ │ Total    2,399 g  FAIL │ │ Total    3,200 g  PASS │
    ├ at least, once baked ──┤ ├ at least, once baked ──┤ ├ at least, once baked ──┤
    │ each 360   total 1,600 │ │ each 540   total 2,400 │ │ each 720   total 3,200 │
    ╰────────────────────────╯ ╰────────────────────────╯ ╰────────────────────────╯
      Loaf 2 is 359 g < 360      Total is 2,399 g < 2,400   0 g given away
      Fined £1.00                Fined £1.01
    """
  expect screen.contains("Once is an accident")
}

test "there's room for every complaint about a tray, and its fine" {
  count = each(0..=4)
  crumbs: RawLoaves = List.filled(count, 1)
  screen = screen_for(gently_baked([crumbs; 3]))

  // The last row is for the keys.
  shown = screen.lines().first_items(paint.height - 1).join("\n")
  expect shown.count(" g < ") == 3 * (count + 1) and shown.count("Fined £") == 3
  expect shown.count("Only {count} of 4 loaves") == if count < 4 { 3 } else { 0 }
}

// The lines beneath one tray, down to the row above the keys. They line up with its loaves.
fn lines_under(account: Account, bread: Bread) -> List<Text> {
  rows = tray_columns(screen_for(account), bread)
  rows.first_items(paint.height - 1)[complaints_top..]
    .filter(row => not row.is_blank())
    .map(row => Text(row[tray_picture.left_of(:cob)..].trim()))
}

test "an order is settled beneath its tray's usual lines" {
  account = mixed_friday(is_ordered: true)
  expect screen_for(account).count("PASS") == 2
  expect lines_under(account, :cob) == ["118 g given away", "Order met: £1.20"]
  expect lines_under(account, :bloomer)
    == ["192 g given away", "Loaf 2 is 702 g > 690", "Order missed: -£0.50"]
  expect lines_under(account, :farmhouse)
    == ["Total is 3,168 g < 3,200", "Fined £1.07", "Order missed: -£0.50"]
}

test "nothing is said of an order that wasn't taken" {
  screen = screen_for(mixed_friday(is_ordered: false))
  expect not screen.contains("Order") and not screen.contains(" g > ")
}

test "one gram over the maximum misses an order" {
  account = gently_baked([[488, 488, 488, 488], [733, 733, 733, 734], []], [:tight; 3])
  expect account.trays[0].loaves == [440, 440, 440, 440]
  expect lines_under(account, :cob)[1..] == ["Order met: £1.20"]
  expect lines_under(account, :bloomer)[1..] == ["Loaf 4 is 661 g > 660", "Order missed: -£0.50"]
}

test "an order is settled to the gram, though its range was rounded" {
  account = gently_baked([[466, 466, 466, 511], [], []], [:snug, none, none])
  expect account.trays[0].loaves == [420, 420, 420, 460]
  expect screen_for(account).count(" 420 g") == 3 and screen_for(account).count(" 460 g") == 1
  expect lines_under(account, :cob) == ["120 g given away", "Order met: £0.60"]
}

test "seven lines fit between a tray and the keys" {
  account = gently_baked([[100, 100, 100, 1200], [], []], [:tight; 3])
  expect lines_under(account, :cob) == [
    "Loaf 1 is 90 g < 360",
    "Loaf 2 is 90 g < 360",
    "Loaf 3 is 90 g < 360",
    "Total is 1,350 g < 1,600",
    "Fined £1.50",
    "Loaf 4 is 1,080 g > 440",
    "Order missed: -£0.50",
  ]

  expect screen_for(account).contains("▆▄ 1,080 g")
}

test "every line about an ordered tray can be read whole" (trays: [RawLoaves; 3]) {
  account = gently_baked(trays, [:tight; 3])
  for tray in account.trays {
    lines = verdict_lines(tray) + order_lines(tray)
    expect lines_under(account, tray.bread) == lines.map(line => line.0)
  }
}
