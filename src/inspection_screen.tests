import ./bakers { Cuts, RawTray, account_for, bench_with }

fn screen_for(account: Account) -> Text {
  var frame = Frame.new((paint.width, paint.height))
  draw(edit frame, account)
  frame.text()
}

test "each failure names the weights responsible" {
  account = account_for([[30, 19, 30, 30], [33, 33, 33, 33], [70, 70, 70]])
  expect complaints(account.trays[0]) == ["Loaf 2 is 342 g < 360"]
  expect complaints(account.trays[1]) == ["Total is 2,376 g < 2,400"]
  expect complaints(account.trays[2]) == ["Only 3 of 4 loaves"]
  expect screen_for(account).count("FAIL") == 3
  expect screen_for(account).contains("Fined £1.05")
}

test "a tray that passes has no complaint and no fine" {
  screen = screen_for(account_for([[20, 24, 22, 23], [33, 33, 34, 34], [44, 44, 45, 45]]))
  expect screen.count("PASS") == 3 and screen.contains("12 g given away")
  expect not screen.contains(" < ") and not screen.contains("Fined")
}

test "every weight under its limit is on the screen, and no other is blamed" (cuts: [Cuts; 3]) {
  account = account_for(cuts)
  screen = screen_for(account)
  var blamed = 0
  for index, (lightest, total) in [(360, 1600), (540, 2400), (720, 3200)] {
    baked = cuts[index].map(slices => slices * 18)
    for place, grams in baked {
      if grams >= lightest { continue }
      expect screen.contains("Loaf {place + 1} is {grams} g < {lightest}")
      blamed += 1
    }

    if baked.sum() < total {
      expect screen.contains("Total is {baked.sum().with_commas()} g < {total.with_commas()}")
      blamed += 1
    }
  }

  expect screen.count(" g < ") == blamed
}

test "one gram decides a verdict, and each weight is shown beside its own loaf" {
  bench = bench_with([[500, 398, 500, 399], [666, 666, 666, 665], [888, 888, 888, 888]])
  screen = screen_for(Account.close(bench, 90, [[10; 4]; 3]))
  lines = screen.lines()[trays_top..complaints_top + 2].map(line => Text(line.trim_end()))
  expect lines.join("\n") == """
    ╭ 1 Cobs ────────────────╮ ╭ 2 Bloomers ────────────╮ ╭ 3 Farmhouses ──────────╮
    │ ▄▆▆▄       450 g       │ │ ▄▆▆▆▆▄     600 g       │ │ ▄▆▆▆▆▆▆▄   800 g       │
    │ ▄▆▄        359 g light │ │ ▄▆▆▆▆▄     600 g       │ │ ▄▆▆▆▆▆▆▄   800 g       │
    │ ▄▆▆▄       450 g       │ │ ▄▆▆▆▆▄     600 g       │ │ ▄▆▆▆▆▆▆▄   800 g       │
    │ ▄▆▄        360 g       │ │ ▄▆▆▆▄      599 g       │ │ ▄▆▆▆▆▆▆▄   800 g       │
    │ Total    1,619 g  FAIL │ │ Total    2,399 g  FAIL │ │ Total    3,200 g  PASS │
    ├ at least, once baked ──┤ ├ at least, once baked ──┤ ├ at least, once baked ──┤
    │ each 360   total 1,600 │ │ each 540   total 2,400 │ │ each 720   total 3,200 │
    ╰────────────────────────╯ ╰────────────────────────╯ ╰────────────────────────╯
      Loaf 2 is 359 g < 360      Total is 2,399 g < 2,400   0 g given away
      Fined £1.00                Fined £1.01
    """
  expect screen.contains("Once is an accident")
}

test "there's room for every complaint about a tray, and its fine" {
  count = each(0..=4)
  crumbs: RawTray = List.filled(count, 1)
  screen = screen_for(Account.close(bench_with([crumbs; 3]), 90, [[10; 4]; 3]))

  // The last row is for the keys.
  shown = screen.lines().first_items(paint.height - 1).join("\n")
  expect shown.count(" g < ") == 3 * (count + 1) and shown.count("Fined £") == 3
  expect shown.count("Only {count} of 4 loaves") == if count < 4 { 3 } else { 0 }
}
