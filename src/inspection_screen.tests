import ./bakers { Cuts, account_for }

fn screen_for(account: Account) -> Text {
  var frame = Frame.new((paint.width, paint.height))
  draw(edit frame, account)
  frame.text()
}

test "each failure names the weights responsible" {
  account = account_for([[30, 19, 30, 30], [33, 33, 33, 33], [70, 70, 70]])
  expect complaints(account.trays[0]) == ["Loaf 2 is 342 g < 360"]
  expect complaints(account.trays[1]) == ["Total is 2,376 g < 2,400"]
  expect complaints(account.trays[2]) == ["Only 3 of 4 loaves"]
  expect screen_for(account).count("FAIL") == 3
  expect screen_for(account).contains("Fined £1.05")
}

test "a tray that passes has no complaint and no fine" {
  screen = screen_for(account_for([[20, 24, 22, 23], [33, 33, 34, 34], [44, 44, 45, 45]]))
  expect screen.count("PASS") == 3 and screen.contains("12 g given away")
  expect not screen.contains(" < ") and not screen.contains("Fined")
}

test "every weight under its limit is on the screen, and no other is blamed" (cuts: [Cuts; 3]) {
  account = account_for(cuts)
  screen = screen_for(account)
  var blamed = 0
  for index, (lightest, total) in [(360, 1600), (540, 2400), (720, 3200)] {
    baked = cuts[index].map(slices => slices * 18)
    for place, grams in baked {
      if grams >= lightest { continue }
      expect screen.contains("Loaf {place + 1} is {grams} g < {lightest}")
      blamed += 1
    }

    if baked.sum() < total {
      expect screen.contains("Total is {baked.sum().with_commas()} g < {total.with_commas()}")
      blamed += 1
    }
  }

  expect screen.count(" g < ") == blamed
}
