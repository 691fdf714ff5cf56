import ./bakers { account_for }

test "a close day's account has every gram and every penny" {
  account = account_for([[22, 22, 22, 23], [33, 33, 34, 34], [44, 44, 45, 45]], binned_slices: 5)
  expect account.trays.map(tray => tray.total()) == [1602, 2412, 3204]
  expect (account.sold, account.given_away, account.lost_in_oven) == (7200, 18, 802)
  expect (account.binned, account.leftover, account.mixed) == (100, 880, 9000)
  expect (account.sales(), account.fines()) == (1200, 0)
  expect account.profit() == 1200 - 720 - 80 - 2 - 10
}

test "generous cuts pass, and waste the profit" {
  account = account_for([[35, 35, 35, 35], [50, 50, 50, 50], [66, 66, 66, 66]])
  expect (account.fines(), account.given_away, account.profit()) == (0, 3672, -8)
}

test "a generous tray doesn't make up for a short one" {
  account = account_for([[22, 22, 22, 22], [40, 40, 40, 40], [44, 44, 45, 45]])
  expect account.trays.map(tray => tray.fine()) == [104, 0, 0]
  expect account.given_away == 484
}

test "only the loaves that were baked are sold" {
  account = account_for([[50], [], []])
  expect (account.sales(), account.sold, account.given_away) == (70, 400, 500)
  expect account.fines() == 240 + 580 + 740
}
