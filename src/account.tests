import ./bread { Percent }
import ./fixtures { RawLoaf, RawLoaves, account_for, bench_with }
import ./order { Tin }

test "a close day's account has every gram and every penny" {
  account = account_for([[22, 22, 22, 23], [33, 33, 34, 34], [44, 44, 45, 45]], binned_slices: 5)
  expect account.trays.map(tray => tray.total()) == [1602, 2412, 3204]
  expect (account.sold, account.given_away, account.lost_in_oven) == (7200, 18, 802)
  expect (account.binned, account.leftover, account.mixed) == (100, 880, 9000)
  expect (account.sales(), account.fines()) == (1200, 0)
  expect account.profit() == 1200 - 720 - 80 - 2 - 10
}

test "generous cuts pass, and waste the profit" {
  account = account_for([[35, 35, 35, 35], [50, 50, 50, 50], [66, 66, 66, 66]])
  expect (account.fines(), account.given_away, account.profit()) == (0, 3672, -8)
}

test "a generous tray doesn't make up for a short one" {
  account = account_for([[22, 22, 22, 22], [40, 40, 40, 40], [44, 44, 45, 45]])
  expect account.trays.map(tray => tray.fine()) == [104, 0, 0]
  expect account.given_away == 484
}

test "only the loaves that were baked are sold" {
  account = account_for([[50], [], []])
  expect (account.sales(), account.sold, account.given_away) == (70, 400, 500)
  expect account.fines() == 240 + 580 + 740
}

test "the money agrees with a plain reading of the rules" (
  trays: [RawLoaves; 3],
  lightest: Percent,
  heats: [Heat; 3],
) {
  var sales = 0, fines = 0, sold = 0, given_away = 0, lost = 0
  for index, (weight, price) in [(400, 70), (600, 100), (800, 130)] {
    var total = 0, is_light = false
    for place, raw in trays[index] {
      loss = raw * heats[index][place] / 100
      if (raw - loss) * 100 < weight * lightest { is_light = true }
      total += raw - loss
      lost += loss
      sales += price
    }

    (count, short) = (trays[index].size, max(4 * weight - total, 0))
    if is_light or short > 0 or count < 4 { fines += 100 + (short + 4) / 5 }
    sold += min(total, count * weight)
    given_away += max(total - count * weight, 0)
  }

  account = Account.close(bench_with(trays, lightest: lightest), heats)
  dough = (sold + 5) / 10 + (given_away + 5) / 10 + (lost + 5) / 10
  expect (account.sales(), account.fines()) == (sales, fines)
  expect account.profit() == sales - fines - dough
}

// A raw loaf as a percentage of its selling weight, from much too light to plump in any tin.
type ShareNearTin = Int where 100 <= it <= 136

test "orders add what the met ones pay, less 50p for each that's missed, and change nothing else" (
  shares: [[ShareNearTin; 4]; 3],
  tins: [Tin?; 3],
  heats: [Heat; 3],
) {
  friday_lightest = 90
  var trays: [RawLoaves; 3] = [[], [], []], paid = 0, charged = 0
  for index, weight in [400, 600, 800] {
    trays[index] = shares[index].map(share => RawLoaf(weight * share / 100))
    tin = tins[index] else continue
    (percent, payment) = [(120, 30), (115, 60), (110, 120)][Int(tin)]
    raw = trays[index]
    baked = List.filled_by(4, place => raw[place] - raw[place] * heats[index][place] / 100)
    is_each_right = baked.all(grams => weight * friday_lightest <= grams * 100 <= weight * percent)
    if is_each_right and baked.sum() >= 4 * weight { paid += payment } else { charged += 50 }
  }

  ordered = Account.close(bench_with(trays, tins), heats)
  plain = Account.close(bench_with(trays), heats)
  expect (ordered.order_payments(), ordered.order_charges()) == (paid, charged)
  expect ordered.fines() == plain.fines() and ordered.profit() == plain.profit() + paid - charged
}
