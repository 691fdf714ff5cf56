import ./fixtures { Cut, Cuts, account_for, mixed_friday }
import ./reading { rows_of }

test "the account shows dough given away alongside the fines" {
  var frame = Frame.new((paint.width, paint.height))
  draw(edit frame, account_for([[22, 22, 22, 22], [40, 40, 40, 40], [44, 44, 45, 45]], 5))
  lines = frame.text().lines().map(line => Text(line.trim())).filter(line => not line.is_empty())
  expect lines.join("\n") == """
    The closing account
    ────────────────────────────────────────────────────
    Bread sold                                    £12.00
    Dough that customers paid for    7,184 g      -£7.18
    Lost in the oven                   852 g      -£0.85
    Scraps in the bin                  100 g      -£0.10
    Scraps kept for leaven             880 g
    Dough given away                   484 g      -£0.48
    Fines for short weight                        -£1.04
    Orders met                                     £0.00
    Orders missed                                  £0.00
    ────────────────────────────────────────────────────
    Dough that left the mixer        9,500 g
    Profit                                         £2.35
    """
}

test "both columns add up" (cuts: [Cuts; 3], binned: Cut) {
  account = account_for(cuts, binned)
  (above, below) = (entries(account), totals(account))
  expect above.filter_map(line => line.grams).all(grams => grams >= 0)
  expect above.filter_map(line => line.grams).sum() == below[0].grams
  expect above.filter_map(line => line.pence).sum() == below[1].pence
}

test "a day that loses money says so" {
  generous = account_for([[35, 35, 35, 35], [50, 50, 50, 50], [66, 66, 66, 66]])
  last = totals(generous)[1]
  expect last.title == "Loss" and last.pence == -8
}

test "orders have two lines of their own, which count in the profit" {
  (is_ordered, met, missed, profit) =
    each((true, "£1.20", "-£1.00", "£2.82"), (false, "£0.00", "£0.00", "£2.62"))
  account = mixed_friday(is_ordered)
  var frame = Frame.new((paint.width, paint.height))
  draw(edit frame, account)
  rows = rows_of(frame)
  expect rows.has("Orders met {met}") and rows.has("Orders missed {missed}")
  expect rows.has("Profit {profit}")
  expect entries(account).filter_map(line => line.pence).sum() == account.profit()
}
