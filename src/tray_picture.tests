const posted = Limits { lightest: 360, total: 1600 }

test "a raw tray shows each weight, what to make up and the limits" {
  var frame = Frame.new((26, 9))
  draw_raw(edit frame, 0, :cob, [480, 410, 450], posted)
  expect frame.text().trim() == """
    ╭ 1 Cobs ────────────────╮
    │ ▄▆▆▄       480 g   +14 │
    │ ▄▆▆▄       410 g risky │
    │ ▄▆▆▄       450 g   -16 │
    │ ····                   │
    │ Make up 58 g           │
    ├ at least, once baked ──┤
    │ each 360   total 1,600 │
    ╰────────────────────────╯
    """
}

test "the advice follows the tray" {
  expect advice([], posted).0 == "Aim for 466 g raw"
  expect advice([500], posted).0 == "34 g in hand"
  expect advice([900, 300], posted).0 == "A loaf is too light"
  expect advice([466, 466, 466, 466], posted).0 == "Safe"
  expect advice([455, 455, 455, 455], posted).0 == "At the oven's mercy"
  expect advice([440, 440, 440, 440], posted).0 == "The total is too light"
}
