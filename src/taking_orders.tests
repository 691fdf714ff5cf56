// The morning's offers, and the keys that take or drop them.
import ./bakers { Baker, monday_morning }
import ./day { Day }
import ./game { Game }
import ./order { Order }
import ./player { Player }

fn Player.orders(self) -> List<Order?> { @app.game.bench.trays.map(tray => tray.order) }

test "a tray's keys take its order or drop it, until the belt first starts" {
  var player = Player(monday_morning(1))
  offers = player.borders()
  expect offers == ["Max 440 g pays £1.20", "Max 720 g pays £0.30", "Max 920 g pays £0.60"]
  expect player.prompt()
    == "1 2 3 takes or drops an order. A miss costs 50p. Space starts the belt."

  player.press("13\x1b[C\x1b[B")
  expect player.borders() == ["Max 440 g: open", "Max 720 g: open", offers[2]]
  player.press(" ")
  expect player.borders() == ["Max 440 g: open", "Max 720 g: open", ""]
}

test "no key changes an order after the morning, and the next day starts with none" {
  key = each("1", "2", "3", "\x1b[D", "\x1b[B", "\x1b[C")
  var player = Player(monday_morning(1))
  player.press("12")
  taken = player.orders()
  for lead_in in [" ", "p"] {
    player.press("{lead_in}{key}")
    expect player.orders() == taken
  }

  player.cut_dozen(:exact)
  for lead_in in ["", "\r", " "] {
    player.press("{lead_in}{key}")
    expect player.orders() == taken and not player.look().contains("pays")
  }

  player.press("\r")
  expect player.look().contains("Tuesday") and player.look().count(" pays ") == 3
}

test "a key at the title, or one that answers Q, takes no order" {
  var player = Player(Game(1))
  player.press(each("1\r", "\rq1"))
  expect player.look().count(" pays ") == 3
}

test "R offers the same orders on each day" {
  var player = Player(Game(7)), shown = List<List<Text>>()
  for _ in 0..2 {
    player.press("\r")
    for _ in Day.all {
      shown.push(player.borders())
      Baker.exact.play_day(edit player.app.game)
    }

    player.press("r")
  }

  expect shown[..5] == shown[5..]
}
