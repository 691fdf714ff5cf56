import ./bakers { cut_to, monday_morning, morning_of }
import ./bread { Bread }
import ./day { Day }
import ./fixtures { RawLoaf, RawLoaves, Share, sure_cobs }
import ./game { rolling_thirteenth }
import ./order { Prospect, Tin }
import ./player { Player, rolling_for }

const ordinary_prompt = "The thirteenth replaces a tray's lightest loaf. Enter bakes without it."

const saving_prompt =
  "The thirteenth replaces the lightest, or heaviest to save an order. Enter bakes."

const ways_out = "Enter bakes and saves it. X wastes it."

test "a thirteenth loaf replaces the lightest, and there's no fourteenth" {
  var bench = rolling_thirteenth([100, 60, 60, 80], none, piece: 120, bread: :bloomer).bench
  bench.chop()
  bench.flick(:bloomer)
  expect bench.tray(:bloomer).loaves == [100, 120, 60, 80] and bench.binned == 60

  // This is heavier than any loaf on the trays.
  for _ in 0..33 { bench.roll() }
  bench.chop()
  expect bench.flick(each(Bread.all)) fails :tray_full
}

test "a thirteenth that wouldn't help isn't used up" {
  var bench = rolling_thirteenth([100, 60, 60, 80], none, piece: each(40, 60)).bench
  bench.chop()
  expect bench.flick(:cob) fails :thirteenth(:no_heavier)
  expect bench.allows_thirteenth()
}

test "a thirteenth replaces a safe tray's heaviest loaf if that makes its order sure" {
  (over, prospect) = each((530, Prospect.lost), (489, Prospect.at_risk))
  piece = each(461, 488)
  var bench = rolling_thirteenth([466, over, 466, 466], :tight, piece, day: :friday).bench
  bench.chop()
  expect bench.tray(:cob).prospect() == prospect
  bench.flick(:cob)
  expect bench.tray(:cob).loaves == [466, piece, 466, 466] and bench.binned == over
  expect bench.tray(:cob).prospect() == :sure and not bench.allows_thirteenth()
}

test "such a tray refuses any other piece, which stays on the board" {
  (third_cob, piece) = each((466, 460), (466, 489), (530, 470), (489, 470))
  var bench = rolling_thirteenth([466, 530, third_cob, 466], :tight, piece, day: :friday).bench
  bench.chop()
  before = copy bench
  expect bench.flick(:cob) fails :thirteenth(:order_not_sure)
  expect bench == before
}

test "a thirteenth replaces the lightest loaf of an ordered tray that isn't safe" {
  var bench = rolling_thirteenth([410, 530, 466, 466], :tight, 470, day: :friday).bench
  bench.chop()
  bench.flick(:cob)
  expect bench.tray(:cob).loaves == [470, 530, 466, 466] and bench.tray(:cob).prospect() == :lost
}

test "a sure order refuses a plump or heavy thirteenth, which stays on the board" {
  var bench = rolling_thirteenth([470, 466, 470, 470], :tight, each(489, 530), day: :friday).bench
  bench.chop()
  expect bench.tray(:cob).prospect() == :sure
  before = copy bench
  expect bench.flick(:cob) fails :thirteenth(:spoils_order)
  expect bench == before
}

test "a thirteenth loaf rescues a tray that would have failed" {
  var player = rolling_for(5)
  player.press(" 1")
  for _ in 0..3 { player.cut_loaf(:generous, :cob) }
  for _ in 0..4 {
    for bread in [Bread.bloomer, Bread.farmhouse] { player.cut_loaf(:exact, bread) }
  }

  expect player.look().contains("A loaf is too light") and player.look().contains("a thirteenth")
  player.press(" ")
  player.cut_loaf(:generous, :cob)
  player.press(" ")
  expect player.look().contains("That's a baker's dozen.")
  player.press("\r")
  expect player.look().count("PASS") == 3
}

test "a thirteenth loaf can be binned, tried again and given up" {
  var player = Player(monday_morning(1))
  player.cut_dozen(:exact)
  player.press(" ")
  player.wait(2)
  player.press(" x")
  player.wait(2)
  expect player.look().contains("Enter bakes without it.")
  player.press(" 1")
  expect player.prompt() == "That's no heavier than the lightest. {ways_out}"
  player.press("\r")
  expect player.look().count("PASS") == 3

  // Monday's refusal is forgotten by Tuesday.
  player.press(" \r ")
  expect player.app.game.stage is :rolling and not player.look().contains("no heavier")
}

test "Enter doesn't bake while the thirteenth is paused" {
  var player = Player(monday_morning(1))
  player.cut_dozen(:exact)
  player.press(" ")
  player.wait(8)  // until the twelfth loaf has flown past the prompt
  expect player.prompt() == ordinary_prompt
  player.press("p")
  paused = copy player.app.game
  player.press("\r")
  expect player.app.game == paused
  player.press(" \r")
  expect player.look().contains("An honest dozen. How very disappointing.")
}

test "a thirteenth goes where I send it" {
  (day, bread) = each((Day.monday, Bread.bloomer), (Day.tuesday, Bread.farmhouse))
  var player = Player(morning_of(day, 1))
  player.cut_dozen(:exact)
  player.press(" ")
  player.wait(10)
  player.press(" ")
  cut = copy player.app.game.bench
  player.press("x")
  scrapped = copy player.app.game.bench
  expect cut.board.size == 10 and scrapped.board.is_empty()
  expect scrapped.binned == cut.binned + cut.board.sum(slice => slice.grams)

  player.wait(70)
  player.press(" ")
  var expected = copy cut.trays
  place = cut.tray(bread).loaves.find_min_by(grams => grams) else panic("the tray is empty")
  expected[Int(bread)].loaves[place] = player.app.game.bench.board.sum(slice => slice.grams)
  player.press("{Int(bread) + 1}")
  expect player.app.game.bench.trays == expected and player.app.game.bench.board.is_empty()
  expect player.app.game.bench.binned == scrapped.binned + cut.tray(bread).loaves[place]
}

test "a thirteenth that wouldn't save an order says so, and another can still save it" {
  var player = Player(rolling_thirteenth([466, 530, 466, 466], :tight, piece: 800))
  expect player.look_at(:cob).contains("Safe") and player.borders()[0] == "Max 440 g: lost"
  player.press(" 1")
  player.wait(1)
  expect player.prompt() == "That wouldn't make the order sure. {ways_out}"
  player.press("x")
  cut_to(edit player.app.game, :cob, 464)
  expect player.borders()[0] == "Max 440 g: sure" and player.look().contains("a baker's dozen")
}

test "a sure order refuses a heavy or plump thirteenth, and is paid" {
  var player = Player(rolling_thirteenth(sure_cobs, :snug, piece: each(785, 512)))
  player.press(" ")
  before = copy player.app.game.bench
  player.press("1")
  expect player.borders()[0] == "Max 460 g: sure" and player.app.game.bench == before
  expect player.prompt() == "That would spoil a sure order. {ways_out}"
  player.press("\r")
  expect player.app.game.latest_account().order_payments() == 60
}

test "a sure order takes a thirteenth that just fits" {
  var player = Player(rolling_thirteenth(sure_cobs, :snug, piece: 511))
  player.press(" 1")
  expect player.app.game.bench.tray(:cob).loaves == [473, 472, 511, 474]
  expect player.borders()[0] == "Max 460 g: sure"
}

test "a sure order takes a thirteenth only if it's a gram or more above the lightest" {
  (piece, prompt) = each(
    (466, "That's no heavier than the lightest. Enter bakes and saves it. X wastes it."),
    (467, "That's a baker's dozen. Enter bakes."),
  )

  var player = Player(rolling_thirteenth(sure_cobs, :snug, piece))
  player.press(" 1")
  expect player.prompt() == prompt and player.borders()[0] == "Max 460 g: sure"
  expect player.app.game.bench.tray(:cob).loaves == [473, 472, piece, 474]
}

test "a thirteenth replaces the first of four equal loaves, which can make the order sure" {
  var player = Player(rolling_thirteenth([460, 460, 460, 460], :tight, piece: 488))
  expect player.look_at(:cob).contains("At the oven's mercy")
  expect player.borders() == ["Max 440 g: at risk", "", ""] and player.prompt() == ordinary_prompt
  player.press(" 1")
  expect player.app.game.bench.tray(:cob).loaves == [488, 460, 460, 460]
  expect player.look_at(:cob).contains("Safe") and player.borders()[0] == "Max 440 g: sure"
}

test "a thirteenth that a sure order refused can go to another tray" {
  var player = Player(rolling_thirteenth(sure_cobs, :snug, piece: 785))
  player.press(" 12")
  expect player.app.game.bench.tray(:bloomer).loaves == [785, 716, 707, 718]
  expect player.app.game.bench.tray(:cob).loaves == [473, 472, 466, 474]
}

test "a thirteenth that's too light is saved by Enter and wasted by X, as I'm told" {
  var player = Player(rolling_thirteenth(sure_cobs, :snug, piece: 882))
  player.press(" 3")
  expect player.prompt() == "That's no heavier than the lightest. {ways_out}"
  (keys, bin) = each(("\r ", "0 g £0.00"), ("x\r ", "882 g -£0.88"))
  player.press(keys)
  expect player.read_all().contains("Scraps in the bin {bin}")
}

test "any tray that refuses a thirteenth says truly which way out is free" (
  bread: Bread,
  shares: [Share; 4],
  piece_share: Share,
  tin: Tin?,
) {
  piece = bread.grams * piece_share / 100

  // Few drawn trays have a sure order, so try one that does as well.
  for tried in [shares, [118; 4]] {
    loaves = tried.map(share => RawLoaf(bread.grams * share / 100))
    var player = Player(rolling_thirteenth(loaves, tin, piece, bread))
    player.press(" {Int(bread) + 1}")
    if player.app.game.bench.has_used_thirteenth { continue }

    expect player.prompt().cut_text(". ").1 == ways_out
    var waster = Player(player.app.game)
    waster.press("x\r")
    player.press("\r")
    (saved, wasted) = (player.app.game.latest_account(), waster.app.game.latest_account())
    expect saved.binned == 0 and wasted.binned == piece
    expect saved.profit() - wasted.profit() == (piece + 5) / 10
  }
}

test "the thirteenth's prompt mentions the heaviest loaf only if an order needs a lighter one" {
  is_ordered = each(true, false)
  tin: Tin? = if is_ordered { :tight } else { none }
  var player = Player(rolling_thirteenth([466, 530, 466, 466], tin, piece: 0))
  expect player.prompt() == if is_ordered { saving_prompt } else { ordinary_prompt }
}

test "the prompt doesn't offer to save an order that no piece can save" {
  cases: List<RawLoaves> = [[380, 384, 375, 748], [490, 491, 471, 460], [456, 456, 456, 600]]
  cobs = cases[each(0..3)]
  for piece in [1, 400, 466, 488, 489, 800] {
    var player = Player(rolling_thirteenth(cobs, :tight, piece))
    expect player.prompt() == ordinary_prompt
    player.press(" 1")
    expect player.app.game.refusal == :thirteenth(:order_not_sure)
      and player.app.game.bench.tray(:cob).loaves == cobs
  }
}

test "the prompt offers to save an order that just one weight can save" {
  (piece, prospect) = each((487, "lost"), (488, "sure"), (489, "lost"))
  var player = Player(rolling_thirteenth([457, 456, 456, 600], :tight, piece))
  expect player.prompt() == saving_prompt
  player.press(" 1")
  expect player.borders()[0] == "Max 440 g: {prospect}"
}
