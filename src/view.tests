// These tests play the game through its keys and its screen, with no terminal.
import ./bakers { Baker, Scene, cut_to, game_at, monday_morning, morning_of }
import ./bread { Bread }
import ./day { Day, news }
import ./fixtures { RawLoaf, RawLoaves, Share, sure_cobs }
import ./game { rolling_thirteenth }
import ./order { Tin }
import ./player { Player, plain_tally, rolling_for, with_cobs_full }

test "the belt waits for Space, and then moves a slice at each beat" {
  var player = Player(monday_morning(1))
  player.wait(5)
  expect player.look().contains("Space starts the belt.")
  player.press(" ")
  player.wait(7)
  expect player.app.game.bench.slices_past_knife() == 7
}

test "the belt is quicker each day" {
  index = each(0..5)
  var player = Player(morning_of(Day.all[index], 1))
  player.press(" ")
  for _ in 0..40 { player.wait_for(50ms) }

  expect player.app.game.bench.slices_past_knife() == [20, 22, 23, 28, 30][index]
}

test "a digit or an arrow flicks the piece to its tray" {
  (key, tray) = each(("1", 0), ("2", 1), ("3", 2), ("\x1b[D", 0), ("\x1b[B", 1), ("\x1b[C", 2))
  var player = rolling_for(3)
  player.press(" {key}")
  expect player.app.game.bench.trays[tray].size == 1
}

test "X bins the piece, and the tally shows it" {
  var player = rolling_for(1)
  player.press(each(" x", " X"))
  expect player.look().contains("trays 0 g + bin 20 g")
}

test "the knife falls and the piece flies, and then both are still" {
  var player = rolling_for(20)
  player.press(" ")
  expect player.look().count("▐▌") == 5
  player.press("x")
  expect player.look().count("▐▌") == 1 and player.look().contains(" ▄▆▆▄ ")
  player.wait(8)
  expect player.app.motion is none and not player.look().contains(" ▄▆▆▄ ")
}

test "a second chop says why it did nothing" {
  var player = rolling_for(3)
  player.press("  ")
  expect player.look().contains("Flick that piece first")
}

test "the screen stops saying that there's no dough once some has passed the knife" {
  var player = rolling_for(0)
  player.press(" ")
  expect player.look().contains("no dough past the knife")
  player.wait(each(1, 50))
  expect not player.look().contains("no dough past the knife")
}

test "a chop after the rope's last piece doesn't promise more dough" {
  var player = rolling_for(0)
  player.wait(player.app.game.bench.rope.size)
  player.press(" x ")
  player.wait(5)
  expect player.look().contains("There's no dough past the knife. Enter bakes.")
}

test "a bubble shows by the mixer, hides on the belt, and shows again when it's cut" {
  var player = rolling_for(0)
  bubble = player.app.game.bench.rope.find_where(slice => slice.air > 0) else panic("no bubble")
  player.wait(bubble - 34)
  expect player.look().contains("°")
  player.wait(44)
  expect not player.look().contains("°")
  player.press(" ")
  expect player.look().contains("A bubble!")
}

test "the day's first bubble isn't cut without warning" {
  var player = Player(monday_morning(26))
  bubble = player.app.game.bench.rope.find_where(slice => slice.air > 0) else panic("no bubble")
  var was_warned = player.look().contains("°")
  player.press(" ")
  for _ in 0..=bubble {
    player.wait(1)
    if player.look().contains("°") { was_warned = true }
  }

  player.press(" ")
  expect player.look().contains("A bubble!")
  expect was_warned
}

test "a pause covers the dough" {
  var player = rolling_for(3)
  player.press(each("p", "P", "\x1b"))
  player.wait(5)
  expect player.look().contains("▚▚▚")
  expect player.app.game.bench.slices_past_knife() == 3
}

test "the belt doesn't wait for a piece on the board, or after a refusal" {
  var player = with_cobs_full()
  start = player.app.game.bench.travel
  player.wait(10)
  expect player.app.game.bench.travel == start + 10
  player.press("1")
  expect player.app.game.refusal == :tray_full
  player.wait(10)
  expect player.app.game.bench.travel == start + 20
}

test "a full tray says that it's full, however light the piece is" {
  var player = with_cobs_full()
  before = copy player.app.game.bench
  expect before.tray(:cob).all(grams => grams > 400)
  expect 150 < before.board.sum(slice => slice.grams) < 250
  player.press("1")
  expect player.look().contains("That tray is full.") and player.app.game.bench == before
}

test "a week is played from the title to the book, and then another begins" {
  var player = Player(Game(7))
  expect player.look().contains("Cut a dozen loaves a day")
  for day in ["Monday", "Tuesday", "Wednesday", "Thursday", "Friday"] {
    player.press("\r")
    expect player.look().contains(day)
    expect player.look().contains("↑1") == (day != "Friday")
    player.cut_dozen(:exact)
    expect player.look().count("Safe") == 3
    player.press("\r")
    expect player.look().count("PASS") == 3
    player.press(" ")
    expect player.look().contains("The closing account")
    expect player.look().contains(paint.grams(player.app.game.bench.tally().mixed))
  }

  // An Enter too many leaves the book open.
  player.press("\r\r")
  book = player.look()
  expect book.contains("15 of 15") and book.contains("Journeyman") and book.contains("--seed 7")

  (key, seed) = each(("r", 7), ("n", 8))
  player.press(key)
  expect player.app.game.seed == seed and player.app.game.accounts.is_empty()
}

test "a held Enter stops at the inspection, and a held Space at the account" {
  var player = Player(monday_morning(1))
  player.cut_dozen(:exact)
  player.press("\r".repeat(20))
  expect player.look().contains("The town inspector weighs the trays.")
  expect player.bottom_line() == "Space see the account   Q quit"
  player.press(" ".repeat(20))
  expect player.look().contains("The closing account") and player.look().contains("Monday")
  player.press("\r")
  expect player.look().contains("Tuesday") and player.app.game.stage is :morning
}

test "no held key takes me past an inspection, unless it's Space pressed there" {
  game = game_at(each(Scene.all), each(Day.monday, Day.friday))
  for key in ["\r", " ", "1", "2", "3", "x", "p", "q", "y", "n", "r", "\x1b"] {
    if key == " " and game.stage is :inspection { continue }

    var player = Player(game)
    for _ in 0..5 {
      player.press(key)
      expect inspections_left_behind(player.app.game) == inspections_left_behind(game)
    }
  }
}

fn inspections_left_behind(game: Game) -> Int {
  game.accounts.size - if game.stage is :inspection { 1 } else { 0 }
}

test "each day's limits are posted in the bakery, and are the same at the inspection" {
  (day, lightest) = each(
    (Day.monday, [320, 480, 640]),
    (Day.tuesday, [328, 492, 656]),
    (Day.wednesday, [340, 510, 680]),
    (Day.thursday, [352, 528, 704]),
    (Day.friday, [360, 540, 720]),
  )

  totals = ["1,600", "2,400", "3,200"]
  posted = List.filled_by(3, tray => "each {lightest[tray]}   total {totals[tray]}")

  var player = Player(morning_of(day, 1))
  expect player.look().contains("The oven takes 10-14%") and player.look().contains(news(day))
  for tray, bread in Bread.all { expect player.look_at(bread).contains(posted[tray]) }

  player.cut_dozen(:mean)
  player.press("\r")
  for tray, bread in Bread.all {
    shown = player.look_at(bread)
    expect shown.contains(posted[tray]) and shown.contains("FAIL")
  }
}

test "what the bakery says of a tray comes true at the inspection" (
  seed: u32,
  day: Day,
  shares: [[Share; 4]; 3],
  is_ordered: [Bool; 3],
) {
  var player = Player(morning_of(day, seed))
  for tray in 0..3 {
    if is_ordered[tray] { player.press("{tray + 1}") }
  }

  player.press(" ")
  for tray, bread in Bread.all {
    for share in shares[tray] {
      cut_to(edit player.app.game, bread, bread.grams * share / 100)
    }
  }

  forecasts = Bread.all.map(bread => player.look_at(bread))
  player.press("\r")
  for tray, bread in Bread.all {
    (before, after) = (forecasts[tray], player.look_at(bread))
    if before.contains("Safe") { expect after.contains("PASS") }
    if before.contains("too light") { expect after.contains("FAIL") }
    expect after.contains("FAIL") != after.contains("PASS")
    expect after.contains("FAIL") == after.contains("Fined")
    expect after.contains("FAIL") == after.contains(" g < ")

    (light, risky) = (before.count("g light"), before.count("g risky"))
    expect light <= after.count("g light") <= light + risky
    expect after.count("g light") + after.count(" g > ") == after.count("Loaf ")

    expect after.count("Order m") == if is_ordered[tray] { 1 } else { 0 }
    if before.contains(": sure") { expect after.contains("Order met") }
    if before.contains(": lost") { expect after.contains("Order missed") }

    (heavy, plump) = (before.count("g heavy"), before.count("g plump"))
    expect heavy <= after.count(" g > ") <= heavy + plump
    expect is_ordered[tray] or heavy + plump == 0
  }
}

test "a thirteenth loaf rescues a tray that would have failed" {
  var player = rolling_for(5)
  player.press(" 1")
  for _ in 0..3 { player.cut_loaf(:generous, :cob) }
  for _ in 0..4 {
    for bread in [Bread.bloomer, Bread.farmhouse] { player.cut_loaf(:exact, bread) }
  }

  expect player.look().contains("A loaf is too light") and player.look().contains("a thirteenth")
  player.press(" ")
  player.cut_loaf(:generous, :cob)
  player.press(" ")
  expect player.look().contains("That's a baker's dozen.")
  player.press("\r")
  expect player.look().count("PASS") == 3
}

const ways_out = "Enter bakes and saves it. X wastes it."

test "a thirteenth loaf can be binned, tried again and given up" {
  var player = Player(monday_morning(1))
  player.cut_dozen(:exact)
  player.press(" ")
  player.wait(2)
  player.press(" x")
  player.wait(2)
  expect player.look().contains("Enter bakes without it.")
  player.press(" 1")
  expect player.prompt() == "That's no heavier than the lightest. {ways_out}"
  player.press("\r")
  expect player.look().count("PASS") == 3

  // Monday's refusal is forgotten by Tuesday.
  player.press(" \r ")
  expect player.app.game.stage is :rolling and not player.look().contains("no heavier")
}

test "a thirteenth goes where I send it" {
  (day, bread) = each((Day.monday, Bread.bloomer), (Day.tuesday, Bread.farmhouse))
  var player = Player(morning_of(day, 1))
  player.cut_dozen(:exact)
  player.press(" ")
  player.wait(10)
  player.press(" ")
  cut = copy player.app.game.bench
  player.press("x")
  scrapped = copy player.app.game.bench
  expect cut.board.size == 10 and scrapped.board.is_empty()
  expect scrapped.binned == cut.binned + cut.board.sum(slice => slice.grams)

  player.wait(70)
  player.press(" ")
  var expected = copy cut.trays
  place = cut.tray(bread).find_min_by(grams => grams) else panic("the tray is empty")
  expected[Int(bread)][place] = player.app.game.bench.board.sum(slice => slice.grams)
  player.press("{Int(bread) + 1}")
  expect player.app.game.bench.trays == expected and player.app.game.bench.board.is_empty()
  expect player.app.game.bench.binned == scrapped.binned + cut.tray(bread)[place]
}

test "the end of the rope can still be used once the dough has run out" {
  var player = rolling_for(0)
  for _ in 0..1000 { player.app.game.tick() }
  expect player.look().contains("That's all the dough.")
  player.press(" 3\r")
  expect player.look_at(:farmhouse).contains("Only 1 of 4 loaves")
}

test "the seed after the last is 0" {
  var player = Player(Baker.exact.play_week(u32.max_value()))
  player.press("N")
  expect player.app.game.seed == 0
}

test "N and R don't throw away a week that's under way" {
  var player = rolling_for(3)
  player.press("nr")
  expect player.app.game.stage is :rolling
}

table Stroke | keys: Str {
  chop       | " "
  cob        | " 1"
  bloomer    | " 2"
  farmhouse  | " 3"
  scrap      | "x"
  pause      | "p"
  enter      | "\r"
}

test "any keys at any moments leave a screen with a true tally" (steps: List<(u8, Stroke)>) {
  var player = rolling_for(0)
  for (beats, stroke) in steps {
    for _ in 0..beats { player.app.game.tick() }
    player.press(stroke.keys)
    if player.app.game.stage is :morning | :stopped | :rolling | :paused {
      expect player.look().contains(plain_tally(player.app.game))
    }
  }

  expect player.look().contains("Q quit")
}

test "a tray's keys take its order or drop it, until the belt first starts" {
  var player = Player(monday_morning(1))
  offers = player.borders()
  expect offers == ["Max 440 g pays £1.20", "Max 720 g pays £0.30", "Max 920 g pays £0.60"]
  expect player.prompt()
    == "1 2 3 takes or drops an order. A miss costs 50p. Space starts the belt."

  player.press("13\x1b[C\x1b[B")
  expect player.borders() == ["Max 440 g: open", "Max 720 g: open", offers[2]]
  player.press(" ")
  expect player.borders() == ["Max 440 g: open", "Max 720 g: open", ""]
}

test "no key changes an order after the morning, and the next day starts with none" {
  key = each("1", "2", "3", "\x1b[D", "\x1b[B", "\x1b[C")
  var player = Player(monday_morning(1))
  player.press("12")
  taken = player.app.game.orders
  for lead_in in [" ", "p"] {
    player.press("{lead_in}{key}")
    expect player.app.game.orders == taken
  }

  player.cut_dozen(:exact)
  for lead_in in ["", "\r", " "] {
    player.press("{lead_in}{key}")
    expect player.app.game.orders == taken and not player.look().contains("pays")
  }

  player.press("\r")
  expect player.look().contains("Tuesday") and player.look().count(" pays ") == 3
}

test "a key at the title, or one that answers Q, takes no order" {
  var player = Player(Game(1))
  player.press(each("1\r", "\rq1"))
  expect player.look().count(" pays ") == 3
}

test "R offers the same orders on each day" {
  var player = Player(Game(7)), shown = List<List<Text>>()
  for _ in 0..2 {
    player.press("\r")
    for _ in Day.all {
      shown.push(player.borders())
      Baker.exact.play_day(edit player.app.game)
    }

    player.press("r")
  }

  expect shown[..5] == shown[5..]
}

const ordinary_prompt = "The thirteenth replaces a tray's lightest loaf. Enter bakes without it."

const saving_prompt =
  "The thirteenth replaces the lightest, or heaviest to save an order. Enter bakes."

test "the thirteenth's prompt mentions the heaviest loaf only if an order needs a lighter one" {
  is_ordered = each(true, false)
  tin: Tin? = if is_ordered { :tight } else { none }
  var player = Player(rolling_thirteenth([466, 530, 466, 466], tin, piece: 0))
  expect player.prompt() == if is_ordered { saving_prompt } else { ordinary_prompt }
}

test "a thirteenth that wouldn't save an order says so, and another can still save it" {
  var player = Player(rolling_thirteenth([466, 530, 466, 466], :tight, piece: 800))
  expect player.look_at(:cob).contains("Safe") and player.borders()[0] == "Max 440 g: lost"
  player.press(" 1")
  player.wait(1)
  expect player.prompt() == "That wouldn't make the order sure. {ways_out}"
  player.press("x")
  cut_to(edit player.app.game, :cob, 464)
  expect player.borders()[0] == "Max 440 g: sure" and player.look().contains("a baker's dozen")
}

test "a sure order refuses a heavy or plump thirteenth, and is paid" {
  var player = Player(rolling_thirteenth(sure_cobs, :snug, piece: each(785, 512)))
  player.press(" ")
  before = copy player.app.game.bench
  player.press("1")
  expect player.borders()[0] == "Max 460 g: sure" and player.app.game.bench == before
  expect player.prompt() == "That would spoil a sure order. {ways_out}"
  player.press("\r")
  expect player.app.game.latest_account().order_payments() == 60
}

test "a sure order takes a thirteenth that just fits" {
  var player = Player(rolling_thirteenth(sure_cobs, :snug, piece: 511))
  player.press(" 1")
  expect player.app.game.bench.tray(:cob) == [473, 472, 511, 474]
  expect player.borders()[0] == "Max 460 g: sure"
}

test "a thirteenth that a sure order refused can go to another tray" {
  var player = Player(rolling_thirteenth(sure_cobs, :snug, piece: 785))
  player.press(" 12")
  expect player.app.game.bench.tray(:bloomer) == [785, 716, 707, 718]
  expect player.app.game.bench.tray(:cob) == [473, 472, 466, 474]
}

test "a thirteenth that's too light is saved by Enter and wasted by X, as I'm told" {
  var player = Player(rolling_thirteenth(sure_cobs, :snug, piece: 882))
  player.press(" 3")
  expect player.prompt() == "That's no heavier than the lightest. {ways_out}"
  (keys, bin) = each(("\r ", "0 g £0.00"), ("x\r ", "882 g -£0.88"))
  player.press(keys)
  expect player.read_all().contains("Scraps in the bin {bin}")
}

test "the other refusals after the dozen just add that Enter bakes" {
  var player = Player(rolling_thirteenth(sure_cobs, :snug, piece: 882))
  player.press("1")
  expect player.prompt() == "Chop a piece first, with Space. Enter bakes."
  player.press("  ")
  expect player.prompt() == "Flick that piece first: 1, 2, 3, or X for the bin. Enter bakes."
}

test "any tray that refuses a thirteenth says truly which way out is free" (
  bread: Bread,
  shares: [Share; 4],
  piece_share: Share,
  tin: Tin?,
) {
  piece = bread.grams * piece_share / 100

  // Few drawn trays have a sure order, so try one that does as well.
  for tried in [shares, [118; 4]] {
    loaves = tried.map(share => RawLoaf(bread.grams * share / 100))
    var player = Player(rolling_thirteenth(loaves, tin, piece, bread))
    player.press(" {Int(bread) + 1}")
    if player.app.game.bench.has_used_thirteenth { continue }

    expect player.prompt().cut_text(". ").1 == ways_out
    var waster = Player(player.app.game)
    waster.press("x\r")
    player.press("\r")
    (saved, wasted) = (player.app.game.latest_account(), waster.app.game.latest_account())
    expect saved.binned == 0 and wasted.binned == piece
    expect saved.profit() - wasted.profit() == (piece + 5) / 10
  }
}

test "the prompt doesn't offer to save an order that no piece can save" {
  cases: List<RawLoaves> = [[380, 384, 375, 748], [490, 491, 471, 460], [456, 456, 456, 600]]
  cobs = cases[each(0..3)]
  for piece in [1, 400, 466, 488, 489, 800] {
    var player = Player(rolling_thirteenth(cobs, :tight, piece))
    expect player.prompt() == ordinary_prompt
    player.press(" 1")
    expect player.app.game.refusal == :order_not_sure and player.app.game.bench.tray(:cob) == cobs
  }
}

test "the prompt offers to save an order that just one weight can save" {
  (piece, prospect) = each((487, "lost"), (488, "sure"), (489, "lost"))
  var player = Player(rolling_thirteenth([457, 456, 456, 600], :tight, piece))
  expect player.prompt() == saving_prompt
  player.press(" 1")
  expect player.borders()[0] == "Max 440 g: {prospect}"
}

test "a sharp eye that takes every order earns a royal appointment" {
  var player = Player(monday_morning(7))
  for _ in Day.all {
    player.press("123")
    player.cut_dozen(:exact)
    player.press("\r \r")
  }

  expect player.look().contains("By royal appointment")
}
