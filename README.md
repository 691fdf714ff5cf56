# An Honest Dozen

An Honest Dozen is a game for the terminal about judging weight by eye. You chop a lumpy, moving rope of dough into a dozen loaves, and the town inspector weighs them once they're baked. Short weight is fined, and generous cuts give away the profit, so you try to cut just enough. A week has five days of under a minute, each harder than the last, and its profit decides your rank.

## Starting a week
You need a UTF-8 terminal of at least 80 columns by 24 rows.

    stet build
    tmp/main --seed 7

A seed gives the same dough every time. Leave it out for a new week. Press Enter at the title, and Monday begins, with these three trays below the belt:

    ╭ 1 Cobs ────────────────╮ ╭ 2 Bloomers ────────────╮ ╭ 3 Farmhouses ──────────╮
    │ ····                   │ │ ······                 │ │ ········               │
    │ ····                   │ │ ······                 │ │ ········               │
    │ ····                   │ │ ······                 │ │ ········               │
    │ ····                   │ │ ······                 │ │ ········               │
    │ Aim for 470 g raw      │ │ Aim for 700 g raw      │ │ Aim for 930 g raw      │
    ├ at least, once baked ──┤ ├ at least, once baked ──┤ ├ at least, once baked ──┤
    │ each 320   total 1,600 │ │ each 480   total 2,400 │ │ each 640   total 3,200 │
    ╰ Max 460 g pays £0.60 ──╯ ╰ Max 660 g pays £1.20 ──╯ ╰ Max 960 g pays £0.30 ──╯

Each tray holds four loaves, and posts the inspector's two limits. Here every baked cob has to weigh at least 320 g, and the four together 1,600 g. The oven takes 10 to 14% off each loaf, and you can't know how much beforehand. That's why the tray says to aim for 470 g of raw dough.

The bottom border offers an order. Press 1 to take the cobs'. Their border then says "Max 460 g: open", and their advice becomes "Cut 470 to 510 g".

## Playing a day
1. Take any orders that you want, and press Space to start the belt.
2. Press Space again to chop off the dough that has passed the knife. The chalk marks under the belt are about right for an even rope, so cut sooner where it swells and later where it thins. A bubble weighs nothing. It shows as a blister near the mixer, and then hides until the piece is cut.
3. The piece drops onto a board. Flick it to a tray, where you learn its weight, or throw it in the bin. The belt doesn't wait for you.
4. Make up for a short loaf with a longer one on the same tray. The belt stops at the twelfth loaf, and Space starts it again if you want a thirteenth.
5. Press Enter to bake. The inspector fines a failed tray £1, and 1p more for each 5 g, or part of 5 g, that its total is short. You're shown the weights responsible.
6. Press Space to see the day's account, which shows the dough that you gave away beside your fines. Enter then goes on to the next day.

| Key | What it does |
|-|-|
| Space | Starts the belt, and then drops the knife. At the inspection, goes on to the account |
| 1 2 3, or ← ↓ → | Flicks the piece to a tray. Until the day's belt first starts, takes or drops that tray's order |
| X | Throws the piece in the bin |
| Enter | Bakes the dozen, or goes on to the next screen. It does nothing at the inspection |
| P or Esc | Pauses, until you press Space |
| Q | Quits. During a week it pauses and asks first: Y quits, and any other key stays |
| N, R | After the week, starts a new one or repeats it |

### Reading a tray
Beside each loaf is how far it is from the weight to aim for. A loaf is marked "risky" instead if the oven may leave it under the limit, and "light" if it must. The line below the loaves is the tray's advice.

| Advice | What it means |
|-|-|
| Aim for 470 g raw | Four loaves of about this weight pass, however they bake. |
| Make up 30 g | The tray is behind, so cut the next loaf this much over the aim. |
| 30 g in hand | The tray is ahead, so the next loaf may be this much under the aim. |
| Cut at least 380 g | The tray is so far ahead that the next loaf only has to meet its own limit. |
| Cut 470 to 510 g | A loaf in this range suits both the inspector and your order. |
| Safe | The full tray will pass. |
| At the oven's mercy | The full tray may pass or fail. |
| A loaf is too light, or The total is too light | The tray will fail with these loaves. |

The advice is rounded to the nearest 10 g, with a 5 going up, and never asks you to make up less than 10 g. Which advice you get, and its color, go by the exact grams, and every other weight is shown to the gram. Rounding has two exceptions, which keep the advice safe to follow:

- A figure goes to the ten on its other side if a loaf cut to the nearest could bake too light, or leave the total short as the fourth. So does either end of a range if that loaf could be too big for the order, or leave no range for the next. That makes 466 to 488 g "Cut 470 to 480 g".
- A range so narrow that no ten will do stays exact, as in "Cut 486 to 488 g".

### Orders
An order sets a maximum for every baked loaf on its tray. Cobs, bloomers and farmhouses are sold as 400, 600 and 800 g. A maximum of 120% of that weight pays 30p, 115% pays 60p, and 110% pays £1.20. You meet the order if the tray passes the inspector with no loaf over the maximum. Missing one that you took costs 50p, on top of any fine.

A loaf is marked "plump" if it may bake over the maximum, and "heavy" if it must. The border calls the order "open" while an unfilled tray is on course, "sure" once a full tray can't miss it, "at risk" if it's in doubt, and "lost" if these loaves can't meet it.

A tray that's too far behind to have a range says what to make up instead, to keep its total safe. Unless the order is already lost, it warns you if that loaf would be plump or heavy, as in "Make up 50 g (heavy)". The warning counts from the exact aim or the rounded one, whichever is heavier: 470 g for a cob, 700 g for a bloomer and 931 g for a farmhouse.

### The thirteenth loaf
Once the dozen is cut, you may replace one loaf with a thirteenth. It usually replaces the lightest on the tray that you choose, and has to be heavier than that loaf. An order changes this in two ways:

- On a "Safe" tray with a plump or heavy loaf, it replaces the heaviest, and is taken only if that makes the order sure.
- A tray whose order is already sure refuses a thirteenth that would be plump or heavy there.

A piece that's refused stays on the board, and may go to another tray.

## What's proved, and what's only tested
`stet prove` checks the proofs, which hold for every seed and every way of playing. `stet test --scripts` runs the tests, which try examples and generated cases. In short, most rules about weights are proved, while the screen, the keys, the timing and the profit are only tested.

The proofs have three gaps in common:

- It's only tested that a beat of the belt, a pause or the trip to the oven leaves your raw loaves, and the piece on the board, as they were.
- The advice is safe to follow, but it isn't always possible to follow. A piece grows by about 20 g at each beat, so it can jump over a narrow range such as "Cut 470 to 480 g".
- They don't rule out a crash. The program checks as it runs that no tray has more than four loaves, along with any index, range or sum that the compiler couldn't prove safe.

### The dough and your moves
These are proved:

- Every batch has at least 12 kg, and your pieces and scraps always add up to exactly the dough that left the mixer.
- A running belt moves by one slice of dough at each beat until the rope ends. Nothing rolls or is cut during a pause.
- While the belt runs, any move that's allowed is made, and the whole piece goes where you sent it. A tray with room takes any piece.
- A full tray takes only a thirteenth, by the rules above, and there's at most one a day. The game finds an order to save exactly when a safe tray with a plump or heavy loaf would take a thirteenth of some weight.
- A refused move leaves the dough where it was. Its reason is true, and goes away once it's no longer so.

It's only tested that the beats come on time, that the belt starts and stops and each stage ends when it should, and that every bubble shows as a blister. So is the rope's shape. Simulated bakers play whole weeks to test that every batch can be cut to pass at a profit.

### The oven and the advice
These are proved:

- The oven takes 10 to 14% off a loaf, to the gram. A tray that's judged safe passes, and one that's judged too light fails. A loaf is risky, or a tray at the oven's mercy, only if the oven could decide it.
- A loaf that's cut as advised, or heavier, is never too light. If none of the first three is risky or light, such a fourth makes the tray pass. You may count from the exact aim or the rounded one, such as 466 or 470 g for a cob.
- The advice is never green on a tray with a risky or light loaf.
- Rounding never changes which advice you get, moves a figure by more than 9 g, or asks you to make up less than 10 g. Every figure is a round ten, unless it's in a range with no ten between its exact ends.

It's only tested that the advice asks for no more dough than it should, that it gives the nearest ten whenever that's safe, and that the oven's losses are spread evenly.

### Taking and meeting orders
These are proved:

- Each day starts with no orders. In the morning, choosing a tray takes or drops its offer and changes nothing else. After that your orders are fixed, and they're the ones that are settled.
- A heavy loaf always bakes over the maximum, a plump one may, and no other does.
- A sure order stays sure for the rest of its day, and is met. A lost one is never met with those loaves. A full tray's order is at risk only if the oven could decide it.
- Every order starts open, with a range. While you keep within the ranges, it stays open and gives you another, and the fourth loaf makes it sure.
- While its order isn't lost, an unfilled tray gives a range or says what to make up. A loaf that's cut just as advised is plump or heavy only if the game finds a warning for it.
- You're paid for exactly the orders that you took and met, and charged 50p for each that you took and missed. Every loaf over the maximum is found, and no other.

It's only tested how the orders are dealt, that a range is as wide as it should be, and when an unfilled tray's order stops being open, or is lost and not just at risk.

### The inspection and the account
These are proved:

- Each day is baked once, and asking to bake again never takes you past the inspection.
- The inspector weighs the loaves that went into the oven, against that day's limits. A tray passes exactly when it has four loaves, and each of them and their total meet the limits.
- The inspector finds every loaf that's too light, blames no other, and gets the shortfall right.
- A tray is fined exactly when it fails, by the amount above. That's more than its missing dough would have cost, and more than you saved against four loaves of the exact aim.
- Each of the account's five weights is right, none is negative, and they add up to the dough that left the mixer. A passing tray gives away exactly its weight over the posted total.

The sales, the sum of the fines, the profit, the till and the rank are only tested, and so is adding the orders to the profit. A day's money is compared with a plain model.

### The screen, the keys and the numbers
These are only tested:

- Nothing that's drawn is proved. Tests read back the posted limits, the advice with its color and warning, the marks, the orders, the prompts and refusals, the tally of dough, the weights behind a failure, the account and the week's book. They also check that the rope's picture matches its bulk, and lines up with the knife and the chalk marks.
- Tests press the keys to see what each does. They check that only Space leaves the inspection, that Ctrl-Z pauses, and that only Q and then Y, or Ctrl-C, ends a week early in a terminal of any size.
- Tests check the numbers for each day, bread and order: the limits, prices, maximums, payments, belt speed, lumps and bubbles.
