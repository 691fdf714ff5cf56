# An Honest Dozen

A terminal game. Chop a lumpy, moving rope of dough into a dozen loaves by eye, making up for each short one before the inspector weighs the trays. Short weight is fined, and generous cuts give away the profit. A week has five days of under a minute, each harder than the last.

    ▗▄▄▄▄▄▄▖                    ▜██▛
    ▐ MIXER█                     ▐▌
    ▐ ╭──╮ █                          ▁▁▁▁▁▁
    ▐ │ ▀│ █▆▅▄▃▂▁   ▁▃▅▆▆▆▆▆▆▆▆▆▇▇█████████
    ▐ ╰──╯ █████████████████████████████████
    ▐▄▄▄▄▄▄█████████████████████████████████
     █    █ ▀▔▀▀▀▀▀▔▀▀▀▀▀▔▀▀▀▀▀▔▀▜▛▀▀▔▀▀▀▀▀▔▀▀▀▀▀▔▀▀▀▀▀▔▀▀▀▀▀▔▀▀▀
                                             ↑1    ↑2    ↑3

## Playing
It needs a UTF-8 terminal of at least 80 by 24.

    stet build
    tmp/main            # a new week
    tmp/main --seed 7   # the same dough every time

| Key | What it does |
|-|-|
| Space | Starts the belt, and then drops the knife. At the inspection, goes on to the account |
| 1 2 3, or ← ↓ → | Flicks the piece to a tray, where you learn its weight. Until the day's belt first starts, takes or drops that tray's order |
| X | Throws the piece in the bin |
| Enter | Bakes the dozen, or goes on to the next screen. It does nothing at the inspection |
| P or Esc | Pauses |
| Q | Quits. During a week it pauses and asks first: Y quits, and any other key stays |
| N, R | After the week, starts a new one or repeats it |

The chalk marks are about right for an even rope, so cut sooner where it swells and later where it thins. A bubble shows as a blister near the mixer, and then hides until the piece is cut. After the twelfth loaf you may cut a thirteenth, which replaces the lightest on one tray.

### Orders
Each morning offers an order for each tray, on its bottom border. An order sets a maximum for every baked loaf: 120% of the selling weight pays 30p, 115% pays 60p, and 110% pays £1.20. It's met if the tray passes the inspector with no loaf over the maximum. Missing one that you took costs 50p, on top of any fine.

An ordered tray advises a range to cut within, and its border says whether the order is open, sure, at risk or lost. A loaf is marked "plump" if it may bake over the maximum, and "heavy" if it must.

A tray that's too far behind to have a range says what to make up instead, to keep its total safe. Unless the order is already lost, it warns you if that loaf would be plump or heavy, as in "Make up 50 g (heavy)". That loaf is counted as the figure plus 470 g for a cob, 700 g for a bloomer or 931 g for a farmhouse.

On a "Safe" tray with a plump or heavy loaf, the thirteenth replaces the heaviest, provided that makes the order sure. A tray whose order is already sure refuses a thirteenth that would be plump or heavy there. The piece stays on the board, and may go to another tray.

### How the advice is rounded
Each figure in a tray's advice is rounded to the nearest 10 g, with a 5 going up. A tray with anything to make up asks for at least 10 g. The advice has to stay safe to follow, so there are two exceptions:

- A figure goes to the ten on its other side if a loaf cut to the nearest could bake too light, or leave the total short as the fourth. So does either end of an order's range if that loaf would be plump, or leave no range for the next. That makes 466 to 488 g "Cut 470 to 480 g".
- A range so narrow that no ten will do stays exact, as in "Cut 486 to 488 g".

No figure moves by more than 9 g. Which advice a tray gives, and its color, go by the exact grams, and every other weight is shown to the gram.

## What's proved
The proofs are about the game's figures, and stop where those are drawn. Several of the rules below share two gaps:

- It's only tested that a beat of the belt, a pause or the trip to the oven leaves your raw loaves, and the piece on the board, as they were.
- The advice is proved safe to follow, but it isn't always possible to follow. A piece grows by about 20 g at each beat, so it can jump over a narrow range such as "Cut 470 to 480 g".

These rules are proved:

- **The dough.** Every batch has at least 12 kg. After any moves, the dough on the trays, in the bin and on the bench is exactly the dough that left the mixer.
- **The belt.** While it runs, each beat moves it by one slice until the rope ends, whatever is on the board or was refused.
- **The moves.** While the belt runs, any move that's allowed is made. A chop takes all the dough past the knife, a flick puts the whole piece on the chosen tray, and binning adds just that piece to the bin. A tray with room takes any piece. Nothing rolls or is cut during a pause.
- **The thirteenth** is the only piece that a full tray takes, and there's at most one a day. On a safe tray with a plump or heavy loaf, it replaces the heaviest, and only if that makes the order sure. On any other tray it replaces the lightest, and only if it's heavier. A tray whose order is sure refuses a plump or heavy one. The game finds an order to save exactly when a safe tray with a plump or heavy loaf would take a thirteenth of some weight.
- **A sure order** stays sure for the rest of its day, whatever moves you make.
- **A refused move** leaves the dough where it was, and its reason is true of the move and the tray that you chose. A reason such as "no dough to cut" or "the board is taken" goes away once it's no longer true.
- **The oven** takes 10 to 14% off a loaf, to the gram. A tray that's judged safe beforehand passes however it bakes, and one that's judged short fails. A loaf or a tray is judged risky only if the oven's loss could decide it.
- **Rounding the advice** never changes which advice is given, or moves a figure by more than 9 g. Every figure is a round ten, unless it's in a range with no ten between its exact ends. You're never asked to make up less than 10 g.
- **Following the advice.** A loaf that's cut as advised, or heavier, is never too light. If the first three loaves are each safe, such a fourth makes the tray pass. You may count "Make up" and "in hand" from the exact weight to aim for or the rounded one: 466 or 470 g for a cob. The advice is never green on a tray with a loaf that could bake too light.
- **The inspection.** Each day is baked once, and asking to bake again never takes you past the inspection. The inspector weighs the loaves that went into the oven, against that day's limits. A tray passes exactly when it has four loaves, and each of them and their total meet its limits. The inspector finds every loaf that's too light, blames none that isn't, and gets the shortfall right.
- **The fines.** A tray is fined exactly when it fails: £1, and 1p for each 5 g or part that its total is short. That's more than the dough missing from its total would have cost, and more than you saved by cutting less than four loaves of the exact weight to aim for.
- **Taking orders.** Each day starts with none. In the morning, choosing a tray takes or drops the order that was offered for it, and changes nothing else. After that the day's orders are fixed, and they're the ones that are settled.
- **Cutting to an order.** An order that's judged sure is met however the loaves bake, and one that's judged lost is never met with those loaves. A full tray's is judged at risk only if the oven could decide it. A heavy loaf always bakes over the maximum, a plump one may, and no other does. Every order starts open, with a range to cut within. While you keep within the ranges, it stays open and gives you another, and the fourth loaf makes it sure.
- **Advice on an order that isn't lost.** An unfilled tray gives a range or says what to make up. No loaf in the range is plump or heavy. Nor is the loaf that makes up the figure, counted from either aim, unless the game finds a warning for it, which is then the heavier loaf's mark. Printing that warning is only tested.
- **Settling orders.** The account's payments are for exactly the orders that were taken and met, and its charges are 50p for each that was taken and missed. Every loaf over the maximum is found, and no other. Adding these sums to the profit is only tested.
- **The closing account.** Each of its five weights is the right one, none is negative, and they add up to the dough that left the mixer. What a passing tray gives away is exactly its weight over the posted total.

## What's only tested
- All that's drawn. That includes posting the limits that the inspector uses, printing the advice in its color, the "at risk" heading, the offers, an order's marks, border and lines at the inspection, the words for a refusal, the thirteenth's prompt, the tally and the weights behind a failure, the week's book, and a rope whose picture matches its bulk and lines up with the knife and the chalk marks.
- The keys: which move or step each one asks for, that only Space leaves the inspection, that Ctrl-Z pauses, and that no keys end a week but Q and then Y, or Ctrl-C, in a terminal of any size.
- That the beats come on time, and when the belt starts or stops or a stage ends.
- The numbers for each day and kind of bread: limits, prices, belt speed, lumps and bubbles.
- The orders' maximums and payments, how they're dealt, that a range is as wide as it should be, and when an unfilled tray's order stops being open, or is lost and not just at risk.
- The sales, the sum of the fines, the profit, the till and the rank. A day's money is compared with a plain model.
- That the advice asks for no more dough than it should, that it gives the nearest ten whenever that's safe to follow, and that the oven's losses are spread evenly.
- The rope's shape, that every bubble shows as a blister, and that every batch can be cut to pass at a profit. Simulated bakers play whole weeks on generated seeds.

## What's checked at run time
Indexes, ranges and arithmetic that the compiler couldn't prove safe, that a tray given to the oven or the advice has at most four loaves, and that a tray with a range has an order. The proofs cover calls that return, so they don't rule out a panic.
