# An Honest Dozen

A terminal game. Chop a lumpy, moving rope of dough into a dozen loaves by eye, making up for each short one before the inspector weighs the trays. Short weight is fined, and generous cuts give away the profit. A week has five days of under a minute, each harder than the last.

    ▗▄▄▄▄▄▄▖                    ▜██▛
    ▐ MIXER█                     ▐▌
    ▐ ╭──╮ █                          ▁▁▁▁▁▁
    ▐ │ ▀│ █▆▅▄▃▂▁   ▁▃▅▆▆▆▆▆▆▆▆▆▇▇█████████
    ▐ ╰──╯ █████████████████████████████████
    ▐▄▄▄▄▄▄█████████████████████████████████
     █    █ ▀▔▀▀▀▀▀▔▀▀▀▀▀▔▀▀▀▀▀▔▀▜▛▀▀▔▀▀▀▀▀▔▀▀▀▀▀▔▀▀▀▀▀▔▀▀▀▀▀▔▀▀▀
                                             ↑1    ↑2    ↑3

## Playing
It needs a UTF-8 terminal of at least 80 by 24.

    stet build
    tmp/main            # a new week
    tmp/main --seed 7   # the same dough every time

| Key | What it does |
|-|-|
| Space | Starts the belt, and then drops the knife. At the inspection, goes on to the account |
| 1 2 3, or ← ↓ → | Flicks the piece to a tray, where you learn its weight |
| X | Throws the piece in the bin |
| Enter | Bakes the dozen, or goes on to the next screen. It does nothing at the inspection |
| P or Esc | Pauses |
| Q | Quits. During a week it pauses and asks first: Y quits, and any other key stays |
| N, R | After the week, starts a new one or repeats it |

The chalk marks are about right for an even rope, so cut sooner where it swells and later where it thins. A bubble shows as a blister near the mixer, and then hides until the piece is cut. After the twelfth loaf you may cut a thirteenth, which replaces the lightest on one tray.

## What's proved
The proofs are about the game's figures, and stop where those are drawn.

- **The dough.** Every batch has at least 12 kg. After any moves, the dough on the trays, in the bin and on the bench is exactly the dough that left the mixer.
- **The belt.** While it runs, each beat moves it by one slice until the rope ends, whatever is on the board or was refused.
- **The moves.** While the belt runs, any move that's allowed is made. A chop takes all the dough past the knife, a flick puts the whole piece on the chosen tray, and binning adds just that piece to the bin. A tray with room takes any piece. A full one takes only a thirteenth, once, in place of its lightest loaf, and only if it's heavier. A move that's refused leaves the dough where it was, and nothing rolls or is cut during a pause. A refusal's reason is true of the move and the tray that were chosen. If it was that there's no dough to cut, or that the board is empty or taken, it's kept only while that's so.
- **The oven** takes 10 to 14% off a loaf, to the gram. A tray that's judged safe beforehand passes however it bakes, and one that's judged short fails. A loaf or a tray is judged risky only if the oven's loss could decide it.
- **The advice.** A loaf that's cut as advised, or heavier, is never too light. After three loaves that are each safe, such a fourth makes the tray pass. Green is never chosen for the advice of a tray with a loaf that the oven could leave too light.
- **The inspection.** Each day is baked once, and the step that bakes it never goes past the inspection, however often it's repeated. The inspector weighs the loaves that were on that day's trays, against that day's limits. A tray passes exactly when it has four loaves, and each of them and their total meet its limits. The inspector finds every loaf that's too light, blames none that isn't, and gets the shortfall right.
- **The fines.** A tray is fined exactly when it fails: £1, and 1p for each 5 g or part that its total is short. That's more than the dough missing from its total would have cost, and more than was saved by not cutting four loaves of the weight to aim for.
- **The closing account.** Each of its five weights is the right one, none is negative, and they add up to the dough that left the mixer. What a passing tray gives away is exactly its weight over the posted total.

## What's only tested
- All that's drawn. That includes posting the limits that the inspector uses, printing the advice in its color, the "at risk" heading, the words for a refusal, the tally and the weights behind a failure, the week's book, and a rope whose picture matches its bulk and lines up with the knife and the chalk marks.
- The keys: which move or step each one asks for, that only Space leaves the inspection, that Ctrl-Z pauses, and that no keys end a week but Q and then Y, or Ctrl-C, while the game fits the terminal.
- That the beats come on time, and when the belt starts or stops or a stage ends.
- The numbers for each day and kind of bread: limits, prices, belt speed, lumps and bubbles.
- The sales, the sum of the fines, the profit, the till and the rank. A day's money is compared with a plain model.
- That the advice asks for no more dough than it should, and that the oven's losses are spread evenly.
- The rope's shape, that every bubble shows as a blister, and that every batch can be cut to pass at a profit. Simulated bakers play whole weeks on generated seeds.

## What's checked at run time
Indexes, ranges and arithmetic that the compiler couldn't prove safe, and that a tray given to the oven or the advice has at most four loaves. The proofs cover calls that return, so they don't rule out a panic.
