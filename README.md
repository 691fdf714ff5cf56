# An Honest Dozen

A terminal game. Chop a lumpy, moving rope of dough into a dozen loaves by eye, making up for each short one before the inspector weighs the trays. Short weight is fined, and generous cuts give away the profit. A week has five days of under a minute, each harder than the last.

    ▗▄▄▄▄▄▄▖                    ▜██▛
    ▐ MIXER█                     ▐▌
    ▐ ╭──╮ █                          ▁▁▁▁▁▁
    ▐ │ ▀│ █▆▅▄▃▂▁   ▁▃▅▆▆▆▆▆▆▆▆▆▇▇█████████
    ▐ ╰──╯ █████████████████████████████████
    ▐▄▄▄▄▄▄█████████████████████████████████
     █    █ ▀▔▀▀▀▀▀▔▀▀▀▀▀▔▀▀▀▀▀▔▀▜▛▀▀▔▀▀▀▀▀▔▀▀▀▀▀▔▀▀▀▀▀▔▀▀▀▀▀▔▀▀▀
                                             ↑1    ↑2    ↑3

## Playing
It needs a UTF-8 terminal of at least 80 by 24.

    stet build
    tmp/main            # a new week
    tmp/main --seed 7   # the same dough every time

| Key | What it does |
|-|-|
| Space | Starts the belt, and then drops the knife |
| 1 2 3, or ← ↓ → | Flicks the piece to a tray, where you learn its weight |
| X | Throws the piece in the bin |
| Enter | Bakes the dozen, or goes on to the next screen |
| P or Esc | Pauses |
| Q | Quits. While the belt runs, it pauses first |
| N, R | After the week, starts a new one or repeats it |

The chalk marks are right for an even rope, so cut sooner where it swells and later where it thins. A bubble shows as a blister near the mixer, and then hides until the piece is cut. After the twelfth loaf you may cut a thirteenth, which replaces the lightest on one tray.

## What's proved
- After any moves, the dough on the trays, in the bin and on the bench is exactly the dough that left the mixer. The closing account's five weights add up to it too.
- A tray passes exactly when it has four loaves, and each of them and their total meet its limits. The inspector finds every loaf that's too light, blames none that isn't, and gets the shortfall right.
- The oven takes 10 to 14% off a loaf, to the gram. A tray that's judged safe beforehand passes however it bakes, and one that's judged short fails.
- A tray is fined exactly when it fails, and the fine is more than the dough missing from its total would have cost.
- What a passing tray gives away is exactly its weight over the posted total.
- A thirteenth loaf never replaces a heavier one.

## What's only tested
- Which moves are allowed and where they send the dough, the keys, the stages of a week, the profit, and all that's drawn. That includes printing the weights behind a failure, the advice on a tray, and a rope whose picture matches its bulk.
- The rope's shape, and that every batch has enough dough to pass at a profit. Simulated bakers play whole weeks on generated seeds.

Indexes and arithmetic that the compiler couldn't prove safe are checked at run time.
