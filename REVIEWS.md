# Reviews

## 2027-01-08, at 69df1e6
No bug was found.

### What was tried
- 24 whole weeks in the built program, on seeds 0 to 22 and 4294967295, with careful and wild cuts, orders, thirteenths and repeated Enter and Space. The tally, the verdicts, the weights blamed, how full trays' orders stood, the accounts and the book's days agreed with a separate model.
- The advice for 352,800 trays of one to three loaves, over every day, bread and order. All of it agreed with a model of the rules in README.md and NOTES.md.
- Every control key, broken escape sequences, pasted and non-ASCII text, 2,000 keys at once, terminals from 0 by 0 to 1,000 by 500, stopping and continuing the process, bad seeds, no terminal, and letting all the dough run out with three orders taken.

### For the owner to decide
Each of these follows the rules as they're written, but could cost or mislead a player. Weights are raw.
1. **The tightest range often can't be hit.** Cobs with a maximum of 440 g say "Cut 470 to 480 g", but a piece grows by about 20 g at each beat. With `--seed 1`, Monday's first cob can be 468 g or a plump 490 g, and nothing between. Over 200 seeds, no cut landed in that range from 44% of starting places, against 3% for the exact 466 to 488 g. The order is as easy as it was, but looks harder. Should this range stay exact?
2. **"Make up" can lose an order.** It's shown when the range is empty, and is rounded with no regard to the maximum. Friday's cobs of 466, 466 and 421 g, with a maximum of 440 g, say "Make up 50 g". That's a heavy loaf, which loses the order, while the exact 45 g leaves it a chance. With 440 g for the third cob, "Make up 30 g" gives a plump loaf, though one of 488 g would make the order sure. Should this advice allow for the order?
3. **A thirteenth can spoil a sure order, with no warning.** With `--seed 7`, Monday's cobs of 473, 472, 466 and 474 g were safe, and their order sure. A piece of 787 g was accepted there and lost the order, so one wrong key cost £1.10 and the dough. Should that flick be refused?
4. **A loaf that's cut just as advised can be called short.** The farmhouses say "Aim for 930 g raw", and a loaf of 930 g then gets "Make up 10 g", since the exact aim is 931 g.
5. **The tally can be used as scales.** "Mixed" rises by each slice's weight. A script that read it, and never looked at the rope, made £24.76 and the top rank. That's hard to do by hand.

### What's called proved
No claim says that baking, pausing or a beat leaves the loaves and the board alone. Each of these edits, made in a copy, passed `stet prove src/game.stet`, and was caught only by tests:
- `Game.bake` starts a fresh bench just before it closes the account, so the inspector gets empty trays.
- `Game.pause` bins the piece on the board.
- `Game.tick` bins it, unless a refusal is showing.

So "The inspector weighs the loaves that were on that day's trays" said more than is proved. Nor does any claim say that the knife can cut a weight that's advised, as the first case above shows.

## 2027-01-08, at 78a60a3
No bug was found. This review looked where the one above didn't.

### What was tried
- The rope's picture and its blisters against the dough itself, at 4,496 beats of the built program. A week played again by R, with the same cuts, gave the same trays, inspections, accounts and book. N gave the next seed's dough.
- The batches for seeds 0 to 399. All 2,000 were different, weighed at least 12 kg and had their day's bubbles, with none on the belt at the start. The six deals of orders came about equally often.
- The belt's speed by the clock, with Space held, a flood of keys, constant resizing, a pause, and a terminal that took no output for 5 s.
- Ctrl-Z, `bg`, a resize and `fg` in a real shell, with an order taken and a piece on the board. Also signals, closing the terminal, redirected input and output, NO_COLOR, other kinds of terminal, and arrow keys that arrive in two parts.
- An order that can't be saved, and refused thirteenths, followed through to the inspection or the account.

### For the owner to decide
Each of these follows the rules as they're written, but could cost or mislead a player. Weights are raw. The first three are one Monday of `--seed 1`, with the cobs' order of 440 g taken.
1. **An order that can't be met is called "at risk".** Cobs of 380, 384 and 375 g show "Max 440 g: at risk". With no loaf over the maximum, they can bake to at most 1,466 g of the 1,600 g needed, or 1,568 g with a thirteenth. Should it say "lost"?
2. **The prompt offers to save an order that no piece can save.** Add a fourth cob of 748 g, finish the dozen and press Space. It says "The thirteenth replaces the lightest, or heaviest to save an order", but any piece that fits would leave the total short, so it's refused. Each try that's binned costs about 47p. Should the prompt offer that only when some weight would do?
3. **"X bins it" is the dear way out of a refused thirteenth.** A piece of 885 g for the farmhouses got "That's no heavier than the tray's lightest. X bins it. Enter bakes." X and then Enter made £2.11 that day, and Enter alone made £3.00. No screen says beforehand that a piece left on the board is free. Should one?
4. **One Q ends the week when the terminal is too small.** Narrow it to 79 columns during a day, and Q quits without asking. It's the only key that the message names, and nothing says that the week is paused and will come back. Should it ask there too?
5. **Pausing can step the belt.** Each Space starts a fresh beat. On Monday, Space and then P after 150 ms moved exactly one slice, 23 times out of 23, and two quick Spaces then cut right there. With P after 70 ms, the rope was uncovered and never moved. So a patient player needs little timing, in spite of the cloth.
