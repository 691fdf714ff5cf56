# Reviews

## 2027-01-08, at 69df1e6
No bug was found.

### What was tried
- 24 whole weeks in the built program, on seeds 0 to 22 and 4294967295, with careful and wild cuts, orders, thirteenths and repeated Enter and Space. The tally, the verdicts, the weights blamed, how full trays' orders stood, the accounts and the book's days agreed with a separate model.
- The advice for 352,800 trays of one to three loaves, over every day, bread and order. All of it agreed with a model of the rules in README.md and NOTES.md.
- Every control key, broken escape sequences, pasted and non-ASCII text, 2,000 keys at once, terminals from 0 by 0 to 1,000 by 500, stopping and continuing the process, bad seeds, no terminal, and letting all the dough run out with three orders taken.

### For the owner to decide
Each of these follows the rules as they're written, but could cost or mislead a player. Weights are raw.
1. **The tightest range often can't be hit.** Cobs with a maximum of 440 g say "Cut 470 to 480 g", but a piece grows by about 20 g at each beat. With `--seed 1`, Monday's first cob can be 468 g or a plump 490 g, and nothing between. Over 200 seeds, no cut landed in that range from 44% of starting places, against 3% for the exact 466 to 488 g. The order is as easy as it was, but looks harder. Should this range stay exact?
2. **"Make up" can lose an order.** It's shown when the range is empty, and is rounded with no regard to the maximum. Friday's cobs of 466, 466 and 421 g, with a maximum of 440 g, say "Make up 50 g". That's a heavy loaf, which loses the order, while the exact 45 g leaves it a chance. With 440 g for the third cob, "Make up 30 g" gives a plump loaf, though one of 488 g would make the order sure. Should this advice allow for the order?
3. **A thirteenth can spoil a sure order, with no warning.** With `--seed 7`, Monday's cobs of 473, 472, 466 and 474 g were safe, and their order sure. A piece of 787 g was accepted there and lost the order, so one wrong key cost £1.10 and the dough. Should that flick be refused?
4. **A loaf that's cut just as advised can be called short.** The farmhouses say "Aim for 930 g raw", and a loaf of 930 g then gets "Make up 10 g", since the exact aim is 931 g.
5. **The tally can be used as scales.** "Mixed" rises by each slice's weight. A script that read it, and never looked at the rope, made £24.76 and the top rank. That's hard to do by hand.

### What's called proved
No claim says that baking, pausing or a beat leaves the loaves and the board alone. Each of these edits, made in a copy, passed `stet prove src/game.stet`, and was caught only by tests:
- `Game.bake` starts a fresh bench just before it closes the account, so the inspector gets empty trays.
- `Game.pause` bins the piece on the board.
- `Game.tick` bins it, unless a refusal is showing.

So "The inspector weighs the loaves that were on that day's trays" said more than is proved. Nor does any claim say that the knife can cut a weight that's advised, as the first case above shows.
