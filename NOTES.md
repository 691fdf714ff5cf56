# Notes

## Rules that must always hold
1. No dough appears or vanishes: my pieces and scraps add up to exactly what left the mixer.
2. My tray passes if it has its four loaves, and its lightest baked loaf and its total both meet the posted limits. Otherwise it fails.
3. When a tray fails, I'm shown the weights responsible, and no loaf is blamed that was heavy enough.
4. The oven takes no more than it says, so a tray that I'm told is safe is never fined.
5. I'm fined only for a tray that failed, and the fine is more than the dough that I saved.
6. The closing account has every gram in it, including those that I gave away.
7. Every batch has enough dough to pass all three trays at a profit.
8. A loaf that I cut as a tray advises is never too light, and if it's the fourth, neither is the total.
9. In a terminal of any size, a week that's under way ends early by key only after Q and then Y, or by Ctrl-C.
10. However long I hold Enter, it never takes me past an inspection.
11. No tray with a risky or light loaf shows its advice in green.
12. I'm paid for exactly the orders that I took and met, and charged for exactly those that I took and missed.
13. An order that's called sure is always met, and one that's called lost is never met with those loaves.
14. If I cut all four loaves within the advised ranges, the order is sure.
15. No figure in the advice is more than 9 g from the exact one.
16. Once my order is sure, no move can make it anything else.
17. While my order isn't lost, a loaf that I cut exactly as advised is plump or heavy only if the advice warned me.

## Other rules

### The dough and the knife
- A batch is about 12 kg. Unfilled trays can be baked only once it has run out.
- The dough that starts the day on the belt has no bubbles, so each one is seen leaving the mixer.
- An even rope reaches the cob's chalk mark at 460 g, against an aim of 466 g. One column further would cost more in dough than it saves in fines.
- The knife doesn't fall while a piece is on the board. Dough that reaches the belt's end falls into the bin.
- The reason for a refused move stays up until the next move, or until it's no longer true.

### The inspection and the account
- Cobs, bloomers and farmhouses sell for 70p, £1 and £1.30. A tray's posted total is always four times the selling weight.
- The lightest loaf may be 80% of its selling weight on Monday, then 82, 85 and 88%, and 90% on Friday. A weight exactly at a limit, or at an order's maximum, meets it.
- A failed tray's loaves are still sold. A tray with too few loaves is fined under "short weight", even if both its weights meet the limits.
- Dough given away is counted after baking, and one tray can't make up for another. A giant loaf sells as one loaf, so its tray can be fined for a short total and also give dough away.
- Dough costs 1p for 10 g, rounded on each line of the account. Binned scraps cost the same. Uncut rope that has left the mixer is "on the bench", and becomes free scraps when the trays go into the oven.
- The week's rank goes by its profit, with steps at £0, £8, £12, £19 and £24. A loss doesn't end the week early.

### The advice
- The weight to aim for, and what there is to make up, assume the oven's greatest loss.
- A risky loaf stays so, whatever is made up after it. An unfilled tray with a risky loaf and no light one is headed like "1 Cobs: at risk", and its usual advice is amber.
- Before it's rounded, a range starts at what the tray lacks of four times the aim, shared among the loaves to come and rounded up, but at least at the lightest safe weight. It ends at the heaviest loaf that's neither plump nor heavy.
- A range's end may be rounded to below the exact range, and both ends may come to the same ten. It's rounded in the same way once its order is at risk, since a second plump loaf would stop a thirteenth from saving the order.
- A range is plain while its order is open, and amber while it's at risk. A tray whose order is lost gives no range.

### Orders and the thirteenth
- Each day offers each of the three orders once, dealt by the seed and the day, so two days may have the same deal. Untaken offers vanish when the belt first starts.
- A full tray's order is "lost" whenever no oven could meet it. An unfilled tray's is "lost" with a light or heavy loaf, "at risk" with a risky or plump one or an empty range, and otherwise "open", even once the dough has run out.
- A loaf can't be taken off a tray, except by the thirteenth, which sends it to the bin.
- When a tray refuses a thirteenth for its weight, the reason is followed by just "Enter bakes and saves it. X wastes it."
- While the thirteenth is rolling out, the prompt mentions saving an order only if a piece of some weight would save one, whether or not the rope that's left could give that weight.

### The screen and the keys
- A player may study a rope that's standing still, but a pause hides it.
- A terminal that's too small pauses the game and says "Your week is waiting" during a week. No key plays the game there.
- At any size, Q quits at once at the title and at the week's book. Its question during a week stays up through any resize, and takes the place of a small terminal's message. The key that puts it away does nothing else in the game, so the belt stays paused, but Ctrl-C still quits, Ctrl-Z suspends and Ctrl-L redraws.
- A loaf's picture stops growing at 800 g, which leaves a space before a four-digit weight.
- An offer's payment is written like all money, so 30p is "£0.30".
- At the inspection, loaves over the maximum and the order's result come after the tray's usual lines, and aren't a reason for its fine. The tray's bottom border is bare there.
- Nothing is saved. A new week uses the next seed.
