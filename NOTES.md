# Notes

## Open questions
There are none.

## Rules that must always hold
1. No dough appears or vanishes: my pieces and scraps add up to exactly what left the mixer.
2. My tray passes if it has its four loaves, and its lightest baked loaf and its total both meet the posted limits. Otherwise it fails.
3. When a tray fails, I'm shown the weights responsible, and no loaf is blamed that was heavy enough.
4. The oven takes no more than it says, so a tray that I'm told is safe is never fined.
5. I'm fined only for a tray that failed, and the fine is more than the dough that I saved.
6. The closing account has every gram in it, including those that I gave away.
7. Every batch has enough dough to pass all three trays at a profit.
8. A loaf that I cut as a tray advises is never too light, and if it's the fourth, neither is the total.
9. In a terminal of any size, a week that's under way ends early by key only after Q and then Y, or by Ctrl-C.
10. However long I hold Enter, it never takes me past an inspection.
11. No tray with a risky or light loaf shows its advice in green.
12. I'm paid for exactly the orders that I took and met, and charged for exactly those that I took and missed.
13. An order that's called sure is always met, and one that's called lost is never met with those loaves.
14. If I cut all four loaves within the advised ranges, the order is sure.
15. No figure in the advice is more than 9 g from the exact one.
16. The same seed and the same cuts give me the same loaves, verdicts and money, however the advice is rounded.
17. Once my order is sure, no move can make it anything else.
18. While my order isn't lost, a loaf that I cut exactly as advised is plump or heavy only if the advice warned me.

## Other rules
- The dozen is spread over three trays, with four loaves on each.
- Cobs, bloomers and farmhouses are sold as 400, 600 and 800 g, for 70p, £1 and £1.30. A tray's posted total is four times that weight.
- The lightest loaf may be 80% of its weight on Monday, then 82, 85 and 88%, and 90% on Friday. A weight exactly at a limit meets it.
- A failed tray is fined £1, and 1p for each 5 g or part of 5 g that its total is short. Its loaves are still sold.
- A tray with too few loaves is fined under "short weight", even if both its weights meet the limits. A giant loaf sells as one loaf, so its tray can be fined for a short total and also give dough away.
- Rope that has left the mixer and isn't cut yet is "on the bench". When the trays go into the oven, it becomes scraps.
- Dough costs 1p for 10 g, rounded on each line of the account. Binned scraps cost the same, and scraps left on the bench are free.
- Dough given away is counted after baking, tray by tray. One tray can't make up for another.
- The weight to aim for, and what there is to make up, assume the oven's greatest loss.
- "Make up" and "in hand" are rounded so that rule 8 holds whether they're counted from the exact weight to aim for or from the rounded one, such as 466 or 470 g.
- If a tray has more in hand than the next loaf can spare, it gives that loaf's lightest safe weight instead. A loaf that's marked risky stays so, whatever is made up after it.
- An unfilled tray with a risky loaf and no light one is headed like "1 Cobs: at risk". Its advice has the usual words and figures, in amber.
- The knife doesn't fall while a piece is on the board, and the belt doesn't wait. Dough that reaches its end falls into the bin.
- The reason for a refused move stays up until the next move, or until it's no longer true.
- When a tray refuses a thirteenth for its weight, the reason is followed by just "Enter bakes and saves it. X wastes it."
- A loaf can't be taken off a tray, except by the thirteenth, which sends it to the bin.
- A batch is about 12 kg. Unfilled trays can be baked only once it has run out.
- The dough that starts the day on the belt has no bubbles, so each one is seen leaving the mixer.
- The chalk marks are only about right. An even rope reaches the cob's at 460 g, against an aim of 466 g, and one column further would cost more in dough than it saves in fines.
- A player may study a rope that's standing still, but a pause hides it. A terminal that becomes too small pauses the game, and so does Ctrl-Z.
- Q quits at once at the title and at the week's book.
- A terminal that's too small says "Your week is waiting" during a week, and no key plays the game there. "Give up the week?" takes that message's place, and stays up through any resize.
- A key that puts away "Give up the week?" does nothing else in the game, so a belt that Q paused stays paused. Ctrl-C still quits there, Ctrl-Z still suspends and Ctrl-L still redraws.
- The week's rank goes by its profit, with steps at £0, £8, £12, £19 and £24. A loss doesn't end the week early.
- Nothing is saved. A new week uses the next seed.
- A loaf's picture stops growing at 800 g, which leaves a space before a four-digit weight.
- Each day offers each of the three orders once, one to a tray, dealt by the seed and the day. Two days may happen to have the same deal.
- Orders are taken or dropped only until the day's belt first starts. Untaken offers then vanish. An offer's payment is written like all money, so 30p is "£0.30".
- On an ordered tray, a raw loaf is "heavy" if every oven leaves it over the maximum, and "plump" if only some do. A loaf exactly at the maximum isn't over it.
- A full tray's order is "sure" if it's met however each loaf bakes, "lost" if it can't be met, and otherwise "at risk".
- An unfilled tray's order is "lost" with a light or heavy loaf, "at risk" with a risky or plump one or an empty range, and otherwise "open", even once the dough has run out.
- An unfilled, ordered tray advises a range, unless that's empty or the order is lost. Before it's rounded to tens, its low end is what the tray lacks of four times the weight to aim for, shared among the loaves to come and rounded up, but at least the lightest safe weight. Its high end is the heaviest loaf that's neither plump nor heavy. It's plain while the order is open, and amber while it's at risk.
- A range's end may be rounded to below the exact range, but only if that loaf is safe and leaves a range for the next, or a safe total if it's the fourth. Both ends may come to the same ten.
- Rules 8 and 14 come before rounding the advice to the nearest ten. A range is rounded in the same way once its order is at risk, since a second plump loaf would stop a thirteenth from saving the order.
- A "Safe" tray with a plump or heavy loaf takes a thirteenth only in place of its heaviest loaf, and only if the order is then sure, so one with two such loaves takes none.
- While the thirteenth is rolling out, the prompt mentions saving an order only if such a tray would take a piece of some weight, whether or not the rope that's left could give that weight.
- At the inspection, loaves over the maximum and the order's result come after the tray's usual lines, and aren't a reason for its fine. The tray's bottom border is bare there.
