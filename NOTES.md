# Notes

## Open questions
- **Is the dozen on each tray, or on all three?** It's taken to be on all three, with four loaves on each, so that a day lasts under a minute.
- **Can a tray with too few loaves pass?** SPEC.md names only two limits, and one giant loaf would meet both. So the count of four is posted too, and a tray without it fails.
- **What is the uncut rope?** It has left the mixer, but isn't yet a piece or a scrap. During the day it's counted as "on the bench". When the trays go into the oven, it becomes scraps.

## Rules that must always hold
1. No dough appears or vanishes: my pieces and scraps add up to exactly what left the mixer.
2. My tray passes if it has its four loaves, and its lightest baked loaf and its total both meet the posted limits. Otherwise it fails.
3. When a tray fails, I'm shown the weights responsible, and no loaf is blamed that was heavy enough.
4. The oven takes no more than it says, so a tray that I'm told is safe is never fined.
5. I'm fined only for a tray that failed, and the fine is more than the dough that I saved.
6. The closing account has every gram in it, including those that I gave away.
7. Every batch has enough dough to pass all three trays at a profit.
