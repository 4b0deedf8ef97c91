# Notes

## Open questions about the spec
- **What if the allowance can't even keep time?** The spec wants the time always right and the battery not drained, and such an allowance can't do both. It's refused when the watch is made, with the least that would do: a day of sleep and a full redraw each minute. What the minutes don't use of that goes to the decorations.
- **Which decoration goes first?** The spec doesn't say. Animation is cut before chimes are.
- **Is a second hand timekeeping?** Here it's a decoration, since it would cost 60 times what the other hands do. It's taken off the screen when it can't be kept right.

## Rules that must always hold
1. The time that I see is right, and no figure hides the hands.
2. A day never spends more than its allowance.
3. Decorations are cut before timekeeping is: they never take energy that the hands need before midnight.
4. A scene that resumes after a pause is where it would have been without the pause.
5. Sending only the changed rows leaves exactly the picture of a full redraw.
6. A chime plays whole or not at all, so it never strikes the wrong hour.
7. A running watch works in one frame buffer and one spare row, and allocates nothing.
