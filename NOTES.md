# Notes

## Open questions
- **Who stops in a tie?** The spec asks for one cause, but doesn't say whose. Here the needle with the lower number goes on, and the others stop against it, so that no cell is left open. Tips that meet head-on both stop.
- **When does an offshoot sprout?** It could be at a collision, or along the way. Here it sprouts from a needle's side as the growing tip goes by. It's rooted there, so it has just one tip.

## Rules that must always hold
1. Needles never cross or overlap, and none leaves the frame.
2. Of two needles that meet, the one that arrives later stops.
3. A stopped needle blocks nothing beyond its tip, so no tip stops in open glass.
4. Every tip has exactly one cause for stopping, even in a tie.
5. The cells cover the whole frame, with no gap and no overlap.
6. Each cell's hatching runs along its longest wall, and stays inside the cell.
7. The same options always give the same panel.
