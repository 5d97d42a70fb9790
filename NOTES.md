# Notes

## Open questions
None.

## Rules that must always hold
1. Needles never cross or overlap, and none leaves the frame.
2. Of two needles that meet, the one that arrives later stops.
3. A stopped needle blocks nothing beyond its tip, so no tip stops in open glass.
4. Every tip has exactly one cause for stopping, even in a tie.
5. The cells cover the whole frame, with no gap and no overlap.
6. Each cell's hatching runs along its longest wall, and stays inside the cell.
7. The same options always give the same panel.
8. Every seed in a patch takes one of that patch's directions, within the spread, unless a disc that's no larger covers it too.
9. The limit on needles never changes a panel. It's either refused, or comes out whole and just as it would under any higher limit.

## Other rules
- Seeds are numbered from 0 as they're scattered, and offshoots after them as they sprout.
- A seed blocks nothing until it starts. If it's been grown over by then, it never grows, and both its tips record that needle.
- In a tie the needle with the lower number goes on, and the others stop against it. Tips that meet head-on both stop.
- An offshoot sprouts from its parent's side as the growing tip goes by, and has one tip.
- If several things stop a tip at once, it records the frame, or else the needle that was there first, or else the one with the lowest number.
- Seeds are scattered evenly over the frame. One that's in no patch takes any direction. One that's in several follows the smallest disc, and among discs of one radius the nearest center. Discs that are still tied pool their directions. A disc's rim counts as inside. Distances are measured in floats, so a disc whose center is over 1e154 mm away covers nothing. Changing a patch doesn't move any seed.
- An offshoot takes its direction from its parent and not from a patch, and draws its own speed. From its start, and from each offshoot, a tip grows 0.25 to 1.75 times the average gap before it sprouts, rounded up to a millisecond of growth. So a seed lies between two such gaps.
- A wall is a whole straight side of a cell, from corner to corner, and may be part of the frame.
- Hatch spacing is adjusted in each cell to divide it evenly, and even a narrow cell gets one line.
- A range with three dots in a row, such as `0...5`, is refused, since it could end at 5 or at 0.5.
- Exact arithmetic needs limits, so other values are refused: lengths are from 0.01 mm to 10 m, speeds from 0.1 to 1000 mm/s, starts from 0 to 86,400 s, offshoot angles from 1 to 179 degrees, and generations at most 10. Starts are rounded to a millisecond, speeds by at most 0.0001 mm/s, and directions by at most 0.05 degrees.
- Many parallel needles may be slow, as README.md describes.
