# Notes

## Open questions
None.

## Rules that must always hold
1. Needles never cross or overlap, and none leaves the frame.
2. Of two needles that meet, the one that arrives later stops.
3. A stopped needle blocks nothing beyond its tip, so a tip only stops at the frame, a clear area or a needle. Every needle that's drawn ends on the frame, a clear area or another drawn needle, and every offshoot that's drawn has its parent.
4. Every tip has exactly one cause for stopping, even in a tie.
5. The cells cover all of the frame that isn't clear, with no gap and no overlap.
6. Each cell's hatching runs along its longest wall, and stays inside the cell.
7. The same options always give the same panel.
8. Every seed in a patch takes one of that patch's directions, within the spread, unless a disc that's no larger covers it too.
9. The limit on needles never changes a panel. It's either refused, or comes out whole and just as it would under any higher limit.
10. No needle, hatch line or cell ever enters a clear area. Lines are measured along their middles.
11. Clear areas don't change any seed, and change no offshoot until one of them has stopped a tip. Without `--clear`, a panel is byte for byte what it was before there were any, except as rule 14 requires.
12. `--min-length` doesn't change how a panel grows. A needle is left out just when it's too short and no needle that stays rests on it, so short needles that only hold each other all go. One that stays keeps its place, its length and its rows in `--tips`.
13. Without `--min-length`, or with 0, a panel is byte for byte what it was before there was one, except as rules 14 and 15 require. With every needle left out, the drawing is that of `--seeds 0`.
14. Each needle that's drawn is one stroke.
15. In a cell that bends or has a hole, no hatch line is cut beside a wall whose ends are both within half of `--line` of it, unless the cell would lose all its hatching.

## Other rules
- Seeds are numbered from 0 as they're scattered, and offshoots after them as they sprout.
- A seed blocks nothing until it starts. If it's been grown over by then, it never grows, and both its tips record that needle.
- In a tie the needle with the lower number goes on, and the others stop against it. Tips that meet head-on both stop.
- An offshoot sprouts from its parent's side as the growing tip goes by, and has one tip.
- If several things stop a tip at once, it records the frame, or else the lowest-numbered clear area, or else the needle that was there first, or else the one with the lowest number.
- Seeds are scattered evenly over the frame. One that's in no patch takes any direction. One that's in several follows the smallest disc, and among discs of one radius the nearest center. Discs that are still tied pool their directions. A disc's rim counts as inside. Distances are measured in floats, so a disc whose center is over 1e154 mm away covers nothing. Changing a patch doesn't move any seed.
- An offshoot takes its direction from its parent and not from a patch, and draws its own speed. From its start, and from each offshoot, a tip grows 0.25 to 1.75 times the average gap before it sprouts, rounded up to a millisecond of growth. So a seed lies between two such gaps.
- A wall is a whole straight side of a cell, from corner to corner. It may be part of the frame, the edge of clear glass, or a needle with the same cell on both sides, and it goes on where one of those continues another in a straight line. Cells that only touch at a point are separate.
- Hatch spacing is adjusted in each cell to divide it evenly, and even a narrow cell gets one line. Where part of a cell is behind its longest wall's line, the lines divide the cell's whole depth, and its color fades across all of that too.
- In a cell that bends or has a hole, a hatch line also ends at a corner that it only grazes. That means within 0.0001 mm, since the SVG couldn't tell them apart. A near wall that's square to the line has no stretch to leave out, so it doesn't break the line. A wall at exactly half of `--line` counts as near. A cell that would lose all its hatching only loses what's beside walls that stay within 0.0001 mm of it.
- The numbers of `--clear` have to be in range as they're typed, so a size of 0.009 is refused. Each is then rounded by itself, with halves away from 0, and a polygon is judged by its rounded corners. A corner that's given twice in a row counts once. A polygon that doubles back along a side, or goes round twice, is refused.
- The SVG has the group `clear` whenever `--clear` is given, even if there's no edge to draw.
- A tip can record a seed that never grew, as when that seed starts just where two needles meet head-on. Such a seed stays in `--tips` like any other that's rested on, and keeps the needles that stopped it, but it isn't drawn.
- A needle's exact length is rounded for `--min-length`, with halves going up. The option's own number isn't rounded, so a needle of 2 mm is too short for 2.00001, and a seed that never grew is too short for anything above 0.
- A range with three dots in a row, such as `0...5`, is refused, since it could end at 5 or at 0.5.
- Exact arithmetic needs limits, so other values are refused: lengths are from 0.01 mm to 10 m, speeds from 0.1 to 1000 mm/s, starts from 0 to 86,400 s, offshoot angles from 1 to 179 degrees, and generations at most 10. Starts are rounded to a millisecond, speeds by at most 0.0001 mm/s, and directions by at most 0.05 degrees.
- Many parallel needles, or thousands of clear areas, may be slow, as README.md describes.
