# Notes

## Open questions
None.

## Rules that must always hold
1. Needles never cross or overlap, and none leaves the frame.
2. Of two needles that meet, the one that arrives later stops.
3. A stopped needle blocks nothing beyond its tip. Every tip has exactly one cause for stopping, even in a tie, and that's the frame, a clear area or a needle.
4. Each needle that's drawn is one stroke, and ends on the frame, a clear area or another drawn needle. Every offshoot that's drawn has its parent.
5. The cells cover all of the frame that isn't clear, with no gap and no overlap.
6. Each cell's hatching runs along its longest wall, and stays inside the cell. In a cell that bends or has a hole, no hatch line is cut beside a wall whose ends are both within half of `--line` of it, unless the cell would lose all its hatching.
7. The same options always give the same panel.
8. Every seed in a patch takes one of that patch's directions, within the spread, unless a disc that's no larger covers it too.
9. The limit on needles never changes a panel. It's either refused, or comes out whole and just as it would under any higher limit.
10. No needle, hatch line or cell ever enters a clear area, with lines measured along their middles. Clear areas don't change any seed, and change no offshoot until one of them has stopped a tip.
11. `--min-length` doesn't change how a panel grows. A needle is left out just when it's too short and no needle that stays rests on it, so short needles that only hold each other all go. One that stays keeps its place, its length and its rows in `--tips`. With every needle left out, the drawing is that of `--seeds 0`.

## Other rules
### Seeds and offshoots
- Seeds are numbered from 0 as they're scattered, and offshoots after them as they sprout.
- Seeds are scattered evenly over the frame, and changing a patch doesn't move any. One that's in no patch takes any direction.
- Patches with the same radius and equally near centers pool their directions. A disc's rim counts as inside. Distances are measured in floats, so a disc whose center is over 1e154 mm away covers nothing.
- An offshoot takes its direction from its parent and not from a patch, and draws its own speed.
- From its start, and from each offshoot, a tip grows 0.25 to 1.75 times the average gap before it sprouts, rounded up to a millisecond of growth. So a seed lies between two such gaps.

### Meetings
- A seed blocks nothing until it starts. If it's been grown over by then, it never grows, and both its tips record that needle.
- Tips that meet head-on both stop.
- If several needles stop a tip at once, it records the one that was there first, or else the one with the lowest number.
- A tip can record a seed that never grew, as when that seed starts just where two needles meet head-on. Under `--min-length`, such a seed stays in `--tips` like any other that's rested on, and keeps the needles that stopped it.

### Cells and hatching
- A wall is a whole straight side of a cell, from corner to corner. It may be part of the frame, the edge of clear glass, or a needle with the same cell on both sides, and it goes on where one of those continues another in a straight line. Cells that only touch at a point are separate.
- Hatch spacing is adjusted in each cell to divide it evenly, and even a narrow cell gets one line. Where part of a cell is behind its longest wall's line, the lines divide the cell's whole depth, and its color fades across all of that too.
- In a cell that bends or has a hole, a hatch line ends at a corner that it only touches. That means within 0.0001 mm, since the SVG couldn't tell them apart.
- In rule 6, a wall at exactly half of `--line` counts as near. A near wall that's square to the line has no stretch to leave out, so it doesn't break the line. A cell that would lose all its hatching only loses what's beside walls that stay within 0.0001 mm of it.
- The SVG has the group `clear` whenever `--clear` is given, even if there's no edge to draw.

### Numbers
- The numbers of `--clear` have to be in range as they're typed, so a size of 0.009 is refused. Each is then rounded by itself, with halves away from 0, and a polygon is judged by its rounded corners. A corner that's given twice in a row counts once. A polygon that doubles back along a side, or goes round twice, is refused.
- When a needle's length is rounded for `--min-length`, halves go up. The option's own number isn't rounded, so a needle of 2 mm is too short for 2.00001, and a seed that never grew is too short for anything above 0.
- A range with three dots in a row, such as `0...5`, is refused, since it could end at 5 or at 0.5.
- Starts are rounded to a millisecond, speeds by at most 0.0001 mm/s, and directions by at most 0.05 degrees.
