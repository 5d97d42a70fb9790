# Crystal Needle Panels

Draws a panel like a salt film dried on glass. Straight needles grow from scattered seeds, at both ends, until they strike another needle or the frame, and sprout offshoots on the way. Each enclosed cell is then colored, and hatched along its longest wall.

## Running it

`stet build` makes the program, as tmp/main.

    tmp/main -o panel.svg
    tmp/main --frame 300x200 --patch 70,60,75:30,120 --patch 230,140,80:75 --palette prism -o patches.svg
    tmp/main --seeds 25 --offshoot-angle 60 --offshoot-gap 9 --generations 3 --palette amber -o feathers.svg
    tmp/main --start 0..30 --speed 2..20 --variation 7 --palette ink -o etching.svg
    tmp/main --seeds 3 --generations 0 --tips

Lengths are in millimeters from the top left, and angles are in degrees, counterclockwise from the horizontal.

| Option | Default | What it sets |
|-|-|-|
| `--frame WxH` | 300x200 | The panel's size |
| `--seeds N` | 70 | How many seeds are scattered |
| `--patch X,Y,RADIUS:ANGLES` | | A disc whose seeds each take one of these directions. Repeat it for more patches |
| `--spread DEGREES` | 4 | How far a seed may turn from its patch's direction, either way |
| `--start LOW..HIGH` | 0..10 | When seeds start, in seconds. One number gives them all the same |
| `--speed LOW..HIGH` | 5..15 | How fast needles grow, in mm/s |
| `--offshoot-gap MM` | 18 | The average distance between a needle's offshoots |
| `--offshoot-angle DEGREES` | 90 | How far an offshoot turns from its parent, to either side |
| `--generations N` | 2 | How many generations of offshoots there are, or 0 for none |
| `--hatch MM` | 1.25 | The distance between hatch lines |
| `--line MM` | 0.5 | The width of a seed's needle. Offshoots and hatching are thinner |
| `--palette NAME` | frost | frost, prism, amber, or ink for black on white |
| `--variation N` | 1 | Another number gives another panel |
| `--tips` | | Lists the tips as CSV, instead of drawing |
| `-o FILE` | | Saves to a file, instead of printing |

The SVG is at real size, with the groups `cells`, `hatching` and `needles`. Hatch lines are real strokes that end at the walls, so a plotter or a laser can follow them.

`--tips` gives a row for each tip, with where and when it started and stopped, and its one cause:

| `cause` | `stopped_by` |
|-|-|
| `frame` | The side that it reached |
| `hit` | The needle that was there first |
| `tie` | The needle with the lowest number of those that got there at the same instant |
| `head-on` | The needle that it met tip to tip |

The exit code is 2 for a bad option, 1 if the panel can't be saved, and 102 if it needs more memory than there is.

A million seeds take about a minute and 3 GB. Needles that are all parallel are slower, since nothing stops them: 10,000 take about 13 seconds.

## What's proved, and what's tested

Collisions are worked out in exact fractions, and positions are only rounded for drawing.

**Proved:**
- Where the paths of two needles would cross, the rule for that pair stops exactly one of them, even in a tie. It stops at that very point, and it's never the one that got there first. The one exception is the point where an offshoot leaves its parent.
- That rule only ever stops a tip at a point on the other needle's path, which the other is due to reach no later.
- A tip is never recorded as stopped by a needle that stopped before it was due at the meeting.
- Once a tip's cause is recorded, it's never replaced or joined by a second.

**Checked on every run:** collisions are settled in time order, no tip is left without a cause, and every cell's walls close.

**Only tested:**
- That every pair that meets is found and put to the rule, that its answer is what gets recorded, and that needles on one line and at the frame stop when they should. So it's tested, and not proved, that a whole panel has no crossings. Growth is compared with a step-by-step model on thousands of crowded scenes that are full of ties, and panels with arbitrary angles are measured pair by pair.
- That the cells cover the frame with no gap or overlap, and that hatching follows each one's longest wall and stays inside it.
- Patches, ranges, offshoots, colors, the SVG and the CSV, and that the same options give the same panel.
