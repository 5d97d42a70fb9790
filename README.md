# Crystal Needle Panels

This program designs a glass panel that looks like a dried salt film, and writes it as an SVG for etching. Straight needles grow from scattered seeds, at both ends, until they strike another needle or the frame, and they sprout offshoots on the way. Each cell between them is colored, and hatched along its longest wall. Parts of the glass can be left clear for a name, a handle or a hinge.

## Your first panel

You need the Stet toolchain. Run these two commands in this folder:

    stet build
    tmp/main -o panel.svg

Open panel.svg in a browser. It shows a panel of 300 by 200 mm, in which 326 white needles enclose 327 blue cells. The same options always give the same panel, and `--variation 2` gives another.

The SVG is at real size, and has the groups `cells`, `hatching` and `needles`, so a plotter or a laser can follow any one of them. Each needle is one stroke, and hatch lines are real strokes too.

Here are some more to try:

    tmp/main --patch 70,60,75:30,120 --patch 230,140,80:75 --palette prism -o patches.svg
    tmp/main --seeds 25 --offshoot-angle 60 --offshoot-gap 9 --generations 3 --palette amber -o feathers.svg
    tmp/main --start 0..30 --speed 2..20 --variation 7 --palette ink -o etching.svg
    tmp/main --clear 100,80,100x40 --clear 265,100,14 -o nameplate-and-handle.svg
    tmp/main --min-length 2 -o no-specks.svg

## Options

Lengths are in millimeters from the top left, and angles are in degrees, counterclockwise from the horizontal.

| Option | Default | What it does |
|-|-|-|
| `--frame WxH` | 300x200 | Sets the panel's size. |
| `--seeds N` | 70 | Scatters this many seeds. |
| `--patch X,Y,RADIUS:ANGLES` | | Gives each seed in a disc one of these directions. It can be repeated. Where patches overlap, the smallest disc wins, and then the nearest center. |
| `--spread DEGREES` | 4 | Lets a seed turn this far from its patch's direction, either way. |
| `--start LOW..HIGH` | 0..10 | Sets when seeds start, in seconds. One number gives them all the same. |
| `--speed LOW..HIGH` | 5..15 | Sets how fast needles grow, in mm/s. |
| `--offshoot-gap MM` | 18 | Sets the average distance that a tip grows between offshoots. |
| `--offshoot-angle DEGREES` | 90 | Turns each offshoot this far from its parent, to either side. |
| `--generations N` | 2 | Allows this many generations of offshoots, or none with 0. |
| `--clear SHAPE` | | Leaves an area as bare glass. It can be repeated. |
| `--min-length MM` | 0 | Leaves out shorter needles, unless one that stays rests on them. |
| `--hatch MM` | 1.25 | Sets the distance between hatch lines. |
| `--line MM` | 0.5 | Sets the width of a seed's needle. Offshoots and hatching are thinner. |
| `--palette NAME` | frost | Chooses frost, prism, amber, or ink for black on white. |
| `--variation N` | 1 | Gives another panel for each number. |
| `--max-needles N` | 1000000 | Refuses a panel that has more needles than this. |
| `--tips` | | Lists the tips as CSV, instead of drawing. |
| `-o FILE` | | Saves to a file, instead of printing. |

The exit code is 2 for a bad option or too many needles, 1 if the panel can't be saved, and 102 if the system refuses it memory.

### Clear glass

`--clear` takes three shapes:
- `X,Y,WxH` is a rectangle, from its top left corner.
- `X,Y,RADIUS` is a disc. It's given straight sides, which enclose it and stay within 0.1 mm of it.
- `X,Y:X,Y:X,Y…` is a polygon, with its corners in order, either way round. One with a dent, crossing sides or no area is refused.

Areas may touch or overlap, to build up an L or a border, and they may run past the frame. A tip stops where it first touches an area, edge included, and a seed that's in one never grows. Cells bend around areas or surround them.

Clear glass has no fill, and nothing is clipped or covered up. The SVG gains the group `clear`, which draws its boundary with the patterned glass, once. A cell with a hole is a `<path>`, and any other is a `<polygon>`. A drawn line can reach half its width into an area, so make the area a little larger than the glass that has to stay bare.

### Hatching

A hatch line ends at a wall, or just beside one. In a cell that bends or has a hole, it's left out beside any wall whose ends are both within half of `--line` of it, so that the glass isn't cut twice. That goes for needles, the frame and the edges of clear glass alike, unless the cell would lose all its hatching. What's left beyond the wall's end is cut, however short it is.

Any other cell keeps all its lines. So hatching can still lie under a wall's line, as a narrow cell's one line may, or a line that crosses a long wall at a shallow angle.

### Short needles

`--min-length` measures a seed's needle from end to end, and an offshoot from its root to its tip. Lengths are rounded to 0.0001 mm, and a needle of exactly that length stays. A seed that never grew has length 0, and is never drawn.

A short needle stays if a needle that stays rests on it, by sprouting from it or stopping against it. This goes on down the chain, so no needle ends in open glass. Every other short needle goes, even where several only hold each other.

The panel grows just as it would without the option, so every needle that stays keeps its place and its length. The cells on the two sides of one that's left out become one cell, and shades elsewhere may change.

### The list of tips

`--tips` gives a row for each tip, with its needle's number, that needle's parent, where and when it started and stopped, and its one cause. A seed has two rows, and its stroke runs from the end in the first to the end in the second. An offshoot has one row, and its stroke runs from its root.

| `cause` | `stopped_by` |
|-|-|
| `frame` | The side that it reached |
| `clear` | The area that it touched, numbered from 0 in the order given |
| `hit` | The needle that was there first |
| `tie` | The needle with the lowest number of those that got there at the same instant |
| `head-on` | The needle that it met tip to tip |

A needle that's left out has no rows. The other rows are unchanged, so the numbering has gaps, but every needle that they name is listed.

### Limits and slow cases

A value outside these ranges is refused:

| Options | Range |
|-|-|
| `--frame`, `--offshoot-gap`, `--hatch`, `--line` | 0.01 to 10000 mm |
| `--min-length` | 0 to 10000 mm |
| `--clear` | -10000 to 10000 mm, with sizes of at least 0.01 |
| `--start` | 0 to 86400 s |
| `--speed` | 0.1 to 1000 mm/s |
| `--spread` | 0 to 90 degrees |
| `--offshoot-angle` | 1 to 179 degrees |
| `--generations` | 0 to 10 |

The numbers of `--clear` are rounded to 0.01 mm. The gap between offshoots is never less than a millisecond of growth, which is 1 mm at the top speed.

`--max-needles` counts each seed, even one that's grown over, and each offshoot that sprouts, even one that's left out. A panel is refused as soon as it grows one too many, or at once if `--seeds` alone is too many. Only the message is then printed, and the file of `-o` is neither made nor changed.

A door of 900x2100 with 2,000 seeds and 50 clear discs takes under a second, or about 3 seconds if the discs are the largest allowed. These cases are slow or large:
- **Very many needles.** A million seeds take about a minute and up to 3 GB. With many generations, halving `--offshoot-gap` makes about four times as many needles. If you raise `--max-needles`, a panel that fills the memory may be killed with no message.
- **Reaching the limit.** `--offshoot-gap 0.01 --generations 10` is refused after about a minute, or three in a frame of 1000x1000, and far longer in the largest frames. A lower limit is reached sooner.
- **Parallel needles.** Nothing stops them, and twice as many take four times as long. 10,000 take about 13 seconds, and so do 1,000 along a strip of 10000x10. For seeds, a `--spread` of 1 avoids most of that in an ordinary frame. But one needle's offshoots are parallel whatever the spread, and 25,000 of those take about 10 seconds.
- **Thousands of clear areas.** 2,000 discs in the largest frame take 20 seconds with no seeds, and over two minutes with 20,000.
- **Fine hatching.** Hatch lines have no limit, so a fine `--hatch` on a large frame makes a huge SVG. A very wide `--line` makes it slower too: `--hatch 0.01 --line 10000` around a disc of radius 4 m takes about 5 seconds.

## What's proved, and what's only tested

A proved rule holds for every panel that finishes growing, while a tested one has only been tried on examples. The proofs are about the exact middle line of each needle, before it's rounded for drawing. A drawn line can still reach half its width over another. The tests ignore that width too, except for hatching beside a wall.

**These rules are proved of the needles as they grow,** before any is left out:
- Needles never cross or overlap. Two share at most one point, and they never both grow on from it, unless one is an offshoot that's rooted there.
- Of two needles that meet, the later one stops there, and in a tie the higher number does, unless it's an offshoot that's leaving its root. Meetings are settled in time order, and none is missed.
- No needle leaves the frame or enters a clear area, and a seed that starts in one never grows.
- No tip stops in open glass. Each has one cause, and it ends on the side, the area or the needle that it records, which really grew that far.
- That cause is true. For a `hit`, the other needle was there earlier. For a `tie`, it came at the same instant and has a lower number. For `head-on`, it was already growing, and came at the same instant from the opposite way.
- A tip that ends on the frame records the frame. Any other that ends at an area records the lowest-numbered one there.
- Each seed grows two opposite ways. Each offshoot leaves its parent as the parent's tip goes by, and never where that tip stops.
- There are no more needles than `--max-needles`.

**These are proved of what's chosen for drawing:**
- A needle is picked to be left out just when it's too short and no needle that stays rests on it. Short needles that only hold each other are all picked.
- Every needle that stays ends on the frame, a clear area, or another needle that stays and has some length. Its parent stays, and so does the needle that it records.
- The list of strokes to draw has exactly one for each needle that grew and stays, and none for any other.

It's also proved that, of the patches that are found to cover a point, one of the smallest is chosen.

**These are checked on every run,** which ends before anything is written if a check fails. Every cell's walls close, each hole is given a cell, each seed is inside the frame, no offshoot is parallel to its parent, and no number overflows. It isn't proved that those checks always pass.

**All the rest is only tested,** including these things:
- The options and their defaults are read as you typed them. That covers the shapes of `--clear`, how closely a disc is fitted, the refusal of a bad polygon, and the rounding that decides what's too short for `--min-length`.
- Seeds and offshoots follow the options, and fill their ranges evenly. That covers which patches cover a seed, ties between them, and offshoots sprouting when they're due. Clear areas change no seed, and no offshoot before they stop a tip.
- Growth finishes, and a tip that several needles stop at once records the right one. Thousands of crowded panels are compared with a step-by-step model, or checked pair by pair.
- A panel is only refused if it's over `--max-needles`. The refusal comes at the first needle too many and writes nothing, and a higher limit gives the same panel.
- The cells cover all of the frame but its clear areas, with no gap or overlap, and they join where a needle is left out.
- Hatching follows each cell's longest wall, fills the cell and stays inside it, and is left out beside walls as described above. So it's only tested that no cell or hatch line enters clear glass.
- The SVG has every cell, hatch line and edge of clear glass, and every needle that stays from end to end, to 0.0001 mm. With every needle left out, it's the drawing of `--seeds 0`.
- The CSV and the colors are right, and the same options give the same panel.

To check all this, run `stet prove --thorough` and `stet test --thorough --scripts`. The laws of growth are stated in src/laws.stet, and NOTES.md has the finer rules.
