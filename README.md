# Crystal Needle Panels

Draws a panel like a salt film dried on glass. Straight needles grow from scattered seeds, at both ends, until they strike another needle or the frame, and sprout offshoots on the way. Each enclosed cell is then colored, and hatched along its longest wall. Parts of the glass can be left clear, for a name, a handle or a hinge.

## Running it

`stet build` makes the program, as tmp/main.

    tmp/main -o panel.svg
    tmp/main --frame 300x200 --patch 70,60,75:30,120 --patch 230,140,80:75 --palette prism -o patches.svg
    tmp/main --seeds 25 --offshoot-angle 60 --offshoot-gap 9 --generations 3 --palette amber -o feathers.svg
    tmp/main --start 0..30 --speed 2..20 --variation 7 --palette ink -o etching.svg
    tmp/main --clear 100,80,100x40 --clear 265,100,14 -o nameplate-and-handle.svg
    tmp/main --min-length 2 -o no-specks.svg
    tmp/main --seeds 3 --generations 0 --tips

Lengths are in millimeters from the top left, and angles are in degrees, counterclockwise from the horizontal.

| Option | Default | What it sets |
|-|-|-|
| `--frame WxH` | 300x200 | The panel's size |
| `--seeds N` | 70 | How many seeds are scattered |
| `--patch X,Y,RADIUS:ANGLES` | | A disc whose seeds each take one of these directions. Repeat it for more patches. Where they overlap, the smallest disc wins, and then the nearest center |
| `--clear SHAPE` | | An area that's left as bare glass. Repeat it for more areas |
| `--spread DEGREES` | 4 | How far a seed may turn from its patch's direction, either way |
| `--start LOW..HIGH` | 0..10 | When seeds start, in seconds. One number gives them all the same |
| `--speed LOW..HIGH` | 5..15 | How fast needles grow, in mm/s |
| `--offshoot-gap MM` | 18 | The average distance that a tip grows between offshoots. It's never less than a millisecond of growth, which is 1 mm at the top speed |
| `--offshoot-angle DEGREES` | 90 | How far an offshoot turns from its parent, to either side |
| `--generations N` | 2 | How many generations of offshoots there are, or 0 for none |
| `--max-needles N` | 1000000 | The most needles that a panel may have. One with more is refused |
| `--min-length MM` | 0 | Needles that are shorter than this are left out, unless one that stays rests on them. It's from 0 to 10000 |
| `--hatch MM` | 1.25 | The distance between hatch lines |
| `--line MM` | 0.5 | The width of a seed's needle. Offshoots and hatching are thinner. It also sets how near a wall hatching is left out |
| `--palette NAME` | frost | frost, prism, amber, or ink for black on white |
| `--variation N` | 1 | Another number gives another panel |
| `--tips` | | Lists the tips as CSV, instead of drawing |
| `-o FILE` | | Saves to a file, instead of printing |

The SVG is at real size, with the groups `cells`, `hatching` and `needles`, and `clear` if there are clear areas. Hatch lines are real strokes that end at the walls, so a plotter or a laser can follow them. Each needle is one stroke. An offshoot's runs from its root, and a seed's from the end in its first row of `--tips` to the end in its second. A seed that never grew isn't drawn.

In a cell that bends or has a hole, a hatch line is left out beside a wall whose ends are both within half of `--line` of it, so that the glass isn't cut twice. That goes for needles, the frame and the edges of clear glass alike, unless the cell would lose all its hatching. Hatching can still lie under a wall's line elsewhere: a narrow cell's one line may, and so may a line that crosses a long wall at a shallow angle. A cell that neither bends nor has a hole keeps all its lines. What's left of a line beyond a wall's end is cut, however short it is.

`--tips` gives a row for each tip, with where and when it started and stopped, and its one cause:

| `cause` | `stopped_by` |
|-|-|
| `frame` | The side that it reached |
| `clear` | The area that it touched, numbered from 0 in the order given |
| `hit` | The needle that was there first |
| `tie` | The needle with the lowest number of those that got there at the same instant |
| `head-on` | The needle that it met tip to tip |

The exit code is 2 for a bad option or too many needles, 1 if the panel can't be saved, and 102 if the system refuses it memory.

`--max-needles` counts needles as `--tips` numbers them: a seed is one, even if it's grown over, and so is each offshoot that sprouts, even if `--min-length` leaves it out. A panel is refused as soon as it grows one too many, or at once if `--seeds` alone is too many. Nothing is then printed but the message, and the file of `-o` is neither made nor changed. Hatch lines have no limit, so a fine `--hatch` on a large frame can still make a huge SVG.

Reaching the limit takes time. `--offshoot-gap 0.01 --generations 10` is refused after about a minute, or three in a frame of 1000x1000, and far longer in the largest frames. A lower limit is reached sooner.

A million seeds take about a minute and up to 3 GB, and with many generations, halving `--offshoot-gap` makes about four times as many needles. With a higher limit, a panel that slowly fills the memory may be killed by the system, with no message.

Needles that are all parallel are slower, since nothing stops them, and twice as many take four times as long. 10,000 take about 13 seconds, and so do 1,000 along a strip of 10000x10. For seeds, a `--spread` of 1 avoids most of that in an ordinary frame. But one needle's offshoots are parallel too, whatever the `--spread`: `--frame 10000x10000 --seeds 1 --generations 1 --offshoot-gap 0.4` grows 25,000 of them, and takes about 10 seconds.

## Clear glass

This door has a nameplate of 300x100, and a round handle:

    tmp/main --frame 900x2100 --seeds 2000 --clear 300,450,300x100 --clear 820,1050,45 -o door.svg

| `--clear` | Shape |
|-|-|
| `X,Y,WxH` | A rectangle, from its top left corner |
| `X,Y,RADIUS` | A disc. It's given straight sides, which enclose it and stay within 0.1 mm of it |
| `X,Y:X,Y:X,Y…` | A polygon, with its corners in order, either way round. One with a dent, crossing sides or no area is refused |

Numbers are from -10000 to 10000 mm, and are rounded to 0.01 mm. Sizes must be at least 0.01. Areas may touch or overlap, to build up an L or a border, and may run past the frame.

A tip stops where it first touches an area, edge included, and a seed that's in one never grows. Cells bend around areas or surround them, and hatch lines break at their edges. Clear glass has no fill, and nothing is clipped or covered up. The group `clear` draws its boundary with the patterned glass, once. A cell with a hole is a `<path>`, and any other is a `<polygon>`.

With 50 discs, that door takes under a second, or about 3 seconds if they have the largest radius. Every tip and every side is tried against every area, so thousands of areas are slow: 2,000 discs in the largest frame take 20 seconds with no seeds, and over two minutes with 20,000.

## Leaving out short needles

Where the pattern is crowded, some needles are mere specks. This draws the feathers above without the 67 that are under 2 mm long:

    tmp/main --seeds 25 --offshoot-angle 60 --offshoot-gap 9 --generations 3 --palette amber --min-length 2 -o feathers.svg

A seed's needle is measured from end to end, and an offshoot from its root to its tip. A seed that never grew has length 0. Lengths are rounded to 0.0001 mm, and a needle of exactly `--min-length` stays.

A short needle stays if a needle that stays rests on it, by naming it in `--tips` as its `parent`, or as `stopped_by` for a `hit`, a `tie` or `head-on`. This goes on down the chain, so no needle ends in open glass. Every other short needle goes, even where several only hold each other.

The panel grows just as it would without the option, so every needle that stays keeps its place and its length. The cells on the two sides of a needle that's left out become one, and shades elsewhere may change.

A needle that's left out has no rows in `--tips`. The other rows are unchanged, so the numbering has gaps, but every needle that they name is listed.

## What's proved, and what's tested

Collisions are worked out in exact fractions, and positions are only rounded for drawing.

**Proved,** of the needles of every panel that finishes growing, before they're rounded or any are left out:
- Needles never cross or overlap, whether they meet at an angle or lie on one line. Two needles share at most one point, and they never both grow on from it, unless one is an offshoot that's rooted there.
- The later arrival at a meeting stops there, and in a tie the higher number does. Only an offshoot that's leaving its root is exempt.
- No needle leaves the frame.
- No needle enters a clear area. A tip is only in one, or on its edge, at the moment that it stops, so a seed that starts there never grows.
- Every tip gets one cause, which is never replaced. It ends on the side, the area or the needle that it records, and that needle really grew that far. So no tip stops in open glass.
- For a `hit`, the other needle was there earlier. For a `tie`, it came at the same instant and has a lower number. For `head-on`, it was already growing, and came at the same instant from the opposite way.
- A tip that ends on the frame records the frame. Any other that ends at an area records the lowest-numbered one there.
- Each seed has two tips, which go opposite ways. Each offshoot leaves its parent at the moment that the parent's tip goes by, and never where that tip stops.
- Collisions are settled in time order, and none is missed.
- There are no more needles than `--max-needles`.

src/laws.stet states the rules about a finished panel, `grow` in src/growth.stet claims them, and src/proofs/ has the reasons.

It's also proved that wherever patches cover a point, one of the smallest of them is chosen, and never a larger one. Whether a disc covers a point is measured in floats, and that measure is only tested, as is a seed's taking its patch's direction.

For `--min-length`, it's proved that:
- No tip stops in open glass once needles are left out, either. Every needle that stays ends on the frame, a clear area, or another needle that stays and has some length. The needle that it records stays, and so does its parent. The cells, the SVG and the CSV can't be made without a proof that those stay.
- A needle is picked to be left out just when it's shorter than a cutoff and no needle that stays rests on it. Short needles that only hold each other are all picked.

Turning the option's number into that cutoff, with its rounding to 0.0001 mm, is only tested.

It's proved that the list of strokes that the needles are drawn from has exactly one for each needle that grew and stays, and none for any other. That a stroke runs from end to end is only tested.

**Where the proofs stop:**
- They treat a needle as a line with no width, and so do the tests, except where hatching is left out beside a wall. A drawn line can reach half its width into a clear area or over another needle, so make a clear area a little larger than the glass that has to stay bare.
- They begin after the options are read. Turning `--frame`, `--clear` and the others into exact numbers and shapes is only tested.
- They end at the list of tips, each tip's exact end, the set of needles to leave out and the number of strokes for each needle. Cells, hatching, millimeters, the SVG and the CSV come after that.
- They hold for whatever seeds and offshoots are drawn, so they don't say that those follow the options, or that any offshoot sprouts.
- They don't say that growth finishes, or that it never panics. Nor do they say that a panel within the limit is made.
- They cover every moment that the program's exact fractions can express, which includes every start, stop and crossing.

**Checked on every run:** every cell's walls close, with none that ends in open glass, each hole is given a cell, each seed is inside the frame, no offshoot is parallel to its parent, and no number overflows. A failed check ends the run before anything is written.

**Only tested:**
- That growth finishes at the ends of the ranges, that offshoots sprout when they're due, and which needle a tip records when several stop it at once. Growth is compared with a step-by-step model on thousands of crowded scenes in eight directions, with and without clear areas. Panels at any angle are checked pair by pair in exact arithmetic, among them one with over 8,000 ties.
- That a panel is only refused if it's over `--max-needles`, that a refusal comes at the first needle too many and writes nothing, and that a higher limit gives the same panel.
- That `--clear` gives the shape that was typed, that a disc's sides fit it, and that a bad polygon is refused.
- That areas change no seed, and no offshoot before they stop a tip.
- That the SVG and the CSV lack just the needles that were picked to be left out, that the cells beside those are joined, and that with all of them left out the drawing is that of `--seeds 0`.
- That the cells cover all of the frame but its clear areas, with no gap or overlap, and that hatching follows each one's longest wall, fills it and stays inside it. So it's only tested that no cell or hatch line enters an area.
- That in a cell that bends or has a hole, hatching is left out just beside the walls that are within half of `--line`, unless that would be all of it.
- That the SVG has every needle that stays, from end to end, and every cell, hatch line and edge of clear glass, to 0.0001 mm. The tests read it back and measure it.
- That seeds, directions, starts, speeds and the gaps between offshoots stay in their ranges and fill them evenly.
- Ties between patches, colors, the CSV, the options and their defaults, and that the same options give the same panel.
