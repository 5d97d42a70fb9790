# Reviews

## 2027-01-07, after `--min-length`

**No bug found.**

### What I tried
- About 35,000 random panels, read back from the SVG and the CSV by a separate checker. Frames were from 0.01 mm to 10 m, with speeds, starts and angles at the ends of their ranges, parallel needles, clear areas that touch each other or the frame, and `--min-length`. It checked crossings, causes, lengths and the rows that stay, and by sampling, that cells cover the glass once, that walls and needles match, and that hatching follows the longest wall, stays inside and has no gaps.
- About 15,000 more, comparing runs: `--min-length 0` with no option, every needle left out with `--seeds 0`, and `--max-needles` at the exact count and one under.
- About 2,900 crowded panels built for ties, with one speed and a few exact directions, looking only for panics and slow runs.
- `--min-length` at a needle's exact length and just either side, README.md's counts of 9 and 67, overlapping patches, and how closely 549 discs are fitted.
- Odd numbers and shapes in the options. `-o` through a link, to a pipe, from four runs at once, and with a write that's cut short, which keeps the old file.
- Up to a million seeds with `--min-length`, which took 48 s and 1.5 GB.

### Known gaps, for the owner to decide
1. **Strokes reach into clear glass.** NOTES.md measures lines along their middles, but README.md didn't say so. With `--seeds 0 --line 2 --clear -5,80,35x40`, the area's edge is drawn 1 mm into it, and the frame's line takes 3 mm of it. By default that's 0.25 and 0.75 mm. Should an area be the glass that's really left bare?
2. **Offshoots can be as slow as parallel seeds, and `--spread` doesn't help.** One needle's offshoots are parallel to each other. `--frame 10000x10000 --seeds 1 --generations 1 --offshoot-gap 0.1 --tips` took over three minutes, for about 100,000 needles. A gap of 0.2 took 54 s, and 0.4 took 13 s. I don't count it as a bug, since those lines are closer than they're wide, and a gap of 1 takes 2 s.
3. **Nothing limits the hatching.** `--frame 3000x2000 --seeds 7000 --hatch 0.01` prints 1.2 GB and uses 2.7 GB of memory, with no warning.
4. **A runaway panel is slow to be refused.** `--offshoot-gap 0.01 --generations 10` took 50 s, as README.md says.
5. **`--min-length` leaves short hatch strokes, and loose ends.** With `--min-length 2`, the default panel still has 8 hatch strokes under 2 mm, each a separate cut. With `--min-length 10`, 4 tips end in open glass, and one offshoot has lost its parent. The ticket allows both.

## 2027-01-07, a second look

**No bug found.** I looked where the review above didn't.

### What I tried
- 100,000 panels with clear polygons on a coarse grid, so that their corners and sides often coincide. A separate checker worked out the group `clear`, the cells' total area, each gradient and every hatch stroke, and compared them with the SVG. Ten differed, each at a hatch line about 0.0001 mm from a wall, where NOTES.md's rule turns on digits that the SVG doesn't have.
- 10,000 panels full of ties and head-on meetings, most with `--min-length`, this time checking their cells, walls and hatching too.
- 8,000 panels against builds from before `--clear` and before `--min-length`. All were byte for byte the same.
- 3,000 panels with and without clear areas. No seed changed, and no offshoot until an area had stopped a tip. Areas that are outside the frame, or only touch it, changed no shape or color.
- 555 variations, including the lowest and the highest, which share no seed. In 50,000 seeds, places, starts, directions and speeds are centered in their ranges and uncorrelated, and offshoots go to both sides equally.
- All four palettes in Chromium, over a colored page. Holes and clear glass show as they should.
- About 45 awkward panels for speed: offshoots at 1 and 179 degrees, thin strips, starts spread over a day, 3,600 patches, 3,000 areas, and 100,000 seeds with `--min-length`. The slowest took 40 s, with 50 overlapping discs of radius 4 m.
- Repeated and mistyped options, a full or closed output, and killing a run that has `-o`, which kept the old file.

### Known gaps, for the owner to decide
These follow on from the five above.

6. **A hatch line can be cut on top of a wall.** It's only left out within 0.0001 mm of one, whatever the line's width. `--seeds 0 --clear 100,80.01,100x40` draws a hatch line 0.01 mm from the nameplate's top edge, so those 100 mm are cut twice. At `100,80,100x40` it breaks there. README.md's feathers with `--min-length 2` have a hatch stroke of 27 mm that's hidden under a needle. Should hatching keep a line's width away from walls?
7. **`--min-length` leaves short strokes of needles, too.** A seed's needle is measured whole, as the ticket asks, but it's drawn as two paths that both start at the seed. With `--min-length 2`, the default panel and the feathers each still have 3 such paths under 2 mm, the shortest being 0.16 and 0.016 mm. They don't show in the picture, but a plotter that doesn't join paths makes a separate cut of each. Should a seed's needle be one stroke? That would change every panel's bytes.
