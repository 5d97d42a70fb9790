import vectors { vec2 }
import ./areas { Area }
import ./cells
import ./grains { grain_of }
import ./growth
import ./lattice { Scene }
import ./outlines { Outline }
import ./rays { Ray, units_per_mm }
import ./samples { frame_of, polygon, rectangle, seed, thinned_pattern, whole_pattern }
import ./tiling

fn cell_of(corners: [(F64, F64)]) -> Cell { Cell { corners: corners.map(((x, y)) => vec2(x, y)) } }

fn filled(cell: Cell, spacing: F64) -> List<Ends> { fill(cell, grain_of(cell), spacing) }

fn listed(strokes: [Ends]) -> List<Text> {
  strokes.map(((from, to)) => "{from.x},{from.y} {to.x},{to.y}")
}

fn lines(cell: Cell, spacing: F64) -> List<Text> { listed(filled(cell, spacing)) }

fn lines_to_cut(cell: Cell, spacing: F64, wall_width: Length) -> List<Text> {
  listed(hatch(cell, grain_of(cell), spacing, wall_width))
}

test "lines follow the longest wall, and reach from wall to wall" {
  wide = cell_of([(0.0, 0.0), (8.0, 0.0), (8.0, 4.0), (0.0, 4.0)])
  expect lines(wide, 1.0) == ["0,1 8,1", "0,2 8,2", "0,3 8,3"]

  wedge = cell_of([(4.0, 8.0), (0.0, 4.0), (4.0, 0.0)])
  expect lines(wedge, 1.0) == ["3,1 3,7", "2,2 2,6", "1,3 1,5"]
}

test "a cell that's narrower than the spacing still gets a line" {
  expect lines(cell_of([(0.0, 0.0), (8.0, 0.0), (8.0, 1.0), (0.0, 1.0)]), 5.0) == ["0,0.5 8,0.5"]
}

test "a cell that rounds to a point or a line gets none" {
  expect lines(cell_of([(1.0, 1.0), (1.0, 1.0), (1.0, 1.0)]), 1.0).is_empty()
  expect lines(cell_of([(1.0, 1.0), (2.0, 1.0), (3.0, 1.0)]), 1.0).is_empty()
}

test "every cell's lines are parallel to a longest wall, and end on its outline" {
  scene = Scene(each(0..300))
  tips = scene.grow()
  spacing = scene.frame.size().length() / 30.0
  slack = spacing * 1e-9
  for cell in cells.enclosed_cells(Outline(scene.frame), whole_pattern(tips)) {
    walls = cell.walls().map(((from, to)) => (from, to - from))
    longest = walls.filter(a => walls.all(b => b.1.length() <= a.1.length() + slack))
    expect filled(cell, spacing).size >= 1
    for (from, to) in filled(cell, spacing) {
      expect (to - from).length() > slack
      expect longest.any(((_, wall)) => wall.cross(to - from).abs() <= slack * wall.length())
      for end in [from, to] {
        clearance = walls.map(((corner, wall)) => wall.cross(end - corner) / wall.length()).min()
        expect clearance is some(distance) and distance.abs() <= slack
      }
    }
  }
}

// The lines of the one cell that's left of a frame of 12 by 4 mm.
fn lines_around(areas: [Area], spacing: F64 = 1.0, seeds: [Ray] = []) -> List<Text> {
  frame = frame_of(12, 4)
  pattern = whole_pattern(growth.grow(frame, seeds, _ => none, areas: areas))
  [cell] = cells.enclosed_cells(Outline(frame, areas), pattern) else panic("not one cell")
  filled(cell, spacing)
    .map(((from, to)) => { "{min(from.x, to.x)}..{max(from.x, to.x)} at {from.y}" })
    .sorted()
}

test "a line stops at a hole and resumes beyond it, and doesn't run along its sides" {
  expect lines_around([rectangle(4, 1, 3, 2)])
    == ["0..4 at 1", "0..4 at 2", "0..4 at 3", "7..12 at 1", "7..12 at 2", "7..12 at 3"]
}

test "a line ends at a corner that it only touches, from either side" {
  expect lines_around([polygon([(5, 1), (6, 2), (5, 3), (4, 2)])])
    == ["0..4 at 2", "0..5 at 1", "0..5 at 3", "5..12 at 1", "5..12 at 3", "6..12 at 2"]
}

test "lines follow an area's side if that's longest, and fill what's behind it too" {
  expect lines_around([rectangle(0, 0, 11, 1), rectangle(6, 3, 6, 1)], 0.5) == [
    "0..12 at 1.5", "0..12 at 2", "0..12 at 2.5", "0..6 at 3", "0..6 at 3.5", "11..12 at 0.5",
    "11..12 at 1",
  ]
}

test "a needle ends a line, even with the same cell on both sides" {
  slit = Cell {
    corners: cell_of([
      (0.0, 0.0),
      (3.0, 0.0),
      (3.0, 2.0),
      (2.0, 3.0),
      (4.0, 3.0),
      (3.0, 2.0),
      (3.0, 0.0),
      (8.0, 0.0),
      (8.0, 4.0),
      (0.0, 4.0),
    ]).corners,
    is_convex: false,
  }

  expect lines(slit, 1.0) == ["8,3 4,3", "2,3 0,3", "8,2 3,2", "3,2 0,2", "8,1 3,1", "3,1 0,1"]
}

test "a line doesn't run along a needle that has the same cell on both sides" {
  expect lines_around([rectangle(4, 1, 3, 2)], seeds: [seed(9, 2, 1, 0)])
    == ["0..4 at 1", "0..4 at 2", "0..4 at 3", "7..12 at 1", "7..12 at 3"]
}

test "a line isn't drawn beside a wall that the SVG would put on it" {
  hole = cell_of([(2.0, 1.00004), (2.0, 1.5), (5.0, 1.5), (5.0, 1.00004)]).corners
  cell = cell_of([(0.0, 0.0), (8.0, 0.0), (8.0, 2.0), (0.0, 2.0)])
  expect lines(Cell { ..cell, holes: [hole], is_convex: false }, 1.0) == ["0,1 2,1", "5,1 8,1"]
}

// The one line of a cell of 8 by 4 mm with this hole, whose walls count within 0.5 mm.
fn lines_near(hole: [(F64, F64)]) -> List<Text> {
  cell = cell_of([(0.0, 0.0), (8.0, 0.0), (8.0, 4.0), (0.0, 4.0)])
  lines_to_cut(
    Cell { ..cell, holes: [cell_of(hole).corners], is_convex: false },
    2.0,
    wall_width: 1.0,
  )
}

test "a line is left out beside a wall whose ends are both near it, even one that it crosses" {
  expect lines_near([(2.0, 2.25), (3.0, 3.5), (5.0, 2.5)]) == ["0,2 2,2", "5,2 8,2"]
  expect lines_near([(2.0, 1.75), (3.0, 3.5), (6.0, 2.25)]) == ["0,2 2,2", "6,2 8,2"]
}

test "a line isn't broken by a near corner, or by a near wall that's square to it" {
  expect lines_near([(2.0, 2.25), (3.0, 3.5), (5.0, 2.625)]) == ["0,2 8,2"]
  expect lines_near([(2.0, 2.25), (2.0, 2.5), (5.0, 3.5)]) == ["0,2 8,2"]
}

test "a cell that neither bends nor has a hole keeps the lines that are near its walls" {
  cell = cell_of([(0.0, 0.0), (8.0, 0.0), (8.0, 4.0), (0.0, 4.0)])
  expect lines_to_cut(cell, 1.0, wall_width: 3.0) == lines(cell, 1.0)
}

test "however areas and needles lie, each cell is hatched evenly, all over and only inside" {
  scene = Scene.with_areas(each(0..600))
  tips = if each(false, true) { scene.grow() } else { [] }
  spacing = each(0.5, 0.7) / F64(units_per_mm)
  for cell in cells.enclosed_cells(Outline(scene.frame, scene.areas), whole_pattern(tips)) {
    tiling.expect_hatching(cell, filled(cell, spacing), spacing, slack: spacing * 1e-9)
  }
}

test "whichever needles are left out, each cell is hatched evenly, all over and only inside" {
  number = each(0..300)
  scene = if each(false, true) { Scene.with_areas(number) } else { Scene(number) }
  pattern = thinned_pattern(scene.grow(), each(0.2, 0.6, 0.9))
  spacing = each(0.5, 0.7) / F64(units_per_mm)
  for cell in cells.enclosed_cells(Outline(scene.frame, scene.areas), pattern) {
    tiling.expect_hatching(cell, filled(cell, spacing), spacing, slack: spacing * 1e-9)
  }
}
