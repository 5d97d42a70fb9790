import vectors { vec2 }
import ./cells
import ./growth
import ./lattice { Scene }
import ./outlines { Outline }

fn cell_of(corners: [(F64, F64)]) -> Cell { Cell { corners: corners.map(((x, y)) => vec2(x, y)) } }

fn lines(cell: Cell, spacing: F64) -> List<Text> {
  hatch(cell, spacing).map(((from, to)) => "{from.x},{from.y} {to.x},{to.y}")
}

test "lines follow the longest wall, and reach from wall to wall" {
  wide = cell_of([(0.0, 0.0), (8.0, 0.0), (8.0, 4.0), (0.0, 4.0)])
  expect lines(wide, 1.0) == ["0,1 8,1", "0,2 8,2", "0,3 8,3"]

  wedge = cell_of([(4.0, 8.0), (0.0, 4.0), (4.0, 0.0)])
  expect lines(wedge, 1.0) == ["3,1 3,7", "2,2 2,6", "1,3 1,5"]
}

test "a cell that's narrower than the spacing still gets a line" {
  expect lines(cell_of([(0.0, 0.0), (8.0, 0.0), (8.0, 1.0), (0.0, 1.0)]), 5.0) == ["0,0.5 8,0.5"]
}

test "a cell that rounds to a point or a line gets none" {
  expect lines(cell_of([(1.0, 1.0), (1.0, 1.0), (1.0, 1.0)]), 1.0).is_empty()
  expect lines(cell_of([(1.0, 1.0), (2.0, 1.0), (3.0, 1.0)]), 1.0).is_empty()
}

test "every cell's lines are parallel to a longest wall, and end on its outline" {
  scene = Scene(each(0..300))
  tips = growth.grow(scene.frame, scene.seeds, track => scene.next_bud(track))
  spacing = scene.frame.size().length() / 30.0
  slack = spacing * 1e-9
  for cell in cells.enclosed_cells(Outline(scene.frame), tips) {
    walls = cell.walls().map(((from, to)) => (from, to - from))
    longest = walls.filter(a => walls.all(b => b.1.length() <= a.1.length() + slack))
    expect hatch(cell, spacing).size >= 1
    for (from, to) in hatch(cell, spacing) {
      expect (to - from).length() > slack
      expect longest.any(((_, wall)) => wall.cross(to - from).abs() <= slack * wall.length())
      for end in [from, to] {
        clearance = walls.map(((corner, wall)) => wall.cross(end - corner) / wall.length()).min()
        expect clearance is some(distance) and distance.abs() <= slack
      }
    }
  }
}
