// Fills a cell with lines that run along its longest wall.
import ./cells { Cell }
import ./rays { Position }

// Returns the ends of the longest wall. Of equal walls, it's the first.
fn longest_wall(cell: Cell) -> (Position, Position) {
  cell.walls().max_by(((from, to)) => (to - from).length()) else panic("a cell has no walls")
}

// The direction of the hatching, as a vector along the longest wall.
pub fn grain(cell: Cell) -> Position {
  (from, to) = longest_wall(cell)
  to - from
}

// Returns the ends of each line. The spacing is stretched or squeezed so that the lines divide the
// cell evenly, and even a narrow cell gets one.
pub fn hatch(cell: Cell, spacing: F64) -> List<(Position, Position)> {
  (base, base_end) = longest_wall(cell)

  // A cell can be so small that its corners round to one point, which leaves nothing to hatch.
  along = (base_end - base).normalize() else return []
  heights = cell.corners.map(corner => along.cross(corner - base))
  depth = heights.max() else panic("a cell has no corners")
  bands = max(2, (depth / spacing).round().to_int() else panic("the spacing is too small"))
  List
    .filled_by(bands - 1, line => depth * F64(line + 1) / F64(bands))
    .filter_map(height => chord(cell, heights, height))
}

// Returns where the cell's outline rises through a height, and where it falls back through it.
fn chord(cell: Cell, heights: [F64], height: F64) -> (Position, Position)? {
  var rising: Position? = none, falling: Position? = none
  for from, corner in cell.corners {
    to = (from + 1) % cell.corners.size
    if (heights[from] < height) == (heights[to] < height) { continue }
    point = corner.mix(cell.corners[to], (height - heights[from]) / (heights[to] - heights[from]))
    if heights[from] < height { rising = point } else { falling = point }
  }

  (try falling, try rising)
}
