// Fills a cell with lines that run along its longest wall.
import ./cells { Cell }
import ./rays { Position }

// How a cell lies on its longest wall, which starts at `base`. `along` is a unit vector, and
// `depth` is the distance from that wall to the farthest corner.
pub data Grain { base: Position, along: Position, depth: F64 }

// Of equal walls, this takes the first.
pub fn grain_of(cell: Cell) -> Grain {
  longest = cell.walls().max_by(((from, to)) => (to - from).length())
  (base, end) = longest else panic("a cell has no walls")

  // A cell can be so small that its corners round to one point. Its depth is then 0.
  along = (end - base).normalize_or_zero()
  depth = cell.corners.map(corner => along.cross(corner - base)).max()
  Grain { base, along, depth: depth else panic("a cell has no corners") }
}

// Returns the ends of each line. The spacing is stretched or squeezed so that the lines divide the
// cell evenly, and even a narrow cell gets one.
pub fn hatch(cell: Cell, spacing: F64) -> List<(Position, Position)> {
  Grain { base, along, depth } = grain_of(cell)
  heights = cell.corners.map(corner => along.cross(corner - base))
  bands = max(2, (depth / spacing).round().to_int() else panic("the spacing is too small"))
  levels = List.filled_by(bands - 1, line => depth * F64(line + 1) / F64(bands))
  levels.filter_map(height => chord(cell, heights, height))
}

// Returns where the cell's outline rises through a height, and where it falls back through it.
fn chord(cell: Cell, heights: [F64], height: F64) -> (Position, Position)? {
  var rising: Position? = none, falling: Position? = none
  for from, corner in cell.corners {
    to = (from + 1) % cell.corners.size
    if (heights[from] < height) == (heights[to] < height) { continue }
    point = corner.mix(cell.corners[to], (height - heights[from]) / (heights[to] - heights[from]))
    if heights[from] < height { rising = point } else { falling = point }
  }

  (try falling, try rising)
}
