// A cell's grain runs along its longest wall. Its hatching and its colors both follow that.
import ./cells { Cell }
import ./rays { Position }

// How a cell lies on its longest wall. `along` is a unit vector. `base` is the start of that wall,
// moved back level with any of the cell that's behind it, and the farthest corner is `depth` above.
pub data Grain { base: Position, along: Position, depth: F64 }

pub fn Grain.height_of(self, point: Position) -> F64 { @along.cross(point - @base) }

// Of equal walls, this takes the first.
pub fn grain_of(cell: Cell) -> Grain {
  longest = cell.walls().max_by(((from, to)) => (to - from).length())
  (start, end) = longest else panic("a cell has no walls")

  // A cell can be so small that its corners round to one point. Its depth is then 0.
  along = (end - start).normalize_or_zero()
  heights = cell.corners.map(corner => along.cross(corner - start))
  (some(low), some(high)) = (heights.min(), heights.max()) else panic("a cell has no corners")
  if cell.is_convex { return Grain { base: start, along, depth: high } }
  Grain { base: start + along.perpendicular() * low, along, depth: high - low }
}

// Returns the height of each hatch line, from the lowest. The spacing is stretched or squeezed so
// that they divide the cell evenly, and even a narrow cell gets one.
pub fn Grain.levels(self, spacing: F64) -> List<F64> {
  bands = max(2, (@depth / spacing).round().to_int() else panic("the spacing is too small"))
  List.filled_by(bands - 1, line => @depth * F64(line + 1) / F64(bands))
}
