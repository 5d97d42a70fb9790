// Fills a cell with lines that run along its longest wall.
import ./broken_lines
import ./cells { Cell }
import ./grains { Grain }
import ./measures { Length }
import ./rays { Ends, Position }

// Returns the lines to cut. In a cell that bends or has a hole, none is cut under the line that's
// drawn for a wall, unless that would leave no hatching.
pub fn hatch(cell: Cell, grain: Grain, spacing: F64, wall_width: Length) -> List<Ends> {
  if not cell.is_convex {
    lines = broken_lines.clear_of_walls(cell, grain, grain.levels(spacing), wall_width)
    if not lines.is_empty() { return lines }
  }

  fill(cell, grain, spacing)
}

// Returns the lines that would fill a cell if its walls had no width.
pub fn fill(cell: Cell, grain: Grain, spacing: F64) -> List<Ends> {
  levels = grain.levels(spacing)
  if not cell.is_convex { return broken_lines.up_to_walls(cell, grain, levels) }

  // Nearly every cell is convex, and there a level is one line that nothing may break or shorten.
  // So it needs none of the lists, the sorting or the tolerances of broken_lines.stet.
  heights = cell.corners.map(corner => grain.height_of(corner))
  levels.filter_map(level => chord(cell, heights, level))
}

// Returns where a convex cell's outline rises through a height, and where it falls back through it.
fn chord(cell: Cell, heights: [F64], height: F64) -> Ends? {
  var rising: Position? = none, falling: Position? = none
  for from, corner in cell.corners {
    to = (from + 1) % cell.corners.size
    if (heights[from] < height) == (heights[to] < height) { continue }
    point = corner.mix(cell.corners[to], (height - heights[from]) / (heights[to] - heights[from]))
    if heights[from] < height { rising = point } else { falling = point }
  }

  (try falling, try rising)
}
