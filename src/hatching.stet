// Fills a cell with lines that run along its longest wall.
import ./cells { Cell }
import ./rays { Ends, Position }

// How a cell lies on its longest wall. `along` is a unit vector. `base` is the start of that wall,
// moved back level with any of the cell that's behind it, and the farthest corner is `depth` above.
pub data Grain { base: Position, along: Position, depth: F64 }

fn Grain.height_of(self, point: Position) -> F64 { @along.cross(point - @base) }

// Of equal walls, this takes the first.
pub fn grain_of(cell: Cell) -> Grain {
  longest = cell.walls().max_by(((from, to)) => (to - from).length())
  (start, end) = longest else panic("a cell has no walls")

  // A cell can be so small that its corners round to one point. Its depth is then 0.
  along = (end - start).normalize_or_zero()
  heights = cell.corners.map(corner => along.cross(corner - start))
  (some(low), some(high)) = (heights.min(), heights.max()) else panic("a cell has no corners")
  if cell.is_convex { return Grain { base: start, along, depth: high } }
  Grain { base: start + along.perpendicular() * low, along, depth: high - low }
}

// Returns the ends of each line. The spacing is stretched or squeezed so that the lines divide the
// cell evenly, and even a narrow cell gets one. In a cell that bends or has a hole, a line is left
// out beside a wall whose ends are both within `margin` of it, unless that would leave no hatching.
pub fn hatch(cell: Cell, spacing: F64, margin: F64 = 0.0) -> List<Ends> {
  grain = grain_of(cell)
  bands = max(2, (grain.depth / spacing).round().to_int() else panic("the spacing is too small"))
  levels = List.filled_by(bands - 1, line => grain.depth * F64(line + 1) / F64(bands))
  if not cell.is_convex {
    lines = broken_lines(cell, grain, levels, margin)
    return if lines.is_empty() { broken_lines(cell, grain, levels, 0.0) } else { lines }
  }

  heights = cell.corners.map(corner => grain.height_of(corner))
  levels.filter_map(height => chord(cell, heights, height))
}

// Returns where a convex cell's outline rises through a height, and where it falls back through it.
fn chord(cell: Cell, heights: [F64], height: F64) -> Ends? {
  var rising: Position? = none, falling: Position? = none
  for from, corner in cell.corners {
    to = (from + 1) % cell.corners.size
    if (heights[from] < height) == (heights[to] < height) { continue }
    point = corner.mix(cell.corners[to], (height - heights[from]) / (heights[to] - heights[from]))
    if heights[from] < height { rising = point } else { falling = point }
  }

  (try falling, try rising)
}

// The SVG can't tell apart two points that are closer than this, in millimeters.
const resolution = 0.0001

// A point on a hatch line, and how far along the grain it is.
data Mark { distance: F64, at: Position }

fn Grain.mark(self, at: Position) -> Mark { Mark { distance: @along.dot(at - @base), at } }

// Where the walls meet one level. A graze is the stretch beside a wall that lies along it, or just
// a corner on it.
type Contacts { crossings: List<Mark> = [], grazes: List<(Mark, Mark)> = [] }

// A run of walls makes one graze, since a wide margin can put all of them beside every level.
fn Contacts.add_graze(edit self, a: Mark, b: Mark) {
  (near, far) = if a.distance < b.distance { (a, b) } else { (b, a) }
  if edit @grazes.last() is some(run)
      and near.distance <= run.1.distance
      and run.0.distance <= far.distance {
    if near.distance < run.0.distance { run.0 = near }
    if far.distance > run.1.distance { run.1 = far }
  } else {
    @grazes.push((near, far))
  }
}

// Hatches a cell that bends or has a hole, where a line may leave the cell and come back.
fn broken_lines(cell: Cell, grain: Grain, levels: [F64], margin: F64) -> List<Ends> {
  // It's less in a hairline cell, which would otherwise be all wall.
  slack = min(resolution, grain.depth / 1000.0)
  reach = max(margin, slack)
  var contacts = List.filled(levels.size, Contacts {})
  for (from, to) in cell.walls() {
    (from_height, to_height) = (grain.height_of(from), grain.height_of(to))
    first = levels.partition_point(level => level < min(from_height, to_height) - reach)
    end = levels.partition_point(level => level <= max(from_height, to_height) + reach)
    for line in first..end {
      (a, b) = (from_height - levels[line], to_height - levels[line])
      if (a < 0.0) != (b < 0.0) {
        contacts[line].crossings.push(grain.mark(from.mix(to, a / (a - b))))
      }

      if a.abs() > reach { continue }
      near = grain.mark(from - grain.along.perpendicular() * a)
      far = if b.abs() > reach { near } else { grain.mark(to - grain.along.perpendicular() * b) }

      // A mere corner, or a wall that's square to the line, only ends it by touching it.
      if a.abs() > slack and (far.distance - near.distance).abs() <= slack { continue }
      contacts[line].add_graze(near, far)
    }
  }

  contacts.flat_map(level => level.pieces(slack))
}

// A line is in the cell from each odd crossing to the next, apart from where it grazes a wall.
fn Contacts.pieces(self, slack: F64) -> List<Ends> {
  grazes = @grazes.sorted_by(((near, _)) => near.distance)
  var pieces = List<Ends>()
  for pair in @crossings.sorted_by(mark => mark.distance).chunks(2) {
    var from = pair[0]
    to = pair[1]
    for (near, far) in grazes {
      if near.distance >= to.distance - slack { break }
      if near.distance > from.distance + slack { pieces.push((from.at, near.at)) }
      if far.distance > from.distance { from = far }
    }

    if to.distance > from.distance + slack { pieces.push((from.at, to.at)) }
  }

  pieces
}
