// Hatches a cell that bends or has a hole, where a line may leave the cell and come back.
//
// A line is in the cell from each odd crossing of a wall to the next, apart from its gaps. It has a
// gap for the stretch beside each wall that's near it, and one with no length at each corner that
// it touches.
import ./cells { Cell }
import ./grains { Grain }
import ./measures { Length, resolution }
import ./rays { Ends, Position }

// Two points touch if they're within `touching` of each other, and a wall is near a line if both
// its ends are within `near` of it.
data Tolerances { touching: F64, near: F64 }

// It's less in a hairline cell, which would otherwise be all wall.
fn touching_distance(grain: Grain) -> F64 { min(resolution, grain.depth / 1000.0) }

// Leaves out what would be cut under a wall's own line.
pub fn clear_of_walls(cell: Cell, grain: Grain, levels: [F64], wall_width: Length) -> List<Ends> {
  // The extra is so that a wall at exactly half the width counts, however the floats are rounded.
  near = wall_width / 2.0 + 1e-9
  lines(cell, grain, levels, Tolerances { touching: touching_distance(grain), near })
}

// Only leaves out what the SVG would put right on a wall.
pub fn up_to_walls(cell: Cell, grain: Grain, levels: [F64]) -> List<Ends> {
  touching = touching_distance(grain)
  lines(cell, grain, levels, Tolerances { touching, near: touching })
}

fn lines(cell: Cell, grain: Grain, levels: [F64], tolerances: Tolerances) -> List<Ends> {
  walls =
    cell.walls().map(((from, to)) => Wall { from: corner(grain, from), to: corner(grain, to) })
  crossings = crossings_by_level(walls, grain, levels)
  gaps = gaps_by_level(walls, grain, levels, tolerances)
  var pieces = List<Ends>()
  for line in 0..levels.size {
    pieces.append(pieces_between(crossings[line], gaps[line], tolerances.touching))
  }

  pieces
}

// One end of a wall, and its height across the grain.
data Corner { at: Position, height: F64 }

fn corner(grain: Grain, at: Position) -> Corner { Corner { at, height: grain.height_of(at) } }

fn Corner.is_within(self, distance: F64, level: F64) -> Bool { (@height - level).abs() <= distance }

data Wall { from: Corner, to: Corner }

// Returns the first of the levels that a wall comes within a distance of, and the one after the
// last.
fn Wall.levels_within(self, distance: F64, levels: [F64]) -> (Size, Size) {
  (low, high) = (min(@from.height, @to.height) - distance, max(@from.height, @to.height) + distance)
  (levels.partition_point(level => level < low), levels.partition_point(level => level <= high))
}

// A point on a hatch line, and how far along the grain it is.
data Mark { distance: F64, at: Position }

fn mark(grain: Grain, at: Position) -> Mark {
  Mark { distance: grain.along.dot(at - grain.base), at }
}

// The point of a hatch line that's nearest to a corner.
fn Corner.mark_on(self, level: F64, grain: Grain) -> Mark {
  mark(grain, @at - grain.along.perpendicular() * (@height - level))
}

// A corner that's exactly on a level counts as above it, so each level has an even number.
fn crossings_by_level(walls: [Wall], grain: Grain, levels: [F64]) -> List<List<Mark>> {
  var crossings = List.filled(levels.size, List<Mark>())
  for wall in walls {
    (first, end) = wall.levels_within(0.0, levels)
    for line in first..end {
      (a, b) = (wall.from.height - levels[line], wall.to.height - levels[line])
      if (a < 0.0) == (b < 0.0) { continue }
      crossings[line].push(mark(grain, wall.from.at.mix(wall.to.at, a / (a - b))))
    }
  }

  for edit marks in crossings { marks.sort_by(crossing => crossing.distance) }
  crossings
}

// Part of a hatch line that isn't cut.
data Gap { start: Mark, end: Mark }

fn gaps_by_level(
  walls: [Wall],
  grain: Grain,
  levels: [F64],
  tolerances: Tolerances,
) -> List<List<Gap>> {
  var gaps = List.filled(levels.size, List<Gap>())
  for wall in walls {
    (first, end) = wall.levels_within(tolerances.near, levels)
    for line in first..end {
      gap = gap_beside(wall, levels[line], grain, tolerances)
        else gap_at(wall.from, levels[line], grain, tolerances)
        else continue
      add_gap(edit gaps[line], gap)
    }
  }

  for edit on_line in gaps { on_line.sort_by(gap => gap.start.distance) }
  gaps
}

// Returns the stretch of a line that's beside a wall, if the wall is near it.
fn gap_beside(wall: Wall, level: F64, grain: Grain, tolerances: Tolerances) -> Gap? {
  Tolerances { touching, near } = tolerances
  if not (wall.from.is_within(near, level) and wall.to.is_within(near, level)) { return none }
  (a, b) = (wall.from.mark_on(level, grain), wall.to.mark_on(level, grain))

  // A wall that's square to the line has no stretch, and only ends the line by touching it.
  is_square = (b.distance - a.distance).abs() <= touching
  if is_square and not wall.from.is_within(touching, level) { return none }
  if a.distance < b.distance { Gap { start: a, end: b } } else { Gap { start: b, end: a } }
}

// Returns the point at which a line ends and starts again, if it touches a corner.
fn gap_at(corner: Corner, level: F64, grain: Grain, tolerances: Tolerances) -> Gap? {
  if not corner.is_within(tolerances.touching, level) { return none }
  point = corner.mark_on(level, grain)
  Gap { start: point, end: point }
}

// A run of walls makes one gap, since a wide line can put all of them beside every level.
fn add_gap(edit gaps: List<Gap>, gap: Gap) {
  if edit gaps.last() is some(run)
      and gap.start.distance <= run.end.distance
      and run.start.distance <= gap.end.distance {
    if gap.start.distance < run.start.distance { run.start = gap.start }
    if gap.end.distance > run.end.distance { run.end = gap.end }
  } else {
    gaps.push(gap)
  }
}

// Returns what's cut of one line, given its crossings and gaps in order. A piece whose two ends
// would touch is dropped.
fn pieces_between(crossings: [Mark], gaps: [Gap], touching: F64) -> List<Ends> {
  var pieces = List<Ends>()
  for pair in crossings.chunks(2) {
    var from = pair[0]
    to = pair[1]
    for gap in gaps {
      if gap.start.distance >= to.distance - touching { break }
      if gap.start.distance > from.distance + touching { pieces.push((from.at, gap.start.at)) }
      if gap.end.distance > from.distance { from = gap.end }
    }

    if to.distance > from.distance + touching { pieces.push((from.at, to.at)) }
  }

  pieces
}
