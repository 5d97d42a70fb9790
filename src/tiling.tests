// Checks that cells tile a frame, less its clear areas, and that lines hatch a cell, by measuring.
import random
import vectors { vec2 }
import ./areas { Area }
import ./cells { Cell, enclosed_cells }
import ./frames { Frame }
import ./outlines { Outline }
import ./patterns { Pattern }
import ./rays { Ends, Position }
import ./samples { kept_tips }

fn is_close(a: F64, b: F64) -> Bool { (a - b).abs() <= 1e-9 * b }

fn is_right_of(walls: [Ends], point: Position) -> Bool {
  walls.all(((from, to)) => (to - from).cross(point - from) > 0.0)
}

// How many times the walls go clockwise around a point.
fn winding(walls: [Ends], point: Position) -> Int {
  walls.sum(((from, to)) => {
    side = (to - from).cross(point - from)
    if from.y <= point.y < to.y and side > 0.0 {
      1
    } else if to.y <= point.y < from.y and side < 0.0 {
      -1
    } else {
      0
    }
  })
}

// An area's sides, clockwise.
fn sides_of(area: Area) -> List<Ends> {
  area.sides.map(side => side.ends()).map(((from, to)) => (to, from))
}

// The corners of the part of a convex shape that's to the right of a wall.
fn cut(corners: [Position], wall: Ends) -> List<Position> {
  var kept = List<Position>()
  for i, from in corners {
    to = corners[(i + 1) % corners.size]
    (a, b) = ((wall.1 - wall.0).cross(from - wall.0), (wall.1 - wall.0).cross(to - wall.0))
    if a >= 0.0 { kept.push(from) }
    if (a >= 0.0) != (b >= 0.0) { kept.push(from.mix(to, a / (a - b))) }
  }

  kept
}

// The area of a convex shape, less what each of these covers of it that no later one does.
fn uncovered(corners: [Position], covers: [List<Ends>]) -> F64 {
  var area = 0.0
  if corners.is_empty() { return area }
  for i, from in corners { area += from.cross(corners[(i + 1) % corners.size]) / 2.0 }
  for i, walls in covers {
    var part = copy corners
    for wall in walls { part = cut(part, wall) }
    area -= uncovered(part, covers[i + 1..])
  }

  area
}

// Finds a pattern's cells, and checks that they tile the glass.
pub fn expect_tiling(frame: Frame, pattern: Pattern, areas: [Area] = []) {
  (size, outline) = (frame.size(), Outline(frame, areas))
  cells = enclosed_cells(outline, pattern)
  (walls, covers) = (cells.map(cell => cell.walls()), areas.map(sides_of))
  var area = 0.0, wall_length = 0.0, needle_length = 0.0, border_length = 2.0 * (size.x + size.y)
  for (from, to) in walls.flat_map(some_walls => copy some_walls) {
    area += from.cross(to) / 2.0
    wall_length += (to - from).length()
  }

  for tip in kept_tips(pattern) { needle_length += (tip.end() - tip.origin()).length() }
  if not areas.is_empty() {
    border_length = 0.0
    for segments in outline.along_frame + outline.along_areas {
      for (from, to) in segments.map(part => part.ends()) { border_length += (to - from).length() }
    }
  }

  // Every bit of needle has a cell on both sides, and every bit of border has one on one.
  left = uncovered([vec2(0.0, 0.0), vec2(size.x, 0.0), size, vec2(0.0, size.y)], covers)
  expect (area - left).abs() <= 1e-9 * size.x * size.y
  expect is_close(wall_length, 2.0 * needle_length + border_length)

  var rng = random.new(1)
  for _ in 0..50 {
    point = vec2(rng.float() * size.x, rng.float() * size.y)
    var holders = 0
    for i, cell in cells {
      turns = winding(walls[i], point)
      expect turns == 0 or turns == 1
      if cell.is_convex { expect is_right_of(walls[i], point) == (turns == 1) }
      holders += turns
    }

    expect holders == if covers.any(sides => is_right_of(sides, point)) { 0 } else { 1 }
  }

  // A hole that was given to the wrong cell could be too small for those points to find.
  for i, cell in cells {
    for hole in cell.holes {
      beside = hole[0].mix(hole[1], 0.5) + (hole[1] - hole[0]).perpendicular() * 1e-6
      expect winding(walls[i], beside) == 1
    }
  }
}

fn distance_to(wall: Ends, point: Position) -> F64 {
  (from, to) = wall
  if from == to { return (point - from).length() }
  share = (to - from).dot(point - from) / (to - from).length_squared()
  (from.mix(to, share.clamp(0.0, 1.0)) - point).length()
}

pub fn touches(walls: [Ends], point: Position, slack: F64) -> Bool {
  walls.any(wall => distance_to(wall, point) <= slack)
}

// Whether the ends of `b` are well apart on either side of the line through `a`.
fn straddles(a: Ends, b: Ends, slack: F64) -> Bool {
  heights = [b.0, b.1].map(end => (a.1 - a.0).normalize_or_zero().cross(end - a.0))
  min(heights[0], heights[1]) < -slack and max(heights[0], heights[1]) > slack
}

// Whether the lines lie in order on levels that run along a wall and divide the cell evenly, and
// cover each level once wherever it's in the cell. A convex cell has one line on each.
fn fills(cell: Cell, lines: [Ends], wall: Ends, spacing: F64, slack: F64) -> Bool {
  walls = cell.walls()
  along = (wall.1 - wall.0).normalize_or_zero()
  heights = walls.map(((corner, _)) => along.cross(corner - wall.0)).sorted()
  reaches = walls.map(((corner, _)) => along.dot(corner - wall.0)).sorted()
  (low, depth) = (heights[0], heights[heights.size - 1] - heights[0])

  // A depth that's about halfway between two numbers of bands may go either way.
  leeway = min(slack, spacing / 1000.0)
  [-leeway, leeway].any(error => {
    bands = max(2, ((depth + error) / spacing).round().to_int() else panic("too many bands"))
    var rng = random.new(1), placed = 0
    for band in 1..bands {
      level = low + depth * F64(band) / F64(bands)
      pieces = lines.filter(((from, to)) => {
        [from, to].all(end => (along.cross(end - wall.0) - level).abs() <= slack)
      })

      if cell.is_convex and pieces.size != 1 { return false }
      if lines[placed..].first_items(pieces.size) != pieces { return false }
      placed += pieces.size
      for _ in 0..8 {
        reach = reaches[0] + (reaches[reaches.size - 1] - reaches[0]) * rng.float()
        point = wall.0 + along * reach + along.perpendicular() * level
        if touches(walls, point, 3.0 * slack) { continue }
        covering = pieces.count(piece => distance_to(piece, point) <= slack)
        if covering != winding(walls, point) { return false }
      }
    }

    placed == lines.size
  })
}

// `slack` is what the rounding of the cell's corners and of the lines can add up to.
pub fn expect_hatching(cell: Cell, lines: [Ends], spacing: F64, slack: F64) {
  walls = cell.walls()
  longest = walls.map(((from, to)) => (to - from).length()).max() else panic("no walls")
  expect lines.size >= 1
  expect walls.any(wall => {
    (wall.1 - wall.0).length() >= longest - slack and fills(cell, lines, wall, spacing, slack)
  })

  for line in lines {
    expect line.0 != line.1 and touches(walls, line.0, slack) and touches(walls, line.1, slack)
    for wall in walls {
      expect not (straddles(line, wall, slack) and straddles(wall, line, slack))

      // Nor does it go on past a corner.
      ends_there = [line.0, line.1].any(end => (end - wall.0).length() <= 10.0 * slack)
      expect ends_there or distance_to(line, wall.0) > slack / 100.0
    }

    middle = line.0.mix(line.1, 0.5)
    if (line.1 - line.0).length() > 100.0 * slack {
      expect winding(walls, middle) == 1 and not touches(walls, middle, slack / 100.0)
    }
  }
}
