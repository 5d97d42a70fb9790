// Checks that cells tile a frame, less its clear areas, by measuring them.
import random
import vectors { vec2 }
import ./areas { Area }
import ./cells { Cell }
import ./films { Tip }
import ./frames { Frame }
import ./outlines { Outline }
import ./rays { Position }

type Wall = (Position, Position)

fn is_close(a: F64, b: F64) -> Bool { (a - b).abs() <= 1e-9 * b }

fn is_right_of(walls: [Wall], point: Position) -> Bool {
  walls.all(((from, to)) => (to - from).cross(point - from) > 0.0)
}

// How many times the walls go clockwise around a point.
pub fn winding(walls: [Wall], point: Position) -> Int {
  walls.sum(((from, to)) => {
    side = (to - from).cross(point - from)
    if from.y <= point.y < to.y and side > 0.0 {
      1
    } else if to.y <= point.y < from.y and side < 0.0 {
      -1
    } else {
      0
    }
  })
}

// An area's sides, clockwise.
fn sides_of(area: Area) -> List<Wall> {
  area.sides.map(side => side.ends()).map(((from, to)) => (to, from))
}

// The corners of the part of a convex shape that's to the right of a wall.
fn cut(corners: [Position], wall: Wall) -> List<Position> {
  var kept = List<Position>()
  for i, from in corners {
    to = corners[(i + 1) % corners.size]
    (a, b) = ((wall.1 - wall.0).cross(from - wall.0), (wall.1 - wall.0).cross(to - wall.0))
    if a >= 0.0 { kept.push(from) }
    if (a >= 0.0) != (b >= 0.0) { kept.push(from.mix(to, a / (a - b))) }
  }

  kept
}

// The area of a convex shape, less what each of these covers of it that no later one does.
fn uncovered(corners: [Position], covers: [List<Wall>]) -> F64 {
  var area = 0.0
  if corners.is_empty() { return area }
  for i, from in corners { area += from.cross(corners[(i + 1) % corners.size]) / 2.0 }
  for i, walls in covers {
    var part = copy corners
    for wall in walls { part = cut(part, wall) }
    area -= uncovered(part, covers[i + 1..])
  }

  area
}

pub fn expect_tiling(frame: Frame, tips: [Tip], cells: [Cell], areas: [Area] = []) {
  size = frame.size()
  (walls, covers) = (cells.map(cell => cell.walls()), areas.map(sides_of))
  var area = 0.0, wall_length = 0.0, needle_length = 0.0, border_length = 2.0 * (size.x + size.y)
  for (from, to) in walls.flat_map(some_walls => copy some_walls) {
    area += from.cross(to) / 2.0
    wall_length += (to - from).length()
  }

  for tip in tips { needle_length += (tip.end() - tip.origin()).length() }
  if not areas.is_empty() {
    outline = Outline(frame, areas)
    border_length = 0.0
    for segments in outline.along_frame + outline.along_areas {
      for (from, to) in segments.map(part => part.ends()) { border_length += (to - from).length() }
    }
  }

  // Every bit of needle has a cell on both sides, and every bit of border has one on one.
  left = uncovered([vec2(0.0, 0.0), vec2(size.x, 0.0), size, vec2(0.0, size.y)], covers)
  expect (area - left).abs() <= 1e-9 * size.x * size.y
  expect is_close(wall_length, 2.0 * needle_length + border_length)

  var rng = random.new(1)
  for _ in 0..50 {
    point = vec2(rng.float() * size.x, rng.float() * size.y)
    var holders = 0
    for i, cell in cells {
      turns = winding(walls[i], point)
      expect turns == 0 or turns == 1
      if cell.is_convex { expect is_right_of(walls[i], point) == (turns == 1) }
      holders += turns
    }

    expect holders == if covers.any(sides => is_right_of(sides, point)) { 0 } else { 1 }
  }

  // A hole that was given to the wrong cell could be too small for those points to find.
  for i, cell in cells {
    for hole in cell.holes {
      beside = hole[0].mix(hole[1], 0.5) + (hole[1] - hole[0]).perpendicular() * 1e-6
      expect winding(walls[i], beside) == 1
    }
  }
}
