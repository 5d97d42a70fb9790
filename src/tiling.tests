// Checks that cells tile a frame, by measuring them.
import random
import vectors { vec2 }
import ./cells { Cell }
import ./films { Tip }
import ./frames { Frame }
import ./rays { Position }

fn is_close(a: F64, b: F64) -> Bool { (a - b).abs() <= 1e-9 * b }

fn holds(cell: Cell, point: Position) -> Bool {
  cell.walls().all(((from, to)) => (to - from).cross(point - from) > 0.0)
}

pub fn expect_tiling(frame: Frame, tips: [Tip], cells: [Cell]) {
  size = frame.size()
  var area = 0.0, wall_length = 0.0, needle_length = 0.0
  for (from, to) in cells.flat_map(cell => cell.walls()) {
    area += from.cross(to) / 2.0
    wall_length += (to - from).length()
  }

  for tip in tips { needle_length += (tip.end() - tip.origin()).length() }

  // Every bit of needle is a wall of two cells, and every bit of border is a wall of one.
  expect is_close(area, size.x * size.y)
  expect is_close(wall_length, 2.0 * (needle_length + size.x + size.y))

  var rng = random.new(1)
  for _ in 0..50 {
    point = vec2(rng.float() * size.x, rng.float() * size.y)
    expect cells.count(cell => holds(cell, point)) == 1
  }
}
