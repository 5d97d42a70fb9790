// Squares laid over the frame, each listing the tips that pass near it, so that a tip is compared
// with its neighbors and not with every other. Two stretches that share a point share a square.
import ./frames { Frame }
import ./rays { Ray, Reach }

pub type Grid {
  pub readonly capacity: Size,  // How many tips it's sized for.
  pub readonly side: Int,
  columns: Int,
  rows: Int,
  squares: List<List<Size>>,
}

// There's about one square for each tip, however long and thin the frame is.
pub fn Grid.new(frame: Frame, capacity: Size) -> Grid {
  share = max(frame.width, frame.height).ceil_div(max(capacity, 1))
  even_side = (F64(share) * F64(min(frame.width, frame.height))).sqrt().to_int()
  side = max(share, even_side else panic("a frame's area isn't finite"))
  (columns, rows) = (frame.width / side + 1, frame.height / side + 1)
  Grid { capacity, side, columns, rows, squares: List.filled(columns * rows, List<Size>()) }
}

// Returns the first and last of `count` columns or rows that lie between two coordinates, with a
// unit to spare for their rounding. A stretch may run past the frame, where there are no squares.
fn Grid.span(self, a: Int, b: Int, count: Int) -> (Int, Int) {
  (max((min(a, b) - 1) / @side, 0), min((max(a, b) + 1) / @side, count - 1))
}

// Lists a tip in the squares around its path between two reaches, and returns the others there.
pub fn Grid.enter(edit self, tip: Size, ray: Ray, from: Reach, to: Reach) -> List<Size> {
  (x, y, velocity, pace) = (ray.origin.x, ray.origin.y, ray.velocity, ray.velocity.pace())
  (left, right) = @span(x + velocity.x * from / pace, x + velocity.x * to / pace, @columns)
  (top, bottom) = @span(y + velocity.y * from / pace, y + velocity.y * to / pace, @rows)

  var neighbors = List<Size>()
  for row in top..=bottom {
    for column in left..=right {
      edit square = @squares[row * @columns + column]
      neighbors.extend(square)
      square.push_unique(tip)
    }
  }

  neighbors.sort()
  neighbors.dedup()
  neighbors.retain(other => other != tip)
  neighbors
}

// Lists a tip along all of its path up to a reach.
pub fn Grid.enter_path(edit self, tip: Size, ray: Ray, until: Reach) {
  var from = 0
  while from < until {
    to = min(from + @side, until)
    _ = @enter(tip, ray, from, to)
    from = to
  }
}
