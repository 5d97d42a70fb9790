// Squares laid over the frame, each listing the tips that pass near it, so that a tip is compared
// with its neighbors and not with every other. Two stretches that share a point share a square.
part proofs/grids

import ./collisions { TipIndex }
import ./frames { Frame }
import ./rays { Point, Ray, Reach, Time }

pub type Grid {
  pub readonly frame: Frame,
  pub readonly capacity: Size,  // How many tips it's sized for.
  pub readonly side: Int,
  columns: Int,
  rows: Int,
  squares: List<List<TipIndex>>,
}
  claim @side >= 1 and @columns == @frame.width / @side + 1 and @rows == @frame.height / @side + 1

// Whether a tip is listed in the square that has this point.
pub spec fn Grid.lists(self, tip: TipIndex, point: Point) -> Bool {
  opaque

  @squares.get(point.y / @side * @columns + point.x / @side) is some(square) and square.has(tip)
}

// Whether this has all that an earlier grid listed.
pub spec fn Grid.keeps(self, earlier: Grid) -> Bool {
  @frame == earlier.frame and every tip: TipIndex {
    every point: Point {
      if earlier.lists(tip, point) { @lists(tip, point) }
    }
  }
}

// Whether a ray is between two reaches at a time, and in the frame.
pub spec fn is_on_stretch(frame: Frame, ray: Ray, from: Reach, to: Reach, time: Time) -> Bool {
  ray.time_at(from).rank() <= time.rank() < ray.time_at(to).rank() and frame.holds(ray, time)
}

// There's about one square for each tip, however long and thin the frame is.
pub fn Grid.new(frame: Frame, capacity: Size) -> Grid {
  claim result.frame == frame

  share = max(frame.width, frame.height).ceil_div(max(capacity, 1))
  even_side = (F64(share) * F64(min(frame.width, frame.height))).sqrt().to_int()
  side = max(share, even_side else panic("a frame's area isn't finite"))
  (columns, rows) = (frame.width / side + 1, frame.height / side + 1)
  Grid {
    frame,
    capacity,
    side,
    columns,
    rows,
    squares: List.filled(columns * rows, List<TipIndex>()),
  }
}

// Returns the first and last of `count` columns or rows that lie between two coordinates, with a
// unit to spare for their rounding. A stretch may run past the frame, where there are no squares.
fn Grid.span(self, a: Int, b: Int, count: Int) -> (Int, Int) {
  (max((min(a, b) - 1) / @side, 0), min((max(a, b) + 1) / @side, count - 1))
}

// Lists a tip in a block of squares, and returns the others there.
fn Grid.enter_squares(
  edit self,
  tip: TipIndex,
  left: Int,
  right: Int,
  top: Int,
  bottom: Int,
) -> List<TipIndex> {
  claim @side == old @side
  claim @keeps(old self)
  claim every point: Point {
    if left <= point.x / @side <= right and top <= point.y / @side <= bottom {
      @lists(tip, point) and every other: TipIndex {
        if other != tip and (old self).lists(other, point) { result.has(other) }
      }
    }
  }

  var neighbors = List<TipIndex>()
  for row in top..bottom + 1 {
    for column in left..right + 1 {
      invariant keeps_listings(old @squares, @squares)
      invariant every r in top..row {
        every c in left..right + 1 {
          is_visited(old @squares, @squares, r * @columns + c, tip, neighbors)
        }
      }

      invariant every c in left..column {
        is_visited(old @squares, @squares, row * @columns + c, tip, neighbors)
      }

      edit square = @squares[row * @columns + column]
      neighbors.extend(square)
      square.push_unique(tip)
    }
  }

  prove every point: Point {
    if left <= point.x / @side <= right and top <= point.y / @side <= bottom {
      is_visited(
        old @squares,
        @squares,
        point.y / @side * @columns + point.x / @side,
        tip,
        neighbors,
      )
    }
  }

  neighbors.sort()
  neighbors.dedup()
  neighbors.retain(other => other != tip)
  neighbors
}

// Lists a tip in the squares around its path between two reaches, and returns the others there.
pub fn Grid.enter(edit self, tip: TipIndex, ray: Ray, from: Reach, to: Reach) -> List<TipIndex> {
  claim @keeps(old self)

  // It's listed at every point of the stretch, and no tip that's listed at one of them is missed.
  claim every time: Time {
    if is_on_stretch(@frame, ray, from, to, time) { @lists(tip, rays.rounded_point(ray, time)) }
  }

  claim every time: Time {
    every other: TipIndex {
      if is_on_stretch(@frame, ray, from, to, time)
          and other != tip
          and (old self).lists(other, rays.rounded_point(ray, time)) {
        result.has(other)
      }
    }
  }

  (x, y, velocity, pace) = (ray.origin.x, ray.origin.y, ray.velocity, ray.velocity.pace())
  (left, right) = @span(x + velocity.x * from / pace, x + velocity.x * to / pace, @columns)
  (top, bottom) = @span(y + velocity.y * from / pace, y + velocity.y * to / pace, @rows)

  prove every time: Time {
    if is_on_stretch(@frame, ray, from, to, time) {
      left <= rays.rounded_point(ray, time).x / @side <= right
        and top <= rays.rounded_point(ray, time).y / @side <= bottom
    }
  } by {
    @spans_stretch(ray, from, to, time)
  }

  @enter_squares(tip, left, right, top, bottom)
}

// Lists a tip along all of its path up to a reach.
pub fn Grid.enter_path(edit self, tip: TipIndex, ray: Ray, until: Reach) {
  claim @keeps(old self)

  claim every time: Time {
    if is_on_stretch(@frame, ray, 0, until, time) { @lists(tip, rays.rounded_point(ray, time)) }
  }

  var from = 0
  while from < until {
    // The path is listed as far as `from`.
    invariant every time: Time {
      if is_on_stretch(@frame, ray, 0, from, time) { @lists(tip, rays.rounded_point(ray, time)) }
    }

    to = min(from + @side, until)
    _ = @enter(tip, ray, from, to)
    from = to
  }
}
