import random

fn points(pairs: [(Int, Int)]) -> List<Point> { pairs.map(((x, y)) => Point { x, y }) }

fn corners_of(area: Area) -> List<(Int, Int)> {
  area.sides.map(side => (side.ray.origin.x, side.ray.origin.y))
}

test "corners may go either way round, lie on a side or be repeated" {
  given: List<(Int, Int)> = each(
    [(0, 0), (4, 0), (0, 4)],
    [(0, 0), (4, 0), (0, 4), (0, 0)],
    [(2, 2), (1, 3), (0, 4), (0, 0), (4, 0)],
    [(0, 0), (0, 0), (4, 0), (4, 0), (0, 4), (0, 0), (0, 0)],
  )

  area =
    Area.of(points(if each(false, true) { given.reversed() } else { given })) else panic("refused")
  expect corners_of(area).sorted() == [(0, 0), (0, 4), (4, 0)]
  expect area.sides[0].ray.velocity.cross(area.sides[1].ray.velocity) < 0
}

test "a dent, crossing sides or no area is refused" {
  given: List<(Int, Int)> = each(
    [],
    [(1, 1)],
    [(1, 1), (1, 1), (1, 1)],
    [(0, 0), (4, 4)],
    [(0, 0), (2, 2), (4, 4)],
    [(0, 0), (8, 0), (4, 2), (8, 8), (0, 8)],
    [(0, 0), (4, 4), (4, 0), (0, 4)],
    [(15, 2), (20, 16), (7, 7), (23, 7), (10, 16)],
    [(0, 0), (4, 0), (0, 4), (0, 0), (4, 0), (0, 4)],
    [(0, 0), (4, 0), (2, 0), (4, 0), (0, 4)],
    [(0, 0), (6, 0), (4, 0), (0, 4)],
  )

  expect Area.of(points(given)) is none and Area.of(points(given.reversed())) is none
}

// Positive if `c` is to the right of the way from `a` to `b`.
fn bearing(a: Point, b: Point, c: Point) -> Int {
  (b.x - a.x) * (c.y - a.y) - (b.y - a.y) * (c.x - a.x)
}

fn bearings(corners: [Point], point: Point) -> List<Int> {
  List.filled_by(corners.size, i => bearing(corners[i], corners[(i + 1) % corners.size], point))
}

fn any_corners(edit rng: random.Rng) -> List<Point> {
  List.filled_by(rng.between(3, 6), _ => Point { x: rng.between(-2, 2), y: rng.between(-2, 2) })
}

test "distinct corners make an area just when they're all on one hand of every side" {
  var rng = random.new(1), accepted = 0
  for _ in 0..20_000 {
    corners = any_corners(edit rng)
    if Set.of(corners).size < corners.size { continue }
    hands = Set.of(corners.flat_map(corner => bearings(corners, corner)).map(n => n.sign()))
    next = List.filled_by(corners.size, i => corners[(i + 1) % corners.size])
    steps = List.filled_by(corners.size, i => (next[i].x - corners[i].x, next[i].y - corners[i].y))
    doubles_back =
      steps.any(a => steps.any(b => a.0 * b.1 == a.1 * b.0 and a.0 * b.0 + a.1 * b.1 < 0))
    if Area.of(corners) is not none {
      expect hands.size == 2
      accepted += 1
    } else {
      expect hands.size != 2 or doubles_back
    }
  }

  expect accepted > 3000
}

test "an overlap has just the points of a segment that are in the area or on its edge" {
  var rng = random.new(each(0..3000))
  corners = any_corners(edit rng)
  area = Area.of(corners) else return
  origin = Point { x: rng.between(-3, 3), y: rng.between(-3, 3) }
  velocity = Velocity { x: rng.between(-2, 2), y: rng.between(1, 2) }
  ray = Ray {
    origin,
    start: 5,
    velocity: if rng.chance(0.5) { velocity } else { velocity.reversed() },
  }

  (from, to) = (rng.between(5, 6), rng.between(6, 9))
  overlap = area.overlap(Segment { ray, stretch: Stretch { from: Time.at(from), to: Time.at(to) } })

  // In sixtieths of a unit and of a tick.
  fine = corners.map(corner => Point { x: 60 * corner.x, y: 60 * corner.y })
  for age in 0..300 {
    at = Point { x: 60 * origin.x + ray.velocity.x * age, y: 60 * origin.y + ray.velocity.y * age }
    is_inside = bearings(fine, at).all(n => n >= 0) or bearings(fine, at).all(n => n <= 0)
    time = Time { numerator: 300 + age, denominator: 60 }
    expect (overlap is some(part) and not time.is_before(part.from) and not part.to.is_before(time))
      == (is_inside and 60 * from <= 300 + age <= 60 * to)
  }
}
