// Clear areas, as convex polygons in the exact arithmetic of rays.stet. An area includes its edge.
part proofs/areas

import ./rays { Ends, Point, Position, Ray, Time, Velocity }

// Part of a ray's path, including both ends.
pub data Stretch { from: Time, to: Time }

spec fn Stretch.has(self, time: Time) -> Bool { @from.rank() <= time.rank() <= @to.rank() }

pub data Segment { ray: Ray, stretch: Stretch }

pub fn Segment.ends(self) -> Ends {
  (@ray.spot_at(@stretch.from).position(), @ray.spot_at(@stretch.to).position())
}

// The sides run counterclockwise on the page. So the area is on their left, and the patterned glass
// is on their right, as it is for the frame's sides.
pub type Area { pub readonly sides: List<Segment> }

// Whether a ray is in the area or on its edge, at a time.
pub spec fn Area.holds(self, ray: Ray, time: Time) -> Bool {
  opaque

  every side in @sides { is_left_of(side.ray, ray, time) }
}

spec fn is_left_of(side: Ray, ray: Ray, time: Time) -> Bool {
  opaque

  rays.leftward(ray, time, side) >= 0
}

// Its velocity is in lowest terms, so `==` tells whether two segments go the same way.
fn segment_between(from: Point, to: Point) -> Segment {
  (dx, dy) = (to.x - from.x, to.y - from.y)
  steps = dx.gcd(dy)
  Segment {
    ray: Ray { origin: from, start: 0, velocity: Velocity { x: dx / steps, y: dy / steps } },
    stretch: Stretch { from: Time.at(0), to: Time { numerator: steps, denominator: 1 } },
  }
}

fn segments_around(corners: [Point]) -> List<Segment> {
  List.filled_by(corners.size, i => segment_between(corners[i], corners[(i + 1) % corners.size]))
}

// Returns the area inside some corners, which may go either way round. It's none if they have a
// dent, crossing sides or no area. Each side's direction has to fit in a Velocity, in lowest terms.
pub fn Area.of(corners: [Point]) -> Area? {
  var ring = copy corners
  ring.dedup()
  if ring.first() == ring.last() { _ = ring.pop() }

  // A convex polygon only ever turns one way, and goes round once.
  var bends = List<Point>(), turns = Set<Int>(), half_turns = 0
  sides = segments_around(ring)
  for i, side in sides {
    next = sides[(i + 1) % sides.size].ray
    if next.velocity == side.ray.velocity { continue }
    bends.push(next.origin)
    turns.add(side.ray.velocity.cross(next.velocity).sign())
    half_turns += side.ray.velocity.half_turns_to(next.velocity)
  }

  if turns.size != 1 or half_turns.abs() != 2 { return none }
  if half_turns > 0 { bends.reverse() }
  Area { sides: segments_around(bends) }
}

// Returns the part of a stretch that's on a side's line or to the left of it.
fn Stretch.left_of(self, side: Ray, ray: Ray) -> Stretch? {
  claim if @lies_on(ray) {
    every time: Time {
      (result is some(part) and part.has(time)) == (@has(time) and is_left_of(side, ray, time))
    }
  }

  claim if @lies_on(ray) and result is some(part) {
    part.lies_on(ray) and (part.from == @from or rays.crosses_line(ray, part.from, side))
  }

  // How far the ray starts to the left, and how fast it moves to the right.
  depth = side.velocity.y * (ray.origin.x - side.origin.x)
    - side.velocity.x * (ray.origin.y - side.origin.y)
  rate = side.velocity.cross(ray.velocity)

  prove every time: Time {
    if Time.at(ray.start).rank() <= time.rank() {
      (if depth >= 0 and rate <= 0 { is_left_of(side, ray, time) })
        and if depth < 0 and rate >= 0 { not is_left_of(side, ray, time) }
    }
  } by {
    keeps_to_one_side(side, ray, depth, rate, time)
  }

  if depth >= 0 and rate <= 0 { return self }
  if rate == 0 { return none }
  crossing = try ray.time_after(depth, rate)
  proof changes_sides_once(side, ray, depth, rate, crossing, crossing)
  prove every time: Time {
    is_left_of(side, ray, time)
      == if rate > 0 { time.rank() <= crossing.rank() } else { crossing.rank() <= time.rank() }
  } by {
    changes_sides_once(side, ray, depth, rate, crossing, time)
  }

  if rate > 0 {
    if crossing.is_before(@from) { return none }
    if crossing.is_before(@to) { Stretch { from: @from, to: crossing } } else { self }
  } else {
    if @to.is_before(crossing) { return none }
    if @from.is_before(crossing) { Stretch { from: crossing, to: @to } } else { self }
  }
}

// Returns the part of a segment that's in the area, which may be a single point.
pub fn Area.overlap(self, segment: Segment) -> Stretch? {
  spec ray = segment.ray
  spec whole = segment.stretch
  claim if whole.lies_on(ray) {
    every time: Time {
      (result is some(part) and part.has(time)) == (whole.has(time) and @holds(ray, time))
    }
  }

  claim if whole.lies_on(ray) and result is some(part) {
    part.lies_on(ray) and (part.from == whole.from or @is_crossed(ray, part.from))
  }

  var inside = segment.stretch
  for done, side in @sides {
    invariant if whole.lies_on(ray) {
      every time: Time {
        inside.has(time)
          == (whole.has(time) and every i in 0..done { is_left_of(@sides[i].ray, ray, time) })
      }
    }

    inside = try inside.left_of(side.ray, segment.ray)
  }

  inside
}

// A ray touches the area with this number, at this time.
pub data Touch { area: Size, time: Time }

// Returns where a ray first touches an area, if it does by `until`. Of several, it's the lowest.
pub fn first_touch(areas: [Area], ray: Ray, until: Time) -> Touch? {
  proved require Time.at(ray.start).rank() <= until.rank()

  claim is_first_touch(areas, ray, until, result)

  path = Segment { ray, stretch: Stretch { from: Time.at(ray.start), to: until } }
  var first: Touch? = none
  for number, area in areas {
    // `first` is a touch of one of the areas so far.
    invariant if first is some(touch) { is_touch(areas, ray, until, touch) and touch.area < number }

    // None of them is touched sooner.
    invariant every other in 0..number { is_no_sooner(areas, other, ray, until, first) }

    inside = area.overlap(path) else continue
    if first is some(earlier) and not inside.from.is_before(earlier.time) { continue }
    first = Touch { area: number, time: inside.from }
  }

  first
}
