// The panel's border.
part proofs/frames

import ./rays { Meeting, Point, Position, Ray, Time, Velocity, scaled_x, scaled_y }

// There has to be room for a point between the two sides.
pub type Extent = Int where 2 <= it <= 100_000_000_000

pub data Frame { width: Extent, height: Extent }

pub type Side = top | right | bottom | left

// The bottom right corner.
pub fn Frame.size(self) -> Position { Point { x: @width, y: @height }.position() }

// A point on the border itself isn't inside.
pub fn Frame.surrounds(self, point: Point) -> Bool {
  0 < point.x < @width and 0 < point.y < @height
}

// A side as a ray that runs clockwise from its corner, so that the points on it can be put in order
// just as a needle's are. Its times are distances from that corner.
pub fn Frame.ray(self, side: Side) -> Ray {
  (x, y, dx, dy) = match side {
    :top => (0, 0, 1, 0)
    :right => (@width, 0, 0, 1)
    :bottom => (@width, @height, -1, 0)
    :left => (0, @height, 0, -1)
  }

  Ray { origin: Point { x, y }, start: 0, velocity: Velocity { x: dx, y: dy } }
}

pub fn Frame.length(self, side: Side) -> Extent {
  if side is :top | :bottom { @width } else { @height }
}

// How far a ray is inside a side's line at a time, multiplied by that time's denominator.
pub spec fn Frame.clearance(self, side: Side, ray: Ray, time: Time) -> Int {
  match side {
    :top => scaled_y(ray, time)
    :right => @width * time.denominator - scaled_x(ray, time)
    :bottom => @height * time.denominator - scaled_y(ray, time)
    :left => scaled_x(ray, time)
  }
}

// Whether a ray is inside the frame or on its border, at a time.
pub spec fn Frame.holds(self, ray: Ray, time: Time) -> Bool {
  opaque

  @clearance(:top, ray, time) >= 0
    and @clearance(:right, ray, time) >= 0
    and @clearance(:bottom, ray, time) >= 0
    and @clearance(:left, ray, time) >= 0
}

// Whether a ray from inside meets a side between its corners, and so leaves the frame there.
pub spec fn Frame.is_exit(self, ray: Ray, side: Side, meeting: Meeting) -> Bool {
  opaque

  claim if result {
    @surrounds(ray.origin) and Time.at(ray.start).rank() <= meeting.time.rank()
  }

  @surrounds(ray.origin)
    and rays.same_place(ray, meeting.time, @ray(side), meeting.other_time)
    and @holds(ray, meeting.time)
}

// Returns the side that a ray crosses first. A corner counts as the side that's first in Side.
fn Frame.first_crossing(self, ray: Ray) -> (Side, Meeting)? {
  claim if result is some((side, meeting)) { ray.crossing(@ray(side)) == meeting }
  claim if result is some((_, first)) {
    every side: Side { not @crosses_before(side, ray, first.time) }
  }

  var first: (Side, Meeting)? = none
  for side in Side.all {
    meeting = ray.crossing(@ray(side)) else continue
    if first is some((_, earlier)) and not meeting.time.is_before(earlier.time) { continue }
    first = (side, meeting)
  }

  first
}

// Returns where a ray leaves the frame.
pub fn Frame.exit(self, ray: Ray) -> (Side, Meeting) {
  require @surrounds(ray.origin)

  claim @is_exit(ray, result.0, result.1)

  (side, meeting) = @first_crossing(ray) else panic("a ray from inside the frame never left it")
  proof @first_crossing_is_held(ray, meeting.time)
  (side, meeting)
}
