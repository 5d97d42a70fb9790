// The panel's border.
import ./rays { Coordinate, Meeting, Point, Position, Ray, Velocity }

// There has to be room for a point between the two sides.
pub type Extent = Coordinate where it >= 2

pub data Frame { width: Extent, height: Extent }

pub type Side = top | right | bottom | left

// The bottom right corner.
pub fn Frame.size(self) -> Position { Point { x: @width, y: @height }.position() }

// A point on the border itself isn't inside.
pub fn Frame.surrounds(self, point: Point) -> Bool {
  0 < point.x < @width and 0 < point.y < @height
}

// A side as a ray that runs clockwise from its corner, so that the points on it can be put in order
// just as a needle's are. Its times are distances from that corner.
pub fn Frame.ray(self, side: Side) -> Ray {
  (x, y, dx, dy) = match side {
    :top => (0, 0, 1, 0)
    :right => (@width, 0, 0, 1)
    :bottom => (@width, @height, -1, 0)
    :left => (0, @height, 0, -1)
  }

  Ray { origin: Point { x, y }, start: 0, velocity: Velocity { x: dx, y: dy } }
}

pub fn Frame.length(self, side: Side) -> Extent {
  if side is :top | :bottom { @width } else { @height }
}

// Returns where a ray leaves the frame. A corner counts as the side that's first in Side.
pub fn Frame.exit(self, ray: Ray) -> (Side, Meeting) {
  require @surrounds(ray.origin)

  var first: (Side, Meeting)? = none
  for side in Side.all {
    meeting = ray.crossing(@ray(side)) else continue
    if first is some((_, earlier)) and not meeting.time.is_before(earlier.time) { continue }
    first = (side, meeting)
  }

  first else panic("a ray from inside the frame never left it")
}
