// The paths of growing tips, in exact arithmetic. Points and velocities are whole numbers and times
// are fractions, so a tie is really a tie, and rounding never lets a needle slip past another.
//
// Lengths are in ångströms and times are in milliseconds, called ticks. The ranges below are chosen
// so that comparing two times fits in an i128.
part places, ranks, proofs/lines, proofs/rounding

import big { Integer }
import vectors { Vec2, vec2 }

pub const units_per_mm = 10_000_000
pub const ticks_per_second = 1000

// A frame is within 10 m of the origin, and a clear area's corners may be just over twice as far.
pub type Coordinate = Int where -210_000_000_000 <= it <= 210_000_000_000
pub type Rate = Int where -10_000_000 <= it <= 10_000_000
pub type Tick = Int where 0 <= it <= 2_000_000_000

// How far a tip has gone on the axis along which it's faster. It may be up to a frame past the
// edge.
pub type Reach = Int where 0 <= it <= 200_000_000_000

type Numerator = i128 where 0 <= it <= 500_000_000_000_000_000_000_000
type Denominator = Int where 1 <= it <= 200_000_000_000_000

// x runs from the frame's left edge, and y runs down from its top.
pub data Point { x: Coordinate, y: Coordinate }

pub data Velocity { x: Rate, y: Rate } where x != 0 or y != 0

pub fn Velocity.reversed(self) -> Velocity { Velocity { x: -@x, y: -@y } }

// Positive if `other` is a clockwise turn from this, as seen on the page, and 0 if it's parallel.
pub fn Velocity.cross(self, other: Velocity) -> Int { @x * other.y - @y * other.x }

pub fn Velocity.dot(self, other: Velocity) -> Int { @x * other.x + @y * other.y }

// 1 if turning to `other` passes the vertical clockwise, -1 if counterclockwise, and else 0. These
// add up to 2 or -2 for each time that a path goes round. It mustn't be a U-turn.
pub fn Velocity.half_turns_to(self, other: Velocity) -> Int {
  if ((@x, @y) > (0, 0)) == ((other.x, other.y) > (0, 0)) { 0 } else { @cross(other).sign() }
}

// The reach that's covered in one tick.
pub fn Velocity.pace(self) -> Int { max(@x.abs(), @y.abs()) }

// A number of ticks. It isn't reduced, so compare times by their methods and not by `==`.
pub data Time { numerator: Numerator, denominator: Denominator }

pub fn Time.at(tick: Tick) -> Time {
  claim result.rank() == tick * rank_scale()

  Time { numerator: tick, denominator: 1 }
}

pub fn Time.is_before(self, other: Time) -> Bool {
  claim result == (@rank() < other.rank()) by { ranks_keep_order(self, other) }

  @numerator * other.denominator < other.numerator * @denominator
}

pub fn Time.is_same(self, other: Time) -> Bool {
  claim result == (@rank() == other.rank()) by { ranks_keep_order(self, other) }

  @numerator * other.denominator == other.numerator * @denominator
}

// This is rounded, so it's only for showing.
pub fn Time.seconds(self) -> F64 { F64(@numerator) / F64(@denominator) / F64(ticks_per_second) }

// Where a tip would go if nothing stopped it.
pub data Ray { origin: Point, start: Tick, velocity: Velocity }

pub fn Ray.time_at(self, reach: Reach) -> Time {
  pace = @velocity.pace()
  Time { numerator: i128(@start) * pace + reach, denominator: pace }
}

// Returns where the tip is at a tick, or none if that's outside the range of a Point.
pub fn Ray.point_at(self, tick: Int) -> Point? {
  age = tick - @start
  Point {
    x: try Coordinate.of(@origin.x + @velocity.x * age),
    y: try Coordinate.of(@origin.y + @velocity.y * age),
  }
}

// A point that's on two rays, given by when each of them gets there.
pub data Meeting { time: Time, other_time: Time }

// Returns the time that's `ticks / divisor` after the start, or none if that's before it.
pub fn Ray.time_after(self, ticks: Int, divisor: Int) -> Time? {
  (age, denominator) = if divisor < 0 { (-ticks, -divisor) } else { (ticks, divisor) }
  if age < 0 { return none }
  Time { numerator: i128(@start) * denominator + age, denominator }
}

// Returns where two rays cross, or none if they're parallel or one points away from the other.
pub fn Ray.crossing(self, other: Ray) -> Meeting? {
  claim if result is some(meeting) { same_place(self, meeting.time, other, meeting.other_time) }

  turn = @velocity.cross(other.velocity)
  if turn == 0 { return none }

  dx = other.origin.x - @origin.x
  dy = other.origin.y - @origin.y
  Meeting {
    time: try @time_after(dx * other.velocity.y - dy * other.velocity.x, turn),
    other_time: try other.time_after(dx * @velocity.y - dy * @velocity.x, turn),
  }
}

pub fn Ray.is_in_line_with(self, point: Point) -> Bool {
  (point.x - @origin.x) * @velocity.y == (point.y - @origin.y) * @velocity.x
}

// Returns when the ray gets to a point, or none if it never does.
pub fn Ray.arrival_at(self, point: Point) -> Time? {
  claim if result is some(time) {
    has_started(self, time)
      and scaled_x(self, time) == point.x * time.denominator
      and scaled_y(self, time) == point.y * time.denominator
  }

  if not @is_in_line_with(point) { return none }
  if @velocity.x != 0 {
    @time_after(point.x - @origin.x, @velocity.x)
  } else {
    @time_after(point.y - @origin.y, @velocity.y)
  }
}

// Returns when two tips that grow toward each other on one line would touch.
pub fn Ray.head_on_time(self, other: Ray) -> Time? {
  claim if result is some(time) { same_place(self, time, other, time) }

  if @velocity.cross(other.velocity) != 0 or not @is_in_line_with(other.origin) { return none }

  // On one line, either axis tells the whole story, unless the line is square to it.
  (gap, rate, other_rate) = if @velocity.x != 0 {
    (other.origin.x - @origin.x, @velocity.x, other.velocity.x)
  } else {
    (other.origin.y - @origin.y, @velocity.y, other.velocity.y)
  }

  if (rate > 0) == (other_rate > 0) { return none }
  time = try @time_after(gap + other_rate * (@start - other.start), rate - other_rate)
  if time.is_before(Time.at(other.start)) { none } else { time }
}

// Any point that a ray passes, as (x, y) / divisor. It's in lowest terms, so `==` is exact.
pub type Spot { x: i128, y: i128, divisor: Denominator }

pub fn Ray.spot_at(self, time: Time) -> Spot {
  claim result.x * time.denominator == scaled_x(self, time) * result.divisor
  claim result.y * time.denominator == scaled_y(self, time) * result.divisor

  age = time.numerator - i128(@start) * time.denominator
  x = i128(@origin.x) * time.denominator + age * @velocity.x
  y = i128(@origin.y) * time.denominator + age * @velocity.y
  common = time.denominator.gcd(Int(x % time.denominator)).gcd(Int(y % time.denominator))
  proof {
    cancels(x, time.denominator, common)
    cancels(y, time.denominator, common)
  }

  Spot { x: x / common, y: y / common, divisor: time.denominator / common }
}

// Returns none unless both coordinates are whole numbers.
pub fn Spot.point(self) -> Point? {
  if @divisor == 1 { Point { x: Int(@x), y: Int(@y) } } else { none }
}

pub fn Spot.is_below(self, point: Point) -> Bool { @y > i128(point.y) * @divisor }

// Whether two spots are less than a distance apart, by Pythagoras.
pub spec fn are_closer_than(a: Spot, b: Spot, distance: Int) -> Bool {
  opaque

  claim if distance == 0 { not result }

  (dx, dy) = (a.x * b.divisor - b.x * a.divisor, a.y * b.divisor - b.y * a.divisor)
  limit = a.divisor * b.divisor * distance
  dx * dx + dy * dy < limit * limit
}

// The squares are far too large for an i128.
pub fn Spot.is_closer_than(self, other: Spot, distance: Size) -> Bool {
  claim result == are_closer_than(self, other, distance)

  dx = product(@x, other.divisor).sub(product(other.x, @divisor))
  dy = product(@y, other.divisor).sub(product(other.y, @divisor))
  limit = product(i128(@divisor) * other.divisor, distance)
  dx.mul(dx).add(dy.mul(dy)).compare(limit.mul(limit)) < 0
}

fn product(a: i128, b: Int) -> Integer { Integer.from_i128(a).mul_int(b) }

// A position in millimeters. It's rounded, so it's only for drawing.
pub type Position = Vec2<F64>

// Where a wall or a stroke begins and ends.
pub type Ends = (Position, Position)

pub fn Point.position(self) -> Position { vec2(F64(@x), F64(@y)) / F64(units_per_mm) }

pub fn Spot.position(self) -> Position {
  vec2(F64(@x), F64(@y)) / (F64(@divisor) * F64(units_per_mm))
}
