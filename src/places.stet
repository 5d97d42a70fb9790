// What it means for two tips to be in the same place, and the proof that every crossing is found.
part of rays

// A tip's age and coordinates at a time, multiplied by that time's denominator.
pub spec fn scaled_age(ray: Ray, time: Time) -> Int {
  time.numerator - ray.start * time.denominator
}

pub spec fn scaled_x(ray: Ray, time: Time) -> Int {
  ray.origin.x * time.denominator + ray.velocity.x * scaled_age(ray, time)
}

pub spec fn scaled_y(ray: Ray, time: Time) -> Int {
  ray.origin.y * time.denominator + ray.velocity.y * scaled_age(ray, time)
}

pub spec fn has_started(ray: Ray, time: Time) -> Bool {
  claim result == (Time.at(ray.start).rank() <= time.rank()) by {
    ranks_keep_order(Time.at(ray.start), time)
  }

  scaled_age(ray, time) >= 0
}

// Whether `a` at one time is exactly where `b` is at another, with both under way.
pub spec fn same_place(a: Ray, a_time: Time, b: Ray, b_time: Time) -> Bool {
  has_started(a, a_time)
    and has_started(b, b_time)
    and scaled_x(a, a_time) * b_time.denominator == scaled_x(b, b_time) * a_time.denominator
    and scaled_y(a, a_time) * b_time.denominator == scaled_y(b, b_time) * a_time.denominator
}

// How far a ray is to the left of another's line at a time, multiplied by some positive number.
pub spec fn leftward(ray: Ray, time: Time, line: Ray) -> Int {
  line.velocity.y * (scaled_x(ray, time) - line.origin.x * time.denominator)
    - line.velocity.x * (scaled_y(ray, time) - line.origin.y * time.denominator)
}

// Whether a ray is on another's line at a time, and at an angle to it.
pub spec fn crosses_line(ray: Ray, time: Time, line: Ray) -> Bool {
  opaque

  leftward(ray, time, line) == 0 and not are_parallel(ray, line)
}

// Whether a ray sets out at an angle from where another's tip is at that moment, after its start.
pub spec fn branches_from(ray: Ray, parent: Ray) -> Bool {
  opaque

  claim if result { parent.start < ray.start }

  parent.start < ray.start
    and ray.velocity.cross(parent.velocity) != 0
    and same_place(parent, Time.at(ray.start), ray, Time.at(ray.start))
}

// Where a ray is at a time, rounded down. It's only meaningful within the largest frame.
pub spec fn rounded_point(ray: Ray, time: Time) -> Point {
  opaque

  Point {
    x: max(0, min(scaled_x(ray, time) / time.denominator, 100_000_000_000)),
    y: max(0, min(scaled_y(ray, time) / time.denominator, 100_000_000_000)),
  }
}

// Parallel rays go the same way if they agree on this, and opposite ways if they don't.
pub spec fn Ray.is_forward(self) -> Bool {
  @velocity.x > 0 or (@velocity.x == 0 and @velocity.y > 0)
}

pub spec fn are_parallel(a: Ray, b: Ray) -> Bool {
  opaque

  a.velocity.cross(b.velocity) == 0
}

pub spec fn are_opposite(a: Ray, b: Ray) -> Bool {
  are_parallel(a, b) and a.is_forward() != b.is_forward()
}

// Whether a ray is at another's origin at a time.
pub spec fn is_at_origin(ray: Ray, time: Time, other: Ray) -> Bool {
  same_place(ray, time, other, Time.at(other.start))
}

// No crossing is missed, or given the wrong times.
pub proof fn crossing_is_found(a: Ray, a_time: Time, b: Ray, b_time: Time) {
  require a.velocity.cross(b.velocity) != 0, same_place(a, a_time, b, b_time)

  claim a.crossing(b) is some(meeting)
    and meeting.time.is_same(a_time)
    and meeting.other_time.is_same(b_time)

  // By Cramer's rule, each ray's age at the crossing is a ratio of two cross products.
  time_after_is_exact(a, a_time, offset_across(a, b), a.velocity.cross(b.velocity))
  time_after_is_exact(b, b_time, -offset_across(b, a), a.velocity.cross(b.velocity))
}

// The cross product of the way from a's origin to b's with b's velocity.
spec fn offset_across(a: Ray, b: Ray) -> Int {
  (b.origin.x - a.origin.x) * b.velocity.y - (b.origin.y - a.origin.y) * b.velocity.x
}

proof fn time_after_is_exact(ray: Ray, time: Time, ticks: Int, divisor: Int) {
  require divisor != 0, has_started(ray, time)
  require scaled_age(ray, time) * divisor == ticks * time.denominator

  claim if divisor > 0 { ticks >= 0 } else { ticks <= 0 }
  claim (ray.start * divisor + ticks) * time.denominator == time.numerator * divisor
}
