// The geometry of rays that lie on one line.
part of rays

pub proof fn parallel_is_shared(a: Ray, b: Ray, c: Ray) {
  require are_parallel(a, b)

  claim are_parallel(a, c) == are_parallel(b, c)
}

proof fn parallel_signs_match(a: Ray, b: Ray) {
  require are_parallel(a, b)

  spec way = if a.is_forward() == b.is_forward() { 1 } else { -1 }
  claim a.velocity.x.sign() == way * b.velocity.x.sign()
  claim a.velocity.y.sign() == way * b.velocity.y.sign()
}

proof fn signs_multiply(a: Int, b: Int) {
  claim (a * b == 0) == (a == 0 or b == 0)
  claim (a * b > 0) == ((a > 0 and b > 0) or (a < 0 and b < 0))
}

pub proof fn same_place_is_shared(
  a: Ray,
  a_time: Time,
  b: Ray,
  b_time: Time,
  c: Ray,
  c_time: Time,
) {
  require same_place(a, a_time, b, b_time), same_place(b, b_time, c, c_time)

  claim same_place(a, a_time, c, c_time)
}

pub proof fn is_as_far_left(a: Ray, a_time: Time, b: Ray, b_time: Time, line: Ray) {
  require same_place(a, a_time, b, b_time)

  claim leftward(a, a_time, line).sign() == leftward(b, b_time, line).sign()

  prove leftward(a, a_time, line) * b_time.denominator
    == leftward(b, b_time, line) * a_time.denominator
}

pub proof fn meeting_is_a_crossing(a: Ray, a_time: Time, b: Ray, b_time: Time) {
  require same_place(a, a_time, b, b_time)

  claim are_parallel(a, b) or crosses_line(a, a_time, b)

  is_as_far_left(a, a_time, b, b_time, b)
}

pub proof fn starts_at_origin(a: Ray, a_time: Time, b: Ray, b_time: Time) {
  require same_place(a, a_time, b, b_time), b_time.rank() == Time.at(b.start).rank()

  claim is_at_origin(a, a_time, b)

  prove is_at_origin(b, b_time, b)
}

pub proof fn is_at_a_point_once(ray: Ray, time: Time, other_time: Time) {
  require same_place(ray, time, ray, other_time)

  claim time.rank() == other_time.rank()

  pass_in_order(ray, time, time, ray, time, other_time)
}

pub proof fn branch_is_at_an_angle(ray: Ray, parent: Ray) {
  require branches_from(ray, parent)

  claim not are_parallel(ray, parent) and is_at_origin(parent, Time.at(ray.start), ray)
}

// Rays on one line pass two points in the same order if they go the same way, and else in reverse.
pub proof fn pass_in_order(
  a: Ray,
  a_first: Time,
  a_second: Time,
  b: Ray,
  b_first: Time,
  b_second: Time,
) {
  require are_parallel(a, b),
    same_place(a, a_first, b, b_first),
    same_place(a, a_second, b, b_second)

  claim (a_first.rank() == a_second.rank()) == (b_first.rank() == b_second.rank())
  claim (a_first.rank() < a_second.rank())
    == if a.is_forward() == b.is_forward() {
      b_first.rank() < b_second.rank()
    } else {
      b_second.rank() < b_first.rank()
    }

  ranks_keep_order(a_first, a_second)
  ranks_keep_order(b_first, b_second)
  parallel_signs_match(a, b)
  if a.velocity.x != 0 {
    advance_alike(
      a.origin.x, a.velocity.x, a, a_first, a_second, b.origin.x, b.velocity.x, b, b_first,
      b_second,
    )
  } else {
    advance_alike(
      a.origin.y, a.velocity.y, a, a_first, a_second, b.origin.y, b.velocity.y, b, b_first,
      b_second,
    )
  }
}

spec fn scaled(origin: Int, rate: Int, ray: Ray, time: Time) -> Int {
  origin * time.denominator + rate * scaled_age(ray, time)
}

proof fn advance_alike(
  a0: Int,
  ar: Int,
  a: Ray,
  t1: Time,
  t2: Time,
  b0: Int,
  br: Int,
  b: Ray,
  u1: Time,
  u2: Time,
) {
  require scaled(a0, ar, a, t1) * u1.denominator == scaled(b0, br, b, u1) * t1.denominator
  require scaled(a0, ar, a, t2) * u2.denominator == scaled(b0, br, b, u2) * t2.denominator
  require ar != 0, br != 0

  claim (lead(t1, t2) == 0) == (lead(u1, u2) == 0)
  claim (lead(t1, t2) > 0) == if (ar > 0) == (br > 0) { lead(u1, u2) > 0 } else { lead(u1, u2) < 0 }

  prove scaled(a0, ar, a, t2) * t1.denominator - scaled(a0, ar, a, t1) * t2.denominator
    == ar * lead(t1, t2)
  prove scaled(b0, br, b, u2) * u1.denominator - scaled(b0, br, b, u1) * u2.denominator
    == br * lead(u1, u2)

  gaps_agree(
    scaled(a0, ar, a, t1),
    t1.denominator,
    scaled(a0, ar, a, t2),
    t2.denominator,
    scaled(b0, br, b, u1),
    u1.denominator,
    scaled(b0, br, b, u2),
    u2.denominator,
  )
}

// If a / p is c / r, and b / q is d / s, then each pair is in the same order.
proof fn gaps_agree(a: Int, p: Int, b: Int, q: Int, c: Int, r: Int, d: Int, s: Int) {
  require p >= 1, q >= 1, r >= 1, s >= 1, a * r == c * p, b * s == d * q

  claim (b * p - a * q > 0) == (d * r - c * s > 0)
  claim (b * p - a * q == 0) == (d * r - c * s == 0)
}

// Of two parallel rays that share a point, one gets to the other's origin. If they face each other,
// both do.
pub proof fn origin_is_reached(a: Ray, a_time: Time, b: Ray, b_time: Time) {
  require are_parallel(a, b), same_place(a, a_time, b, b_time)

  claim a.arrival_at(b.origin) is not none or b.arrival_at(a.origin) is not none
  claim if are_opposite(a, b) {
    a.arrival_at(b.origin) is not none and b.arrival_at(a.origin) is not none
  }

  parallel_signs_match(a, b)
  (dx, dy) = (b.origin.x - a.origin.x, b.origin.y - a.origin.y)
  (p, q) = (scaled_age(a, a_time) * b_time.denominator, scaled_age(b, b_time) * a_time.denominator)
  scale = a_time.denominator * b_time.denominator
  prove p >= 0 and q >= 0 and scale > 0
  offset_is_in_line(dx, dy, scale, a.velocity, p, b.velocity, q)
  signs_multiply(dx, scale)
  signs_multiply(dy, scale)
  signs_multiply(a.velocity.x, p)
  signs_multiply(a.velocity.y, p)
  signs_multiply(b.velocity.x, q)
  signs_multiply(b.velocity.y, q)
}

proof fn offset_is_in_line(dx: Int, dy: Int, scale: Int, u: Velocity, p: Int, v: Velocity, q: Int) {
  require scale > 0,
    u.cross(v) == 0,
    dx * scale == u.x * p - v.x * q,
    dy * scale == u.y * p - v.y * q

  claim dx * u.y == dy * u.x and dx * v.y == dy * v.x
}

// `arrival_at` finds a ray's time at another's origin, whenever it has one.
pub proof fn arrival_is_found(a: Ray, time: Time, b: Ray) {
  require is_at_origin(a, time, b)

  claim a.arrival_at(b.origin) is some(found) and found.rank() == time.rank()

  (dx, dy, age) = (b.origin.x - a.origin.x, b.origin.y - a.origin.y, scaled_age(a, time))

  // The way to that origin is the velocity times the age.
  prove dx * time.denominator == a.velocity.x * age and dy * time.denominator == a.velocity.y * age
  offset_is_in_line(dx, dy, time.denominator, a.velocity, age, a.velocity, 0)
  if a.velocity.x != 0 {
    time_after_is_exact(a, time, dx, a.velocity.x)
  } else {
    time_after_is_exact(a, time, dy, a.velocity.y)
  }

  if a.arrival_at(b.origin) is some(found) { ranks_keep_order(found, time) }
}

// Tips that face each other meet head-on, unless one gets to the other's origin before it starts.
pub proof fn head_on_is_found(a: Ray, a_time: Time, b: Ray, b_time: Time) {
  require are_opposite(a, b), a.arrival_at(b.origin) == a_time, b.arrival_at(a.origin) == b_time
  require Time.at(b.start).rank() <= a_time.rank(), Time.at(a.start).rank() <= b_time.rank()

  claim a.head_on_time(b) is not none

  parallel_signs_match(a, b)
  ranks_keep_order(Time.at(b.start), a_time)
  ranks_keep_order(Time.at(a.start), b_time)
  (gap, rate, other_rate) = if a.velocity.x != 0 {
    (b.origin.x - a.origin.x, a.velocity.x, b.velocity.x)
  } else {
    (b.origin.y - a.origin.y, a.velocity.y, b.velocity.y)
  }

  ticks = (gap + other_rate * (a.start - b.start)) * rate.sign()
  prove ticks >= 0
  closing = (rate - other_rate).abs()
  time = Time { numerator: a.start * closing + ticks, denominator: closing }
  prove lead(Time.at(b.start), time) >= 0
  ranks_keep_order(time, Time.at(b.start))
  prove a.is_in_line_with(b.origin)
}

pub proof fn head_on_is_opposite(a: Ray, b: Ray) {
  claim if a.head_on_time(b) is some(time) { are_opposite(a, b) and time.denominator <= 20_000_000 }

  if are_parallel(a, b) { parallel_signs_match(a, b) }
}

// If `b` heads for the origin of `a`, then `a` has a time for a point on the way where `b` stops. A
// Time can't hold every fraction, so that has to be where it crosses c's line, or at a simple time.
pub proof fn has_time_at(a: Ray, b: Ray, stop: Time, arrival: Time, c: Ray) {
  require are_opposite(a, b), is_at_origin(b, arrival, a), stop.rank() < arrival.rank()
  require has_started(b, stop), crosses_line(b, stop, c) or stop.denominator <= 20_000_000
  require 0 <= scaled_x(b, stop) <= 100_000_000_000 * stop.denominator
  require 0 <= scaled_y(b, stop) <= 100_000_000_000 * stop.denominator

  claim any time: Time { same_place(a, time, b, stop) }

  (v, scale) = (a.velocity, stop.denominator)
  (dx, dy) = (scaled_x(b, stop) - a.origin.x * scale, scaled_y(b, stop) - a.origin.y * scale)
  lies_ahead(a, b, stop, arrival)
  if crosses_line(b, stop, c) {
    parallel_is_shared(a, b, c)
    crosses_at_age(a, b, stop, c)
    is_reached_at_age(a, b, stop, offset_across(a, c), v.cross(c.velocity))
  } else {
    if v.x != 0 {
      is_reached_at_age(a, b, stop, dx, v.x * scale)
    } else {
      is_reached_at_age(a, b, stop, dy, v.y * scale)
    }
  }
}

spec fn offset_x(a: Ray, b: Ray, time: Time) -> Int {
  scaled_x(b, time) - a.origin.x * time.denominator
}

spec fn offset_y(a: Ray, b: Ray, time: Time) -> Int {
  scaled_y(b, time) - a.origin.y * time.denominator
}

// Whether `b` is on the path of `a`, at a time.
spec fn is_ahead(a: Ray, b: Ray, time: Time) -> Bool {
  (dx, dy, v) = (offset_x(a, b, time), offset_y(a, b, time), a.velocity)
  dx * v.y == dy * v.x
    and (dx > 0) == (v.x > 0)
    and (dx < 0) == (v.x < 0)
    and (dy > 0) == (v.y > 0)
    and (dy < 0) == (v.y < 0)
}

proof fn lies_ahead(a: Ray, b: Ray, stop: Time, arrival: Time) {
  require are_opposite(a, b), is_at_origin(b, arrival, a), stop.rank() < arrival.rank()

  claim is_ahead(a, b, stop)

  ranks_keep_order(stop, arrival)
  (dx, dy, left) = (offset_x(a, b, stop), offset_y(a, b, stop), lead(stop, arrival))
  offset_is_in_line(dx, dy, arrival.denominator, a.velocity, 0, b.velocity, left)
  signs_multiply(dy, arrival.denominator)
}

// Whether `a`, at an age of `ticks / divisor`, is where `b` is at a time.
spec fn is_there_at_age(a: Ray, b: Ray, time: Time, ticks: Int, divisor: Int) -> Bool {
  a.velocity.x * ticks * time.denominator == offset_x(a, b, time) * divisor
    and a.velocity.y * ticks * time.denominator == offset_y(a, b, time) * divisor
}

proof fn crosses_at_age(a: Ray, b: Ray, stop: Time, c: Ray) {
  require is_ahead(a, b, stop), leftward(b, stop, c) == 0

  claim is_there_at_age(a, b, stop, offset_across(a, c), a.velocity.cross(c.velocity))
}

proof fn is_reached_at_age(a: Ray, b: Ray, stop: Time, ticks: Int, divisor: Int) {
  require has_started(b, stop), is_ahead(a, b, stop), is_there_at_age(a, b, stop, ticks, divisor)
  require divisor != 0, -200_000_000_000_000 <= divisor <= 200_000_000_000_000
  require -9_000_000_000_000_000_000 <= ticks <= 9_000_000_000_000_000_000

  claim any time: Time { same_place(a, time, b, stop) }

  (age, denominator) = if divisor < 0 { (-ticks, -divisor) } else { (ticks, divisor) }
  prove age >= 0

  prove same_place(a, Time { numerator: a.start * denominator + age, denominator }, b, stop)
}
