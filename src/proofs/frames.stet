// Why a ray is in the frame up to its exit, and never after.
part of frames

spec fn Frame.crosses_before(self, side: Side, ray: Ray, time: Time) -> Bool {
  ray.crossing(@ray(side)) is some(meeting) and meeting.time.rank() < time.rank()
}

// The side whose ray ends at the corner where this one's begins.
spec fn side_before(side: Side) -> Side {
  match side {
    :top => :left
    :right => :top
    :bottom => :right
    :left => :bottom
  }
}

// A ray that isn't past a side's line was clear of it at every earlier time.
pub proof fn Frame.was_clear(self, side: Side, ray: Ray, early: Time, late: Time) {
  require @surrounds(ray.origin), rays.has_started(ray, early), early.rank() <= late.rank()
  require @clearance(side, ray, late) >= 0

  claim @clearance(side, ray, early) >= 0
  claim if early.rank() < late.rank() { @clearance(side, ray, early) > 0 }

  rays.ranks_keep_order(early, late)
  at_first = @clearance(side, ray, Time.at(ray.start))
  prove at_first > 0
  prove @clearance(side, ray, early) * rays.scaled_age(ray, late)
    == @clearance(side, ray, late) * rays.scaled_age(ray, early) + at_first * rays.lead(early, late)
  prove rays.scaled_age(ray, late) * early.denominator
    == rays.scaled_age(ray, early) * late.denominator + rays.lead(early, late)
  prove rays.scaled_age(ray, late) >= 0
}

// A ray that's past a side's line has crossed that side's ray, unless it went by behind the corner.
proof fn Frame.is_past_by_crossing(self, side: Side, ray: Ray, time: Time) {
  require @surrounds(ray.origin), rays.has_started(ray, time), @clearance(side, ray, time) < 0

  claim @crosses_before(side, ray, time) or @clearance(side_before(side), ray, time) < 0

  (start, age, previous) = (Time.at(ray.start), rays.scaled_age(ray, time), side_before(side))
  (gap, rate) = (@clearance(side, ray, start), approach(side, ray))
  (other_gap, other_rate) = (@clearance(previous, ray, start), approach(previous, ray))
  prove @clearance(side, ray, time) == gap * time.denominator - rate * age
  prove gap > 0 and other_gap > 0
  prove rate > 0
  if ray.crossing(@ray(side)) is some(meeting) {
    rays.ranks_keep_order(meeting.time, time)
    prove meeting.time.denominator == rate and meeting.time.numerator == ray.start * rate + gap
  } else {
    prove other_gap * rate < other_rate * gap
    closes_sooner(gap, rate, other_gap, other_rate, age, time.denominator)
  }
}

// How fast a ray nears a side.
spec fn approach(side: Side, ray: Ray) -> Int {
  match side {
    :top => -ray.velocity.y
    :right => ray.velocity.x
    :bottom => ray.velocity.y
    :left => -ray.velocity.x
  }
}

// When one gap has closed, so has another that closes sooner.
proof fn closes_sooner(gap: Int, rate: Int, other_gap: Int, other_rate: Int, age: Int, scale: Int) {
  require gap > 0,
    other_gap > 0,
    age >= 0,
    gap * scale < rate * age,
    other_gap * rate < other_rate * gap

  claim other_gap * scale < other_rate * age
}

proof fn Frame.first_crossing_is_held(self, ray: Ray, time: Time) {
  require @surrounds(ray.origin), rays.has_started(ray, time)
  require every side: Side { not @crosses_before(side, ray, time) }

  claim @holds(ray, time)

  // Past one side, it would be past the one before too, and so past two opposite sides at once.
  prove every side: Side {
    if @clearance(side, ray, time) < 0 { @clearance(side_before(side), ray, time) < 0 }
  } by {
    @is_past_by_crossing(side, ray, time)
  }
}

pub proof fn Frame.held_earlier(self, ray: Ray, early: Time, late: Time) {
  require @surrounds(ray.origin),
    rays.has_started(ray, early),
    early.rank() <= late.rank(),
    @holds(ray, late)

  claim @holds(ray, early)

  @was_clear(:top, ray, early, late)
  @was_clear(:right, ray, early, late)
  @was_clear(:bottom, ray, early, late)
  @was_clear(:left, ray, early, late)
}

// A ray is in the frame up to its exit, and outside from then on.
pub proof fn Frame.is_left_once(self, ray: Ray, side: Side, exit: Meeting, time: Time) {
  require @is_exit(ray, side, exit), rays.has_started(ray, time)

  claim @holds(ray, time) == (time.rank() <= exit.time.rank())

  @exit_is_on_side(ray, side, exit)
  if time.rank() <= exit.time.rank() {
    @held_earlier(ray, time, exit.time)
  } else {
    if @clearance(side, ray, time) >= 0 { @was_clear(side, ray, exit.time, time) }
  }
}

pub proof fn Frame.exit_is_on_side(self, ray: Ray, side: Side, exit: Meeting) {
  require @is_exit(ray, side, exit)

  claim @clearance(side, ray, exit.time) == 0
}

pub proof fn Frame.holds_both(self, a: Ray, a_time: Time, b: Ray, b_time: Time) {
  require rays.same_place(a, a_time, b, b_time)

  claim @holds(a, a_time) == @holds(b, b_time)

  // They're on the same side of each of the four lines.
  prove every side: Side {
    @clearance(side, a, a_time).sign() == @clearance(side, b, b_time).sign()
  } by {
    @is_as_clear(side, a, a_time, b, b_time)
  }
}

pub proof fn Frame.is_as_clear(self, side: Side, a: Ray, a_time: Time, b: Ray, b_time: Time) {
  require rays.same_place(a, a_time, b, b_time)

  claim @clearance(side, a, a_time).sign() == @clearance(side, b, b_time).sign()

  prove @clearance(side, a, a_time) * b_time.denominator
    == @clearance(side, b, b_time) * a_time.denominator
}

// A ray that gets to a point inside the frame hasn't come to its exit yet.
pub proof fn Frame.exit_is_not_inside(
  self,
  ray: Ray,
  side: Side,
  exit: Meeting,
  inner: Ray,
  time: Time,
) {
  require @is_exit(ray, side, exit),
    @surrounds(inner.origin),
    rays.same_place(ray, time, inner, Time.at(inner.start))

  claim time.rank() < exit.time.rank()

  @exit_is_on_side(ray, side, exit)
  @is_as_clear(side, ray, time, inner, Time.at(inner.start))
  if exit.time.rank() <= time.rank() {
    @was_clear(side, ray, exit.time, time)
    if exit.time.rank() == time.rank() {
      rays.ranks_keep_order(time, exit.time)
      @is_as_clear(side, ray, time, ray, exit.time)
    }
  }
}
