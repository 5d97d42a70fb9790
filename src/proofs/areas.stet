// Why a ray's first touch of an area is found.
part of areas

// Whether a stretch isn't empty, and doesn't begin before a ray starts.
spec fn Stretch.lies_on(self, ray: Ray) -> Bool {
  Time.at(ray.start).rank() <= @from.rank() <= @to.rank()
}

// Whether a ray is crossing the line of one of the sides, at a time.
pub spec fn Area.is_crossed(self, ray: Ray, time: Time) -> Bool {
  any side in @sides { rays.crosses_line(ray, time, side.ray) }
}

// Whether a ray is in the area at that time, and either starts there or is crossing a side.
pub spec fn is_touch(areas: [Area], ray: Ray, until: Time, touch: Touch) -> Bool {
  touch.area < areas.size
    and Time.at(ray.start).rank() <= touch.time.rank() <= until.rank()
    and areas[touch.area].holds(ray, touch.time)
    and (touch.time == Time.at(ray.start) or areas[touch.area].is_crossed(ray, touch.time))
}

// Whether a ray doesn't touch this area before `first`, nor at that time if its number is lower.
pub spec fn is_no_sooner(areas: [Area], number: Int, ray: Ray, until: Time, first: Touch?) -> Bool {
  require 0 <= number < areas.size

  every time: Time {
    if Time.at(ray.start).rank() <= time.rank() <= until.rank() and areas[number].holds(ray, time) {
      first is some(touch) and (touch.time.rank(), touch.area) <= (time.rank(), number)
    }
  }
}

pub spec fn is_first_touch(areas: [Area], ray: Ray, until: Time, first: Touch?) -> Bool {
  opaque

  claim if result and first is some(touch) {
    Time.at(ray.start).rank() <= touch.time.rank() <= until.rank()
  }

  (if first is some(touch) { is_touch(areas, ray, until, touch) })
    and every number in 0..areas.size { is_no_sooner(areas, number, ray, until, first) }
}

// A ray is on one side of a line until it crosses, and on the other from then on.
proof fn changes_sides_once(
  side: Ray,
  ray: Ray,
  depth: Int,
  rate: Int,
  crossing: Time,
  time: Time,
) {
  require depth == rays.leftward(ray, Time.at(ray.start), side)
  require rate == side.velocity.cross(ray.velocity), rate != 0
  require rays.scaled_age(ray, crossing) * rate == depth * crossing.denominator

  claim rays.crosses_line(ray, crossing, side)
  claim is_left_of(side, ray, time)
    == if rate > 0 { time.rank() <= crossing.rank() } else { crossing.rank() <= time.rank() }

  rays.ranks_keep_order(time, crossing)
  prove rays.leftward(ray, time, side) * crossing.denominator == rate * rays.lead(time, crossing)
}

proof fn moves_steadily(side: Ray, ray: Ray, depth: Int, rate: Int, time: Time) {
  require depth == rays.leftward(ray, Time.at(ray.start), side)
  require rate == side.velocity.cross(ray.velocity)

  claim rays.leftward(ray, time, side)
    == depth * time.denominator - rate * rays.scaled_age(ray, time)
}

// A ray that isn't heading for a line stays on the side where it starts.
proof fn keeps_to_one_side(side: Ray, ray: Ray, depth: Int, rate: Int, time: Time) {
  require depth == rays.leftward(ray, Time.at(ray.start), side)
  require rate == side.velocity.cross(ray.velocity)

  claim if Time.at(ray.start).rank() <= time.rank() {
    (if depth >= 0 and rate <= 0 { is_left_of(side, ray, time) })
      and if depth < 0 and rate >= 0 { not is_left_of(side, ray, time) }
  }

  moves_steadily(side, ray, depth, rate, time)
  prove rays.has_started(ray, time) == (Time.at(ray.start).rank() <= time.rank())
}

pub proof fn Area.holds_both(self, a: Ray, a_time: Time, b: Ray, b_time: Time) {
  require rays.same_place(a, a_time, b, b_time)

  claim @holds(a, a_time) == @holds(b, b_time)

  prove every side in @sides {
    is_left_of(side.ray, a, a_time) == is_left_of(side.ray, b, b_time)
  } by {
    rays.is_as_far_left(a, a_time, b, b_time, side.ray)
  }
}
