// Checks finished panels that are full of ties at any angle, pair by pair. The arithmetic is exact,
// and shares nothing with rays.stet.
import random { Rng }
import ./areas { Area }
import ./films { Tip }
import ./frames { Frame }
import ./growth { Bud }
import ./option_types { Span }
import ./rays { Point, Ray, Time, Velocity }
import ./recipes { Recipe }
import ./samples { recipe_for, whole_pattern }
import ./tiling

data Ratio { top: i128, bottom: i128 } where bottom > 0

// -1, 0 or 1, as this is less than, equal to or more than the other.
fn Ratio.compare(self, other: Ratio) -> Int {
  (left, right) = (@top * other.bottom, other.top * @bottom)
  if left < right { -1 } else if left > right { 1 } else { 0 }
}

fn ratio(time: Time) -> Ratio { Ratio { top: time.numerator, bottom: time.denominator } }

fn start(tip: Tip) -> Ratio { Ratio { top: tip.track.ray.start, bottom: 1 } }

fn stop(tip: Tip) -> Ratio { ratio(tip.stop.time) }

// Where a tip is at a time, as x times one number plus y times another.
fn measure(tip: Tip, time: Ratio, x: Int, y: Int) -> Ratio {
  Ray { origin, start, velocity } = tip.track.ray
  top = i128(origin.x * x + origin.y * y) * time.bottom
    + i128(velocity.x * x + velocity.y * y) * (time.top - i128(start) * time.bottom)
  Ratio { top, bottom: time.bottom }
}

// When a tip would be on the line of another, or none if they're parallel.
fn time_on_line(tip: Tip, other: Tip) -> Ratio? {
  (x, y) = (other.track.ray.velocity.y, -other.track.ray.velocity.x)
  rate = tip.track.ray.velocity.x * x + tip.track.ray.velocity.y * y
  if rate == 0 { return none }
  distance = measure(other, start(other), x, y).top - measure(tip, start(tip), x, y).top
  Ratio { top: (start(tip).top * rate + distance) * rate.sign(), bottom: rate.abs() }
}

fn reaches(tip: Tip, time: Ratio) -> Bool {
  start(tip).compare(time) <= 0 and time.compare(stop(tip)) <= 0
}

// Two tips on one line may touch, but only where one of them begins or ends.
fn expect_no_overlap(a: Tip, b: Tip) {
  Velocity { x, y } = a.track.ray.velocity
  if measure(a, start(a), y, -x).top != measure(b, start(b), y, -x).top { return }

  // Either axis will do, so long as `a` moves forward along it.
  along = if x != 0 { (x.sign(), 0) } else { (0, y.sign()) }
  (from, to) = (measure(a, start(a), along.0, along.1), measure(a, stop(a), along.0, along.1))
  ends = [start(b), stop(b)].map(time => measure(b, time, along.0, along.1))
  expect from.compare(to) == 0
    or ends[0].compare(ends[1]) == 0
    or ends.all(end => end.compare(from) <= 0)
    or ends.all(end => end.compare(to) >= 0)
}

fn expect_gives_way(tip: Tip, other: Tip, tips: [Tip]) {
  (some(time), some(other_time)) =
    (time_on_line(tip, other), time_on_line(other, tip)) else return expect_no_overlap(tip, other)

  if not reaches(tip, time) or not reaches(other, other_time) { return }
  if tip.track.parent is not none and time.compare(start(tip)) == 0 { return }
  if (time.compare(other_time), tip.track.needle) < (0, other.track.needle) { return }
  expect time.compare(stop(tip)) == 0

  // It records the frame, or else the needle that was there first, or else the lowest number.
  :needle(blocker, _) = tip.stop.cause else return
  expect (ratio(tip.stop.blocker_time).compare(other_time), tips[blocker].track.needle)
    <= (0, other.track.needle)
}

// How far a tip is to the left of a side's line at a time, times some positive number.
fn depth(tip: Tip, time: Ratio, side: Ray) -> i128 {
  (x, y) = (side.velocity.y, -side.velocity.x)
  measure(tip, time, x, y).top - i128(side.origin.x * x + side.origin.y * y) * time.bottom
}

fn is_in(area: Area, tip: Tip, time: Ratio) -> Bool {
  area.sides.all(side => depth(tip, time, side.ray) >= 0)
}

// A tip could only first touch an area at its start, or as it crosses the line of a side.
fn expect_stays_out(area: Area, tip: Tip) {
  var times: List<Ratio> = [start(tip)]
  for side in area.sides {
    rate = side.ray.velocity.cross(tip.track.ray.velocity)
    if rate == 0 { continue }
    top = start(tip).top * rate + depth(tip, start(tip), side.ray)
    times.push(Ratio { top: top * rate.sign(), bottom: rate.abs() })
  }

  for time in times {
    if reaches(tip, time) and is_in(area, tip, time) { expect time.compare(stop(tip)) == 0 }
  }
}

fn expect_true_cause(frame: Frame, areas: [Area], tip: Tip, tips: [Tip]) {
  end = [(1, 0), (0, 1)].map(((x, y)) => measure(tip, stop(tip), x, y))
  clearances = [
    end[1].top,
    frame.width * end[0].bottom - end[0].top,
    frame.height * end[1].bottom - end[1].top,
    end[0].top,
  ]

  expect reaches(tip, stop(tip)) and clearances.all(clearance => clearance >= 0)
  touched = areas.find_where(area => is_in(area, tip, stop(tip)))
  match tip.stop.cause {
    :frame(side) => expect clearances.find(0) == Int(side)
    :clear(number) => expect not clearances.has(0) and touched == number
    :needle(index, contact) => {
      (blocker, arrival) = (tips[index], ratio(tip.stop.blocker_time))
      expect not clearances.has(0) and touched is none and reaches(blocker, arrival)
      expect measure(blocker, arrival, 1, 0).compare(end[0]) == 0
      expect measure(blocker, arrival, 0, 1).compare(end[1]) == 0
      expect arrival.compare(stop(tip)) == if contact is :later { -1 } else { 0 }
      if contact is :tie { expect blocker.track.needle < tip.track.needle }
      if contact is :head_on {
        (velocity, oncoming) = (tip.track.ray.velocity, blocker.track.ray.velocity)
        expect velocity.cross(oncoming) == 0 and velocity.dot(oncoming) < 0
      }
    }
  }
}

// A box around a tip's needle, in millimeters, with room to spare for rounding.
data Bounds { tip: Size, left: F64, right: F64, top: F64, bottom: F64 }

fn bounds_of(tips: [Tip], tip: Size) -> Bounds {
  (from, to, spare) = (tips[tip].origin(), tips[tip].end(), 0.000_001)
  Bounds {
    tip,
    left: min(from.x, to.x) - spare,
    right: max(from.x, to.x) + spare,
    top: min(from.y, to.y) - spare,
    bottom: max(from.y, to.y) + spare,
  }
}

fn expect_lawful(frame: Frame, tips: [Tip], areas: [Area] = []) {
  boxes = List.filled_by(tips.size, tip => bounds_of(tips, tip)).sorted_by(box => box.left)
  for i, box in boxes {
    tip = tips[box.tip]
    expect_true_cause(frame, areas, tip, tips)
    for area in areas { expect_stays_out(area, tip) }
    for near in boxes[i + 1..] {
      if near.left > box.right { break }
      if near.top > box.bottom or box.top > near.bottom { continue }
      other = tips[near.tip]
      if other.track.needle == tip.track.needle { continue }
      expect_gives_way(tip, other, tips)
      expect_gives_way(other, tip, tips)
    }
  }

  tiling.expect_tiling(frame, whole_pattern(tips), areas)
}

fn count_ties(tips: [Tip]) -> Int { tips.count(tip => tip.stop.cause is :needle(_, :tie)) }

fn at_one_speed(side: F64) -> Recipe {
  Recipe {
    ..recipe_for(side, side),
    seed_count: 1,
    speeds: Span { low: 5.0, high: 5.0 },
    offshoot_gap: 4.0,
    offshoot_angle: 90.0,
    generations: 10,
  }
}

test "a large panel that grows at one speed keeps every rule, through thousands of ties" {
  set_time_limit(120s)
  recipe = at_one_speed(500.0)
  tips = recipe.grow(1)
  expect count_ties(tips) > 8000
  expect_lawful(recipe.frame, tips)
}

test "so do small ones, at other angles and with more seeds" {
  recipe = Recipe {
    ..at_one_speed(60.0),
    seed_count: each(1, 5),
    offshoot_angle: each(30.0, 45.0, 60.0, 90.0, 120.0),
    speeds: each(
      Span { low: 5.0, high: 5.0 },
      Span { low: 0.1, high: 0.1 },
      Span { low: 0.1, high: 1000.0 },
    ),
  }

  expect_lawful(recipe.frame, recipe.grow(each(0..4)))
}

fn any_velocity(edit rng: Rng) -> Velocity {
  loop {
    (x, y) = (rng.between(-3, 3), rng.between(-3, 3))
    if x != 0 or y != 0 { return Velocity { x, y } }
  }
}

// Triangles and quadrilaterals at any angle, which may run past the frame.
fn any_areas(frame: Frame, count: Int, edit rng: Rng) -> List<Area> {
  var areas = List<Area>()
  while areas.size < count {
    (x, y) = (rng.between(0, frame.width), rng.between(0, frame.height))
    corners = List.filled_by(rng.between(3, 4), _ => Point {
      x: x + rng.between(-2, 2),
      y: y + rng.between(-2, 2),
    })

    if Area.of(corners) is some(area) { areas.push(area) }
  }

  areas
}

// On a small lattice, three needles often meet at a point, or two lie on one line, in any of 32
// directions.
fn expect_lawful_lattice(number: Int, area_count: Int = 0) {
  var rng = random.new(number)
  frame = Frame { width: rng.between(2, 14), height: rng.between(2, 14) }
  seeds = List.filled_by(rng.below(16), _ => Ray {
    origin: Point { x: rng.between(1, frame.width - 1), y: rng.between(1, frame.height - 1) },
    start: rng.below(3),
    velocity: any_velocity(edit rng),
  })

  areas = any_areas(frame, area_count, edit rng)
  tips = growth.grow(frame, seeds, track => {
    velocity = any_velocity(edit rng)
    if track.generation >= 3 or velocity.cross(track.ray.velocity) == 0 { return none }
    Bud { delay: rng.between(1, 2), velocity }
  }, areas: areas)

  expect_lawful(frame, tips, areas)
}

test "crowded lattices keep every rule, at many angles" { expect_lawful_lattice(each(0..2000)) }

test "so does a generated one" (number: Int) { expect_lawful_lattice(number) }

test "so do lattices with clear areas" {
  number = each(0..3000)
  expect_lawful_lattice(number, 1 + number % 7)
}

test "and generated ones with clear areas" (number: Int) { expect_lawful_lattice(number, 4) }
