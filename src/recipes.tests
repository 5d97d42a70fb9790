import vectors { vec2 }
import ./option_types { Dimensions }
import ./samples { cleared, frame_of, recipe_for, thinned_pattern, whole_pattern }
import ./tiling

const plain = Recipe {
  ..recipe_for(100.0, 60.0),
  seed_count: 200,
  starts: Span { low: 2.0, high: 3.0 },
  speeds: Span { low: 5.0, high: 8.0 },
  offshoot_gap: 5.0,
  offshoot_angle: 60.0,
}

fn speed_of(ray: Ray) -> F64 { F64(ray.velocity.dot(ray.velocity)).sqrt() / 10_000.0 }

// The angle between two lines, from 0 to 90 degrees.
fn angle_between(a: F64, b: F64) -> F64 { (((a - b).abs() + 90.0) % 180.0 - 90.0).abs() }

test "seeds start and grow within their ranges, and use the whole of them" {
  seeds = plain.scatter(1)
  expect seeds.size == 200
  expect seeds.all(seed => 2000 <= seed.start <= 3000 and 4.999 < speed_of(seed) < 8.001)
  expect seeds.any(seed => seed.start < 2100) and seeds.any(seed => seed.start > 2900)
  expect seeds.any(seed => speed_of(seed) < 5.2) and seeds.any(seed => speed_of(seed) > 7.8)
}

// Expects all the values in a range, and each eighth of it to have its share, give or take a fifth.
fn expect_even(values: [F64], low: F64, high: F64) {
  expect values.size >= 3000
  var counts = [0; 8]
  for value in values {
    fraction = (value - low) / (high - low)
    expect -0.001 <= fraction <= 1.001
    counts[(fraction * 8.0).floor().to_int_clamped(0, 7)] += 1
  }

  for count in counts { expect (count * 8 - values.size).abs() * 5 < values.size }
}

const crowded = Recipe { ..plain, seed_count: 4000 }

test "seeds are scattered evenly over the whole frame" {
  spots = crowded.scatter(each(1, 2)).map(seed => seed.origin.position())
  expect_even(spots.map(spot => spot.x), 0.0, 100.0)
  expect_even(spots.map(spot => spot.y), 0.0, 60.0)

  // This would show a y that follows from x.
  expect_even(spots.map(spot => (spot.y / 60.0 - spot.x / 100.0 + 1.0) % 1.0), 0.0, 1.0)
}

test "starts and speeds are spread evenly over their ranges" {
  seeds = crowded.scatter(1)
  expect_even(seeds.map(seed => F64(seed.start)), 2000.0, 3000.0)
  expect_even(seeds.map(speed_of), 5.0, 8.0)
}

test "a seed that's in no patch takes any direction" {
  expect_even(
    crowded.scatter(1).map(seed => (degrees_of(seed.velocity) + 180.0) % 180.0),
    0.0,
    180.0,
  )
}

fn everywhere(directions: List<F64>) -> Patch {
  Patch { center: vec2(50.0, 30.0), radius: 100.0, directions }
}

test "the spread turns a seed either way, by up to the whole of it" {
  seeds = Recipe { ..crowded, patches: [everywhere([40.0])], spread: 12.0 }.scatter(1)
  expect_even(seeds.map(seed => degrees_of(seed.velocity)), 28.0, 52.0)
}

test "a patch's directions are taken equally often" {
  directions = List.filled_by(8, i => 10.0 + 20.0 * F64(i))
  seeds = Recipe { ..crowded, patches: [everywhere(directions)] }.scatter(1)
  expect_even(seeds.map(seed => degrees_of(seed.velocity)), 0.0, 160.0)
}

test "changing a patch doesn't move a seed, or change its start or its speed" {
  unpatched = plain.scatter(1)
  for needle, seed in Recipe { ..plain, patches: [everywhere([5.0, 50.0])] }.scatter(1) {
    expect (seed.origin, seed.start) == (unpatched[needle].origin, unpatched[needle].start)
    expect (speed_of(seed) - speed_of(unpatched[needle])).abs() < 0.001
  }
}

test "even at the lowest speed, a direction is rounded by less than 0.05 degrees" {
  for tenths in 0..1800 {
    degrees = F64(tenths) / 10.0
    expect angle_between(degrees_of(velocity_of(degrees, 0.1)), degrees) < 0.05
  }
}

test "angles are counterclockwise on the page" {
  expect velocity_of(90.0, 1.0) == Velocity { x: 0, y: -10_000 }
}

test "a seed follows the nearer of two equal patches, and the others are left alone" {
  west = Patch { center: vec2(30.0, 30.0), radius: 25.0, directions: [20.0, 110.0] }
  east = Patch { center: vec2(60.0, 30.0), radius: 25.0, directions: [-30.0] }
  seeds = Recipe { ..plain, patches: [west, east], spread: 3.0 }.scatter(1)
  unpatched = plain.scatter(1)
  var followed = Set<Int>()
  for needle, seed in seeds {
    at = seed.origin.position()
    patch = if at.x < 45.0 { west } else { east }
    if (at - patch.center).length() > 25.0 {
      expect seed == unpatched[needle]
      continue
    }

    near = patch.directions.filter(angle => angle_between(angle, degrees_of(seed.velocity)) < 3.01)
    expect near.size == 1
    followed.add(rounded(near[0]))
  }

  expect followed == Set.of([20, 110, -30])
}

// These overlap, nest and coincide, but each has some glass that's nearer to its center than to
// any other, and that's in no smaller disc.
fn any_patch(direction: F64) -> Patch {
  Patch {
    center: vec2(each(40.0, 60.0), 30.0),
    radius: each(5.0, 8.0, 25.0),
    directions: [direction],
  }
}

fn Patch.steers(self, seed: Ray) -> Bool {
  (seed.origin.position() - @center).length() <= @radius
    and @directions.any(angle => angle_between(angle, degrees_of(seed.velocity)) < 0.01)
}

test "however patches lie, none is ignored, and their order doesn't decide where each one shows" {
  patches = [any_patch(10.0), any_patch(70.0), any_patch(130.0)]
  seeds = Recipe { ..crowded, patches }.scatter(1)
  for patch in patches { expect seeds.count(seed => patch.steers(seed)) >= 5 }

  reordered = Recipe { ..crowded, patches: patches.reversed() }.scatter(1)
  for needle, seed in seeds {
    patch = patches.first_where(patch => patch.steers(seed)) else continue
    same_disc =
      patches.filter(other => other.center == patch.center and other.radius == patch.radius)
    expect same_disc.any(other => other.steers(reordered[needle]))
  }
}

// Up to six discs. They're whole numbers on a small lattice, so they often share a radius, a center
// or a distance, and many points are exactly on a rim. No two have a direction in common.
fn lattice_patches(number: Int) -> List<Patch> {
  var rng = random.new(number)
  List.filled_by(rng.between(1, 6), i => Patch {
    center: vec2(F64(rng.between(3, 7)), F64(rng.between(3, 7))),
    radius: F64(rng.between(1, 5)),
    directions: [30.0 * F64(i), 30.0 * F64(i) + 15.0],
  })
}

// At a whole-number point this is exact, since it takes no square root.
fn Patch.squared_distance(self, at: Position) -> F64 { (at - @center).length_squared() }

fn Patch.holds(self, at: Position) -> Bool { @squared_distance(at) <= @radius * @radius }

fn Patch.beats(self, other: Patch, at: Position) -> Bool {
  @radius < other.radius
    or (@radius == other.radius and @squared_distance(at) < other.squared_distance(at))
}

test "a point follows the smallest discs that cover it, rim included, and of those the nearest" {
  patches = lattice_patches(each(0..500))
  recipe = Recipe { ..plain, patches }
  for x in 0..=10 {
    for y in 0..=10 {
      at = vec2(F64(x), F64(y))
      expect recipe.patches_at(at) == patches.filter(patch => {
        patch.holds(at) and not patches.any(other => other.holds(at) and other.beats(patch, at))
      })
    }
  }
}

test "a seed in a patch follows it within the spread, or else a disc that's no larger" {
  number = each(0..500)
  patches = lattice_patches(number)
  frame = Dimensions { width: 10.0, height: 10.0 }.frame()
  for seed in Recipe { ..plain, frame, patches, spread: 3.0 }.scatter(number) {
    (at, heading) = (seed.origin.position(), degrees_of(seed.velocity))
    covering = patches.filter(patch => patch.holds(at))
    followed =
      covering.filter(patch => patch.directions.any(angle => angle_between(angle, heading) < 3.01))
    for patch in covering { expect followed.any(other => other.radius <= patch.radius) }
  }
}

test "offshoots leave at the given angle, on both sides, for the given generations" {
  angle = each(60.0, 135.0)
  tips = Recipe { ..plain, offshoot_angle: angle }.grow(1)
  var sides = Set<Int>()
  for tip in tips {
    parent = tips[tip.track.parent else continue].track.ray.velocity
    velocity = tip.track.ray.velocity
    turn = F64(parent.cross(velocity)).atan2(F64(parent.dot(velocity))).to_degrees()
    expect (turn.abs() - angle).abs() < 0.01
    sides.add(parent.cross(velocity).sign())
  }

  expect sides.size == 2
  expect tips.map(tip => tip.track.generation).max() == 2
}

// One long needle, with thousands of offshoots and nothing in its way.
const comb = Recipe {
  ..plain,
  frame: frame_of(10_000, 60),
  seed_count: 1,
  patches: [Patch { center: vec2(0.0, 0.0), radius: 20_000.0, directions: [0.0] }],
  offshoot_gap: 2.0,
  generations: 1,
}

test "gaps between offshoots are from 0.25 to 1.75 times the average" {
  tips = comb.grow(1)
  var last_roots = tips.map(tip => tip.origin()), gaps = List<F64>()
  for tip in tips {
    parent = tip.track.parent else continue
    gaps.push((tip.origin() - last_roots[parent]).length())
    last_roots[parent] = tip.origin()
  }

  // A gap is rounded up to a millisecond of growth, which is at most 0.008 mm here.
  expect_even(gaps, 0.5, 3.508)
}

test "each offshoot draws its own speed from the range, and either side is as likely" {
  tips = comb.grow(1)
  var speeds = List<F64>(), clockwise = 0
  for tip in tips {
    parent = tips[tip.track.parent else continue].track.ray
    speeds.push(speed_of(tip.track.ray))
    if parent.velocity.cross(tip.track.ray.velocity) > 0 { clockwise += 1 }
  }

  expect_even(speeds, 5.0, 8.0)
  expect 0.45 < F64(clockwise) / F64(speeds.size) < 0.55
}

test "a variation can be repeated, and another one differs" {
  expect plain.grow(7) == plain.grow(7)
  expect plain.grow(7) != plain.grow(8)
}

test "a limit either refuses a panel, or leaves it just as it would be with none" {
  recipe = Recipe { ..plain, seed_count: each(1, 20), generations: each(0, 1, 4) }
  variation = each(0..4)
  whole = recipe.grow(variation)
  needles = Set.of(whole.map(tip => tip.track.needle)).size
  expect recipe.grow(variation, needles - 1) fails TooManyNeedles {}
  expect recipe.grow(variation, needles) == whole and recipe.grow(variation, needles + 1) == whole
}

test "cells tile the frame at the ends of every range" {
  (width, height) = each((0.01, 0.01), (10_000.0, 10_000.0), (10_000.0, 1.0))
  frame = Frame { width: to_units(width), height: to_units(height) }
  recipe = Recipe {
    ..plain,
    frame,
    seed_count: each(1, 30),
    starts: Span { low: each(0.0, 86_400.0), high: 86_400.0 },
    speeds: each(
      Span { low: 0.1, high: 0.1 },
      Span { low: 0.1, high: 1000.0 },
      Span { low: 1000.0, high: 1000.0 },
    ),
    offshoot_gap: max(width / 4.0, 0.01),
    offshoot_angle: each(1.0, 90.0, 179.0),
    generations: 10,
  }

  tips = recipe.grow(1)
  tiling.expect_tiling(frame, whole_pattern(tips))
  tiling.expect_tiling(frame, thinned_pattern(tips, 0.8))
}

// Where a tip's line meets another's, as a distance along the first, in millimeters.
fn distance_to_line(tip: Tip, other: Tip) -> F64 {
  (other.origin() - tip.origin()).cross(heading(other)) / heading(tip).cross(heading(other))
}

fn heading(tip: Tip) -> Position {
  vec2(F64(tip.track.ray.velocity.x), F64(tip.track.ray.velocity.y)).normalize_or_zero()
}

fn length(tip: Tip) -> F64 { (tip.end() - tip.origin()).length() }

fn passes_through(tip: Tip, other: Tip) -> Bool {
  1e-6 < distance_to_line(tip, other) < length(tip) - 1e-6
}

// This measures the finished needles in floats, and compares every pair, with no grid.
test "at any angles, no needles cross, and a tip stops on a needle that was there first" {
  recipe = Recipe { ..plain, seed_count: each(2, 80), generations: 4, offshoot_gap: 8.0 }
  tips = recipe.grow(each(0..8))
  for tip in tips {
    expect not tips.any(other => passes_through(tip, other) and passes_through(other, tip))

    :needle(index, _) = tip.stop.cause else continue
    blocker = tips[index]
    reach = (tip.end() - blocker.origin()).dot(heading(blocker))
    expect (blocker.origin() + heading(blocker) * reach - tip.end()).length() < 1e-6
    expect -1e-6 < reach < length(blocker) + 1e-6

    arrival = blocker.start().seconds() + reach / speed_of(blocker.track.ray)
    expect arrival < tip.stop.time.seconds() + 1e-6
  }
}

test "areas leave every seed alone, and every offshoot that sprouts before they stop a tip" {
  recipe = Recipe { ..plain, seed_count: 8 }
  variation = each(0..20)
  whole = recipe.grow(variation)
  tips = Recipe { ..recipe, areas: cleared(["50,30,9", "10,10,20x5"]) }.grow(variation)
  stops = tips.filter(tip => tip.stop.cause is :clear(_)).map(tip => tip.stop.time.seconds())
  first = stops.min() else panic("no area stopped a tip")
  for i, tip in whole {
    if tip.track.parent is none or tip.start().seconds() < first {
      expect tips[i].track == tip.track
    }

    if tip.stop.time.seconds() < first { expect tips[i] == tip }
  }
}

test "cells tile the glass with areas at the ends of every range" {
  areas = cleared(
    each(
      ["-10000,-10000:10000,9999.99:9999.99,10000", "-10000,10000:10000,-9999.99:10000,-9999.97"],
      ["-10000,-10000,10000", "10000,10000,10000", "0,0,0.01", "500,500,0.01x0.01"],
      [
        "10000,-10000:-10000,10000:-9999.99,10000", "0.01,0.01,10000x10000",
        "10000,10000,10000x10000",
      ],
    )
  )

  side = each(0.02, 10_000.0)
  frame = Frame { width: to_units(side), height: to_units(side) }
  recipe = Recipe {
    ..plain,
    frame,
    areas,
    seed_count: each(0, 30),
    starts: Span { low: 86_400.0, high: 86_400.0 },
    speeds: each(Span { low: 0.1, high: 0.1 }, Span { low: 1000.0, high: 1000.0 }),
    offshoot_gap: max(side / 4.0, 0.01),
  }

  tips = recipe.grow(1)
  tiling.expect_tiling(frame, whole_pattern(tips), areas)
}
