import ./films { Cause }
import ./rays { Point }
import ./samples { ray }

const square = Frame { width: 20, height: 20 }

// Why each seed's first tip stopped.
fn causes(seeds: [Ray]) -> List<Cause> {
  tips = grow(square, seeds, _ => none)
  List.filled_by(seeds.size, needle => tips[2 * needle].stop.cause)
}

test "a lone needle grows at both ends until it reaches the frame" {
  tips = grow(square, [ray(5, 5, 1, 0, start: 2)], _ => none)
  expect tips.map(tip => tip.stop.cause) == [:frame(:right), :frame(:left)]
  expect tips[0].stop.time.is_same(Time.at(17)) and tips[1].stop.time.is_same(Time.at(7))
}

test "a stopped needle blocks nothing beyond its tip" {
  // Left alone, the first needle gets to (10, 5) before the second does.
  across = ray(2, 5, 1, 0)
  upward = ray(10, 15, 0, -1)
  expect causes([across, upward]) == [:frame(:right), :needle(0, :later)]
  expect causes([across, upward, ray(6, 6, 0, -1)])
    == [:needle(4, :later), :frame(:top), :frame(:top)]
}

test "of three tips that tie, the lowest number goes on and stops the others" {
  expect causes([ray(5, 5, 1, 1), ray(10, 5, 0, 1), ray(5, 10, 1, 0)])
    == [:frame(:right), :needle(0, :tie), :needle(0, :tie)]
}

test "a tie with a head-on pair stops all three, unless the third has the lowest number" {
  (east, west, south) = (ray(5, 10, 1, 0), ray(15, 10, -1, 0), ray(10, 5, 0, 1))
  expect causes([east, south, west])
    == [:needle(4, :head_on), :needle(0, :tie), :needle(0, :head_on)]
  expect causes([south, east, west]) == [:frame(:bottom), :needle(0, :tie), :needle(0, :tie)]
}

test "tips that tie on the border are stopped by the frame" {
  expect causes([ray(15, 5, 1, 1), ray(15, 15, 1, -1)]) == [:frame(:right), :frame(:right)]
}

test "of two seeds at one spot, one grows" {
  tips = grow(square, [ray(5, 5, 1, 0), ray(5, 5, 1, 0)], _ => none)
  expect tips.map(tip => tip.stop.cause)
    == [:frame(:right), :frame(:left), :needle(0, :tie), :needle(0, :tie)]
}

test "no seeds make no tips" { expect grow(square, [], _ => none).is_empty() }

// The first needle's eastward tip sprouts downward every 5 ticks.
fn comb(track: Track) -> Bud? {
  if track.needle != 0 or track.ray.velocity.x < 0 { return none }
  Bud { delay: 5, velocity: Velocity { x: 0, y: 1 } }
}

test "offshoots sprout as the tip goes by, and grow away from their parent" {
  offshoots = grow(square, [ray(5, 5, 1, 0)], comb)[2..].map(tip => (tip.track, tip.stop.cause))
  expect offshoots == [
    (Track { needle: 1, ray: ray(10, 5, 0, 1, 5), parent: 0, generation: 1 }, :frame(:bottom)),
    (Track { needle: 2, ray: ray(15, 5, 0, 1, 10), parent: 0, generation: 1 }, :frame(:bottom)),
  ]
}

test "nothing sprouts where a tip stops, or beyond it" {
  expect grow(square, [ray(5, 5, 1, 0), ray(10, 6, 0, 1)], comb).size == 4
}

test "an offshoot doesn't grow into a needle that has just stopped at its root" {
  tips = grow(square, [ray(5, 5, 1, 0), ray(10, 10, 0, -1)], comb)
  expect tips[2].stop.cause == :needle(0, :tie)
  expect tips[4].stop.cause == :needle(2, :head_on) and tips[4].stop.time.is_same(Time.at(5))
}

test "growth ends at the first needle too many" {
  var newest = 0
  expect grow(square, [ray(5, 5, 1, 0)], track => {
    newest = max(newest, track.needle)
    Bud { delay: 1, velocity: Velocity { x: -track.ray.velocity.y, y: track.ray.velocity.x } }
  }, max_needles: 6) fails TooManyNeedles {}

  expect newest == 6
}

fn area(corners: [(Int, Int)]) -> Area {
  Area.of(corners.map(((x, y)) => Point { x, y })) else panic("not an area")
}

test "a tip stops at an area that it grazes or would run along, and blocks nothing beyond" {
  grazed = area(each([(9, 5), (10, 7), (8, 7)], [(9, 5), (11, 5), (10, 7)]))
  tips = grow(square, [ray(5, 5, 1, 0), ray(15, 18, 0, -1)], _ => none, areas: [grazed])
  expect tips[0].stop.cause == :clear(0) and tips[0].stop.time.is_same(Time.at(4))
  expect tips[2].stop.cause == :frame(:top)
}

test "a seed in an area or on its edge never grows, but still counts as a needle" {
  areas = [area([(1, 1), (2, 1), (1, 2)]), area([(4, 4), (12, 4), (4, 12)])]
  seeds = [ray(each(5, 4, 11), 5, 1, 0, start: 3)]
  tips = grow(square, seeds, comb, 1, areas)
  expect tips.map(tip => (tip.stop.cause, tip.has_grown()))
    == [(:clear(1), false), (:clear(1), false)]
  expect grow(square, seeds, comb, 0, areas) fails TooManyNeedles {}
}

test "nothing sprouts on an area's edge" {
  expect grow(square, [ray(5, 5, 1, 0)], comb, areas: [area([(10, 5), (12, 3), (12, 7)])]).size == 2
}
