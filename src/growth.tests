import ./films { Cause }
import ./rays { Point, Time, Velocity }

const square = Frame { width: 20, height: 20 }

fn seed(x: Int, y: Int, dx: Int, dy: Int, start: Int = 0) -> Ray {
  Ray { origin: Point { x, y }, start, velocity: Velocity { x: dx, y: dy } }
}

// Why each seed's first tip stopped.
fn causes(seeds: [Ray]) -> List<Cause> {
  tips = grow(square, seeds)
  List.filled_by(seeds.size, needle => tips[2 * needle].stop.cause)
}

test "a lone needle grows at both ends until it reaches the frame" {
  tips = grow(square, [seed(5, 5, 1, 0, start: 2)])
  expect tips.map(tip => tip.stop.cause) == [:frame(:right), :frame(:left)]
  expect tips[0].stop.time.is_same(Time.at(17)) and tips[1].stop.time.is_same(Time.at(7))
}

test "a stopped needle blocks nothing beyond its tip" {
  // Left alone, the first needle gets to (10, 5) before the second does.
  across = seed(2, 5, 1, 0)
  upward = seed(10, 15, 0, -1)
  expect causes([across, upward]) == [:frame(:right), :needle(0, :later)]
  expect causes([across, upward, seed(6, 6, 0, -1)])
    == [:needle(4, :later), :frame(:top), :frame(:top)]
}

test "of three tips that tie, the lowest number goes on and stops the others" {
  expect causes([seed(5, 5, 1, 1), seed(10, 5, 0, 1), seed(5, 10, 1, 0)])
    == [:frame(:right), :needle(0, :tie), :needle(0, :tie)]
}

test "a tie with a head-on pair stops all three, unless the third has the lowest number" {
  (east, west, south) = (seed(5, 10, 1, 0), seed(15, 10, -1, 0), seed(10, 5, 0, 1))
  expect causes([east, south, west])
    == [:needle(4, :head_on), :needle(0, :tie), :needle(0, :head_on)]
  expect causes([south, east, west]) == [:frame(:bottom), :needle(0, :tie), :needle(0, :tie)]
}

test "tips that tie on the border are stopped by the frame" {
  expect causes([seed(15, 5, 1, 1), seed(15, 15, 1, -1)]) == [:frame(:right), :frame(:right)]
}

test "of two seeds at one spot, one grows" {
  tips = grow(square, [seed(5, 5, 1, 0), seed(5, 5, 1, 0)])
  expect tips.map(tip => tip.stop.cause)
    == [:frame(:right), :frame(:left), :needle(0, :tie), :needle(0, :tie)]
}

test "no seeds make no tips" { expect grow(square, []).is_empty() }
