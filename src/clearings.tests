fn corners(text: Str) -> List<Text>? {
  clearing = try Clearing.read(text)
  "{clearing}".split(':').map(corner => "{corner}").sorted()
}

test "a rectangle goes from its top left corner" {
  expect corners("1,-2,3x4.5") == ["1,-2", "1,2.5", "4,-2", "4,2.5"]
  expect corners("10000,10000,10000x0.01")
    == ["10000,10000", "10000,10000.01", "20000,10000", "20000,10000.01"]
}

test "a polygon has the corners that were given" {
  expect corners("0,0:2,0:4,0:-10000,10000:0,0") == ["-10000,10000", "0,0", "4,0"]
}

test "each number is rounded to 0.01 mm, with halves away from 0" {
  expect corners("1.005,-1.005,0.014x2.996")
    == ["1.01,-1.01", "1.01,1.99", "1.02,-1.01", "1.02,1.99"]
  expect corners("0,0:5,0.004:10,0:0,9") == ["0,0", "0,9", "10,0"]
  expect corners("0,0:5,0.004:10,0") is none
}

test "anything else is refused" {
  text = each(
    "",
    "1",
    "1,2",
    "1,2,",
    "1,2,3,4",
    "1,2,3x",
    "1,2,x3",
    "1,2,3x4x5",
    "1x2,3,4",
    "1,2,0",
    "1,2,-3",
    "1,2,0.009",
    "1,2,3x0",
    "1,2,-3x4",
    "1,2,3x0.009",
    "1,2,10000.001",
    "1,2,10001x3",
    "-10000.001,2,3",
    "1,10001,3",
    "nan,2,3",
    "1,2,inf",
    "1,2,3:45",
    "0,0:1,1",
    "0,0:1,0:",
    "0,0:1,0:0,1:",
    "0,0:1,0:0,1,2",
    "0,0:10001,0:0,1",
  )

  expect Clearing.read(text) is none
}

// Checks in whole hundredths that no side cuts the disc, and that no corner is over 0.1 mm off it.
fn expect_close_fit(x: Int, y: Int, radius: Int) {
  typed = [x, y, radius].map(n => "{Millimeters.units(n)}").join(",")
  clearing = Clearing.read(typed) else panic("{typed} was refused")
  unit = units_per_mm / 100
  for side in clearing.area.sides {
    (dx, dy) = (side.ray.origin.x / unit - x, side.ray.origin.y / unit - y)
    expect dx * dx + dy * dy <= (radius + 10) * (radius + 10)

    velocity = side.ray.velocity
    depth = i128(velocity.x * dy - velocity.y * dx)
    expect depth > 0 and depth * depth >= i128(radius * radius) * velocity.dot(velocity)
  }
}

test "a disc's sides enclose it, and stay within 0.1 mm of it" {
  for radius in 1..3000 { expect_close_fit(1234, -567, radius) }
  for radius in 3000..1_000_000 by 997 { expect_close_fit(0, 1, radius) }
  expect_close_fit(each(-1_000_000, 1_000_000), each(-1_000_000, 1_000_000), 1_000_000)
}
