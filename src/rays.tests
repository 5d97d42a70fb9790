import ./samples { ray }

fn is_time(time: Time?, numerator: Int, denominator: Int = 1) -> Bool {
  time is some(found) and found.is_same(Time { numerator, denominator })
}

test "each ray gets to a crossing in its own time" {
  meeting = ray(0, 5, 3, 0).crossing(ray(10, 9, 0, -2, start: 7))
  expect is_time(meeting?.time, 10, 3)
  expect is_time(meeting?.other_time, 9)
}

test "rays that are parallel, or that point away, don't cross" {
  expect ray(0, 5, 1, 1).crossing(ray(0, 9, 2, 2)) is none
  expect ray(0, 5, 1, 0).crossing(ray(10, 9, 0, 1)) is none
  expect ray(11, 5, 1, 0).crossing(ray(10, 9, 0, -1)) is none
}

test "a ray only gets to the points ahead of it" {
  upward = ray(4, 8, 0, -2, start: 1)
  expect is_time(upward.arrival_at(Point { x: 4, y: 8 }), 1)
  expect is_time(upward.arrival_at(Point { x: 4, y: 5 }), 5, 2)
  expect upward.arrival_at(Point { x: 4, y: 9 }) is none
  expect upward.arrival_at(Point { x: 5, y: 5 }) is none
}

test "tips meet head-on only if they face each other on one line, and both have started" {
  expect is_time(ray(0, 0, 1, 1).head_on_time(ray(9, 9, -2, -2, start: 1)), 11, 3)
  expect ray(0, 0, 1, 1).head_on_time(ray(9, 9, -2, -2, start: 10)) is none
  expect ray(0, 0, 1, 1).head_on_time(ray(9, 8, -2, -2)) is none
  expect ray(0, 0, 2, 2).head_on_time(ray(9, 9, 1, 1)) is none
  expect ray(0, 0, 1, 1).head_on_time(ray(9, 9, 2, 2, start: 9)) is none
  expect ray(5, 0, -1, 0).head_on_time(ray(6, 0, 1, 0)) is none
}

test "the largest times can be compared" {
  far = 100_000_000_000
  fast = 10_000_000
  late = 2_000_000_000
  meeting = ray(0, 0, fast, fast, late).crossing(ray(0, far, fast, -fast, late)) else panic("none")
  expect meeting.time.is_same(meeting.other_time)
  expect is_time(meeting.time, late + 5000)
}
