import ./samples { ray }

fn track(needle: Int, x: Int, y: Int, dx: Int, dy: Int, start: Int = 0) -> Track {
  Track { needle, ray: ray(x, y, dx, dy, start) }
}

// Why each of the two tips would stop.
fn contacts(a: Track, b: Track) -> (Contact?, Contact?) {
  (collision(a, b)?.contact, collision(b, a)?.contact)
}

test "the later arrival stops, even if it started first or had less far to go" {
  expect contacts(track(0, 0, 5, 1, 0), track(1, 5, 25, 0, -10, start: 2)) == (:later, none)
}

test "in a tie, the higher number stops" {
  expect contacts(track(0, 0, 5, 1, 0), track(1, 5, 0, 0, 1)) == (none, :tie)
  expect contacts(track(1, 0, 5, 1, 0), track(0, 5, 0, 0, 1)) == (:tie, none)
}

test "tips that meet head-on both stop" {
  expect contacts(track(0, 0, 5, 1, 0), track(1, 9, 5, -2, 0)) == (:head_on, :head_on)
}

test "a seed that's been grown over doesn't start, and doesn't block" {
  expect contacts(track(0, 0, 5, 1, 0), track(1, 3, 5, 0, 1, start: 4)) == (none, :later)
  expect contacts(track(0, 0, 5, 1, 0), track(1, 3, 5, -1, 0, start: 4)) == (none, :later)
  expect contacts(track(0, 0, 5, 1, 0), track(1, 3, 5, 1, 0, start: 4)) == (none, :later)
}

test "a seed that starts just as a tip gets to it is in a tie" {
  expect contacts(track(0, 0, 5, 1, 0), track(1, 3, 5, -1, 0, start: 3)) == (none, :tie)
  expect contacts(track(1, 0, 5, 1, 0), track(0, 3, 5, -1, 0, start: 3)) == (:tie, :head_on)
}

test "a needle isn't stopped by its own other half, nor an offshoot by its parent" {
  expect contacts(track(0, 5, 5, 1, 0), track(0, 5, 5, -1, 0)) == (none, none)
  offshoot = Track { ..track(1, 3, 5, 0, 1, start: 3), parent: 0 }
  expect contacts(track(0, 0, 5, 1, 0), offshoot) == (none, none)
}
