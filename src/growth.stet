// Grows needles from their seeds, settling collisions in time order.
import ./collisions { Track, collision }
import ./films { Film, Stop, Tip }
import ./frames { Frame }
import ./rays { Ray }

// A stop that will happen unless an earlier one rules it out.
data Event { tip: Size, stop: Stop }

// Of several causes at one instant, a tip records the frame, or else whichever needle was there
// first, or else the one with the lowest number.
fn is_better_cause(a: Stop, b: Stop) -> Bool {
  :needle(b_blocker, _) = b.cause else return false
  :needle(a_blocker, _) = a.cause else return true
  if a.blocker_time.is_same(b.blocker_time) { return a_blocker < b_blocker }
  a.blocker_time.is_before(b.blocker_time)
}

fn comes_first(a: Event, b: Event) -> Bool {
  if not a.stop.time.is_same(b.stop.time) { return a.stop.time.is_before(b.stop.time) }
  is_better_cause(a.stop, b.stop)
}

type Growth { frame: Frame, film: Film = Film.new(), events: Heap<Event> = Heap() }

fn Growth.foresee_collision(edit self, tip: Size, blocker: Size) {
  found = collision(@film.tracks[tip], @film.tracks[blocker]) else return
  stop = Stop {
    cause: :needle(blocker, found.contact),
    time: found.time,
    blocker_time: found.blocker_time,
  }

  if @film.allows(tip, stop) { @events.push(Event { tip, stop }, comes_first) }
}

fn Growth.add_tip(edit self, track: Track) {
  tip = @film.add(track)
  (side, exit) = @frame.exit(track.ray)
  stop = Stop { cause: :frame(side), time: exit.time, blocker_time: exit.other_time }
  @events.push(Event { tip, stop }, comes_first)
  for other in 0..tip {
    @foresee_collision(tip, other)
    @foresee_collision(other, tip)
  }
}

// Returns every tip, in order of needle number. Seed n becomes needle n, and its first tip follows
// the seed's ray while its second goes the opposite way.
pub fn grow(frame: Frame, seeds: [Ray]) -> List<Tip> {
  var growth = Growth { frame }
  for needle, seed in seeds {
    growth.add_tip(Track { needle, ray: seed })
    growth.add_tip(Track { needle, ray: Ray { ..seed, velocity: seed.velocity.reversed() } })
  }

  while growth.events.pop(comes_first) is some(event) { growth.film.settle(event.tip, event.stop) }

  growth.film.finished_tips()
}
