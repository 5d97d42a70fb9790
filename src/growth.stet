// Grows needles from their seeds, settling collisions in time order.
import ./collisions { Track, collision }
import ./films { Film, Stop, Tip }
import ./frames { Frame }
import ./rays { Ray, Tick, Time, Velocity }

// A tip's next offshoot, which sprouts as the tip goes by, `delay` ticks after its last one or its
// start. It mustn't be parallel to its parent.
pub data Bud { delay: Int, velocity: Velocity } where delay >= 1

// What will happen to a tip, unless something earlier rules it out.
type Action = stop(Stop) | sprout(Ray)

data Event { tip: Size, action: Action }

fn Event.time(self) -> Time {
  match @action {
    :stop(stop) => stop.time
    :sprout(ray) => Time.at(ray.start)
  }
}

// Of several causes at one instant, a tip records the frame, or else whichever needle was there
// first, or else the one with the lowest number.
fn is_better_cause(a: Stop, b: Stop) -> Bool {
  :needle(b_blocker, _) = b.cause else return false
  :needle(a_blocker, _) = a.cause else return true
  if a.blocker_time.is_same(b.blocker_time) { return a_blocker < b_blocker }
  a.blocker_time.is_before(b.blocker_time)
}

// At one instant, stops come before sprouts, so that a tip doesn't sprout where it ends.
fn comes_first(a: Event, b: Event) -> Bool {
  if not a.time().is_same(b.time()) { return a.time().is_before(b.time()) }
  match (a.action, b.action) {
    (:stop(a_stop), :stop(b_stop)) => is_better_cause(a_stop, b_stop)
    (:sprout(_), :sprout(_)) => a.tip < b.tip
    (:stop(_), :sprout(_)) => true
    (:sprout(_), :stop(_)) => false
  }
}

type Growth { frame: Frame, film: Film = Film.new(), events: Heap<Event> = Heap() }

fn Growth.foresee_collision(edit self, tip: Size, blocker: Size) {
  found = collision(@film.tracks[tip], @film.tracks[blocker]) else return
  stop = Stop {
    cause: :needle(blocker, found.contact),
    time: found.time,
    blocker_time: found.blocker_time,
  }

  if @film.allows(tip, stop) {
    @events.push(Event { tip, action: :stop(stop) }, comes_first)
  }
}

fn Growth.foresee_offshoot(edit self, tip: Size, after: Tick, next_bud: fn(Track) -> Bud?) {
  track = @film.tracks[tip]
  bud = next_bud(track) else return
  if bud.velocity.cross(track.ray.velocity) == 0 { panic("a bud is parallel to its parent") }

  start = after + bud.delay
  origin = track.ray.point_at(start) else return
  if not @frame.surrounds(origin) { return }
  ray = Ray { origin, start, velocity: bud.velocity }
  @events.push(Event { tip, action: :sprout(ray) }, comes_first)
}

fn Growth.add_tip(edit self, track: Track, next_bud: fn(Track) -> Bud?) {
  tip = @film.add(track)
  (side, exit) = @frame.exit(track.ray)
  stop = Stop { cause: :frame(side), time: exit.time, blocker_time: exit.other_time }
  @events.push(Event { tip, action: :stop(stop) }, comes_first)
  @foresee_offshoot(tip, track.ray.start, next_bud)
  for other in 0..tip {
    @foresee_collision(tip, other)
    @foresee_collision(other, tip)
  }
}

fn Growth.sprout(edit self, parent: Size, ray: Ray, next_bud: fn(Track) -> Bud?) {
  if not @film.is_growing(parent) { return }

  needle = @film.tracks[@film.tracks.size - 1].needle + 1
  generation = @film.tracks[parent].generation + 1
  @add_tip(Track { needle, ray, parent, generation }, next_bud)
  @foresee_offshoot(parent, ray.start, next_bud)
}

// Returns every tip, in order of needle number. Seed n becomes needle n, and its first tip follows
// the seed's ray while its second goes the opposite way. Offshoots are numbered as they sprout.
pub fn grow(frame: Frame, seeds: [Ray], next_bud: fn(Track) -> Bud?) -> List<Tip> {
  var growth = Growth { frame }
  for needle, seed in seeds {
    for velocity in [seed.velocity, seed.velocity.reversed()] {
      growth.add_tip(Track { needle, ray: Ray { ..seed, velocity } }, next_bud)
    }
  }

  while growth.events.pop(comes_first) is some(event) {
    match event.action {
      :stop(stop) => growth.film.settle(event.tip, stop)
      :sprout(ray) => growth.sprout(event.tip, ray, next_bud)
    }
  }

  growth.film.finished_tips()
}
