// The events that are still to come, in the order in which they're settled.
import ./collisions { TipIndex }
import ./films { Stop }
import ./rays { Ray, Time }

// What will happen to a tip, unless something earlier rules it out.
pub type Action = scout(Time) | stop(Stop) | sprout(Ray)

pub data Event { tip: TipIndex, action: Action }

pub fn Event.time(self) -> Time {
  match @action {
    :scout(time) => time
    :stop(stop) => stop.time
    :sprout(ray) => Time.at(ray.start)
  }
}

pub spec fn Event.is_sprout_of(self, tip: TipIndex) -> Bool {
  @tip == tip and @action is :sprout(_)
}

// At one instant, scouting comes first, so that every stop at that instant is known. Of those, a
// tip records the frame, or else an area, or else a needle. Sprouting comes last, so that a tip
// doesn't sprout where it ends.
fn phase(action: Action) -> Int {
  match action {
    :scout(_) => 0
    :stop(stop) => match stop.cause {
      :frame(_) => 1
      :clear(_) => 2
      :needle(_, _) => 3
    }
    :sprout(_) => 4
  }
}

fn comes_first(a: Event, b: Event) -> Bool {
  claim result == (sort_key(a) < sort_key(b))

  if not a.time().is_same(b.time()) { return a.time().is_before(b.time()) }

  // Of several needles, a tip records whichever was there first, or else the lowest number.
  if a.action is :stop(a_stop)
      and a_stop.cause is :needle(a_blocker, _)
      and b.action is :stop(b_stop)
      and b_stop.cause is :needle(b_blocker, _) {
    if a_stop.blocker_time.is_same(b_stop.blocker_time) { return a_blocker < b_blocker }
    return a_stop.blocker_time.is_before(b_stop.blocker_time)
  }

  (phase(a.action), a.tip) < (phase(b.action), b.tip)
}

// Whether one event is at an earlier time than another, or in an earlier phase of the same instant.
pub spec fn is_sooner(a: Event, b: Event) -> Bool {
  a.time().rank() < b.time().rank()
    or (a.time().rank() == b.time().rank() and phase(a.action) < phase(b.action))
}

// The order of `comes_first`, in whole numbers.
spec fn sort_key(event: Event) -> (Int, Int, Int, Int) {
  (time, step) = (event.time().rank(), phase(event.action))
  :stop(stop) = event.action else return (time, step, event.tip, 0)
  :needle(blocker, _) = stop.cause else return (time, step, event.tip, 0)
  (time, step, stop.blocker_time.rank(), blocker)
}

pub type Agenda {
  events: Heap<Event> = Heap(),
  pub readonly now: ProofOnly<Time> = proof_only(Time.at(0)),  // When the last event came out.
}
  claim is_heap(@events.items(), comes_first)
  claim every event in @events.items() { @now.rank() <= event.time().rank() }
  claim every tip: TipIndex { @events.items().count(event => event.is_sprout_of(tip)) <= 1 }

pub spec fn Agenda.has(self, event: Event) -> Bool {
  opaque

  claim if result { @now.rank() <= event.time().rank() }

  @events.items().has(event)
}

pub spec fn Agenda.has_no_sprout(self, tip: TipIndex) -> Bool {
  every event: Event {
    if @has(event) { not event.is_sprout_of(tip) }
  }
}

pub fn Agenda.new() -> Agenda {
  claim result.now == Time.at(0) and every event: Event { not result.has(event) }

  Agenda {}
}

pub fn Agenda.schedule(edit self, tip: TipIndex, action: Action) {
  proved require @now.rank() <= Event { tip, action }.time().rank()
  proved require if action is :sprout(_) { @has_no_sprout(tip) }

  claim @now == old @now
  claim every event: Event {
    @has(event) == ((old self).has(event) or event == Event { tip, action })
  }

  @events.push(Event { tip, action }, comes_first)
}

// Removes and returns the first event.
pub fn Agenda.next(edit self) -> Event? {
  // Events come out in time order.
  claim (old @now).rank() <= @now.rank()
  claim @now == if result is some(first) { first.time() } else { old @now }
  claim if result is some(first) {
    (old self).has(first)
  } else {
    every event: Event { not (old self).has(event) }
  }

  claim every event: Event {
    if event != result { @has(event) == (old self).has(event) }
  }

  claim if result is some(first) {
    every event: Event {
      if (old self).has(event) { not is_sooner(event, first) }
    }
  }

  claim if result is some(first) and first.action is :sprout(_) { @has_no_sprout(first.tip) }

  first = try @events.pop(comes_first)
  @now = proof_only(first.time())
  first
}
