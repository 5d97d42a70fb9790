// The rule for which of two tips stops when they meet.
part proofs/collisions

import ./rays { Meeting, Ray, Time }

// Needles are numbered from 0, as the CSV shows them. Both tips of a seed have the same number.
pub type NeedleNumber = Size

// A tip's place in the list of all tips. That isn't its needle's number, since a seed has two.
pub type TipIndex = Size

// One tip's way forward.
pub data Track {
  needle: NeedleNumber,
  ray: Ray,
  parent: TipIndex? = none,  // For an offshoot, the tip that it sprouted from.
  generation: Size = 0,      // 0 for a seed, 1 for its offshoots, and so on.
}

// Why a tip has to give way to another needle.
pub table Contact | label: Str {
  later           | "hit"
  tie             | "tie"
  head_on         | "head-on"
}

// A tip stops at `time`, at a point that the blocker gets to at `blocker_time`.
pub data Collision { contact: Contact, time: Time, blocker_time: Time }

// Decides a point that's on both tracks. The later tip stops, or in a tie the higher number.
fn give_way(track: Track, blocker: Track, meeting: Meeting) -> Collision? {
  // An offshoot begins on its parent, which mustn't stop it there.
  if track.parent is not none and meeting.time.is_same(Time.at(track.ray.start)) { return none }
  if meeting.time.is_before(meeting.other_time) { return none }

  is_tie = meeting.time.is_same(meeting.other_time)
  if is_tie and track.needle < blocker.needle { return none }
  Collision {
    contact: if is_tie { :tie } else { :later },
    time: meeting.time,
    blocker_time: meeting.other_time,
  }
}

fn at_own_seed(track: Track, blocker: Track) -> Collision? {
  other_time = try blocker.ray.arrival_at(track.ray.origin)
  give_way(track, blocker, Meeting { time: Time.at(track.ray.start), other_time })
}

fn at_blockers_seed(track: Track, blocker: Track) -> Collision? {
  time = try track.ray.arrival_at(blocker.ray.origin)
  give_way(track, blocker, Meeting { time, other_time: Time.at(blocker.ray.start) })
}

// Neither tip can go on, whatever their numbers, since the other's needle lies ahead.
fn head_on(track: Track, blocker: Track) -> Collision? {
  time = try track.ray.head_on_time(blocker.ray)

  // A blocker that's only now starting has no length to be in the way.
  if time.is_same(Time.at(blocker.ray.start)) { return none }
  Collision { contact: :head_on, time, blocker_time: time }
}

// Returns how `blocker` would stop `track`, supposing that nothing else stops either one first.
pub fn collision(track: Track, blocker: Track) -> Collision? {
  // A tip is only stopped at a point on another needle's path, and never by a later arrival.
  claim if result is some(found) {
    track.needle != blocker.needle
      and rays.same_place(track.ray, found.time, blocker.ray, found.blocker_time)
      and not found.time.is_before(found.blocker_time)
  }

  if track.needle == blocker.needle { return none }
  if track.ray.crossing(blocker.ray) is some(meeting) { return give_way(track, blocker, meeting) }
  if track.ray.velocity.cross(blocker.ray.velocity) != 0 { return none }

  // Tracks on one line can first touch at three places, listed as the tip would come to them.
  at_own_seed(track, blocker) else head_on(track, blocker) else at_blockers_seed(track, blocker)
}

// What `collision` returns, for proofs that needn't know how it's worked out.
pub spec fn threat(track: Track, blocker: Track) -> Collision? {
  opaque

  claim if result is some(found) {
    track.needle != blocker.needle
      and Time.at(track.ray.start).rank() <= found.time.rank()
      and Time.at(blocker.ray.start).rank() <= found.blocker_time.rank() <= found.time.rank()
  }

  collision(track, blocker)
}

// Whether this is an offshoot at the moment that it leaves its parent.
pub spec fn is_at_root(track: Track, time: Time) -> Bool {
  track.parent is not none and time.is_same(Time.at(track.ray.start))
}
