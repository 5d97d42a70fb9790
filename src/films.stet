// The record of a film as it grows: the tips so far, and why each has stopped.
import ./areas { Touch }
import ./collisions { Collision, Contact, TipIndex, Track }
import ./frames { Side }
import ./rays { Position, Time }

// `blocker` is another tip, whose needle was in the way.
pub type Cause = frame(Side) | clear(area: Size) | needle(blocker: TipIndex, contact: Contact)

// `blocker_time` says where the tip is on the ray of the needle or the side that stopped it. An
// area has been there all along, and has no one ray, so for that it's just `time` again.
pub data Stop { cause: Cause, time: Time, blocker_time: Time }

pub fn Stop.against(blocker: TipIndex, found: Collision) -> Stop {
  Stop {
    cause: :needle(blocker, found.contact),
    time: found.time,
    blocker_time: found.blocker_time,
  }
}

pub fn Stop.at_area(touch: Touch) -> Stop {
  Stop { cause: :clear(touch.area), time: touch.time, blocker_time: touch.time }
}

// A tip that has finished growing.
pub data Tip { track: Track, stop: Stop }

pub fn Tip.origin(self) -> Position { @track.ray.origin.position() }

pub fn Tip.end(self) -> Position { @track.ray.spot_at(@stop.time).position() }

pub fn Tip.start(self) -> Time { Time.at(@track.ray.start) }

pub fn Tip.has_grown(self) -> Bool { @start().is_before(@stop.time) }

pub type Film {
  pub readonly tracks: List<Track> = [],
  pub readonly stops: List<Stop?> = [],
  pub readonly now: Time = Time.at(0),
}
  claim @stops.size == @tracks.size

  // A stopped needle blocks nothing beyond its tip. This holds however late the blocker stops.
  claim every entry in @stops {
    if entry is some(stop) and stop.cause is :needle(blocker, _) {
      blocker < @stops.size
        and not @now.is_before(stop.blocker_time)
        and if @stops[blocker] is some(end) { not end.time.is_before(stop.blocker_time) }
    }
  }

pub fn Film.new() -> Film { Film {} }

// Adds a growing tip, and returns its index.
pub fn Film.add(edit self, track: Track) -> TipIndex {
  claim @stops == old @stops + [none] and @tracks == old @tracks + [track]
  claim result == old @tracks.size and @now == old @now

  @tracks.push(track)
  @stops.push(none)
  @tracks.size - 1
}

pub fn Film.is_growing(self, tip: TipIndex) -> Bool { @stops[tip] is none }

// Whether a tip is still growing, or kept going at least until this time.
fn Film.lasts_until(self, tip: TipIndex, time: Time) -> Bool {
  if @stops[tip] is some(stop) { not stop.time.is_before(time) } else { true }
}

// Whether nothing so far rules this stop out.
pub fn Film.allows(self, tip: TipIndex, stop: Stop) -> Bool {
  @is_growing(tip) and match stop.cause {
    :frame(_) | :clear(_) => true
    :needle(blocker, _) => @lasts_until(blocker, stop.blocker_time)
  }
}

// Stops a tip, unless it has stopped already or its blocker never got that far.
pub fn Film.settle(edit self, tip: TipIndex, stop: Stop) {
  require not stop.time.is_before(@now), "collisions are settled in time order"
  require stop.cause is :frame(_) or not stop.time.is_before(stop.blocker_time)
  proved require @now.rank() <= stop.time.rank()

  claim @tracks == old @tracks and @now == stop.time
  claim @stops[tip] == (old @stops)[tip] or @stops[tip] == stop

  // A cause that's been recorded is never replaced, and no other tip is touched.
  claim every other in 0..@stops.size {
    if other != tip or (old @stops)[other] is not none { @stops[other] == (old @stops)[other] }
  }

  // A growing tip does stop, unless its blocker stopped short of the meeting.
  claim if (old @stops)[tip] is none and @stops[tip] != stop {
    stop.cause is :needle(blocker, _)
      and (old @stops)[blocker] is some(end)
      and end.time.is_before(stop.blocker_time)
  }

  @now = stop.time
  if @allows(tip, stop) { @stops[tip] = stop }
}

pub fn Film.finished_tips(self) -> List<Tip> {
  proved require every tip in 0..@stops.size { @stops[tip] is not none }

  claim result.size == @tracks.size
  claim every tip in 0..result.size {
    result[tip].track == @tracks[tip] and @stops[tip] == result[tip].stop
  }

  List.filled_by(@tracks.size, tip => Tip {
    track: @tracks[tip],
    stop: @stops[tip] else panic("a tip is still growing"),
  })
}
