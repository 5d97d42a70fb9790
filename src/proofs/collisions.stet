// What the pair rule says in each kind of meeting.
part of collisions

pub proof fn contact_is_true(track: Track, blocker: Track) {
  claim if threat(track, blocker) is some(found) {
    (found.contact is :later) == found.blocker_time.is_before(found.time)
      and (if found.contact is :tie { blocker.needle < track.needle })
      and if found.contact is :head_on {
        rays.are_opposite(track.ray, blocker.ray)
          and Time.at(blocker.ray.start).is_before(found.blocker_time)
      }
  }

  rays.head_on_is_opposite(track.ray, blocker.ray)
}

// A needle that's only now starting can't stop one with a lower number.
pub proof fn newcomer_is_no_threat(track: Track, blocker: Track) {
  require track.needle < blocker.needle

  claim if threat(track, blocker) is some(found) {
    Time.at(blocker.ray.start).rank() < found.time.rank()
  }
}

// Whether `track` has to give way if it gets somewhere at `time`, and `blocker` does at
// `blocker_time`.
pub spec fn is_second(track: Track, time: Time, blocker: Track, blocker_time: Time) -> Bool {
  track.needle != blocker.needle
    and not is_at_root(track, time)
    and (blocker_time.rank() < time.rank()
      or (blocker_time.rank() == time.rank() and blocker.needle < track.needle))
}

// Whether `track` is told to stop by `time`, if `blocker` lasts until `blocker_time`.
pub spec fn is_stopped_by(track: Track, time: Time, blocker: Track, blocker_time: Time) -> Bool {
  threat(track, blocker) is some(found)
    and found.time.rank() <= time.rank()
    and found.blocker_time.rank() <= blocker_time.rank()
}

// A seed on the line of a needle that's grown over it is stopped where it is.
pub proof fn buried_seed_stops(track: Track, blocker: Track, blocker_time: Time) {
  require rays.are_parallel(track.ray, blocker.ray),
    rays.is_at_origin(blocker.ray, blocker_time, track.ray)
  require is_second(track, Time.at(track.ray.start), blocker, blocker_time)

  claim is_stopped_by(track, Time.at(track.ray.start), blocker, blocker_time)

  rays.arrival_is_found(blocker.ray, blocker_time, track.ray)
}

// A tip that follows another along one line is stopped where that one began.
pub proof fn follower_stops(track: Track, time: Time, blocker: Track) {
  spec start = Time.at(blocker.ray.start)

  require rays.are_parallel(track.ray, blocker.ray),
    track.ray.is_forward() == blocker.ray.is_forward()
  require rays.is_at_origin(track.ray, time, blocker.ray), is_second(track, time, blocker, start)

  claim is_stopped_by(track, time, blocker, start)

  rays.arrival_is_found(track.ray, time, blocker.ray)
  rays.head_on_is_opposite(track.ray, blocker.ray)
  if blocker.ray.arrival_at(track.ray.origin) is some(arrival) {
    rays.pass_in_order(track.ray, Time.at(track.ray.start), time, blocker.ray, arrival, start)
  }
}

// Tips that face each other on one line are stopped when they touch, whatever their numbers.
pub proof fn facing_tips_stop(track: Track, blocker: Track, time: Time) {
  require track.needle != blocker.needle, track.ray.head_on_time(blocker.ray) == time
  require Time.at(blocker.ray.start).rank() < time.rank()

  claim is_stopped_by(track, time, blocker, time)

  rays.head_on_is_opposite(track.ray, blocker.ray)
}

// On one line, a tip that has grown is stopped at the blocker's origin, or else head-on.
pub proof fn stops_in_line(track: Track, blocker: Track, found: Collision) {
  require rays.are_parallel(track.ray, blocker.ray), threat(track, blocker) == found
  require Time.at(track.ray.start).rank() < found.time.rank()

  claim found.time.denominator <= 20_000_000
  claim found.blocker_time == Time.at(blocker.ray.start)
    or rays.are_opposite(track.ray, blocker.ray)

  unfold threat(track, blocker)
  rays.head_on_is_opposite(track.ray, blocker.ray)
}
