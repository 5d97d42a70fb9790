// Why a panel keeps its laws, if each stop is one that the pair rule calls for, and none is
// missing.
part of laws

// What growth itself has to show.
pub spec fn is_settled(frame: Frame, tips: [Tip]) -> Bool {
  opaque

  (every tip in tips { has_cause(frame, tips, tip) }) and every tip in tips {
    every blocker in tips { obeys(tip, blocker) }
  }
}

pub spec fn has_cause(frame: Frame, tips: [Tip], tip: Tip) -> Bool {
  (ray, stop) = (tip.track.ray, tip.stop)
  frame.surrounds(ray.origin) and frame.holds(ray, stop.time) and match stop.cause {
    :frame(side) =>
      frame.is_exit(ray, side, Meeting { time: stop.time, other_time: stop.blocker_time })
    :needle(position, contact) => position < tips.size
      and threat(tip.track, tips[position].track)
        == Collision { contact, time: stop.time, blocker_time: stop.blocker_time }
      and stop.blocker_time.rank() <= tips[position].stop.time.rank()
  }
}

// A tip goes no further than the pair rule allows, if the blocker got as far as the meeting.
pub spec fn obeys(tip: Tip, blocker: Tip) -> Bool {
  if threat(tip.track, blocker.track) is some(found)
      and found.blocker_time.rank() <= blocker.stop.time.rank() {
    tip.stop.time.rank() <= found.time.rank()
  }
}

pub proof fn are_kept(frame: Frame, tips: [Tip]) {
  require is_settled(frame, tips)

  claim stay_in_frame(frame, tips)
  claim stop_for_cause(frame, tips)
  claim later_arrivals_stop(tips)
  claim never_cross(tips)

  unfold is_settled(frame, tips)
  prove every tip in tips {
    every time: Time {
      if reaches(tip, time) { frame.holds(tip.track.ray, time) }
    }
  } by {
    frame.held_earlier(tip.track.ray, time, tip.stop.time)
  }

  prove every tip in tips {
    match tip.stop.cause {
      :frame(side) => frame.clearance(side, tip.track.ray, tip.stop.time) == 0
      :needle(position, _) =>
        same_place(tip.track.ray, tip.stop.time, tips[position].track.ray, tip.stop.blocker_time)
    }
  } by {
    if tip.stop.cause is :frame(side) {
      frame.exit_is_on_side(tip.track.ray, side, Meeting {
        time: tip.stop.time,
        other_time: tip.stop.blocker_time,
      })
    }

    if tip.stop.cause is :needle(position, _) {
      collisions.threat_is_at_one_place(tip.track, tips[position].track)
    }
  }

  prove every a in tips {
    every b in tips { gives_way(a, b) }
  } by {
    pair_gives_way(a, b)
  }

  prove every a in tips {
    every b in tips { not cross(a, b) }
  } by {
    pair_never_crosses(a, b)
  }
}

proof fn pair_never_crosses(a: Tip, b: Tip) {
  require gives_way(a, b), gives_way(b, a)

  claim not cross(a, b)
}

proof fn pair_gives_way(a: Tip, b: Tip) {
  require obeys(a, b)

  claim gives_way(a, b)

  prove every a_time: Time {
    every b_time: Time {
      if meet(a, a_time, b, b_time) and not are_parallel(a, b) and passes(a, a_time) {
        is_first(a, a_time, b, b_time)
      }
    }
  } by {
    is_first_at_an_angle(a, a_time, b, b_time)
  }
}

proof fn is_first_at_an_angle(a: Tip, a_time: Time, b: Tip, b_time: Time) {
  require obeys(a, b), meet(a, a_time, b, b_time), not are_parallel(a, b), passes(a, a_time)

  claim is_first(a, a_time, b, b_time)

  unfold threat(a.track, b.track)
  rays.crossing_is_found(a.track.ray, a_time, b.track.ray, b_time)
}
