// Why a panel keeps its laws, if each stop is one that the pair rule calls for, and none is
// missing.
part of laws

// What growth itself has to show.
pub spec fn is_settled(frame: Frame, areas: [Area], tips: [Tip]) -> Bool {
  opaque

  (every tip in tips { has_cause(frame, areas, tips, tip) }) and every tip in tips {
    every blocker in tips { obeys(tip, blocker) }
  }
}

pub spec fn has_cause(frame: Frame, areas: [Area], tips: [Tip], tip: Tip) -> Bool {
  (ray, stop) = (tip.track.ray, tip.stop)
  frame.surrounds(ray.origin) and frame.holds(ray, stop.time) and match stop.cause {
    :frame(side) =>
      frame.is_exit(ray, side, Meeting { time: stop.time, other_time: stop.blocker_time })
    :clear(area) => is_touch(areas, ray, stop.time, Touch { area, time: stop.time })
    :needle(index, contact) => index < tips.size
      and threat(tip.track, tips[index].track)
        == Collision { contact, time: stop.time, blocker_time: stop.blocker_time }
      and stop.blocker_time.rank() <= tips[index].stop.time.rank()
  }
}

// A tip goes no further than the pair rule allows, if the blocker got as far as the meeting.
pub spec fn obeys(tip: Tip, blocker: Tip) -> Bool {
  if threat(tip.track, blocker.track) is some(found)
      and found.blocker_time.rank() <= blocker.stop.time.rank() {
    tip.stop.time.rank() <= found.time.rank()
  }
}

spec data Panel { frame: Frame, areas: List<Area>, seeds: List<Ray>, tips: List<Tip> }
  where tips.size <= 1 << 48

spec fn Panel.is_grown(self) -> Bool {
  opaque

  is_settled(@frame, @areas, @tips) and grow_from(@seeds, @tips) and keep_clear(@areas, @tips)
}

pub proof fn are_kept(frame: Frame, areas: [Area], seeds: [Ray], tips: [Tip]) {
  require tips.size <= 1 << 48, is_settled(frame, areas, tips), grow_from(seeds, tips)
  require keep_clear(areas, tips)

  claim stay_in_frame(frame, tips)
  claim stop_for_cause(frame, areas, tips)
  claim later_arrivals_stop(tips)
  claim never_cross(tips)
  claim never_overlap(tips)

  prove every tip in tips {
    every time: Time {
      if reaches(tip, time) { frame.holds(tip.track.ray, time) }
    }
  } by {
    frame.held_earlier(tip.track.ray, time, tip.stop.time)
  }

  prove every tip in tips { has_true_cause(frame, areas, tips, tip) } by {
    cause_is_true(frame, areas, tips, tip)
  }

  panel = Panel { frame, areas, seeds, tips }
  prove every i in 0..tips.size {
    every j in 0..tips.size { gives_way(tips[i], tips[j]) }
  } by {
    panel.pair_gives_way(i, j)
  }

  prove every a in tips {
    every b in tips { not cross(a, b) }
  } by {
    pair_never_crosses(a, b)
  }

  prove every i in 0..tips.size {
    every j in 0..tips.size { not overlap(tips[i], tips[j]) }
  } by {
    panel.pair_never_overlaps(i, j)
  }
}

proof fn cause_is_true(frame: Frame, areas: [Area], tips: [Tip], tip: Tip) {
  require has_cause(frame, areas, tips, tip)

  claim has_true_cause(frame, areas, tips, tip)

  stop = tip.stop
  if stop.cause is :frame(side) {
    frame.exit_is_on_side(tip.track.ray, side, Meeting {
      time: stop.time,
      other_time: stop.blocker_time,
    })
  }

  if stop.cause is :needle(index, _) { collisions.contact_is_true(tip.track, tips[index].track) }
}

proof fn pair_never_crosses(a: Tip, b: Tip) {
  require gives_way(a, b), gives_way(b, a)

  claim not cross(a, b)
}

proof fn Panel.pair_gives_way(self, i: TipIndex, j: TipIndex) {
  require @is_grown(), i < @tips.size, j < @tips.size

  claim gives_way(@tips[i], @tips[j])

  (a, b) = (@tips[i], @tips[j])
  prove every a_time: Time {
    every b_time: Time {
      if meet(a, a_time, b, b_time) and passes(a, a_time) { is_first(a, a_time, b, b_time) }
    }
  } by {
    if rays.are_parallel(a.track.ray, b.track.ray) {
      @is_first_in_line(i, a_time, j, b_time)
    } else {
      @is_first_at_an_angle(i, a_time, j, b_time)
    }
  }
}

proof fn Panel.is_first_at_an_angle(self, i: TipIndex, a_time: Time, j: TipIndex, b_time: Time) {
  require @is_grown(), i < @tips.size, j < @tips.size

  spec (a, b) = (@tips[i], @tips[j])

  require not rays.are_parallel(a.track.ray, b.track.ray),
    same_place(a.track.ray, a_time, b.track.ray, b_time),
    reaches(b, b_time)

  claim a.track.needle != b.track.needle
  claim if passes(a, a_time) { is_first(a, a_time, b, b_time) }

  @pair_is_lawful(i, j)
  unfold threat(a.track, b.track)
  rays.crossing_is_found(a.track.ray, a_time, b.track.ray, b_time)
}

// What's known of any two tips. If they're of one needle, they're a seed's two halves.
proof fn Panel.pair_is_lawful(self, i: TipIndex, j: TipIndex) {
  require @is_grown(), i < @tips.size, j < @tips.size

  spec (a, b) = (@tips[i], @tips[j])
  claim obeys(a, b)
  claim if a.track.needle == b.track.needle {
    rays.are_parallel(a.track.ray, b.track.ray) and (i == j or are_halves(a, b))
  }

  claim if i < j and b.track.parent is not none { a.track.needle < b.track.needle }
}

spec fn are_halves(a: Tip, b: Tip) -> Bool {
  a.track.needle == b.track.needle
    and a.track.parent is none
    and b.track.ray == Ray { ..a.track.ray, velocity: a.track.ray.velocity.reversed() }
}

proof fn Panel.tip_is_lawful(self, i: TipIndex) {
  require @is_grown(), i < @tips.size

  spec tip = @tips[i]
  claim has_cause(@frame, @areas, @tips, tip) and reaches(tip, tip.start())
  claim if tip.track.parent is none {
    other_half(i) < @tips.size and are_halves(tip, @tips[other_half(i)])
  }

  claim is_rooted(@tips, i)
}

spec fn other_half(i: TipIndex) -> Int {
  if i % 2 == 0 { i + 1 } else { i - 1 }
}
