// Why the later arrival also stops when two needles lie on one line.
//
// The pair rule alone doesn't show it. If a tip stops short of a head-on meeting, it's whatever
// stopped that tip that stops the oncoming one. And an offshoot is exempt at its root, so there
// it's the parent that has to give way.
part of laws

proof fn Panel.is_first_in_line(self, i: TipIndex, a_time: Time, j: TipIndex, b_time: Time) {
  require @is_grown(), i < @tips.size, j < @tips.size

  spec (a, b) = (@tips[i], @tips[j])

  require rays.are_parallel(a.track.ray, b.track.ray), meet(a, a_time, b, b_time), passes(a, a_time)

  claim is_first(a, a_time, b, b_time)

  if b_time.is_same(b.start()) {
    @is_first_at_origin(i, a_time, j)
  } else {
    if a_time.is_same(a.start()) {
      rays.starts_at_origin(b.track.ray, b_time, a.track.ray, a_time)
      @is_first_at_own_origin(i, j, b_time)
    } else {
      if rays.are_opposite(a.track.ray, b.track.ray) {
        @is_first_when_facing(i, a_time, j, b_time)
      } else {
        @never_runs_along(i, a_time, j, b_time)
      }
    }
  }
}

// A parent passes its offshoot's root, at an angle to it and to any tip on its line.
proof fn Panel.parent_crosses(self, i: TipIndex, parent: TipIndex, j: TipIndex, b_time: Time) {
  require @is_grown(), i < @tips.size, j < @tips.size

  spec (a, b) = (@tips[i], @tips[j])

  require a.track.parent == parent, rays.are_parallel(a.track.ray, b.track.ray)
  require rays.is_at_origin(b.track.ray, b_time, a.track.ray), reaches(b, b_time)

  claim parent < i
    and passes(@tips[parent], a.start())
    and @tips[parent].start().is_before(a.start())
  claim rays.is_at_origin(@tips[parent].track.ray, a.start(), a.track.ray)
  claim a.start().rank() <= b_time.rank() and not passes(b, b_time)

  // The parent passes the root, by `is_rooted`.
  @tip_is_lawful(i)
  stem = @tips[parent].track.ray
  rays.branch_is_at_an_angle(a.track.ray, stem)
  rays.same_place_is_shared(stem, a.start(), a.track.ray, a.start(), b.track.ray, b_time)
  @is_first_at_an_angle(parent, a.start(), j, b_time)
  @is_first_at_an_angle(j, b_time, parent, a.start())
}

// A tip only passes the origin of a needle on its line if it's there before that one starts.
proof fn Panel.is_first_at_origin(self, i: TipIndex, a_time: Time, j: TipIndex) {
  require @is_grown(), i < @tips.size, j < @tips.size

  spec (a, b) = (@tips[i], @tips[j])

  require rays.are_parallel(a.track.ray, b.track.ray), a.track.needle != b.track.needle
  require rays.is_at_origin(a.track.ray, a_time, b.track.ray), passes(a, a_time)

  claim is_first(a, a_time, b, b.start())

  @tip_is_lawful(j)
  if b.track.parent is some(parent) {
    @parent_crosses(j, parent, i, a_time)
  } else {
    // One of a seed's halves goes the same way as the tip.
    k = if a.track.ray.is_forward() == b.track.ray.is_forward() { j } else { other_half(j) }
    half = @tips[k]
    @tip_is_lawful(k)
    @pair_is_lawful(i, k)
    @pair_is_lawful(j, k)
    rays.parallel_is_shared(a.track.ray, b.track.ray, half.track.ray)
    if not is_first(a, a_time, b, b.start()) {
      collisions.follower_stops(a.track, a_time, half.track)
    }
  }
}

// A tip doesn't grow at all if a needle on its line has got to its origin first.
proof fn Panel.is_first_at_own_origin(self, i: TipIndex, j: TipIndex, b_time: Time) {
  require @is_grown(), i < @tips.size, j < @tips.size

  spec (a, b) = (@tips[i], @tips[j])

  require rays.are_parallel(a.track.ray, b.track.ray), a.track.needle != b.track.needle
  require rays.is_at_origin(b.track.ray, b_time, a.track.ray), reaches(b, b_time), a.has_grown()

  claim a.start().rank() <= b_time.rank()
  claim if a.track.parent is none { is_first(a, a.start(), b, b_time) }

  @pair_is_lawful(i, j)
  if a.track.parent is some(parent) {
    @parent_crosses(i, parent, j, b_time)
  } else {
    if not is_first(a, a.start(), b, b_time) {
      collisions.buried_seed_stops(a.track, b.track, b_time)
    }
  }
}

// Two tips that go the same way never both grow up to one point.
proof fn Panel.never_runs_along(self, i: TipIndex, a_time: Time, j: TipIndex, b_time: Time) {
  require @is_grown(), i < @tips.size, j < @tips.size

  spec (a, b) = (@tips[i], @tips[j])

  require rays.are_parallel(a.track.ray, b.track.ray),
    a.track.ray.is_forward() == b.track.ray.is_forward()
  require meet(a, a_time, b, b_time)
  decreases (i + j, 1)

  claim a_time.is_same(a.start()) or b_time.is_same(b.start())

  rays.origin_is_reached(a.track.ray, a_time, b.track.ray, b_time)
  if a.start().is_before(a_time) and b.start().is_before(b_time) {
    if a.track.ray.arrival_at(b.track.ray.origin) is some(arrival) {
      rays.pass_in_order(a.track.ray, arrival, a_time, b.track.ray, b.start(), b_time)
      @never_follows(i, arrival, j)
    }

    if b.track.ray.arrival_at(a.track.ray.origin) is some(arrival) {
      rays.pass_in_order(b.track.ray, arrival, b_time, a.track.ray, a.start(), a_time)
      @never_follows(j, arrival, i)
    }
  }
}

// A tip never grows on from the origin of another that has grown the same way.
proof fn Panel.never_follows(self, i: TipIndex, a_time: Time, j: TipIndex) {
  require @is_grown(), i < @tips.size, j < @tips.size

  spec (a, b) = (@tips[i], @tips[j])

  require rays.are_parallel(a.track.ray, b.track.ray),
    a.track.ray.is_forward() == b.track.ray.is_forward()
  require a.track.needle != b.track.needle, rays.is_at_origin(a.track.ray, a_time, b.track.ray)
  require a_time.is_before(a.stop.time)
  decreases (i + j, 0)

  claim not b.has_grown()

  if b.has_grown() {
    if passes(a, a_time) {
      @is_first_at_origin(i, a_time, j)
      if b.track.parent is some(parent) {
        @parent_crosses(j, parent, i, a_time)
      } else {
        @is_first_at_own_origin(j, i, a_time)
      }
    } else {
      rays.starts_at_origin(b.track.ray, b.start(), a.track.ray, a_time)
      if a.track.parent is some(p) {
        @parent_crosses(i, p, j, b.start())

        // Both are offshoots with one root, so both their parents pass it at the same instant.
        if b.track.parent is some(q) {
          @parent_crosses(j, q, i, a.start())
          @tip_is_lawful(i)
          @tip_is_lawful(j)
          prove a.track.ray.start == b.track.ray.start and p != q
          (stem, other_stem) = (@tips[p].track.ray, @tips[q].track.ray)
          rays.same_place_is_shared(stem, a.start(), a.track.ray, a.start(), b.track.ray, a.start())
          rays.same_place_is_shared(stem, a.start(), b.track.ray, a.start(), other_stem, a.start())
          @never_pass_together(p, q, a.start())
        }
      }
    }
  }
}

proof fn Panel.never_pass_together(self, i: TipIndex, j: TipIndex, time: Time) {
  require @is_grown(), i < @tips.size, j < @tips.size

  spec (a, b) = (@tips[i], @tips[j])

  require same_place(a.track.ray, time, b.track.ray, time), passes(a, time), passes(b, time)
  require a.start().is_before(time), b.start().is_before(time)
  decreases (i + j, 2)

  claim i == j

  @halves_never_meet(i, time, j, time)
  if not rays.are_parallel(a.track.ray, b.track.ray) {
    @is_first_at_an_angle(i, time, j, time)
    @is_first_at_an_angle(j, time, i, time)
  } else {
    if i != j {
      if rays.are_opposite(a.track.ray, b.track.ray) {
        @stops_head_on(i, time, j, time)
      } else {
        @never_runs_along(i, time, j, time)
      }
    }
  }
}

// A needle is only at a point once, apart from the origin that its halves share.
proof fn Panel.halves_never_meet(self, i: TipIndex, a_time: Time, j: TipIndex, b_time: Time) {
  require @is_grown(), i < @tips.size, j < @tips.size

  spec (a, b) = (@tips[i], @tips[j])

  require same_place(a.track.ray, a_time, b.track.ray, b_time), a.start().is_before(a_time)

  claim if a.track.needle == b.track.needle { i == j and a_time.is_same(b_time) }

  @pair_is_lawful(i, j)
  if a.track.needle == b.track.needle {
    rays.pass_in_order(a.track.ray, a.start(), a_time, b.track.ray, b.start(), b_time)
    if i == j { rays.is_at_a_point_once(a.track.ray, a_time, b_time) }
  }
}

// If a tip passes a point where an oncoming one has been, that one stopped before they could touch.
proof fn Panel.stops_head_on(self, i: TipIndex, a_time: Time, j: TipIndex, b_time: Time) {
  require @is_grown(), i < @tips.size, j < @tips.size

  spec (a, b) = (@tips[i], @tips[j])

  require rays.are_opposite(a.track.ray, b.track.ray), meet(a, a_time, b, b_time), passes(a, a_time)
  require a.start().is_before(a_time), b.start().is_before(b_time), b_time.rank() <= a_time.rank()

  claim b.track.ray.arrival_at(a.track.ray.origin) is some(arrival)
    and b.stop.time.is_before(arrival)
  claim b.stop.time.is_before(a.start())
    or (a.track.ray.head_on_time(b.track.ray) is some(touch) and b.stop.time.is_before(touch))
  claim b.stop.time.is_before(a_time)

  (u, v) = (a.track.ray, b.track.ray)
  rays.origin_is_reached(u, a_time, v, b_time)
  if u.arrival_at(v.origin) is some(far) and v.arrival_at(u.origin) is some(arrival) {
    rays.pass_in_order(u, a_time, far, v, b_time, b.start())
    if arrival.is_before(a.start()) {
      if reaches(b, arrival) { @is_first_at_own_origin(i, j, arrival) }
    } else {
      rays.head_on_is_found(u, far, v, arrival)
      if u.head_on_time(v) is some(touch) {
        rays.pass_in_order(u, touch, a_time, v, touch, b_time)
        rays.pass_in_order(u, a.start(), touch, v, arrival, touch)
        collisions.facing_tips_stop(a.track, b.track, touch)
      }
    }
  }
}

proof fn Panel.is_first_when_facing(self, i: TipIndex, a_time: Time, j: TipIndex, b_time: Time) {
  require @is_grown(), i < @tips.size, j < @tips.size

  spec (a, b) = (@tips[i], @tips[j])

  require rays.are_opposite(a.track.ray, b.track.ray), meet(a, a_time, b, b_time), passes(a, a_time)
  require a.start().is_before(a_time), b.start().is_before(b_time)

  claim a_time.is_before(b_time)

  (u, v, end) = (a.track.ray, b.track.ray, b.stop.time)
  if not a_time.is_before(b_time) {
    @stops_head_on(i, a_time, j, b_time)
    if v.arrival_at(u.origin) is some(arrival) {
      if b.stop.cause is :frame(side) {
        @frame.exit_is_not_inside(
          v,
          side,
          Meeting { time: end, other_time: b.stop.blocker_time },
          u,
          arrival,
        )
      }

      // The tip came to the other's end later than that one did, so what stopped one stops both.
      if b.stop.cause is :needle(k, _) {
        prove every time: Time { not same_place(u, time, v, end) } by {
          rays.pass_in_order(u, time, a_time, v, end, b_time)
          rays.pass_in_order(u, a.start(), time, v, arrival, end)
          if u.head_on_time(v) is some(touch) { rays.pass_in_order(u, touch, time, v, touch, end) }
          @is_first_at_end(i, time, j, k)
        }

        @has_time_at_end(i, j, k, arrival)
      }

      if b.stop.cause is :clear(number) {
        prove every time: Time { not same_place(u, time, v, end) } by {
          rays.pass_in_order(u, time, a_time, v, end, b_time)
          @never_passes_area(i, time, j, number)
        }

        @has_time_at_area(i, j, number, arrival)
      }
    }
  }
}

proof fn Panel.has_time_at_end(self, i: TipIndex, j: TipIndex, k: TipIndex, arrival: Time) {
  require @is_grown(), i < @tips.size, j < @tips.size

  spec (a, b) = (@tips[i], @tips[j])

  require rays.are_opposite(a.track.ray, b.track.ray),
    b.has_grown(),
    b.stop.cause is :needle(blocker, _) and blocker == k
  require rays.is_at_origin(b.track.ray, arrival, a.track.ray), b.stop.time.is_before(arrival)

  claim any time: Time { same_place(a.track.ray, time, b.track.ray, b.stop.time) }

  @tip_is_lawful(j)
  c = @tips[k].track
  rays.parallel_is_shared(a.track.ray, b.track.ray, c.ray)
  if rays.are_parallel(b.track.ray, c.ray) and threat(b.track, c) is some(found) {
    collisions.stops_in_line(b.track, c, found)
  }

  // The end is in the frame, which keeps the numbers in range.
  unfold @frame.holds(b.track.ray, b.stop.time)
  mul_monotonic(@frame.width, 100_000_000_000, b.stop.time.denominator)
  mul_monotonic(@frame.height, 100_000_000_000, b.stop.time.denominator)
  rays.meeting_is_a_crossing(b.track.ray, b.stop.time, c.ray, b.stop.blocker_time)
  rays.has_time_at(a.track.ray, b.track.ray, b.stop.time, arrival, c.ray)
}

// The same goes for a tip that ends at an area, which it came to across a side.
proof fn Panel.has_time_at_area(self, i: TipIndex, j: TipIndex, number: Size, arrival: Time) {
  require @is_grown(), i < @tips.size, j < @tips.size

  spec (a, b) = (@tips[i], @tips[j])

  require rays.are_opposite(a.track.ray, b.track.ray), b.has_grown(), b.stop.cause == :clear(number)
  require rays.is_at_origin(b.track.ray, arrival, a.track.ray), b.stop.time.is_before(arrival)

  claim any time: Time { same_place(a.track.ray, time, b.track.ray, b.stop.time) }

  @tip_is_lawful(j)

  // The end is in the frame, which keeps the numbers in range.
  unfold @frame.holds(b.track.ray, b.stop.time)
  mul_monotonic(@frame.width, 100_000_000_000, b.stop.time.denominator)
  mul_monotonic(@frame.height, 100_000_000_000, b.stop.time.denominator)
  prove every side in @areas[number].sides {
    if rays.crosses_line(b.track.ray, b.stop.time, side.ray) {
      any time: Time { same_place(a.track.ray, time, b.track.ray, b.stop.time) }
    }
  } by {
    rays.has_time_at(a.track.ray, b.track.ray, b.stop.time, arrival, side.ray)
  }
}

// A tip doesn't pass a point where another has ended at an area.
proof fn Panel.never_passes_area(self, i: TipIndex, time: Time, j: TipIndex, number: Size) {
  require @is_grown(), i < @tips.size, j < @tips.size

  spec (a, b) = (@tips[i], @tips[j])

  require b.stop.cause == :clear(number), same_place(a.track.ray, time, b.track.ray, b.stop.time)

  claim a.stop.time.rank() <= time.rank()

  @tip_is_lawful(j)
  @areas[number].holds_both(a.track.ray, time, b.track.ray, b.stop.time)
  prove stays_out_of(@areas[number], a)
}

// A tip only passes the end of an oncoming needle if it's there no later than that one.
proof fn Panel.is_first_at_end(self, i: TipIndex, a_time: Time, j: TipIndex, k: TipIndex) {
  require @is_grown(), i < @tips.size, j < @tips.size

  spec (a, b) = (@tips[i], @tips[j])

  require rays.are_opposite(a.track.ray, b.track.ray),
    b.has_grown(),
    b.stop.cause is :needle(blocker, _) and blocker == k
  require same_place(a.track.ray, a_time, b.track.ray, b.stop.time),
    passes(a, a_time),
    a.start().is_before(a_time)

  claim a_time.rank() <= b.stop.time.rank()

  @tip_is_lawful(j)
  (c, c_time) = (@tips[k], b.stop.blocker_time)
  rays.same_place_is_shared(a.track.ray, a_time, b.track.ray, b.stop.time, c.track.ray, c_time)
  rays.parallel_is_shared(a.track.ray, b.track.ray, c.track.ray)
  @halves_never_meet(i, a_time, k, c_time)
  if not rays.are_parallel(a.track.ray, c.track.ray) {
    @is_first_at_an_angle(i, a_time, k, c_time)
  } else {
    if i != k and threat(b.track, c.track) is some(found) {
      collisions.stops_in_line(b.track, c.track, found)
      if c_time.is_same(c.start()) {
        rays.starts_at_origin(a.track.ray, a_time, c.track.ray, c_time)
        @is_first_at_origin(i, a_time, k)
      } else {
        @never_runs_along(i, a_time, k, c_time)
      }
    }
  }
}

proof fn Panel.pair_never_overlaps(self, i: TipIndex, j: TipIndex) {
  require @is_grown(), i < @tips.size, j < @tips.size

  claim not overlap(@tips[i], @tips[j])

  (a, b) = (@tips[i], @tips[j])
  prove every a_time: Time {
    every b_time: Time {
      every a_again: Time {
        every b_again: Time {
          if meet(a, a_time, b, b_time) and meet(a, a_again, b, b_again) { a_time.is_same(a_again) }
        }
      }
    }
  } by {
    @never_meet_again(i, a_time, a_again, j, b_time, b_again)
    @never_meet_again(i, a_again, a_time, j, b_again, b_time)
  }
}

proof fn Panel.never_meet_again(
  self,
  i: TipIndex,
  a_time: Time,
  a_again: Time,
  j: TipIndex,
  b_time: Time,
  b_again: Time,
) {
  require @is_grown(), i < @tips.size, j < @tips.size

  spec (a, b) = (@tips[i], @tips[j])

  require meet(a, a_time, b, b_time), meet(a, a_again, b, b_again)

  claim not a_time.is_before(a_again)

  (u, v) = (a.track.ray, b.track.ray)
  if not rays.are_parallel(u, v) {
    unfold rays.are_parallel(u, v)
    rays.crossing_is_found(u, a_time, v, b_time)
  } else {
    rays.pass_in_order(u, a_time, a_again, v, b_time, b_again)
    if not rays.are_opposite(u, v) { @never_runs_along(i, a_again, j, b_again) }
    if rays.are_opposite(u, v) and a_time.is_before(a_again) {
      // Each is first at its own end of the overlap, so they'd have touched somewhere along it.
      @is_not_late_when_facing(i, a_time, j, b_time)
      @is_not_late_when_facing(j, b_again, i, a_again)
      @stops_at_touch(i, a_time, a_again, j, b_time, b_again)
      @stops_at_touch(j, b_again, b_time, i, a_again, a_time)
    }
  }
}

proof fn Panel.is_not_late_when_facing(self, i: TipIndex, a_time: Time, j: TipIndex, b_time: Time) {
  require @is_grown(), i < @tips.size, j < @tips.size

  spec (a, b) = (@tips[i], @tips[j])

  require rays.are_opposite(a.track.ray, b.track.ray), meet(a, a_time, b, b_time)
  require a_time.is_before(a.stop.time), b.start().is_before(b_time)

  claim a_time.rank() <= b_time.rank()

  if a.start().is_before(a_time) {
    @is_first_when_facing(i, a_time, j, b_time)
  } else {
    rays.starts_at_origin(b.track.ray, b_time, a.track.ray, a_time)
    @is_first_at_own_origin(i, j, b_time)
  }
}

// A tip doesn't get from a point where it's ahead of an oncoming one to a point where it's behind.
proof fn Panel.stops_at_touch(
  self,
  i: TipIndex,
  a_near: Time,
  a_far: Time,
  j: TipIndex,
  b_near: Time,
  b_far: Time,
) {
  require @is_grown(), i < @tips.size, j < @tips.size

  spec (a, b) = (@tips[i], @tips[j])

  require rays.are_opposite(a.track.ray, b.track.ray),
    meet(a, a_near, b, b_near),
    meet(a, a_far, b, b_far)
  require a_near.rank() <= b_near.rank()

  claim a_far.rank() <= b_far.rank()

  (u, v) = (a.track.ray, b.track.ray)
  rays.origin_is_reached(u, a_near, v, b_near)
  if b_far.is_before(a_far)
      and u.arrival_at(v.origin) is some(far)
      and v.arrival_at(u.origin) is some(arrival) {
    rays.pass_in_order(u, a.start(), a_near, v, arrival, b_near)
    rays.pass_in_order(u, a_far, far, v, b_far, b.start())
    rays.head_on_is_found(u, far, v, arrival)
    if u.head_on_time(v) is some(touch) {
      rays.pass_in_order(u, touch, a_far, v, touch, b_far)
      rays.pass_in_order(u, a_near, touch, v, b_near, touch)
      collisions.facing_tips_stop(a.track, b.track, touch)
      @pair_is_lawful(i, j)
    }
  }
}
