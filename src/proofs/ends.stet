// Why a tip that records a needle with no length still ends on something that's drawn.
//
// That needle is a mere point, so whatever stopped it is at the same point, and stays too. Each
// step goes back to one that was there first, or to one that was already growing.
part of laws

spec data Thinned { panel: Panel, left_out: Set<NeedleNumber> }

spec fn Thinned.is_lawful(self) -> Bool {
  opaque

  grow_from(@panel.seeds, @panel.tips)
    and stop_for_cause(@panel.frame, @panel.areas, @panel.tips)
    and none_hangs(@panel.tips, @left_out)
}

spec fn Thinned.stays(self, i: TipIndex) -> Bool {
  @panel.tips.get(i) is some(tip) and not @left_out.has(tip.track.needle)
}

spec fn Thinned.is_firm(self, i: TipIndex) -> Bool {
  opaque

  @panel.tips.get(i) is some(tip)
    and has_firm_end(@panel.frame, @panel.areas, @panel.tips, @left_out, tip)
}

pub proof fn ends_are_firm(frame: Frame, areas: [Area], seeds: [Ray], tips: [Tip]) {
  require tips.size <= 1 << 48, grow_from(seeds, tips), stop_for_cause(frame, areas, tips)

  claim end_on_what_is_drawn(frame, areas, tips)

  panel = Panel { frame, areas, seeds, tips }
  prove every left_out: Set<NeedleNumber> {
    if none_hangs(tips, left_out) {
      every i in 0..tips.size {
        left_out.has(tips[i].track.needle) or has_firm_end(frame, areas, tips, left_out, tips[i])
      }
    }
  } by {
    Thinned { panel, left_out }.all_are_firm()
  }
}

proof fn Thinned.all_are_firm(self) {
  require @is_lawful()

  spec tips = @panel.tips
  claim every i in 0..tips.size {
    if @stays(i) {
      has_firm_end(@panel.frame, @panel.areas, tips, @left_out, tips[i])
    }
  } by {
    @tip_is_firm(i)
  }
}

proof fn Thinned.tip_is_firm(self, i: TipIndex) {
  require @is_lawful(), @stays(i)

  claim @is_firm(i)

  stop = @panel.tips[i].stop
  if stop.cause is :needle(j, _) { @meeting_is_firm(i, j, stop.blocker_time) }
}

proof fn Thinned.tip_is_lawful(self, i: TipIndex) {
  require @is_lawful(), @stays(i)

  spec (tips, tip) = (@panel.tips, @panel.tips[i])
  claim has_true_cause(@panel.frame, @panel.areas, tips, tip)
  claim is_held(tips, @left_out, tip) and is_rooted(tips, i)
  claim if tip.track.parent is some(parent) { tips[parent].track.needle < tip.track.needle }
  claim if tip.track.parent is none {
    other_half(i) < tips.size and are_halves(tip, tips[other_half(i)])
  }
}

// A needle is only at a point once, and its two halves only share their seed.
proof fn Thinned.is_there_once(self, i: TipIndex, a_time: Time, j: TipIndex, b_time: Time) {
  require @is_lawful(), i < @panel.tips.size, j < @panel.tips.size

  spec (a, b) = (@panel.tips[i], @panel.tips[j])

  require a.track.needle == b.track.needle, same_place(a.track.ray, a_time, b.track.ray, b_time)

  claim a_time.is_same(b_time) and (i == j or a_time.is_same(a.start()))

  if i == j {
    rays.is_at_a_point_once(a.track.ray, a_time, b_time)
  } else {
    prove are_halves(a, b)
    rays.pass_in_order(a.track.ray, a.start(), a_time, b.track.ray, b.start(), b_time)
  }
}

// A tip that ends on a needle that stays is firm, if that one has grown or was there first.
proof fn Thinned.meeting_is_firm(self, i: TipIndex, j: TipIndex, time: Time) {
  require @is_lawful(), @stays(i), @stays(j)

  spec tips = @panel.tips
  spec (a, b) = (tips[i], tips[j])

  require meet(a, a.stop.time, b, time), b.has_grown() or is_first(b, time, a, a.stop.time)
  decreases (time.rank(), b.track.needle, 1)

  claim @is_firm(i)

  @tip_is_lawful(j)
  if b.has_grown() {
    // It's drawn itself.
    @grown_is_firm(i, j, time)
  } else if b.track.parent is some(parent) {
    rays.starts_at_origin(a.track.ray, a.stop.time, b.track.ray, time)
    stem = tips[parent].track
    rays.same_place_is_shared(a.track.ray, a.stop.time, b.track.ray, b.start(), stem.ray, b.start())
    if stem.needle == a.track.needle { @is_there_once(i, a.stop.time, parent, b.start()) }
    @grown_is_firm(i, parent, b.start())
  } else {
    rays.starts_at_origin(a.track.ray, a.stop.time, b.track.ray, time)
    half = other_half(j)
    @tip_is_lawful(half)
    prove meet(a, a.stop.time, tips[half], b.start())
    if tips[half].has_grown() {
      // The other half is drawn from the same seed.
      @grown_is_firm(i, half, b.start())
    } else {
      // The two halves can't both have met this one needle head-on.
      @point_is_firm(i, j)
      @point_is_firm(i, half)
    }
  }
}

proof fn Thinned.grown_is_firm(self, i: TipIndex, j: TipIndex, time: Time) {
  require @stays(i), @stays(j)

  spec (a, b) = (@panel.tips[i], @panel.tips[j])

  require meet(a, a.stop.time, b, time), b.has_grown()

  claim @is_firm(i)
}

// So is one that ends on a tip with no length, unless it's what that tip met head-on.
proof fn Thinned.point_is_firm(self, i: TipIndex, j: TipIndex) {
  require @is_lawful(), @stays(i), @stays(j)

  spec tips = @panel.tips
  spec (a, b) = (tips[i], tips[j])

  require meet(a, a.stop.time, b, b.start()),
    not b.has_grown(),
    is_first(b, b.start(), a, a.stop.time)
  decreases (b.start().rank(), b.track.needle, 0)

  claim @is_firm(i) or rays.are_opposite(b.track.ray, a.track.ray)

  @tip_is_lawful(j)
  (ray, end) = (a.track.ray, a.stop.time)
  prove same_place(b.track.ray, b.start(), b.track.ray, b.stop.time)
  rays.same_place_is_shared(ray, end, b.track.ray, b.start(), b.track.ray, b.stop.time)
  match b.stop.cause {
    :frame(side) => @panel.frame.is_as_clear(side, ray, end, b.track.ray, b.stop.time)
    :clear(area) => @panel.areas[area].holds_both(ray, end, b.track.ray, b.stop.time)
    :needle(k, contact) => {
      (c, time) = (tips[k], b.stop.blocker_time)

      // What stopped the point is at this tip's end too.
      rays.same_place_is_shared(ray, end, b.track.ray, b.stop.time, c.track.ray, time)
      if c.track.needle == a.track.needle {
        @is_there_once(k, time, i, end)
      } else if contact is :head_on {
        // An oncoming needle was already growing.
        @grown_is_firm(i, k, time)
      } else {
        @meeting_is_firm(i, k, time)
      }
    }
  }
}
