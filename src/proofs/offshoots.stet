// Why an offshoot only sprouts from a tip that goes on past its root.
part of growth

spec fn Growth.is_rooted(self) -> Bool {
  @buds_are_possible() and @offshoots_are_rooted() and @offshoots_are_in_order()
}

spec fn are_numbered(seeds: [Ray], tracks: [Track]) -> Bool {
  tracks.size >= 2 * seeds.size
    and every tip in 0..tracks.size { laws.is_numbered(seeds, tip, tracks[tip]) }
}

// Whether the tracks are the same, or have one more, which is an offshoot with the next number.
spec fn adds_an_offshoot(before: [Track], after: [Track]) -> Bool {
  after == before
    or (before.last() is some(previous)
      and after.last() is some(track)
      and after == before + [track]
      and track.parent is not none
      and track.needle == previous.needle + 1)
}

// Whether a ray branches from a tip's path, later than any of that tip's offshoots so far.
spec fn Growth.is_bud(self, tip: TipIndex, ray: Ray) -> Bool {
  tip < @film.tracks.size
    and rays.branches_from(ray, @film.tracks[tip].ray)
    and every other in 0..@film.tracks.size {
      @film.tracks[other].parent != tip or @film.tracks[other].ray.start < ray.start
    }
}

spec fn Growth.buds_are_possible(self) -> Bool {
  every event: Event {
    if @agenda.has(event) and event.action is :sprout(ray) { @is_bud(event.tip, ray) }
  }
}

spec fn Growth.adds_no_sprout_to(self, before: Growth) -> Bool {
  every event: Event {
    if @agenda.has(event) and event.action is :sprout(_) { before.agenda.has(event) }
  }
}

// Whether the only new sprout, if there is one, branches from this tip after this tick.
spec fn Growth.adds_a_sprout_to(self, before: Growth, tip: TipIndex, after: Tick) -> Bool {
  tip < @film.tracks.size and every event: Event {
    if @agenda.has(event) and not before.agenda.has(event) and event.action is :sprout(ray) {
      event.tip == tip and after < ray.start and rays.branches_from(ray, @film.tracks[tip].ray)
    }
  }
}

// Whether none of the first `count` tips can stop this one, up to and including a tick.
spec fn Growth.is_clear_through(self, tip: TipIndex, tick: Tick, count: Int) -> Bool {
  tip < @film.tracks.size and count <= @film.tracks.size and every blocker in 0..count {
    if threat(@film.tracks[tip], @film.tracks[blocker]) is some(found)
        and found.time.rank() <= Time.at(tick).rank() {
      @film.stops[blocker] is some(end) and end.time.rank() < found.blocker_time.rank()
    }
  }
}

spec fn Growth.offshoot_is_rooted(self, tip: TipIndex) -> Bool {
  require tip < @film.tracks.size

  ray = @film.tracks[tip].ray
  parent = @film.tracks[tip].parent else return true
  parent < tip
    and rays.branches_from(ray, @film.tracks[parent].ray)
    and Time.at(ray.start).rank() <= @agenda.now.rank()
    and (if @film.stops[parent] is some(stop) { Time.at(ray.start).rank() <= stop.time.rank() })
    and @is_clear_through(parent, ray.start, tip)
    and parent < @touches.size
    and if @touches[parent] is some(touch) { Time.at(ray.start).rank() < touch.time.rank() }
}

spec fn Growth.offshoots_are_rooted(self) -> Bool {
  every tip in 0..@film.tracks.size { @offshoot_is_rooted(tip) }
}

spec fn is_in_order(earlier: Track, later: Track) -> Bool {
  if earlier.parent is not none and later.parent is not none {
    earlier.ray.start < later.ray.start
      or (earlier.ray.start == later.ray.start and earlier.parent != later.parent)
  }
}

spec fn Growth.offshoots_are_in_order(self) -> Bool {
  every later in 0..@film.tracks.size {
    every earlier in 0..later { is_in_order(@film.tracks[earlier], @film.tracks[later]) }
  }
}

// Sprouting comes last in its instant, so every stop at that instant has been settled.
proof fn Growth.has_no_stop_due(self, tip: TipIndex, ray: Ray) {
  require @is_sound(none), @is_first(Event { tip, action: :sprout(ray) })
  require tip < @film.tracks.size, @film.stops[tip] is none

  claim @is_clear_through(tip, ray.start, @film.tracks.size)

  prove every blocker in 0..@film.tracks.size {
    if threat(@film.tracks[tip], @film.tracks[blocker]) is some(found)
        and found.time.rank() <= Time.at(ray.start).rank() {
      @rules_out(tip, blocker, found)
    }
  } by {
    if threat(@film.tracks[tip], @film.tracks[blocker]) is some(found) {
      @is_dealt_with(tip, blocker, found, none)
    }
  }
}

proof fn Growth.ends_rooted(self, seeds: [Ray], tips: [Tip]) {
  require @is_sound(none)
  require laws.is_settled(@frame, @areas, tips), @is_rooted(), are_numbered(seeds, @film.tracks)
  require tips.size == @film.tracks.size
  require every tip in 0..tips.size {
    tips[tip].track == @film.tracks[tip] and @film.stops[tip] == tips[tip].stop
  }

  claim laws.grow_from(seeds, tips)

  prove every tip in 0..tips.size { laws.is_rooted(tips, tip) } by {
    if tips[tip].track.parent is some(parent) { @outlasts_root(seeds, tips, tip, parent) }
  }
}

proof fn Growth.outlasts_root(self, seeds: [Ray], tips: [Tip], tip: TipIndex, parent: TipIndex) {
  require @is_sized(), parent < @horizons.size, @is_on_course(parent, none)
  require laws.is_settled(@frame, @areas, tips), @is_rooted(), are_numbered(seeds, @film.tracks)
  require tips.size == @film.tracks.size, tip < tips.size, tips[tip].track.parent == parent
  require every tip2 in 0..tips.size {
    tips[tip2].track == @film.tracks[tip2] and @film.stops[tip2] == tips[tip2].stop
  }

  claim parent < tip and tips[tip].start().rank() < tips[parent].stop.time.rank()

  (ray, stop) = (tips[tip].track.ray, tips[parent].stop)
  if stop.cause is :frame(side) {
    @frame.exit_is_not_inside(
      tips[parent].track.ray,
      side,
      Meeting { time: stop.time, other_time: stop.blocker_time },
      ray,
      Time.at(ray.start),
    )
  }

  if stop.cause is :needle(blocker, _) and blocker >= tip {
    prove laws.is_numbered(seeds, tip, tips[tip].track)
      and laws.is_numbered(seeds, blocker, tips[blocker].track)
      and laws.is_numbered(seeds, parent, tips[parent].track)
    prove ray.start <= tips[blocker].track.ray.start
    collisions.newcomer_is_no_threat(tips[parent].track, tips[blocker].track)
  }
}
