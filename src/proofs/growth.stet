// What stays true from one event to the next, so that no collision is missed.
//
// `current` is an event that has left the agenda, and hasn't been acted on yet.
part of growth

spec fn Growth.is_sound(self, current: Event?) -> Bool {
  @is_sized()
    and @film.now.rank() <= @agenda.now.rank()
    and @events_are_possible(current)
    and @tips_are_on_course(current)
    and @paths_are_listed()
    and @pairs_are_heeded(current)
}

spec fn Growth.is_sized(self) -> Bool {
  @horizons.size == @film.tracks.size
    and @exits.size == @film.tracks.size
    and @touches.size == @film.tracks.size
    and @grid.frame == @frame
}

spec fn Growth.is_due(self, event: Event, current: Event?) -> Bool {
  @agenda.has(event) or event == current
}

spec fn Growth.is_first(self, first: Event) -> Bool {
  @agenda.now == first.time() and every event: Event {
    if @agenda.has(event) { not agendas.is_sooner(event, first) }
  }
}

// Whether the frame, an area or the pair rule calls for this stop, if nothing else happens first.
spec fn Growth.is_possible(self, tip: TipIndex, stop: Stop) -> Bool {
  tip < @film.tracks.size and match stop.cause {
    :frame(side) => @frame.is_exit(@film.tracks[tip].ray, side, Meeting {
      time: stop.time,
      other_time: stop.blocker_time,
    })
    :clear(area) => tip < @touches.size and @touches[tip] == Touch { area, time: stop.time }
    :needle(blocker, contact) => blocker < @film.tracks.size
      and threat(@film.tracks[tip], @film.tracks[blocker])
        == Collision { contact, time: stop.time, blocker_time: stop.blocker_time }
  }
}

spec fn Growth.events_are_possible(self, current: Event?) -> Bool {
  (if current is some(event) { event.time() == @agenda.now }) and every event: Event {
    if @is_due(event, current) and event.action is :stop(stop) { @is_possible(event.tip, stop) }
  }
}

spec fn Growth.horizon(self, tip: TipIndex) -> Int {
  require @is_sized(), tip < @horizons.size

  @film.tracks[tip].ray.time_at(@horizons[tip]).rank()
}

// A growing tip is due to scout at its horizon, and to stop at the frame and at the first area that
// it touches. So a stopped one passed none of those, and didn't get to one that outranks its cause.
spec fn Growth.is_on_course(self, tip: TipIndex, current: Event?) -> Bool {
  require @is_sized(), tip < @horizons.size

  exit = @exits[tip]
  exit.cause is :frame(_)
    and @is_possible(tip, exit)
    and is_first_touch(@areas, @film.tracks[tip].ray, exit.time, @touches[tip])
    and if @film.stops[tip] is some(stop) {
      @is_possible(tip, stop)
        and stop.time.rank() <= min(@agenda.now.rank(), exit.time.rank())
        and stop.time.rank() < @horizon(tip)
        and (stop.cause is :frame(_) or stop.time.rank() < exit.time.rank())
        and if @touches[tip] is some(touch) {
          stop.time.rank() <= touch.time.rank()
            and if stop.cause is :needle(_, _) { stop.time.rank() < touch.time.rank() }
        }
    } else {
      @is_due(Event { tip, action: :scout(@film.tracks[tip].ray.time_at(@horizons[tip])) }, current)
        and @is_due(Event { tip, action: :stop(exit) }, current)
        and if @touches[tip] is some(touch) {
          @is_due(Event { tip, action: :stop(Stop.at_area(touch)) }, current)
        }
    }
}

spec fn Growth.tips_are_on_course(self, current: Event?) -> Bool {
  require @is_sized()

  every tip in 0..@horizons.size { @is_on_course(tip, current) }
}

spec fn Growth.path_is_listed(self, tip: TipIndex) -> Bool {
  require @is_sized(), tip < @horizons.size

  ray = @film.tracks[tip].ray
  every time: Time {
    if grids.is_on_stretch(@frame, ray, 0, @horizons[tip], time) {
      @grid.lists(tip, rays.rounded_point(ray, time))
    }
  }
}

spec fn Growth.paths_are_listed(self) -> Bool {
  require @is_sized()

  every tip in 0..@horizons.size { @path_is_listed(tip) }
}

// Whether the tip had stopped by the time of a collision, or the blocker stopped short of it.
spec fn Growth.rules_out(self, tip: TipIndex, blocker: TipIndex, found: Collision) -> Bool {
  require tip < @film.stops.size, blocker < @film.stops.size

  (@film.stops[tip] is some(stop) and stop.time.rank() <= found.time.rank())
    or (@film.stops[blocker] is some(end) and end.time.rank() < found.blocker_time.rank())
}

// Whether a collision is in the frame, and within both tips' horizons.
spec fn Growth.can_see(self, tip: TipIndex, blocker: TipIndex, found: Collision) -> Bool {
  require @is_sized(), tip < @horizons.size, blocker < @horizons.size

  @frame.holds(@film.tracks[tip].ray, found.time)
    and found.time.rank() < @horizon(tip)
    and found.blocker_time.rank() < @horizon(blocker)
}

// A collision that can be seen is on the agenda, unless it's ruled out.
spec fn Growth.heeds(self, tip: TipIndex, blocker: TipIndex, current: Event?) -> Bool {
  require @is_sized(), tip < @horizons.size, blocker < @horizons.size

  if threat(@film.tracks[tip], @film.tracks[blocker]) is some(found)
      and @can_see(tip, blocker, found) {
    @rules_out(tip, blocker, found)
      or @is_due(Event { tip, action: :stop(Stop.against(blocker, found)) }, current)
  }
}

spec fn Growth.pairs_are_heeded(self, current: Event?) -> Bool {
  require @is_sized()

  every tip in 0..@horizons.size {
    every blocker in 0..@horizons.size { @heeds(tip, blocker, current) }
  }
}

spec fn Growth.only_adds_stops_to(self, before: Growth) -> Bool {
  identical(self, Growth { ..before, agenda: @agenda })
    and @agenda.now == before.agenda.now
    and (every event: Event {
      if before.agenda.has(event) { @agenda.has(event) }
    })
    and every event: Event {
      if @agenda.has(event) and not before.agenda.has(event) {
        event.action is :stop(stop) and @is_possible(event.tip, stop)
      }
    }
}

// Whether every collision before this rank of time has been dealt with.
spec fn Growth.is_settled_before(self, rank: Int) -> Bool {
  every tip in 0..@film.tracks.size {
    every blocker in 0..@film.tracks.size {
      if threat(@film.tracks[tip], @film.tracks[blocker]) is some(found)
          and found.time.rank() < rank {
        @rules_out(tip, blocker, found)
      }
    }
  }
}

spec fn Growth.has_settled_the_past(self) -> Bool {
  @is_settled_before(@agenda.now.rank()) and every entry in @film.stops {
    if entry is some(stop) { stop.time.rank() <= @agenda.now.rank() }
  }
}

// A collision has been dealt with if all the scouting and stopping that's due comes after it.
proof fn Growth.is_dealt_with(
  self,
  tip: TipIndex,
  blocker: TipIndex,
  found: Collision,
  current: Event?,
) {
  require @is_sound(current), tip < @horizons.size, blocker < @horizons.size
  require threat(@film.tracks[tip], @film.tracks[blocker]) == found
  require every event: Event {
    if @is_due(event, current) and event.action is not :sprout(_) {
      found.time.rank() < event.time().rank()
    }
  }

  claim @rules_out(tip, blocker, found)

  prove @is_on_course(tip, current)
    and @is_on_course(blocker, current)
    and @heeds(tip, blocker, current)

  @stays_inside(tip, found.time)
}

proof fn Growth.stays_inside(self, tip: TipIndex, time: Time) {
  require @is_sized(),
    tip < @horizons.size,
    @is_possible(tip, @exits[tip]),
    @exits[tip].cause is :frame(_)
  require Time.at(@film.tracks[tip].ray.start).rank() <= time.rank()

  claim @frame.holds(@film.tracks[tip].ray, time) == (time.rank() <= @exits[tip].time.rank())

  exit = @exits[tip]
  if exit.cause is :frame(side) {
    @frame.is_left_once(
      @film.tracks[tip].ray,
      side,
      Meeting { time: exit.time, other_time: exit.blocker_time },
      time,
    )
  }
}

proof fn Growth.past_is_settled(self, current: Event?) {
  require @is_sound(current)

  claim @has_settled_the_past()

  prove every tip in 0..@film.tracks.size {
    every blocker in 0..@film.tracks.size {
      if threat(@film.tracks[tip], @film.tracks[blocker]) is some(found)
          and found.time.rank() < @agenda.now.rank() {
        @rules_out(tip, blocker, found)
      }
    }
  } by {
    if threat(@film.tracks[tip], @film.tracks[blocker]) is some(found) {
      @is_dealt_with(tip, blocker, found, current)
    }
  }
}

// Whether a collision between two tips, either way around, has just come into sight.
spec fn Growth.has_new_meeting(self, before: Growth, tip: TipIndex, other: TipIndex) -> Bool {
  require @is_sized(),
    tip < @horizons.size,
    other < @horizons.size,
    before.is_sized(),
    before.horizons.size == @horizons.size

  (a, b) = (@film.tracks[tip], @film.tracks[other])
  (threat(a, b) is some(found)
      and @can_see(tip, other, found)
      and not before.can_see(tip, other, found))
    or (threat(b, a) is some(found)
      and @can_see(other, tip, found)
      and not before.can_see(other, tip, found))
}

proof fn Growth.new_meeting_is_listed(self, before: Growth, tip: TipIndex, other: TipIndex) {
  require @is_sized(), tip < @horizons.size, other < @horizons.size, before.is_sized()
  require before.film == @film, before.frame == @frame, before.horizons[other] == @horizons[other]
  require before.path_is_listed(other), @has_new_meeting(before, tip, other)

  spec ray = @film.tracks[tip].ray
  claim any time: Time {
    grids.is_on_stretch(@frame, ray, before.horizons[tip], @horizons[tip], time)
      and before.grid.lists(other, rays.rounded_point(ray, time))
  }

  (a, b) = (@film.tracks[tip], @film.tracks[other])
  rays.reaches_in_order(b.ray, 0, 0)
  if threat(a, b) is some(found) {
    rays.same_place_rounds_alike(a.ray, found.time, b.ray, found.blocker_time)
    @frame.holds_both(a.ray, found.time, b.ray, found.blocker_time)
  }

  if threat(b, a) is some(found) {
    rays.same_place_rounds_alike(b.ray, found.time, a.ray, found.blocker_time)
    @frame.holds_both(b.ray, found.time, a.ray, found.blocker_time)
  }
}

proof fn Growth.ends_settled(self, tips: [Tip]) {
  require @is_sound(none), every event: Event { not @agenda.has(event) }
  require tips.size == @film.tracks.size
  require every tip in 0..tips.size {
    tips[tip].track == @film.tracks[tip] and @film.stops[tip] == tips[tip].stop
  }

  claim laws.is_settled(@frame, @areas, tips)

  prove every tip in 0..tips.size { laws.has_cause(@frame, @areas, tips, tips[tip]) } by {
    @stays_inside(tip, tips[tip].stop.time)
    unfold is_first_touch(@areas, tips[tip].track.ray, @exits[tip].time, @touches[tip])
  }

  prove every tip in 0..tips.size {
    every blocker in 0..tips.size { laws.obeys(tips[tip], tips[blocker]) }
  } by {
    if threat(tips[tip].track, tips[blocker].track) is some(found) {
      @is_dealt_with(tip, blocker, found, none)
    }
  }
}

proof fn Growth.ends_clear(self, tips: [Tip]) {
  require @is_sound(none), tips.size == @film.tracks.size
  require every tip in 0..tips.size {
    tips[tip].track == @film.tracks[tip] and @film.stops[tip] == tips[tip].stop
  }

  claim laws.keep_clear(@areas, tips) and laws.rank_causes(@frame, @areas, tips)

  prove every tip in 0..tips.size {
    (every area in @areas { laws.stays_out_of(area, tips[tip]) })
      and laws.has_first_cause(@frame, @areas, tips[tip])
  } by {
    @tip_ends_clear(tip, tips[tip])
  }
}

proof fn Growth.tip_ends_clear(self, index: TipIndex, tip: Tip) {
  require @is_sized(), index < @horizons.size, @is_on_course(index, none)
  require tip.track == @film.tracks[index], @film.stops[index] == tip.stop

  claim every area in @areas { laws.stays_out_of(area, tip) }
  claim laws.has_first_cause(@frame, @areas, tip)

  (ray, exit) = (tip.track.ray, @exits[index])
  if tip.stop.cause is not :frame(_) {
    @stays_inside(index, exit.time)
    prove every side: Side { @frame.clearance(side, ray, tip.stop.time) > 0 } by {
      @frame.was_clear(side, ray, tip.stop.time, exit.time)
    }
  }
}
