// The spec's rules, as they apply to a finished panel. `growth.grow` is proved to keep them.
part proofs/laws, proofs/overlaps, proofs/ends

import ./areas { Area, Touch, is_touch }
import ./collisions { Collision, Contact, NeedleNumber, TipIndex, Track, threat }
import ./films { Tip }
import ./frames { Frame, Side }
import ./rays { Meeting, Ray, Time, Velocity, same_place }

// Whether a tip had started by this time, and hadn't stopped before it.
pub spec fn reaches(tip: Tip, time: Time) -> Bool {
  not time.is_before(tip.start()) and not tip.stop.time.is_before(time)
}

// Whether a tip grew on from where it was at this time. An offshoot's root doesn't count, since
// that's on its parent.
pub spec fn passes(tip: Tip, time: Time) -> Bool {
  reaches(tip, time)
    and time.is_before(tip.stop.time)
    and not collisions.is_at_root(tip.track, time)
}

// Seed n has two tips, which go opposite ways as needle n. Each other tip is an offshoot, and is a
// needle of its own.
pub spec fn is_numbered(seeds: [Ray], index: Int, track: Track) -> Bool {
  require index >= 0

  seed =
    seeds.get(index / 2) else return track.parent is not none and track.needle == index - seeds.size
  way = if index % 2 == 0 { 1 } else { -1 }
  velocity = Velocity { x: way * seed.velocity.x, y: way * seed.velocity.y }
  track.parent is none and track.needle == index / 2 and track.ray == Ray { ..seed, velocity }
}

// An offshoot leaves its parent at an angle, as the parent's tip goes by. No two leave it at once.
pub spec fn is_rooted(tips: [Tip], index: Int) -> Bool {
  require 0 <= index < tips.size

  track = tips[index].track
  parent = track.parent else return true
  parent < index
    and rays.branches_from(track.ray, tips[parent].track.ray)
    and Time.at(track.ray.start).is_before(tips[parent].stop.time)
    and every other in 0..index {
      tips[other].track.parent != parent or tips[other].track.ray.start < track.ray.start
    }
}

// The tips are those of these seeds, and their offshoots.
pub spec fn grow_from(seeds: [Ray], tips: [Tip]) -> Bool {
  tips.size >= 2 * seeds.size and every index in 0..tips.size {
    is_numbered(seeds, index, tips[index].track) and is_rooted(tips, index)
  }
}

// Needles are counted as the CSV numbers them, from 0.
pub spec fn number_at_most(limit: Int, tips: [Tip]) -> Bool {
  every tip in tips { tip.track.needle < limit }
}

pub spec fn stay_in_frame(frame: Frame, tips: [Tip]) -> Bool {
  every tip in tips {
    every time: Time {
      if reaches(tip, time) { frame.holds(tip.track.ray, time) }
    }
  }
}

// A tip is only ever in an area, or on its edge, at the moment that it stops. So it stops where it
// first touches one, and if it starts in one it never grows.
pub spec fn stays_out_of(area: Area, tip: Tip) -> Bool {
  every time: Time {
    if reaches(tip, time) and area.holds(tip.track.ray, time) { time.is_same(tip.stop.time) }
  }
}

pub spec fn keep_clear(areas: [Area], tips: [Tip]) -> Bool {
  every tip in tips {
    every area in areas { stays_out_of(area, tip) }
  }
}

// A tip that ends at the frame records that, and one that ends in an area records no higher area
// and no needle.
pub spec fn has_first_cause(frame: Frame, areas: [Area], tip: Tip) -> Bool {
  (ray, stop) = (tip.track.ray, tip.stop)
  stop.cause is :frame(_)
    or ((every side: Side { frame.clearance(side, ray, stop.time) > 0 })
      and every number in 0..areas.size {
        if areas[number].holds(ray, stop.time) { stop.cause is :clear(area) and area <= number }
      })
}

pub spec fn rank_causes(frame: Frame, areas: [Area], tips: [Tip]) -> Bool {
  every tip in tips { has_first_cause(frame, areas, tip) }
}

// Whether the words in the CSV are true of a tip's stop. An oncoming needle has to have some
// length, or a tip could end against a seed that it stops from ever growing.
spec fn is_contact(contact: Contact, tip: Tip, blocker: Tip) -> Bool {
  (time, arrival) = (tip.stop.time, tip.stop.blocker_time)
  match contact {
    :later => arrival.is_before(time)
    :tie => arrival.is_same(time) and blocker.track.needle < tip.track.needle
    :head_on => arrival.is_same(time)
      and rays.are_opposite(tip.track.ray, blocker.track.ray)
      and blocker.start().is_before(arrival)
  }
}

// A tip ends on the side or the area that it records, or else on the needle that it records, at a
// point that the needle really grew to.
spec fn has_true_cause(frame: Frame, areas: [Area], tips: [Tip], tip: Tip) -> Bool {
  reaches(tip, tip.stop.time) and match tip.stop.cause {
    :frame(side) => frame.clearance(side, tip.track.ray, tip.stop.time) == 0
    :clear(number) => areas.get(number) is some(area) and area.holds(tip.track.ray, tip.stop.time)
    :needle(index, contact) => tips.get(index) is some(blocker)
      and meet(tip, tip.stop.time, blocker, tip.stop.blocker_time)
      and is_contact(contact, tip, blocker)
  }
}

// No tip stops in open glass.
pub spec fn stop_for_cause(frame: Frame, areas: [Area], tips: [Tip]) -> Bool {
  every tip in tips { has_true_cause(frame, areas, tips, tip) }
}

// Whether a tip's root and its end are on needles that stay, unless it's a seed's, or ends on the
// frame or an area.
spec fn is_held(tips: [Tip], left_out: Set<NeedleNumber>, tip: Tip) -> Bool {
  (if tip.track.parent is some(index) {
    tips.get(index) is some(parent)
      and not left_out.has(parent.track.needle)
      and rays.branches_from(tip.track.ray, parent.track.ray)
  })
    and if tip.stop.cause is :needle(index, _) {
      tips.get(index) is some(blocker)
        and not left_out.has(blocker.track.needle)
        and meet(tip, tip.stop.time, blocker, tip.stop.blocker_time)
    }
}

// No tip stops or sprouts in open glass once these needles are left out, either. Every Pattern is
// proved to keep this.
pub spec fn none_hangs(tips: [Tip], left_out: Set<NeedleNumber>) -> Bool {
  every tip in tips {
    left_out.has(tip.track.needle) or is_held(tips, left_out, tip)
  }
}

// Whether a tip ends on the frame, an area, or another needle that stays and has some length there.
spec fn has_firm_end(
  frame: Frame,
  areas: [Area],
  tips: [Tip],
  left_out: Set<NeedleNumber>,
  tip: Tip,
) -> Bool {
  (ray, end) = (tip.track.ray, tip.stop.time)
  (any side: Side { frame.clearance(side, ray, end) == 0 })
    or (any area in areas { area.holds(ray, end) })
    or any other in tips {
      other.has_grown()
        and not left_out.has(other.track.needle)
        and any time: Time { meet(tip, end, other, time) }
    }
}

// A tip may record a seed that never grew, which isn't drawn. Even so, as long as none hangs, every
// tip that stays ends on something that is.
pub spec fn end_on_what_is_drawn(frame: Frame, areas: [Area], tips: [Tip]) -> Bool {
  every left_out: Set<NeedleNumber> {
    if none_hangs(tips, left_out) {
      every tip in tips {
        left_out.has(tip.track.needle) or has_firm_end(frame, areas, tips, left_out, tip)
      }
    }
  }
}

// Whether a tip gets somewhere before another does, or in a tie has the lower number.
pub spec fn is_first(a: Tip, a_time: Time, b: Tip, b_time: Time) -> Bool {
  a_time.is_before(b_time) or (a_time.is_same(b_time) and a.track.needle < b.track.needle)
}

// Whether tips of two different needles both got to one point, at these times.
pub spec fn meet(a: Tip, a_time: Time, b: Tip, b_time: Time) -> Bool {
  a.track.needle != b.track.needle
    and reaches(a, a_time)
    and reaches(b, b_time)
    and same_place(a.track.ray, a_time, b.track.ray, b_time)
}

// Wherever `a` meets `b`, at an angle or on one line, it only grows on if it got there first.
spec fn gives_way(a: Tip, b: Tip) -> Bool {
  every a_time: Time {
    every b_time: Time {
      if meet(a, a_time, b, b_time) and passes(a, a_time) { is_first(a, a_time, b, b_time) }
    }
  }
}

pub spec fn later_arrivals_stop(tips: [Tip]) -> Bool {
  every a in tips {
    every b in tips { gives_way(a, b) }
  }
}

// Whether two needles both grow on from one point.
spec fn cross(a: Tip, b: Tip) -> Bool {
  any a_time: Time {
    any b_time: Time {
      meet(a, a_time, b, b_time) and passes(a, a_time) and passes(b, b_time)
    }
  }
}

pub spec fn never_cross(tips: [Tip]) -> Bool {
  every a in tips {
    every b in tips { not cross(a, b) }
  }
}

// Whether this is the only point that two needles share. Unlike `cross`, it counts roots and ends.
spec fn meet_only_at(a: Tip, time: Time, b: Tip) -> Bool {
  every a_time: Time {
    every b_time: Time {
      if meet(a, a_time, b, b_time) { a_time.is_same(time) }
    }
  }
}

spec fn overlap(a: Tip, b: Tip) -> Bool {
  any a_time: Time {
    any b_time: Time {
      meet(a, a_time, b, b_time) and not meet_only_at(a, a_time, b)
    }
  }
}

pub spec fn never_overlap(tips: [Tip]) -> Bool {
  every a in tips {
    every b in tips { not overlap(a, b) }
  }
}
