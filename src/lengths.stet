// Finds the needles that are too short to etch.
import ./films { Tip }
import ./rays { Spot, units_per_mm }
import ./recipes { rounded }

pub type MinLength = F64 where 0.0 <= it <= 10_000.0, "must be from 0 to 10000 mm"

// A needle's length is rounded to a whole number of steps.
const steps_per_mm = 10_000
const units_per_step = units_per_mm / steps_per_mm

// Returns the least exact length that rounds to `min_length` or more.
pub fn cutoff(min_length: MinLength) -> Size {
  if min_length == 0.0 { return 0 }

  // Dividing gives the very float that those digits are read as, where multiplying may not.
  nearest = rounded(min_length * F64(steps_per_mm))
  steps = if F64(nearest) / F64(steps_per_mm) < min_length { nearest + 1 } else { nearest }
  steps * units_per_step - units_per_step / 2
}

fn end_of(tip: Tip) -> Spot { tip.track.ray.spot_at(tip.stop.time) }

fn root_of(tip: Tip) -> Spot { tip.track.ray.spot_at(tip.start()) }

// Returns the numbers of the needles that are shorter than `cutoff`. The tips are a whole panel's,
// so seed n's are at 2n and 2n + 1.
pub fn short_needles(tips: [Tip], cutoff: Size) -> Set<Size> {
  var short = Set<Size>()
  if cutoff == 0 { return short }

  for position, tip in tips {
    is_seed = tip.track.parent is none
    if is_seed and position % 2 == 1 { continue }
    other_end = if is_seed { end_of(tips[position + 1]) } else { root_of(tip) }
    if end_of(tip).is_closer_than(other_end, cutoff) { short.add(tip.track.needle) }
  }

  short
}
