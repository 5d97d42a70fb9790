// Finds the needles that are too short to etch.
import ./collisions { NeedleNumber }
import ./films { Tip }
import ./measures { rounded }
import ./needles { Needle, Needles }
import ./rays { Ray, Time, are_closer_than, units_per_mm }

pub type MinLength = F64 where 0.0 <= it <= 10_000.0, "must be from 0 to 10000 mm"

// A needle's length is rounded to a whole number of steps.
const steps_per_mm = 10_000
const units_per_step = units_per_mm / steps_per_mm

// Returns the least exact length that rounds to `min_length` or more.
pub fn cutoff(min_length: MinLength) -> Size {
  if min_length == 0.0 { return 0 }

  // Dividing gives the very float that those digits are read as, where multiplying may not.
  nearest = rounded(min_length * F64(steps_per_mm))
  steps = if F64(nearest) / F64(steps_per_mm) < min_length { nearest + 1 } else { nearest }
  steps * units_per_step - units_per_step / 2
}

// Whether a tip stops less than a distance from where a ray is at some time.
spec fn ends_within(tip: Tip, distance: Int, ray: Ray, time: Time) -> Bool {
  are_closer_than(tip.track.ray.spot_at(tip.stop.time), ray.spot_at(time), distance)
}

// Returns the numbers of the needles that are shorter than `cutoff`.
pub fn short_needles(needles: Needles, cutoff: Size) -> Set<NeedleNumber> {
  spec tips = needles.tips

  // A seed's needle is short just when its two tips end too close together, and an offshoot just
  // when it ends too close to its root.
  claim every i in 1..tips.size {
    if tips[i].track.needle == tips[i - 1].track.needle {
      result.has(tips[i].track.needle)
        == ends_within(tips[i], cutoff, tips[i - 1].track.ray, tips[i - 1].stop.time)
    }
  }

  claim every tip in tips {
    if tip.track.parent is not none {
      result.has(tip.track.needle)
        == ends_within(tip, cutoff, tip.track.ray, Time.at(tip.track.ray.start))
    }
  }

  claim if cutoff == 0 { result.is_empty() }

  var short = Set<NeedleNumber>()
  if cutoff == 0 { return short }

  for number in 0..needles.count() {
    invariant every other in 0..needles.count() {
      short.has(other) == (other < number and is_shorter_than(needles.get(other), cutoff))
    }

    if is_shorter_than(needles.get(number), cutoff) { short.add(number) }
  }

  short
}

fn is_shorter_than(needle: Needle, length: Size) -> Bool {
  (from, to) = needle.ends()
  to.is_closer_than(from, length)
}
