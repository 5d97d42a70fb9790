// Seeds, frames, areas, recipes and patterns for tests to start from.
import random
import ./areas { Area }
import ./clearings { Clearing }
import ./collisions { NeedleNumber }
import ./films { Tip }
import ./frames { Frame }
import ./needles { Needles }
import ./option_types { Dimensions, Span }
import ./patterns { Pattern }
import ./rays { Point, Ray, Velocity, ticks_per_second, units_per_mm }
import ./recipes { Recipe }
import ./supports

// A ray in the raw units of rays.stet, for tests of exact times. All that follows is in
// millimeters.
pub fn ray(x: Int, y: Int, dx: Int, dy: Int, start: Int = 0) -> Ray {
  Ray { origin: Point { x, y }, start, velocity: Velocity { x: dx, y: dy } }
}

// Its velocity is in mm/s, and its start is in milliseconds.
pub fn seed(x: Int, y: Int, dx: Int, dy: Int, start: Int = 0) -> Ray {
  rate = units_per_mm / ticks_per_second
  ray(x * units_per_mm, y * units_per_mm, dx * rate, dy * rate, start)
}

pub fn frame_of(width: Int, height: Int) -> Frame {
  Frame { width: width * units_per_mm, height: height * units_per_mm }
}

pub fn polygon(corners: [(Int, Int)]) -> Area {
  Area.of(corners.map(((x, y)) => Point { x: x * units_per_mm, y: y * units_per_mm }))
    else panic("that's not an area")
}

pub fn rectangle(x: Int, y: Int, width: Int, height: Int) -> Area {
  polygon([(x, y), (x + width, y), (x + width, y + height), (x, y + height)])
}

// The areas that `--clear` makes of these shapes.
pub fn cleared(shapes: [Str]) -> List<Area> {
  shapes.map(shape => (Clearing.read(shape) else panic("{shape} was refused")).area)
}

// An ordinary recipe, of which a test changes what it's about.
pub fn recipe_for(width: F64, height: F64) -> Recipe {
  Recipe {
    frame: Dimensions { width, height }.frame(),
    seed_count: 12,
    patches: [],
    spread: 0.0,
    starts: Span { low: 0.0, high: 10.0 },
    speeds: Span { low: 5.0, high: 15.0 },
    offshoot_gap: 12.0,
    offshoot_angle: 70.0,
    generations: 2,
  }
}

pub fn whole_pattern(tips: [Tip]) -> Pattern { Pattern(Needles(tips), Set()) }

// Any of a panel's needles, whatever their lengths. Each is picked with this chance.
pub fn some_needles(tips: [Tip], chance: F64) -> Set<NeedleNumber> {
  Set.of(tips.map(tip => tip.track.needle).filter(needle => {
    var rng = random.stream(tips.size, needle)
    rng.chance(chance)
  }))
}

// What's left if any needle is too short with this chance.
pub fn thinned_pattern(tips: [Tip], chance: F64) -> Pattern {
  needles = Needles(tips)
  Pattern(needles, supports.spare_needles(needles, some_needles(tips, chance)))
}

pub fn kept_tips(pattern: Pattern) -> List<Tip> {
  pattern.needles.tips.filter(tip => not pattern.left_out.has(tip.track.needle))
}
