// Turns what the etcher asks for into seeds and buds. Lengths here are in millimeters, times are in
// seconds, and angles are in degrees, counterclockwise from the horizontal.
import random { Rng }
import ./areas { Area }
import ./collisions { Track }
import ./films { Tip }
import ./frames { Frame }
import ./growth { Bud, Limit, TooManyNeedles }
import ./laws
import ./measures { Length, rounded, to_units }
import ./option_types { BranchAngle, Generations, Patch, Span, Speeds, Spread, Starts }
import ./rays { Point, Position, Ray, Velocity, ticks_per_second, units_per_mm }

pub data Recipe {
  frame: Frame,
  seed_count: Size,
  patches: List<Patch>,
  spread: Spread,  // How far a seed may turn from its patch's direction, either way.
  starts: Starts,
  speeds: Speeds,
  offshoot_gap: Length,
  offshoot_angle: BranchAngle,
  generations: Generations,
  areas: List<Area> = [],  // The clear glass.
}

fn draw_from(span: Span, edit rng: Rng) -> F64 { span.low + (span.high - span.low) * rng.float() }

fn velocity_of(degrees: F64, mm_per_second: F64) -> Velocity {
  rate = mm_per_second * F64(units_per_mm / ticks_per_second)
  angle = degrees.to_radians()
  Velocity { x: rounded(rate * angle.cos()), y: rounded(-rate * angle.sin()) }
}

fn degrees_of(velocity: Velocity) -> F64 { F64(-velocity.y).atan2(F64(velocity.x)).to_degrees() }

// Where patches overlap, the smallest disc wins, and then the nearest center. Patches that are
// still tied share the spot. The list is empty outside them all.
fn Recipe.patches_at(self, position: Position) -> List<Patch> {
  // A patch shows wherever it covers, and only gives way to a disc that's no larger.
  claim every patch in @patches {
    if patch.covers(position) {
      result.size > 0 and every winner in result { winner.radius <= patch.radius }
    }
  }

  claim every winner in result {
    winner.covers(position) and any patch in @patches { identical(patch, winner) }
  }

  covering = @patches.filter(patch => patch.covers(position))
  best = covering.map(patch => (patch.radius, patch.distance_to(position))).min() else return []
  covering.filter(patch => (patch.radius, patch.distance_to(position)) == best)
}

fn Recipe.draw_direction(self, position: Position, edit rng: Rng) -> F64 {
  directions = @patches_at(position).flat_map(patch => patch.directions)
  preferred = rng.choice(directions) else return 180.0 * rng.float()
  preferred % 180.0 + draw_from(Span { low: -@spread, high: @spread }, edit rng)
}

fn Recipe.draw_seed(self, edit rng: Rng) -> Ray {
  origin = Point { x: rng.between(1, @frame.width - 1), y: rng.between(1, @frame.height - 1) }
  start = rounded(draw_from(@starts, edit rng) * F64(ticks_per_second))
  speed = draw_from(@speeds, edit rng)
  Ray { origin, start, velocity: velocity_of(@draw_direction(origin.position(), edit rng), speed) }
}

fn Recipe.draw_bud(self, parent: Track, edit rng: Rng) -> Bud? {
  if parent.generation >= @generations { return none }

  velocity = parent.ray.velocity
  gap = F64(to_units(@offshoot_gap)) * draw_from(Span { low: 0.25, high: 1.75 }, edit rng)
  ticks = gap / F64(velocity.dot(velocity)).sqrt()
  turn = if rng.chance(0.5) { @offshoot_angle } else { -@offshoot_angle }
  Bud {
    delay: rounded(ticks.ceil()),
    velocity: velocity_of(degrees_of(velocity) + turn, draw_from(@speeds, edit rng)),
  }
}

// Each seed has a generator of its own, so changing a patch leaves the seeds outside it alone.
fn Recipe.scatter(self, variation: Int) -> List<Ray> {
  List.filled_by(@seed_count, needle => {
    var rng = random.stream(variation, 1 + needle)
    @draw_seed(edit rng)
  })
}

// The same recipe and variation always give the same tips.
pub fn Recipe.grow(self, variation: Int, max_needles: Limit = growth.no_limit) -> List<Tip> {
  claim if succeeds { laws.never_cross(result) and laws.never_overlap(result) }
  claim if succeeds { laws.later_arrivals_stop(result) }
  claim if succeeds {
    laws.stop_for_cause(@frame, @areas, result) and laws.stay_in_frame(@frame, result)
  }

  claim if succeeds {
    laws.keep_clear(@areas, result) and laws.rank_causes(@frame, @areas, result)
  }

  claim if succeeds { result.size >= 2 * @seed_count }
  claim if succeeds { laws.grow_from(@scatter(variation), result) }
  claim if succeeds { laws.number_at_most(max_needles, result) }
  claim if succeeds { laws.end_on_what_is_drawn(@frame, @areas, result) } by {
    laws.ends_are_firm(@frame, @areas, @scatter(variation), result)
  }

  // Scattering too many seeds could fill the memory before growth had counted them.
  if @seed_count > max_needles { fail TooManyNeedles {} }

  var rng = random.stream(variation, 0)
  growth.grow(
    @frame,
    @scatter(variation),
    parent => @draw_bud(parent, edit rng),
    max_needles,
    @areas,
  )
}
