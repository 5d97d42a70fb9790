// Crowded little scenes on a lattice, in which ties, head-on meetings and shared seeds are common.
import random
import ./areas { Area }
import ./collisions { Track }
import ./films { Tip }
import ./frames { Frame }
import ./growth { Bud, Limit }
import ./rays { Point, Ray, Velocity, units_per_mm }

const compass = [(1, 0), (1, 1), (0, 1), (-1, 1), (-1, 0), (-1, -1), (0, -1), (1, -1)]

fn velocity(heading: Int, speed: Int) -> Velocity {
  (x, y) = compass[heading % 8]
  Velocity { x: x * speed, y: y * speed }
}

// Up to six small areas, whose sides go in the eight directions. Some run past the frame.
pub fn scattered_areas(frame: Frame, number: Int) -> List<Area> {
  var rng = random.stream(number, 1)
  List.filled_by(rng.between(1, 6), _ => {
    (x, y) = (rng.between(-1, frame.width), rng.between(-1, frame.height))
    heading = rng.below(8)
    (a, b) = (velocity(heading, rng.between(1, 3)), velocity(heading + 2, rng.between(1, 3)))
    c = velocity(heading + 2, a.pace())
    corners: List<(Int, Int)> = if rng.chance(0.3) {
      [(0, 0), (a.x, a.y), (c.x, c.y)]
    } else {
      [(0, 0), (a.x, a.y), (a.x + b.x, a.y + b.y), (b.x, b.y)]
    }

    Area.of(corners.map(((dx, dy)) => Point { x: x + dx, y: y + dy })) else panic("not an area")
  })
}

pub data Scene {
  frame: Frame,
  seeds: List<Ray>,
  generations: Int,
  areas: List<Area> = [],
  step: Int = 1,  // The distance between the lattice's points.
}

pub fn Scene.new(number: Int) -> Scene {
  var rng = random.new(number)
  frame = Frame { width: rng.between(2, 12), height: rng.between(2, 12) }
  latest_start = rng.below(5)
  seeds = List.filled_by(rng.below(14), _ => Ray {
    origin: Point { x: rng.between(1, frame.width - 1), y: rng.between(1, frame.height - 1) },
    start: rng.between(0, latest_start),
    velocity: velocity(rng.below(8), rng.between(1, 2)),
  })

  Scene { frame, seeds, generations: rng.below(4) }
}

// The same scene, with some of its glass left clear.
pub fn Scene.with_areas(number: Int) -> Scene {
  scene = Scene(number)
  Scene { ..scene, areas: scattered_areas(scene.frame, number) }
}

// The same scene on a lattice of 0.5 mm, which an SVG can show.
pub fn Scene.enlarged(self) -> Scene {
  step = units_per_mm / 2
  Scene {
    frame: Frame { width: @frame.width * step, height: @frame.height * step },
    seeds: @seeds.map(seed => scaled(seed, step)),
    generations: @generations,
    areas: @areas.map(area => {
      Area.of(area.sides.map(side => scaled(side.ray, step).origin)) else panic("not an area")
    }),
    step,
  }
}

fn scaled(ray: Ray, factor: Int) -> Ray {
  Ray {
    origin: Point { x: ray.origin.x * factor, y: ray.origin.y * factor },
    start: ray.start,
    velocity: Velocity { x: ray.velocity.x * factor, y: ray.velocity.y * factor },
  }
}

pub fn Scene.grow(self, max_needles: Limit = growth.no_limit) -> List<Tip> {
  growth.grow(@frame, @seeds, track => @next_bud(track), max_needles, @areas)
}

// This depends only on the track, so it doesn't matter in what order it's asked.
pub fn Scene.next_bud(self, track: Track) -> Bud? {
  if track.generation >= @generations { return none }
  way = (track.ray.velocity.x.sign(), track.ray.velocity.y.sign())
  heading = compass.find(way) else panic("not a compass direction")
  turn = [1, 2, 3, 5, 6, 7][(track.needle + heading) % 6]
  speed = (1 + track.needle / 2 % 2) * @step
  Bud { delay: 1 + track.needle % 3, velocity: velocity(heading + turn, speed) }
}
