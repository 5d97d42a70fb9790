// Compares growth with a model that knows no geometry: tips take tiny steps, and the first needle
// to touch a spot owns it.
import ./areas { Area }
import ./collisions { Track }
import ./films { Tip }
import ./growth
import ./lattice { Scene }
import ./rays { Point, Ray }

// Fine enough that every meeting in a Scene falls on a step. The fastest tip takes one each
// instant.
const steps_per_unit = 12
const instants_per_tick = 24

type Spot = (Int, Int)
type Obstacle = frame | area(Int) | earlier_needle(Int) | simultaneous_needle(Int)

data Ending { instant: Int, obstacle: Obstacle }

type Model {
  scene: Scene,
  tracks: List<Track> = [],
  endings: List<Ending?> = [],
  owners: Map<Spot, (Int, Int)> = Map(),    // The needle that was there first, and when.
  trodden: Map<(Spot, Spot), Int> = Map(),  // The needle that stepped from one spot to the next.
}

fn step_from(spot: Spot, track: Track, count: Int) -> Spot {
  (spot.0 + track.ray.velocity.x.sign() * count, spot.1 + track.ray.velocity.y.sign() * count)
}

// Returns none if the tip hasn't started, or is between two spots.
fn spot_at(track: Track, instant: Int) -> Spot? {
  speed = max(track.ray.velocity.x.abs(), track.ray.velocity.y.abs())
  half_steps = (instant - track.ray.start * instants_per_tick) * speed
  if half_steps < 0 or half_steps % 2 != 0 { return none }
  origin = (track.ray.origin.x * steps_per_unit, track.ray.origin.y * steps_per_unit)
  step_from(origin, track, half_steps / 2)
}

fn Model.add(edit self, track: Track) {
  @tracks.push(track)
  @endings.push(none)
}

fn Model.needle_ahead(self, track: Track, spot: Spot) -> Obstacle? {
  :simultaneous_needle(try @trodden.get((step_from(spot, track, 1), spot)))
}

fn covers(area: Area, spot: Spot) -> Bool {
  corners = area.sides
    .map(side => side.ray.origin)
    .map(at => (at.x * steps_per_unit, at.y * steps_per_unit))
  hands = List.filled_by(corners.size, i => {
    (a, b) = (corners[i], corners[(i + 1) % corners.size])
    (b.0 - a.0) * (spot.1 - a.1) - (b.1 - a.1) * (spot.0 - a.0)
  })

  hands.all(hand => hand >= 0) or hands.all(hand => hand <= 0)
}

fn Model.obstacle(self, track: Track, spot: Spot, instant: Int) -> Obstacle? {
  (x, y) = spot
  (right, bottom) = (@scene.frame.width * steps_per_unit, @scene.frame.height * steps_per_unit)
  if x == 0 or y == 0 or x == right or y == bottom { return :frame }
  if @scene.areas.find_where(area => covers(area, spot)) is some(number) { return :area(number) }

  (owner, since) = @owners.get(spot) else panic("a tip is on a spot that has no owner")
  if owner == track.needle { return @needle_ahead(track, spot) }
  if since < instant { :earlier_needle(owner) } else { :simultaneous_needle(owner) }
}

fn Model.sprout(edit self, parent: Int, spot: Spot, instant: Int) {
  track = @tracks[parent]
  bud = @scene.next_bud(track) else return
  age = instant - track.ray.start * instants_per_tick
  if age == 0 or age % (bud.delay * instants_per_tick) != 0 { return }

  origin = Point { x: spot.0 / steps_per_unit, y: spot.1 / steps_per_unit }
  offshoot = Track {
    needle: @tracks[@tracks.size - 1].needle + 1,
    ray: Ray { origin, start: instant / instants_per_tick, velocity: bud.velocity },
    parent,
    generation: track.generation + 1,
  }

  @tracks.push(offshoot)
  @endings.push(@needle_ahead(offshoot, spot).map(obstacle => Ending { instant, obstacle }))
}

fn Model.advance(edit self, instant: Int) {
  var arrivals = List<(Int, Spot)>()
  for tip, track in @tracks {
    if @endings[tip] is not none { continue }
    spot = spot_at(track, instant) else continue
    arrivals.push((tip, spot))
    if not @owners.has(spot) { @owners[spot] = (track.needle, instant) }
    if instant > track.ray.start * instants_per_tick {
      @trodden[(step_from(spot, track, -1), spot)] = track.needle
    }
  }

  for (tip, spot) in arrivals {
    if @obstacle(@tracks[tip], spot, instant) is some(obstacle) {
      @endings[tip] = Ending { instant, obstacle }
    } else {
      @sprout(tip, spot, instant)
    }
  }
}

fn run_model(scene: Scene) -> Model {
  var model = Model { scene }, instant = 0
  for needle, seed in scene.seeds {
    model.add(Track { needle, ray: seed })
    model.add(Track { needle, ray: Ray { ..seed, velocity: seed.velocity.reversed() } })
  }

  while model.endings.has(none) {
    model.advance(instant)
    instant += 1
  }

  model
}

fn ending_of(tip: Tip, tips: [Tip]) -> Ending? {
  instants = tip.stop.time.numerator * instants_per_tick
  expect instants % tip.stop.time.denominator == 0
  obstacle: Obstacle = match tip.stop.cause {
    :frame(_) => :frame
    :clear(number) => :area(number)
    :needle(blocker, :later) => :earlier_needle(tips[blocker].track.needle)
    :needle(blocker, :tie | :head_on) => :simultaneous_needle(tips[blocker].track.needle)
  }

  Ending { instant: Int(instants / tip.stop.time.denominator), obstacle }
}

fn expect_same_as_model(scene: Scene) {
  tips = scene.grow()
  model = run_model(scene)
  expect tips.map(tip => tip.track) == model.tracks
  expect tips.map(tip => ending_of(tip, tips)) == model.endings
}

test "every tip stops when and why the model says" { expect_same_as_model(Scene(each(0..3000))) }

test "so does every tip of a generated scene" (number: Int) { expect_same_as_model(Scene(number)) }

test "so does every tip among clear areas" { expect_same_as_model(Scene.with_areas(each(0..3000))) }

test "and among generated ones" (number: Int) { expect_same_as_model(Scene.with_areas(number)) }

// In these scenes many seeds are grown over, many buds never sprout, and some offshoots stop at
// their roots.
test "a scene is refused under any limit below the model's needles, and whole under any other" {
  scene = Scene(each(0..500))
  needles = Set.of(run_model(scene).tracks.map(track => track.needle)).size
  whole = scene.grow()
  for limit in 0..needles { expect scene.grow(limit) fails growth.TooManyNeedles {} }
  for limit in needles..needles + 3 { expect scene.grow(limit) == whole }
}
