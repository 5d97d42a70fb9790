// Grows needles from their seeds, settling collisions in time order.
import ./agendas { Agenda }
import ./collisions { Track, collision }
import ./films { Film, Stop, Tip }
import ./frames { Frame }
import ./grids { Grid }
import ./rays { Ray, Reach, Tick, Time, Velocity }

// A tip's next offshoot, which sprouts as the tip goes by, `delay` ticks after its last one or its
// start. It mustn't be parallel to its parent.
pub data Bud { delay: Int, velocity: Velocity } where delay >= 1

type Growth {
  frame: Frame,
  grid: Grid,
  film: Film = Film.new(),
  agenda: Agenda = Agenda.new(),
  horizons: List<Reach> = [],  // How far ahead each tip's path is in the grid.
}

fn Growth.horizon_time(self, tip: Size) -> Time { @film.tracks[tip].ray.time_at(@horizons[tip]) }

// A meeting that's beyond either tip's horizon is found again when that tip scouts further.
fn Growth.foresee_collision(edit self, tip: Size, blocker: Size) {
  if not @film.is_growing(tip) { return }
  found = collision(@film.tracks[tip], @film.tracks[blocker]) else return
  if @horizon_time(tip).is_before(found.time) { return }
  if @horizon_time(blocker).is_before(found.blocker_time) { return }

  stop = Stop {
    cause: :needle(blocker, found.contact),
    time: found.time,
    blocker_time: found.blocker_time,
  }

  if @film.allows(tip, stop) { @agenda.schedule(tip, :stop(stop)) }
}

// Looks for collisions along the next stretch of a tip's path, before the tip grows along it.
fn Growth.scout(edit self, tip: Size) {
  if not @film.is_growing(tip) { return }

  from = @horizons[tip]
  @horizons[tip] += @grid.side
  @agenda.schedule(tip, :scout(@horizon_time(tip)))
  for other in @grid.enter(tip, @film.tracks[tip].ray, from, @horizons[tip]) {
    @foresee_collision(tip, other)
    @foresee_collision(other, tip)
  }
}

// Offshoots can far outnumber the seeds that the first grid was sized for.
fn Growth.refine_grid(edit self) {
  @grid = Grid(@frame, @film.tracks.size)
  for tip, track in @film.tracks { @grid.enter_path(tip, track.ray, @horizons[tip]) }
}

fn Growth.foresee_offshoot(edit self, tip: Size, after: Tick, next_bud: fn(Track) -> Bud?) {
  track = @film.tracks[tip]
  bud = next_bud(track) else return
  if bud.velocity.cross(track.ray.velocity) == 0 { panic("a bud is parallel to its parent") }

  start = after + bud.delay
  origin = track.ray.point_at(start) else return
  if not @frame.surrounds(origin) { return }
  @agenda.schedule(tip, :sprout(Ray { origin, start, velocity: bud.velocity }))
}

fn Growth.add_tip(edit self, track: Track, next_bud: fn(Track) -> Bud?) {
  tip = @film.add(track)
  @horizons.push(0)
  (side, exit) = @frame.exit(track.ray)
  stop = Stop { cause: :frame(side), time: exit.time, blocker_time: exit.other_time }
  @agenda.schedule(tip, :stop(stop))
  @agenda.schedule(tip, :scout(Time.at(track.ray.start)))
  @foresee_offshoot(tip, track.ray.start, next_bud)
}

fn Growth.sprout(edit self, parent: Size, ray: Ray, next_bud: fn(Track) -> Bud?) {
  if not @film.is_growing(parent) { return }

  needle = @film.tracks[@film.tracks.size - 1].needle + 1
  generation = @film.tracks[parent].generation + 1
  @add_tip(Track { needle, ray, parent, generation }, next_bud)
  @foresee_offshoot(parent, ray.start, next_bud)
  if @film.tracks.size > 2 * @grid.capacity { @refine_grid() }
}

// Returns every tip, in order of needle number. Seed n becomes needle n, and its first tip follows
// the seed's ray while its second goes the opposite way. Offshoots are numbered as they sprout.
pub fn grow(frame: Frame, seeds: [Ray], next_bud: fn(Track) -> Bud?) -> List<Tip> {
  var growth = Growth { frame, grid: Grid(frame, 2 * seeds.size) }
  for needle, seed in seeds {
    for velocity in [seed.velocity, seed.velocity.reversed()] {
      growth.add_tip(Track { needle, ray: Ray { ..seed, velocity } }, next_bud)
    }
  }

  while growth.agenda.next() is some(event) {
    match event.action {
      :scout(_) => growth.scout(event.tip)
      :stop(stop) => growth.film.settle(event.tip, stop)
      :sprout(ray) => growth.sprout(event.tip, ray, next_bud)
    }
  }

  growth.film.finished_tips()
}
