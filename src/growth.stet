// Grows needles from their seeds, settling collisions in time order.
part proofs/growth, proofs/offshoots

import ./agendas { Agenda, Event }
import ./areas { Area, Touch, first_touch, is_first_touch }
import ./collisions { Collision, TipIndex, Track, collision, threat }
import ./films { Film, Stop, Tip }
import ./frames { Frame, Side }
import ./grids { Grid }
import ./laws
import ./rays { Meeting, Ray, Reach, Tick, Time, Velocity }

// A tip's next offshoot, which sprouts as the tip goes by, `delay` ticks after its last one or its
// start. It mustn't be parallel to its parent.
pub data Bud { delay: Int, velocity: Velocity } where delay >= 1

// The most needles that a panel may have. A seed is one, and so is each offshoot that sprouts.
pub type Limit = Int where it >= 0

pub const no_limit = Int.max_value()

pub data TooManyNeedles {}

type Growth {
  frame: Frame,
  areas: List<Area>,
  grid: Grid,
  film: Film = Film.new(),
  agenda: Agenda = Agenda.new(),
  crowding: Int = 0,  // The neighbors that new tips met in this grid.
  horizons: List<Reach> = [],  // How far ahead each tip's path is in the grid.
  exits: ProofOnly<List<Stop>> = proof_only([]),  // Where the frame would stop each tip.
  touches: ProofOnly<List<Touch?>> = proof_only([]),  // Where an area would.
}

fn Growth.horizon_time(self, tip: TipIndex) -> Time {
  @film.tracks[tip].ray.time_at(@horizons[tip])
}

// A meeting that's beyond either tip's horizon is found again when that tip scouts further.
fn Growth.foresee_collision(edit self, tip: TipIndex, blocker: TipIndex) {
  proved require @is_sized(), @has_settled_the_past()

  claim @only_adds_stops_to(old self)
  claim tip < @horizons.size and if blocker < @horizons.size { @heeds(tip, blocker, none) }

  if not @film.is_growing(tip) { return }
  proof unfold threat(@film.tracks[tip], @film.tracks[blocker])
  found = collision(@film.tracks[tip], @film.tracks[blocker]) else return
  if @horizon_time(tip).is_before(found.time) { return }
  if @horizon_time(blocker).is_before(found.blocker_time) { return }

  stop = Stop.against(blocker, found)
  if @film.allows(tip, stop) { @agenda.schedule(tip, :stop(stop)) }
}

fn Growth.meet_neighbors(edit self, tip: TipIndex, neighbors: [TipIndex]) {
  proved require @is_sized(), @has_settled_the_past(), tip < @horizons.size

  claim @only_adds_stops_to(old self)
  claim every other in neighbors {
    other < @horizons.size and @heeds(tip, other, none) and @heeds(other, tip, none)
  }

  for done, other in neighbors {
    invariant every met in neighbors[..done] {
      met < @horizons.size and @heeds(tip, met, none) and @heeds(met, tip, none)
    }

    @foresee_collision(tip, other)
    @foresee_collision(other, tip)
  }
}

// Looks for collisions along the next stretch of a tip's path, before the tip grows along it.
fn Growth.scout(edit self, tip: TipIndex) {
  proved require @is_sound(Event { tip, action: :scout(@agenda.now) })

  claim @is_sound(none)
  claim @film == old @film and @agenda.now == old @agenda.now and @adds_no_sprout_to(old self)

  if not @film.is_growing(tip) { return }

  spec before = self
  proof @past_is_settled(Event { tip, action: :scout(@agenda.now) })
  from = @horizons[tip]
  @horizons[tip] += @grid.side
  proof rays.reaches_in_order(@film.tracks[tip].ray, from, @horizons[tip])
  @agenda.schedule(tip, :scout(@horizon_time(tip)))
  neighbors = @grid.enter(tip, @film.tracks[tip].ray, from, @horizons[tip])

  // A finer grid spares a new tip most of its neighbors, but a long path would still pass its own.
  if from == 0 { @crowding += neighbors.size }
  @meet_neighbors(tip, neighbors)
  prove @tips_are_on_course(none)
  prove every other in 0..@horizons.size {
    neighbors.has(other) or other == tip or not @has_new_meeting(before, tip, other)
  } by {
    @new_meeting_is_listed(before, tip, other)
  }

  prove every other in 0..@horizons.size { @heeds(tip, other, none) }
  prove every other in 0..@horizons.size { @heeds(other, tip, none) }
  prove @pairs_are_heeded(none)
}

// These trade memory for time, and don't affect the panel. A grid of the largest capacity that
// crowding can ask for takes about 500 MB.
const crowding_per_square = 16
const max_crowded_capacity = 20_000_000

// Offshoots can far outnumber the seeds that the first grid was sized for, or crowd into a few of
// its squares.
fn Growth.needs_finer_grid(self) -> Bool {
  is_crowded = @crowding > crowding_per_square * @grid.capacity
  @film.tracks.size > 2 * @grid.capacity
    or (is_crowded and 2 * @grid.capacity <= max_crowded_capacity)
}

fn Growth.refine_grid(edit self) {
  proved require @is_sized()

  claim identical(self, Growth { ..old self, grid: @grid, crowding: 0 })
  claim @is_sized() and @paths_are_listed()

  @grid = Grid(@frame, max(@film.tracks.size, 2 * @grid.capacity))
  @crowding = 0
  for tip, track in @film.tracks { @grid.enter_path(tip, track.ray, @horizons[tip]) }
}

fn Growth.foresee_offshoot(edit self, tip: TipIndex, after: Tick, next_bud: fn(Track) -> Bud?) {
  proved require @is_sound(none), @agenda.now.rank() <= Time.at(after).rank()
  proved require tip < @film.tracks.size,
    @film.tracks[tip].ray.start <= after,
    @agenda.has_no_sprout(tip)

  claim @adds_a_sprout_to(old self, tip, after)
  claim @is_sound(none)
  claim @film == old @film and @agenda.now == old @agenda.now

  track = @film.tracks[tip]
  bud = next_bud(track) else return
  if bud.velocity.cross(track.ray.velocity) == 0 { panic("a bud is parallel to its parent") }

  start = after + bud.delay
  origin = track.ray.point_at(start) else return
  if not @frame.surrounds(origin) { return }
  ray = Ray { origin, start, velocity: bud.velocity }
  proof unfold rays.branches_from(ray, track.ray)
  @agenda.schedule(tip, :sprout(ray))
}

fn Growth.add_tip(edit self, track: Track, next_bud: fn(Track) -> Bud?) {
  proved require @is_sound(none), @agenda.now.rank() <= Time.at(track.ray.start).rank()
  proved require @agenda.has_no_sprout(@film.tracks.size)

  claim @adds_a_sprout_to(old self, old @film.tracks.size, track.ray.start)
  claim @film.stops == old @film.stops + [none]
  claim @is_sound(none)
  claim @film.tracks == old @film.tracks + [track] and @agenda.now == old @agenda.now

  tip = @film.add(track)
  @horizons.push(0)
  (side, exit) = @frame.exit(track.ray)
  stop = Stop { cause: :frame(side), time: exit.time, blocker_time: exit.other_time }
  @exits = proof_only(@exits + [stop])
  @agenda.schedule(tip, :stop(stop))
  touch = first_touch(@areas, track.ray, exit.time)
  @touches = proof_only(@touches + [touch])
  if touch is some(first) { @agenda.schedule(tip, :stop(Stop.at_area(first))) }
  proof rays.reaches_in_order(track.ray, 0, 0)
  @agenda.schedule(tip, :scout(@horizon_time(tip)))
  prove @tips_are_on_course(none)
  prove @pairs_are_heeded(none)
  @foresee_offshoot(tip, track.ray.start, next_bud)
}

fn Growth.sprout(edit self, parent: TipIndex, ray: Ray, next_bud: fn(Track) -> Bud?) {
  spec event = Event { tip: parent, action: :sprout(ray) }
  proved require @is_sound(event),
    @is_first(event),
    @is_rooted(),
    @is_bud(parent, ray),
    @agenda.has_no_sprout(parent)

  claim @is_rooted()
  claim @is_sound(none)
  claim adds_an_offshoot(old @film.tracks, @film.tracks)

  prove @is_sound(none)
  if not @film.is_growing(parent) { return }

  proof @has_no_stop_due(parent, ray)
  needle = @film.tracks[@film.tracks.size - 1].needle + 1
  generation = @film.tracks[parent].generation + 1
  @add_tip(Track { needle, ray, parent, generation }, next_bud)
  prove @offshoots_are_in_order()
  prove @buds_are_possible()
  @foresee_offshoot(parent, ray.start, next_bud)
  if @needs_finer_grid() { @refine_grid() }
}

fn Growth.settle(edit self, tip: TipIndex, stop: Stop) {
  spec event = Event { tip, action: :stop(stop) }
  proved require @is_sound(event), @is_first(event), @is_rooted()

  claim @is_sound(none) and @is_rooted()
  claim @film.tracks == old @film.tracks

  @film.settle(tip, stop)
  prove @tips_are_on_course(none)
  prove @pairs_are_heeded(none)
}

// Settles the next event, or returns false if there are no more.
fn Growth.step(edit self, next_bud: fn(Track) -> Bud?) -> Bool {
  proved require @is_sound(none), @is_rooted()

  claim @is_sound(none) and @is_rooted()
  claim adds_an_offshoot(old @film.tracks, @film.tracks)
  claim result or every event: Event { not @agenda.has(event) }

  event = @agenda.next() else return false
  prove @is_sound(event) and @is_first(event) and @is_rooted()
  match event.action {
    :scout(_) => @scout(event.tip)
    :stop(stop) => @settle(event.tip, stop)
    :sprout(ray) => @sprout(event.tip, ray, next_bud)
  }

  true
}

// Returns every tip, in order of needle number. Seed n becomes needle n, and its first tip follows
// the seed's ray while its second goes the opposite way. Offshoots are numbered as they sprout.
// It fails as soon as there's one needle too many.
pub fn grow(
  frame: Frame,
  seeds: [Ray],
  next_bud: fn(Track) -> Bud?,
  max_needles: Limit = no_limit,
  areas: [Area] = [],
) -> List<Tip> {
  claim if succeeds { laws.never_cross(result) }
  claim if succeeds { laws.never_overlap(result) }
  claim if succeeds { laws.later_arrivals_stop(result) }
  claim if succeeds { laws.stop_for_cause(frame, areas, result) }
  claim if succeeds { laws.stay_in_frame(frame, result) }
  claim if succeeds { laws.keep_clear(areas, result) }
  claim if succeeds { laws.rank_causes(frame, areas, result) }
  claim if succeeds { laws.grow_from(seeds, result) }
  claim if succeeds { laws.number_at_most(max_needles, result) }

  var growth = Growth { frame, areas, grid: Grid(frame, 2 * seeds.size) }
  for needle, seed in seeds {
    invariant growth.film.tracks.size == 2 * needle
      and are_numbered(seeds[..needle], growth.film.tracks)

    growth.add_tip(Track { needle, ray: seed }, next_bud)
    growth.add_tip(
      Track { needle, ray: Ray { ..seed, velocity: seed.velocity.reversed() } },
      next_bud,
    )
  }

  loop {
    // No collision has been missed, and every offshoot so far is rooted on its parent.
    invariant growth.is_sound(none) and growth.is_rooted()

    // A seed has two tips and an offshoot has one. The steps don't know the limit, so it can end
    // growth but can't steer it.
    if growth.film.tracks.size - seeds.size > max_needles { fail TooManyNeedles {} }
    if not growth.step(next_bud) { break }
  }

  tips = growth.film.finished_tips()
  proof growth.ends_settled(tips)
  proof growth.ends_clear(tips)
  proof growth.ends_rooted(seeds, tips)
  proof laws.are_kept(frame, areas, seeds, tips)
  tips
}
