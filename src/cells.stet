// Finds the cells that the needles and the outline of the patterned glass enclose.
//
// Wherever needles meet, one of them goes straight through, or two meet head-on. So a cell only
// bends or has a hole where it goes around a clear area, or where a needle has been left out.
import graph { UnionFind }
import ./areas { Segment }
import ./films { Tip }
import ./laws
import ./outlines { Outline }
import ./rays { Point, Position, Ray, Spot, Time, Velocity }

// The corners run clockwise on the page, and those of a hole counterclockwise. A wall is the whole
// straight side between two of them, however many needles end against its back. A needle with the
// same cell on both sides is a wall each way, so one that touches nothing is a hole of two corners.
pub data Cell {
  corners: List<Position>,
  holes: List<List<Position>> = [],
  is_convex: Bool = true,  // This is known exactly, which it couldn't be from the rounded corners.
} where corners.size >= 3

// A tip's path or a segment of the outline, with the times of all its junctions, including its
// ends.
data Line { ray: Ray, junctions: List<Time>, is_border: Bool }

// The way from one junction to the next, with a cell on its right.
data Edge { from: Size, to: Size, direction: Velocity, line: Size }

// The walls around the outside of a cell, or around a hole in it, by the junctions where they turn.
data Ring { corners: List<Size>, is_convex: Bool, is_hole: Bool, first_edge: Size }

// All the rings of a network, and the one that each edge is in, unless it's left out.
data Tracing { rings: List<Ring>, ring_of: List<Size?> }

fn Tracing.ring_at(self, edge: Size) -> Size { @ring_of[edge] else panic("an edge wasn't traced") }

type Network {
  junction_ids: Map<Spot, Size> = Map(),
  positions: List<Position> = [],
  exits: List<List<Size>> = [],  // The edges that leave each junction.
  edges: List<Edge> = [],
  left_out: Set<Size> = Set(),  // The lines that are no longer walls.
}

fn Network.is_left_out(self, edge: Size) -> Bool { @left_out.has(@edges[edge].line) }

// Needles are added before the outline, and their edges come in pairs that go opposite ways.
fn way_back(edge: Size) -> Size { edge ^ 1 }

fn border_line(segment: Segment) -> Line {
  Line { ray: segment.ray, junctions: [segment.stretch.from, segment.stretch.to], is_border: true }
}

// Adds a junction to a border, unless it's at or past either end. Those are its first two.
fn Line.split_border(edit self, time: Time) {
  if @junctions[0].is_before(time) and time.is_before(@junctions[1]) { @junctions.push(time) }
}

// Returns a line for each tip, and then one for each segment of the outline.
fn lines_of(outline: Outline, tips: [Tip]) -> List<Line> {
  var lines = tips.map(tip => Line {
    ray: tip.track.ray,
    junctions: [Time.at(tip.track.ray.start), tip.stop.time],
    is_border: false,
  })

  var along_frame = outline.along_frame.map(segments => segments.map(border_line))
  var along_areas = outline.along_areas.map(segments => segments.map(border_line))
  for tip in tips {
    match tip.stop.cause {
      :frame(side) => for edit line in along_frame[Int(side)] {
        line.split_border(tip.stop.blocker_time)
      }
      :clear(area) => for edit line in along_areas[area] {
        // A tip that would have run along a side has stopped at its end.
        meeting = tip.track.ray.crossing(line.ray) else continue
        if meeting.time.is_same(tip.stop.time) { line.split_border(meeting.other_time) }
      }
      :needle(blocker, _) => lines[blocker].junctions.push(tip.stop.blocker_time)
    }

    if tip.track.parent is some(parent) {
      lines[parent].junctions.push(Time.at(tip.track.ray.start))
    }
  }

  for borders in along_frame + along_areas { lines.extend(borders) }
  for edit line in lines { line.junctions.sort_with((a, b) => a.is_before(b)) }
  lines
}

fn Network.junction_at(edit self, spot: Spot) -> Size {
  if @junction_ids.get(spot) is some(id) { return id }
  id = @positions.size
  @junction_ids[spot] = id
  @positions.push(spot.position())
  @exits.push([])
  id
}

fn Network.positions_of(self, ring: Ring) -> List<Position> {
  ring.corners.map(corner => @positions[corner])
}

fn Network.add_edge(edit self, edge: Edge) {
  @exits[edge.from].push(@edges.size)
  @edges.push(edge)
}

fn Network.add_line(edit self, number: Size, line: Line) {
  ids = line.junctions.map(time => @junction_at(line.ray.spot_at(time)))
  direction = line.ray.velocity
  for i in 1..ids.size {
    (from, to) = (ids[i - 1], ids[i])
    if from == to { continue }
    @add_edge(Edge { from, to, direction, line: number })

    // The border has no cell on its outside.
    if not line.is_border {
      @add_edge(Edge { from: to, to: from, direction: direction.reversed(), line: number })
    }
  }
}

// Whether `a` is a sharper turn to the right than `b`, for a path that comes in along `heading`.
fn is_further_right(heading: Velocity, a: Velocity, b: Velocity) -> Bool {
  (a_hand, b_hand) = (heading.cross(a).sign(), heading.cross(b).sign())
  if a_hand == b_hand { b.cross(a) > 0 } else { a_hand > b_hand }
}

// Returns the next edge around the same cell, which is the one that's furthest to the right.
fn Network.next_edge(self, edge: Edge) -> Size {
  var sharpest: Size? = none
  for exit in @exits[edge.to] {
    direction = @edges[exit].direction
    if edge.direction.cross(direction) == 0 and edge.direction.dot(direction) < 0 { continue }
    if sharpest is some(best)
        and is_further_right(edge.direction, @edges[best].direction, direction) {
      continue
    }

    sharpest = exit
  }

  sharpest else panic("a wall ends in open glass")
}

// Returns the next edge that isn't left out. Where a needle ends in open glass, it's the way back.
fn Network.next_wall(self, edge: Edge) -> Size {
  var next = @next_edge(edge)
  while @is_left_out(next) { next = @next_edge(@edges[way_back(next)]) }
  next
}

// Follows the walls from an edge until they close, and marks each edge with the ring's number.
fn Network.trace_ring(self, first: Size, number: Size, edit ring_of: [Size?]) -> Ring {
  var corners = List<Size>(), is_convex = true, half_turns = 0, at = first
  while ring_of[at] is none {
    ring_of[at] = number
    edge = @edges[at]
    at = @next_wall(edge)
    onward = @edges[at].direction
    turn = edge.direction.cross(onward)

    // Going around a needle's free end is half a turn to the left.
    is_free_end = turn == 0 and edge.direction.dot(onward) < 0
    if turn != 0 or is_free_end { corners.push(edge.to) }
    if turn < 0 or is_free_end { is_convex = false }
    half_turns += if is_free_end { -1 } else { edge.direction.half_turns_to(onward) }
  }

  if at != first or half_turns.abs() != 2 { panic("a cell's walls don't close") }
  Ring { corners, is_convex, is_hole: half_turns < 0, first_edge: first }
}

fn Network.trace(self) -> Tracing {
  var rings = List<Ring>(), ring_of = List<Size?>.filled(@edges.size, none)
  for edge in 0..@edges.size {
    if ring_of[edge] is not none or @is_left_out(edge) { continue }
    rings.push(@trace_ring(edge, rings.size, edit ring_of))
  }

  Tracing { rings, ring_of }
}

// A needle has to end against something, so as long as none is left out, a hole's leftmost point is
// the corner of an area.
fn Network.leftmost_corner(self, hole: Ring) -> Point {
  whole = hole.corners.filter_map(corner => @junction_ids.key_at(corner).point())
  whole.min_by(point => point.x) else panic("a hole has no clear area in it")
}

// Returns the nearest edge to the left of a point, that has its cell on the point's side. It looks
// along a line that's just below the point, so as to miss every junction.
fn Network.edge_left_of(self, point: Point, lines: [Line]) -> Size {
  sight = Ray { origin: point, start: 0, velocity: Velocity { x: -1, y: 0 } }
  var nearest: (Size, Time)? = none
  for number, edge in @edges {
    (from, to) = (@junction_ids.key_at(edge.from), @junction_ids.key_at(edge.to))
    if edge.direction.y >= 0 or not from.is_below(point) or to.is_below(point) { continue }
    meeting = sight.crossing(lines[edge.line].ray) else continue
    if meeting.time.is_same(Time.at(0)) { continue }
    if nearest is some((best, distance)) {
      if distance.is_before(meeting.time) { continue }
      if distance.is_same(meeting.time) and @edges[best].direction.cross(edge.direction) > 0 {
        continue
      }
    }

    nearest = (number, meeting.time)
  }

  nearest?.0 else panic("a hole isn't in any cell")
}

// Labels the rings of the panel as it grew, so that those which end up in one cell have one label.
// That places the many holes that leaving needles out can make, with no search for each of them.
fn Network.cell_labels(self, grown: Tracing, lines: [Line]) -> List<Size> {
  var joined = UnionFind.new()

  // What's to the left of a hole is its cell's outside, or another of its holes.
  for number, ring in grown.rings {
    if not ring.is_hole { continue }
    _ = joined.union(number, grown.ring_at(@edge_left_of(@leftmost_corner(ring), lines)))
  }

  for edge in 0..@edges.size {
    if @is_left_out(edge) {
      _ = joined.union(grown.ring_at(edge), grown.ring_at(way_back(edge)))
    }
  }

  joined.labels(grown.rings.size)
}

fn Network.left_extent(self, ring: Ring) -> Int {
  ring.corners.map(corner => @junction_ids.key_at(corner).whole_x()).min()
    else panic("a ring has no corners")
}

// Makes a cell of each ring that's an outside, and gives it its holes from left to right.
fn Network.cells_of(self, rings: [Ring], grown: Tracing, labels: [Size]) -> List<Cell> {
  var cells = List<Cell>(), holes = List<(Int, Size, Ring)>()
  var cell_of = List<Size?>.filled(labels.size, none)
  for ring in rings {
    label = labels[grown.ring_at(ring.first_edge)]
    if ring.is_hole {
      holes.push((@left_extent(ring), label, ring))
    } else {
      cell_of[label] = cells.size
      cells.push(Cell { corners: @positions_of(ring), is_convex: ring.is_convex })
    }
  }

  holes.sort_by(((left, _, _)) => left)
  for (_, label, hole) in holes {
    cell = cell_of[label] else panic("a hole isn't in any cell")
    cells[cell].holes.push(@positions_of(hole))
    cells[cell].is_convex = false
  }

  cells
}

// `left_out` has the numbers of the needles that are no walls.
pub fn enclosed_cells(outline: Outline, tips: [Tip], left_out: Set<Size> = Set()) -> List<Cell> {
  proved require laws.none_hangs(tips, left_out)

  lines = lines_of(outline, tips)
  var network = Network {}
  for number, line in lines { network.add_line(number, line) }

  grown = network.trace()
  for line, tip in tips {
    if left_out.has(tip.track.needle) { network.left_out.add(line) }
  }

  labels = network.cell_labels(grown, lines)
  if left_out.is_empty() { return network.cells_of(grown.rings, grown, labels) }
  network.cells_of(network.trace().rings, grown, labels)
}

fn walls_around(corners: [Position]) -> List<(Position, Position)> {
  List.filled_by(corners.size, i => (corners[i], corners[(i + 1) % corners.size]))
}

// Returns each wall's two ends, with the cell on its right. The walls of holes come last.
pub fn Cell.walls(self) -> List<(Position, Position)> {
  var walls = walls_around(@corners)
  for hole in @holes { walls.append(walls_around(hole)) }
  walls
}
