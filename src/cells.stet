// Finds the cells that the needles and the outline of the patterned glass enclose.
//
// Wherever needles meet, one of them goes straight through, or two meet head-on. So a cell only
// bends or has a hole where it goes around a clear area.
import ./areas { Segment }
import ./films { Tip }
import ./outlines { Outline }
import ./patterns { Pattern }
import ./rays { Ends, Point, Position, Ray, Spot, Time, Velocity }

// The corners run clockwise on the page, and those of a hole counterclockwise. A wall is the whole
// straight side between two of them, however many needles end against its back. A needle with the
// same cell on both sides is a wall each way.
pub data Cell {
  corners: List<Position>,
  holes: List<List<Position>> = [],
  is_convex: Bool = true,  // This is known exactly, which it couldn't be from the rounded corners.
} where corners.size >= 3

// A tip's path or a segment of the outline, with the times of all its junctions, including its
// ends.
data Line { ray: Ray, junctions: List<Time>, is_border: Bool }

// The way from one junction to the next, with a cell on its right.
data Edge { from: Size, to: Size, direction: Velocity, line: Size }

// The walls around the outside of a cell, or around a hole in it, by the junctions where they turn.
data Ring { corners: List<Size>, is_convex: Bool, is_hole: Bool }

type Network {
  junction_ids: Map<Spot, Size> = Map(),
  positions: List<Position> = [],
  exits: List<List<Size>> = [],  // The edges that leave each junction.
  edges: List<Edge> = [],
}

fn border_line(segment: Segment) -> Line {
  Line { ray: segment.ray, junctions: [segment.stretch.from, segment.stretch.to], is_border: true }
}

// Adds a junction to a border, unless it's at or past either end. Those are its first two.
fn Line.split_border(edit self, time: Time) {
  if @junctions[0].is_before(time) and time.is_before(@junctions[1]) { @junctions.push(time) }
}

// Returns a line for each tip, and then one for each segment of the outline.
fn lines_of(outline: Outline, tips: [Tip]) -> List<Line> {
  var lines = tips.map(tip => Line {
    ray: tip.track.ray,
    junctions: [Time.at(tip.track.ray.start), tip.stop.time],
    is_border: false,
  })

  var along_frame = outline.along_frame.map(segments => segments.map(border_line))
  var along_areas = outline.along_areas.map(segments => segments.map(border_line))
  for tip in tips {
    match tip.stop.cause {
      :frame(side) => for edit line in along_frame[Int(side)] {
        line.split_border(tip.stop.blocker_time)
      }
      :clear(area) => for edit line in along_areas[area] {
        // A tip that would have run along a side has stopped at its end.
        meeting = tip.track.ray.crossing(line.ray) else continue
        if meeting.time.is_same(tip.stop.time) { line.split_border(meeting.other_time) }
      }
      :needle(blocker, _) => lines[blocker].junctions.push(tip.stop.blocker_time)
    }

    if tip.track.parent is some(parent) {
      lines[parent].junctions.push(Time.at(tip.track.ray.start))
    }
  }

  for borders in along_frame + along_areas { lines.extend(borders) }
  for edit line in lines { line.junctions.sort_with((a, b) => a.is_before(b)) }
  lines
}

// A needle that's left out adds no edges.
fn Network.new(lines: [Line], pattern: Pattern) -> Network {
  var network = Network {}
  for number, line in lines {
    if line.is_border or pattern.keeps(pattern.needles.tips[number]) {
      network.add_line(number, line)
    }
  }

  network
}

fn Network.junction_at(edit self, spot: Spot) -> Size {
  if @junction_ids.get(spot) is some(id) { return id }
  id = @positions.size
  @junction_ids[spot] = id
  @positions.push(spot.position())
  @exits.push([])
  id
}

fn Network.positions_of(self, ring: Ring) -> List<Position> {
  ring.corners.map(corner => @positions[corner])
}

fn Network.add_edge(edit self, edge: Edge) {
  @exits[edge.from].push(@edges.size)
  @edges.push(edge)
}

fn Network.add_line(edit self, number: Size, line: Line) {
  ids = line.junctions.map(time => @junction_at(line.ray.spot_at(time)))
  direction = line.ray.velocity
  for i in 1..ids.size {
    (from, to) = (ids[i - 1], ids[i])
    if from == to { continue }
    @add_edge(Edge { from, to, direction, line: number })

    // The border has no cell on its outside.
    if not line.is_border {
      @add_edge(Edge { from: to, to: from, direction: direction.reversed(), line: number })
    }
  }
}

// Whether `a` is a sharper turn to the right than `b`, for a path that comes in along `heading`.
fn is_further_right(heading: Velocity, a: Velocity, b: Velocity) -> Bool {
  (a_hand, b_hand) = (heading.cross(a).sign(), heading.cross(b).sign())
  if a_hand == b_hand { b.cross(a) > 0 } else { a_hand > b_hand }
}

// Returns the next edge around the same cell, which is the one that's furthest to the right.
fn Network.next_edge(self, edge: Edge) -> Size {
  var sharpest: Size? = none
  for exit in @exits[edge.to] {
    direction = @edges[exit].direction
    if edge.direction.cross(direction) == 0 and edge.direction.dot(direction) < 0 { continue }
    if sharpest is some(best)
        and is_further_right(edge.direction, @edges[best].direction, direction) {
      continue
    }

    sharpest = exit
  }

  sharpest else panic("a wall ends in open glass")
}

// Follows the walls from an edge until they close, and marks each edge with the ring's number.
fn Network.trace_ring(self, first: Size, number: Size, edit ring_of: [Size?]) -> Ring {
  var corners = List<Size>(), is_convex = true, half_turns = 0, at = first
  while ring_of[at] is none {
    ring_of[at] = number
    edge = @edges[at]
    at = @next_edge(edge)
    turn = edge.direction.cross(@edges[at].direction)
    if turn != 0 { corners.push(edge.to) }
    if turn < 0 { is_convex = false }
    half_turns += edge.direction.half_turns_to(@edges[at].direction)
  }

  if at != first or half_turns.abs() != 2 { panic("a cell's walls don't close") }
  Ring { corners, is_convex, is_hole: half_turns < 0 }
}

// Every ring of a network. The outside of a cell is kept as that cell, which has no holes yet.
type Rings {
  cells: List<Cell> = [],
  holes: List<(Size, Ring)> = [],  // Each with its ring's number.
  ring_of: List<Size?>,            // For each edge.
  cell_of: List<Size?> = [],       // For each ring. A hole has none until it's placed.
}

fn Network.trace_rings(self) -> Rings {
  var rings = Rings { ring_of: List.filled(@edges.size, none) }
  for edge in 0..@edges.size {
    if rings.ring_of[edge] is not none { continue }
    number = rings.cell_of.size
    ring = @trace_ring(edge, number, edit rings.ring_of)
    if ring.is_hole {
      rings.holes.push((number, ring))
      rings.cell_of.push(none)
    } else {
      rings.cell_of.push(rings.cells.size)
      rings.cells.push(Cell { corners: @positions_of(ring), is_convex: ring.is_convex })
    }
  }

  rings
}

// A needle has to end against something, so a hole's leftmost point is the corner of an area.
fn Network.leftmost_corner(self, hole: Ring) -> Point {
  whole = hole.corners.filter_map(corner => @junction_ids.key_at(corner).point())
  whole.min_by(point => point.x) else panic("a hole has no clear area in it")
}

// Returns the nearest edge to the left of a point, that has its cell on the point's side. It looks
// along a line that's just below the point, so as to miss every junction.
fn Network.edge_left_of(self, point: Point, lines: [Line]) -> Size {
  sight = Ray { origin: point, start: 0, velocity: Velocity { x: -1, y: 0 } }
  var nearest: (Size, Time)? = none
  for number, edge in @edges {
    (from, to) = (@junction_ids.key_at(edge.from), @junction_ids.key_at(edge.to))
    if edge.direction.y >= 0 or not from.is_below(point) or to.is_below(point) { continue }
    meeting = sight.crossing(lines[edge.line].ray) else continue
    if meeting.time.is_same(Time.at(0)) { continue }
    if nearest is some((best, distance)) {
      if distance.is_before(meeting.time) { continue }
      if distance.is_same(meeting.time) and @edges[best].direction.cross(edge.direction) > 0 {
        continue
      }
    }

    nearest = (number, meeting.time)
  }

  nearest?.0 else panic("a hole isn't in any cell")
}

// Gives each hole to the cell around it. They're taken from left to right, so what's to the left of
// one is its cell's outside, or another of that cell's holes that's been placed.
fn Rings.place_holes(edit self, network: Network, lines: [Line]) {
  for (number, hole) in @holes.sorted_by(((_, hole)) => network.leftmost_corner(hole).x) {
    neighbor = @ring_of[network.edge_left_of(network.leftmost_corner(hole), lines)]
      else panic("an edge wasn't traced")
    cell = @cell_of[neighbor] else panic("a hole was placed too soon")
    @cell_of[number] = cell
    @cells[cell].holes.push(network.positions_of(hole))
    @cells[cell].is_convex = false
  }
}

pub fn enclosed_cells(outline: Outline, pattern: Pattern) -> List<Cell> {
  lines = lines_of(outline, pattern.needles.tips)
  network = Network(lines, pattern)
  var rings = network.trace_rings()
  rings.place_holes(network, lines)
  rings.cells
}

fn walls_around(corners: [Position]) -> List<Ends> {
  List.filled_by(corners.size, i => (corners[i], corners[(i + 1) % corners.size]))
}

// Returns each wall's two ends, with the cell on its right. The walls of holes come last.
pub fn Cell.walls(self) -> List<Ends> {
  var walls = walls_around(@corners)
  for hole in @holes { walls.append(walls_around(hole)) }
  walls
}
