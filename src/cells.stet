// Finds the cells that the needles and the frame enclose.
//
// Wherever needles meet, one of them goes straight through, or two meet head-on. So every cell is
// convex, and none has an island in it.
import ./films { Tip }
import ./frames { Frame, Side }
import ./rays { Position, Ray, Spot, Time, Velocity }

// The corners run clockwise on the page. A wall is the whole straight side between two of them,
// however many needles end against its back.
pub data Cell { corners: List<Position> } where corners.size >= 3

// A tip's path or a side of the frame, with the times of all its junctions, including its ends.
data Line { ray: Ray, junctions: List<Time>, is_border: Bool }

// The way from one junction to the next, with a cell on its right.
data Edge { from: Size, to: Size, direction: Velocity }

type Network {
  junction_ids: Map<Spot, Size> = Map(),
  positions: List<Position> = [],
  exits: List<List<Size>> = [],  // The edges that leave each junction.
  edges: List<Edge> = [],
}

// Returns a line for each tip, and then one for each side.
fn lines_of(frame: Frame, tips: [Tip]) -> List<Line> {
  var lines = tips.map(tip => Line {
    ray: tip.track.ray,
    junctions: [Time.at(tip.track.ray.start), tip.stop.time],
    is_border: false,
  })

  for side in Side.all {
    far_corner = Time { numerator: frame.length(side), denominator: 1 }
    lines.push(Line { ray: frame.ray(side), junctions: [Time.at(0), far_corner], is_border: true })
  }

  for tip in tips {
    struck = match tip.stop.cause {
      :frame(side) => tips.size + Int(side)
      :needle(blocker, _) => blocker
    }

    lines[struck].junctions.push(tip.stop.blocker_time)
    if tip.track.parent is some(parent) {
      lines[parent].junctions.push(Time.at(tip.track.ray.start))
    }
  }

  for edit line in lines { line.junctions.sort_with((a, b) => a.is_before(b)) }
  lines
}

fn Network.junction_at(edit self, spot: Spot) -> Size {
  if @junction_ids.get(spot) is some(id) { return id }
  id = @positions.size
  @junction_ids[spot] = id
  @positions.push(spot.position())
  @exits.push([])
  id
}

fn Network.add_edge(edit self, edge: Edge) {
  @exits[edge.from].push(@edges.size)
  @edges.push(edge)
}

fn Network.add_line(edit self, line: Line) {
  ids = line.junctions.map(time => @junction_at(line.ray.spot_at(time)))
  direction = line.ray.velocity
  for i in 1..ids.size {
    (from, to) = (ids[i - 1], ids[i])
    if from == to { continue }
    @add_edge(Edge { from, to, direction })

    // The border has no cell on its outside.
    if not line.is_border {
      @add_edge(Edge { from: to, to: from, direction: direction.reversed() })
    }
  }
}

// Returns the next edge around the same cell, which is the sharpest right turn, or else straight
// on.
fn Network.next_edge(self, edge: Edge) -> Size {
  var sharpest: Size? = none
  for exit in @exits[edge.to] {
    direction = @edges[exit].direction
    turn = edge.direction.cross(direction)
    if turn < 0 or (turn == 0 and edge.direction.dot(direction) < 0) { continue }
    if sharpest is some(best) and @edges[best].direction.cross(direction) < 0 { continue }
    sharpest = exit
  }

  sharpest else panic("a wall ends in open glass")
}

fn Network.trace_cell(self, first: Size, edit is_traced: [Bool]) -> Cell {
  var corners = List<Position>(), at = first
  while not is_traced[at] {
    is_traced[at] = true
    edge = @edges[at]
    at = @next_edge(edge)
    if edge.direction.cross(@edges[at].direction) != 0 { corners.push(@positions[edge.to]) }
  }

  if at != first { panic("a cell's walls don't close") }
  Cell { corners }
}

pub fn enclosed_cells(frame: Frame, tips: [Tip]) -> List<Cell> {
  var network = Network {}
  for line in lines_of(frame, tips) { network.add_line(line) }

  var cells = List<Cell>(), is_traced = List.filled(network.edges.size, false)
  for edge in 0..network.edges.size {
    if not is_traced[edge] { cells.push(network.trace_cell(edge, edit is_traced)) }
  }

  cells
}

// Returns each wall's two ends, in clockwise order.
pub fn Cell.walls(self) -> List<(Position, Position)> {
  List.filled_by(@corners.size, i => (@corners[i], @corners[(i + 1) % @corners.size]))
}
