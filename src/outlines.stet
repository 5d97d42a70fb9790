// The outline of the patterned glass, which is the frame less its clear areas.
import ./areas { Area, Segment, Stretch }
import ./frames { Frame, Side }
import ./rays { Point, Ray, Time }

// Every segment has patterned glass on its right, and none on its left. They're cut wherever an
// area touches them, so they only ever meet at their ends.
pub type Outline {
  pub readonly frame: Frame,
  pub readonly along_frame: List<List<Segment>>,  // For each Side.
  pub readonly along_areas: List<List<Segment>>,  // For each area. None of these is on the frame.
}

fn has_side_along(area: Area, ray: Ray) -> Bool {
  area.sides.any(side => side.ray.velocity == ray.velocity and ray.is_in_line_with(side.ray.origin))
}

// Returns the parts of a side that no area hides. `owner` is the side's area, or none for the
// frame.
fn exposed_parts(side: Segment, owner: Size?, areas: [Area]) -> List<Segment> {
  var cuts: List<Time> = [side.stretch.from, side.stretch.to], hidden = List<Stretch>()
  for number, area in areas {
    if owner == number { continue }
    overlap = area.overlap(side) else continue
    cuts.extend([overlap.from, overlap.to])

    // Of sides that coincide and face the same glass, the frame's is kept, or else the lowest
    // area's.
    is_higher = owner is none or owner is some(own) and own < number
    if not (is_higher and has_side_along(area, side.ray)) { hidden.push(overlap) }
  }

  cuts.sort_with((a, b) => a.is_before(b))
  var parts = List<Segment>()
  for i in 1..cuts.size {
    (from, to) = (cuts[i - 1], cuts[i])
    if from.is_same(to) { continue }
    if hidden.any(cover => not from.is_before(cover.from) and not cover.to.is_before(to)) {
      continue
    }

    parts.push(Segment { ray: side.ray, stretch: Stretch { from, to } })
  }

  parts
}

fn frame_side(frame: Frame, side: Side) -> Segment {
  far_corner = Time { numerator: frame.length(side), denominator: 1 }
  Segment { ray: frame.ray(side), stretch: Stretch { from: Time.at(0), to: far_corner } }
}

fn runs_along_frame(frame: Frame, ray: Ray) -> Bool {
  Point { x, y } = ray.origin
  (ray.velocity.x == 0 and (x == 0 or x == frame.width))
    or (ray.velocity.y == 0 and (y == 0 or y == frame.height))
}

pub fn Outline.new(frame: Frame, areas: [Area] = []) -> Outline {
  pane = Area.of(Side.all.map(side => frame.ray(side).origin)) else panic("a frame has no area")
  along_areas = List.filled_by(areas.size, number => {
    var parts = List<Segment>()
    for side in areas[number].sides {
      if runs_along_frame(frame, side.ray) { continue }
      stretch = pane.overlap(side) else continue
      parts.append(exposed_parts(Segment { ray: side.ray, stretch }, number, areas))
    }

    parts
  })

  along_frame = Side.all.map(side => exposed_parts(frame_side(frame, side), none, areas))
  Outline { frame, along_frame, along_areas }
}
