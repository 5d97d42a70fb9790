// Draws a panel as SVG, at its real size. Cells, hatching, needles and the edges of clear glass are
// separate groups of plain shapes, with no patterns or clipping, so that a plotter or a laser can
// follow any one of them.
import markup
import random
import vectors { vec2 }
import ./cells { Cell }
import ./collisions { NeedleNumber }
import ./grains { Grain, grain_of }
import ./hatching
import ./measures { Length, millimeters }
import ./outlines { Outline }
import ./palettes { Paint, Palette }
import ./patterns { Pattern }
import ./rays { Position }

pub data Style { palette: Palette, hatch_spacing: Length, needle_width: Length }

// Hatch lines are thin enough not to be taken for needles, or to run together.
fn Style.hatch_width(self) -> F64 { min(@needle_width, @hatch_spacing) / 3.0 }

fn pair(at: Position) -> Text { "{millimeters(at.x)},{millimeters(at.y)}" }

fn stroke(from: Position, to: Position) -> Text { "M{pair(from)}L{pair(to)}" }

fn gradient(id: Str, grain: Grain, paint: Paint) -> Html {
  near = grain.base
  far = near + vec2(-grain.along.y, grain.along.x) * grain.depth
  """
    <linearGradient id="{id}" gradientUnits="userSpaceOnUse" x1="{millimeters(near.x)}" y1="{millimeters(near.y)}" x2="{millimeters(far.x)}" y2="{millimeters(far.y)}"><stop stop-color="{paint.near}"/><stop offset="1" stop-color="{paint.far}"/></linearGradient>

    """
}

fn closed_path(corners: [Position]) -> Text { "M{corners.map(pair).join("L")}Z" }

fn filled_shape(cell: Cell, fill: Str) -> Html {
  if cell.holes.is_empty() {
    return "<polygon fill='{fill}' points='{cell.corners.map(pair).join(" ")}'/>\n"
  }

  rings = closed_path(cell.corners) + cell.holes.map(hole => closed_path(hole)).join("")
  "<path fill='{fill}' fill-rule='evenodd' d='{rings}'/>\n"
}

fn cell_shape(number: Int, cell: Cell, grain: Grain, paint: Paint) -> Html {
  if paint.near == paint.far { return filled_shape(cell, "{paint.near}") }
  id = "c{number}"
  "{gradient(id, grain, paint)}{filled_shape(cell, "url(#{id})")}"
}

fn hatch_shape(cell: Cell, grain: Grain, paint: Paint, style: Style) -> Html {
  lines = hatching.hatch(cell, grain, style.hatch_spacing, style.needle_width)
  strokes = lines.map(((from, to)) => stroke(from, to)).join("")
  "<path stroke='{paint.hatching}' d='{strokes}'/>\n"
}

// One cut along a needle.
data Cut { needle: NeedleNumber, generation: Size, from: Position, to: Position }

// A needle that never grew has nothing to draw.
spec fn is_drawn(pattern: Pattern, needle: NeedleNumber) -> Bool {
  not pattern.left_out.has(needle)
    and any tip in pattern.needles.tips { tip.track.needle == needle and tip.has_grown() }
}

fn needle_cuts(pattern: Pattern) -> List<Cut> {
  // Each needle that's drawn is one stroke, and no other has any.
  claim every needle: NeedleNumber {
    result.count(cut => cut.needle == needle) == if is_drawn(pattern, needle) { 1 } else { 0 }
  }

  var cuts = List<Cut>()
  for number in 0..pattern.needles.count() {
    invariant every other: NeedleNumber {
      cuts.count(cut => cut.needle == other)
        == if other < number and is_drawn(pattern, other) { 1 } else { 0 }
    }

    needle = pattern.needles.get(number)
    if pattern.left_out.has(number) or not needle.has_grown() { continue }
    (from, to) = needle.ends()
    cuts.push(Cut {
      needle: number,
      generation: needle.generation(),
      from: from.position(),
      to: to.position(),
    })
  }

  cuts
}

// Each generation of offshoots is thinner.
fn needle_shape(cut: Cut, style: Style) -> Html {
  width = style.needle_width * (0.4 + 0.6 / F64(1 + cut.generation))
  "<path stroke-width='{millimeters(width)}' d='{stroke(cut.from, cut.to)}'/>\n"
}

// Round ends close the corners between one stroke and the next.
fn clear_group(outline: Outline, style: Style) -> Html {
  if outline.along_areas.is_empty() { return "" }
  width = millimeters(style.needle_width)
  ends = outline.along_areas.flat_map(segments => segments.map(segment => segment.ends()))
  var paths = List<Html>()
  for (from, to) in ends {
    paths.push("<path stroke-width='{width}' d='{stroke(from, to)}'/>\n")
  }

  """
    <g id="clear" fill="none" stroke="{style.palette.needles}" stroke-linecap="round">
    {paths}</g>

    """
}

pub fn svg(outline: Outline, pattern: Pattern, cells: [Cell], style: Style) -> Text {
  var fills = List<Html>(), hatches = List<Html>(), rng = random.new(0)
  for number, cell in cells {
    grain = grain_of(cell)
    paint = style.palette.paint(grain.along, 2.0 * rng.float() - 1.0)
    fills.push(cell_shape(number, cell, grain, paint))
    hatches.push(hatch_shape(cell, grain, paint, style))
  }

  size = outline.frame.size()
  (width, height) = (millimeters(size.x), millimeters(size.y))
  page: Html = """
    <svg xmlns="http://www.w3.org/2000/svg" width="{width}mm" height="{height}mm" viewBox="0 0 {width} {height}">
    <g id="cells">
    {fills}</g>
    <g id="hatching" fill="none" stroke-width="{millimeters(style.hatch_width())}">
    {hatches}</g>
    <g id="needles" fill="none" stroke="{style.palette.needles}">
    {needle_cuts(pattern).map(cut => needle_shape(cut, style))}</g>
    {clear_group(outline, style)}<rect id="frame" width="{width}" height="{height}" fill="none" stroke="{style.palette.needles}" stroke-width="{millimeters(style.needle_width * 3.0)}"/>
    </svg>

    """

  page.into_text()
}
