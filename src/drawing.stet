// Draws a panel as SVG, at its real size.
import markup
import ./cells { Cell }
import ./films { Tip }
import ./frames { Frame }
import ./hatching
import ./rays { Position }

// To a tenth of a micrometer, which is finer than anyone etches.
pub fn millimeters(length: F64) -> Text { length.to_fixed(4).trim_end_chars("0").trim_suffix(".") }

fn pair(at: Position) -> Text { "{millimeters(at.x)},{millimeters(at.y)}" }

fn stroke(from: Position, to: Position) -> Text { "M{pair(from)}L{pair(to)}" }

fn cell_shape(cell: Cell) -> Html {
  points = cell.corners.map(pair).join(" ")
  "<polygon points='{points}'/>\n"
}

fn hatch_shape(cell: Cell, spacing: F64) -> Html {
  strokes = hatching.hatch(cell, spacing).map(((from, to)) => stroke(from, to)).join("")
  "<path d='{strokes}'/>\n"
}

// A seed that was grown over before it started has nothing to draw.
fn needle_shape(tip: Tip) -> Html? {
  if not tip.has_grown() { return none }
  "<path d='{stroke(tip.origin(), tip.end())}'/>\n"
}

pub fn svg(frame: Frame, tips: [Tip], cells: [Cell], spacing: F64) -> Text {
  (width, height) = (millimeters(frame.size().x), millimeters(frame.size().y))
  page: Html = """
    <svg xmlns="http://www.w3.org/2000/svg" width="{width}mm" height="{height}mm" viewBox="0 0 {width} {height}">
    <g id="cells" fill="white">
    {cells.map(cell_shape)}</g>
    <g id="hatching" fill="none" stroke="black" stroke-width="{millimeters(spacing / 8.0)}">
    {cells.map(cell => hatch_shape(cell, spacing))}</g>
    <g id="needles" fill="none" stroke="black" stroke-width="0.3" stroke-linecap="round">
    {tips.filter_map(needle_shape)}</g>
    <rect id="frame" width="{width}" height="{height}" fill="none" stroke="black"/>
    </svg>

    """
  page.into_text()
}
