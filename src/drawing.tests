// Reads the SVG back, as a plotter would, and measures what's in it.
import colors
import ./areas { Area }
import ./cells
import ./films { Tip }
import ./frames { Frame }
import ./growth
import ./lattice { Scene }
import ./lengths { MinLength }
import ./needles { Needles }
import ./option_types { Span }
import ./rays { Ends }
import ./recipes { Recipe }
import ./samples { cleared, frame_of, kept_tips, polygon, recipe_for, rectangle, seed }
import ./supports
import ./tiling

// Half of the last decimal place, and a little for the floats themselves.
const rounding = 0.000_050_001

data Panel { frame: Frame, pattern: Pattern, cells: List<Cell>, svg: Text }

const fine = Style { palette: :frost, hatch_spacing: 0.4, needle_width: 0.3 }
const coarse = Style { ..fine, hatch_spacing: 9.0 }

fn drawn(
  frame: Frame,
  tips: List<Tip>,
  style: Style,
  areas: [Area] = [],
  min_length: MinLength = 0.0,
) -> Panel {
  outline = Outline(frame, areas)
  needles = Needles(tips)
  short = lengths.short_needles(needles, lengths.cutoff(min_length))
  pattern = Pattern(needles, supports.spare_needles(needles, short))
  cells = cells.enclosed_cells(outline, pattern)
  Panel { frame, pattern, cells, svg: svg(outline, pattern, cells, style) }
}

// It has three generations of offshoots, and cells of many sizes.
fn feathers(
  variation: Int,
  style: Style = fine,
  areas: [Area] = [],
  min_length: MinLength = 0.0,
) -> Panel {
  recipe = Recipe {
    ..recipe_for(90.1234, 60.0),
    seed_count: 6,
    starts: Span { low: 0.0, high: 3.0 },
    generations: 3,
    areas,
  }

  drawn(recipe.frame, recipe.grow(variation), style, areas, min_length)
}

fn between(text: Str, opening: Str, closing: Str) -> Text {
  rest = text.cut_text(opening).1 else panic("{opening} is missing")
  rest.cut_text(closing).0
}

// The elements of one kind in a group. Each has a line to itself.
fn Panel.elements(self, group: Str, tag: Str) -> List<Text> {
  content = between(@svg, "<g id=\"{group}\"", "</g>")
  content.lines().filter(line => line.starts_with("<{tag} ")).map(line => "{line}")
}

fn number(text: Str) -> F64 { text.to_float() else panic("{text} isn't a number") }

fn point(text: Str) -> Position {
  (x, y) = text.cut(',')
  vec2(number(x), number(y else ""))
}

fn corners_of(polygon: Str) -> List<Position> {
  between(polygon, "points='", "'").words().map(point)
}

fn strokes_of(path: Str) -> List<Ends> {
  between(path, " d='", "'").split('M').list()[1..].map(part => {
    (from, to) = part.cut('L')
    (point(from), point(to else ""))
  })
}

fn is_at(drawn: Position, exact: Position) -> Bool {
  (drawn.x - exact.x).abs() <= rounding and (drawn.y - exact.y).abs() <= rounding
}

fn expect_strokes(path: Str, exact: [Ends]) {
  strokes = strokes_of(path)
  expect strokes.size == exact.size
  for i, (from, to) in strokes { expect is_at(from, exact[i].0) and is_at(to, exact[i].1) }
}

// The file has one stroke for each needle that has any length, in order, and from end to end.
fn expect_needles_drawn(panel: Panel) {
  needles = kept_tips(panel.pattern).group_by(tip => tip.track.needle).values()
  grown = needles.filter(halves => halves.any(tip => tip.origin() != tip.end()))
  paths = panel.elements("needles", "path")
  expect paths.size == grown.size
  for i, halves in grown {
    ends = match halves {
      [offshoot] => (offshoot.origin(), offshoot.end())
      [first, second] => (first.end(), second.end())
      else => panic("a needle has one tip or two")
    }

    expect_strokes(paths[i], [ends])
    width = between(paths[i], "stroke-width='", "'")
    expect width == ["0.3", "0.21", "0.18", "0.165"][halves[0].track.generation]
  }
}

test "every needle is one stroke, and each generation is thinner" {
  panel = feathers(each(0..4), min_length: each(0.0, 3.0))
  expect kept_tips(panel.pattern)
    .any(tip => tip.track.generation == 3 and tip.origin() != tip.end())
  expect_needles_drawn(panel)
}

test "every needle is one stroke, whatever the ties, and even if one half has no length" {
  expect_needles_drawn(crowded(each(0..1000), min_length: each(0.0, 1.0)))
}

test "a seed that was grown over isn't drawn" {
  frame = frame_of(8, 6)
  (first, late) = (seed(2, 3, 1, 0), seed(2, 3, 0, 1, start: 1))
  expect drawn(frame, growth.grow(frame, [first, late], _ => none), fine)
      .elements("needles", "path")
    == ["<path stroke-width='0.3' d='M8,3L0,3'/>"]
}

test "every cell is drawn with all its corners and all its hatch lines, in every palette" {
  panel = feathers(1, Style { ..fine, palette: each(Palette.all) })
  polygons = panel.elements("cells", "polygon")
  paths = panel.elements("hatching", "path")
  expect polygons.size == panel.cells.size and paths.size == panel.cells.size
  for i, cell in panel.cells {
    corners = corners_of(polygons[i])
    expect corners.size == cell.corners.size
    for k, corner in corners { expect is_at(corner, cell.corners[k]) }
    expect_strokes(paths[i], hatching.fill(cell, grain_of(cell), fine.hatch_spacing))
  }
}

// How far a point is inside the line through a wall.
fn height_above(wall: Ends, at: Position) -> F64 {
  (wall.1 - wall.0).normalize_or_zero().cross(at - wall.0)
}

// What the rounding of a wall's ends can add up to, across a cell.
const slack = 0.001

test "in the file, hatching divides each cell evenly along its longest wall, from side to side" {
  spacing = each(0.4, 3.0)
  panel = feathers(each(0..4), Style { ..fine, hatch_spacing: spacing })
  paths = panel.elements("hatching", "path")
  for i, polygon in panel.elements("cells", "polygon") {
    cell = Cell { corners: corners_of(polygon) }
    tiling.expect_hatching(cell, strokes_of(paths[i]), spacing, slack)
  }
}

test "each cell is filled from a gradient of its own, and hatched in a color that shows on it" {
  panel = feathers(1)
  gradients = panel.elements("cells", "linearGradient")
  ids = gradients.map(gradient => between(gradient, "id=\"", "\""))
  expect panel.elements("cells", "polygon").map(shape => between(shape, "url(#", ")")) == ids
  expect Set.of(ids).size == panel.cells.size
  for i, path in panel.elements("hatching", "path") {
    expect not gradients[i].contains(between(path, "stroke='", "'"))
  }
}

// In this palette, the hue is twice the grain's angle, give or take 22 degrees and some rounding.
test "each cell is colored by its own grain" {
  panel = feathers(1, Style { ..fine, palette: :prism })
  gradients = panel.elements("cells", "linearGradient")
  expect gradients.size == panel.cells.size
  for i, gradient in gradients {
    grain = grain_of(panel.cells[i]).along
    color = colors.parse(between(gradient, "stop-color=\"", "\"")) else panic("not a color")
    (_, a, b) = color.to_oklab()
    expect (b.atan2(a) - 2.0 * grain.y.atan2(grain.x)).cos() > 30.0.to_radians().cos()
  }
}

test "the hatching, the needles and the border have their widths and colors" {
  style = Style { palette: :ink, hatch_spacing: each(0.6, 2.0), needle_width: 0.9 }
  panel = feathers(1, style)
  hatch_width = if style.hatch_spacing == 0.6 { "0.2" } else { "0.3" }
  expect panel.svg.contains("<g id=\"hatching\" fill=\"none\" stroke-width=\"{hatch_width}\">")
  expect panel.elements("hatching", "path").all(path => path.contains("stroke='#000000'"))
  expect panel.svg.contains(`<g id="needles" fill="none" stroke="#000000">`)
  expect between(panel.svg, `<rect id="frame" `, "/>")
    == `width="90.1234" height="60" fill="none" stroke="#000000" stroke-width="2.7"`
}

// An L that runs off the frame, a slanted plate, and specks that a cell may surround.
fn fittings() -> List<Area> {
  plate = polygon([(40, 20), (70, 30), (66, 42), (36, 32)])
  List.filled_by(8, i => rectangle(5 + 10 * i, 52, 1, 1))
    + [rectangle(-5, 10, 25, 5), rectangle(15, 10, 5, 20), plate]
}

// The corners of each cell in the file, and then those of its holes.
fn Panel.rings(self) -> List<List<List<Position>>> {
  between(@svg, "<g id=\"cells\"", "</g>").lines().filter_map(line => {
    if line.starts_with("<polygon ") { return List.filled(1, corners_of(line)) }
    if not line.starts_with("<path ") { return none }
    expect line.contains("fill-rule='evenodd'") and line.ends_with("Z'/>")
    between(line, " d='M", "Z'").split_text("ZM").map(ring => ring.split('L').map(point))
  })
}

// What's left of a hatch line without the stretches beside walls whose ends are both this near it.
fn trimmed(line: Ends, walls: [Ends], margin: F64) -> List<Ends> {
  along = (line.1 - line.0).normalize_or_zero()
  var parts: List<(F64, F64)> = [(0.0, (line.1 - line.0).length())]
  for (from, to) in walls {
    if [from, to].any(end => height_above(line, end).abs() > margin + 1e-9) { continue }
    (a, b) = (along.dot(from - line.0), along.dot(to - line.0))
    if (a - b).abs() <= 0.0001 { continue }
    parts = parts.map(((start, end)) => (start, min(end, min(a, b))))
      + parts.map(((start, end)) => (max(start, max(a, b)), end))
    parts.retain(((start, end)) => end - start > 0.0001)
  }

  parts
    .sorted_by(((start, _)) => start)
    .map(((start, end)) => (line.0 + along * start, line.0 + along * end))
}

// The lines that should be cut, out of those that would fill a cell if its walls had no width.
fn lines_to_cut(cell: Cell, lines: List<Ends>, style: Style) -> List<Ends> {
  if cell.is_convex { return lines }
  left = lines.flat_map(line => trimmed(line, cell.walls(), style.needle_width / 2.0))
  if left.is_empty() { lines } else { left }
}

// The file has every wall of every cell, and hatching that fills each one, except beside a wall.
fn expect_cells_drawn(panel: Panel, style: Style) {
  (shapes, paths) = (panel.rings(), panel.elements("hatching", "path"))
  expect shapes.size == panel.cells.size and paths.size == panel.cells.size
  for i, rings in shapes {
    cell = Cell { ..panel.cells[i], corners: rings[0], holes: rings[1..] }
    (walls, exact) = (cell.walls(), panel.cells[i].walls())
    expect walls.size == exact.size
    for k, (from, to) in walls { expect is_at(from, exact[k].0) and is_at(to, exact[k].1) }
    lines = hatching.fill(panel.cells[i], grain_of(panel.cells[i]), style.hatch_spacing)
    tiling.expect_hatching(cell, lines, style.hatch_spacing, slack)
    expect_strokes(paths[i], lines_to_cut(panel.cells[i], lines, style))
  }
}

test "in the file, cells tile the glass around clear areas, and hatching fills them" {
  style = Style { ..fine, palette: each(:frost, :ink), hatch_spacing: 1.0 }
  panel = feathers(each(0..4), style, fittings())
  tiling.expect_tiling(panel.frame, panel.pattern, fittings())
  expect panel.cells.any(cell => not cell.holes.is_empty())
  expect_cells_drawn(panel, style)
}

test "in the file, cells tile the glass when short needles are left out, and hatching fills them" {
  style = Style { ..fine, hatch_spacing: 1.0 }
  areas = if each(false, true) { fittings() } else { [] }
  panel = feathers(each(0..4), style, areas, min_length: each(3.0, 10.0, 25.0))
  tiling.expect_tiling(panel.frame, panel.pattern, areas)
  expect_cells_drawn(panel, style)
}

test "the edge of clear glass is drawn once, like a seed's needle, and not on the frame" {
  frame = frame_of(8, 6)
  corner = rectangle(-1, 0, 3, 3)
  panel = drawn(frame, [], Style { ..fine, palette: :ink }, [corner, rectangle(1, 1, 1, 1), corner])
  expect panel.svg.contains(`<g id="clear" fill="none" stroke="#000000" `)
  expect panel.elements("clear", "path").map(path => between(path, "<path ", "/>")).sorted() == [
    "stroke-width='0.3' d='M0,3L2,3'",
    "stroke-width='0.3' d='M2,1L2,0'",
    "stroke-width='0.3' d='M2,2L2,1'",
    "stroke-width='0.3' d='M2,3L2,2'",
  ]

  expect not drawn(frame, [], fine).svg.contains("clear")
}

fn Panel.strokes(self, group: Str) -> List<Ends> {
  if not @svg.contains("<g id=\"{group}\"") { return [] }
  @elements(group, "path").flat_map(path => strokes_of(path))
}

// A crowded scene, which may have ties, head-on meetings, and tips that stop as they start.
fn crowded(number: Int, style: Style = coarse, min_length: MinLength = 0.0) -> Panel {
  scene = (if number % 2 == 0 { Scene(number) } else { Scene.with_areas(number) }).enlarged()
  drawn(scene.frame, scene.grow(), style, scene.areas, min_length)
}

// Both ends of every needle are on the frame, the edge of clear glass or another needle.
fn expect_no_loose_end(panel: Panel) {
  size = panel.frame.size()
  frame = Cell { corners: [vec2(0.0, 0.0), vec2(size.x, 0.0), size, vec2(0.0, size.y)] }
  (borders, needles) = (frame.walls() + panel.strokes("clear"), panel.strokes("needles"))
  for i, (from, to) in needles {
    others = borders + needles[..i] + needles[i + 1..]
    expect [from, to].all(end => tiling.touches(others, end, 3.0 * rounding))
  }
}

test "in the file, no needle ends in open glass, whatever is left out" {
  areas = if each(false, true) { fittings() } else { [] }
  expect_no_loose_end(feathers(each(0..4), coarse, areas, min_length: each(0.0, 3.0, 10.0, 40.0)))
}

test "in the file, no needle ends in open glass, whatever the ties" {
  expect_no_loose_end(crowded(each(0..1000), min_length: each(0.0, 0.01, 1.0, 2.5)))
}

test "in the file, hatching is left out just beside the walls that are within half a line of it" {
  style = Style { ..fine, hatch_spacing: each(0.25, 0.7), needle_width: each(0.1, 0.5, 3.0) }
  expect_cells_drawn(crowded(2 * each(0..200) + 1, style), style)
}

test "that holds at any angle, and beside the short sides of discs" {
  style = Style { ..fine, hatch_spacing: 1.0, needle_width: each(0.5, 2.5, 200.0) }
  discs = cleared(["20,40,6", "75,12,9", "50,8,0.3"])
  expect_cells_drawn(feathers(each(0..6), style, fittings() + discs, each(0.0, 40.0)), style)
}

test "a tip that records a seed that never grew still ends on a needle in the file" {
  scene = Scene(each(2385, 5820, 9238)).enlarged()
  tips = scene.grow()
  expect tips.any(tip => {
    tip.has_grown()
      and tip.stop.cause is :needle(blocker, _)
      and not tips.any(half => half.track.needle == tips[blocker].track.needle and half.has_grown())
  })

  panel = drawn(scene.frame, tips, coarse, min_length: F64(each(0..12)) / 2.0)
  expect_no_loose_end(panel)
  expect_needles_drawn(panel)
}
