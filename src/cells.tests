import ./areas { Area }
import ./collisions { NeedleNumber }
import ./growth
import ./lattice { Scene }
import ./needles { Needles }
import ./samples { frame_of, polygon, rectangle, seed, thinned_pattern, whole_pattern }
import ./tiling

// The corners of the cells in a frame of 8 by 6 mm, in sorted order.
fn corners(seeds: [Ray]) -> List<Text> {
  frame = frame_of(8, 6)
  cells = enclosed_cells(Outline(frame), whole_pattern(growth.grow(frame, seeds, _ => none)))
  cells.map(cell => cell.corners.map(at => "{at.x},{at.y}").sorted().join(" ")).sorted()
}

test "an empty frame is one cell" { expect corners([]) == ["0,0 0,6 8,0 8,6"] }

test "a needle that ends against the back of a wall doesn't make a corner in it" {
  expect corners([seed(4, 2, 1, 0), seed(5, 4, 0, 1)])
    == ["0,0 0,2 8,0 8,2", "0,2 0,6 5,2 5,6", "5,2 5,6 8,2 8,6"]
}

test "two needles that meet head-on make one wall" {
  expect corners([seed(1, 2, 1, 0), seed(6, 2, 3, 0)]) == ["0,0 0,2 8,0 8,2", "0,2 0,6 8,2 8,6"]
}

test "a needle may end in the frame's corners" {
  expect corners([seed(4, 3, 4, 3)]) == ["0,0 0,6 8,6", "0,0 8,0 8,6"]
}

test "cells tile the frame, whatever the ties" {
  scene = Scene(each(0..2000))
  tiling.expect_tiling(scene.frame, whole_pattern(scene.grow()))
}

// Each cell's number of corners and then those of its holes, in a frame of 20 by 10 mm.
fn shapes(areas: [Area], seeds: [Ray] = [], left_out: [NeedleNumber] = []) -> List<List<Int>> {
  frame = frame_of(20, 10)
  tips = growth.grow(frame, seeds, _ => none, areas: areas)
  pattern = Pattern(Needles(tips), Set.of(left_out))
  tiling.expect_tiling(frame, pattern, areas)
  cells = enclosed_cells(Outline(frame, areas), pattern)
  cells.map(cell => [cell.corners.size].map(n => n) + cell.holes.map(hole => hole.size)).sorted()
}

test "a cell bends around an area at the frame, and surrounds one that's free" {
  expect shapes([rectangle(0, 0, 2, 2)]) == [[6]]
  expect shapes([rectangle(2, 2, 2, 2)]) == [[4, 4]]
  expect shapes([rectangle(2, 2, 2, 2), rectangle(4, 2, 2, 2), rectangle(9, 2, 2, 2)])
    == [[4, 4, 4]]
  expect shapes([rectangle(5, -1, 2, 12)]) == [[4], [4]]
  expect shapes([rectangle(0, 0, 20, 10)]).is_empty()
}

test "a hole belongs to the cell around it, even inside another hole" {
  ring = [
    rectangle(1, 1, 9, 1),
    rectangle(1, 8, 9, 1),
    rectangle(1, 1, 1, 8),
    rectangle(9, 1, 1, 8),
  ]
  (inner, outer) =
    (polygon([(4, 4), (6, 4), (5, 6)]), polygon([(12, 4), (14, 4), (15, 5), (14, 6), (12, 6)]))
  expect shapes([outer, inner].map(area => area) + ring) == [[4, 3], [4, 4, 5]]
}

test "a hole finds its cell when it's level with a junction" {
  // Two needles end at (5, 4), on a third.
  seeds = [seed(5, 5, 0, 1), seed(7, 6, 1, 1), seed(7, 2, 1, -1)]
  expect shapes([polygon([(14, 4), (16, 3), (16, 5)])], seeds) == [[3], [3], [4], [5, 3]]
}

test "cells that only touch at a point are separate" {
  expect shapes([polygon([(5, 0), (8, 5), (5, 10), (2, 5)])]) == [[5], [5]]
  expect shapes([polygon([(5, 0), (8, 5), (2, 5)])]) == [[8]]
  expect shapes([rectangle(2, 2, 2, 2), rectangle(4, 4, 2, 2)]) == [[4, 8]]
}

test "cells tile the glass that's left, however areas touch and overlap" {
  number = each(0..3000)
  frame = Scene(number).frame
  areas = lattice.scattered_areas(frame, number)
  tiling.expect_tiling(frame, whole_pattern([]), areas)
}

test "cells tile it with needles too, whatever the ties" {
  scene = Scene.with_areas(each(0..3000))
  tiling.expect_tiling(scene.frame, whole_pattern(scene.grow()), scene.areas)
}

test "a needle that joins an area to the frame or to another has one cell on both sides" {
  expect shapes([rectangle(2, 2, 2, 2)], [seed(9, 3, 1, 0)]) == [[12]]
  expect shapes([rectangle(2, 2, 2, 2), rectangle(12, 2, 2, 2)], [seed(9, 3, 1, 0)]) == [[4, 12]]
}

test "a needle that would run along a side makes one wall with it" {
  expect shapes([rectangle(2, 2, 2, 2)], [seed(9, 2, 1, 0)]) == [[10]]
}

// Two needles from top to bottom, and a rung between them.
fn ladder() -> List<Ray> { [seed(4, 5, 0, 1), seed(16, 5, 0, 1), seed(10, 3, 1, 0)] }

test "the cells on the two sides of a needle that's left out become one, with no extra corners" {
  expect shapes([], ladder()) == [[4], [4], [4], [4]]
  expect shapes([], ladder(), left_out: [2]) == [[4], [4], [4]]
  expect shapes([], ladder(), left_out: [0, 1, 2]) == [[4]]
}

test "a hole goes with its cell when that's joined to another" {
  expect shapes([rectangle(7, 5, 2, 2), rectangle(1, 1, 1, 1)], ladder(), left_out: [2])
    == [[4], [4, 4], [4, 4]]
}

test "cells tile the glass whichever needles are left out, whatever the ties" {
  number = each(0..1500)
  scene = if each(false, true) { Scene.with_areas(number) } else { Scene(number) }
  tiling.expect_tiling(scene.frame, thinned_pattern(scene.grow(), each(0.2, 0.6, 0.9)), scene.areas)
}

test "with every needle left out, the cells are those of no needles, corner for corner" {
  scene = Scene.with_areas(each(0..1500))
  (outline, tips) = (Outline(scene.frame, scene.areas), scene.grow())
  expect enclosed_cells(outline, thinned_pattern(tips, 1.0))
    == enclosed_cells(outline, whole_pattern([]))
}
