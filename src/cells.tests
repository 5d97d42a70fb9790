import ./growth
import ./lattice { Scene }
import ./rays { Point, units_per_mm }
import ./tiling

fn seed(x: Int, y: Int, dx: Int, dy: Int) -> Ray {
  origin = Point { x: x * units_per_mm, y: y * units_per_mm }
  Ray { origin, start: 0, velocity: Velocity { x: dx, y: dy } }
}

// The corners of the cells in a frame of 8 by 6 mm, in sorted order.
fn corners(seeds: [Ray]) -> List<Text> {
  frame = Frame { width: 8 * units_per_mm, height: 6 * units_per_mm }
  cells = enclosed_cells(frame, growth.grow(frame, seeds, _ => none))
  cells.map(cell => cell.corners.map(at => "{at.x},{at.y}").sorted().join(" ")).sorted()
}

test "an empty frame is one cell" { expect corners([]) == ["0,0 0,6 8,0 8,6"] }

test "a needle that ends against the back of a wall doesn't make a corner in it" {
  expect corners([seed(4, 2, 1, 0), seed(5, 4, 0, 1)])
    == ["0,0 0,2 8,0 8,2", "0,2 0,6 5,2 5,6", "5,2 5,6 8,2 8,6"]
}

test "two needles that meet head-on make one wall" {
  expect corners([seed(1, 2, 1, 0), seed(6, 2, 3, 0)]) == ["0,0 0,2 8,0 8,2", "0,2 0,6 8,2 8,6"]
}

test "a needle may end in the frame's corners" {
  expect corners([seed(4, 3, 4, 3)]) == ["0,0 0,6 8,6", "0,0 8,0 8,6"]
}

test "cells tile the frame, whatever the ties" {
  scene = Scene(each(0..2000))
  tips = growth.grow(scene.frame, scene.seeds, track => scene.next_bud(track))
  tiling.expect_tiling(scene.frame, tips, enclosed_cells(scene.frame, tips))
}
