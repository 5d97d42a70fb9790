// Where hatch lines run, and where they break.
import server/scenarios
import ./tool { expected, printed, with_tool }

test "a cell is hatched along its longest wall" with scenarios {
  with_tool(() => {
    expect printed("--frame 30x20 --seeds 0 --hatch 10").contains("d='M30,10L0,10'")
    expect printed("--frame 20x30 --seeds 0 --hatch 10").contains("d='M10,0L10,30'")
  })
}

test "a plate in an empty frame is a hole in one cell, and breaks its level lines" with scenarios {
  with_tool(() => {
    svg = printed("--seeds 0 --clear 100,80,100x40")
    expect svg.count(" fill='") == 1 and svg.count("Z") == 2
    expect svg.cut_text(`<g id="hatching"`).1?.count("M300,") == 159
    for y in ["80", "81.25", "100", "120"] {
      expect svg.contains("M300,{y}L200,{y}M100,{y}L0,{y}M")
    }

    for y in ["78.75", "121.25"] { expect svg.contains("M300,{y}L0,{y}M") }
  })
}

test "a hatch line breaks under the line that's drawn for a plate's edge" with scenarios {
  options = "--seeds 0 --clear 100,80.01,100x40 --hatch 40 --palette ink"
  with_tool(() => { expect printed(options) == expected("hatch_beside_edge.svg") })
}

test "a hatch line breaks within half of --line from a wall, and no further" with scenarios {
  options =
    "--seeds 0 --clear 30,80.9,60x20 --clear 150,81.1,60x20 --line 2 --hatch 40" + " --palette ink"
  with_tool(() => {
    expect printed(options) == expected("hatch_within_half_a_line.svg")
  })
}

test "a wall that's exactly half of --line away counts, however floats round it" with scenarios {
  hundredths = each(1..40)
  (line, top) = (F64(hundredths) / 50.0, F64(each(8000 + hundredths, 6000 - hundredths)) / 100.0)
  with_tool(() => {
    options = "--seeds 0 --hatch 40 --clear 100,{top},100x20"
    expect printed("{options} --line {line}").contains("M300,80L200,80M100,80L0,80")
    expect printed("{options} --line {line - 0.0001}").contains("M300,80L0,80")
  })
}

test "README.md's nameplate has no hatch line under its top edge" with scenarios {
  with_tool(() => {
    svg = printed("--clear 100,80,100x40 --clear 265,100,14")

    // In this cell the edge runs from 100 to 130.2201, where a slanted needle ends on it.
    expect svg.contains("M130.2252,79.9906L130.2201,79.9906M100,79.9906L95.5119,79.9906M")
    expect svg.count(",79.9906") == 4
  })
}

test "a cell that would lose all its hatching keeps it" with scenarios {
  options = "--frame 100x0.4 --seeds 0 --clear 40,0,20x0.1 --palette ink"
  with_tool(() => {
    expect printed(options) == expected("hatch_all_beside_walls.svg")
  })
}

test "lines follow an area's side if that's longest, and the color fades across it all"
    with scenarios {
  options =
    "--frame 120x40 --seeds 0 --clear 0,0,110x10 --clear 60,30,60x10 --hatch 5" + " --palette prism"
  with_tool(() => { expect printed(options) == expected("hatch_behind_wall.svg") })
}

test "a line is left out beside the short sides of a disc" with scenarios {
  options = "--frame 12x4 --seeds 0 --clear 6,2,0.5 --hatch 0.5 --line 0.1 --palette ink"
  with_tool(() => { expect printed(options) == expected("hatch_around_disc.svg") })
}

test "a line ends at a corner that it only touches" with scenarios {
  options = "--frame 120x40 --seeds 0 --clear 50,10:60,20:50,30:40,20 --hatch 10 --palette ink"
  with_tool(() => {
    expect printed(options) == expected("hatch_touching_corners.svg")
  })
}
