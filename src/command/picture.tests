// What's in the SVG: its size, its cells and their colors, and the needles' strokes.
import server/scenarios
import ./tool { expected, printed, with_tool }

test "the panel is drawn at its real size" with scenarios {
  with_tool(() => {
    svg = printed("--frame 30.5x20 --seeds 0")
    expect svg.contains(`width="30.5mm" height="20mm" viewBox="0 0 30.5 20"`)
    expect svg.count("<polygon") == 1 and svg.contains("30.5,0 30.5,20 0,20 0,0")
  })
}

test "needles in one direction cut the frame into strips" with scenarios {
  with_tool(() => {
    svg = printed("--seeds 5 --patch 0,0,1000:90 --spread 0 --generations 0")
    expect svg.count("<polygon") == 6
  })
}

test "a colored cell fades away from its longest wall, and an ink one is white" with scenarios {
  with_tool(() => {
    colored = printed("--frame 20x30 --seeds 0")
    expect colored.contains(`id="c0" gradientUnits="userSpaceOnUse" x1="20" y1="0" x2="0" y2="0"`)
    expect colored.contains("fill='url(#c0)'")

    ink = printed("--frame 20x30 --seeds 0 --palette ink")
    expect ink.contains("<polygon fill='#ffffff'") and not ink.contains("Gradient")
  })
}

test "a seed's needle is one stroke, and offshoots run from their roots" with scenarios {
  options = "--frame 60x40 --seeds 2 --offshoot-gap 20 --variation 31 --hatch 500 --palette ink"
  with_tool(() => { expect printed(options) == expected("one_stroke.svg") })
}

test "each cell is shaded by its grain, in the default palette" with scenarios {
  options = "--frame 60x40 --seeds 2 --generations 0 --start 0..30 --speed 2..20 --variation 7"
    + " --hatch 10"
  with_tool(() => { expect printed(options) == expected("frost.svg") })
}

test "three generations of offshoots get thinner, in amber" with scenarios {
  options = "--frame 60x40 --seeds 1 --offshoot-angle 60 --offshoot-gap 20 --generations 3"
    + " --variation 116 --hatch 20 --palette amber"
  with_tool(() => { expect printed(options) == expected("amber_offshoots.svg") })
}
