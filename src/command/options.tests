// Reading the options, and printing or saving the result.
import vectors { vec2 }
import server/scenarios { CommandResult, read_file, run_command }
import ../cells
import ../drawing
import ../option_types { Dimensions, Patch, Span }
import ../outlines { Outline }
import ../recipes { Recipe }
import ../report
import ../samples { whole_pattern }
import ./tool { printed, with_tool }

test "the defaults are those in the README" with scenarios {
  defaults = "--frame 300x200 --seeds 70 --spread 4 --start 0..10 --speed 5..15 --offshoot-gap 18"
    + " --offshoot-angle 90 --generations 2 --hatch 1.25 --line 0.5 --palette frost --variation 1"
    + " --min-length 0"

  with_tool(() => {
    expect printed("--patch 0,0,200:30") == printed("--patch 0,0,200:30 {defaults}")
  })
}

test "every option changes the panel" with scenarios {
  with_tool(() => {
    base = "--frame 80x60 --seeds 9 --patch 0,0,50:10"
    option = each(
      "--patch 80,60,30:45,135",
      "--clear 40,30,5",
      "--spread 20",
      "--start 3",
      "--speed 1..2",
      "--offshoot-gap 9",
      "--offshoot-angle 60",
      "--generations 0",
      "--min-length 10",
      "--hatch 2",
      "--line 1",
      "--palette prism",
      "--variation 2",
    )

    expect printed("{base} {option}") != printed(base)
  })
}

test "each option sets what it names, and nothing is lost on the way out" with scenarios {
  recipe = Recipe {
    frame: Dimensions { width: 80.0, height: 60.0 }.frame(),
    seed_count: 9,
    patches: [Patch { center: vec2(20.0, 30.0), radius: 25.0, directions: [10.0, 75.0] }],
    spread: 12.0,
    starts: Span { low: 1.0, high: 2.0 },
    speeds: Span { low: 3.0, high: 4.0 },
    offshoot_gap: 15.0,
    offshoot_angle: 50.0,
    generations: 3,
  }

  pattern = whole_pattern(recipe.grow(6))
  style = drawing.Style { palette: :amber, hatch_spacing: 2.5, needle_width: 0.7 }
  outline = Outline(recipe.frame)
  svg = drawing.svg(outline, pattern, cells.enclosed_cells(outline, pattern), style)
  options = "--frame 80x60 --seeds 9 --patch 20,30,25:10,75 --spread 12 --start 1..2 --speed 3..4"
    + " --offshoot-gap 15 --offshoot-angle 50 --generations 3 --variation 6"
    + " --palette amber --hatch 2.5 --line 0.7"

  with_tool(() => {
    expect printed(options) == svg
    expect printed("{options} --tips") == report.csv(pattern)
  })
}

test "a bad value is refused, by its option's name" with scenarios {
  (option, value) = each(
    ("--frame", "0x3"),
    ("--frame", "10001x3"),
    ("--frame", "300"),
    ("--seeds", "-1"),
    ("--patch", "1,2,3"),
    ("--patch", "1,2,3:"),
    ("--patch", "1,2,0:45"),
    ("--patch", "1,2,3:inf"),
    ("--clear", "100,50:200,50:150,80:200,150:100,150"),
    ("--clear", "150,20:197,165:74,75:226,75:103,165"),
    ("--clear", "0,0:5,5:10,10"),
    ("--clear", "1,2,0x3"),
    ("--spread", "nan"),
    ("--start", "-1..2"),
    ("--start", "86401"),
    ("--start", "0...30"),
    ("--speed", "0.1...5"),
    ("--speed", "0..4"),
    ("--speed", "5..2"),
    ("--offshoot-gap", "0"),
    ("--offshoot-angle", "180"),
    ("--generations", "11"),
    ("--max-needles", "-1"),
    ("--max-needles", "2.5"),
    ("--min-length", "10000.5"),
    ("--min-length", "-0.00001"),
    ("--min-length", "nan"),
    ("--min-length", "2mm"),
    ("--hatch", "0"),
    ("--line", "0"),
    ("--palette", "plaid"),
  )

  with_tool(() => {
    result = run_command("{option} {value}")
    expect result.exit_code == 2 and result.stdout == ""
    expect result.stderr.starts_with("needles: {option}")
  })
}

test "--out saves just what would be printed" with scenarios {
  with_tool(() => {
    expect run_command("--seeds 5 -o panel.svg") == CommandResult {}
    expect read_file("panel.svg") == printed("--seeds 5")
  })
}

test "a run that can't save says why, and makes no file" with scenarios {
  with_tool(() => {
    expect run_command("--seeds 5 -o no/panel.svg") == CommandResult {
      exit_code: 1,
      stderr: "needles: \"no/panel.svg\": no such file or folder\n",
    }

    expect read_file("no/panel.svg") is none
  })
}
