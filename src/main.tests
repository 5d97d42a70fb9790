// These tests run the real main on a simulated machine.
import server/scenarios { CommandResult, read_file, run_command }

fn with_tool(scene: fn()) { scenarios.run(main, autostart: false, scene) }

fn printed(arguments: Str) -> Text {
  result = run_command(arguments)
  expect result.exit_code == 0 and result.stderr == ""
  result.stdout
}

test "the panel is drawn at its real size" with scenarios {
  with_tool(() => {
    svg = printed("--frame 30.5x20 --seeds 0")
    expect svg.contains(`width="30.5mm" height="20mm" viewBox="0 0 30.5 20"`)
    expect svg.count("<polygon") == 1 and svg.contains("30.5,0 30.5,20 0,20 0,0")
  })
}

test "a cell is hatched along its longest wall" with scenarios {
  with_tool(() => {
    expect printed("--frame 30x20 --seeds 0 --hatch 10").contains("d='M30,10L0,10'")
    expect printed("--frame 20x30 --seeds 0 --hatch 10").contains("d='M10,0L10,30'")
  })
}

test "a colored cell fades away from its longest wall, and an ink one is white" with scenarios {
  with_tool(() => {
    colored = printed("--frame 20x30 --seeds 0")
    expect colored.contains(`id="c0" gradientUnits="userSpaceOnUse" x1="20" y1="0" x2="0" y2="0"`)
    expect colored.contains("fill='url(#c0)'")

    ink = printed("--frame 20x30 --seeds 0 --palette ink")
    expect ink.contains("<polygon fill='#ffffff'") and not ink.contains("Gradient")
  })
}

test "needles in one direction cut the frame into strips" with scenarios {
  with_tool(() => {
    svg = printed("--seeds 5 --patch 0,0,1000:90 --spread 0 --generations 0")
    expect svg.count("<polygon") == 6
  })
}

test "--tips lists both tips of every seed" with scenarios {
  with_tool(() => {
    rows = printed("--tips --seeds 5 --patch 0,0,1000:90 --spread 0 --generations 0")
    expect rows.lines().size == 11
    expect rows.count(",frame,top\n") == 5 and rows.count(",frame,bottom\n") == 5
  })
}

test "every option changes the panel" with scenarios {
  with_tool(() => {
    base = "--frame 80x60 --seeds 9 --patch 0,0,50:10"
    option = each(
      "--patch 80,60,30:45,135",
      "--spread 20",
      "--start 3",
      "--speed 1..2",
      "--offshoot-gap 9",
      "--offshoot-angle 60",
      "--generations 0",
      "--hatch 2",
      "--line 1",
      "--palette prism",
      "--variation 2",
    )

    expect printed("{base} {option}") != printed(base)
  })
}

test "--out saves just what would be printed" with scenarios {
  with_tool(() => {
    expect run_command("--seeds 5 -o panel.svg") == CommandResult {}
    expect read_file("panel.svg") == printed("--seeds 5")
    expect run_command("--seeds 5 -o no/panel.svg") == CommandResult {
      exit_code: 1,
      stderr: "needles: \"no/panel.svg\": no such file or folder\n",
    }
  })
}

test "a bad value is refused, by its option's name" with scenarios {
  (option, value) = each(
    ("--frame", "0x3"),
    ("--frame", "10001x3"),
    ("--frame", "300"),
    ("--seeds", "-1"),
    ("--patch", "1,2,3"),
    ("--patch", "1,2,3:"),
    ("--patch", "1,2,0:45"),
    ("--patch", "1,2,3:inf"),
    ("--spread", "nan"),
    ("--start", "-1..2"),
    ("--start", "86401"),
    ("--speed", "0..4"),
    ("--speed", "5..2"),
    ("--offshoot-gap", "0"),
    ("--offshoot-angle", "180"),
    ("--generations", "11"),
    ("--hatch", "0"),
    ("--line", "0"),
    ("--palette", "plaid"),
  )

  with_tool(() => {
    result = run_command("{option} {value}")
    expect result.exit_code == 2 and result.stdout == ""
    expect result.stderr.starts_with("needles: {option}")
  })
}
