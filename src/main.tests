// These tests run the real main on a simulated machine.
import vectors { vec2 }
import server/scenarios { CommandResult, read_file, run_command, write_file }

fn with_tool(scene: fn()) { scenarios.run(main, autostart: false, scene) }

fn printed(arguments: Str) -> Text {
  result = run_command(arguments)
  expect result.exit_code == 0 and result.stderr == ""
  result.stdout
}

test "the panel is drawn at its real size" with scenarios {
  with_tool(() => {
    svg = printed("--frame 30.5x20 --seeds 0")
    expect svg.contains(`width="30.5mm" height="20mm" viewBox="0 0 30.5 20"`)
    expect svg.count("<polygon") == 1 and svg.contains("30.5,0 30.5,20 0,20 0,0")
  })
}

test "a cell is hatched along its longest wall" with scenarios {
  with_tool(() => {
    expect printed("--frame 30x20 --seeds 0 --hatch 10").contains("d='M30,10L0,10'")
    expect printed("--frame 20x30 --seeds 0 --hatch 10").contains("d='M10,0L10,30'")
  })
}

test "a colored cell fades away from its longest wall, and an ink one is white" with scenarios {
  with_tool(() => {
    colored = printed("--frame 20x30 --seeds 0")
    expect colored.contains(`id="c0" gradientUnits="userSpaceOnUse" x1="20" y1="0" x2="0" y2="0"`)
    expect colored.contains("fill='url(#c0)'")

    ink = printed("--frame 20x30 --seeds 0 --palette ink")
    expect ink.contains("<polygon fill='#ffffff'") and not ink.contains("Gradient")
  })
}

test "needles in one direction cut the frame into strips" with scenarios {
  with_tool(() => {
    svg = printed("--seeds 5 --patch 0,0,1000:90 --spread 0 --generations 0")
    expect svg.count("<polygon") == 6
  })
}

test "--tips lists both tips of every seed" with scenarios {
  with_tool(() => {
    rows = printed("--tips --seeds 5 --patch 0,0,1000:90 --spread 0 --generations 0")
    expect rows.lines().size == 11
    expect rows.count(",frame,top\n") == 5 and rows.count(",frame,bottom\n") == 5
  })
}

test "a patch in the middle of a wider one shows, whichever is given first" with scenarios {
  (ground, medallion) = ("--patch 150,100,500:0", "--patch 150,100,70:45")
  with_tool(() => {
    both = printed("--tips --generations 0 {ground} {medallion}")
    expect both != printed("--tips --generations 0 {ground}")
    expect both == printed("--tips --generations 0 {medallion} {ground}")
  })
}

test "a small patch that's off the center of a large one shows on all of its disc" with scenarios {
  patches = "--patch 150,100,500:0 --patch 151,100,70:45"
  with_tool(() => {
    rows = printed("{patches} --spread 0 --generations 0 --seeds 3000 --tips")
      .lines()[1..]
      .map(row => row.split(',').map(field => field.to_float()))
    var accented = 0
    for row in rows {
      [_, _, some(x), some(y), _, some(end_x), some(end_y), ..] = row else panic("a bad row")
      if (vec2(x, y) - vec2(151.0, 100.0)).length() <= 70.0 {
        // At 45 degrees, a tip goes as far up as it goes right.
        expect ((end_x - x) + (end_y - y)).abs() < 0.0003
        accented += 1
      } else {
        expect end_y == y
      }
    }

    expect accented > 2 * 700
  })
}

fn three_seeds(patches: Str) -> Text {
  printed("--seeds 3 --generations 0 --spread 0 --tips {patches}")
}

test "a small patch wins over a large one whose center is nearer" with scenarios {
  with_tool(() => {
    expect three_seeds("--patch 150,100,500:0 --patch 160,100,70:90") == """
      needle,parent,start_x,start_y,start_time,end_x,end_y,end_time,cause,stopped_by
      0,,81.5092,163.4831,8.976000,126.1346,163.4831,16.668967,hit,1
      0,,81.5092,163.4831,8.976000,0,163.4831,23.027376,frame,left
      1,,126.1346,90.5257,7.215000,126.1346,0,13.619498,frame,top
      1,,126.1346,90.5257,7.215000,126.1346,200,14.960077,frame,bottom
      2,,76.5077,67.9957,7.083000,126.1346,67.9957,10.492729,hit,1
      2,,76.5077,67.9957,7.083000,0,67.9957,12.339634,frame,left

      """
  })
}

test "the smallest of three patches wins" with scenarios {
  with_tool(() => {
    expect three_seeds("--patch 140,90,20:135 --patch 81,163,500:0 --patch 120,90,60:90") == """
      needle,parent,start_x,start_y,start_time,end_x,end_y,end_time,cause,stopped_by
      0,,81.5092,163.4831,8.976000,199.092,163.4831,29.246101,hit,1
      0,,81.5092,163.4831,8.976000,0,163.4831,23.027376,frame,left
      1,,126.1346,90.5257,7.215000,76.5077,40.8988,12.180322,hit,2
      1,,126.1346,90.5257,7.215000,235.6089,200,18.168239,frame,bottom
      2,,76.5077,67.9957,7.083000,76.5077,0,11.754799,frame,top
      2,,76.5077,67.9957,7.083000,76.5077,163.4831,13.643679,hit,0

      """
  })
}

test "a patch that's only a little smaller wins" with scenarios {
  with_tool(() => {
    expect three_seeds("--patch 80,120,70:0 --patch 190,90,69:90") == """
      needle,parent,start_x,start_y,start_time,end_x,end_y,end_time,cause,stopped_by
      0,,81.5092,163.4831,8.976000,126.1346,163.4831,16.668967,hit,1
      0,,81.5092,163.4831,8.976000,0,163.4831,23.027376,frame,left
      1,,126.1346,90.5257,7.215000,126.1346,0,13.619498,frame,top
      1,,126.1346,90.5257,7.215000,126.1346,200,14.960077,frame,bottom
      2,,76.5077,67.9957,7.083000,126.1346,67.9957,10.492729,hit,1
      2,,76.5077,67.9957,7.083000,0,67.9957,12.339634,frame,left

      """
  })
}

test "of two patches with one radius, the nearer center wins" with scenarios {
  with_tool(() => {
    expect three_seeds("--patch 80,120,70:0 --patch 190,90,70:90") == """
      needle,parent,start_x,start_y,start_time,end_x,end_y,end_time,cause,stopped_by
      0,,81.5092,163.4831,8.976000,300,163.4831,46.641628,frame,right
      0,,81.5092,163.4831,8.976000,0,163.4831,23.027376,frame,left
      1,,126.1346,90.5257,7.215000,300,90.5257,19.515609,frame,right
      1,,126.1346,90.5257,7.215000,0,90.5257,16.138754,frame,left
      2,,76.5077,67.9957,7.083000,300,67.9957,22.438548,frame,right
      2,,76.5077,67.9957,7.083000,0,67.9957,12.339634,frame,left

      """
  })
}

test "a disc that's given twice has the directions of both" with scenarios {
  with_tool(() => {
    expect printed("--tips --generations 0 --patch 80,60,50:30 --patch 80,60,50:120")
      == printed("--tips --generations 0 --patch 80,60,50:30,120")
  })
}

test "every option changes the panel" with scenarios {
  with_tool(() => {
    base = "--frame 80x60 --seeds 9 --patch 0,0,50:10"
    option = each(
      "--patch 80,60,30:45,135",
      "--clear 40,30,5",
      "--spread 20",
      "--start 3",
      "--speed 1..2",
      "--offshoot-gap 9",
      "--offshoot-angle 60",
      "--generations 0",
      "--min-length 10",
      "--hatch 2",
      "--line 1",
      "--palette prism",
      "--variation 2",
    )

    expect printed("{base} {option}") != printed(base)
  })
}

test "each option sets what it names, and nothing is lost on the way out" with scenarios {
  recipe = Recipe {
    frame: Dimensions { width: 80.0, height: 60.0 }.frame(),
    seed_count: 9,
    patches: [Patch { center: vec2(20.0, 30.0), radius: 25.0, directions: [10.0, 75.0] }],
    spread: 12.0,
    starts: Span { low: 1.0, high: 2.0 },
    speeds: Span { low: 3.0, high: 4.0 },
    offshoot_gap: 15.0,
    offshoot_angle: 50.0,
    generations: 3,
  }

  tips = recipe.grow(6)
  style = drawing.Style { palette: :amber, hatch_spacing: 2.5, needle_width: 0.7 }
  outline = Outline(recipe.frame)
  svg = drawing.svg(outline, tips, cells.enclosed_cells(outline, tips), style)
  options = "--frame 80x60 --seeds 9 --patch 20,30,25:10,75 --spread 12 --start 1..2 --speed 3..4"
    + " --offshoot-gap 15 --offshoot-angle 50 --generations 3 --variation 6"
    + " --palette amber --hatch 2.5 --line 0.7"

  with_tool(() => {
    expect printed(options) == svg
    expect printed("{options} --tips") == report.csv(tips)
  })
}

test "the defaults are those in the README" with scenarios {
  defaults = "--frame 300x200 --seeds 70 --spread 4 --start 0..10 --speed 5..15 --offshoot-gap 18"
    + " --offshoot-angle 90 --generations 2 --hatch 1.25 --line 0.5 --palette frost --variation 1"
    + " --min-length 0"

  with_tool(() => {
    expect printed("--patch 0,0,200:30") == printed("--patch 0,0,200:30 {defaults}")
  })
}

test "--out saves just what would be printed" with scenarios {
  with_tool(() => {
    expect run_command("--seeds 5 -o panel.svg") == CommandResult {}
    expect read_file("panel.svg") == printed("--seeds 5")
    expect run_command("--seeds 5 -o no/panel.svg") == CommandResult {
      exit_code: 1,
      stderr: "needles: \"no/panel.svg\": no such file or folder\n",
    }
  })
}

fn refusal(max_needles: Int) -> CommandResult {
  CommandResult {
    exit_code: 2,
    stderr: "needles: this panel has more needles than --max-needles {max_needles} allows."
      + " Try fewer seeds, a larger gap between offshoots, or fewer generations\n",
  }
}

const six_needles = "--seeds 2 --generations 1 --offshoot-gap 60"

test "a panel with exactly --max-needles needles is made" with scenarios {
  with_tool(() => {
    expect printed("{six_needles} --max-needles 6") == printed(six_needles)
    expect printed("{six_needles} --tips --max-needles 6") == """
      needle,parent,start_x,start_y,start_time,end_x,end_y,end_time,cause,stopped_by
      0,,81.5092,163.4831,8.976000,77.7189,95.517,20.710891,hit,1
      0,,81.5092,163.4831,8.976000,83.5457,200,15.280931,frame,bottom
      1,,126.1346,90.5257,7.215000,300,72.6015,19.580785,frame,right
      1,,126.1346,90.5257,7.215000,0,103.5292,16.186038,frame,left
      2,1,147.4217,88.3311,8.729000,138.3154,0,15.224222,frame,top
      3,1,61.8092,97.1571,11.790000,51.7928,0,18.492618,frame,top
      4,1,245.8572,78.1832,15.730000,258.416,200,26.863670,frame,bottom
      5,1,264.8806,76.222,17.083000,257.0226,0,25.038122,frame,top

      """

    expect printed("--seeds 0 --max-needles 0") == printed("--seeds 0")
    expect printed("{six_needles} --max-needles {Int.max_value()}") == printed(six_needles)
  })
}

test "a panel with more is refused, and no file is made or changed" with scenarios {
  (options, max_needles) = each(
    (six_needles, 5),
    ("--offshoot-gap 0.01 --generations 10", 5000),
    ("--seeds 3 --generations 0", 2),
    ("--seeds 1", 0),
  )

  output = each("", " --tips", " -o new.svg", " -o old.svg")
  with_tool(() => {
    write_file("old.svg", "an earlier panel")
    expect run_command("{options} --max-needles {max_needles}{output}") == refusal(max_needles)
    expect read_file("old.svg") == "an earlier panel" and read_file("new.svg") is none
  })
}

test "more than a million seeds are refused by default" with scenarios {
  with_tool(() => {
    expect run_command("--seeds {each(1_000_001, 1_000_000_000)}") == refusal(1_000_000)
  })
}

test "a bad value is refused, by its option's name" with scenarios {
  (option, value) = each(
    ("--frame", "0x3"),
    ("--frame", "10001x3"),
    ("--frame", "300"),
    ("--seeds", "-1"),
    ("--patch", "1,2,3"),
    ("--patch", "1,2,3:"),
    ("--patch", "1,2,0:45"),
    ("--patch", "1,2,3:inf"),
    ("--clear", "100,50:200,50:150,80:200,150:100,150"),
    ("--clear", "150,20:197,165:74,75:226,75:103,165"),
    ("--clear", "0,0:5,5:10,10"),
    ("--clear", "1,2,0x3"),
    ("--spread", "nan"),
    ("--start", "-1..2"),
    ("--start", "86401"),
    ("--start", "0...30"),
    ("--speed", "0.1...5"),
    ("--speed", "0..4"),
    ("--speed", "5..2"),
    ("--offshoot-gap", "0"),
    ("--offshoot-angle", "180"),
    ("--generations", "11"),
    ("--max-needles", "-1"),
    ("--max-needles", "2.5"),
    ("--min-length", "10000.5"),
    ("--min-length", "-0.00001"),
    ("--min-length", "nan"),
    ("--min-length", "2mm"),
    ("--hatch", "0"),
    ("--line", "0"),
    ("--palette", "plaid"),
  )

  with_tool(() => {
    result = run_command("{option} {value}")
    expect result.exit_code == 2 and result.stdout == ""
    expect result.stderr.starts_with("needles: {option}")
  })
}

test "a tip stops at a rectangle" with scenarios {
  options = "--speed 10 --start 0 --patch 150,100,500:0"
  areas = "--clear 180,70,60x40"
  with_tool(() => {
    expect three_seeds("{options} {areas}") == """
      needle,parent,start_x,start_y,start_time,end_x,end_y,end_time,cause,stopped_by
      0,,81.5092,163.4831,0.000000,300,163.4831,21.849078,frame,right
      0,,81.5092,163.4831,0.000000,0,163.4831,8.150922,frame,left
      1,,126.1346,90.5257,0.000000,180,90.5257,5.386542,clear,0
      1,,126.1346,90.5257,0.000000,0,90.5257,12.613458,frame,left
      2,,76.5077,67.9957,0.000000,300,67.9957,22.349232,frame,right
      2,,76.5077,67.9957,0.000000,0,67.9957,7.650768,frame,left

      """
  })
}

test "a tip that an area has stopped blocks nothing beyond it" with scenarios {
  options = "--speed 10 --start 0 --patch 150,100,500:0 --patch 126,90,5:90"
  areas = "--clear 110,75,30x5"
  with_tool(() => {
    expect three_seeds("{options} {areas}") == """
      needle,parent,start_x,start_y,start_time,end_x,end_y,end_time,cause,stopped_by
      0,,81.5092,163.4831,0.000000,300,163.4831,21.849078,frame,right
      0,,81.5092,163.4831,0.000000,0,163.4831,8.150922,frame,left
      1,,126.1346,90.5257,0.000000,126.1346,80,1.052566,clear,0
      1,,126.1346,90.5257,0.000000,126.1346,163.4831,7.295744,hit,0
      2,,76.5077,67.9957,0.000000,300,67.9957,22.349232,frame,right
      2,,76.5077,67.9957,0.000000,0,67.9957,7.650768,frame,left

      """
  })
}

test "a seed in a disc never grows" with scenarios {
  options = "--speed 10 --start 2 --patch 150,100,500:0 --patch 126,90,5:90"
  areas = "--clear 130,92,10"
  with_tool(() => {
    expect three_seeds("{options} {areas}") == """
      needle,parent,start_x,start_y,start_time,end_x,end_y,end_time,cause,stopped_by
      0,,81.5092,163.4831,2.000000,300,163.4831,23.849078,frame,right
      0,,81.5092,163.4831,2.000000,0,163.4831,10.150922,frame,left
      1,,126.1346,90.5257,2.000000,126.1346,90.5257,2.000000,clear,0
      1,,126.1346,90.5257,2.000000,126.1346,90.5257,2.000000,clear,0
      2,,76.5077,67.9957,2.000000,300,67.9957,24.349232,frame,right
      2,,76.5077,67.9957,2.000000,0,67.9957,9.650768,frame,left

      """
  })
}

test "a tip records the frame, or else the lowest area" with scenarios {
  options = "--speed 10 --start 0 --patch 150,100,500:0"
  areas = "--clear 200,80,50x100 --clear 200,60,20x40 --clear -10,150,30x30 --clear -20,0,20x200"
  with_tool(() => {
    expect three_seeds("{options} {areas}") == """
      needle,parent,start_x,start_y,start_time,end_x,end_y,end_time,cause,stopped_by
      0,,81.5092,163.4831,0.000000,200,163.4831,11.849078,clear,0
      0,,81.5092,163.4831,0.000000,20,163.4831,6.150922,clear,2
      1,,126.1346,90.5257,0.000000,200,90.5257,7.386542,clear,0
      1,,126.1346,90.5257,0.000000,0,90.5257,12.613458,frame,left
      2,,76.5077,67.9957,0.000000,200,67.9957,12.349232,clear,1
      2,,76.5077,67.9957,0.000000,0,67.9957,7.650768,frame,left

      """
  })
}

test "tips stop at polygons that go either way round" with scenarios {
  options = "--speed 10 --start 0 --patch 150,100,500:30"
  areas = "--clear 200,20:160,60:200,100:240,60 --clear 20,70:60,110:10,110:20,70"
  with_tool(() => {
    expect three_seeds("{options} {areas}") == """
      needle,parent,start_x,start_y,start_time,end_x,end_y,end_time,cause,stopped_by
      0,,81.5092,163.4831,0.000000,196.8763,96.8763,13.321368,clear,0
      0,,81.5092,163.4831,0.000000,18.2598,200,7.303379,frame,bottom
      1,,126.1346,90.5257,0.000000,166.957,66.957,4.713738,clear,0
      1,,126.1346,90.5257,0.000000,0,163.3491,14.564690,frame,left
      2,,76.5077,67.9957,0.000000,194.2803,0,13.599140,frame,top
      2,,76.5077,67.9957,0.000000,39.4125,89.4125,4.283360,clear,1

      """
  })
}

test "offshoots are as before until an area stops a tip" with scenarios {
  options = "--seeds 2 --generations 1 --offshoot-gap 60 --spread 0 --speed 10 --start 0 --patch 150,100,500:0"
  areas = "--clear 270,180,40x40"
  with_tool(() => {
    expect printed("{options} {areas} --tips") == """
      needle,parent,start_x,start_y,start_time,end_x,end_y,end_time,cause,stopped_by
      0,,81.5092,163.4831,0.000000,300,163.4831,21.849078,frame,right
      0,,81.5092,163.4831,0.000000,0,163.4831,8.150922,frame,left
      1,,126.1346,90.5257,0.000000,300,90.5257,17.386542,frame,right
      1,,126.1346,90.5257,0.000000,0,90.5257,12.613458,frame,left
      2,1,147.5346,90.5257,2.140000,147.5346,0,11.192566,frame,top
      3,0,31.2892,163.4831,5.022000,31.2892,90.5257,12.317744,hit,1
      4,1,61.4746,90.5257,6.466000,61.4746,0,15.518566,frame,top
      5,0,159.7792,163.4831,7.827000,159.7792,200,11.478690,frame,bottom
      6,1,42.3446,90.5257,8.379000,42.3446,163.4831,15.674744,hit,0
      7,1,246.4846,90.5257,12.035000,246.4846,163.4831,19.330744,hit,0
      8,0,219.4692,163.4831,13.796000,219.4692,200,17.447690,frame,bottom
      9,0,235.4592,163.4831,15.395000,235.4592,200,19.046690,frame,bottom
      10,0,286.0092,163.4831,20.450000,286.0092,180,22.101690,clear,0

      """
  })
}

test "a plate in an empty frame is a hole in one cell, and breaks its level lines" with scenarios {
  with_tool(() => {
    svg = printed("--seeds 0 --clear 100,80,100x40")
    expect svg.count(" fill='") == 1 and svg.count("Z") == 2
    expect svg.cut_text(`<g id="hatching"`).1?.count("M300,") == 159
    for y in ["80", "81.25", "100", "120"] {
      expect svg.contains("M300,{y}L200,{y}M100,{y}L0,{y}M")
    }

    for y in ["78.75", "121.25"] { expect svg.contains("M300,{y}L0,{y}M") }
  })
}

test "a panel that's all clear is only a frame" with scenarios {
  with_tool(() => {
    svg = printed("--clear {each("0,0,300x200", "150,100,10000")}")
    expect not svg.contains("<path") and not svg.contains("<polygon")
    expect svg.contains(`<rect id="frame" width="300" height="200"`)
  })
}

test "areas that are outside the frame change nothing but an empty group" with scenarios {
  with_tool(() => {
    svg = printed("--clear -20,50,20x30 --clear -10000,-10000,10000 --clear 300,0:310,0:310,9")
    group = `<g id="clear" fill="none" stroke="#f4fbff" stroke-linecap="round">` + "\n</g>\n"
    expect svg.contains(group) and svg.replace(group, "") == printed("--seeds 70")
  })
}

test "a short needle has no rows, and the others keep their numbers" with scenarios {
  options = "--frame 40x30 --seeds 3 --offshoot-gap 12"
  with_tool(() => {
    expect printed("{options} --min-length 2 --tips") == """
      needle,parent,start_x,start_y,start_time,end_x,end_y,end_time,cause,stopped_by
      0,,10.8679,24.5225,8.976000,10.2951,14.2513,10.749397,hit,1
      0,,10.8679,24.5225,8.976000,11.1734,30,9.921740,frame,bottom
      1,,16.8179,13.5788,7.215000,40,11.189,8.863771,frame,right
      1,,16.8179,13.5788,7.215000,3.7763,14.9233,8.142555,hit,2
      2,,10.201,10.1994,7.083000,24.0723,0,8.265959,frame,top
      2,,10.201,10.1994,7.083000,0,17.7,7.952957,frame,left
      3,1,21.0782,13.1397,7.518000,20.03,2.9722,8.265637,hit,2
      4,3,20.6856,9.3318,7.798000,9.8635,10.4475,8.927479,hit,2
      6,1,32.9591,11.9148,8.363000,34.8234,30,10.502523,frame,bottom
      7,6,33.996,21.9738,9.553000,10.8588,24.3591,12.714040,hit,0

      """
  })
}

test "an offshoot is measured from its root" with scenarios {
  options = "--seeds 3 --generations 1 --offshoot-gap 90 --spread 0 --speed 10 --start 0"
    + " --patch 150,100,500:0"
  with_tool(() => {
    expect printed("{options} --min-length 40 --tips") == """
      needle,parent,start_x,start_y,start_time,end_x,end_y,end_time,cause,stopped_by
      0,,81.5092,163.4831,0.000000,300,163.4831,21.849078,frame,right
      0,,81.5092,163.4831,0.000000,0,163.4831,8.150922,frame,left
      1,,126.1346,90.5257,0.000000,300,90.5257,17.386542,frame,right
      1,,126.1346,90.5257,0.000000,0,90.5257,12.613458,frame,left
      2,,76.5077,67.9957,0.000000,158.2346,67.9957,8.172690,hit,3
      2,,76.5077,67.9957,0.000000,0,67.9957,7.650768,frame,left
      3,1,158.2346,90.5257,3.210000,158.2346,0,12.262566,frame,top
      4,1,186.9246,90.5257,6.079000,186.9246,0,15.131566,frame,top
      5,0,6.1792,163.4831,7.533000,6.1792,90.5257,14.828744,hit,1
      9,1,276.4546,90.5257,15.032000,276.4546,163.4831,22.327744,hit,0

      """
  })
}

test "a seed's halves are measured together, and one of exactly --min-length stays" with scenarios {
  options = "--seeds 3 --generations 0 --spread 0 --speed 10 --start 0"
    + " --patch 150,100,500:0 --clear 200,60,20x20"
  with_tool(() => {
    expect printed("{options} --min-length 300 --tips") == """
      needle,parent,start_x,start_y,start_time,end_x,end_y,end_time,cause,stopped_by
      0,,81.5092,163.4831,0.000000,300,163.4831,21.849078,frame,right
      0,,81.5092,163.4831,0.000000,0,163.4831,8.150922,frame,left
      1,,126.1346,90.5257,0.000000,300,90.5257,17.386542,frame,right
      1,,126.1346,90.5257,0.000000,0,90.5257,12.613458,frame,left

      """
  })
}

test "a seed that never grew is left out by a small --min-length" with scenarios {
  options = "--seeds 3 --generations 0 --spread 0 --speed 10 --start 2"
    + " --patch 150,100,500:0 --patch 126,90,5:90 --clear 130,92,10"
  with_tool(() => {
    expect printed("{options} --min-length 0.01 --tips") == """
      needle,parent,start_x,start_y,start_time,end_x,end_y,end_time,cause,stopped_by
      0,,81.5092,163.4831,2.000000,300,163.4831,23.849078,frame,right
      0,,81.5092,163.4831,2.000000,0,163.4831,10.150922,frame,left
      2,,76.5077,67.9957,2.000000,300,67.9957,24.349232,frame,right
      2,,76.5077,67.9957,2.000000,0,67.9957,9.650768,frame,left

      """
  })
}

test "a seed that never grew is listed with a --min-length of 0" with scenarios {
  options = "--seeds 3 --generations 0 --spread 0 --speed 10 --start 2"
    + " --patch 150,100,500:0 --patch 126,90,5:90 --clear 130,92,10"
  with_tool(() => {
    expect printed("{options} --min-length 0 --tips") == """
      needle,parent,start_x,start_y,start_time,end_x,end_y,end_time,cause,stopped_by
      0,,81.5092,163.4831,2.000000,300,163.4831,23.849078,frame,right
      0,,81.5092,163.4831,2.000000,0,163.4831,10.150922,frame,left
      1,,126.1346,90.5257,2.000000,126.1346,90.5257,2.000000,clear,0
      1,,126.1346,90.5257,2.000000,126.1346,90.5257,2.000000,clear,0
      2,,76.5077,67.9957,2.000000,300,67.9957,24.349232,frame,right
      2,,76.5077,67.9957,2.000000,0,67.9957,9.650768,frame,left

      """
  })
}

test "a panel whose needles are all left out is one cell, around its clear glass" with scenarios {
  options = "--hatch 50 --palette ink --clear 100,80,100x40"
  with_tool(() => {
    expect printed("{options} --min-length 400") == """
      <svg xmlns="http://www.w3.org/2000/svg" width="300mm" height="200mm" viewBox="0 0 300 200">
      <g id="cells">
      <path fill='#ffffff' fill-rule='evenodd' d='M300,0L300,200L0,200L0,0ZM100,120L200,120L200,80L100,80Z'/>
      </g>
      <g id="hatching" fill="none" stroke-width="0.1667">
      <path stroke='#000000' d='M300,150L0,150M300,100L200,100M100,100L0,100M300,50L0,50'/>
      </g>
      <g id="needles" fill="none" stroke="#000000">
      </g>
      <g id="clear" fill="none" stroke="#000000" stroke-linecap="round">
      <path stroke-width='0.5' d='M100,80L100,120'/>
      <path stroke-width='0.5' d='M100,120L200,120'/>
      <path stroke-width='0.5' d='M200,120L200,80'/>
      <path stroke-width='0.5' d='M200,80L100,80'/>
      </g>
      <rect id="frame" width="300" height="200" fill="none" stroke="#000000" stroke-width="1.5"/>
      </svg>

      """
  })
}

test "with every needle left out, the drawing is that of no seeds" with scenarios {
  areas = each("", " --clear 200,50,20 --clear 50,50,20 --clear 50,150,20 --clear 140,-5,9x300")
  with_tool(() => {
    expect printed("--min-length 10000{areas}") == printed("--seeds 0{areas}")
  })
}

test "--max-needles counts the needles that are left out" with scenarios {
  options = "--frame 40x30 --seeds 3 --offshoot-gap 12 --min-length 2"
  with_tool(() => {
    expect run_command("{options} --max-needles 7") == refusal(7)
    expect printed("{options} --max-needles 8") == printed(options)
  })
}

// Each needle's rows in `--tips`, by its number.
fn rows_by_needle(options: Str) -> Map<Text, List<Text>> {
  var rows = Map<Text, List<Text>>()
  for row in printed("{options} --tips").lines()[1..] {
    rows.get_or_insert(row.cut(',').0, []).push(row)
  }

  rows
}

test "needles under 2 mm are left out, and the rest keep their rows and strokes" with scenarios {
  (options, specks) =
    each(("--seeds 70", 9), ("--seeds 25 --offshoot-angle 60 --offshoot-gap 9 --generations 3", 67))
  with_tool(() => {
    (whole, tidy) = (rows_by_needle(options), rows_by_needle("{options} --min-length 2"))
    expect whole.size - tidy.size == specks
      and tidy.all((needle, rows) => whole.get(needle) == rows)

    svg = printed("{options} --min-length 2")
    for needle, rows in whole {
      (first, last) = (rows[0].split(',').list(), rows[rows.size - 1].split(',').list())
      from = if rows.size == 2 { first[5..7] } else { first[2..4] }
      expect svg.contains(" d='M{from.join(",")}L{last[5..7].join(",")}'/>") == tidy.has(needle)
    }
  })
}

test "a short needle stays if a long one stopped against it" with scenarios {
  options = "--frame 100x100 --seeds 3 --generations 0 --variation 76 --min-length 20 --tips"
  with_tool(() => {
    expect printed(options) == """
      needle,parent,start_x,start_y,start_time,end_x,end_y,end_time,cause,stopped_by
      0,,11.9781,88.1819,0.979000,99.4423,11.9707,12.671607,hit,1
      0,,11.9781,88.1819,0.979000,0,98.619,2.580292,frame,left
      1,,90.1031,1.8296,8.211000,88.4181,0,8.593188,frame,top
      1,,90.1031,1.8296,8.211000,100,12.5762,10.455916,frame,right
      2,,80.067,81.6066,9.616000,66.6274,40.5637,17.826886,hit,0
      2,,80.067,81.6066,9.616000,86.09,100,13.295707,frame,bottom

      """
  })
}

test "a short parent stays, and so does what it rests on in turn" with scenarios {
  options = "--frame 60x40 --seeds 2 --offshoot-gap 20 --variation 9 --min-length 40 --tips"
  with_tool(() => {
    expect printed(options) == """
      needle,parent,start_x,start_y,start_time,end_x,end_y,end_time,cause,stopped_by
      0,,8.5552,2.8054,3.548000,5.4423,0,3.954824,frame,top
      0,,8.5552,2.8054,3.548000,33.9199,25.665,6.862952,hit,4
      1,,34.0341,36.0334,2.204000,60,30.3903,4.111881,frame,right
      1,,34.0341,36.0334,2.204000,15.7825,40,3.545067,frame,bottom
      2,1,15.8378,39.988,3.541000,7.5625,1.9108,6.157611,hit,0
      4,2,13.6809,30.0634,4.223000,60,19.9971,7.531789,frame,right

      """
  })
}

test "short needles that only hold each other all go" with scenarios {
  options = "--frame 100x100 --seeds 5 --generations 0 --variation 251 --min-length 80 --tips"
  with_tool(() => {
    expect printed(options) == """
      needle,parent,start_x,start_y,start_time,end_x,end_y,end_time,cause,stopped_by
      1,,75.8114,84.4705,1.670000,0,82.0724,14.405213,frame,left
      1,,75.8114,84.4705,1.670000,100,85.2356,5.733323,frame,right

      """
  })
}

test "a hatch line breaks under the line that's drawn for a plate's edge" with scenarios {
  options = "--seeds 0 --clear 100,80.01,100x40 --hatch 40 --palette ink"
  with_tool(() => {
    expect printed(options) == """
      <svg xmlns="http://www.w3.org/2000/svg" width="300mm" height="200mm" viewBox="0 0 300 200">
      <g id="cells">
      <path fill='#ffffff' fill-rule='evenodd' d='M300,0L300,200L0,200L0,0ZM100,120.01L200,120.01L200,80.01L100,80.01Z'/>
      </g>
      <g id="hatching" fill="none" stroke-width="0.1667">
      <path stroke='#000000' d='M300,160L0,160M300,120L200,120M100,120L0,120M300,80L200,80M100,80L0,80M300,40L0,40'/>
      </g>
      <g id="needles" fill="none" stroke="#000000">
      </g>
      <g id="clear" fill="none" stroke="#000000" stroke-linecap="round">
      <path stroke-width='0.5' d='M100,80.01L100,120.01'/>
      <path stroke-width='0.5' d='M100,120.01L200,120.01'/>
      <path stroke-width='0.5' d='M200,120.01L200,80.01'/>
      <path stroke-width='0.5' d='M200,80.01L100,80.01'/>
      </g>
      <rect id="frame" width="300" height="200" fill="none" stroke="#000000" stroke-width="1.5"/>
      </svg>

      """
  })
}

test "a hatch line breaks within half of --line from a wall, and no further" with scenarios {
  options =
    "--seeds 0 --clear 30,80.9,60x20 --clear 150,81.1,60x20 --line 2 --hatch 40" + " --palette ink"
  with_tool(() => {
    expect printed(options) == """
      <svg xmlns="http://www.w3.org/2000/svg" width="300mm" height="200mm" viewBox="0 0 300 200">
      <g id="cells">
      <path fill='#ffffff' fill-rule='evenodd' d='M300,0L300,200L0,200L0,0ZM30,100.9L90,100.9L90,80.9L30,80.9ZM150,101.1L210,101.1L210,81.1L150,81.1Z'/>
      </g>
      <g id="hatching" fill="none" stroke-width="0.6667">
      <path stroke='#000000' d='M300,160L0,160M300,120L0,120M300,80L90,80M30,80L0,80M300,40L0,40'/>
      </g>
      <g id="needles" fill="none" stroke="#000000">
      </g>
      <g id="clear" fill="none" stroke="#000000" stroke-linecap="round">
      <path stroke-width='2' d='M30,80.9L30,100.9'/>
      <path stroke-width='2' d='M30,100.9L90,100.9'/>
      <path stroke-width='2' d='M90,100.9L90,80.9'/>
      <path stroke-width='2' d='M90,80.9L30,80.9'/>
      <path stroke-width='2' d='M150,81.1L150,101.1'/>
      <path stroke-width='2' d='M150,101.1L210,101.1'/>
      <path stroke-width='2' d='M210,101.1L210,81.1'/>
      <path stroke-width='2' d='M210,81.1L150,81.1'/>
      </g>
      <rect id="frame" width="300" height="200" fill="none" stroke="#000000" stroke-width="6"/>
      </svg>

      """
  })
}

test "a cell that would lose all its hatching keeps it" with scenarios {
  options = "--frame 100x0.4 --seeds 0 --clear 40,0,20x0.1 --palette ink"
  with_tool(() => {
    expect printed(options) == """
      <svg xmlns="http://www.w3.org/2000/svg" width="100mm" height="0.4mm" viewBox="0 0 100 0.4">
      <g id="cells">
      <polygon fill='#ffffff' points='40,0 40,0.1 60,0.1 60,0 100,0 100,0.4 0,0.4 0,0'/>
      </g>
      <g id="hatching" fill="none" stroke-width="0.1667">
      <path stroke='#000000' d='M100,0.2L0,0.2'/>
      </g>
      <g id="needles" fill="none" stroke="#000000">
      </g>
      <g id="clear" fill="none" stroke="#000000" stroke-linecap="round">
      <path stroke-width='0.5' d='M40,0L40,0.1'/>
      <path stroke-width='0.5' d='M40,0.1L60,0.1'/>
      <path stroke-width='0.5' d='M60,0.1L60,0'/>
      </g>
      <rect id="frame" width="100" height="0.4" fill="none" stroke="#000000" stroke-width="1.5"/>
      </svg>

      """
  })
}

test "README.md's nameplate has no hatch line under its top edge" with scenarios {
  with_tool(() => {
    svg = printed("--clear 100,80,100x40 --clear 265,100,14")

    // In this cell the edge runs from 100 to 130.2201, where a slanted needle ends on it.
    expect svg.contains("M130.2252,79.9906L130.2201,79.9906M100,79.9906L95.5119,79.9906M")
    expect svg.count(",79.9906") == 4
  })
}

test "a wall that's exactly half of --line away counts, however floats round it" with scenarios {
  hundredths = each(1..40)
  (line, top) = (F64(hundredths) / 50.0, F64(each(8000 + hundredths, 6000 - hundredths)) / 100.0)
  with_tool(() => {
    options = "--seeds 0 --hatch 40 --clear 100,{top},100x20"
    expect printed("{options} --line {line}").contains("M300,80L200,80M100,80L0,80")
    expect printed("{options} --line {line - 0.0001}").contains("M300,80L0,80")
  })
}

test "a seed's needle is one stroke, and offshoots run from their roots" with scenarios {
  options = "--frame 60x40 --seeds 2 --offshoot-gap 20 --variation 31 --hatch 500 --palette ink"
  with_tool(() => {
    expect printed(options) == """
      <svg xmlns="http://www.w3.org/2000/svg" width="60mm" height="40mm" viewBox="0 0 60 40">
      <g id="cells">
      <polygon fill='#ffffff' points='23.2114,0 60,0 60,8.6574'/>
      <polygon fill='#ffffff' points='60,8.6574 60,13.9997 54.1655,34.0967 0,18.3713 0,0 23.2114,0'/>
      <polygon fill='#ffffff' points='60,13.9997 60,40 52.4516,40'/>
      <polygon fill='#ffffff' points='52.4516,40 20.989,40 25.1486,25.6725 54.1655,34.0967'/>
      <polygon fill='#ffffff' points='25.1486,25.6725 20.989,40 0,40 0,18.3713'/>
      </g>
      <g id="hatching" fill="none" stroke-width="0.1667">
      <path stroke='#000000' d='M60,4.3287L41.6057,0'/>
      <path stroke='#000000' d='M57.7979,21.5847L0,4.8046'/>
      <path stroke='#000000' d='M56.2258,40L60,26.9999'/>
      <path stroke='#000000' d='M49.8238,32.8362L23.0688,32.8362'/>
      <path stroke='#000000' d='M0,29.1856L22.253,35.6462'/>
      </g>
      <g id="needles" fill="none" stroke="#000000">
      <path stroke-width='0.5' d='M23.2114,0L60,8.6574'/>
      <path stroke-width='0.5' d='M60,13.9997L52.4516,40'/>
      <path stroke-width='0.35' d='M54.1655,34.0967L0,18.3713'/>
      <path stroke-width='0.3' d='M25.1486,25.6725L20.989,40'/>
      </g>
      <rect id="frame" width="60" height="40" fill="none" stroke="#000000" stroke-width="1.5"/>
      </svg>

      """
  })
}

test "a short needle that stays is drawn, and is a wall" with scenarios {
  options = "--frame 100x100 --seeds 3 --generations 0 --variation 76 --hatch 500 --palette ink"
    + " --min-length 20"
  with_tool(() => {
    expect printed(options) == """
      <svg xmlns="http://www.w3.org/2000/svg" width="100mm" height="100mm" viewBox="0 0 100 100">
      <g id="cells">
      <polygon fill='#ffffff' points='66.6274,40.5637 86.09,100 0,100 0,98.619'/>
      <polygon fill='#ffffff' points='0,98.619 0,0 88.4181,0 99.4423,11.9707'/>
      <polygon fill='#ffffff' points='99.4423,11.9707 100,12.5762 100,100 86.09,100 66.6274,40.5637'/>
      <polygon fill='#ffffff' points='88.4181,0 100,0 100,12.5762'/>
      </g>
      <g id="hatching" fill="none" stroke-width="0.1667">
      <path stroke='#000000' d='M42.2525,100L76.3587,70.2818'/>
      <path stroke='#000000' d='M56.5903,0L0,49.3095'/>
      <path stroke='#000000' d='M83.3137,26.0242L83.3137,91.5217'/>
      <path stroke='#000000' d='M100,6.2881L94.2091,0'/>
      </g>
      <g id="needles" fill="none" stroke="#000000">
      <path stroke-width='0.5' d='M99.4423,11.9707L0,98.619'/>
      <path stroke-width='0.5' d='M88.4181,0L100,12.5762'/>
      <path stroke-width='0.5' d='M66.6274,40.5637L86.09,100'/>
      </g>
      <rect id="frame" width="100" height="100" fill="none" stroke="#000000" stroke-width="1.5"/>
      </svg>

      """
  })
}
