// Which needles --min-length leaves out, and what's listed and drawn without them.
import server/scenarios
import ./tool { expected, printed, with_tool }

test "an offshoot is measured from its root" with scenarios {
  options = "--seeds 3 --generations 1 --offshoot-gap 90 --spread 0 --speed 10 --start 0"
    + " --patch 150,100,500:0"
  with_tool(() => {
    expect printed("{options} --min-length 40 --tips") == """
      needle,parent,start_x,start_y,start_time,end_x,end_y,end_time,cause,stopped_by
      0,,81.5092,163.4831,0.000000,300,163.4831,21.849078,frame,right
      0,,81.5092,163.4831,0.000000,0,163.4831,8.150922,frame,left
      1,,126.1346,90.5257,0.000000,300,90.5257,17.386542,frame,right
      1,,126.1346,90.5257,0.000000,0,90.5257,12.613458,frame,left
      2,,76.5077,67.9957,0.000000,158.2346,67.9957,8.172690,hit,3
      2,,76.5077,67.9957,0.000000,0,67.9957,7.650768,frame,left
      3,1,158.2346,90.5257,3.210000,158.2346,0,12.262566,frame,top
      4,1,186.9246,90.5257,6.079000,186.9246,0,15.131566,frame,top
      5,0,6.1792,163.4831,7.533000,6.1792,90.5257,14.828744,hit,1
      9,1,276.4546,90.5257,15.032000,276.4546,163.4831,22.327744,hit,0

      """
  })
}

test "a seed's halves are measured together, and one of exactly --min-length stays" with scenarios {
  options = "--seeds 3 --generations 0 --spread 0 --speed 10 --start 0"
    + " --patch 150,100,500:0 --clear 200,60,20x20"
  with_tool(() => {
    expect printed("{options} --min-length 300 --tips") == """
      needle,parent,start_x,start_y,start_time,end_x,end_y,end_time,cause,stopped_by
      0,,81.5092,163.4831,0.000000,300,163.4831,21.849078,frame,right
      0,,81.5092,163.4831,0.000000,0,163.4831,8.150922,frame,left
      1,,126.1346,90.5257,0.000000,300,90.5257,17.386542,frame,right
      1,,126.1346,90.5257,0.000000,0,90.5257,12.613458,frame,left

      """
  })
}

test "a seed that never grew is left out by a small --min-length" with scenarios {
  options = "--seeds 3 --generations 0 --spread 0 --speed 10 --start 2"
    + " --patch 150,100,500:0 --patch 126,90,5:90 --clear 130,92,10"
  with_tool(() => {
    expect printed("{options} --min-length 0.01 --tips") == """
      needle,parent,start_x,start_y,start_time,end_x,end_y,end_time,cause,stopped_by
      0,,81.5092,163.4831,2.000000,300,163.4831,23.849078,frame,right
      0,,81.5092,163.4831,2.000000,0,163.4831,10.150922,frame,left
      2,,76.5077,67.9957,2.000000,300,67.9957,24.349232,frame,right
      2,,76.5077,67.9957,2.000000,0,67.9957,9.650768,frame,left

      """
  })
}

test "a seed that never grew is listed with a --min-length of 0" with scenarios {
  options = "--seeds 3 --generations 0 --spread 0 --speed 10 --start 2"
    + " --patch 150,100,500:0 --patch 126,90,5:90 --clear 130,92,10"
  with_tool(() => {
    expect printed("{options} --min-length 0 --tips") == """
      needle,parent,start_x,start_y,start_time,end_x,end_y,end_time,cause,stopped_by
      0,,81.5092,163.4831,2.000000,300,163.4831,23.849078,frame,right
      0,,81.5092,163.4831,2.000000,0,163.4831,10.150922,frame,left
      1,,126.1346,90.5257,2.000000,126.1346,90.5257,2.000000,clear,0
      1,,126.1346,90.5257,2.000000,126.1346,90.5257,2.000000,clear,0
      2,,76.5077,67.9957,2.000000,300,67.9957,24.349232,frame,right
      2,,76.5077,67.9957,2.000000,0,67.9957,9.650768,frame,left

      """
  })
}

test "a short needle stays if a long one stopped against it" with scenarios {
  options = "--frame 100x100 --seeds 3 --generations 0 --variation 76 --min-length 20 --tips"
  with_tool(() => {
    expect printed(options) == """
      needle,parent,start_x,start_y,start_time,end_x,end_y,end_time,cause,stopped_by
      0,,11.9781,88.1819,0.979000,99.4423,11.9707,12.671607,hit,1
      0,,11.9781,88.1819,0.979000,0,98.619,2.580292,frame,left
      1,,90.1031,1.8296,8.211000,88.4181,0,8.593188,frame,top
      1,,90.1031,1.8296,8.211000,100,12.5762,10.455916,frame,right
      2,,80.067,81.6066,9.616000,66.6274,40.5637,17.826886,hit,0
      2,,80.067,81.6066,9.616000,86.09,100,13.295707,frame,bottom

      """
  })
}

test "a short parent stays, and so does what it rests on in turn" with scenarios {
  options = "--frame 60x40 --seeds 2 --offshoot-gap 20 --variation 9 --min-length 40 --tips"
  with_tool(() => {
    expect printed(options) == """
      needle,parent,start_x,start_y,start_time,end_x,end_y,end_time,cause,stopped_by
      0,,8.5552,2.8054,3.548000,5.4423,0,3.954824,frame,top
      0,,8.5552,2.8054,3.548000,33.9199,25.665,6.862952,hit,4
      1,,34.0341,36.0334,2.204000,60,30.3903,4.111881,frame,right
      1,,34.0341,36.0334,2.204000,15.7825,40,3.545067,frame,bottom
      2,1,15.8378,39.988,3.541000,7.5625,1.9108,6.157611,hit,0
      4,2,13.6809,30.0634,4.223000,60,19.9971,7.531789,frame,right

      """
  })
}

test "short needles that only hold each other all go" with scenarios {
  options = "--frame 100x100 --seeds 5 --generations 0 --variation 251 --min-length 80 --tips"
  with_tool(() => {
    expect printed(options) == """
      needle,parent,start_x,start_y,start_time,end_x,end_y,end_time,cause,stopped_by
      1,,75.8114,84.4705,1.670000,0,82.0724,14.405213,frame,left
      1,,75.8114,84.4705,1.670000,100,85.2356,5.733323,frame,right

      """
  })
}

test "a short needle has no rows, and the others keep their numbers" with scenarios {
  options = "--frame 40x30 --seeds 3 --offshoot-gap 12"
  with_tool(() => {
    expect printed("{options} --min-length 2 --tips") == """
      needle,parent,start_x,start_y,start_time,end_x,end_y,end_time,cause,stopped_by
      0,,10.8679,24.5225,8.976000,10.2951,14.2513,10.749397,hit,1
      0,,10.8679,24.5225,8.976000,11.1734,30,9.921740,frame,bottom
      1,,16.8179,13.5788,7.215000,40,11.189,8.863771,frame,right
      1,,16.8179,13.5788,7.215000,3.7763,14.9233,8.142555,hit,2
      2,,10.201,10.1994,7.083000,24.0723,0,8.265959,frame,top
      2,,10.201,10.1994,7.083000,0,17.7,7.952957,frame,left
      3,1,21.0782,13.1397,7.518000,20.03,2.9722,8.265637,hit,2
      4,3,20.6856,9.3318,7.798000,9.8635,10.4475,8.927479,hit,2
      6,1,32.9591,11.9148,8.363000,34.8234,30,10.502523,frame,bottom
      7,6,33.996,21.9738,9.553000,10.8588,24.3591,12.714040,hit,0

      """
  })
}

// Each needle's rows in `--tips`, by its number.
fn rows_by_needle(options: Str) -> Map<Text, List<Text>> {
  var rows = Map<Text, List<Text>>()
  for row in printed("{options} --tips").lines()[1..] {
    rows.get_or_insert(row.cut(',').0, []).push(row)
  }

  rows
}

test "needles under 2 mm are left out, and the rest keep their rows and strokes" with scenarios {
  (options, specks) =
    each(("--seeds 70", 9), ("--seeds 25 --offshoot-angle 60 --offshoot-gap 9 --generations 3", 67))
  with_tool(() => {
    (whole, tidy) = (rows_by_needle(options), rows_by_needle("{options} --min-length 2"))
    expect whole.size - tidy.size == specks
      and tidy.all((needle, rows) => whole.get(needle) == rows)

    svg = printed("{options} --min-length 2")
    for needle, rows in whole {
      (first, last) = (rows[0].split(',').list(), rows[rows.size - 1].split(',').list())
      from = if rows.size == 2 { first[5..7] } else { first[2..4] }
      expect svg.contains(" d='M{from.join(",")}L{last[5..7].join(",")}'/>") == tidy.has(needle)
    }
  })
}

test "a short needle that stays is drawn, and is a wall" with scenarios {
  options = "--frame 100x100 --seeds 3 --generations 0 --variation 76 --hatch 500 --palette ink"
    + " --min-length 20"
  with_tool(() => {
    expect printed(options) == expected("short_needle_stays.svg")
  })
}

test "a panel whose needles are all left out is one cell, around its clear glass" with scenarios {
  options = "--hatch 50 --palette ink --clear 100,80,100x40"
  with_tool(() => {
    expect printed("{options} --min-length 400") == expected("all_left_out.svg")
  })
}

test "with every needle left out, the drawing is that of no seeds" with scenarios {
  areas = each("", " --clear 200,50,20 --clear 50,50,20 --clear 50,150,20 --clear 140,-5,9x300")
  with_tool(() => {
    expect printed("--min-length 10000{areas}") == printed("--seeds 0{areas}")
  })
}
