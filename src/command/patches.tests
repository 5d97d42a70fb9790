// Which patch a seed follows, where they overlap.
import vectors { vec2 }
import server/scenarios
import ./tool { printed, three_seeds, with_tool }

test "a patch in the middle of a wider one shows, whichever is given first" with scenarios {
  (ground, medallion) = ("--patch 150,100,500:0", "--patch 150,100,70:45")
  with_tool(() => {
    both = printed("--tips --generations 0 {ground} {medallion}")
    expect both != printed("--tips --generations 0 {ground}")
    expect both == printed("--tips --generations 0 {medallion} {ground}")
  })
}

test "a small patch that's off the center of a large one shows on all of its disc" with scenarios {
  patches = "--patch 150,100,500:0 --patch 151,100,70:45"
  with_tool(() => {
    rows = printed("{patches} --spread 0 --generations 0 --seeds 3000 --tips")
      .lines()[1..]
      .map(row => row.split(',').map(field => field.to_float()))
    var accented = 0
    for row in rows {
      [_, _, some(x), some(y), _, some(end_x), some(end_y), ..] = row else panic("a bad row")
      if (vec2(x, y) - vec2(151.0, 100.0)).length() <= 70.0 {
        // At 45 degrees, a tip goes as far up as it goes right.
        expect ((end_x - x) + (end_y - y)).abs() < 0.0003
        accented += 1
      } else {
        expect end_y == y
      }
    }

    expect accented > 2 * 700
  })
}

test "a small patch wins over a large one whose center is nearer" with scenarios {
  with_tool(() => {
    expect three_seeds("--patch 150,100,500:0 --patch 160,100,70:90") == """
      needle,parent,start_x,start_y,start_time,end_x,end_y,end_time,cause,stopped_by
      0,,81.5092,163.4831,8.976000,126.1346,163.4831,16.668967,hit,1
      0,,81.5092,163.4831,8.976000,0,163.4831,23.027376,frame,left
      1,,126.1346,90.5257,7.215000,126.1346,0,13.619498,frame,top
      1,,126.1346,90.5257,7.215000,126.1346,200,14.960077,frame,bottom
      2,,76.5077,67.9957,7.083000,126.1346,67.9957,10.492729,hit,1
      2,,76.5077,67.9957,7.083000,0,67.9957,12.339634,frame,left

      """
  })
}

test "the smallest of three patches wins" with scenarios {
  with_tool(() => {
    expect three_seeds("--patch 140,90,20:135 --patch 81,163,500:0 --patch 120,90,60:90") == """
      needle,parent,start_x,start_y,start_time,end_x,end_y,end_time,cause,stopped_by
      0,,81.5092,163.4831,8.976000,199.092,163.4831,29.246101,hit,1
      0,,81.5092,163.4831,8.976000,0,163.4831,23.027376,frame,left
      1,,126.1346,90.5257,7.215000,76.5077,40.8988,12.180322,hit,2
      1,,126.1346,90.5257,7.215000,235.6089,200,18.168239,frame,bottom
      2,,76.5077,67.9957,7.083000,76.5077,0,11.754799,frame,top
      2,,76.5077,67.9957,7.083000,76.5077,163.4831,13.643679,hit,0

      """
  })
}

test "a patch that's only a little smaller wins" with scenarios {
  with_tool(() => {
    expect three_seeds("--patch 80,120,70:0 --patch 190,90,69:90") == """
      needle,parent,start_x,start_y,start_time,end_x,end_y,end_time,cause,stopped_by
      0,,81.5092,163.4831,8.976000,126.1346,163.4831,16.668967,hit,1
      0,,81.5092,163.4831,8.976000,0,163.4831,23.027376,frame,left
      1,,126.1346,90.5257,7.215000,126.1346,0,13.619498,frame,top
      1,,126.1346,90.5257,7.215000,126.1346,200,14.960077,frame,bottom
      2,,76.5077,67.9957,7.083000,126.1346,67.9957,10.492729,hit,1
      2,,76.5077,67.9957,7.083000,0,67.9957,12.339634,frame,left

      """
  })
}

test "of two patches with one radius, the nearer center wins" with scenarios {
  with_tool(() => {
    expect three_seeds("--patch 80,120,70:0 --patch 190,90,70:90") == """
      needle,parent,start_x,start_y,start_time,end_x,end_y,end_time,cause,stopped_by
      0,,81.5092,163.4831,8.976000,300,163.4831,46.641628,frame,right
      0,,81.5092,163.4831,8.976000,0,163.4831,23.027376,frame,left
      1,,126.1346,90.5257,7.215000,300,90.5257,19.515609,frame,right
      1,,126.1346,90.5257,7.215000,0,90.5257,16.138754,frame,left
      2,,76.5077,67.9957,7.083000,300,67.9957,22.438548,frame,right
      2,,76.5077,67.9957,7.083000,0,67.9957,12.339634,frame,left

      """
  })
}

test "a disc that's given twice has the directions of both" with scenarios {
  with_tool(() => {
    expect printed("--tips --generations 0 --patch 80,60,50:30 --patch 80,60,50:120")
      == printed("--tips --generations 0 --patch 80,60,50:30,120")
  })
}
