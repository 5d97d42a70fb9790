// How clear areas stop tips, and what they leave of the panel.
import server/scenarios
import ./tool { printed, three_seeds, with_tool }

test "a tip stops at a rectangle" with scenarios {
  options = "--speed 10 --start 0 --patch 150,100,500:0"
  areas = "--clear 180,70,60x40"
  with_tool(() => {
    expect three_seeds("{options} {areas}") == """
      needle,parent,start_x,start_y,start_time,end_x,end_y,end_time,cause,stopped_by
      0,,81.5092,163.4831,0.000000,300,163.4831,21.849078,frame,right
      0,,81.5092,163.4831,0.000000,0,163.4831,8.150922,frame,left
      1,,126.1346,90.5257,0.000000,180,90.5257,5.386542,clear,0
      1,,126.1346,90.5257,0.000000,0,90.5257,12.613458,frame,left
      2,,76.5077,67.9957,0.000000,300,67.9957,22.349232,frame,right
      2,,76.5077,67.9957,0.000000,0,67.9957,7.650768,frame,left

      """
  })
}

test "tips stop at polygons that go either way round" with scenarios {
  options = "--speed 10 --start 0 --patch 150,100,500:30"
  areas = "--clear 200,20:160,60:200,100:240,60 --clear 20,70:60,110:10,110:20,70"
  with_tool(() => {
    expect three_seeds("{options} {areas}") == """
      needle,parent,start_x,start_y,start_time,end_x,end_y,end_time,cause,stopped_by
      0,,81.5092,163.4831,0.000000,196.8763,96.8763,13.321368,clear,0
      0,,81.5092,163.4831,0.000000,18.2598,200,7.303379,frame,bottom
      1,,126.1346,90.5257,0.000000,166.957,66.957,4.713738,clear,0
      1,,126.1346,90.5257,0.000000,0,163.3491,14.564690,frame,left
      2,,76.5077,67.9957,0.000000,194.2803,0,13.599140,frame,top
      2,,76.5077,67.9957,0.000000,39.4125,89.4125,4.283360,clear,1

      """
  })
}

test "a tip that an area has stopped blocks nothing beyond it" with scenarios {
  options = "--speed 10 --start 0 --patch 150,100,500:0 --patch 126,90,5:90"
  areas = "--clear 110,75,30x5"
  with_tool(() => {
    expect three_seeds("{options} {areas}") == """
      needle,parent,start_x,start_y,start_time,end_x,end_y,end_time,cause,stopped_by
      0,,81.5092,163.4831,0.000000,300,163.4831,21.849078,frame,right
      0,,81.5092,163.4831,0.000000,0,163.4831,8.150922,frame,left
      1,,126.1346,90.5257,0.000000,126.1346,80,1.052566,clear,0
      1,,126.1346,90.5257,0.000000,126.1346,163.4831,7.295744,hit,0
      2,,76.5077,67.9957,0.000000,300,67.9957,22.349232,frame,right
      2,,76.5077,67.9957,0.000000,0,67.9957,7.650768,frame,left

      """
  })
}

test "a seed in a disc never grows" with scenarios {
  options = "--speed 10 --start 2 --patch 150,100,500:0 --patch 126,90,5:90"
  areas = "--clear 130,92,10"
  with_tool(() => {
    expect three_seeds("{options} {areas}") == """
      needle,parent,start_x,start_y,start_time,end_x,end_y,end_time,cause,stopped_by
      0,,81.5092,163.4831,2.000000,300,163.4831,23.849078,frame,right
      0,,81.5092,163.4831,2.000000,0,163.4831,10.150922,frame,left
      1,,126.1346,90.5257,2.000000,126.1346,90.5257,2.000000,clear,0
      1,,126.1346,90.5257,2.000000,126.1346,90.5257,2.000000,clear,0
      2,,76.5077,67.9957,2.000000,300,67.9957,24.349232,frame,right
      2,,76.5077,67.9957,2.000000,0,67.9957,9.650768,frame,left

      """
  })
}

test "a tip records the frame, or else the lowest area" with scenarios {
  options = "--speed 10 --start 0 --patch 150,100,500:0"
  areas = "--clear 200,80,50x100 --clear 200,60,20x40 --clear -10,150,30x30 --clear -20,0,20x200"
  with_tool(() => {
    expect three_seeds("{options} {areas}") == """
      needle,parent,start_x,start_y,start_time,end_x,end_y,end_time,cause,stopped_by
      0,,81.5092,163.4831,0.000000,200,163.4831,11.849078,clear,0
      0,,81.5092,163.4831,0.000000,20,163.4831,6.150922,clear,2
      1,,126.1346,90.5257,0.000000,200,90.5257,7.386542,clear,0
      1,,126.1346,90.5257,0.000000,0,90.5257,12.613458,frame,left
      2,,76.5077,67.9957,0.000000,200,67.9957,12.349232,clear,1
      2,,76.5077,67.9957,0.000000,0,67.9957,7.650768,frame,left

      """
  })
}

test "an area changes no offshoot until it has stopped a tip" with scenarios {
  options = "--seeds 2 --generations 1 --offshoot-gap 60 --spread 0 --speed 10 --start 0 --patch 150,100,500:0"
  areas = "--clear 270,180,40x40"
  with_tool(() => {
    expect printed("{options} {areas} --tips") == """
      needle,parent,start_x,start_y,start_time,end_x,end_y,end_time,cause,stopped_by
      0,,81.5092,163.4831,0.000000,300,163.4831,21.849078,frame,right
      0,,81.5092,163.4831,0.000000,0,163.4831,8.150922,frame,left
      1,,126.1346,90.5257,0.000000,300,90.5257,17.386542,frame,right
      1,,126.1346,90.5257,0.000000,0,90.5257,12.613458,frame,left
      2,1,147.5346,90.5257,2.140000,147.5346,0,11.192566,frame,top
      3,0,31.2892,163.4831,5.022000,31.2892,90.5257,12.317744,hit,1
      4,1,61.4746,90.5257,6.466000,61.4746,0,15.518566,frame,top
      5,0,159.7792,163.4831,7.827000,159.7792,200,11.478690,frame,bottom
      6,1,42.3446,90.5257,8.379000,42.3446,163.4831,15.674744,hit,0
      7,1,246.4846,90.5257,12.035000,246.4846,163.4831,19.330744,hit,0
      8,0,219.4692,163.4831,13.796000,219.4692,200,17.447690,frame,bottom
      9,0,235.4592,163.4831,15.395000,235.4592,200,19.046690,frame,bottom
      10,0,286.0092,163.4831,20.450000,286.0092,180,22.101690,clear,0

      """
  })
}

test "a panel that's all clear is only a frame" with scenarios {
  with_tool(() => {
    svg = printed("--clear {each("0,0,300x200", "150,100,10000")}")
    expect not svg.contains("<path") and not svg.contains("<polygon")
    expect svg.contains(`<rect id="frame" width="300" height="200"`)
  })
}

test "areas that are outside the frame change nothing but an empty group" with scenarios {
  with_tool(() => {
    svg = printed("--clear -20,50,20x30 --clear -10000,-10000,10000 --clear 300,0:310,0:310,9")
    group = `<g id="clear" fill="none" stroke="#f4fbff" stroke-linecap="round">` + "\n</g>\n"
    expect svg.contains(group) and svg.replace(group, "") == printed("--seeds 70")
  })
}
