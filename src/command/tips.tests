// What --tips lists.
import server/scenarios
import ./tool { printed, with_tool }

test "--tips lists both tips of every seed" with scenarios {
  with_tool(() => {
    rows = printed("--tips --seeds 5 --patch 0,0,1000:90 --spread 0 --generations 0")
    expect rows.lines().size == 11
    expect rows.count(",frame,top\n") == 5 and rows.count(",frame,bottom\n") == 5
  })
}

test "an offshoot that ties with a tip at its root never grows, but has a row" with scenarios {
  options = "--frame 12x8 --seeds 1 --patch 0,0,100:0 --spread 0 --start 0 --speed 1000"
    + " --offshoot-gap 3 --variation 897 --tips"
  with_tool(() => {
    expect printed(options) == """
      needle,parent,start_x,start_y,start_time,end_x,end_y,end_time,cause,stopped_by
      0,,0.9555,1.0268,0.000000,12,1.0268,0.011044,frame,right
      0,,0.9555,1.0268,0.000000,0,1.0268,0.000956,frame,left
      1,0,3.9555,1.0268,0.003000,3.9555,8,0.009973,frame,bottom
      2,0,6.9555,1.0268,0.006000,6.9555,8,0.012973,frame,bottom
      3,1,3.9555,4.0268,0.006000,6.9555,4.0268,0.009000,tie,2
      4,2,6.9555,4.0268,0.009000,6.9555,4.0268,0.009000,head-on,3

      """
  })
}
