// What --tips lists.
import server/scenarios
import ./tool { printed, with_tool }

test "--tips lists both tips of every seed" with scenarios {
  with_tool(() => {
    rows = printed("--tips --seeds 5 --patch 0,0,1000:90 --spread 0 --generations 0")
    expect rows.lines().size == 11
    expect rows.count(",frame,top\n") == 5 and rows.count(",frame,bottom\n") == 5
  })
}
