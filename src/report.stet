// Lists tips as CSV, with where, when and why each one stopped.
import ./films { Tip }
import ./measures { millimeters }
import ./patterns { Pattern }

fn row(tip: Tip, tips: [Tip]) -> Text {
  parent = tip.track.parent.map(index => "{tips[index].track.needle}") else ""
  (cause, obstacle) = match tip.stop.cause {
    :frame(side) => ("frame", "{side.name}")
    :clear(area) => ("clear", "{area}")
    :needle(blocker, contact) => (contact.label, "{tips[blocker].track.needle}")
  }

  (from, to) = (tip.origin(), tip.end())
  start = "{millimeters(from.x)},{millimeters(from.y)},{tip.start().seconds().to_fixed(6)}"
  end = "{millimeters(to.x)},{millimeters(to.y)},{tip.stop.time.seconds().to_fixed(6)}"
  "{tip.track.needle},{parent},{start},{end},{cause},{obstacle}\n"
}

// A needle that's left out has no rows.
pub fn csv(pattern: Pattern) -> Text {
  tips = pattern.needles.tips
  var text = "needle,parent,start_x,start_y,start_time,end_x,end_y,end_time,cause,stopped_by\n"
  for tip in tips {
    if pattern.keeps(tip) { text.add(row(tip, tips)) }
  }

  text
}
