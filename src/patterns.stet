// The needles of a finished panel, and which of them are left out. The cells, the SVG and the CSV
// are all made from this, so none of them can have a needle that hangs.
import ./collisions { NeedleNumber }
import ./films { Tip }
import ./laws
import ./needles { Needles }

// `needles` has those that are left out too, so that every index and number still holds.
pub type Pattern { pub readonly needles: Needles, pub readonly left_out: Set<NeedleNumber> }
  claim laws.none_hangs(@needles.tips, @left_out)

pub fn Pattern.new(take needles: Needles, take left_out: Set<NeedleNumber>) -> Pattern {
  proved require laws.none_hangs(needles.tips, left_out)

  Pattern { needles, left_out }
}

pub fn Pattern.keeps(self, tip: Tip) -> Bool { not @left_out.has(tip.track.needle) }
