// Decides which short needles can go, and which have to stay because others rest on them.
import ./collisions { NeedleNumber, TipIndex }
import ./films { Tip }
import ./lengths { are_paired }

// Whether a tip's row in the CSV names a needle, as its parent or as what stopped it.
spec fn rests_on(tips: [Tip], tip: Tip, needle: NeedleNumber) -> Bool {
  (tip.track.parent is some(parent) and is_part_of(tips, parent, needle))
    or (tip.stop.cause is :needle(blocker, _) and is_part_of(tips, blocker, needle))
}

spec fn is_part_of(tips: [Tip], index: TipIndex, needle: NeedleNumber) -> Bool {
  index < tips.size and tips[index].track.needle == needle
}

// Whether a needle that stays rests on this one.
spec fn is_needed(tips: [Tip], left_out: Set<NeedleNumber>, needle: NeedleNumber) -> Bool {
  any tip in tips {
    not left_out.has(tip.track.needle) and rests_on(tips, tip, needle)
  }
}

// Whether these needles are all short, and could go together without any other missing them.
spec fn can_go(tips: [Tip], short: Set<NeedleNumber>, needles: Set<NeedleNumber>) -> Bool {
  every needle: NeedleNumber {
    if needles.has(needle) { short.has(needle) and not is_needed(tips, needles, needle) }
  }
}

spec fn has_all_that_can_go(
  tips: [Tip],
  short: Set<NeedleNumber>,
  left_out: Set<NeedleNumber>,
) -> Bool {
  every needles: Set<NeedleNumber> {
    if can_go(tips, short, needles) {
      every needle: NeedleNumber {
        if needles.has(needle) { left_out.has(needle) }
      }
    }
  }
}

// Takes the needle of one tip out of `spare`, and if it was there, puts all its tips in `waiting`.
fn keep(tips: [Tip], index: TipIndex, edit spare: Set<NeedleNumber>, edit waiting: List<TipIndex>) {
  proved require are_paired(tips)

  claim index < tips.size
  claim every needle: NeedleNumber {
    spare.has(needle) == ((old spare).has(needle) and not is_part_of(tips, index, needle))
  }

  claim every i: TipIndex {
    waiting.has(i)
      == ((old waiting).has(i)
        or (is_part_of(tips, i, tips[index].track.needle)
          and (old spare).has(tips[index].track.needle)))
  }

  track = tips[index].track
  if not spare.swap_remove(track.needle) { return }
  waiting.push(index)
  if track.parent is none {
    waiting.push(if index % 2 == 0 { index + 1 } else { index - 1 })
  }
}

// Returns the numbers of the needles to leave out, given those that are too short.
pub fn spare_needles(tips: [Tip], short: Set<NeedleNumber>) -> Set<NeedleNumber> {
  proved require are_paired(tips)

  // A needle is left out just when it's too short and no needle that stays rests on it.
  claim every needle: NeedleNumber {
    result.has(needle) == (short.has(needle) and not is_needed(tips, result, needle))
  }

  // That would let short needles stay by holding each other, so also, all that can go do.
  claim has_all_that_can_go(tips, short, result)

  var spare = short
  if spare.is_empty() { return spare }

  // The tips that stay, and may still rest on a needle in `spare`.
  var waiting = List<TipIndex>()
  for index, tip in tips {
    invariant every i: TipIndex {
      waiting.has(i) == (i < index and not short.has(tips[i].track.needle))
    }

    if not short.has(tip.track.needle) { waiting.push(index) }
  }

  loop {
    invariant every i in waiting { i < tips.size and not spare.has(tips[i].track.needle) }
    invariant every needle: NeedleNumber {
      if spare.has(needle) {
        short.has(needle)
      } else {
        not short.has(needle) or is_needed(tips, spare, needle)
      }
    }

    invariant every i in 0..tips.size {
      spare.has(tips[i].track.needle) or waiting.has(i) or every needle: NeedleNumber {
        not (spare.has(needle) and rests_on(tips, tips[i], needle))
      }
    }

    invariant has_all_that_can_go(tips, short, spare)

    index = waiting.pop() else return spare
    tip = tips[index]
    if tip.track.parent is some(parent) { keep(tips, parent, edit spare, edit waiting) }
    if tip.stop.cause is :needle(blocker, _) { keep(tips, blocker, edit spare, edit waiting) }
  }
}
