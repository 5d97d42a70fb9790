// Decides which short needles can go, and which have to stay because others rest on them.
import ./collisions { NeedleNumber, TipIndex }
import ./films { Tip }
import ./needles { Needles }

// Whether a tip's row in the CSV names a needle, as its parent or as what stopped it.
spec fn rests_on(tips: [Tip], tip: Tip, needle: NeedleNumber) -> Bool {
  (tip.track.parent is some(parent) and is_part_of(tips, parent, needle))
    or (tip.stop.cause is :needle(blocker, _) and is_part_of(tips, blocker, needle))
}

spec fn is_part_of(tips: [Tip], index: TipIndex, needle: NeedleNumber) -> Bool {
  index < tips.size and tips[index].track.needle == needle
}

// Whether a needle that stays rests on this one.
spec fn is_needed(tips: [Tip], left_out: Set<NeedleNumber>, needle: NeedleNumber) -> Bool {
  any tip in tips {
    not left_out.has(tip.track.needle) and rests_on(tips, tip, needle)
  }
}

// Whether these needles are all short, and could go together without any other missing them.
spec fn can_go(tips: [Tip], short: Set<NeedleNumber>, needles: Set<NeedleNumber>) -> Bool {
  every needle: NeedleNumber {
    if needles.has(needle) { short.has(needle) and not is_needed(tips, needles, needle) }
  }
}

spec fn has_all_that_can_go(
  tips: [Tip],
  short: Set<NeedleNumber>,
  left_out: Set<NeedleNumber>,
) -> Bool {
  every needles: Set<NeedleNumber> {
    if can_go(tips, short, needles) {
      every needle: NeedleNumber {
        if needles.has(needle) { left_out.has(needle) }
      }
    }
  }
}

// Moves the needle of one tip from `spare` to `waiting`, unless it's known to stay already.
fn keep(
  tips: [Tip],
  index: TipIndex,
  edit spare: Set<NeedleNumber>,
  edit waiting: List<NeedleNumber>,
) {
  needle = tips[index].track.needle
  if spare.swap_remove(needle) { waiting.push(needle) }
}

// Keeps the needles that a tip rests on.
fn keep_supports(
  tips: [Tip],
  tip: Tip,
  edit spare: Set<NeedleNumber>,
  edit waiting: List<NeedleNumber>,
) {
  claim every needle: NeedleNumber {
    spare.has(needle) == ((old spare).has(needle) and not rests_on(tips, tip, needle))
  }

  claim every needle: NeedleNumber {
    waiting.has(needle)
      == ((old waiting).has(needle) or ((old spare).has(needle) and rests_on(tips, tip, needle)))
  }

  if tip.track.parent is some(parent) { keep(tips, parent, edit spare, edit waiting) }
  if tip.stop.cause is :needle(blocker, _) { keep(tips, blocker, edit spare, edit waiting) }
}

// Returns the numbers of the needles to leave out, given those that are too short.
pub fn spare_needles(needles: Needles, short: Set<NeedleNumber>) -> Set<NeedleNumber> {
  spec tips = needles.tips

  // A needle is left out just when it's too short and no needle that stays rests on it.
  claim every needle: NeedleNumber {
    result.has(needle) == (short.has(needle) and not is_needed(tips, result, needle))
  }

  // That would let short needles stay by holding each other, so also, all that can go do.
  claim has_all_that_can_go(tips, short, result)

  var spare = short
  if spare.is_empty() { return spare }

  // The needles that stay, and may still rest on one in `spare`.
  var waiting = List<NeedleNumber>()
  for number in 0..needles.count() {
    invariant every needle: NeedleNumber {
      waiting.has(needle) == (needle < number and not short.has(needle))
    }

    if not short.has(number) { waiting.push(number) }
  }

  loop {
    invariant every needle in waiting { needle < needles.count() and not spare.has(needle) }
    invariant every needle: NeedleNumber {
      if spare.has(needle) {
        short.has(needle)
      } else {
        not short.has(needle) or is_needed(tips, spare, needle)
      }
    }

    invariant every i in 0..tips.size {
      spare.has(tips[i].track.needle)
        or waiting.has(tips[i].track.needle)
        or every needle: NeedleNumber {
          not (spare.has(needle) and rests_on(tips, tips[i], needle))
        }
    }

    invariant has_all_that_can_go(tips, short, spare)

    number = waiting.pop() else return spare
    match needles.get(number) {
      :seed(first, second) => {
        keep_supports(needles.tips, first, edit spare, edit waiting)
        keep_supports(needles.tips, second, edit spare, edit waiting)
      }
      :offshoot(tip) => keep_supports(needles.tips, tip, edit spare, edit waiting)
    }
  }
}
