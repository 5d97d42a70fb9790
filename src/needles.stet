// Growth deals in tips, of which a seed has two. This puts them together again as whole needles.
import ./collisions { NeedleNumber }
import ./films { Tip }
import ./rays { Spot }

pub type Needle = seed(first: Tip, second: Tip) | offshoot(tip: Tip)

// A seed's needle runs from its first tip's end to its second's, and an offshoot from its root.
pub fn Needle.ends(self) -> (Spot, Spot) {
  match self {
    :seed(first, second) => (end_of(first), end_of(second))
    :offshoot(tip) => (tip.track.ray.spot_at(tip.start()), end_of(tip))
  }
}

fn end_of(tip: Tip) -> Spot { tip.track.ray.spot_at(tip.stop.time) }

pub fn Needle.has_grown(self) -> Bool {
  match self {
    :seed(first, second) => first.has_grown() or second.has_grown()
    :offshoot(tip) => tip.has_grown()
  }
}

pub fn Needle.generation(self) -> Size {
  match self {
    :seed(tip, _) | :offshoot(tip) => tip.track.generation
  }
}

// All the needles that grew in a panel.
pub type Needles { pub readonly tips: List<Tip>, seed_count: Size }
  claim are_in_order(@tips, @seed_count)

// The seeds' tips come first, in pairs, and then the offshoots'. Needles are numbered in that
// order.
pub spec fn are_in_order(tips: [Tip], seed_count: Size) -> Bool {
  2 * seed_count <= tips.size and every i in 0..tips.size {
    if i < 2 * seed_count {
      tips[i].track.parent is none and tips[i].track.needle == i / 2
    } else {
      tips[i].track.parent is not none and tips[i].track.needle == i - seed_count
    }
  }
}

pub fn Needles.new(take tips: List<Tip>) -> Needles {
  proved require any seed_count: Size { are_in_order(tips, seed_count) }

  claim result.tips == tips

  seed_tips = tips.find_where(tip => tip.track.parent is not none) else tips.size
  Needles { tips, seed_count: seed_tips / 2 }
}

pub fn Needles.count(self) -> Size { @tips.size - @seed_count }

pub fn Needles.get(self, number: NeedleNumber) -> Needle {
  require number < @count()

  if number < @seed_count {
    :seed(@tips[2 * number], @tips[2 * number + 1])
  } else {
    :offshoot(@tips[@seed_count + number])
  }
}
