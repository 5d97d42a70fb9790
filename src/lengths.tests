import ./frames { Frame }
import ./growth { Bud }
import ./lattice { Scene }
import ./option_types { Span }
import ./rays { Velocity }
import ./recipes { Recipe }
import ./samples { frame_of, ray, recipe_for, seed }

fn shorter_than(tips: [Tip], min_length: MinLength) -> List<NeedleNumber> {
  short_needles(Needles(tips), cutoff(min_length)).keys()
}

const pane = frame_of(8, 6)

test cutoff {
  0.0      => 0
  1e-300   => 500
  0.0001   => 500
  0.000_11 => 1500
  2.0      => 19_999_500
  2.000_01 => 20_000_500
  1.999_91 => 19_999_500
  10_000.0 => 99_999_999_500
}

test "a number with four places is taken just as it's typed" {
  first = each(1, 1_230_000, 99_980_000)
  for steps in first..=first + 20_000 {
    typed = "{steps / 10_000}.{(steps % 10_000).zero_pad(4)}".to_float() else panic("not a number")
    expect cutoff(typed) == steps * 1000 - 500
  }
}

test "a seed is measured from end to end, and an offshoot from its root" {
  tips = growth.grow(pane, [seed(1, 4, 1, 0)], track => {
    if track.needle == 0 { Bud { delay: 5000, velocity: Velocity { x: 0, y: 7 } } } else { none }
  })

  expect shorter_than(tips, 2.0).is_empty()
  expect shorter_than(tips, 2.0001) == [1] and shorter_than(tips, 8.0) == [1]
  expect shorter_than(tips, 8.0001) == [0, 1]
}

test "a seed that never grew has no length" {
  tips = growth.grow(pane, [seed(1, 4, 1, 0), seed(2, 4, 0, 1, start: 5000)], _ => none)
  expect shorter_than(tips, 0.0).is_empty() and shorter_than(tips, 1e-9) == [1]
}

test "a length that's halfway between two steps rounds up, and one just under doesn't" {
  steps = each(1..200) * 499_979
  (extra, rounds_up) = each((499, false), (500, true))
  frame = Frame { width: steps * 1000 + extra, height: 100 }
  tips = growth.grow(frame, [ray(77, 50, 99_991, 0, start: 3)], _ => none)
  expect shorter_than(tips, F64(steps) / 10_000.0).is_empty()
  expect shorter_than(tips, F64(steps + 1) / 10_000.0).is_empty() == rounds_up
}

// Adds up each needle's halves, in floats.
fn measured(tips: [Tip]) -> Map<NeedleNumber, F64> {
  var lengths = Map<NeedleNumber, F64>()
  for tip in tips {
    lengths.get_or_insert(tip.track.needle, 0.0) += (tip.end() - tip.origin()).length()
  }

  lengths
}

test "at any angle and size, a needle is only short for more than its own rounded length" {
  side = each(0.5, 300.0, 7000.0)
  recipe = Recipe {
    ..recipe_for(side, side),
    starts: Span { low: each(0.0, 86_399.0), high: 86_400.0 },
    speeds: Span { low: 0.1, high: 1000.0 },
    offshoot_gap: side / 4.0,
  }

  tips = recipe.grow(each(0..3))
  steps = measured(tips).values().map(length => (length * 10_000.0).round())
  for least in steps.flat_map(count => [count, count + 1.0]) {
    expected = List.filled_by(steps.size, needle => needle).filter(needle => steps[needle] < least)
    expect shorter_than(tips, least / 10_000.0) == expected
  }
}

test "needles are measured whole, whatever the ties" {
  tips = Scene.with_areas(each(0..500)).grow()
  least = each(1, 2, 5)
  short = short_needles(Needles(tips), least)
  for needle, length in measured(tips) {
    expect short.has(needle) == (length * F64(units_per_mm) < F64(least) - 1e-9)
  }
}
