import ./lattice { Scene }

test "each needle has just the tips with its number, in their order" {
  tips = Scene.with_areas(each(0..500)).grow()
  needles = Needles(tips)
  by_number = tips.group_by(tip => tip.track.needle)
  expect needles.count() == by_number.size
  for number, own in by_number {
    match needles.get(number) {
      :seed(first, second) => expect own == [first, second] and first.track.parent is none
      :offshoot(tip) => expect own == [tip] and tip.track.parent is not none
    }
  }
}
