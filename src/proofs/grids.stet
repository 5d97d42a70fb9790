// Why the squares around a stretch have every point on it.
part of grids

spec fn keeps_listings(before: [List<TipIndex>], after: [List<TipIndex>]) -> Bool {
  after.size == before.size and every at in 0..before.size {
    every tip in before[at] { after[at].has(tip) }
  }
}

// Whether a square now lists the tip, and those that it listed before are among the neighbors.
spec fn is_visited(
  before: [List<TipIndex>],
  after: [List<TipIndex>],
  at: Int,
  tip: TipIndex,
  neighbors: [TipIndex],
) -> Bool {
  0 <= at < before.size
    and at < after.size
    and after[at].has(tip)
    and every other in before[at] { neighbors.has(other) }
}

// A coordinate at a reach, as `enter` rounds it.
spec fn coordinate_at(origin: Int, rate: Int, pace: Int, reach: Int) -> Int {
  require pace >= 1

  origin + rate * reach / pace
}

proof fn Grid.spans_stretch(self, ray: Ray, from: Reach, to: Reach, time: Time) {
  require is_on_stretch(@frame, ray, from, to, time)

  spec point = rays.rounded_point(ray, time)
  spec pace = ray.velocity.pace()
  claim is_spanned(
    point.x,
    coordinate_at(ray.origin.x, ray.velocity.x, pace, from),
    coordinate_at(ray.origin.x, ray.velocity.x, pace, to),
    @side,
    @columns,
  )
  claim is_spanned(
    point.y,
    coordinate_at(ray.origin.y, ray.velocity.y, pace, from),
    coordinate_at(ray.origin.y, ray.velocity.y, pace, to),
    @side,
    @rows,
  )

  unfold @frame.holds(ray, time)
  rays.ranks_keep_order(ray.time_at(from), time)
  rays.ranks_keep_order(time, ray.time_at(to))
  (age, scale) = (rays.scaled_age(ray, time), time.denominator)
  lies_between(ray.origin.x, ray.velocity.x, pace, from, to, age, scale)
  lies_between(ray.origin.y, ray.velocity.y, pace, from, to, age, scale)
  between_is_spanned(
    point.x,
    coordinate_at(ray.origin.x, ray.velocity.x, pace, from),
    coordinate_at(ray.origin.x, ray.velocity.x, pace, to),
    @side,
    @frame.width,
  )
  between_is_spanned(
    point.y,
    coordinate_at(ray.origin.y, ray.velocity.y, pace, from),
    coordinate_at(ray.origin.y, ray.velocity.y, pace, to),
    @side,
    @frame.height,
  )
}

spec fn is_spanned(at: Int, a: Int, b: Int, side: Int, count: Int) -> Bool {
  require side >= 1

  max((min(a, b) - 1) / side, 0) <= at / side <= min((max(a, b) + 1) / side, count - 1)
}

proof fn between_is_spanned(at: Int, a: Int, b: Int, side: Int, extent: Int) {
  require side >= 1, 0 <= at <= extent, min(a, b) - 1 <= at <= max(a, b) + 1

  claim is_spanned(at, a, b, side, extent / side + 1)
}

// On one axis, a point of a stretch is within a unit of the span between its rounded ends.
proof fn lies_between(origin: Int, rate: Int, pace: Int, from: Int, to: Int, age: Int, scale: Int) {
  require pace >= 1,
    scale >= 1,
    from * scale <= age * pace <= to * scale,
    origin * scale + rate * age >= 0

  spec (a, b) = (coordinate_at(origin, rate, pace, from), coordinate_at(origin, rate, pace, to))
  claim min(a, b) - 1 <= (origin * scale + rate * age) / scale <= max(a, b) + 1

  (near, far) = if rate >= 0 { (from, to) } else { (to, from) }
  (low, high) = (rate * near / pace - 1, rate * far / pace + 1)
  prove rate * near * scale <= rate * age * pace <= rate * far * scale by {
    mul_monotonic(from * scale, age * pace, rate.abs())
  }

  mul_monotonic(low * pace, rate * near, scale)
  scaling_keeps_order(low * scale, rate * age, pace)
  scaling_keeps_order(rate * age, high * scale, pace)
}
