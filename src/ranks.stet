// Gives each time a whole number, so that proofs can put times in order without multiplying.
part of rays

// Two times that differ are at least 1 / (2e14)² apart, so at this scale they round differently.
spec fn rank_scale() -> Int { 200_000_000_000_000 * 200_000_000_000_000 }

pub spec fn Time.rank(self) -> Int {
  opaque

  claim result >= 0

  @numerator * rank_scale() / @denominator
}

// How much later `b` is than `a`, multiplied by both denominators.
pub spec fn lead(a: Time, b: Time) -> Int {
  b.numerator * a.denominator - a.numerator * b.denominator
}

pub proof fn ranks_keep_order(a: Time, b: Time) {
  claim (a.rank() < b.rank()) == (lead(a, b) > 0)
  claim (a.rank() == b.rank()) == (lead(a, b) == 0)

  rank_grows(a, b)
  rank_grows(b, a)
}

proof fn rank_grows(a: Time, b: Time) {
  claim if lead(a, b) >= 0 { a.rank() <= b.rank() }
  claim if lead(a, b) > 0 { a.rank() < b.rank() }

  (low, high) = (a.rank(), b.rank() + 1)
  mul_monotonic(low * a.denominator, a.numerator * rank_scale(), b.denominator)
  scaling_keeps_order(b.numerator * rank_scale(), high * b.denominator, a.denominator)
}
