// Facts about rounding and reducing fractions, for the grid and for spots.
part of rays

pub proof fn same_place_rounds_alike(a: Ray, a_time: Time, b: Ray, b_time: Time) {
  require same_place(a, a_time, b, b_time)

  claim rounded_point(a, a_time) == rounded_point(b, b_time)

  rounds_alike(scaled_x(a, a_time), a_time.denominator, scaled_x(b, b_time), b_time.denominator)
  rounds_alike(scaled_y(a, a_time), a_time.denominator, scaled_y(b, b_time), b_time.denominator)
}

proof fn rounds_alike(a: Int, a_scale: Int, b: Int, b_scale: Int) {
  require a_scale >= 1, b_scale >= 1, a * b_scale == b * a_scale

  claim max(0, a / a_scale) == max(0, b / b_scale)

  if a >= 0 {
    whole = a / a_scale
    mul_monotonic(whole * a_scale, a, b_scale)
  }
}

// A tip starts at reach 0, and takes longer to reach further.
pub proof fn reaches_in_order(ray: Ray, near: Reach, far: Reach) {
  require near <= far

  claim ray.time_at(0).rank() == Time.at(ray.start).rank()
  claim ray.time_at(near).rank() <= ray.time_at(far).rank()

  ranks_keep_order(ray.time_at(0), Time.at(ray.start))
  ranks_keep_order(ray.time_at(near), ray.time_at(far))
}

proof fn is_multiple(n: Int, factor: Int, times: Int) {
  require factor >= 1, n == times * factor

  claim n % factor == 0 and n / factor == times
}

// Dividing both parts of a fraction by a common factor leaves its value alone.
proof fn cancels(top: Int, bottom: Int, common: Int) {
  require bottom >= 1, common >= 1, bottom % common == 0, top % bottom % common == 0

  claim top / common * bottom == top * (bottom / common)

  times = top / bottom * (bottom / common) + top % bottom / common
  is_multiple(top, common, times)
}
