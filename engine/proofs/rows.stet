// Why each lane of a row gets its exact quotient.
part of rows

proof fn lane_is_divisible(row: Row, task: Task, k: Int) {
  require 0 <= k < width, row.has_lane(k), 0 <= row.place.rows < rows_per_block

  spec pixel = row.pixel() + k

  require is_low(row.place.low, task.exact), task.is_estimated(row.place.float, pixel)

  spec numerator = task.exact.numerator_at(pixel)
  spec denominator = task.exact.denominator_at(pixel)
  claim wraps_to(numerator, row.numerators[k]) and wraps_to(denominator, row.denominators[k])
  claim is_divisible(
    row.float_numerators[k],
    numerator,
    row.float_denominators[k],
    denominator,
    task.quotient,
    task.most,
  )

  (exact, place, size) = (task.exact, row.place, task.quotient * task.most)
  (low, float) = (place.low, place.float)
  float_is_near(
    float.numerator, exact.numerator, float.numerator_slope, exact.numerator_slope, place.from, k,
    place.rows, size,
  )
  float_is_near(
    float.denominator, exact.denominator, float.denominator_slope, exact.denominator_slope,
    place.from, k, place.rows, task.most,
  )
}

proof fn float_is_near(
  start: F64,
  a: Int,
  slope: F64,
  b: Int,
  from: Size,
  k: Int,
  rows: Int,
  size: Int,
) {
  require 0 <= k < width, 0 <= rows < rows_per_block

  spec pixel = from + k + width * rows

  require is_tracked(start, a, slope, b, pixel, size), -size <= a + b * pixel <= size

  claim is_near(float_at(start, slope, from, k, rows), a + b * pixel, size, max_parts)

  drift.stays_near(start, a, slope, b, from, k, rows, size)
  near.loosen(float_at(start, slope, from, k, rows), a + b * pixel, size, 84, size, max_parts)
}

proof fn lane_is_exact(numerator: Int, denominator: Int, x: F64, y: F64, task: Task, pixel: Int) {
  spec n = task.exact.numerator_at(pixel)
  spec d = task.exact.denominator_at(pixel)

  require is_int(numerator), is_int(denominator), wraps_to(n, numerator), wraps_to(d, denominator)
  require is_divisible(x, n, y, d, task.quotient, task.most), task.most < 1 << 63

  claim task.exact.has_quotient(pixel, divide_lane(numerator, denominator, x, y))

  guess = reciprocal.nearest(x * (1.0 / y))
  quotients.is_roundable(x, n, y, d, task.quotient, task.most)
  quotients.is_one_off(x, n, y, d, task.quotient, task.most, guess)
  prove numerator -% guess *% denominator == n - guess * d
}

proof fn wide_lane_is_exact(
  numerator: Int,
  denominator: Int,
  x: F64,
  y: F64,
  margin: F64,
  task: Task,
  pixel: Int,
) {
  spec n = task.exact.numerator_at(pixel)
  spec d = task.exact.denominator_at(pixel)

  require is_int(numerator), is_int(denominator), wraps_to(n, numerator), wraps_to(d, denominator)
  require is_divisible(x, n, y, d, task.quotient, task.most)
  require is_margin(margin, task.quotient * task.most, d)

  claim task.exact.has_quotient(pixel, divide_wide_lane(numerator, denominator, x, y, margin))

  estimate = x * (1.0 / y)
  guess = reciprocal.nearest(estimate)
  quotients.is_roundable(x, n, y, d, task.quotient, task.most)
  quotients.is_one_off(x, n, y, d, task.quotient, task.most, guess)
  scales.tells_sign(x, n, y, d, task.quotient, task.most, guess, margin)
  wrapping.remainder(n, numerator, guess, guess, d, denominator)
  prove estimate - reciprocal.nearest_float(estimate) == estimate - F64(guess)
}
