// Why a narrow span's floats are good enough for its rows and its walks.
part of narrow

spec fn least_of(ends: Ends) -> Int {
  claim result >= 1

  min(magnitude(ends.first_denominator), magnitude(ends.last_denominator))
}

spec fn most_of(ends: Ends) -> Int {
  max(magnitude(ends.first_denominator), magnitude(ends.last_denominator))
}

spec fn largest_of(ends: Ends) -> Int {
  magnitude(ends.first_numerator) + magnitude(ends.last_numerator) + least_of(ends)
}

spec fn task_of(ends: Ends) -> Task {
  Task {
    exact: ends.ratio().exact(),
    last: ends.steps,
    quotient: largest_of(ends) / least_of(ends),
    most: most_of(ends) * ends.steps,
  }
}

spec fn is_in_scale(ends: Ends) -> Bool {
  task_of(ends).quotient * most_of(ends) <= quotients.max_scale * least_of(ends)
}

proof fn tests_hold(ends: Ends, first: F64, last: F64, largest: F64) {
  require identical(first, F64(ends.first_denominator).abs())
  require identical(last, F64(ends.last_denominator).abs())

  spec least = first.min_ignoring_nan(last)
  spec most = first.max_ignoring_nan(last)

  require identical(
    largest,
    F64(ends.first_numerator).abs() + F64(ends.last_numerator).abs() + least,
  )
  require most * F64(ends.steps) <= max_denominator, largest * most <= max_scale * least * least

  claim is_in_scale(ends) and task_of(ends).most <= one_limb_limit

  (a, b) = (magnitude(ends.first_denominator), magnitude(ends.last_denominator))
  near.of_magnitude(ends.first_denominator, a)
  near.of_magnitude(ends.last_denominator, b)
  scales.about_both(first, a, last, b)
  scales.about_sum(ends.first_numerator, ends.last_numerator, least, least_of(ends))
  scales.is_in_scale_without_dividing(
    largest,
    largest_of(ends),
    least,
    least_of(ends),
    most,
    most_of(ends),
  )
  scales.is_small(most, most_of(ends), ends.steps)
}

proof fn is_estimated(ends: Ends, sign: Int, pixel: Int) {
  require sign == ends.first_denominator.sign(), 0 <= pixel <= ends.steps

  spec task = task_of(ends)

  require is_in_scale(ends), task.most <= one_limb_limit

  claim task.is_estimated(float_line(ends, sign), pixel)

  (ratio, steps, q) = (ends.ratio(), ends.steps, task.quotient)
  (least, most) = (least_of(ends), most_of(ends))
  steep = max(largest_of(ends) - least, 1)
  has_bounds(
    ratio.first_numerator, ratio.last_numerator, ratio.first_denominator, ratio.last_denominator,
    steps, pixel, q,
  )
  prove steep * steps <= q * task.most <= quotients.max_scale * (least * steps)
  tracks(ends.first_numerator, ends.last_numerator, sign, steps, pixel, steep, q * task.most)
  tracks(ends.first_denominator, ends.last_denominator, sign, steps, pixel, most, task.most)
  (exact, float, size) = (task.exact, float_line(ends, sign), q * task.most)
  (numerator, denominator) = (exact.numerator_at(pixel), exact.denominator_at(pixel))
  prove least * steps <= denominator <= task.most
  prove -q * denominator <= numerator <= q * denominator
  prove is_tracked(
    float.denominator, exact.denominator, float.denominator_slope, exact.denominator_slope, pixel,
    task.most,
  )
  unfold task.is_estimated(float, pixel)
}

proof fn has_bounds(n0: Int, n1: Int, d0: Int, d1: Int, steps: Int, pixel: Int, q: Int) {
  require 0 <= pixel <= steps, 1 <= d0, 1 <= d1, 1 <= q
  require magnitude(n0) <= q * min(d0, d1), magnitude(n1) <= q * min(d0, d1)

  spec numerator = n0 * steps + (n1 - n0) * pixel
  spec denominator = d0 * steps + (d1 - d0) * pixel
  claim min(d0, d1) * steps <= denominator <= max(d0, d1) * steps
  claim -q * denominator <= numerator <= q * denominator
}

proof fn tracks(first: Int, last: Int, sign: Int, steps: Size, pixel: Int, steep: Int, size: Int) {
  require is_int(first), is_int(last), sign == 1 or sign == -1, 0 <= pixel <= steps, 1 <= steps
  require magnitude(first) <= steep, magnitude(last) <= steep, magnitude(last - first) <= steep
  require 1 <= steep, steep * steps <= size < 1 << 122

  spec slope = (F64(last) - F64(first)) * F64(sign)
  claim is_tracked(
    F64(first) * F64(sign) * F64(steps),
    first * sign * steps,
    slope,
    last * sign - first * sign,
    pixel,
    size,
  )

  near.of_int(first, steep)
  near.times_sign(F64(first), first, steep, 4, sign)
  near.multiply(F64(first) * F64(sign), first * sign, steep, 5, steps, size)
  near.of_difference(last, first, steep)
  near.scaled_slope(slope, (last - first) * sign, steep, 21, pixel, size)
}

proof fn is_walkable(course: Course, task: Task, float: Line<F64>, pixel: Int) {
  require course.exact == task.exact, course.limbs == 1, task.most <= one_limb_limit
  require task.is_estimated(float, pixel)
  claim course.is_walkable_at(pixel)
}
