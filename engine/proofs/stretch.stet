// Why a stretch that passes its tests can be divided or walked.
part of stretch

// The coordinates that a stretch finds are its span's, and none of them has wrapped.
pub proof fn finds_coordinates(
  stretch: Stretch,
  ratio: Ratio,
  pixel: Int,
  count: Int,
  block: [Int],
) {
  require stretch.is_of(ratio, pixel), 0 <= count <= block.size, pixel + count - 1 <= ratio.steps
  require stretch.has_pixels(count, block)
  claim every k in 0..count { ratio.has_coordinate(pixel + k, block[k]) } by {
    quotient = block[k] -% stretch.base
    fits_in_an_int(ratio, pixel + k, stretch.base + quotient)
  }
}

spec fn Stretch.least(self, count: Int) -> Int {
  max(min(@line.denominator, @exact().denominator_at(count - 1)), 1)
}

spec fn Stretch.largest(self, count: Int) -> Int {
  @line.numerator + magnitude(@line.numerator_slope) * (count - 1) + @least(count)
}

spec fn Stretch.task(self, count: Int) -> Task {
  Task {
    exact: @exact(),
    last: count - 1,
    quotient: @largest(count) / @least(count),
    most: max(@line.denominator, @exact().denominator_at(count - 1)),
  }
}

proof fn is_estimated(stretch: Stretch, count: Int, pixel: Int, reach: F64, low: F64, high: F64) {
  require stretch.reaches(count), 0 <= pixel < count
  require stretch.line.denominator <= max_divided,
    is_at_most(stretch.line.numerator_slope, max_divided)

  spec task = stretch.task(count)

  require is_converted(reach, stretch.largest(count))
  require is_converted(low, stretch.least(count)), is_converted(high, task.most)

  spec scale = scales.scale(reach, low, high)

  require scale <= max_float_scale, scale * high <= max_weight

  claim task.is_estimated(stretch.float_line(), pixel)
  claim scales.is_margin(
    rounding * scale,
    task.quotient * task.most,
    task.exact.denominator_at(pixel),
  )

  (exact, float, most) = (task.exact, stretch.float_line(), task.most)
  (least, largest, size) = (stretch.least(count), stretch.largest(count), task.quotient * most)
  (numerator, denominator) = (exact.numerator_at(pixel), exact.denominator_at(pixel))
  has_bounds(exact, count - 1, pixel, least, most, largest, task.quotient)
  scales.about(reach, largest, 9)
  scales.about(low, least, 9)
  scales.about(high, most, 9)
  scales.is_in_scale(reach, largest, low, least, high, most)
  scales.has_margin(scale, size, least, denominator, high, most)
  tracks(
    float.numerator, exact.numerator, float.numerator_slope, exact.numerator_slope, pixel, size,
  )
  tracks(
    float.denominator, exact.denominator, float.denominator_slope, exact.denominator_slope, pixel,
    most,
  )
  unfold task.is_estimated(float, pixel)
}

proof fn has_bounds(
  exact: Exact,
  last: Int,
  pixel: Int,
  least: Int,
  most: Int,
  largest: Int,
  q: Int,
) {
  require 0 <= pixel <= last, 0 <= exact.numerator, 1 <= least
  require least == min(exact.denominator, exact.denominator_at(last))
  require most == max(exact.denominator, exact.denominator_at(last))
  require largest == exact.numerator + magnitude(exact.numerator_slope) * last + least
  require q == largest / least

  spec denominator = exact.denominator_at(pixel)
  claim 1 <= q and least <= largest and least <= denominator <= most
  claim -q * denominator <= exact.numerator_at(pixel) <= q * denominator
  claim exact.numerator + magnitude(exact.numerator_slope) * pixel <= q * most
  claim magnitude(exact.denominator_slope) * pixel <= most
}

proof fn tracks(start: F64, a: Int, slope: F64, b: Int, pixel: Int, size: Int) {
  require is_converted(start, a), is_converted(slope, b), 0 <= pixel < block_size
  require 1 <= size < 1 << 122, 0 <= a <= size, magnitude(b) * pixel <= size
  claim is_tracked(start, a, slope, b, pixel, size)

  near.loosen(start, a, max(a, 1), 9, size, 14)
  near.scaled_own_slope(slope, b, pixel, size)
}

proof fn may_walk(stretch: Stretch, count: Int, history: [Int]) {
  require history.size == history_size, history.all(it => is_int(it)), stretch.reaches(count)
  require stretch.has_history(history), stretch.can_predict(history)
  claim walk.can_start(stretch.course(count), history)

  (course, base) = (stretch.course(count), stretch.base)
  (oldest, newest) = (history[0] - base, history[history_size - 1] - base)
  prove course.exact.has_quotient(-history_size, oldest)
  prove every k in 0..history_size {
    is_at_most(history[k] - base, max_distance) and history[k] -% base == history[k] - base
  } by {
    stays_between(course.exact, -history_size, oldest, k - history_size, history[k] - base, 0, 0)
  }

  prove is_at_most(newest, max_distance)
    and history[history_size - 1] -% history[0] == newest - oldest
  prove every pixel in -history_size..count { course.is_walkable_at(pixel) }

  prove course.has_history(oldest, newest)
}
