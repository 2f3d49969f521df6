// Divides eight pixels at a time, one in each lane of a vector. As in reciprocal.stet, a float only
// estimates each quotient, and the integer remainder settles it.
//
// The lanes keep just the low 64 bits of each number, so they wrap on purpose. A remainder is a
// small difference of two large numbers, and their low bits are enough to find it.
part proofs/rows

import ./exact { Exact }
import ./proofs/drift { stepped }
import ./proofs/near { is_near }
import ./proofs/quotients { is_divisible, max_parts, max_scale }
import ./proofs/scales { is_margin }
import ./proofs/within { is_bounded }
import ./proofs/wrapping { is_int, wraps_to }
import ./reciprocal

pub const width = 8

// Whether to predict or to divide is decided a block at a time.
pub const rows_per_block = 8
pub const block_size = rows_per_block * width

pub type Lanes = [Int; width]

// A numerator and a denominator at pixel 0, and what each gains at every pixel.
pub data Line<T> { numerator: T, numerator_slope: T, denominator: T, denominator_slope: T }

pub inline fn Line.map<T: Copy, U>(self, f: fn(T) -> U) -> Line<U> {
  Line {
    numerator: f(@numerator),
    numerator_slope: f(@numerator_slope),
    denominator: f(@denominator),
    denominator_slope: f(@denominator_slope),
  }
}

pub inline fn store(lanes: Lanes, edit out: [Int], at: Size) {
  require at + width <= out.size
  claim every k in 0..out.size {
    out[k] == if at <= k < at + width { lanes[k - at] } else { old out[k] }
  }

  for k in 0..width { out[at + k] = lanes[k] }
}

// Says that a line has the low 64 bits of an exact one.
pub spec fn is_low(low: Line<Int>, exact: Exact) -> Bool {
  wraps_to(exact.numerator, low.numerator)
    and wraps_to(exact.numerator_slope, low.numerator_slope)
    and wraps_to(exact.denominator, low.denominator)
    and wraps_to(exact.denominator_slope, low.denominator_slope)
}

// The line that some rows are to divide, from pixel 0 to `last`. No quotient there is larger than
// `quotient`, and no denominator is larger than `most`.
pub spec data Task { exact: Exact, last: Int, quotient: Int, most: Int }

// Says that floats can estimate a pixel's quotient well enough, starting from this line.
pub spec fn Task.is_estimated(self, float: Line<F64>, pixel: Int) -> Bool {
  opaque
  (size, exact) = (@quotient * @most, @exact)
  (numerator, denominator) = (exact.numerator_at(pixel), exact.denominator_at(pixel))
  0 <= pixel <= 1 << 56
    and 1 <= @quotient
    and 1 <= denominator <= @most
    and -@quotient * denominator <= numerator <= @quotient * denominator
    and size <= max_scale * denominator
    and size < 1 << 122
    and is_tracked(
      float.numerator, exact.numerator, float.numerator_slope, exact.numerator_slope, pixel, size,
    )
    and is_tracked(
      float.denominator, exact.denominator, float.denominator_slope, exact.denominator_slope, pixel,
      @most,
    )
}

pub spec fn is_tracked(start: F64, a: Int, slope: F64, b: Int, pixel: Int, size: Int) -> Bool {
  0 <= pixel <= 1 << 56
    and is_bounded(slope, 1e38)
    and is_near(start, a, size, 14)
    and is_near(slope * F64(pixel), b * pixel, size, 31)
}

pub spec fn Task.is_given_by(self, low: Line<Int>, float: Line<F64>) -> Bool {
  is_low(low, @exact) and every pixel in 0..=@last { @is_estimated(float, pixel) }
}

// The numbers at eight pixels in a row.
pub type Row {
  numerators: Lanes,
  denominators: Lanes,
  float_numerators: [F64; width],
  float_denominators: [F64; width],
  pub readonly place: ProofOnly<Place>,
}

// The lines that a row was made from, the pixel where it began, and how often it has advanced.
pub spec data Place { low: Line<Int>, float: Line<F64>, from: Size, rows: Int }

pub spec fn Row.is_at(self, low: Line<Int>, float: Line<F64>, from: Size, rows: Int) -> Bool {
  identical(@place, Place { low, float, from, rows }) and @is_in_place()
}

spec fn Row.is_in_place(self) -> Bool {
  @place.rows >= 0 and every k in 0..width { @has_lane(k) }
}

pub spec fn Row.pixel(self) -> Int { @place.from + width * @place.rows }

spec fn Row.has_lane(self, k: Int) -> Bool {
  require 0 <= k < width

  (low, float, from, rows) = (@place.low, @place.float, @place.from, @place.rows)
  pixel = @pixel() + k
  wraps_to(low.numerator + low.numerator_slope * pixel, @numerators[k])
    and wraps_to(low.denominator + low.denominator_slope * pixel, @denominators[k])
    and identical(
      @float_numerators[k],
      float_at(float.numerator, float.numerator_slope, from, k, rows),
    )
    and identical(
      @float_denominators[k],
      float_at(float.denominator, float.denominator_slope, from, k, rows),
    )
}

spec fn float_at(start: F64, slope: F64, from: Size, k: Int, rows: Int) -> F64 {
  require 0 <= k < width

  stepped(start + slope * (F64(from) + float_offsets[k]), slope * F64(width), rows)
}

const float_offsets: [F64; width] = [0.0, 1.0, 2.0, 3.0, 4.0, 5.0, 6.0, 7.0]

pub inline fn Row.new(low: Line<Int>, float: Line<F64>, from: Size) -> Row {
  claim result.is_at(low, float, from, 0)

  var numerators = [0; width], denominators = [0; width]
  var float_numerators = [0.0; width], float_denominators = [0.0; width]
  start = F64(from)
  for k in 0..width {
    numerators[k] = low.numerator +% low.numerator_slope *% (from +% k)
    denominators[k] = low.denominator +% low.denominator_slope *% (from +% k)
    pixel = start + float_offsets[k]
    float_numerators[k] = float.numerator + float.numerator_slope * pixel
    float_denominators[k] = float.denominator + float.denominator_slope * pixel
  }

  place: ProofOnly<Place> = proof_only(Place { low, float, from, rows: 0 })
  Row { numerators, denominators, float_numerators, float_denominators, place }
}

// The floats gather a rounding error at each step, so a Row only lasts for one block.
pub inline fn Row.advance(edit self, low: Line<Int>, float: Line<F64>) {
  proved require @is_at(low, float, @place.from, @place.rows)
  claim @is_at(low, float, old @place.from, old @place.rows + 1)

  for k in 0..width {
    @numerators[k] = @numerators[k] +% low.numerator_slope *% width
    @denominators[k] = @denominators[k] +% low.denominator_slope *% width
    @float_numerators[k] += float.numerator_slope * F64(width)
    @float_denominators[k] += float.denominator_slope * F64(width)
  }

  @place = proof_only(Place { ..@place, rows: @place.rows + 1 })
}

// Says that a row's lanes can do their part of a task.
pub spec fn Row.can_do(self, task: Task) -> Bool {
  @is_in_place() and @place.rows < rows_per_block and task.is_given_by(@place.low, @place.float)
}

// Returns the quotients, with one correction for each. The denominators have to fit in an Int.
pub inline fn Row.divide(self, task: ProofOnly<Task>) -> Lanes {
  proved require @can_do(task) and task.most < 1 << 63
  claim every k in 0..width {
    if @pixel() + k <= task.last { task.exact.has_quotient(@pixel() + k, result[k]) }
  }

  var quotients = [0; width]
  for k in 0..width {
    quotients[k] =
      divide_lane(@numerators[k], @denominators[k], @float_numerators[k], @float_denominators[k])
  }

  prove every k in 0..width {
    if @pixel() + k <= task.last { task.exact.has_quotient(@pixel() + k, quotients[k]) }
  } by {
    lane_is_divisible(self, task, k)
    lane_is_exact(
      @numerators[k],
      @denominators[k],
      @float_numerators[k],
      @float_denominators[k],
      task,
      @pixel() + k,
    )
  }

  quotients
}

inline fn divide_lane(numerator: Int, denominator: Int, x: F64, y: F64) -> Int {
  claim -1 <= result -% reciprocal.nearest(x * (1.0 / y)) <= 0

  guess = reciprocal.nearest(x * (1.0 / y))
  excess = numerator -% guess *% denominator
  guess +% (excess >> 63)
}

// Says that every estimate in a task is within `margin` of the truth, and that `margin`
// denominators are a remainder so small that its low bits tell its sign.
pub spec fn Task.has_margin(self, margin: F64) -> Bool {
  every pixel in 0..=@last {
    is_margin(margin, @quotient * @most, @exact.denominator_at(pixel))
  }
}

// Returns `base` plus each quotient, with one correction for each, for denominators that may not
// fit in an Int.
pub inline fn Row.divide_wide(self, base: Int, margin: F64, task: ProofOnly<Task>) -> Lanes {
  proved require @can_do(task) and task.has_margin(margin)
  claim every k in 0..width {
    if @pixel() + k <= task.last { task.exact.has_quotient(@pixel() + k, result[k] -% base) }
  }

  var coordinates = [0; width]
  for k in 0..width {
    coordinates[k] = base +% divide_wide_lane(
      @numerators[k],
      @denominators[k],
      @float_numerators[k],
      @float_denominators[k],
      margin,
    )
  }

  prove every k in 0..width {
    if @pixel() + k <= task.last {
      task.exact.has_quotient(@pixel() + k, coordinates[k] -% base)
    }
  } by {
    (x, y) = (@float_numerators[k], @float_denominators[k])
    lane_is_divisible(self, task, k)
    wide_lane_is_exact(@numerators[k], @denominators[k], x, y, margin, task, @pixel() + k)
  }

  coordinates
}

// An estimate that's farther than `margin` from a whole number is settled already.
inline fn divide_wide_lane(numerator: Int, denominator: Int, x: F64, y: F64, margin: F64) -> Int {
  claim -1 <= result -% reciprocal.nearest(x * (1.0 / y)) <= 0

  estimate = x * (1.0 / y)
  guess = reciprocal.nearest(estimate)
  fraction = estimate - reciprocal.nearest_float(estimate)
  excess = numerator -% guess *% denominator
  is_over = (fraction < -margin) | ((fraction <= margin) & (excess < 0))
  guess -% Int(is_over)
}
