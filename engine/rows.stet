// Divides eight pixels at a time, one in each lane of a vector. As in reciprocal.stet, a float only
// estimates each quotient, and the integer remainder settles it.
//
// The lanes keep just the low 64 bits of each number, so they wrap on purpose. A remainder is a
// small difference of two large numbers, and their low bits are enough to find it.
import ./reciprocal

pub const width = 8

// Whether to predict or to divide is decided a block at a time.
pub const rows_per_block = 8
pub const block_size = rows_per_block * width

pub type Lanes = [Int; width]

// A numerator and a denominator at pixel 0, and what each gains at every pixel.
pub data Line<T> { numerator: T, numerator_slope: T, denominator: T, denominator_slope: T }

pub inline fn Line.map<T: Copy, U>(self, f: fn(T) -> U) -> Line<U> {
  Line {
    numerator: f(@numerator),
    numerator_slope: f(@numerator_slope),
    denominator: f(@denominator),
    denominator_slope: f(@denominator_slope),
  }
}

pub inline fn store(lanes: Lanes, edit out: [Int], at: Size) {
  require at + width <= out.size

  for k in 0..width { out[at + k] = lanes[k] }
}

// The numbers at eight pixels in a row.
pub type Row {
  numerators: Lanes,
  denominators: Lanes,
  float_numerators: [F64; width],
  float_denominators: [F64; width],
}

const float_offsets: [F64; width] = [0.0, 1.0, 2.0, 3.0, 4.0, 5.0, 6.0, 7.0]

pub inline fn Row.new(low: Line<Int>, float: Line<F64>, from: Size) -> Row {
  var numerators = [0; width], denominators = [0; width]
  var float_numerators = [0.0; width], float_denominators = [0.0; width]
  start = F64(from)
  for k in 0..width {
    numerators[k] = low.numerator +% low.numerator_slope *% (from +% k)
    denominators[k] = low.denominator +% low.denominator_slope *% (from +% k)
    pixel = start + float_offsets[k]
    float_numerators[k] = float.numerator + float.numerator_slope * pixel
    float_denominators[k] = float.denominator + float.denominator_slope * pixel
  }

  Row { numerators, denominators, float_numerators, float_denominators }
}

// The floats gather a rounding error at each step, so a Row only lasts for one block.
pub inline fn Row.advance(edit self, low: Line<Int>, float: Line<F64>) {
  for k in 0..width {
    @numerators[k] = @numerators[k] +% low.numerator_slope *% width
    @denominators[k] = @denominators[k] +% low.denominator_slope *% width
    @float_numerators[k] += float.numerator_slope * F64(width)
    @float_denominators[k] += float.denominator_slope * F64(width)
  }
}

// Returns the quotients, with one correction for each. The estimates have to be less than a half
// from the truth, and the denominators have to fit in an Int.
pub inline fn Row.divide(self) -> Lanes {
  var quotients = [0; width]
  for k in 0..width {
    guess = reciprocal.nearest(@float_numerators[k] * (1.0 / @float_denominators[k]))
    excess = @numerators[k] -% guess *% @denominators[k]
    quotients[k] = guess +% (excess >> 63)
  }

  quotients
}

// Returns `base` plus each quotient, for denominators that may not fit in an Int. The estimates
// have to be within `margin` of the truth. One that's farther than that from a whole number is
// settled already. A nearer one leaves a remainder so small that its low bits tell its sign, as
// long as `margin` denominators are at most 2^61.
pub inline fn Row.divide_wide(self, base: Int, margin: F64) -> Lanes {
  var quotients = [0; width]
  for k in 0..width {
    estimate = @float_numerators[k] * (1.0 / @float_denominators[k])
    guess = reciprocal.nearest(estimate)
    fraction = estimate - reciprocal.nearest_float(estimate)
    excess = @numerators[k] -% guess *% @denominators[k]
    is_over = (fraction < -margin) | ((fraction <= margin) & (excess < 0))
    quotients[k] = base +% guess -% Int(is_over)
  }

  quotients
}
