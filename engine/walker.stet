// Follows the quotient from pixel to pixel by additions.
//
// At every pixel, numerator = coordinate * denominator + remainder. Both sides change steadily, so
// if the coordinate changes by as much as it last did, then
//
//     next remainder = remainder + (remainder - last remainder) - 2 * change * denominator's slope
//
// That prediction was right exactly when this lands in 0..denominator. Otherwise each correction
// moves the change by one, and the remainder by one denominator.
import ./ratio { Ratio }

// How far off a prediction may be. Past that, the pixel is divided instead.
pub const max_corrections = 2

// A larger change isn't predicted, so that correcting it can't overflow.
const max_change = 1 << 61

// How a pixel's coordinate was found.
pub type Step = predicted(Int) | divided

pub type Walker {
  pub readonly ratio: Ratio,
  pub readonly pixel: Size,
  pub readonly coordinate: Int,
  remainder: i128,
  denominator: i128,
  denominator_slope: Int,

  // The rest mean nothing unless `is_predicting`.
  is_predicting: Bool = false,
  change: Int = 0,  // How far the coordinate last moved.
  gain: i128 = 0,  // What the remainder gains if the coordinate moves that far again.
  bend: i128 = 0,  // This is 2 * change * denominator_slope, by which the gain falls at each pixel.
}

// Says that the fields are what their names and comments say.
pub spec fn Walker.is_exact(self) -> Bool {
  @pixel <= @ratio.steps
    and @denominator_slope == @ratio.denominator_slope()
    and @denominator == @ratio.denominator_at(@pixel)
    and @coordinate * @denominator + @remainder == @ratio.numerator_at(@pixel)
    and 0 <= @remainder < @denominator
    and if @is_predicting {
      @bend == 2 * @change * @denominator_slope
        and (@coordinate + @change) * (@denominator + @denominator_slope) + @remainder + @gain
          == @ratio.numerator_at(@pixel) + @ratio.numerator_slope()
    }
}

pub fn Walker.new(ratio: Ratio, pixel: Size) -> Walker {
  require pixel <= ratio.steps
  claim result.is_exact() and result.ratio == ratio and result.pixel == pixel

  division = ratio.divide_at(pixel)
  Walker {
    ratio,
    pixel,
    coordinate: division.quotient,
    remainder: division.remainder,
    denominator: ratio.denominator_at(pixel),
    denominator_slope: ratio.denominator_slope(),
  }
}

// Fills `out` with the coordinates of the pixels that start at `from`.
pub fn fill(ratio: Ratio, from: Size, edit out: [Int]) {
  require out.size > 0, from + out.size - 1 <= ratio.steps
  claim every at, coordinate in out { ratio.has_coordinate(from + at, coordinate) }

  var walker = Walker(ratio, from)
  out[0] = walker.coordinate
  for at in 1..out.size {
    invariant walker.is_exact() and walker.ratio == ratio and walker.pixel == from + at - 1
    invariant every done in 0..at { ratio.has_coordinate(from + done, out[done]) }

    _ = walker.advance()
    out[at] = walker.coordinate
  }
}

// Moves to the next pixel.
pub inline fn Walker.advance(edit self) -> Step {
  require @pixel < @ratio.steps
  proved require @is_exact()
  claim @is_exact() and @ratio == old @ratio and @pixel == old @pixel + 1
  claim if result is :predicted(corrections) { corrections <= max_corrections }

  @pixel += 1
  @denominator += @denominator_slope
  if @is_predicting and @predict() is some(corrections) { return :predicted(corrections) }
  @divide()
  :divided
}

// Brings the coordinate up to date by additions, and returns how many corrections that took. If it
// would take too many, this changes nothing and returns none.
inline fn Walker.predict(edit self) -> Int? {
  var remainder = @remainder + @gain, change = @change, bend = @bend, corrections = 0
  while remainder < 0 or remainder >= @denominator {
    decreases max_corrections - corrections

    // A correction only trades between the change and the remainder.
    invariant remainder + change * @denominator == @remainder + @gain + @change * @denominator

    if corrections == max_corrections { return none }
    corrections += 1
    if remainder < 0 {
      remainder += @denominator
      change -= 1
      bend -= i128(@denominator_slope) << 1
    } else {
      remainder -= @denominator
      change += 1
      bend += i128(@denominator_slope) << 1
    }
  }

  @gain = remainder - @remainder - bend
  (@remainder, @change, @bend) = (remainder, change, bend)
  @coordinate += change
  corrections
}

// Brings the coordinate up to date by a reciprocal, and decides whether to predict the next one.
inline fn Walker.divide(edit self) {
  division = @ratio.divide_at(@pixel)
  @is_predicting = false
  if division.quotient.checked_sub(@coordinate) is some(change)
      and -max_change <= change <= max_change {
    // The change itself changes by about bend / denominator a pixel. While that's more than one,
    // predicting would often fail, and only add to the cost of dividing.
    bend = i128(2 * change) * @denominator_slope
    if bend <= @denominator and bend + @denominator >= 0 {
      (@is_predicting, @change, @bend) = (true, change, bend)
      @gain = division.remainder - @remainder - bend
    }
  }

  (@coordinate, @remainder) = (division.quotient, division.remainder)
}
