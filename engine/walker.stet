// Follows the quotient from pixel to pixel by additions.
//
// At every pixel, numerator = coordinate * denominator + remainder. Both sides change steadily, so
// if the coordinate changes by as much as it last did, then
//
//     next remainder = remainder + (remainder - last remainder) - 2 * change * denominator's slope
//
// That prediction was right exactly when this lands in 0..denominator. Otherwise each correction
// moves the change by one, and the remainder by one denominator.
import ./corrections { corrections }
import ./proofs/integers { is_at_most }
import ./ratio { Ratio, fits_in_an_int, is_divisible_at }

// How far off a prediction may be. Past that, the pixel is divided instead.
pub const max_corrections = 2

// A larger change isn't predicted, so that correcting it can't overflow.
const max_change = 1 << 61

// How a pixel's coordinate was found, and after how many corrections. Only walker.tests reads this.
// Either way gives the same coordinate, so nothing else shows that a pixel was predicted.
pub type Step = predicted(Int) | divided

pub type Walker {
  pub readonly ratio: Ratio,
  pub readonly pixel: Size,
  pub readonly coordinate: Int,
  remainder: i128,
  denominator: i128,
  denominator_slope: Int,

  // The rest mean nothing unless `is_predicting`.
  is_predicting: Bool = false,
  change: Int = 0,  // How far the coordinate last moved.
  gain: i128 = 0,  // What the remainder gains if the coordinate moves that far again.
  bend: i128 = 0,  // This is 2 * change * denominator_slope, by which the gain falls at each pixel.
}

// Says that the fields are what their names and comments say.
pub spec fn Walker.is_exact(self) -> Bool {
  opaque
  exact = @ratio.exact()
  @pixel <= @ratio.steps
    and @denominator_slope == exact.denominator_slope
    and @denominator == exact.denominator_at(@pixel)
    and @remainder == exact.remainder(@pixel, @coordinate)
    and 0 <= @remainder < @denominator <= 1 << 119
    and if @is_predicting {
      @bend == 2 * @change * @denominator_slope
        and @remainder + @gain == exact.remainder(@pixel + 1, @coordinate + @change)
        and is_at_most(@change, max_change + max_corrections * @pixel)
        and is_at_most(@gain + @bend, 1 << 119)
    }
}

pub fn Walker.new(ratio: Ratio, pixel: Size) -> Walker {
  require pixel <= ratio.steps
  claim result.is_exact() and result.ratio == ratio and result.pixel == pixel
  claim ratio.has_coordinate(pixel, result.coordinate)
  claim corrections() <= 1

  proof is_divisible_at(ratio, pixel)
  division = ratio.divide_at(pixel)
  Walker {
    ratio,
    pixel,
    coordinate: division.quotient,
    remainder: division.remainder,
    denominator: ratio.denominator_at(pixel),
    denominator_slope: ratio.denominator_slope(),
  }
}

// Fills `out` with the coordinates of the pixels that start at `from`.
pub fn fill(ratio: Ratio, from: Size, edit out: [Int]) {
  require out.size > 0, from + out.size - 1 <= ratio.steps
  claim every at, coordinate in out { ratio.has_coordinate(from + at, coordinate) }
  claim corrections() <= 3 * out.size - 2

  var walker = Walker(ratio, from)
  out[0] = walker.coordinate
  for at in 1..out.size {
    invariant corrections() <= 3 * at - 2
    invariant walker.is_exact() and walker.ratio == ratio and walker.pixel == from + at - 1

    _ = walker.advance()
    out[at] = walker.coordinate
  }
}

// Moves to the next pixel. The result is for the tests.
pub inline fn Walker.advance(edit self) -> Step {
  require @pixel < @ratio.steps
  proved require @is_exact()
  claim @is_exact() and @ratio == old @ratio and @pixel == old @pixel + 1
  claim @ratio.has_coordinate(@pixel, @coordinate)
  claim corrections() <= 3

  if @is_predicting and @predict() is some(count) { return :predicted(count) }
  @divide()
  :divided
}

// A change that the coordinate may make to the next pixel, and what would follow from it.
data Guess { change: Int, remainder: i128, bend: i128 }

// Says that a guess is what its fields say, and is no more than `count` from the last change.
spec fn Walker.may_guess(self, guess: Guess, count: Int) -> Bool {
  opaque
  guess.remainder == @ratio.exact().remainder(@pixel + 1, @coordinate + guess.change)
    and guess.bend == 2 * guess.change * @denominator_slope
    and is_at_most(guess.change - @change, count)
}

// Moves to the next pixel by additions, and returns how many corrections that took. If it would
// take too many, this changes nothing and returns none.
inline fn Walker.predict(edit self) -> Int? {
  proved require @is_exact() and @is_predicting and @pixel < @ratio.steps
  claim if result is none {
    self == old self
  } else {
    @is_exact() and @ratio == old @ratio and @pixel == old @pixel + 1
  }

  claim corrections() <= 2
  claim if result is some(count) {
    is_at_most(@coordinate - (old @coordinate + old @change), count) and count <= 2
  }

  proof unfold @is_exact()
  proof is_divisible_at(@ratio, @pixel + 1)
  denominator = @denominator + @denominator_slope
  proof has_small_bend(@change, @denominator_slope)
  var guess = Guess { change: @change, remainder: @remainder + @gain, bend: @bend }, count = 0
  while guess.remainder < 0 or guess.remainder >= denominator {
    decreases max_corrections - count
    invariant corrections() <= count
    invariant 0 <= count <= max_corrections and @may_guess(guess, count)

    if count == max_corrections { return none }
    guess = @corrected(guess, denominator, proof_only(count))
    count += 1
  }

  proof unfold @may_guess(guess, count)
  proof fits_in_an_int(@ratio, @pixel + 1, @coordinate + guess.change)
  proof has_small_bend(guess.change, @denominator_slope)
  @gain = guess.remainder - @remainder - guess.bend
  (@remainder, @change, @bend) = (guess.remainder, guess.change, guess.bend)
  (@coordinate, @denominator) = (@coordinate + guess.change, denominator)
  @pixel += 1
  count
}

// Makes one correction, which trades a denominator of the remainder for one of the change.
inline fn Walker.corrected(self, guess: Guess, denominator: i128, made: ProofOnly<Int>) -> Guess {
  proved require @is_exact()
    and @is_predicting
    and @may_guess(guess, made)
    and made < max_corrections
  proved require denominator == @ratio.exact().denominator_at(@pixel + 1) and denominator >= 1
  claim @may_guess(result, made + 1) and is_at_most(result.change - guess.change, 1)

  proof {
    unfold @is_exact()
    unfold @may_guess(guess, made)
    has_small_bend(guess.change, @denominator_slope)
  }

  (change, remainder, bend) = (guess.change, guess.remainder, guess.bend)
  bend_per_texel = i128(@denominator_slope) << 1
  if remainder < 0 {
    Guess { change: change - 1, remainder: remainder + denominator, bend: bend - bend_per_texel }
  } else {
    Guess { change: change + 1, remainder: remainder - denominator, bend: bend + bend_per_texel }
  }
}

proof fn has_small_bend(change: Int, slope: Int) {
  require is_at_most(change, 3 << 60), is_at_most(slope, 1 << 63)
  claim is_at_most(2 * change * slope, 3 << 124)
}

// Moves to the next pixel by a reciprocal, and decides whether to predict the one after.
inline fn Walker.divide(edit self) {
  proved require @is_exact() and @pixel < @ratio.steps
  claim @is_exact() and @ratio == old @ratio and @pixel == old @pixel + 1
  claim corrections() <= 1

  proof unfold @is_exact()
  proof is_divisible_at(@ratio, @pixel + 1)
  @pixel += 1
  @denominator += @denominator_slope
  division = @ratio.divide_at(@pixel)
  @is_predicting = false
  if division.quotient.checked_sub(@coordinate) is some(change)
      and -max_change <= change <= max_change {
    // The change itself changes by about bend / denominator a pixel. While that's more than one,
    // predicting would often fail, and only add to the cost of dividing.
    bend = i128(2 * change) * @denominator_slope
    if bend <= @denominator and bend + @denominator >= 0 {
      (@is_predicting, @change, @bend) = (true, change, bend)
      @gain = division.remainder - @remainder - bend
    }
  }

  (@coordinate, @remainder) = (division.quotient, division.remainder)
}
