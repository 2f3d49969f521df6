// The two steadily changing numbers of a span. Both are scaled by the number of steps, so that they
// are whole at every pixel. That leaves their ratio as it was.
import ./exact { Exact, stays_between }
import ./reciprocal { Division }

// These are wider than an Int, since a span with negative denominators has every sign flipped.
pub type Numerator = i128 where -(1 << 63) <= it <= 1 << 63
pub type Denominator = i128 where 1 <= it <= 1 << 63
pub type Steps = Size where it >= 1

// The first endpoint is at pixel 0, and the last is at pixel `steps`.
pub data Ratio {
  first_numerator: Numerator,
  first_denominator: Denominator,
  last_numerator: Numerator,
  last_denominator: Denominator,
  steps: Steps,
}
  // Both ends' coordinates fit in an Int.
  where (first_numerator < 1 << 63 or first_denominator > 1)
    and (last_numerator < 1 << 63 or last_denominator > 1)

// A span's endpoints as they were given, which is quicker to make than a Ratio and half its size.
pub data Ends {
  first_numerator: Int,
  first_denominator: Int,
  last_numerator: Int,
  last_denominator: Int,
  steps: Steps,
}
  where (first_denominator > 0 and last_denominator > 0)
      or (first_denominator < 0 and last_denominator < 0),
    first_numerator != Int.min_value() or first_denominator != -1,
    last_numerator != Int.min_value() or last_denominator != -1

// This is apart from `to_ratio`, since a `proved require` mustn't call code (test/requires.sh).
pub spec fn Ends.ratio(self) -> Ratio {
  sign = @first_denominator.sign()
  Ratio {
    first_numerator: i128(@first_numerator) * sign,
    first_denominator: i128(@first_denominator) * sign,
    last_numerator: i128(@last_numerator) * sign,
    last_denominator: i128(@last_denominator) * sign,
    steps: @steps,
  }
}

pub inline fn Ends.to_ratio(self) -> Ratio {
  claim result == @ratio()

  sign = @first_denominator.sign()
  Ratio {
    first_numerator: i128(@first_numerator) * sign,
    first_denominator: i128(@first_denominator) * sign,
    last_numerator: i128(@last_numerator) * sign,
    last_denominator: i128(@last_denominator) * sign,
    steps: @steps,
  }
}

pub inline fn Ends.last_quotient(self) -> Int {
  claim @ratio().has_coordinate(@steps, result)

  last = @last_numerator.floor_div(@last_denominator)
  spec ratio = @ratio()
  prove 0 <= ratio.last_numerator - last * ratio.last_denominator < ratio.last_denominator
  prove ratio.exact().denominator_at(@steps) == ratio.last_denominator * @steps
  last
}

pub fn Ratio.numerator_slope(self) -> i128 { @last_numerator - @first_numerator }
pub fn Ratio.denominator_slope(self) -> Int { Int(@last_denominator - @first_denominator) }

pub fn Ratio.numerator_at(self, pixel: Size) -> i128 {
  @first_numerator * @steps + @numerator_slope() * pixel
}

pub fn Ratio.denominator_at(self, pixel: Size) -> i128 {
  claim if pixel <= @steps { result > 0 }

  @first_denominator * @steps + i128(@denominator_slope()) * pixel
}

// Says that a coordinate is the exact quotient at a pixel, rounded down.
pub spec fn Ratio.has_coordinate(self, pixel: Int, coordinate: Int) -> Bool {
  @exact().has_quotient(pixel, coordinate)
}

// The one coordinate that a pixel has.
pub spec fn Ratio.quotient(self, pixel: Int) -> Int {
  opaque
  @exact().numerator_at(pixel).floor_div(max(@exact().denominator_at(pixel), 1))
}

// Says that these are the coordinates of the pixels that start at `from`.
pub spec fn Ratio.has_pixels(self, from: Int, coordinates: [Int]) -> Bool {
  every k in 0..coordinates.size { @has_coordinate(from + k, coordinates[k]) }
}

pub spec fn Ratio.exact(self) -> Exact {
  Exact {
    numerator: @first_numerator * @steps,
    numerator_slope: @last_numerator - @first_numerator,
    denominator: @first_denominator * @steps,
    denominator_slope: @last_denominator - @first_denominator,
  }
}

pub inline fn Ratio.divide_at(self, pixel: Size) -> Division {
  require pixel <= @steps
  claim @has_coordinate(pixel, result.quotient)
  claim result.remainder == @exact().remainder(pixel, result.quotient)

  proof is_divisible_at(self, pixel)
  reciprocal.divide(@numerator_at(pixel), @denominator_at(pixel))
}

// Takes a coordinate that just one of the ends is below. Returns the first pixel that's on the same
// side of it as the last.
pub fn Ratio.crossing(self, level: Int) -> Size {
  spec ends_below = @quotient(@steps) < level
  proved require (@quotient(0) < level) != ends_below
  claim 1 <= result <= @steps
  claim every pixel in 0..=@steps {
    ((@quotient(pixel) < level) == ends_below) == (pixel >= result)
  }

  claim never panics
  claim terminates

  first = @first_numerator - i128(level) * @first_denominator
  last = @last_numerator - i128(level) * @last_denominator

  prove (first < 0) == (@quotient(0) < level) and (last < 0) == ends_below by {
    is_below(self, 0, level)
    is_below(self, @steps, level)
  }

  // The remainder changes steadily, and takes this many whole steps from its higher end to reach 0.
  change = (@numerator_slope() - i128(level) * @denominator_slope()).abs()
  steps = i128(@steps).mul_div(max(first, last), change, :floor)
    else panic("a span crosses a level that's between its ends")
  crossing = if first >= 0 { Int(steps) + 1 } else { @steps - Int(steps) }
  prove every pixel in 0..=@steps {
    (@quotient(pixel) < level) == ((pixel < crossing) == (first < 0))
  } by {
    is_below(self, pixel, level)
    prove @exact().remainder(pixel, level) == first * (@steps - pixel) + last * pixel
    changes_sign(first, last, @steps, steps, pixel)
  }

  crossing
}

// Between the ends, the numbers are no larger than at the ends, and nor is their quotient.
pub proof fn is_divisible_at(ratio: Ratio, pixel: Int) {
  require 0 <= pixel <= ratio.steps

  spec numerator = ratio.exact().numerator_at(pixel)
  spec denominator = ratio.exact().denominator_at(pixel)
  claim 1 <= denominator <= 1 << 119 and -(1 << 119) <= numerator <= 1 << 119
  claim -(1 << 63) * denominator <= numerator < (1 << 63) * denominator

  (ahead, steps) = (ratio.steps - pixel, ratio.steps)
  (n0, d0) = (ratio.first_numerator, ratio.first_denominator)
  (n1, d1) = (ratio.last_numerator, ratio.last_denominator)
  prove numerator == n0 * ahead + n1 * pixel and denominator == d0 * ahead + d1 * pixel
  prove -(1 << 63) * steps <= numerator <= (1 << 63) * steps
}

pub proof fn fits_in_an_int(ratio: Ratio, pixel: Int, coordinate: Int) {
  require 0 <= pixel <= ratio.steps, ratio.has_coordinate(pixel, coordinate)
  claim -(1 << 63) <= coordinate < 1 << 63

  is_divisible_at(ratio, pixel)
}

pub proof fn is_the_quotient(ratio: Ratio, pixel: Int) {
  require 0 <= pixel <= ratio.steps
  claim ratio.has_coordinate(pixel, ratio.quotient(pixel))
  claim -(1 << 63) <= ratio.quotient(pixel) < 1 << 63
  claim every coordinate: Int {
    ratio.has_coordinate(pixel, coordinate) == (coordinate == ratio.quotient(pixel))
  }

  is_divisible_at(ratio, pixel)
}

pub proof fn are_the_quotients(ratio: Ratio, from: Int, coordinates: [Int]) {
  require 0 <= from, from + coordinates.size - 1 <= ratio.steps, ratio.has_pixels(from, coordinates)
  claim every k in 0..coordinates.size { coordinates[k] == ratio.quotient(from + k) }
}

pub proof fn is_below(ratio: Ratio, pixel: Int, level: Int) {
  require 0 <= pixel <= ratio.steps
  claim (ratio.quotient(pixel) < level) == (ratio.exact().remainder(pixel, level) < 0)
}

pub proof fn moves_one_way(ratio: Ratio, first: Int, pixel: Int, last: Int) {
  require 0 <= first <= pixel <= last <= ratio.steps

  spec (a, b) = (ratio.quotient(first), ratio.quotient(last))
  claim min(a, b) <= ratio.quotient(pixel) <= max(a, b)

  // `stays_between` takes a quotient for each of the three pixels.
  is_the_quotient(ratio, first)
  is_the_quotient(ratio, pixel)
  is_the_quotient(ratio, last)
  stays_between(ratio.exact(), first, a, pixel, ratio.quotient(pixel), last, b)
}

// A number that goes steadily from `first` to `last` isn't negative within `reach` steps of its
// higher end, and is everywhere else.
proof fn changes_sign(first: Int, last: Int, steps: Int, reach: Int, pixel: Int) {
  spec change = (last - first).abs()

  require (first < 0) != (last < 0),
    reach * change <= steps * max(first, last) < (reach + 1) * change

  claim (first * (steps - pixel) + last * pixel >= 0)
    == (reach >= if first >= 0 { pixel } else { steps - pixel })
}
