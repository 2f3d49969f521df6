// The two steadily changing numbers of a span. Both are scaled by the number of steps, so that they
// are whole at every pixel. That leaves their ratio as it was.
import ./reciprocal { Division }

// These are wider than an Int, since a span with negative denominators has every sign flipped.
pub type Numerator = i128 where -(1 << 63) <= it <= 1 << 63
pub type Denominator = i128 where 1 <= it <= 1 << 63
pub type Steps = Size where it >= 1

// The first endpoint is at pixel 0, and the last is at pixel `steps`.
pub data Ratio {
  first_numerator: Numerator,
  first_denominator: Denominator,
  last_numerator: Numerator,
  last_denominator: Denominator,
  steps: Steps,
}

pub fn Ratio.numerator_slope(self) -> i128 { @last_numerator - @first_numerator }
pub fn Ratio.denominator_slope(self) -> Int { Int(@last_denominator - @first_denominator) }

pub fn Ratio.numerator_at(self, pixel: Size) -> i128 {
  @first_numerator * @steps + @numerator_slope() * pixel
}

pub fn Ratio.denominator_at(self, pixel: Size) -> i128 {
  claim if pixel <= @steps { result > 0 }

  @first_denominator * @steps + i128(@denominator_slope()) * pixel
}

// Says that a coordinate is the exact quotient at a pixel, rounded down.
pub spec fn Ratio.has_coordinate(self, pixel: Int, coordinate: Int) -> Bool {
  numerator = @first_numerator * (@steps - pixel) + @last_numerator * pixel
  denominator = @first_denominator * (@steps - pixel) + @last_denominator * pixel
  coordinate * denominator <= numerator < (coordinate + 1) * denominator
}

pub inline fn Ratio.divide_at(self, pixel: Size) -> Division {
  require pixel <= @steps

  reciprocal.divide(@numerator_at(pixel), @denominator_at(pixel))
}
