// Fills eight pixels at a time, one in each lane of a vector. That needs remainders that fit in 64
// bits, as those of nearly every span on a real screen do. Sums wrap here because a guard would
// keep a loop from being vectorized. Only numerators, and products that are taken from them, really
// do.
import ./ratio { Ratio }
import ./reciprocal

pub const width = 8

// Floats hold every whole number up to here, so the denominators are exact as floats too.
const max_denominator = 1 << 53

// Says whether a span's numbers are small enough for this module.
pub fn fits(ratio: Ratio) -> Bool {
  max(ratio.first_denominator, ratio.last_denominator) * ratio.steps <= max_denominator
    and ratio.first_numerator.abs() <= ratio.first_denominator * reciprocal.max_estimate
    and ratio.last_numerator.abs() <= ratio.last_denominator * reciprocal.max_estimate
}

// Fills `out` with the coordinates of the pixels that start at `from`.
pub simd fn fill(ratio: Ratio, from: Size, edit out: [Int]) {
  require fits(ratio), out.size >= width, from + out.size - 1 <= ratio.steps

  line = Line(ratio)
  done = divide_rows(line, from, edit out)

  // The last few pixels get a row that overlaps the one before.
  last = out.size - width
  if done < out.size { _ = divide_rows(line, from + last, edit out[last..]) }
}

// A Ratio in the types that vectors have.
type Line {
  numerator: Int,  // This and its slope have only their low 64 bits.
  numerator_slope: Int,
  denominator: Int,
  denominator_slope: Int,
  first: (F64, F64),  // An endpoint's numerator and denominator.
  last: (F64, F64),
  steps: F64,
}

inline fn Line.new(ratio: Ratio) -> Line {
  Line {
    numerator: Int.wrap(ratio.numerator_at(0)),
    numerator_slope: Int.wrap(ratio.numerator_slope()),
    denominator: Int(ratio.denominator_at(0)),
    denominator_slope: ratio.denominator_slope(),
    first: (reciprocal.to_float(ratio.first_numerator), F64(Int(ratio.first_denominator))),
    last: (reciprocal.to_float(ratio.last_numerator), F64(Int(ratio.last_denominator))),
    steps: F64(ratio.steps),
  }
}

// The numbers at eight pixels in a row.
type Row { numerators: [Int; width], denominators: [Int; width], pixels: [F64; width] }

type Divisions { quotients: [Int; width], remainders: [Int; width] }

const float_offsets: [F64; width] = [0.0, 1.0, 2.0, 3.0, 4.0, 5.0, 6.0, 7.0]

inline fn Row.new(line: Line, from: Size) -> Row {
  var numerators = [0; width], denominators = [0; width], pixels = [0.0; width]
  start = F64(from)
  for k in 0..width {
    numerators[k] = line.numerator +% line.numerator_slope *% (from +% k)
    denominators[k] = line.denominator +% line.denominator_slope *% (from +% k)
    pixels[k] = start + float_offsets[k]
  }

  Row { numerators, denominators, pixels }
}

inline fn Row.advance(edit self, line: Line) {
  for k in 0..width {
    @numerators[k] = @numerators[k] +% line.numerator_slope *% width
    @denominators[k] = @denominators[k] +% line.denominator_slope *% width
    @pixels[k] += F64(width)
  }
}

// Works as `reciprocal.divide` does, with one correction for each pixel.
inline fn Row.divide(self, line: Line) -> Divisions {
  var quotients = [0; width], remainders = [0; width]
  for k in 0..width {
    // A blend of the endpoints is as accurate at the far end as at the near one. Adding up slopes
    // would carry the rounding error of a large numerator to where the denominator is small.
    (behind, ahead) = (@pixels[k], line.steps - @pixels[k])
    numerator = line.first.0 * ahead + line.last.0 * behind
    denominator = line.first.1 * ahead + line.last.1 * behind
    guess = reciprocal.nearest(numerator * (1.0 / denominator))

    excess = @numerators[k] -% guess *% @denominators[k]
    borrow = if excess < 0 { -1 } else { 0 }
    quotients[k] = guess +% borrow
    remainders[k] = excess +% (borrow & @denominators[k])
  }

  Divisions { quotients, remainders }
}

inline fn store(coordinates: [Int; width], edit out: [Int], at: Size) {
  require at + width <= out.size

  for k in 0..width { out[at + k] = coordinates[k] }
}

// Fills as many whole rows as `out` has room for, and returns how many pixels that is.
inline fn divide_rows(line: Line, from: Size, edit out: [Int]) -> Size {
  var row = Row(line, from), at: Size = 0
  while at + width <= out.size {
    store(row.divide(line).quotients, edit out, at)
    row.advance(line)
    at += width
  }

  at
}
