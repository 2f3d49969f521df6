// Fills eight pixels at a time, one in each lane of a vector. That needs remainders that fit in 64
// bits, as those of nearly every span on a real screen do.
//
// The lanes use wrapping operators, because a guard would keep their loops from being vectorized.
// Numerators do wrap, which is harmless: a remainder is a small difference of two large numbers, so
// their low 64 bits are enough to find it.
import ./ratio { Ratio }
import ./reciprocal

pub const width = 8

// Floats hold every whole number up to here, so the denominators are exact as floats too.
const max_denominator = 1 << 53

// A walk starts by dividing two rows, so a shorter one would gain nothing.
const min_walk = 4 * width

// How many pixels are divided before looking again at whether they could be predicted.
const stretch = 32 * width

// Says whether a span's numbers are small enough for this module.
pub fn fits(ratio: Ratio) -> Bool {
  max(ratio.first_denominator, ratio.last_denominator) * ratio.steps <= max_denominator
    and ratio.first_numerator.abs() <= ratio.first_denominator * reciprocal.max_estimate
    and ratio.last_numerator.abs() <= ratio.last_denominator * reciprocal.max_estimate
}

// Fills `out` with the coordinates of the pixels that start at `from`.
pub simd fn fill(ratio: Ratio, from: Size, edit out: [Int]) {
  require fits(ratio), out.size >= width, from + out.size - 1 <= ratio.steps
  tested claim every at, coordinate in out { ratio.has_coordinate(from + at, coordinate) }

  line = Line(ratio)
  var done: Size = 0
  while done + width <= out.size {
    decreases out.size - done

    done += if done + min_walk <= out.size and line.is_calm(from + done) {
      walk_rows(line, from + done, edit out[done..])
    } else {
      divide_rows(line, from + done, edit out[done..min(done + stretch, out.size)])
    }
  }

  // The last few pixels get a row that overlaps the one before.
  last = out.size - width
  if done < out.size { _ = divide_rows(line, from + last, edit out[last..]) }
}

// A Ratio in the types that vectors have.
type Line {
  numerator: Int,  // This and its slope have only their low 64 bits.
  numerator_slope: Int,
  denominator: Int,
  denominator_slope: Int,
  first: (F64, F64),  // An endpoint's numerator and denominator.
  last: (F64, F64),
  steps: F64,
  curvature: F64,  // Over a denominator's cube, this is how much a lane's change changes in a row.
}

inline fn Line.new(ratio: Ratio) -> Line {
  cross =
    ratio.last_numerator * ratio.first_denominator - ratio.first_numerator * ratio.last_denominator
  curvature = 2.0 * reciprocal.to_float(cross) * F64(ratio.steps) * F64(ratio.denominator_slope())
  Line {
    numerator: Int.wrap(ratio.numerator_at(0)),
    numerator_slope: Int.wrap(ratio.numerator_slope()),
    denominator: Int(ratio.denominator_at(0)),
    denominator_slope: ratio.denominator_slope(),
    first: (reciprocal.to_float(ratio.first_numerator), F64(Int(ratio.first_denominator))),
    last: (reciprocal.to_float(ratio.last_numerator), F64(Int(ratio.last_denominator))),
    steps: F64(ratio.steps),
    curvature: curvature.abs() * F64(width * width),
  }
}

// Says whether a walk that starts at this pixel will seldom need more than one correction. A walk
// may only start where this holds, since it's also what keeps the first bends within 64 bits.
inline fn Line.is_calm(self, from: Size) -> Bool {
  farthest = if @denominator_slope < 0 { from + 2 * width - 1 } else { from }
  denominator = F64(@denominator + @denominator_slope * farthest)
  4.0 * @curvature <= denominator * denominator * denominator
}

// The numbers at eight pixels in a row.
type Row { numerators: [Int; width], denominators: [Int; width], pixels: [F64; width] }

type Divisions { quotients: [Int; width], remainders: [Int; width] }

const float_offsets: [F64; width] = [0.0, 1.0, 2.0, 3.0, 4.0, 5.0, 6.0, 7.0]

inline fn Row.new(line: Line, from: Size) -> Row {
  var numerators = [0; width], denominators = [0; width], pixels = [0.0; width]
  start = F64(from)
  for k in 0..width {
    numerators[k] = line.numerator +% line.numerator_slope *% (from +% k)
    denominators[k] = line.denominator +% line.denominator_slope *% (from +% k)
    pixels[k] = start + float_offsets[k]
  }

  Row { numerators, denominators, pixels }
}

inline fn Row.advance(edit self, line: Line) {
  for k in 0..width {
    @numerators[k] = @numerators[k] +% line.numerator_slope *% width
    @denominators[k] = @denominators[k] +% line.denominator_slope *% width
    @pixels[k] += F64(width)
  }
}

// Works as `reciprocal.divide` does, with one correction for each pixel.
inline fn Row.divide(self, line: Line) -> Divisions {
  var quotients = [0; width], remainders = [0; width]
  for k in 0..width {
    // A blend of the endpoints is as accurate at the far end as at the near one. Adding up slopes
    // would carry the rounding error of a large numerator to where the denominator is small.
    (behind, ahead) = (@pixels[k], line.steps - @pixels[k])
    numerator = line.first.0 * ahead + line.last.0 * behind
    denominator = line.first.1 * ahead + line.last.1 * behind
    guess = reciprocal.nearest(numerator * (1.0 / denominator))

    excess = @numerators[k] -% guess *% @denominators[k]
    borrow = if excess < 0 { -1 } else { 0 }
    quotients[k] = guess +% borrow
    remainders[k] = excess +% (borrow & @denominators[k])
  }

  Divisions { quotients, remainders }
}

inline fn store(coordinates: [Int; width], edit out: [Int], at: Size) {
  require at + width <= out.size

  for k in 0..width { out[at + k] = coordinates[k] }
}

// Fills as many whole rows as `out` has room for, and returns how many pixels that is.
inline fn divide_rows(line: Line, from: Size, edit out: [Int]) -> Size {
  var row = Row(line, from), at: Size = 0
  while at + width <= out.size {
    store(row.divide(line).quotients, edit out, at)
    row.advance(line)
    at += width
  }

  at
}

// Each lane does what a Walker does, in steps of eight pixels, and with one correction at most.
type Walk {
  coordinates: [Int; width],
  remainders: [Int; width],
  changes: [Int; width],
  bends: [Int; width],
  denominators: [Int; width],  // These and the predicted remainders are for the next row.
  predictions: [Int; width],
  slope: Int,
}

// Starts from two rows, given the denominators of the second.
inline fn Walk.new(
  first: Divisions,
  second: Divisions,
  denominators: [Int; width],
  slope: Int,
) -> Walk {
  var changes = [0; width], bends = [0; width], next = [0; width], predictions = [0; width]
  for k in 0..width {
    changes[k] = second.quotients[k] -% first.quotients[k]
    bends[k] = changes[k] *% (2 *% slope)
    next[k] = denominators[k] +% slope
    predictions[k] = 2 *% second.remainders[k] -% first.remainders[k] -% bends[k]
  }

  Walk {
    coordinates: second.quotients,
    remainders: second.remainders,
    changes,
    bends,
    denominators: next,
    predictions,
    slope,
  }
}

// Moves to the next row. Returns false if one correction wasn't enough for some lane, and then the
// walk is of no more use.
inline fn Walk.advance(edit self) -> Bool {
  var misses = 0
  for k in 0..width {
    (predicted, denominator) = (@predictions[k], @denominators[k])
    down = if predicted < 0 { -1 } else { 0 }
    up = if denominator > predicted { 0 } else { -1 }
    remainder = predicted +% (down & denominator) -% (up & denominator)
    misses |= Int((remainder < 0) | (remainder >= denominator)) << k

    // The next prediction is 2 * remainder - the last remainder - the new bend. It's worked out
    // from the uncorrected values so that the next row doesn't have to wait for those.
    next = denominator +% @slope
    uncorrected = predicted +% predicted -% (@remainders[k] +% @bends[k])
    @predictions[k] = uncorrected +% (down & (next +% next)) -% (up & (next +% next))

    @changes[k] = @changes[k] +% down -% up
    @bends[k] = @bends[k] -% (down & (2 *% @slope)) +% (up & (2 *% @slope))
    @coordinates[k] = @coordinates[k] +% @changes[k]
    @remainders[k] = remainder
    @denominators[k] = next
  }

  misses == 0
}

// Fills whole rows until `out` is full or a prediction misses, and returns how many pixels that is.
inline fn walk_rows(line: Line, from: Size, edit out: [Int]) -> Size {
  require out.size >= 2 * width

  var row = Row(line, from)
  first = row.divide(line)
  row.advance(line)
  second = row.divide(line)
  store(first.quotients, edit out, 0)
  store(second.quotients, edit out, width)

  var walk = Walk(first, second, row.denominators, line.denominator_slope *% width)
  var at: Size = 2 * width
  while at + width <= out.size and walk.advance() {
    store(walk.coordinates, edit out, at)
    at += width
  }

  at
}
