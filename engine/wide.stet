// Spans that aren't narrow. Each block starts from an exact quotient and a 128-bit remainder, so
// its lanes only have to find how far the coordinate moves from there.
import ./exact { Exact }
import ./limb { limb_bits }
import ./proofs/lanes as lane_proofs { Course, max_distance }
import ./ratio { Ends, Ratio }
import ./reciprocal { to_float }
import ./rows { Line, Row, block_size, is_low, rows_per_block, store, width }
import ./walk { Walk, history_size, is_calm, is_steady }
import ./walker

// An estimate's roundings add up to less than this part of the scale that narrow.stet describes.
const rounding = 1.0 / F64(1 << 47)

// A walk of two limbs has room for four times this, and the denominator may grow during a block.
const max_walked_denominator = i128(1) << (58 + limb_bits)

// How many pixels `fill` walks one at a time before it tries vectors again.
const single_walk = 16 * block_size

// A span as it's seen from one pixel. The coordinate k pixels on is `base` plus the line's
// quotient.
pub data Stretch { base: Int, line: Line<i128> }

pub spec fn Stretch.exact(self) -> Exact {
  Exact {
    numerator: @line.numerator,
    numerator_slope: @line.numerator_slope,
    denominator: @line.denominator,
    denominator_slope: @line.denominator_slope,
  }
}

// Says that the first `count` pixels have positive denominators, and what bounds the line's
// numbers.
pub spec fn Stretch.is_positive(self, count: Size) -> Bool {
  1 <= count <= block_size
    and 0 <= @line.numerator <= 1 << 119
    and -(1 << 63) < @line.denominator_slope < 1 << 63
    and @line.denominator >= 1
    and @exact().denominator_at(count - 1) >= 1
}

pub inline fn Stretch.new(ratio: Ratio, pixel: Size) -> Stretch {
  require pixel <= ratio.steps

  division = ratio.divide_at(pixel)
  line = Line {
    numerator: division.remainder,
    numerator_slope: ratio.numerator_slope() - i128(division.quotient) * ratio.denominator_slope(),
    denominator: ratio.denominator_at(pixel),
    denominator_slope: i128(ratio.denominator_slope()),
  }

  Stretch { base: division.quotient, line }
}

// Finds the first `count` coordinates, and leaves numbers that mean nothing after them. Returns
// false and changes nothing if floats can't estimate them well enough.
pub inline fn Stretch.divide(self, count: Size, edit block: [Int; block_size]) -> Bool {
  require 1 <= count <= block_size

  (low, float) = (@line.map(it => Int.wrap(it)), @line.map(it => to_float(it)))
  last = float.denominator + float.denominator_slope * F64(count - 1)
  (least, most) =
    (float.denominator.min_ignoring_nan(last), float.denominator.max_ignoring_nan(last))
  largest = float.numerator.abs() + float.numerator_slope.abs() * F64(count - 1) + least.abs()
  margin = rounding * largest * most / (least * least)
  if not (margin <= 0.25 and margin * most <= F64(1 << 61)) { return false }

  var row = Row(low, float, 0)
  for index in 0..rows_per_block {
    store(row.divide_wide(@base, margin), edit block, index * width)
    row.advance(low, float)
  }

  true
}

// Says that these are the coordinates from `from` pixels on, as far as `last`.
pub spec fn Stretch.has_pixels(self, from: Int, last: Int, coordinates: [Int]) -> Bool {
  walk.has_pixels(@course(last), from, coordinates)
}

spec fn Stretch.course(self, last: Int) -> Course {
  Course { exact: @exact(), limbs: 2, base: @base, first: -history_size, pixel: 0, last }
}

// Replaces a block with the one that starts here, given that its first `known` coordinates are
// those just before. Only the first `count` pixels are in the span. Returns false, and may spoil
// the block, if they move too quickly to predict.
inline fn Stretch.predict(self, count: Size, known: Size, edit block: [Int; block_size]) -> Bool {
  require history_size <= known <= block_size
  proved require @is_positive(count)
    and @has_pixels(-history_size, count - 1, block[known - history_size..known])
  claim if result { @has_pixels(0, count - 1, block) }

  history = block[known - history_size..known]
  is_walkable = @line.denominator <= max_walked_denominator
    and is_near(history[0] -% @base)
    and is_near(history[history_size - 1] -% @base)
    and is_calm(@line.map(it => to_float(it)), 0)
    and is_steady(history, Int.wrap(@line.denominator_slope), 4 * max_walked_denominator)
  if not is_walkable { return false }

  low = @line.map(it => Int.wrap(it) & ((1 << limb_bits) - 1))
  high = @line.map(it => Int.wrap(it >> limb_bits))
  spec course = @course(count - 1)
  prove course.exact.denominator_at(-history_size) >= 1
  prove every pixel in -history_size..count { course.is_walkable_at(pixel) }
  prove is_low(low, course.line(0)) and is_low(high, course.line(1))
  var lanes = Walk(@base, [low, high], 0, history, proof_only(course))
  lanes.predict(edit block)
}

inline fn is_near(distance: Int) -> Bool { -max_distance <= distance <= max_distance }

// Replaces a block's first `count` coordinates with those that start at `from`, given that its
// first `known` are those just before that pixel.
pub fn refill(ends: Ends, from: Size, count: Size, known: Size, edit block: [Int; block_size]) {
  if not try_vectors(ends, from, count, known, edit block) {
    walker.fill(ends.ratio(), from, edit block[..count])
  }
}

// Fills `out` with the coordinates of the pixels that start at `from`.
pub fn fill(ends: Ends, from: Size, edit out: [Int]) {
  require from + out.size - 1 <= ends.steps

  var block = [0; block_size], at: Size = 0, known: Size = 0
  while at < out.size {
    decreases out.size - at

    count = min(out.size - at, block_size)
    if try_vectors(ends, from + at, count, known, edit block) {
      out[at..at + count].copy_from(block[..count])
      (at, known) = (at + count, count)
    } else {
      end = min(at + single_walk, out.size)
      walker.fill(ends.ratio(), from + at, edit out[at..end])
      (at, known) = (end, 0)
    }
  }
}

// Does what `refill` does, unless the numbers are too large for vectors.
simd fn try_vectors(
  ends: Ends,
  from: Size,
  count: Size,
  known: Size,
  edit block: [Int; block_size],
) -> Bool {
  require 1 <= count <= block_size, from + count - 1 <= ends.steps, known <= block_size

  stretch = Stretch(ends.ratio(), from)
  (known >= history_size and stretch.predict(count, known, edit block))
    or stretch.divide(count, edit block)
}
