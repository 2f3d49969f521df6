// A block of a span that isn't narrow. It starts from an exact quotient and a 128-bit remainder, so
// its lanes only have to find how far the coordinate moves from there.
part proofs/stretch

import ./corrections { corrections }
import ./exact { Exact, is_the_same_line, stays_between }
import ./limb { limb_bits }
import ./proofs/integers { is_at_most, magnitude }
import ./proofs/lanes as lane_proofs { Course, max_distance }
import ./proofs/near
import ./proofs/scales { is_about, max_float_scale, max_weight, rounding }
import ./proofs/wrapping { is_int }
import ./ratio { Ratio, fits_in_an_int, is_divisible_at }
import ./reciprocal { is_converted, to_float }
import ./rows { Line, Row, Task, block_size, is_low, is_tracked, rows_per_block, store, width }
import ./walk { Walk, history_size, is_calm, is_steady }

// No line with a larger denominator or slope could pass the tests of its scale.
const max_divided = i128(1) << 110

// A walk of two limbs has room for four times this, and the denominator may grow during a block.
const max_walked_denominator = i128(1) << (58 + limb_bits)

// A span as it's seen from one pixel. The coordinate k pixels on is `base` plus the line's
// quotient.
pub data Stretch { base: Int, line: Line<i128> }

pub spec fn Stretch.exact(self) -> Exact {
  Exact {
    numerator: @line.numerator,
    numerator_slope: @line.numerator_slope,
    denominator: @line.denominator,
    denominator_slope: @line.denominator_slope,
  }
}

// Says that this is how a span is seen from a pixel.
pub spec fn Stretch.is_of(self, ratio: Ratio, pixel: Int) -> Bool {
  0 <= pixel <= ratio.steps
    and @exact() == ratio.exact().seen_from(pixel, @base)
    and @exact().has_quotient(0, 0)
    and @line.denominator <= 1 << 119
    and is_at_most(@line.numerator_slope, 5 << 124)
    and @is_bounded()
}

// Says that nothing that's done with the line in one block can overflow.
pub spec fn Stretch.is_bounded(self) -> Bool {
  0 <= @line.numerator <= 1 << 119
    and is_at_most(@line.numerator_slope, 3 << 125)
    and is_at_most(@line.denominator_slope, (1 << 63) - 1)
}

// Says that the first `count` pixels can be divided.
pub spec fn Stretch.reaches(self, count: Int) -> Bool {
  1 <= count <= block_size
    and @is_bounded()
    and @line.denominator >= 1
    and @exact().denominator_at(count - 1) >= 1
}

// Says that a block starts with the first `count` coordinates, or their low 64 bits.
pub spec fn Stretch.has_pixels(self, count: Int, block: [Int]) -> Bool {
  walk.has_pixels(@course(count), 0, block)
}

// Says that these are the coordinates of the pixels just before this one.
pub spec fn Stretch.has_history(self, history: [Int]) -> Bool {
  @exact().has_quotient(0, 0)
    and every k in 0..history.size { @exact().has_quotient(k - history.size, history[k] - @base) }
}

spec fn Stretch.course(self, count: Int) -> Course {
  Course { exact: @exact(), limbs: 2, base: @base, first: -history_size, pixel: 0, last: count - 1 }
}

pub inline fn Stretch.new(ratio: Ratio, pixel: Size) -> Stretch {
  require pixel <= ratio.steps
  claim result.is_of(ratio, pixel) and ratio.has_coordinate(pixel, result.base)
  claim corrections() <= 1

  proof is_divisible_at(ratio, pixel)
  division = ratio.divide_at(pixel)
  line = Line {
    numerator: division.remainder,
    numerator_slope: ratio.numerator_slope() - i128(division.quotient) * ratio.denominator_slope(),
    denominator: ratio.denominator_at(pixel),
    denominator_slope: i128(ratio.denominator_slope()),
  }

  Stretch { base: division.quotient, line }
}

// Finds the first `count` coordinates, and leaves numbers that mean nothing after them. Returns
// false and changes nothing if floats can't estimate them well enough.
pub inline fn Stretch.divide(self, count: Size, edit block: [Int; block_size]) -> Bool {
  require 1 <= count <= block_size
  proved require @reaches(count)
  claim if result { @has_pixels(count, block) } else { block == old block }
  claim corrections() <= block_size and (result or corrections() == 0)

  margin = @margin(count) else return false
  (low, float) = (@low_line(), @float_line())
  spec task = @task(count)
  var row = Row(low, float, 0)
  for index in 0..rows_per_block {
    invariant corrections() <= index * width
    invariant row.is_at(low, float, 0, index) and @has_pixels(count, block[..index * width])

    store(row.divide_wide(@base, margin, proof_only(task)), edit block, index * width)
    row.advance(low, float)
  }

  true
}

inline fn Stretch.low_line(self) -> Line<Int> {
  claim is_low(result, @exact())

  @line.map(it => Int.wrap(it))
}

inline fn Stretch.float_line(self) -> Line<F64> { @line.map(it => to_float(it)) }

// Returns how far the first `count` estimates can be from the truth, unless that's too far.
inline fn Stretch.margin(self, count: Size) -> F64? {
  require 1 <= count <= block_size
  proved require @reaches(count)
  claim if result is some(margin) {
    @task(count).has_margin(margin)
      and every pixel in 0..count { @task(count).is_estimated(@float_line(), pixel) }
  }

  (first, slope) = (@line.denominator, @line.numerator_slope.abs())
  if first > max_divided or slope > max_divided { return none }
  last = first + i128(Int.wrap(@line.denominator_slope)) * (count - 1)
  (least, most) = (min(first, last), max(first, last))
  largest = @line.numerator + slope * (count - 1) + least
  prove least == @least(count) and most == @task(count).most and largest == @largest(count)

  (low, high) = (to_float(least), to_float(most))
  reach = to_float(largest)
  scale = reach / low * (high / low)
  if not (scale <= max_float_scale and scale * high <= max_weight) { return none }
  prove every pixel in 0..count {
    @task(count).is_estimated(@float_line(), pixel)
      and scales.is_margin(
        rounding * scale,
        @task(count).quotient * most,
        @exact().denominator_at(pixel),
      )
  } by {
    is_estimated(self, count, pixel, reach, low, high)
  }

  rounding * scale
}

// Replaces a block with the one that starts here, given that its first `known` coordinates are
// those just before. Only the first `count` pixels are in the span. Returns false, and may spoil
// the block, if they move too quickly to predict.
pub inline fn Stretch.predict(
  self,
  count: Size,
  known: Size,
  edit block: [Int; block_size],
) -> Bool {
  require history_size <= known <= block_size
  proved require @reaches(count) and @has_history(block[known - history_size..known])
  claim if result { @has_pixels(count, block) }
  claim corrections() <= block_size

  if not @can_predict(block[known - history_size..known]) { return false }
  proof may_walk(self, count, block[known - history_size..known])
  var lanes =
    Walk(@base, @limbs(), 0, block[known - history_size..known], proof_only(@course(count)))
  lanes.predict(edit block)
}

inline fn Stretch.can_predict(self, history: [Int]) -> Bool {
  require history.size == history_size

  @line.denominator <= max_walked_denominator
    and -max_distance <= i128(history[0]) - @base <= max_distance
    and is_calm(@float_line(), 0)
    and is_steady(history, Int.wrap(@line.denominator_slope), 4 * max_walked_denominator)
}

inline fn Stretch.limbs(self) -> [Line<Int>; 2] {
  claim every count in 1..=block_size {
    is_low(result[0], @course(count).line(0)) and is_low(result[1], @course(count).line(1))
  }

  [
    @line.map(it => Int.wrap(it) & ((1 << limb_bits) - 1)),
    @line.map(it => Int.wrap(it >> limb_bits)),
  ]
}
