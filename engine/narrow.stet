// Spans whose remainders fit in 64 bits, as those of nearly every span on a real screen do.
part proofs/narrow

import ./corrections { corrections }
import ./proofs/integers { magnitude }
import ./proofs/lanes as lane_proofs { Course, one_limb_limit }
import ./proofs/near { is_near }
import ./proofs/quotients
import ./proofs/scales { is_about, max_float_scale }
import ./proofs/wrapping { is_int }
import ./ratio { Ends }
import ./rows { Line, Row, Task, block_size, is_low, is_tracked, rows_per_block, store, width }
import ./walk { Walk, history_size, is_calm, is_steady }

// This leaves a walk room for a prediction that's several denominators out.
const max_denominator = F64(1 << 59)

// Up to here, an estimate is near enough for one correction. A span's scale is its largest
// numerator over its least denominator, times the ratio of its denominators.
const max_scale = 0.99 * max_float_scale

// A span's numbers in the types that vectors have. They're of no use unless it `fits`.
pub type Narrow {
  low: Line<Int>,
  pub readonly float: Line<F64>,
  pub readonly fits: Bool,
  pub readonly task: ProofOnly<Task>,
}
  claim if @fits {
    @task.is_given_by(@low, @float) and @task.most <= one_limb_limit
  }

// Says that this was made from these ends.
pub spec fn Narrow.is_of(self, ends: Ends) -> Bool {
  @task.exact == ends.ratio().exact() and @task.last == ends.steps
}

pub inline fn Narrow.new(ends: Ends) -> Narrow {
  claim result.is_of(ends)

  // Negative denominators have every sign flipped.
  sign = (ends.first_denominator >> 63) | 1
  (low, float, fits) = (low_line(ends, sign), float_line(ends, sign), is_narrow(ends))
  prove every pixel in 0..=ends.steps {
    if fits { task_of(ends).is_estimated(float, pixel) }
  } by {
    is_estimated(ends, sign, pixel)
  }

  Narrow { low, float, fits, task: proof_only(task_of(ends)) }
}

inline fn low_line(ends: Ends, sign: Int) -> Line<Int> {
  proved require sign == ends.first_denominator.sign()
  claim is_low(result, ends.ratio().exact())

  Line {
    numerator: ends.first_numerator *% sign *% ends.steps,
    numerator_slope: (ends.last_numerator -% ends.first_numerator) *% sign,
    denominator: ends.first_denominator *% sign *% ends.steps,
    denominator_slope: (ends.last_denominator -% ends.first_denominator) *% sign,
  }
}

inline fn float_line(ends: Ends, sign: Int) -> Line<F64> {
  (first_numerator, last_numerator) = (F64(ends.first_numerator), F64(ends.last_numerator))
  (first, last) = (F64(ends.first_denominator), F64(ends.last_denominator))
  Line {
    numerator: first_numerator * F64(sign) * F64(ends.steps),
    numerator_slope: (last_numerator - first_numerator) * F64(sign),
    denominator: first * F64(sign) * F64(ends.steps),
    denominator_slope: (last - first) * F64(sign),
  }
}

inline fn is_narrow(ends: Ends) -> Bool {
  claim if result { is_in_scale(ends) and task_of(ends).most <= one_limb_limit }

  (first, last) = (F64(ends.first_denominator).abs(), F64(ends.last_denominator).abs())
  (least, most) = (first.min_ignoring_nan(last), first.max_ignoring_nan(last))
  largest = F64(ends.first_numerator).abs() + F64(ends.last_numerator).abs() + least
  is_small = most * F64(ends.steps) <= max_denominator
  is_estimable = largest * most <= max_scale * least * least
  proof if is_small and is_estimable { tests_hold(ends, first, last, largest) }
  is_small & is_estimable
}

// Says that these are the coordinates from pixel `from` on, as far as the span goes.
pub spec fn Narrow.has_pixels(self, from: Int, coordinates: [Int]) -> Bool {
  every k in 0..coordinates.size {
    if from + k <= @task.last { @task.exact.has_quotient(from + k, coordinates[k]) }
  }
}

// Fills `out` with the coordinates of the pixels that start at `from`.
pub simd fn Narrow.fill(self, from: Size, edit out: [Int]) {
  require from + out.size <= Size.largest()
  proved require @fits and from + out.size - 1 <= @task.last
  claim @has_pixels(from, out)
  claim corrections() <= 2 * out.size + width

  if out.is_empty() { return }
  if out.size < width {
    // Storing the last pixel several times is quicker than a loop whose end is mispredicted.
    coordinates = Row(@low, @float, from).divide(@task)
    for k in 0..width - 1 {
      at = min(k, out.size - 1)
      out[at] = coordinates[at]
    }

    return
  }

  last = out.size - width
  var at: Size = 0
  loop {
    // A block that's predicted in vain always follows one that was only divided, which pays for it.
    invariant corrections() <= 2 * at
    decreases out.size - at

    at = @divide_block(from, at, edit out)
    if at >= last { break }
    if at + block_size <= out.size and @can_predict(from + at, out[at - history_size..at]) {
      at = @predict_blocks(from, at, edit out)
    }
  }

  // The last few pixels get a row that overlaps the one before.
  store(Row(@low, @float, from + last).divide(@task), edit out, last)
}

// Divides up to a block of `out` from `start` on, short of its last row, and returns where it ends.
inline fn Narrow.divide_block(self, from: Size, start: Size, edit out: [Int]) -> Size {
  require width <= out.size, start <= out.size
  require from + out.size <= Size.largest()
  proved require @fits and @has_pixels(from, out[..start])
  claim start <= result <= out.size and (result >= out.size - width or result == start + block_size)
  claim @has_pixels(from, out[..result])
  claim corrections() <= result - start

  var row = Row(@low, @float, from + start), at = start
  end = min(start + block_size, out.size - width)
  while at < end {
    invariant start <= at <= min(out.size, start + block_size)
      and at == start + width * row.place.rows
    invariant corrections() <= at - start

    store(row.divide(@task), edit out, at)
    row.advance(@low, @float)
    at += width
  }

  at
}

// Predicts whole blocks of `out` from `start` on, until one misses, and returns where they end.
inline fn Narrow.predict_blocks(self, from: Size, start: Size, edit out: [Int]) -> Size {
  require history_size <= start <= out.size
  require from + out.size <= Size.largest()
  proved require @fits and from + out.size - 1 <= @task.last
  proved require @has_pixels(from, out[..start])
  proved require @is_steady(out[start - history_size..start])
  claim start <= result <= out.size and @has_pixels(from, out[..result])
  claim corrections() <= result - start + block_size

  var lanes = @walk(from + start, out[start - history_size..start]), at = start
  while at + block_size <= out.size {
    invariant lanes.is_sound() and lanes.course == @course(from + at)

    if not lanes.predict(edit out[at..at + block_size]) { break }
    at += block_size
  }

  at
}

// Says whether to predict the block that starts at `from`, after these coordinates.
inline fn Narrow.can_predict(self, from: Size, history: [Int]) -> Bool {
  require history.size == history_size

  is_calm(@float, from) and is_steady(history, @low.denominator_slope, one_limb_limit)
}

// Says that a walk may start after these coordinates. `can_predict` tests that by `walk.is_steady`,
// which a `proved require` mustn't call (test/requires.sh).
spec fn Narrow.is_steady(self, history: [Int]) -> Bool {
  history.size == history_size
    and is_int(history[0])
    and is_int(history[history_size - 1])
    and magnitude((history[history_size - 1] -% history[0]) * @low.denominator_slope)
      <= one_limb_limit / 4
}

spec fn Narrow.course(self, pixel: Int) -> Course {
  Course { exact: @task.exact, limbs: 1, base: 0, first: 0, pixel, last: @task.last }
}

// Starts a walk at pixel `from`, given the coordinates just before it.
inline fn Narrow.walk(self, from: Size, history: [Int]) -> Walk<1> {
  require history.size == history_size
  proved require @fits and history_size <= from <= @task.last + 1
  proved require @has_pixels(from - history_size, history) and @is_steady(history)
  claim result.is_sound() and result.course == @course(from)

  spec course = @course(from)
  prove every pixel in 0..=@task.last { course.is_walkable_at(pixel) } by {
    is_walkable(course, @task, @float, pixel)
  }

  prove course.is_walkable_at(0) and course.is_walkable_at(1)
  proof {
    lane_proofs.is_small(course, from - history_size, history[0])
  }

  Walk(0, [@low], from, history, proof_only(course))
}

// Says that a block's first `known` coordinates are those just before pixel `from`.
pub spec fn Narrow.leads_to(self, from: Size, known: Size, block: [Int; block_size]) -> Bool {
  known <= min(from, block_size)
    and from <= @task.last
    and @has_pixels(from - known, block[..known])
}

// Replaces a block with the one that starts at `from`, given that its first `known` coordinates are
// those just before that pixel. Whatever is past the span's end is worked out too, and means
// nothing, since that takes less time than a mispredicted branch would.
pub simd fn Narrow.refill(self, from: Size, known: Size, edit block: [Int; block_size]) {
  require known <= block_size
  proved require @fits and @leads_to(from, known, block)
  claim @has_pixels(from, block)
  claim corrections() <= 2 * block_size

  if known >= history_size and @can_predict(from, block[known - history_size..known]) {
    var lanes = @walk(from, block[known - history_size..known])
    if lanes.predict(edit block) { return }
  }

  @divide(from, edit block)
}

// Fills a block as `refill` does, without predicting.
pub inline fn Narrow.divide(self, from: Size, edit block: [Int; block_size]) {
  proved require @fits
  claim @has_pixels(from, block)
  claim corrections() <= block_size

  var row = Row(@low, @float, from)
  for index in 0..rows_per_block {
    invariant corrections() <= index * width

    store(row.divide(@task), edit block, index * width)
    row.advance(@low, @float)
  }
}
