// Spans whose remainders fit in 64 bits, as those of nearly every span on a real screen do.
import ./ratio { Ends }
import ./rows { Line, Row, block_size, rows_per_block, store, width }
import ./walk { Walk, history_size, is_calm }

// This leaves a walk room for a prediction that's several denominators out.
const max_denominator = F64(1 << 59)

// An estimate's roundings add up to less than 40 parts in 2^53 of the largest numerator over the
// least denominator, times the ratio of the denominators. Up to here, that's less than a half.
const max_scale = F64(1 << 46)

// A span's numbers in the types that vectors have. They're of no use unless it `fits`.
pub type Narrow { low: Line<Int>, pub readonly float: Line<F64>, pub readonly fits: Bool }

pub inline fn Narrow.new(ends: Ends) -> Narrow {
  // Negative denominators have every sign flipped. Only the low 64 bits are wanted.
  sign = (ends.first_denominator >> 63) | 1
  low = Line {
    numerator: ends.first_numerator *% sign *% ends.steps,
    numerator_slope: (ends.last_numerator -% ends.first_numerator) *% sign,
    denominator: ends.first_denominator *% sign *% ends.steps,
    denominator_slope: (ends.last_denominator -% ends.first_denominator) *% sign,
  }

  (first_numerator, last_numerator) = (F64(ends.first_numerator), F64(ends.last_numerator))
  (first, last) = (F64(ends.first_denominator).abs(), F64(ends.last_denominator).abs())
  steps = F64(ends.steps)
  float = Line {
    numerator: first_numerator * (steps * F64(sign)),
    numerator_slope: (last_numerator - first_numerator) * F64(sign),
    denominator: first * steps,
    denominator_slope: last - first,
  }

  (least, most) = (first.min_ignoring_nan(last), first.max_ignoring_nan(last))
  largest = first_numerator.abs() + last_numerator.abs() + least
  fits = (most * steps <= max_denominator) & (largest * most <= max_scale * least * least)
  Narrow { low, float, fits }
}

// Fills `out` with the coordinates of the pixels that start at `from`.
pub simd fn Narrow.fill(self, from: Size, edit out: [Int]) {
  if out.is_empty() { return }
  if out.size < width {
    // Storing the last pixel several times is quicker than a loop whose end is mispredicted.
    coordinates = Row(@low, @float, from).divide()
    for k in 0..width - 1 {
      at = min(k, out.size - 1)
      out[at] = coordinates[at]
    }

    return
  }

  last = out.size - width
  var at: Size = 0
  loop {
    decreases last - at

    var row = Row(@low, @float, from + at)
    end = min(at + block_size, last)
    while at < end {
      store(row.divide(), edit out, at)
      row.advance(@low, @float)
      at += width
    }

    if at >= last { break }
    if at + block_size <= out.size and is_calm(@float, from + at) {
      var lanes = Walk(0, [@low], from + at, out[at - history_size..at])
      while at + block_size <= out.size and lanes.predict(edit out[at..at + block_size]) {
        at += block_size
      }
    }
  }

  // The last few pixels get a row that overlaps the one before.
  store(Row(@low, @float, from + last).divide(), edit out, last)
}

// Replaces a block with the one that starts at `from`, given that its first `known` coordinates are
// those just before that pixel. Whatever is past the span's end is worked out too, and means
// nothing, since that takes less time than a mispredicted branch would.
pub simd fn Narrow.refill(self, from: Size, known: Size, edit block: [Int; block_size]) {
  require known <= block_size

  if known >= history_size and is_calm(@float, from) {
    var lanes = Walk(0, [@low], from, block[known - history_size..known])
    if lanes.predict(edit block) { return }
  }

  @divide(from, edit block)
}

// Fills a block as `refill` does, without predicting.
pub inline fn Narrow.divide(self, from: Size, edit block: [Int; block_size]) {
  var row = Row(@low, @float, from)
  for index in 0..rows_per_block {
    store(row.divide(), edit block, index * width)
    row.advance(@low, @float)
  }
}
