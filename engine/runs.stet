// Finds runs up to a block's worth at a time. Where a texel covers several pixels, it turns the
// span around, and works out the pixel where each texel ends. Elsewhere, and in a span's last
// block, it compares each pixel's coordinate with the next one's.
import ./blocks
import ./narrow { Narrow }
import ./ratio { Ends, Ratio }
import ./reciprocal
import ./rows { Line, block_size }
import ./stretch { Stretch }

type Items = [Int; block_size]

// Some runs in a row. Each set bit of `marks` picks out one's coordinate and the pixel just past
// it.
pub type Batch {
  marks: u64,
  coordinates: Items,
  stops: Items,
  origin: Size?,  // If the coordinates are those of consecutive pixels, this is the first pixel.
}

// Says that these are the runs that start at `pixel`, in a span of `size`.
pub spec fn Batch.is_exact(self, ratio: Ratio, pixel: Size, size: Size) -> Bool {
  @has_runs(ratio, 0, pixel, size)
    and if @origin is some(origin) {
      origin <= pixel <= origin + block_size and every k in 0..min(size - origin, block_size) {
        ratio.has_coordinate(origin + k, @coordinates[k])
      }
    }
}

spec fn Batch.has_runs(self, ratio: Ratio, k: Size, start: Int, size: Size) -> Bool {
  decreases block_size - k

  if k >= block_size { return true }
  if (@marks >> k) & 1 == 0 { return @has_runs(ratio, k + 1, start, size) }
  (coordinate, stop) = (@coordinates[k], @stops[k])
  start < stop <= size
    and ratio.has_coordinate(start, coordinate)
    and ratio.has_coordinate(stop - 1, coordinate)
    and (stop == size or not ratio.has_coordinate(stop, coordinate))
    and @has_runs(ratio, k + 1, stop, size)
}

pub inline fn Batch.new() -> Batch {
  Batch { marks: 0, coordinates: [0; block_size], stops: [0; block_size], origin: none }
}

pub inline fn Batch.is_empty(self) -> Bool { @marks == 0 }

// Removes the first run, and returns its coordinate and the pixel just past it.
pub inline fn Batch.pop(edit self) -> (Int, Int) {
  require not @is_empty()

  k = @marks.trailing_zeros()
  @marks &= @marks - 1
  (@coordinates[k], @stops[k])
}

// Finds the run that starts at `from`, and usually more, in a time that doesn't grow with their
// sizes.
pub inline fn Batch.move_to(edit self, ends: Ends, narrow: Narrow, from: Size, size: Size) {
  require from < size

  if narrow.fits and size - from <= block_size {
    @find_last(narrow, from, size)
  } else {
    @find(ends, narrow, from, size)
  }
}

// Most spans have only one block, which is quicker to divide than to choose a way for.
simd fn Batch.find_last(edit self, narrow: Narrow, from: Size, size: Size) {
  require from < size <= from + block_size
  proved require narrow.fits

  narrow.divide(from, edit @coordinates)
  @mark_pixels(from, size)
}

simd fn Batch.find(edit self, ends: Ends, narrow: Narrow, from: Size, size: Size) {
  require from < size

  // The coordinate only moves one way, so once it has its last value it stays there.
  here = Stretch(ends.ratio(), from)
  last = if size == 1 { here.base } else { ends.last_numerator.floor_div(ends.last_denominator) }
  if last == here.base { return @keep_one(last, size) }

  texels = (i128(last) - here.base).abs()
  direction = if last > here.base { 1 } else { -1 }
  turned = turn(here.line, direction, from)

  // A block of pixels only has a whole run for certain if the first run is a single pixel.
  is_single = turned.line.numerator < turned.line.denominator
  if is_single and texels > size - from {
    known = if @origin is some(origin) { from - origin } else { 0 }
    blocks.refill(ends, narrow, from, min(size - from, block_size), known, edit @coordinates)
    return @mark_pixels(from, size)
  }

  count = Int(min(texels, block_size))
  if not turned.divide(count, edit @stops) {
    if is_single { return @keep_one(here.base, from + 1) }
    more = reciprocal.divide(turned.line.numerator, turned.line.denominator).quotient
    return @keep_one(here.base, turned.base + more)
  }

  // The last texel stops where the span does. Past it, a coordinate may wrap, and is never marked.
  for k in 0..block_size {
    @coordinates[k] = here.base +% direction *% k
    @stops[k] = if k < count { @stops[k] } else { size }
  }

  // A texel that stops where the one before it did has no pixels.
  @marks = (changes(@stops) << 1) | 1
  @origin = none
}

// Takes the line at pixel `from`, whose coordinate rises or falls by the span's end. Returns a
// stretch whose kth coordinate is the first pixel that has moved more than k texels from there.
//
// Until the coordinate moves, the remainder heads steadily for one end of 0..denominator, so the
// run lasts for the room that's left over its speed. Each further texel adds a denominator to the
// room.
inline fn turn(line: Line<i128>, direction: Int, from: Size) -> Stretch {
  (room, speed) = if direction > 0 {
    (line.denominator - 1 - line.numerator, line.numerator_slope - line.denominator_slope)
  } else {
    (line.numerator, -line.numerator_slope)
  }

  turned = Line {
    numerator: room,
    numerator_slope: line.denominator,
    denominator: speed,
    denominator_slope: -line.denominator_slope,
  }

  Stretch { base: from + 1, line: turned }
}

inline fn Batch.keep_one(edit self, coordinate: Int, stop: Int) {
  (@marks, @origin) = (1, none)
  (@coordinates[0], @stops[0]) = (coordinate, stop)
}

// Marks the runs that end among the coordinates, which are those of the pixels from `from` on.
inline fn Batch.mark_pixels(edit self, from: Size, size: Size) {
  require from < size

  for k in 0..block_size { @stops[k] = from + k + 1 }
  @marks = changes(@coordinates)
  if size - from <= block_size {
    last = u64(1) << (size - from - 1)
    @marks = (@marks & (last - 1)) | last
  }

  @origin = from
}

// Returns a bit for each item that differs from the next.
inline fn changes(items: Items) -> u64 {
  var marks: u64 = 0
  for k in 0..block_size - 1 {
    marks |= if items[k] != items[k + 1] { u64(1) << k } else { 0 }
  }

  marks
}
