// Finds runs up to a block's worth at a time. Where a texel covers several pixels, it turns the
// span around, and works out the pixel where each texel ends. Elsewhere, and in a span's last
// block, it compares each pixel's coordinate with the next one's.
part proofs/marks

import ./bounds { Bounds, Clamped, unbounded }
import ./corrections { corrections }
import ./proofs/turning { Turn }
import ./proofs/wrapping
import ./ratio { Ratio, are_the_quotients, is_the_quotient, moves_one_way }
import ./reciprocal
import ./rows { Line, block_size }
import ./source { Source }
import ./stretch { Stretch }

type Items = [Int; block_size]

// Some runs in a row. Each set bit of `marks` picks out one's coordinate and the pixel just past
// it.
pub type Batch {
  marks: u64,
  coordinates: Items,
  stops: Items,
  origin: Size?,  // If the coordinates are those of consecutive pixels, this is the first pixel.
}

// Says that these are the runs that start at `pixel`, in a span of `size`.
pub spec fn Batch.is_exact(self, span: Clamped, pixel: Int, size: Int) -> Bool {
  opaque
  @has_runs(span, 0, pixel, size)
    and if @origin is some(origin) {
      origin <= pixel <= origin + block_size and @has_pixels(span, origin, size)
    }
}

spec fn Batch.has_runs(self, span: Clamped, k: Int, start: Int, size: Int) -> Bool {
  decreases block_size - k

  if k < 0 or k >= block_size { return true }
  if not is_marked(@marks, k) { return @has_runs(span, k + 1, start, size) }
  span.has_run(start, @stops[k], @coordinates[k], size) and @has_runs(span, k + 1, @stops[k], size)
}

spec fn Batch.has_pixels(self, span: Clamped, origin: Int, size: Int) -> Bool {
  every k in 0..block_size {
    @stops[k] == origin + k + 1
      and if origin + k < size { span.has_coordinate(origin + k, @coordinates[k]) }
  }
}

spec fn is_marked(marks: u64, k: Int) -> Bool { 0 <= k < block_size and (marks >> k) & 1 == 1 }

// Where a reader is in a span of `size`.
pub spec data Position { span: Clamped, pixel: Int, size: Int }

pub inline fn Batch.new() -> Batch {
  claim result.is_empty() and result.is_blank()

  Batch { marks: 0, coordinates: [0; block_size], stops: [0; block_size], origin: none }
}

pub spec fn Batch.is_blank(self) -> Bool { @marks == 0 and @origin is none }

pub inline fn Batch.is_empty(self) -> Bool { @marks == 0 }

// Removes the first run, and returns its coordinate and the pixel just past it.
pub inline fn Batch.pop(edit self, at: ProofOnly<Position>) -> (Int, Int) {
  proved require @marks != 0 and @is_exact(at.span, at.pixel, at.size)
  claim at.span.has_run(at.pixel, result.1, result.0, at.size)
  claim @is_exact(at.span, result.1, at.size)

  if @is_empty() { panic("a batch that has just been found has a run") }
  spec before = self
  k = @marks.trailing_zeros()
  @marks &= @marks - 1
  proof pops(before, self, at.span, k, at.pixel, at.size)
  (@coordinates[k], @stops[k])
}

// Says that `from` is a pixel of a span of `size`, and that these are its runs from there on.
spec fn Batch.starts_at(self, source: Source, from: Int, size: Int) -> Bool {
  source.is_inside(from, size) and @is_exact(source.clamped(), from, size)
}

// Finds the run that starts at `from`, and usually more, in a time that doesn't grow with their
// sizes.
pub inline fn Batch.move_to(edit self, source: Source, from: Size, size: Size) {
  require from < size
  proved require @starts_at(source, from, size)
  claim @starts_at(source, from, size) and not @is_empty()
  claim corrections() <= 4 * block_size + 1

  if source.narrow.fits and size - from <= block_size {
    @find_last(source, from, size)
  } else {
    @find(source, from, size)
  }
}

// Most spans have only one block, which is quicker to divide than to choose a way for.
simd fn Batch.find_last(edit self, source: Source, from: Size, size: Size) {
  require from < size <= from + block_size
  proved require source.is_inside(from, size) and source.narrow.fits
  claim @starts_at(source, from, size) and not @is_empty()
  claim corrections() <= block_size

  spec span = source.clamped()
  source.narrow.divide(from, edit @coordinates)
  proof are_the_quotients(span.ratio, from, @coordinates[..size - from])

  // If these two paths joined before the marking, the coordinates wouldn't stay in registers.
  if source.bounds == unbounded { return @mark_pixels(proof_only(span), from, size) }
  source.bounds.clamp_all(edit @coordinates)
  @mark_pixels(proof_only(span), from, size)
}

simd fn Batch.find(edit self, source: Source, from: Size, size: Size) {
  require from < size
  proved require @starts_at(source, from, size)
  claim @starts_at(source, from, size) and not @is_empty()
  claim corrections() <= 4 * block_size + 1

  // This makes a second copy of the search, in which the compiler knows the bounds. Sharing one
  // makes a steep span's runs a tenth slower.
  if source.bounds == unbounded { return @search(source, from, size) }
  @search(source, from, size)
}

// A pixel's quotient, and the coordinate that clamping makes of it.
data Value { quotient: Int, coordinate: Int }

inline fn value_of(quotient: Int, bounds: Bounds) -> Value {
  Value { quotient, coordinate: bounds.clamp(quotient) }
}

// The coordinate only moves one way. So from here it stays to the span's end, or waits at a bound
// for the quotient to come inside, or moves with the quotient.
inline fn Batch.search(edit self, source: Source, from: Size, size: Size) {
  require from < size
  proved require @starts_at(source, from, size)
  claim @starts_at(source, from, size) and not @is_empty()
  claim corrections() <= 4 * block_size + 1

  ratio = source.ends.to_ratio()
  here = Stretch(ratio, from)
  first = value_of(here.base, source.bounds)
  last = value_of(if size == 1 { here.base } else { source.ends.last_quotient() }, source.bounds)
  prove first.quotient == ratio.quotient(from) and last.quotient == ratio.quotient(size - 1) by {
    is_the_quotient(ratio, from)
    is_the_quotient(ratio, size - 1)
  }

  spec at = Position { span: source.clamped(), pixel: from, size }
  if first.coordinate == last.coordinate {
    @keep_one(first.coordinate, size, proof_only(at))
  } else if first.coordinate != first.quotient {
    stop = bound_stop(ratio, first.coordinate, last.coordinate, proof_only(at))
    @keep_one(first.coordinate, stop, proof_only(at))
  } else {
    @find_moving(source, from, size, here, last)
  }
}

// Finds runs by their pixels if the span is steep, and otherwise by their texels. It takes the
// stretch at `from`, whose quotient is inside the bounds, and the last pixel's value.
inline fn Batch.find_moving(
  edit self,
  source: Source,
  from: Size,
  size: Size,
  here: Stretch,
  last: Value,
) {
  spec span = source.clamped()

  require from < size
  proved require @starts_at(source, from, size) and here.is_of(span.ratio, from)
  proved require span.ratio.quotient(from) == here.base and span.has_coordinate(from, here.base)
  proved require span.has_coordinate(size - 1, last.coordinate) and last.coordinate != here.base
  claim @starts_at(source, from, size) and not @is_empty()
  claim corrections() <= 4 * block_size

  base = here.base
  texels = (i128(last.coordinate) - base).abs()
  direction = if last.coordinate > base { 1 } else { -1 }
  spec rest = Turn { span, from, size, base, direction, texels }
  turned = turn(here, direction, from, proof_only(rest))
  proof unfold is_turned(turned, rest)

  // A block of pixels only has a whole run for certain if the first run is a single pixel. Texels
  // past the bounds count here, since clamping a span doesn't make it any less steep.
  starts_with_one_pixel = turned.line.numerator < turned.line.denominator
  if starts_with_one_pixel and (i128(last.quotient) - base).abs() > size - from {
    proof turning.is_first_run(rest, 0)
    @find_pixels(source, from, size, proof_only(base))
  } else {
    @find_texels(turned, base, direction, Int(min(texels, block_size)), size, proof_only(rest))
  }
}

// Returns where a run that starts outside the bounds ends, which is where the quotient has passed
// the nearer one. It takes that bound, and the span's last coordinate.
inline fn bound_stop(ratio: Ratio, bound: Int, last: Int, at: ProofOnly<Position>) -> Size {
  proved require ratio == at.span.ratio and 0 <= at.pixel < at.size == ratio.steps + 1
  proved require at.span.has_coordinate(at.pixel, bound) and bound != ratio.quotient(at.pixel)
  proved require at.span.has_coordinate(ratio.steps, last) and last != bound
  claim at.span.has_run(at.pixel, result, bound, at.size)
  claim never panics

  proof moves_one_way(ratio, 0, at.pixel, ratio.steps)
  ratio.crossing(if last > bound { bound + 1 } else { bound })
}

// Takes the stretch at pixel `from`, whose coordinate rises or falls by the span's end. Returns a
// stretch whose kth coordinate is the first pixel that has moved more than k texels from there.
//
// Until the coordinate moves, the remainder heads steadily for one end of 0..denominator, so the
// run lasts for the room that's left over its speed. Each further texel adds a denominator to the
// room.
inline fn turn(here: Stretch, direction: Int, from: Size, rest: ProofOnly<Turn>) -> Stretch {
  proved require here.is_of(rest.span.ratio, from) and rest.is_valid()
  proved require rest.from == from and rest.base == here.base and rest.direction == direction
  claim is_turned(result, rest)

  line = here.line
  (room, speed) = if direction > 0 {
    (line.denominator - 1 - line.numerator, line.numerator_slope - line.denominator_slope)
  } else {
    (line.numerator, -line.numerator_slope)
  }

  turned = Line {
    numerator: room,
    numerator_slope: line.denominator,
    denominator: speed,
    denominator_slope: -line.denominator_slope,
  }

  stretch = Stretch { base: from + 1, line: turned }
  proof unfold is_turned(stretch, rest)
  stretch
}

spec fn is_turned(turned: Stretch, rest: Turn) -> Bool {
  opaque
  rest.is_valid()
    and turned.is_bounded()
    and turned.base == rest.from + 1
    and turned.exact() == rest.line()
}

// Returns where the first texel ends, without vectors.
inline fn first_stop(turned: Stretch, rest: ProofOnly<Turn>) -> Int {
  proved require is_turned(turned, rest)
  claim rest.span.has_run(rest.from, result, rest.base, rest.size)

  proof unfold is_turned(turned, rest)
  (room, speed) = (turned.line.numerator, turned.line.denominator)
  proof turning.can_divide_first(rest, room, speed)
  more = if room < speed { 0 } else { reciprocal.divide(room, speed).quotient }
  proof turning.is_first_run(rest, more)
  turned.base + more
}

// Finds the runs of the next `count` texels, or just the first if the numbers are too large for
// vectors.
inline fn Batch.find_texels(
  edit self,
  turned: Stretch,
  base: Int,
  direction: Int,
  count: Size,
  size: Size,
  rest: ProofOnly<Turn>,
) {
  require 1 <= count <= block_size
  proved require is_turned(turned, rest) and count == min(rest.texels, block_size)
  proved require base == rest.base and direction == rest.direction and size == rest.size
  claim @is_exact(rest.span, rest.from, size) and not @is_empty()
  claim corrections() <= block_size

  proof {
    unfold is_turned(turned, rest)
    turning.is_left(rest, 0)
    turning.is_left(rest, count - 1)
  }

  if not turned.divide(count, edit @stops) {
    spec at = Position { span: rest.span, pixel: rest.from, size }
    return @keep_one(base, first_stop(turned, proof_only(rest)), proof_only(at))
  }

  spec divided = @stops

  // The last texel stops where the span does. Past it, a coordinate may wrap, and is never marked.
  for k in 0..block_size {
    @coordinates[k] = base +% direction *% k
    @stops[k] = if k < count { @stops[k] } else { size }
  }

  prove every k in 0..block_size { rest.stops_at(k, @stops[k]) and @stops[k] > rest.from } by {
    if k < count {
      more = divided[k] -% turned.base
      turning.stops_after(rest, k, more)
    } else {
      turning.stops_at_an_end(rest, k)
    }
  }

  // A texel that stops where the one before it did has no pixels.
  changed = changes(@stops)
  @marks = (changed << 1) | 1
  @origin = none
  proof has_texel_runs(self, rest)
}

inline fn Batch.keep_one(edit self, coordinate: Int, stop: Int, at: ProofOnly<Position>) {
  proved require at.span.has_run(at.pixel, stop, coordinate, at.size)
  claim @is_exact(at.span, at.pixel, at.size) and not @is_empty()

  (@marks, @origin) = (1, none)
  (@coordinates[0], @stops[0]) = (coordinate, stop)
}

// Finds the runs that end in a block of pixels, the first of which is a run by itself.
inline fn Batch.find_pixels(
  edit self,
  source: Source,
  from: Size,
  size: Size,
  first: ProofOnly<Int>,
) {
  require from < size
  proved require @starts_at(source, from, size)
  proved require from + 1 < size and source.clamped().has_run(from, from + 1, first, size)
  claim @starts_at(source, from, size) and not @is_empty()
  claim corrections() <= 4 * block_size

  known = if @origin is some(origin) { from - origin } else { 0 }
  source.refill(from, size, known, edit @coordinates)
  @mark_pixels(proof_only(source.clamped()), from, size)
}

// Marks the runs that end among the coordinates, which are those of the pixels from `from` on.
inline fn Batch.mark_pixels(edit self, span: ProofOnly<Clamped>, from: Size, size: Size) {
  require from < size
  proved require span.has_pixels(from, @coordinates[..min(size - from, block_size)])
  claim @is_exact(span, from, size)
  claim if size - from <= block_size or old @coordinates[0] != old @coordinates[1] {
    not @is_empty()
  }

  for k in 0..block_size { @stops[k] = from + k + 1 }
  @marks = changes(@coordinates)
  if size - from <= block_size {
    last = u64(1) << (size - from - 1)
    @marks = (@marks & (last - 1)) | last
  }

  @origin = from
  proof has_pixel_runs(self, span, from, size)
}

// Returns a bit for each item that differs from the next.
inline fn changes(items: Items) -> u64 {
  claim every k in 0..block_size {
    is_marked(result, k) == (k < block_size - 1 and items[k] != items[k + 1])
  }

  var marks: u64 = 0
  for k in 0..block_size - 1 {
    marks |= if items[k] != items[k + 1] { u64(1) << k } else { 0 }
  }

  marks
}
