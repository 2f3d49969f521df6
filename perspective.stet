// Exact texture coordinates along a perspective span.
//
// This file has the calls that make, clamp and read a span, and then the terms that their claims
// use. projection.stet has the call that projects a wall. Importing this file gives both.

pub module

must be proved

part projection, geometry, engine/proofs/between, engine/proofs/projection

import ./engine/blocks { Block }
import ./engine/bounds { Bounds, is_level_between, unbounded }
import ./engine/corrections { corrections }
import ./engine/ratio { Ends, is_the_quotient }
import ./engine/runs { Batch, Position }
import ./engine/source { Source }

// One end of a span, where the coordinate is numerator / denominator. These are the two numbers
// that change steadily across the screen, such as u/z and 1/z on a common scale.
pub data Endpoint { numerator: Int, denominator: Int }

// One end of a wall, as a scene has it: a texture coordinate, and a distance in front of the eye.
pub data Corner { coordinate: i32, depth: i32 }

pub type Refusal =
  | denominator_reaches_zero
  | coordinate_too_large  // Only Int.min_value() / -1 is too large for an Int.

Refusal is Shown {
  fn text(self) -> Text {
    match self {
      :denominator_reaches_zero => "the span's denominator reaches zero"
      :coordinate_too_large => "the span has a coordinate that doesn't fit in an Int"
    }
  }
}

// A line of `size` pixels, numbered from 0. Each reader claims to keep within the source's bounds
// by plain comparisons, since Stet can't remove an importer's guard by a spec function such as
// `has`.
pub type Span { source: Source, pub readonly size: Size }
  where source.ends.steps == max(size - 1, 1)

// Makes the span whose first and last pixels are at these endpoints. A span of one pixel has just
// the first.
pub inline fn Span.new(first: Endpoint, last: Endpoint, size: Size) -> Span fails Refusal {
  claim fails == (first.denominator * last.denominator <= 0 or overflows(first) or overflows(last))
  claim (fails :denominator_reaches_zero) == (first.denominator * last.denominator <= 0)
  claim if succeeds { result.size == size }
  claim if succeeds {
    every pixel in 0..size {
      every coordinate: Int {
        result.has(pixel, coordinate) == is_floor(
          coordinate,
          blend(first.numerator, last.numerator, size, pixel),
          blend(first.denominator, last.denominator, size, pixel),
        )
      }
    }
  }

  claim corrections() == 0
  claim never allocates
  claim never panics
  claim terminates

  is_positive = first.denominator > 0 and last.denominator > 0
  is_negative = first.denominator < 0 and last.denominator < 0
  if not (is_positive or is_negative) { fail :denominator_reaches_zero }

  // The coordinate only moves one way, so if both ends fit in an Int then every pixel does.
  too_large = Endpoint { numerator: Int.min_value(), denominator: -1 }
  if first == too_large or last == too_large { fail :coordinate_too_large }

  ends = Ends {
    first_numerator: first.numerator,
    first_denominator: first.denominator,
    last_numerator: last.numerator,
    last_denominator: last.denominator,
    steps: max(size - 1, 1),
  }

  prove every pixel in 0..size {
    every coordinate: Int {
      unbounded.on(ends.ratio()).has_coordinate(pixel, coordinate)
        == ends.ratio().has_coordinate(pixel, coordinate)
    }
  } by {
    is_the_quotient(ends.ratio(), pixel)
  }

  Span { source: Source(ends), size }
}

// Makes the span that shows a wall between two corners, without rounding u/z or 1/z. It's refused
// if the wall touches the plane of the eye, where the depth is zero.
pub fn Span.between(first: Corner, last: Corner, size: Size) -> Span fails Refusal {
  claim fails == (first.depth * last.depth <= 0)
  claim never fails :coordinate_too_large
  claim if succeeds { result.size == size }
  claim if succeeds {
    every pixel in 0..size {
      every coordinate: Int {
        result.has(pixel, coordinate) == is_on_wall(coordinate, first, last, size, pixel)
      }
    }
  }

  // The wall starts and ends at its corners, and shows no texel from outside them.
  claim if succeeds and size >= 2 {
    result.has(0, first.coordinate) and result.has(size - 1, last.coordinate)
  }

  claim if succeeds {
    every pixel in 0..size {
      every coordinate: Int {
        if result.has(pixel, coordinate) {
          min(first.coordinate, last.coordinate)
            <= coordinate
            <= max(first.coordinate, last.coordinate)
        }
      }
    }
  }

  claim corrections() == 0
  claim never allocates
  claim never panics
  claim terminates

  // Multiplying u/z and 1/z by both depths makes them whole.
  span = Span.new(
    Endpoint { numerator: Int(first.coordinate) * last.depth, denominator: last.depth },
    Endpoint { numerator: Int(last.coordinate) * first.depth, denominator: first.depth },
    size,
  )

  prove every pixel in 0..size {
    every coordinate: Int {
      span.has(pixel, coordinate) == is_on_wall(coordinate, first, last, size, pixel)
        and if is_on_wall(coordinate, first, last, size, pixel) {
          min(first.coordinate, last.coordinate)
            <= coordinate
            <= max(first.coordinate, last.coordinate)
        }
    }
  } by {
    weighs_corners(coordinate, first, last, size, pixel)
  }

  proof if size >= 2 { weighs_corners(last.coordinate, first, last, size, size - 1) }

  span
}

// This is apart from Refusal, so that a `match` on one needn't cover the other.
pub type ClampRefusal = | lowest_above_highest

ClampRefusal is Shown {
  fn text(self) -> Text { "the lowest coordinate is above the highest" }
}

// Returns a span like this one, except that a coordinate below `lowest` becomes `lowest`, and one
// above `highest` becomes `highest`.
pub inline fn Span.clamp(self, lowest: Int, highest: Int) -> Span fails ClampRefusal {
  claim fails == (lowest > highest)
  claim if succeeds { result.size == @size }
  claim if succeeds {
    every pixel in 0..@size {
      every coordinate: Int {
        if @has(pixel, coordinate) { result.has(pixel, nearest(coordinate, lowest, highest)) }
      }
    }
  }

  // This meets each reader's claim on its bounds, to remove an importer's guard on an index.
  claim if succeeds {
    lowest <= result.source.bounds.lowest and result.source.bounds.highest <= highest
  }

  // Nothing is read from outside the texture, whatever the span was clamped to before. The bounds
  // above are private, so this says it by `has`, which an importer's own claims can use.
  claim if succeeds {
    every pixel in 0..@size {
      every coordinate: Int {
        if result.has(pixel, coordinate) { lowest <= coordinate <= highest }
      }
    }
  }

  claim corrections() == 0
  claim never allocates
  claim never panics
  claim terminates

  if lowest > highest { fail :lowest_above_highest }
  Span { ..self, source: @source.clamp(Bounds { lowest, highest }) }
}

// Returns one pixel's coordinate, which takes a reciprocal division.
pub fn Span.at(self, pixel: Size) -> Int {
  require pixel < @size
  claim @has(pixel, result)
  claim @source.bounds.lowest <= result <= @source.bounds.highest
  claim corrections() <= 1
  claim never allocates
  claim never panics
  claim terminates

  @source.at(pixel)
}

// Returns every pixel's coordinate.
pub fn Span.coordinates(self) -> List<Int> {
  claim result.size == @size and every pixel, coordinate in result { @has(pixel, coordinate) }
  claim every coordinate in result {
    @source.bounds.lowest <= coordinate <= @source.bounds.highest
  }

  claim corrections() <= 4 * @size + 128
  claim never panics
  claim terminates

  var out = List.filled(@size, 0)
  @fill(edit out)
  out
}

// Fills `out` with the coordinates of the pixels that start at `from`. This is the fastest way to
// get many.
pub inline fn Span.fill(self, edit out: [Int], from: Size = 0) {
  require from + out.size <= @size
  claim every at, coordinate in out { @has(from + at, coordinate) }
  claim every coordinate in out {
    @source.bounds.lowest <= coordinate <= @source.bounds.highest
  }

  // However steep the span is, a pixel takes four at most. The lanes past its end take the rest.
  claim corrections() <= 4 * out.size + 128
  claim never allocates
  claim never panics
  claim terminates

  @source.fill(from, edit out)
}

// Gives a span's coordinates one at a time, starting with that of `pixel`. A copy goes on from the
// same pixel, by itself.
pub type Cursor { pub readonly span: Span, pub readonly pixel: Size, block: Block }
  where block.start <= pixel <= block.end <= span.size
  claim @block.is_exact(@span.source.clamped())

// Returns a cursor whose first coordinate is that of pixel `from`. It takes no longer to start far
// along the span than at its beginning.
pub inline fn Span.cursor(self, from: Size = 0) -> Cursor {
  require from <= @size
  claim identical(result.span, self) and result.pixel == from
  claim corrections() == 0
  claim never allocates
  claim never panics
  claim terminates

  Cursor { span: self, pixel: from, block: Block(from) }
}

pub Cursor is Iterator {
  inline fn next(edit self) -> Int? {
    claim identical(@span, old @span) and (result is none) == (old @pixel == @span.size)
    claim @pixel == min(old @pixel + 1, @span.size)
    claim if result is some(coordinate) { @span.has(old @pixel, coordinate) }
    claim if result is some(coordinate) {
      @span.source.bounds.lowest <= coordinate <= @span.source.bounds.highest
    }

    // This is in the form that shows an importer's `for` to end.
    claim @span.size == old @span.size and (result is none or old @pixel < @pixel <= @span.size)

    // Only one call in 64 corrects anything, so this is four corrections for each pixel of a block.
    claim corrections() <= if old @pixel == old @block.end { 256 } else { 0 }
    claim if old @pixel == old @block.end {
      @block.end == min(old @pixel + 64, @span.size)
    } else {
      @block.end == old @block.end
    }

    claim never allocates
    claim never panics
    claim terminates

    if @pixel == @block.end {
      if @pixel == @span.size { return none }
      @block.move_to(@span.source, @pixel, @span.size)
    }

    coordinate = @block.coordinates[@pixel - @block.start]
    @pixel += 1
    coordinate
  }
}

// The pixels `start..start + size`, which all have one coordinate.
pub data Run { start: Size, size: Size, coordinate: Int }

// Gives a span's runs in order, starting at `pixel`.
pub type Runs { pub readonly span: Span, pub readonly pixel: Size, batch: Batch }
  where pixel <= span.size
  claim @batch.is_exact(@span.source.clamped(), @pixel, @span.size)

// Returns the runs from pixel `from` to the span's end. Each is as long as it can be, except that
// the first starts at `from`. The time to find a run doesn't grow with its size.
pub inline fn Span.runs(self, from: Size = 0) -> Runs {
  require from <= @size
  claim identical(result.span, self) and result.pixel == from
  claim corrections() == 0
  claim never allocates
  claim never panics
  claim terminates

  Runs { span: self, pixel: from, batch: Batch() }
}

pub Runs is Iterator {
  inline fn next(edit self) -> Run? {
    claim identical(@span, old @span)

    // This says exactly where it has got to.
    claim if result is some(run) {
      run.start == old @pixel and @pixel == run.start + run.size
    } else {
      @pixel == old @pixel and @pixel == @span.size
    }

    // The claims on either side imply this one, but it spares an importer's search some work. That
    // search is near its limit for an index by the runs in `runs().list()` (slow/strict.sh).
    claim (result is none) == (old @pixel == @span.size)

    // This is in the form that shows an importer's `for` to end.
    claim @span.size == old @span.size and (result is none or old @pixel < @pixel <= @span.size)
    claim if result is some(run) {
      run.size > 0
        and (every pixel in run.start..@pixel { @span.has(pixel, run.coordinate) })
        and (@pixel == @span.size or not @span.has(@pixel, run.coordinate))
    }

    claim if result is some(run) {
      @span.source.bounds.lowest <= run.coordinate <= @span.source.bounds.highest
    }

    claim corrections() <= 257
    claim never allocates
    claim never panics
    claim terminates

    spec at = Position { span: @span.source.clamped(), pixel: @pixel, size: @span.size }
    if @batch.is_empty() {
      if @pixel == @span.size { return none }
      @batch.move_to(@span.source, @pixel, @span.size)
    }

    (coordinate, stop) = @batch.pop(proof_only(at))
    proof is_level_between(at.span, @pixel, stop - 1, coordinate)
    start = @pixel

    // This is proved never to panic. As a guard, it would be a warning in every importer's check.
    if not (start < stop <= @span.size) { panic("a run has a pixel, and is inside its span") }
    @pixel = stop
    Run { start, size: stop - start, coordinate }
  }
}

// Says that a pixel has this coordinate. `Span.new` and `Span.clamp` claim what that means.
pub spec fn Span.has(self, pixel: Int, coordinate: Int) -> Bool {
  // An importer's search for an index's bounds doesn't need this, and may give up if it looks here.
  opaque
  @source.clamped().has_coordinate(pixel, coordinate)
}

// A pixel has only one coordinate. So every call agrees on it, and starting midway gives the same
// values as walking there.
pub proof fn has_one_coordinate(span: Span, pixel: Int, a: Int, b: Int) {
  require span.has(pixel, a), span.has(pixel, b)
  claim a == b
}

// Says that the ray through a pixel hits the wall in this texel. The ray divides the wall as the
// pixel divides the screen, once each side is weighted by the depth of its corner. The point that
// it hits is the corners' mean by those weights.
spec fn is_on_wall(coordinate: Int, first: Corner, last: Corner, size: Int, pixel: Int) -> Bool {
  behind = pixel * Int(first.depth).abs()
  ahead = (max(size - 1, 1) - pixel) * Int(last.depth).abs()
  0
    <= (first.coordinate - coordinate) * ahead + (last.coordinate - coordinate) * behind
    < ahead + behind
}

// A number that changes steadily from `first` to `last`, times the number of steps that takes.
spec fn blend(first: Int, last: Int, size: Int, pixel: Int) -> Int {
  first * (max(size - 1, 1) - pixel) + last * pixel
}

spec fn is_floor(quotient: Int, numerator: Int, denominator: Int) -> Bool {
  (quotient * denominator <= numerator < (quotient + 1) * denominator)
    or (quotient * denominator >= numerator > (quotient + 1) * denominator)
}

spec fn overflows(end: Endpoint) -> Bool {
  end.denominator != 0 and end.numerator / end.denominator > Int.max_value()
}

spec fn nearest(coordinate: Int, lowest: Int, highest: Int) -> Int {
  if coordinate < lowest { lowest } else if coordinate > highest { highest } else { coordinate }
}
