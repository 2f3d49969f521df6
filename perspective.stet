// Exact texture coordinates along a perspective span.

pub module

must be proved

part engine/proofs/projection

import ./engine/blocks { Block }
import ./engine/bounds { Bounds, Clamped, is_level_between, unbounded }
import ./engine/corrections { corrections }
import ./engine/narrow { Narrow }
import ./engine/ratio { Ends, is_the_quotient }
import ./engine/runs { Batch, Position }
import ./engine/sight { Camera, Column, Hit, Near, Number, Pixels, Point, Sight }
import ./engine/wide

// One end of a span, where the coordinate is numerator / denominator. These are the two numbers
// that change steadily across the screen, such as u/z and 1/z on a common scale.
pub data Endpoint { numerator: Int, denominator: Int }

// One end of a wall, as a scene has it: a texture coordinate, and a distance in front of the eye.
pub data Corner { coordinate: i32, depth: i32 }

pub type Refusal =
  | denominator_reaches_zero
  | coordinate_too_large  // Only Int.min_value() / -1 is too large for an Int.

Refusal is Shown {
  fn text(self) -> Text {
    match self {
      :denominator_reaches_zero => "the span's denominator reaches zero"
      :coordinate_too_large => "the span has a coordinate that doesn't fit in an Int"
    }
  }
}

// A line of `size` pixels, numbered from 0. Each reader claims to keep within `bounds` by plain
// comparisons, since Stet can't remove an importer's guard by a spec function such as `has`.
pub type Span { ends: Ends, narrow: Narrow, bounds: Bounds, pub readonly size: Size }
  where ends.steps == max(size - 1, 1)
  claim @narrow.is_of(@ends)

spec fn Span.clamped(self) -> Clamped { @bounds.on(@ends.ratio()) }

// Says that a pixel has this coordinate. `Span.new` and `Span.clamp` claim what that means.
pub spec fn Span.has(self, pixel: Int, coordinate: Int) -> Bool {
  @clamped().has_coordinate(pixel, coordinate)
}

// A pixel has only one coordinate. So every call agrees on it, and starting midway gives the same
// values as walking there.
pub proof fn has_one_coordinate(span: Span, pixel: Int, a: Int, b: Int) {
  require span.has(pixel, a), span.has(pixel, b)
  claim a == b
}

// Makes the span whose first and last pixels are at these endpoints. A span of one pixel has just
// the first.
pub inline fn Span.new(first: Endpoint, last: Endpoint, size: Size) -> Span fails Refusal {
  claim fails == (first.denominator * last.denominator <= 0 or overflows(first) or overflows(last))
  claim (fails :denominator_reaches_zero) == (first.denominator * last.denominator <= 0)
  claim if succeeds { result.size == size }
  claim if succeeds {
    every pixel in 0..size {
      every coordinate: Int {
        result.has(pixel, coordinate) == is_floor(
          coordinate,
          blend(first.numerator, last.numerator, size, pixel),
          blend(first.denominator, last.denominator, size, pixel),
        )
      }
    }
  }

  claim corrections() == 0
  claim never allocates
  claim never panics
  claim terminates

  is_positive = first.denominator > 0 and last.denominator > 0
  is_negative = first.denominator < 0 and last.denominator < 0
  if not (is_positive or is_negative) { fail :denominator_reaches_zero }

  // The coordinate only moves one way, so if both ends fit in an Int then every pixel does.
  too_large = Endpoint { numerator: Int.min_value(), denominator: -1 }
  if first == too_large or last == too_large { fail :coordinate_too_large }

  ends = Ends {
    first_numerator: first.numerator,
    first_denominator: first.denominator,
    last_numerator: last.numerator,
    last_denominator: last.denominator,
    steps: max(size - 1, 1),
  }

  prove every pixel in 0..size {
    every coordinate: Int {
      unbounded.on(ends.ratio()).has_coordinate(pixel, coordinate)
        == ends.ratio().has_coordinate(pixel, coordinate)
    }
  } by {
    is_the_quotient(ends.ratio(), pixel)
  }

  Span { ends, narrow: Narrow(ends), bounds: unbounded, size }
}

// Makes the span that shows a wall between two corners, without rounding u/z or 1/z. It's refused
// if the wall touches the plane of the eye, where the depth is zero.
pub fn Span.between(first: Corner, last: Corner, size: Size) -> Span fails Refusal {
  claim fails == (first.depth * last.depth <= 0)
  claim never fails :coordinate_too_large
  claim if succeeds { result.size == size }
  claim if succeeds {
    every pixel in 0..size {
      every coordinate: Int {
        result.has(pixel, coordinate) == is_on_wall(coordinate, first, last, size, pixel)
      }
    }
  }

  // The wall starts and ends at its corners, and shows no texel from outside them.
  claim if succeeds and size >= 2 {
    result.has(0, first.coordinate) and result.has(size - 1, last.coordinate)
  }

  claim if succeeds {
    every pixel in 0..size {
      every coordinate: Int {
        if result.has(pixel, coordinate) {
          min(first.coordinate, last.coordinate)
            <= coordinate
            <= max(first.coordinate, last.coordinate)
        }
      }
    }
  }

  claim corrections() == 0
  claim never allocates
  claim never panics
  claim terminates

  // Multiplying u/z and 1/z by both depths makes them whole.
  span = Span.new(
    Endpoint { numerator: Int(first.coordinate) * last.depth, denominator: last.depth },
    Endpoint { numerator: Int(last.coordinate) * first.depth, denominator: first.depth },
    size,
  )

  prove every pixel in 0..size {
    every coordinate: Int {
      span.has(pixel, coordinate) == is_on_wall(coordinate, first, last, size, pixel)
        and if is_on_wall(coordinate, first, last, size, pixel) {
          min(first.coordinate, last.coordinate)
            <= coordinate
            <= max(first.coordinate, last.coordinate)
        }
    }
  } by {
    weighs_corners(coordinate, first, last, size, pixel)
  }

  proof if size >= 2 { weighs_corners(last.coordinate, first, last, size, size - 1) }

  span
}

// Says that the ray through a pixel hits the wall in this texel. The ray divides the wall as the
// pixel divides the screen, once each side is weighted by the depth of its corner. The point that
// it hits is the corners' mean by those weights.
spec fn is_on_wall(coordinate: Int, first: Corner, last: Corner, size: Int, pixel: Int) -> Bool {
  behind = pixel * Int(first.depth).abs()
  ahead = (max(size - 1, 1) - pixel) * Int(last.depth).abs()
  0
    <= (first.coordinate - coordinate) * ahead + (last.coordinate - coordinate) * behind
    < ahead + behind
}

proof fn weighs_corners(coordinate: Int, first: Corner, last: Corner, size: Int, pixel: Int) {
  require first.depth * last.depth > 0, 0 <= pixel < size

  spec numerator = blend(first.coordinate * last.depth, last.coordinate * first.depth, size, pixel)
  spec is_hit = is_on_wall(coordinate, first, last, size, pixel)
  claim is_hit == is_floor(coordinate, numerator, blend(last.depth, first.depth, size, pixel))
  claim if is_hit {
    min(first.coordinate, last.coordinate) <= coordinate <= max(first.coordinate, last.coordinate)
  }

  claim if pixel == 0 and coordinate == first.coordinate { is_hit }
  claim if size >= 2 and pixel == size - 1 and coordinate == last.coordinate { is_hit }
}

// A number that changes steadily from `first` to `last`, times the number of steps that takes.
spec fn blend(first: Int, last: Int, size: Int, pixel: Int) -> Int {
  first * (max(size - 1, 1) - pixel) + last * pixel
}

spec fn is_floor(quotient: Int, numerator: Int, denominator: Int) -> Bool {
  (quotient * denominator <= numerator < (quotient + 1) * denominator)
    or (quotient * denominator >= numerator > (quotient + 1) * denominator)
}

spec fn overflows(end: Endpoint) -> Bool {
  end.denominator != 0 and end.numerator / end.denominator > Int.max_value()
}

// This is apart from Refusal, so that a `match` on one needn't cover the other.
pub type ClampRefusal = | lowest_above_highest

ClampRefusal is Shown {
  fn text(self) -> Text { "the lowest coordinate is above the highest" }
}

// Returns a span like this one, except that a coordinate below `lowest` becomes `lowest`, and one
// above `highest` becomes `highest`.
pub inline fn Span.clamp(self, lowest: Int, highest: Int) -> Span fails ClampRefusal {
  claim fails == (lowest > highest)
  claim if succeeds { result.size == @size }
  claim if succeeds {
    every pixel in 0..@size {
      every coordinate: Int {
        if @has(pixel, coordinate) { result.has(pixel, nearest(coordinate, lowest, highest)) }
      }
    }
  }

  // Nothing is read from outside the texture, whatever the span was clamped to before.
  claim if succeeds {
    lowest <= result.bounds.lowest and result.bounds.highest <= highest
  }

  claim if succeeds {
    every pixel in 0..@size {
      every coordinate: Int {
        if result.has(pixel, coordinate) { lowest <= coordinate <= highest }
      }
    }
  }

  claim corrections() == 0
  claim never allocates
  claim never panics
  claim terminates

  if lowest > highest { fail :lowest_above_highest }
  Span { ..self, bounds: @bounds.then(Bounds { lowest, highest }) }
}

spec fn nearest(coordinate: Int, lowest: Int, highest: Int) -> Int {
  if coordinate < lowest { lowest } else if coordinate > highest { highest } else { coordinate }
}

// Returns one pixel's coordinate, which takes a reciprocal division.
pub fn Span.at(self, pixel: Size) -> Int {
  require pixel < @size
  claim @has(pixel, result)
  claim @bounds.lowest <= result <= @bounds.highest
  claim corrections() <= 1
  claim never allocates
  claim never panics
  claim terminates

  proof is_the_quotient(@ends.ratio(), pixel)
  @bounds.clamp(@ends.to_ratio().divide_at(pixel).quotient)
}

// Returns every pixel's coordinate.
pub fn Span.coordinates(self) -> List<Int> {
  claim result.size == @size and every pixel, coordinate in result { @has(pixel, coordinate) }
  claim every coordinate in result { @bounds.lowest <= coordinate <= @bounds.highest }
  claim corrections() <= 4 * @size + 128
  claim never panics
  claim terminates

  var out = List.filled(@size, 0)
  @fill(edit out)
  out
}

// Fills `out` with the coordinates of the pixels that start at `from`. This is the fastest way to
// get many.
pub inline fn Span.fill(self, edit out: [Int], from: Size = 0) {
  require from + out.size <= @size
  claim every at, coordinate in out { @has(from + at, coordinate) }
  claim every coordinate in out { @bounds.lowest <= coordinate <= @bounds.highest }

  // However steep the span is, a pixel takes four at most. The lanes past its end take the rest.
  claim corrections() <= 4 * out.size + 128
  claim never allocates
  claim never panics
  claim terminates

  if @narrow.fits { @narrow.fill(from, edit out) } else { wide.fill(@ends, from, edit out) }
  prove @ends.ratio().has_pixels(from, out)
  prove every at in 0..out.size { out[at] == @ends.ratio().quotient(from + at) } by {
    is_the_quotient(@ends.ratio(), from + at)
  }

  @bounds.clamp_all(edit out)
}

// Gives a span's coordinates one at a time, starting with that of `pixel`. A copy goes on from the
// same pixel, by itself.
pub type Cursor { pub readonly span: Span, pub readonly pixel: Size, block: Block }
  where block.start <= pixel <= block.end <= span.size
  claim @block.is_exact(@span.clamped())

// Returns a cursor whose first coordinate is that of pixel `from`. It takes no longer to start far
// along the span than at its beginning.
pub inline fn Span.cursor(self, from: Size = 0) -> Cursor {
  require from <= @size
  claim identical(result.span, self) and result.pixel == from
  claim corrections() == 0
  claim never allocates
  claim never panics
  claim terminates

  Cursor { span: self, pixel: from, block: Block(from) }
}

pub Cursor is Iterator {
  inline fn next(edit self) -> Int? {
    claim identical(@span, old @span) and (result is none) == (old @pixel == @span.size)
    claim @pixel == min(old @pixel + 1, @span.size)
    claim if result is some(coordinate) { @span.has(old @pixel, coordinate) }
    claim if result is some(coordinate) {
      @span.bounds.lowest <= coordinate <= @span.bounds.highest
    }

    // This is in the form that shows an importer's `for` to end.
    claim @span.size == old @span.size and (result is none or old @pixel < @pixel <= @span.size)

    // Only one call in 64 corrects anything, so this is four corrections for each pixel of a block.
    claim corrections() <= if old @pixel == old @block.end { 256 } else { 0 }
    claim if old @pixel == old @block.end {
      @block.end == min(old @pixel + 64, @span.size)
    } else {
      @block.end == old @block.end
    }

    claim never allocates
    claim never panics
    claim terminates

    if @pixel == @block.end {
      if @pixel == @span.size { return none }
      @block.move_to(@span.ends, @span.narrow, @span.bounds, @pixel, @span.size)
    }

    coordinate = @block.coordinates[@pixel - @block.start]
    @pixel += 1
    coordinate
  }
}

// The pixels `start..start + size`, which all have one coordinate.
pub data Run { start: Size, size: Size, coordinate: Int }

// Gives a span's runs in order, starting at `pixel`.
pub type Runs { pub readonly span: Span, pub readonly pixel: Size, batch: Batch }
  where pixel <= span.size
  claim @batch.is_exact(@span.clamped(), @pixel, @span.size)

// Returns the runs from pixel `from` to the span's end. Each is as long as it can be, except that
// the first starts at `from`. The time to find a run doesn't grow with its size.
pub inline fn Span.runs(self, from: Size = 0) -> Runs {
  require from <= @size
  claim identical(result.span, self) and result.pixel == from
  claim corrections() == 0
  claim never allocates
  claim never panics
  claim terminates

  Runs { span: self, pixel: from, batch: Batch() }
}

pub Runs is Iterator {
  inline fn next(edit self) -> Run? {
    claim identical(@span, old @span)
    claim if result is some(run) {
      run.start == old @pixel and @pixel == run.start + run.size
    } else {
      @pixel == old @pixel and @pixel == @span.size
    }

    claim (result is none) == (old @pixel == @span.size)
    claim @span.size == old @span.size and (result is none or old @pixel < @pixel <= @span.size)
    claim if result is some(run) {
      run.size > 0
        and (every pixel in run.start..@pixel { @span.has(pixel, run.coordinate) })
        and (@pixel == @span.size or not @span.has(@pixel, run.coordinate))
    }

    claim if result is some(run) {
      @span.bounds.lowest <= run.coordinate <= @span.bounds.highest
    }

    claim corrections() <= 257
    claim never allocates
    claim never panics
    claim terminates

    spec at = Position { span: @span.clamped(), pixel: @pixel, size: @span.size }
    if @batch.is_empty() {
      if @pixel == @span.size { return none }
      @batch.move_to(@span.ends, @span.narrow, @span.bounds, @pixel, @span.size)
    }

    (coordinate, stop) = @batch.pop(proof_only(at))
    proof is_level_between(at.span, @pixel, stop - 1, coordinate)
    start = @pixel

    // This is proved never to panic. As a guard, it would be a warning in every importer's check.
    if not (start < stop <= @span.size) { panic("a run has a pixel, and is inside its span") }
    @pixel = stop
    Run { start, size: stop - start, coordinate }
  }
}

// A screen of `width` columns, for an eye at x = 0 and depth 0. Column c looks along the ray where
// x / depth = (c + 1/2 - width/2) / focal_length, and sees nothing that's nearer than `near`.
pub data View { width: Int, focal_length: Int, near: Int }

// One end of a wall, anywhere around the eye. x grows to the right, and depth grows ahead.
pub data WallCorner { x: Int, depth: Int, coordinate: Int }

// What's seen of a wall. Both spans have a pixel for each column that it covers.
pub data Projection { first_column: Size, coordinates: Span, depths: Span }

// This is apart from Refusal, so that a `match` on one needn't cover the other.
pub type ProjectionRefusal = view_out_of_range | wall_out_of_range

ProjectionRefusal is Shown {
  fn text(self) -> Text {
    match self {
      :view_out_of_range => "the view's width, focal length or near depth is out of range"
      :wall_out_of_range => "a wall's corner has an x, depth or coordinate that's out of range"
    }
  }
}

// Returns what's seen of the wall between two corners, or none if it's out of sight. The width and
// the focal length go from 1 to 16,384, the near depth from 1 to 8,000,000, and a corner's numbers
// from -8,000,000 to 8,000,000.
pub fn View.project(self, first: WallCorner, last: WallCorner) -> Projection?
    fails ProjectionRefusal {
  claim fails == not (@is_in_range() and first.is_in_range() and last.is_in_range())
  claim (fails :view_out_of_range) == not @is_in_range()
  claim if succeeds {
    every column: Int {
      @covers(first, last, column)
        == (result is some(seen) and 0 <= column - seen.first_column < seen.depths.size)
    }
  }

  claim if succeeds and result is some(seen) {
    seen.coordinates.size == seen.depths.size >= 1 and every pixel in 0..seen.depths.size {
      every value: Int {
        spot = @meeting(first, last, seen.first_column + pixel)
        seen.coordinates.has(pixel, value) == spot.has(first.coordinate, last.coordinate, value)
          and seen.depths.has(pixel, value) == spot.has(first.depth, last.depth, value)
      }
    }
  }

  // Nothing is drawn off the screen, from outside the wall's texels, or at a depth that's too near
  // or that the wall doesn't reach.
  claim if succeeds and result is some(seen) {
    seen.first_column + seen.depths.size <= @width and every pixel in 0..seen.depths.size {
      every value: Int {
        (not seen.coordinates.has(pixel, value)
            or is_between(value, first.coordinate, last.coordinate))
          and if seen.depths.has(pixel, value) {
            value >= @near and is_between(value, first.depth, last.depth)
          }
      }
    }
  }

  claim Sight.hit.calls.size <= 2 and corrections() == 0
  claim never allocates
  claim never panics
  claim terminates

  camera = @camera() else fail :view_out_of_range
  first_point = first.point() else fail :wall_out_of_range
  last_point = last.point() else fail :wall_out_of_range
  wall = Sight(camera, first_point, last_point)
  columns = wall.columns()
  prove every column: Int {
    @covers(first, last, column) == (columns.start <= column < columns.end)
  } by {
    if 0 <= column < @width { is_seen_as(self, first, last, wall, column) }
  }

  if columns.start == columns.end { return none }

  // The spans end at columns and not at corners, so clipping rounds nothing.
  (start, end) = (wall.hit(columns.start), wall.hit(columns.end - 1))
  size = columns.end - columns.start
  proof {
    is_seen_as(self, first, last, wall, columns.start)
    is_seen_as(self, first, last, wall, columns.end - 1)
    is_never_refused(start, end)
  }

  seen = Projection {
    first_column: columns.start,
    coordinates: Span.new(
      Endpoint { numerator: start.coordinate, denominator: start.denominator },
      Endpoint { numerator: end.coordinate, denominator: end.denominator },
      size,
    ),
    depths: Span.new(
      Endpoint { numerator: start.depth, denominator: start.denominator },
      Endpoint { numerator: end.depth, denominator: end.denominator },
      size,
    ),
  } catch _ {
    panic("a covered column's denominator is positive")
  }

  prove every pixel in 0..size {
    every value: Int {
      spot = @meeting(first, last, columns.start + pixel)
      seen.coordinates.has(pixel, value) == spot.has(first.coordinate, last.coordinate, value)
        and seen.depths.has(pixel, value) == spot.has(first.depth, last.depth, value)
        and (not seen.coordinates.has(pixel, value)
          or is_between(value, first.coordinate, last.coordinate))
        and if seen.depths.has(pixel, value) {
          value >= @near and is_between(value, first.depth, last.depth)
        }
    }
  } by {
    blends_hits(wall, columns.start, size, pixel, value)
    is_seen_as(self, first, last, wall, columns.start + pixel)
    stays_on_the_wall(self, first, last, columns.start + pixel, value)
  }

  seen
}

inline fn View.camera(self) -> Camera? {
  Camera {
    width: try Pixels.of(@width),
    focal_length: try Pixels.of(@focal_length),
    near: try Near.of(@near),
  }
}

inline fn WallCorner.point(self) -> Point? {
  Point {
    x: try Number.of(@x),
    depth: try Number.of(@depth),
    coordinate: try Number.of(@coordinate),
  }
}

spec fn View.is_in_range(self) -> Bool {
  1 <= @width <= 16_384 and 1 <= @focal_length <= 16_384 and 1 <= @near <= 8_000_000
}

spec fn WallCorner.is_in_range(self) -> Bool {
  max(@x, max(@depth, @coordinate)) <= 8_000_000 and min(@x, min(@depth, @coordinate)) >= -8_000_000
}

spec fn is_between(value: Int, a: Int, b: Int) -> Bool { min(a, b) <= value <= max(a, b) }

// A point of a wall, as the mean of its first and last corners by these weights.
pub spec data Spot { first: Int, last: Int }

spec fn Spot.is_on_the_wall(self) -> Bool { @first >= 0 and @last >= 0 and @first + @last > 0 }

// One of the point's numbers, times the sum of the weights.
spec fn Spot.mix(self, first: Int, last: Int) -> Int { first * @first + last * @last }

// Says that a number that goes steadily from `first` to `last` rounds down to `value` here.
pub spec fn Spot.has(self, first: Int, last: Int, value: Int) -> Bool {
  is_floor(value, @mix(first, last), @first + @last)
}

// This is zero on the line of a column's ray, and positive to its right.
spec fn View.side(self, column: Int, x: Int, depth: Int) -> Int {
  x * 2 * @focal_length - depth * (2 * column + 1 - @width)
}

// Says that `to` is to the right of the ray through `from`.
spec fn goes_right(from: WallCorner, to: WallCorner) -> Bool {
  to.x * from.depth > from.x * to.depth
}

// Says that this point of a wall is on a column's ray, at the near depth or beyond.
pub spec fn View.touches(
  self,
  first: WallCorner,
  last: WallCorner,
  column: Int,
  spot: Spot,
) -> Bool {
  (x, depth) = (spot.mix(first.x, last.x), spot.mix(first.depth, last.depth))
  spot.is_on_the_wall()
    and 0 <= column < @width
    and @side(column, x, depth) == 0
    and depth >= @near * (spot.first + spot.last)
}

// Says that a column's ray meets a wall at this point. The wall can't be edge on, and the point
// can't be its right end.
pub spec fn View.sees(self, first: WallCorner, last: WallCorner, column: Int, spot: Spot) -> Bool {
  @touches(first, last, column, spot)
    and ((goes_right(first, last) and spot.first > 0)
      or (goes_right(last, first) and spot.last > 0))
}

// The one point where a column's ray could meet a wall.
pub spec fn View.meeting(self, first: WallCorner, last: WallCorner, column: Int) -> Spot {
  Spot {
    first: @side(column, last.x, last.depth).abs(),
    last: @side(column, first.x, first.depth).abs(),
  }
}

pub spec fn View.covers(self, first: WallCorner, last: WallCorner, column: Int) -> Bool {
  @sees(first, last, column, @meeting(first, last, column))
}

// If a ray meets a wall at any point, then the wall covers that column, and shows that point.
pub proof fn meets_at_one_point(
  view: View,
  first: WallCorner,
  last: WallCorner,
  column: Int,
  spot: Spot,
) {
  require view.is_in_range(), view.sees(first, last, column, spot)
  claim view.covers(first, last, column)
  claim every a: Int {
    every b: Int {
      every value: Int {
        spot.has(a, b, value) == view.meeting(first, last, column).has(a, b, value)
      }
    }
  } by {
    is_the_meeting(view, first, last, column, spot)
    is_the_same_point(spot, view.meeting(first, last, column), a, b, value)
  }
}

// Says that a column shows the same coordinate and depth of two walls.
spec fn View.shows_alike(
  self,
  column: Int,
  a: WallCorner,
  b: WallCorner,
  c: WallCorner,
  d: WallCorner,
) -> Bool {
  (one, other) = (@meeting(a, b, column), @meeting(c, d, column))
  every value: Int {
    one.has(a.coordinate, b.coordinate, value) == other.has(c.coordinate, d.coordinate, value)
      and one.has(a.depth, b.depth, value) == other.has(c.depth, d.depth, value)
  }
}

pub proof fn ignores_the_corners_order(
  view: View,
  first: WallCorner,
  last: WallCorner,
  column: Int,
) {
  claim view.covers(first, last, column) == view.covers(last, first, column)
  claim view.shows_alike(column, first, last, last, first)
}

// Two walls that go left and right from one corner never both cover a column. One of them covers
// every column whose ray touches either, even at that corner, short of the pair's right end.
pub proof fn joins_without_a_seam(
  view: View,
  left: WallCorner,
  join: WallCorner,
  right: WallCorner,
  column: Int,
  spot: Spot,
) {
  require view.is_in_range(), goes_right(left, join), goes_right(join, right)
  claim not (view.covers(left, join, column) and view.covers(join, right, column))
  claim if view.touches(left, join, column, spot)
      or (view.touches(join, right, column, spot) and spot.first > 0) {
    view.covers(left, join, column) or view.covers(join, right, column)
  }

  covers_one_way(view, left, join, column)
  covers_one_way(view, join, right, column)

  // A wall covers the point itself, or it's the left wall's right end, and so the other's left end.
  if view.sees(left, join, column, spot) {
    is_the_meeting(view, left, join, column, spot)
  } else if view.sees(join, right, column, spot) {
    is_the_meeting(view, join, right, column, spot)
  } else if view.touches(left, join, column, spot) {
    is_the_meeting(view, join, right, column, Spot { first: spot.last, last: 0 })
  }
}

// Says that `cut` is this point of the wall from `first` to `last`.
spec fn Spot.is_at(self, first: WallCorner, cut: WallCorner, last: WallCorner) -> Bool {
  @is_on_the_wall()
    and cut.x * (@first + @last) == @mix(first.x, last.x)
    and cut.depth * (@first + @last) == @mix(first.depth, last.depth)
    and cut.coordinate * (@first + @last) == @mix(first.coordinate, last.coordinate)
}

// A wall's halves cover just its columns, once each, with the same values, wherever it's cut.
pub proof fn cuts_without_a_seam(
  view: View,
  first: WallCorner,
  cut: WallCorner,
  last: WallCorner,
  spot: Spot,
  column: Int,
) {
  require view.is_in_range(), spot.is_at(first, cut, last)

  spec (is_in_first, is_in_last) = (view.covers(first, cut, column), view.covers(cut, last, column))
  claim view.covers(first, last, column) == (is_in_first or is_in_last)
  claim not (is_in_first and is_in_last)
  claim if is_in_first { view.shows_alike(column, first, cut, first, last) }
  claim if is_in_last { view.shows_alike(column, cut, last, first, last) }

  covers_one_way(view, first, last, column)
  covers_one_way(view, first, cut, column)
  covers_one_way(view, cut, last, column)
  covers_its_share(view, first, cut, last, spot, column)
  covers_its_share(view, last, cut, first, Spot { first: spot.last, last: spot.first }, column)
  if is_in_first { shows_its_share(view, first, cut, last, spot, column) }
  if is_in_last {
    ignores_the_corners_order(view, cut, last, column)
    ignores_the_corners_order(view, first, last, column)
    shows_its_share(view, last, cut, first, Spot { first: spot.last, last: spot.first }, column)
  }
}
