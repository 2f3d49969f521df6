// The lowest and highest coordinates that a span may show.
import ./ratio { Ratio, is_the_quotient, moves_one_way }

pub data Bounds { lowest: Int, highest: Int } where lowest <= highest

// Every coordinate fits in an Int, so these are the bounds of a span that isn't clamped.
pub const unbounded = Bounds { lowest: Int.min_value(), highest: Int.max_value() }

pub inline fn Bounds.clamp(self, coordinate: Int) -> Int { coordinate.clamp(@lowest, @highest) }

// Returns the bounds that do what these and then `next` would. That isn't their overlap, since they
// may have none.
pub inline fn Bounds.then(self, next: Bounds) -> Bounds {
  Bounds { lowest: next.clamp(@lowest), highest: next.clamp(@highest) }
}

// Says that clamping can't have changed these coordinates, which only move one way.
pub inline fn Bounds.spared(self, coordinates: [Int]) -> Bool {
  self == unbounded
    or coordinates.is_empty()
    or (@lowest < coordinates[0] < @highest
      and @lowest < coordinates[coordinates.size - 1] < @highest)
}

pub inline fn Bounds.clamp_all(self, edit coordinates: [Int]) {
  claim every k in 0..coordinates.size { coordinates[k] == @clamp(old coordinates[k]) }

  if self != unbounded { @clamp_each(edit coordinates) }
}

simd fn Bounds.clamp_each(self, edit coordinates: [Int]) {
  claim every k in 0..coordinates.size { coordinates[k] == @clamp(old coordinates[k]) }

  for edit coordinate in coordinates { coordinate = @clamp(coordinate) }
}

// A span as its readers see it.
pub spec data Clamped { ratio: Ratio, bounds: Bounds }

pub spec fn Bounds.on(self, ratio: Ratio) -> Clamped { Clamped { ratio, bounds: self } }

// Says that a coordinate is the nearest to a pixel's quotient that's within the bounds.
pub spec fn Clamped.has_coordinate(self, pixel: Int, coordinate: Int) -> Bool {
  coordinate == max(@bounds.lowest, min(@ratio.quotient(pixel), @bounds.highest))
}

// Says that these are the coordinates of the pixels that start at `from`.
pub spec fn Clamped.has_pixels(self, from: Int, coordinates: [Int]) -> Bool {
  every k in 0..coordinates.size { @has_coordinate(from + k, coordinates[k]) }
}

// Says that the pixels `start..stop` are a run that couldn't go on any longer, in a span of `size`.
// `is_level_between` covers the pixels between its ends.
pub spec fn Clamped.has_run(self, start: Int, stop: Int, coordinate: Int, size: Int) -> Bool {
  start < stop <= size
    and @has_coordinate(start, coordinate)
    and @has_coordinate(stop - 1, coordinate)
    and (stop == size or not @has_coordinate(stop, coordinate))
}

// Two pixels that have the same coordinate have it at every pixel between them.
pub proof fn is_level_between(span: Clamped, first: Int, last: Int, coordinate: Int) {
  require 0 <= first <= last <= span.ratio.steps
  require span.has_coordinate(first, coordinate), span.has_coordinate(last, coordinate)
  claim every pixel in first..=last { span.has_coordinate(pixel, coordinate) } by {
    moves_one_way(span.ratio, first, pixel, last)
  }
}

pub proof fn were_spared(span: Clamped, from: Int, coordinates: [Int]) {
  require 0 <= from, from + coordinates.size - 1 <= span.ratio.steps
  require span.has_pixels(from, coordinates), span.bounds.spared(coordinates)
  claim every k in 0..coordinates.size { span.ratio.has_coordinate(from + k, coordinates[k]) } by {
    is_the_quotient(span.ratio, from + k)
    moves_one_way(span.ratio, from, from + k, from + coordinates.size - 1)
  }
}
