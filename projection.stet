// Projects a wall that's anywhere around the eye, into the columns that it covers and their spans.
// The claims are in geometry.stet's terms.
part of perspective

import ./engine/sight { Camera, Column, Hit, Near, Number, Pixels, Point, Sight }

// A screen of `width` columns, for an eye at x = 0 and depth 0. Column c looks along the ray where
// x / depth = (c + 1/2 - width/2) / focal_length, and sees nothing that's nearer than `near`.
pub data View { width: Int, focal_length: Int, near: Int }

// One end of a wall, anywhere around the eye. x grows to the right, and depth grows ahead.
pub data WallCorner { x: Int, depth: Int, coordinate: Int }

// What's seen of a wall. Both spans have a pixel for each column that it covers.
pub data Projection { first_column: Size, coordinates: Span, depths: Span }

// This is apart from Refusal, so that a `match` on one needn't cover the other.
pub type ProjectionRefusal = view_out_of_range | wall_out_of_range

ProjectionRefusal is Shown {
  fn text(self) -> Text {
    match self {
      :view_out_of_range => "the view's width, focal length or near depth is out of range"
      :wall_out_of_range => "a wall's corner has an x, depth or coordinate that's out of range"
    }
  }
}

// Returns what's seen of the wall between two corners, or none if it's out of sight. The width and
// the focal length go from 1 to 16,384, the near depth from 1 to 8,000,000, and a corner's numbers
// from -8,000,000 to 8,000,000.
pub fn View.project(self, first: WallCorner, last: WallCorner) -> Projection?
    fails ProjectionRefusal {
  claim fails == not (@is_in_range() and first.is_in_range() and last.is_in_range())
  claim (fails :view_out_of_range) == not @is_in_range()
  claim if succeeds {
    every column: Int {
      @covers(first, last, column)
        == (result is some(seen) and 0 <= column - seen.first_column < seen.depths.size)
    }
  }

  claim if succeeds and result is some(seen) {
    seen.coordinates.size == seen.depths.size >= 1 and every pixel in 0..seen.depths.size {
      every value: Int {
        spot = @meeting(first, last, seen.first_column + pixel)
        seen.coordinates.has(pixel, value) == spot.has(first.coordinate, last.coordinate, value)
          and seen.depths.has(pixel, value) == spot.has(first.depth, last.depth, value)
      }
    }
  }

  // Nothing is drawn off the screen, from outside the wall's texels, or at a depth that's too near
  // or that the wall doesn't reach.
  claim if succeeds and result is some(seen) {
    seen.first_column + seen.depths.size <= @width and every pixel in 0..seen.depths.size {
      every value: Int {
        (not seen.coordinates.has(pixel, value)
            or is_between(value, first.coordinate, last.coordinate))
          and if seen.depths.has(pixel, value) {
            value >= @near and is_between(value, first.depth, last.depth)
          }
      }
    }
  }

  claim Sight.hit.calls.size <= 2 and corrections() == 0
  claim never allocates
  claim never panics
  claim terminates

  camera = @camera() else fail :view_out_of_range
  first_point = first.point() else fail :wall_out_of_range
  last_point = last.point() else fail :wall_out_of_range
  wall = Sight(camera, first_point, last_point)
  columns = wall.columns()
  prove every column: Int {
    @covers(first, last, column) == (columns.start <= column < columns.end)
  } by {
    if 0 <= column < @width { is_seen_as(self, first, last, wall, column) }
  }

  if columns.start == columns.end { return none }

  // The spans end at columns and not at corners, so clipping rounds nothing.
  (start, end) = (wall.hit(columns.start), wall.hit(columns.end - 1))
  size = columns.end - columns.start
  proof {
    is_seen_as(self, first, last, wall, columns.start)
    is_seen_as(self, first, last, wall, columns.end - 1)
    is_never_refused(start, end)
  }

  seen = Projection {
    first_column: columns.start,
    coordinates: Span.new(
      Endpoint { numerator: start.coordinate, denominator: start.denominator },
      Endpoint { numerator: end.coordinate, denominator: end.denominator },
      size,
    ),
    depths: Span.new(
      Endpoint { numerator: start.depth, denominator: start.denominator },
      Endpoint { numerator: end.depth, denominator: end.denominator },
      size,
    ),
  } catch _ {
    panic("a covered column's denominator is positive")
  }

  prove every pixel in 0..size {
    every value: Int {
      spot = @meeting(first, last, columns.start + pixel)
      seen.coordinates.has(pixel, value) == spot.has(first.coordinate, last.coordinate, value)
        and seen.depths.has(pixel, value) == spot.has(first.depth, last.depth, value)
        and (not seen.coordinates.has(pixel, value)
          or is_between(value, first.coordinate, last.coordinate))
        and if seen.depths.has(pixel, value) {
          value >= @near and is_between(value, first.depth, last.depth)
        }
    }
  } by {
    blends_hits(wall, columns.start, size, pixel, value)
    is_seen_as(self, first, last, wall, columns.start + pixel)
    stays_on_the_wall(self, first, last, columns.start + pixel, value)
  }

  seen
}

inline fn View.camera(self) -> Camera? {
  Camera {
    width: try Pixels.of(@width),
    focal_length: try Pixels.of(@focal_length),
    near: try Near.of(@near),
  }
}

inline fn WallCorner.point(self) -> Point? {
  Point {
    x: try Number.of(@x),
    depth: try Number.of(@depth),
    coordinate: try Number.of(@coordinate),
  }
}

spec fn View.is_in_range(self) -> Bool {
  1 <= @width <= 16_384 and 1 <= @focal_length <= 16_384 and 1 <= @near <= 8_000_000
}

spec fn WallCorner.is_in_range(self) -> Bool {
  max(@x, max(@depth, @coordinate)) <= 8_000_000 and min(@x, min(@depth, @coordinate)) >= -8_000_000
}

spec fn is_between(value: Int, a: Int, b: Int) -> Bool { min(a, b) <= value <= max(a, b) }
