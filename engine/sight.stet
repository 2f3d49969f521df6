// Works out which columns of the screen a wall covers, without visiting them, and what a column
// shows. Each condition for covering one is a straight line in the column's number, so a division
// finds where it ends.

// Within these limits every product below fits in an Int, though the largest has little to spare.
pub type Pixels = Int where 1 <= it <= 16_384
pub type Near = Int where 1 <= it <= 8_000_000
pub type Number = Int where -8_000_000 <= it <= 8_000_000

pub type Column = Int where 0 <= it <= 16_384
pub type Offset = Int where -(1 << 39) <= it <= 1 << 39

pub data Camera { width: Pixels, focal_length: Pixels, near: Near }
pub data Point { x: Number, depth: Number, coordinate: Number }

// The columns `start..end`.
pub data Columns { start: Column, end: Column } where start <= end

// Where a ray meets a wall, as numerators over one denominator. All three change steadily from
// column to column.
pub data Hit { coordinate: Int, depth: Int, denominator: Int }

// A wall as a camera sees it.
pub data Sight { camera: Camera, left: Point, right: Point }

// Takes the corners in either order.
pub inline fn Sight.new(camera: Camera, first: Point, last: Point) -> Sight {
  (left, right) = if cross_product(first, last) >= 0 { (first, last) } else { (last, first) }
  Sight { camera, left, right }
}

// This is positive if the eye turns right to follow a wall from one point to the other, even where
// they're behind it. It's zero if the wall is edge on, or has no length.
inline fn cross_product(from: Point, to: Point) -> Int { from.depth * to.x - to.depth * from.x }

// Returns how far a point is to the right of a column's ray, times twice the focal length. Each
// further column takes twice the point's depth from that.
pub inline fn Camera.offset(self, point: Point, column: Column) -> Offset {
  2 * @focal_length * point.x - (2 * column + 1 - @width) * point.depth
}

// A column's ray meets the wall at this depth, over the difference of the corners' offsets.
inline fn Sight.depth_numerator(self) -> Int {
  2 * @camera.focal_length * cross_product(@left, @right)
}

// Says that the left corner is on a column's ray or to its left, that the right corner is to its
// right, and that their offsets differ by little enough to put the wall at the near depth or
// beyond.
pub spec fn Sight.covers(self, column: Column) -> Bool {
  (left, right) = (@camera.offset(@left, column), @camera.offset(@right, column))
  left <= 0 < right and @camera.near * (right - left) <= @depth_numerator()
}

// Returns the columns that the wall covers.
pub inline fn Sight.columns(self) -> Columns {
  claim result.end <= @camera.width
  claim every column in 0..@camera.width {
    (result.start <= column < result.end) == @covers(column)
  }

  (left, right) = (@camera.offset(@left, 0), @camera.offset(@right, 0))
  most = @depth_numerator().floor_div(@camera.near)
  Columns { start: 0, end: @camera.width }
    .where_reaching(2 * @left.depth, left)
    .where_reaching(-2 * @right.depth, 1 - right)
    .where_reaching(2 * (@right.depth - @left.depth), right - left - most)
}

// The ray divides the wall as the corners' offsets do, so each corner is weighted by the other's.
pub inline fn Sight.hit(self, column: Column) -> Hit {
  (left, right) = (@camera.offset(@left, column), @camera.offset(@right, column))
  Hit {
    coordinate: @left.coordinate * right - @right.coordinate * left,
    depth: @depth_numerator(),
    denominator: right - left,
  }
}

// Returns those of the columns where slope * column >= least.
inline fn Columns.where_reaching(self, slope: Int, least: Int) -> Columns {
  require -Int.max_value() < least < Int.max_value()
  claim @start <= result.start and result.end <= @end
  claim every column in @start..@end {
    (result.start <= column < result.end) == (slope * column >= least)
  }

  if slope > 0 {
    Columns { start: least.ceil_div(slope).clamp(@start, @end), end: @end }
  } else if slope < 0 {
    Columns { start: @start, end: (least.floor_div(slope) + 1).clamp(@start, @end) }
  } else {
    Columns { start: @start, end: if least <= 0 { @end } else { @start } }
  }
}
