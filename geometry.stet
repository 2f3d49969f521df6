// What it means for a column to see a wall, and the laws that follow, such as that walls join
// without a seam. None of this runs. engine/proofs/projection.stet has the lemmas.
part of perspective

// A point of a wall, as the mean of its first and last corners by these weights.
pub spec data Spot { first: Int, last: Int }

spec fn Spot.is_on_the_wall(self) -> Bool { @first >= 0 and @last >= 0 and @first + @last > 0 }

// One of the point's numbers, times the sum of the weights.
spec fn Spot.mix(self, first: Int, last: Int) -> Int { first * @first + last * @last }

// Says that a number that goes steadily from `first` to `last` rounds down to `value` here.
pub spec fn Spot.has(self, first: Int, last: Int, value: Int) -> Bool {
  is_floor(value, @mix(first, last), @first + @last)
}

// This is zero on the line of a column's ray, and positive to its right.
spec fn View.side(self, column: Int, x: Int, depth: Int) -> Int {
  x * 2 * @focal_length - depth * (2 * column + 1 - @width)
}

// Says that `to` is to the right of the ray through `from`.
spec fn goes_right(from: WallCorner, to: WallCorner) -> Bool {
  to.x * from.depth > from.x * to.depth
}

// Says that this point of a wall is on a column's ray, at the near depth or beyond.
pub spec fn View.touches(
  self,
  first: WallCorner,
  last: WallCorner,
  column: Int,
  spot: Spot,
) -> Bool {
  (x, depth) = (spot.mix(first.x, last.x), spot.mix(first.depth, last.depth))
  spot.is_on_the_wall()
    and 0 <= column < @width
    and @side(column, x, depth) == 0
    and depth >= @near * (spot.first + spot.last)
}

// Says that a column's ray meets a wall at this point. The wall can't be edge on, and the point
// can't be its right end.
pub spec fn View.sees(self, first: WallCorner, last: WallCorner, column: Int, spot: Spot) -> Bool {
  @touches(first, last, column, spot)
    and ((goes_right(first, last) and spot.first > 0)
      or (goes_right(last, first) and spot.last > 0))
}

// The one point where a column's ray could meet a wall.
pub spec fn View.meeting(self, first: WallCorner, last: WallCorner, column: Int) -> Spot {
  Spot {
    first: @side(column, last.x, last.depth).abs(),
    last: @side(column, first.x, first.depth).abs(),
  }
}

pub spec fn View.covers(self, first: WallCorner, last: WallCorner, column: Int) -> Bool {
  @sees(first, last, column, @meeting(first, last, column))
}

// If a ray meets a wall at any point, then the wall covers that column, and shows that point.
pub proof fn meets_at_one_point(
  view: View,
  first: WallCorner,
  last: WallCorner,
  column: Int,
  spot: Spot,
) {
  require view.is_in_range(), view.sees(first, last, column, spot)
  claim view.covers(first, last, column)
  claim every a: Int {
    every b: Int {
      every value: Int {
        spot.has(a, b, value) == view.meeting(first, last, column).has(a, b, value)
      }
    }
  } by {
    is_the_meeting(view, first, last, column, spot)
    is_the_same_point(spot, view.meeting(first, last, column), a, b, value)
  }
}

// Says that a column shows the same coordinate and depth of two walls.
spec fn View.shows_alike(
  self,
  column: Int,
  a: WallCorner,
  b: WallCorner,
  c: WallCorner,
  d: WallCorner,
) -> Bool {
  (one, other) = (@meeting(a, b, column), @meeting(c, d, column))
  every value: Int {
    one.has(a.coordinate, b.coordinate, value) == other.has(c.coordinate, d.coordinate, value)
      and one.has(a.depth, b.depth, value) == other.has(c.depth, d.depth, value)
  }
}

pub proof fn ignores_the_corners_order(
  view: View,
  first: WallCorner,
  last: WallCorner,
  column: Int,
) {
  claim view.covers(first, last, column) == view.covers(last, first, column)
  claim view.shows_alike(column, first, last, last, first)
}

// Two walls that go left and right from one corner never both cover a column. One of them covers
// every column whose ray touches either, even at that corner, short of the pair's right end.
pub proof fn joins_without_a_seam(
  view: View,
  left: WallCorner,
  join: WallCorner,
  right: WallCorner,
  column: Int,
  spot: Spot,
) {
  require view.is_in_range(), goes_right(left, join), goes_right(join, right)
  claim not (view.covers(left, join, column) and view.covers(join, right, column))
  claim if view.touches(left, join, column, spot)
      or (view.touches(join, right, column, spot) and spot.first > 0) {
    view.covers(left, join, column) or view.covers(join, right, column)
  }

  covers_one_way(view, left, join, column)
  covers_one_way(view, join, right, column)

  // A wall covers the point itself, or it's the left wall's right end, and so the other's left end.
  if view.sees(left, join, column, spot) {
    is_the_meeting(view, left, join, column, spot)
  } else if view.sees(join, right, column, spot) {
    is_the_meeting(view, join, right, column, spot)
  } else if view.touches(left, join, column, spot) {
    is_the_meeting(view, join, right, column, Spot { first: spot.last, last: 0 })
  }
}

// Says that `cut` is this point of the wall from `first` to `last`.
spec fn Spot.is_at(self, first: WallCorner, cut: WallCorner, last: WallCorner) -> Bool {
  @is_on_the_wall()
    and cut.x * (@first + @last) == @mix(first.x, last.x)
    and cut.depth * (@first + @last) == @mix(first.depth, last.depth)
    and cut.coordinate * (@first + @last) == @mix(first.coordinate, last.coordinate)
}

// A wall's halves cover just its columns, once each, with the same values, wherever it's cut.
pub proof fn cuts_without_a_seam(
  view: View,
  first: WallCorner,
  cut: WallCorner,
  last: WallCorner,
  spot: Spot,
  column: Int,
) {
  require view.is_in_range(), spot.is_at(first, cut, last)

  spec (is_in_first, is_in_last) = (view.covers(first, cut, column), view.covers(cut, last, column))
  claim view.covers(first, last, column) == (is_in_first or is_in_last)
  claim not (is_in_first and is_in_last)
  claim if is_in_first { view.shows_alike(column, first, cut, first, last) }
  claim if is_in_last { view.shows_alike(column, cut, last, first, last) }

  covers_one_way(view, first, last, column)
  covers_one_way(view, first, cut, column)
  covers_one_way(view, cut, last, column)
  covers_its_share(view, first, cut, last, spot, column)
  covers_its_share(view, last, cut, first, Spot { first: spot.last, last: spot.first }, column)
  if is_in_first { shows_its_share(view, first, cut, last, spot, column) }
  if is_in_last {
    ignores_the_corners_order(view, cut, last, column)
    ignores_the_corners_order(view, first, last, column)
    shows_its_share(view, last, cut, first, Spot { first: spot.last, last: spot.first }, column)
  }
}
