// Why a projection shows what its rays meet.
part of perspective

spec fn View.offset(self, column: Int, corner: WallCorner) -> Int {
  @side(column, corner.x, corner.depth)
}

// This is apart from the one in sight.stet, which it checks.
spec fn cross_product(from: WallCorner, to: WallCorner) -> Int {
  to.x * from.depth - from.x * to.depth
}

// Says that a wall covers a column, and that its corners are in this order on the screen.
spec fn View.covers_rightward(self, left: WallCorner, right: WallCorner, column: Int) -> Bool {
  (a, b) = (@offset(column, left), @offset(column, right))
  0 <= column < @width
    and a <= 0 < b
    and @near * (b - a) <= 2 * @focal_length * cross_product(left, right)
}

proof fn covers_one_way(view: View, first: WallCorner, last: WallCorner, column: Int) {
  require view.is_in_range()
  claim view.covers(first, last, column)
    == (view.covers_rightward(first, last, column) or view.covers_rightward(last, first, column))
  claim if view.covers_rightward(first, last, column) { goes_right(first, last) }
  claim if view.covers_rightward(last, first, column) { goes_right(last, first) }

  (a, b) = (view.offset(column, first), view.offset(column, last))
  spot = view.meeting(first, last, column)
  prove first.depth * b - last.depth * a == 2 * view.focal_length * cross_product(first, last)
  prove view.side(column, spot.mix(first.x, last.x), spot.mix(first.depth, last.depth))
    == a * spot.first + b * spot.last
}

spec fn WallCorner.is_at(self, point: Point) -> Bool {
  @x == point.x and @depth == point.depth and @coordinate == point.coordinate
}

proof fn is_seen_as(view: View, first: WallCorner, last: WallCorner, wall: Sight, column: Column) {
  require view.width == wall.camera.width,
    view.focal_length == wall.camera.focal_length,
    view.near == wall.camera.near
  require if cross_product(first, last) >= 0 {
    first.is_at(wall.left) and last.is_at(wall.right)
  } else {
    last.is_at(wall.left) and first.is_at(wall.right)
  }

  require column < view.width

  spec spot = view.meeting(first, last, column)
  claim view.covers(first, last, column) == wall.covers(column)
  claim if wall.covers(column) {
    wall.hit(column).coordinate == spot.mix(first.coordinate, last.coordinate)
      and wall.hit(column).depth == spot.mix(first.depth, last.depth)
      and wall.hit(column).denominator == spot.first + spot.last > 0
  }

  covers_one_way(view, first, last, column)
  (left, right) = if cross_product(first, last) >= 0 { (first, last) } else { (last, first) }
  (a, b) = (view.offset(column, left), view.offset(column, right))
  prove a == wall.camera.offset(wall.left, column) and b == wall.camera.offset(wall.right, column)
  prove wall.hit(column).depth == left.depth * b - right.depth * a
  prove if wall.covers(column) {
    if cross_product(first, last) >= 0 {
      spot.first == b and spot.last == -a
    } else {
      spot.first == -a and spot.last == b
    }
  }
}

proof fn is_never_refused(start: Hit, end: Hit) {
  require start.denominator > 0, end.denominator > 0
  claim start.denominator * end.denominator > 0
  claim every hit in [start, end] {
    not overflows(Endpoint { numerator: hit.coordinate, denominator: hit.denominator })
      and not overflows(Endpoint { numerator: hit.depth, denominator: hit.denominator })
  }
}

proof fn blends_hits(wall: Sight, start: Column, size: Int, pixel: Int, value: Int) {
  require 0 <= pixel < size, start + size <= wall.camera.width

  spec a = wall.hit(start)
  spec b = wall.hit(start + size - 1)
  spec hit = wall.hit(start + pixel)
  spec denominator = blend(a.denominator, b.denominator, size, pixel)
  claim is_floor(value, blend(a.coordinate, b.coordinate, size, pixel), denominator)
    == is_floor(value, hit.coordinate, hit.denominator)
  claim is_floor(value, blend(a.depth, b.depth, size, pixel), denominator)
    == is_floor(value, hit.depth, hit.denominator)

  steps = max(size - 1, 1)
  prove denominator == hit.denominator * steps
  prove blend(a.coordinate, b.coordinate, size, pixel) == hit.coordinate * steps
  prove blend(a.depth, b.depth, size, pixel) == hit.depth * steps
  scaling_keeps_the_floor(value, hit.coordinate, hit.denominator, steps)
  scaling_keeps_the_floor(value, hit.depth, hit.denominator, steps)
}

proof fn scaling_keeps_the_floor(value: Int, numerator: Int, denominator: Int, scale: Int) {
  require scale > 0
  claim is_floor(value, numerator * scale, denominator * scale)
    == is_floor(value, numerator, denominator)
}

proof fn stays_on_the_wall(
  view: View,
  first: WallCorner,
  last: WallCorner,
  column: Int,
  value: Int,
) {
  require view.covers(first, last, column)

  spec spot = view.meeting(first, last, column)
  claim if spot.has(first.coordinate, last.coordinate, value) {
    is_between(value, first.coordinate, last.coordinate)
  }

  claim if spot.has(first.depth, last.depth, value) {
    value >= view.near and is_between(value, first.depth, last.depth)
  }
}

// Says that two pairs of weights are in proportion.
spec fn Spot.is_like(self, other: Spot) -> Bool {
  @first + @last > 0 and other.first + other.last > 0 and @first * other.last == @last * other.first
}

proof fn is_the_meeting(view: View, first: WallCorner, last: WallCorner, column: Int, spot: Spot) {
  require view.is_in_range(), view.sees(first, last, column, spot)

  spec meeting = view.meeting(first, last, column)
  claim spot.is_like(meeting) and view.covers(first, last, column)

  (a, b) = (view.offset(column, first), view.offset(column, last))
  prove a * spot.first + b * spot.last == 0
  prove first.depth * b - last.depth * a == 2 * view.focal_length * cross_product(first, last)
  balances(spot, a, b)
  keeps_a_bound(
    view.near,
    spot.mix(first.depth, last.depth),
    spot.first + spot.last,
    meeting.mix(first.depth, last.depth),
    meeting.first + meeting.last,
  )
  prove view.side(column, meeting.mix(first.x, last.x), meeting.mix(first.depth, last.depth))
    == a * meeting.first + b * meeting.last
}

proof fn balances(spot: Spot, a: Int, b: Int) {
  require spot.is_on_the_wall()
  require a * spot.first + b * spot.last == 0, a != 0 or b != 0
  claim spot.first * a.abs() == spot.last * b.abs() and a * b.abs() + b * a.abs() == 0
  claim (spot.first == 0) == (b == 0) and (spot.last == 0) == (a == 0)
}

proof fn keeps_a_bound(least: Int, n: Int, d: Int, m: Int, e: Int) {
  require d > 0, e > 0, n * e == m * d
  claim (n >= least * d) == (m >= least * e)
}

proof fn is_the_same_point(spot: Spot, other: Spot, a: Int, b: Int, value: Int) {
  require spot.is_like(other)
  claim spot.has(a, b, value) == other.has(a, b, value)

  (d, e) = (spot.first + spot.last, other.first + other.last)
  keeps_a_bound(value, spot.mix(a, b), d, other.mix(a, b), e)
  keeps_a_bound(value + 1, spot.mix(a, b), d, other.mix(a, b), e)
}

// The half from `first` to `cut` covers those of the wall's columns that are on its side of the
// cut.
proof fn covers_its_share(
  view: View,
  first: WallCorner,
  cut: WallCorner,
  last: WallCorner,
  spot: Spot,
  column: Int,
) {
  require spot.is_at(first, cut, last)

  spec m = view.offset(column, cut)
  claim view.covers_rightward(first, cut, column)
    == (view.covers_rightward(first, last, column) and m > 0)
  claim view.covers_rightward(cut, first, column)
    == (view.covers_rightward(last, first, column) and m <= 0)

  (a, b, total) = (view.offset(column, first), view.offset(column, last), spot.first + spot.last)
  prove m * total == spot.mix(a, b)
  half = 2 * view.focal_length * cross_product(first, cut) - view.near * (m - a)
  whole = 2 * view.focal_length * cross_product(first, last) - view.near * (b - a)
  keeps_the_sign(half, total, whole, spot.last)
}

proof fn keeps_the_sign(part: Int, total: Int, whole: Int, weight: Int) {
  require total > 0, weight >= 0, part * total == whole * weight
  claim (part > 0) == (whole > 0 and weight > 0) and (part < 0) == (whole < 0 and weight > 0)
}

proof fn shows_its_share(
  view: View,
  first: WallCorner,
  cut: WallCorner,
  last: WallCorner,
  spot: Spot,
  column: Int,
) {
  require view.is_in_range(), spot.is_at(first, cut, last)
  require view.covers(first, cut, column), view.covers(first, last, column)
  claim view.shows_alike(column, first, cut, first, last)

  covers_one_way(view, first, cut, column)
  covers_one_way(view, first, last, column)
  (a, m, b) = (view.offset(column, first), view.offset(column, cut), view.offset(column, last))
  prove m * (spot.first + spot.last) == spot.mix(a, b)
  (half, whole) = (view.meeting(first, cut, column), view.meeting(first, last, column))
  prove spot.within(half).is_like(whole)
  prove every value: Int {
    half.has(first.coordinate, cut.coordinate, value)
        == whole.has(first.coordinate, last.coordinate, value)
      and half.has(first.depth, cut.depth, value) == whole.has(first.depth, last.depth, value)
  } by {
    is_on_the_whole(spot, half, whole, first.coordinate, cut.coordinate, last.coordinate, value)
    is_on_the_whole(spot, half, whole, first.depth, cut.depth, last.depth, value)
  }
}

// Takes a point of the half that ends at this one, and returns it as a point of the whole wall.
spec fn Spot.within(self, half: Spot) -> Spot {
  Spot { first: half.first * (@first + @last) + half.last * @first, last: half.last * @last }
}

proof fn is_on_the_whole(
  spot: Spot,
  half: Spot,
  whole: Spot,
  first: Int,
  cut: Int,
  last: Int,
  value: Int,
) {
  require spot.is_on_the_wall(), cut * (spot.first + spot.last) == spot.mix(first, last)
  require spot.within(half).is_like(whole)
  claim half.has(first, cut, value) == whole.has(first, last, value)

  is_the_same_point(spot.within(half), whole, first, last, value)
}
