import perspective { ProjectionRefusal, Run, View, WallCorner }
import random
import ./rays { any_corner, any_scale, any_view, cast, corner, limit, projected }

const small = View { width: 8, focal_length: 4, near: 1 }
const largest = View { width: 16_384, focal_length: 16_384, near: 1 }

// Returns the first column, the coordinates and the depths, in either order of the corners.
fn shown(view: View, first: WallCorner, last: WallCorner) -> (Int, List<Int>, List<Int>) {
  columns = projected(view, first, last)
  expect columns == projected(view, last, first)
  (columns[0].column, columns.map(it => it.coordinate), columns.map(it => it.depth))
}

fn each_order(first: WallCorner, last: WallCorner) -> (WallCorner, WallCorner) {
  each((first, last), (last, first))
}

test "a wall's ends may fall between pixels" {
  expect shown(small, corner(-2, 5, 0), corner(7, 12, 64)) == (2, [0, 8, 20, 38], [5, 5, 7, 9])
}

test "a wall that passes the eye is seen from the near depth on" {
  (behind, ahead) = (corner(-3, -4, -100), corner(-3, 28, 220))
  expect shown(small, behind, ahead) == (0, [-26, -12, 20, 180], [3, 4, 8, 24])
  expect shown(View { ..small, near: 8 }, behind, ahead) == (2, [20, 180], [8, 24])
  expect shown(View { ..small, near: 9 }, behind, ahead) == (3, [180], [24])
}

test "a ray through a corner meets the wall that goes right from it" {
  expect shown(small, corner(-5, 8, 0), corner(1, 8, 60)) == (1, [0, 20, 40], [8, 8, 8])
  expect shown(small, corner(1, 8, 0), corner(14, 16, 100)) == (4, [0, 20, 50], [8, 9, 12])
}

test "a wall may go off both sides of a screen whose width is odd" {
  expect shown(View { ..small, width: 5 }, corner(-100, 8, -333), corner(100, 8, 333))
    == (0, [-14, -7, 0, 6, 13], [8, 8, 8, 8, 8])
}

test "a projection's spans have runs and cursors" {
  (first, last) = each_order(corner(-100, 8, -25), corner(100, 8, 25))
  seen = small.project(first, last) else panic("the wall is in sight")
  expect seen.first_column == 0
  expect seen.coordinates.runs().list()
    == List.filled_by(4, k => Run { start: 2 * k, size: 2, coordinate: k - 2 })
  expect seen.coordinates.cursor(from: 5).list() == [0, 1, 1]
  expect seen.depths.runs().list() == [Run { start: 0, size: 8, coordinate: 8 }]
}

test "a wall that covers no column is out of sight" {
  (first, last) = each(
    (corner(-5, -8, 0), corner(5, -2, 9)),  // Behind the eye.
    (corner(20, 8, 0), corner(30, 8, 9)),   // Off the screen.
    (corner(1, 8, 0), corner(2, 16, 9)),    // Edge on, along a ray.
    (corner(-1, 16, 0), corner(1, 16, 9)),  // Between two rays.
    (corner(1, 8, 0), corner(1, 8, 9)),     // With no length.
  )

  expect small.project(first, last) is none and small.project(last, first) is none
}

test "the largest numbers are exact" {
  (start, coordinates, depths) =
    shown(largest, corner(-limit, 1, -limit), corner(limit, limit, limit))
  expect start == 0 and coordinates.size == 16_384
  expect coordinates[0] == -1_599_923 and depths[0] == 3_200_039
  expect coordinates[16_383] == 2_666_449 and depths[16_383] == 5_333_225
}

// Many of these rays go through a corner, or meet a wall at just the near depth.
test "every wall on a small grid shows what its rays meet" {
  view = View { width: each(1, 4, 5), focal_length: each(1, 2), near: each(1, 2, 4) }
  corners = [-3, -1, 0, 1, 2].flat_map(x => [-2, 0, 1, 2, 4].map(depth => corner(x, depth, 7 * x)))
  for first in corners {
    for place in corners {
      last = WallCorner { ..place, coordinate: 31 }
      expect projected(view, first, last) == cast(view, first, last)
    }
  }
}

test "any wall shows what its rays meet" (seed: u64) {
  var rng = random.new(seed)
  for _ in 0..10 {
    view = any_view(edit rng)
    first = any_corner(edit rng, any_scale(edit rng))
    last = any_corner(edit rng, any_scale(edit rng))
    expect projected(view, first, last) == cast(view, first, last)
  }
}

test "walls at the limits show what their rays meet" {
  view = View { width: each(1, 9), focal_length: each(1, 16_384), near: each(1, limit) }
  corners = [-limit, 0, limit].flat_map(x => {
    [-limit, 0, 1, limit].flat_map(depth => [corner(x, depth, -limit), corner(x, depth, limit)])
  })

  for first in corners {
    for last in corners {
      expect projected(view, first, last) == cast(view, first, last)
    }
  }
}

test "walls at the limits are exact across the widest screen" {
  view = View { ..largest, focal_length: each(1, 16_384) }
  (first, last) = each(
    (corner(-limit, limit, limit), corner(limit, limit, limit)),
    (corner(-limit, limit, -limit), corner(limit, -limit + 1, limit)),
    (corner(-1, -limit, limit), corner(-1, limit, -limit)),
    (corner(limit, -limit, -limit), corner(-limit + 1, limit, limit)),
  )

  expect projected(view, first, last) == cast(view, first, last)
}

test "a view that's out of range is refused, whatever the wall is" {
  pixels = each(Int.min_value(), -1, 0, 16_385, Int.max_value())
  near = each(Int.min_value(), 0, limit + 1, Int.max_value())
  (first, last) = each_order(each(corner(-2, 5, 0), corner(0, -limit - 1, 0)), corner(1, -5, 9))
  expect View { ..small, width: pixels }.project(first, last) fails :view_out_of_range
  expect View { ..small, focal_length: pixels }.project(first, last) fails :view_out_of_range
  expect View { ..small, near }.project(first, last) fails :view_out_of_range
}

test "a corner that's out of range is refused, even behind the eye" {
  bad = each(Int.min_value(), -limit - 1, limit + 1, Int.max_value())
  (first, last) =
    each_order(each(corner(bad, -1, 0), corner(0, bad, 0), corner(0, -1, bad)), corner(1, -5, 9))
  expect small.project(first, last) fails :wall_out_of_range
}

test "a refusal says whether the view or the wall is at fault" {
  expect "{ProjectionRefusal.view_out_of_range}"
    == "the view's width, focal length or near depth is out of range"
  expect "{ProjectionRefusal.wall_out_of_range}"
    == "a wall's corner has an x, depth or coordinate that's out of range"
}
