import perspective { View, WallCorner }
import random
import ./rays { any_corner, any_scale, any_view, corner, limit, projected }

fn columns(view: View, first: WallCorner, last: WallCorner) -> List<Int> {
  projected(view, first, last).map(it => it.column)
}

fn WallCorner.moved(self, step: WallCorner, times: Int) -> WallCorner {
  corner(@x + step.x * times, @depth + step.depth * times, @coordinate + step.coordinate * times)
}

fn expect_a_clean_cut(view: View, first: WallCorner, cut: WallCorner, last: WallCorner) {
  halves = projected(view, first, cut) + projected(view, cut, last)
  expect halves.sorted_by(it => it.column) == projected(view, first, last)
}

test "a wall's halves cover its columns once each, wherever it's cut" {
  // The cuts are behind the eye, at the near depth, on rays, between them, and at the wall's ends.
  view = View { width: each(7, 8), focal_length: 2, near: each(1, 4) }
  (first, step) = (corner(each(-9, -3, 0, 4), -4, -50), corner(each(-1, 0, 1, 2), each(1, 2), 13))
  for k in 0..=12 {
    expect_a_clean_cut(view, first, first.moved(step, k), first.moved(step, 12))
  }
}

test "any wall's halves cover its columns once each, with the same values" (seed: u64) {
  var rng = random.new(seed)
  for _ in 0..10 {
    (view, most) = (any_view(edit rng), any_scale(edit rng).ceil_div(10))
    (cut, step) = (any_corner(edit rng, most), any_corner(edit rng, most))
    expect_a_clean_cut(view, cut.moved(step, -rng.below(10)), cut, cut.moved(step, rng.below(10)))
  }
}

test "a room's walls cover every column once, from anywhere inside it" {
  // A join is often exactly on a ray, and the side walls pass the eye.
  view = View { width: each(15, 16), focal_length: each(2, 4, 9), near: 1 }
  plan = [(-20, -10), (-20, 8), (-5, 16), (0, 16), (10, 12), (20, 4), (20, -10)]
  for eye_x in -4..=4 {
    for eye_depth in -3..=3 {
      corners = plan.map(((x, depth)) => corner(x - eye_x, depth - eye_depth, 0))
      var covered = List<Int>()
      for k, first in corners {
        covered += columns(view, first, corners[(k + 1) % corners.size])
      }

      expect covered == List.filled_by(view.width, column => column)
    }
  }
}

test "two walls that go left and right from any corner on the screen meet there" (seed: u64) {
  var rng = random.new(seed)
  view = View { ..any_view(edit rng), focal_length: 1 + rng.below(200), near: 1 }
  depth = 1 + rng.below(50_000)
  reach = depth * view.width / (2 * view.focal_length)
  join = corner(rng.below(2 * reach + 1) - reach, depth, 0)

  // The other corners are off the screen, so the two walls have to fill it.
  left = corner(-limit, 1 + rng.below(50_000), 0)
  right = corner(limit, 1 + rng.below(50_000), 0)
  expect columns(view, left, join) + columns(view, join, right)
    == List.filled_by(view.width, column => column)
}
