// A corner is (x, depth), and the screen has eight columns and a focal length of 4.
fn covered(first: (Number, Number), last: (Number, Number), near: Near = 1) -> List<Int> {
  ends = [first, last].map(((x, depth)) => Point { x, depth, coordinate: 0 })
  columns = Sight(Camera { width: 8, focal_length: 4, near }, ends[0], ends[1]).columns()
  List.filled_by(columns.end - columns.start, k => columns.start + k)
}

test "clipping keeps just the columns where a line is high enough" {
  (slope, least) = (each(-3, -1, 0, 1, 2), each(-7..8))
  for start in 0..5 {
    for end in start..5 {
      kept = Columns { start, end }.where_reaching(slope, least)
      for column in -1..6 {
        is_kept = kept.start <= column < kept.end
        expect is_kept == (start <= column < end and slope * column >= least)
      }
    }
  }
}

test "a ray through a left corner meets the wall, and one through a right corner doesn't" {
  expect covered((-5, 8), (1, 8)) == [1, 2, 3]
  expect covered((1, 8), (-5, 8)) == [1, 2, 3]
}

test "a wall that passes the eye is cut off at the near depth" {
  expect covered((-3, -4), (-3, 28)) == [0, 1, 2, 3]
  expect covered((-3, -4), (-3, 28), near: 8) == [2, 3]
  expect covered((3, -4), (3, 28), near: 8) == [4, 5]
  expect covered((3, -4), (3, 28), near: 9) == [4]
}

test "a wall that's behind the eye, or in line with it, covers nothing" {
  expect covered((-5, -8), (5, -2)) == []
  expect covered((-1, -8), (1, 8)) == []
  expect covered((0, 0), (1, 8)) == []
}
