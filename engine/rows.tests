import ./walker

fn wall(first: (Int, Int), last: (Int, Int), steps: Size) -> Ratio {
  Ratio {
    first_numerator: first.0,
    first_denominator: first.1,
    last_numerator: last.0,
    last_denominator: last.1,
    steps,
  }
}

// The start of the first row where some lane's change differs from its last by more than one.
fn first_miss(exact: [Int]) -> Size {
  for pixel in 2 * width..exact.size {
    turn = exact[pixel] - 2 * exact[pixel - width] + exact[pixel - 2 * width]
    if turn.abs() > 1 { return pixel.round_down(width) }
  }

  exact.size
}

test "a walk goes on until a second correction is needed, and writes nothing from there on" {
  ratio = wall((0, 100), (each(-2000, -300, 40, 2000), each(1, 60, 100, 170)), 1919)
  var expected = List.filled(1920, 0), out = List.filled(1920, 7777)
  walker.fill(ratio, 0, edit expected)
  miss = first_miss(expected)
  expected[miss..].fill(7777)

  expect Line(ratio).is_calm(0)
  expect walk_rows(Line(ratio), 0, edit out) == miss
  expect out == expected
}

// The first wall moves two or three texels in every eight pixels, so no prediction can miss.
test "a gentle wall is walked from end to end, and a steep one isn't" {
  var out = List.filled(1920, 0)
  expect walk_rows(Line(wall((0, 10), (5000, 9), 1919)), 0, edit out) == 1920
  expect walk_rows(Line(wall((0, 100), (2000, 1), 1919)), 0, edit out) < 1900
}

test "a wall that starts too steep to predict becomes calm as it nears" {
  line = Line(wall((2000, 1), (0, 100), 1919))
  expect not line.is_calm(0) and line.is_calm(1500)
}
