import ./pairs { ends_of }
import ./walker

// The start of the first block where some lane's change differs from its last by more than one.
fn first_miss(exact: [Int]) -> Size {
  for pixel in block_size..exact.size {
    miss = exact[pixel] - 2 * exact[pixel - width] + exact[pixel - 2 * width]
    if miss.abs() > 1 { return pixel.round_down(block_size) }
  }

  exact.size
}

fn exact_line(ends: Ends) -> List<Int> {
  var exact = List.filled(1920, 0)
  walker.fill(ends.to_ratio(), 0, edit exact)
  exact
}

// Walks from the second block until a prediction misses, and returns where that block starts.
fn walked(ends: Ends) -> Size {
  (narrow, exact) = (Narrow(ends), exact_line(ends))
  expect narrow.fits and is_calm(narrow.float, block_size)
  var lanes = narrow.walk(block_size, exact[block_size - history_size..block_size])
  var block = [0; block_size], at = block_size
  while at < exact.size and lanes.predict(edit block) {
    expect block[..] == exact[at..at + block_size]
    at += block_size
  }

  at
}

test "a walk goes on until a second correction is needed" {
  ends = ends_of((0, 100), (each(-2000, -300, 40, 2000), each(1, 60, 100, 170)), 1919)
  expect walked(ends) == first_miss(exact_line(ends))
}

// The first wall moves two or three texels in every eight pixels, so no prediction can miss.
test "a gentle wall is walked from end to end, and a steep one isn't" {
  expect walked(ends_of((0, 10), (5000, 9), 1919)) == 1920
  expect walked(ends_of((0, -10), (-5000, -9), 1919)) == 1920
  expect walked(ends_of((0, 100), (2000, 1), 1919)) < 1900
}

test "a wall that starts too steep to predict becomes calm as it nears" {
  line = Narrow(ends_of((2000, 1), (0, 100), 1919)).float
  expect not is_calm(line, block_size) and is_calm(line, 1500)
}
