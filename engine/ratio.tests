import ./pairs { ratio_of }

fn expect_exact_crossing(ratio: Ratio, level: Int) {
  starts_below = ratio.divide_at(0).quotient < level
  if (ratio.divide_at(ratio.steps).quotient < level) == starts_below { return }
  pixel = ratio.crossing(level)
  expect (ratio.divide_at(pixel - 1).quotient < level) == starts_below
  expect (ratio.divide_at(pixel).quotient < level) != starts_below
}

test "a pixel that's exactly at a level isn't below it" {
  expect ratio_of((0, 1), (10, 1), 10).crossing(4) == 4
  expect ratio_of((10, 1), (0, 1), 10).crossing(4) == 7
}

test "a small span crosses each level between its ends at the right pixel" {
  (first, last) = (each((-9, 2), (0, 1), (7, 3), (20, 1)), each((-12, 1), (-1, 5), (8, 2)))
  for steps in 1..30 {
    for level in -13..=21 { expect_exact_crossing(ratio_of(first, last, steps), level) }
  }
}

test "a crossing is exact where the remainder times the steps needs more than 128 bits" {
  (low, high) = (Int.min_value(), Int.max_value())
  ends = [(low, 1), (high, 1), (low, high), (high, high), (0, high), (high, 3)]
  steps = each(1, 1000, Size.largest())
  for first in ends {
    for last in ends {
      for level in [low + 1, low / 2, -1, 0, 1, 1 << 20, high / 3, high] {
        expect_exact_crossing(ratio_of(first, last, steps), level)
      }
    }
  }
}
