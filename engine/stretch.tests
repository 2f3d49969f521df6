import ./pairs { ratio_of }
import ./walker

// Predicts the block at `from` from the exact one before it, and says whether that worked.
fn is_predicted(first: (Int, Int), last: (Int, Int), steps: Size, from: Size) -> Bool {
  ratio = ratio_of(first, last, steps)
  var block = [0; block_size], exact = [0; block_size]
  walker.fill(ratio, from - block_size, edit block)
  walker.fill(ratio, from, edit exact)
  predicted = Stretch(ratio, from).predict(block_size, block_size, edit block)
  expect not predicted or block == exact
  predicted
}

test "a gentle wall is predicted, though its remainders need more than 64 bits" {
  (near, far) = (Int.max_value(), Int.max_value() / 10 * 9)
  for from in block_size..1800 by 50 { expect is_predicted((-near, near), (far, far), 1919, from) }

  scale = (1 << 50) - 1
  last = (each(-500, 500) * 9 * scale, 9 * scale)
  for from in block_size..1800 by 50 { expect is_predicted((0, 10 * scale), last, 1919, from) }
}

test "a steep wall is predicted only at its near end" {
  first = (0, 100 << 48)
  last = (2000 << 48, 1 << 48)
  expect is_predicted(first, last, 1919, 100) and not is_predicted(first, last, 1919, 1800)
}

// These are steady, so only the limits on the limbs can keep them from being predicted.
test "a walk is exact up to the limits of its limbs, and stops there" {
  direction = each(-1, 1)
  depth = (1 << 31) - 1
  speed = 1 << 20
  expect is_predicted((5, depth), (direction * (speed - 1) * 999 * depth, depth), 999, 500)
  expect not is_predicted((5, depth), (direction * (speed + 1) * 999 * depth, depth), 999, 500)

  first = (0, Int.max_value())
  last = (direction * Int.max_value(), Int.max_value())
  expect is_predicted(first, last, 1 << 23, (1 << 23) - block_size + 1)
  expect not is_predicted(first, last, 1 << 24, 500)
}
