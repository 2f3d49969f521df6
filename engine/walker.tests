import ./pairs { ratio_of }

fn steps_along(first: (Int, Int), last: (Int, Int), steps: Size) -> List<Step> {
  var walker = Walker(ratio_of(first, last, steps), 0), taken = List<Step>()
  for _ in 0..steps { taken.push(walker.advance()) }
  taken
}

test "an ordinary wall divides only to learn its first change" {
  steps = steps_along((0, 3), (each(-2000, 40, 2000), each(1, 3, 9)), 500)
  expect steps[0] == :divided
  expect steps[1..].all(step => step is :predicted(0..=2))
}

test "a coordinate that's fast but steady is predicted too" {
  steps = steps_along((0, 7), (1 << 60, 7), 500)
  expect steps[1..].all(step => step is :predicted(0..=1))
}

test "a steep wall divides at its far end, and predicts at its near end" {
  receding = steps_along((0, 1000), (100_000, 1), 500)
  expect receding[1..200].all(step => step is :predicted(0..=2))
  expect receding[480..].all(step => step == :divided)

  approaching = steps_along((100_000, 1), (0, 1000), 500)
  expect approaching[..20].all(step => step == :divided)
  expect approaching[300..].all(step => step is :predicted(0..=2))
}
