import perspective { Run }
import random
import ./model { Case, Shape, any_screen_wall, case, extreme_cases, small_cases }

fn plain_runs(sample: Case, from: Size) -> List<Run> {
  var runs = List<Run>()
  for pixel in from..sample.size {
    coordinate = sample.plain_at(pixel)
    if runs.last()?.coordinate == coordinate {
      runs[runs.size - 1].size += 1
    } else {
      runs.push(Run { start: pixel, size: 1, coordinate })
    }
  }

  runs
}

test "runs get shorter as a wall recedes" {
  runs = case((0, 4), (4, 1), 41).span().runs().list()
  expect runs.map(run => run.coordinate) == [0, 1, 2, 3, 4]
  expect runs.map(run => run.size) == [23, 9, 5, 3, 1]
}

test "runs are the plain coordinates, grouped" {
  size = each(0, 1, 2, 3, 50, 64, 65, 140)
  for sample in small_cases(size) + extreme_cases(size) {
    for from in [0, size / 2, size] {
      expect sample.span().runs(from).list() == plain_runs(sample, from)
    }
  }
}

test "the runs of any short span" (shape: Shape, size: u8, offset: u8) {
  sample = shape.with_size(size)
  from = offset % (sample.size + 1)
  expect sample.span().runs(from).list() == plain_runs(sample, from)
}

test "runs too long to walk end at the right pixels" {
  size = each(1000, 1 << 32, Size.largest())
  for sample in small_cases(size) + extreme_cases(size) {
    for from in [0, size / 2, size - 9] { sample.expect_exact_runs(from, 12) }
  }
}

test "the runs of any long span" (shape: Shape, size_bits: u8, offset: Size) {
  size = 1 << (size_bits % 57)
  shape.with_size(size).expect_exact_runs(offset % size, 12)
}

// These pass between finding runs by their texels and by their pixels, in both directions.
test "the runs of walls as wide as a screen" (seed: u64, texel_bits: u8, is_wide: Bool) {
  var rng = random.new(seed)
  sample = any_screen_wall(edit rng, 1 << (texel_bits % 15), is_wide)
  from = rng.below(16)
  expect sample.span().runs(from).list() == plain_runs(sample, from)
}

test "a span may have a block's worth of texels, or one more or less, up to an Int's limits" {
  texels = each(62, 63, 64, 65, 128)
  low = each(Int.min_value(), -40, Int.max_value() - texels)
  for size in [texels, texels + 1, 500] {
    for sample in [
      case((low, 1), (low + texels, 1), size),
      case((low + texels, 1), (low, 1), size),
    ] {
      expect sample.span().runs().list() == plain_runs(sample, 0)
    }
  }
}
