import random
import ./model { Case, Shape, case, extreme_cases, screen_wall, small_cases }

fn expect_exact_fill(sample: Case, from: Size, count: Size) {
  var out = List.filled(count, 0x5555)
  sample.span().fill(edit out, from)
  expect out == sample.plain(from, count)
}

test "whole spans are exact" {
  size = each(0, 1, 2, 3, 7, 8, 9, 33, 72, 73, 100, 130)
  for sample in small_cases(size) + extreme_cases(size) {
    expect sample.span().coordinates() == sample.plain(0, size)
  }
}

test "the longest spans are exact at their ends and in the middle" {
  size = each(1 << 20, 1 << 32, Size.largest())
  for sample in extreme_cases(size) {
    for from in [0, size / 2, size - 60] { expect_exact_fill(sample, from, 60) }
  }
}

test "any stretch of any span is exact" (shape: Shape, size_bits: u8, offset: Size, most: u8) {
  size = 1 << (size_bits % 57)
  count = min(size, most)
  for from in [0, offset % (size - count + 1), size - count] {
    expect_exact_fill(shape.with_size(size), from, count)
  }
}

// Vectors take a narrow span if its denominators, times its steps, are at most 2^59, and its
// coordinates are at most about 2^42. Their estimates are at their worst just inside those limits.
// Past 2^53 and 2^48, a float stops holding a denominator exactly, or estimating well enough.
test "spans on both sides of the vectors' limits are exact" {
  steps = each(40, 100, 1 << 20, 1 << 40, 1 << 53)
  (denominator_bits, coordinate_bits) = each((59, 41), (59, 42), (59, 45), (59, 44), (53, 48))
  (widest, most) = ((1 << denominator_bits) / steps, 1 << coordinate_bits)
  denominators = [1, 3, 32_767, max(widest - 1, 1), widest, widest + 1]
  coordinates = [-most - 1, -most, 1 - most, 0, most - 1, most, 1 << 53]
  ends = denominators.flat_map(denominator => {
    coordinates.map(it => (it.saturating_mul(denominator), denominator))
  })

  for first in ends {
    for last in ends {
      for from in [0, steps - 40] { expect_exact_fill(case(first, last, steps + 1), from, 41) }
    }
  }
}

// These pass between predicting and dividing, in both directions.
test "walls as wide as a screen are exact" (seed: u64, shift: u8, texel_bits: u8) {
  var rng = random.new(seed)
  size = 32 + rng.below(2000)
  start = (rng.below(1 << 33) - (1 << 32)) >> (shift % 33)
  ends = [0, 1].map(_ => {
    denominator = 1 + rng.below(1 << rng.below(29))
    coordinate = start + rng.below(1 << (texel_bits % 16))
    (coordinate * denominator + rng.below(denominator), denominator)
  })

  from = rng.below(16)
  expect_exact_fill(case(ends[0], ends[1], size), from, size - from)
}

test "the widest remainders that vectors take are walked exactly" {
  widest = (1 << each(53, 59)) / 999
  sample = case((each(-900, 3, 900) * widest + 1, widest), (5, widest / each(1, 2, 50)), 1000)
  expect_exact_fill(sample, 0, 1000)
  expect_exact_fill(Case { ..sample, first: sample.last, last: sample.first }, 0, 1000)
}

// Scaling both numbers leaves many quotients whole, and nudging one then moves them by less than a
// float can show.
test "wide spans are exact where a quotient is whole, or a hair from it" {
  size = each(5, 201, (1 << 20) + 1, (1 << 45) + 1, Size.largest())
  for sample in small_cases(size) {
    for nudge in -1..=1 {
      scale = (1 << 56) - 3
      first = (sample.first.numerator * scale + nudge, sample.first.denominator * scale)
      last = (sample.last.numerator * scale + nudge, sample.last.denominator * scale)
      count = min(size, 5)
      for from in [0, (size - count) / 2, size - count] {
        expect_exact_fill(case(first, last, size), from, count)
      }
    }
  }
}

test "wide walls as wide as a screen are exact" (seed: u64, texel_bits: u8) {
  var rng = random.new(seed)
  texels = 1 << (texel_bits % 40)
  sample = screen_wall(edit rng, texels, (edit draws) => 1 + draws.below((1 << 62) / texels))
  from = rng.below(16)
  expect_exact_fill(sample, from, sample.size - from)
}

// The coordinate moves by more than 2^48 a pixel at the far end, and by far less at the near one.
test "a span may be too steep for vectors at one end only" {
  sample = case((each(-1, 1) << 62, 1), (0, each(30, 5000)), 2500)
  expect_exact_fill(sample, 0, 2500)
  expect_exact_fill(Case { ..sample, first: sample.last, last: sample.first }, 0, 2500)
}
