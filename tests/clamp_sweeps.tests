// Clamps many spans, listed or drawn, and compares each way of reading them with the model.
import random
import ./model { Case, Shape, any_screen_wall, case, extreme_cases, small_cases }

// Reads up to `most` pixels in every way.
fn Case.expect_exact(self, from: Size, most: Size) {
  span = @span()
  expect span.size == @size
  plain = List.filled_by(min(most, span.size - from), k => @plain_at(from + k))
  var out = List.filled(plain.size, 0x5555), cursor = span.cursor(from)
  span.fill(edit out, from)
  expect out == plain
  for coordinate in plain { expect cursor.next() == coordinate }
  expect (cursor.next() is none) == (from + plain.size == span.size)
  if plain.last() is some(last) { expect span.at(from + plain.size - 1) == last }
  @expect_exact_runs(from, plain.size + 1)
}

test "small spans are exact, wherever their bounds fall" {
  size = each(0, 1, 2, 9, 70)
  ends = each((-99, -60), (-7, 0), (-1, 9), (2, 2), (3, 63), (64, 99))
  for sample in small_cases(size) { sample.clamped(ends).expect_exact(0, size) }
}

test "extreme spans are exact, between extreme bounds" {
  (low, high) = (Int.min_value(), Int.max_value())
  size = each(3, 100, Size.largest())
  ends = each((low, low), (low + 1, high - 1), (-5, 5), (low / 2, 0), (1, high), (high, high))
  for sample in extreme_cases(size) {
    for from in [0, size / 2, size - 3] { sample.clamped(ends).expect_exact(from, 4) }
  }
}

// Bounds that were drawn by themselves would nearly always miss the span.
test "any span is exact around the pixels where it meets its bounds" (
  shape: Shape,
  size_bits: u8,
  seed: u64,
) {
  var rng = random.new(seed)
  unclamped = shape.with_size(1 << (size_bits % 57))
  pixels = [0, 1].map(_ => rng.below(unclamped.size))
  ends = pixels.map(pixel => unclamped.plain_at(pixel).saturating_add(rng.below(3) - 1))
  sample = unclamped.clamped((ends[0], ends[1]))
  sample.expect_exact_runs(0, 4)
  for pixel in pixels { sample.expect_exact(max(pixel - rng.below(80), 0), 100) }
}

// These pass between predicting and dividing, and between runs by texels and by pixels.
test "walls as wide as a screen are exact, however often they're clamped" (
  seed: u64,
  texel_bits: u8,
  is_wide: Bool,
) {
  var rng = random.new(seed)
  texels = 1 << (texel_bits % 15)
  var sample = any_screen_wall(edit rng, texels, is_wide)
  for _ in 0..1 + rng.below(3) {
    sample = sample.clamped((rng.below(2 * texels) - texels, rng.below(2 * texels) - texels))
  }

  sample.expect_exact(rng.below(16), sample.size)
}

test "a bound may be met at any pixel of a block" {
  (texels, direction) = (each(60, 200, 900), each(-1, 1))
  unclamped = case((0, 10), (direction * texels * 9, 9), 200)
  for pixel in 0..=70 {
    ends = (unclamped.plain_at(pixel), unclamped.plain_at(pixel + 129))
    unclamped.clamped(ends).expect_exact(0, 200)
  }
}
