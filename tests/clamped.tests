// Compares clamped spans with a plain division and two comparisons at each pixel.
import perspective { Run, Span }
import random
import ./model { Case, Shape, case, extreme_cases, small_cases }

// A span, and the lowest and highest coordinates that it's clamped to, in turn.
data Sample { unclamped: Case, clamps: List<(Int, Int)> }

fn clamped(unclamped: Case, ends: [(Int, Int)]) -> Sample {
  Sample { unclamped, clamps: ends.map(((a, b)) => (min(a, b), max(a, b))) }
}

fn Sample.span(self) -> Span {
  var span = @unclamped.span()
  for (lowest, highest) in @clamps { span = span.clamp(lowest, highest) }
  span
}

fn Sample.plain_at(self, pixel: Size) -> Int {
  var coordinate = @unclamped.plain_at(pixel)
  for (lowest, highest) in @clamps {
    if coordinate < lowest { coordinate = lowest }
    if coordinate > highest { coordinate = highest }
  }

  coordinate
}

// Looks at both ends of the first few runs, so the span may be too long to list.
fn Sample.expect_exact_runs(self, from: Size, most: Size) {
  var runs = @span().runs(from), start = from
  for _ in 0..most {
    run = runs.next() else {
      expect start == @unclamped.size
      return
    }

    expect run.size > 0 and run == Run { start, size: run.size, coordinate: @plain_at(start) }
    start += run.size
    expect @plain_at(start - 1) == run.coordinate
    expect start == @unclamped.size or @plain_at(start) != run.coordinate
  }
}

// Reads up to `most` pixels in every way.
fn Sample.expect_exact(self, from: Size, most: Size) {
  span = @span()
  expect span.size == @unclamped.size
  plain = List.filled_by(min(most, span.size - from), k => @plain_at(from + k))
  var out = List.filled(plain.size, 0x5555), cursor = span.cursor(from)
  span.fill(edit out, from)
  expect out == plain
  for coordinate in plain { expect cursor.next() == coordinate }
  expect (cursor.next() is none) == (from + plain.size == span.size)
  if plain.last() is some(last) { expect span.at(from + plain.size - 1) == last }
  @expect_exact_runs(from, plain.size + 1)
}

test "small spans are exact, wherever their bounds fall" {
  size = each(0, 1, 2, 9, 70)
  ends = each((-99, -60), (-7, 0), (-1, 9), (2, 2), (3, 63), (64, 99))
  for sample in small_cases(size) { clamped(sample, [ends]).expect_exact(0, size) }
}

test "extreme spans are exact, between extreme bounds" {
  (low, high) = (Int.min_value(), Int.max_value())
  size = each(3, 100, Size.largest())
  ends = each((low, low), (low + 1, high - 1), (-5, 5), (low / 2, 0), (1, high), (high, high))
  for sample in extreme_cases(size) {
    for from in [0, size / 2, size - 3] { clamped(sample, [ends]).expect_exact(from, 4) }
  }
}

// Bounds that were drawn by themselves would nearly always miss the span.
test "any span is exact around the pixels where it meets its bounds" (
  shape: Shape,
  size_bits: u8,
  seed: u64,
) {
  var rng = random.new(seed)
  unclamped = shape.with_size(1 << (size_bits % 57))
  pixels = [0, 1].map(_ => rng.below(unclamped.size))
  ends = pixels.map(pixel => unclamped.plain_at(pixel).saturating_add(rng.below(3) - 1))
  sample = clamped(unclamped, [(ends[0], ends[1])])
  sample.expect_exact_runs(0, 4)
  for pixel in pixels { sample.expect_exact(max(pixel - rng.below(80), 0), 100) }
}

// These pass between predicting and dividing, and between runs by texels and by pixels.
test "walls as wide as a screen are exact, however often they're clamped" (
  seed: u64,
  texel_bits: u8,
  is_wide: Bool,
) {
  var rng = random.new(seed)
  size = 32 + rng.below(2000)
  texels = 1 << (texel_bits % 15)
  most = if is_wide { (1 << 62) / texels } else { 1 << 20 }
  ends = [0, 1].map(_ => {
    denominator = 1 + rng.below(most >> rng.below(8))
    ((rng.below(2 * texels) - texels) * denominator + rng.below(2), denominator)
  })

  bounds = List.filled_by(1 + rng.below(3), _ => {
    (rng.below(2 * texels) - texels, rng.below(2 * texels) - texels)
  })

  clamped(case(ends[0], ends[1], size), bounds).expect_exact(rng.below(16), size)
}

test "a bound may be met at any pixel of a block" {
  (texels, direction) = (each(60, 200, 900), each(-1, 1))
  unclamped = case((0, 10), (direction * texels * 9, 9), 200)
  for pixel in 0..=70 {
    ends = (unclamped.plain_at(pixel), unclamped.plain_at(pixel + 129))
    clamped(unclamped, [ends]).expect_exact(0, 200)
  }
}
