import perspective { Corner, Refusal, Span }
import ./model { Shape, case, extreme_cases, small_cases }

test "coordinates round down, and not toward zero" {
  span = case((-3, 2), (3, 2), 7).span()
  expect List.filled_by(7, pixel => span.at(pixel)) == [-2, -1, -1, 0, 0, 1, 1]
}

test "the middle of a receding wall shows its nearer texels" {
  expect case((0, 3), (100, 1), 101).span().at(50) == 25
}

test "a span of one pixel has its first endpoint" {
  expect case((7, 2), (100, 1), 1).span().at(0) == 3
}

test "a denominator that is zero at an end, or passes through zero, is refused" {
  (first, last) = each((0, 5), (5, 0), (0, 0), (-5, 0), (0, -5), (1, -1), (-2, 7))
  expect case((1, first), (1, last), each(0, 1, 2, 100)).span() fails :denominator_reaches_zero
}

test "the one quotient that's too large for an Int is refused" {
  expect case((Int.min_value(), -1), (0, -1), 9).span() fails :coordinate_too_large
  expect case((0, -1), (Int.min_value(), -1), 9).span() fails :coordinate_too_large
}

test "a denominator that reaches zero is the reason given, if there are two" {
  first = (Int.min_value(), -1)
  size = each(0, 1, 9)
  expect case(first, (0, 1), size).span() fails :denominator_reaches_zero
  expect case(first, (0, -1), size).span() fails :coordinate_too_large
}

test "small and extreme spans are exact at their ends and inside" {
  size = each(2, 3, 1000, Size.largest())
  for sample in small_cases(size) + extreme_cases(size) {
    span = sample.span()
    for pixel in [0, 1, size / 3, size - 2, size - 1] {
      expect span.at(pixel) == sample.plain_at(pixel)
    }
  }
}

test "any pixel of any span is exact" (shape: Shape, before: Size, after: Size) {
  sample = shape.with_size(before / 2 + after / 4 + 1)
  expect sample.span().at(before / 2) == sample.plain_at(before / 2)
}

test "a wall's span goes from one corner's coordinate to the other's" (
  first: Corner,
  last: Corner,
) {
  if Int(first.depth) * last.depth <= 0 {
    expect Span.between(first, last, 50) fails :denominator_reaches_zero
    return
  }

  span = Span.between(first, last, 50)
  expect span.at(0) == first.coordinate and span.at(49) == last.coordinate
}

test "a wall's span shows the points that rays from the eye hit" {
  // The wall runs from (x, z) = (0, 2) to (8, 8), and its coordinate is 10x. The ray x = z * t hits
  // it at x = 8t / (4 - 3t), and the pixels are at t = 0, 1/4, 1/2, 3/4 and 1.
  span = Span.between(Corner { coordinate: 0, depth: 2 }, Corner { coordinate: 80, depth: 8 }, 5)
  expect span.coordinates() == [0, 6, 16, 34, 80]
}

test "a wall that's behind the eye has the coordinates of its mirror image" {
  ahead = each(1, -1)
  first = Corner { coordinate: 0, depth: i32(ahead) }
  last = Corner { coordinate: 64, depth: i32(3 * ahead) }
  expect Span.between(first, last, 9).coordinates() == [0, 2, 6, 10, 16, 22, 32, 44, 64]
}

test "a refusal says why" {
  expect "{Refusal.denominator_reaches_zero}" == "the span's denominator reaches zero"
  expect "{Refusal.coordinate_too_large}" == "the span has a coordinate that doesn't fit in an Int"
}
