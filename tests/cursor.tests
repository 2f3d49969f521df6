import perspective { Cursor }
import ./model { Case, Shape, case, extreme_cases, small_cases }

fn next_few(take cursor: Cursor, count: Size) -> List<Int> {
  var coordinates = List<Int>()
  for _ in 0..count {
    coordinates.push(cursor.next() else panic("the cursor ended early"))
  }

  coordinates
}

fn expect_exact_from(sample: Case, from: Size) {
  count = min(sample.size - from, 40)
  expect next_few(sample.span().cursor(from), count) == sample.plain(from, count)
}

test "a cursor gives each pixel's coordinate, and then ends" {
  size = each(0, 1, 2, 3, 4, 5, 30, 64, 65)
  for sample in small_cases(size) + extreme_cases(size) {
    expect sample.span().cursor().list() == sample.plain(0, size)
  }
}

test "starting midway gives the same values as walking there" (shape: Shape, size: u8) {
  span = shape.with_size(size % 64).span()
  walked = span.cursor().list()
  for from in 0..=span.size { expect span.cursor(from).list() == walked[from..] }
}

test "the longest spans are exact at their ends and in the middle" {
  size = each(1 << 20, 1 << 32, Size.largest())
  for sample in extreme_cases(size) {
    for from in [0, size / 2, size - 40] { expect_exact_from(sample, from) }
  }
}

test "any stretch of any span is exact" (shape: Shape, size_bits: u8, offset: Size) {
  size = 1 << (size_bits % 57)
  sample = shape.with_size(size)
  for from in [0, offset % size, max(size - 40, 0)] { expect_exact_from(sample, from) }
}

test "a cursor that has ended stays ended" {
  // One more step would bring this denominator to zero.
  var cursor = case((0, 3), (9, 1), 3).span().cursor(2)
  expect cursor.next() == 9
  expect cursor.next() is none
  expect cursor.next() is none
}

test "a copy of a cursor goes on by itself, from anywhere in a block" {
  sample = case((-900, 7), (4000, 5), 300)
  from = each(1, 63, 64, 65, 200)
  var cursor = sample.span().cursor()
  for _ in 0..from { _ = cursor.next() }
  expect next_few(cursor, 100) == sample.plain(from, 100)
  expect cursor.pixel == from and (copy cursor).list() == sample.plain(from, 300 - from)
}
