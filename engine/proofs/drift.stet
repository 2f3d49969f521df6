// The error that a float gathers as a row of lanes steps through a block.
import ./near { error, is_near }
import ./reals { real }
import ./within { is_bounded, is_within, unit }

pub spec fn stepped(first: F64, step: F64, rows: Int) -> F64 {
  if rows <= 0 { first } else { stepped(first, step, rows - 1) + step }
}

proof fn drift(first: F64, step: F64, rows: Int, size: F64) {
  require 0 <= rows < 8, 0.9 <= size <= 1e38, is_bounded(first, size), is_bounded(step, 1e40)
  require is_bounded(step * F64(rows), size)

  spec found = stepped(first, step, rows)
  spec wanted = first + step * F64(rows)
  claim is_within(found, wanted, 14.1 * unit * size) by {
    unfold stepped(first, step, rows) 8
    cases rows, step >= 0.0, first >= 0.0, found - wanted >= 0.0
  }
}

proof fn regroup(start: F64, slope: F64, from: Int, k: Int, rows: Int, size: F64) {
  require 0 <= rows < 8,
    0 <= k < 8,
    0 <= from <= 1 << 56,
    0.9 <= size <= 1e38,
    is_bounded(slope, 1e38)
  require is_bounded(start, size), is_bounded(slope * F64(from + k + 8 * rows), size)

  spec found = start + slope * (F64(from) + F64(k)) + slope * 8.0 * F64(rows)
  spec wanted = start + slope * F64(from + k + 8 * rows)
  claim is_within(found, wanted, 12.1 * unit * size) by {
    cases slope >= 0.0, start >= 0.0, found - wanted >= 0.0
  }
}

proof fn on_the_way(start: F64, slope: F64, from: Int, k: Int, rows: Int, size: F64) {
  require 0 <= rows < 8,
    0 <= k < 8,
    0 <= from <= 1 << 56,
    0.9 <= size <= 1e38,
    is_bounded(slope, 1e38)

  spec moved = slope * F64(from + k + 8 * rows)

  require is_bounded(start, size), is_bounded(moved, size), is_bounded(start + moved, size)

  claim is_bounded(start + slope * (F64(from) + F64(k)), 1.003 * size) by { cases slope >= 0.0 }
  claim is_bounded(slope * 8.0 * F64(rows), 1.003 * size) by { cases slope >= 0.0 }
}

proof fn three_steps(a: F64, b: F64, c: F64, d: F64, size: F64) {
  require 0.999 <= size <= 3e37, is_within(a, b, 14.1 * unit * (1.003 * (1.003 * size)))
  require is_within(b, c, 12.1 * unit * (1.003 * size)), is_within(c, d, error(57, size))
  claim is_within(a, d, error(84, size)) by {
    cases a - b >= 0.0, b - c >= 0.0, c - d >= 0.0, a - d >= 0.0
  }
}

pub proof fn stays_near(
  start: F64,
  a: Int,
  slope: F64,
  b: Int,
  from: Int,
  k: Int,
  rows: Int,
  size: Int,
) {
  require 0 <= rows < 8, 0 <= k < 8, 0 <= from <= 1 << 56, is_bounded(slope, 1e38)

  spec pixel = from + k + 8 * rows

  require is_near(start, a, size, 14), is_near(slope * F64(pixel), b * pixel, size, 31)
  require -size <= a + b * pixel <= size

  spec first = start + slope * (F64(from) + F64(k))
  claim is_near(stepped(first, slope * 8.0, rows), a + b * pixel, size, 84)
  moved = slope * F64(pixel)
  near.add(start, a, 14, moved, b * pixel, 31, size)
  near.bounded(start, a, size, 14)
  reals.positive(size)
  regroup(start, slope, from, k, rows, 1.003 * real(size))
  on_the_way(start, slope, from, k, rows, 1.003 * real(size))
  drift(first, slope * 8.0, rows, 1.003 * (1.003 * real(size)))
  found = stepped(first, slope * 8.0, rows)
  three_steps(
    found,
    first + slope * 8.0 * F64(rows),
    start + moved,
    real(a + b * pixel),
    real(size),
  )
}
