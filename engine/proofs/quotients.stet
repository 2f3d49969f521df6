// How far the product with a reciprocal can be from the exact quotient.
import ./near { error, is_near }
import ./reals { real }
import ./within { is_bounded, is_size, is_within, unit }

// The parts in 2^53 by which a numerator or a denominator may be out.
pub const max_parts = 85

// Up to this scale, an estimate is less than a third from the truth.
pub const max_scale = 10_000_000_000_000

proof fn divide(x: F64, y: F64, size: F64) {
  require is_size(size), 0.5 <= y <= 2.0 * size, y <= 1e38, is_bounded(x, size)
  claim is_within(x * (1.0 / y) * y, x, 3.2 * unit * size) by {
    cases x >= 0.0, x * (1.0 / y) * y - x >= 0.0
  }
}

proof fn bound_quotient(x: F64, y: F64, d: F64, most: F64) {
  require is_size(d),
    0.9 <= most <= 1e15,
    0.84 * d <= y <= 1.16 * d,
    is_bounded(x, 1.11 * (most * d))
  claim is_bounded(x * (1.0 / y), 1.33 * most)
}

proof fn swap_up(q: F64, y: F64, d: F64, e: F64, size: F64) {
  require 0.5 <= y <= 1e38, 0.5 <= d <= 1e38, 1e-25 <= q <= 1e15, is_within(y, d, e), q * e <= size
  require is_size(size), is_bounded(q * y, size), is_bounded(q * d, size)
  claim is_within(q * d, q * y, 1.01 * (q * e) + 3.2 * unit * size) by {
    cases y - d >= 0.0, q * d - q * y >= 0.0
  }
}

proof fn swap(q: F64, y: F64, d: F64, e: F64, most: F64, size: F64) {
  require 0.5 <= y <= size,
    0.5 <= d <= size,
    is_within(y, d, e),
    0.9 <= most <= 1e15,
    is_bounded(q, most),
    most * e <= size
  require is_size(size), is_bounded(q * y, size), is_bounded(q * d, size)
  claim is_within(q * d, q * y, 1.01 * (most * e) + 3.2 * unit * size)

  if q >= 1e-25 {
    swap_up(q, y, d, e, size)
    within.widen(
      q * d,
      q * y,
      1.01 * (q * e) + 3.2 * unit * size,
      1.01 * (most * e) + 3.2 * unit * size,
    )
  } else if q <= -1e-25 {
    swap_down(q, y, d, e, size)
    within.widen(
      q * d,
      q * y,
      1.01 * (-q * e) + 3.2 * unit * size,
      1.01 * (most * e) + 3.2 * unit * size,
    )
  }
}

proof fn swap_down(q: F64, y: F64, d: F64, e: F64, size: F64) {
  require 0.5 <= y <= 1e38,
    0.5 <= d <= 1e38,
    -1e15 <= q <= -1e-25,
    is_within(y, d, e),
    -q * e <= size
  require is_size(size), is_bounded(q * y, size), is_bounded(q * d, size)
  claim is_within(q * d, q * y, 1.01 * (-q * e) + 3.2 * unit * size) by {
    cases y - d >= 0.0, q * d - q * y >= 0.0
  }
}

proof fn spread(x: F64, y: F64, e: F64, size: F64) {
  require is_within(x, y, e), is_size(size), is_bounded(y, size), e <= 0.1 * size
  claim is_bounded(x, 1.102 * size) and if y == size { x >= 0.898 * size }
}

proof fn errors(q: F64, m: F64, w: F64, d: F64) {
  require 0.999 <= d <= 1.001 * m, 0.999 <= q <= 1e13, 0.999 <= m <= 3e37, 0.999 <= w <= 3e37
  require m * q <= 1.003 * w, w <= 1.003 * (d * F64(max_scale))
  claim error(max_parts, m) <= 0.1 * d and error(max_parts, w) <= 0.1 * (1.003 * (d * q))
  claim 1.33 * q * error(max_parts, m) <= 114.0 * unit * w
  claim d * q <= 1.006 * w and d <= 1.01 * w
  prove m <= 1.006 * w
  prove d <= 1.002 * (d * q)
}

proof fn product_bound(e: F64, q: F64, d: F64, w: F64) {
  require 0.999 <= q <= 1e13,
    0.999 <= d <= 3e37,
    0.999 <= w <= 3e37,
    d * q <= 1.006 * w,
    is_bounded(e, 1.33 * q)
  claim is_bounded(e * d, 1.4 * w)
}

proof fn three_steps(a: F64, b: F64, c: F64, d: F64, gap: F64, w: F64) {
  require 0.999 <= w <= 3e37, 0.0 <= gap <= 114.0 * unit * w
  require is_within(a, b, 1.01 * gap + 3.2 * unit * (1.4 * w)),
    is_within(b, c, 3.2 * unit * (1.003 * w))
  require is_within(c, d, error(max_parts, w))
  claim is_within(a, d, 210.0 * unit * w) by {
    cases a - b >= 0.0, b - c >= 0.0, c - d >= 0.0, a - d >= 0.0
  }
}

proof fn quotient_floats(x: F64, n: F64, y: F64, d: F64, q: F64, m: F64, w: F64) {
  require 0.999 <= d <= 1.001 * m,
    d <= 3e37,
    0.999 <= q <= 1e13,
    0.999 <= m <= 3e37,
    0.999 <= w <= 3e37
  require m * q <= 1.003 * w, w <= 1.003 * (d * F64(max_scale))
  require is_bounded(n, 1.003 * (d * q)), is_bounded(x, 1.003 * w)
  require is_within(x, n, error(max_parts, w)), is_within(y, d, error(max_parts, m))

  spec estimate = x * (1.0 / y)
  claim is_bounded(estimate, 1.33 * q) and is_within(estimate * d, n, 210.0 * unit * w)
  errors(q, m, w, d)
  spread(y, d, error(max_parts, m), d)
  spread(x, n, error(max_parts, w), 1.003 * (d * q))
  bound_quotient(x, y, d, q)
  divide(x, y, 1.003 * w)
  spread(estimate * y, x, 3.2 * unit * (1.003 * w), 1.003 * w)
  product_bound(estimate, q, d, w)
  swap(estimate, y, d, error(max_parts, m), 1.33 * q, 1.4 * w)
  three_steps(estimate * d, estimate * y, x, n, 1.33 * q * error(max_parts, m), w)
}

// Says that x / y is a good enough estimate of n / d. The quotient is at most `q`, and the errors
// are measured against `most` for the denominator and `q * most` for the numerator. The *scale* of
// the division is `q * most / d`.
pub spec fn is_divisible(x: F64, n: Int, y: F64, d: Int, q: Int, most: Int) -> Bool {
  1 <= q
    and 1 <= d <= most
    and -q * d <= n <= q * d
    and q * most <= max_scale * d
    and q * most < 1 << 122
    and is_near(x, n, q * most, max_parts)
    and is_near(y, d, most, max_parts)
}

proof fn quotient(x: F64, n: Int, y: F64, d: Int, q: Int, most: Int) {
  require is_divisible(x, n, y, d, q, most)

  spec estimate = x * (1.0 / y)
  claim q <= max_scale
  claim is_bounded(estimate, 1.33 * F64(q))
    and is_within(estimate * real(d), real(n), 210.0 * unit * real(q * most))
  size = q * most
  prove most <= size and q * d <= size and q <= max_scale
  near.open(x, n, size, max_parts)
  near.open(y, d, most, max_parts)
  near.bounded(x, n, size, max_parts)
  reals.positive(d)
  reals.bounded_product(most, q, size)
  reals.bounded_by_product(n, d, q)
  quotient_floats(x, real(n), y, real(d), F64(q), real(most), real(size))
}

proof fn distribute(q: F64, g: F64, d: F64, size: F64) {
  require 0.5 <= d <= size, is_bounded(q, 1e15), is_bounded(g, 1e15), is_size(size)
  require is_bounded(q - g, 0.6), is_bounded(q * d, size), is_bounded(d * g, size)

  spec wanted = q * d + -(d * g)
  claim is_within((q - g) * d, wanted, 4.1 * unit * size) by {
    cases q >= 0.0, g >= 0.0, q - g >= 0.0, wanted >= 0.0, (q - g) * d - wanted >= 0.0
  }
}

proof fn small_guess(estimate: F64, guess: Int, q: Int) {
  require 1 <= q <= max_scale, -(1 << 48) <= guess <= 1 << 48
  require is_bounded(estimate, 1.33 * F64(q)), is_bounded(estimate - F64(guess), 0.56)
  claim -2 * q <= guess <= 2 * q
}

proof fn remainder_error(w: F64, w3: F64) {
  require 0.999 <= w <= 3e37, 0.999 <= w3 <= 3.01 * w

  spec both = 210.0 * unit * w + 6.4 * unit * w3
  claim both <= 0.001 * w3 or w3 < w
  claim 1.001 * (4.1 * unit * (1.01 * w3) + (1.003 * both + 11.6 * unit * w3)) <= 280.0 * unit * w
}

proof fn remainder_floats(e: F64, g: F64, d: F64, n: F64, less: F64, r: F64, w: F64, w3: F64) {
  require 0.999 <= w <= w3, w3 <= 3.01 * w, w3 <= 3e37, 0.999 <= d <= 1.001 * w3
  require is_bounded(e, 1e15), is_bounded(g, 1e15), is_bounded(e - g, 0.56)
  require is_bounded(e * d, 1.01 * w3), is_bounded(d * g, 1.003 * w3), is_bounded(r, 1.001 * w3)
  require is_within(e * d, n, 210.0 * unit * w), is_within(-(d * g), less, 6.4 * unit * w3)
  require is_within(n + less, r, 9.5 * unit * w3)
  claim is_within((e - g) * d, r, 280.0 * unit * w)

  remainder_error(w, w3)
  summed = 1.003 * (210.0 * unit * w + 6.4 * unit * w3) + 11.6 * unit * w3
  distribute(e, g, d, 1.01 * w3)
  within.add(e * d, n, 210.0 * unit * w, -(d * g), less, 6.4 * unit * w3, r, w3)
  within.chain((e - g) * d, e * d + -(d * g), r, 4.1 * unit * (1.01 * w3), summed)
  within.widen((e - g) * d, r, 1.001 * (4.1 * unit * (1.01 * w3) + summed), 280.0 * unit * w)
}

// What's left of an estimate after a guess, times the denominator, is near the guess's remainder.
proof fn remainder(estimate: F64, guess: Int, n: Int, d: Int, size: Int) {
  require 1 <= d <= size < 1 << 122, -size <= n <= size, -2 * size <= guess * d <= 2 * size
  require -(1 << 48) <= guess <= 1 << 48, is_bounded(estimate, 1e15)
  require is_bounded(estimate - F64(guess), 0.56)
  require is_within(estimate * real(d), real(n), 210.0 * unit * real(size))

  spec left = estimate - F64(guess)
  claim is_within(left * real(d), real(n - guess * d), 280.0 * unit * real(size))
  reals.tripled(size)
  reals.bounded(n - guess * d, 3 * size)
  reals.subtrahend(d, guess, 3 * size)
  reals.sum(n, -(guess * d), 3 * size)
  near_estimate(estimate * real(d), n, size)
  remainder_floats(
    estimate,
    F64(guess),
    real(d),
    real(n),
    real(-(guess * d)),
    real(n - guess * d),
    real(size),
    real(3 * size),
  )
}

proof fn near_estimate(x: F64, n: Int, size: Int) {
  require 1 <= size < 1 << 122, -size <= n <= size, is_within(x, real(n), 210.0 * unit * real(size))
  claim is_bounded(x, 1.01 * real(3 * size))

  reals.bounded(n, size)
  within.bound(x, real(n), 210.0 * unit * real(size), 1.001 * real(size))
}

// Says that a guess is what `reciprocal.nearest` makes of an estimate.
pub spec fn is_rounded(estimate: F64, guess: Int) -> Bool {
  -(1 << 48) <= guess <= 1 << 48 and is_bounded(estimate - F64(guess), 0.56)
}

pub proof fn is_roundable(x: F64, n: Int, y: F64, d: Int, q: Int, most: Int) {
  require is_divisible(x, n, y, d, q, most)
  claim is_bounded(x * (1.0 / y), 2e13)

  quotient(x, n, y, d, q, most)
}

pub proof fn left_over(x: F64, n: Int, y: F64, d: Int, q: Int, most: Int, guess: Int) {
  require is_divisible(x, n, y, d, q, most), is_rounded(x * (1.0 / y), guess)

  spec left = x * (1.0 / y) - F64(guess)
  claim is_within(left * real(d), real(n - guess * d), 280.0 * unit * real(q * most))
  claim -3 * (q * most) <= n - guess * d <= 3 * (q * most) and d <= q * most
  quotient(x, n, y, d, q, most)
  small_guess(x * (1.0 / y), guess, q)
  prove d <= q * d <= q * most
  prove -2 * (q * d) <= guess * d <= 2 * (q * d)
  remainder(x * (1.0 / y), guess, n, d, q * most)
}

proof fn under_one(left: F64, d: F64, r: F64, w: F64) {
  require is_size(d), is_size(w), w <= 1.003 * (d * F64(max_scale))
  require is_within(left * d, r, 280.0 * unit * w), is_bounded(left, 0.56)
  claim is_bounded(r, 0.99 * d)
}

// A rounded estimate is the quotient or one more than it, so one correction is enough.
pub proof fn is_one_off(x: F64, n: Int, y: F64, d: Int, q: Int, most: Int, guess: Int) {
  require is_divisible(x, n, y, d, q, most), is_rounded(x * (1.0 / y), guess)
  claim -d < n - guess * d < d

  left_over(x, n, y, d, q, most, guess)
  reals.positive(d)
  reals.bounded_by_product(q * most, d, max_scale)
  under_one(x * (1.0 / y) - F64(guess), real(d), real(n - guess * d), real(q * most))
  reals.is_less(n - guess * d, d)
}
