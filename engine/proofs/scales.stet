// What a test of a division's scale, which is made in floats, says about the integers.
import ./integers { magnitude }
import ./near { is_near }
import ./quotients { is_divisible, is_rounded, max_scale }
import ./reals { real }
import ./within { is_bounded, is_size, is_within, unit }

// The code tests for this, which leaves room for the test's own roundings.
pub const max_float_scale = F64(1 << 43)

// An estimate is within this part of its scale from the truth.
pub const rounding = 320.0 * unit

// Up to this scale times the largest denominator, `rounding` times that is below 2^61.
pub const max_weight = 6e31

// Says that a float is within a few parts in a thousand of a positive integer.
pub spec fn is_about(x: F64, n: Int) -> Bool {
  reals.is_size(n) and 0.999 <= real(n) <= 3e37 and 0.997 * real(n) <= x <= 1.003 * real(n)
}

pub spec fn is_close(x: F64, n: Int) -> Bool { 0.9975 * real(n) <= x <= 1.0025 * real(n) }

pub proof fn about(x: F64, n: Int, parts: Int) {
  require is_near(x, n, n, parts)
  claim is_about(x, n) and 0.999 * real(n) <= x <= 1.001 * real(n)

  tight(x, real(n), parts)
}

proof fn tight(x: F64, n: F64, parts: Int) {
  require is_size(n), 1 <= parts <= 300, is_within(x, n, near.error(parts, n))
  claim 0.999 * n <= x <= 1.001 * n
}

pub proof fn about_both(x: F64, a: Int, y: F64, b: Int) {
  require is_near(x, a, a, 4), is_near(y, b, b, 4)
  claim is_close(x.min_ignoring_nan(y), min(a, b))
  claim is_about(x.min_ignoring_nan(y), min(a, b)) and is_about(x.max_ignoring_nan(y), max(a, b))

  about(x, a, 4)
  about(y, b, 4)
  reals.bounded(min(a, b), max(a, b))
  cases a <= b, x <= y
}

pub spec fn scale(largest: F64, least: F64, most: F64) -> F64 { largest / least * (most / least) }

proof fn ratio(x: F64, a: F64, y: F64, b: F64) {
  require 0.999 <= a <= 3e37, 0.999 <= b <= 1.001 * a
  require 0.997 * a <= x <= 1.003 * a, 0.997 * b <= y <= 1.003 * b
  claim 0.99 <= x / y <= 4e37 and a <= 1.008 * (x / y * b)
}

proof fn factors(reach: F64, spread: F64) {
  require 0.99 <= reach <= 4e37, 0.99 <= spread <= 4e37, reach * spread <= max_float_scale
  claim reach <= 1e13 and spread <= 1e13
}

proof fn small_quotient(q: F64, least: F64, largest: F64, reach: F64) {
  require 0.9 <= q <= 1e16, 0.999 <= least <= 3e37, 0.999 <= largest <= 3e37, 0.99 <= reach <= 1e13
  require least * q <= 1.003 * largest, largest <= 1.008 * (reach * least)
  claim q <= 1.014 * reach

  if q > 1.014 * reach { prove least * q >= least * (1.014 * reach) }
}

proof fn product(q: F64, reach: F64, most: F64, spread: F64, least: F64) {
  require 0.9 <= q <= 1.014 * reach, 0.99 <= reach <= 1e13, 0.99 <= spread <= 1e13
  require 0.999 <= least <= 3e37, 0.999 <= most <= 3e37, most <= 1.008 * (spread * least)
  require 0.9 <= reach * spread <= 1e13
  claim most * q <= 1.026 * (reach * spread * least)
}

proof fn weigh(s: F64, least: F64, most: F64, high: F64) {
  require 0.9 <= s <= max_float_scale, 0.999 <= least <= 1.001 * most, 0.999 <= most <= 3e37
  require 0.997 * most <= high <= 1.003 * most, s * high <= 1e33
  claim s * least <= 1.01e33 and s * least <= 8.81e12 * least
}

// `largest` bounds the numerators, and `least` and `most` the denominators.
pub proof fn is_in_scale(x: F64, largest: Int, low: F64, least: Int, high: F64, most: Int) {
  require is_about(x, largest), is_about(low, least), is_about(high, most)
  require least <= largest, least <= most < 1 << 120

  spec s = scale(x, low, high)

  require s <= max_float_scale, s * high <= 1e33

  spec size = largest / least * most
  claim 1 <= size < 1 << 122 and size <= max_scale * least
  claim s >= 0.9 and real(size) <= 1.03 * (s * real(least))

  ratio(x, real(largest), low, real(least))
  ratio(high, real(most), low, real(least))
  factors(x / low, high / low)
  quotient(largest, least, x / low)
  product(F64(largest / least), x / low, real(most), high / low, real(least))
  weigh(s, real(least), real(most), high)
  back(largest / least, most, least, s * real(least))
}

proof fn quotient(largest: Int, least: Int, reach: F64) {
  require reals.is_size(largest), 1 <= least <= largest, 0.99 <= reach <= 1e13
  require real(largest) <= 1.008 * (reach * real(least))
  claim 1 <= largest / least < 1 << 50 and F64(largest / least) <= 1.014 * reach

  q = min(largest / least, 1 << 50)
  prove 1 <= q and least * q <= largest
  reals.positive(least)
  reals.positive(largest)
  reals.bounded_product(least, q, largest)
  small_quotient(F64(q), real(least), real(largest), reach)
}

proof fn back(q: Int, most: Int, least: Int, bound: F64) {
  require 1 <= q < 1 << 50, 1 <= least <= most < 1 << 120, 0.5 <= bound <= 1.01e33
  require real(most) * F64(q) <= 1.026 * bound, bound <= 8.81e12 * real(least)
  claim 1 <= q * most < 1 << 122 and q * most <= max_scale * least
  claim real(q * most) <= 1.03 * bound

  size = min(q * most, 1 << 122)
  prove size >= most
  reals.positive(least)
  reals.positive(most)
  reals.bounded_by_product(size, most, q)
  prove real(size) <= 1.03 * bound
  reals.is_large()
  if size > max_scale * least { reals.bounded_product(least, max_scale, size) }
}

// A span's own test has no division, since it's made for every span.
proof fn without_dividing(largest: F64, least: F64, most: F64) {
  require 0.9 <= least <= 1e19, 0.9 <= most <= 1e19, 0.9 <= largest <= 1e20
  require largest * most <= 0.99 * max_float_scale * least * least
  claim scale(largest, least, most) <= max_float_scale
  claim scale(largest, least, most) * most <= 1e33
}

pub proof fn is_small(most: F64, n: Int, steps: Int) {
  require is_about(most, n), n <= 1 << 63, 1 <= steps <= 1 << 56, most * F64(steps) <= F64(1 << 59)
  claim n * steps <= 1 << 60

  if n * steps > 1 << 60 {
    reals.bounded_by_product(1 << 60, n, steps)
    reals.is_large()
    prove real(n) * F64(steps) <= 1.01 * (most * F64(steps))
  }
}

proof fn decide(left: F64, d: F64, r: F64, error: F64, margin: F64) {
  require is_size(d), 1e-16 <= margin <= 0.4, error <= 0.98 * (margin * d)
  require is_within(left * d, r, error), is_bounded(left, 0.56)
  claim if left < -margin { r < 0.0 } by { prove left * d <= -margin * d }

  claim if left > margin { r > 0.0 } by { prove left * d >= margin * d }

  claim if is_bounded(left, margin) { is_bounded(r, 2.01 * (margin * d)) } by {
    cases left >= 0.0, left * d - r >= 0.0
  }
}

// Says that every estimate of a division with this size is within `margin` of the truth, and that
// `margin` denominators are a small enough remainder to tell from its low bits.
pub spec fn is_margin(margin: F64, size: Int, d: Int) -> Bool {
  opaque
  1e-16 <= margin <= 0.4
    and 280.0 * unit * real(size) <= 0.98 * (margin * real(d))
    and margin * real(d) <= 2.4e18
}

proof fn margin_floats(s: F64, w: F64, least: F64, d: F64, most: F64, high: F64) {
  require 0.9 <= s <= max_float_scale, 0.999 <= least <= 1.001 * d, 0.999 <= d <= 1.001 * most
  require 0.999 <= most <= 3e37, 0.997 * most <= high <= 1.003 * most, s * high <= max_weight
  require 0.9 <= w <= 1.03 * (s * least)
  claim 1e-16 <= rounding * s <= 0.4
  claim 280.0 * unit * w <= 0.98 * (rounding * s * d) and rounding * s * d <= 2.4e18
}

pub proof fn has_margin(s: F64, size: Int, least: Int, d: Int, high: F64, most: Int) {
  require 0.9 <= s <= max_float_scale,
    reals.is_size(size),
    1 <= least <= d <= most,
    is_about(high, most)
  require real(size) <= 1.03 * (s * real(least)), s * high <= max_weight
  claim is_margin(rounding * s, size, d)

  reals.positive(size)
  reals.bounded(least, d)
  margin_floats(s, real(size), real(least), real(d), real(most), high)
}

// An estimate that's farther than the margin from its guess tells the sign of the guess's
// remainder. A nearer one leaves a remainder that fits in an Int.
pub proof fn tells_sign(
  x: F64,
  n: Int,
  y: F64,
  d: Int,
  q: Int,
  most: Int,
  guess: Int,
  margin: F64,
) {
  require is_divisible(x, n, y, d, q, most), is_rounded(x * (1.0 / y), guess)
  require is_margin(margin, q * most, d)

  spec left = x * (1.0 / y) - F64(guess)
  claim if left < -margin {
    n - guess * d < 0
  } else if left > margin {
    n - guess * d >= 0
  } else {
    -(1 << 63) < n - guess * d < 1 << 63
  }

  claim margin > 0.0

  unfold is_margin(margin, q * most, d)
  quotients.left_over(x, n, y, d, q, most, guess)
  reals.positive(d)
  decide(left, real(d), real(n - guess * d), 280.0 * unit * real(q * most), margin)
  reals.has_sign(n - guess * d, 3 * (q * most))
  if is_bounded(left, margin) {
    reals.is_large()
    reals.is_less(n - guess * d, 1 << 63)
  }
}

pub proof fn about_sum(a: Int, b: Int, x: F64, n: Int) {
  require -(1 << 63) <= a < 1 << 63, -(1 << 63) <= b < 1 << 63, n <= 1 << 63, is_about(x, n)
  require is_close(x, n)

  spec sum = magnitude(a) + magnitude(b) + n
  claim is_about(F64(a).abs() + F64(b).abs() + x, sum)

  (p, q) = (magnitude(a), magnitude(b))
  near.of_magnitude(a, sum)
  near.of_magnitude(b, sum)
  near.add(F64(a).abs(), p, 4, F64(b).abs(), q, 4, sum)
  reals.sum(p + q, n, sum)
  reals.bounded(n, sum)
  add_floats(F64(a).abs() + F64(b).abs(), real(p + q), x, real(n), real(sum))
}

proof fn add_floats(x: F64, a: F64, y: F64, b: F64, sum: F64) {
  require 0.999 <= sum <= 3e37, 0.0 <= a, 0.999 <= b <= 1.001 * sum, 0.9975 * b <= y <= 1.0025 * b
  require is_within(x, a, near.error(20, sum)), is_within(a + b, sum, 9.5 * unit * sum)
  claim 0.997 * sum <= x + y <= 1.003 * sum by { cases x - a >= 0.0, a + b - sum >= 0.0 }
}

pub proof fn is_in_scale_without_dividing(
  x: F64,
  largest: Int,
  low: F64,
  least: Int,
  high: F64,
  most: Int,
) {
  require is_about(x, largest), is_about(low, least), is_about(high, most)
  require least <= largest <= 1 << 65, least <= most <= 1 << 63
  require x * high <= 0.99 * max_float_scale * low * low
  claim largest / least * most <= max_scale * least

  reals.is_large()
  reals.bounded(largest, 1 << 65)
  reals.bounded(least, 1 << 63)
  reals.bounded(most, 1 << 63)
  without_dividing(x, low, high)
  is_in_scale(x, largest, low, least, high, most)
}
