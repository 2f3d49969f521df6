// Follows the rounding error of a float that stands for an integer.
import ./integers { magnitude }
import ./reals { is_size, real }
import ./within { is_bounded, is_within, unit }

pub spec fn error(parts: Int, size: F64) -> F64 {
  require 1 <= parts <= 1000

  F64(parts) * unit * size
}

// Says that `x` is within `parts` parts in 2^53 of `size` from `n`, which is no larger than `size`.
pub spec fn is_near(x: F64, n: Int, size: Int, parts: Int) -> Bool {
  opaque
  is_size(size)
    and -size <= n <= size
    and 1 <= parts <= 300
    and is_within(x, real(n), error(parts, real(size)))
}

proof fn conclude(x: F64, n: Int, size: Int, parts: Int, found: F64) {
  require is_size(size), -size <= n <= size, 1 <= parts <= 300
  require is_within(x, real(n), found), found <= error(parts, real(size))
  claim is_near(x, n, size, parts)
}

pub proof fn open(x: F64, n: Int, size: Int, parts: Int) {
  require is_near(x, n, size, parts)
  claim is_size(size) and -size <= n <= size and 1 <= parts <= 300
  claim is_within(x, real(n), error(parts, real(size)))
}

pub proof fn bounded(x: F64, n: Int, size: Int, parts: Int) {
  require is_near(x, n, size, parts)
  claim is_size(size) and is_bounded(x, 1.003 * real(size))

  reals.bounded(n, size)
  within.bound(x, real(n), error(parts, real(size)), 1.001 * real(size))
}

pub proof fn of_int(n: Int, size: Int) {
  require is_size(size), -size <= n <= size, -(1 << 63) <= n < 1 << 63
  claim is_near(F64(n), n, size, 4)

  reals.of_int(n, size)
  conclude(F64(n), n, size, 4, 3.2 * unit * real(size))
}

proof fn of_negated_int(n: Int, size: Int) {
  require is_size(size), -size <= n <= size, -(1 << 63) <= n < 1 << 63
  claim is_near(-F64(n), -n, size, 4)

  reals.of_int(n, size)
  within.negate(F64(n), real(n), 3.2 * unit * real(size))
  conclude(-F64(n), -n, size, 4, 1.001 * (3.2 * unit * real(size)))
}

pub proof fn of_halves(high: Int, low: Int) {
  require -(1 << 62) < high < 1 << 62, -(1 << 63) <= low < 1 << 63

  spec n = high * (1 << 64) + low
  spec size = max(magnitude(n), 1)

  require is_size(size)

  claim is_near(reals.halves(high, low), n, size, 9)

  reals.of_halves(high, low)
}

proof fn grown_error(parts: Int, small: F64, more: Int, size: F64) {
  require 1 <= parts < more <= 300, within.is_size(size), 0.9 <= small <= 1.001 * size
  claim error(parts, small) <= error(more, size)
}

// A looser bound is still a bound.
pub proof fn loosen(x: F64, n: Int, small: Int, parts: Int, size: Int, more: Int) {
  require is_near(x, n, small, parts), small <= size, is_size(size), parts < more <= 300
  claim is_near(x, n, size, more)

  reals.positive(small)
  reals.bounded(small, size)
  grown_error(parts, real(small), more, real(size))
}

proof fn sum_error(first: Int, second: Int, size: F64) {
  require within.is_size(size), 1 <= first, 1 <= second, first + second <= 100

  spec both = error(first, size) + error(second, size)
  claim both <= 0.001 * size
  claim 1.003 * both + 11.6 * unit * size <= error(first + second + 12, size)
}

pub proof fn add(x: F64, a: Int, first: Int, y: F64, b: Int, second: Int, size: Int) {
  require is_near(x, a, size, first), is_near(y, b, size, second), -size <= a + b <= size
  require first + second <= 100
  claim is_near(x + y, a + b, size, first + second + 12)

  reals.bounded(a + b, size)
  reals.sum(a, b, size)
  sum_error(first, second, real(size))
  (e, f) = (error(first, real(size)), error(second, real(size)))
  within.add(x, real(a), e, y, real(b), f, real(a + b), real(size))
}

proof fn product_error(parts: Int, small: F64, factor: F64, size: F64) {
  require within.is_size(size), within.is_size(small), 1 <= parts <= 50, 0.9 <= factor <= 1e19
  require small * factor <= 1.003 * size

  spec scaled = error(parts, small) * factor
  claim 0.0 <= scaled <= 0.001 * size
  claim 1.001 * (1.003 * scaled + 2.1 * unit * (1.003 * size) + 6.3 * unit * size)
    <= error(parts + 9, size)
}

proof fn multiply_floats(
  x: F64,
  a: F64,
  small: F64,
  parts: Int,
  factor: F64,
  product: F64,
  size: F64,
) {
  require 0.999 <= size <= 3e37, within.is_size(small), 1 <= parts <= 50, 0.9 <= factor <= 1e19
  require is_bounded(a * factor, 1.003 * size), small * factor <= 1.003 * size
  require is_within(x, a, error(parts, small)), is_within(a * factor, product, 6.3 * unit * size)
  claim is_within(x * factor, product, error(parts + 9, size))

  product_error(parts, small, factor, size)
  rounded = 1.003 * (error(parts, small) * factor) + 2.1 * unit * (1.003 * size)
  within.multiply(x, a, error(parts, small), factor, 1.003 * size)
  within.chain(x * factor, a * factor, product, rounded, 6.3 * unit * size)
}

proof fn multiply_by_zero(x: F64, size: Int, parts: Int) {
  require is_bounded(x, 1e40), is_size(size), 1 <= parts <= 300
  claim is_near(x * 0.0, 0, size, parts)
}

pub proof fn multiply(x: F64, a: Int, small: Int, parts: Int, factor: Int, size: Int) {
  require is_near(x, a, small, parts), parts <= 50, 0 <= factor < 1 << 62
  require is_size(size), small * factor <= size
  claim is_near(x * F64(factor), a * factor, size, parts + 9)

  if factor == 0 {
    multiply_by_zero(x, size, parts + 9)
  } else {
    reals.positive(small)
    reals.product(a, factor, size)
    reals.bounded_product(a, factor, size)
    reals.bounded_product(small, factor, size)
    multiply_floats(x, real(a), real(small), parts, F64(factor), real(a * factor), real(size))
  }
}

pub proof fn of_magnitude(n: Int, size: Int) {
  require is_size(size), -size <= n <= size, -(1 << 63) <= n < 1 << 63
  claim is_near(F64(n).abs(), magnitude(n), size, 4)

  if n >= 0 {
    of_int(n, size)
    same(F64(n), F64(n).abs(), n, size, 4)
  }
}

// Floats that are equal differ at most in the sign of a zero.
proof fn same(x: F64, y: F64, n: Int, size: Int, parts: Int) {
  require is_near(x, n, size, parts), x == y
  claim is_near(y, n, size, parts)

  open(x, n, size, parts)
  conclude(y, n, size, parts, error(parts, real(size)))
}

proof fn negated_error(parts: Int, size: F64) {
  require 1 <= parts < 300, within.is_size(size)
  claim error(parts, size) <= 1e39 and 1.001 * error(parts, size) <= error(parts + 1, size)
}

pub proof fn times_sign(x: F64, n: Int, size: Int, parts: Int, sign: Int) {
  require is_near(x, n, size, parts), parts < 300, sign == 1 or sign == -1
  claim is_near(x * F64(sign), n * sign, size, parts + 1)

  if sign == 1 {
    loosen(x, n, size, parts, size, parts + 1)
    same(x, x * 1.0, n, size, parts + 1)
  } else {
    reals.positive(size)
    negated_error(parts, real(size))
    within.negate(x, real(n), error(parts, real(size)))
    within.replace(-x, -real(n), real(-n), 1.001 * error(parts, real(size)))
    same(-x, x * -1.0, -n, size, parts + 1)
  }
}

pub proof fn of_difference(a: Int, b: Int, size: Int) {
  require is_size(size), -size <= a <= size, -size <= b <= size, -size <= a - b <= size
  require -(1 << 63) <= a < 1 << 63, -(1 << 63) <= b < 1 << 63
  claim is_near(F64(a) - F64(b), a - b, size, 20)

  of_int(a, size)
  of_negated_int(b, size)
  add(F64(a), a, 4, -F64(b), -b, 4, size)
  same(F64(a) + -F64(b), F64(a) - F64(b), a - b, size, 20)
}

// What a slope adds up to by some pixel.
pub proof fn scaled_slope(slope: F64, n: Int, steep: Int, parts: Int, pixel: Int, size: Int) {
  require is_near(slope, n, steep, parts), parts <= 21, 0 <= pixel <= 1 << 56
  require is_size(size), steep * pixel <= size
  claim is_near(slope * F64(pixel), n * pixel, size, 31) and is_bounded(slope, 1e38)

  multiply(slope, n, steep, parts, pixel, size)
  loosen(slope * F64(pixel), n * pixel, size, parts + 9, size, 31)
  bounded(slope, n, steep, parts)
  reals.positive(steep)
}

// The same for a slope that's measured against itself, and so may have no size at all.
pub proof fn scaled_own_slope(slope: F64, n: Int, pixel: Int, size: Int) {
  spec steep = magnitude(n)

  require is_near(slope, n, max(steep, 1), 9), n != 0 or slope == 0.0, 0 <= pixel <= 1 << 56
  require is_size(size), steep * pixel <= size

  claim is_near(slope * F64(pixel), n * pixel, size, 31) and is_bounded(slope, 1e38)

  if n != 0 {
    scaled_slope(slope, n, steep, 9, pixel, size)
  } else {
    multiply_by_zero(F64(pixel), size, 31)
  }
}
