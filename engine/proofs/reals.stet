// Ties floats to integers of up to 124 bits. The prover only knows `F64(n)` for an Int, so `real`
// puts a wider integer together from two of those, and these lemmas say that it adds and multiplies
// as the integers do, give or take a few roundings.
import ./integers { magnitude }
import ./within { is_bounded, is_within, unit }

const limb = 1 << 62

// An error is measured against a size, which is at least as large as the numbers that it's about.
pub spec fn is_size(n: Int) -> Bool { 1 <= n < 1 << 124 }

pub spec fn real(n: Int) -> F64 {
  opaque
  if n < 0 { -unsigned(-n) } else { unsigned(n) }
}

spec fn unsigned(n: Int) -> F64 {
  opaque
  if 0 <= n < 1 << 124 { joined(n / limb, n % limb) } else { 0.0 }
}

spec fn are_limbs(high: Int, low: Int) -> Bool { 0 <= high < limb and 0 <= low < limb }

spec fn joined(high: Int, low: Int) -> F64 {
  if are_limbs(high, low) { F64(high).mul_add(F64(limb), F64(low)) } else { 0.0 }
}

proof fn limbs_int(n: Int, sign: F64, a: Int, b: Int) {
  require -(1 << 63) <= n < 1 << 63, are_limbs(a, b), a + b >= 1
  require (sign == 1.0 and n == a * limb + b) or (sign == -1.0 and -n == a * limb + b)

  spec wanted = if n >= 0 { joined(a, b) } else { -joined(a, b) }
  claim is_within(F64(n), wanted, 3.1 * unit * joined(a, b))
}

proof fn limbs_halves(high: Int, low: Int, a: Int, b: Int) {
  require -limb < high < limb, -(1 << 63) <= low < 1 << 63, are_limbs(a, b), a + b >= 1

  spec n = high * (1 << 64) + low

  require n == a * limb + b or -n == a * limb + b

  spec found = halves(high, low)
  spec wanted = if n >= 0 { joined(a, b) } else { -joined(a, b) }
  claim is_within(found, wanted, 8.1 * unit * joined(a, b)) by {
    cases n >= 0, low >= 0, high >= 1, high <= -1, found - wanted >= 0.0
  }
}

proof fn split(n: Int) {
  require 0 <= n < 1 << 124
  claim are_limbs(n / limb, n % limb) and n / limb * limb + n % limb == n
  claim identical(real(n), joined(n / limb, n % limb))
  claim if n > 0 { identical(real(-n), -joined(n / limb, n % limb)) }
}

proof fn ordered(n: Int, size: Int) {
  require is_size(size), 0 <= n <= size
  claim 0.0 <= real(n) <= 1.001 * real(size) and 0.999 <= real(size) <= 3e37
  claim real(-n) == -real(n)
}

pub proof fn positive(size: Int) {
  require is_size(size)
  claim 0.999 <= real(size) <= 3e37
}

proof fn negated(n: Int, size: Int) {
  require is_size(size), -size <= n <= size
  claim real(-n) == -real(n)

  ordered(magnitude(n), size)
}

pub proof fn bounded(n: Int, size: Int) {
  require is_size(size), -size <= n <= size
  claim is_bounded(real(n), 1.001 * real(size)) and 0.999 <= real(size) <= 3e37

  ordered(magnitude(n), size)
}

pub proof fn of_int(n: Int, size: Int) {
  require is_size(size), -size <= n <= size, -(1 << 63) <= n < 1 << 63
  claim is_within(F64(n), real(n), 3.2 * unit * real(size))

  spec m = magnitude(n)
  split(m)
  ordered(m, size)
  if n != 0 {
    limbs_int(n, if n > 0 { 1.0 } else { -1.0 }, m / limb, m % limb)
  }
}

// A float that's made from an integer's two halves. The low one is signed.
pub spec fn halves(high: Int, low: Int) -> F64 {
  require -limb < high < limb, -(1 << 63) <= low < 1 << 63

  F64(high) * 18_446_744_073_709_551_616.0 + F64(low)
}

proof fn of_nonzero_halves(high: Int, low: Int) {
  require -limb < high < limb, -(1 << 63) <= low < 1 << 63

  spec n = high * (1 << 64) + low
  spec size = magnitude(n)

  require is_size(size)

  claim is_within(halves(high, low), real(n), 8.1 * unit * real(size))

  limbs_halves(high, low, size / limb, size % limb)
}

pub proof fn of_halves(high: Int, low: Int) {
  require -limb < high < limb, -(1 << 63) <= low < 1 << 63

  spec n = high * (1 << 64) + low
  spec size = max(magnitude(n), 1)

  require is_size(size)

  claim is_within(halves(high, low), real(n), 8.1 * unit * real(size))

  if n != 0 { of_nonzero_halves(high, low) }
}

proof fn upward_sum(a: Int, b: Int, size: Int) {
  require is_size(size), 0 <= a <= size, -size <= b <= size, 0 <= a + b <= size
  claim is_within(real(a) + real(b), real(a + b), 7.4 * unit * real(size))

  if b < 0 { ordered(-b, size) }
}

proof fn downward_sum(a: Int, b: Int, size: Int) {
  require is_size(size), 0 <= a <= size, -size <= b <= size, 0 <= a + b <= size
  claim is_within(real(-a) + real(-b), real(-(a + b)), 9.5 * unit * real(size))

  upward_sum(a, b, size)
  bounded(a, size)
  bounded(b, size)
  bounded(a + b, size)
  negated(a, size)
  negated(b, size)
  negate_sum(real(a), real(b), real(a + b), real(-a), real(-b), real(-(a + b)), real(size))
}

proof fn negate_sum(a: F64, b: F64, c: F64, x: F64, y: F64, z: F64, size: F64) {
  require 0.999 <= size <= 3e37,
    is_bounded(a, 1.001 * size),
    is_bounded(b, 1.001 * size),
    is_bounded(c, 1.001 * size)
  require x == -a, y == -b, z == -c, is_within(a + b, c, 7.4 * unit * size)
  claim is_within(x + y, z, 9.5 * unit * size) by {
    cases a + b >= 0.0, a + b - c >= 0.0, x + y >= 0.0, x + y - z >= 0.0
  }
}

pub proof fn sum(a: Int, b: Int, size: Int) {
  require is_size(size), -size <= a <= size, -size <= b <= size, -size <= a + b <= size
  claim is_within(real(a) + real(b), real(a + b), 9.5 * unit * real(size))

  if a + b >= 0 {
    if a >= 0 { upward_sum(a, b, size) } else { upward_sum(b, a, size) }
    within.widen(real(a) + real(b), real(a + b), 7.4 * unit * real(size), 9.5 * unit * real(size))
  } else if a < 0 {
    downward_sum(-a, -b, size)
  } else {
    downward_sum(-b, -a, size)
  }
}

proof fn plain_product(a: Int, b: Int, size: Int) {
  require is_size(size), 0 <= a <= size, 0 <= b < limb, a * b <= size
  claim is_within(real(a) * F64(b), real(a * b), 6.2 * unit * real(size))

  split(a)
  split(a * b)
  if a * b == 0 { prove a == 0 or b == 0 }
}

pub proof fn product(a: Int, b: Int, size: Int) {
  require is_size(size), -size <= a <= size, 0 <= b < limb, -size <= a * b <= size
  claim is_within(real(a) * F64(b), real(a * b), 6.3 * unit * real(size))

  bounded(a, size)
  bounded(a * b, size)
  if a >= 0 {
    plain_product(a, b, size)
  } else {
    negated(a, size)
    negated(a * b, size)
    plain_product(-a, b, size)
    within.negate_product(real(-a), F64(b))
    within.negate(real(-a) * F64(b), real(-a * b), 6.2 * unit * real(size))
  }
}

pub proof fn bounded_product(a: Int, b: Int, size: Int) {
  require is_size(size), -size <= a <= size, 0 <= b < limb, -size <= a * b <= size
  claim is_bounded(real(a) * F64(b), 1.003 * real(size))

  product(a, b, size)
  bounded(a * b, size)
  within.bound(real(a) * F64(b), real(a * b), 6.3 * unit * real(size), 1.001 * real(size))
}

proof fn at_most_product(a: Int, b: Int, n: Int) {
  require is_size(a), 1 <= b < limb, is_size(a * b), -a * b <= n <= a * b
  claim is_bounded(real(n), 1.003 * (real(a) * F64(b)))

  product(a, b, a * b)
  bounded(n, a * b)
  nearly_all(real(a) * F64(b), real(a * b))
}

proof fn nearly_all(x: F64, y: F64) {
  require within.is_size(y), is_within(x, y, 6.3 * unit * y)
  claim 1.001 * y <= 1.003 * x
}

pub proof fn bounded_by_product(n: Int, a: Int, b: Int) {
  require 1 <= a < 1 << 123, 1 <= b < limb, -(1 << 123) < n < 1 << 123, -a * b <= n <= a * b
  claim is_bounded(real(n), 1.003 * (real(a) * F64(b)))

  enough = min(b, magnitude(n) / a + 1)
  at_most_product(a, enough, n)
  by_more(real(n), real(a), F64(enough), F64(b))
}

proof fn by_more(x: F64, y: F64, factor: F64, more: F64) {
  require within.is_size(y), 1.0 <= factor <= more <= 1e19, is_bounded(x, 1.003 * (y * factor))
  claim is_bounded(x, 1.003 * (y * more))
  prove 1.003 * (y * factor) <= 1.003 * (y * more)
}

// Goes back from floats to integers.
pub proof fn is_less(a: Int, b: Int) {
  require -(1 << 124) < a < 1 << 124, is_size(b), is_bounded(real(a), 0.99 * real(b))
  claim -b < a < b

  size = magnitude(a)
  if size >= b { ordered(b, size) }
}

pub proof fn has_sign(n: Int, size: Int) {
  require is_size(size), -size <= n <= size
  claim if n >= 0 { real(n) >= 0.0 } else { real(n) < 0.0 }
}

pub proof fn tripled(size: Int) {
  require 1 <= size < 1 << 122
  claim 0.999 <= real(size) <= real(3 * size) and real(3 * size) <= 3.01 * real(size)
  claim real(3 * size) <= 3e37
}

proof fn negate_factor(x: F64, b: Int) {
  require is_bounded(x, 1e39), 0 <= b < limb
  claim -(x * F64(-b)) == x * F64(b)

  within.negate_product(F64(b), x)
}

// The product that's taken from a numerator to leave a remainder.
pub proof fn subtrahend(a: Int, b: Int, size: Int) {
  require is_size(size), 0 <= a <= size, -limb < b < limb, -size <= b * a <= size
  claim is_within(-(real(a) * F64(b)), real(-(b * a)), 6.4 * unit * real(size))
  claim is_bounded(real(a) * F64(b), 1.003 * real(size))

  bounded(a, size)
  product(a, magnitude(b), size)

  // This bounds the product without b's sign.
  bounded_product(a, magnitude(b), size)

  // If b is positive then the integer is negated, and otherwise the float is.
  negated(a * b, size)
  if b < 0 { negate_factor(real(a), -b) }
  (unsigned_found, unsigned_wanted) = (real(a) * F64(magnitude(b)), real(a * magnitude(b)))
  either_sign(unsigned_found, unsigned_wanted, real(a) * F64(b), real(-(b * a)), real(size))
}

// With the products in view as well, this takes a longer search than an importer makes.
proof fn either_sign(x: F64, y: F64, found: F64, wanted: F64, size: F64) {
  require within.is_size(size), is_within(x, y, 6.3 * unit * size), is_bounded(x, 1.003 * size)
  require (found == x and wanted == -y) or (-found == x and wanted == y)
  claim is_within(-found, wanted, 6.4 * unit * size) and is_bounded(found, 1.003 * size)
}

pub proof fn is_large() {
  claim real(1 << 60) >= 1.15e18 and real(1 << 63) >= 9.2e18 and real(1 << 122) >= 5e36
  claim real(1 << 63) <= 9.3e18 and real(1 << 65) <= 3.7e19
}
