// How far apart two floats can be after each kind of operation. `size` always bounds the numbers.
//
// The prover only bounds a rounding by the size of its result once it knows that result's sign,
// which is why these lemmas split on signs. It's also quickest with few floats in view, which is
// why they're so small.

// One rounding changes a number by at most this part of it.
pub const unit = 1.0 / F64(1 << 53)

pub spec fn is_bounded(x: F64, bound: F64) -> Bool { -bound <= x <= bound }

// The prover only follows floats whose range it knows, and every one here is far below 1e40.
pub spec fn is_within(x: F64, y: F64, error: F64) -> Bool {
  is_bounded(x, 1e40)
    and is_bounded(y, 1e40)
    and 1e-20 <= error <= 1e40
    and is_bounded(x - y, error)
}

pub spec fn is_size(size: F64) -> Bool { 0.9 <= size <= 1e38 }

pub proof fn widen(x: F64, y: F64, error: F64, wider: F64) {
  require is_within(x, y, error), error <= wider <= 1e40
  claim is_within(x, y, wider)
}

pub proof fn chain(x: F64, y: F64, z: F64, first: F64, second: F64) {
  require is_within(x, y, first), is_within(y, z, second), first + second <= 1e39
  claim is_within(x, z, 1.001 * (first + second)) by {
    cases x - y >= 0.0, y - z >= 0.0, x - z >= 0.0
  }
}

pub proof fn negate(x: F64, y: F64, error: F64) {
  require is_within(x, y, error), error <= 1e39
  claim is_within(-x, -y, 1.001 * error)
}

pub proof fn bound(x: F64, y: F64, error: F64, size: F64) {
  require is_within(x, y, error), is_size(size), is_bounded(y, size)
  claim is_bounded(x, 1.001 * (size + error))
}

pub proof fn add(x: F64, a: F64, first: F64, y: F64, b: F64, second: F64, sum: F64, size: F64) {
  require is_size(size), first + second <= 0.001 * size, is_bounded(sum, 1.001 * size)
  require is_within(x, a, first), is_within(y, b, second), is_within(a + b, sum, 9.5 * unit * size)
  claim is_within(x + y, sum, 1.003 * (first + second) + 11.6 * unit * size) by {
    cases x - a >= 0.0,
      y - b >= 0.0,
      x + y >= 0.0,
      a + b >= 0.0,
      a + b - sum >= 0.0,
      x + y - sum >= 0.0
  }
}

pub proof fn multiply(x: F64, a: F64, error: F64, factor: F64, size: F64) {
  require is_within(x, a, error), 0.9 <= factor <= 1e19, error * factor <= 1e39
  require is_size(size), is_bounded(a * factor, size)
  claim is_within(x * factor, a * factor, 1.003 * (error * factor) + 2.1 * unit * size) by {
    cases x - a >= 0.0, x >= 0.0, a >= 0.0, x * factor - a * factor >= 0.0
  }
}

pub proof fn negate_product(a: F64, b: F64) {
  require is_bounded(a, 1e39), is_bounded(b, 1e39), is_bounded(a, 1e19) or is_bounded(b, 1e19)
  claim -(a * b) == -a * b
}

// Floats that are equal differ at most in the sign of a zero.
pub proof fn replace(x: F64, y: F64, same: F64, error: F64) {
  require is_within(x, y, error), y == same
  claim is_within(x, same, error)
}
