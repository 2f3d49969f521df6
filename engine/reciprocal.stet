// Exact division of 128-bit integers by way of a floating-point reciprocal. The floats only
// estimate the quotient, and the integer remainder settles it.
import ./proofs/integers { magnitude }
import ./proofs/near { is_near }
import ./proofs/quotients { is_rounded, max_parts }
import ./proofs/rounding { rounder, rounder_bits }
import ./proofs/within { is_bounded }

// One estimate is trusted with a quotient of up to this many bits.
const estimate_bits = 43

// A larger quotient takes a second estimate, for this many of its low bits.
const low_bits = 21

const two_to_64 = 18_446_744_073_709_551_616.0

pub data Division { quotient: Int, remainder: i128 }

// Says that these can be divided, and that their quotient fits in an Int.
pub spec fn can_divide(numerator: Int, denominator: Int) -> Bool {
  1 <= denominator < 1 << 121
    and -(1 << 121) < numerator < 1 << 121
    and -(1 << 63) * denominator <= numerator < (1 << 63) * denominator
}

// Divides and rounds down, with at most two estimates and one correction.
pub inline fn divide(numerator: i128, denominator: i128) -> Division {
  proved require can_divide(numerator, denominator)
  claim result.quotient * denominator + result.remainder == numerator
  claim 0 <= result.remainder < denominator
  claim never panics

  if numerator.abs() >> estimate_bits >= denominator { return divide_large(numerator, denominator) }
  settle(estimate(numerator, denominator), numerator, denominator)
}

// A float can't hold every bit of this quotient, so find the high ones, and divide what's left.
fn divide_large(numerator: i128, denominator: i128) -> Division {
  proved require can_divide(numerator, denominator) and denominator < 1 << (121 - estimate_bits)
  claim result.quotient * denominator + result.remainder == numerator
  claim 0 <= result.remainder < denominator
  claim never panics

  coarse = denominator * (1 << low_bits)
  high = estimate(numerator, coarse)
  rest = numerator - high * coarse
  low = settle(estimate(rest, denominator), rest, denominator)
  quotient = i128(high) * (1 << low_bits) + low.quotient
  Division { quotient: Int(quotient), remainder: low.remainder }
}

// Returns either the quotient or one more than it.
inline fn estimate(numerator: i128, denominator: i128) -> Int {
  proved require can_divide(numerator, denominator)
  proved require magnitude(numerator) <= (1 << estimate_bits) * denominator
  claim -denominator < numerator - result * denominator < denominator
  claim -(1 << 48) <= result <= 1 << 48
  claim never panics

  (x, y) = (to_float(numerator), to_float(denominator))
  spec most = magnitude(numerator) / denominator + 1
  proof conversions_are_divisible(x, numerator, y, denominator, most)
  proof quotients.is_roundable(x, numerator, y, denominator, most, denominator)
  guess = nearest(x * (1.0 / y))
  proof quotients.is_one_off(x, numerator, y, denominator, most, denominator, guess)
  guess
}

proof fn conversions_are_divisible(x: F64, numerator: Int, y: F64, denominator: Int, most: Int) {
  require can_divide(numerator, denominator), most == magnitude(numerator) / denominator + 1
  require magnitude(numerator) <= (1 << estimate_bits) * denominator
  require is_converted(x, numerator), is_converted(y, denominator)
  claim quotients.is_divisible(x, numerator, y, denominator, most, denominator)

  near.loosen(x, numerator, max(magnitude(numerator), 1), 9, most * denominator, max_parts)
  near.loosen(y, denominator, denominator, 9, denominator, max_parts)
}

// Takes a guess that's either the quotient or one more than it.
inline fn settle(guess: Int, numerator: i128, denominator: i128) -> Division {
  proved require can_divide(numerator, denominator) and -(1 << 48) <= guess <= 1 << 48
  proved require -denominator < numerator - guess * denominator < denominator
  claim result.quotient * denominator + result.remainder == numerator
  claim 0 <= result.remainder < denominator and guess - 1 <= result.quotient <= guess
  claim never panics

  // Testing an i128 product for overflow is slow, and a product of two Ints needs no test.
  product = if Int.of(denominator) is some(narrow) {
    i128(guess) * narrow
  } else {
    guess * denominator
  }

  excess = numerator - product
  borrow = excess >> 127  // This is -1 or 0. A branch here would be mispredicted half the time.
  Division { quotient: guess + Int.wrap(borrow), remainder: excess + (borrow & denominator) }
}

// Rounds to the nearest integer, in a way that vectorizes.
pub inline fn nearest(x: F64) -> Int {
  claim if is_bounded(x, 2e13) { is_rounded(x, result) and F64(result) == nearest_float(x) }

  proof if is_bounded(x, 2e13) { rounding.rounds(x) }

  // The sum is always above 1. Saying so spares `bits` a test for NaN, which is slower.
  Int.wrap((x + rounder).max_ignoring_nan(1.0).bits()) -% rounder_bits
}

pub inline fn nearest_float(x: F64) -> F64 { (x + rounder) - rounder }

// Says that a float is within 9 parts in 2^53 of an integer.
pub spec fn is_converted(x: F64, n: Int) -> Bool {
  is_near(x, n, max(magnitude(n), 1), 9) and (n != 0 or x == 0.0)
}

// The low half is signed, so that the halves of a small negative number don't cancel.
pub inline fn to_float(x: i128) -> F64 {
  claim if magnitude(x) < 1 << 124 { is_converted(result, x) }

  low = Int.wrap(x)
  high = Int.wrap(x >> 64) -% (low >> 63)
  proof if magnitude(x) < 1 << 124 { near.of_halves(high, low) }

  F64(high) * two_to_64 + F64(low)
}
