// Exact division of 128-bit integers by way of a floating-point reciprocal. The floats only
// estimate the quotient, and the integer remainder settles it.

// The largest quotient that one estimate is trusted with. An estimate's roundings add up to less
// than 12 parts in 2^53, so up to here it's less than a half from the truth.
pub const max_estimate = 1 << 48

const two_to_64 = 18_446_744_073_709_551_616.0

// Floats near 1.5 * 2^52 are one apart, so adding this rounds a number into the sum's low bits.
const rounder = 6_755_399_441_055_744.0
const rounder_bits = 0x4338_0000_0000_0000

pub data Division { quotient: Int, remainder: i128 }

// Divides and rounds down, with at most two estimates and one correction. The quotient has to fit
// in an Int.
pub inline fn divide(numerator: i128, denominator: i128) -> Division {
  require denominator > 0
  claim result.quotient * denominator + result.remainder == numerator
  claim 0 <= result.remainder < denominator

  reciprocal = 1.0 / to_float(denominator)
  estimate = to_float(numerator) * reciprocal
  if estimate.abs() > F64(max_estimate) { return divide_large(numerator, denominator, reciprocal) }
  settle(nearest(estimate), numerator, denominator)
}

// A float can't hold every bit of this quotient, so find the high ones, and divide what's left.
fn divide_large(numerator: i128, denominator: i128, reciprocal: F64) -> Division {
  high = i128(nearest(to_float(numerator) * reciprocal / 65_536.0)) << 16
  rest = numerator - high * denominator
  low = settle(nearest(to_float(rest) * reciprocal), rest, denominator)
  Division { quotient: Int(high + low.quotient), remainder: low.remainder }
}

// Takes a guess that's either the quotient or one more than it.
inline fn settle(guess: Int, numerator: i128, denominator: i128) -> Division {
  // Testing an i128 product for overflow is slow, and a product of two Ints needs no test.
  product = if Int.of(denominator) is some(narrow) {
    i128(guess) * narrow
  } else {
    guess * denominator
  }

  excess = numerator - product
  borrow = excess >> 127  // This is -1 or 0. A branch here would be mispredicted half the time.
  remainder = excess + (borrow & denominator)
  if remainder < 0 or remainder >= denominator {
    panic("an estimate is within one of the quotient")
  }

  Division { quotient: guess + Int.wrap(borrow), remainder }
}

// Rounds to the nearest integer, in a way that vectorizes. The magnitude has to be below 2^51.
pub inline fn nearest(x: F64) -> Int {
  // The sum is always above 1. Saying so spares `bits` a test for NaN, which is slower.
  Int.wrap((x + rounder).max_ignoring_nan(1.0).bits()) -% rounder_bits
}

pub inline fn nearest_float(x: F64) -> F64 { (x + rounder) - rounder }

// Converts to within 4 parts in 2^53. The low half is signed, so that the halves of a small
// negative number don't cancel.
pub inline fn to_float(x: i128) -> F64 {
  low = Int.wrap(x)
  F64(Int.wrap(x >> 64) - (low >> 63)) * two_to_64 + F64(low)
}
