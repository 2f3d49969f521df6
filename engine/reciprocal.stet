// Exact division of 128-bit integers by way of a floating-point reciprocal. The floats only
// estimate the quotient, and the integer remainder settles it.

// The largest quotient that one estimate is trusted with. An estimate's roundings add up to less
// than 12 parts in 2^53, so up to here it's less than a half from the truth.
pub const max_estimate = 1 << 48

const two_to_64 = 18_446_744_073_709_551_616.0

// Floats near 1.5 * 2^52 are one apart, so adding this rounds a number into the sum's low bits.
const rounder = 6_755_399_441_055_744.0
const rounder_bits = 0x4338_0000_0000_0000

pub data Division { quotient: Int, remainder: i128 }

// Divides and rounds down, with at most two estimates and one correction. The quotient has to fit
// in an Int.
pub fn divide(numerator: i128, denominator: i128) -> Division {
  require denominator > 0
  tested claim result.quotient * denominator + result.remainder == numerator
  tested claim 0 <= result.remainder < denominator

  reciprocal = 1.0 / to_float(denominator)
  estimate = to_float(numerator) * reciprocal
  if estimate.abs() <= F64(max_estimate) {
    return settle(nearest(estimate), numerator, denominator)
  }

  // A float can't hold every bit of this quotient, so find the high ones, and divide what's left.
  high = i128(nearest(estimate / 65_536.0)) * 65_536
  low = nearest(to_float(numerator - high * denominator) * reciprocal)
  settle(high + low, numerator, denominator)
}

// Takes a guess that's either the quotient or one more than it.
inline fn settle(guess: i128, numerator: i128, denominator: i128) -> Division {
  excess = numerator - guess * denominator
  borrow = excess >> 127  // This is -1 or 0. A branch here would be mispredicted half the time.
  remainder = excess + (borrow & denominator)
  if not (0 <= remainder < denominator) { panic("an estimate is within one of the quotient") }
  Division { quotient: Int(guess + borrow), remainder }
}

// Rounds to the nearest integer, in a way that vectorizes. The magnitude has to be below 2^51.
pub inline fn nearest(x: F64) -> Int { Int.wrap((x + rounder).bits()) -% rounder_bits }

// Converts to within 4 parts in 2^53. The low half is signed, so that the halves of a small
// negative number don't cancel.
pub inline fn to_float(x: i128) -> F64 {
  low = Int.wrap(x)
  F64(Int((x - low) >> 64)) * two_to_64 + F64(low)
}
