// Why adding a large float rounds a number to an integer, and leaves that in the sum's low bits.
import ./within { is_bounded }

// Floats from 2^52 to 2^53 are one apart. The prover allows a sum's rounding a fixed part of the
// sum, so this is near the bottom of that range, where that part is hardly more than a half.
pub const rounder = F64((1 << 52) + (1 << 48))
pub const rounder_bits = 0x4331_0000_0000_0000

// The bits of 2^52.
const first_bits = 0x4330_0000_0000_0000

// Bits rise with their floats, and there are just enough of them for the integers in this range.
proof fn bits_are_at_least(n: Int) {
  require 0 <= n <= 1 << 52
  decreases n
  claim F64((1 << 52) + n).bits() >= first_bits + n

  if n > 0 {
    bits_are_at_least(n - 1)
    prove F64((1 << 52) + (n - 1)) < F64((1 << 52) + n)
  }
}

proof fn bits_are_at_most(n: Int) {
  require 0 <= n <= 1 << 52
  decreases (1 << 52) - n
  claim F64((1 << 52) + n).bits() <= first_bits + n

  if n < 1 << 52 {
    bits_are_at_most(n + 1)
    prove F64((1 << 52) + n) < F64((1 << 52) + (n + 1))
  }
}

proof fn bits_count_up(sum: F64, n: Int) {
  require 4503599627370496.0 <= sum <= 5066549580791808.0, n == Int(sum.bits()) - rounder_bits
  claim -(1 << 48) <= n <= 1 << 48, sum - rounder == F64(n)

  bits_are_at_least(n + (1 << 48))
  bits_are_at_most(n + (1 << 48))
  prove F64((1 << 52) + (n + (1 << 48))) - rounder == F64(n)
}

pub proof fn rounds(x: F64) {
  require is_bounded(x, 2e13)

  spec n = Int((x + rounder).bits()) - rounder_bits
  claim x + rounder >= 2.0 and -(1 << 48) <= n <= 1 << 48
  claim (x + rounder) - rounder == F64(n) and is_bounded(x - F64(n), 0.56)
  bits_count_up(x + rounder, n)
}
