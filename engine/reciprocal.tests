test divide {
  7, 2   => Division { quotient: 3, remainder: 1 }
  -7, 2  => Division { quotient: -4, remainder: 1 }
  -8, 2  => Division { quotient: -4, remainder: 0 }
  0, 5   => Division { quotient: 0, remainder: 0 }
  -1, 49 => Division { quotient: -1, remainder: 48 }
  49, 49 => Division { quotient: 1, remainder: 0 }
}

// An estimate is likeliest to mislead when the quotient is whole, nearly whole or a half.
fn expect_exact_around(quotient: Int, denominator: i128) {
  for remainder in [0, denominator / 2, denominator - 1] {
    numerator = quotient * denominator + remainder
    expect divide(numerator, denominator) == Division { quotient, remainder }
  }
}

test "quotients and denominators next to every power of two" {
  for quotient_bits in 0..=63 {
    for denominator_bits in 0..=120 - quotient_bits {
      for nudge in -1..=1 {
        denominator = max((i128(1) << denominator_bits) + nudge, 1)
        expect_exact_around(Int((i128(1) << quotient_bits) - 1), denominator)
        expect_exact_around(Int(-(i128(1) << quotient_bits)), denominator)
      }
    }
  }
}

test "any quotient and denominator" (quotient: Int, digits: u64, shift: u8, scale: u8) {
  expect_exact_around(quotient >> (shift % 64), i128(digits >> (8 + scale % 56)) + 1)
  expect_exact_around(quotient >> 56, (i128(digits) << (scale % 49)) + 1)
}
