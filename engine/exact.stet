// A numerator and a denominator that change steadily, as integers of any size. The claims say what
// the code's wrapped integers and rounded floats stand for in terms of these.
import ./proofs/integers { line_stays_up }

pub spec data Exact {
  numerator: Int,
  numerator_slope: Int,
  denominator: Int,
  denominator_slope: Int,
}

pub spec fn Exact.numerator_at(self, pixel: Int) -> Int { @numerator + @numerator_slope * pixel }

pub spec fn Exact.denominator_at(self, pixel: Int) -> Int {
  @denominator + @denominator_slope * pixel
}

pub spec fn Exact.remainder(self, pixel: Int, quotient: Int) -> Int {
  @numerator_at(pixel) - quotient * @denominator_at(pixel)
}

// Says that this is the quotient at a pixel, rounded down.
pub spec fn Exact.has_quotient(self, pixel: Int, quotient: Int) -> Bool {
  0 <= @remainder(pixel, quotient) < @denominator_at(pixel)
}

// The same line as it's seen from one pixel, with `base` taken from every quotient.
pub spec fn Exact.seen_from(self, pixel: Int, base: Int) -> Exact {
  Exact {
    numerator: @remainder(pixel, base),
    numerator_slope: @numerator_slope - base * @denominator_slope,
    denominator: @denominator_at(pixel),
    denominator_slope: @denominator_slope,
  }
}

pub proof fn is_the_same_line(exact: Exact, pixel: Int, base: Int, k: Int, quotient: Int) {
  spec seen = exact.seen_from(pixel, base)
  claim seen.denominator_at(k) == exact.denominator_at(pixel + k)
  claim seen.remainder(k, quotient) == exact.remainder(pixel + k, base + quotient)
}

// A quotient only moves one way, so between two pixels it's between their quotients.
pub proof fn stays_between(
  exact: Exact,
  first: Int,
  a: Int,
  pixel: Int,
  quotient: Int,
  last: Int,
  b: Int,
) {
  require first <= pixel <= last, exact.has_quotient(pixel, quotient)
  require exact.has_quotient(first, a), exact.has_quotient(last, b)
  claim min(a, b) <= quotient <= max(a, b)

  (low, high) = (min(a, b), max(a, b) + 1)
  (n, d) = (exact.numerator, exact.denominator)
  (dn, dd) = (exact.numerator_slope, exact.denominator_slope)
  line_stays_up(n - low * d, dn - low * dd, first, pixel, last)
  line_stays_up(high * d - n - 1, high * dd - dn, first, pixel, last)
}
