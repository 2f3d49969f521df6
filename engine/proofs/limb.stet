// Why a limb's wrapping arithmetic follows its line.
part of limb

pub proof fn starts(line: Line<Int>, exact: Exact, pixel: Int, quotient: Int, change: Int) {
  require is_low(line, exact), is_int(pixel), is_int(quotient), is_int(change)
  claim Limb(line, pixel, quotient, change).follows(exact, pixel, quotient, change)

  (growth, slope) = (line.numerator_slope *% width, line.denominator_slope *% width)
  numerator = line.numerator +% line.numerator_slope *% pixel
  denominator = line.denominator +% line.denominator_slope *% pixel
  (n, d) = (exact.numerator_at(pixel), exact.denominator_at(pixel))
  (dn, dd) = (exact.numerator_slope * width, exact.denominator_slope * width)
  wrapping.remainder(n - dn, numerator -% growth, quotient, quotient, d - dd, denominator -% slope)
  wrapping.product(change, change, 2 * dd, 2 *% slope)
  wrapping.remainder(n, numerator, quotient + change, quotient +% change, d, denominator)
}

pub proof fn advances(
  limb: Limb,
  exact: Exact,
  pixel: Int,
  quotient: Int,
  change: Int,
  slope: Int,
  down: Int,
  up: Int,
) {
  require limb.follows(exact, pixel, quotient, change), -1 <= down <= 0, -1 <= up <= 0
  require is_int(slope), wraps_to(width * exact.denominator_slope, slope)

  spec corrected = change + down - up
  claim limb.advanced(slope, down, up)
    .follows(exact, pixel + width, quotient + corrected, corrected)

  (r, p) = (exact.remainder(pixel - width, quotient), exact.remainder(pixel, quotient + change))
  (d, dd) = (exact.denominator_at(pixel), width * exact.denominator_slope)
  (bend, fix) = (2 * width * change * exact.denominator_slope, down - up)
  moves(limb, r, bend, d, p, dd, slope, down, up)
}

// `r` is the last remainder, `p` the predicted one, `d` its denominator and `dd` what that gains.
proof fn moves(
  limb: Limb,
  r: Int,
  bend: Int,
  d: Int,
  p: Int,
  dd: Int,
  slope: Int,
  down: Int,
  up: Int,
) {
  require wraps_to(r, limb.remainder), wraps_to(bend, limb.bend), wraps_to(d, limb.denominator)
  require wraps_to(p, limb.prediction),
    is_int(slope),
    wraps_to(dd, slope),
    -1 <= down <= 0,
    -1 <= up <= 0

  spec moved = limb.advanced(slope, down, up)
  spec fix = down - up
  claim wraps_to(p - fix * d, moved.remainder) and wraps_to(bend + fix * (2 * dd), moved.bend)
  claim wraps_to(d + dd, moved.denominator)
  claim wraps_to(2 * p - r - bend - fix * (2 * (d + dd)), moved.prediction)

  (next, doubled) = (limb.denominator +% slope, limb.prediction +% limb.prediction)
  wrapping.masked(p, limb.prediction, d, limb.denominator, down, up)
  wrapping.masked(bend, limb.bend, 2 * dd, 2 *% slope, down, up)
  wrapping.masked(
    2 * p - r - bend,
    doubled -% (limb.remainder +% limb.bend),
    2 * (d + dd),
    next +% next,
    down,
    up,
  )
}
