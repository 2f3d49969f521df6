// Facts of arithmetic that the other modules' proofs use.

pub proof fn product_keeps_order(a: Int, b: Int, factor: Int) {
  require a <= b, factor >= 0
  claim a * factor <= b * factor
}

pub proof fn floor_is_unique(numerator: Int, denominator: Int, a: Int, b: Int) {
  require 0 <= numerator - a * denominator < denominator
  require 0 <= numerator - b * denominator < denominator
  claim a == b

  if a < b { product_keeps_order(a + 1, b, denominator) }
  if b < a { product_keeps_order(b + 1, a, denominator) }
}

// A straight line that isn't below zero at two points isn't below zero between them.
pub proof fn line_stays_up(base: Int, slope: Int, first: Int, middle: Int, last: Int) {
  require first <= middle <= last, base + slope * first >= 0, base + slope * last >= 0
  claim base + slope * middle >= 0
}

// A remainder has some room ahead of it and some behind it. If the room ahead runs out within
// `left` pixels and the room behind doesn't, then both last for as long as the room ahead does.
pub proof fn room_lasts(ahead: Int, speed: Int, behind: Int, growth: Int, left: Int, pixels: Int) {
  require ahead >= 0, behind >= 0, left >= 0, speed > 0
  require 0 <= ahead - pixels * speed < speed
  require ahead < speed * left, behind + growth * left >= 0
  claim 0 <= pixels < left and behind + growth * pixels >= 0

  if pixels < 0 { product_keeps_order(pixels, -1, speed) }
  if pixels >= left { product_keeps_order(left, pixels, speed) }
  line_stays_up(behind, growth, 0, pixels, left)
}
