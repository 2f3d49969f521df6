// Facts of arithmetic that the other modules' proofs use.

pub proof fn product_keeps_order(a: Int, b: Int, factor: Int) {
  require a <= b, factor >= 0
  claim a * factor <= b * factor
}

// A straight line that isn't below zero at two points isn't below zero between them.
pub proof fn line_stays_up(base: Int, slope: Int, first: Int, middle: Int, last: Int) {
  require first <= middle <= last, base + slope * first >= 0, base + slope * last >= 0
  claim base + slope * middle >= 0
}

// A remainder has some room ahead of it and some behind it. If the room ahead runs out within
// `left` pixels and the room behind doesn't, then both last for as long as the room ahead does.
pub proof fn room_lasts(ahead: Int, speed: Int, behind: Int, growth: Int, left: Int, pixels: Int) {
  require ahead >= 0, behind >= 0, left >= 0, speed > 0
  require 0 <= ahead - pixels * speed < speed
  require ahead < speed * left, behind + growth * left >= 0
  claim 0 <= pixels < left and behind + growth * pixels >= 0
}
