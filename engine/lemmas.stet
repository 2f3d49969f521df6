// Facts of arithmetic that the other modules' proofs use.

// A straight line that isn't below zero at two points isn't below zero between them.
pub proof fn line_stays_up(base: Int, slope: Int, first: Int, middle: Int, last: Int) {
  require first <= middle <= last, base + slope * first >= 0, base + slope * last >= 0
  claim base + slope * middle >= 0
}
