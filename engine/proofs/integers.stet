// The terms and facts about plain integers that the other proofs share.

pub spec fn magnitude(n: Int) -> Int { max(n, -n) }

// Says that a number is no farther from zero than `bound`.
pub spec fn is_at_most(n: Int, bound: Int) -> Bool { -bound <= n <= bound }

// A straight line that isn't below zero at two points isn't below zero between them.
pub proof fn line_stays_up(base: Int, slope: Int, first: Int, middle: Int, last: Int) {
  require first <= middle <= last, base + slope * first >= 0, base + slope * last >= 0
  claim base + slope * middle >= 0
}
