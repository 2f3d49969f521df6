// Why one lane of a walk is exact. Its limbs only have the low bits of its remainders, so this has
// to show that a wrong prediction is never so far out that it wraps around and looks right.
import ../exact { Exact, stays_between }
import ../limb { Limb, limb_bits }
import ../rows { block_size, width }
import ./integers { is_at_most, magnitude }
import ./wrapping { is_int, wraps_to }

const limb_base = 1 << limb_bits

// The largest denominator that a walk of one limb can follow.
pub const one_limb_limit = 1 << 60

// A walk of two limbs starts no farther than this from its base, so that its low limb can't wrap.
pub const max_distance = 1 << 24

// What a walk follows from pixel `first` to `last`, with `limbs` limbs. Its coordinates are `base`
// plus the line's quotients, and its next row starts at `pixel`.
pub spec data Course { exact: Exact, limbs: Int, base: Int, first: Int, pixel: Int, last: Int }

// A prediction may be out by six of these, and the limbs have room for eight.
pub spec fn Course.limit(self) -> Int {
  if @limbs == 1 { one_limb_limit } else { one_limb_limit * limb_base }
}

pub spec fn Course.is_walkable_at(self, pixel: Int) -> Bool {
  (numerator, denominator) = (@exact.numerator_at(pixel), @exact.denominator_at(pixel))
  1 <= denominator <= @limit()
    and (@limbs == 2 or -(1 << 50) * denominator <= numerator <= (1 << 50) * denominator)
}

pub spec fn Course.is_walkable(self) -> Bool {
  (@limbs == 1 or (@limbs == 2 and 0 <= @pixel <= block_size))
    and is_int(@base)
    and @first <= @pixel - 2 * width
    and every pixel in @first..=@last { @is_walkable_at(pixel) }
}

pub spec fn Course.advanced(self) -> Course { Course { ..self, pixel: @pixel + width } }

// Says that these are the quotients at the ends of the two rows before the next, and that they're
// near enough for a walk to start.
pub spec fn Course.has_history(self, oldest: Int, newest: Int) -> Bool {
  @exact.has_quotient(@pixel - 2 * width, oldest)
    and @exact.has_quotient(@pixel - 1, newest)
    and is_at_most((newest - oldest) * @exact.denominator_slope, @limit() / 4)
    and (@limbs == 1 or (is_at_most(oldest, max_distance) and is_at_most(newest, max_distance)))
}

// The line that one limb follows.
pub spec fn Course.line(self, index: Int) -> Exact {
  Exact {
    numerator: @part(@exact.numerator, index),
    numerator_slope: @part(@exact.numerator_slope, index),
    denominator: @part(@exact.denominator, index),
    denominator_slope: @part(@exact.denominator_slope, index),
  }
}

spec fn Course.part(self, n: Int, index: Int) -> Int {
  if @limbs == 1 { n } else if index == 0 { n & (limb_base - 1) } else { n >> limb_bits }
}

// In a walk of one limb, `low` and `high` are both that limb.
pub spec data Lane { low: Limb, high: Limb, quotient: Int, change: Int }

// Says that lane k has the quotients of its last two pixels, and limbs that agree with them.
pub spec fn Lane.is_sound(self, course: Course, k: Int) -> Bool {
  opaque
  pixel = course.pixel + k
  course.exact.has_quotient(pixel - width, @quotient)
    and course.exact.has_quotient(pixel - 2 * width, @quotient - @change)
    and is_at_most(2 * width * @change * course.exact.denominator_slope, 4 * course.limit())
    and @is_near_base(course)
    and @low.follows(course.line(0), pixel, @quotient, @change)
    and @high.follows(course.line(course.limbs - 1), pixel, @quotient, @change)
}

pub spec fn Lane.is_near_base(self, course: Course) -> Bool {
  course.limbs == 1
    or (is_at_most(@change, 2 * max_distance + course.pixel)
      and is_at_most(@quotient, max_distance + course.pixel * (max_distance / 4 + 1024)))
}

// This is negative where the number with these limbs is.
pub spec fn sign(limbs: Int, low: Int, high: Int) -> Int {
  if limbs == 1 or not (is_int(low) and is_int(high)) { low } else { high +% (low >> limb_bits) }
}

// This is negative where a remainder with these limbs is too high for a limb's denominator.
pub spec fn Lane.room(self, limbs: Int, low: Int, high: Int) -> Int {
  require is_int(low), is_int(high)

  sign(limbs, @low.denominator -% 1 -% low, @high.denominator -% 0 -% high)
}

proof fn joins(course: Course, pixel: Int, quotient: Int) {
  require course.limbs == 2,
    0 <= pixel < block_size + width,
    is_at_most(quotient, 21 * max_distance)

  spec low = course.line(0)
  spec high = course.line(1)
  claim course.exact.remainder(pixel, quotient)
    == high.remainder(pixel, quotient) * limb_base + low.remainder(pixel, quotient)
  claim course.exact.denominator_at(pixel)
    == high.denominator_at(pixel) * limb_base + low.denominator_at(pixel)
  claim 0 <= low.denominator_at(pixel) <= 72 * limb_base
    and is_at_most(low.remainder(pixel, quotient), 7 << 60)

  prove 0 <= low.denominator_at(pixel) <= 72 * limb_base
    and 0 <= low.numerator_at(pixel) <= 72 * limb_base
}

// The limbs of a remainder that's small enough tell whether it's too low or too high.
proof fn tells_overruns(
  lane: Lane,
  course: Course,
  pixel: Int,
  quotient: Int,
  low: Int,
  high: Int,
) {
  spec lows = course.line(0)
  spec highs = course.line(course.limbs - 1)
  spec remainder = course.exact.remainder(pixel, quotient)
  spec denominator = course.exact.denominator_at(pixel)

  require course.limbs == 1
    or (course.limbs == 2
      and 0 <= pixel < block_size + width
      and is_at_most(quotient, 21 * max_distance))
  require 1 <= denominator <= course.limit(),
    is_at_most(remainder, 6 * course.limit()),
    is_int(low),
    is_int(high)
  require wraps_to(lows.remainder(pixel, quotient), low),
    wraps_to(highs.remainder(pixel, quotient), high)
  require wraps_to(lows.denominator_at(pixel), lane.low.denominator)
  require wraps_to(highs.denominator_at(pixel), lane.high.denominator)

  claim (sign(course.limbs, low, high) < 0) == (remainder < 0)
  claim (lane.room(course.limbs, low, high) < 0) == (remainder >= denominator)

  (r0, r1) = (lows.remainder(pixel, quotient), highs.remainder(pixel, quotient))
  (d0, d1) = (lows.denominator_at(pixel), highs.denominator_at(pixel))
  (x, y) = (lane.low.denominator, lane.high.denominator)
  wrapping.sum(d1, y -% 0, r1, high)
  if course.limbs == 2 { joins(course, pixel, quotient) }
}

// A prediction is within a few denominators. If one correction mends it, then so is the next.
proof fn stays_close(exact: Exact, pixel: Int, quotient: Int, change: Int, limit: Int, fix: Int) {
  spec slope = exact.denominator_slope
  spec predicted = exact.remainder(pixel, quotient + change)
  spec denominator = exact.denominator_at(pixel)

  require exact.has_quotient(pixel - width, quotient),
    exact.has_quotient(pixel - 2 * width, quotient - change)
  require 1 <= denominator <= limit, exact.denominator_at(pixel - 2 * width) <= limit
  require is_at_most(2 * width * change * slope, 4 * limit)
  require fix == if predicted < 0 { -1 } else if predicted >= denominator { 1 } else { 0 }

  claim is_at_most(predicted, 6 * limit)
  claim is_at_most(exact.remainder(pixel, quotient + change + fix), 6 * limit)
  claim if exact.has_quotient(pixel, quotient + change + fix) {
    is_at_most(2 * width * (change + fix) * slope, 4 * limit)
  }

  // The last two remainders are each under one limit, and the bend is under four.
  last = exact.remainder(pixel - width, quotient)
  before = exact.remainder(pixel - 2 * width, quotient - change)
  prove predicted == 2 * last - before - 2 * width * change * slope
}

pub proof fn is_small(course: Course, pixel: Int, quotient: Int) {
  require course.limbs == 1,
    course.is_walkable_at(pixel),
    course.exact.has_quotient(pixel, quotient)
  claim is_at_most(quotient, 1 << 51)
}

pub spec data Slopes { low: Int, high: Int }

pub spec fn Slopes.follow(self, course: Course) -> Bool {
  is_int(@low)
    and is_int(@high)
    and wraps_to(width * course.line(0).denominator_slope, @low)
    and wraps_to(width * course.line(course.limbs - 1).denominator_slope, @high)
}

// What a lane becomes in a row, with one correction if its prediction overran.
pub spec fn Lane.advanced(self, limbs: Int, slopes: Slopes) -> Lane {
  require is_int(slopes.low), is_int(slopes.high)

  down = if sign(limbs, @low.prediction, @high.prediction) < 0 { -1 } else { 0 }
  up = if @room(limbs, @low.prediction, @high.prediction) < 0 { -1 } else { 0 }
  change = @change + down - up
  Lane {
    low: @low.advanced(slopes.low, down, up),
    high: @high.advanced(slopes.high, down, up),
    quotient: @quotient + change,
    change,
  }
}

// Says that the limbs of the lane that this becomes show a remainder that's in range.
pub spec fn Lane.is_followed_by(self, next: Lane, limbs: Int) -> Bool {
  sign(limbs, next.low.remainder, next.high.remainder) >= 0
    and @room(limbs, next.low.remainder, next.high.remainder) >= 0
}

pub proof fn stays_sound(lane: Lane, course: Course, k: Int, slopes: Slopes) {
  require course.is_walkable(),
    slopes.follow(course),
    0 <= k < width,
    course.pixel + k <= course.last
  require course.limbs == 1 or course.pixel + width <= block_size, lane.is_sound(course, k)

  spec next = lane.advanced(course.limbs, slopes)
  claim is_at_most(lane.quotient, 1 << 51) and is_at_most(lane.change, 1 << 52)
  claim if lane.is_followed_by(next, course.limbs) { next.is_sound(course.advanced(), k) }

  (exact, pixel, limbs) = (course.exact, course.pixel + k, course.limbs)
  (quotient, change) = (lane.quotient, lane.change)
  if limbs == 1 {
    is_small(course, pixel - width, quotient)
    is_small(course, pixel - 2 * width, quotient - change)
  }

  predicted = exact.remainder(pixel, quotient + change)
  down = if predicted < 0 { -1 } else { 0 }
  up = if predicted >= exact.denominator_at(pixel) { -1 } else { 0 }
  stays_close(exact, pixel, quotient, change, course.limit(), down - up)
  tells_overruns(lane, course, pixel, quotient + change, lane.low.prediction, lane.high.prediction)
  prove next.change == change + down - up and next.quotient == quotient + next.change
  prove next.low == lane.low.advanced(slopes.low, down, up)
  prove next.high == lane.high.advanced(slopes.high, down, up)
  limb.advances(lane.low, course.line(0), pixel, quotient, change, slopes.low, down, up)
  limb.advances(lane.high, course.line(limbs - 1), pixel, quotient, change, slopes.high, down, up)
  tells_overruns(lane, course, pixel, next.quotient, next.low.remainder, next.high.remainder)
  prove next.is_near_base(course.advanced())
}

// A lane's first change is no more than its history's whole travel, which the code can test.
pub proof fn starts_sound(lane: Lane, course: Course, k: Int, oldest: Int, newest: Int) {
  spec exact = course.exact
  spec pixel = course.pixel + k

  require course.is_walkable(), 0 <= k < width, course.has_history(oldest, newest)
  require exact.has_quotient(pixel - width, lane.quotient)
  require exact.has_quotient(pixel - 2 * width, lane.quotient - lane.change)
  require lane.low.follows(course.line(0), pixel, lane.quotient, lane.change)
  require lane.high.follows(course.line(course.limbs - 1), pixel, lane.quotient, lane.change)

  claim lane.is_sound(course, k)

  (first, last) = (course.pixel - 2 * width, course.pixel - 1)
  stays_between(exact, first, oldest, pixel - width, lane.quotient, last, newest)
  stays_between(exact, first, oldest, pixel - 2 * width, lane.quotient - lane.change, last, newest)
  bends_less(lane.change, newest - oldest, exact.denominator_slope, course.limit() / 4)
}

proof fn bends_less(change: Int, travel: Int, slope: Int, bound: Int) {
  require is_at_most(change, magnitude(travel)), is_at_most(travel * slope, bound)
  claim is_at_most(2 * width * change * slope, 2 * width * bound)
}
