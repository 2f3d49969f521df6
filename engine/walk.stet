// Predicts eight pixels at a time. Each lane does what a Walker does, in steps of eight pixels, and
// with one correction at most. The lanes wrap for the reason that rows.stet gives.
part proofs/walk

import ./corrections { corrections }
import ./exact { stays_between }
import ./limb { Limb, limb_bits }
import ./proofs/lanes as lane_proofs { Course, Lane, Slopes, sign }
import ./proofs/wrapping { is_int }
import ./rows { Lanes, Line, block_size, is_low, rows_per_block, store, width }

// A walk learns its first changes from the two rows before it.
pub const history_size = 2 * width

// The least denominator in the block that starts at `from`, or in its history.
inline fn least_denominator(line: Line<F64>, from: Size) -> F64 {
  start = F64(from)
  before = line.denominator + line.denominator_slope * (start - F64(history_size))
  after = line.denominator + line.denominator_slope * (start + F64(block_size))
  before.min_ignoring_nan(after)
}

// Says whether the block that starts at `from` will seldom need more than one correction. This
// only saves time. It's `is_steady` that keeps a walk exact.
pub inline fn is_calm(line: Line<F64>, from: Size) -> Bool {
  // Over a denominator's cube, this is how much a lane's change changes in a row.
  cross = line.numerator_slope * line.denominator - line.numerator * line.denominator_slope
  curvature = (cross * line.denominator_slope).abs() * F64(2 * width * width)

  least = least_denominator(line, from)
  4.0 * curvature < least * least * least
}

// Says whether a walk may start after these coordinates. If they travel no farther than this, every
// prediction is within a few of the largest denominators, so a wrong one can't wrap around and look
// right. A calm block always passes, but `is_calm` has only floats to go by.
pub inline fn is_steady(history: [Int], denominator_slope: Int, max_denominator: i128) -> Bool {
  require history.size == history_size

  bend = i128(history[history_size - 1] -% history[0]) * denominator_slope
  -(max_denominator >> 2) <= bend <= max_denominator >> 2
}

// Returns lanes that are negative where the numbers with these limbs are. The low limb is first.
inline fn signs<n>(limbs: [Lanes; n]) -> Lanes {
  claim every k in 0..width { result[k] == sign(n, limbs[0][k], limbs[n - 1][k]) }

  var lanes = limbs[0]
  for index in 1..n {
    for k in 0..width { lanes[k] = limbs[index][k] +% (lanes[k] >> limb_bits) }
  }

  lanes
}

// Returns two sets of lanes, which are negative where a remainder is too low, and where too high.
inline fn overruns<n>(remainders: [Lanes; n], denominators: [Lanes; n]) -> (Lanes, Lanes) {
  claim every k in 0..width {
    (low, high) = (remainders[0][k], remainders[n - 1][k])
    result.0[k] == sign(n, low, high)
      and result.1[k]
        == sign(n, denominators[0][k] -% 1 -% low, denominators[n - 1][k] -% 0 -% high)
  }

  var room = denominators
  for index in 0..n {
    for k in 0..width {
      room[index][k] = room[index][k] -% Int(index == 0) -% remainders[index][k]
    }
  }

  (signs(remainders), signs(room))
}

// Each of a walk's wide numbers has `n` limbs. limb.stet says what the numbers are.
pub type Walk<n> {
  coordinates: Lanes,
  changes: Lanes,
  remainders: [Lanes; n],
  bends: [Lanes; n],
  denominators: [Lanes; n],
  predictions: [Lanes; n],
  slopes: [Int; n],
  pub readonly course: ProofOnly<Course>,
}

// This is apart from `get_limb`, since a `proved require` mustn't call code (test/requires.sh).
spec fn Walk.limb(self, index: Int, k: Int) -> Limb {
  require 0 <= index < n, 0 <= k < width

  Limb {
    remainder: @remainders[index][k],
    bend: @bends[index][k],
    denominator: @denominators[index][k],
    prediction: @predictions[index][k],
  }
}

inline fn Walk.get_limb(self, index: Int, k: Int) -> Limb {
  require 0 <= index < n, 0 <= k < width

  Limb {
    remainder: @remainders[index][k],
    bend: @bends[index][k],
    denominator: @denominators[index][k],
    prediction: @predictions[index][k],
  }
}

inline fn Walk.set_limb(edit self, index: Int, k: Int, value: Limb) {
  require 0 <= index < n, 0 <= k < width

  @predictions[index][k] = value.prediction
  @remainders[index][k] = value.remainder
  @bends[index][k] = value.bend
  @denominators[index][k] = value.denominator
}

spec fn Walk.lane(self, k: Int) -> Lane {
  require 0 <= k < width, is_int(@course.base)

  quotient = @coordinates[k] -% @course.base
  Lane { low: @limb(0, k), high: @limb(n - 1, k), quotient, change: @changes[k] }
}

spec fn Walk.row_slopes(self) -> Slopes { Slopes { low: @slopes[0], high: @slopes[n - 1] } }

// Says that each lane has the right coordinate, unless that's past the course's end.
pub spec fn Walk.is_sound(self) -> Bool {
  @course.limbs == n
    and @course.is_walkable()
    and @row_slopes().follow(@course)
    and every k in 0..width {
      if @course.pixel + k - width <= @course.last { @lane(k).is_sound(@course, k) }
    }
}

// Says that these are the coordinates from pixel `from` on, as far as the course goes.
pub spec fn has_pixels(course: Course, from: Int, coordinates: [Int]) -> Bool {
  is_int(course.base) and every k in 0..coordinates.size {
    if from + k <= course.last {
      is_int(coordinates[k]) and course.exact.has_quotient(from + k, coordinates[k] -% course.base)
    }
  }
}

// Says that a walk may start on a course, after these coordinates.
pub spec fn can_start(course: Course, history: [Int]) -> Bool {
  history.size == history_size
    and course.is_walkable()
    and course.pixel - 1 <= course.last
    and has_pixels(course, course.pixel - history_size, history)
    and course.has_history(history[0] -% course.base, history[history_size - 1] -% course.base)
}

// Starts at pixel `from`, given the coordinates of the pixels just before it. A coordinate is
// `base` plus the quotient of the line whose limbs are `lines`.
pub inline fn Walk.new(
  base: Int,
  lines: [Line<Int>; n],
  from: Size,
  history: [Int],
  course: ProofOnly<Course>,
) -> Walk<n> {
  require history.size == history_size
  proved require course.limbs == n and course.base == base and course.pixel == from
  proved require can_start(course, history)
  proved require is_low(lines[0], course.line(0)) and is_low(lines[n - 1], course.line(n - 1))
  claim result.is_sound() and result.course == course

  var coordinates = [0; width], changes = [0; width]
  for k in 0..width {
    coordinates[k] = history[width + k]
    changes[k] = coordinates[k] -% history[k]
  }

  var remainders = [[0; width]; n], bends = [[0; width]; n], slopes = [0; n]
  var denominators = [[0; width]; n], predictions = [[0; width]; n]
  for index in 0..n {
    invariant every done in 0..index {
      slopes[done] == lines[done].denominator_slope *% width and every k in 0..width {
        Limb(lines[done], from +% k, coordinates[k] -% base, changes[k]) == Limb {
          remainder: remainders[done][k],
          bend: bends[done][k],
          denominator: denominators[done][k],
          prediction: predictions[done][k],
        }
      }
    }

    slopes[index] = lines[index].denominator_slope *% width
    (remainders[index], bends[index], denominators[index], predictions[index]) =
      first_limbs(lines[index], base, from, coordinates, changes)
  }

  walk = Walk { coordinates, changes, remainders, bends, denominators, predictions, slopes, course }
  prove walk.row_slopes().follow(course) by {
    wrapping.product(course.line(0).denominator_slope, lines[0].denominator_slope, width, width)
  }

  prove every k in 0..width { walk.lane(k).is_sound(course, k) } by {
    (lane, pixel) = (walk.lane(k), from +% k)
    prove lane.quotient == coordinates[k] -% base and lane.change == changes[k]
    prove lane.low == Limb(lines[0], pixel, coordinates[k] -% base, changes[k])
    prove lane.high == Limb(lines[n - 1], pixel, coordinates[k] -% base, changes[k])
    limb.starts(lines[0], course.line(0), pixel, coordinates[k] -% base, changes[k])
    limb.starts(lines[n - 1], course.line(n - 1), pixel, coordinates[k] -% base, changes[k])
    lane_starts(lane, course, k, history)
  }

  walk
}

// Returns one limb's remainders, bends, denominators and predictions.
inline fn first_limbs(
  line: Line<Int>,
  base: Int,
  from: Size,
  coordinates: Lanes,
  changes: Lanes,
) -> (Lanes, Lanes, Lanes, Lanes) {
  claim every k in 0..width {
    Limb(line, from +% k, coordinates[k] -% base, changes[k]) == Limb {
      remainder: result.0[k],
      bend: result.1[k],
      denominator: result.2[k],
      prediction: result.3[k],
    }
  }

  var remainders = [0; width], bends = [0; width]
  var denominators = [0; width], predictions = [0; width]
  for k in 0..width {
    first = Limb(line, from +% k, coordinates[k] -% base, changes[k])
    (remainders[k], bends[k]) = (first.remainder, first.bend)
    (denominators[k], predictions[k]) = (first.denominator, first.prediction)
  }

  (remainders, bends, denominators, predictions)
}

// Fills the next block. Returns false if one correction wasn't enough for some pixel, and then
// neither the block nor the walk is of any use.
pub inline fn Walk.predict(edit self, edit out: [Int]) -> Bool {
  require out.size == block_size
  proved require @is_sound() and (n == 1 or @course.pixel == 0)
  claim @course == Course { ..old @course, pixel: old @course.pixel + block_size }
  claim if result {
    @is_sound() and has_pixels(old @course, old @course.pixel, out)
  }

  claim corrections() <= block_size

  spec start = @course
  var misses = [0; width]
  for row in 0..rows_per_block {
    invariant corrections() <= row * width
    invariant @course == Course { ..start, pixel: start.pixel + row * width }
    invariant if has_no_miss(misses) {
      @is_sound() and has_pixels(start, start.pixel, out[..row * width])
    }

    spec before = misses
    overran = @step()
    for k in 0..width { misses[k] |= overran[k] }
    prove every k in 0..width { misses[k] == before[k] | overran[k] }
    prove if has_no_miss(misses) { has_no_miss(before) and has_no_miss(overran) }
    store(@coordinates, edit out, row * width)
  }

  is_all_clear(misses)
}

spec fn has_no_miss(misses: Lanes) -> Bool {
  every k in 0..width { misses[k] >= 0 }
}

inline fn is_all_clear(misses: Lanes) -> Bool {
  claim result == has_no_miss(misses)

  var missed: u8 = 0
  for k in 0..width {
    missed |= if misses[k] < 0 { u8(1) << k } else { 0 }
  }

  missed == 0
}

// Moves to the next row. Returns lanes that are negative where one correction wasn't enough.
inline fn Walk.step(edit self) -> Lanes {
  spec was_sound = (old self).is_sound() and (n == 1 or old @course.pixel + width <= block_size)
  claim @course == (old @course).advanced()
  claim every k in 0..width {
    -1 <= @coordinates[k] -% (old @coordinates[k] +% old @changes[k]) <= 1
  }

  claim if was_sound and has_no_miss(result) {
    @is_sound() and has_pixels(@course, old @course.pixel, @coordinates)
  }

  spec before = self
  denominators = @denominators
  (too_low, too_high) = overruns(@predictions, denominators)
  @advance(too_low, too_high)
  (still_low, still_high) = overruns(@remainders, denominators)
  var overran = [0; width]
  for k in 0..width { overran[k] = still_low[k] | still_high[k] }
  @course = proof_only(@course.advanced())

  prove every k in 0..width {
    if was_sound and overran[k] >= 0 and before.course.pixel + k <= before.course.last {
      @lane(k).is_sound(@course, k)
        and @course.exact.has_quotient(before.course.pixel + k, @lane(k).quotient)
    }
  } by {
    lane_proofs.stays_sound(before.lane(k), before.course, k, before.row_slopes())
    prove @lane(k) == before.lane(k).advanced(n, before.row_slopes())
    prove before.lane(k).is_followed_by(@lane(k), n)

    // This step keeps the search short for an importer, who has no saved one.
    prove before.lane(k).advanced(n, before.row_slopes()).is_sound(before.course.advanced(), k)
  }

  overran
}

// Moves each lane on by its last change, with one correction if that overran.
inline fn Walk.advance(edit self, too_low: Lanes, too_high: Lanes) {
  claim @slopes == old @slopes and @course == old @course
  claim every k in 0..width {
    (down, up) = (if too_low[k] < 0 { -1 } else { 0 }, if too_high[k] < 0 { -1 } else { 0 })
    @changes[k] == old @changes[k] +% down -% up
      and @coordinates[k] == old @coordinates[k] +% @changes[k]
      and every index in 0..n {
        @limb(index, k) == (old self).limb(index, k).advanced(@slopes[index], down, up)
      }
  }

  // Masks from shifts are ready sooner than those from comparisons, and each row waits on them.
  var downs = [0; width], ups = [0; width]
  for k in 0..width {
    (downs[k], ups[k]) = (too_low[k] >> 63, too_high[k] >> 63)
    @changes[k] = @changes[k] +% downs[k] -% ups[k]
    @coordinates[k] = @coordinates[k] +% @changes[k]
  }

  spec before = self
  for index in 0..n {
    invariant every other in 0..n {
      every k in 0..width {
        @limb(other, k)
          == if other < index {
            before.limb(other, k).advanced(@slopes[other], downs[k], ups[k])
          } else {
            before.limb(other, k)
          }
      }
    }

    @advance_limb(index, downs, ups)
  }
}

inline fn Walk.advance_limb(edit self, index: Int, downs: Lanes, ups: Lanes) {
  require 0 <= index < n
  claim every other in 0..n {
    every k in 0..width {
      @limb(other, k)
        == if other == index {
          (old self).limb(other, k).advanced(@slopes[index], downs[k], ups[k])
        } else {
          (old self).limb(other, k)
        }
    }
  }

  slope = @slopes[index]
  for k in 0..width {
    @set_limb(index, k, @get_limb(index, k).advanced(slope, downs[k], ups[k]))
  }
}
