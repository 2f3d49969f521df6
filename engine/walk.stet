// Predicts eight pixels at a time. Each lane does what a Walker does, in steps of eight pixels, and
// with one correction at most. The lanes wrap for the reason that rows.stet gives.
import arrays
import ./rows { Lanes, Line, block_size, rows_per_block, store, width }

// A walk learns its first changes from the two rows before it.
pub const history_size = 2 * width

// The least denominator in the block that starts at `from`, or in its history.
pub inline fn least_denominator(line: Line<F64>, from: Size) -> F64 {
  start = F64(from)
  before = line.denominator + line.denominator_slope * (start - F64(history_size))
  after = line.denominator + line.denominator_slope * (start + F64(block_size))
  before.min_ignoring_nan(after)
}

// Says whether the block that starts at `from` will seldom need more than one correction. A walk
// may only start where this holds, since it's also what keeps every prediction within seven of the
// span's largest denominators, so that a wrong one can't wrap around and look right.
pub inline fn is_calm(line: Line<F64>, from: Size) -> Bool {
  // Over a denominator's cube, this is how much a lane's change changes in a row.
  cross = line.numerator_slope * line.denominator - line.numerator * line.denominator_slope
  curvature = (cross * line.denominator_slope).abs() * F64(2 * width * width)

  least = least_denominator(line, from)
  4.0 * curvature < least * least * least
}

// A remainder that's too wide for a lane is kept in two limbs, as high * 2^limb_bits + low. The low
// limb has bits to spare, so that it can be added to for a whole block without carrying.
pub const limb_bits = 28

// Returns lanes that are negative where the numbers with these limbs are. The low limb is first.
inline fn signs<n>(limbs: [Lanes; n]) -> Lanes {
  var lanes = limbs[0]
  for index in 1..n {
    for k in 0..width { lanes[k] = limbs[index][k] +% (lanes[k] >> limb_bits) }
  }

  lanes
}

// Returns two sets of lanes, which are negative where a remainder is too low, and where too high.
inline fn overruns<n>(remainders: [Lanes; n], denominators: [Lanes; n]) -> (Lanes, Lanes) {
  var room = denominators
  for index in 0..n {
    for k in 0..width {
      room[index][k] = room[index][k] -% Int(index == 0) -% remainders[index][k]
    }
  }

  (signs(remainders), signs(room))
}

// One limb of each of a walk's wide numbers.
type Limb {
  remainders: Lanes,
  bends: Lanes,
  denominators: Lanes,  // These and the predicted remainders are for the next row.
  predictions: Lanes,
  slope: Int,
}

inline fn Limb.new(line: Line<Int>, from: Size, quotients: Lanes, changes: Lanes) -> Limb {
  (growth, slope) = (line.numerator_slope *% width, line.denominator_slope *% width)
  var remainders = [0; width], bends = [0; width]
  var denominators = [0; width], predictions = [0; width]
  for k in 0..width {
    numerator = line.numerator +% line.numerator_slope *% (from +% k)
    denominators[k] = line.denominator +% line.denominator_slope *% (from +% k)
    bends[k] = changes[k] *% (2 *% slope)
    remainders[k] = numerator -% growth -% quotients[k] *% (denominators[k] -% slope)
    predictions[k] = numerator -% (quotients[k] +% changes[k]) *% denominators[k]
  }

  Limb { remainders, bends, denominators, predictions, slope }
}

// Moves to the next row. `downs` and `ups` are -1 in the lanes that need that correction, or
// else 0.
inline fn Limb.advance(edit self, downs: Lanes, ups: Lanes) {
  for k in 0..width {
    (predicted, denominator, down, up) = (@predictions[k], @denominators[k], downs[k], ups[k])

    // The next prediction is 2 * remainder - the last remainder - the new bend. It's worked out
    // from the uncorrected values so that the next row doesn't have to wait for those.
    next = denominator +% @slope
    uncorrected = predicted +% predicted -% (@remainders[k] +% @bends[k])
    @predictions[k] = uncorrected +% (down & (next +% next)) -% (up & (next +% next))

    @remainders[k] = predicted +% (down & denominator) -% (up & denominator)
    @bends[k] = @bends[k] -% (down & (2 *% @slope)) +% (up & (2 *% @slope))
    @denominators[k] = next
  }
}

pub type Walk<n> { coordinates: Lanes, changes: Lanes, limbs: [Limb; n] }

// Starts at pixel `from`, given the coordinates of the pixels just before it. A coordinate is
// `base` plus the quotient of the line whose limbs are `lines`.
pub inline fn Walk.new(base: Int, lines: [Line<Int>; n], from: Size, history: [Int]) -> Walk<n> {
  require history.size == history_size

  var coordinates = [0; width], quotients = [0; width], changes = [0; width]
  for k in 0..width {
    coordinates[k] = history[width + k]
    quotients[k] = coordinates[k] -% base
    changes[k] = coordinates[k] -% history[k]
  }

  Walk {
    coordinates,
    changes,
    limbs: arrays.map(lines, line => Limb(line, from, quotients, changes)),
  }
}

// Fills the next block. Returns false if one correction wasn't enough for some pixel, and then
// neither the block nor the walk is of any use.
pub inline fn Walk.predict(edit self, edit out: [Int]) -> Bool {
  require out.size == block_size

  var misses = [0; width]
  for row in 0..rows_per_block {
    denominators = arrays.map(@limbs, limb => limb.denominators)
    (too_low, too_high) = overruns(arrays.map(@limbs, limb => limb.predictions), denominators)

    // Masks from shifts are ready sooner than those from comparisons, and each row waits on them.
    var downs = [0; width], ups = [0; width]
    for k in 0..width {
      (downs[k], ups[k]) = (too_low[k] >> 63, too_high[k] >> 63)
      @changes[k] = @changes[k] +% downs[k] -% ups[k]
      @coordinates[k] = @coordinates[k] +% @changes[k]
    }

    for index in 0..n { @limbs[index].advance(downs, ups) }
    (still_low, still_high) = overruns(arrays.map(@limbs, limb => limb.remainders), denominators)
    for k in 0..width { misses[k] |= still_low[k] | still_high[k] }
    store(@coordinates, edit out, row * width)
  }

  var missed: u8 = 0
  for k in 0..width {
    missed |= if misses[k] < 0 { u8(1) << k } else { 0 }
  }

  missed == 0
}
