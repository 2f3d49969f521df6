// Predicts eight pixels at a time. Each lane does what a Walker does, in steps of eight pixels, and
// with one correction at most. The lanes wrap for the reason that rows.stet gives.
import ./rows { Lanes, Line, block_size, rows_per_block, store, width }

// A walk learns its first changes from the two rows before it.
pub const history_size = 2 * width

// The least denominator in the block that starts at `from`, or in its history.
pub inline fn least_denominator(line: Line<F64>, from: Size) -> F64 {
  start = F64(from)
  before = line.denominator + line.denominator_slope * (start - F64(history_size))
  after = line.denominator + line.denominator_slope * (start + F64(block_size))
  before.min_ignoring_nan(after)
}

// Says whether the block that starts at `from` will seldom need more than one correction. A walk
// may only start where this holds, since it's also what keeps every prediction within seven of the
// span's largest denominators, so that a wrong one can't wrap around and look right.
pub inline fn is_calm(line: Line<F64>, from: Size) -> Bool {
  // Over a denominator's cube, this is how much a lane's change changes in a row.
  cross = line.numerator_slope * line.denominator - line.numerator * line.denominator_slope
  curvature = (cross * line.denominator_slope).abs() * F64(2 * width * width)

  least = least_denominator(line, from)
  4.0 * curvature < least * least * least
}

// A remainder that's too wide for a lane is kept in two limbs, as high * 2^limb_bits + low. The low
// limb has bits to spare, so that it can be added to for a whole block without carrying.
pub const limb_bits = 28

// Returns lanes that are negative where the numbers with these limbs are. The low limb is first.
inline fn signs<n>(limbs: [Lanes; n]) -> Lanes {
  var lanes = limbs[0]
  for limb in 1..n {
    for k in 0..width { lanes[k] = limbs[limb][k] +% (lanes[k] >> limb_bits) }
  }

  lanes
}

// Returns two sets of lanes, which are negative where a remainder is too low, and where too high.
inline fn overruns<n>(remainders: [Lanes; n], denominators: [Lanes; n]) -> (Lanes, Lanes) {
  var room = denominators
  for limb in 0..n {
    for k in 0..width {
      room[limb][k] = room[limb][k] -% Int(limb == 0) -% remainders[limb][k]
    }
  }

  (signs(remainders), signs(room))
}

// Each of a walk's wide numbers has `n` limbs.
pub type Walk<n> {
  coordinates: Lanes,
  changes: Lanes,
  remainders: [Lanes; n],
  bends: [Lanes; n],
  denominators: [Lanes; n],  // These and the predicted remainders are for the next row.
  predictions: [Lanes; n],
  slopes: [Int; n],
}

// Starts at pixel `from`, given the coordinates of the pixels just before it. A coordinate is
// `base` plus the quotient of the line whose limbs are `lines`.
pub inline fn Walk.new(base: Int, lines: [Line<Int>; n], from: Size, history: [Int]) -> Walk<n> {
  require history.size == history_size

  var coordinates = [0; width], changes = [0; width]
  for k in 0..width {
    coordinates[k] = history[width + k]
    changes[k] = coordinates[k] -% history[k]
  }

  var remainders = [[0; width]; n], bends = [[0; width]; n], slopes = [0; n]
  var denominators = [[0; width]; n], predictions = [[0; width]; n]
  for limb in 0..n {
    line = lines[limb]
    (growth, slope) = (line.numerator_slope *% width, line.denominator_slope *% width)
    slopes[limb] = slope
    for k in 0..width {
      numerator = line.numerator +% line.numerator_slope *% (from +% k)
      denominator = line.denominator +% line.denominator_slope *% (from +% k)
      quotient = coordinates[k] -% base
      remainders[limb][k] = numerator -% growth -% quotient *% (denominator -% slope)
      bends[limb][k] = changes[k] *% (2 *% slope)
      denominators[limb][k] = denominator
      predictions[limb][k] = numerator -% (quotient +% changes[k]) *% denominator
    }
  }

  Walk { coordinates, changes, remainders, bends, denominators, predictions, slopes }
}

// Fills the next block. Returns false if one correction wasn't enough for some pixel, and then
// neither the block nor the walk is of any use.
pub inline fn Walk.predict(edit self, edit out: [Int]) -> Bool {
  require out.size == block_size

  var misses = [0; width]
  for row in 0..rows_per_block {
    denominators = @denominators
    (too_low, too_high) = overruns(@predictions, denominators)
    @advance(too_low, too_high)
    (still_low, still_high) = overruns(@remainders, denominators)
    for k in 0..width { misses[k] |= still_low[k] | still_high[k] }
    store(@coordinates, edit out, row * width)
  }

  var missed: u8 = 0
  for k in 0..width {
    missed |= if misses[k] < 0 { u8(1) << k } else { 0 }
  }

  missed == 0
}

// Moves to the next row, with one correction in each lane whose prediction overran.
inline fn Walk.advance(edit self, too_low: Lanes, too_high: Lanes) {
  // Masks from shifts are ready sooner than those from comparisons, and each row waits on them.
  var downs = [0; width], ups = [0; width]
  for k in 0..width {
    (downs[k], ups[k]) = (too_low[k] >> 63, too_high[k] >> 63)
    @changes[k] = @changes[k] +% downs[k] -% ups[k]
    @coordinates[k] = @coordinates[k] +% @changes[k]
  }

  for limb in 0..n {
    slope = @slopes[limb]
    for k in 0..width {
      (predicted, denominator) = (@predictions[limb][k], @denominators[limb][k])
      (down, up, bend) = (downs[k], ups[k], @bends[limb][k])

      // The next prediction is 2 * remainder - the last remainder - the new bend. It's worked out
      // from the uncorrected values so that the next row doesn't have to wait for those.
      next = denominator +% slope
      uncorrected = predicted +% predicted -% (@remainders[limb][k] +% bend)
      @predictions[limb][k] = uncorrected +% (down & (next +% next)) -% (up & (next +% next))

      @remainders[limb][k] = predicted +% (down & denominator) -% (up & denominator)
      @bends[limb][k] = bend -% (down & (2 *% slope)) +% (up & (2 *% slope))
      @denominators[limb][k] = next
    }
  }
}
