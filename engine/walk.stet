// Predicts eight pixels at a time. Each lane does what a Walker does, in steps of eight pixels, and
// with one correction at most. The lanes wrap for the reason that rows.stet gives.
import ./rows { Lanes, Line, block_size, rows_per_block, store, width }

// A walk learns its first changes from the two rows before it.
pub const history_size = 2 * width

// Says whether the block that starts at `from` will seldom need more than one correction. A walk
// may only start where this holds, since it's also what keeps every prediction within seven of the
// span's largest denominators, so that a wrong one can't wrap around and look right.
pub inline fn is_calm(line: Line<F64>, from: Size) -> Bool {
  // Over a denominator's cube, this is how much a lane's change changes in a row.
  cross = line.numerator_slope * line.denominator - line.numerator * line.denominator_slope
  curvature = (cross * line.denominator_slope).abs() * F64(2 * width * width)

  start = F64(from)
  before = line.denominator + line.denominator_slope * (start - F64(history_size))
  after = line.denominator + line.denominator_slope * (start + F64(block_size))
  least = before.min_ignoring_nan(after)
  4.0 * curvature < least * least * least
}

pub type Walk {
  coordinates: Lanes,
  changes: Lanes,
  remainders: Lanes,
  bends: Lanes,
  denominators: Lanes,  // These and the predicted remainders are for the next row.
  predictions: Lanes,
  slope: Int,
}

// Starts at pixel `from`, given the coordinates of the pixels just before it.
pub inline fn Walk.new(line: Line<Int>, from: Size, history: [Int]) -> Walk {
  require history.size == history_size

  (growth, slope) = (line.numerator_slope *% width, line.denominator_slope *% width)
  var coordinates = [0; width], changes = [0; width], remainders = [0; width]
  var bends = [0; width], denominators = [0; width], predictions = [0; width]
  for k in 0..width {
    numerator = line.numerator +% line.numerator_slope *% (from +% k)
    denominators[k] = line.denominator +% line.denominator_slope *% (from +% k)
    coordinates[k] = history[width + k]
    changes[k] = coordinates[k] -% history[k]
    bends[k] = changes[k] *% (2 *% slope)
    remainders[k] = numerator -% growth -% coordinates[k] *% (denominators[k] -% slope)
    predictions[k] = numerator -% (coordinates[k] +% changes[k]) *% denominators[k]
  }

  Walk { coordinates, changes, remainders, bends, denominators, predictions, slope }
}

// Fills the next block. Returns false if one correction wasn't enough for some pixel, and then
// neither the block nor the walk is of any use.
pub inline fn Walk.predict(edit self, edit out: [Int]) -> Bool {
  require out.size == block_size

  var misses = [0; width]
  for row in 0..rows_per_block {
    for k in 0..width {
      // Masks from shifts are ready sooner than those from comparisons, and each row waits on them.
      (predicted, denominator) = (@predictions[k], @denominators[k])
      top = denominator -% 1
      (down, up) = (predicted >> 63, (top -% predicted) >> 63)
      remainder = predicted +% (down & denominator) -% (up & denominator)
      misses[k] |= remainder | (top -% remainder)

      // The next prediction is 2 * remainder - the last remainder - the new bend. It's worked out
      // from the uncorrected values so that the next row doesn't have to wait for those.
      next = denominator +% @slope
      uncorrected = predicted +% predicted -% (@remainders[k] +% @bends[k])
      @predictions[k] = uncorrected +% (down & (next +% next)) -% (up & (next +% next))

      @changes[k] = @changes[k] +% down -% up
      @bends[k] = @bends[k] -% (down & (2 *% @slope)) +% (up & (2 *% @slope))
      @coordinates[k] = @coordinates[k] +% @changes[k]
      @remainders[k] = remainder
      @denominators[k] = next
    }

    store(@coordinates, edit out, row * width)
  }

  var missed: u8 = 0
  for k in 0..width {
    missed |= if misses[k] < 0 { u8(1) << k } else { 0 }
  }

  missed == 0
}
