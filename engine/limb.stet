// What one lane of a walk keeps, and the steps that it takes. A remainder that's too wide for a
// lane is kept in two limbs, as high * 2^limb_bits + low. Every step is linear, so each limb takes
// it by itself, as if it were walking a line of its own.
part proofs/limb

import ./exact { Exact }
import ./proofs/wrapping { is_int, wraps_to }
import ./rows { Line, is_low, width }

// The low limb has bits to spare, so that it can be added to for a whole block without carrying.
pub const limb_bits = 28

// The denominator and the predicted remainder are for the lane's next pixel.
pub data Limb { remainder: Int, bend: Int, denominator: Int, prediction: Int }

// Says that the lane's next pixel is `pixel`, and that its quotient has just moved by `change`.
pub spec fn Limb.follows(self, line: Exact, pixel: Int, quotient: Int, change: Int) -> Bool {
  wraps_to(line.remainder(pixel - width, quotient), @remainder)
    and wraps_to(2 * width * change * line.denominator_slope, @bend)
    and wraps_to(line.denominator_at(pixel), @denominator)
    and wraps_to(line.remainder(pixel, quotient + change), @prediction)
}

pub inline fn Limb.new(line: Line<Int>, pixel: Int, quotient: Int, change: Int) -> Limb {
  (growth, slope) = (line.numerator_slope *% width, line.denominator_slope *% width)
  numerator = line.numerator +% line.numerator_slope *% pixel
  denominator = line.denominator +% line.denominator_slope *% pixel
  Limb {
    remainder: numerator -% growth -% quotient *% (denominator -% slope),
    bend: change *% (2 *% slope),
    denominator,
    prediction: numerator -% (quotient +% change) *% denominator,
  }
}

// Moves on by a row. `slope` is what the denominator gains in a row. `down` is -1 if the prediction
// was too high a quotient, `up` is -1 if it was too low a one, and otherwise they're 0.
pub inline fn Limb.advanced(self, slope: Int, down: Int, up: Int) -> Limb {
  // The next prediction is 2 * remainder - the last remainder - the new bend. It's worked out from
  // the uncorrected values so that the next row doesn't have to wait for those.
  next = @denominator +% slope
  uncorrected = @prediction +% @prediction -% (@remainder +% @bend)
  Limb {
    remainder: @prediction +% (down & @denominator) -% (up & @denominator),
    bend: @bend -% (down & (2 *% slope)) +% (up & (2 *% slope)),
    denominator: next,
    prediction: uncorrected +% (down & (next +% next)) -% (up & (next +% next)),
  }
}
