// Works out coordinates a block at a time, so that readers who want one at a time still get the
// speed of vectors.
import ./bounds { Bounds, Clamped, were_spared }
import ./corrections { corrections }
import ./narrow { Narrow }
import ./ratio { Ends, is_the_quotient }
import ./rows { block_size }
import ./wide

// The coordinates of the pixels `start..end`.
pub type Block {
  pub readonly start: Size,
  pub readonly end: Size,
  pub readonly coordinates: [Int; block_size],
} where 0 <= end - start <= block_size

pub spec fn Block.is_exact(self, span: Clamped) -> Bool {
  span.has_pixels(@start, @coordinates[..@end - @start])
}

// Makes a block with no pixels, which ends at this one.
pub inline fn Block.new(end: Size) -> Block {
  Block { start: end, end, coordinates: [0; block_size] }
}

// Moves to the pixels that start at `from`, and takes as many as fit from a span of `size`.
pub inline fn Block.move_to(
  edit self,
  ends: Ends,
  narrow: Narrow,
  bounds: Bounds,
  from: Size,
  size: Size,
) {
  require @start <= from <= @end, from < size
  proved require narrow.is_of(ends)
    and size - 1 <= ends.steps
    and @is_exact(bounds.on(ends.ratio()))
  claim @start == from
    and @end == min(from + block_size, size)
    and @is_exact(bounds.on(ends.ratio()))
  claim corrections() <= 4 * block_size

  count = min(size - from, block_size)
  refill(ends, narrow, bounds, from, count, from - @start, edit @coordinates)
  (@start, @end) = (from, from + count)
}

// Replaces a block's first `count` coordinates with those that start at `from`, given that its
// first `known` are those just before that pixel. The numbers after them mean nothing.
pub inline fn refill(
  ends: Ends,
  narrow: Narrow,
  bounds: Bounds,
  from: Size,
  count: Size,
  known: Size,
  edit block: [Int; block_size],
) {
  require known <= block_size
  proved require narrow.is_of(ends) and 1 <= count <= block_size and from + count - 1 <= ends.steps
  proved require known <= from and bounds.on(ends.ratio()).has_pixels(from - known, block[..known])
  claim bounds.on(ends.ratio()).has_pixels(from, block[..count])
  claim corrections() <= 4 * block_size

  // A prediction needs the exact quotients before it, which a coordinate at a bound may not be.
  history = if bounds.spared(block[..known]) { known } else { 0 }
  proof if history > 0 {
    were_spared(bounds.on(ends.ratio()), from - known, block[..known])
  }

  if narrow.fits {
    narrow.refill(from, history, edit block)
  } else {
    wide.refill(ends, from, count, history, edit block)
  }

  prove ends.ratio().has_pixels(from, block[..count])
  prove every k in 0..count { block[k] == ends.ratio().quotient(from + k) } by {
    is_the_quotient(ends.ratio(), from + k)
  }

  bounds.clamp_all(edit block)
}
