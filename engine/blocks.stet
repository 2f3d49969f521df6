// Works out coordinates a block at a time, so that readers who want one at a time still get the
// speed of vectors.
import ./bounds { Clamped }
import ./corrections { corrections }
import ./rows { block_size }
import ./source { Source }

// The coordinates of the pixels `start..end`.
pub type Block {
  pub readonly start: Size,
  pub readonly end: Size,
  pub readonly coordinates: [Int; block_size],
} where 0 <= end - start <= block_size

pub spec fn Block.is_exact(self, span: Clamped) -> Bool {
  span.has_pixels(@start, @coordinates[..@end - @start])
}

// Makes a block with no pixels, which ends at this one.
pub inline fn Block.new(end: Size) -> Block {
  Block { start: end, end, coordinates: [0; block_size] }
}

// Moves to the pixels that start at `from`, and takes as many as fit from a span of `size`.
pub inline fn Block.move_to(edit self, source: Source, from: Size, size: Size) {
  require @start <= from <= @end, from < size
  proved require source.is_inside(from, size) and @is_exact(source.clamped())
  claim @start == from and @end == min(from + block_size, size) and @is_exact(source.clamped())
  claim corrections() <= 4 * block_size

  source.refill(from, size, from - @start, edit @coordinates)
  (@start, @end) = (from, from + min(size - from, block_size))
}
