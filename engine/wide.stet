// Spans that aren't narrow. Each block is a stretch of its own, unless even that is too large for
// vectors.
import ./corrections { corrections }
import ./exact { is_the_same_line }
import ./ratio { Ends, is_divisible_at }
import ./rows { block_size }
import ./stretch { Stretch, finds_coordinates }
import ./walk { history_size }
import ./walker

// How many pixels `fill` walks one at a time before it tries vectors again.
const single_walk = 16 * block_size

// Says that `count` pixels from `from` on are in the span, and that a block's first `known`
// coordinates are those just before them.
pub spec fn can_refill(
  ends: Ends,
  from: Int,
  count: Int,
  known: Int,
  block: [Int; block_size],
) -> Bool {
  1 <= count <= block_size
    and from + count - 1 <= ends.steps
    and 0 <= known <= min(from, block_size)
    and ends.ratio().has_pixels(from - known, block[..known])
}

// Replaces a block's first `count` coordinates with those that start at `from`, given that its
// first `known` are those just before that pixel.
pub fn refill(ends: Ends, from: Size, count: Size, known: Size, edit block: [Int; block_size]) {
  proved require can_refill(ends, from, count, known, block)
  claim ends.ratio().has_pixels(from, block[..count])
  claim corrections() <= 4 * block_size

  if not try_vectors(ends, from, count, known, edit block) {
    walker.fill(ends.to_ratio(), from, edit block[..count])
  }
}

// Fills `out` with the coordinates of the pixels that start at `from`.
pub fn fill(ends: Ends, from: Size, edit out: [Int]) {
  require from + out.size - 1 <= ends.steps
  claim ends.ratio().has_pixels(from, out)
  claim corrections() <= 4 * out.size + 2 * block_size

  var block = [0; block_size], at: Size = 0, known: Size = 0
  while at < out.size {
    invariant corrections() <= 4 * at + if at == out.size { 2 * block_size } else { 0 }
    invariant known <= min(at, block_size)
      and ends.ratio().has_pixels(from + at - known, block[..known])
    decreases out.size - at

    count = min(out.size - at, block_size)
    if try_vectors(ends, from + at, count, known, edit block) {
      out[at..at + count].copy_from(block[..count])
      (at, known) = (at + count, count)
    } else {
      end = min(at + single_walk, out.size)
      walker.fill(ends.to_ratio(), from + at, edit out[at..end])
      (at, known) = (end, 0)
    }
  }
}

// Does what `refill` does, unless the numbers are too large for vectors.
simd fn try_vectors(
  ends: Ends,
  from: Size,
  count: Size,
  known: Size,
  edit block: [Int; block_size],
) -> Bool {
  require 1 <= count <= block_size, from + count - 1 <= ends.steps, known <= block_size
  proved require can_refill(ends, from, count, known, block)
  claim if result { ends.ratio().has_pixels(from, block[..count]) }
  claim corrections() <= 1 + 2 * block_size and (result or corrections() <= 1 + block_size)

  ratio = ends.to_ratio()
  here = Stretch(ratio, from)
  prove here.reaches(count) by {
    is_divisible_at(ratio, from + count - 1)
    is_the_same_line(ratio.exact(), from, here.base, count - 1, 0)
  }

  prove every k in 0..known { here.exact().has_quotient(k - known, block[k] - here.base) } by {
    is_the_same_line(ratio.exact(), from, here.base, k - known, block[k] - here.base)
  }

  is_found = (known >= history_size and here.predict(count, known, edit block))
    or here.divide(count, edit block)
  proof if is_found { finds_coordinates(here, ratio, from, count, block) }
  is_found
}
