// All that a span's readers work from. This chooses between the narrow and the wide way to find
// quotients, and clamps them into coordinates.
import ./bounds { Bounds, Clamped, unbounded, were_spared }
import ./corrections { corrections }
import ./narrow { Narrow }
import ./ratio { Ends, are_the_quotients, is_the_quotient }
import ./rows { block_size }
import ./wide

// This has the pixels 0..=ends.steps, and a span's size says where its readers stop. That stays in
// the Span, where callers read it. A second copy here made projecting a tenth slower.
pub type Source {
  pub readonly ends: Ends,
  pub readonly narrow: Narrow,
  pub readonly bounds: Bounds,
}
  claim @narrow.is_of(@ends)

// Says that `from` is a pixel of a span that has this source and `size` pixels.
pub spec fn Source.is_inside(self, from: Int, size: Int) -> Bool {
  @ends.steps == max(size - 1, 1) and 0 <= from < size
}

pub spec fn Source.clamped(self) -> Clamped { @bounds.on(@ends.ratio()) }

pub inline fn Source.new(ends: Ends) -> Source {
  Source { ends, narrow: Narrow(ends), bounds: unbounded }
}

pub inline fn Source.clamp(self, bounds: Bounds) -> Source {
  Source { ..self, bounds: @bounds.then(bounds) }
}

pub inline fn Source.at(self, pixel: Size) -> Int {
  require pixel <= @ends.steps
  claim @clamped().has_coordinate(pixel, result)
  claim corrections() <= 1

  proof is_the_quotient(@ends.ratio(), pixel)
  @bounds.clamp(@ends.to_ratio().divide_at(pixel).quotient)
}

// Fills `out` with the coordinates of the pixels that start at `from`.
pub inline fn Source.fill(self, from: Size, edit out: [Int]) {
  require from + out.size - 1 <= @ends.steps
  claim @clamped().has_pixels(from, out)
  claim corrections() <= 4 * out.size + 2 * block_size

  if @narrow.fits { @narrow.fill(from, edit out) } else { wide.fill(@ends, from, edit out) }

  // Joining the two ways here keeps the search short.
  prove @ends.ratio().has_pixels(from, out)
  proof are_the_quotients(@ends.ratio(), from, out)
  @bounds.clamp_all(edit out)
}

// Replaces a block with the coordinates that start at `from`, given that its first `known` are
// those just before that pixel. The numbers past the span's `size` mean nothing.
pub inline fn Source.refill(
  self,
  from: Size,
  size: Size,
  known: Size,
  edit block: [Int; block_size],
) {
  require from < size, known <= block_size
  proved require @is_inside(from, size)
  proved require known <= from and @clamped().has_pixels(from - known, block[..known])
  claim @clamped().has_pixels(from, block[..min(size - from, block_size)])
  claim corrections() <= 4 * block_size

  // A prediction needs the exact quotients before it, which a coordinate at a bound may not be.
  history = if @bounds.spared(block[..known]) { known } else { 0 }
  proof if history > 0 { were_spared(@clamped(), from - known, block[..known]) }

  count = min(size - from, block_size)
  if @narrow.fits {
    @narrow.refill(from, history, edit block)
  } else {
    wide.refill(@ends, from, count, history, edit block)
  }

  proof are_the_quotients(@ends.ratio(), from, block[..count])
  @bounds.clamp_all(edit block)
}
