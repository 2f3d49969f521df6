// The lowest and highest coordinates that a span may show.

pub data Bounds { lowest: Int, highest: Int } where lowest <= highest

// Every coordinate fits in an Int, so these are the bounds of a span that isn't clamped.
pub const unbounded = Bounds { lowest: Int.min_value(), highest: Int.max_value() }

pub inline fn Bounds.clamp(self, coordinate: Int) -> Int { coordinate.clamp(@lowest, @highest) }

// Returns the bounds that do what these and then `next` would. That isn't their overlap, since they
// may have none.
pub inline fn Bounds.then(self, next: Bounds) -> Bounds {
  Bounds { lowest: next.clamp(@lowest), highest: next.clamp(@highest) }
}

pub inline fn Bounds.clamp_all(self, edit coordinates: [Int]) {
  if self != unbounded { @clamp_each(edit coordinates) }
}

simd fn Bounds.clamp_each(self, edit coordinates: [Int]) {
  for edit coordinate in coordinates { coordinate = @clamp(coordinate) }
}
