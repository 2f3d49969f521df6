// Why a batch's marks pick out its runs.
part of runs

proof fn clears_first_mark(marks: u64) {
  require marks != 0

  spec first = marks.trailing_zeros()
  claim is_marked(marks, first)
  claim every j in 0..block_size {
    if j < first { not is_marked(marks, j) }
  }

  claim every j in 0..block_size {
    is_marked(marks & (marks -% 1), j) == (j > first and is_marked(marks, j))
  }
}

proof fn skips(batch: Batch, span: Clamped, k: Int, next: Int, start: Int, size: Int) {
  require 0 <= k <= next <= block_size, every j in k..next { not is_marked(batch.marks, j) }
  decreases next - k
  claim batch.has_runs(span, k, start, size) == batch.has_runs(span, next, start, size)

  if k < next { skips(batch, span, k + 1, next, start, size) }
}

proof fn agree(a: Batch, b: Batch, span: Clamped, k: Int, start: Int, size: Int) {
  require 0 <= k <= block_size, a.coordinates == b.coordinates, a.stops == b.stops
  require every j in k..block_size { is_marked(a.marks, j) == is_marked(b.marks, j) }
  decreases block_size - k
  claim a.has_runs(span, k, start, size) == b.has_runs(span, k, start, size)

  if k < block_size {
    agree(a, b, span, k + 1, if is_marked(a.marks, k) { a.stops[k] } else { start }, size)
  }
}

proof fn pops(before: Batch, after: Batch, span: Clamped, k: Int, start: Int, size: Int) {
  require before.marks != 0, k == before.marks.trailing_zeros(), before.is_exact(span, start, size)
  require after == Batch { ..before, marks: before.marks & (before.marks -% 1) }
  claim 0 <= k < block_size
    and span.has_run(start, before.stops[k], before.coordinates[k], size)
    and after.is_exact(span, before.stops[k], size)

  clears_first_mark(before.marks)
  stop = before.stops[k]
  skips(before, span, 0, k, start, size)
  agree(before, after, span, k + 1, stop, size)
  skips(after, span, 0, k + 1, stop, size)
}

// Says that each pixel is marked if it's the span's last, or the block has another that differs.
spec fn Batch.marks_pixels(self, origin: Int, size: Int) -> Bool {
  every k in 0..block_size {
    next = origin + k + 1
    is_marked(@marks, k)
      == (next == size
        or (next < size and k < block_size - 1 and @coordinates[k] != @coordinates[k + 1]))
  }
}

proof fn has_pixel_runs(batch: Batch, span: Clamped, origin: Int, size: Int) {
  require batch.origin == origin, origin < size
  require batch.has_pixels(span, origin, size), batch.marks_pixels(origin, size)
  claim batch.is_exact(span, origin, size)

  has_pixel_runs_from(batch, span, origin, size, 0, origin)
}

proof fn has_pixel_runs_from(
  batch: Batch,
  span: Clamped,
  origin: Int,
  size: Int,
  k: Int,
  start: Int,
) {
  require batch.has_pixels(span, origin, size), batch.marks_pixels(origin, size)
  require 0 <= k <= block_size, start <= origin + k
  require if k < block_size and origin + k < size {
    span.has_coordinate(start, batch.coordinates[k])
  }

  decreases block_size - k
  claim batch.has_runs(span, k, start, size)

  if k == block_size { return }
  next = origin + k + 1
  if is_marked(batch.marks, k) {
    has_pixel_runs_from(batch, span, origin, size, k + 1, next)
  } else {
    has_pixel_runs_from(batch, span, origin, size, k + 1, start)
  }
}

// Says that the kth item is the kth texel and where it stops, and is marked if it has any pixels.
spec fn Batch.has_texel(self, rest: Turn, k: Int) -> Bool {
  require 0 <= k < block_size

  start = if k == 0 { rest.from } else { @stops[k - 1] }
  rest.stops_at(k, @stops[k])
    and wrapping.wraps_to(rest.texel(k), @coordinates[k])
    and is_marked(@marks, k) == (@stops[k] != start)
}

proof fn has_texel_runs(batch: Batch, rest: Turn) {
  require rest.is_valid(),
    batch.origin is none,
    every k in 0..block_size { batch.has_texel(rest, k) }
  claim batch.is_exact(rest.span, rest.from, rest.size)

  turning.stops_at_an_end(rest, -1)
  has_texel_runs_from(batch, rest, 0, rest.from)
}

proof fn has_texel_runs_from(batch: Batch, rest: Turn, k: Int, start: Int) {
  require rest.is_valid(), every j in 0..block_size { batch.has_texel(rest, j) }
  require 0 <= k <= block_size, rest.stops_at(k - 1, start)
  require start == if k == 0 { rest.from } else { batch.stops[k - 1] }
  decreases block_size - k
  claim batch.has_runs(rest.span, k, start, rest.size)

  if k == block_size { return }
  turning.is_a_run(rest, k, start, batch.stops[k])
  has_texel_runs_from(batch, rest, k + 1, batch.stops[k])
}
