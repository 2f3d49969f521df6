# Notes

## Rules that must always hold
1. Every coordinate I get is the exact quotient, rounded down, and that goes for negative ones too.
   Starting midway gives me the same coordinates as walking there.
2. Runs cover each pixel once, in order, with that pixel's coordinate, and none could be longer.
3. No pixel takes more than a fixed number of corrections, however steep my span is.
4. A span whose denominator reaches zero is refused. Any other is accepted if its coordinates fit in
   an Int, and then never overflows or panics, however large its numbers are.
5. A projected wall covers exactly the columns whose rays meet it at the near depth or beyond, with
   its left end in and its right end out. Each shows the coordinate and the depth of the point that
   its ray meets, rounded down.
6. Walls join without a seam. Two that go left and right from a shared corner in view never both
   cover a column, or miss one at the join. If I cut a wall in two, the halves cover just its
   columns, once each, with the same values.
7. No view or wall within the limits is refused, overflows or panics, and any other is refused.
   Projecting doesn't allocate or visit each column.
8. Clamping gives me a span with as many pixels. Each has the coordinate that it had, after any
   earlier clamping, if that's within the bounds, and otherwise the nearer bound.
   - It's refused only for a lowest that's above the highest, even on a span with no pixels.
   - It doesn't allocate or visit each pixel. Neighbouring pixels at the same bound are one run,
     which is found without visiting them, however many texels they crossed.
   - The new span reads about as quickly as any other, though it may be several times slower than
     the one that I clamped.
9. If I clamp a span to my texture and read it in one function, I can index the texture by its
   coordinates with no test, claim or proof, however I read them, and my release is accepted. It's
   rejected if the bounds don't fit. Importing the package brings no warning or guard.

## Other rules
- Pixels are predicted eight apart, wherever one correction is nearly always enough for that. That
  holds even on a processor where dividing them all would be a little quicker. The exception is a
  clamped span's cursor or runs, which divide the block after one that has a pixel at a bound.
- A span of one pixel has its first endpoint's coordinate, and a span of none has no coordinates.
  Both are still refused for endpoints that a longer span would be refused for.
- A span that has both reasons to be refused is refused because its denominator reaches zero.
- A cursor or runs may start just past the last pixel, and then give nothing. An empty buffer may be
  filled from there too.
- A copy of a cursor or of runs goes on from the same pixel, by itself.
- `Span.between` accepts a wall that's wholly behind the eye, with both depths negative. Projecting
  such a wall says that it's out of sight.
