# Notes

## Open questions about the spec
None.

## Rules that must always hold
1. Every coordinate I get is the exact quotient, rounded down, and that goes for negative ones too.
   If I clamp the span, each pixel has that coordinate if it's within the bounds, and otherwise the
   nearer bound. Clamping again applies to the coordinates that the earlier bounds gave.
2. Starting midway gives me the same coordinates as walking there.
3. Runs cover each pixel once, in order, with that pixel's coordinate, and none could be longer.
4. No pixel takes more than a fixed number of corrections, however steep my span is.
5. A span whose denominator reaches zero is refused. Any other is accepted, if its coordinates fit
   in an Int.
6. A span that was accepted never overflows or panics, however large its numbers are.
7. A projected wall covers exactly the columns whose rays meet it at the near depth or beyond, with
   its left end in and its right end out. Each shows the coordinate and the depth of the point that
   its ray meets, rounded down.
8. Walls join without a seam. Two that go left and right from a shared corner in view never both
   cover a column, or miss one at the join. If I cut a wall in two, the halves cover just its
   columns, once each, with the same values.
9. No view or wall within the limits is refused, overflows or panics, and any other is refused.
   Projecting doesn't allocate or visit each column.
10. Clamping is refused only for a lowest that's above the highest, even on a span with no pixels.
    It doesn't allocate or visit each pixel, and the new span has as many pixels as the old.
11. Spans that I don't clamp keep their answers, refusals and speed, and so does the one that I
    clamp from. A clamped span reads about as quickly as any other, though it may be several times
    slower than the one that I clamped.
12. If I clamp a span to my texture and read it in one function, I can index the texture by its
    coordinates with no test, claim or proof, however I read them, and my release is accepted. It's
    rejected if the bounds don't fit. Importing the package brings no warning or guard.

## Other rules
- A span's endpoints are its first and its last pixel. For a half-open span, leave the last undrawn.
- A denominator may be negative all the way. One that changes sign between two pixels reaches zero.
- Pixels are predicted eight apart, wherever one correction is nearly always enough for that. That
  holds even on a processor where dividing them all would be a little quicker. The exception is a
  clamped span's cursor or runs, which divide the block after one that has a pixel at a bound.
- A span of one pixel has its first endpoint's coordinate, and a span of none has no coordinates.
  Both are still refused for endpoints that a longer span would be refused for.
- A cursor or runs may start just past the last pixel, and then give nothing.
- `coordinates` needs memory for the whole span. The other calls need none, on a span of any size.
- `Span.between` accepts a wall that's wholly behind the eye, with both depths negative. Projecting
  such a wall says that it's out of sight.
- Neighbouring pixels that are clamped to the same bound are one run, along with those that had that
  coordinate already. It's found without visiting them, however many texels they crossed.
