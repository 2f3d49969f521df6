# Notes

## Open questions about the spec
- **Is the second endpoint a pixel of the span?** The spec doesn't say. Here it is: the endpoints are
  the first and the last pixel. A caller who wants a half-open span leaves the last pixel undrawn.
- **Is a denominator that's negative all the way allowed?** Here it is, since it never reaches zero.
- **Does a denominator "reach zero" if it changes sign between two pixels?** Here it does, and the
  span is refused, since the wall passes through the plane of the eye.
- **How quick is too quick to predict?** The spec doesn't say. Here pixels are predicted eight apart,
  wherever one correction is nearly always enough for that, after a first block that's divided. On a
  processor with fast vector division, dividing every pixel would take about a tenth less time, but
  the spec calls for prediction, so it stays.
- **May the steepest spans be slower than dividing?** Here one that moves more than about 2^37
  texels a pixel takes about five times as long as a plain division. The spec calls for a reciprocal
  there, so it stays. A plain division would be quicker, and as exact.
- **Is a limit on each call's corrections enough?** The spec limits each pixel's. Here no pixel of a
  `fill` or a cursor takes more than four, but the claims limit only a call's total. To claim it of
  each pixel, the code would have to record which pixel each correction is for.
- **Must a program under `must not panic` be able to call the package?** The spec doesn't say. Here
  it can't be released, and README.md says what to write instead. The alternative is to rewrite the
  128-bit arithmetic so that its 36 or so guards are proved without claims.

## Rules that must always hold
1. Every coordinate I get is the exact quotient, rounded down, and that goes for negative ones too.
2. Starting midway gives me the same coordinates as walking there.
3. Runs cover each pixel once, in order, with that pixel's coordinate, and none could be longer.
4. No pixel takes more than a fixed number of corrections, however steep my span is.
5. A span whose denominator reaches zero is refused. Any other is accepted, if its coordinates fit
   in an Int.
6. A span that was accepted never overflows or panics, however large its numbers are.

## Other rules
- A span of one pixel has its first endpoint's coordinate, and a span of none has no coordinates.
  Both are still refused for endpoints that a longer span would be refused for.
- A cursor or runs may start just past the last pixel, and then give nothing.
- `coordinates` needs memory for the whole span. The other calls need none, on a span of any size.
- A wall that's wholly behind the eye, with both depths negative, is accepted.
