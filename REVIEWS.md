# Reviews

The owner has since settled all three questions below. A strict importer can index a texture by any
clamped coordinate, and both slower times are accepted, and given in README.md.

## 2027-01-09, of a6c7dfa
I found no bug.

### What I tried
All of it went through callers that import the package, and aren't committed.
- **Answers.** About 640,000 generated spans and 160,000 walls (135 million pixels) matched Python's
  exact arithmetic, through `at`, `fill`, `coordinates`, cursors and runs, and so did their
  refusals. Builds with AVX-512, without it and with `--dev` agreed.
  - The spans had up to 2^56 pixels, numbers near powers of two and at an Int's limits, negative
    denominators, and quotients that were whole or a hair off. They were clamped up to three times,
    often to their own coordinates, and read from the start, midway and just past the end.
  - The walls had rays through their corners, parts behind the eye, and numbers at and past each
    limit.
- **Misuse.** A pixel, a buffer or a start that's outside the span panics in an optimized build, as
  does a size below 0 or above 2^56. `coordinates` on 2^56 pixels stops at once, out of memory.
- **Times.** I read 1,152 spans, clamped and not, changing the size, texels, depths, scale and bounds
  one at a time. The slowest were the steepest, which README.md names, at about 20 ns a pixel. The
  slowest runs took about 85 ns each, on spans of 2^56 pixels.
- **Importing.** A program that projects, clamps and reads under `must only panic explicitly` was
  released, in about four and a half minutes of processor time. The demo draws its room.

### For the owner to decide
1. **Should a strict importer be able to index a texture by any clamped coordinate?** Under
   `must only panic explicitly`, with `texels = span.clamp(0, 63)` and a `texture: [u8; 64]`, a
   release rejects `texture[texels.at(0)]` as unproved, even after a test of the size. `stet prove`
   says the same of a loop over `texels.coordinates()`. A loop over a cursor was proved in one
   program and not in another. The coordinates are right, and the caller can prove a claim that
   `at` gives 0 to 63, so this may be a limit of the prover. Such a caller still needs a guard by
   hand, which clamping was meant to spare. Other callers aren't affected.
2. **Is a `fill` that takes 40% longer "about as quickly"?** On an Intel Xeon, 1,920 pixels from
   coordinate 0 over 3 to 1,024 over 1 fill in about 1.3 µs, or 1.85 µs when clamped to 0 and 1,023.
   That was typical of long spans. README.md's table, from a Zen 5, shows 10 to 30%. Long spans'
   cursors took about 15% longer, and their runs no longer.

The history shows that the owner has settled README.md's other gaps: `must not panic`, the speed of
the steepest spans, and limits on a call's corrections in place of a pixel's.

## 2027-01-09, of 81e700f
I found no bug. I looked where the review above didn't, and its two questions are still open.

### What I tried
Again the callers aren't committed.
- **Readers in use.** On about 870,000 generated spans, clamped and not, I paused cursors and runs,
  copied them midway, read the copies in turn, read past their ends, and went on from a cursor with
  runs and back. `fill` wrote into windows of a larger buffer, at every alignment, and left the rest
  alone. All matched a plain 128-bit division.
- **Other builds.** Those spans were shared among native builds (plain, `--min` and `--no-avx512`),
  JavaScript, Wasm with and without relaxed SIMD and fused multiply-add, and a C library. Its host
  tried each rounding mode, flushing to zero and floating-point traps. Valgrind reported nothing on
  3,000 of them, and a span that's made in a `const` gave the same coordinates. I ran nothing on
  ARM, a Mac or Windows.
- **Walls.** All 912,600 small walls and views on a grid, which is full of ties, matched a ray for
  each column. In 20,000 closed convex rooms, every column was covered once, and clamping kept out
  the coordinate 64 that 1,616 of their walls reached. Each refusal's text names its reason.
- **Before and after clamping was added** (08f358e). The benchmark's frames add up the same. Their
  best times are within about 5% for `fill`, cursors and runs, which is less than the noise here.
- **Times.** I read 20,000 generated spans of 4,096 pixels in each way, clamped and not. The one
  large difference is below.
- **Releasing the package** with `stet release` passes.

### For the owner to decide
1. **May clamping make a very deep wall's runs four times slower?** Take `Span.between` from
   coordinate 0 at depth 1,000 to 2,048 at depth 1, with 1,920 pixels. Its 123 runs take 0.53 µs on
   an Intel Xeon. Clamped to 256 and 2,048, it still has 123 runs, and they take 2.4 µs. At a depth
   of 20 they take about 30% longer, and clamping off only the last texel costs almost nothing. I
   don't count it as a bug, since an unclamped wall from 256 to 2,048 takes 2.1 µs too, so the
   clamped one is "about as quick as any other". But README.md's "a little longer" wouldn't lead a
   user to expect it.
