# Reviews

## 2027-01-09, of a6c7dfa
I found no bug.

### What I tried
All of it went through callers that import the package, and aren't committed.
- **Answers.** About 640,000 generated spans and 160,000 walls (135 million pixels) matched Python's
  exact arithmetic, through `at`, `fill`, `coordinates`, cursors and runs, and so did their
  refusals. Builds with AVX-512, without it and with `--dev` agreed.
  - The spans had up to 2^56 pixels, numbers near powers of two and at an Int's limits, negative
    denominators, and quotients that were whole or a hair off. They were clamped up to three times,
    often to their own coordinates, and read from the start, midway and just past the end.
  - The walls had rays through their corners, parts behind the eye, and numbers at and past each
    limit.
- **Misuse.** A pixel, a buffer or a start that's outside the span panics in an optimized build, as
  does a size below 0 or above 2^56. `coordinates` on 2^56 pixels stops at once, out of memory.
- **Times.** I read 1,152 spans, clamped and not, changing the size, texels, depths, scale and bounds
  one at a time. The slowest were the steepest, which README.md names, at about 20 ns a pixel. The
  slowest runs took about 85 ns each, on spans of 2^56 pixels.
- **Importing.** A program that projects, clamps and reads under `must only panic explicitly` was
  released, in about four and a half minutes of processor time. The demo draws its room.

### For the owner to decide
1. **Should a strict importer be able to index a texture by any clamped coordinate?** Under
   `must only panic explicitly`, with `texels = span.clamp(0, 63)` and a `texture: [u8; 64]`, a
   release rejects `texture[texels.at(0)]` as unproved, even after a test of the size. `stet prove`
   says the same of a loop over `texels.coordinates()`. A loop over a cursor was proved in one
   program and not in another. The coordinates are right, and the caller can prove a claim that
   `at` gives 0 to 63, so this may be a limit of the prover. Such a caller still needs a guard by
   hand, which clamping was meant to spare. Other callers aren't affected.
2. **Is a `fill` that takes 40% longer "about as quickly"?** On an Intel Xeon, 1,920 pixels from
   coordinate 0 over 3 to 1,024 over 1 fill in about 1.3 µs, or 1.85 µs when clamped to 0 and 1,023.
   That was typical of long spans. README.md's table, from a Zen 5, shows 10 to 30%. Long spans'
   cursors took about 15% longer, and their runs no longer.

The history shows that the owner has settled README.md's other gaps: `must not panic`, the speed of
the steepest spans, and limits on a call's corrections in place of a pixel's.
