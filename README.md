# perspective
Exact texture coordinates along a perspective span, without a division at every pixel.

A span has a numerator and a denominator that each change steadily from its first pixel to its last.
A pixel's coordinate is their exact quotient, rounded down. The package keeps that quotient and a
128-bit remainder, predicts the next change from the last, and corrects it by additions. Where the
coordinate moves too quickly to predict, it multiplies by a reciprocal instead, and is just as exact.

## Using it
Add it with `stet add PATH/TO/THIS/FOLDER graphics/perspective`.

```stet
import graphics/perspective { Corner, Endpoint, Span }

fn main() {
  // Nine pixels of a wall that goes from texel 0 at depth 1 to texel 4 at depth 3.
  wall = Span.between(Corner { coordinate: 0, depth: 1 }, Corner { coordinate: 4, depth: 3 }, 9)
  Console.print("{wall.coordinates()}")  // [0, 0, 0, 0, 1, 1, 2, 2, 4]
  Console.print("{wall.cursor(from: 5).list()}")  // [1, 2, 2, 4]
  for run in wall.runs() {
    Console.print("texel {run.coordinate} covers {run.start}..{run.start + run.size}")
  }

  // Or give the numerator and the denominator at each end yourself.
  first = Endpoint { numerator: -3, denominator: 2 }
  last = Endpoint { numerator: 5, denominator: 1 }
  var out = [0; 3]
  Span.new(first, last, 5).fill(edit out)
  Console.print("{out}")  // [-2, -1, 0]
}
```

| Call | What it gives |
|-|-|
| `Span.new(first, last, size)` | A span from the numerator and denominator of its first and last pixels. They can be any Ints, and `size` can be up to 2^56. |
| `Span.between(first, last, size)` | A span from the texture coordinate and depth of its first and last pixels. |
| `span.fill(edit out, from)` | The coordinates from pixel `from` on, in your own buffer. This is the fastest way. |
| `span.coordinates()` | All of them, in a new list. |
| `span.cursor(from)` | An iterator over the coordinates, starting at any pixel. |
| `span.runs(from)` | An iterator over the runs of pixels that share a coordinate. |
| `span.at(pixel)` | One coordinate. |

`from` is 0 unless you give it, and asking for a pixel outside the span panics. Making a span fails
with `:denominator_reaches_zero` if the denominator is zero at an end or changes sign, and with
`:coordinate_too_large` if an end is `Int.min_value() / -1`. For fractions of a texel, scale the
numerators.

demo/main.stet draws a checkered wall in the terminal. Build it with
`stet build demo/main.stet -o tmp/demo`, and run `tmp/demo`.

## What's proved
- A span is refused exactly when its denominator reaches zero or an end's coordinate doesn't fit in
  an Int.
- Every coordinate from `at`, a cursor or a run is the exact quotient of the numbers that `Span.new`
  was given, rounded down, whatever their signs. A cursor gives each pixel once, in order, so
  starting midway gives the same values as walking there.
- Runs cover each pixel once, in order, and each ends only where the coordinate changes or the span
  does.
- A cursor or a run corrects a prediction at most twice, before it divides that pixel instead.

The proofs are about calls that return. A reciprocal division makes one correction at most, and that
this was enough is checked on every call, as is overflow. Either would panic.

## What's only tested
- `fill` and `coordinates` are exact. They work on eight pixels at a time when the remainders fit in
  64 bits, with one correction for a prediction, and one more if the pixel then has to be divided.
- `Span.between` turns corners into the right endpoints.
- Ordinary walls are predicted, and not divided.
- No accepted span overflows or panics.

The tests compare the package with a plain division at each pixel, on generated spans and on the
extremes of every number.

## Speed
These are nanoseconds a pixel on one core of an AMD Zen 5, from bench/main.stet. They include making
the span, which has 1,920 pixels unless the row says otherwise.

| Span | Integer division | `fill` | `fill` without AVX-512 | `cursor` | `runs` |
|-|-:|-:|-:|-:|-:|
| About a texel a pixel | 2.0 | 0.55 | 0.8 | 3.2 | 4.3 |
| A magnified texture | 1.8 | 0.55 | 0.8 | 2.6 | 0.55 |
| 16.16 fixed point, too quick to predict | 2.2 | 0.35 | 0.9 | 9.5 | 11 |
| 20 pixels | 1.8 | 1.4 | 2.2 | 4.5 | 5.7 |
| Numbers that need 128 bits | 4.3 | 2.9 | 2.9 | 3.4 | 4.6 |

This processor divides quickly, so on it a cursor only beats division when the numbers need 128 bits.
Use `fill` in an inner loop, and `runs` when each texel covers many pixels.
