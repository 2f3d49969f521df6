# perspective
This is a Stet package for software renderers. It tells you which texel of a wall's texture each
pixel shows, in perspective. Every answer is exact, and it doesn't take a division at every pixel.

## Drawing a wall
The main job has three steps. You project a wall onto the screen, clamp its coordinates to its
texture, and read its texels.

```stet
import graphics/perspective { View, WallCorner }

fn main() {
  view = View { width: 16, focal_length: 8, near: 1 }
  texture: [Char; 8] = ['a', 'b', 'c', 'd', 'e', 'f', 'g', 'h']

  // Project a wall that recedes to the right. The answer is none if it's out of sight.
  left = WallCorner { x: -13, depth: 16, coordinate: 8 }
  right = WallCorner { x: 30, depth: 48, coordinate: 0 }
  seen = view.project(left, right) else return

  // The left corner shows coordinate 8, which the texture doesn't have, so clamp it.
  texels = seen.coordinates.clamp(0, texture.size - 1)

  // Read a texel for each column that the wall covers.
  var row = ""
  for coordinate in texels.coordinates() { row.push_char(texture[coordinate]) }
  Console.print("from column {seen.first_column}: {row}")  // from column 1: hhhhggffedca
}
```

To run it, make a program and add this package to it. Then save the example as src/main.stet.

```sh
stet new wall tool empty
cd wall
stet add PATH/TO/THIS/FOLDER graphics/perspective
stet run src/main.stet
```

The coordinates, the clamping and the projecting are proved to be right for every input, and never
to overflow. How quickly they're found is only tested and measured. [What's proved](#whats-proved)
and [What's only tested](#whats-only-tested) have the details.

For a larger example, demo/main.stet draws a checkered wall in the terminal, and then a room from
inside, with a depth buffer. In this folder, build it with `stet build demo/main.stet -o tmp/demo`,
and run `tmp/demo`.

## Making and reading a span
A *span* is a line of pixels, with a numerator and a denominator that each change steadily from its
first pixel to its last. A pixel's *coordinate* is their exact quotient, rounded down. A *run* is a
row of neighbouring pixels that share a coordinate. Projecting a wall gives you spans, and you can
also make your own.

```stet
import graphics/perspective { Corner, Endpoint, Span }

fn main() {
  // Nine pixels of a wall that goes from texel 0 at depth 1 to texel 4 at depth 3.
  wall = Span.between(Corner { coordinate: 0, depth: 1 }, Corner { coordinate: 4, depth: 3 }, 9)
  Console.print("{wall.coordinates()}")  // [0, 0, 0, 0, 1, 1, 2, 2, 4]
  Console.print("{wall.cursor(from: 5).list()}")  // [1, 2, 2, 4]
  for run in wall.runs() {
    Console.print("texel {run.coordinate} covers {run.start}..{run.start + run.size}")
  }

  // Or give the numerator and the denominator at each end yourself.
  first = Endpoint { numerator: -3, denominator: 2 }
  last = Endpoint { numerator: 5, denominator: 1 }
  var out = [0; 3]
  Span.new(first, last, 5).fill(edit out)
  Console.print("{out}")  // [-2, -1, 0]
}
```

| Call | What it gives |
|-|-|
| `Span.new(first, last, size)` | A span from the numerator and denominator of its first and last pixels. They can be any Ints, and `size` can be up to 2^56. |
| `Span.between(first, last, size)` | A span from the texture coordinate and depth of its first and last pixels. |
| `view.project(first, last)` | The first column that a wall covers, and spans of its coordinates and its depths. |
| `span.fill(edit out, from)` | The coordinates from pixel `from` on, in your own buffer. This is the fastest way. |
| `span.coordinates()` | All of them, in a new list. |
| `span.cursor(from)` | An iterator over the coordinates, starting at any pixel. |
| `span.runs(from)` | An iterator over the runs of pixels that share a coordinate. |
| `span.at(pixel)` | One coordinate. |
| `span.clamp(lowest, highest)` | A span whose coordinates are kept within those bounds. |

Use `fill` in an inner loop, `runs` when each texel covers many pixels, and `at` for a single pixel.
`from` is 0 unless you give it, and asking for a pixel outside the span panics. `coordinates` needs
memory for the whole span, and the other calls need none.

The ends that you give are the span's first and last pixels, so for a half-open span, leave the last
undrawn. For fractions of a texel, scale the numerators.

A denominator may be negative all the way. Making a span fails with `:denominator_reaches_zero` if
the denominator is zero at an end or changes sign, even between two pixels. Otherwise it fails with
`:coordinate_too_large` if an end is `Int.min_value() / -1`.

## Projecting a wall
A span's ends are whole pixels in front of the eye, and a real wall's seldom are. `view.project`
takes a wall as your scene has it, and clips it without rounding anything.

```stet
import graphics/perspective { View, WallCorner }

fn main() {
  view = View { width: 8, focal_length: 4, near: 1 }

  // The left wall of a room, which starts behind the eye.
  behind = WallCorner { x: -3, depth: -4, coordinate: -100 }
  ahead = WallCorner { x: -3, depth: 28, coordinate: 220 }
  if view.project(behind, ahead) is some(seen) {
    Console.print("from column {seen.first_column}")  // from column 0
    Console.print("{seen.coordinates.coordinates()}")  // [-26, -12, 20, 180]
    Console.print("{seen.depths.coordinates()}")  // [3, 4, 8, 24]
  } else {
    Console.print("out of sight")
  }
}
```

- **The view** has its eye at x = 0 and depth 0, and x grows to the right. Column c, counting from 0
  at the left, looks along the ray where x / depth = (c + 1/2 − width/2) / focal_length.
- **The wall** is seen from both sides, and its corners may come in either order.
- **A column is covered** if its ray meets the wall at the near depth or beyond. A ray exactly
  through a corner counts only if the rest of the wall is to its right, so a left end is in and a
  right end is out. A wall that's edge on, or has no length, covers nothing.
- **The answer** is none if no column is covered. Otherwise it has the first covered column and two
  ordinary spans, whose pixel 0 is that column. They give the texture coordinate and the depth where
  each ray meets the wall, rounded down.
- **The limits** on the width and the focal length are 1 to 16,384, and on the near depth 1 to
  8,000,000. Any other view fails with `:view_out_of_range`. Otherwise a corner with a number
  outside −8,000,000 to 8,000,000 fails with `:wall_out_of_range`, even if the wall would be out of
  sight.
- **Projecting** takes at most four integer divisions and allocates nothing, however many columns
  the wall covers.

## Clamping a span
A wall that goes from coordinate 0 to 64 can show 64 itself, which a texture of 64 texels doesn't
have. Clamp its span once, and your inner loop needs no test.

```stet
import graphics/perspective { Corner, Span }

fn main() {
  wall = Span.between(Corner { coordinate: 0, depth: 1 }, Corner { coordinate: 64, depth: 3 }, 9)
  texels = wall.clamp(0, 63)
  Console.print("{texels.coordinates()}")  // [0, 2, 6, 10, 16, 22, 32, 44, 63]
  Console.print("{wall.at(8)}")  // 64

  // Pixels that are clamped to the same bound are one run.
  for run in texels.clamp(10, 22).runs() {
    Console.print("texel {run.coordinate} covers {run.start}..{run.start + run.size}")
  }
}
```

- **The bounds** are both included. They can be any Ints, and may be equal. A coordinate below the
  lowest becomes the lowest, and one above the highest becomes the highest.
- **The answer** is an ordinary Span with as many pixels, and the first is unchanged. Any span can
  be clamped, including a projection's coordinates or depths.
- **Clamping again** applies the new bounds to the coordinates that the earlier ones gave.
- **A lowest that's above the highest** fails with `:lowest_above_highest`, a ClampRefusal, even if
  the span has no pixels.
- **Clamping** allocates nothing and visits no pixel, but reading can be slower afterward.
  Expect `fill` to take up to half as long again, and a very deep wall's runs about five times as
  long, as measured under [Speed](#speed).

### Indexing a texture
Under `must only panic explicitly` or `must not panic`, Stet accepts a clamped coordinate as an
index with no test, claim or proof of yours. That goes for `at`, `coordinates`, `fill`, a cursor and
runs, from any pixel. It goes for a projection's span too, and for one that's clamped again, by the
bounds that you gave last. Bounds that don't fit the texture are rejected.

```stet
must only panic explicitly

import graphics/perspective { Corner, Span }

fn draw(span: Span, texture: [Int; 64]) -> List<Int> {
  texels = span.clamp(0, 63)
  texels.coordinates().map(coordinate => texture[coordinate])
}

fn main() {
  wall = Span.between(Corner { coordinate: 0, depth: 1 }, Corner { coordinate: 64, depth: 3 }, 9)
  var texture = [0; 64]
  for k in 0..64 { texture[k] = 2 * k + 1 }
  Console.print("{draw(wall, texture)}")  // [1, 5, 13, 21, 33, 45, 65, 89, 127]
}
```

- **The limit** is that you have to clamp in the function that indexes, or in a small helper that it
  calls. Stet doesn't look at a function's callers, so it rejects the index if the span, cursor,
  runs or list came in as a parameter, even one that every caller has clamped. Pass the span, and
  clamp it there.
- **At run time,** Stet usually removes its own test of the index too. It keeps one for each run,
  and in some other loops. `stet check -v` lists those, and `stet prove` shows that they never fail.

## How it works
The package keeps a pixel's quotient and a 128-bit remainder, predicts the next change from the
last, and corrects it by additions. Where the coordinate moves too quickly to predict, it multiplies
by a reciprocal instead, and is just as exact.

It works on eight pixels at a time, one in each *lane* of a vector, and in *blocks* of 64 pixels. A
prediction needs the pixels before it, so the first block that you read is divided, and so is the
whole of a shorter span. Runs take a division for each texel, and not for each pixel, except in a
span's last block or where texels outnumber pixels.

The vectors take only the numbers that their proofs reach. Coordinates past about 2^42 go the slower
way of numbers that need 128 bits. A span that moves more than about 2^37 texels a pixel is too
steep for vectors, and is walked one pixel at a time.

## What's proved
The compiler proves these from the claims in perspective.stet, projection.stet and geometry.stet.

These hold for every span, however large its numbers are, including one that's clamped or comes from
a projection. They cover the vectors' code too.

- A span is refused exactly when its denominator reaches zero or an end's coordinate doesn't fit in
  an Int, and the refusal gives the right one of those reasons.
- `at`, `fill`, `coordinates`, a cursor and runs all give a pixel's exact quotient, rounded down
  even if it's negative, and then clamped if the span was. So they all agree, and starting midway
  gives the same values as walking there.
- A cursor gives one coordinate for each pixel from where it starts, and then ends.
- Each run starts where the one before it stopped, has at least one pixel, and ends only where the
  coordinate changes or the span does. The runs end exactly when the span does.
- `Span.between` is refused exactly when a depth is zero or the two have opposite signs, and always
  with `:denominator_reaches_zero`. Otherwise each pixel shows the texel that its ray hits, which is
  between the corners' coordinates, both included. A wall of two pixels or more starts and ends at
  its corners.
- Corrections have a fixed limit, however steep a span is. What's proved is each call's total, and
  not any one pixel's share of it. `at` makes one at most. `fill` and `coordinates` make at most
  4n + 128 for n pixels. A cursor makes at most 256 for each block of 64 pixels, and finding a run
  makes at most 257, however long it is. Making a span, a cursor or runs makes none.
- None of these calls overflows, panics or goes on for ever, and only `coordinates` allocates.

These hold for clamping any span, including one that's clamped already:
- It's refused exactly when the lowest is above the highest.
- The new span has as many pixels. Each has the coordinate that it had if that's within the bounds,
  and otherwise the nearer bound, so none is outside them.
- Clamping never overflows, panics, allocates or goes on for ever, and makes no correction.

These hold for every view and wall:
- Projecting is refused exactly when a number is outside its limits. The reason is
  `:view_out_of_range` if the view has such a number, and otherwise `:wall_out_of_range`.
- A wall covers exactly the columns that are described above, and is out of sight exactly when there
  are none. Both spans have a pixel for each, with the coordinate and the depth of the point that
  its ray meets, rounded down.
- No column is off the screen, no depth is nearer than the near depth, and no depth or coordinate is
  from outside the corners'.
- The order of a wall's corners makes no difference.
- Two walls that share a corner join without a seam, if the eye sees one go left from it and the
  other go right. They never both cover a column. If a column's ray meets either at the near depth
  or beyond, even at that corner, then one of them covers it, unless the ray goes through the pair's
  right end. Walls that go the same way on the screen can overlap, whichever way they go in x.
- If a wall is cut in two, the halves cover just its columns, once each, with the same values. The
  cut has to be a point of the wall, with the wall's coordinate there.
- Projecting never overflows, panics, allocates or goes on for ever. It casts two rays at most,
  however many columns the wall covers, and makes no correction.

The proofs stop here:
- They're about calls that stay inside the span. Asking for a pixel outside it is checked at run
  time, and panics.
- They don't cover running out of memory, as `coordinates` would on a span of 2^56 pixels.
- A correction moves one pixel's quotient by one at most. Only those made by the five functions that
  engine/corrections.stet lists are counted, so a new way to correct would have to be added there.
  The limits say nothing about time.
- The floats' errors are bounded by lemmas in engine/proofs/, which take floats to round as IEEE 754
  says. They trust the compiler to keep that meaning when it makes vectors.

## What's only tested
- Gentle walls are predicted after their first block, and steep ones are divided without trying.
  Either way gives the same coordinates, so tests/prediction.tests counts the calls that do each.
- Runs take about one division for each texel, or for each pixel where those are fewer. The same
  file counts those.
- A program that imports the package, as the examples above do, gets no warning about its guards or
  its loops, and prints what the examples say (test/import.sh).
- Stet accepts an importer's index by a clamped coordinate, in each way of reading, and rejects it
  if the bounds don't fit (slow/strict.sh). That the coordinate is within the bounds is proved.
- A projection's spans are predicted as other gentle walls are, however large the scene's units are.
- A clamped wall is predicted like any other while it's inside its bounds, and a clamped span's runs
  don't divide the pixels that are far past them.
- Each refusal's text says its reason.

That projecting and clamping take the same time for any number of pixels is only measured. So is the
speed of reading a span, clamped or not.

The tests also compare the package with a plain division at each pixel, on generated spans and on
the extremes of every number, clamped and not, and compare projecting with a ray cast for each
column. test/vectors.sh runs them again on the processor's real vectors, and checks that a
benchmark's frames add up the same with AVX-512, without it, and with no vectors.

## Speed
All of these times are from one core of an AMD EPYC (Zen 5), with AVX-512 unless they say otherwise.
To measure one again, build its benchmark, as in `stet build bench/main.stet -o tmp/bench`, and run
that.

### Reading
bench/frames.stet draws a renderer's frames, each of 20,000 spans and 2.7 million visible pixels,
and adds up their coordinates. A frame takes 2.0 ms, or 3.2 without AVX-512. About a fifth of its
pixels are predicted. The rest move too quickly, are in a span's first block, or are read as runs.

These are nanoseconds a pixel, from bench/main.stet, and include making the span. A span has 1,920
pixels unless its row says otherwise.

| Span | Integer division | `fill` | `fill` without AVX-512 | `cursor` | `runs` |
|-|-:|-:|-:|-:|-:|
| About a texel a pixel | 2.0 | 0.44 | 0.59 | 0.81 | 1.4 |
| A magnified texture | 1.7 | 0.43 | 0.57 | 0.84 | 0.08 |
| 16.16 fixed point, too quick to predict | 2.0 | 0.26 | 0.71 | 0.60 | 1.5 |
| 20 pixels | 1.8 | 0.78 | 1.4 | 1.4 | 3.0 |
| 3 pixels | 2.2 | 4.4 | 5.2 | 8.1 | 11 |
| Numbers that need 128 bits | 4.0 | 1.0 | 1.9 | 1.4 | 1.6 |
| 128 pixels, too steep for vectors | 4.0 | 16 | 16 | 17 | 19 |

So a plain division is quicker for a span of a few pixels, and for one that's too steep for vectors.

### Projecting
bench/project.stet times `view.project`. It takes about 29 ns, whether the wall covers 5 columns or
1,920, and 15 ns if the wall is out of sight. Filling a projection's span, or finding its runs,
takes as long as it does for a like span from `Span.between`.

### Clamping
bench/clamp.stet times clamping, which takes about 5 ns for 3 pixels or for 2^56. These are
nanoseconds a pixel, before and after a span's last texel is clamped off. They leave out making it.

| Span | `fill` | `cursor` | `runs` |
|-|-:|-:|-:|
| About two pixels a texel | 0.43, 0.51 | 0.98, 1.1 | 1.1, 1.1 |
| A magnified texture | 0.43, 0.50 | 1.0, 1.2 | 0.10, 0.08 |
| 16.16 fixed point, too quick to predict | 0.26, 0.34 | 0.80, 0.94 | 1.6, 2.0 |
| 100 pixels | 0.27, 0.39 | 0.88, 1.1 | 1.7, 1.5 |
| 20 pixels | 0.53, 0.74 | 1.3, 1.7 | 2.5, 2.9 |
| 3 pixels | 2.6, 3.9 | 6.5, 10 | 10, 12 |
| Numbers that need 128 bits | 0.98, 1.1 | 1.6, 1.7 | 1.1, 1.2 |

Clamping can cost more than that table shows. Take a wall of 1,920 pixels that's 1,000 times as deep
at its start as at its end. Its 123 runs take 0.24 µs, or 1.2 µs when the farthest 256 of its 2,048
texels are clamped off. A like wall that starts at texel 256 takes 1.0 µs unclamped. On other
processors, even a long span's `fill` may take half as long again once it's clamped.

### Memory and proving
A Span takes about 140 bytes. A cursor holds a block, in about 670 bytes, and runs hold two, in
about 1,200.

A program that imports the package proves some of its claims again, so its first `stet prove` takes
about three minutes of processor time.
