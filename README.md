# perspective
Exact texture coordinates along a perspective span, without a division at every pixel.

A span has a numerator and a denominator that each change steadily from its first pixel to its last.
A pixel's coordinate is their exact quotient, rounded down. The package keeps that quotient and a
128-bit remainder, predicts the next change from the last, and corrects it by additions. Where the
coordinate moves too quickly to predict, it multiplies by a reciprocal instead, and is just as exact.

It works on eight pixels at a time, in blocks of 64. A prediction needs the pixels before it, so the
first block that you read is divided, and so is the whole of a shorter span. Runs take a division for
each texel, and not for each pixel, except in a span's last block or where texels outnumber pixels.

## Using it
Add it with `stet add PATH/TO/THIS/FOLDER graphics/perspective`.

```stet
import graphics/perspective { Corner, Endpoint, Span }

fn main() {
  // Nine pixels of a wall that goes from texel 0 at depth 1 to texel 4 at depth 3.
  wall = Span.between(Corner { coordinate: 0, depth: 1 }, Corner { coordinate: 4, depth: 3 }, 9)
  Console.print("{wall.coordinates()}")  // [0, 0, 0, 0, 1, 1, 2, 2, 4]
  Console.print("{wall.cursor(from: 5).list()}")  // [1, 2, 2, 4]
  for run in wall.runs() {
    Console.print("texel {run.coordinate} covers {run.start}..{run.start + run.size}")
  }

  // Or give the numerator and the denominator at each end yourself.
  first = Endpoint { numerator: -3, denominator: 2 }
  last = Endpoint { numerator: 5, denominator: 1 }
  var out = [0; 3]
  Span.new(first, last, 5).fill(edit out)
  Console.print("{out}")  // [-2, -1, 0]
}
```

| Call | What it gives |
|-|-|
| `Span.new(first, last, size)` | A span from the numerator and denominator of its first and last pixels. They can be any Ints, and `size` can be up to 2^56. |
| `Span.between(first, last, size)` | A span from the texture coordinate and depth of its first and last pixels. |
| `span.fill(edit out, from)` | The coordinates from pixel `from` on, in your own buffer. This is the fastest way. |
| `span.coordinates()` | All of them, in a new list. |
| `span.cursor(from)` | An iterator over the coordinates, starting at any pixel. |
| `span.runs(from)` | An iterator over the runs of pixels that share a coordinate. |
| `span.at(pixel)` | One coordinate. |
| `span.clamp(lowest, highest)` | A span whose coordinates are kept within those bounds. |

`from` is 0 unless you give it, and asking for a pixel outside the span panics. Making a span fails
with `:denominator_reaches_zero` if the denominator is zero at an end or changes sign, and with
`:coordinate_too_large` if an end is `Int.min_value() / -1`. For fractions of a texel, scale the
numerators.

## Projecting a wall
A span's ends are whole pixels in front of the eye, and a real wall's seldom are. `view.project`
takes a wall as your scene has it, and clips it without rounding anything.

```stet
import graphics/perspective { View, WallCorner }

fn main() {
  view = View { width: 8, focal_length: 4, near: 1 }

  // The left wall of a room, which starts behind the eye.
  behind = WallCorner { x: -3, depth: -4, coordinate: -100 }
  ahead = WallCorner { x: -3, depth: 28, coordinate: 220 }
  if view.project(behind, ahead) is some(seen) {
    Console.print("from column {seen.first_column}")  // from column 0
    Console.print("{seen.coordinates.coordinates()}")  // [-26, -12, 20, 180]
    Console.print("{seen.depths.coordinates()}")  // [3, 4, 8, 24]
  } else {
    Console.print("out of sight")
  }
}
```

- **The view.** The eye is at x = 0 and depth 0, and x grows to the right. Column c, counting from 0
  at the left, looks along the ray where x / depth = (c + 1/2 − width/2) / focal_length.
- **The wall** is seen from both sides, and its corners may come in either order.
- **A column is covered** if its ray meets the wall at the near depth or beyond. A ray exactly
  through a corner counts only if the rest of the wall is to its right, so a left end is in and a
  right end is out. A wall that's edge on, or has no length, covers nothing.
- **The answer** is none if no column is covered. Otherwise it has the first covered column and two
  ordinary spans, whose pixel 0 is that column. They give the texture coordinate and the depth where
  each ray meets the wall, rounded down.
- **Limits.** The width and the focal length go from 1 to 16,384, and the near depth from 1 to
  8,000,000. Any other view fails with `:view_out_of_range`. Otherwise a corner with a number
  outside −8,000,000 to 8,000,000 fails with `:wall_out_of_range`, even if the wall would be out of
  sight.
- **Cost.** Projecting takes at most four integer divisions and allocates nothing, however many
  columns the wall covers. That's about 75 ns, as measured under Speed.

demo/main.stet draws a checkered wall in the terminal, and then a room from inside, with a depth
buffer. Build it with `stet build demo/main.stet -o tmp/demo`, and run `tmp/demo`.

## Clamping a span
A wall that goes from coordinate 0 to 64 can show 64 itself, which a texture of 64 texels doesn't
have. Clamp its span once, and your inner loop needs no test.

```stet
import graphics/perspective { Corner, Span }

fn main() {
  wall = Span.between(Corner { coordinate: 0, depth: 1 }, Corner { coordinate: 64, depth: 3 }, 9)
  texels = wall.clamp(0, 63)
  Console.print("{texels.coordinates()}")  // [0, 2, 6, 10, 16, 22, 32, 44, 63]
  Console.print("{wall.at(8)}")  // 64

  // Pixels that are clamped to the same bound are one run.
  for run in texels.clamp(10, 22).runs() {
    Console.print("texel {run.coordinate} covers {run.start}..{run.start + run.size}")
  }
}
```

- **The bounds** are both included. They can be any Ints, and may be equal. A coordinate below the
  lowest becomes the lowest, and one above the highest becomes the highest.
- **The answer** is an ordinary Span with as many pixels, and the first is unchanged. Any span can
  be clamped, including a projection's coordinates or depths.
- **Clamping again** applies the new bounds to the coordinates that the earlier ones gave.
- **A lowest that's above the highest** fails with `:lowest_above_highest`, a ClampRefusal, even if
  the span has no pixels.
- **Cost.** Clamping allocates nothing and visits no pixel. It takes about 5 ns. Expect `fill`
  then to take up to half as long again, and a very deep wall's runs four or five times as long, as
  measured under Speed.

### Indexing a texture
Under `must only panic explicitly` or `must not panic`, Stet accepts a clamped coordinate as an
index with no test, claim or proof of yours. That goes for `at`, `coordinates`, `fill`, a cursor and
runs, from any pixel. It goes for a projection's span too, and for one that's clamped again, by the
bounds that you gave last. Bounds that don't fit the texture are rejected.

```stet
must only panic explicitly

import graphics/perspective { Corner, Span }

fn draw(span: Span, texture: [Int; 64]) -> List<Int> {
  texels = span.clamp(0, 63)
  texels.coordinates().map(coordinate => texture[coordinate])
}

fn main() {
  wall = Span.between(Corner { coordinate: 0, depth: 1 }, Corner { coordinate: 64, depth: 3 }, 9)
  var texture = [0; 64]
  for k in 0..64 { texture[k] = 2 * k + 1 }
  Console.print("{draw(wall, texture)}")  // [1, 5, 13, 21, 33, 45, 65, 89, 127]
}
```

- **The limit.** Clamp in the function that indexes, or in a small helper that it calls. Stet
  doesn't look at a function's callers, so it rejects the index if the span, cursor, runs or list
  came in as a parameter, even one that every caller has clamped. Pass the span, and clamp it there.
- **At run time,** Stet usually removes its own test of the index too. It keeps one for each run, and
  in some other loops. `stet check -v` lists those, and `stet prove` shows that they never fail.

## What's proved
These hold for every span, however large its numbers are, including one that's clamped or comes from
a projection. They cover the vectors' code too. The claims are in perspective.stet.

- A span is refused exactly when its denominator reaches zero or an end's coordinate doesn't fit in
  an Int, and the refusal gives the right one of those reasons.
- `at`, `fill`, `coordinates`, a cursor and runs all give a pixel's exact quotient, rounded down
  even if it's negative, and then clamped if the span was. So they all agree, and starting midway
  gives the same values as walking there.
- A cursor gives one coordinate for each pixel from where it starts, and then ends.
- Each run starts where the one before it stopped, has at least one pixel, and ends only where the
  coordinate changes or the span does. The runs end exactly when the span does.
- `Span.between` is refused exactly when a depth is zero or the two have opposite signs, and always
  with `:denominator_reaches_zero`. Otherwise each pixel shows the texel that its ray hits, which is
  between the corners' coordinates, both included. A wall of two pixels or more starts and ends at
  its corners.
- Corrections have a fixed limit, however steep a span is. What's proved is each call's total, and
  not any one pixel's share of it. `at` makes one at most. `fill` and `coordinates` make at most
  4n + 128 for n pixels. A cursor makes at most 256 for each block of 64 pixels, and finding a run
  makes at most 257, however long it is. Making a span, a cursor or runs makes none.
- None of these calls overflows, panics or goes on for ever, and only `coordinates` allocates.

These hold for clamping any span, including one that's clamped already:
- It's refused exactly when the lowest is above the highest.
- The new span has as many pixels. Each has the coordinate that it had if that's within the bounds,
  and otherwise the nearer bound, so none is outside them.
- Clamping never overflows, panics, allocates or goes on for ever, and makes no correction.

These hold for every view and wall:
- Projecting is refused exactly when a number is outside its limits. The reason is
  `:view_out_of_range` if the view has such a number, and otherwise `:wall_out_of_range`.
- A wall covers exactly the columns that are described above, and is out of sight exactly when there
  are none. Both spans have a pixel for each, with the coordinate and the depth of the point that
  its ray meets, rounded down.
- No column is off the screen, no depth is nearer than the near depth, and no depth or coordinate is
  from outside the corners'.
- The order of a wall's corners makes no difference.
- Two walls that share a corner join without a seam, if the eye sees one go left from it and the
  other go right. They never both cover a column. If a column's ray meets either at the near depth
  or beyond, even at that corner, then one of them covers it, unless the ray goes through the pair's
  right end. Walls that go the same way on the screen can overlap, whichever way they go in x.
- If a wall is cut in two, the halves cover just its columns, once each, with the same values. The
  cut has to be a point of the wall, with the wall's coordinate there.
- Projecting never overflows, panics, allocates or goes on for ever. It casts two rays at most,
  however many columns the wall covers, and makes no correction.

The proofs stop here:
- They're about calls that stay inside the span. Asking for a pixel outside it is checked at run
  time, and panics.
- They don't cover running out of memory, as `coordinates` would on a span of 2^56 pixels.
- A correction moves one pixel's quotient by one at most. Only those made by the five functions that
  engine/corrections.stet lists are counted, so a new way to correct would have to be added there.
  The limits say nothing about time.
- The floats' errors are bounded by lemmas in engine/proofs/, which take floats to round as IEEE 754
  says. They trust the compiler to keep that meaning when it makes vectors.

A program that imports the package proves some of this again, so its first `stet prove` takes about
five minutes of processor time.

## What's only tested
- Gentle walls are predicted after their first block, and steep ones are divided without trying.
  Either way gives the same coordinates, so tests/prediction.tests counts the calls that do each.
- Runs take about one division for each texel, or for each pixel where those are fewer. The same
  file counts those.
- A program that imports the package, as the examples above do, gets no warning about its guards or
  its loops, and prints what the examples say (test/import.sh).
- Stet accepts an importer's index by a clamped coordinate, in each way of reading, and rejects it
  if the bounds don't fit (slow/strict.sh). That the coordinate is within the bounds is proved.
- A projection's spans are predicted as other gentle walls are, however large the scene's units are.
- A clamped wall is predicted like any other while it's inside its bounds, and a clamped span's runs
  don't divide the pixels that are far past them.
- The text of a refusal.

That projecting and clamping take the same time for any number of pixels is only measured. So is the
speed of reading a span, clamped or not.

The tests also compare the package with a plain division at each pixel, on generated spans and on
the extremes of every number, clamped and not, and compare projecting with a ray cast for each
column. test/vectors.sh runs them again on the processor's real vectors, and checks that a
benchmark's frames add up the same with AVX-512, without it, and with no vectors.

## Speed
These times are from one core of an AMD Zen 5, and include making the spans.

bench/frames.stet draws a renderer's frames, each of 20,000 spans and 2.7 million visible pixels, and
adds up their coordinates. A frame takes 2.0 ms, or 3.3 without AVX-512. About a fifth of its pixels
are predicted. The rest move too quickly, are in a span's first block, or are read as runs.

These are nanoseconds a pixel, from bench/main.stet. A span has 1,920 pixels unless its row says
otherwise.

| Span | Integer division | `fill` | `fill` without AVX-512 | `cursor` | `runs` |
|-|-:|-:|-:|-:|-:|
| About a texel a pixel | 2.1 | 0.42 | 0.6 | 0.8 | 1.6 |
| A magnified texture | 1.8 | 0.41 | 0.6 | 0.8 | 0.08 |
| 16.16 fixed point, too quick to predict | 2.1 | 0.27 | 0.75 | 0.6 | 1.9 |
| 20 pixels | 1.8 | 0.8 | 1.7 | 1.4 | 3.3 |
| 3 pixels | 2.3 | 4.3 | 6.3 | 8.1 | 11 |
| Numbers that need 128 bits | 4.0 | 1.0 | 2.2 | 1.3 | 1.7 |

The vectors take only the numbers that their proofs reach. Coordinates past about 2^42 go the way of
numbers that need 128 bits. A span that moves more than about 2^37 texels a pixel is walked one pixel
at a time, at about 16 ns a pixel. That's about five times as long as a plain 128-bit division.

Use `fill` in an inner loop, `runs` when each texel covers many pixels, and `at` for a single pixel.

A Span takes about 140 bytes. A cursor holds a block, in about 670 bytes, and runs hold two, in
about 1,200.

bench/clamp.stet times clamping, which takes about 5 ns for 3 pixels or for 2^56. These are
nanoseconds a pixel, before and after a span's last texel is clamped off. They leave out making it.

| Span | `fill` | `cursor` | `runs` |
|-|-:|-:|-:|
| About two pixels a texel | 0.42, 0.50 | 0.9, 1.1 | 1.1, 1.1 |
| A magnified texture | 0.42, 0.49 | 1.0, 1.2 | 0.08, 0.08 |
| 16.16 fixed point, too quick to predict | 0.26, 0.34 | 0.8, 0.9 | 1.5, 1.9 |
| 20 pixels | 0.5, 0.7 | 1.3, 1.6 | 2.5, 2.8 |
| 3 pixels | 2.5, 3.7 | 6.3, 9.6 | 9.6, 12 |
| Numbers that need 128 bits | 0.9, 1.0 | 1.5, 1.7 | 1.1, 1.1 |

It can cost more than that table shows. On an Intel Xeon, filling a wall of 1,920 pixels and 1,024
texels goes from 1.5 to 2.25 µs when its last coordinate is clamped off. The 123 runs of a wall
that's 1,000 times as deep at its start go from 0.53 to 2.4 µs when the farthest 256 of its 2,048
texels are clamped off, and a like wall that starts at texel 256 takes 2.2 µs unclamped.

bench/project.stet times projecting. These times are from one core of an Intel Xeon, which fills a
span at about 1 ns a pixel, so they don't compare with those above.

| Wall | `view.project` |
|-|-:|
| Covering 1,920 columns | 75 ns |
| Covering 5 columns | 75 ns |
| Out of sight | 45 ns |

So 10,000 walls take under a millisecond. Filling a projection's span, or finding its runs, takes as
long as it does for a like span from `Span.between`.
