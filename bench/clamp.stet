// Times clamping a span, and reading it beside the span that it was clamped from.
import perspective { Corner, Span }
import extra/timing
import ./walls { walls }

// These all have the same texels, so that one pair of bounds suits them all.
fn spans_of(size: Size, texels: Int, scale: Int) -> List<Span> {
  walls(size, scale, _ => texels).map(wall => wall.span())
}

fn time_reading(title: Str, size: Size, texels: Int, scale: Int = 1) {
  spans = spans_of(size, texels, scale)
  kinds = [
    ("unclamped", timing.inputs(spans)),
    ("less a texel", timing.inputs(spans.map(span => span.clamp(0, texels - 1)))),
    ("middle half", timing.inputs(spans.map(span => span.clamp(texels / 4, texels * 3 / 4)))),
  ]

  var out = List.filled(size, 0)
  report = timing.run(timing.Options { time_per_case: 200ms }, (edit bench) => {
    for (kind, inputs) in kinds {
      bench.time("fill {kind}", inputs, span => {
        span.fill(edit out)
        out[size / 2]
      })

      bench.time("cursor {kind}", inputs, span => {
        var total = 0
        for coordinate in span.cursor() { total += coordinate }
        total
      })

      bench.time("runs {kind}", inputs, span => span.runs().count())
    }
  })

  Console.print("{title}, {size} pixels\n{report.text()}\n")
}

fn time_clamping(size: Size) {
  inputs = timing.inputs(spans_of(size, 64, 1))

  // Each answer is kept, so that the compiler can't skip making it.
  var kept: List<Span?> = [none]
  report = timing.run(timing.Options { time_per_case: 200ms }, (edit bench) => {
    bench.time("clamp", inputs, span => {
      kept[0] = span.clamp(0, 63)
      kept[0]?.size
    })
  })

  Console.print("Clamping {kept[0]?.size else 0} pixels\n{report.text()}\n")
}

// This is clamping at its dearest. The wall passes its farthest 256 texels within its first pixel,
// so it has as many runs either way. The third span starts where the clamped one does.
fn time_a_deep_wall() {
  near = Corner { coordinate: 2048, depth: 1 }
  deep = Span.between(Corner { coordinate: 0, depth: 1000 }, near, 1920)
  like = Span.between(Corner { coordinate: 256, depth: 1000 }, near, 1920)
  kinds = [
    ("unclamped", timing.inputs([deep])),
    ("from texel 256", timing.inputs([deep.clamp(256, 2048)])),
    ("of a like wall", timing.inputs([like])),
  ]

  report = timing.run(timing.Options { time_per_case: 200ms }, (edit bench) => {
    for (kind, inputs) in kinds {
      bench.time("runs {kind}", inputs, span => span.runs().count())
    }
  })

  Console.print("A very deep wall, {deep.runs().count()} runs\n{report.text()}\n")
}

fn main() {
  time_clamping(3)
  time_clamping(Size.largest())
  time_reading("About two pixels a texel", 1920, 1024)
  time_reading("A magnified texture", 1920, 64)
  time_reading("16.16 fixed point, which moves too quickly to predict", 1920, 512 << 16)
  time_reading("A hundred pixels", 100, 64)
  time_reading("A short span", 20, 8)
  time_reading("A tiny span", 3, 4)
  time_reading("Numbers that need 128 bits", 1920, 1024, scale: 1 << 36)
  time_a_deep_wall()
}
