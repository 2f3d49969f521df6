// Times clamping a span, and reading it beside the span that it was clamped from.
import perspective { Endpoint, Span }
import extra/timing

// There are enough different walls that the processor can't learn their branches by heart. Each
// goes from 0 to `texels`, or back. Raising `scale` widens the numbers.
fn walls(size: Size, texels: Int, scale: Int) -> List<Span> {
  List.filled_by(256, i => {
    (near, far) = ((10_000 + 37 * i) * scale, (21_000 + 53 * i) * scale)
    at_near = Endpoint { numerator: 0, denominator: far }
    at_far = Endpoint { numerator: texels * near, denominator: near }
    if i % 2 == 0 { Span.new(at_near, at_far, size) } else { Span.new(at_far, at_near, size) }
  })
}

fn time_reading(title: Str, size: Size, texels: Int, scale: Int = 1) {
  spans = walls(size, texels, scale)
  kinds = [
    ("unclamped", timing.inputs(spans)),
    ("less a texel", timing.inputs(spans.map(span => span.clamp(0, texels - 1)))),
    ("middle half", timing.inputs(spans.map(span => span.clamp(texels / 4, texels * 3 / 4)))),
  ]

  var out = List.filled(size, 0)
  report = timing.run(timing.Options { time_per_case: 200ms }, (edit bench) => {
    for (kind, inputs) in kinds {
      bench.time("fill {kind}", inputs, span => {
        span.fill(edit out)
        out[size / 2]
      })

      bench.time("cursor {kind}", inputs, span => {
        var total = 0
        for coordinate in span.cursor() { total += coordinate }
        total
      })

      bench.time("runs {kind}", inputs, span => span.runs().count())
    }
  })

  Console.print("{title}, {size} pixels\n{report.text()}\n")
}

fn time_clamping(size: Size) {
  inputs = timing.inputs(walls(size, 64, 1))

  // Each answer is kept, so that the compiler can't skip making it.
  var kept: List<Span?> = [none]
  report = timing.run(timing.Options { time_per_case: 200ms }, (edit bench) => {
    bench.time("clamp", inputs, span => {
      kept[0] = span.clamp(0, 63)
      kept[0]?.size
    })
  })

  Console.print("Clamping {kept[0]?.size else 0} pixels\n{report.text()}\n")
}

fn main() {
  time_clamping(3)
  time_clamping(Size.largest())
  time_reading("About two pixels a texel", 1920, 1024)
  time_reading("A magnified texture", 1920, 64)
  time_reading("16.16 fixed point, which moves too quickly to predict", 1920, 512 << 16)
  time_reading("A hundred pixels", 100, 64)
  time_reading("A short span", 20, 8)
  time_reading("A tiny span", 3, 4)
  time_reading("Numbers that need 128 bits", 1920, 1024, scale: 1 << 36)
}
