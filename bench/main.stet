// Times the package against a division at every pixel. Each call covers one span, so a time divided
// by the span's size is the time for a pixel.
import perspective { Endpoint, Span }
import extra/timing

data Wall { first: Endpoint, last: Endpoint, size: Size }

// There are enough different walls that the processor can't learn their branches by heart. Raising
// `scale` widens the numbers, and leaves the coordinates as they were.
fn walls(size: Size, texels: Int, scale: Int) -> List<Wall> {
  List.filled_by(256, i => {
    (near, far) = ((10_000 + 37 * i) * scale, (21_000 + 53 * i) * scale)
    at_near = Endpoint { numerator: 0, denominator: far }
    at_far = Endpoint { numerator: (texels + texels * i / 64) * near, denominator: near }
    (first, last) = if i % 2 == 0 { (at_near, at_far) } else { (at_far, at_near) }
    Wall { first, last, size }
  })
}

fn divide_64(wall: Wall, edit out: [Int]) {
  var numerator = wall.first.numerator * (wall.size - 1)
  var denominator = wall.first.denominator * (wall.size - 1)
  for edit coordinate in out {
    coordinate = numerator.floor_div(denominator)
    numerator += wall.last.numerator - wall.first.numerator
    denominator += wall.last.denominator - wall.first.denominator
  }
}

fn divide_128(wall: Wall, edit out: [Int]) {
  var numerator = i128(wall.first.numerator) * (wall.size - 1)
  var denominator = i128(wall.first.denominator) * (wall.size - 1)
  for edit coordinate in out {
    coordinate = Int(numerator.floor_div(denominator))
    numerator += wall.last.numerator - wall.first.numerator
    denominator += wall.last.denominator - wall.first.denominator
  }
}

fn Wall.span(self) -> Span { Span.new(@first, @last, @size) }

fn compare(title: Str, size: Size, texels: Int, scale: Int = 1) {
  inputs = timing.inputs(walls(size, texels, scale))
  var out = List.filled(size, 0)
  report = timing.run(timing.Options { time_per_case: 200ms }, (edit bench) => {
    bench.time("divide", inputs, wall => {
      if scale == 1 { divide_64(wall, edit out) } else { divide_128(wall, edit out) }
      out[size / 2]
    })

    bench.time("fill", inputs, wall => {
      wall.span().fill(edit out)
      out[size / 2]
    })

    bench.time("cursor", inputs, wall => {
      var total = 0
      for coordinate in wall.span().cursor() { total += coordinate }
      total
    })

    bench.time("runs", inputs, wall => wall.span().runs().count())
  })

  Console.print("{title}, {size} pixels\n{report.comparison_text("divide")}\n")
}

fn main() {
  compare("About a texel a pixel", 1920, 512)
  compare("A magnified texture", 1920, 16)
  compare("16.16 fixed point, which moves too quickly to predict", 1920, 512 << 16)
  compare("A short span", 20, 8)
  compare("A tiny span", 3, 2)
  compare("Numbers that need 128 bits", 1920, 512, scale: 1 << 36)
}
