// Times the package against a division at every pixel. Each call covers one span, so a time divided
// by the span's size is the time for a pixel.
import extra/timing
import ./walls { Wall, walls }

fn divide_64(wall: Wall, edit out: [Int]) {
  var numerator = wall.first.numerator * (wall.size - 1)
  var denominator = wall.first.denominator * (wall.size - 1)
  for edit coordinate in out {
    coordinate = numerator.floor_div(denominator)
    numerator += wall.last.numerator - wall.first.numerator
    denominator += wall.last.denominator - wall.first.denominator
  }
}

fn divide_128(wall: Wall, edit out: [Int]) {
  var numerator = i128(wall.first.numerator) * (wall.size - 1)
  var denominator = i128(wall.first.denominator) * (wall.size - 1)
  for edit coordinate in out {
    coordinate = Int(numerator.floor_div(denominator))
    numerator += wall.last.numerator - wall.first.numerator
    denominator += wall.last.denominator - wall.first.denominator
  }
}

fn compare(title: Str, size: Size, texels: Int, scale: Int = 1) {
  inputs = timing.inputs(walls(size, scale, i => texels + texels * i / 64))
  var out = List.filled(size, 0)
  report = timing.run(timing.Options { time_per_case: 200ms }, (edit bench) => {
    bench.time("divide", inputs, wall => {
      if scale == 1 { divide_64(wall, edit out) } else { divide_128(wall, edit out) }
      out[size / 2]
    })

    bench.time("fill", inputs, wall => {
      wall.span().fill(edit out)
      out[size / 2]
    })

    bench.time("cursor", inputs, wall => {
      var total = 0
      for coordinate in wall.span().cursor() { total += coordinate }
      total
    })

    bench.time("runs", inputs, wall => wall.span().runs().count())
  })

  Console.print("{title}, {size} pixels\n{report.comparison_text("divide")}\n")
}

fn main() {
  compare("About a texel a pixel", 1920, 512)
  compare("A magnified texture", 1920, 16)
  compare("16.16 fixed point, which moves too quickly to predict", 1920, 512 << 16)
  compare("A short span", 20, 8)
  compare("A tiny span", 3, 2)
  compare("Numbers that need 128 bits", 1920, 512, scale: 1 << 36)
  compare("Too steep for vectors", 128, 1 << 45, scale: 2)
}
