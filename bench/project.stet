// Times projecting a wall, and reading its two spans beside ones that Span.between makes.
import perspective { Corner, Projection, Span, View, WallCorner }
import extra/timing

const screen = View { width: 1920, focal_length: 960, near: 16 }

data Wall { first: WallCorner, last: WallCorner }

// There are enough different walls that the processor can't learn their branches by heart. Each
// goes from `left` to `right`, which are (x, depth), give or take a few units.
fn walls(left: (Int, Int), right: (Int, Int), scale: Int = 1) -> List<Wall> {
  List.filled_by(256, i => {
    a = WallCorner { x: (left.0 - i % 7) * scale, depth: (left.1 + i % 31) * scale, coordinate: 0 }
    b = WallCorner {
      x: (right.0 + i % 5) * scale,
      depth: (right.1 + i % 29) * scale,
      coordinate: 512 + i,
    }

    if i % 3 == 0 { Wall { first: b, last: a } } else { Wall { first: a, last: b } }
  })
}

// Returns a span with the size of a projected one, and nearly its ends.
fn rounded(coordinates: Span, depths: Span) -> Span {
  ends = [0, depths.size - 1].map(pixel => {
    Corner { coordinate: i32(coordinates.at(pixel)), depth: i32(depths.at(pixel)) }
  })

  Span.between(ends[0], ends[1], depths.size)
}

fn time_projecting(title: Str, walls: [Wall]) {
  inputs = timing.inputs(walls)

  // Each answer is kept, so that the compiler can't skip making its spans.
  var kept: List<Projection?> = [none]
  report = timing.run(timing.Options { time_per_case: 200ms }, (edit bench) => {
    bench.time("project", inputs, wall => {
      kept[0] = screen.project(wall.first, wall.last)
      kept[0]?.first_column
    })
  })

  Console.print("{title}, about {kept[0]?.depths.size else 0} columns\n{report.text()}\n")
}

fn time_reading(title: Str, walls: [Wall]) {
  seen = walls.filter_map(wall => screen.project(wall.first, wall.last))
  kinds = [
    ("between", timing.inputs(seen.map(it => rounded(it.coordinates, it.depths)))),
    ("coordinates", timing.inputs(seen.map(it => it.coordinates))),
    ("depths", timing.inputs(seen.map(it => it.depths))),
  ]

  var out = [0; 1920]
  report = timing.run(timing.Options { time_per_case: 200ms }, (edit bench) => {
    for (kind, spans) in kinds {
      bench.time("fill {kind}", spans, span => {
        span.fill(edit out[..span.size])
        out[span.size / 2]
      })

      bench.time("runs {kind}", spans, span => span.runs().count())
    }
  })

  Console.print("{title}, about {seen[0].depths.size} pixels\n{report.text()}\n")
}

fn main() {
  across = walls((-2000, 1000), (3000, 2000))
  time_projecting("Across the screen", across)
  time_projecting("A few columns", walls((0, 2000), (8, 2000)))
  time_projecting("Out of sight", walls((3000, 1000), (4000, 2000)))

  time_reading("Across the screen", across)
  time_reading("In units 2,000 times as fine", walls((-2000, 1000), (3000, 2000), scale: 2000))
  time_reading("Passing the eye", walls((-100, -500), (-100, 3000)))
}
