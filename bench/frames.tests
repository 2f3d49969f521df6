import random
import /tests/model { Case }

test "a frame's spans give the plain coordinates, however they're read" (seed: u64) {
  var rng = random.new(seed), line = List.filled(screen_width, 0)
  for _ in 0..5 {
    stroke = any_stroke(edit rng)
    sample = Case { first: stroke.first, last: stroke.last, size: stroke.size }
    plain = sample.plain(stroke.from, stroke.size - stroke.from)
    for reading in Reading.all {
      expect draw([Stroke { ..stroke, reading }], edit line) == plain.sum()
    }

    expect line[stroke.from..stroke.size] == plain
  }
}
