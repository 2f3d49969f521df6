// The plain version that the package is tested against, and the spans that it's tested on.
import perspective { Endpoint, Span }
import random

// A span, and the lowest and highest coordinates that it's clamped to, in turn.
pub data Case { first: Endpoint, last: Endpoint, size: Size, clamps: List<(Int, Int)> = [] }

pub fn case(first: (Int, Int), last: (Int, Int), size: Size) -> Case {
  Case {
    first: Endpoint { numerator: first.0, denominator: first.1 },
    last: Endpoint { numerator: last.0, denominator: last.1 },
    size,
  }
}

// Takes the bounds in either order.
pub fn Case.clamped(self, bounds: (Int, Int)) -> Case {
  (a, b) = bounds
  Case { ..self, clamps: @clamps + [(min(a, b), max(a, b))] }
}

pub fn Case.span(self) -> Span {
  var span = Span.new(@first, @last, @size)
  for (lowest, highest) in @clamps { span = span.clamp(lowest, highest) }
  span
}

// The definition: blend the endpoints, divide, round down, and compare with each bound.
pub fn Case.plain_at(self, pixel: Size) -> Int {
  behind = i128(pixel)
  ahead = i128(max(@size - 1, 1) - pixel)
  numerator = @first.numerator * ahead + @last.numerator * behind
  denominator = @first.denominator * ahead + @last.denominator * behind
  var coordinate = Int(numerator.floor_div(denominator))
  for (lowest, highest) in @clamps {
    if coordinate < lowest { coordinate = lowest }
    if coordinate > highest { coordinate = highest }
  }

  coordinate
}

pub fn Case.plain(self, from: Size, count: Size) -> List<Int> {
  List.filled_by(count, i => @plain_at(from + i))
}

// Looks at both ends of up to `most` runs, so the span may be too long to list.
pub fn Case.expect_exact_runs(self, from: Size, most: Size) {
  var runs = @span().runs(from), start = from
  for _ in 0..most {
    run = runs.next() else {
      expect start == @size
      return
    }

    expect run.start == start and run.size > 0
    start += run.size
    expect @plain_at(run.start) == run.coordinate
    expect @plain_at(start - 1) == run.coordinate
    expect start == @size or @plain_at(start) != run.coordinate
  }
}

// Generated Ints are mostly tiny or huge, so this spreads them over every magnitude.
pub data Number { digits: Int, shift: u8 }

fn Number.value(self) -> Int { ((@digits +% 1) *% 0x1e37_79b9_7f4a_7c15) >> (@shift % 64) }

// What a test generates to get a span that has to be accepted.
pub data Shape { numerators: [Number; 2], denominators: [Number; 2], is_flipped: Bool }

pub fn Shape.with_size(self, size: Size) -> Case {
  ends = [0, 1].map(end => {
    numerator = max(@numerators[end].value(), -Int.max_value())
    magnitude = max(Int(i128(@denominators[end].value()).abs() >> 1), 1)
    (numerator, if @is_flipped { -magnitude } else { magnitude })
  })

  case(ends[0], ends[1], size)
}

// Every accepted span whose endpoints are made of these numbers.
pub fn all_cases(numerators: [Int], denominators: [Int], size: Size) -> List<Case> {
  ends = numerators.flat_map(numerator => denominators.map(d => (numerator, d)))
  ends
    .flat_map(first => ends.map(last => case(first, last, size)))
    .filter(it => it.first.denominator.sign() == it.last.denominator.sign())
}

pub fn small_cases(size: Size) -> List<Case> {
  all_cases([-50, -7, -1, 0, 2, 9, 64], [-3, -1, 1, 2, 7], size)
}

pub fn extreme_cases(size: Size) -> List<Case> {
  (low, high) = (Int.min_value(), Int.max_value())
  all_cases([low, low + 1, -1, 0, high], [1, 2, high - 1, high], size)
    + all_cases([low + 1, 1, high], [low, low + 1, -1], size)
    + all_cases([low, high], [low, -2], size)
}

// Draws a wall that's about as wide as a screen, with coordinates within `texels` of zero. Many of
// its ends are whole, or a hair from it.
pub fn screen_wall(
  edit rng: random.Rng,
  texels: Int,
  draw_denominator: fn(edit random.Rng) -> Int,
) -> Case {
  size = 32 + rng.below(2000)
  ends = [0, 1].map(_ => {
    denominator = draw_denominator(edit rng)
    ((rng.below(2 * texels) - texels) * denominator + rng.below(2), denominator)
  })

  case(ends[0], ends[1], size)
}

// Draws such a wall with denominators of several magnitudes. A wide one's are as large as its
// numerators leave room for.
pub fn any_screen_wall(edit rng: random.Rng, texels: Int, is_wide: Bool) -> Case {
  most = if is_wide { (1 << 62) / texels } else { 1 << 20 }
  screen_wall(edit rng, texels, (edit draws) => 1 + draws.below(most >> draws.below(8)))
}
