// The plain version that the package is tested against, and the spans that it's tested on.
import perspective { Endpoint, Span }

pub data Case { first: Endpoint, last: Endpoint, size: Size }

pub fn case(first: (Int, Int), last: (Int, Int), size: Size) -> Case {
  Case {
    first: Endpoint { numerator: first.0, denominator: first.1 },
    last: Endpoint { numerator: last.0, denominator: last.1 },
    size,
  }
}

pub fn Case.span(self) -> Span { Span.new(@first, @last, @size) }

// The definition: blend the endpoints, divide, and round down.
pub fn Case.plain_at(self, pixel: Size) -> Int {
  behind = i128(pixel)
  ahead = i128(max(@size - 1, 1) - pixel)
  numerator = @first.numerator * ahead + @last.numerator * behind
  denominator = @first.denominator * ahead + @last.denominator * behind
  Int(numerator.floor_div(denominator))
}

pub fn Case.plain(self, from: Size, count: Size) -> List<Int> {
  List.filled_by(count, i => @plain_at(from + i))
}

// Generated Ints are mostly tiny or huge, so this spreads them over every magnitude.
pub data Number { digits: Int, shift: u8 }

fn Number.value(self) -> Int { ((@digits +% 1) *% 0x1e37_79b9_7f4a_7c15) >> (@shift % 64) }

// What a test generates to get a span that has to be accepted.
pub data Shape { numerators: [Number; 2], denominators: [Number; 2], is_flipped: Bool }

pub fn Shape.with_size(self, size: Size) -> Case {
  ends = [0, 1].map(end => {
    numerator = max(@numerators[end].value(), -Int.max_value())
    magnitude = max(Int(i128(@denominators[end].value()).abs() >> 1), 1)
    (numerator, if @is_flipped { -magnitude } else { magnitude })
  })

  case(ends[0], ends[1], size)
}

// Every accepted span whose endpoints are made of these numbers.
pub fn all_cases(numerators: [Int], denominators: [Int], size: Size) -> List<Case> {
  ends = numerators.flat_map(numerator => denominators.map(d => (numerator, d)))
  ends
    .flat_map(first => ends.map(last => case(first, last, size)))
    .filter(it => it.first.denominator.sign() == it.last.denominator.sign())
}

pub fn small_cases(size: Size) -> List<Case> {
  all_cases([-50, -7, -1, 0, 2, 9, 64], [-3, -1, 1, 2, 7], size)
}

pub fn extreme_cases(size: Size) -> List<Case> {
  (low, high) = (Int.min_value(), Int.max_value())
  all_cases([low, low + 1, -1, 0, high], [1, 2, high - 1, high], size)
    + all_cases([low + 1, 1, high], [low, low + 1, -1], size)
    + all_cases([low, high], [low, -2], size)
}
