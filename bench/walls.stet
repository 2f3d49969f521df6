// The walls that the benchmarks of reading and clamping time.
import perspective { Endpoint, Span }

pub data Wall { first: Endpoint, last: Endpoint, size: Size }

pub fn Wall.span(self) -> Span { Span.new(@first, @last, @size) }

// There are enough different walls that the processor can't learn their branches by heart. Wall i
// goes from 0 to `texels(i)`, or back. Raising `scale` widens the numbers, and leaves the
// coordinates as they were.
pub fn walls(size: Size, scale: Int, texels: fn(Int) -> Int) -> List<Wall> {
  List.filled_by(256, i => {
    (near, far) = ((10_000 + 37 * i) * scale, (21_000 + 53 * i) * scale)
    at_near = Endpoint { numerator: 0, denominator: far }
    at_far = Endpoint { numerator: texels(i) * near, denominator: near }
    (first, last) = if i % 2 == 0 { (at_near, at_far) } else { (at_far, at_near) }
    Wall { first, last, size }
  })
}
