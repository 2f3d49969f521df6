// Draws a checkered wall that recedes to the right, and says where its columns of squares are.
// Then it draws a room from inside.
import perspective { Corner, Endpoint, Span }
import ./room

const width = 72
const height = 24
const near = 4
const far = 10

// The wall's squares are numbered 0 to 7 along it, and -2 to 1 down it, with 0 just below the eye.
const squares_along = 8

// The span is one pixel wider than the screen. Its last pixel, where a ninth square would start,
// isn't drawn.
fn along_wall() -> Span {
  first = Corner { coordinate: 0, depth: near }
  last = Corner { coordinate: squares_along, depth: far }
  Span.between(first, last, width + 1)
}

// A line of the screen sees higher or lower on the wall as the depth grows. That coordinate is a
// fixed number over 1/z, which changes steadily, and is scaled here to be whole at both ends.
fn down_wall(y: Int) -> Span {
  numerator = (2 * y + 1 - height) * far * 2
  first = Endpoint { numerator, denominator: height * far }
  last = Endpoint { numerator, denominator: height * near }
  Span.new(first, last, width + 1)
}

fn main() {
  columns = along_wall().coordinates()
  var rows = [0; width]
  for y in 0..height {
    down_wall(y).fill(edit rows)
    var line = ""
    for x, row in rows {
      is_dark = (row + columns[x]).floor_mod(2) == 0
      line.push(if row < -2 or row >= 2 { ' ' } else if is_dark { '#' } else { '.' })
    }

    Console.print(line.trim_end())
  }

  widths = along_wall().runs().filter(run => run.start < width).map(run => run.size)
  Console.print("The columns are {widths} pixels wide.")
  if along_wall().cursor(from: 40).next() is some(column) {
    Console.print("A wall that's clipped at pixel 40 starts in column {column}.")
  }

  Console.print("\nA room, from inside:")
  room.draw()
}
