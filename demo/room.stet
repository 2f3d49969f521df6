// Draws a room from inside, with a pillar in it. Its side walls pass the eye, and its back wall is
// behind it, but every wall is given just as the plan has it.
import perspective { View, WallCorner }

const view = View { width: 72, focal_length: 36, near: 10 }
const height = 20

// In centimetres. The eye is halfway between the floor and the ceiling.
const wall_height = 250
const panel_width = 100

// A corner of the plan is (x, depth). A wall's panels take turns at its two shades.
data Wall { from: (Int, Int), to: (Int, Int), shades: Text }

// The pillar comes first, so only the depth buffer keeps the far wall from being drawn over it.
const plan: List<Wall> = [
  Wall { from: (60, 300), to: (140, 300), shades: "@@" },
  Wall { from: (60, 300), to: (60, 380), shades: "%%" },
  Wall { from: (-220, -200), to: (-220, 600), shades: "#." },
  Wall { from: (-220, 600), to: (330, 600), shades: "=-" },
  Wall { from: (330, 600), to: (330, -200), shades: "#." },
  Wall { from: (330, -200), to: (-220, -200), shades: "=-" },
]

// The nearest wall that a column has met so far.
data Slice { depth: Int, shade: u8 }

fn add(wall: Wall, edit slices: [Slice?]) {
  length = (wall.to.0 - wall.from.0).abs() + (wall.to.1 - wall.from.1).abs()
  first = WallCorner { x: wall.from.0, depth: wall.from.1, coordinate: 0 }
  last = WallCorner { x: wall.to.0, depth: wall.to.1, coordinate: length }
  seen = view.project(first, last) else return
  depths = seen.depths.coordinates()
  for pixel, along in seen.coordinates.coordinates() {
    edit slice = slices[seen.first_column + pixel]
    if slice is some(nearest) and nearest.depth <= depths[pixel] { continue }
    slice = Slice { depth: depths[pixel], shade: wall.shades[along / panel_width % 2] }
  }
}

pub fn draw() {
  var slices: List<Slice?> = List.filled(view.width, none)
  for wall in plan { add(wall, edit slices) }
  for y in 0..height {
    var line = ""
    for slice in slices {
      nearest = slice else panic("the room has no gaps")

      // A line is about twice as tall as a column is wide.
      is_wall = (2 * y + 1 - height).abs() * 2 * nearest.depth <= wall_height * view.focal_length
      line.push_char(if is_wall { Char(nearest.shade) } else { ' ' })
    }

    Console.print(line.trim_end())
  }
}
