// Helpers for the tests of projecting.
import perspective { View, WallCorner }

// What a column shows.
pub data Sample { column: Int, coordinate: Int, depth: Int }

pub fn corner(x: Int, depth: Int, coordinate: Int) -> WallCorner {
  WallCorner { x, depth, coordinate }
}

// Returns what the package says that each covered column shows.
pub fn projected(view: View, first: WallCorner, last: WallCorner) -> List<Sample> {
  seen = view.project(first, last) else return []
  (coordinates, depths) = (seen.coordinates.coordinates(), seen.depths.coordinates())
  expect coordinates.size == depths.size and depths.size > 0
  List.filled_by(depths.size, pixel => {
    Sample {
      column: seen.first_column + pixel,
      coordinate: coordinates[pixel],
      depth: depths[pixel],
    }
  })
}
