// The plain version that projecting is tested against, and the walls that it's tested on.
import perspective { View, WallCorner }
import random

pub const limit = 8_000_000

// What a column shows.
pub data CoveredColumn { column: Int, coordinate: Int, depth: Int }

pub fn corner(x: Int, depth: Int, coordinate: Int) -> WallCorner {
  WallCorner { x, depth, coordinate }
}

// Returns what the package says that each covered column shows.
pub fn projected(view: View, first: WallCorner, last: WallCorner) -> List<CoveredColumn> {
  seen = view.project(first, last) else return []
  (coordinates, depths) = (seen.coordinates.coordinates(), seen.depths.coordinates())
  expect coordinates.size == depths.size and depths.size > 0
  List.filled_by(depths.size, pixel => {
    CoveredColumn {
      column: seen.first_column + pixel,
      coordinate: coordinates[pixel],
      depth: depths[pixel],
    }
  })
}

// The definition: cast every column's ray at the wall.
pub fn cast(view: View, first: WallCorner, last: WallCorner) -> List<CoveredColumn> {
  List
    .filled_by(view.width, column => column)
    .filter_map(column => cast_one(view, first, last, column))
}

fn cast_one(view: View, first: WallCorner, last: WallCorner, column: Int) -> CoveredColumn? {
  // The ray goes `across` to the right for every `ahead` of depth.
  (across, ahead) = (i128(2 * column + 1 - view.width), i128(2 * view.focal_length))
  (dx, dz) = (last.x - first.x, last.depth - first.depth)

  // It crosses the wall's line `part / whole` of the way from the first corner to the last.
  lean = ahead * dx - across * dz
  if lean == 0 { return none }
  (part, whole) = ((across * first.depth - ahead * first.x) * lean.sign(), lean.abs())
  if part < 0 or part > whole { return none }

  // At a corner, the rest of the wall has to be to the right.
  if (part == 0 and lean < 0) or (part == whole and lean > 0) { return none }
  depth = Int((first.depth * whole + dz * part).floor_div(whole))
  if depth < view.near { return none }
  moved = Int(((last.coordinate - first.coordinate) * part).floor_div(whole))
  CoveredColumn { column, coordinate: first.coordinate + moved, depth }
}

// Returns a number from 1 to `most`, of any magnitude.
fn any_up_to(edit rng: random.Rng, most: Int) -> Int { 1 + (rng.below(most) >> rng.below(24)) }

pub fn any_view(edit rng: random.Rng) -> View {
  width = 1 + rng.below(200)
  focal_length = if rng.below(2) == 0 { 1 + rng.below(width) } else { any_up_to(edit rng, 16_384) }
  View { width, focal_length, near: any_up_to(edit rng, 1 << rng.below(23)) }
}

// Returns a corner whose numbers are no larger than `most`, and that's usually ahead of the eye.
pub fn any_corner(edit rng: random.Rng, most: Int) -> WallCorner {
  depth = rng.below(most + 1) * if rng.below(4) == 0 { -1 } else { 1 }
  corner(rng.below(2 * most + 1) - most, depth, rng.below(2 * most + 1) - most)
}

pub fn any_scale(edit rng: random.Rng) -> Int { any_up_to(edit rng, limit) }
