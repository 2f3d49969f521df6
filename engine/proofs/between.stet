// Why the span between two corners shows what its rays hit.
part of perspective

proof fn weighs_corners(coordinate: Int, first: Corner, last: Corner, size: Int, pixel: Int) {
  require first.depth * last.depth > 0, 0 <= pixel < size

  spec numerator = blend(first.coordinate * last.depth, last.coordinate * first.depth, size, pixel)
  spec is_hit = is_on_wall(coordinate, first, last, size, pixel)
  claim is_hit == is_floor(coordinate, numerator, blend(last.depth, first.depth, size, pixel))
  claim if is_hit {
    min(first.coordinate, last.coordinate) <= coordinate <= max(first.coordinate, last.coordinate)
  }

  claim if pixel == 0 and coordinate == first.coordinate { is_hit }
  claim if size >= 2 and pixel == size - 1 and coordinate == last.coordinate { is_hit }
}
