fn all_bounds() -> List<Bounds> {
  numbers = [Int.min_value(), -3, 0, 1, 5, Int.max_value()]
  numbers.flat_map(lowest => {
    numbers.filter(it => it >= lowest).map(highest => Bounds { lowest, highest })
  })
}

test "two bounds in a row are one, whether they overlap, touch or are apart" {
  coordinate = each(Int.min_value(), -4, -3, -1, 0, 1, 2, 5, 6, Int.max_value())
  for first in all_bounds() {
    for next in all_bounds() {
      expect first.then(next).clamp(coordinate) == next.clamp(first.clamp(coordinate))
    }
  }
}

test "a buffer of any size is clamped at every place" {
  size = each(0..=40)
  for bounds in all_bounds() {
    rising = List.filled_by(size, at => at - size / 2)
    var clamped = copy rising
    bounds.clamp_all(edit clamped)
    expect clamped == rising.map(it => max(bounds.lowest, min(it, bounds.highest)))
  }
}
