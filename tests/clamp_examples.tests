// Clamps particular spans, whose answers are written out.
import perspective { ClampRefusal, Corner, Projection, Run, Span, View, WallCorner }
import ./model { case }
import ./rays { corner }

fn seen(first: WallCorner, last: WallCorner) -> Projection {
  view = View { width: 8, focal_length: 4, near: 1 }
  view.project(first, last) else panic("the wall is in sight")
}

fn passing_the_eye() -> Projection { seen(corner(-3, -4, -100), corner(-3, 28, 220)) }

fn receding_wall() -> Span {
  Span.between(Corner { coordinate: 0, depth: 1 }, Corner { coordinate: 64, depth: 3 }, 9)
}

fn seven(size: Size) -> Span { case((7, 1), (7, 1), size).span() }

fn runs_of(size: Size, coordinates: [Int]) -> List<Run> {
  List.filled_by(coordinates.size, k => Run { start: k * size, size, coordinate: coordinates[k] })
}

test "a wall's far corner is kept inside its texture, and the first span is unchanged" {
  wall = receding_wall()
  clamped = wall.clamp(0, 63)
  expect clamped.size == 9 and clamped.coordinates() == [0, 2, 6, 10, 16, 22, 32, 44, 63]
  expect clamped.at(8) == 63 and clamped.cursor(from: 6).list() == [32, 44, 63]
  expect wall.at(8) == 64
}

test "a ray through a corner is kept inside the texture" {
  span = seen(corner(-5, 8, 64), corner(1, 8, 0)).coordinates
  expect span.coordinates() == [64, 42, 21]
  expect span.clamp(0, 63).runs().list() == runs_of(1, [63, 42, 21])
}

test "a projection's coordinates and depths may be clamped, at both ends" {
  wall = passing_the_eye()
  expect wall.coordinates.coordinates() == [-26, -12, 20, 180]
  clamped = wall.coordinates.clamp(-20, 100)
  expect clamped.coordinates() == [-20, -12, 20, 100]
  var out = [0; 2]
  clamped.fill(edit out, from: 2)
  expect out == [20, 100]
  expect wall.depths.clamp(0, 15).coordinates() == [3, 4, 8, 15]
}

test "a span that's already inside its bounds keeps its runs" {
  span = seen(corner(-100, 8, -25), corner(100, 8, 25)).coordinates
  expect span.clamp(-2, 1).runs().list() == runs_of(2, [-2, -1, 0, 1])
}

test "new bounds apply to the coordinates that the earlier ones gave" {
  once = passing_the_eye().coordinates.clamp(-20, 100)
  expect once.clamp(-100, 50).coordinates() == [-20, -12, 20, 50]
  expect seven(1).clamp(0, 5).clamp(30, 40).coordinates() == [30]
}

test "the coordinates and the bounds may be the largest numbers" {
  (low, high) = (Int.min_value(), Int.max_value())
  span = case((low, 1), (high, 1), 3).span()
  expect span.coordinates() == [low, -1, high]
  expect span.clamp(low, high).coordinates() == [low, -1, high]
  expect span.clamp(-5, 5).coordinates() == [-5, -1, 5]
}

test "the bounds may be equal, and the span may have no pixels" {
  expect seven(1).clamp(3, 3).coordinates() == [3]
  expect seven(0).clamp(0, 1).coordinates() == []
}

test "a lowest that's above the highest is refused, and the refusal says why" {
  expect seven(each(0, 1)).clamp(1, 0) fails :lowest_above_highest
  expect "{ClampRefusal.lowest_above_highest}" == "the lowest coordinate is above the highest"
}

test "the pixels at a bound are one run, however many texels they cross" {
  half = Size.largest() / 2
  span = case((-half, 1), (half - 1, 1), 2 * half).span()
  expect span.clamp(-1, 1).runs().list() == [
    Run { start: 0, size: half, coordinate: -1 },
    Run { start: half, size: 1, coordinate: 0 },
    Run { start: half + 1, size: half - 1, coordinate: 1 },
  ]
}

test "reading from just past the last pixel gives nothing" {
  span = receding_wall().clamp(10, 22)
  expect span.cursor(from: 9).list() == [] and span.runs(from: 9).list() == []
  var out = List<Int>()
  span.fill(edit out, from: 9)
  expect out == []
}

test "a copy of runs goes on by itself" {
  var runs = receding_wall().clamp(10, 22).runs()
  expect runs.next() == Run { start: 0, size: 4, coordinate: 10 }
  rest = [Run { start: 4, size: 1, coordinate: 16 }, Run { start: 5, size: 4, coordinate: 22 }]
  expect (copy runs).list() == rest
  expect runs.pixel == 4
  for run in rest { expect runs.next() == run }
  expect runs.next() is none
}

test "filling part of a buffer leaves the rest alone" {
  var out = [-1; 7]
  receding_wall().clamp(10, 22).fill(edit out[2..=4], from: 3)
  expect out == [-1, -1, 10, 16, 22, -1, -1]
}

test "a span that falls through both bounds has a long run at each" {
  runs = case((1000, 1), (-1000, 3), 200).span().clamp(-300, 5).runs(from: 7).list()
  expect runs.size == 88
  expect runs[0] == Run { start: 7, size: 92, coordinate: 5 }
  expect runs[1] == Run { start: 99, size: 1, coordinate: 2 }
  expect runs[86] == Run { start: 184, size: 1, coordinate: -299 }
  expect runs[87] == Run { start: 185, size: 15, coordinate: -300 }
}
