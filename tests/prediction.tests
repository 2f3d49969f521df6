// Predicting and dividing give the same coordinates, so only a count of the calls that do each can
// tell whether a span was predicted. The claims here count them as the tests run.
import perspective { View }
import /engine/corrections { corrections }
import /engine/rows { Row }
import /engine/walk { Walk }
import /engine/walker { Walker }
import ./model { Case, case }
import ./rays { cast, corner }

type Reading = fill | cursor

table Screen | size: Size {
  small      | 320
  medium     | 640
  large      | 1920
}

data Scene { screen: Screen, is_wide: Bool, is_reversed: Bool }

fn each_scene() -> Scene {
  Scene { screen: each(Screen.all), is_wide: each(false, true), is_reversed: each(false, true) }
}

// A wall with this many texels, whose far end is a tenth farther than its near one.
fn Scene.wall(self, texels: Int) -> Case {
  start = if @is_wide { 1 << 48 } else { 0 }
  near = (start * 10_000, 10_000)
  far = ((start + texels) * 9000, 9000)
  if @is_reversed { case(far, near, @screen.size) } else { case(near, far, @screen.size) }
}

fn is_read_exactly(sample: Case, reading: Reading) -> Bool {
  coordinates = match reading {
    :fill => sample.span().coordinates()
    :cursor => sample.span().cursor().list()
  }

  coordinates == sample.plain(0, sample.size)
}

fn has_exact_runs(sample: Case) -> Bool {
  runs = sample.span().runs().list()
  runs.flat_map(run => List.filled(run.size, run.coordinate)) == sample.plain(0, sample.size)
}

// This moves two or three texels in every eight pixels, so no prediction can miss.
fn reads_a_gentle_wall(scene: Scene, reading: Reading) -> Bool {
  tested claim Walk.step.calls.size == (scene.screen.size - 64) / 8
  tested claim Walker.advance never called

  // A narrow fill also divides its last row, whether or not that's done already.
  tested claim if scene.is_wide {
    Row.divide_wide.calls.size == 8 and Row.divide never called
  } else {
    Row.divide.calls.size == 8 + Int(reading == :fill) and Row.divide_wide never called
  }

  is_read_exactly(scene.wall(scene.screen.size * 3 / 10), reading)
}

fn reads_a_steep_wall(scene: Scene, reading: Reading) -> Bool {
  tested claim Walk.step never called and Walker.advance never called

  is_read_exactly(scene.wall(scene.screen.size * 1000), reading)
}

// The proved limit on corrections would let each run work out a block of its own. Here a texel is
// divided once, and the rest is for the lanes past the last texel and for the span's last block.
fn reads_magnified_runs(scene: Scene) -> Bool {
  tested claim corrections() <= scene.screen.size / 10 + 2 * 65

  has_exact_runs(scene.wall(scene.screen.size / 10))
}

// A block can't tell where its last pixel's run ends, so it gives 63 runs. It takes a division for
// each pixel, and up to two to start from.
fn reads_one_pixel_runs(scene: Scene) -> Bool {
  tested claim corrections() <= scene.screen.size.ceil_div(63) * 66

  has_exact_runs(scene.wall(scene.screen.size * 1000))
}

// These are the counts of a gentle wall that isn't wide, for each of a projection's two spans.
fn reads_a_projection(screen: Screen, is_huge: Bool) -> Bool {
  tested claim Walk.step.calls.size == 2 * (screen.size - 64) / 8
  tested claim Row.divide.calls.size == 2 * 9
  tested claim Row.divide_wide never called and Walker.advance never called

  view = View { width: screen.size, focal_length: screen.size, near: 1 }
  (x, depth) = if is_huge { (4_000_000, 7_999_000) } else { (600, 1000) }
  (first, last) = (corner(-x, depth, 0), corner(x, depth + 90, screen.size * 3 / 10))
  seen = view.project(first, last) else return false
  columns = cast(view, first, last)
  seen.coordinates.coordinates() == columns.map(it => it.coordinate)
    and seen.depths.coordinates() == columns.map(it => it.depth)
}

// The last texel is cut off, and the first is left alone.
fn reads_a_clamped_wall(screen: Screen, reading: Reading) -> Bool {
  tested claim Walk.step.calls.size == (screen.size - 64) / 8

  texels = screen.size * 3 / 10
  sample = Scene { screen, is_wide: false, is_reversed: false }.wall(texels)
  is_read_exactly(sample.clamped((-1, texels - 1)), reading)
}

// Each pixel moves about 1,000 texels, so going by the texels that are left between the bounds
// would work out a block for each run.
fn reads_clamped_runs(screen: Screen) -> Bool {
  tested claim corrections() <= 3 * 66

  size = screen.size * 1000
  span = case((0, 1), (size * 1000, 1), size + 1).span()
  span.clamp(size, size + 100_000).runs().count() == 101
}

test "a gentle wall is predicted after its first block, and not divided" {
  expect reads_a_gentle_wall(each_scene(), each(Reading.all))
}

test "a wall that moves too quickly is divided, with no time lost on predicting" {
  expect reads_a_steep_wall(each_scene(), each(Reading.all))
}

test "runs take about a division for each texel, or for each pixel where those are fewer" {
  scene = each_scene()
  expect reads_magnified_runs(scene) and reads_one_pixel_runs(scene)
}

test "a projection's spans are predicted like any other, however large the scene's units are" {
  expect reads_a_projection(each(Screen.all), each(false, true))
}

test "a clamped wall is predicted like any other" {
  expect reads_a_clamped_wall(each(Screen.all), each(Reading.all))
}

test "a clamped span's runs take no division for the pixels that are past its bounds" {
  expect reads_clamped_runs(each(Screen.all))
}
