// Predicting and dividing give the same coordinates, so only a count of the calls that do each can
// tell whether a span was predicted. The claims here count them as the tests run.
import /engine/rows { Row }
import /engine/walk { Walk }
import /engine/walker { Walker }
import ./model { case }

type Reading = fill | cursor

table Screen | size: Size {
  small      | 320
  medium     | 640
  large      | 1920
}

data View { reading: Reading, screen: Screen, is_wide: Bool, is_reversed: Bool }

fn each_view() -> View {
  View {
    reading: each(Reading.all),
    screen: each(Screen.all),
    is_wide: each(false, true),
    is_reversed: each(false, true),
  }
}

// Reads a wall with this many texels, whose far end is a tenth farther than its near one.
fn View.is_read_exactly(self, texels: Int) -> Bool {
  start = if @is_wide { 1 << 48 } else { 0 }
  near = (start * 10_000, 10_000)
  far = ((start + texels) * 9000, 9000)
  sample = if @is_reversed { case(far, near, @screen.size) } else { case(near, far, @screen.size) }
  coordinates = match @reading {
    :fill => sample.span().coordinates()
    :cursor => sample.span().cursor().list()
  }

  coordinates == sample.plain(0, sample.size)
}

// This moves two or three texels in every eight pixels, so no prediction can miss.
fn reads_a_gentle_wall(view: View) -> Bool {
  tested claim Walk.step.calls.size == (view.screen.size - 64) / 8
  tested claim Walker.advance never called

  // A narrow fill also divides its last row, whether or not that's done already.
  tested claim if view.is_wide {
    Row.divide_wide.calls.size == 8 and Row.divide never called
  } else {
    Row.divide.calls.size == 8 + Int(view.reading == :fill) and Row.divide_wide never called
  }

  view.is_read_exactly(view.screen.size * 3 / 10)
}

fn reads_a_steep_wall(view: View) -> Bool {
  tested claim Walk.step never called and Walker.advance never called

  view.is_read_exactly(view.screen.size * 1000)
}

test "a gentle wall is predicted after its first block, and not divided" {
  expect reads_a_gentle_wall(each_view())
}

test "a wall that moves too quickly is divided, with no time lost on predicting" {
  expect reads_a_steep_wall(each_view())
}
