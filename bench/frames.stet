// Times a software renderer's frames, each of 20,000 spans that are made and read once. Give it a
// number of frames, and optionally "fill", "cursor" or "runs" to draw only the spans read that way.
import perspective { Endpoint, Span }
import random

const screen_width = 1920
const spans_per_frame = 20_000

type Reading = fill | cursor | runs

data Stroke { first: Endpoint, last: Endpoint, size: Size, from: Size, reading: Reading }

fn any_size(edit rng: random.Rng) -> Size {
  match rng.below(100) {
    0..=69 => 4 + rng.below(61)
    70..=94 => 65 + rng.below(436)
    else => 501 + rng.below(screen_width - 500)
  }
}

fn whole(x: F64) -> Int { x.to_int() else panic("a scene's numbers fit in an Int") }

fn any_stroke(edit rng: random.Rng) -> Stroke {
  size = any_size(edit rng)
  texels_per_pixel = (6.0 * rng.float() - 4.0).exp2()
  is_fixed_point = rng.below(3) == 0
  unit = if is_fixed_point { 65_536.0 } else { 1.0 }
  start = (8192.0 * rng.float() - 4096.0) * unit
  end = start + texels_per_pixel * F64(size) * unit * F64(2 * rng.below(2) - 1)

  // The denominators are 1/z. A wide span's are as large as its numerators leave room for.
  is_wide = rng.below(20) == 0
  room = F64(1 << 62) / (max(start.abs(), end.abs()) + 1.0)
  near = if is_wide { room } else { (12.0 + 8.0 * rng.float()).exp2() }
  far = near / (1.0 + 19.0 * rng.float())
  (left, right) = if rng.below(2) == 0 { (near, far) } else { (far, near) }

  is_magnified = not is_fixed_point and texels_per_pixel <= 0.5
  Stroke {
    first: Endpoint { numerator: whole(start * left.floor()), denominator: whole(left) },
    last: Endpoint { numerator: whole(end * right.floor()), denominator: whole(right) },
    size,
    from: if rng.below(4) == 0 { 1 + rng.below(size - 1) } else { 0 },
    reading: if rng.below(2) == 0 { :fill } else if is_magnified { :runs } else { :cursor },
  }
}

// Returns the sum of every coordinate, which stands in for looking up the texels.
fn draw(strokes: [Stroke], edit line: [Int]) -> Int {
  var total = 0
  for stroke in strokes {
    span = Span.new(stroke.first, stroke.last, stroke.size)
    match stroke.reading {
      :fill => {
        edit visible = line[stroke.from..stroke.size]
        span.fill(edit visible, stroke.from)
        for coordinate in visible { total = total +% coordinate }
      }
      :cursor => for coordinate in span.cursor(stroke.from) { total = total +% coordinate }
      :runs => for run in span.runs(stroke.from) { total = total +% run.coordinate *% run.size }
    }
  }

  total
}

fn main() {
  args = Env.args()
  frames = args.first()?.to_int() else 1000
  only = args.get(1).map(name => Reading.from_name("{name}") else panic("no such reading"))
  var rng = random.new(1), strokes = List<Stroke>(), line = List.filled(screen_width, 0)
  var total = 0, pixels = 0, drawing = 0s
  for _ in 0..frames {
    strokes.clear()
    for _ in 0..spans_per_frame {
      stroke = any_stroke(edit rng)
      if only is none or only == stroke.reading { strokes.push(stroke) }
    }

    pixels += strokes.sum(stroke => stroke.size - stroke.from)
    start = Clock.monotonic()
    total = total +% draw(strokes, edit line)
    drawing += Clock.monotonic() - start
  }

  Console.print("{pixels} pixels, whose coordinates add up to {total}")
  Log.line("{drawing.micros() / frames} us a frame")
}
