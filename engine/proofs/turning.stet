// Why a span that's turned around gives the pixels where its texels end.
import ../bounds { Clamped }
import ../exact { Exact }
import ../ratio { is_below, is_the_quotient, moves_one_way }
import ./integers { line_stays_up }

// The rest of a span of `size`, from pixel `from` on. Its coordinate starts at `base`, which
// clamping didn't change, and has moved by `texels` in `direction` by the last pixel.
pub spec data Turn { span: Clamped, from: Int, size: Int, base: Int, direction: Int, texels: Int }

pub spec fn Turn.is_valid(self) -> Bool {
  0 <= @from < @size <= @span.ratio.steps + 1
    and (@direction == 1 or @direction == -1)
    and @texels >= 1
    and @span.ratio.quotient(@from) == @base
    and @span.has_coordinate(@from, @base)
    and @span.has_coordinate(@size - 1, @texel(@texels))
}

pub spec fn Turn.texel(self, k: Int) -> Int {
  if @direction == 1 { @base + k } else { @base - k }
}

// The turned line. Its quotient at k is how far it is to the last pixel that's within k texels.
pub spec fn Turn.line(self) -> Exact {
  here = @span.ratio.exact().seen_from(@from, @base)
  is_rising = @direction == 1
  Exact {
    numerator: if is_rising { here.denominator - 1 - here.numerator } else { here.numerator },
    numerator_slope: here.denominator,
    denominator: if is_rising {
      here.numerator_slope - here.denominator_slope
    } else {
      -here.numerator_slope
    },
    denominator_slope: -here.denominator_slope,
  }
}

// Says that a pixel's quotient has moved by more than k texels.
spec fn Turn.has_passed(self, k: Int, pixel: Int) -> Bool {
  opaque
  @line().remainder(k, pixel - @from) < 0
}

// Says that `stop` is the first pixel that has moved by more than k texels, or the span's end. The
// last texel goes on to the end, even if the quotient leaves it.
pub spec fn Turn.stops_at(self, k: Int, stop: Int) -> Bool {
  @from <= stop <= @size
    and every pixel in @from..@size { (k < @texels and @has_passed(k, pixel)) == (pixel >= stop) }
}

proof fn passing(turn: Turn, k: Int, pixel: Int) {
  require turn.direction == 1 or turn.direction == -1, 0 <= pixel <= turn.span.ratio.steps

  spec quotient = turn.span.ratio.quotient(pixel)
  claim turn.has_passed(k, pixel)
    == if turn.direction == 1 { quotient > turn.texel(k) } else { quotient < turn.texel(k) }

  exact = turn.span.ratio.exact()
  is_below(
    turn.span.ratio,
    pixel,
    if turn.direction == 1 { turn.base + k + 1 } else { turn.base - k },
  )

  // Turning only regroups the remainder's terms, by texel in place of by pixel.
  prove turn.line().remainder(k, pixel - turn.from)
    == if turn.direction == 1 {
      -1 - exact.remainder(pixel, turn.base + k + 1)
    } else {
      exact.remainder(pixel, turn.base - k)
    }
}

// A pixel shows texel k if it has passed the one before, and not that one.
proof fn shows(turn: Turn, k: Int, pixel: Int) {
  require turn.is_valid(), turn.from <= pixel < turn.size

  spec has_reached = k - 1 < turn.texels and turn.has_passed(k - 1, pixel)
  spec has_left = k < turn.texels and turn.has_passed(k, pixel)
  claim turn.span.has_coordinate(pixel, turn.texel(k)) == (has_reached and not has_left)
  claim if has_left { has_reached }

  // Both are tests of the quotient, which is between those of the first and last pixels.
  passing(turn, k - 1, pixel)
  passing(turn, k, pixel)
  moves_one_way(turn.span.ratio, turn.from, pixel, turn.size - 1)
}

proof fn at_the_ends(turn: Turn, k: Int) {
  require turn.is_valid()
  claim (turn.line().numerator_at(k) < 0) == (k < 0)
  claim if k < turn.texels { turn.line().remainder(k, turn.size - 1 - turn.from) < 0 }

  passing(turn, k, turn.from)
  passing(turn, k, turn.size - 1)
}

// The turned line can be divided at each texel that the span leaves, and its quotient is small.
pub proof fn is_left(turn: Turn, k: Int) {
  require turn.is_valid(), 0 <= k < turn.texels

  spec line = turn.line()
  claim line.denominator_at(k) >= 1
  claim 0 <= line.numerator_at(k) < (turn.size - 1 - turn.from) * line.denominator_at(k)

  at_the_ends(turn, k)
}

// So the first texel's quotient fits in an Int.
pub proof fn can_divide_first(turn: Turn, room: Int, speed: Int) {
  require turn.is_valid(), room == turn.line().numerator, speed == turn.line().denominator
  claim speed >= 1 and 0 <= room < (1 << 63) * speed

  is_left(turn, 0)
  is_under_more(room, turn.size - 1 - turn.from, speed)
}

proof fn is_under_more(room: Int, pixels: Int, speed: Int) {
  require speed >= 1, pixels <= 1 << 63, room < pixels * speed
  claim room < (1 << 63) * speed
}

pub proof fn stops_after(turn: Turn, k: Int, more: Int) {
  require turn.is_valid(), 0 <= k < turn.texels, turn.line().has_quotient(k, more)
  claim 0 <= more < turn.size - 1 - turn.from and turn.stops_at(k, turn.from + 1 + more)

  is_left(turn, k)
}

// Every pixel is past the texel before the first, and none is past the last.
pub proof fn stops_at_an_end(turn: Turn, k: Int) {
  require turn.is_valid(), k < 0 or k >= turn.texels
  claim turn.stops_at(k, if k < 0 { turn.from } else { turn.size })

  at_the_ends(turn, k)
}

// The pixels between two stops in a row, if there are any, are a whole run.
pub proof fn is_a_run(turn: Turn, k: Int, start: Int, stop: Int) {
  require turn.is_valid(), turn.stops_at(k - 1, start), turn.stops_at(k, stop)
  claim start <= stop
  claim if start < stop {
    turn.span.has_run(start, stop, turn.texel(k), turn.size)
      and -(1 << 63) <= turn.texel(k) < 1 << 63
  }

  if stop < turn.size { shows(turn, k, stop) }
  if start < stop {
    shows(turn, k, start)
    shows(turn, k, stop - 1)
  }
}

// The first texel has a pixel at least.
pub proof fn is_first_run(turn: Turn, more: Int) {
  require turn.is_valid(), turn.line().has_quotient(0, more)
  claim turn.span.has_run(turn.from, turn.from + 1 + more, turn.base, turn.size)
  claim turn.from + 1 + more < turn.size

  stops_at_an_end(turn, -1)
  stops_after(turn, 0, more)
  is_a_run(turn, 0, turn.from, turn.from + 1 + more)
}
