// Why a walk's lanes are sound when it starts.
part of walk

proof fn lane_starts(lane: Lane, course: Course, k: Int, history: [Int]) {
  require can_start(course, history), 0 <= k < width, 0 <= course.pixel <= 1 << 56

  spec pixel = course.pixel + k

  require is_int(history[k]), is_int(history[width + k])
  require lane.quotient == history[width + k] -% course.base,
    lane.change == history[width + k] -% history[k]
  require lane.low.follows(course.line(0), pixel, lane.quotient, lane.change)
  require lane.high.follows(course.line(course.limbs - 1), pixel, lane.quotient, lane.change)

  claim lane.is_sound(course, k)

  (exact, first, last) = (course.exact, course.pixel - history_size, course.pixel - 1)
  (oldest, newest) = (history[0] -% course.base, history[history_size - 1] -% course.base)
  before = history[k] -% course.base
  if course.limbs == 1 {
    lane_proofs.is_small(course, pixel - width, lane.quotient)
    lane_proofs.is_small(course, pixel - 2 * width, before)
  } else {
    stays_between(exact, first, oldest, pixel - width, lane.quotient, last, newest)
    stays_between(exact, first, oldest, pixel - 2 * width, before, last, newest)
  }

  lane_proofs.starts_sound(lane, course, k, oldest, newest)
}
