// Makes the engine's spans for its tests, from a (numerator, denominator) at each end.
import ./ratio { Ends, Ratio, Steps }

pub fn ends_of(first: (Int, Int), last: (Int, Int), steps: Steps) -> Ends {
  Ends {
    first_numerator: first.0,
    first_denominator: first.1,
    last_numerator: last.0,
    last_denominator: last.1,
    steps,
  }
}

pub fn ratio_of(first: (Int, Int), last: (Int, Int), steps: Steps) -> Ratio {
  ends_of(first, last, steps).to_ratio()
}
