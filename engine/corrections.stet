// Counts the corrections that a call makes, from the calls that make them.
import ./reciprocal
import ./rows { Row, width }
import ./walk { Walk }
import ./walker { Walker }

// A step of a walk and the division of a row each count as a correction for every lane, whether or
// not the lane needs one. Each of these functions, or the one that it calls for a lane, claims that
// it moves a quotient by one at most.
pub spec fn corrections() -> Int {
  width * (Walk.step.calls.size + Row.divide.calls.size + Row.divide_wide.calls.size)
    + Walker.corrected.calls.size
    + reciprocal.settle.calls.size
}
