// Keeps the trainee's choice of step.
import ./profile { Digit }

pub type Stepper { pub readonly chosen: Digit = 0 }

pub fn Stepper.new() -> Stepper { Stepper {} }

// A digit that isn't live may shorten the step, but not lengthen it. Off counts as the longest.
pub fn Stepper.choose(edit self, digit: Digit, is_live: Bool) {
  is_shorter = digit != 0 and (@chosen == 0 or digit < @chosen)
  if is_live or is_shorter { @chosen = digit }
}
