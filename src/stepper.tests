import extra/tui { Keystroke }
import ./rhythm { Interval }

fn repeat(arrived: Duration, age: Duration) -> Press {
  Press { key: Keystroke { key: :left }, arrived, typed_after: arrived - age, is_alone: true }
}

// Movement 0's key has begun a step, and last repeated at 1 s.
fn stepped(rhythm: Rhythm) -> Stepper {
  var stepper = Stepper.new()
  stepper.choose(1, true)
  stepper.press(repeat(1s, 0s), 0, rhythm)
  stepper.start(0)
  stepper
}

test "at any rhythm, half a second off the key is letting go, and a missing repeat isn't" (
  interval: Interval,
) {
  rhythm = Rhythm { interval }
  var let_go = stepped(rhythm), held = stepped(rhythm)
  let_go.press(repeat(1500ms, each(0s, 199ms)), 0, rhythm)
  held.press(repeat(1s + interval * 2, 0s), 0, rhythm)
  expect let_go.spent is none and held.spent == 0
}

test "no silence is letting go until the terminal has vouched for it" (interval: Interval) {
  rhythm = Rhythm { interval }
  var stepper = stepped(rhythm)
  stepper.notice_silence(none, 1h, rhythm)
  stepper.notice_silence(1s + interval * 3 / 2, 1h, rhythm)
  expect stepper.spent == 0
  stepper.notice_silence(1500ms, 1h, rhythm)
  expect stepper.spent is none
}
