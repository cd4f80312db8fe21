// Keeps the trainee's choice of step, and allows one step for each hold.
import ./hold { Grip, Move }
import ./keyboard { Press }
import ./profile { Digit }
import ./rhythm { Rhythm }

// The most of a silence that the terminal has to vouch for. It's what is left of half a second when
// the next key may be 200 ms old, and even the slowest rhythm leaves no longer gap.
const ample_silence = 300ms

pub type Stepper {
  pub readonly chosen: Digit = 0,
  // The move whose key has begun a step, and may have been down ever since. Only another key or a
  // silence at the keyboard clears it, since a stall would otherwise turn one hold into two steps.
  pub readonly spent: Move? = none,
  // When the last key arrived, however late it was. It wasn't typed after this.
  pub readonly last_key_at: Duration = 0s,
  // A sequence has been cut off since the spent key last came whole. Its rest reads as other keys.
  // See framing.stet.
  pub readonly doubts_other_keys: Bool = false,
}

pub fn Stepper.new() -> Stepper { Stepper {} }

// A digit that isn't live may shorten the step, but not lengthen it. Off counts as the longest.
pub fn Stepper.choose(edit self, digit: Digit, is_live: Bool) {
  is_shorter = digit != 0 and (@chosen == 0 or digit < @chosen)
  if is_live or is_shorter { @chosen = digit }
}

// Call it at each start, whether or not that's a step.
pub fn Stepper.start(edit self, move: Move) {
  @spent = if @chosen == 0 { none } else { move }
  @doubts_other_keys = false
}

// A spent key still keeps its step going, but can't start anything.
pub fn Stepper.weaken(self, grip: Grip) -> Grip {
  Grip { ..grip, is_firm: grip.is_firm and @spent != grip.move }
}

// `move` is the one that the key is for, if any.
pub fn Stepper.press(edit self, press: Press, move: Move?, rhythm: Rhythm) {
  @notice_silence(press.typed_after, press.arrived, rhythm)

  // A key goes on repeating through a click or a paste, but not once another key has gone down.
  if press.key is none and not press.may_be_front { return }

  @last_key_at = press.arrived
  if press.may_be_front {
    @doubts_other_keys = true
  } else if move == @spent {
    if press.is_alone { @doubts_other_keys = false }
  } else if not @doubts_other_keys {
    @spent = none
  }
}

// Call it when keys may have gone to the shell, since a spent key's repeats could be among them.
pub fn Stepper.restart_silence(edit self, now: Duration) { @last_key_at = now }

// Every key that was typed before `read_until` has arrived. Only a silence before then is known to
// have been at the keyboard, and not in the link.
pub fn Stepper.notice_silence(edit self, read_until: Duration?, now: Duration, rhythm: Rhythm) {
  vouched = (read_until else return) - @last_key_at
  gap = rhythm.release_gap()
  if now - @last_key_at > gap and vouched > min(gap, ample_silence) { @spent = none }
}
