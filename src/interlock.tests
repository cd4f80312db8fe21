const timeouts = Timeouts { startup: 5s, reply: 500ms }
const left = Grip { move: 0, seen_at: 0s, down_at: 0s, is_firm: true }
const right = Grip { move: 1, seen_at: 0s, down_at: 0s, is_firm: true }

fn at_rest() -> Interlock {
  var interlock = Interlock.new(timeouts)
  _ = interlock.decide(none, 0s)
  interlock.hear(:ready)
  _ = interlock.decide(none, 0s)
  interlock.hear(:stopped)
  interlock
}

fn moving_left() -> Interlock {
  var interlock = at_rest()
  _ = interlock.decide(left, 0s)
  interlock.hear(:moving(0))
  interlock
}

// The stop was typed at 1s, and the interrupt key at 1.5s.
fn interrupted() -> Interlock {
  var interlock = moving_left()
  _ = interlock.decide(none, 1s)
  _ = interlock.decide(none, 1500ms)
  interlock
}

test "nothing moves until a new console has confirmed a stop" {
  var interlock = Interlock.new(timeouts)
  expect interlock.decide(left, 0s) == :launch and interlock.decide(left, 1s) is none
  interlock.hear(:ready)
  expect interlock.decide(left, 1s) == :stop(:startup) and interlock.decide(left, 5999ms) is none
  interlock.hear(:stopped)
  expect interlock.decide(left, 6s) == :start(0)
}

test "a grip that isn't firm keeps a movement going, but doesn't start one" {
  var resting = at_rest(), moving = moving_left()
  expect resting.decide(Grip { ..left, is_firm: false }, 1s) is none
  expect moving.decide(Grip { ..left, is_firm: false }, 1s) is none
  expect moving.decide(none, 1s) == :stop(:released)
}

test "reversing waits for the stop to be confirmed" {
  var interlock = moving_left()
  expect interlock.decide(right, 1s) == :stop(:released)
  expect interlock.decide(right, 1499ms) is none
  interlock.hear(:stopped)
  expect interlock.decide(right, 1499ms) == :start(1)
}

test "an unacknowledged stop escalates to the interrupt key, a hang-up and a kill" {
  var interlock = moving_left()
  _ = interlock.decide(none, 1s)
  for i, order in [Order.interrupt, :hang_up, :kill] {
    expect interlock.decide(left, 1499ms + 500ms * i) is none and not interlock.can_reset()
    expect interlock.decide(left, 1500ms + 500ms * i) == order
  }

  interlock.hear(:ended)
  expect interlock.decide(left, 1h) is none and interlock.fault == :stop_unacknowledged
  interlock.reset()
  expect interlock.decide(left, 1h) == :launch
}

test "a late acknowledgment ends the escalation, but not the lock" {
  var interlock = interrupted()
  interlock.hear(:stopped)
  expect interlock.decide(left, 1h) is none and interlock.can_reset()
  interlock.reset()
  expect interlock.decide(left, 1h) == :stop(:reset)
  interlock.hear(:stopped)
  expect interlock.decide(left, 1h) == :start(0)
}

test "an unacknowledged start is stopped, and not tried again until the key is let go" {
  var interlock = at_rest()
  _ = interlock.decide(left, 1s)
  expect interlock.decide(left, 1500ms) == :stop(:start_overdue)
  interlock.hear(:moving(0))
  interlock.hear(:stopped)
  expect interlock.decide(left, 2s) is none and interlock.decide(none, 3s) is none
  expect interlock.decide(left, 4s) == :start(0)
}

test "no stop is confirmed until the start before it has been answered" {
  var interlock = at_rest()
  _ = interlock.decide(left, 0s)
  expect interlock.decide(right, 100ms) == :stop(:released)
  interlock.hear(:stopped)
  expect interlock.decide(right, 250ms) is none
  interlock.hear(:moving(0))
  expect interlock.decide(right, 450ms) is none
  interlock.hear(:stopped)
  expect interlock.decide(right, 550ms) == :start(1)
}

test "a console that only prints its status, and never gets to the start, is hung up" {
  var interlock = at_rest()
  _ = interlock.decide(left, 0s)
  for i, order in [Order.stop(:start_overdue), :interrupt, :hang_up] {
    interlock.hear(:stopped)
    expect interlock.decide(left, 500ms * (i + 1)) == order
  }

  // The next console owes no answer.
  interlock.hear(:ended)
  interlock.reset()
  _ = interlock.decide(none, 2s)
  interlock.hear(:ready)
  _ = interlock.decide(none, 2s)
  interlock.hear(:stopped)
  expect interlock.decide(right, 2s) == :start(1)
}

test "an arm that stops by itself, or goes the wrong way, isn't started again by the same hold" {
  (reply, reason) = each((Reply.stopped, StopReason.console_stopped), (:moving(1), :wrong_way))
  var interlock = moving_left()
  interlock.hear(reply)
  interlock.hear(:stopped)  // This came before the stop was typed, so it doesn't count.
  expect interlock.decide(left, 1s) == :stop(reason) and interlock.phase is :stopping
  interlock.hear(:stopped)
  expect interlock.decide(left, 2s) is none
}

test "motion that nobody asked for is stopped" {
  var interlock = at_rest()
  interlock.hear(:moving(1))
  expect interlock.decide(none, 1s) == :stop(:motion_at_rest)
}

test "a console that never gets ready, or that disconnects, is hung up" {
  var slow = Interlock.new(timeouts), lost = moving_left()
  _ = slow.decide(none, 0s)
  expect slow.decide(none, 5s) == :hang_up and slow.fault == :never_ready
  lost.hear(:disconnected)
  expect lost.decide(left, 1s) == :hang_up and lost.fault == :console_lost
}

test "a console that goes away while the arm moves, or a stop waits, locks the keys" {
  var interlock = moving_left()
  if each(false, true) { expect interlock.decide(none, 1s) == :stop(:released) }
  if each(false, true) {
    interlock.hear(:disconnected)
    interlock.hear(:stopped)  // Its last words confirm nothing.
    expect interlock.decide(left, 1s) == :hang_up and not interlock.can_reset()
  }

  interlock.hear(:ended)
  expect interlock.decide(left, 1h) is none and interlock.fault == :console_lost
}

test "quitting stops the arm before it hangs up" {
  var interlock = moving_left()
  interlock.quit()
  expect interlock.decide(left, 1s) == :stop(:quit)
  interlock.hear(:stopped)
  expect interlock.decide(left, 1s) == :hang_up and not interlock.is_finished()
  interlock.hear(:ended)
  expect interlock.is_finished() and interlock.fault is none
}
