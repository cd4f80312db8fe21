import ./bench { Bench, interval }

test "a held key moves the arm until it's let go" {
  var bench = Bench.ready()
  bench.hold("left", 20)
  bench.wait(90ms)
  expect bench.orders == [:start(0)]
  bench.wait(5ms)
  expect bench.orders == [:start(0), :stop(:released)]
}

test "nothing moves until the rhythm has been measured on live repeats of the space bar" {
  var bench = Bench.new(profile.standard())
  bench.hold("left", 40)
  bench.hold("space", 40, age: 1s)
  bench.hold("left", 40)
  expect bench.orders == [:launch, :stop(:startup)] and bench.relay.hold is none
}

test "holding the space bar again measures a new rhythm" {
  var bench = Bench.ready()
  for _ in 0..20 {
    bench.press("space")
    bench.wait(90ms)
  }

  expect bench.relay.hold?.rhythm.interval == 90ms
}

test "any other key stops the arm at once, even if it's late" {
  var bench = Bench.ready()
  bench.hold("left", 20)
  bench.press(each("space", "x", "right", "0", "2"), age: each(0s, 1s))
  bench.wait(5ms)
  expect bench.orders == [:start(0), :stop(:released)]
}

test "a backlog moves nothing, whether it's late or in bunches" {
  var bench = Bench.ready()
  bench.hold("left", 50, age: 201ms)
  for _ in 0..50 {
    for _ in 0..3 { bench.press("left", is_alone: false) }
    bench.wait(40ms)
  }

  expect bench.orders == []
}

test "the other direction starts only when the stop has been confirmed" {
  var bench = Bench.ready()
  bench.hold("left", 10)
  bench.is_answering = false
  bench.hold("right", 10)
  expect bench.orders == [:start(0), :stop(:released)]
  bench.print("STOPPED")
  bench.hold("right", 1)
  expect bench.orders == [:start(0), :stop(:released), :start(1)]
}

test "a start that's refused is stopped, and locks nothing" {
  var bench = Bench.new(Profile { ..profile.standard(), refused: "AT LIMIT*" })
  bench.hold("space", 20)
  bench.is_answering = false
  bench.hold("left", 5)
  bench.is_answering = true
  bench.print("AT LIMIT x=-500")
  bench.hold("left", 30)
  bench.hold("right", 5)
  expect bench.orders[2..] == [:start(0), :stop(:start_refused), :start(1)]
}

test "nothing is typed before the console says that it's ready" {
  var bench = Bench.new(Profile { ..profile.standard(), ready: "arm>" })
  bench.wait(1s)
  bench.print("loading")
  bench.wait(1s)
  expect bench.orders == [:launch]
  bench.relay.receive(each("arm> ", "welcome to arm>\n"))
  bench.wait(5ms)
  expect bench.orders == [:launch, :stop(:startup)]
}

test "Ctrl-C stops the arm and hangs up, even if it's late" {
  var bench = Bench.ready()
  bench.hold("left", 10)
  bench.press("ctrl+c", age: 1s)
  bench.hold("left", 10)
  expect bench.orders == [:start(0), :stop(:quit), :hang_up]
}

const escalation: List<Order> = [:start(0), :stop(:released), :interrupt]

test "after an unacknowledged stop, movement keys are ignored until Ctrl-R and Enter" {
  var bench = Bench.locked()
  for move in profile.standard().moves { bench.hold("{move.key}", 20) }
  bench.hold("ctrl+r", 1)
  expect bench.orders == escalation
  bench.hold("enter", 1)
  bench.hold("right", 10)
  expect bench.orders == escalation + [:stop(:reset), :start(1)]
}

test "other keys don't reset, nor does a key that's leaned on" {
  var bench = Bench.locked()
  keys = each("enter", "ctrl+r", "enter ctrl+r", "ctrl+r left enter", "ctrl+r space enter")
  for key in keys.words() { bench.hold(key, 20) }
  expect bench.relay.interlock.fault == :stop_unacknowledged
}

test "keys that could have been typed before their prompt don't reset" {
  var bench = Bench.locked()
  (reset_age, confirm_age) = each((100ms, 0s), (0s, 100ms), (1s, 1s))
  bench.hold("ctrl+r", 1, reset_age)
  bench.hold("enter", 1, confirm_age)
  expect bench.relay.interlock.fault == :stop_unacknowledged
}

test "a reset can't cut the escalation short" {
  var bench = Bench.ready()
  bench.hold("left", 10)
  bench.is_answering = false
  bench.wait(700ms)
  for key in ["ctrl+r", "enter"] { bench.hold(key, 1) }
  bench.wait(500ms)
  expect bench.orders == escalation + [:hang_up] and bench.relay.interlock.fault is not none
}

test "a digit that's late or came in a bunch may shorten the step, but never lengthens it" {
  shortest_first = ["1", "2", "3", "0"]
  (first, then) = (each(0..4), each(0..4))
  (age, is_alone) = (each(200ms, 201ms), each(true, false))
  var bench = Bench.ready()
  bench.press(shortest_first[first])
  bench.press(shortest_first[then], age, is_alone)
  expected = if age == 200ms and is_alone { then } else { min(first, then) }
  expect "{bench.relay.stepper.chosen}" == shortest_first[expected]
}

test "other keys leave the choice as it was" {
  var bench = Bench.ready()
  bench.press("2")
  bench.hold(each("4", "9", "alt+1", "x", "space"), 20)
  expect bench.relay.stepper.chosen == 2
}

test "a digit counts while locked and cancels a reset, and the choice outlasts the console" {
  var bench = Bench.locked()
  for key in ["ctrl+r", "2", "enter"] { bench.hold(key, 1) }
  expect bench.relay.interlock.fault is not none and bench.relay.stepper.chosen == 2

  bench.relay.hear(:ended)
  for key in ["ctrl+r", "enter"] { bench.hold(key, 1) }
  expect bench.orders == escalation + [:launch, :stop(:startup)] and bench.relay.stepper.chosen == 2
}

const one_step: List<Order> = [:start(0), :stop(:step_over)]

test "another key, even a late one, lets a step's key make another" {
  var bench = Bench.ready()
  bench.press("1")
  bench.hold("left", 30)
  bench.press(each("x", "1", "right"), age: each(0s, 1s))
  bench.hold("left", 30)
  expect bench.orders == one_step + one_step
}

test "a click stops a step, but isn't letting go" {
  var bench = Bench.ready()
  bench.press("3")
  bench.hold("left", 6)
  bench.relay.press(Press { key: none, arrived: bench.now, typed_after: bench.now, is_alone: true })
  bench.hold("left", 30)
  expect bench.orders == [:start(0), :stop(:released)]
}

test "a request to suspend stops the arm, though its key is held, and waits for the confirmation" {
  var bench = Bench.ready()
  bench.hold("left", 10)
  bench.is_answering = false
  bench.relay.ask_to_suspend()
  bench.wait(5ms)
  expect bench.orders == [:start(0), :stop(:released)]
  bench.hold("left", 10)
  expect not bench.relay.can_suspend()

  bench.print("STOPPED")
  bench.hold("left", 10)
  expect bench.relay.can_suspend() and bench.orders.size == 2

  bench.is_answering = true
  bench.suspend(1m)
  bench.hold("right", 10)
  expect bench.orders[2..] == [:start(1)]
  expect bench.relay.journal.rows is [row] and row.overrun() < 500ms
}

test "a request to suspend waits for the whole escalation, and the lock outlasts it" {
  var bench = Bench.ready()
  bench.hold("left", 10)
  bench.is_answering = false
  bench.relay.ask_to_suspend()
  for _ in 0..400 {
    bench.wait(5ms)
    expect not bench.relay.can_suspend()
  }

  bench.relay.hear(:ended)
  bench.wait(5ms)
  bench.suspend(1m)
  bench.hold("left", 10)
  expect bench.orders == escalation + [:hang_up, :kill] and bench.relay.interlock.fault is not none
}

test "a request to suspend waits for a new console's first stop" {
  var bench = Bench.new(profile.standard())
  bench.is_answering = false
  bench.relay.ask_to_suspend()
  for _ in 0..400 {
    expect not bench.relay.can_suspend()
    bench.wait(5ms)
  }

  bench.print("STOPPED")
  expect bench.relay.can_suspend()
}

test "keys that were meant for the shell choose no step and reset nothing, but Ctrl-C quits" {
  var bench = Bench.locked()
  bench.hold("2", 1)
  bench.relay.ask_to_suspend()
  for key in ["0", "1", "ctrl+r", "enter"] { bench.hold(key, 1) }
  expect bench.relay.stepper.chosen == 2 and bench.relay.interlock.fault is not none
  expect bench.relay.can_suspend()

  bench.press("ctrl+c")
  expect bench.relay.interlock.is_quitting and not bench.relay.can_suspend()
}

test "suspending cancels a reset that's waiting for Enter" {
  var bench = Bench.locked()
  bench.hold("ctrl+r", 1)
  bench.relay.ask_to_suspend()
  bench.suspend(3s)
  bench.hold("enter", 1)
  expect bench.relay.interlock.fault is not none
  for key in ["ctrl+r", "enter"] { bench.hold(key, 1) }
  expect bench.relay.interlock.fault is none
}

test "a step's key that's held through a suspension makes no other step" {
  var bench = Bench.ready()
  bench.press("1")
  bench.hold("left", 10)
  bench.relay.ask_to_suspend()
  bench.hold("left", 10)
  bench.suspend(3s)
  bench.wait(interval)
  bench.hold("left", 30)
  expect bench.orders == one_step

  bench.wait(500ms)
  bench.hold("left", 30)
  expect bench.orders == one_step + one_step
}

test "Ctrl-Z counts even if it's late or came in a bunch, while locked or with no rhythm" {
  var bench = each(Bench.new(profile.standard()), Bench.ready(), Bench.locked())
  bench.press("ctrl+z", age: each(0s, 1h), is_alone: each(true, false))
  bench.wait(50ms)
  expect bench.relay.can_suspend()
}
