import ./bench { Bench }

test "each movement's overrun runs from its last repeat to its confirmed stop" {
  var bench = Bench.ready()
  bench.hold("left", 29)
  bench.wait(1s)
  bench.hold("w", 54)
  bench.is_answering = false
  bench.wait(360ms)
  bench.print("STOPPED")
  bench.wait(1s)
  bench.hold("left", 3, age: 1s)
  bench.press("left", is_alone: false)
  expect text(bench.relay, :by_answers) == """
    Keyboard: a repeat every 40 ms, so 130 ms of silence is a release.
    Terminal: it answers, so every key's age is checked.
    Movement keys discarded: 3 late, 1 bunched.

     Start  Move     Held  Overrun  Distance  Stop
    0.93 s  left   0.99 s   140 ms    7.0 mm  confirmed
    3.08 s  raise  2.00 s   405 ms    8.1 mm  confirmed

    Longest overrun: raise, by 405 ms or 8.1 mm (confirmed).

    """
}

test "an escalation is reported step by step, and its stop as not confirmed" {
  var bench = Bench.ready()
  bench.hold("left", 29)
  bench.is_answering = false
  bench.wait(1700ms)
  bench.relay.hear(:ended)
  bench.wait(1s)
  for key in ["ctrl+r", "enter"] { bench.hold(key, 1) }
  expect text(bench.relay, :by_answers).cut_text("\n\n").1 == """
     Start  Move    Held  Overrun  Distance  Stop
    0.93 s  left  0.99 s  1745 ms   87.3 mm  NOT CONFIRMED, console ended

    Longest overrun: left, by 1745 ms or 87.3 mm (NOT CONFIRMED, console ended).

    Incidents:
        2.56 s  typed the interrupt key
        2.56 s  locked, as a stop wasn't acknowledged
        3.06 s  hung up
        3.56 s  killed the console
        4.71 s  reset by the trainee

    """
}

test "a stop that needed the interrupt key says so" {
  expect text(Bench.locked().relay, :by_answers).contains("mm  confirmed after the interrupt key\n")
}

test "holding the key again while a stop is pending doesn't shorten the overrun" {
  var bench = Bench.ready()
  bench.hold("left", 10)
  bench.is_answering = false
  bench.wait(160ms)
  bench.hold("left", 10)
  bench.print("STOPPED")
  bench.wait(5ms)
  expect bench.relay.journal.movements[0].overrun() == 605ms
}

test "a session with no movements says so" {
  expect text(Bench.new(profile.standard()).relay, :by_answers)
    .ends_with("\n\nThe arm wasn't moved.\n")
}
