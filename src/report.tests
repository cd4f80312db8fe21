import ./bench { Bench }
import ./profile { MoveEntry }
import ./view

test "each movement's overrun runs from its last repeat to its confirmed stop" {
  var bench = Bench.ready()
  bench.hold("left", 29)
  bench.wait(1s)
  bench.hold("w", 54)
  bench.is_answering = false
  bench.wait(360ms)
  bench.print("STOPPED")
  bench.wait(1s)
  bench.hold("left", 3, age: 1s)
  bench.press("left", is_alone: false)
  expect text(bench.relay, :by_answers) == """
    Keyboard: a repeat every 40 ms, so 130 ms of silence is a release.
    Terminal: it answers, so every key's age is checked.
    Movement keys discarded: 3 late, 1 bunched.

     Start  Move     Held  Overrun  Distance  Stop
    0.93 s  left   0.99 s   140 ms    7.0 mm  confirmed
    3.08 s  raise  2.00 s   405 ms    8.1 mm  confirmed

    Longest overrun: raise, by 405 ms or 8.1 mm (confirmed).

    """
}

test "an escalation is reported step by step, and its stop as not confirmed" {
  var bench = Bench.ready()
  bench.hold("left", 29)
  bench.is_answering = false
  bench.wait(1700ms)
  bench.relay.hear(:ended)
  bench.wait(1s)
  for key in ["ctrl+r", "enter"] { bench.hold(key, 1) }
  expect text(bench.relay, :by_answers).cut_text("\n\n").1 == """
     Start  Move    Held  Overrun  Distance  Stop
    0.93 s  left  0.99 s  1745 ms   87.3 mm  NOT CONFIRMED, console ended

    Longest overrun: left, by 1745 ms or 87.3 mm (NOT CONFIRMED, console ended).

    Incidents:
        2.56 s  typed the interrupt key
        2.56 s  locked, as a stop wasn't acknowledged
        3.06 s  hung up
        3.56 s  killed the console
        4.71 s  reset by the trainee

    """
}

test "a stop that needed the interrupt key says so" {
  expect text(Bench.locked().relay, :by_answers).contains("mm  confirmed after the interrupt key\n")
}

test "holding the key again while a stop is pending doesn't shorten the overrun" {
  var bench = Bench.ready()
  bench.hold("left", 10)
  bench.is_answering = false
  bench.wait(160ms)
  bench.hold("left", 10)
  bench.print("STOPPED")
  bench.wait(5ms)
  expect bench.relay.journal.rows[0].overrun() == 605ms
}

test "a session with no movements says so" {
  expect text(Bench.new(profile.standard()).relay, :by_answers)
    .ends_with("\n\nThe arm wasn't moved.\n")
}

test "a session with steps has a column for them" {
  var words = Profile { ..profile.standard(), steps: [0.5, 20.0] }
  words.moves[1] = MoveEntry { ..words.moves[1], speed: 10.0, unit: "deg" }
  var bench = Bench.new(words)
  bench.hold("space", 20)
  for (digit, key) in [("1", "right"), ("2", "w"), ("0", "left")] {
    bench.press(digit)
    bench.hold(key, 10)
    bench.wait(1s)
  }

  expect text(bench.relay, :by_answers).cut_text("\n\n").1 == """
     Start  Move   Step                Held  Overrun  Distance  Stop
    0.93 s  right  0.5 deg           0.05 s     5 ms   0.1 deg  confirmed
    2.33 s  raise  20 mm, cut short  0.23 s   140 ms    2.8 mm  confirmed
    3.73 s  left   -                 0.23 s   140 ms    7.0 mm  confirmed

    Longest overrun: raise, by 140 ms or 2.8 mm (confirmed).

    """
}

test "a late acknowledgment that the moves share makes a step full" {
  shared = profile.standard().moves.map(move => MoveEntry { ..move, started: "OK" })
  var bench = Bench.new(Profile { ..profile.standard(), moves: shared })
  bench.hold("space", 20)
  bench.press("1")
  bench.is_answering = false
  bench.hold("right", 10)
  bench.print("OK\r\nSTOPPED")
  bench.wait(5ms)
  expect text(bench.relay, :by_answers).contains("right  1 mm  0.02 s")
}

test "a step that a frozen relay ends late has the excess as its overrun" {
  (last_words, row) =
    each(("", "5 mm  0.10 s  1945 ms"), ("STOPPED", "5 mm, cut short  0.00 s  2045 ms"))
  var bench = Bench.ready()
  bench.press("2")
  bench.hold("left", 4)
  bench.now += 2s
  bench.print(last_words)
  bench.wait(10ms)
  expect text(bench.relay, :by_answers).contains(row)
}

test "a suspension is reported with both of its times, unless it couldn't take place" {
  var bench = Bench.ready()
  for _ in 0..2 {
    bench.relay.ask_to_suspend()
    bench.suspend(3s)
    bench.relay.ask_to_suspend()
    bench.wait(1s)
    bench.relay.resume(bench.now)
  }

  expect text(bench.relay, :by_answers).cut_text("moved.\n\n").1 == """
    Incidents:
        0.80 s  suspended
        3.80 s  resumed
        4.80 s  suspended
        7.80 s  resumed

    """
}

// Returns a bench whose moves all have this speed, and whose arm has overrun to the left by 140 ms
// and then `delay`.
fn overrun_at(speed: F64, unit: Str, delay: Duration = 0s) -> Bench {
  moves = profile.standard().moves.map(move => MoveEntry { ..move, speed, unit })
  var bench = Bench.new(Profile { ..profile.standard(), moves })
  bench.hold("space", 20)
  bench.hold("left", 10)
  bench.is_answering = false
  bench.wait(95ms + delay)
  bench.print("STOPPED")
  bench.wait(5ms)
  bench
}

test "the slower the move, the more decimals its overrun has, in the report and on the screen" {
  (speed, unit, delay, shown) = each(
    (0.05, "m", 500ms, "0.0320 m"),
    (0.02, "m", 0s, "0.0028 m"),
    (10.0, "deg", 0s, "1.4 deg"),
    (5.0, "deg", 0s, "0.70 deg"),
    (0.5, "deg", 0s, "0.070 deg"),
    (50.0, "mm", 0s, "7.0 mm"),
  )

  bench = overrun_at(speed, unit, delay)
  printed = text(bench.relay, :by_answers)
  expect printed.contains("ms  {shown.pad_start(8)}  confirmed")
    and printed.contains(" or {shown} (")
  expect view.frame(bench.relay, :by_answers, (80, 24)).text().contains(" or {shown} (")
}

test "a step in meters reads as the profile gave it" {
  moves = profile.standard().moves.map(move => MoveEntry { ..move, speed: 0.05, unit: "m" })
  var bench = Bench.new(Profile { ..profile.standard(), moves, steps: [0.001, 0.005, 0.02] })
  bench.hold("space", 20)
  bench.press("2")
  bench.hold("left", 10)
  expect text(bench.relay, :by_answers).contains("left  0.005 m  0.10 s")
}

// A speed's three digits, and the power of ten of the first. A profile's speeds go up to 1e9.
type Digits = Int where 100 <= it <= 999
type Power = Int where -12 <= it <= 8

test "in any unit, a distance is right to within 5 ms of travel, as far as nine decimals allow" (
  digits: Digits,
  power: Power,
) {
  speed = "{each(100, 999, digits)}e{power - 2}".to_float() else panic("it's a number")
  printed = text(overrun_at(speed, "u").relay, :by_answers)
  (_, some(rest)) = printed.cut_text(" ms or ") else panic("no overrun")
  shown = rest.cut(' ').0
  expect shown.cut('.').1?.size == (2 - power).clamp(1, 9)
  expect shown.to_float() is some(far) and (far - speed * 0.14).abs() <= max(speed * 0.005, 5.1e-10)
}
