import ./bench { Bench }
import ./profile { MoveEntry, Profile }

fn top(bench: Bench) -> Text {
  frame(bench.relay, :by_answers, (80, 2)).text().lines().map(line => line.trim()).join(" | ")
}

test "the top of the screen follows a movement" {
  var bench = Bench.new(profile.standard())
  expect top(bench) == "CONNECTING | Waiting for the console."
  bench.wait(1s)
  expect top(bench) == "AT REST | Hold down the space bar until its rhythm has been measured."
  bench.hold("space", 20)
  expect top(bench) == "AT REST | Hold a movement key to move."
  bench.hold("w", 10)
  expect top(bench) == "MOVING: raise | Let go to stop."
  bench.is_answering = false
  bench.wait(200ms)
  expect top(bench) == "STOPPING | Waiting for the console to confirm."
  bench.wait(500ms)
  expect top(bench).ends_with("| The arm may be moving. Trying the interrupt key.")
}

test "the screen offers Ctrl-Z, and says when that's waiting for the console" {
  var bench = Bench.ready()
  expect whole(bench).contains("Ctrl-C quits. Ctrl-Z suspends.\n")
  bench.hold("w", 10)
  bench.is_answering = false
  bench.hold("ctrl+z", 1)
  expect top(bench) == "SUSPENDING | Waiting for the console."
}

test "a locked screen says how to reset" {
  var bench = Bench.locked()
  expect top(bench)
    == "LOCKED: a stop wasn't acknowledged | The arm has now stopped. Press Ctrl-R to reset."
  bench.press("ctrl+r")
  expect top(bench).ends_with("| Press Enter to reset, or any other key to cancel.")
}

test "the console's latest line is shown" {
  var bench = Bench.ready()
  for number in 0..500 { bench.print("line {number}") }
  expect frame(bench.relay, :by_answers, (80, 24)).text().trim().ends_with("line 498\n line 499")
}

test "any size of window and any output can be drawn" (columns: u8, rows: u8, output: List<u8>) {
  var bench = Bench.ready()
  bench.relay.receive(output + ['\n'])
  _ = frame(bench.relay, :by_answers, (Int(columns) + 1, Int(rows) + 1))
}

fn whole(bench: Bench) -> Text { frame(bench.relay, :by_answers, (80, 24)).text() }

test "the screen shows the steps on offer and which is chosen, even while locked" {
  var bench = if each(false, true) { Bench.locked() } else { Bench.new(profile.standard()) }
  expect whole(bench).contains(" [0] steps off (chosen)   [1] 1 mm   [2] 5 mm   [3] 20 mm\n")
  bench.press("2")
  expect whole(bench).contains(" [0] steps off   [1] 1 mm   [2] 5 mm (chosen)   [3] 20 mm\n")
}

test "nine steps all fit on the screen, in each of the moves' units" {
  var words = Profile { ..profile.standard(), steps: List.filled_by(9, at => F64(at) + 0.5) }
  words.moves[1] = MoveEntry { ..words.moves[1], unit: "deg" }
  shown = whole(Bench.new(words))
  for digit in 1..=9 { expect shown.contains("[{digit}] {digit - 1}.5 mm or deg") }
}

test "without steps, the screen says nothing of them" {
  shown = whole(Bench.new(Profile { ..profile.standard(), steps: none }))
  expect shown.lines()[3].starts_with(" [left] left") and not shown.lower_ascii().contains("step")
}

test "after a step, the screen says how it went until its key is let go" {
  (reply, advice) = each(
    ("MOVING LEFT", "Step done. Let go of its key."),
    ("MOVING RIGHT", "That movement was cut short. Let go of its key."),
  )

  var bench = Bench.ready()
  bench.press("1")
  bench.is_answering = false
  bench.hold("left", 6)
  expect not whole(bench).contains("Step done")

  // That doesn't wait for the stop, and isn't hidden by a lock.
  bench.print(reply)
  is_locked = each(false, true)
  if is_locked { bench.hold("left", 12) }
  expect whole(bench).contains("Step done") == (reply == "MOVING LEFT")
  bench.print("STOPPED")
  bench.hold("left", 30)
  expect whole(bench).count("Step done") == if reply == "MOVING LEFT" { 1 } else { 0 }
  expect is_locked or top(bench) == "AT REST | {advice}"

  bench.wait(100ms)
  expect not whole(bench).contains("Let go")
}
