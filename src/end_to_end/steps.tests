// Choosing a step, and making one for each hold.
import server/scenarios
import ../main { with_machine }
import ../printed_report { is_ms }
import ./console_scripts { answers_short_step, confirms_stop, moves, starts_left }
import ./files { write_profile }
import ./trainee { Trainee, left, right }

with scenarios

test "each hold makes one step of the chosen distance, until steps are turned off" {
  with_machine(() => {
    var trainee = Trainee.exact(moves("LEFT") + moves("UP") + moves("UP") + moves("LEFT"))
    trainee.press("2")
    trainee.hold(left, 2s)
    expect trainee.commands == ["MOVE LEFT", "STOP"] and trainee.came_after(1, 100ms)
    expect trainee.screen().contains("Step done. Let go of its key.")
    trainee.wait(500ms)
    expect not trainee.screen().contains("Step done")

    trainee.press("1")
    for _ in 0..2 { trainee.press("w", 1s) }
    expect trainee.commands[2..] == ["MOVE UP", "STOP", "MOVE UP", "STOP"]
    expect trainee.came_after(3, 50ms) and trainee.came_after(5, 50ms)

    trainee.press("0")
    trainee.hold(left, 1500ms)
    expect trainee.commands[6..] == ["MOVE LEFT"]
    trainee.wait(500ms)
    expect trainee.commands[6..] == ["MOVE LEFT", "STOP"]

    rows = trainee.report()
    expect rows.map(row => row[2]) == ["Step", "5 mm", "1 mm", "1 mm", "-"]
    expect rows[1] is [_, "left", _, "0.10 s", overrun, _, "confirmed"] and is_ms(overrun, 0, 1)
  })
}

test "a tap makes no step, and letting go cuts one short" {
  with_machine(() => {
    var trainee = Trainee.exact(moves("UP"))
    trainee.press("3")
    trainee.press("w", 100ms)
    expect trainee.commands == []

    last_repeat_at = trainee.now() + 896ms
    trainee.press("w", 900ms)
    expect trainee.commands == ["MOVE UP", "STOP"]
    expect 116ms < trainee.command_times[1] - last_repeat_at <= 122ms

    // The overrun includes the doubt about the last repeat's age.
    expect trainee.report() is [_, [_, "raise", "20 mm, cut short", _, overrun, _, "confirmed"]]
      and is_ms(overrun, 117, 152)
  })
}

test "a link that stalls doesn't split a hold into several steps" {
  (digit, key, direction, time) = each(("2", left, "LEFT", 100ms), ("3", "w", "UP", 1s))
  with_machine(() => {
    var trainee = Trainee.exact(moves(direction) + moves(direction))
    trainee.press(digit)
    trainee.stall(1s, 1500ms)
    trainee.stall(3s, 3150ms)
    trainee.press(key, 5s)
    expect trainee.commands == ["MOVE {direction}", "STOP"]
    expect trainee.came_after(1, time) == (digit == "2")

    trainee.press(key, 2s)
    expect trainee.commands.size == 4 and trainee.came_after(3, time)
    expect trainee.report()[1..].map(row => row[2]).join("; ")
      == if digit == "2" { "5 mm; 5 mm" } else { "20 mm, cut short; 20 mm" }
  })
}

test "where keys are only judged by rhythm, silence is letting go" {
  with_machine(() => {
    script = moves("LEFT") + moves("LEFT")
    var trainee = Trainee.exact(script, "--allow-undated", is_answering: false)
    trainee.press("2")
    trainee.stall(1s, 1070ms)
    for _ in 0..2 { trainee.press(left, 2s) }
    expect trainee.commands == ["MOVE LEFT", "STOP", "MOVE LEFT", "STOP"]
  })
}

test "a late digit can turn steps on, but not off" {
  (first, late, label, time) = each(("1", "0", "[1] 1 mm", 20ms), ("0", "2", "[2] 5 mm", 100ms))
  with_machine(() => {
    var trainee = Trainee.exact(moves("LEFT"))
    trainee.press(first)
    trainee.stall(0s, 1s)
    trainee.press(late, 100ms)
    trainee.wait(1s)
    trainee.press("4")
    expect trainee.screen().contains("{label} (chosen)")
    trainee.press(left, 1s)
    expect trainee.commands == ["MOVE LEFT", "STOP"] and trainee.came_after(1, time)
  })
}

test "a step is stopped on time, though its start hasn't been answered" {
  (reply, step, ending) = each(
    ("MOVING LEFT", "1 mm", "confirmed"),
    ("AT LIMIT", "1 mm, cut short", "confirmed, start refused"),
    ("MOVING UP", "1 mm, cut short", "confirmed, arm went the wrong way"),
  )

  with_machine(() => {
    write_profile(steps: "[1]", refused: "AT LIMIT")
    var trainee = Trainee.exact(answers_short_step(300ms, "MOVE LEFT", reply), "--profile arm.json")
    trainee.press("1")
    trainee.press(left, 1500ms)
    expect trainee.commands == ["MOVE LEFT", "STOP"] and trainee.came_after(1, 20ms)
    expect trainee.report() is [_, [_, "left", shown, "0.02 s", overrun, _, stop]]
      and shown == step
      and stop == ending
      and if reply == "AT LIMIT" { overrun == "-" } else { is_ms(overrun, 300, 301) }
  })
}

test "a step's end doesn't wait for the loop's next tick" {
  ms = each(10..15)
  with_machine(() => {
    write_profile(steps: "[{F64(ms) / 20.0}]")
    var trainee = Trainee.exact(moves("LEFT"), "--profile arm.json")
    trainee.press("1")
    trainee.press(left, 700ms)
    expect trainee.came_after(1, 1ms * ms)
    expect trainee.report()[1][2] == "{["0.5", "0.55", "0.6", "0.65", "0.7"][ms - 10]} mm"
  })
}

test "a step's stop is escalated like any other, and a digit counts while the keys are locked" {
  with_machine(() => {
    runs_on = starts_left() + [:read_until("\u{3}")] + confirms_stop()
    var trainee = Trainee.exact(runs_on + confirms_stop() + moves("RIGHT"))
    trainee.press("2")
    trainee.press(left, 1s)
    trainee.press(right, 1s)
    expect trainee.commands == ["MOVE LEFT", "STOP", "\u{3}STOP"]
    expect 500ms <= trainee.command_times[2] - trainee.command_times[1] <= 505ms
    expect trainee.screen().starts_with(" LOCKED")

    for key in ["1", "\u{12}", "\r"] { trainee.press(key) }
    trainee.press(right, 1s)
    expect trainee.commands[3..] == ["STOP", "MOVE RIGHT", "STOP"] and trainee.came_after(5, 20ms)
    expect trainee.report()[1] is [_, _, "5 mm", _, overrun, _, "confirmed after the interrupt key"]
      and is_ms(overrun, 500, 505)
  })
}

test "without steps a digit may move the arm, and a session with no step has no column for them" {
  (options, key) = each(("--profile arm.json", "1"), ("", left))
  with_machine(() => {
    write_profile(left_key: "1", steps: none)
    var trainee = Trainee.exact(moves("LEFT"), options)
    trainee.hold(key, 1500ms)
    expect trainee.commands == ["MOVE LEFT"]
    expect trainee.screen().lower_ascii().contains("step") == (options == "")
    trainee.wait(500ms)
    expect trainee.commands == ["MOVE LEFT", "STOP"]
    expect trainee.report()[0] == ["Start", "Move", "Held", "Overrun", "Distance", "Stop"]
  })
}
