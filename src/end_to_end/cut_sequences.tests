// Sequences that the link cuts in two, whose pieces read as keys.
import server/scenarios
import ../main { with_machine }
import ./console_scripts { moves }
import ./trainee { Trainee, left }

with scenarios

test "a repeat or an answer that the link cuts in two isn't another key" {
  (front, rest) = each(("\u{1b}", "[D"), ("\u{1b}[", "D"), ("\u{1b}", "[2;9R"))
  with_machine(() => {
    var trainee = Trainee.exact(moves("LEFT") + moves("LEFT"))
    trainee.press("1")
    trainee.hold(left, 1s)
    trainee.tick(front)
    trainee.stall(0s, 70ms)
    trainee.tick(rest)
    trainee.repeat(left, 30)
    expect trainee.commands == ["MOVE LEFT", "STOP"]

    // A real key still counts.
    trainee.hold("x", 33ms)
    trainee.repeat(left, 30)
    expect trainee.commands.size == 4
  })
}

test "an answer that the link cuts in two leaves the step as it was" {
  answer = "\u{1b}[2;1R"
  (at, stall) = (each(1..answer.size), each(100ms, 2s))
  (digit, label) = each(("3", "[3] 20 mm"), ("0", "[0] steps off"))
  with_machine(() => {
    var trainee = Trainee.exact(moves("LEFT"))
    trainee.press(digit)

    // The stall catches the terminal's next answer, whose place the pieces take.
    trainee.stall(0s, 35ms)
    while trainee.in_flight.is_empty() { trainee.wait(1ms) }
    expect replace(edit trainee.in_flight, []) is [caught] and caught.text == answer
    trainee.cut(answer, at, stall)
    trainee.wait(500ms)
    expect trainee.screen().contains("{label} (chosen)")

    trainee.press(left, 1500ms)
    expect trainee.commands == ["MOVE LEFT", "STOP"]
    expect trainee.came_after(1, 400ms) == (digit == "3")
  })
}

test "a click or a paste that the link cuts in two leaves the step as it was" {
  (digit, sequence, time) =
    each(("1", "\u{1b}[<0;40;10M", 20ms), ("3", "\u{1b}[200~30\u{1b}[201~", 400ms))
  with_machine(() => {
    var trainee = Trainee.exact(moves("LEFT"))
    trainee.press(digit)
    trainee.cut(sequence, 1, 80ms)
    trainee.wait(500ms)
    trainee.press(left, 1500ms)
    expect trainee.commands == ["MOVE LEFT", "STOP"] and trainee.came_after(1, time)
  })
}

test "a digit that's typed after a real Esc still chooses its step" {
  (first, pause) = (each("0", "1", "3"), each(0..6))
  with_machine(() => {
    var trainee = Trainee.exact([])
    trainee.press(first)
    trainee.wait(5ms * pause)  // It may come at any time between two answers.
    for key in ["\u{1b}", "2"] { trainee.press(key) }
    expect trainee.screen().contains("[2] 5 mm (chosen)")
  })
}
