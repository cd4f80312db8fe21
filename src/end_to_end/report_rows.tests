// What the report says of each movement.
import exec { ScriptStep }
import sim
import server/scenarios
import ../main { with_machine }
import ../printed_report { unasked }
import ./console_scripts {
  answers, answers_after, answers_short_step, confirms_stop, moves, prints_after, starts_left,
}
import ./files { incidents, saved_report, write_profile }
import ./trainee { Trainee, left, right, typed }

with scenarios

const wrong_way = "confirmed, arm went the wrong way"

test "the report is printed and saved" {
  sim.set_max_delay(0ms)  // The figures are exact.
  with_machine(() => {
    var trainee = Trainee.undated(moves("LEFT"), "--report out")
    trainee.repeat(left, 20)
    trainee.wait(1s)
    expect trainee.quit() == 0
    saved = saved_report()
    expect saved.contains("Terminal: it doesn't answer")
    expect saved.contains("a repeat every 40 ms") and saved.contains("left, by 145 ms or 7.2 mm")
    expect trainee.app.terminal_output().replace("\r\n", "\n").ends_with(saved)
  })
}

test "an overrun includes the time that the last repeat spent in the link" {
  with_machine(() => {
    var trainee = Trainee.launch(moves("LEFT"), "--max-age 600ms --report out")
    trainee.lag = 240ms
    trainee.wait(240ms)
    for key in [" ", left] { trainee.repeat(key, 40) }

    // The last repeat was typed 40 ms ago, so the arm moves for over 360 ms after it.
    trainee.wait(320ms)
    expect typed() == "MOVE LEFT\r"
    trainee.wait(80ms)
    expect trainee.quit() == 0
    (_, some(worst)) = saved_report().cut_text("left, by ") else panic("no overrun")
    expect worst.cut(' ').0.to_int() is some(ms) and 360 <= ms <= 135 + 600
  })
}

test "a step that goes the wrong way says so, though its time was up before the console answered" {
  with_machine(() => {
    step = answers_short_step(50ms, "MOVE LEFT", "MOVING RIGHT")
    var trainee = Trainee.exact(step + step + step)
    trainee.press("1")
    for _ in 0..3 { trainee.press(left, 1s) }
    expect trainee.commands.size == 6
    rows = trainee.report()[1..]
    expect rows.map(row => "{row[2]}; {row[6]}") == List.filled(3, "1 mm, cut short; {wrong_way}")
    expect incidents() == [unasked, unasked, unasked]
  })
}

test "a line that the moves share never counts as the wrong way, however late or often it comes" {
  digit = each("0", "1")
  with_machine(() => {
    write_profile(started: "MOVING*")
    moving: List<ScriptStep> = [:stdout("MOVING\r\n"), :sleep(75ms)]
    script = [ScriptStep.read_until("MOVE RIGHT\r"), :sleep(150ms)]
      + moving
      + moving
      + answers("STOP", "MOVING")
      + [:sleep(50ms), :stdout("STOPPED\r\n")]
    var trainee = Trainee.exact(script, "--profile arm.json")
    trainee.press(digit)
    trainee.press(right, 1s)
    expect trainee.report() is [_, row] and row.last() == "confirmed" and incidents() == []
  })
}

test "a start that's refused has no overrun" {
  with_machine(() => {
    write_profile(refused: "REFUSED*")
    script = answers("MOVE RIGHT", "REFUSED: at the limit") + confirms_stop()
    var trainee = Trainee.exact(script + moves("LEFT") + script, "--profile arm.json")
    for key in [right, left, right] { trainee.press(key, 1500ms) }
    expect trainee.screen().contains("Last overrun: left")
    expect trainee.report() is [_, refused, [_, "left", _, _, _, "confirmed"], _]
      and refused[3..] == ["-", "-", "confirmed, start refused"]
    expect saved_report().contains("Longest overrun: left")
  })
}

test "nor has a step that's refused after its time was up, so there's no longest or last" {
  with_machine(() => {
    write_profile(refused: "REFUSED*")
    var trainee =
      Trainee.exact(answers_short_step(300ms, "MOVE RIGHT", "REFUSED"), "--profile arm.json")
    trainee.press("1")
    trainee.press(right, 1500ms)
    expect not trainee.screen().contains("Last overrun")
    expect trainee.report()
      is [_, [_, "right", "1 mm, cut short", "0.02 s", "-", "-", "confirmed, start refused"]]
    expect saved_report().ends_with("start refused\n")
  })
}

test "an arm that stops by itself gets one stop for each hold, and its rows say so" {
  with_machine(() => {
    hits_limit = starts_left() + prints_after(300ms, "STOPPED at limit") + confirms_stop()
    var trainee = Trainee.exact(hits_limit + hits_limit)
    for holds in 1..=2 {
      trainee.hold(left, 2s)
      expect typed() == "MOVE LEFT\rSTOP\r".repeat(holds)
      expect trainee.screen().contains("That movement was cut short. Let go of its key.")
      trainee.wait(500ms)
      expect trainee.screen().contains("Hold a movement key to move.")
    }

    expect trainee.report()[1..].map(row => row[5])
      == List.filled(2, "confirmed, arm stopped by itself")
    expect incidents() == [] and trainee.app.exit_code() == 0
  })
}

test "a start that's answered too late is stopped without the interrupt key, and its row says so" {
  with_machine(() => {
    var trainee = Trainee.exact(answers_after(700ms, "MOVE LEFT", "MOVING LEFT") + confirms_stop())
    trainee.press(left, 2s)
    expect trainee.commands == ["MOVE LEFT", "STOP"]
    expect trainee.report() is [_, [.., "confirmed, but the start wasn't"]]
    expect incidents() == [] and trainee.app.exit_code() == 0
  })
}
