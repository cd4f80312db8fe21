// Consoles that hang, exit, run on or never become ready.
import exec { Script, ScriptStep }
import server/scenarios
import ../main { with_machine }
import ../printed_report { is_ms, unasked }
import ./console_scripts { confirms_stop, moves, prints_after, starts_left }
import ./files { incidents, saved_report, write_profile }
import ./trainee { Trainee, left, right, typed }

with scenarios

fn goes_on_left() -> List<ScriptStep> { prints_after(100ms, "MOVING LEFT") }

fn sets_off_after(delay: Duration) -> List<ScriptStep> {
  prints_after(delay, "MOVING UP") + confirms_stop()
}

test "a console that hangs is hung up, and a reset starts another" {
  with_machine(() => {
    var trainee = Trainee.undated(starts_left())
    trainee.repeat(left, 10)
    trainee.repeat(right, 50)
    expect typed() == "MOVE LEFT\rSTOP\r\u{3}STOP\r" and Exec.calls.size == 1

    for key in ["\u{12}", "\r"] { trainee.repeat(key, 1) }
    trainee.repeat(left, 10)
    expect typed(1) == "MOVE LEFT\r"

    // Quitting escalates too.
    expect trainee.quit() == 1 and typed(1) == typed(0)
    expect trainee.app.terminal_output().count("mm  NOT CONFIRMED") == 2
  })
}

test "the interrupt key is the one that the console has set, if it has one" {
  (character, key) = each((u8(7), "\u{7}"), (0, ""))
  with_machine(() => {
    var trainee = Trainee.undated(starts_left())
    trainee.repeat(left, 10)
    var modes = Exec.terminal else panic("the console has a terminal")
    modes.set_character(:intr, character)
    Exec.terminal = modes
    trainee.wait(700ms)
    expect typed() == "MOVE LEFT\rSTOP\r{key}STOP\r"
  })
}

test "a console that exits in the middle of a movement locks the keys" {
  with_machine(() => {
    Exec.register_once("arm", Script { steps: confirms_stop() + starts_left(), code: 1 })
    var trainee = Trainee.undated([])
    trainee.repeat(left, 50)
    expect trainee.quit() == 1 and Exec.calls.size == 1
    expect trainee.app.terminal_output().contains("locked, as the console went away")
    expect trainee.app.terminal_output().count("the console closed its terminal") == 1
  })
}

test "a console that exits in place of confirming a stop locks the keys" {
  with_machine(() => {
    script = confirms_stop() + starts_left() + [:read_until("STOP\r")]
    Exec.register_once("arm", Script { steps: script })
    var trainee = Trainee.undated([])
    trainee.repeat(left, 10)
    trainee.repeat(right, 50)
    expect trainee.screen().starts_with(" LOCKED: the console went away")
    expect trainee.quit() == 1 and Exec.calls.size == 1 and typed() == "MOVE LEFT\rSTOP\r"
    expect trainee.app.terminal_output().count("mm  NOT CONFIRMED") == 1
  })
}

test "a console that says STOPPED and runs on is interrupted, and then hung up" {
  obeys_interrupt = each(true, false)
  with_machine(() => {
    var script = moves("LEFT") + goes_on_left() + confirms_stop() + goes_on_left() + confirms_stop()
    if not obeys_interrupt { script.extend(goes_on_left()) }
    var trainee = Trainee.exact(script)
    trainee.press(left, 1s)
    trainee.press(right, 1s)
    expect trainee.commands == ["MOVE LEFT", "STOP", "STOP", "\u{3}STOP"]
    expect trainee.came_after(2, 100ms) and trainee.came_after(3, 100ms)
    expect trainee.screen().starts_with(" LOCKED")

    expect trainee.report() is [_, [_, "left", _, overrun, _, stop]]
      and if obeys_interrupt {
        stop == "confirmed after the interrupt key" and is_ms(overrun, 220, 360)
      } else {
        stop == "NOT CONFIRMED, console ended" and is_ms(overrun, 420, 460)
      }

    expect trainee.app.exit_code() == 1
    expect incidents()
      == [unasked, "typed the interrupt key", "locked, as a stop wasn't acknowledged", "hung up"]
  })
}

test "an arm that runs on until a second stop says so in its row, and locks nothing" {
  with_machine(() => {
    runs_on = goes_on_left() + confirms_stop()
    var trainee = Trainee.exact(moves("LEFT") + runs_on + moves("RIGHT") + runs_on)
    for key in [left, right] { trainee.press(key, 1s) }
    expect trainee.commands == ["MOVE LEFT", "STOP", "STOP", "MOVE RIGHT", "STOP", "STOP"]
    rows = trainee.report()[1..]
    expect rows.size == 2 and trainee.app.exit_code() == 0
    expect rows.all(row => row[5] == "confirmed, but the arm ran on" and is_ms(row[3], 217, 252))
  })
}

test "an arm that sets off by itself later is stopped, and the row before stays as it was" {
  with_machine(() => {
    var trainee = Trainee.exact(moves("LEFT") + [:sleep(1900ms)] + goes_on_left() + confirms_stop())
    trainee.press(left, 1s)
    trainee.wait(2s)
    expect trainee.commands == ["MOVE LEFT", "STOP", "STOP"]
    expect trainee.report() is [_, [_, _, _, overrun, _, "confirmed"]] and is_ms(overrun, 117, 152)
    expect incidents() == [unasked] and trainee.app.exit_code() == 0
  })
}

test "motion at rest gets a stop, the interrupt key and the hang-up, though nothing was moved" {
  with_machine(() => {
    var trainee = Trainee.exact(sets_off_after(3s) + sets_off_after(2s) + sets_off_after(2s))
    trainee.wait_until(4900ms)
    expect trainee.commands == ["STOP"] and trainee.screen().starts_with(" AT REST")
    trainee.wait_until(6900ms)
    expect trainee.commands == ["STOP", "\u{3}STOP"]
      and trainee.screen().contains("has now stopped")
    trainee.wait_until(7100ms)
    expect trainee.commands.size == 2 and trainee.screen().contains("The console has ended.")

    expect trainee.quit() == 1 and saved_report().contains("The arm wasn't moved.")
    expect incidents()
      == [unasked, "typed the interrupt key", "locked, as a stop wasn't acknowledged", "hung up"]
  })
}

test "a movement between two reports of motion at rest begins their count again" {
  with_machine(() => {
    var trainee = Trainee.exact(sets_off_after(3s) + moves("LEFT") + sets_off_after(2185ms))
    trainee.wait_until(3700ms)
    trainee.hold(left, 1s)
    trainee.wait_until(8s)
    expect trainee.commands == ["STOP", "MOVE LEFT", "STOP", "STOP"]
    expect trainee.report() is [_, [.., "confirmed"]]
    expect incidents() == [unasked, unasked] and trainee.app.exit_code() == 0
  })
}

test "a console that never becomes ready is hung up, with nothing typed at it" {
  with_machine(() => {
    write_profile(ready: "arm>")
    var trainee = Trainee.launch([], "--profile arm.json --startup-timeout 1s --report out")
    trainee.wait_until(990ms)
    expect trainee.screen().starts_with(" CONNECTING")
    trainee.wait_until(1100ms)
    expect trainee.screen().starts_with(" LOCKED: the console never became ready")
    expect trainee.screen()
      .contains("The console has ended. Press Ctrl-R to reset, and start it again.")

    expect trainee.quit() == 1 and Exec.stdin_of(0) == ""
    expect saved_report().contains("The arm wasn't moved.")
    expect incidents() == ["locked, as the console never became ready"]
  })
}
