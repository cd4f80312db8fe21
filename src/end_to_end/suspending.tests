// Ctrl-Z and SIGTSTP. The simulated machine has no shell, so nothing there is really suspended. See
// test/suspend.py.
import exec { ScriptStep }
import unix
import server/scenarios { read_file }
import ../main { with_machine }
import ./console_scripts { answers, answers_after, moves, starts_left }
import ./trainee { Trainee, left, typed }

with scenarios

const leaves_screen = "\u{1b}[?1049l"

fn Trainee.ask_to_suspend(self, is_signal: Bool) {
  if is_signal { @app.signal(:tstp) } else { @app.type_text("\u{1a}") }
}

test "a request to suspend doesn't keep the arm from being stopped" {
  with_machine(() => {
    var trainee = Trainee.undated(moves("LEFT"))
    trainee.repeat(left, 10)
    trainee.app.signal(:tstp)
    trainee.wait(100ms)
    expect typed() == "MOVE LEFT\rSTOP\r" and trainee.quit() == 0
  })
}

test "where nothing could resume it, the session carries on, with no incidents" {
  is_signal = each(false, true)
  with_machine(() => {
    var trainee = Trainee.exact(moves("LEFT"))
    trainee.ask_to_suspend(is_signal)
    trainee.wait(100ms)
    expect trainee.app.terminal_output().count(leaves_screen) == 1
    expect trainee.screen().starts_with(" AT REST")
    trainee.press(left, 1s)
    expect trainee.commands == ["MOVE LEFT", "STOP"] and trainee.quit() == 0
    expect read_file("out") is some(saved) and not saved.contains("Incidents")
  })
}

test "the screen isn't given up until the arm has stopped, however much that takes" {
  is_signal = each(false, true)
  slow = answers_after(400ms, "STOP", "STOPPED")
  runaway = answers("\u{3}STOP", "STOPPED")
  (ending, wait, commands) =
    each((slow, 400ms, 2), (runaway, 500ms, 3), (List<ScriptStep>(), 1s, 3))

  with_machine(() => {
    var trainee = Trainee.exact(starts_left() + ending)
    trainee.hold(left, 1s)
    trainee.ask_to_suspend(is_signal)
    trainee.wait(2ms)
    expect trainee.commands == ["MOVE LEFT", "STOP"]
    trainee.wait(wait - 10ms)
    expect not trainee.app.terminal_output().contains(leaves_screen)
    trainee.wait(100ms)
    expect trainee.app.terminal_output().contains(leaves_screen)
    expect trainee.commands.size == commands
  })
}

test "the screen isn't given up while an answer is on its way, unless it's 300 ms late" {
  (stall, wait) = each((200ms, 200ms), (2s, 350ms))

  // At the end of a session, that wait only begins once the console has been hung up and has ended.
  (signal, hang_up_time) = each((unix.SignalKind.tstp, 0ms), (unix.SignalKind.term, 10ms))
  with_machine(() => {
    var trainee = Trainee.exact([])
    trainee.stall(0s, stall)
    trainee.wait(50ms)
    trainee.app.signal(signal)
    trainee.wait(wait - 55ms)
    expect not trainee.app.terminal_output().contains(leaves_screen)
    trainee.wait(15ms + hang_up_time)
    expect trainee.app.terminal_output().contains(leaves_screen)
  })
}

test "Ctrl-C or a signal ends a session that's waiting to suspend" {
  signal: unix.SignalKind? = each(none, :term, :int)
  with_machine(() => {
    var trainee = Trainee.exact([])
    trainee.stall(0s, 2s)
    trainee.wait(50ms)
    trainee.app.signal(:tstp)
    trainee.wait(50ms)
    if signal is some(kind) { trainee.app.signal(kind) } else { trainee.app.type_text("\u{3}") }
    expect trainee.app.wait_for_exit(1s) == Int(signal?.exit_code() else 0)
    expect read_file("out") is not none
    expect trainee.app.terminal_output().count(leaves_screen) == 1
  })
}
