// Ending a session while the arm is moving.
import exec { Script }
import unix
import server/scenarios
import ../main { with_machine }
import ../printed_report { cells_in }
import ./console_scripts { answers_after, moves, starts_left }
import ./files { incidents, saved_report }
import ./trainee { Trainee, left, typed }

with scenarios

test "Ctrl-C waits for a slow console to confirm the stop, and only then hangs up" {
  with_machine(() => {
    stops = answers_after(300ms, "STOP", "STOPPED")
    script = stops + answers_after(300ms, "MOVE LEFT", "MOVING LEFT") + stops + [:read_to_end]
    Exec.register_once("arm", Script { steps: script })
    var trainee = Trainee.exact([])
    earlier_screens = trainee.screens().size
    trainee.hold(left, 1500ms)
    trainee.hold("\u{3}", 290ms)
    expect trainee.commands == ["MOVE LEFT", "STOP"] and trainee.app.exit_code() is none

    var top_lines =
      trainee.screens()[earlier_screens..].map(screen => copy screen.cut('\n').0.trim())
    top_lines.dedup()
    expect top_lines == ["AT REST", "STARTING: left", "MOVING: left", "QUITTING"]

    trainee.wait(50ms)
    expect trainee.app.exit_code() == 0 and incidents() == []
    expect cells_in(saved_report()) is [_, [.., "confirmed"]]
  })
}

test "a signal stops the arm before the session ends" {
  (signal, code) = each((unix.SignalKind.term, 143), (:hup, 129), (:int, 130))
  with_machine(() => {
    var trainee = Trainee.undated(moves("LEFT"), "--report out")
    trainee.repeat(left, 10)
    trainee.app.signal(signal)
    expect trainee.app.wait_for_exit(100ms) == code and typed() == "MOVE LEFT\rSTOP\r"
    expect saved_report().contains("mm  confirmed\n")
  })
}

test "the report is saved however long the escalation after a signal takes" {
  with_machine(() => {
    var trainee = Trainee.undated(starts_left(), "--reply-timeout 3s --report out")
    trainee.repeat(left, 10)
    trainee.app.signal(:hup)
    expect trainee.app.wait_for_exit(10s) == 129
    expect saved_report().contains("mm  NOT CONFIRMED")
  })
}

test "a second SIGINT doesn't cut the escalation short" {
  with_machine(() => {
    var trainee = Trainee.undated(starts_left(), "--report out")
    trainee.repeat(left, 10)
    trainee.app.signal(:int)
    trainee.wait(300ms)
    trainee.app.signal(:int)
    expect trainee.app.wait_for_exit(5s) == 130 and typed() == "MOVE LEFT\rSTOP\r\u{3}STOP\r"
    expect saved_report().contains("mm  NOT CONFIRMED")
  })
}

test "no signal that can be caught ends a session without its escalation and its report" {
  signal = each(unix.SignalKind.all.filter(kind => kind.can_be_received))
  is_harmless = signal is :chld | :cont | :tstp | :winch
  with_machine(() => {
    var trainee = Trainee.undated(starts_left(), "--report out")
    trainee.repeat(left, 10)
    for _ in 0..3 {
      trainee.app.signal(signal)
      trainee.wait(300ms)
    }

    expect trainee.app.wait_for_exit(1s) == if is_harmless { none } else { Int(signal.exit_code()) }
    if is_harmless { expect trainee.quit() == 1 }
    expect typed() == "MOVE LEFT\rSTOP\r\u{3}STOP\r"
    expect saved_report().contains("mm  NOT CONFIRMED")
  })
}
