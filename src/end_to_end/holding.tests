// Holding a key, letting go and reversing.
import sim
import extra/tui
import server/scenarios
import ../main { with_machine }
import ./console_scripts { answers_after, confirms_stop, moves, prints_after, starts_left }
import ./trainee { Trainee, left, right, typed }

with scenarios

test "holding a key starts a movement, and letting go stops it" {
  with_machine(() => {
    var trainee = Trainee.undated(moves("LEFT"))
    trainee.repeat(left, 20)
    expect trainee.screen().starts_with(" MOVING: left")
      and trainee.screen().contains("MOVING LEFT")
    trainee.wait(85ms)
    expect typed() == "MOVE LEFT\r"
    trainee.wait(15ms)
    expect typed() == "MOVE LEFT\rSTOP\r"
    expect trainee.quit() == 0 and Exec.calls == [["arm", "--fast"]]
  })
}

test "reversing waits for a slow console" {
  with_machine(() => {
    var trainee = Trainee.undated(starts_left() + [:sleep(700ms)] + confirms_stop())
    trainee.repeat(left, 12)
    trainee.repeat(right, 8)
    expect typed() == "MOVE LEFT\rSTOP\r"
    trainee.repeat(right, 3)
    expect typed() == "MOVE LEFT\rSTOP\rMOVE RIGHT\r"
  })
}

// The console takes 450 ms over each command, and prints its status every 250 ms while at rest.
test "a spare stopped line doesn't confirm a stop while the start is unanswered" {
  sim.set_max_delay(0ms)  // The figures are exact.
  with_machine(() => {
    script = answers_after(250ms, "MOVE LEFT", "STOPPED")
      + prints_after(200ms, "MOVING LEFT")
      + [:sleep(450ms)]
    var trainee = Trainee.undated(script + confirms_stop(), "--reply-timeout 1s")
    trainee.repeat(left, 4)
    trainee.repeat(right, 21)
    expect typed() == "MOVE LEFT\rSTOP\r"
    trainee.repeat(right, 2)
    expect typed() == "MOVE LEFT\rSTOP\rMOVE RIGHT\r"
    expect trainee.screen().contains("left, by 900 ms or 45.0 mm (confirmed)")
  })
}

test "input that isn't a key moves nothing, even in the keyboard's rhythm" {
  wheel = tui.MouseEvent { act: :scroll_up, column: 9, row: 9, mods: :plain }
  event = each(
    tui.Event.mouse(wheel),
    :mouse(tui.MouseEvent { ..wheel, act: :scroll_down }),
    :mouse(tui.MouseEvent { ..wheel, act: :press(:left) }),
    :paste("w"),
    :focus_gained,
  )

  with_machine(() => {
    var trainee = Trainee.undated([])
    trainee.is_answering = true
    trainee.wait(200ms)

    // What a terminal sends for it depends on the modes that the relay has set.
    sent = trainee.pane.encode_event(event, 0, 0).utf8_lossy()
    trainee.repeat(sent, 20)
    expect typed() == ""
  })
}

test "a window that loses the focus stops the arm at once" {
  with_machine(() => {
    var trainee = Trainee.undated(moves("LEFT"))
    trainee.repeat(left, 10)
    trainee.app.type_text("\u{1b}[O")
    trainee.wait(5ms)
    expect typed() == "MOVE LEFT\rSTOP\r"
  })
}

test "the screen is drawn again after a resize or a freeze, and keys still move the arm" {
  is_resized = each(false, true)
  with_machine(() => {
    var trainee = Trainee.undated(starts_left())
    shown = trainee.app.terminal_output().size
    if is_resized { trainee.app.resize(100, 30) } else { trainee.app.signal(:cont) }
    trainee.repeat(left, 10)
    redrawn = trainee.app.terminal_output()[shown..]
    expect redrawn.contains("quits") and typed() == "MOVE LEFT\r"
    expect redrawn.contains("─".repeat(89)) == is_resized

    // A shell may have turned off the marks around a paste.
    expect redrawn.contains("\u{1b}[?2004h")
  })
}
