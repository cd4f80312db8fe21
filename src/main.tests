// These tests run the real main on a simulated machine. So do those in end_to_end/, which has a
// file for each topic, and their helpers in trainee.tests, console_scripts.tests and files.tests.
import exec { Script, ScriptStep }
import file_details
import sim
import server/scenarios { main_host, read_file, run_command, write_file }
import ./end_to_end/console_scripts {
  answers, answers_short_step, confirms_stop, moves, starts_left,
}
import ./end_to_end/files { incidents, saved_report, write_profile }
import ./end_to_end/trainee { Trainee, left, right, typed }
import ./printed_report { is_ms, unasked }

with scenarios

pub fn with_machine(scene: fn()) { scenarios.run(main, autostart: false, scene) }

test "an overrun includes the time that the last repeat spent in the link" {
  with_machine(() => {
    var trainee = Trainee.launch(moves("LEFT"), "--max-age 600ms --report out")
    trainee.lag = 240ms
    trainee.wait(240ms)
    for key in [" ", left] { trainee.repeat(key, 40) }

    // The last repeat was typed 40 ms ago, so the arm moves for over 360 ms after it.
    trainee.wait(320ms)
    expect typed() == "MOVE LEFT\r"
    trainee.wait(80ms)
    expect trainee.quit() == 0
    (_, some(worst)) = saved_report().cut_text("left, by ") else panic("no overrun")
    expect worst.cut(' ').0.to_int() is some(ms) and 360 <= ms <= 135 + 600
  })
}

test "the report is printed and saved" {
  sim.set_max_delay(0ms)  // The figures are exact.
  with_machine(() => {
    var trainee = Trainee.undated(moves("LEFT"), "--report out")
    trainee.repeat(left, 20)
    trainee.wait(1s)
    expect trainee.quit() == 0
    saved = saved_report()
    expect saved.contains("Terminal: it doesn't answer")
    expect saved.contains("a repeat every 40 ms") and saved.contains("left, by 145 ms or 7.2 mm")
    expect trainee.app.terminal_output().replace("\r\n", "\n").ends_with(saved)
  })
}

test "a report path that can't be saved to is refused at the start" {
  (path, reason) = each(("no/such/report", "no such file or folder"), (".", "it's a folder"))
  with_machine(() => {
    trainee = Trainee.launch([], "--report {path}")
    expect trainee.app.exit_code() == 2 and Exec.calls.is_empty()
    expect trainee.app.terminal_output() == "held: can't save the report to {path}: {reason}\r\n"
    expect not main_host().edit_disk(disk => disk.is_folder("no"))
  })
}

// Fills the disk with one of each kind of thing that a report's path might lead to.
fn furnish_disk() {
  for path in ["old.txt", "out/old.txt", "read_only.txt", "locked/old.txt", "/dev/tty1"] {
    write_file(path, "an earlier report")
  }

  main_host().run_function(() => {
    file_details.chmod("read_only.txt", 0o444)
    file_details.chmod("locked", 0o555)
    file_details.make_pipe("pipe", 0o666)
    file_details.make_symlink("old.txt", "to_old")
    file_details.make_symlink("out/new.txt", "to_new")
    file_details.make_symlink("no/such", "to_nowhere")
    file_details.make_symlink("/dev/null", "to_null")
    file_details.make_symlink("loop", "loop")
  })
}

fn disk_contents() -> (Map<Text, List<u8>>, Map<Text, Bool>) {
  main_host().edit_disk(disk => (disk.files, disk.folders))
}

const report_paths = """
  new.txt old.txt out/new.txt out/old.txt out/../new.txt read_only.txt locked/new.txt locked/old.txt
  . .. out out/ new/ old.txt/ old.txt/new no/such pipe to_old to_new to_nowhere to_null loop
  /dev /dev/null /dev/null/new /dev/tty1 /dev/new /dev/no/such /sys/new
  """

test "a session starts just when its report can be saved, and a refusal changes no file" {
  path = each(report_paths.words().list())
  with_machine(() => {
    furnish_disk()
    before = disk_contents()
    trainee = Trainee.launch([], "--report {path}")
    expect disk_contents() == before

    if trainee.app.exit_code() is some(code) {
      expect code == 2 and Exec.calls.is_empty()
      expect trainee.app.terminal_output().lines() is [line]
        and line.starts_with("held: can't save the report to {path}: ")
      main_host().run_function(() => {
        expect io.save(system.any_path(path), "") fails io.Error { .. }
      })
    } else {
      expect trainee.quit() == 0
    }
  })
}

test "a program that doesn't exist leaves an earlier report as it was, and makes no new one" {
  path = each("old.txt", "new.txt")
  with_machine(() => {
    furnish_disk()
    before = disk_contents()
    Exec.only_scripts = true
    trainee = Trainee.run("--report {path} missing")
    expect trainee.app.wait_for_exit(1s) == 2 and disk_contents() == before
  })
}

test "a report whose folder goes away is still printed, and ends it with 3" {
  with_machine(() => {
    main_host().run_function(() => io.make_folders("out"))
    var trainee = Trainee.undated([], "--report out/report.txt")
    main_host().run_function(() => io.remove("out"))
    expect trainee.quit() == 3 and trainee.app.terminal_output().contains("The arm wasn't moved.")
    expect trainee.app.terminal_output().contains("held: the report wasn't saved")
  })
}

const crane = """
  \{"stop": "halt", "stopped": "halted", "ready": "crane>", "prompt": "crane> ", "moves": [
    \{"name": "slew", "key": "a", "start": "slew +", "started": "ok", "speed": 10, "unit": "deg"}]}
  """

test "a profile gives another console's words" {
  with_machine(() => {
    write_file("crane.json", crane)
    banner: List<ScriptStep> = [:sleep(300ms), :stdout("crane> ")]
    halts = answers("halt", "halted\r\ncrane> ")
    script = banner + halts + answers("slew +", "crane> ok") + halts + [:read_to_end]
    Exec.register("crane", Script { steps: script })
    var trainee = Trainee.run("--allow-undated --profile crane.json crane")
    trainee.repeat(" ", 5)
    expect typed() == ""
    trainee.repeat(" ", 20)
    trainee.repeat("a", 30)
    expect trainee.quit() == 0 and typed() == "halt\rslew +\rhalt\r"
    expect trainee.app.terminal_output().contains("deg  confirmed\r\n")
  })
}

test "a profile is checked, and isn't replaced by the report" {
  with_machine(() => {
    write_file("crane.json", crane)
    write_file("echoes.json", crane.replace("halted", "halt"))
    expect run_command("--profile crane.json --report crane.json crane").stderr
      == "held: can't use the profile: the report would replace it\n"
    expect run_command("--profile echoes.json crane").stderr
      == "held: can't use the profile: an echo of `stop` would pass for an acknowledgment\n"
  })
}

test "a profile is refused if a move's key wouldn't arrive as itself" {
  key = each("ctrl+m ctrl+i ctrl+[ ctrl+1 ctrl+shift+a shift+enter shift+space esc".words().list())
  with_machine(() => {
    write_profile(left_key: key, right_key: each("right", "tab"))
    trainee = Trainee.launch([], "--profile arm.json --report out")
    expect trainee.app.exit_code() == 2 and Exec.calls.is_empty() and read_file("out") is none
    expect trainee.app.terminal_output()
      == "held: can't use the profile: left: holding {key.replace("esc", "escape")} "
        + "wouldn't reach the relay as that key\r\n"
  })
}

test "a profile is refused if it gives Ctrl-Z to a move" {
  with_machine(() => {
    write_profile(left_key: "ctrl+z")
    trainee = Trainee.launch([], "--profile arm.json --report out")
    expect trainee.app.exit_code() == 2 and Exec.calls.is_empty() and read_file("out") is none
    expect trainee.app.terminal_output()
      == "held: can't use the profile: left: the relay needs ctrl+z for itself\r\n"
  })
}

test "any other key moves the arm" {
  (key, sent) = each(
    ("tab", "\t"),
    ("ctrl+a", "\u{1}"),
    ("ctrl+h", "\u{8}"),
    ("ctrl+j", "\n"),
    ("alt+a", "\u{1b}a"),
    ("ctrl+alt+z", "\u{1b}\u{1a}"),
    ("z", "z"),
    ("A", "A"),
    ("shift+a", "A"),
    ("shift+left", "\u{1b}[1;2D"),
    ("f5", "\u{1b}[15~"),
    ("é", "é"),
  )

  with_machine(() => {
    write_profile(left_key: key)
    var trainee = Trainee.launch(moves("LEFT"), "--profile arm.json --report out")
    for held in [" ", sent] { trainee.repeat(held, 25) }
    expect trainee.quit() == 0 and typed() == "MOVE LEFT\rSTOP\r"
  })
}

test "mistakes in the command line end it with 2" {
  with_machine(() => {
    expect run_command("--help").stdout.contains("--max-age")
    for arguments in ["", "--max-age 0s arm", "--profile missing arm", "arm"] {
      expect run_command(arguments).exit_code == 2
    }

    Exec.only_scripts = true
    trainee = Trainee.run("missing")
    expect trainee.app.wait_for_exit(1s) == 2
    expect trainee.app.terminal_output().contains("held: can't run missing: no such file or folder")
  })
}

test "steps that are out of order or range, or that take a move's key, are refused" {
  lists = "[] [5,1] [5,5] [0] [0.4] [1300] [1,2,3,4,5,6,7,8,9,10] [-1] [1e300] [null] 5"
  (steps, left_key) =
    each(lists.words().map(list => (list, "left")) + [("[1, 5]", "0"), ("[1, 5]", "2")])
  with_machine(() => {
    write_profile(left_key, steps: steps)
    trainee = Trainee.launch([], "--profile arm.json")
    expect trainee.app.exit_code() == 2 and Exec.calls.is_empty()
    expect trainee.app.terminal_output().lines() is [line] and line.contains("steps")
  })
}

test "other steps are accepted" {
  (steps, left_key) = each(("[1, 5]", "3"), ("[0.5]", "left"), ("[1,2,3,4,5,6,7,8,1200]", "left"))
  with_machine(() => {
    write_profile(left_key, steps: steps)
    expect Trainee.launch([], "--profile arm.json").quit() == 0
  })
}

test "each hold makes one step of the chosen distance, until steps are turned off" {
  with_machine(() => {
    var trainee = Trainee.exact(moves("LEFT") + moves("UP") + moves("UP") + moves("LEFT"))
    trainee.press("2")
    trainee.hold(left, 2s)
    expect trainee.commands == ["MOVE LEFT", "STOP"] and trainee.came_after(1, 100ms)
    expect trainee.screen().contains("Step done. Let go of its key.")
    trainee.wait(500ms)
    expect not trainee.screen().contains("Step done")

    trainee.press("1")
    for _ in 0..2 { trainee.press("w", 1s) }
    expect trainee.commands[2..] == ["MOVE UP", "STOP", "MOVE UP", "STOP"]
    expect trainee.came_after(3, 50ms) and trainee.came_after(5, 50ms)

    trainee.press("0")
    trainee.hold(left, 1500ms)
    expect trainee.commands[6..] == ["MOVE LEFT"]
    trainee.wait(500ms)
    expect trainee.commands[6..] == ["MOVE LEFT", "STOP"]

    rows = trainee.report()
    expect rows.map(row => row[2]) == ["Step", "5 mm", "1 mm", "1 mm", "-"]
    expect rows[1] is [_, "left", _, "0.10 s", overrun, _, "confirmed"] and is_ms(overrun, 0, 1)
  })
}

test "a tap makes no step, and letting go cuts one short" {
  with_machine(() => {
    var trainee = Trainee.exact(moves("UP"))
    trainee.press("3")
    trainee.press("w", 100ms)
    expect trainee.commands == []

    last_repeat_at = trainee.now() + 896ms
    trainee.press("w", 900ms)
    expect trainee.commands == ["MOVE UP", "STOP"]
    expect 116ms < trainee.command_times[1] - last_repeat_at <= 122ms

    // The overrun includes the doubt about the last repeat's age.
    expect trainee.report() is [_, [_, "raise", "20 mm, cut short", _, overrun, _, "confirmed"]]
      and is_ms(overrun, 117, 152)
  })
}

test "a link that stalls doesn't split a hold into several steps" {
  (digit, key, direction, time) = each(("2", left, "LEFT", 100ms), ("3", "w", "UP", 1s))
  with_machine(() => {
    var trainee = Trainee.exact(moves(direction) + moves(direction))
    trainee.press(digit)
    trainee.stall(1s, 1500ms)
    trainee.stall(3s, 3150ms)
    trainee.press(key, 5s)
    expect trainee.commands == ["MOVE {direction}", "STOP"]
    expect trainee.came_after(1, time) == (digit == "2")

    trainee.press(key, 2s)
    expect trainee.commands.size == 4 and trainee.came_after(3, time)
    expect trainee.report()[1..].map(row => row[2]).join("; ")
      == if digit == "2" { "5 mm; 5 mm" } else { "20 mm, cut short; 20 mm" }
  })
}

test "a late digit can turn steps on, but not off" {
  (first, late, label, time) = each(("1", "0", "[1] 1 mm", 20ms), ("0", "2", "[2] 5 mm", 100ms))
  with_machine(() => {
    var trainee = Trainee.exact(moves("LEFT"))
    trainee.press(first)
    trainee.stall(0s, 1s)
    trainee.press(late, 100ms)
    trainee.wait(1s)
    trainee.press("4")
    expect trainee.screen().contains("{label} (chosen)")
    trainee.press(left, 1s)
    expect trainee.commands == ["MOVE LEFT", "STOP"] and trainee.came_after(1, time)
  })
}

test "a step is stopped on time, though its start hasn't been answered" {
  (reply, step, ending) = each(
    ("MOVING LEFT", "1 mm", "confirmed"),
    ("AT LIMIT", "1 mm, cut short", "confirmed, start refused"),
    ("MOVING UP", "1 mm, cut short", "confirmed, arm went the wrong way"),
  )

  with_machine(() => {
    write_profile(steps: "[1]", refused: "AT LIMIT")
    var trainee = Trainee.exact(answers_short_step(300ms, "MOVE LEFT", reply), "--profile arm.json")
    trainee.press("1")
    trainee.press(left, 1500ms)
    expect trainee.commands == ["MOVE LEFT", "STOP"] and trainee.came_after(1, 20ms)
    expect trainee.report() is [_, [_, "left", shown, "0.02 s", overrun, _, stop]]
      and shown == step
      and stop == ending
      and if reply == "AT LIMIT" { overrun == "-" } else { is_ms(overrun, 300, 301) }
  })
}

test "a step's stop is escalated like any other, and a digit counts while the keys are locked" {
  with_machine(() => {
    runs_on = starts_left() + [:read_until("\u{3}")] + confirms_stop()
    var trainee = Trainee.exact(runs_on + confirms_stop() + moves("RIGHT"))
    trainee.press("2")
    trainee.press(left, 1s)
    trainee.press(right, 1s)
    expect trainee.commands == ["MOVE LEFT", "STOP", "\u{3}STOP"]
    expect 500ms <= trainee.command_times[2] - trainee.command_times[1] <= 505ms
    expect trainee.screen().starts_with(" LOCKED")

    for key in ["1", "\u{12}", "\r"] { trainee.press(key) }
    trainee.press(right, 1s)
    expect trainee.commands[3..] == ["STOP", "MOVE RIGHT", "STOP"] and trainee.came_after(5, 20ms)
    expect trainee.report()[1] is [_, _, "5 mm", _, overrun, _, "confirmed after the interrupt key"]
      and is_ms(overrun, 500, 505)
  })
}

test "a step's end doesn't wait for the loop's next tick" {
  ms = each(10..15)
  with_machine(() => {
    write_profile(steps: "[{F64(ms) / 20.0}]")
    var trainee = Trainee.exact(moves("LEFT"), "--profile arm.json")
    trainee.press("1")
    trainee.press(left, 700ms)
    expect trainee.came_after(1, 1ms * ms)
    expect trainee.report()[1][2] == "{["0.5", "0.55", "0.6", "0.65", "0.7"][ms - 10]} mm"
  })
}

test "where keys are only judged by rhythm, silence is letting go" {
  with_machine(() => {
    script = moves("LEFT") + moves("LEFT")
    var trainee = Trainee.exact(script, "--allow-undated", is_answering: false)
    trainee.press("2")
    trainee.stall(1s, 1070ms)
    for _ in 0..2 { trainee.press(left, 2s) }
    expect trainee.commands == ["MOVE LEFT", "STOP", "MOVE LEFT", "STOP"]
  })
}

test "a repeat or an answer that the link cuts in two isn't another key" {
  (front, rest) = each(("\u{1b}", "[D"), ("\u{1b}[", "D"), ("\u{1b}", "[2;9R"))
  with_machine(() => {
    var trainee = Trainee.exact(moves("LEFT") + moves("LEFT"))
    trainee.press("1")
    trainee.hold(left, 1s)
    trainee.tick(front)
    trainee.stall(0s, 70ms)
    trainee.tick(rest)
    trainee.repeat(left, 30)
    expect trainee.commands == ["MOVE LEFT", "STOP"]

    // A real key still counts.
    trainee.hold("x", 33ms)
    trainee.repeat(left, 30)
    expect trainee.commands.size == 4
  })
}

test "without steps a digit may move the arm, and a session with no step has no column for them" {
  (options, key) = each(("--profile arm.json", "1"), ("", left))
  with_machine(() => {
    write_profile(left_key: "1", steps: none)
    var trainee = Trainee.exact(moves("LEFT"), options)
    trainee.hold(key, 1500ms)
    expect trainee.commands == ["MOVE LEFT"]
    expect trainee.screen().lower_ascii().contains("step") == (options == "")
    trainee.wait(500ms)
    expect trainee.commands == ["MOVE LEFT", "STOP"]
    expect trainee.report()[0] == ["Start", "Move", "Held", "Overrun", "Distance", "Stop"]
  })
}

test "an answer that the link cuts in two leaves the step as it was" {
  answer = "\u{1b}[2;1R"
  (at, stall) = (each(1..answer.size), each(100ms, 2s))
  (digit, label) = each(("3", "[3] 20 mm"), ("0", "[0] steps off"))
  with_machine(() => {
    var trainee = Trainee.exact(moves("LEFT"))
    trainee.press(digit)

    // The stall catches the terminal's next answer, whose place the pieces take.
    trainee.stall(0s, 35ms)
    while trainee.in_flight.is_empty() { trainee.wait(1ms) }
    expect replace(edit trainee.in_flight, []) is [caught] and caught.text == answer
    trainee.cut(answer, at, stall)
    trainee.wait(500ms)
    expect trainee.screen().contains("{label} (chosen)")

    trainee.press(left, 1500ms)
    expect trainee.commands == ["MOVE LEFT", "STOP"]
    expect trainee.came_after(1, 400ms) == (digit == "3")
  })
}

test "a click or a paste that the link cuts in two leaves the step as it was" {
  (digit, sequence, time) =
    each(("1", "\u{1b}[<0;40;10M", 20ms), ("3", "\u{1b}[200~30\u{1b}[201~", 400ms))
  with_machine(() => {
    var trainee = Trainee.exact(moves("LEFT"))
    trainee.press(digit)
    trainee.cut(sequence, 1, 80ms)
    trainee.wait(500ms)
    trainee.press(left, 1500ms)
    expect trainee.commands == ["MOVE LEFT", "STOP"] and trainee.came_after(1, time)
  })
}

test "a digit that's typed after a real Esc still chooses its step" {
  (first, pause) = (each("0", "1", "3"), each(0..6))
  with_machine(() => {
    var trainee = Trainee.exact([])
    trainee.press(first)
    trainee.wait(5ms * pause)  // It may come at any time between two answers.
    for key in ["\u{1b}", "2"] { trainee.press(key) }
    expect trainee.screen().contains("[2] 5 mm (chosen)")
  })
}

const wrong_way = "confirmed, arm went the wrong way"

test "a step that goes the wrong way says so, though its time was up before the console answered" {
  with_machine(() => {
    step = answers_short_step(50ms, "MOVE LEFT", "MOVING RIGHT")
    var trainee = Trainee.exact(step + step + step)
    trainee.press("1")
    for _ in 0..3 { trainee.press(left, 1s) }
    expect trainee.commands.size == 6
    rows = trainee.report()[1..]
    expect rows.map(row => "{row[2]}; {row[6]}") == List.filled(3, "1 mm, cut short; {wrong_way}")
    expect incidents() == [unasked, unasked, unasked]
  })
}

test "a line that the moves share never counts as the wrong way, however late or often it comes" {
  digit = each("0", "1")
  with_machine(() => {
    write_profile(started: "MOVING*")
    moving: List<ScriptStep> = [:stdout("MOVING\r\n"), :sleep(75ms)]
    script = [ScriptStep.read_until("MOVE RIGHT\r"), :sleep(150ms)]
      + moving
      + moving
      + answers("STOP", "MOVING")
      + [:sleep(50ms), :stdout("STOPPED\r\n")]
    var trainee = Trainee.exact(script, "--profile arm.json")
    trainee.press(digit)
    trainee.press(right, 1s)
    expect trainee.report() is [_, row] and row.last() == "confirmed" and incidents() == []
  })
}

test "a start that's refused has no overrun" {
  with_machine(() => {
    write_profile(refused: "REFUSED*")
    script = answers("MOVE RIGHT", "REFUSED: at the limit") + confirms_stop()
    var trainee = Trainee.exact(script + moves("LEFT") + script, "--profile arm.json")
    for key in [right, left, right] { trainee.press(key, 1500ms) }
    expect trainee.screen().contains("Last overrun: left")
    expect trainee.report() is [_, refused, [_, "left", _, _, _, "confirmed"], _]
      and refused[3..] == ["-", "-", "confirmed, start refused"]
    expect saved_report().contains("Longest overrun: left")
  })
}

test "nor has a step that's refused after its time was up, so there's no longest or last" {
  with_machine(() => {
    write_profile(refused: "REFUSED*")
    var trainee =
      Trainee.exact(answers_short_step(300ms, "MOVE RIGHT", "REFUSED"), "--profile arm.json")
    trainee.press("1")
    trainee.press(right, 1500ms)
    expect not trainee.screen().contains("Last overrun")
    expect trainee.report()
      is [_, [_, "right", "1 mm, cut short", "0.02 s", "-", "-", "confirmed, start refused"]]
    expect saved_report().ends_with("start refused\n")
  })
}

const script_text = "#!/bin/sh\n"
const script_names = "bin/arm ./bin/arm bin/../bin/arm tools/arm soft hard"

// Puts a simulator's script in bin/arm, with other ways to it, and an earlier report beside it.
fn install_script() {
  write_file("bin/arm", script_text)
  write_file("old.txt", "an earlier report")
  main_host().run_function(() => {
    file_details.chmod("bin/arm", 0o755)
    file_details.make_symlink("bin/arm", "soft")
    file_details.make_symlink("bin", "tools")
    file_details.make_hard_link("bin/arm", "hard")
  })

  for program in script_names.words().map(name => "./{name}") + ["arm", "sh"] {
    Exec.register(program, Script { steps: confirms_stop() + [:read_to_end] })
  }
}

test "a report that would replace the simulator's script is refused" {
  command = each(
    "--report bin/arm sh bin/arm",
    "--report soft sh bin/arm",
    "--report bin/arm bin/arm",
    "PATH=bin --report bin/arm arm",
  )

  with_machine(() => {
    install_script()
    trainee = Trainee.run(command)
    expect trainee.app.wait_for_exit(1s) == 2
      and Exec.calls.is_empty()
      and read_file("bin/arm") == script_text
    expect trainee.app.terminal_output().lines() is [line] and line.contains("report")
  })
}

test "an earlier report is still replaced, and a device may also be an argument" {
  path = each("old.txt", "/dev/null")
  with_machine(() => {
    install_script()
    trainee = Trainee.run("--report {path} sh bin/arm /dev/null")
    _ = tasks.sleep(100ms)
    expect trainee.quit() == 0
    expect (read_file("old.txt") else "").contains("wasn't moved") == (path == "old.txt")
  })
}

test "whatever names they go by, a session is refused just when its report is a file that it runs" {
  path = each((script_names + " old.txt arm").words().list())
  command = each(
    script_names.words()
        .list()
        .flat_map(name => ["./{name}", "sh {name}", "sh -e no/such . {name} --fast"])
      + ["arm", "arm old"]
  )

  with_machine(() => {
    install_script()

    // It has the program's name, but isn't the one on the PATH.
    write_file("arm", "an earlier report")
    before = disk_contents()
    trainee = Trainee.run("PATH=/nowhere:tools --report {path} {command}")
    _ = tasks.sleep(100ms)
    if path is "old.txt" | "arm" {
      expect Exec.calls.size == 1
    } else {
      expect trainee.app.exit_code() == 2 and Exec.calls.is_empty() and disk_contents() == before
      expect trainee.app.terminal_output().lines() is [line] and line.contains("report")
    }
  })
}
