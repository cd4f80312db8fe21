// These tests run the real main on a simulated machine. So do those in end_to_end/, which has a
// file for each topic, and their helpers in trainee.tests, console_scripts.tests and files.tests.
import exec { Script, ScriptStep }
import file_details
import sim
import server/scenarios { main_host, read_file, run_command, write_file }
import ./end_to_end/console_scripts { answers, answers_short_step, confirms_stop, moves }
import ./end_to_end/files { incidents, saved_report, write_profile }
import ./end_to_end/trainee { Trainee, left, right, typed }
import ./printed_report { unasked }

with scenarios

pub fn with_machine(scene: fn()) { scenarios.run(main, autostart: false, scene) }

test "an overrun includes the time that the last repeat spent in the link" {
  with_machine(() => {
    var trainee = Trainee.launch(moves("LEFT"), "--max-age 600ms --report out")
    trainee.lag = 240ms
    trainee.wait(240ms)
    for key in [" ", left] { trainee.repeat(key, 40) }

    // The last repeat was typed 40 ms ago, so the arm moves for over 360 ms after it.
    trainee.wait(320ms)
    expect typed() == "MOVE LEFT\r"
    trainee.wait(80ms)
    expect trainee.quit() == 0
    (_, some(worst)) = saved_report().cut_text("left, by ") else panic("no overrun")
    expect worst.cut(' ').0.to_int() is some(ms) and 360 <= ms <= 135 + 600
  })
}

test "the report is printed and saved" {
  sim.set_max_delay(0ms)  // The figures are exact.
  with_machine(() => {
    var trainee = Trainee.undated(moves("LEFT"), "--report out")
    trainee.repeat(left, 20)
    trainee.wait(1s)
    expect trainee.quit() == 0
    saved = saved_report()
    expect saved.contains("Terminal: it doesn't answer")
    expect saved.contains("a repeat every 40 ms") and saved.contains("left, by 145 ms or 7.2 mm")
    expect trainee.app.terminal_output().replace("\r\n", "\n").ends_with(saved)
  })
}

test "a report path that can't be saved to is refused at the start" {
  (path, reason) = each(("no/such/report", "no such file or folder"), (".", "it's a folder"))
  with_machine(() => {
    trainee = Trainee.launch([], "--report {path}")
    expect trainee.app.exit_code() == 2 and Exec.calls.is_empty()
    expect trainee.app.terminal_output() == "held: can't save the report to {path}: {reason}\r\n"
    expect not main_host().edit_disk(disk => disk.is_folder("no"))
  })
}

// Fills the disk with one of each kind of thing that a report's path might lead to.
fn furnish_disk() {
  for path in ["old.txt", "out/old.txt", "read_only.txt", "locked/old.txt", "/dev/tty1"] {
    write_file(path, "an earlier report")
  }

  main_host().run_function(() => {
    file_details.chmod("read_only.txt", 0o444)
    file_details.chmod("locked", 0o555)
    file_details.make_pipe("pipe", 0o666)
    file_details.make_symlink("old.txt", "to_old")
    file_details.make_symlink("out/new.txt", "to_new")
    file_details.make_symlink("no/such", "to_nowhere")
    file_details.make_symlink("/dev/null", "to_null")
    file_details.make_symlink("loop", "loop")
  })
}

fn disk_contents() -> (Map<Text, List<u8>>, Map<Text, Bool>) {
  main_host().edit_disk(disk => (disk.files, disk.folders))
}

const report_paths = """
  new.txt old.txt out/new.txt out/old.txt out/../new.txt read_only.txt locked/new.txt locked/old.txt
  . .. out out/ new/ old.txt/ old.txt/new no/such pipe to_old to_new to_nowhere to_null loop
  /dev /dev/null /dev/null/new /dev/tty1 /dev/new /dev/no/such /sys/new
  """

test "a session starts just when its report can be saved, and a refusal changes no file" {
  path = each(report_paths.words().list())
  with_machine(() => {
    furnish_disk()
    before = disk_contents()
    trainee = Trainee.launch([], "--report {path}")
    expect disk_contents() == before

    if trainee.app.exit_code() is some(code) {
      expect code == 2 and Exec.calls.is_empty()
      expect trainee.app.terminal_output().lines() is [line]
        and line.starts_with("held: can't save the report to {path}: ")
      main_host().run_function(() => {
        expect io.save(system.any_path(path), "") fails io.Error { .. }
      })
    } else {
      expect trainee.quit() == 0
    }
  })
}

test "a program that doesn't exist leaves an earlier report as it was, and makes no new one" {
  path = each("old.txt", "new.txt")
  with_machine(() => {
    furnish_disk()
    before = disk_contents()
    Exec.only_scripts = true
    trainee = Trainee.run("--report {path} missing")
    expect trainee.app.wait_for_exit(1s) == 2 and disk_contents() == before
  })
}

test "a report whose folder goes away is still printed, and ends it with 3" {
  with_machine(() => {
    main_host().run_function(() => io.make_folders("out"))
    var trainee = Trainee.undated([], "--report out/report.txt")
    main_host().run_function(() => io.remove("out"))
    expect trainee.quit() == 3 and trainee.app.terminal_output().contains("The arm wasn't moved.")
    expect trainee.app.terminal_output().contains("held: the report wasn't saved")
  })
}

test "mistakes in the command line end it with 2" {
  with_machine(() => {
    expect run_command("--help").stdout.contains("--max-age")
    for arguments in ["", "--max-age 0s arm", "--profile missing arm", "arm"] {
      expect run_command(arguments).exit_code == 2
    }

    Exec.only_scripts = true
    trainee = Trainee.run("missing")
    expect trainee.app.wait_for_exit(1s) == 2
    expect trainee.app.terminal_output().contains("held: can't run missing: no such file or folder")
  })
}

const wrong_way = "confirmed, arm went the wrong way"

test "a step that goes the wrong way says so, though its time was up before the console answered" {
  with_machine(() => {
    step = answers_short_step(50ms, "MOVE LEFT", "MOVING RIGHT")
    var trainee = Trainee.exact(step + step + step)
    trainee.press("1")
    for _ in 0..3 { trainee.press(left, 1s) }
    expect trainee.commands.size == 6
    rows = trainee.report()[1..]
    expect rows.map(row => "{row[2]}; {row[6]}") == List.filled(3, "1 mm, cut short; {wrong_way}")
    expect incidents() == [unasked, unasked, unasked]
  })
}

test "a line that the moves share never counts as the wrong way, however late or often it comes" {
  digit = each("0", "1")
  with_machine(() => {
    write_profile(started: "MOVING*")
    moving: List<ScriptStep> = [:stdout("MOVING\r\n"), :sleep(75ms)]
    script = [ScriptStep.read_until("MOVE RIGHT\r"), :sleep(150ms)]
      + moving
      + moving
      + answers("STOP", "MOVING")
      + [:sleep(50ms), :stdout("STOPPED\r\n")]
    var trainee = Trainee.exact(script, "--profile arm.json")
    trainee.press(digit)
    trainee.press(right, 1s)
    expect trainee.report() is [_, row] and row.last() == "confirmed" and incidents() == []
  })
}

test "a start that's refused has no overrun" {
  with_machine(() => {
    write_profile(refused: "REFUSED*")
    script = answers("MOVE RIGHT", "REFUSED: at the limit") + confirms_stop()
    var trainee = Trainee.exact(script + moves("LEFT") + script, "--profile arm.json")
    for key in [right, left, right] { trainee.press(key, 1500ms) }
    expect trainee.screen().contains("Last overrun: left")
    expect trainee.report() is [_, refused, [_, "left", _, _, _, "confirmed"], _]
      and refused[3..] == ["-", "-", "confirmed, start refused"]
    expect saved_report().contains("Longest overrun: left")
  })
}

test "nor has a step that's refused after its time was up, so there's no longest or last" {
  with_machine(() => {
    write_profile(refused: "REFUSED*")
    var trainee =
      Trainee.exact(answers_short_step(300ms, "MOVE RIGHT", "REFUSED"), "--profile arm.json")
    trainee.press("1")
    trainee.press(right, 1500ms)
    expect not trainee.screen().contains("Last overrun")
    expect trainee.report()
      is [_, [_, "right", "1 mm, cut short", "0.02 s", "-", "-", "confirmed, start refused"]]
    expect saved_report().ends_with("start refused\n")
  })
}

const script_text = "#!/bin/sh\n"
const script_names = "bin/arm ./bin/arm bin/../bin/arm tools/arm soft hard"

// Puts a simulator's script in bin/arm, with other ways to it, and an earlier report beside it.
fn install_script() {
  write_file("bin/arm", script_text)
  write_file("old.txt", "an earlier report")
  main_host().run_function(() => {
    file_details.chmod("bin/arm", 0o755)
    file_details.make_symlink("bin/arm", "soft")
    file_details.make_symlink("bin", "tools")
    file_details.make_hard_link("bin/arm", "hard")
  })

  for program in script_names.words().map(name => "./{name}") + ["arm", "sh"] {
    Exec.register(program, Script { steps: confirms_stop() + [:read_to_end] })
  }
}

test "a report that would replace the simulator's script is refused" {
  command = each(
    "--report bin/arm sh bin/arm",
    "--report soft sh bin/arm",
    "--report bin/arm bin/arm",
    "PATH=bin --report bin/arm arm",
  )

  with_machine(() => {
    install_script()
    trainee = Trainee.run(command)
    expect trainee.app.wait_for_exit(1s) == 2
      and Exec.calls.is_empty()
      and read_file("bin/arm") == script_text
    expect trainee.app.terminal_output().lines() is [line] and line.contains("report")
  })
}

test "an earlier report is still replaced, and a device may also be an argument" {
  path = each("old.txt", "/dev/null")
  with_machine(() => {
    install_script()
    trainee = Trainee.run("--report {path} sh bin/arm /dev/null")
    _ = tasks.sleep(100ms)
    expect trainee.quit() == 0
    expect (read_file("old.txt") else "").contains("wasn't moved") == (path == "old.txt")
  })
}

test "whatever names they go by, a session is refused just when its report is a file that it runs" {
  path = each((script_names + " old.txt arm").words().list())
  command = each(
    script_names.words()
        .list()
        .flat_map(name => ["./{name}", "sh {name}", "sh -e no/such . {name} --fast"])
      + ["arm", "arm old"]
  )

  with_machine(() => {
    install_script()

    // It has the program's name, but isn't the one on the PATH.
    write_file("arm", "an earlier report")
    before = disk_contents()
    trainee = Trainee.run("PATH=/nowhere:tools --report {path} {command}")
    _ = tasks.sleep(100ms)
    if path is "old.txt" | "arm" {
      expect Exec.calls.size == 1
    } else {
      expect trainee.app.exit_code() == 2 and Exec.calls.is_empty() and disk_contents() == before
      expect trainee.app.terminal_output().lines() is [line] and line.contains("report")
    }
  })
}
