// Where a report may be saved, and what it may replace.
import exec { Script }
import file_details
import io
import system
import tasks
import server/scenarios { main_host, read_file, write_file }
import ../main { with_machine }
import ./console_scripts { confirms_stop }
import ./trainee { Trainee }

with scenarios

// Fills the disk with one of each kind of thing that a report's path might lead to.
fn furnish_disk() {
  for path in ["old.txt", "out/old.txt", "read_only.txt", "locked/old.txt", "/dev/tty1"] {
    write_file(path, "an earlier report")
  }

  main_host().run_function(() => {
    file_details.chmod("read_only.txt", 0o444)
    file_details.chmod("locked", 0o555)
    file_details.make_pipe("pipe", 0o666)
    file_details.make_symlink("old.txt", "to_old")
    file_details.make_symlink("out/new.txt", "to_new")
    file_details.make_symlink("no/such", "to_nowhere")
    file_details.make_symlink("/dev/null", "to_null")
    file_details.make_symlink("loop", "loop")
  })
}

const report_paths = """
  new.txt old.txt out/new.txt out/old.txt out/../new.txt read_only.txt locked/new.txt locked/old.txt
  . .. out out/ new/ old.txt/ old.txt/new no/such pipe to_old to_new to_nowhere to_null loop
  /dev /dev/null /dev/null/new /dev/tty1 /dev/new /dev/no/such /sys/new
  """

const script_text = "#!/bin/sh\n"
const script_names = "bin/arm ./bin/arm bin/../bin/arm tools/arm soft hard"

// Puts a simulator's script in bin/arm, with other ways to it, and an earlier report beside it.
fn install_script() {
  write_file("bin/arm", script_text)
  write_file("old.txt", "an earlier report")
  main_host().run_function(() => {
    file_details.chmod("bin/arm", 0o755)
    file_details.make_symlink("bin/arm", "soft")
    file_details.make_symlink("bin", "tools")
    file_details.make_hard_link("bin/arm", "hard")
  })

  for program in script_names.words().map(name => "./{name}") + ["arm", "sh"] {
    Exec.register(program, Script { steps: confirms_stop() + [:read_to_end] })
  }
}

fn disk_contents() -> (Map<Text, List<u8>>, Map<Text, Bool>) {
  main_host().edit_disk(disk => (disk.files, disk.folders))
}

test "a report path that can't be saved to is refused at the start" {
  (path, reason) = each(("no/such/report", "no such file or folder"), (".", "it's a folder"))
  with_machine(() => {
    trainee = Trainee.launch([], "--report {path}")
    expect trainee.app.exit_code() == 2 and Exec.calls.is_empty()
    expect trainee.app.terminal_output() == "held: can't save the report to {path}: {reason}\r\n"
    expect not main_host().edit_disk(disk => disk.is_folder("no"))
  })
}

test "a session starts just when its report can be saved, and a refusal changes no file" {
  path = each(report_paths.words().list())
  with_machine(() => {
    furnish_disk()
    before = disk_contents()
    trainee = Trainee.launch([], "--report {path}")
    expect disk_contents() == before

    if trainee.app.exit_code() is some(code) {
      expect code == 2 and Exec.calls.is_empty()
      expect trainee.app.terminal_output().lines() is [line]
        and line.starts_with("held: can't save the report to {path}: ")
      main_host().run_function(() => {
        expect io.save(system.any_path(path), "") fails io.Error { .. }
      })
    } else {
      expect trainee.quit() == 0
    }
  })
}

test "a program that doesn't exist leaves an earlier report as it was, and makes no new one" {
  path = each("old.txt", "new.txt")
  with_machine(() => {
    furnish_disk()
    before = disk_contents()
    Exec.only_scripts = true
    trainee = Trainee.run("--report {path} missing")
    expect trainee.app.wait_for_exit(1s) == 2 and disk_contents() == before
  })
}

test "a report whose folder goes away is still printed, and ends it with 3" {
  with_machine(() => {
    main_host().run_function(() => io.make_folders("out"))
    var trainee = Trainee.undated([], "--report out/report.txt")
    main_host().run_function(() => io.remove("out"))
    expect trainee.quit() == 3 and trainee.app.terminal_output().contains("The arm wasn't moved.")
    expect trainee.app.terminal_output().contains("held: the report wasn't saved")
  })
}

test "a report that would replace the simulator's script is refused" {
  command = each(
    "--report bin/arm sh bin/arm",
    "--report soft sh bin/arm",
    "--report bin/arm bin/arm",
    "PATH=bin --report bin/arm arm",
  )

  with_machine(() => {
    install_script()
    trainee = Trainee.run(command)
    expect trainee.app.wait_for_exit(1s) == 2
      and Exec.calls.is_empty()
      and read_file("bin/arm") == script_text
    expect trainee.app.terminal_output().lines() is [line] and line.contains("report")
  })
}

test "an earlier report is still replaced, and a device may also be an argument" {
  path = each("old.txt", "/dev/null")
  with_machine(() => {
    install_script()
    trainee = Trainee.run("--report {path} sh bin/arm /dev/null")
    _ = tasks.sleep(100ms)
    expect trainee.quit() == 0
    expect (read_file("old.txt") else "").contains("wasn't moved") == (path == "old.txt")
  })
}

test "whatever names they go by, a session is refused just when its report is a file that it runs" {
  path = each((script_names + " old.txt arm").words().list())
  command = each(
    script_names.words()
        .list()
        .flat_map(name => ["./{name}", "sh {name}", "sh -e no/such . {name} --fast"])
      + ["arm", "arm old"]
  )

  with_machine(() => {
    install_script()

    // It has the program's name, but isn't the one on the PATH.
    write_file("arm", "an earlier report")
    before = disk_contents()
    trainee = Trainee.run("PATH=/nowhere:tools --report {path} {command}")
    _ = tasks.sleep(100ms)
    if path is "old.txt" | "arm" {
      expect Exec.calls.size == 1
    } else {
      expect trainee.app.exit_code() == 2 and Exec.calls.is_empty() and disk_contents() == before
      expect trainee.app.terminal_output().lines() is [line] and line.contains("report")
    }
  })
}
