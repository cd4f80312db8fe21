// These tests run the real main on a simulated machine. So do those in end_to_end/, which has a
// file for each topic, and their helpers in trainee.tests, console_scripts.tests and files.tests.
import server/scenarios { run_command }
import ./end_to_end/trainee { Trainee }

with scenarios

pub fn with_machine(scene: fn()) { scenarios.run(main, autostart: false, scene) }

test "mistakes in the command line end it with 2" {
  with_machine(() => {
    expect run_command("--help").stdout.contains("--max-age")
    for arguments in ["", "--max-age 0s arm", "--profile missing arm", "arm"] {
      expect run_command(arguments).exit_code == 2
    }

    Exec.only_scripts = true
    trainee = Trainee.run("missing")
    expect trainee.app.wait_for_exit(1s) == 2
    expect trainee.app.terminal_output().contains("held: can't run missing: no such file or folder")
  })
}
