// Profiles that are accepted, and those that are refused.
import exec { Script, ScriptStep }
import server/scenarios { read_file, run_command, write_file }
import ../main { with_machine }
import ./console_scripts { answers, moves }
import ./files { write_profile }
import ./trainee { Trainee, typed }

with scenarios

const crane = """
  \{"stop": "halt", "stopped": "halted", "ready": "crane>", "prompt": "crane> ", "moves": [
    \{"name": "slew", "key": "a", "start": "slew +", "started": "ok", "speed": 10, "unit": "deg"}]}
  """

test "a profile gives another console's words" {
  with_machine(() => {
    write_file("crane.json", crane)
    banner: List<ScriptStep> = [:sleep(300ms), :stdout("crane> ")]
    halts = answers("halt", "halted\r\ncrane> ")
    script = banner + halts + answers("slew +", "crane> ok") + halts + [:read_to_end]
    Exec.register("crane", Script { steps: script })
    var trainee = Trainee.run("--allow-undated --profile crane.json crane")
    trainee.repeat(" ", 5)
    expect typed() == ""
    trainee.repeat(" ", 20)
    trainee.repeat("a", 30)
    expect trainee.quit() == 0 and typed() == "halt\rslew +\rhalt\r"
    expect trainee.app.terminal_output().contains("deg  confirmed\r\n")
  })
}

test "a profile is checked, and isn't replaced by the report" {
  with_machine(() => {
    write_file("crane.json", crane)
    write_file("echoes.json", crane.replace("halted", "halt"))
    expect run_command("--profile crane.json --report crane.json crane").stderr
      == "held: can't use the profile: the report would replace it\n"
    expect run_command("--profile echoes.json crane").stderr
      == "held: can't use the profile: an echo of `stop` would pass for an acknowledgment\n"
  })
}

test "a profile is refused if a move's key wouldn't arrive as itself" {
  key = each("ctrl+m ctrl+i ctrl+[ ctrl+1 ctrl+shift+a shift+enter shift+space esc".words().list())
  with_machine(() => {
    write_profile(left_key: key, right_key: each("right", "tab"))
    trainee = Trainee.launch([], "--profile arm.json --report out")
    expect trainee.app.exit_code() == 2 and Exec.calls.is_empty() and read_file("out") is none
    expect trainee.app.terminal_output()
      == "held: can't use the profile: left: holding {key.replace("esc", "escape")} "
        + "wouldn't reach the relay as that key\r\n"
  })
}

test "a profile is refused if it gives Ctrl-Z to a move" {
  with_machine(() => {
    write_profile(left_key: "ctrl+z")
    trainee = Trainee.launch([], "--profile arm.json --report out")
    expect trainee.app.exit_code() == 2 and Exec.calls.is_empty() and read_file("out") is none
    expect trainee.app.terminal_output()
      == "held: can't use the profile: left: the relay needs ctrl+z for itself\r\n"
  })
}

test "any other key moves the arm" {
  (key, sent) = each(
    ("tab", "\t"),
    ("ctrl+a", "\u{1}"),
    ("ctrl+h", "\u{8}"),
    ("ctrl+j", "\n"),
    ("alt+a", "\u{1b}a"),
    ("ctrl+alt+z", "\u{1b}\u{1a}"),
    ("z", "z"),
    ("A", "A"),
    ("shift+a", "A"),
    ("shift+left", "\u{1b}[1;2D"),
    ("f5", "\u{1b}[15~"),
    ("é", "é"),
  )

  with_machine(() => {
    write_profile(left_key: key)
    var trainee = Trainee.launch(moves("LEFT"), "--profile arm.json --report out")
    for held in [" ", sent] { trainee.repeat(held, 25) }
    expect trainee.quit() == 0 and typed() == "MOVE LEFT\rSTOP\r"
  })
}

test "steps that are out of order or range, or that take a move's key, are refused" {
  lists = "[] [5,1] [5,5] [0] [0.4] [1300] [1,2,3,4,5,6,7,8,9,10] [-1] [1e300] [null] 5"
  (steps, left_key) =
    each(lists.words().map(list => (list, "left")) + [("[1, 5]", "0"), ("[1, 5]", "2")])
  with_machine(() => {
    write_profile(left_key, steps: steps)
    trainee = Trainee.launch([], "--profile arm.json")
    expect trainee.app.exit_code() == 2 and Exec.calls.is_empty()
    expect trainee.app.terminal_output().lines() is [line] and line.contains("steps")
  })
}

test "other steps are accepted" {
  (steps, left_key) = each(("[1, 5]", "3"), ("[0.5]", "left"), ("[1,2,3,4,5,6,7,8,1200]", "left"))
  with_machine(() => {
    write_profile(left_key, steps: steps)
    expect Trainee.launch([], "--profile arm.json").quit() == 0
  })
}
