// These tests run the real main on a simulated machine, with a console that plays a script.
import exec { Script, ScriptStep }
import file_details
import sim
import tasks
import unix
import extra/tui
import server/scenarios {
  HostProcess, main_host, read_file, run_command, start_command, write_file,
}
import ./end_to_end/files { incidents, saved_report, write_profile }
import ./printed_report { cells_in }

with scenarios

const left = "\u{1b}[D"
const right = "\u{1b}[C"

const multiplexer_refusal = "tmux or screen would hide a backlog of old keys, which could move the "
  + "arm. Pass --allow-undated to run behind it anyway."

fn with_machine(scene: fn()) { scenarios.run(main, autostart: false, scene) }

// A console's steps for waiting for a command, and acknowledging it.
fn answers(command: Str, reply: Str) -> List<ScriptStep> {
  [:read_until("{command}\r"), :stdout("{reply}\r\n")]
}

fn confirms_stop() -> List<ScriptStep> { answers("STOP", "STOPPED") }
fn starts_left() -> List<ScriptStep> { answers("MOVE LEFT", "MOVING LEFT") }

fn hold(app: HostProcess, key: Str, repeats: Int) {
  for _ in 0..repeats {
    app.type_text(key)
    _ = tasks.sleep(40ms)
  }
}

// Starts a session whose console confirms its first stop and then plays `steps`.
fn launch(steps: List<ScriptStep>, options: Str = "") -> HostProcess {
  Exec.register("arm", Script { steps: confirms_stop() + steps + [:read_to_end] })
  app = start_command("{options} arm --fast".trim(), has_terminal: true)
  _ = tasks.sleep(100ms)
  app
}

// The same, and measures the rhythm. The terminal answers no questions until it's put in a Link.
fn start_session(steps: List<ScriptStep>, options: Str = "") -> HostProcess {
  app = launch(steps, "--allow-undated {options}".trim())
  hold(app, " ", 20)
  app
}

// What has been typed at a console since the stop that it began with.
fn typed(console: Int = 0) -> Text { Exec.stdin_of(console).trim_prefix("STOP\r") }

fn screen(app: HostProcess) -> Text {
  var pane = tui.Pane.new(80, 24, 0)
  _ = pane.push(app.terminal_output().bytes)
  pane.frame(0).text()
}

fn quit(app: HostProcess) -> Int? {
  app.type_text("\u{3}")
  app.wait_for_exit(5s)
}

test "holding a key starts a movement, and letting go stops it" {
  with_machine(() => {
    app = start_session(starts_left() + confirms_stop())
    hold(app, left, 20)
    expect screen(app).starts_with(" MOVING: left") and screen(app).contains("MOVING LEFT")
    _ = tasks.sleep(85ms)
    expect typed() == "MOVE LEFT\r"
    _ = tasks.sleep(15ms)
    expect typed() == "MOVE LEFT\rSTOP\r"
    expect quit(app) == 0 and Exec.calls == [["arm", "--fast"]]
  })
}

test "reversing waits for a slow console" {
  with_machine(() => {
    app = start_session(starts_left() + [:sleep(700ms)] + confirms_stop())
    hold(app, left, 12)
    hold(app, right, 8)
    expect typed() == "MOVE LEFT\rSTOP\r"
    hold(app, right, 3)
    expect typed() == "MOVE LEFT\rSTOP\rMOVE RIGHT\r"
  })
}

// The console takes 450 ms over each command, and prints its status every 250 ms while at rest.
test "a spare stopped line doesn't confirm a stop while the start is unanswered" {
  sim.set_max_delay(0ms)  // The figures are exact.
  with_machine(() => {
    steps: List<ScriptStep> = [
      :read_until("MOVE LEFT\r"),
      :sleep(250ms),
      :stdout("STOPPED\r\n"),
      :sleep(200ms),
      :stdout("MOVING LEFT\r\n"),
      :sleep(450ms),
    ]

    app = start_session(steps + confirms_stop(), "--reply-timeout 1s")
    hold(app, left, 4)
    hold(app, right, 21)
    expect typed() == "MOVE LEFT\rSTOP\r"
    hold(app, right, 2)
    expect typed() == "MOVE LEFT\rSTOP\rMOVE RIGHT\r"
    expect screen(app).contains("left, by 900 ms or 45.0 mm (confirmed)")
  })
}

test "a burst of repeats moves nothing" {
  with_machine(() => {
    app = start_session([])
    hold(app, left.repeat(each(2, 50, 5000)), 10)
    expect quit(app) == 0 and typed() == ""
  })
}

// A terminal that answers questions, at the far end of a link.
data Link {
  app: HostProcess,
  pane: tui.Pane = tui.Pane.new(80, 24, 0),
  shown: Size = 0,
  // What the terminal has sent in each step of 5 ms, and the link hasn't delivered yet.
  in_flight: List<Text> = [],
}

// Holds a key for `repeats` times 40 ms. A stalled link keeps what it's given, and afterward
// delivers it at the original pace, so its rhythm is perfect.
fn Link.hold(edit self, key: Str, repeats: Int, is_stalled: Bool = false) {
  for step in 0..repeats * 8 {
    output = @app.terminal_output()
    answers = @pane.push(output.bytes[@shown..])
    @shown = output.size
    @in_flight.push(if step % 8 == 0 { answers + key } else { answers })
    if not is_stalled { @app.type_text(@in_flight.remove(0)) }
    _ = tasks.sleep(5ms)
  }
}

test "a backlog that keeps perfect rhythm neither prolongs nor starts a movement" {
  with_machine(() => {
    var link = Link { app: start_session(starts_left() + confirms_stop() + starts_left()) }
    link.hold(left, 15)
    expect typed() == "MOVE LEFT\r" and screen(link.app).contains("it answers. Any keys before")
    expect screen(link.app).contains(" 1 late")  // It followed the answer to an old question.

    link.hold(left, 25, is_stalled: true)
    link.hold("", 30)
    expect typed() == "MOVE LEFT\rSTOP\r" and screen(link.app).contains("26 late")

    // Once the link has caught up, keys count again.
    link.app.type_text(replace(edit link.in_flight, []).join(""))
    link.hold(left, 10)
    expect typed() == "MOVE LEFT\rSTOP\rMOVE LEFT\r"
  })
}

test "a backlog that comes ahead of the terminal's first answer moves nothing" {
  with_machine(() => {
    // The questions are stuck on their way out, while old keys drain at their original pace.
    var link = Link { app: launch(starts_left()) }
    for key in [" ", left] { hold(link.app, key, 20) }
    expect typed() == "" and screen(link.app).contains("it hasn't answered, so no key counts")

    // Once the terminal answers, keys count.
    for key in [" ", left] { link.hold(key, 30) }
    expect typed() == "MOVE LEFT\r" and screen(link.app).contains("every key's age is checked")
  })
}

test "inside tmux or screen, it refuses to run, so that a backlog can't move the arm" {
  variable = each("TMUX=default,123,0", "STY=123.pts-0.lab")
  with_machine(() => {
    // The answers come from this side of the link, so a backlog looks just like these keys.
    var link = Link { app: launch(starts_left(), variable) }
    for key in [" ", left] { link.hold(key, 40) }
    expect Exec.calls.is_empty() and link.app.exit_code() == 2
    expect link.app.terminal_output() == "held: {multiplexer_refusal}\r\n"

    help = run_command("{variable} --help")
    expect help.exit_code == 0 and help.stdout.contains("--allow-undated")
  })
}

const multiplexer_line =
  "Terminal: behind tmux or screen, so delay in a link is only judged by " + "rhythm."

// Every line about the terminal that the screen has shown so far, without repeats.
fn terminal_lines(app: HostProcess) -> List<Text> {
  var pane = tui.Pane.new(80, 24, 0), lines = List<Text>()
  for piece in app.terminal_output().split_text("\u{1b}[6n") {
    _ = pane.push(piece)
    for line in pane.frame(0).text().lines() {
      if line.contains("Terminal:") { lines.push_unique(line.trim()) }
    }
  }

  lines
}

test "behind tmux or screen, the arm moves only if that's allowed, and no key is called checked" {
  (tmux, sty) = (each("", "TMUX=", "TMUX=default,123,0"), each("", "STY=", "STY=0"))
  (is_allowed, is_answering) = (each(false, true), each(false, true))
  is_behind = tmux.ends_with("0") or sty.ends_with("0")
  with_machine(() => {
    options = "{tmux} {sty} --report out {if is_allowed { "--allow-undated" } else { "" }}"
    var link = Link { app: launch(starts_left() + confirms_stop(), options) }
    for key in [" ", left] {
      if is_answering { link.hold(key, 38) } else { hold(link.app, key, 38) }
    }

    if is_behind and not is_allowed {
      expect link.app.exit_code() == 2 and Exec.calls.is_empty() and read_file("out") is none
      return
    }

    shown = terminal_lines(link.app)
    expect quit(link.app) == 0
    saved = saved_report()
    expect saved.count("  left  ") == (if is_allowed or is_answering { 1 } else { 0 })
    expect saved.count("mm  confirmed\n") == saved.count("  left  ")

    reported = saved.lines().filter(line => line.contains("Terminal:")).map(line => copy line)
    if is_behind {
      expect shown == [multiplexer_line] and reported == shown
    } else {
      expect not shown.has(multiplexer_line) and reported == shown.last_items(1)
      is_checked = reported == ["Terminal: it answers, so every key's age is checked."]
      expect is_checked == (is_answering and not is_allowed)
    }
  })
}

test "a link's delay is borne up to --max-age" {
  (options, expected) = each(("", ""), ("--max-age 600ms", "MOVE LEFT\r"))
  with_machine(() => {
    var link = Link { app: start_session(starts_left(), options) }
    link.hold("", 5, is_stalled: true)
    link.hold("", 10)
    link.hold(left, 30)
    expect typed() == expected
  })
}

test "an overrun includes the time that the last repeat spent in the link" {
  with_machine(() => {
    var link = Link { app: launch(starts_left() + confirms_stop(), "--max-age 600ms --report out") }
    link.hold("", 6, is_stalled: true)  // From now on, each key takes 240 ms to arrive.
    for key in [" ", left] { link.hold(key, 40) }

    // The last repeat was typed 40 ms ago, so the arm moves for over 360 ms after it.
    link.hold("", 8)
    expect typed() == "MOVE LEFT\r"
    link.hold("", 2)
    expect quit(link.app) == 0
    (_, some(worst)) = saved_report().cut_text("left, by ") else panic("no overrun")
    expect worst.cut(' ').0.to_int() is some(ms) and 360 <= ms <= 135 + 600
  })
}

test "input that isn't a key moves nothing, even in the keyboard's rhythm" {
  wheel = tui.MouseEvent { act: :scroll_up, column: 9, row: 9, mods: :plain }
  event = each(
    tui.Event.mouse(wheel),
    :mouse(tui.MouseEvent { ..wheel, act: :scroll_down }),
    :mouse(tui.MouseEvent { ..wheel, act: :press(:left) }),
    :paste("w"),
    :focus_gained,
  )

  with_machine(() => {
    var link = Link { app: start_session([]) }
    link.hold("", 5)

    // What a terminal sends for it depends on the modes that the relay has set.
    sent = link.pane.encode_event(event, 0, 0).utf8_lossy()
    link.hold(sent, 20)
    expect typed() == ""
  })
}

test "a window that loses the focus stops the arm at once" {
  with_machine(() => {
    app = start_session(starts_left() + confirms_stop())
    hold(app, left, 10)
    app.type_text("\u{1b}[O")
    _ = tasks.sleep(5ms)
    expect typed() == "MOVE LEFT\rSTOP\r"
  })
}

test "a signal stops the arm before the session ends" {
  (signal, code) = each((unix.SignalKind.term, 143), (:hup, 129), (:int, 130))
  with_machine(() => {
    app = start_session(starts_left() + confirms_stop(), "--report out")
    hold(app, left, 10)
    app.signal(signal)
    expect app.wait_for_exit(100ms) == code and typed() == "MOVE LEFT\rSTOP\r"
    expect saved_report().contains("mm  confirmed\n")
  })
}

test "the report is saved however long the escalation after a signal takes" {
  with_machine(() => {
    app = start_session(starts_left(), "--reply-timeout 3s --report out")
    hold(app, left, 10)
    app.signal(:hup)
    expect app.wait_for_exit(10s) == 129
    expect saved_report().contains("mm  NOT CONFIRMED")
  })
}

test "a second SIGINT doesn't cut the escalation short" {
  with_machine(() => {
    app = start_session(starts_left(), "--report out")
    hold(app, left, 10)
    app.signal(:int)
    _ = tasks.sleep(300ms)
    app.signal(:int)
    expect app.wait_for_exit(5s) == 130 and typed() == "MOVE LEFT\rSTOP\r\u{3}STOP\r"
    expect saved_report().contains("mm  NOT CONFIRMED")
  })
}

test "no signal that can be caught ends a session without its escalation and its report" {
  signal = each(unix.SignalKind.all.filter(kind => kind.can_be_received))
  is_harmless = signal is :chld | :cont | :tstp | :winch
  with_machine(() => {
    app = start_session(starts_left(), "--report out")
    hold(app, left, 10)
    for _ in 0..3 {
      app.signal(signal)
      _ = tasks.sleep(300ms)
    }

    expect app.wait_for_exit(1s) == if is_harmless { none } else { Int(signal.exit_code()) }
    if is_harmless { expect quit(app) == 1 }
    expect typed() == "MOVE LEFT\rSTOP\r\u{3}STOP\r"
    expect saved_report().contains("mm  NOT CONFIRMED")
  })
}

test "a request to suspend doesn't keep the arm from being stopped" {
  with_machine(() => {
    app = start_session(starts_left() + confirms_stop())
    hold(app, left, 10)
    app.signal(:tstp)
    _ = tasks.sleep(100ms)
    expect typed() == "MOVE LEFT\rSTOP\r" and quit(app) == 0
  })
}

test "the screen is drawn again after a resize or a freeze, and keys still move the arm" {
  is_resized = each(false, true)
  with_machine(() => {
    app = start_session(starts_left())
    shown = app.terminal_output().size
    if is_resized { app.resize(100, 30) } else { app.signal(:cont) }
    hold(app, left, 10)
    redrawn = app.terminal_output()[shown..]
    expect redrawn.contains("quits") and typed() == "MOVE LEFT\r"
    expect redrawn.contains("─".repeat(89)) == is_resized

    // A shell may have turned off the marks around a paste.
    expect redrawn.contains("\u{1b}[?2004h")
  })
}

test "the report is printed and saved" {
  sim.set_max_delay(0ms)  // The figures are exact.
  with_machine(() => {
    app = start_session(starts_left() + confirms_stop(), "--report out")
    hold(app, left, 20)
    _ = tasks.sleep(1s)
    expect quit(app) == 0
    saved = saved_report()
    expect saved.contains("Terminal: it doesn't answer")
    expect saved.contains("a repeat every 40 ms") and saved.contains("left, by 145 ms or 7.2 mm")
    expect app.terminal_output().replace("\r\n", "\n").ends_with(saved)
  })
}

test "a report path that can't be saved to is refused at the start" {
  (path, reason) = each(("no/such/report", "no such file or folder"), (".", "it's a folder"))
  with_machine(() => {
    app = launch([], "--report {path}")
    expect app.exit_code() == 2 and Exec.calls.is_empty()
    expect app.terminal_output() == "held: can't save the report to {path}: {reason}\r\n"
    expect not main_host().edit_disk(disk => disk.is_folder("no"))
  })
}

// Fills the disk with one of each kind of thing that a report's path might lead to.
fn furnish_disk() {
  for path in ["old.txt", "out/old.txt", "read_only.txt", "locked/old.txt", "/dev/tty1"] {
    write_file(path, "an earlier report")
  }

  main_host().run_function(() => {
    file_details.chmod("read_only.txt", 0o444)
    file_details.chmod("locked", 0o555)
    file_details.make_pipe("pipe", 0o666)
    file_details.make_symlink("old.txt", "to_old")
    file_details.make_symlink("out/new.txt", "to_new")
    file_details.make_symlink("no/such", "to_nowhere")
    file_details.make_symlink("/dev/null", "to_null")
    file_details.make_symlink("loop", "loop")
  })
}

fn disk_contents() -> (Map<Text, List<u8>>, Map<Text, Bool>) {
  main_host().edit_disk(disk => (disk.files, disk.folders))
}

const report_paths = """
  new.txt old.txt out/new.txt out/old.txt out/../new.txt read_only.txt locked/new.txt locked/old.txt
  . .. out out/ new/ old.txt/ old.txt/new no/such pipe to_old to_new to_nowhere to_null loop
  /dev /dev/null /dev/null/new /dev/tty1 /dev/new /dev/no/such /sys/new
  """

test "a session starts just when its report can be saved, and a refusal changes no file" {
  path = each(report_paths.words().list())
  with_machine(() => {
    furnish_disk()
    before = disk_contents()
    app = launch([], "--report {path}")
    expect disk_contents() == before

    if app.exit_code() is some(code) {
      expect code == 2 and Exec.calls.is_empty()
      expect app.terminal_output().lines() is [line]
        and line.starts_with("held: can't save the report to {path}: ")
      main_host().run_function(() => {
        expect io.save(system.any_path(path), "") fails io.Error { .. }
      })
    } else {
      expect quit(app) == 0
    }
  })
}

test "a program that doesn't exist leaves an earlier report as it was, and makes no new one" {
  path = each("old.txt", "new.txt")
  with_machine(() => {
    furnish_disk()
    before = disk_contents()
    Exec.only_scripts = true
    app = start_command("--report {path} missing", has_terminal: true)
    expect app.wait_for_exit(1s) == 2 and disk_contents() == before
  })
}

test "a report whose folder goes away is still printed, and ends it with 3" {
  with_machine(() => {
    main_host().run_function(() => io.make_folders("out"))
    app = start_session([], "--report out/report.txt")
    main_host().run_function(() => io.remove("out"))
    expect quit(app) == 3 and app.terminal_output().contains("The arm wasn't moved.")
    expect app.terminal_output().contains("held: the report wasn't saved")
  })
}

test "a console that hangs is hung up, and a reset starts another" {
  with_machine(() => {
    app = start_session(starts_left())
    hold(app, left, 10)
    hold(app, right, 50)
    expect typed() == "MOVE LEFT\rSTOP\r\u{3}STOP\r" and Exec.calls.size == 1

    for key in ["\u{12}", "\r"] { hold(app, key, 1) }
    hold(app, left, 10)
    expect typed(1) == "MOVE LEFT\r"

    // Quitting escalates too.
    expect quit(app) == 1 and typed(1) == typed(0)
    expect app.terminal_output().count("mm  NOT CONFIRMED") == 2
  })
}

test "the interrupt key is the one that the console has set, if it has one" {
  (character, key) = each((u8(7), "\u{7}"), (0, ""))
  with_machine(() => {
    app = start_session(starts_left())
    hold(app, left, 10)
    var modes = Exec.terminal else panic("the console has a terminal")
    modes.set_character(:intr, character)
    Exec.terminal = modes
    _ = tasks.sleep(700ms)
    expect typed() == "MOVE LEFT\rSTOP\r{key}STOP\r"
  })
}

test "a console that exits in the middle of a movement locks the keys" {
  with_machine(() => {
    Exec.register_once("arm", Script { steps: confirms_stop() + starts_left(), code: 1 })
    app = start_session([])
    hold(app, left, 50)
    expect quit(app) == 1 and Exec.calls.size == 1
    expect app.terminal_output().contains("locked, as the console went away")
    expect app.terminal_output().count("the console closed its terminal") == 1
  })
}

test "a console that exits in place of confirming a stop locks the keys" {
  with_machine(() => {
    steps = confirms_stop() + starts_left() + [:read_until("STOP\r")]
    Exec.register_once("arm", Script { steps })
    app = start_session([])
    hold(app, left, 10)
    hold(app, right, 50)
    expect screen(app).starts_with(" LOCKED: the console went away")
    expect quit(app) == 1 and Exec.calls.size == 1 and typed() == "MOVE LEFT\rSTOP\r"
    expect app.terminal_output().count("mm  NOT CONFIRMED") == 1
  })
}

const crane = """
  \{"stop": "halt", "stopped": "halted", "ready": "crane>", "prompt": "crane> ", "moves": [
    \{"name": "slew", "key": "a", "start": "slew +", "started": "ok", "speed": 10, "unit": "deg"}]}
  """

test "a profile gives another console's words" {
  with_machine(() => {
    write_file("crane.json", crane)
    banner: List<ScriptStep> = [:sleep(300ms), :stdout("crane> ")]
    halts = answers("halt", "halted\r\ncrane> ")
    steps = banner + halts + answers("slew +", "crane> ok") + halts + [:read_to_end]
    Exec.register("crane", Script { steps })
    app = start_command("--allow-undated --profile crane.json crane", has_terminal: true)
    hold(app, " ", 5)
    expect typed() == ""
    hold(app, " ", 20)
    hold(app, "a", 30)
    expect quit(app) == 0 and typed() == "halt\rslew +\rhalt\r"
    expect app.terminal_output().contains("deg  confirmed\r\n")
  })
}

test "a profile is checked, and isn't replaced by the report" {
  with_machine(() => {
    write_file("crane.json", crane)
    write_file("echoes.json", crane.replace("halted", "halt"))
    expect run_command("--profile crane.json --report crane.json crane").stderr
      == "held: can't use the profile: the report would replace it\n"
    expect run_command("--profile echoes.json crane").stderr
      == "held: can't use the profile: an echo of `stop` would pass for an acknowledgment\n"
  })
}

test "a profile is refused if a move's key wouldn't arrive as itself" {
  key = each("ctrl+m ctrl+i ctrl+[ ctrl+1 ctrl+shift+a shift+enter shift+space esc".words().list())
  with_machine(() => {
    write_profile(left_key: key, right_key: each("right", "tab"))
    app = launch([], "--profile arm.json --report out")
    expect app.exit_code() == 2 and Exec.calls.is_empty() and read_file("out") is none
    expect app.terminal_output()
      == "held: can't use the profile: left: holding {key.replace("esc", "escape")} "
        + "wouldn't reach the relay as that key\r\n"
  })
}

test "a profile is refused if it gives Ctrl-Z to a move" {
  with_machine(() => {
    write_profile(left_key: "ctrl+z")
    app = launch([], "--profile arm.json --report out")
    expect app.exit_code() == 2 and Exec.calls.is_empty() and read_file("out") is none
    expect app.terminal_output()
      == "held: can't use the profile: left: the relay needs ctrl+z for itself\r\n"
  })
}

test "any other key moves the arm" {
  (key, sent) = each(
    ("tab", "\t"),
    ("ctrl+a", "\u{1}"),
    ("ctrl+h", "\u{8}"),
    ("ctrl+j", "\n"),
    ("alt+a", "\u{1b}a"),
    ("ctrl+alt+z", "\u{1b}\u{1a}"),
    ("z", "z"),
    ("A", "A"),
    ("shift+a", "A"),
    ("shift+left", "\u{1b}[1;2D"),
    ("f5", "\u{1b}[15~"),
    ("é", "é"),
  )

  with_machine(() => {
    write_profile(left_key: key)
    var link = Link {
      app: launch(starts_left() + confirms_stop(), "--profile arm.json --report out"),
    }

    for held in [" ", sent] { link.hold(held, 25) }
    expect quit(link.app) == 0 and typed() == "MOVE LEFT\rSTOP\r"
  })
}

test "mistakes in the command line end it with 2" {
  with_machine(() => {
    expect run_command("--help").stdout.contains("--max-age")
    for arguments in ["", "--max-age 0s arm", "--profile missing arm", "arm"] {
      expect run_command(arguments).exit_code == 2
    }

    Exec.only_scripts = true
    app = start_command("missing", has_terminal: true)
    expect app.wait_for_exit(1s) == 2
    expect app.terminal_output().contains("held: can't run missing: no such file or folder")
  })
}

test "steps that are out of order or range, or that take a move's key, are refused" {
  lists = "[] [5,1] [5,5] [0] [0.4] [1300] [1,2,3,4,5,6,7,8,9,10] [-1] [1e300] [null] 5"
  (steps, left_key) =
    each(lists.words().map(list => (list, "left")) + [("[1, 5]", "0"), ("[1, 5]", "2")])
  with_machine(() => {
    write_profile(left_key, steps: steps)
    app = launch([], "--profile arm.json")
    expect app.exit_code() == 2 and Exec.calls.is_empty()
    expect app.terminal_output().lines() is [line] and line.contains("steps")
  })
}

test "other steps are accepted" {
  (steps, left_key) = each(("[1, 5]", "3"), ("[0.5]", "left"), ("[1,2,3,4,5,6,7,8,1200]", "left"))
  with_machine(() => {
    write_profile(left_key, steps: steps)
    expect quit(launch([], "--profile arm.json")) == 0
  })
}

// A trainee whose keyboard repeats every 33 ms after 500 ms, on a clock that's exact to 1 ms.
data Trainee {
  app: HostProcess,
  is_answering: Bool = true,
  now: Duration = 0s,
  pane: tui.Pane = tui.Pane.new(80, 24, 0),
  shown: Size = 0,
  // The link holds everything from the first time until the second, and then passes it all on.
  stalls: List<(Duration, Duration)> = [],
  in_flight: Text = "",
  // What the console has been sent, and when.
  commands: List<Text> = [],
  command_times: List<Duration> = [],
}

// Starts a session whose console plays `steps`, and measures the rhythm.
fn Trainee.new(steps: List<ScriptStep>, options: Str = "", is_answering: Bool = true) -> Trainee {
  sim.set_max_delay(0ms)  // The figures are exact.
  var trainee = Trainee { app: launch(steps, "--report out {options}".trim()), is_answering }
  trainee.hold(" ", 1200ms)
  trainee.wait(500ms)
  trainee
}

fn Trainee.tick(edit self, key: Str) {
  output = @app.terminal_output()
  replies = @pane.push(output.bytes[@shown..])
  @shown = output.size
  @in_flight.add(if @is_answering { replies + key } else { key })
  if not @stalls.any(((from, until)) => from <= @now < until) {
    @app.type_text(replace(edit @in_flight, ""))
  }

  _ = tasks.sleep(1ms)
  @now += 1ms
  for command in typed().split('\r').filter(line => not line.is_empty())[@commands.size..] {
    @commands.push(command)
    @command_times.push(@now)
  }
}

fn Trainee.hold(edit self, key: Str, time: Duration) {
  for ms in 0..time.ms() {
    @tick(if ms == 0 or (ms >= 500 and (ms - 500) % 33 == 0) { key } else { "" })
  }
}

fn Trainee.wait(edit self, time: Duration) { @hold("", time) }

// Holds a key, and then waits half a second.
fn Trainee.press(edit self, key: Str, time: Duration = 1ms) {
  @hold(key, time)
  @wait(500ms)
}

fn Trainee.stall(edit self, from: Duration, until: Duration) {
  @stalls.push((@now + from, @now + until))
}

// Whether a command came this long after the one before it, to within the test's own tick.
fn Trainee.came_after(self, command: Int, time: Duration) -> Bool {
  (@command_times[command] - @command_times[command - 1] - time).abs() <= 1ms
}

// Quits, and returns the cells of the report's table.
fn Trainee.report(self) -> List<List<Text>> {
  _ = quit(@app)
  cells_in(saved_report())
}

fn is_ms(cell: Str, low: Int, high: Int) -> Bool {
  cell.strip_suffix(" ms")?.to_int() is some(ms) and low <= ms <= high
}

fn moves(direction: Str) -> List<ScriptStep> {
  answers("MOVE {direction}", "MOVING {direction}") + confirms_stop()
}

test "each hold makes one step of the chosen distance, until steps are turned off" {
  with_machine(() => {
    var trainee = Trainee.new(moves("LEFT") + moves("UP") + moves("UP") + moves("LEFT"))
    trainee.press("2")
    trainee.hold(left, 2s)
    expect trainee.commands == ["MOVE LEFT", "STOP"] and trainee.came_after(1, 100ms)
    expect screen(trainee.app).contains("Step done. Let go of its key.")
    trainee.wait(500ms)
    expect not screen(trainee.app).contains("Step done")

    trainee.press("1")
    for _ in 0..2 { trainee.press("w", 1s) }
    expect trainee.commands[2..] == ["MOVE UP", "STOP", "MOVE UP", "STOP"]
    expect trainee.came_after(3, 50ms) and trainee.came_after(5, 50ms)

    trainee.press("0")
    trainee.hold(left, 1500ms)
    expect trainee.commands[6..] == ["MOVE LEFT"]
    trainee.wait(500ms)
    expect trainee.commands[6..] == ["MOVE LEFT", "STOP"]

    rows = trainee.report()
    expect rows.map(row => row[2]) == ["Step", "5 mm", "1 mm", "1 mm", "-"]
    expect rows[1] is [_, "left", _, "0.10 s", overrun, _, "confirmed"] and is_ms(overrun, 0, 1)
  })
}

test "a tap makes no step, and letting go cuts one short" {
  with_machine(() => {
    var trainee = Trainee.new(moves("UP"))
    trainee.press("3")
    trainee.press("w", 100ms)
    expect trainee.commands == []

    last_repeat_at = trainee.now + 896ms
    trainee.press("w", 900ms)
    expect trainee.commands == ["MOVE UP", "STOP"]
    expect 116ms < trainee.command_times[1] - last_repeat_at <= 122ms

    // The overrun includes the doubt about the last repeat's age.
    expect trainee.report() is [_, [_, "raise", "20 mm, cut short", _, overrun, _, "confirmed"]]
      and is_ms(overrun, 117, 152)
  })
}

test "a link that stalls doesn't split a hold into several steps" {
  (digit, key, direction, time) = each(("2", left, "LEFT", 100ms), ("3", "w", "UP", 1s))
  with_machine(() => {
    var trainee = Trainee.new(moves(direction) + moves(direction))
    trainee.press(digit)
    trainee.stall(1s, 1500ms)
    trainee.stall(3s, 3150ms)
    trainee.press(key, 5s)
    expect trainee.commands == ["MOVE {direction}", "STOP"]
    expect trainee.came_after(1, time) == (digit == "2")

    trainee.press(key, 2s)
    expect trainee.commands.size == 4 and trainee.came_after(3, time)
    expect trainee.report()[1..].map(row => row[2]).join("; ")
      == if digit == "2" { "5 mm; 5 mm" } else { "20 mm, cut short; 20 mm" }
  })
}

test "a late digit can turn steps on, but not off" {
  (first, late, label, time) = each(("1", "0", "[1] 1 mm", 20ms), ("0", "2", "[2] 5 mm", 100ms))
  with_machine(() => {
    var trainee = Trainee.new(moves("LEFT"))
    trainee.press(first)
    trainee.stall(0s, 1s)
    trainee.press(late, 100ms)
    trainee.wait(1s)
    trainee.press("4")
    expect screen(trainee.app).contains("{label} (chosen)")
    trainee.press(left, 1s)
    expect trainee.commands == ["MOVE LEFT", "STOP"] and trainee.came_after(1, time)
  })
}

// Answers a start, and the stop that's typed 20 ms after it, each 300 ms late.
fn answers_late(start: Str, reply: Str) -> List<ScriptStep> {
  late: List<ScriptStep> = [
    :read_until("{start}\r"),
    :sleep(300ms),
    :stdout("{reply}\r\n"),
    :sleep(20ms),
  ]
  late + confirms_stop()
}

test "a step is stopped on time, though its start hasn't been answered" {
  (reply, step, ending) = each(
    ("MOVING LEFT", "1 mm", "confirmed"),
    ("AT LIMIT", "1 mm, cut short", "confirmed, start refused"),
    ("MOVING UP", "1 mm, cut short", "confirmed, arm went the wrong way"),
  )

  with_machine(() => {
    write_profile(steps: "[1]", refused: "AT LIMIT")
    var trainee = Trainee.new(answers_late("MOVE LEFT", reply), "--profile arm.json")
    trainee.press("1")
    trainee.press(left, 1500ms)
    expect trainee.commands == ["MOVE LEFT", "STOP"] and trainee.came_after(1, 20ms)
    expect trainee.report() is [_, [_, "left", shown, "0.02 s", overrun, _, stop]]
      and shown == step
      and stop == ending
      and if reply == "AT LIMIT" { overrun == "-" } else { is_ms(overrun, 300, 301) }
  })
}

test "a step's stop is escalated like any other, and a digit counts while the keys are locked" {
  with_machine(() => {
    runs_on = starts_left() + [:read_until("\u{3}")] + confirms_stop()
    var trainee = Trainee.new(runs_on + confirms_stop() + moves("RIGHT"))
    trainee.press("2")
    trainee.press(left, 1s)
    trainee.press(right, 1s)
    expect trainee.commands == ["MOVE LEFT", "STOP", "\u{3}STOP"]
    expect 500ms <= trainee.command_times[2] - trainee.command_times[1] <= 505ms
    expect screen(trainee.app).starts_with(" LOCKED")

    for key in ["1", "\u{12}", "\r"] { trainee.press(key) }
    trainee.press(right, 1s)
    expect trainee.commands[3..] == ["STOP", "MOVE RIGHT", "STOP"] and trainee.came_after(5, 20ms)
    expect trainee.report()[1] is [_, _, "5 mm", _, overrun, _, "confirmed after the interrupt key"]
      and is_ms(overrun, 500, 505)
  })
}

test "a step's end doesn't wait for the loop's next tick" {
  ms = each(10..15)
  with_machine(() => {
    write_profile(steps: "[{F64(ms) / 20.0}]")
    var trainee = Trainee.new(moves("LEFT"), "--profile arm.json")
    trainee.press("1")
    trainee.press(left, 700ms)
    expect trainee.came_after(1, 1ms * ms)
    expect trainee.report()[1][2] == "{["0.5", "0.55", "0.6", "0.65", "0.7"][ms - 10]} mm"
  })
}

test "where keys are only judged by rhythm, silence is letting go" {
  with_machine(() => {
    steps = moves("LEFT") + moves("LEFT")
    var trainee = Trainee.new(steps, "--allow-undated", is_answering: false)
    trainee.press("2")
    trainee.stall(1s, 1070ms)
    for _ in 0..2 { trainee.press(left, 2s) }
    expect trainee.commands == ["MOVE LEFT", "STOP", "MOVE LEFT", "STOP"]
  })
}

test "a repeat or an answer that the link cuts in two isn't another key" {
  (front, rest) = each(("\u{1b}", "[D"), ("\u{1b}[", "D"), ("\u{1b}", "[2;9R"))
  with_machine(() => {
    var trainee = Trainee.new(moves("LEFT") + moves("LEFT"))
    trainee.press("1")
    trainee.hold(left, 1s)
    trainee.tick(front)
    trainee.stall(0s, 70ms)
    trainee.tick(rest)
    for _ in 0..30 { trainee.hold(left, 33ms) }
    expect trainee.commands == ["MOVE LEFT", "STOP"]

    // A real key still counts.
    trainee.hold("x", 33ms)
    for _ in 0..30 { trainee.hold(left, 33ms) }
    expect trainee.commands.size == 4
  })
}

test "without steps a digit may move the arm, and a session with no step has no column for them" {
  (options, key) = each(("--profile arm.json", "1"), ("", left))
  with_machine(() => {
    write_profile(left_key: "1", steps: none)
    var trainee = Trainee.new(moves("LEFT"), options)
    trainee.hold(key, 1500ms)
    expect trainee.commands == ["MOVE LEFT"]
    expect screen(trainee.app).lower_ascii().contains("step") == (options == "")
    trainee.wait(500ms)
    expect trainee.commands == ["MOVE LEFT", "STOP"]
    expect trainee.report()[0] == ["Start", "Move", "Held", "Overrun", "Distance", "Stop"]
  })
}

// The simulated machine has no shell, so nothing there is really suspended. See test/suspend.py.
const leaves_screen = "\u{1b}[?1049l"

fn ask_to_suspend(app: HostProcess, is_signal: Bool) {
  if is_signal { app.signal(:tstp) } else { app.type_text("\u{1a}") }
}

test "where nothing could resume it, the session carries on, with no incidents" {
  is_signal = each(false, true)
  with_machine(() => {
    var trainee = Trainee.new(moves("LEFT"))
    ask_to_suspend(trainee.app, is_signal)
    trainee.wait(100ms)
    expect trainee.app.terminal_output().count(leaves_screen) == 1
    expect screen(trainee.app).starts_with(" AT REST")
    trainee.press(left, 1s)
    expect trainee.commands == ["MOVE LEFT", "STOP"] and quit(trainee.app) == 0
    expect read_file("out") is some(saved) and not saved.contains("Incidents")
  })
}

test "the screen isn't given up until the arm has stopped, however much that takes" {
  is_signal = each(false, true)
  slow: List<ScriptStep> = [:read_until("STOP\r"), :sleep(400ms), :stdout("STOPPED\r\n")]
  runaway = answers("\u{3}STOP", "STOPPED")
  (ending, wait, commands) =
    each((slow, 400ms, 2), (runaway, 500ms, 3), (List<ScriptStep>(), 1s, 3))

  with_machine(() => {
    var trainee = Trainee.new(starts_left() + ending)
    trainee.hold(left, 1s)
    ask_to_suspend(trainee.app, is_signal)
    trainee.wait(2ms)
    expect trainee.commands == ["MOVE LEFT", "STOP"]
    trainee.wait(wait - 10ms)
    expect not trainee.app.terminal_output().contains(leaves_screen)
    trainee.wait(100ms)
    expect trainee.app.terminal_output().contains(leaves_screen)
    expect trainee.commands.size == commands
  })
}

test "the screen isn't given up while an answer is on its way, unless it's 300 ms late" {
  (stall, wait) = each((200ms, 200ms), (2s, 350ms))

  // At the end of a session, that wait only begins once the console has been hung up and has ended.
  (signal, hang_up_time) = each((unix.SignalKind.tstp, 0ms), (unix.SignalKind.term, 10ms))
  with_machine(() => {
    var trainee = Trainee.new([])
    trainee.stall(0s, stall)
    trainee.wait(50ms)
    trainee.app.signal(signal)
    trainee.wait(wait - 55ms)
    expect not trainee.app.terminal_output().contains(leaves_screen)
    trainee.wait(15ms + hang_up_time)
    expect trainee.app.terminal_output().contains(leaves_screen)
  })
}

test "Ctrl-C or a signal ends a session that's waiting to suspend" {
  signal: unix.SignalKind? = each(none, :term, :int)
  with_machine(() => {
    var trainee = Trainee.new([])
    trainee.stall(0s, 2s)
    trainee.wait(50ms)
    trainee.app.signal(:tstp)
    trainee.wait(50ms)
    if signal is some(kind) { trainee.app.signal(kind) } else { trainee.app.type_text("\u{3}") }
    expect trainee.app.wait_for_exit(1s) == Int(signal?.exit_code() else 0)
    expect read_file("out") is not none
    expect trainee.app.terminal_output().count(leaves_screen) == 1
  })
}

const goes_on_left: List<ScriptStep> = [:sleep(100ms), :stdout("MOVING LEFT\r\n")]

const unasked = "stopped a movement that nobody asked for"

test "a console that says STOPPED and runs on is interrupted, and then hung up" {
  obeys_interrupt = each(true, false)
  with_machine(() => {
    var steps = moves("LEFT") + goes_on_left + confirms_stop() + goes_on_left + confirms_stop()
    if not obeys_interrupt { steps.extend(goes_on_left) }
    var trainee = Trainee.new(steps)
    trainee.press(left, 1s)
    trainee.press(right, 1s)
    expect trainee.commands == ["MOVE LEFT", "STOP", "STOP", "\u{3}STOP"]
    expect trainee.came_after(2, 100ms) and trainee.came_after(3, 100ms)
    expect screen(trainee.app).starts_with(" LOCKED")

    expect trainee.report() is [_, [_, "left", _, overrun, _, stop]]
      and if obeys_interrupt {
        stop == "confirmed after the interrupt key" and is_ms(overrun, 220, 360)
      } else {
        stop == "NOT CONFIRMED, console ended" and is_ms(overrun, 420, 460)
      }

    expect trainee.app.exit_code() == 1
    expect incidents()
      == [unasked, "typed the interrupt key", "locked, as a stop wasn't acknowledged", "hung up"]
  })
}

test "an arm that runs on until a second stop says so in its row, and locks nothing" {
  with_machine(() => {
    runs_on = goes_on_left + confirms_stop()
    var trainee = Trainee.new(moves("LEFT") + runs_on + moves("RIGHT") + runs_on)
    for key in [left, right] { trainee.press(key, 1s) }
    expect trainee.commands == ["MOVE LEFT", "STOP", "STOP", "MOVE RIGHT", "STOP", "STOP"]
    rows = trainee.report()[1..]
    expect rows.size == 2 and trainee.app.exit_code() == 0
    expect rows.all(row => row[5] == "confirmed, but the arm ran on" and is_ms(row[3], 217, 252))
  })
}

test "an arm that sets off by itself later is stopped, and the row before stays as it was" {
  with_machine(() => {
    var trainee = Trainee.new(moves("LEFT") + [:sleep(1900ms)] + goes_on_left + confirms_stop())
    trainee.press(left, 1s)
    trainee.wait(2s)
    expect trainee.commands == ["MOVE LEFT", "STOP", "STOP"]
    expect trainee.report() is [_, [_, _, _, overrun, _, "confirmed"]] and is_ms(overrun, 117, 152)
    expect incidents() == [unasked] and trainee.app.exit_code() == 0
  })
}

// Delivers the front of a sequence, and after a stall the rest, a byte at a time. Whatever the
// terminal sends meanwhile waits behind it.
fn Trainee.cut(edit self, sequence: Str, at: Size, stall: Duration) {
  @stall(0s, stall + 1ms * (sequence.size - at))
  @app.type_text(sequence[..at])
  @wait(stall)
  for next in at..sequence.size {
    @app.type_text(sequence[next..next + 1])
    @wait(1ms)
  }
}

test "an answer that the link cuts in two leaves the step as it was" {
  answer = "\u{1b}[2;1R"
  (at, stall) = (each(1..answer.size), each(100ms, 2s))
  (digit, label) = each(("3", "[3] 20 mm"), ("0", "[0] steps off"))
  with_machine(() => {
    var trainee = Trainee.new(moves("LEFT"))
    trainee.press(digit)

    // The stall catches the terminal's next answer, whose place the pieces take.
    trainee.stall(0s, 35ms)
    while trainee.in_flight.is_empty() { trainee.wait(1ms) }
    expect replace(edit trainee.in_flight, "") == answer
    trainee.cut(answer, at, stall)
    trainee.wait(500ms)
    expect screen(trainee.app).contains("{label} (chosen)")

    trainee.press(left, 1500ms)
    expect trainee.commands == ["MOVE LEFT", "STOP"]
    expect trainee.came_after(1, 400ms) == (digit == "3")
  })
}

test "a click or a paste that the link cuts in two leaves the step as it was" {
  (digit, sequence, time) =
    each(("1", "\u{1b}[<0;40;10M", 20ms), ("3", "\u{1b}[200~30\u{1b}[201~", 400ms))
  with_machine(() => {
    var trainee = Trainee.new(moves("LEFT"))
    trainee.press(digit)
    trainee.cut(sequence, 1, 80ms)
    trainee.wait(500ms)
    trainee.press(left, 1500ms)
    expect trainee.commands == ["MOVE LEFT", "STOP"] and trainee.came_after(1, time)
  })
}

test "a digit that's typed after a real Esc still chooses its step" {
  (first, pause) = (each("0", "1", "3"), each(0..6))
  with_machine(() => {
    var trainee = Trainee.new([])
    trainee.press(first)
    trainee.wait(5ms * pause)  // It may come at any time between two answers.
    for key in ["\u{1b}", "2"] { trainee.press(key) }
    expect screen(trainee.app).contains("[2] 5 mm (chosen)")
  })
}

const wrong_way = "confirmed, arm went the wrong way"

test "a step that goes the wrong way says so, though its time was up before the console answered" {
  with_machine(() => {
    late: List<ScriptStep> = [:read_until("MOVE LEFT\r"), :sleep(50ms), :stdout("MOVING RIGHT\r\n")]
    step = late + [:sleep(20ms)] + confirms_stop()
    var trainee = Trainee.new(step + step + step)
    trainee.press("1")
    for _ in 0..3 { trainee.press(left, 1s) }
    expect trainee.commands.size == 6
    rows = trainee.report()[1..]
    expect rows.map(row => "{row[2]}; {row[6]}") == List.filled(3, "1 mm, cut short; {wrong_way}")
    expect incidents() == [unasked, unasked, unasked]
  })
}

test "a line that the moves share never counts as the wrong way, however late or often it comes" {
  digit = each("0", "1")
  with_machine(() => {
    write_profile(started: "MOVING*")
    moving: List<ScriptStep> = [:stdout("MOVING\r\n"), :sleep(75ms)]
    steps = [ScriptStep.read_until("MOVE RIGHT\r"), :sleep(150ms)]
      + moving
      + moving
      + answers("STOP", "MOVING")
      + [:sleep(50ms), :stdout("STOPPED\r\n")]
    var trainee = Trainee.new(steps, "--profile arm.json")
    trainee.press(digit)
    trainee.press(right, 1s)
    expect trainee.report() is [_, row] and row.last() == "confirmed" and incidents() == []
  })
}

test "a start that's refused has no overrun" {
  with_machine(() => {
    write_profile(refused: "REFUSED*")
    steps = answers("MOVE RIGHT", "REFUSED: at the limit") + confirms_stop()
    var trainee = Trainee.new(steps + moves("LEFT") + steps, "--profile arm.json")
    for key in [right, left, right] { trainee.press(key, 1500ms) }
    expect screen(trainee.app).contains("Last overrun: left")
    expect trainee.report() is [_, refused, [_, "left", _, _, _, "confirmed"], _]
      and refused[3..] == ["-", "-", "confirmed, start refused"]
    expect saved_report().contains("Longest overrun: left")
  })
}

test "nor has a step that's refused after its time was up, so there's no longest or last" {
  with_machine(() => {
    write_profile(refused: "REFUSED*")
    var trainee = Trainee.new(answers_late("MOVE RIGHT", "REFUSED"), "--profile arm.json")
    trainee.press("1")
    trainee.press(right, 1500ms)
    expect not screen(trainee.app).contains("Last overrun")
    expect trainee.report()
      is [_, [_, "right", "1 mm, cut short", "0.02 s", "-", "-", "confirmed, start refused"]]
    expect saved_report().ends_with("start refused\n")
  })
}

const script = "#!/bin/sh\n"
const script_names = "bin/arm ./bin/arm bin/../bin/arm tools/arm soft hard"

// Puts a simulator's script in bin/arm, with other ways to it, and an earlier report beside it.
fn install_script() {
  write_file("bin/arm", script)
  write_file("old.txt", "an earlier report")
  main_host().run_function(() => {
    file_details.chmod("bin/arm", 0o755)
    file_details.make_symlink("bin/arm", "soft")
    file_details.make_symlink("bin", "tools")
    file_details.make_hard_link("bin/arm", "hard")
  })

  for program in script_names.words().map(name => "./{name}") + ["arm", "sh"] {
    Exec.register(program, Script { steps: confirms_stop() + [:read_to_end] })
  }
}

test "a report that would replace the simulator's script is refused" {
  command = each(
    "--report bin/arm sh bin/arm",
    "--report soft sh bin/arm",
    "--report bin/arm bin/arm",
    "PATH=bin --report bin/arm arm",
  )

  with_machine(() => {
    install_script()
    app = start_command(command, has_terminal: true)
    expect app.wait_for_exit(1s) == 2 and Exec.calls.is_empty() and read_file("bin/arm") == script
    expect app.terminal_output().lines() is [line] and line.contains("report")
  })
}

test "an earlier report is still replaced, and a device may also be an argument" {
  path = each("old.txt", "/dev/null")
  with_machine(() => {
    install_script()
    app = start_command("--report {path} sh bin/arm /dev/null", has_terminal: true)
    _ = tasks.sleep(100ms)
    expect quit(app) == 0
    expect (read_file("old.txt") else "").contains("wasn't moved") == (path == "old.txt")
  })
}

test "whatever names they go by, a session is refused just when its report is a file that it runs" {
  path = each((script_names + " old.txt arm").words().list())
  command = each(
    script_names.words()
        .list()
        .flat_map(name => ["./{name}", "sh {name}", "sh -e no/such . {name} --fast"])
      + ["arm", "arm old"]
  )

  with_machine(() => {
    install_script()

    // It has the program's name, but isn't the one on the PATH.
    write_file("arm", "an earlier report")
    before = disk_contents()
    app = start_command("PATH=/nowhere:tools --report {path} {command}", has_terminal: true)
    _ = tasks.sleep(100ms)
    if path is "old.txt" | "arm" {
      expect Exec.calls.size == 1
    } else {
      expect app.exit_code() == 2 and Exec.calls.is_empty() and disk_contents() == before
      expect app.terminal_output().lines() is [line] and line.contains("report")
    }
  })
}
