// Plays a trainee, with their keyboard, their terminal and the link from there to the relay.
import exec { Script, ScriptStep }
import sim
import tasks
import extra/tui
import server/scenarios { HostProcess, start_command }
import ../printed_report { cells_in }
import ./console_scripts { confirms_stop }
import ./files { saved_report }

with scenarios

pub const left = "\u{1b}[D"
pub const right = "\u{1b}[C"

const first_repeat_delay = 500ms

// What the terminal sent in one tick.
pub data Sent { text: Text, at: Duration }

pub data Trainee {
  app: HostProcess,
  began: MonotonicTime,
  // How often the keyboard repeats.
  interval: Duration = 40ms,
  // Whether the terminal answers questions. While it doesn't, they wait for it.
  is_answering: Bool = true,
  pane: tui.Pane = tui.Pane.new(80, 24, 0),
  shown: Size = 0,
  // The link delays everything by this much, so a backlog keeps its rhythm.
  lag: Duration = 0s,
  // It also holds everything from the first time until the second, and then passes it all on.
  stalls: List<(Duration, Duration)> = [],
  in_flight: List<Sent> = [],
  // What the first console has been sent since the stop that it began with, and when.
  commands: List<Text> = [],
  command_times: List<Duration> = [],
}

// Runs the relay on a terminal. The test has to register any console.
pub fn Trainee.run(arguments: Str) -> Trainee {
  Trainee { app: start_command(arguments, has_terminal: true), began: Clock.monotonic() }
}

// Starts a session whose console confirms its first stop and then plays `script`.
pub fn Trainee.launch(script: List<ScriptStep>, options: Str = "") -> Trainee {
  Exec.register("arm", Script { steps: confirms_stop() + script + [:read_to_end] })
  trainee = Trainee.run("{options} arm --fast".trim())
  _ = tasks.sleep(100ms)
  trainee
}

// The same, with --allow-undated and a terminal that doesn't answer, and measures the rhythm.
pub fn Trainee.undated(script: List<ScriptStep>, options: Str = "") -> Trainee {
  var trainee = Trainee.launch(script, "--allow-undated {options}".trim())
  trainee.is_answering = false
  trainee.repeat(" ", 20)
  trainee
}

// Starts a session that saves its report, and measures a rhythm of 33 ms. Nothing is scheduled
// late, so the figures are exact.
pub fn Trainee.exact(
  script: List<ScriptStep>,
  options: Str = "",
  is_answering: Bool = true,
) -> Trainee {
  sim.set_max_delay(0ms)
  var trainee = Trainee.launch(script, "--report out {options}".trim())
  trainee.interval = 33ms
  trainee.is_answering = is_answering
  trainee.press(" ", 1200ms)
  trainee
}

pub fn Trainee.now(self) -> Duration { Clock.monotonic() - @began }

// Sends any answers and then `input`, and lets 1 ms pass.
pub fn Trainee.tick(edit self, input: Str) {
  now = @now()
  text = if @is_answering { @take_answers() + input } else { copy input }
  if not text.is_empty() { @in_flight.push(Sent { text, at: now }) }
  if not @stalls.any(((from, until)) => from <= now < until) { @deliver(sent_by: now - @lag) }

  _ = tasks.sleep(1ms)
  @note_commands()
}

fn Trainee.take_answers(edit self) -> Text {
  output = @app.terminal_output()
  @pane.push(output.bytes[replace(edit @shown, output.size)..])
}

fn Trainee.deliver(edit self, sent_by: Duration) {
  var due = ""
  while @in_flight.first() is some(sent) and sent.at <= sent_by {
    due.add(@in_flight.remove(0).text)
  }

  if not due.is_empty() { @app.type_text(due) }
}

fn Trainee.note_commands(edit self) {
  if Exec.calls.is_empty() { return }
  for command in typed().split('\r').filter(line => not line.is_empty())[@commands.size..] {
    @commands.push(command)
    @command_times.push(@now())
  }
}

pub fn Trainee.wait(edit self, time: Duration) { @wait_until(@now() + time) }

pub fn Trainee.wait_until(edit self, end: Duration) {
  while @now() < end { @tick("") }
}

// Sends a key's repeats without its first press, and returns one interval after the last.
pub fn Trainee.repeat(edit self, key: Str, repeats: Int) {
  for _ in 0..repeats { @send_and_wait(key, @interval) }
}

// Presses a key, and keeps it down for that long.
pub fn Trainee.hold(edit self, key: Str, time: Duration) {
  end = @now() + time
  @send_and_wait(key, min(first_repeat_delay, time))
  while @now() < end { @send_and_wait(key, min(@interval, end - @now())) }
}

fn Trainee.send_and_wait(edit self, key: Str, time: Duration) {
  end = @now() + time
  @tick(key)
  @wait_until(end)
}

// Holds a key, and then waits half a second.
pub fn Trainee.press(edit self, key: Str, time: Duration = 1ms) {
  @hold(key, time)
  @wait(500ms)
}

pub fn Trainee.stall(edit self, from: Duration, until: Duration) {
  @stalls.push((@now() + from, @now() + until))
}

// Delivers the front of a sequence, and after a stall the rest, a byte at a time. Whatever the
// terminal sends meanwhile waits behind it.
pub fn Trainee.cut(edit self, sequence: Str, at: Size, stall: Duration) {
  @stall(0s, stall + 1ms * (sequence.size - at))
  @app.type_text(sequence[..at])
  @wait(stall)
  for next in at..sequence.size {
    @app.type_text(sequence[next..next + 1])
    @wait(1ms)
  }
}

pub fn Trainee.screen(self) -> Text {
  var pane = tui.Pane.new(80, 24, 0)
  _ = pane.push(@app.terminal_output().bytes)
  pane.frame(0).text()
}

// What the screen showed at each of the relay's questions, and what it shows now.
pub fn Trainee.screens(self) -> List<Text> {
  var pane = tui.Pane.new(80, 24, 0), screens = List<Text>()
  for piece in @app.terminal_output().split_text("\u{1b}[6n") {
    _ = pane.push(piece)
    screens.push(pane.frame(0).text())
  }

  screens
}

// What has been typed at a console since the stop that it began with.
pub fn typed(console: Int = 0) -> Text { Exec.stdin_of(console).trim_prefix("STOP\r") }

// Whether a command came this long after the one before it, to within a tick.
pub fn Trainee.came_after(self, command: Int, time: Duration) -> Bool {
  (@command_times[command] - @command_times[command - 1] - time).abs() <= 1ms
}

// Presses Ctrl-C, which no stall holds up, and returns the exit code.
pub fn Trainee.quit(self) -> Int? {
  @app.type_text("\u{3}")
  @app.wait_for_exit(5s)
}

// Quits, and returns the cells of the report's table.
pub fn Trainee.report(self) -> List<List<Text>> {
  _ = @quit()
  cells_in(saved_report())
}
