// The simulator's console, running on a pseudo-terminal. Nothing here waits for it but `read`, so a
// console that hangs can't hold up its own escalation.
import exec
import net
import tasks

pub data CannotStart { reason: Text }

// Dropping a Simulator kills its processes, and so does this program's death.
pub type Simulator {
  child: exec.Child,
  terminal: net.ConnId?,  // None once it has been hung up.
}

// `grace` is how long the console's other processes get to exit after the first one has.
pub fn Simulator.start(command: exec.Command, grace: Duration) -> Simulator {
  var modes = exec.TerminalModes {}
  modes.set([:echo], false)
  options = exec.Start {
    input: :terminal,
    output: :terminal,
    error: :terminal,
    terminal_modes: modes,
    rows: 24,
    columns: 200,
    // The command may be a script, and then it's one of its descendants that moves the arm.
    group: :tree(grace),
    input_permit: exec.any_input(),
  }

  child = match exec.start(command, options) {
    :started(started) => started
    :not_runnable => fail CannotStart { reason: "it isn't a program" }
    :failed(cause) => fail CannotStart { reason: "{cause}" }
  }

  terminal = Exec.stream(child, :input) else panic("the input is a terminal")
  Simulator { child, terminal }
}

// Waits for output, and adds it to `output`. Returns false if the console has closed its terminal.
pub fn Simulator.read(self, edit output: List<u8>) -> Bool {
  terminal = @terminal else {
    _ = tasks.sleep(forever)
    return true
  }

  Net.read(terminal, edit output, 4096) is not :closed | :malformed
}

// Whatever doesn't fit in the terminal's queue is dropped, since a command mustn't be typed late.
// It then goes unacknowledged, which the interlock deals with.
fn Simulator.type_bytes(self, bytes: [u8]) {
  if @terminal is some(terminal) { _ = Net.write_some(terminal, bytes) }
}

pub fn Simulator.type_line(self, line: Str) { @type_bytes("{line}\r") }

// Types the terminal's interrupt key, which the console may have changed from Ctrl-C.
pub fn Simulator.interrupt(self) {
  terminal = @terminal else return
  modes = if Exec.modes(terminal) is :ok(found) { found } else { exec.TerminalModes {} }
  key = modes.character(:intr)

  // A 0 means that it has none. Typing that would only spoil the next command.
  if key != 0 { @type_bytes([key]) }
}

// Closes our side of the terminal, for which the kernel sends the console SIGHUP.
pub fn Simulator.hang_up(edit self) {
  if @terminal.take() is some(terminal) { Net.close(terminal) }
}

// This can only fail if the processes are gone already.
pub fn Simulator.kill(self) { _ = Exec.signal(@child, :kill, true) }

// It's false until the hang-up, so that the console's last words are read first.
pub fn Simulator.has_ended(self) -> Bool { @terminal is none and Exec.has_ended(@child) }
