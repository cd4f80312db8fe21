// Keeps every signal that can be caught from ending or suspending the relay on the spot, since it
// couldn't then stop the arm.
import sockets { SignalQueue }
import unix { SignalKind }

// The screen catches SIGTERM, SIGHUP and SIGQUIT, and they cancel the task.
fn is_queued(signal: SignalKind) -> Bool {
  signal.can_be_received and signal is not :term | :hup | :quit | :chld
}

// Runs `f` with a queue of the signals. Call it inside `terminal.full_screen`.
pub fn with_queue(f: fn(SignalQueue)) {
  // The screen mustn't see SIGINT, since it lets a second one end the program.
  sockets.ignore_signals([:int], () => sockets.receive_signals(SignalKind.all.filter(is_queued), f))
}
