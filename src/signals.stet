// Keeps every signal that can be caught from ending or suspending the relay on the spot, since it
// couldn't then stop the arm.
import sockets { SignalQueue }
import tasks
import terminal
import unix { SignalKind }

// The screen catches SIGTERM, SIGHUP and SIGQUIT, and they cancel the task. SIGTSTP has a queue of
// its own.
fn is_queued(signal: SignalKind) -> Bool {
  signal.can_be_received and signal is not :term | :hup | :quit | :chld | :tstp
}

// Runs `f` with a queue of the signals. Call it inside `terminal.full_screen`.
pub fn with_queue(f: fn(SignalQueue)) {
  // The screen mustn't see SIGINT, since it lets a second one end the program.
  sockets.ignore_signals([:int], () => sockets.receive_signals(SignalKind.all.filter(is_queued), f))
}

// Runs `f` with a queue of SIGTSTP. Outside it, that signal stops the relay on the spot.
pub fn with_suspend_requests(f: fn(SignalQueue)) { sockets.receive_signals([:tstp], f) }

// Gives the shell the terminal and stops the job, until it's in the foreground again or is told to
// end. Returns false if it wasn't stopped, since the kernel won't stop a job that nothing could
// resume. It works by SIGTSTP, so call it outside `with_suspend_requests`.
pub fn stop_job(screen: terminal.Screen) -> Bool {
  sockets.receive_signals([:cont], wakings => {
    // Without the limit, a job that wasn't stopped would stay off the screen for a second. It fails
    // if the job was in the background before or after, which says nothing of whether it stopped.
    tasks.limit_waits(0s, () => screen.suspend()) catch _ {}
    tasks.uncanceled(forever, () => wakings.next(wait: 5ms) is not none)
  })
}
