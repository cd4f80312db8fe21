// The event loop, which connects the relay to the trainee's terminal and to the simulator.
import exec
import sockets { SignalQueue }
import tasks
import terminal
import unix { SignalKind }
import extra/tui
import ./history { arm_after, starts_in }
import ./interlock { Order }
import ./keyboard { Keyboard }
import ./outbox { Outbox }
import ./relay { Relay }
import ./report
import ./signals { stop_job, with_suspend_requests }
import ./simulator { CannotStart, Simulator }
import ./view

// The longest that the loop waits for anything, which is about how late a deadline may be noticed.
const tick = 5ms

const frame_period = 40ms

// How long to stay before leaving the terminal to the shell, for an answer that it still owes.
const last_answer_wait = 300ms

pub type Session {
  pub readonly relay: Relay,
  pub readonly has_launched: Bool = false,
  // Set if the session ended because the console couldn't be started.
  pub readonly start_failure: CannotStart? = none,
  // The first of the queue's signals that ended the session, if any did.
  pub readonly ending_signal: SignalKind? = none,
  command: exec.Command,
  grace: Duration,
  began: MonotonicTime,
  keyboard: Keyboard,
  has_keyboard: Bool = true,
  // False after a freeze. The relay may have woken in the background, where using the terminal
  // would freeze it again.
  owns_terminal: Bool = true,
  simulator: Simulator? = none,
  display: tui.Display,
  outbox: Outbox = Outbox.new(),
  next_frame_at: Duration = 0s,
}
  claim if @relay.interlock.phase is :offline { @relay.journal.current is none }
  claim every method {
    if (old @relay).interlock.is_finished() { @relay.interlock.is_finished() }
  }

pub fn Session.new(
  take relay: Relay,
  take keyboard: Keyboard,
  take command: exec.Command,
  grace: Duration,
) -> Session {
  proved require relay.journal.current is none

  // Unless it's asked to report the mouse, a terminal may send the wheel as arrow keys.
  modes = tui.Modes { mouse: true, focus: true, palette: terminal.palette(:output) }
  display = tui.Display.new(modes)
  Session { relay, keyboard, command, grace, began: Clock.monotonic(), display }
}

// Runs until the trainee quits, a signal comes or the task is canceled. It then stops the arm and
// waits for the console to end.
pub fn Session.run(edit self, screen: terminal.Screen, signals: SignalQueue) {
  claim arm_after(@relay.interlock.history) is :gone

  // By then every movement that was started has its row.
  claim @relay.journal.rows.map(row => row.travel.move) == starts_in(@relay.interlock.history)

  // Only the outbox writes to the terminal, since any other write could wait for it. Suspending
  // may, as the arm can't be moving then.
  claim never uses Stdout except [Outbox.send, Session.suspend]

  loop {
    with_suspend_requests(requests => @attend(screen, signals, requests))
    if @relay.interlock.is_finished() { return }
    @suspend(screen)
  }
}

// Runs until the session has finished, or is ready to be suspended.
fn Session.attend(edit self, screen: terminal.Screen, signals: SignalQueue, requests: SignalQueue) {
  claim @relay.interlock.is_finished() or @relay.can_suspend()

  while not @relay.interlock.is_quitting and not tasks.is_canceled() {
    @round(screen, signals, requests)

    // Suspending would wait for a terminal that takes no output, with nothing watching the console.
    if @relay.can_suspend() and @outbox.is_empty() {
      @release_terminal(screen, signals, requests)
      if @relay.can_suspend() and @outbox.is_empty() and not tasks.is_canceled() { return }
    }
  }

  @relay.quit()
  tasks.uncanceled(forever, () => {
    while not @relay.interlock.is_finished() { @round(screen, signals, requests) }
    @release_terminal(screen, signals, requests)
  })
}

// Leaves nothing on its way from the terminal, which the shell would get.
fn Session.release_terminal(
  edit self,
  screen: terminal.Screen,
  signals: SignalQueue,
  requests: SignalQueue,
) {
  leave_at = @now() + last_answer_wait
  while @has_keyboard
      and @keyboard.probes.expects_answer()
      and @now() < leave_at
      and not tasks.is_canceled() {
    @round(screen, signals, requests)
  }

  if not @has_keyboard { return }
  @outbox.add(@display.restore())
  _ = @outbox.send(@longest_wait())
}

// Returns once the relay has the terminal again, or knows that it never will.
fn Session.suspend(edit self, screen: terminal.Screen) {
  proved require @relay.can_suspend()

  claim before terminal.Screen.suspend(_) {
    arm_after((old @relay).interlock.history) is :still | :gone
  }

  // The console is left alone, and unless the session has to end, nothing is lost.
  claim never uses programs
  claim never uses network
  claim if last Terminal.set_input_mode(_) returned :done(_) { @relay.has_kept(old @relay) }

  began = @now()
  if stop_job(screen) {
    @relay.record_suspension(began)
    @keyboard.drop_unfinished()
  }

  if Terminal.set_input_mode(:full_screen) is :done(_) {
    @relay.resume(@now())
  } else {
    // The terminal has gone, or the relay was told to end while the shell had it.
    @owns_terminal = false
    @has_keyboard = false
    @relay.quit()
  }
}

pub fn Session.report(self) -> Text { report.text(@relay, @keyboard.dating()) }

fn Session.now(self) -> Duration { Clock.monotonic() - @began }

// A tick is too coarse for a step, so no wait may last past the end of one.
fn Session.longest_wait(self) -> Duration {
  end = @relay.interlock.step_deadline() else return tick
  (end - @now()).clamp(0s, tick)
}

fn Session.round(edit self, screen: terminal.Screen, signals: SignalQueue, requests: SignalQueue) {
  began = @now()
  wait = @longest_wait()
  var output = List<u8>()

  // The sides start from the last, so the keyboard is looked at even if the console never pauses.
  (is_connected, _, request, signal, input) = tasks.race(
    () => if @simulator is some(simulator) { simulator.read(edit output) } else { idle() },
    () => tasks.sleep(wait),
    () => requests.next(),
    () => signals.next(),
    () => if @has_keyboard and @owns_terminal { Stdin.read(4096) } else { no_input() },
  )

  now = @now()
  if @owns_terminal { @take_input(input, began, now) }
  if request is not none { @relay.ask_to_suspend() }
  if signal is some(received) { @take_signal(received) }
  @relay.receive(output)
  if not is_connected { @relay.hear(:disconnected) }
  if @simulator is some(simulator) and simulator.has_ended() {
    @simulator = none
    @relay.hear(:ended)
  }

  if @relay.decide(now) is some(order) { @carry_out(order) }
  if @owns_terminal { @draw(screen, now) } else { @retake_terminal() }
}

// Makes the terminal raw again, since a shell may have reset it. In the background that freezes the
// relay until it's in the foreground, so it has to wait until the arm can't be moving.
fn Session.retake_terminal(edit self) {
  claim before Terminal.set_input_mode(_) {
    arm_after((old @relay).interlock.history) is :still | :gone
  }

  if @relay.interlock.is_quitting or not @relay.interlock.is_settled() { return }

  // If the terminal has gone, the next read says so.
  _ = Terminal.set_input_mode(:full_screen)
  @owns_terminal = true
  @display.invalidate()
}

fn Session.draw(edit self, screen: terminal.Screen, now: Duration) {
  // A terminal that's behind skips frames.
  if now >= @next_frame_at and @outbox.is_empty() {
    @next_frame_at = now + frame_period
    @outbox.add(@display.draw(view.frame(@relay, @keyboard.dating(), screen.size())))
  }

  is_leaving = @relay.interlock.is_quitting or @relay.is_suspending
  if not is_leaving and @keyboard.next_probe(now) is some(probe) { @outbox.add(probe) }

  wait = @longest_wait()
  if not @outbox.send(wait) { @relay.quit() }
}

fn idle() -> Bool {
  _ = tasks.sleep(forever)
  true
}

fn no_input() -> Stdin.read {
  _ = tasks.sleep(forever)
  :canceled
}

fn Session.take_signal(edit self, signal: SignalKind) {
  match signal {
    :winch => @display.invalidate()
    :cont => @owns_terminal = false
    else => {
      @ending_signal = @ending_signal else signal
      @relay.quit()
    }
  }
}

fn Session.take_input(edit self, input: Stdin.read, began: Duration, now: Duration) {
  presses = match input {
    :ok(bytes) => @keyboard.receive(bytes, now)
    :canceled | :timed_out => @keyboard.receive_nothing(began, now)
    :closed | :failed(_) | :malformed => {
      @has_keyboard = false
      @relay.quit()
      return
    }
  }

  for press in presses { @relay.press(press) }
  @relay.notice_silence(@keyboard.typed_after(), now)
}

fn Session.carry_out(edit self, order: Order) {
  proved require if order is :launch { @relay.journal.current is none }

  if order is :launch { return @launch() }

  edit simulator = @simulator else panic("only a launch is ordered while there's no console")
  match order {
    :launch => {}
    :start(move) => simulator.type_line(@relay.profile.entry(move).start)
    :stop(_) => simulator.type_line(@relay.profile.stop)
    :interrupt => {
      // The interrupt key discards what the console hasn't read, which may include the stop.
      simulator.interrupt()
      simulator.type_line(@relay.profile.stop)
    }
    :hang_up => simulator.hang_up()
    :kill => simulator.kill()
  }
}

fn Session.launch(edit self) {
  proved require @relay.journal.current is none

  @simulator = Simulator.start(@command, @grace) catch e {
    @start_failure = e
    @relay.hear(:ended)
    @relay.quit()
    return
  }

  @has_launched = true
}
