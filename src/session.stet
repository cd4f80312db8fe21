// The event loop, which connects the relay to the trainee's terminal and to the simulator.
import exec
import tasks
import ./interlock { Order }
import ./keyboard { Keyboard }
import ./relay { Relay }
import ./simulator { CannotStart, Simulator }

// The longest wait in a round, which is about how late a deadline may be noticed.
const tick = 5ms

pub type Session {
  pub readonly relay: Relay,
  pub readonly has_launched: Bool = false,
  // Set if the session ended because the console couldn't be started.
  pub readonly start_failure: CannotStart? = none,
  command: exec.Command,
  grace: Duration,
  began: MonotonicTime,
  keyboard: Keyboard = Keyboard.new(),
  has_keyboard: Bool = true,
  simulator: Simulator? = none,
}

pub fn Session.new(take relay: Relay, take command: exec.Command, grace: Duration) -> Session {
  Session { relay, command, grace, began: Clock.monotonic() }
}

// Runs until the trainee quits or the task is canceled. Either way, it then stops the arm and waits
// for the console to end.
pub fn Session.run(edit self) {
  while not @relay.interlock.is_quitting and not tasks.is_canceled() { @round() }

  @relay.quit()
  tasks.uncanceled(forever, () => {
    while not @relay.interlock.is_finished() { @round() }
  })
}

fn Session.now(self) -> Duration { Clock.monotonic() - @began }

fn Session.round(edit self) {
  began = @now()
  var output = List<u8>()

  // The sides start from the last, so the keyboard is looked at even if the console never pauses.
  (is_connected, _, input) = tasks.race(
    () => if @simulator is some(simulator) { simulator.read(edit output) } else { idle() },
    () => tasks.sleep(tick),
    () => if @has_keyboard { Stdin.read(4096) } else { no_input() },
  )

  now = @now()
  @take_input(input, began, now)
  @relay.receive(output)
  if not is_connected { @relay.hear(:disconnected) }
  if @simulator is some(simulator) and simulator.has_ended() {
    @simulator = none
    @relay.hear(:ended)
  }

  if @relay.decide(now) is some(order) { @carry_out(order) }
}

fn idle() -> Bool {
  _ = tasks.sleep(forever)
  true
}

fn no_input() -> Stdin.read {
  _ = tasks.sleep(forever)
  :canceled
}

fn Session.take_input(edit self, input: Stdin.read, began: Duration, now: Duration) {
  presses = match input {
    :ok(bytes) => @keyboard.receive(bytes, now)
    :canceled | :timed_out => @keyboard.receive_nothing(began, now)
    :closed | :failed(_) | :malformed => {
      @has_keyboard = false
      @relay.quit()
      return
    }
  }

  for press in presses { @relay.press(press) }
}

fn Session.carry_out(edit self, order: Order) {
  if order is :launch { return @launch() }

  edit simulator = @simulator else panic("only a launch is ordered while there's no console")
  match order {
    :launch => {}
    :start(move) => simulator.type_line(@relay.profile.moves[move].start)
    :stop(_) => simulator.type_line(@relay.profile.stop)
    :interrupt => {
      // The interrupt key discards what the console hasn't read, which may include the stop.
      simulator.interrupt()
      simulator.type_line(@relay.profile.stop)
    }
    :hang_up => simulator.hang_up()
    :kill => simulator.kill()
  }
}

fn Session.launch(edit self) {
  @simulator = Simulator.start(@command, @grace) catch e {
    @start_failure = e
    @relay.hear(:ended)
    @relay.quit()
    return
  }

  @has_launched = true
}
