// Decides what to do to the console, from the key that's held and what the console has said.
//
// Only `decide` gives orders. So whatever was read before a command was typed has been heard before
// it too, and can't pass for its acknowledgment.
import ./history {
  Entry, arm_after, has_console_moved, is_reset_owed, is_start_pending, is_true_account,
  is_unconfirmed, starts_in, motions_at_rest_in, was_start_acknowledged,
}
import ./hold { Grip, Move }

pub data Timeouts {
  // For a new console to become ready, and again for it to acknowledge its first stop.
  startup: Duration,
  // For any other acknowledgment, and for each stage of the escalation.
  reply: Duration,
}

pub type Reply =
  | ready
  | moving(Move)
  | refused  // It has turned down a start.
  | stopped
  | disconnected  // It has closed its terminal, but may still be running.
  | ended         // All of its processes are gone.

pub type StopReason =
  | startup
  | released
  | step_over  // The step's time was up.
  | start_refused
  | start_overdue  // The console didn't answer the start in time.
  | console_stopped
  | wrong_way
  | motion_at_rest  // The console has reported motion while the arm should be at rest.
  | reset
  | quit

pub type Order = launch | start(Move) | stop(StopReason) | interrupt | hang_up | kill

// Why the movement keys are locked.
pub type Fault = stop_unacknowledged | never_ready | console_lost

// What the console has said of a movement, from its start until a stop is first confirmed.
pub data Account {
  has_moved: Bool = false,
  went_wrong_way: Bool = false,
  was_refused: Bool = false,
}

// How far the console has got with a start.
pub type Progress =
  | unanswered
  | answered
  | over  // A stop has been confirmed since, or the console has ended.

// A start command, and what the console has made of it.
pub data Start {
  move: Move,
  progress: Progress = :unanswered,
  // The first answer was that the arm had set off that way.
  is_acknowledged: Bool = false,
  account: Account = Account {},
}

fn Start.hear(edit self, reply: Reply) {
  if @progress is :over { return }

  match reply {
    :moving(reported) => {
      if @progress is :unanswered { @is_acknowledged = reported == @move }
      @progress = :answered
      @account.has_moved = true
      if reported != @move { @account.went_wrong_way = true }
    }
    :refused => {
      @progress = :answered
      @account.was_refused = true
    }
    :ended => @progress = :over
    :ready | :stopped | :disconnected => {}
  }
}

pub type Phase =
  | launch_due
  | launching
  | at_rest
  | starting(Move)
  | moving(Move)
  | stop_due(StopReason)
  | stopping
  | interrupting
  | hang_up_due
  | hanging_up
  | killing
  | offline

pub type Interlock {
  pub readonly timeouts: Timeouts,
  pub readonly phase: Phase = :launch_due,
  // When to give up on what the last order asked for.
  pub readonly deadline: Duration = 0s,
  // When the last movement's time is up, if it's a step.
  step_ends_at: Duration? = none,
  pub readonly fault: Fault? = none,
  // The move whose last movement went wrong. It isn't tried again until a decision finds no grip on
  // its key, which a stall or a click can bring about too. `Stepper.spent` takes more to clear.
  pub readonly failed_move: Move? = none,
  pub readonly is_quitting: Bool = false,
  // None until this console has been told to start a movement.
  pub readonly last_start: Start? = none,
  // How often it has reported motion at rest, since the last start or reset.
  pub readonly motions_at_rest: Size = 0,
  // Every order, reply and reset so far.
  pub readonly history: ProofOnly<List<Entry>> = proof_only([]),
}
  // The last start is the history's, and so is its answer.
  claim @last_start?.move
    == if has_console_moved(@history) { starts_in(@history).last() } else { none }
  claim (@last_start?.progress == :unanswered) == is_start_pending(@history)
  claim if @last_start is some(start) {
    start.is_acknowledged == was_start_acknowledged(@history)
      and not (start.is_acknowledged and start.progress is :unanswered)
  }

  // The phase agrees with what's known of the arm.
  claim @phase is not :stop_due(:step_over)
  claim if @phase is :at_rest | :offline | :launch_due { not is_start_pending(@history) }
  claim if @is_connected() {
    (@phase is :at_rest) == (arm_after(@history) is :still)
      and (@phase is :stopping | :interrupting) == (arm_after(@history) is :told_to_stop)
  }
  claim if @phase is :offline | :launch_due { arm_after(@history) is :gone }
  // The keys are locked whenever a reset is owed, unless the console was hung up in order to quit.
  claim if is_reset_owed(@history)
      or @phase is :interrupting | :hang_up_due | :hanging_up | :killing {
        @fault is not none or (@is_quitting and @phase is :hanging_up | :killing | :offline)
      }

  // Nothing that a console says of a movement is left out of the account, however late it comes.
  claim if @is_connected() and @last_start is some(start) {
    (start.progress is not :over) == is_unconfirmed(@history)
      and is_true_account(start.account, @history)
  }

  // Each report of motion at rest is counted, and from the second on the keys are locked.
  claim if @is_connected() or @phase is :launch_due {
    @motions_at_rest == motions_at_rest_in(@history)
      and if @motions_at_rest == 0 {
        @phase is not :stop_due(:motion_at_rest)
      } else {
        @phase is :at_rest | :stop_due(:motion_at_rest) | :stopping | :interrupting
      }
  }
  claim if @is_connected() and @motions_at_rest >= 2 {
    @fault is not none or (@motions_at_rest == 2 and @phase is :stop_due(:motion_at_rest))
  }

// Whether a stop or a stage of its escalation is waiting for its deadline.
pub spec fn Interlock.is_escalating(self) -> Bool {
  @phase is :stopping | :interrupting | :hanging_up
}

pub fn Interlock.new(timeouts: Timeouts) -> Interlock { Interlock { timeouts } }

pub fn Interlock.hear(edit self, reply: Reply) {
  claim @history == old @history + [Entry.heard(reply)]

  // Nothing that the console says lifts the lock.
  claim if old @fault is not none { @fault == old @fault }

  // A console that goes away before it's hung up locks the keys, whatever the arm was doing. If it
  // may still be running, the hang-up comes next.
  claim if reply is :disconnected | :ended
      and old @phase is not :launch_due | :hanging_up | :killing | :offline {
    @fault is not none and @phase == if reply is :ended { Phase.offline } else { :hang_up_due }
  }

  // Nothing else that it says puts off a stop or an escalation, except a confirmation.
  claim @deadline == old @deadline
  claim if reply is not :disconnected | :ended and @phase != old @phase {
    old @phase is :launching | :at_rest | :starting(_) | :moving(_)
      or (reply is :stopped and old @phase is :stopping | :interrupting)
  }

  // Nor does it change which key has to be held, or when a step ends.
  claim if @current_move() is some(move) {
    (old self).current_move() == move and @step_deadline() == (old self).step_deadline()
  }

  // Once the start has been answered, a stop's confirmation is accepted, even after the interrupt
  // key.
  claim if reply is :stopped and old @phase is :stopping | :interrupting {
    (@phase is :at_rest) == not is_start_pending(old @history)
  }

  match reply {
    :ready => if @phase is :launching { @phase = :stop_due(:startup) }
    :moving(reported) => match @phase {
      :starting(move) | :moving(move) if move == reported => @phase = :moving(move)
      :starting(move) | :moving(move) => {
        @failed_move = move
        @phase = :stop_due(:wrong_way)
      }
      :at_rest => {
        @motions_at_rest += 1
        @phase = :stop_due(:motion_at_rest)
      }
      else => {}
    }
    :refused => if @phase is :starting(move) {
      @failed_move = move
      @phase = :stop_due(:start_refused)
    }
    :stopped => match @phase {
      // The console takes its commands in order. So until it has answered the start, this is only
      // its status from before, and the movement is still to come.
      :stopping | :interrupting if @last_start?.progress != :unanswered => {
        @phase = :at_rest
        if edit @last_start is some(start) { start.progress = :over }
      }
      :moving(move) => {
        @failed_move = move
        @phase = :stop_due(:console_stopped)
      }
      else => {}
    }
    :disconnected => if @is_connected() {
      lock(edit @fault, :console_lost)
      @phase = :hang_up_due
    }
    :ended => {
      if @is_connected() { lock(edit @fault, :console_lost) }
      if @phase is not :launch_due { @phase = :offline }
    }
  }

  if edit @last_start is some(start) { start.hear(reply) }
  @history = proof_only(@history + [Entry.heard(reply)])
}

// Returns the order to carry out now, if any. Call it often, since it also watches the deadlines.
// A movement that starts now lasts for `step_time` at most.
pub fn Interlock.decide(
  edit self,
  grip: Grip?,
  now: Duration,
  step_time: Duration? = none,
) -> Order? {
  claim @history
    == if result is some(order) { old @history + [Entry.ordered(order)] } else { old @history }

  // A movement starts only for a firm grip on its key, with the arm confirmed to be still, with
  // the start before it answered, and with no unacknowledged stop since the last reset.
  claim if result is some(:start(move)) {
    grip is some(held)
      and held.is_firm
      and held.move == move
      and arm_after(old @history) is :still
      and not is_start_pending(old @history)
      and not is_reset_owed(old @history)
  }

  // A firm grip does start one, unless something stands in its way.
  claim if grip is some(held) and held.is_firm and old @phase is :at_rest {
    if @fault is none and old @failed_move != held.move and not @is_quitting {
      result == :start(held.move)
    }
  }

  // A movement is stopped as soon as its key isn't held, or the session is ending.
  claim if old @phase is :starting(move) | :moving(move) {
    if grip?.move != move or @is_quitting { result is some(:stop(_)) }
  }

  // A step is stopped for its time exactly when that's up, whether or not its start was answered.
  claim (result == :stop(:step_over)) == ((old self).step_deadline() is some(end) and now >= end)
  claim if result is some(:start(_)) { @step_deadline() == step_time.map(time => now + time) }
  claim if result is none { @step_deadline() == (old self).step_deadline() }

  // Whatever came before, no decision leaves an arm that may be moving without a stop, unless a key
  // is held or the console can't take commands.
  claim if arm_after(@history) is :maybe_moving {
    @phase is :launching | :hanging_up | :killing
      or (grip is some(held) and @current_move() == held.move and not @is_quitting)
  }

  claim if old @phase is :hang_up_due { result == :hang_up }

  // Motion at rest gets a stop the first time, the interrupt key the second and the hang-up the
  // third, each at once. From the second on the keys are locked, whatever the console has
  // confirmed.
  spec motions_at_rest = motions_at_rest_in(old @history)
  claim if (old self).is_connected()
      and motions_at_rest > 0
      and arm_after(old @history) is :maybe_moving {
    match motions_at_rest {
      1 => result is some(:stop(_))
      2 => result == :interrupt
      else => result == :hang_up
    }
  }

  claim if (old self).is_connected() and motions_at_rest >= 2 { @fault is not none }

  // Otherwise each stage of the escalation follows the last, exactly when that one's time is up.
  claim (result == :interrupt)
    == ((old @phase is :stopping and now >= old @deadline)
      or (old @phase is :stop_due(:motion_at_rest) and motions_at_rest == 2))
  claim if old @phase is :interrupting { (result == :hang_up) == (now >= old @deadline) }
  claim if old @phase is :hanging_up { (result == :kill) == (now >= old @deadline) }
  claim if result is some(:start(move)) { @current_move() == move }
  claim if result is some(:stop(_)) { @phase is :stopping }
  claim if result == :interrupt { @phase is :interrupting }
  claim if result == :hang_up { @phase is :hanging_up }
  claim if result is none { @phase == old @phase and @deadline == old @deadline }
  claim if result is some(order) and order is not :launch | :stop(:startup) {
    @deadline == now + @timeouts.reply
  }

  claim if result is some(:launch | :stop(:startup)) { @deadline == now + @timeouts.startup }

  if grip?.move != @failed_move { @failed_move = none }
  order = try @next_order(grip, now)

  if order is :launch { @last_start = none }
  if order is :start(move) {
    @last_start = Start { move }
    @motions_at_rest = 0
    @step_ends_at = step_time.map(time => now + time)
  }

  if order is :stop(:start_refused | :start_overdue) { @failed_move = grip?.move }
  if order is :interrupt { lock(edit @fault, :stop_unacknowledged) }
  if @phase is :launching and not @is_quitting { lock(edit @fault, :never_ready) }
  @phase = phase_after(order)
  @deadline = now
    + if order is :launch | :stop(:startup) { @timeouts.startup } else { @timeouts.reply }
  @history = proof_only(@history + [Entry.ordered(order)])
  order
}

fn Interlock.next_order(self, grip: Grip?, now: Duration) -> Order? {
  if @step_deadline() is some(end) and now >= end { return :stop(:step_over) }

  is_overdue = now >= @deadline
  match @phase {
    :launch_due => :launch
    :launching => if is_overdue or @is_quitting { :hang_up } else { none }
    :at_rest => {
      if @is_quitting { return :hang_up }
      held = try grip
      if held.is_firm and @fault is none and @failed_move is none {
        :start(held.move)
      } else {
        none
      }
    }
    :starting(_) | :moving(_) if @is_quitting => :stop(:quit)
    :starting(move) | :moving(move) if grip?.move != move => :stop(:released)
    :starting(_) => if is_overdue { :stop(:start_overdue) } else { none }
    // This console's confirmations have proved worthless, so there's nothing to wait for.
    :stop_due(:motion_at_rest) if @motions_at_rest == 2 => :interrupt
    :stop_due(:motion_at_rest) if @motions_at_rest > 2 => :hang_up
    :stop_due(reason) => :stop(reason)
    :stopping => if is_overdue { :interrupt } else { none }
    :interrupting => if is_overdue { :hang_up } else { none }
    :hang_up_due => :hang_up
    :hanging_up => if is_overdue { :kill } else { none }
    :moving(_) | :killing | :offline => none
  }
}

table phase_after(order: Order) -> Phase {
  :launch      => :launching
  :start(move) => :starting(move)
  :stop(_)     => :stopping
  :interrupt   => :interrupting
  :hang_up     => :hanging_up
  :kill        => :killing
}

// The movement that has been started, and that nothing has yet been done to stop.
pub fn Interlock.current_move(self) -> Move? {
  if @phase is :starting(move) | :moving(move) { move } else { none }
}

// When that movement has to be stopped, if it's a step.
pub fn Interlock.step_deadline(self) -> Duration? {
  if @current_move() is none { none } else { @step_ends_at }
}

// Whether the arm can't be moving, since it has been confirmed stopped or its console has ended.
pub fn Interlock.is_settled(self) -> Bool {
  claim if result { arm_after(@history) is :still | :gone }
  claim result == if @is_connected() { arm_after(@history) is :still } else { @phase is :offline }

  @phase is :at_rest | :offline
}

// A reset has to wait until the escalation is over, one way or the other.
pub fn Interlock.can_reset(self) -> Bool {
  claim if result { arm_after(@history) is :still | :gone }

  @fault is not none and @is_settled() and not @is_quitting
}

// Lifts the lock. The console is started again if it's gone, and in either case has to confirm
// another stop before anything moves.
pub fn Interlock.reset(edit self) {
  proved require @can_reset()

  @fault = none
  @motions_at_rest = 0
  @phase = if @phase is :offline { :launch_due } else { :stop_due(:reset) }
  @history = proof_only(@history + [Entry.reset])
}

// Begins to end the session, by stopping the arm and then hanging up.
pub fn Interlock.quit(edit self) {
  @is_quitting = true
  if @phase is :launch_due { @phase = :offline }
}

pub fn Interlock.is_finished(self) -> Bool {
  // The session doesn't end while there's a console that could be moving the arm.
  claim if result { arm_after(@history) is :gone }

  @is_quitting and @phase is :offline
}

fn Interlock.is_connected(self) -> Bool {
  @phase is not :launch_due | :hang_up_due | :hanging_up | :killing | :offline
}

// The first fault is kept, since any others follow from it.
fn lock(edit first: Fault?, fault: Fault) { first = first else fault }
