// Keeps a record of each movement and of everything that went wrong, for the report.
import ./hold { Grip, Move }
import ./interlock { Account, Fault, Interlock, Order, StopReason }
import ./keyboard { Press }
import ./profile { Step }

// A movement, from its start command on.
pub data Travel {
  move: Move,
  started_at: Duration,
  // The last time during the movement that its key was known to be down. For a step that ran until
  // its time was up, it's that time.
  held_until: Duration,
  step: Step? = none,
  // Why it was first told to stop. None if the console was lost before that.
  stop_reason: StopReason? = none,
  was_interrupted: Bool = false,
  account: Account = Account {},
  // The console confirmed its stop, and then reported motion within the reply timeout.
  ran_on: Bool = false,
}

// Whether it's a step that has run until its time was up, and whose start has been acknowledged.
fn Travel.is_full_step(self, interlock: Interlock) -> Bool {
  @stop_reason is some(:step_over) and interlock.last_start?.is_acknowledged == true
}

// A movement that's over, because its stop was confirmed or else because the console ended.
pub data Row { travel: Travel, ended_at: Duration, is_confirmed: Bool, is_full_step: Bool }

// The arm was due to stop at some time from `held_until` on, so this is the most that it can be.
pub fn Row.overrun(self) -> Duration { @ended_at - @travel.held_until }

pub type Ending =
  | not_confirmed
  | interrupted
  | wrong_way
  | ran_on
  | refused
  | start_unacknowledged
  | console_stopped
  | confirmed

// The worst thing that there is to say of the movement.
pub fn Row.ending(self) -> Ending {
  if not @is_confirmed { return :not_confirmed }
  if @travel.was_interrupted { return :interrupted }

  account = @travel.account
  if account.went_wrong_way { return :wrong_way }
  if @travel.ran_on { return :ran_on }
  if account.was_refused and not account.has_moved { return :refused }
  if @travel.stop_reason == :console_stopped { return :console_stopped }
  if account.was_refused or @travel.stop_reason == :start_overdue { return :start_unacknowledged }

  :confirmed
}

// An arm that never moved has none to report.
pub fn Row.has_overrun(self) -> Bool {
  claim result
    or (@is_confirmed
      and @travel.account.was_refused
      and not @travel.account.has_moved
      and not @travel.ran_on)

  @ending() is not :refused
}

pub type Incident =
  | locked(Fault)
  | motion_at_rest
  | wrong_way
  | interrupted
  | hung_up
  | killed
  | disconnected
  | reset
  | suspended
  | resumed

pub type Journal {
  pub readonly rows: List<Row> = [],
  pub readonly incidents: List<(Duration, Incident)> = [],
  pub readonly late_keys: Int = 0,
  pub readonly bunched_keys: Int = 0,
  // The movement that's under way, which gets its row when it's over.
  pub readonly current: Travel? = none,
  is_locked: Bool = false,
}
  // A row is never changed or dropped, except that the last is under way again if its arm runs on.
  claim every method {
    @rows.starts_with(old @rows)
      or (@current is some(travel)
        and travel.ran_on
        and @rows == (old @rows)[..(old @rows).size - 1])
  }

// The movements that have a row, or are waiting for one.
pub spec fn Journal.moves(self) -> [Move] {
  finished = @rows.map(row => row.travel.move)
  if @current is some(travel) { finished + [travel.move] } else { finished }
}

pub fn Journal.new() -> Journal { Journal {} }

pub fn Journal.count_if_discarded(edit self, press: Press, max_age: Duration) {
  if press.is_late(max_age) { @late_keys += 1 } else if not press.is_alone { @bunched_keys += 1 }
}

// Catches up with what the interlock has heard. Call it before each decision.
pub fn Journal.observe(edit self, interlock: Interlock, grip: Grip?, now: Duration) {
  proved require @current is none or interlock.last_start is not none

  // A stop is recorded as confirmed exactly if the interlock has the arm at rest.
  claim if old @current is not none and interlock.is_settled() {
    @rows.size == (old @rows).size + 1
      and @rows.starts_with(old @rows)
      and @rows.last()?.is_confirmed == (interlock.phase is :at_rest)
  } else if not (old self).is_last_row_belied(interlock, now) {
    @rows == old @rows
  }

  @list_faults(interlock, now)
  if @is_last_row_belied(interlock, now) { @reopen_last_row() }
  @follow_movement(interlock, grip, now)
  if interlock.is_settled() { @close_row(interlock, now) }
}

// Adds an incident for a lock, a reset or a console that has closed its terminal.
fn Journal.list_faults(edit self, interlock: Interlock, now: Duration) {
  if @is_locked != (interlock.fault is not none) {
    @is_locked = not @is_locked
    @incidents.push((now, if interlock.fault is some(fault) { :locked(fault) } else { :reset }))
  }

  if interlock.phase is :hang_up_due { @incidents.push((now, :disconnected)) }
}

// Puts the last row's movement under way again, since its arm has run on.
fn Journal.reopen_last_row(edit self) {
  @current = @rows.pop().map(row => Travel { ..row.travel, ran_on: true })
}

// Brings any movement that's under way up to date with the console and the key.
fn Journal.follow_movement(edit self, interlock: Interlock, grip: Grip?, now: Duration) {
  edit travel = @current else return
  start = interlock.last_start else panic("a movement gets its row before the next launch")
  if start.account.went_wrong_way and not travel.account.went_wrong_way {
    @incidents.push((now, :wrong_way))
  }

  travel.account = start.account

  // If the motion was read along with the confirmation, there was no row to reopen.
  if interlock.phase is :stop_due(:motion_at_rest) { travel.ran_on = true }
  if grip is some(held) and interlock.current_move() == held.move {
    travel.held_until = max(travel.held_until, held.down_at)
  }
}

// Gives any movement that was under way its row.
fn Journal.close_row(edit self, interlock: Interlock, now: Duration) {
  travel = @current.take() else return
  is_confirmed = interlock.phase is :at_rest
  is_full_step = travel.is_full_step(interlock)
  @rows.push(Row { travel, ended_at: now, is_confirmed, is_full_step })
}

// Whether the console has just reported motion so soon after a row's stop that it wasn't over.
fn Journal.is_last_row_belied(self, interlock: Interlock, now: Duration) -> Bool {
  interlock.phase is :stop_due(:motion_at_rest)
    and interlock.last_start is not none
    and @current is none
    and @rows.last() is some(row)
    and now - row.ended_at <= interlock.timeouts.reply
}

// `step` only matters for a start.
pub fn Journal.record(edit self, order: Order, step: Step?, now: Duration) {
  if order is :start(move) {
    @current = Travel { move, started_at: now, held_until: now, step }
  }

  if edit @current is some(travel) {
    if order is :stop(reason) { travel.stop_reason = travel.stop_reason else reason }
    if order is :stop(:step_over) and travel.step is some(done) {
      travel.held_until = travel.started_at + done.time
    }

    if order is :interrupt { travel.was_interrupted = true }
  }

  if @incident_for(order) is some(incident) { @incidents.push((now, incident)) }
}

// None for a routine order.
fn Journal.incident_for(self, order: Order) -> Incident? {
  match order {
    :stop(:motion_at_rest) => :motion_at_rest
    :launch | :start(_) | :stop(_) => none
    :interrupt => :interrupted
    :hang_up => if @is_locked { :hung_up } else { none }  // Every session ends with one.
    :kill => :killed
  }
}

pub fn Journal.suspend(edit self, time: Duration) { @incidents.push((time, :suspended)) }

// If the relay couldn't be suspended, there's nothing to record.
pub fn Journal.resume(edit self, now: Duration) {
  if @incidents.last() is some((_, :suspended)) { @incidents.push((now, :resumed)) }
}

pub fn Journal.is_latest_a_full_step(self, interlock: Interlock) -> Bool {
  if @current is some(travel) { return travel.is_full_step(interlock) }
  @rows.last()?.is_full_step else false
}

pub fn Journal.was_ever_locked(self) -> Bool {
  @incidents.any(((_, incident)) => incident is :locked(_))
}
