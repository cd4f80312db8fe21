// What each of the relay's decisions promises, under the headings of README.md's "What's proved".
// `Relay.decide` claims them all, and nothing here is run. In each, `before` is the relay as the
// decision found it, `self` is the relay as it left it, and `order` is what it returned.
part of relay

// Keys

spec fn Relay.starts_only_for_a_firm_grip(self, now: Duration, order: Order?) -> Bool {
  if order is some(:start(move)) {
    @grip(now) is some(grip) and grip.is_firm and grip.move == move
  }
}

spec fn Relay.stops_once_the_key_is_up(self, before: Relay, now: Duration, order: Order?) -> Bool {
  if before.interlock.current_move() is some(move) and @grip(now)?.move != move {
    order is some(:stop(_))
  }
}

// Stops

// So the interlock's claims, such as that a start waits for a confirmed stop, cover what goes out.
spec fn Relay.gives_the_interlocks_order(self, before: Relay, order: Order?) -> Bool {
  past = before.interlock.history
  if order is some(given) {
    (past + [Entry.ordered(given)]).is_prefix_of(@interlock.history)
  } else {
    @interlock.history == past
  }
}

// Each stage of the escalation is ordered exactly when the last one's time is up, or the console
// has reported motion at rest again.
spec fn Relay.escalates_when_due(self, before: Relay, now: Duration, order: Order?) -> Bool {
  phase = before.interlock.phase
  is_overdue = now >= before.interlock.deadline
  motions = if has_heard_motion_at_rest(before) {
    motions_at_rest_in(before.interlock.history)
  } else {
    0
  }

  (order == :interrupt) == ((phase is :stopping and is_overdue) or motions == 2)
    and (if motions > 2 { order == :hang_up })
    and (if phase is :interrupting { (order == :hang_up) == is_overdue })
    and (if phase is :hanging_up { (order == :kill) == is_overdue })
}

// Only an order moves the deadline, and all but a new console's get the reply timeout.
spec fn Relay.allows_the_reply_timeout(self, before: Relay, now: Duration, order: Order?) -> Bool {
  given = order else return @interlock.deadline == before.interlock.deadline
  given is :launch | :stop(:startup) or @interlock.deadline == now + @interlock.timeouts.reply
}

spec fn Relay.obeys_a_lock(self, before: Relay, order: Order?) -> Bool {
  if before.interlock.fault is not none {
    @interlock.fault is not none and order is not some(:start(_))
  }
}

// Steps

// A spent key starts nothing, and a step spends its key.
spec fn Relay.makes_one_step_for_each_hold(self, before: Relay, order: Order?) -> Bool {
  some(:start(move)) = order else return @stepper == before.stepper
  before.stepper.spent != move and (@stepper.spent == move) == (@stepper.chosen != 0)
}

// Once a step's time is up, the arm isn't left without a stop, unless the console can't take
// commands.
spec fn Relay.stops_a_step_on_time(self, now: Duration, order: Order?) -> Bool {
  if order is not some(:start(_))
      and @journal.current is some(travel)
      and travel.step is some(step)
      and now >= travel.started_at + step.time
      and arm_after(@interlock.history) is :maybe_moving {
    @interlock.phase is :hanging_up | :killing
  }
}

// A step is stopped for its time only if that's up and nothing stopped it sooner. Its overrun then
// begins exactly when its time was up.
spec fn Relay.records_the_end_of_a_step(self, before: Relay, now: Duration, order: Order?) -> Bool {
  if order is some(:stop(:step_over)) {
    before.journal.current is some(travel)
      and travel.stop_reason is none
      and travel.step is some(step)
      and now >= travel.started_at + step.time
      and before.interlock.last_start is some(start)
      and @journal.current == Travel {
        ..travel,
        held_until: travel.started_at + step.time,
        stop_reason: :step_over,
        account: start.account,
      }
  }
}

// The report

// A movement is recorded from its start, as the step that's chosen then.
spec fn Relay.records_a_start(self, now: Duration, order: Order?) -> Bool {
  if order is some(:start(move)) {
    step = @profile.step(move, @stepper.chosen)
    @journal.current == Travel { move, started_at: now, held_until: now, step }
  }
}

// No other decision makes up a movement, changes its start or its step, or says that its time was
// up.
spec fn Relay.keeps_the_record_of_a_movement(
  self,
  before: Relay,
  now: Duration,
  order: Order?,
) -> Bool {
  if @carried_on(order) is some(travel) {
    under_way(before, now) is some(earlier)
      and travel.started_at == earlier.started_at
      and travel.step == earlier.step
      and (travel.stop_reason == :step_over) == (earlier.stop_reason == :step_over)
  }
}

// A movement counts as held only while its key is known to be down, and until it's told to stop.
spec fn Relay.records_how_long_the_key_was_held(
  self,
  before: Relay,
  now: Duration,
  order: Order?,
) -> Bool {
  if @carried_on(order) is some(travel) and under_way(before, now) is some(earlier) {
    if @grip(now) is some(grip) and before.interlock.current_move() == grip.move {
      travel.held_until == max(earlier.held_until, grip.down_at)
    } else {
      travel.held_until == earlier.held_until
    }
  }
}

// Motion at rest marks a movement that's under way as having run on, and nothing else does.
spec fn Relay.records_running_on(self, before: Relay, now: Duration, order: Order?) -> Bool {
  earlier = under_way(before, now) else return true
  if has_heard_motion_at_rest(before) { return @journal.current?.ran_on == true }
  if @carried_on(order) is some(travel) { travel.ran_on == earlier.ran_on }
}

// A movement gets its row as soon as it's over. The rows change at no other time, except that the
// last is taken back if its arm runs on.
spec fn Relay.adds_a_row_when_a_movement_ends(self, before: Relay, now: Duration) -> Bool {
  rows = before.journal.rows
  if just_ended(before) is not none { return @journal.rows.size == rows.size + 1 }
  @journal.rows == if is_reopening_a_row(before, now) { rows[..rows.size - 1] } else { rows }
}

// Its overrun lasts until now. Its stop is called confirmed only if it was, and otherwise the
// console has gone. A confirmed row has all that the console said of it.
spec fn Relay.writes_a_true_row(self, before: Relay, now: Duration) -> Bool {
  past = before.interlock.history
  if just_ended(before) is some(travel) {
    @journal.rows.last() is some(row)
      and row.travel == Travel { ..travel, account: row.travel.account }
      and row.overrun() == now - travel.held_until
      and arm_after(past) == (if row.is_confirmed { Arm.still } else { :gone })
      and (not row.is_confirmed or is_true_account(row.travel.account, past))
      and row.is_full_step == (travel.stop_reason == :step_over and was_start_acknowledged(past))
  }
}

spec fn Relay.ends_a_movement_with_its_console(self, order: Order?) -> Bool {
  if order == :launch or @interlock.phase is :offline { @journal.current is none }
}

// The terms that the promises share

spec fn has_heard_motion_at_rest(before: Relay) -> Bool {
  before.interlock.phase is :stop_due(:motion_at_rest)
}

// Motion within the reply timeout of a row's stop, from the same console, means that it wasn't
// over.
spec fn is_reopening_a_row(before: Relay, now: Duration) -> Bool {
  has_heard_motion_at_rest(before)
    and before.journal.current is none
    and has_console_moved(before.interlock.history)
    and before.journal.rows.last() is some(row)
    and now - row.ended_at <= before.interlock.timeouts.reply
}

// The movement that the decision finds under way, as it was recorded before.
spec fn under_way(before: Relay, now: Duration) -> Travel? {
  if is_reopening_a_row(before, now) {
    before.journal.rows.last()?.travel
  } else {
    before.journal.current
  }
}

// The movement that it leaves under way, unless it has just started that or ended its step.
spec fn Relay.carried_on(self, order: Order?) -> Travel? {
  if order is some(:start(_) | :stop(:step_over)) { none } else { @journal.current }
}

// The movement that it finds to be over.
spec fn just_ended(before: Relay) -> Travel? {
  if before.interlock.is_settled() { before.journal.current } else { none }
}
