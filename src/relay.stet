// All of a session's rules in one value, which takes key presses and the console's output, and
// gives orders. It uses no ports.
part promises

import ./history {
  Arm, Entry, arm_after, has_console_moved, is_true_account, motions_at_rest_in, starts_in,
  was_start_acknowledged,
}
import ./hold { Grip, Hold }
import ./interlock { Interlock, Order, Reply, Timeouts }
import ./journal { Journal, Travel }
import ./keyboard { Press }
import ./profile { Profile, confirm_key, measure_key, quit_key, reset_key, suspend_key }
import ./replies { Lines }
import ./rhythm { Meter }
import ./stepper { Stepper }

const lines_kept = 100

// A reset takes two keys. Each has to be typed after its prompt appeared, so that neither a backlog
// nor a key that's leaned on can do it.
pub type ResetPrompt = unavailable | offered(since: Duration) | asked(since: Duration)

pub type Relay {
  pub readonly profile: Profile,
  pub readonly interlock: Interlock,
  // None until the rhythm has been measured.
  pub readonly hold: Hold? = none,
  pub readonly stepper: Stepper = Stepper.new(),
  pub readonly reset_prompt: ResetPrompt = :unavailable,
  // From a request to suspend until the session goes on.
  pub readonly is_suspending: Bool = false,
  pub readonly journal: Journal = Journal.new(),
  // The latest lines that the console has printed, to show the trainee.
  pub readonly recent_lines: List<Text> = [],
  max_age: Duration,
  meter: Meter = Meter.new(),
  lines: Lines = Lines.new(),
}
  // The journal has each movement that was started, once and in order, and no others.
  claim @journal.moves() == starts_in(@interlock.history)

  // A movement gets its row before a reset is offered, so another console can't confirm its stop.
  claim if @journal.current is not none {
    has_console_moved(@interlock.history)
      and @interlock.phase is not :launch_due | :launching
      and @reset_prompt is :unavailable
  }

  // A movement that nothing has stopped yet is timed by the step that the journal has for it.
  claim if @interlock.current_move() is not none {
    @journal.current is some(travel)
      and travel.stop_reason is none
      and @interlock.step_deadline() == travel.step.map(step => travel.started_at + step.time)
  }

  // While it's waiting to suspend, no key counts as held, so nothing starts and the arm is stopped.
  // Nor can an Enter finish a reset afterward.
  claim if @is_suspending {
    @reset_prompt is not :asked(_) and every now: Duration { @grip(now) is none }
  }

  // The limits stay as the user gave them.
  claim every method {
    @max_age == old @max_age and @interlock.timeouts == (old @interlock).timeouts
  }

  // A session that has finished stays finished.
  claim every method {
    if (old @interlock).is_finished() { @interlock.is_finished() }
  }

// Whether the keyboard is known to have left out a repeat, since the last key that arrived.
spec fn Relay.was_silent(self, read_until: Duration?, now: Duration) -> Bool {
  @hold is some(hold)
    and read_until is some(time)
    and time - @stepper.last_key_at > hold.rhythm.interval * 3 / 2
    and now - @stepper.last_key_at > hold.rhythm.interval * 2 + 50ms
}

// Whether the console's state, any lock, the rhythm, the step and the report's rows are as before.
pub spec fn Relay.has_kept(self, before: Relay) -> Bool {
  @interlock == before.interlock
    and @hold?.rhythm == before.hold?.rhythm
    and @stepper.chosen == before.stepper.chosen
    and @stepper.spent == before.stepper.spent
    and @journal.rows == before.journal.rows
    and @journal.incidents.starts_with(before.journal.incidents)
}

pub fn Relay.new(take profile: Profile, timeouts: Timeouts, max_age: Duration) -> Relay {
  claim result.max_age == max_age and result.interlock.timeouts == timeouts

  Relay { profile, interlock: Interlock.new(timeouts), max_age }
}

pub fn Relay.press(edit self, press: Press) {
  // Whichever key it is, one that's late or came in a bunch doesn't start or prolong a movement.
  claim if not press.is_alone or press.is_late(@max_age) {
    every now: Duration {
      if @grip(now) is some(grip) {
        not grip.is_firm
          and (old self).grip(now) is some(before)
          and grip.move == before.move
          and grip.seen_at == before.seen_at
      }
    }
  }

  // A movement is held only by its own key, so any other key ends it.
  claim every now: Duration {
    if @grip(now) is some(grip) {
      @profile.moves.get(grip.move)?.key == press.key and press.key is not none
    }
  }

  // It isn't taken to have been down any later than one of its repeats could have been typed.
  claim every now: Duration {
    if @grip(now) is some(grip) {
      (press.typed_after is some(typed) and grip.down_at <= typed)
        or (old self).grip(now)?.down_at == grip.down_at
    }
  }

  // Only Enter lifts the lock, and only if it was typed after the trainee was asked to confirm.
  claim if old @interlock.fault is not none and @interlock.fault is none {
    press.key == confirm_key
      and press.is_live(@max_age)
      and old @reset_prompt is :asked(since)
      and press.typed_after is some(typed)
      and typed >= since
  }

  // Only Ctrl-R asks that, and the question lasts until the next key.
  claim if @reset_prompt is :asked(since) { press.key == reset_key and since == press.arrived }

  // No key puts off an escalation.
  claim if (old @interlock).is_escalating() {
    @interlock.phase == (old @interlock).phase and @interlock.deadline == (old @interlock).deadline
  }

  // One that's late or came in a bunch never lengthens the step or turns steps off.
  spec was_chosen = (old @stepper).chosen
  claim if (not press.is_alone or press.is_late(@max_age)) and was_chosen != 0 {
    0 < @stepper.chosen <= was_chosen
  }

  // Otherwise a digit that's on offer is taken, unless it was meant for the shell or may be a piece
  // of a sequence, and no other key changes the choice.
  claim if not old @is_suspending
      and not press.may_be_rest
      and press.key is some(key)
      and @profile.digit_for(key) is some(digit) {
    @stepper.chosen == digit or (@stepper.chosen == was_chosen and not press.is_live(@max_age))
  } else {
    @stepper.chosen == was_chosen
  }

  // A step's key stays spent until another key comes, or a silence that wasn't the link's. Even a
  // late or bunched repeat breaks a silence.
  claim if (old @stepper).spent is some(move) and @stepper.spent != move {
    (old self).was_silent(press.typed_after, press.arrived)
      or (press.key is some(key)
        and @profile.move_for(key) != move
        and not press.may_be_front
        and not (old @stepper).doubts_other_keys)
  }

  claim if old @hold is not none and press.key is not none { @stepper.last_key_at == press.arrived }

  // Ctrl-Z asks to suspend, however it came. No key after it lifts a lock or measures a rhythm.
  claim @is_suspending == (old @is_suspending or press.key == suspend_key)
  claim if old @is_suspending {
    @interlock.fault == (old @interlock).fault and @hold == old @hold
  }

  // Only a decision changes what's recorded of a movement.
  claim @journal.current == (old @journal).current
  claim @journal.rows == (old @journal).rows

  // Stopping is always safe, so a late key may still quit, or end a hold.
  if press.key == quit_key { @interlock.quit() }

  pressed = if press.key is some(key) { @profile.move_for(key) } else { none }
  if @hold is some(hold) { @stepper.press(press, pressed, hold.rhythm) }

  // What's typed after a request to suspend is meant for the shell.
  if @is_suspending { return }

  @answer_reset_prompt(press)
  if not press.may_be_rest and press.key is some(key) and @profile.digit_for(key) is some(digit) {
    @stepper.choose(digit, press.is_live(@max_age))
  }

  if edit @hold is some(hold) {
    if pressed is some(move) {
      hold.press(move, press, @max_age)
      @journal.count_if_discarded(press, @max_age)
    } else {
      hold.release()
    }
  }

  if press.key != measure_key or not press.is_live(@max_age) {
    @meter.restart()
  } else if @meter.add(press.arrived) is some(rhythm) {
    @hold = Hold.new(rhythm)
  }

  if press.key == suspend_key { @ask_to_suspend() }
}

// Call it once the keys of a read have been pressed, with the date that the next key would get.
pub fn Relay.notice_silence(edit self, read_until: Duration?, now: Duration) {
  claim @interlock == old @interlock and @journal == old @journal and @hold == old @hold
  claim @reset_prompt == old @reset_prompt and @is_suspending == old @is_suspending
  claim @stepper == old @stepper
    or ((old self).was_silent(read_until, now) and @stepper.chosen == (old @stepper).chosen)

  // Half a second is enough at any rhythm, if the next key would be under 200 ms old.
  claim if @hold is not none and read_until is some(time) and now - time < 200ms {
    if now - @stepper.last_key_at >= 500ms { @stepper.spent is none }
  }

  if @hold is some(hold) { @stepper.notice_silence(read_until, now, hold.rhythm) }
}

fn Relay.answer_reset_prompt(edit self, press: Press) {
  proved require not @is_suspending

  :offered(since) | :asked(since) = @reset_prompt else return
  is_deliberate = press.is_live(@max_age) and press.typed_after is some(typed) and typed >= since
  is_asked = @reset_prompt is :asked(_)
  if is_deliberate and press.key == reset_key {
    @reset_prompt = :asked(press.arrived)
  } else if is_deliberate and is_asked and press.key == confirm_key and @interlock.can_reset() {
    @interlock.reset()
    @reset_prompt = :unavailable
  } else if is_asked {
    @reset_prompt = :offered(since)
  }
}

// Takes what the console has printed.
pub fn Relay.receive(edit self, output: [u8]) {
  claim if old @interlock.fault is not none { @interlock.fault is not none }
  claim @reset_prompt == old @reset_prompt and @hold == old @hold and @stepper == old @stepper
  claim @is_suspending == old @is_suspending

  // Nothing that it prints moves a deadline.
  claim @interlock.deadline == (old @interlock).deadline

  for line in @lines.push(output) {
    @look_for_ready(line)

    // The console may answer a start, or repeat that answer, after it has been told to stop.
    expected = @interlock.last_start?.move
    if replies.acknowledgment(@profile, line, expected) is some(reply) { @hear(reply) }

    @recent_lines.push(line)
  }

  @recent_lines.remove_range(0, max(@recent_lines.size - lines_kept, 0))

  // A prompt has no line break after it.
  @look_for_ready(@lines.unfinished_text())
}

fn Relay.look_for_ready(edit self, text: Str) {
  if @profile.ready is some(ready) and text.contains(ready) { @hear(:ready) }
}

pub fn Relay.hear(edit self, reply: Reply) {
  claim @interlock.history == (old @interlock).history + [Entry.heard(reply)]
  claim @hold == old @hold and @stepper == old @stepper and @is_suspending == old @is_suspending

  @interlock.hear(reply)
}

pub fn Relay.quit(edit self) {
  claim @interlock.is_quitting and @interlock.fault == (old @interlock).fault
  claim @stepper == old @stepper
  claim if (old @interlock).is_escalating() {
    @interlock.phase == (old @interlock).phase and @interlock.deadline == (old @interlock).deadline
  }

  @interlock.quit()
}

// Ends any hold, so that the arm is stopped, and cancels a reset that's waiting for Enter.
pub fn Relay.ask_to_suspend(edit self) {
  claim @is_suspending and @has_kept(old self)

  @is_suspending = true
  if edit @hold is some(hold) { hold.release() }
  if @reset_prompt is :asked(since) { @reset_prompt = :offered(since) }
}

// A suspended relay can't stop the arm, so it has to wait until the last movement is over.
pub fn Relay.can_suspend(self) -> Bool {
  claim if result { arm_after(@interlock.history) is :still | :gone }

  // Each movement has its row by then, so the time away is no overrun, unless the arm runs on.
  claim if result {
    @journal.rows.map(row => row.travel.move) == starts_in(@interlock.history)
  }

  @is_suspending
    and not @interlock.is_quitting
    and @interlock.is_settled()
    and @journal.current is none
}

// Call it on waking, since only then is it known that the relay really was suspended.
pub fn Relay.record_suspension(edit self, began: Duration) {
  claim @has_kept(old self)

  @journal.suspend(began)
}

// Goes on with the session, whether or not it could be suspended.
pub fn Relay.resume(edit self, now: Duration) {
  claim not @is_suspending and @has_kept(old self)

  // A key that was down before doesn't count as held, and the time away isn't silence.
  claim if old @is_suspending {
    every time: Duration { @grip(time) is none }
  }

  claim @stepper.last_key_at == now

  @is_suspending = false
  @stepper.restart_silence(now)
  @journal.resume(now)
}

pub fn Relay.grip(self, now: Duration) -> Grip? {
  claim if result is some(grip) {
    @hold is some(hold) and now - grip.seen_at <= hold.rhythm.interval * 2 + 50ms
  }

  (try @hold).grip(now)
}

// Returns the order to carry out now, if any. Call it often, since it also watches the deadlines.
// Its claims are under README.md's headings, and promises.stet spells each one out.
pub fn Relay.decide(edit self, now: Duration) -> Order? {
  // Keys
  claim @starts_only_for_a_firm_grip(now, result)
  claim @stops_once_the_key_is_up(old self, now, result)

  // Stops
  claim @gives_the_interlocks_order(old self, result)
  claim @escalates_when_due(old self, now, result)
  claim @allows_the_reply_timeout(old self, now, result)
  claim @obeys_a_lock(old self, result)

  // Steps
  claim @makes_one_step_for_each_hold(old self, result)
  claim @stops_a_step_on_time(now, result)
  claim @records_the_end_of_a_step(old self, now, result)

  // The report
  claim @records_a_start(now, result)
  claim @keeps_the_record_of_a_movement(old self, now, result)
  claim @records_how_long_the_key_was_held(old self, now, result)
  claim @records_running_on(old self, now, result)
  claim @adds_a_row_when_a_movement_ends(old self, now)
  claim @writes_a_true_row(old self, now)
  claim @ends_a_movement_with_its_console(result)

  // What only the trainee may change is left alone.
  claim @hold == old @hold and @is_suspending == old @is_suspending
  claim @stepper.chosen == (old @stepper).chosen
  claim if @reset_prompt is :asked(_) { @reset_prompt == old @reset_prompt }

  held = @grip(now).map(grip => @stepper.weaken(grip))
  step = if held is some(grip) { @profile.step(grip.move, @stepper.chosen) } else { none }
  @journal.observe(@interlock, held, now)
  order = @interlock.decide(held, now, step?.time)
  if order is some(:start(move)) { @stepper.start(move) }
  if order is some(given) { @journal.record(given, step, now) }
  if order is some(:launch) {
    @lines = Lines.new()
    if @profile.ready is none { @hear(:ready) }
  }

  if not @interlock.can_reset() {
    @reset_prompt = :unavailable
  } else if @reset_prompt is :unavailable {
    @reset_prompt = :offered(now)
  }

  order
}
