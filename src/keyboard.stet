// Turns the terminal's bytes into key presses, and works out how old each one could be. A terminal
// puts no time on its bytes, so all that can be known is a time that a key came after.
//
// Here and in the other rules, a time is a Duration since the session began.
import extra/tui
import ./framing { Framing }
import ./link { could_answer, could_follow, is_safe_date }
import ./probes { Probes }

pub data Press {
  // None for input that isn't a key, such as a paste, the mouse or the window losing the focus.
  key: tui.Keystroke?,
  arrived: Duration,
  // The key wasn't typed before this. None if it could be of any age, as type-ahead can.
  typed_after: Duration?,
  // No other key came in the same read. Keys only come together if something held them up.
  is_alone: Bool,
  // It may be the front of a sequence whose rest the link has held up, as a lone Esc may.
  may_be_front: Bool = false,
  // It may be a piece of the rest, and no key at all. See framing.stet.
  may_be_rest: Bool = false,
}

// Whether the key could be more than `max_age` old.
pub fn Press.is_late(self, max_age: Duration) -> Bool {
  claim result == not (@typed_after is some(earliest) and @arrived - earliest <= max_age)

  @arrived - (@typed_after else return true) > max_age
}

// Whether the key came by itself and in good time, so that it says something about the present.
pub fn Press.is_live(self, max_age: Duration) -> Bool { @is_alone and not @is_late(max_age) }

const max_sequence_bytes = 4096

// How the keys' ages have been checked so far.
pub type Dating = awaiting_answer | by_answers | by_rhythm | by_rhythm_at_first | multiplexed

pub type Keyboard {
  // The user has chosen to let keys count before the terminal has answered.
  allows_undated: Bool,
  // The answers come from tmux or screen, so they say nothing of a link in front of that.
  is_multiplexed: Bool,
  pub readonly probes: Probes = Probes.new(),
  parser: tui.InputParser,
  // Where the events that the parser has given out leave off.
  framing: Framing = :between,
  last_arrival: Duration = 0s,
  // When the terminal's input queue was last known to be empty.
  empty_at: Duration? = none,
}

pub fn Keyboard.new(allows_undated: Bool = false, is_multiplexed: Bool = false) -> Keyboard {
  Keyboard { allows_undated, is_multiplexed, parser: tui.InputParser.new(max_sequence_bytes) }
}

pub fn Keyboard.dating(self) -> Dating {
  if @is_multiplexed { return :multiplexed }
  match (@probes.has_answered, @allows_undated) {
    (false, false) => :awaiting_answer
    (true, false) => :by_answers
    (false, true) => :by_rhythm
    (true, true) => :by_rhythm_at_first
  }
}

// Returns a question to write to the terminal, if one is due.
pub fn Keyboard.next_probe(edit self, now: Duration) -> Text? { @probes.ask(now) }

// Takes the bytes of one read, which returned at `now`.
pub fn Keyboard.receive(edit self, bytes: [u8], now: Duration) -> List<Press> {
  @last_arrival = now
  @parser.push(bytes)
  @take_presses(now)
}

// Records that a read which began at `began` had found nothing by `now`. That may complete a lone
// Esc. The read's end is no evidence, since this process may have been frozen in between.
pub fn Keyboard.receive_nothing(edit self, began: Duration, now: Duration) -> List<Press> {
  if @parser.next_timeout() is some(timeout) {
    // A key whose front has arrived is as old as that front, so `empty_at` stays where it is.
    if began - @last_arrival < timeout { return [] }
    @parser.flush()
    return @take_presses(now).map(press => Press { ..press, may_be_front: true })
  }

  @empty_at = began
  []
}

// Stops waiting for a sequence or a paste that has begun, since its end may have gone to the shell.
// It may also be still to come.
pub fn Keyboard.drop_unfinished(edit self) {
  if @parser.is_waiting() or @parser.bytes_to_end_paste() is not none { @framing = :in_unknown }
  @parser = tui.InputParser.new(max_sequence_bytes)
}

// Whether each of the key's repeats on an xterm is read as that key, as soon as it arrives. One
// that could be the front of a sequence, as Esc could, has to wait for more, which spoils its
// rhythm.
pub fn arrives_as_itself(stroke: tui.Keystroke) -> Bool {
  sent = tui.Pane.new(80, 24, 0).encode_event(:key(stroke.key, stroke.mods), 0, 0)
  var keyboard = Keyboard.new()
  keyboard.receive(sent, 0s) is [press] and press.key == stroke
}

// No key that has yet to be read was typed before this. Until the terminal answers, only the wait
// in this machine's own queue can be seen.
pub fn Keyboard.typed_after(self) -> Duration? {
  claim if (@probes.has_answered or not @allows_undated) and result is some(date) {
    is_safe_date(date, @probes.answers.size, @probes.answers, @probes.questions)
  }

  if @allows_undated and not @probes.has_answered { @empty_at } else { @probes.confirmed }
}

// One of the parser's events, and what the framing made of its bytes.
data Parsed { event: tui.Event, may_be_rest: Bool }

fn Keyboard.take_presses(edit self, now: Duration) -> List<Press> {
  var inputs = List<Parsed>()
  while @parser.next() is some(event) {
    may_be_rest = @framing.could_continue(@parser.last_bytes())

    // The parser finds a paste's ends however it's cut, and doesn't give out its bytes.
    if event is :paste(_) { @framing = :between } else { @framing.pass(@parser.last_bytes()) }
    inputs.push(Parsed { event, may_be_rest })
  }

  @date(inputs, now)
}

spec fn is_press(input: Parsed) -> Bool { input.event is not :answer(_, _) | :focus_gained }
spec fn is_answer(input: Parsed) -> Bool { input.event is :answer(_, row) and row == probes.row }

// Whether the press is dated no later than it was typed. Only the user can exempt those that come
// ahead of every answer.
spec fn Keyboard.is_dated_safely(self, press: Press, answers_ahead: Int) -> Bool {
  if (answers_ahead > 0 or not @allows_undated) and press.typed_after is some(date) {
    is_safe_date(date, answers_ahead, @probes.answers, @probes.questions)
  }
}

// Takes the events of one read, in the order that the terminal sent them.
fn Keyboard.date(edit self, inputs: [Parsed], now: Duration) -> List<Press> {
  spec earlier = (old @probes).answers.size
  claim result.size == inputs.count(is_press)
  claim @allows_undated == old @allows_undated
  claim @probes.answers.size == earlier + inputs.count(is_answer)
  claim every press in result {
    press.arrived == now and press.is_alone == (result.size == 1)
  }

  // No key is taken for younger than it is. An answer that's behind it says nothing of its age.
  claim every at, input in inputs {
    if is_press(input) {
      @is_dated_safely(
        result[inputs[..at].count(is_press)],
        earlier + inputs[..at].count(is_answer),
      )
    }
  }

  var presses = List<Press>()
  for done, input in inputs {
    invariant presses.size == inputs[..done].count(is_press)
    invariant @probes.answers.size == earlier + inputs[..done].count(is_answer)
    invariant every press in presses { press.arrived == now and not press.is_alone }
    invariant every at in 0..done {
      if is_press(inputs[at]) {
        inputs[..at].count(is_press) < presses.size
          and @is_dated_safely(
            presses[inputs[..at].count(is_press)],
            earlier + inputs[..at].count(is_answer),
          )
      }
    }

    match input.event {
      :answer(column, row) => @probes.hear(column, row)
      :focus_gained => {}
      :key(_, _) | :mouse(_) | :paste(_) | :focus_lost | :unknown(_) => {
        key = tui.Keystroke.from_event(input.event)
        presses.push(Press {
          key,
          arrived: now,
          typed_after: @typed_after(),
          is_alone: false,
          may_be_rest: input.may_be_rest,
        })
      }
    }
  }

  if presses.size == 1 { presses[0].is_alone = true }
  presses
}

// So a key that was really typed more than `max_age` before it arrived is always found to be late.
pub proof fn old_keys_are_late(
  keyboard: Keyboard,
  press: Press,
  answers_ahead: Int,
  max_age: Duration,
) {
  require answers_ahead > 0 or not keyboard.allows_undated
  require keyboard.is_dated_safely(press, answers_ahead)

  spec asked = keyboard.probes.questions
  claim every sources: List<Int>, typed_at: Duration {
    if could_answer(keyboard.probes.answers, asked, sources)
        and could_follow(typed_at, answers_ahead, asked, sources)
        and press.arrived - typed_at > max_age {
      press.is_late(max_age)
    }
  }
}
