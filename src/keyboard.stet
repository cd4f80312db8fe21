// Turns the terminal's bytes into key presses, and works out how old each one could be. A terminal
// puts no time on its bytes, so all that can be known is a time that a key came after.
//
// Here and in the other rules, a time is a Duration since the session began.
import extra/tui
import ./probes { Probes }

pub data Press {
  // None for input that isn't a key, such as a paste or the window losing the focus.
  key: tui.Keystroke?,
  arrived: Duration,
  // The key wasn't typed before this. None if it could be of any age, as type-ahead can.
  typed_after: Duration?,
  // No other key came in the same read. Keys only come together if something held them up.
  is_alone: Bool,
}

// Whether the key could be more than `max_age` old.
pub fn Press.is_late(self, max_age: Duration) -> Bool {
  claim result == not (@typed_after is some(earliest) and @arrived - earliest <= max_age)

  @arrived - (@typed_after else return true) > max_age
}

// Whether the key came by itself and in good time, so that it says something about the present.
pub fn Press.is_live(self, max_age: Duration) -> Bool { @is_alone and not @is_late(max_age) }

const max_sequence_bytes = 4096

pub type Keyboard {
  pub readonly probes: Probes = Probes.new(),
  parser: tui.InputParser,
  last_arrival: Duration = 0s,
  // When the terminal's input queue was last known to be empty.
  empty_at: Duration? = none,
}

pub fn Keyboard.new() -> Keyboard { Keyboard { parser: tui.InputParser.new(max_sequence_bytes) } }

// Returns a question to write to the terminal, if one is due.
pub fn Keyboard.next_probe(edit self, now: Duration) -> Text? { @probes.ask(now) }

// Takes the bytes of one read, which returned at `now`.
pub fn Keyboard.receive(edit self, bytes: [u8], now: Duration) -> List<Press> {
  @last_arrival = now
  @parser.push(bytes)
  @take_presses(now)
}

// Records that a read which began at `began` had found nothing by `now`. That may complete a lone
// Esc. The read's end is no evidence, since this process may have been frozen in between.
pub fn Keyboard.receive_nothing(edit self, began: Duration, now: Duration) -> List<Press> {
  if @parser.next_timeout() is some(timeout) {
    // A key whose front has arrived is as old as that front, so `empty_at` stays where it is.
    if began - @last_arrival < timeout { return [] }
    @parser.flush()
    return @take_presses(now)
  }

  @empty_at = began
  []
}

// With a terminal that never answers, only the wait in this machine's own queue can be seen.
fn Keyboard.typed_after(self) -> Duration? {
  if @probes.has_answered { @probes.confirmed } else { @empty_at }
}

fn Keyboard.take_presses(edit self, now: Duration) -> List<Press> {
  var presses = List<Press>()
  while @parser.next() is some(event) {
    match event {
      :answer(column, row) => @probes.hear(column, row)
      :focus_gained => {}
      :key(_, _) | :mouse(_) | :paste(_) | :focus_lost | :unknown(_) => {
        key = tui.Keystroke.from_event(event)
        presses.push(Press { key, arrived: now, typed_after: @typed_after(), is_alone: false })
      }
    }
  }

  if presses.size == 1 { presses[0].is_alone = true }
  presses
}
