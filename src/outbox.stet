// Writes to the trainee's terminal with hardly any wait. If a stalled terminal could block the
// loop, nothing would stop the arm.
import tasks

pub type Outbox { unsent: List<u8> = [] }

pub fn Outbox.new() -> Outbox { Outbox {} }

pub fn Outbox.is_empty(self) -> Bool { @unsent.is_empty() }

pub fn Outbox.add(edit self, text: Str) { @unsent.extend(text) }

// Writes as much as the terminal takes within `wait`. Returns false if it has gone.
pub fn Outbox.send(edit self, wait: Duration) -> Bool {
  if @unsent.is_empty() { return true }
  match tasks.limit_waits(wait, () => Stdout.write_unbuffered(@unsent, 0)) {
    :done => @unsent.clear()
    :torn(sent) => @unsent.remove_range(0, sent)
    :timed_out | :canceled => {}
    :failed(_) | :malformed => return false
  }

  true
}
