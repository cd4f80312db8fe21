// All of a session's rules in one value, which takes key presses and the console's output, and
// gives orders. It uses no ports.
import ./hold { Grip, Hold }
import ./interlock { Interlock, Order, Reply, Timeouts }
import ./keyboard { Press }
import ./profile { Profile, measure_key, quit_key }
import ./replies { Lines }
import ./rhythm { Meter }

pub type Relay {
  pub readonly profile: Profile,
  pub readonly interlock: Interlock,
  // None until the rhythm has been measured.
  pub readonly hold: Hold? = none,
  max_age: Duration,
  meter: Meter = Meter.new(),
  lines: Lines = Lines.new(),
}

pub fn Relay.new(take profile: Profile, timeouts: Timeouts, max_age: Duration) -> Relay {
  Relay { profile, interlock: Interlock.new(timeouts), max_age }
}

pub fn Relay.press(edit self, press: Press) {
  // Stopping is always safe, so a late key may still quit, or end a hold.
  if press.key == quit_key { @interlock.quit() }

  if edit @hold is some(hold) {
    if press.key is some(key) and @profile.move_for(key) is some(move) {
      hold.press(move, press, @max_age)
    } else {
      hold.release()
    }
  }

  if press.key != measure_key or not press.is_live(@max_age) {
    @meter.restart()
  } else if @meter.add(press.arrived) is some(rhythm) {
    @hold = Hold.new(rhythm)
  }
}

// Takes what the console has printed.
pub fn Relay.receive(edit self, output: [u8]) {
  for line in @lines.push(output) {
    @look_for_ready(line)
    if replies.acknowledgment(@profile, line, @interlock.current_move()) is some(reply) {
      @hear(reply)
    }
  }

  // A prompt has no line break after it.
  @look_for_ready(@lines.unfinished_text())
}

fn Relay.look_for_ready(edit self, text: Str) {
  if @profile.ready is some(ready) and text.contains(ready) { @hear(:ready) }
}

pub fn Relay.hear(edit self, reply: Reply) { @interlock.hear(reply) }

pub fn Relay.quit(edit self) { @interlock.quit() }

pub fn Relay.grip(self, now: Duration) -> Grip? { (try @hold).grip(now) }

pub fn Relay.decide(edit self, now: Duration) -> Order? {
  order = @interlock.decide(@grip(now), now)
  if order is some(:launch) {
    @lines = Lines.new()
    if @profile.ready is none { @hear(:ready) }
  }

  order
}
