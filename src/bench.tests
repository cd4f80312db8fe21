// A relay with a keyboard and a console that a test controls, on a clock of its own.
import extra/tui { Keystroke }
import ./interlock { Order, Timeouts }
import ./keyboard { Press }
import ./profile { Profile }
import ./relay { Relay }

pub const interval = 40ms

// How often the relay decides.
pub const tick = 5ms

pub data Bench {
  relay: Relay,
  now: Duration = 0s,
  // Whether the console acknowledges each command as soon as it's typed.
  is_answering: Bool = true,
  orders: List<Order> = [],
}

pub fn Bench.new(take profile: Profile) -> Bench {
  Bench { relay: Relay.new(profile, Timeouts { startup: 5s, reply: 500ms }, 200ms) }
}

// Returns a bench whose rhythm has been measured, and whose arm is at rest.
pub fn Bench.ready() -> Bench {
  var bench = Bench.new(profile.standard())
  bench.hold("space", 20)
  bench.orders.clear()
  bench
}

// Returns a bench whose console confirmed a stop only after the interrupt key.
pub fn Bench.locked() -> Bench {
  var bench = Bench.ready()
  bench.hold("left", 10)
  bench.is_answering = false
  bench.wait(700ms)
  bench.print("STOPPED")
  bench.is_answering = true
  bench.wait(50ms)
  bench
}

pub fn Bench.wait(edit self, time: Duration) {
  for _ in 0..time / tick {
    @now += tick
    @relay.notice_silence(@now, @now)
    order = @relay.decide(@now) else continue
    @orders.push(order)
    if not @is_answering { continue }
    if order is :start(move) { @print(@relay.profile.moves[move].started) }
    if order is :stop(_) { @print("STOPPED") }
  }
}

pub fn Bench.print(edit self, take line: Text) { @relay.receive("{line}\r\n") }

pub fn Bench.press(edit self, key: Str, age: Duration = 0s, is_alone: Bool = true) {
  stroke = Keystroke.read(key) else panic("no such key")
  @relay.press(Press { key: stroke, arrived: @now, typed_after: @now - age, is_alone })
}

// Repeats a key in rhythm, and returns one interval after the last repeat.
pub fn Bench.hold(edit self, key: Str, repeats: Int, age: Duration = 0s) {
  for _ in 0..repeats {
    @press(key, age)
    @wait(interval)
  }
}

// Lets time pass with the relay suspended, so that it decides nothing.
pub fn Bench.suspend(edit self, time: Duration) {
  expect @relay.can_suspend()
  @relay.record_suspension(@now)
  @now += time
  @relay.resume(@now)
}
