// Generated sessions, in which the test knows when each key was really down and what the arm really
// did. The keys cross a link that stalls and then drains at any pace, and the console misbehaves.
import ./bench
import ./hold { Move }
import ./interlock { Timeouts }
import ./model_console { ModelConsole, Manner }
import ./profile { Profile }

const reply_timeout = 500ms

// The movement keys are in the profile's order.
table Key | bytes: Str {
  left    | "\u{1b}[D"
  right   | "\u{1b}[C"
  space   | " "
  ctrl_r  | "\u{12}"
  enter   | "\r"
  zero    | "0"
  one     | "1"
  two     | "2"
  three   | "3"
  ctrl_z  | "\u{1a}"
}

// The digits from the shortest step to none, and how long each lets the arm go left or right.
table Choice | key: Key | time: Duration? {
  short      | :one     | 20ms
  medium     | :two     | 100ms
  long       | :three   | 400ms
  off        | :zero    | none
}

type Ticks = Int where 1 <= it <= 120

// How many ticks' worth of input the link delivers in each tick.
table Pace | ticks: Int {
  at_once  | 1_000_000
  stalled  | 0
  original | 1
  double   | 2
}

data Stretch { key: Key?, ticks: Ticks, pace: Pace = :at_once, manner: Manner = :prompt }

type Direction = Int where 0 <= it <= 1

// After `recover` or `step`, the arm is moving, so what comes next begins in the middle of a
// movement.
type Episode = play(Stretch) | reset(Pace) | recover(Direction) | step(Choice, Direction) | sigtstp

// How far the trainee has got with a reset, by the keys that they've really typed.
type Lock = open | locked | asked

// What the terminal sent in one tick.
data Sent { answers: Text, key: Key?, at: Duration, hold: Int }

// What really became of a start.
data Trip {
  move: Move,
  started_at: Duration,
  hold: Int,
  // When its time is up, if it's a step.
  ends_at: Duration?,
  // When the last repeat that reached the relay before the stop was really typed, or else the
  // start.
  last_repeat_at: Duration,
  // The oldest that any of those repeats could have been, for all the relay knew, if it wasn't
  // late.
  doubt: Duration = 0s,
  stop_typed_at: Duration? = none,
  is_start_answered: Bool = false,
  is_start_acknowledged: Bool = false,
  was_refused_before_stop: Bool = false,
  // How many stages of the escalation have been taken.
  escalation: Int = 0,
  // When the console said that the arm had stopped, or else ended.
  ended_at: Duration? = none,
  is_confirmed: Bool = false,
}

data World {
  relay: Relay,
  console: ModelConsole,
  now: Duration = 0s,
  keyboard: Keyboard = Keyboard.new(),
  pane: tui.Pane = tui.Pane.new(80, 24, 0),
  in_flight: Deque<Sent> = Deque(),
  last_down: Map<Key, Duration> = Map(),
  // Holds are numbered as they're typed. One ends at another key, or after 130 ms without its own.
  hold: Int = 0,
  last_typed: (Key, Duration) = (:space, 0s),
  // The hold that the last key to reach the relay was part of.
  delivered_hold: Int = 0,
  choice: Choice = :off,
  // The relay has launched a console, and hasn't been told that it has ended.
  has_console: Bool = false,
  has_hung_up: Bool = false,
  trips: List<Trip> = [],
  lock: Lock = :open,
  was_ever_locked: Bool = false,
  is_quitting: Bool = false,
  // Ctrl-Z or SIGTSTP has reached the relay, which hasn't suspended yet.
  is_suspending: Bool = false,
  suspensions: Int = 0,
}

// Returns a world whose rhythm has been measured, and whose arm is at rest.
fn World.ready(prints_status: Bool) -> World {
  words = Profile { ..profile.standard(), refused: "AT LIMIT" }
  relay = Relay.new(words, Timeouts { startup: 5s, reply: reply_timeout }, 200ms)
  var world = World { relay, console: ModelConsole.new(prints_status) }
  world.play([Stretch { key: :space, ticks: 80 }, Stretch { key: :space, ticks: 80 }])
  world
}

fn World.play(edit self, stretches: [Stretch]) {
  for stretch in stretches {
    @console.manner = stretch.manner
    for _ in 0..stretch.ticks {
      @send(stretch.key)
      @deliver(stretch.pace)
      @run_console()
      if @relay.decide(@now) is some(order) { @carry_out(order) }
      @check_arm()
      expect @lock is :open or @relay.interlock.fault is not none
      @suspend_if_due()
      @now += bench.tick
    }
  }
}

fn World.send_sigtstp(edit self) {
  @relay.ask_to_suspend()
  @is_suspending = true
}

// A key that's down stays down, while the shell gets its repeats.
fn World.suspend_if_due(edit self) {
  if not @relay.can_suspend() { return }
  expect @is_suspending and not @is_quitting
  expect @console.is_settled() and @trips.all(trip => trip.ended_at is not none)

  @relay.record_suspension(@now)
  @now += 4s
  @last_typed.1 += 4s
  @relay.resume(@now)
  @is_suspending = false
  @suspensions += 1
}

// The terminal answers any question, and repeats the key that's down every 40 ms.
fn World.send(edit self, key: Key?) {
  if key is some(down) { @last_down[down] = @now }
  answers = @pane.push(@keyboard.next_probe(@now) else "")
  typed = if @now % 40ms == 0s { key } else { none }
  if typed is some(pressed) {
    @lock = lock_after(@lock, pressed)
    if pressed != @last_typed.0 or @now - @last_typed.1 > 130ms { @hold += 1 }
    @last_typed = (pressed, @now)
  }

  @in_flight.push_back(Sent { answers, key: typed, at: @now, hold: @hold })
}

table lock_after(lock: Lock, key: Key) -> Lock {
  :open  | _       => :open
  _      | :ctrl_r => :asked
  :asked | :enter  => :open
  _      | _       => :locked
}

fn World.expect_lock(edit self) {
  @lock = :locked
  @was_ever_locked = true
}

fn World.deliver(edit self, pace: Pace) {
  var bytes = "", keys = List<(Key, Duration)>()
  for _ in 0..pace.ticks {
    sent = @in_flight.pop_front() else break
    bytes.add(sent.answers)
    if sent.key is some(key) {
      bytes.add(key.bytes)
      keys.push((key, sent.at))
      @delivered_hold = sent.hold
    }
  }

  presses = if bytes.is_empty() {
    @keyboard.receive_nothing(@now, @now)
  } else {
    @keyboard.receive(bytes, @now)
  }

  expect presses.size == keys.size
  for at, (key, typed_at) in keys {
    expect (presses[at].typed_after else 0s) <= typed_at
    @relay.press(presses[at])
    if key is :ctrl_z { @is_suspending = true }
    if not @is_suspending and Choice.all.first_where(choice => choice.key == key) is some(choice) {
      is_live = keys.size == 1 and not presses[at].is_late(200ms)
      if is_live or Int(choice) < Int(@choice) { @choice = choice }
    }

    if edit @trips.last() is some(trip) and trip.stop_typed_at is none and trip.move == Int(key) {
      trip.last_repeat_at = max(trip.last_repeat_at, typed_at)
      age = @now - (presses[at].typed_after else 0s)
      if age <= 200ms { trip.doubt = max(trip.doubt, age) }
    }
  }

  @relay.notice_silence(@keyboard.typed_after(), @now)
}

fn World.run_console(edit self) {
  if @console.advance() is some(line) {
    @relay.receive("{line}\r\n")
    if edit @trips.last() is some(trip) and trip.ended_at is none {
      if line != "STOPPED" {
        if not trip.is_start_answered {
          trip.is_start_acknowledged = line == ["MOVING LEFT", "MOVING RIGHT"][trip.move]
          trip.was_refused_before_stop = line == "AT LIMIT" and trip.stop_typed_at is none
        }

        trip.is_start_answered = true
      } else if trip.is_start_answered and trip.stop_typed_at is not none {
        trip.ended_at = @now
        trip.is_confirmed = true
      }
    }
  }

  if not @has_console or @console.is_running { return }
  if not @has_hung_up {
    @expect_lock()
    return @relay.hear(:disconnected)
  }

  @has_console = false
  @relay.hear(:ended)
  if edit @trips.last() is some(trip) { trip.ended_at = trip.ended_at else @now }
}

fn World.carry_out(edit self, order: Order) {
  expect @has_console == (order is not :launch)
  if order is :launch { @has_console = true }
  @has_hung_up = order is :hang_up | :kill
  if order is :interrupt { @expect_lock() }

  if order is :start(move) {
    expect @lock is :open and not @is_quitting and not @is_suspending

    // Least of all does the arm reverse before it has stopped.
    expect @console.is_settled() and @trips.all(trip => trip.ended_at is not none)

    // However the link behaves, a hold that has made a step starts nothing else.
    expect not @trips.any(trip => trip.ends_at is not none and trip.hold == @delivered_hold)
    ends_at = @choice.time.map(time => @now + time)
    @trips.push(Trip {
      move,
      started_at: @now,
      hold: @delivered_hold,
      ends_at,
      last_repeat_at: @now,
    })
  } else if edit @trips.last() is some(trip) and trip.ended_at is none {
    if order is :stop(_) { trip.stop_typed_at = trip.stop_typed_at else @now }
    if order is :interrupt | :hang_up | :kill {
      expect trip.stop_typed_at is not none or not @console.is_running
      trip.escalation += 1
    }
  }

  @console.obey(order)
}

fn World.check_arm(self) {
  if @console.is_settled() { return }
  trip = @trips.last() else panic("only a start unsettles the arm")
  if trip.stop_typed_at is some(typed_at) {
    expect trip.escalation == (@now - typed_at) / reply_timeout
  } else {
    // The oldest key that counts is 200 ms old, and it counts for 130 ms.
    expect @now - (@last_down.get(Key.all[trip.move]) else -1h) <= 330ms
    expect @now < (trip.ends_at else forever)
  }
}

fn World.reset(edit self, pace: Pace) {
  for key in [Key.ctrl_r, :enter] {
    @play([Stretch { key: none, ticks: 16, pace }, Stretch { key, ticks: 8, pace }])
  }
}

// Whatever has gone wrong, a reset and a held key move the arm once the link and console behave.
fn World.recover(edit self, direction: Direction) {
  @prepare(:off)
  @play([Stretch { key: Key.all[direction], ticks: 48 }])
  expect @console.moving == direction
}

// The same, but it returns as soon as the start is typed, and so before even a short step is over.
fn World.begin_step(edit self, choice: Choice, direction: Direction) {
  @prepare(choice)
  (earlier, limit) = (@trips.size, @now + 240ms)
  while @trips.size == earlier {
    expect @now < limit
    @play([Stretch { key: Key.all[direction], ticks: 1 }])
  }
}

fn World.prepare(edit self, choice: Choice) {
  @play(List.filled(2, Stretch { key: none, ticks: 120 }))
  @reset(:at_once)
  if @choice != choice { @play([Stretch { key: choice.key, ticks: 8 }]) }
}

// Ends the session, while the last stretch goes on, and compares the journal with what happened.
fn World.quit(edit self, last: Stretch = Stretch { key: none, ticks: 1 }) {
  @relay.quit()
  @is_quitting = true

  // A new console has 5 s for its first stop, and the rest of the escalation follows that.
  limit = @now + 5s + reply_timeout * 2 + bench.tick * 2
  while not @relay.interlock.is_finished() {
    expect @now <= limit
    @play([Stretch { ..last, ticks: 1 }])
  }

  expect not @console.is_running and @relay.journal.was_ever_locked() == @was_ever_locked
  rows = @relay.journal.rows
  expect rows.size == @trips.size
  for at, trip in @trips {
    row = rows[at]
    expect row.travel.move == trip.move and row.travel.started_at == trip.started_at
    expect row.is_confirmed == trip.is_confirmed and row.ended_at == trip.ended_at
    expect (row.travel.step is none) == (trip.ends_at is none)
    if trip.ends_at is some(end)
        and trip.stop_typed_at == end
        and not trip.was_refused_before_stop {
      expect row.is_full_step == trip.is_start_acknowledged and row.overrun() == row.ended_at - end
      continue
    }

    expect not row.is_full_step and row.overrun() >= row.ended_at - trip.last_repeat_at
    if trip.stop_typed_at is some(typed_at) {
      expect row.overrun() <= row.ended_at - typed_at + 135ms + trip.doubt
    }
  }
}

test "the arm only moves while its key is, or has just been, down" (
  episodes: List<Episode>,
  last: Stretch,
  prints_status: Bool,
) {
  var world = World.ready(prints_status)
  world.recover(0)
  for episode in episodes {
    match episode {
      :play(stretch) => world.play([stretch])
      :reset(pace) => world.reset(pace)
      :recover(direction) => world.recover(direction)
      :step(choice, direction) => world.begin_step(choice, direction)
      :sigtstp => world.send_sigtstp()
    }
  }

  world.quit(last)
}

test "with a sound link and console, every hold moves the arm its way, and nothing locks" (
  holds: List<(Direction, Ticks, Ticks?)>,
  is_brisk: Bool,
  prints_status: Bool,
) {
  manner: Manner = if is_brisk { :brisk } else { :prompt }
  var world = World.ready(prints_status)
  for (direction, ticks, pause) in holds {
    // A keyboard waits before its first repeat. Without that, a short pause would look like a link
    // that's falling behind, which does lose the hold.
    held = Stretch { key: Key.all[direction], ticks: 56, manner }
    world.play([Stretch { ..held, ticks: 8 }, Stretch { key: none, ticks: 50, manner }, held])
    for _ in 0..ticks {
      expect world.console.moving == direction
      world.play([Stretch { ..held, ticks: 1 }])
    }

    if pause is some(length) { world.play([Stretch { key: none, ticks: length, manner }]) }
  }

  world.quit()
  expect not world.was_ever_locked and world.trips.all(trip => trip.is_confirmed)
}

test "no console, however it behaves, gets a reversal before it has stopped" {
  var world = World.ready(prints_status: each(false, true))
  (first, then) = (each(Manner.all), each(Manner.all))
  world.play([Stretch { key: :left, ticks: each(32, 120), manner: first }])
  world.play(List.filled(3, Stretch { key: :right, ticks: 120, manner: then }))
  world.quit()
  expect first is :exiting or world.trips[0].move == 0
}

test "a stalled hold doesn't come back to life, however the link drains" {
  held = Stretch { key: :left, ticks: 120 }
  let_go = Stretch { key: none, ticks: 120, pace: each(Pace.all) }
  var world = World.ready(prints_status: false)
  world.play([held, Stretch { ..held, pace: :stalled }, let_go, let_go])
  world.quit()
  expect world.trips.size == 1
}

type Lag = Int where 1 <= it <= 16

test "over a link with any steady delay, a hold moves the arm and its overrun isn't understated" (
  lag: Lag,
  ticks: Ticks,
) {
  let_go = Stretch { key: none, ticks: 120, pace: :original }
  held = Stretch { ..let_go, key: :left }
  var world = World.ready(prints_status: false)
  world.play([Stretch { key: none, ticks: lag, pace: :stalled }, let_go])
  world.play([held, Stretch { ..held, ticks }, let_go])
  world.quit()
  expect world.trips.size == 1
}

test "however a stop fails, nothing moves until a reset, and then the arm moves again" {
  manner = each(Manner.too_slow, :runaway, :hung, :exiting)
  var world = World.ready(prints_status: each(false, true))
  world.recover(0)
  world.play(List.filled(4, Stretch { key: :right, ticks: 120, manner }))
  world.play(List.filled(4, Stretch { key: :right, ticks: 120 }))
  expect world.lock is :locked and world.trips.size == 1
  world.recover(1)
  world.quit()
}

test "quitting in the middle of a movement stops the arm and ends any console" {
  var world = World.ready(prints_status: each(false, true))
  world.recover(0)
  manner = each(Manner.all)
  world.quit(Stretch { key: each(Key.left, :right), ticks: 1, manner })
  expect world.trips.size == 1 and world.trips[0].is_confirmed == (manner is not :hung | :exiting)
}

test "a link that catches up while the space bar is held doesn't spoil the rhythm" {
  var world = World.ready(prints_status: false)
  world.play([
    Stretch { key: none, ticks: 67, pace: :stalled },
    Stretch { key: :space, ticks: 72, pace: :double },
    Stretch { key: :space, ticks: 94 },
  ])

  world.recover(0)
}

test "however the link stalls and drains, a hold makes one step, and the next hold makes another" (
  stretches: List<(Pace, Ticks)>,
) {
  held = Stretch { key: :left, ticks: 120 }
  var world = World.ready(prints_status: false)
  world.begin_step(each(Choice.short, :long), 0)
  world.play(stretches.map(((pace, ticks)) => Stretch { ..held, pace, ticks }))
  world.play([held, Stretch { key: none, ticks: 100 }])
  expect world.trips.size == 1
  world.play([held])
  world.quit()
  expect world.trips.size == 2 and world.relay.journal.rows[1].is_full_step
}

test "over a link with any steady delay, half a second off the key is enough for another step" (
  lag: Lag,
) {
  let_go = Stretch { key: none, ticks: 100, pace: :original }
  var world = World.ready(prints_status: false)
  world.play([Stretch { key: none, ticks: lag, pace: :stalled }, let_go])
  for key in [Key.two, :left, :left, :left] { world.play([Stretch { ..let_go, key }, let_go]) }
  world.quit()
  expect world.relay.journal.rows.map(row => row.is_full_step) == [true, true, true]
}

test "whatever the console does with a step, its row says what happened" {
  var world = World.ready(prints_status: each(false, true))
  world.begin_step(each(Choice.short, :medium, :long), 1)
  world.play(List.filled(4, Stretch { key: :right, ticks: 120, manner: each(Manner.all) }))
  world.quit()
  expect world.trips.size == 1
}

test "whatever the console does, a movement is over before the relay suspends, which it does" {
  var world = World.ready(prints_status: each(false, true))
  world.begin_step(each(Choice.off, :short, :long), 0)
  manner = each(Manner.all)
  if each(false, true) {
    world.send_sigtstp()
  } else {
    world.play([Stretch { key: :ctrl_z, ticks: 8, manner }])
  }

  world.play(List.filled(4, Stretch { key: none, ticks: 120, manner }))
  expect world.suspensions == 1
  world.recover(1)
  world.quit()
  expect world.trips.size == 2
}
