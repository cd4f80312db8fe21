// Generated sessions, in which the test knows when each key was really down. The keys cross a link
// that stalls and then drains at any pace, and the console is slow or deaf at times.
import ./bench { Bench }

type Key = left | right
type Steps = Int where 1 <= it <= 120  // Each is 5 ms.

// How many steps' worth of input the link delivers in each step.
table Pace | steps: Int {
  stalled  | 0
  original | 1
  double   | 2
  at_once  | 1_000_000
}

data Stretch { key: Key?, steps: Steps, pace: Pace, is_console_answering: Bool }

// Plays the stretches, and returns how many movements were started.
fn play(stretches: [Stretch]) -> Int {
  var bench = Bench.ready(), keyboard = Keyboard.new(), pane = tui.Pane.new(80, 24, 0)
  var in_flight = Deque<Text>(), last_down = [-1h, -1h], step = 0
  warm_up = Stretch { key: none, steps: 1, pace: :original, is_console_answering: true }
  for stretch in [warm_up] + stretches {
    bench.is_answering = stretch.is_console_answering
    for _ in 0..stretch.steps {
      now = bench.now
      var sent = pane.push(keyboard.next_probe(now) else "")
      if stretch.key is some(key) {
        last_down[Int(key)] = now
        if step % 8 == 0 {
          sent.add(if key is :left { "\u{1b}[D" } else { "\u{1b}[C" })
        }
      }

      step += 1
      in_flight.push_back(sent)
      var arrived = ""
      for _ in 0..stretch.pace.steps { arrived.add(in_flight.pop_front() else break) }
      presses = if arrived.is_empty() {
        keyboard.receive_nothing(now, now)
      } else {
        keyboard.receive(arrived, now)
      }

      for press in presses { bench.relay.press(press) }
      bench.wait(5ms)

      // The oldest key that counts is 200 ms old, and it counts for 130 ms.
      if bench.relay.interlock.current_move() is some(move) {
        expect bench.now - last_down[move] <= 330ms
      }
    }
  }

  bench.relay.hear(:ended)
  bench.wait(5ms)
  starts = bench.orders.count(order => order is :start(_))
  expect bench.relay.journal.movements.size == starts
  starts
}

test "the arm only moves while its key is, or has just been, down" (stretches: List<Stretch>) {
  _ = play(stretches)
}

test "a stalled hold doesn't come back to life, however the link drains" {
  held = Stretch { key: :left, steps: 120, pace: :original, is_console_answering: true }
  stalled = Stretch { ..held, pace: :stalled }
  let_go = Stretch { ..held, key: none, pace: each(Pace.all) }
  expect play([held, stalled, let_go, let_go]) == 1
}
