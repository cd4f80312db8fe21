// Consoles whose words don't add up, and what the relay then does and prints.
import ./bench { Bench }
import ./printed_report { cells_in }
import ./profile { Profile }
import ./report

// A wait, in the bench's ticks of 5 ms. The reply timeout is 100 of them.
type Ticks = Int where 0 <= it <= 120

// The cells of the report's last row.
fn Bench.last_row(self) -> List<Text> {
  cells_in(report.text(@relay, :by_answers)).last() else panic("there's no table")
}

// Holds the left arrow, and returns as soon as the console has said STOPPED.
fn Bench.move_left(edit self) {
  @orders.clear()
  @hold("left", 10)
  @wait(95ms)
  expect @orders == [:start(0), :stop(:released)]
}

test "however an arm runs on after STOPPED, it's escalated, and its row lasts until it's over" (
  movements: List<List<(Ticks, Bool)>>,
) {
  var bench = Bench.ready()
  for reports in movements {
    bench.move_left()
    var overrun = 140ms, stop = "confirmed", is_over = false
    for count, (ticks, is_same_way) in reports.first_items(3) {
      // With no wait, the report is read along with the confirmation.
      bench.wait(5ms * ticks)
      bench.orders.clear()
      bench.print(if is_same_way { "MOVING LEFT" } else { "MOVING UP" })
      bench.wait(5ms)
      expect bench.orders == [[Order.stop(:motion_at_rest), :interrupt, :hang_up][count]]
      expect (bench.relay.interlock.fault is none) == (count == 0)
      if count == 2 { bench.relay.hear(:ended) } else if count == 1 { bench.print("STOPPED") }

      if ticks > 100 { is_over = true }
      if is_over { continue }
      overrun += 5ms * (ticks + 1)
      stop = [
        "confirmed, but the arm ran on",
        "confirmed after the interrupt key",
        "NOT CONFIRMED, console ended",
      ][count]
    }

    bench.wait(200ms)
    expect bench.last_row() is [_, "left", _, shown, _, ending]
      and shown == "{overrun.ms()} ms"
      and ending == stop

    // A reset begins the count again, as the next start does.
    for key in ["ctrl+r", "enter"] { bench.hold(key, 1) }
  }

  expect bench.relay.journal.rows.size == movements.size
}

test "a new console's motion doesn't belong to the last console's row, however soon it comes" {
  var bench = Bench.ready()
  bench.move_left()
  bench.wait(5ms)
  bench.relay.hear(:ended)
  bench.wait(5ms)
  for key in ["ctrl+r", "enter"] { bench.hold(key, 1) }
  bench.print("MOVING LEFT")
  bench.wait(50ms)
  expect bench.orders[2..] == [:launch, :stop(:startup), :stop(:motion_at_rest)]
  expect bench.last_row()[3..] == ["140 ms", "7.0 mm", "confirmed"]
}

test "a console that's slow over the second stop has its time, though it reports motion meanwhile" {
  var bench = Bench.ready()
  bench.move_left()
  bench.is_answering = false
  for _ in 0..4 {
    bench.print("MOVING LEFT")
    bench.wait(100ms)
  }

  bench.print("STOPPED")
  bench.wait(1s)
  expect bench.orders[2..] == [:stop(:motion_at_rest)]
  expect bench.last_row()[3..] == ["540 ms", "27.0 mm", "confirmed, but the arm ran on"]
}

// What a console may say of a movement to the right.
table Line | text: Text {
  own_way  | "MOVING RIGHT"
  other    | "MOVING LEFT"
  refusal  | "REFUSED"
  stopped  | "STOPPED"
}

// How the console deals with the stop, if its lines haven't confirmed that already.
type Finale = confirms | needs_interrupt | ends

test "whatever the console says of a movement, and whenever, the row tells the worst of it" (
  lines: List<(Line, Bool)>,
  finale: Finale,
  runs_on: Bool,
) {
  var bench = Bench.new(Profile { ..profile.standard(), refused: "REFUSED" })
  bench.hold("space", 20)
  bench.press(each("0", "1", "2"))
  bench.orders.clear()
  bench.is_answering = false
  bench.hold("right", 4)

  // The key is up by now, so some lines come before the stop is typed and some after.
  var said = Set<Line>(), is_confirmed = false
  for (line, is_read_alone) in lines.first_items(8) {
    bench.print(line.text)
    is_confirmed = line is :stopped and bench.orders.size == 2 and not said.is_empty()
    if is_confirmed { break }
    if line is not :stopped { said.add(line) }
    if is_read_alone { bench.wait(40ms) }
  }

  if not is_confirmed {
    if said.is_empty() {
      bench.print(Line.own_way.text)
      said.add(:own_way)
    }

    while bench.orders.size < (if finale is :needs_interrupt { 3 } else { 2 }) { bench.wait(5ms) }
    if finale is :ends { bench.relay.hear(:ended) } else { bench.print("STOPPED") }
  }

  has_ended = not is_confirmed and finale is :ends
  bench.is_answering = true
  if runs_on and not has_ended { bench.print(Line.other.text) }
  bench.wait(1s)

  expected = if has_ended {
    "NOT CONFIRMED, console ended"
  } else if bench.orders.has(:interrupt) {
    "confirmed after the interrupt key"
  } else if said.has(:other) {
    "confirmed, arm went the wrong way"
  } else if runs_on {
    "confirmed, but the arm ran on"
  } else if not said.has(:own_way) {
    "confirmed, start refused"
  } else if bench.orders[1] == :stop(:console_stopped) {
    "confirmed, arm stopped by itself"
  } else if said.has(:refusal) {
    "confirmed, but the start wasn't"
  } else {
    "confirmed"
  }

  is_refused = expected == "confirmed, start refused"
  expect bench.last_row() is [.., overrun, distance, stop]
    and stop == expected
    and (overrun == "-") == is_refused
    and (distance == "-") == is_refused

  printed = report.text(bench.relay, :by_answers)
  expect printed.contains("Longest overrun") == not is_refused
  expect printed.count("nobody asked for")
    == [said.has(:other), runs_on and not has_ended].count(is_so => is_so)
}
