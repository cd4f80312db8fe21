const max_age = 200ms

fn names(presses: [Press]) -> Text {
  presses.map(press => if press.key is some(key) { "{key}" } else { "?" }).join(" ")
}

// A keyboard that allows undated keys, and whose queue was found empty at `time`.
fn idle_at(time: Duration) -> Keyboard {
  var keyboard = Keyboard.new(allows_undated: true)
  _ = keyboard.receive_nothing(time, time)
  keyboard
}

test "a key that follows an empty read is live" {
  var keyboard = idle_at(1s)
  presses = keyboard.receive("\u{1b}[D", 1005ms)
  expect names(presses) == "left" and presses[0].is_live(max_age)
}

test "what was typed before the first look is late" {
  var keyboard = Keyboard.new(allows_undated: each(false, true))
  expect keyboard.receive("a", 0s)[0].is_late(max_age)
}

test "keys that queued up while the relay was frozen are late, however many reads they take" {
  var keyboard = idle_at(1s)
  _ = keyboard.receive_nothing(1005ms, 3s)
  for time in [3001ms, 3034ms, 3067ms] { expect keyboard.receive("a", time)[0].is_late(max_age) }
}

test "a key is late only once it could be older than the limit" {
  var keyboard = idle_at(1s)
  expect not keyboard.receive("a", 1200ms)[0].is_late(max_age)
  expect keyboard.receive("a", 1201ms)[0].is_late(max_age)
}

test "keys that come together aren't live" {
  var keyboard = idle_at(1s)
  presses = keyboard.receive("aa", 1005ms)
  expect names(presses) == "a a" and not presses.any(press => press.is_live(max_age))
}

test "a key that's split over two reads is as old as its front" {
  var keyboard = idle_at(1s)
  expect keyboard.receive("\u{1b}[1;2", 1005ms).is_empty()
  expect keyboard.receive_nothing(1400ms, 1405ms).is_empty()
  presses = keyboard.receive("D", 1406ms)
  expect names(presses) == "shift+left" and presses[0].is_late(max_age)
}

test "a lone Esc is a key once nothing has followed it" {
  var keyboard = idle_at(1s)
  expect keyboard.receive("\u{1b}", 1005ms).is_empty()
  expect keyboard.receive_nothing(1060ms, 1065ms)[0].key?.key == :escape
}

test "a paste and a loss of focus aren't keys" {
  var keyboard = idle_at(1s)
  expect names(keyboard.receive("\u{1b}[200~aaaa\u{1b}[201~\u{1b}[O\u{1b}[I", 1s)) == "? ?"
}

const answer = "\u{1b}[2;1R"

test "a backlog in the link is late, though this machine's queue was empty all along" {
  var keyboard = idle_at(1s)
  _ = keyboard.next_probe(1s)
  expect keyboard.receive(answer, 1002ms).is_empty()
  _ = keyboard.next_probe(1025ms)
  _ = keyboard.receive_nothing(3s, 3005ms)
  expect keyboard.receive("a", 3006ms)[0].is_late(max_age)

  // The answer that was stuck only dates the keys behind it to when the link stalled.
  expect keyboard.receive("{answer}a", 3039ms)[0].is_late(max_age)

  _ = keyboard.next_probe(3040ms)
  presses = keyboard.receive("a{answer}a", 3072ms)
  expect presses[0].is_late(max_age) and not presses[1].is_late(max_age)
}

test "a key is still alone if an answer comes with it" {
  var keyboard = idle_at(1s)
  _ = keyboard.next_probe(1s)
  expect keyboard.receive("{answer}a", 1002ms)[0].is_live(max_age)
}

test "a digit straight after Esc could be the rest of Alt and that digit, but the next one can't" {
  var keyboard = idle_at(1s)
  _ = keyboard.receive("\u{1b}", 1s)
  _ = keyboard.receive_nothing(2s, 2s)
  expect keyboard.receive("22", 2s).map(press => press.may_be_rest) == [true, false]
}

test "what was left unfinished at a suspension may go on, until another sequence begins" {
  front = each("", "\u{1b}", "\u{1b}[2;", "\u{1b}[200~", "\u{1b}[200~a", "\u{1b}[200~a\u{1b}[2")
  var keyboard = idle_at(1s)
  _ = keyboard.receive(front, 1s)
  keyboard.drop_unfinished()
  expect keyboard.receive("1x1", 2s).all(press => press.may_be_rest == (front != ""))
  expect not keyboard.receive(each(answer, "\u{1b}[D") + "1", 2s).any(press => press.may_be_rest)
}
