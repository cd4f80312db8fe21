import extra/tui { Keystroke }
import ./bench { Bench }
import ./keyboard { Keyboard }
import ./rhythm { Interval }

fn repeat(arrived: Duration, age: Duration) -> Press {
  Press { key: Keystroke { key: :left }, arrived, typed_after: arrived - age, is_alone: true }
}

// Move 0's key has begun a step, and last repeated at 1 s.
fn stepped(rhythm: Rhythm) -> Stepper {
  var stepper = Stepper.new()
  stepper.choose(1, true)
  stepper.press(repeat(1s, 0s), 0, rhythm)
  stepper.start(0)
  stepper
}

test "at any rhythm, half a second off the key is letting go, and a missing repeat isn't" (
  interval: Interval,
) {
  rhythm = Rhythm { interval }
  var let_go = stepped(rhythm), held = stepped(rhythm)
  let_go.press(repeat(1500ms, each(0s, 199ms)), 0, rhythm)
  held.press(repeat(1s + interval * 2, 0s), 0, rhythm)
  expect let_go.spent is none and held.spent == 0
}

test "no silence is letting go until the terminal has vouched for it" (interval: Interval) {
  rhythm = Rhythm { interval }
  var stepper = stepped(rhythm)
  stepper.notice_silence(none, 1h, rhythm)
  stepper.notice_silence(1s + interval * 3 / 2, 1h, rhythm)
  expect stepper.spent == 0
  stepper.notice_silence(1500ms, 1h, rhythm)
  expect stepper.spent is none
}

// The default profile's digits, which are also what the sequences below are made of.
type Numeral = Int where 0 <= it <= 3

// What a terminal may send. A front is a whole key that looks like the front of a sequence.
type Input =
  | digit(Numeral)
  | answer(Numeral)
  | click(Numeral, Numeral)
  | old_click(Numeral, Numeral)
  | paste(List<Numeral>)
  | alt(Numeral)
  | function_key(Numeral, Numeral)
  | old_function_key(Numeral)
  | color_reply(Numeral)
  | front(Numeral)

fn Input.sent(self) -> Text {
  match self {
    :digit(n) => "{n}"
    :answer(n) => "\u{1b}[2;1{n}R"
    :click(x, y) => "\u{1b}[<0;1{x};2{y}M"
    :old_click(x, y) => "\u{1b}[M0{x}{y}"
    :paste(digits) => "\u{1b}[200~{digits.map(n => "{n}").join("x")}\u{1b}[201~"
    :alt(n) => "\u{1b}{n}"
    :function_key(n, mods) => "\u{1b}[2{n};{mods + 2}~"
    :old_function_key(mods) => "\u{1b}O{mods + 2}P"
    :color_reply(n) => "\u{1b}]11;rgb:{n}{n}/00/00\u{7}"

    // The answer behind it shows that it was whole.
    :front(n) => "\u{1b}{["", "[", "O", "]"][n]}\u{1b}[2;1R"
  }
}

// How long the link holds up what comes after a byte.
table Gap | time: Duration {
  no_gap  | 0s
  serial  | 1ms
  hiccup  | 80ms
  outage  | 2s
}

// Passes on one read's bytes, and then finds nothing for a time.
fn Bench.read(edit self, edit keyboard: Keyboard, bytes: [u8], quiet: Duration) {
  for press in keyboard.receive(bytes, @now) { @relay.press(press) }
  @now += quiet
  for _ in 0..2 {
    for press in keyboard.receive_nothing(@now, @now) { @relay.press(press) }
  }
}

test "wherever and for however long the link cuts the input, just the typed digits choose a step" (
  inputs: List<(Input, List<Gap>)>,
) {
  var bench = Bench.ready(), keyboard = Keyboard.new(allows_undated: true), chosen = 0
  bench.read(edit keyboard, "", 1ms)
  for (input, gaps) in inputs {
    var unread = List<u8>()
    for at, byte in input.sent().bytes {
      unread.push(byte)
      if gaps.get(at) is some(gap) and gap is not :no_gap {
        bench.read(edit keyboard, replace(edit unread, []), gap.time)
        expect bench.relay.stepper.chosen == chosen or input is :digit(_)
      }
    }

    bench.read(edit keyboard, unread, 1ms)
    if input is :digit(n) { chosen = n }
    expect bench.relay.stepper.chosen == chosen
  }
}
