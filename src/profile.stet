// A profile says which words a console takes and answers with, and which key is for each movement.
import json { Json }
import extra/tui { Keystroke }
import ./hold { Move }
import ./keyboard

// The relay's own keys.
pub const measure_key = Keystroke { key: :char(' ') }
pub const reset_key = Keystroke { key: :char('r'), mods: :ctrl }
pub const confirm_key = Keystroke { key: :enter }
pub const quit_key = Keystroke { key: :char('c'), mods: :ctrl }
pub const suspend_key = Keystroke { key: :char('z'), mods: :ctrl }

type Line = Text where is_line(it), "has to be one line of text"

// A whole line of the console's output, or the front of one if it ends in *.
type Pattern = Text
  where is_line(stem(it)) and it == it.trim(), "has to be one line of text, with no space around it"

type Speed = F64 where 0.0 < it <= 1e9, "has to be above 0, and at most 1e9"

// A move is a way that the arm can go. Each time that it goes that way is a movement.
pub data MoveEntry is Json {
  name: Line,
  key: Keystroke,
  start: Line,
  started: Pattern,
  speed: Speed,  // units a second
  unit: Line = "mm",
}

pub data Profile is Json {
  moves: List<MoveEntry>,
  stop: Line,
  stopped: Pattern,
  // How the console turns down a start, as it might at the end of the arm's travel.
  refused: Pattern? = none,
  // What a new console prints when it can take commands, if typing earlier would be lost.
  ready: Line? = none,
  // What the console prints before a command, which may end up in front of the acknowledgment.
  prompt: Line? = none,
  // The distances that the digits from 1 up choose, in each move's own unit.
  steps: List<F64>? = none,
}

// The digit that chooses a step, or 0 for none.
pub type Digit = Size

const max_steps = 9

type StepTime = Duration where 10ms <= it <= 60s

// A step of one movement.
pub data Step { digit: Digit, time: Duration }

fn is_line(text: Str) -> Bool {
  not text.is_blank() and not text.char_list().any(c => c.is_unsafe_to_print() or c < ' ')
}

fn stem(pattern: Str) -> Str { pattern.trim_suffix("*") }

pub fn matches(pattern: Str, line: Str) -> Bool {
  if pattern.ends_with("*") { line.starts_with(stem(pattern)) } else { line == pattern }
}

// Whether some line would match both patterns.
fn overlap(a: Str, b: Str) -> Bool { matches(a, stem(b)) or matches(b, stem(a)) }

const standard_json: [u8] = embed "../demo/profile.json"

pub fn standard() -> Profile {
  parse(standard_json) catch e { panic("the standard profile: {e}") }
}

pub fn parse(bytes: [u8]) -> Profile {
  profile = json.decode_strict<Profile>(bytes) catch e { fail Invalid { reason: "{e}" } }
  if profile.problem() is some(reason) { fail Invalid { reason } }
  profile
}

pub data Invalid { reason: Text }

// Looks for anything that would take a key away, or let something else pass for an acknowledgment.
fn Profile.problem(self) -> Text? {
  if @moves.is_empty() { return "there are no moves" }
  if @is_acknowledgment(@stop) { return "an echo of `stop` would pass for an acknowledgment" }
  if @refused is some(refused) and overlap(refused, @stopped) {
    return "`refused` can't be told from `stopped`"
  }

  for at, move in @moves {
    if [measure_key, reset_key, confirm_key, quit_key, suspend_key].has(move.key) {
      return "{move.name}: the relay needs {move.key} for itself"
    }

    if not keyboard.arrives_as_itself(move.key) {
      return "{move.name}: holding {move.key} wouldn't reach the relay as that key"
    }

    if @move_for(move.key) != at { return "{move.name}: another move has the key {move.key}" }
    if move.start == @stop { return "{move.name}: `start` is the same as `stop`" }
    if @is_acknowledgment(move.start) {
      return "{move.name}: an echo of `start` would pass for an acknowledgment"
    }

    if overlap(move.started, @stopped) {
      return "{move.name}: `started` can't be told from `stopped`"
    }

    if @refused is some(refused) and overlap(move.started, refused) {
      return "{move.name}: `started` can't be told from `refused`"
    }
  }

  @problem_with_steps()
}

fn Profile.problem_with_steps(self) -> Text? {
  steps = try @steps
  if not (1 <= steps.size <= max_steps) { return "`steps` has to have one to nine distances" }
  for at in 1..steps.size {
    if steps[at] <= steps[at - 1] { return "each of `steps` has to be larger than the last" }
  }

  for move in @moves {
    if @digit_for(move.key) is not none {
      return "{move.name}: the relay needs {move.key} for choosing `steps`"
    }

    for distance in steps {
      if move.time_for(distance) is none {
        return "{move.name}: each of `steps` has to take from 10 ms to 60 s, "
          + "and {distance} {move.unit} doesn't"
      }
    }
  }

  none
}

fn MoveEntry.time_for(self, distance: F64) -> StepTime? {
  StepTime.of(try Duration.from_float_seconds(distance / @speed))
}

fn Profile.is_acknowledgment(self, command: Str) -> Bool {
  line = command.trim()
  matches(@stopped, line) or @is_refusal(line) or @moves.any(move => matches(move.started, line))
}

pub fn Profile.is_refusal(self, line: Str) -> Bool {
  @refused is some(refused) and matches(refused, line)
}

pub fn Profile.move_for(self, key: Keystroke) -> Move? {
  @moves.find_where(move => move.key == key)
}

// None unless the key is one of the digits on offer.
pub fn Profile.digit_for(self, key: Keystroke) -> Digit? {
  steps = try @steps
  :char(character) = key.key else return none
  digit = try character.to_digit(10)
  if key.mods is :plain and digit <= steps.size { digit } else { none }
}

// None if steps are off.
pub fn Profile.step(self, move: Move, digit: Digit) -> Step? {
  claim (result is none) == (digit == 0)
  claim if result is some(step) { step.digit == digit and step.time >= 10ms }

  if digit == 0 { return none }
  time = @entry(move).time_for(@distance(digit)) else panic("each step's time was checked")
  Step { digit, time }
}

pub fn Profile.distance(self, digit: Digit) -> F64 {
  steps = @steps else panic("no digit is on offer without steps")
  steps.get(digit - 1) else panic("only a digit on offer is chosen")
}

pub fn Profile.entry(self, move: Move) -> read MoveEntry {
  @moves.get(move) else panic("every Move comes from the session's profile")
}
