// Follows where the terminal's sequences begin and end, by their bytes alone. The keys' parser has
// to give up on a sequence after a time, or Esc would never arrive, and then reads its rest as
// keys.
//
// It takes three flags to track such a cut, since each is found in its own way and lasts for its
// own time:
// - `Press.may_be_front` marks what the parser gave up on, which only the clock can show. That may
//   be half of a repeat, so it isn't letting go of a step's key.
// - `Press.may_be_rest` marks what this module finds inside a sequence, however long the stall was.
//   That chooses no step. It ends with the sequence, so that the next digit counts.
// - `Stepper.doubts_other_keys` remembers a front from one press to the next, so that no key behind
//   it is letting go either. It outlasts the sequence, until the step's key has come whole again.

const escape = 0x1b
const bell = 7

// A terminal that lacks the newer kind of mouse report sends ESC [ M and three bytes of any value.
type ClickBytes = Int where 1 <= it <= 3

// Where the input has got to.
pub type Framing =
  | between
  | after_escape
  | after_bracket
  | in_parameters
  | in_click(left: ClickBytes)
  | in_text
  | in_unknown  // A sequence or a paste has begun, but its bytes were never seen here.

// Whether these bytes could be part of a sequence that began before them. A terminal never sends
// one sequence inside another, so a new one shows that the last was whole.
pub fn Framing.could_continue(self, bytes: [u8]) -> Bool {
  self is not :between and bytes.first() != escape
}

pub fn Framing.pass(edit self, bytes: [u8]) {
  for byte in bytes { self = after(self, byte) }
}

// An unknown sequence is given as long as the longest kind, which is text.
table after(before: Framing, byte: u8) -> Framing {
  _                                | framing.escape    => :after_escape
  :after_escape                    | '['               => :after_bracket
  :after_escape                    | 'O'               => :in_parameters
  :after_escape                    | ']' or 'P' or '_' => :in_text
  :after_bracket                   | 'M'               => :in_click(3)
  :after_bracket or :in_parameters | ' '..='?'         => :in_parameters
  :in_click(3)                     | _                 => :in_click(2)
  :in_click(2)                     | _                 => :in_click(1)
  :in_text or :in_unknown          | framing.bell      => :between
  :in_text or :in_unknown          | _                 => before
  _                                | _                 => :between
}
