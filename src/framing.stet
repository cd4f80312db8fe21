// Follows where the terminal's sequences begin and end, by their bytes alone. The keys' parser has
// to give up on a sequence after a time, or Esc would never arrive, and then reads its rest as
// keys.

const escape = 0x1b
const bell = 7

// A terminal that lacks the newer kind of mouse report sends ESC [ M and three bytes of any value.
type ClickBytes = Int where 1 <= it <= 3

// Where the input has got to.
pub type Framing =
  | between
  | after_escape
  | after_bracket
  | in_parameters
  | in_click(left: ClickBytes)
  | in_text

// Whether these bytes could be part of a sequence that began before them. A terminal never sends
// one sequence inside another, so a new one shows that the last was whole.
pub fn Framing.could_continue(self, bytes: [u8]) -> Bool {
  self is not :between and bytes.first() != escape
}

pub fn Framing.pass(edit self, bytes: [u8]) {
  for byte in bytes { self = after(self, byte) }
}

table after(before: Framing, byte: u8) -> Framing {
  _                                | framing.escape    => :after_escape
  :after_escape                    | '['               => :after_bracket
  :after_escape                    | 'O'               => :in_parameters
  :after_escape                    | ']' or 'P' or '_' => :in_text
  :after_bracket                   | 'M'               => :in_click(3)
  :after_bracket or :in_parameters | ' '..='?'         => :in_parameters
  :in_click(3)                     | _                 => :in_click(2)
  :in_click(2)                     | _                 => :in_click(1)
  :in_text                         | framing.bell      => :between
  :in_text                         | _                 => :in_text
  _                                | _                 => :between
}
