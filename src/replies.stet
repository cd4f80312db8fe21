// Finds the acknowledgments in what the console prints.
import ./hold { Move }
import ./interlock { Reply }
import ./profile { Profile, matches }

// The rest of a longer line is dropped, so that a console can't fill the relay's memory.
const max_line_bytes = 4096
const escape = 0x1b

// Where the output has got to in an escape sequence, such as a color or a window's title.
type Sequence = outside | begun | control | string

// Splits output into lines of plain text.
pub type Lines { unfinished: List<u8> = [], sequence: Sequence = :outside }

pub fn Lines.new() -> Lines { Lines {} }

// Returns the lines that these bytes finish, leaving out the blank ones.
pub fn Lines.push(edit self, bytes: [u8]) -> List<Text> {
  var finished = List<Text>()
  for byte in bytes {
    if byte is '\r' | '\n' {
      if not @unfinished.trim().is_empty() { finished.push(@unfinished_text()) }
      self = Lines {}
      continue
    }

    is_text = @sequence is :outside and (byte >= ' ' or byte == '\t')
    if is_text and @unfinished.size < max_line_bytes { @unfinished.push(byte) }
    @sequence = sequence_after(@sequence, byte)
  }

  finished
}

pub fn Lines.unfinished_text(self) -> Text { @unfinished.utf8_lossy() }

fn sequence_after(sequence: Sequence, byte: u8) -> Sequence {
  if byte == escape { return :begun }
  match sequence {
    :outside => :outside
    :begun => match byte {
      '[' => :control
      ']' => :string
      ' '..='/' => :begun
      else => :outside
    }
    :control => if byte >= '@' { :outside } else { :control }
    :string => if byte == 7 { :outside } else { :string }
  }
}

// Moves may share an acknowledgment, which then stands for the `expected` one.
pub fn acknowledgment(profile: Profile, line: Str, expected: Move?) -> Reply? {
  text = without_prompts(line, profile.prompt)
  if matches(profile.stopped, text) { return :stopped }
  if profile.is_refusal(text) { return :refused }
  if expected is some(move) and matches(profile.entry(move).started, text) { return :moving(move) }

  :moving(try profile.moves.find_where(move => matches(move.started, text)))
}

// A console that turns echo back on also shows the interrupt key, as ^C.
fn without_prompts(line: Str, prompt: Text?) -> Str {
  var rest = line.trim()
  loop {
    size = rest.size
    rest = rest.trim_prefix("^C").trim()
    if prompt is some(text) { rest = rest.trim_prefix(text.trim()).trim() }
    if rest.size == size { return rest }
  }
}
