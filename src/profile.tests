import extra/tui
import ./bench { Bench, interval }
import ./keyboard { Keyboard }

// Why the standard profile is refused once `from` is replaced by `to`.
fn refusal(from: Str, to: Str) -> Text {
  _ = parse(standard_json.replace(from, to)) catch e { return e.reason }
  "accepted"
}

test "the standard profile binds the arrow keys" {
  expect standard().move_for(Keystroke { key: :right }) == 1
  expect standard().move_for(Keystroke { key: :right, mods: :shift }) is none
}

test "a pattern is a whole line, or its front" {
  expect matches("OK", "OK") and not matches("OK", "OK, but no") and not matches("OK", "NOT OK")
  expect matches("OK*", "OK") and matches("OK*", "OK x=3") and not matches("OK*", "NOT OK")
}

test "acknowledgments that could be mistaken are refused" {
  expect refusal("STOPPED*", "STOP*") == "an echo of `stop` would pass for an acknowledgment"
  expect refusal("MOVING IN", "MOVE IN")
    == "in: an echo of `start` would pass for an acknowledgment"
  expect refusal("STOPPED*", "MOVING*") == "left: `started` can't be told from `stopped`"
  expect refusal("MOVING UP", "STOPPED NO MORE") == "raise: `started` can't be told from `stopped`"
  expect refusal("STOPPED*", "*").contains("has to be one line")
}

test "a refusal that could be mistaken is refused" {
  (refused, expected) = each(
    ("AT LIMIT*", "accepted"),
    ("STOPPED AT LIMIT", "`refused` can't be told from `stopped`"),
    ("MOVING*", "left: `started` can't be told from `refused`"),
    ("MOVE*", "left: an echo of `start` would pass for an acknowledgment"),
  )

  expect refusal(`"moves"`, "\"refused\": \"{refused}\", \"moves\"") == expected
}

test "keys that are taken are refused" {
  expect refusal(`"w"`, `"s"`) == "lower: another move has the key s"
  expect refusal(`"w"`, `"ctrl+c"`) == "raise: the relay needs ctrl+c for itself"
  expect refusal(`"w"`, `"space"`) == "raise: the relay needs space for itself"
}

test "other mistakes are refused" {
  expect refusal("MOVE UP", "STOP") == "raise: `start` is the same as `stop`"
  expect refusal("MOVE UP", `MOVE UP\rMOVE IN`).contains("has to be one line")
  expect refusal("20", "0").contains("has to be above 0")
  expect refusal("speed", "sped").contains("sped")
  expect refusal(`"w"`, `"no such key"`).contains("key")
  expect parse(`{"stop": "S", "stopped": "OK", "moves": []}`) fails Invalid {
    reason: "there are no moves",
  }
}

test "a step's time may be just 10 ms or 60 s, though its quotient isn't exact" {
  (distance, speed, time) = each((0.5, 50.0, 10ms), (0.7, 70.0, 10ms), (42.0, 0.7, 60s))
  move = MoveEntry { ..standard().moves[0], speed }
  expect move.time_for(distance) == time
  expect move.time_for(distance * if time == 10ms { 0.9999 } else { 1.0001 }) is none
}

test "steps take only the plain digits that choose them" {
  (key, is_taken) = each(("0", true), ("3", true), ("4", false), ("alt+1", false))
  taken = "raise: the relay needs {key} for choosing `steps`"
  expect refusal(`"w"`, "\"{key}\"") == if is_taken { taken } else { "accepted" }
}

const key_names = """
  space enter tab backspace esc up down left right home end pageup pagedown insert delete é É 😀
  """

// Each named key, function key and ASCII character, and a few others, with each set of modifiers.
fn all_strokes() -> List<Keystroke> {
  var names = key_names.words().map(name => copy name)
  for number in 1..=35 { names.push("f{number}") }
  for code in u8('!')..='~' { names.push("{Char(code)}") }

  var strokes = Set<Keystroke>()
  for name in names {
    for mods in tui.Mods.all {
      prefix = "{Keystroke { key: :up, mods }}".trim_suffix("up")
      strokes.add(Keystroke.read("{prefix}{name}") else panic("no such key"))
    }
  }

  strokes.keys()
}

fn is_accepted(stroke: Keystroke) -> Bool {
  moves: List<MoveEntry> = [MoveEntry { ..standard().moves[0], key: stroke }]
  _ = parse(json.encode(Profile { ..standard(), moves, steps: none })) catch _ { return false }
  true
}

test "each key that a profile may name moves the arm its own way, whichever others it names" {
  moves = all_strokes().filter(is_accepted).map(key => MoveEntry { ..standard().moves[0], key })
  var bench = Bench.new(parse(json.encode(Profile { ..standard(), moves, steps: none })))
  bench.hold("space", 20)

  var keyboard = Keyboard.new(), pane = tui.Pane.new(80, 24, 0)
  for at, move in moves {
    bench.orders.clear()
    sent = pane.encode_event(:key(move.key.key, move.key.mods), 0, 0)
    for _ in 0..6 {
      answer = pane.push(keyboard.next_probe(bench.now) else "")
      for press in keyboard.receive(concat([answer, sent]), bench.now) { bench.relay.press(press) }
      bench.wait(interval)
    }

    bench.wait(150ms)
    expect bench.orders == [:start(at), :stop(:released)]
  }
}

// The keys that README.md lists.
fn is_listed(stroke: Keystroke) -> Bool {
  mods = stroke.mods
  left_out = "space enter ctrl+c ctrl+r ctrl+z alt+[ alt+] alt+_ alt+shift+o alt+shift+p"
  if mods.has_super or left_out.words().has("{stroke}") { return false }

  match stroke.key {
    :char(c) if mods.has_ctrl => {
      not mods.has_shift and c is 'a'..='z' | ' ' | '\\' | ']' | '^' | '_' and c is not 'i' | 'm'
    }
    :char(c) => not mods.has_shift  // A capital includes its shift.
    :tab => mods is :plain | :shift | :alt
    :enter | :backspace => mods is :plain | :alt
    :escape => false
    :function(number) => number <= 20
    :up | :down | :left | :right | :home | :end | :page_up | :page_down | :insert | :delete => true
  }
}

test "the keys that a profile may name are those that README.md lists" {
  wrong = all_strokes().filter(stroke => is_accepted(stroke) != is_listed(stroke))
  expect wrong.map(stroke => "{stroke}") == []
}
