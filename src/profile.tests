// Why the standard profile is refused once `from` is replaced by `to`.
fn refusal(from: Str, to: Str) -> Text {
  _ = parse(standard_json.replace(from, to)) catch e { return e.reason }
  "accepted"
}

test "the standard profile binds the arrow keys" {
  expect standard().move_for(Keystroke { key: :right }) == 1
  expect standard().move_for(Keystroke { key: :right, mods: :shift }) is none
}

test "a pattern is a whole line, or its front" {
  expect matches("OK", "OK") and not matches("OK", "OK, but no") and not matches("OK", "NOT OK")
  expect matches("OK*", "OK") and matches("OK*", "OK x=3") and not matches("OK*", "NOT OK")
}

test "acknowledgments that could be mistaken are refused" {
  expect refusal("STOPPED*", "STOP*") == "an echo of `stop` would pass for an acknowledgment"
  expect refusal("MOVING IN", "MOVE IN")
    == "in: an echo of `start` would pass for an acknowledgment"
  expect refusal("STOPPED*", "MOVING*") == "left: `started` can't be told from `stopped`"
  expect refusal("MOVING UP", "STOPPED NO MORE") == "raise: `started` can't be told from `stopped`"
  expect refusal("STOPPED*", "*").contains("has to be one line")
}

test "a refusal that could be mistaken is refused" {
  (refused, expected) = each(
    ("AT LIMIT*", "accepted"),
    ("STOPPED AT LIMIT", "`refused` can't be told from `stopped`"),
    ("MOVING*", "left: `started` can't be told from `refused`"),
    ("MOVE*", "left: an echo of `start` would pass for an acknowledgment"),
  )

  expect refusal(`"moves"`, "\"refused\": \"{refused}\", \"moves\"") == expected
}

test "keys that are taken are refused" {
  expect refusal(`"w"`, `"s"`) == "lower: another move has the key s"
  expect refusal(`"w"`, `"ctrl+c"`) == "raise: the relay needs ctrl+c for itself"
  expect refusal(`"w"`, `"space"`) == "raise: the relay needs space for itself"
}

test "other mistakes are refused" {
  expect refusal("MOVE UP", "STOP") == "raise: `start` is the same as `stop`"
  expect refusal("MOVE UP", `MOVE UP\rMOVE IN`).contains("has to be one line")
  expect refusal("20", "0").contains("has to be above 0")
  expect refusal("speed", "sped").contains("sped")
  expect refusal(`"w"`, `"no such key"`).contains("key")
  expect parse(`{"stop": "S", "stopped": "OK", "moves": []}`) fails Invalid {
    reason: "there are no moves",
  }
}
