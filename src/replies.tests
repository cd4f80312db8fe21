const decorated = "\u{1b}]0;arm\u{7}\u{1b}[1;32mMOVING LEFT\u{1b}(B\u{1b}[m\r\n\r\n"
  + "\u{1b}[?2004l\rSTOPPED é\r\narm> "

test "lines lose their escape sequences, wherever the output is split" {
  at = each(0..=decorated.size)
  var lines = Lines.new()
  first = lines.push(decorated.bytes[..at])
  expect first + lines.push(decorated.bytes[at..]) == ["MOVING LEFT", "STOPPED é"]
  expect lines.unfinished_text() == "arm> "
}

test "no garbage hides the next line" (garbage: List<u8>) {
  var lines = Lines.new()
  _ = lines.push(garbage)
  expect lines.push("\nSTOPPED\n").last() == "STOPPED"
}

test "the end of a very long line isn't taken for a line" {
  var lines = Lines.new()
  expect lines.push("x".repeat(max_line_bytes) + "STOPPED\n") == ["x".repeat(max_line_bytes)]
}

test "only a line that matches is an acknowledgment" {
  standard = profile.standard()
  expect acknowledgment(standard, "STOPPED at x=3", 0) == :stopped
  expect acknowledgment(standard, "MOVING RIGHT", 0) == :moving(1)
  for line in ["STOP", "NOT STOPPED", "MOVE LEFT", "arm> STOPPED"] {
    expect acknowledgment(standard, line, 0) is none
  }
}

test "prompts and an echoed interrupt key are skipped" {
  prompting = Profile { ..profile.standard(), prompt: "arm> " }
  expect acknowledgment(prompting, "arm> ^Carm> STOPPED", none) == :stopped
}

test "an acknowledgment that movements share stands for the expected one" {
  var shared_words = profile.standard()
  for edit move in shared_words.moves { move.started = "OK" }
  expect acknowledgment(shared_words, "OK", 3) == :moving(3)
  expect acknowledgment(shared_words, "OK", none) == :moving(0)
}
