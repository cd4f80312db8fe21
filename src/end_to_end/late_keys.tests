// Backlogs, slow links, and tmux or screen, which would hide them.
import server/scenarios { read_file, run_command }
import ../main { with_machine }
import ./console_scripts { moves, starts_left }
import ./files { saved_report }
import ./trainee { Trainee, left, typed }

with scenarios

const multiplexer_refusal = "tmux or screen would hide a backlog of old keys, which could move the "
  + "arm. Pass --allow-undated to run behind it anyway."

const multiplexer_line =
  "Terminal: behind tmux or screen, so delay in a link is only judged by rhythm."

// Every line about the terminal that the screen has shown so far, without repeats.
fn terminal_lines(trainee: Trainee) -> List<Text> {
  var lines = List<Text>()
  for screen in trainee.screens() {
    for line in screen.lines() {
      if line.contains("Terminal:") { lines.push_unique(line.trim()) }
    }
  }

  lines
}

test "a burst of repeats moves nothing" {
  with_machine(() => {
    var trainee = Trainee.undated([])
    trainee.repeat(left.repeat(each(2, 50, 5000)), 10)
    expect trainee.quit() == 0 and typed() == ""
  })
}

test "a backlog that keeps perfect rhythm neither prolongs nor starts a movement" {
  with_machine(() => {
    var trainee = Trainee.undated(moves("LEFT") + starts_left())
    trainee.is_answering = true
    trainee.repeat(left, 15)
    expect typed() == "MOVE LEFT\r" and trainee.screen().contains("it answers. Any keys before")
    expect trainee.screen().contains(" 1 late")  // It followed the answer to an old question.

    trainee.lag = 1s
    trainee.repeat(left, 25)
    trainee.wait(1200ms)
    expect typed() == "MOVE LEFT\rSTOP\r" and trainee.screen().contains("26 late")

    // Once the link has caught up, keys count again.
    trainee.lag = 0s
    trainee.repeat(left, 10)
    expect typed() == "MOVE LEFT\rSTOP\rMOVE LEFT\r"
  })
}

test "a backlog that comes ahead of the terminal's first answer moves nothing" {
  with_machine(() => {
    // The questions are stuck on their way out, while old keys drain at their original pace.
    var trainee = Trainee.launch(starts_left())
    trainee.is_answering = false
    for key in [" ", left] { trainee.repeat(key, 20) }
    expect typed() == "" and trainee.screen().contains("it hasn't answered, so no key counts")

    // Once the terminal answers, keys count.
    trainee.is_answering = true
    for key in [" ", left] { trainee.repeat(key, 30) }
    expect typed() == "MOVE LEFT\r" and trainee.screen().contains("every key's age is checked")
  })
}

test "a link's delay is borne up to --max-age" {
  (options, expected) = each(("", ""), ("--max-age 600ms", "MOVE LEFT\r"))
  with_machine(() => {
    var trainee = Trainee.undated(starts_left(), options)
    trainee.is_answering = true
    trainee.lag = 200ms
    trainee.wait(600ms)
    trainee.repeat(left, 30)
    expect typed() == expected
  })
}

test "inside tmux or screen, it refuses to run, so that a backlog can't move the arm" {
  variable = each("TMUX=default,123,0", "STY=123.pts-0.lab")
  with_machine(() => {
    // The answers come from this side of the link, so a backlog looks just like these keys.
    var trainee = Trainee.launch(starts_left(), variable)
    for key in [" ", left] { trainee.repeat(key, 40) }
    expect Exec.calls.is_empty() and trainee.app.exit_code() == 2
    expect trainee.app.terminal_output() == "held: {multiplexer_refusal}\r\n"

    help = run_command("{variable} --help")
    expect help.exit_code == 0 and help.stdout.contains("--allow-undated")
  })
}

test "behind tmux or screen, the arm moves only if that's allowed, and no key is called checked" {
  (tmux, sty) = (each("", "TMUX=", "TMUX=default,123,0"), each("", "STY=", "STY=0"))
  (is_allowed, is_answering) = (each(false, true), each(false, true))
  is_behind = tmux.ends_with("0") or sty.ends_with("0")
  with_machine(() => {
    options = "{tmux} {sty} --report out {if is_allowed { "--allow-undated" } else { "" }}"
    var trainee = Trainee.launch(moves("LEFT"), options)
    trainee.is_answering = is_answering
    for key in [" ", left] { trainee.repeat(key, 38) }

    if is_behind and not is_allowed {
      expect trainee.app.exit_code() == 2 and Exec.calls.is_empty() and read_file("out") is none
      return
    }

    shown = terminal_lines(trainee)
    expect trainee.quit() == 0
    saved = saved_report()
    expect saved.count("  left  ") == (if is_allowed or is_answering { 1 } else { 0 })
    expect saved.count("mm  confirmed\n") == saved.count("  left  ")

    reported = saved.lines().filter(line => line.contains("Terminal:")).map(line => copy line)
    if is_behind {
      expect shown == [multiplexer_line] and reported == shown
    } else {
      expect not shown.has(multiplexer_line) and reported == shown.last_items(1)
      is_checked = reported == ["Terminal: it answers, so every key's age is checked."]
      expect is_checked == (is_answering and not is_allowed)
    }
  })
}
