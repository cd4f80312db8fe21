// Lays out what the trainee sees.
import extra/tui { Color, Frame, Style }
import ./keyboard { Dating }
import ./relay { Relay }
import ./report

const step_done = "Step done. Let go of its key."

data Status { headline: Text, advice: Text, color: Color }

pub fn frame(relay: Relay, dating: Dating, size: (Int, Int)) -> Frame {
  var frame = Frame.new(size)
  state = status(relay)
  banner = Style { color: state.color, bold: true, reverse: true }
  frame.put(0, 0, " ".repeat(frame.columns), banner)
  frame.put(1, 0, state.headline, banner)
  frame.put(1, 1, state.advice, Style { bold: true })

  // It doesn't take the place of advice about a stop or a lock.
  if is_step_done(relay) and state.advice != step_done {
    frame.put(1, 2, step_done, Style { bold: true })
  }

  var lines = wrap(step_labels(relay), frame.columns - 2)
  lines.append(wrap(relay.profile.moves.map(move => "[{move.key}] {move.name}"), frame.columns - 2))
  lines.extend(["Any other key stops the arm. Ctrl-C quits. Ctrl-Z suspends.", ""])
  lines.push(report.rhythm(relay))
  lines.push(report.terminal(dating))
  lines.push(report.discards(relay))
  if relay.journal.rows.last_where(row => row.has_overrun()) is some(last) {
    lines.push("Last overrun: {report.summary(last, relay.profile)}")
  }

  for at, line in lines { frame.put(1, 3 + at, line, Style {}) }

  top = lines.size + 4
  frame.put(0, top, "── Console " + "─".repeat(frame.columns), Style { dim: true })
  for at, line in relay.recent_lines.last_items(max(frame.rows - top - 1, 0)) {
    frame.put(1, top + 1 + at, line, Style { dim: true })
  }

  frame
}

fn step_labels(relay: Relay) -> List<Text> {
  steps = relay.profile.steps else return []
  units = Set.of(relay.profile.moves.map(move => move.unit)).keys().join(" or ")
  var labels: List<Text> = ["[0] steps off"]
  for at, distance in steps { labels.push("[{at + 1}] {distance} {units}") }
  edit chosen = labels.get(relay.stepper.chosen) else panic("only a digit on offer is chosen")
  chosen.add(" (chosen)")
  labels
}

fn wrap(labels: [Text], width: Int) -> List<Text> {
  var lines = List<Text>(), line = ""
  for label in labels {
    if not line.is_empty() and tui.display_width(line + label) > width {
      lines.push(replace(edit line, ""))
    }

    line.add("{label}   ")
  }

  if line.is_empty() { lines } else { lines + [line] }
}

fn status(relay: Relay) -> Status {
  interlock = relay.interlock
  if interlock.fault is some(fault) {
    return Status {
      headline: "LOCKED: {report.explain(fault)}",
      advice: locked_advice(relay),
      color: :red,
    }
  }

  if interlock.is_quitting {
    return Status { headline: "QUITTING", advice: "Waiting for the console.", color: :yellow }
  }

  if relay.is_suspending {
    return Status { headline: "SUSPENDING", advice: "Waiting for the console.", color: :yellow }
  }

  match interlock.phase {
    :starting(move) | :moving(move) => {
      verb = if interlock.phase is :moving(_) { "MOVING" } else { "STARTING" }
      name = relay.profile.entry(move).name
      Status { headline: "{verb}: {name}", advice: "Let go to stop.", color: :green }
    }
    :at_rest => Status { headline: "AT REST", advice: rest_advice(relay), color: :cyan }
    :stop_due(_) | :stopping => {
      Status { headline: "STOPPING", advice: "Waiting for the console to confirm.", color: :yellow }
    }
    else => Status { headline: "CONNECTING", advice: "Waiting for the console.", color: :yellow }
  }
}

fn rest_advice(relay: Relay) -> Str {
  if relay.hold is none {
    return "Hold down the space bar until its rhythm has been measured."
  }

  if is_step_done(relay) { return step_done }
  if relay.interlock.failed_move is not none or relay.stepper.spent is not none {
    return "That movement was cut short. Let go of its key."
  }

  "Hold a movement key to move."
}

fn is_step_done(relay: Relay) -> Bool {
  relay.stepper.spent is not none and relay.journal.is_latest_a_full_step(relay.interlock)
}

fn locked_advice(relay: Relay) -> Str {
  if relay.reset_prompt is :asked(_) { return "Press Enter to reset, or any other key to cancel." }
  match relay.interlock.phase {
    :at_rest => "The arm has now stopped. Press Ctrl-R to reset."
    :offline => "The console has ended. Press Ctrl-R to reset, and start it again."
    :interrupting => "The arm may be moving. Trying the interrupt key."
    :hang_up_due | :hanging_up => "The arm may be moving. Hanging up."
    :killing => "The arm may be moving. Killing the console."
    else => "The arm may be moving. Waiting for the console to confirm a stop."
  }
}
