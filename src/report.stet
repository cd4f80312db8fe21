// Words the session's report.
import unicode
import ./interlock { Fault }
import ./journal { Finished, Incident }
import ./keyboard { Dating }
import ./profile { Profile }
import ./relay { Relay }

pub fn text(relay: Relay, dating: Dating) -> Text {
  claim if not relay.journal.movements.is_empty() {
    result.contains(table_of(relay.journal.movements, relay.profile))
  }

  journal = relay.journal
  var report = "{rhythm(relay)}\n{terminal(dating)}\n{discards(relay)}\n\n"
  if journal.movements.max_by(movement => movement.overrun()) is some(worst) {
    report.add(table_of(journal.movements, relay.profile))
    report.add("\nLongest overrun: {summary(worst, relay.profile)}\n")
  } else {
    report.add("The arm wasn't moved.\n")
  }

  if not journal.incidents.is_empty() { report.add("\nIncidents:\n") }
  for (time, incident) in journal.incidents {
    report.add("{seconds(time).pad_start(10)}  {describe(incident)}\n")
  }

  report
}

pub fn rhythm(relay: Relay) -> Text {
  found = relay.hold?.rhythm else return "Keyboard: its rhythm hasn't been measured."
  "Keyboard: a repeat every {millis(found.interval)}, "
    + "so {millis(found.release_gap())} of silence is a release."
}

pub table terminal(dating: Dating) -> Str {
  :awaiting_answer    => "Terminal: it hasn't answered, so no key counts. See --allow-undated."
  :by_answers         => "Terminal: it answers, so every key's age is checked."
  :by_rhythm          => "Terminal: it doesn't answer, so delay in a link is only judged by rhythm."
  :by_rhythm_at_first => "Terminal: it answers. Any keys before that were only judged by rhythm."
  :multiplexed        => "Terminal: behind tmux or screen, so delay in a link is only judged by rhythm."
}

pub fn discards(relay: Relay) -> Text {
  "Movement keys discarded: {relay.journal.late_keys} late, {relay.journal.bunched_keys} bunched."
}

pub fn summary(movement: Finished, profile: Profile) -> Text {
  name = profile.movement(movement.travel.move).name
  "{name}, by {millis(movement.overrun())} or {distance(movement, profile)} ({ending(movement)})."
}

fn table_of(movements: [Finished], profile: Profile) -> Text {
  rows = cells(movements, profile)
  if movements.all(movement => movement.travel.step is none) {
    return unicode.format_table(rows, [:right, :left, :right, :right, :right])
  }

  unicode.format_table(with_steps(rows, movements, profile), [
    :right,
    :left,
    :left,
    :right,
    :right,
    :right,
  ])
}

// Adds the column Step, after Move.
fn with_steps(
  take rows: List<List<Text>>,
  movements: [Finished],
  profile: Profile,
) -> List<List<Text>> {
  proved require rows.size == movements.size + 1 and every row in rows { row.size == 6 }

  // Each movement's step goes in its own row, and the other cells stay as they were.
  claim result.size == movements.size + 1
  claim every at, movement in movements {
    result[at + 1] == (old rows)[at + 1][..2] + [step(movement, profile)] + (old rows)[at + 1][2..]
  }

  rows[0].insert(2, "Step")
  for at, movement in movements { rows[at + 1].insert(2, step(movement, profile)) }
  rows
}

fn step(movement: Finished, profile: Profile) -> Text {
  claim if movement.travel.step is not none and not movement.is_full_step {
    result.ends_with(", cut short")
  }

  taken = movement.travel.step else return "-"
  length = "{profile.distance(taken.digit)} {profile.movement(movement.travel.move).unit}"
  if movement.is_full_step { length } else { "{length}, cut short" }
}

fn cells(movements: [Finished], profile: Profile) -> List<List<Text>> {
  // Below the headings, each movement has a row with its own name, overrun and ending.
  claim result.size == movements.size + 1
  claim every at, movement in movements {
    result[at + 1] is [_, name, _, overrun, _, stop]
      and name == profile.movement(movement.travel.move).name
      and overrun == millis(movement.overrun())
      and stop == ending(movement)
  }

  var rows: List<List<Text>> = [["Start", "Move", "Held", "Overrun", "Distance", "Stop"]]
  for movement in movements {
    travel = movement.travel
    rows.push([
      seconds(travel.started_at),
      profile.movement(travel.move).name,
      seconds(travel.held_until - travel.started_at),
      millis(movement.overrun()),
      distance(movement, profile),
      ending(movement),
    ])
  }

  rows
}

fn distance(movement: Finished, profile: Profile) -> Text {
  move = profile.movement(movement.travel.move)
  "{(move.speed * movement.overrun().float_seconds()).to_fixed(1)} {move.unit}"
}

fn ending(movement: Finished) -> Text {
  claim result.starts_with(if movement.is_confirmed { "confirmed" } else { "NOT CONFIRMED" })

  if not movement.is_confirmed { return "NOT CONFIRMED, console ended" }
  if movement.travel.was_interrupted { return "confirmed after the interrupt key" }
  if movement.travel.stop_reason == :wrong_way { return "confirmed, arm went the wrong way" }
  if movement.travel.ran_on { return "confirmed, but the arm ran on" }
  match movement.travel.stop_reason {
    some(:start_unacknowledged) => "confirmed, but the start wasn't"
    some(:console_stopped) => "confirmed, arm stopped by itself"
    some(:released | :step_over | :wrong_way | :unexpected_motion | :quit | :startup | :reset)
      | none => "confirmed"
  }
}

pub table explain(fault: Fault) -> Str {
  :stop_unacknowledged => "a stop wasn't acknowledged"
  :never_ready         => "the console never became ready"
  :console_lost        => "the console went away"
}

fn describe(incident: Incident) -> Text {
  match incident {
    :locked(fault) => "locked, as {explain(fault)}"
    :disconnected => "the console closed its terminal"
    :reset => "reset by the trainee"
    :suspended => "suspended"
    :resumed => "resumed"
    :ordered(:stop(_)) => "stopped a movement that nobody asked for"
    :ordered(:interrupt) => "typed the interrupt key"
    :ordered(:hang_up) => "hung up"
    :ordered(:kill) => "killed the console"
    :ordered(:launch | :start(_)) => panic("a routine order isn't an incident")
  }
}

fn seconds(time: Duration) -> Text { "{time.float_seconds().to_fixed(2)} s" }
fn millis(time: Duration) -> Text { "{(time.float_seconds() * 1000.0).to_fixed(0)} ms" }
