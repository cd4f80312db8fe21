// Words the session's report.
import unicode
import ./interlock { Fault }
import ./journal { Ending, Row, Incident }
import ./keyboard { Dating }
import ./profile { Profile }
import ./relay { Relay }

pub fn text(relay: Relay, dating: Dating) -> Text {
  claim if not relay.journal.rows.is_empty() {
    result.contains(table_of(relay.journal.rows, relay.profile))
  }

  journal = relay.journal
  var report = "{rhythm(relay)}\n{terminal(dating)}\n{discards(relay)}\n\n"
  if journal.rows.is_empty() {
    report.add("The arm wasn't moved.\n")
  } else {
    report.add(table_of(journal.rows, relay.profile))
  }

  overran = journal.rows.filter(row => row.has_overrun())
  if overran.max_by(row => row.overrun()) is some(worst) {
    report.add("\nLongest overrun: {summary(worst, relay.profile)}\n")
  }

  if not journal.incidents.is_empty() { report.add("\nIncidents:\n") }
  for (time, incident) in journal.incidents {
    report.add("{seconds(time).pad_start(10)}  {describe(incident)}\n")
  }

  report
}

pub fn rhythm(relay: Relay) -> Text {
  found = relay.hold?.rhythm else return "Keyboard: its rhythm hasn't been measured."
  "Keyboard: a repeat every {millis(found.interval)}, "
    + "so {millis(found.release_gap())} of silence is a release."
}

pub table terminal(dating: Dating) -> Str {
  :awaiting_answer    => "Terminal: it hasn't answered, so no key counts. See --allow-undated."
  :by_answers         => "Terminal: it answers, so every key's age is checked."
  :by_rhythm          => "Terminal: it doesn't answer, so delay in a link is only judged by rhythm."
  :by_rhythm_at_first => "Terminal: it answers. Any keys before that were only judged by rhythm."
  :multiplexed        => "Terminal: behind tmux or screen, so delay in a link is only judged by rhythm."
}

pub fn discards(relay: Relay) -> Text {
  "Movement keys discarded: {relay.journal.late_keys} late, {relay.journal.bunched_keys} bunched."
}

pub fn summary(row: Row, profile: Profile) -> Text {
  name = profile.entry(row.travel.move).name
  "{name}, by {millis(row.overrun())} or {distance(row, profile)} ({ending(row)})."
}

fn table_of(rows: [Row], profile: Profile) -> Text {
  lines = cells(rows, profile)
  if rows.all(row => row.travel.step is none) {
    return unicode.format_table(lines, [:right, :left, :right, :right, :right])
  }

  unicode.format_table(with_steps(lines, rows, profile), [
    :right,
    :left,
    :left,
    :right,
    :right,
    :right,
  ])
}

// Adds the column Step, after Move.
fn with_steps(take lines: List<List<Text>>, rows: [Row], profile: Profile) -> List<List<Text>> {
  proved require lines.size == rows.size + 1 and every line in lines { line.size == 6 }

  // Each movement's step goes in its own row, and the other cells stay as they were.
  claim result.size == rows.size + 1
  claim every at, row in rows {
    result[at + 1] == (old lines)[at + 1][..2] + [step(row, profile)] + (old lines)[at + 1][2..]
  }

  lines[0].insert(2, "Step")
  for at, row in rows { lines[at + 1].insert(2, step(row, profile)) }
  lines
}

fn step(row: Row, profile: Profile) -> Text {
  claim if row.travel.step is not none and not row.is_full_step { result.ends_with(", cut short") }

  taken = row.travel.step else return "-"
  length = "{profile.distance(taken.digit)} {profile.entry(row.travel.move).unit}"
  if row.is_full_step { length } else { "{length}, cut short" }
}

fn cells(rows: [Row], profile: Profile) -> List<List<Text>> {
  // Below the headings, each movement has a row with its own name, overrun and ending.
  claim result.size == rows.size + 1
  claim every at, row in rows {
    result[at + 1] is [_, name, _, overrun, _, stop]
      and name == profile.entry(row.travel.move).name
      and overrun == (if row.has_overrun() { millis(row.overrun()) } else { "-" })
      and stop == ending(row)
  }

  var lines: List<List<Text>> = [["Start", "Move", "Held", "Overrun", "Distance", "Stop"]]
  for row in rows {
    travel = row.travel
    lines.push([
      seconds(travel.started_at),
      profile.entry(travel.move).name,
      seconds(travel.held_until - travel.started_at),
      if row.has_overrun() { millis(row.overrun()) } else { "-" },
      if row.has_overrun() { distance(row, profile) } else { "-" },
      ending(row),
    ])
  }

  lines
}

// A distance gets another decimal for each of these speeds that its move is slower than.
const decades: List<F64> = [10.0, 1.0, 0.1, 0.01, 1e-3, 1e-4, 1e-5, 1e-6]

fn distance(row: Row, profile: Profile) -> Text {
  move = profile.entry(row.travel.move)
  decimals = 1 + decades.count(speed => move.speed < speed)
  "{(move.speed * row.overrun().float_seconds()).to_fixed(decimals)} {move.unit}"
}

fn ending(row: Row) -> Text {
  claim result.starts_with(if row.is_confirmed { "confirmed" } else { "NOT CONFIRMED" })

  // It's never plain "confirmed" if the console said that the arm went another way, ran on or was
  // refused.
  spec travel = row.travel
  claim if result == "confirmed" {
    not travel.account.went_wrong_way and not travel.ran_on and not travel.account.was_refused
  }

  wording(row.ending())
}

table wording(how: Ending) -> Str {
  :not_confirmed        => "NOT CONFIRMED, console ended"
  :interrupted          => "confirmed after the interrupt key"
  :wrong_way            => "confirmed, arm went the wrong way"
  :ran_on               => "confirmed, but the arm ran on"
  :refused              => "confirmed, start refused"
  :start_unacknowledged => "confirmed, but the start wasn't"
  :console_stopped      => "confirmed, arm stopped by itself"
  :confirmed            => "confirmed"
}

pub table explain(fault: Fault) -> Str {
  :stop_unacknowledged => "a stop wasn't acknowledged"
  :never_ready         => "the console never became ready"
  :console_lost        => "the console went away"
}

fn describe(incident: Incident) -> Text {
  match incident {
    :locked(fault) => "locked, as {explain(fault)}"
    :disconnected => "the console closed its terminal"
    :reset => "reset by the trainee"
    :suspended => "suspended"
    :resumed => "resumed"
    :ordered(:stop(_)) | :wrong_way => "stopped a movement that nobody asked for"
    :ordered(:interrupt) => "typed the interrupt key"
    :ordered(:hang_up) => "hung up"
    :ordered(:kill) => "killed the console"
    :ordered(:launch | :start(_)) => panic("a routine order isn't an incident")
  }
}

fn seconds(time: Duration) -> Text { "{time.float_seconds().to_fixed(2)} s" }
fn millis(time: Duration) -> Text { "{(time.float_seconds() * 1000.0).to_fixed(0)} ms" }
