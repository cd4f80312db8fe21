// Words the session's report.
import unicode
import ./interlock { Fault }
import ./journal { Ending, Row, Incident }
import ./keyboard { Dating }
import ./profile { Profile }
import ./relay { Relay }

pub fn text(relay: Relay, dating: Dating) -> Text {
  claim if not relay.journal.rows.is_empty() {
    result.contains(table_of(relay.journal.rows, relay.profile))
  }

  journal = relay.journal
  var report = "{rhythm(relay)}\n{terminal(dating)}\n{discards(relay)}\n\n"
  if journal.rows.is_empty() {
    report.add("The arm wasn't moved.\n")
  } else {
    report.add(table_of(journal.rows, relay.profile))
  }

  overran = journal.rows.filter(row => row.has_overrun())
  if overran.max_by(row => row.overrun()) is some(worst) {
    report.add("\nLongest overrun: {summary(worst, relay.profile)}\n")
  }

  if not journal.incidents.is_empty() { report.add("\nIncidents:\n") }
  for (time, incident) in journal.incidents {
    report.add("{seconds(time).pad_start(10)}  {describe(incident)}\n")
  }

  report
}

pub fn rhythm(relay: Relay) -> Text {
  found = relay.hold?.rhythm else return "Keyboard: its rhythm hasn't been measured."
  "Keyboard: a repeat every {millis(found.interval)}, "
    + "so {millis(found.release_gap())} of silence is a release."
}

pub table terminal(dating: Dating) -> Str {
  :awaiting_answer    => "Terminal: it hasn't answered, so no key counts. See --allow-undated."
  :by_answers         => "Terminal: it answers, so every key's age is checked."
  :by_rhythm          => "Terminal: it doesn't answer, so delay in a link is only judged by rhythm."
  :by_rhythm_at_first => "Terminal: it answers. Any keys before that were only judged by rhythm."
  :multiplexed        => "Terminal: behind tmux or screen, so delay in a link is only judged by rhythm."
}

pub fn discards(relay: Relay) -> Text {
  "Movement keys discarded: {relay.journal.late_keys} late, {relay.journal.bunched_keys} bunched."
}

pub fn summary(row: Row, profile: Profile) -> Text {
  name = profile.entry(row.travel.move).name
  "{name}, by {millis(row.overrun())} or {distance_text(row, profile)} ({ending_text(row)})."
}

table Column | heading: Text | alignment: unicode.Align {
  start      | "Start"       | :right
  move       | "Move"        | :left
  step       | "Step"        | :left
  held       | "Held"        | :right
  overrun    | "Overrun"     | :right
  distance   | "Distance"    | :right
  stop       | "Stop"        | :left
}

fn table_of(rows: [Row], profile: Profile) -> Text {
  has_steps = rows.any(row => row.travel.step is not none)
  columns = Column.all.filter(column => has_steps or column is not :step)
  unicode.format_table(cells(columns, rows, profile), columns.map(column => column.alignment))
}

fn cells(columns: [Column], rows: [Row], profile: Profile) -> List<List<Text>> {
  // Below the headings, each movement has a line, with its own cell in each column.
  claim result.size == rows.size + 1
  claim every at, row in rows {
    result[at + 1].size == columns.size
      and every place, column in columns { result[at + 1][place] == cell(column, row, profile) }
  }

  var lines: List<List<Text>> = [columns.map(column => column.heading)]
  for row in rows {
    lines.push(columns.map(column => cell(column, row, profile)))
  }

  lines
}

fn cell(column: Column, row: Row, profile: Profile) -> Text {
  // A movement is shown with its own name, step, overrun and ending.
  claim if column is :move { result == profile.entry(row.travel.move).name }
  claim if column is :step { result == step_text(row, profile) }
  claim if column is :overrun {
    result == if row.has_overrun() { millis(row.overrun()) } else { "-" }
  }

  claim if column is :stop { result == ending_text(row) }

  match column {
    :start => seconds(row.travel.started_at)
    :move => profile.entry(row.travel.move).name
    :step => step_text(row, profile)
    :held => seconds(row.travel.held_until - row.travel.started_at)
    :overrun | :distance if not row.has_overrun() => "-"
    :overrun => millis(row.overrun())
    :distance => distance_text(row, profile)
    :stop => ending_text(row)
  }
}

fn step_text(row: Row, profile: Profile) -> Text {
  claim if row.travel.step is not none and not row.is_full_step { result.ends_with(", cut short") }

  taken = row.travel.step else return "-"
  length = "{profile.distance(taken.digit)} {profile.entry(row.travel.move).unit}"
  if row.is_full_step { length } else { "{length}, cut short" }
}

// A distance gets another decimal for each of these speeds that its move is slower than.
const decades: List<F64> = [10.0, 1.0, 0.1, 0.01, 1e-3, 1e-4, 1e-5, 1e-6]

fn distance_text(row: Row, profile: Profile) -> Text {
  move = profile.entry(row.travel.move)
  decimals = 1 + decades.count(speed => move.speed < speed)
  "{(move.speed * row.overrun().float_seconds()).to_fixed(decimals)} {move.unit}"
}

fn ending_text(row: Row) -> Text {
  claim result.starts_with(if row.is_confirmed { "confirmed" } else { "NOT CONFIRMED" })

  // It's never plain "confirmed" if the console said that the arm went another way, ran on or was
  // refused.
  spec travel = row.travel
  claim if result == "confirmed" {
    not travel.account.went_wrong_way and not travel.ran_on and not travel.account.was_refused
  }

  wording(row.ending())
}

table wording(how: Ending) -> Str {
  :not_confirmed        => "NOT CONFIRMED, console ended"
  :interrupted          => "confirmed after the interrupt key"
  :wrong_way            => "confirmed, arm went the wrong way"
  :ran_on               => "confirmed, but the arm ran on"
  :refused              => "confirmed, start refused"
  :start_unacknowledged => "confirmed, but the start wasn't"
  :console_stopped      => "confirmed, arm stopped by itself"
  :confirmed            => "confirmed"
}

pub table explain(fault: Fault) -> Str {
  :stop_unacknowledged => "a stop wasn't acknowledged"
  :never_ready         => "the console never became ready"
  :console_lost        => "the console went away"
}

fn describe(incident: Incident) -> Text {
  match incident {
    :locked(fault) => "locked, as {explain(fault)}"
    :disconnected => "the console closed its terminal"
    :reset => "reset by the trainee"
    :suspended => "suspended"
    :resumed => "resumed"
    :motion_at_rest | :wrong_way => "stopped a movement that nobody asked for"
    :interrupted => "typed the interrupt key"
    :hung_up => "hung up"
    :killed => "killed the console"
  }
}

fn seconds(time: Duration) -> Text { "{time.float_seconds().to_fixed(2)} s" }
fn millis(time: Duration) -> Text { "{(time.float_seconds() * 1000.0).to_fixed(0)} ms" }
