// held [OPTIONS] PROGRAM [ARGUMENT...]
//
// Runs a simulator's console, and moves its arm only while a key is held.
must only panic explicitly

import cli
import exec
import io
import system
import tasks
import terminal
import ./destination
import ./interlock { Timeouts }
import ./keyboard { Keyboard }
import ./profile { Profile }
import ./relay { Relay }
import ./session { Session }
import ./signals

// Runs a simulator's console, and moves its arm only while a key is held.
data Options {
  profile: cli.File?,            // the console's words and the movement keys, as JSON
  report: cli.File?,             // also save the session's report in this file
  max_age: Limit = 200ms,        // discard a key that could be older than this
  allow_undated: Bool,           // let keys of unknown age count, as in tmux or with no answers
  reply_timeout: Limit = 500ms,  // how long an acknowledgment, or a step of escalation, may take
  startup_timeout: Limit = 5s,   // how long a new console may take to answer
  program: cli.Setting,
  arguments: cli.Rest,
}

Options is cli.Cli { program as "PROGRAM", arguments as "ARGUMENT" }

type Limit = Duration where it > 0s, "has to be more than 0s"

// Prints the message on standard error, with any control characters escaped, and returns the code.
fn report_error(exit_code: u8, message: Str) -> u8 {
  io.report(exit_code, "held: {system.unquoted_line(message)}")
}

// Why there can be no session.
type Refusal { message: Text }

// Checks the files that the command line names, and returns the profile. Of several mistakes, it's
// the first in this order that's reported.
fn check_files(options: Options) -> Profile {
  profile_file = options.profile?.path()
  report_file = options.report?.path() else return load_profile(profile_file)

  is_profile = destination.is_profile(report_file, profile_file) catch e {
    fail Refusal { message: "{e}" }
  }

  if is_profile {
    fail Refusal { message: "can't use the profile: the report would replace it" }
  }

  words = load_profile(profile_file)
  cannot_save = "can't save the report to {report_file.display()}"
  {
    if destination.is_in_command(
      report_file,
      options.program.setting(),
      options.arguments.settings(),
    ) {
      fail Refusal { message: "{cannot_save}: the console's command names that file" }
    }

    destination.check(report_file)
  } catch io.Error(e) {
    fail Refusal { message: "{cannot_save}: {e.reason}" }
  }

  words
}

fn load_profile(file: Path?) -> Profile {
  input = file else return profile.standard()
  json = io.read(input) catch e { fail Refusal { message: "{e}" } }
  profile.parse(json) catch e {
    fail Refusal { message: "can't use the profile: {e.reason}" }
  }
}

// Whether the relay is behind tmux or screen, as far as it can tell.
fn is_behind_multiplexer() -> Bool {
  claim result or found_no_multiplexer()

  [Env.get("TMUX"), Env.get("STY")].any(value => value is some(text) and not text.is_empty())
}

spec fn found_no_multiplexer() -> Bool {
  (any Env.get(name) returned value { name == "TMUX" and (value?.size else 0) == 0 })
    and any Env.get(name) returned value { name == "STY" and (value?.size else 0) == 0 }
}

fn main() -> u8 {
  // Behind tmux or screen, there's no session unless the user allowed it.
  claim before Session.run(_, _, _) {
    last cli.read<Options> returned given and (given.allow_undated or found_no_multiplexer())
  }

  // Nor is there one whose report path hasn't passed its checks.
  claim before Session.run(_, _, _) {
    last cli.read<Options> returned given
      and (given.report is none
        or (destination.check returned _ and destination.is_in_command returned false))
  }

  options = cli.read<Options>("held") catch e { return cli.report(e) }
  is_multiplexed = is_behind_multiplexer()
  if is_multiplexed and not options.allow_undated {
    return report_error(
      2,
      "tmux or screen would hide a backlog of old keys, which could move the arm. "
        + "Pass --allow-undated to run behind it anyway.",
    )
  }

  words = check_files(options) catch refusal { return report_error(2, refusal.message) }
  report_file = options.report?.path()
  timeouts = Timeouts { startup: options.startup_timeout, reply: options.reply_timeout }
  command = exec.any_program(options.program.setting(), options.arguments.texts())
  var session = Session.new(
    Relay.new(words, timeouts, options.max_age),
    Keyboard.new(options.allow_undated, is_multiplexed),
    command,
    timeouts.reply,
  )

  // After a signal, there has to be time for the whole escalation, even of an arm that runs on.
  grace = timeouts.startup + timeouts.reply * 6 + 5s
  var save_error: io.Error? = none
  (_, signal) = terminal.full_screen(grace, screen => {
    signals.with_queue(queue => {
      session.run(screen, queue)

      // This comes before the screen is left, which waits for a terminal that may be stalled.
      if report_file is some(file) and session.has_launched {
        tasks.uncanceled(forever, () => io.save(file, session.report())) catch e { save_error = e }
      }
    })
  }) catch e {
    if not session.has_launched { return report_error(2, "{e}") }
    ((), none)  // The terminal has gone, but the exit code can still say how the session went.
  }

  exit_code = conclude(session, save_error, options.program.text())
  if (signal else session.ending_signal) is some(received) { Signals.exit_with_signal(received) }
  exit_code
}

// Prints the report and any errors, and returns the exit code.
fn conclude(session: Session, save_error: io.Error?, program: Str) -> u8 {
  var exit_code: u8 = if session.relay.journal.was_ever_locked() { 1 } else { 0 }
  if session.has_launched {
    io.write_stdout(session.report()) catch e {
      exit_code = report_error(3, "the report wasn't printed: {e}")
    }
  }

  if save_error is some(e) { exit_code = report_error(3, "the report wasn't saved: {e}") }
  if session.start_failure is some(failure) {
    exit_code = report_error(2, "can't run {program}: {failure.reason}")
  }

  exit_code
}
