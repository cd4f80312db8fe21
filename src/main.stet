// held [OPTIONS] PROGRAM [ARGUMENT...]
//
// Runs a simulator's console, and moves its arm only while a key is held.
import cli
import exec
import io
import system
import terminal
import ./interlock { Timeouts }
import ./profile { Profile }
import ./relay { Relay }
import ./session { Session }

// Runs a simulator's console, and moves its arm only while a key is held.
data Options {
  profile: cli.File?,            // the console's words and the movement keys, as JSON
  max_age: Limit = 200ms,        // discard a key that could be older than this
  reply_timeout: Limit = 500ms,  // how long an acknowledgment, or a step of escalation, may take
  startup_timeout: Limit = 5s,   // how long a new console may take to answer
  program: cli.Setting,
  arguments: cli.Rest,
}

Options is cli.Cli { program as "PROGRAM", arguments as "ARGUMENT" }

type Limit = Duration where it > 0s, "has to be more than 0s"

// Prints the message on standard error, with any control characters escaped, and returns the code.
fn report_error(exit_code: u8, message: Str) -> u8 {
  io.report(exit_code, "held: {system.unquoted_line(message)}")
}

fn load_profile(file: cli.File?) -> Profile {
  named = file else return profile.standard()
  profile.parse(io.read(named.path()))
}

fn main() -> u8 {
  options = cli.read<Options>("held") catch e { return cli.report(e) }
  words = load_profile(options.profile) catch e {
    return match e {
      io.Error(cause) => report_error(2, "{cause}")
      profile.Invalid(invalid) => report_error(2, "the profile is wrong: {invalid.reason}")
    }
  }

  timeouts = Timeouts { startup: options.startup_timeout, reply: options.reply_timeout }
  command = exec.any_program(options.program.setting(), options.arguments.texts())
  var session = Session.new(Relay.new(words, timeouts, options.max_age), command, timeouts.reply)

  // After a signal, there has to be time for the whole escalation.
  grace = timeouts.startup + timeouts.reply * 4 + 5s
  (_, signal) = terminal.full_screen(grace, _ => session.run()) catch e {
    return report_error(2, "{e}")
  }

  if signal is some(received) { Signals.exit_with_signal(received) }
  if session.start_failure is some(failure) {
    return report_error(2, "can't run {options.program.text()}: {failure.reason}")
  }

  0
}
