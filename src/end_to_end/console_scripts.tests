// Pieces of a script, for a console on the simulated machine to play.
import exec { ScriptStep }

// Waits for a command, and acknowledges it.
pub fn answers(command: Str, reply: Str) -> List<ScriptStep> {
  [:read_until("{command}\r"), :stdout("{reply}\r\n")]
}

pub fn answers_after(delay: Duration, command: Str, reply: Str) -> List<ScriptStep> {
  [ScriptStep.read_until("{command}\r")] + prints_after(delay, reply)
}

pub fn prints_after(delay: Duration, line: Str) -> List<ScriptStep> {
  [:sleep(delay), :stdout("{line}\r\n")]
}

pub fn confirms_stop() -> List<ScriptStep> { answers("STOP", "STOPPED") }
pub fn starts_left() -> List<ScriptStep> { answers("MOVE LEFT", "MOVING LEFT") }

pub fn moves(direction: Str) -> List<ScriptStep> {
  answers("MOVE {direction}", "MOVING {direction}") + confirms_stop()
}

// Answers a start, and the stop that's typed 20 ms after it, each `delay` late.
pub fn answers_short_step(delay: Duration, start: Str, reply: Str) -> List<ScriptStep> {
  answers_after(delay, start, reply) + [:sleep(20ms)] + confirms_stop()
}
