// A console for the generated sessions. It works through its commands in order, and knows what the
// arm is really doing.
import ./bench { tick }
import ./hold { Move }
import ./interlock { Order }

const status_period = 250ms
const started_lines: List<Text> = ["MOVING LEFT", "MOVING RIGHT"]

// How it behaves for a while, and how long it then takes over each command.
pub table Manner | delay: Duration {
  prompt         | 0s
  brisk          | 100ms
  slow           | 450ms
  too_slow       | 700ms
  refusing       | 0s  // It turns down every start.
  runaway        | 0s  // Only the interrupt key stops its arm.
  hung           | 1h  // Only a kill ends it.
  exiting        | 0s
}

type Command = start(Move) | stop

pub type ModelConsole {
  pub manner: Manner = :prompt,
  pub readonly is_running: Bool = false,
  pub readonly is_hung_up: Bool = false,
  pub readonly moving: Move? = none,
  // It says what the arm is doing now and then, in the words of an acknowledgment.
  prints_status: Bool,
  commands: List<Command> = [],
  worked: Duration = 0s,
  quiet_for: Duration = 0s,
}

pub fn ModelConsole.new(prints_status: Bool) -> ModelConsole { ModelConsole { prints_status } }

// Whether the arm is at rest, and no command that has been typed will change that.
pub fn ModelConsole.is_settled(self) -> Bool {
  @moving is none and not @commands.any(command => command is :start(_))
}

pub fn ModelConsole.obey(edit self, order: Order) {
  match order {
    :launch => @is_running = true
    :start(move) => @commands.push(:start(move))
    :stop(_) => @commands.push(:stop)
    :interrupt => {
      // The key discards all but the command that's in hand.
      @commands.truncate(1)
      @commands.push(:stop)
      if @manner is :runaway { @moving = none }
    }
    :hang_up => if @manner is :hung and @is_running { @is_hung_up = true } else { @end() }
    :kill => @end()
  }
}

fn ModelConsole.end(edit self) {
  self = ModelConsole { prints_status: @prints_status, manner: @manner }
}

// Lets a tick pass, and returns the line that it prints, if any.
pub fn ModelConsole.advance(edit self) -> Text? {
  if @manner is :exiting { @end() }
  if not @is_running or @is_hung_up { return none }

  if not @commands.is_empty() {
    @worked += tick
    if @worked >= @manner.delay {
      @worked = 0s
      return @answer(@commands.remove(0))
    }
  }

  @quiet_for += tick
  if not @prints_status or @quiet_for < status_period { return none }
  @quiet_for = 0s
  @status()
}

fn ModelConsole.answer(edit self, command: Command) -> Text? {
  match command {
    :start(_) if @manner is :refusing => return "AT LIMIT"
    :start(move) => @moving = move
    :stop if @manner is :runaway and @moving is not none => return none
    :stop => @moving = none
  }

  @status()
}

fn ModelConsole.status(self) -> Text {
  if @moving is some(move) { started_lines[move] } else { "STOPPED" }
}
