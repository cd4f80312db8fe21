# Move Only While Held

`held` runs a manipulator simulator's console on a pseudo-terminal, and turns its start and stop
commands into keys that move the arm only while they're held. It's for Linux.

    stet build -o tmp/held
    tmp/held python3 demo/arm.py

demo/arm.py stands in for a simulator. Hold the space bar for a second or two, so that the relay can
measure your keyboard's rhythm. Then hold an arrow key, `w` or `s` to move, and let go to stop.
Ctrl-C quits, and prints a report like this one:

     Start  Move     Held  Overrun  Distance  Stop
    3.33 s  left   1.04 s   150 ms    7.5 mm  confirmed
    6.40 s  raise  1.04 s   640 ms   12.8 mm  confirmed after the interrupt key

A stop that isn't acknowledged is followed by the interrupt key, then a hang-up, and then a kill. The
movement keys stay locked until you press Ctrl-R and then Enter. To practice that, and keep the report:

    tmp/held --report tmp/report.txt python3 demo/arm.py --ignore stop

A report path that can't be saved to is refused at the start. Checking it leaves nothing behind, and
doesn't change an earlier report.

`tmp/held --help` lists the time limits. The exit code is 1 if the keys were ever locked, 2 if the
session was refused or its console couldn't start, and 3 if the report couldn't be printed or saved.

## Your own simulator
Copy [demo/profile.json](demo/profile.json), which is the default, and pass it as `--profile`.

| Field | What it is |
|-|-|
| `stop`, `stopped` | The stop command, and the line that acknowledges it |
| `moves` | For each movement: its `name`, its `key` (such as `a` or `shift+left`), its `start` command, the `started` line that acknowledges that, and its `speed` in `unit`s a second (mm by default) |
| `refused` | Optional. The line with which the console turns down a start. It mustn't be printed for anything else |
| `ready` | Optional. Text to wait for before anything is typed at a new console |
| `prompt` | Optional. The console's prompt, to skip at the front of a line |

An acknowledgment has to match a whole line, or the front of one if it ends in `*`. Every start has to
get its `started` line or the `refused` one. Until it does, no stop is confirmed, so a console that
passes over a start is interrupted and then hung up.

A profile is refused unless each move's key, held on an ordinary xterm, reaches the relay as that key.
These may be used:

| Key | Modifiers |
|-|-|
| Any character, such as `a`, `A` (or `shift+a`), `?` or `é` | `alt` or none. Write `?` and not `shift+/` |
| `a` to `z` but for `i` and `m`, and `\`, `]`, `^`, `_` and `space` | `ctrl` or `ctrl+alt` |
| `up`, `down`, `left`, `right`, `home`, `end`, `pageup`, `pagedown`, `insert`, `delete`, `f1` to `f20` | Any of `ctrl`, `alt` and `shift`, or none |
| `tab` | `shift`, `alt` or none |
| `backspace` | `alt` or none |
| `enter`, `space` | `alt` |

The exceptions are `ctrl+c` and `ctrl+r`, which the relay needs, and `alt+[`, `alt+]`, `alt+_`,
`alt+shift+o` and `alt+shift+p`, which like `esc` look like the front of a longer sequence. The relay
can't tell if your terminal or desktop keeps a key for itself, as many do `shift+insert` and `alt+tab`.

## How late keys are found
Keys carry no time, so the relay keeps asking the terminal where its cursor is. A key that follows an
answer was typed after that question, which bounds its age. A key is discarded if it could be older
than `--max-age`, if it comes in a bunch, or if it's out of rhythm. Over a slow link, `--max-age` has
to be more than twice the round trip.

No key counts until the terminal has answered. For one that never does, pass `--allow-undated`.

tmux and screen answer by themselves, which hides any link in front of them. So if TMUX or STY is set and
isn't empty, the relay refuses to run without `--allow-undated`. With it, the screen and the report say
that delay in a link is only judged by rhythm.

There are three limits:
- With `--allow-undated`, a delay before this machine shows only in the rhythm until the terminal
  answers. The same always goes for a link in front of tmux or screen. A backlog that's replayed at the
  keyboard's own pace would then pass for a hold.
- A tmux or screen that those variables don't show goes unnoticed, as when you run ssh or sudo inside
  it. Such a backlog can then move the arm, while the relay says that every key's age is checked.
- A relay that's frozen, as by SIGSTOP, can't stop the arm until it runs again. One that's killed
  takes the console with it.

## What's proved
These hold for the relay's decisions, given the keys and the acknowledgments that it has read.

**Keys**
- A key is never taken for younger than it is, however long the link holds things up. So if it's really
  older than `--max-age`, it's found to be late. This assumes that the link keeps its order, and that
  the terminal answers only the relay's questions, each at most once. Behind tmux or screen, it covers
  only the way from there. With `--allow-undated`, it covers only the keys behind an answer.
- Without `--allow-undated`, no session runs unless TMUX and STY are both unset or empty.
- A key that's late or came in a bunch never starts or prolongs a movement.
- A stop is ordered at the first decision that's over two repeats and 50 ms after the key was last
  seen down, or that follows any other key.

**Stops**
- No movement starts, in any direction, until a stop has been ordered and then confirmed. A `stopped`
  line confirms nothing while a start is unanswered, however late the console is.
- A stop that isn't confirmed in time is followed by the interrupt key, a hang-up and a kill, each
  when the step before has had its time. No key puts that off, and nor does anything else that the
  console prints.
- A console that goes away before it's hung up locks the keys, whether the arm was moving, waiting to
  stop or at rest.
- After that, or an unacknowledged stop, nothing starts until a reset. A reset takes Ctrl-R and then an
  Enter that was typed after it. Nothing that the console prints lifts the lock.
- A session doesn't finish until its console has ended.

**The report**
- By then each movement that was started has one row, in order, and there are no others.
- A row's overrun runs until the decision at which the stop had been confirmed or the console had
  ended. It begins at the start command, or no later than one of its key's repeats could have been typed.
  That it doesn't begin needlessly early is only tested.
- A row says "confirmed" only if its own console confirmed the stop.
- With `--report`, no session runs until the path has been checked. What that check finds is only tested.

A few assumptions are only checked at run time, such as that a movement is in the profile and that
there's a console to give an order to. A wrong one would end the program, and the console with it.

## What's only tested
- Reading keys and answers from the terminal's bytes, and dating keys for `--allow-undated`.
- Which keys a profile may name, and that each moves the arm the way that the screen shows. That goes by
  a model of xterm, and not a real one.
- Measuring the rhythm, and telling that a key is held, so that the arm does move. That a reset works.
- Recognizing the acknowledgments in the console's output, and noticing that it has gone.
- Carrying out the orders, with the console's own interrupt key, and doing so on time, even if the
  terminal stalls or the relay wakes from a freeze.
- Ending in order at a signal, and saving the report.
- Telling whether a report can be saved, and that a refusal changes no file.
- The report's distances, incidents and layout, the way it writes a time, the terminal's line, and the
  screen.

The tests in src/ use simulated time. They include generated sessions, in which the link stalls and the
console is slow, refuses, runs away, hangs, exits or prints its status. Those compare each start, lock,
reset, quit and row with what the keys and the arm really did. The scripts in test/ need Python 3, and
use real terminals, processes and signals.
