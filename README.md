# Move Only While Held

`held` runs a manipulator simulator's console on a pseudo-terminal, and turns its start and stop
commands into keys that move the arm only while they're held. It's for Linux.

    stet build -o tmp/held
    tmp/held python3 demo/arm.py

demo/arm.py stands in for a simulator. Hold the space bar for a second or two, so that the relay can
measure your keyboard's rhythm. Then hold an arrow key, `w` or `s` to move, and let go to stop.
Ctrl-C quits, and prints a report like this one:

     Start  Move     Held  Overrun  Distance  Stop
    3.33 s  left   1.04 s   135 ms    6.8 mm  confirmed
    6.40 s  raise  1.04 s   640 ms   12.8 mm  confirmed after the interrupt key

A stop that isn't acknowledged is followed by the interrupt key, then a hang-up, and then a kill. The
movement keys stay locked until you press Ctrl-R and then Enter. To practice that, and keep the report:

    tmp/held --report tmp/report.txt python3 demo/arm.py --ignore stop

`tmp/held --help` lists the time limits. The exit code is 1 if the keys were ever locked, 2 if the
session or its console couldn't start, and 3 if the report couldn't be printed or saved.

## Your own simulator
Copy [demo/profile.json](demo/profile.json), which is the default, and pass it as `--profile`.

| Field | What it is |
|-|-|
| `stop`, `stopped` | The stop command, and the line that acknowledges it |
| `moves` | For each movement: its `name`, its `key` (such as `a` or `shift+left`), its `start` command, the `started` line that acknowledges that, and its `speed` in `unit`s a second (mm by default) |
| `refused` | Optional. The line with which the console turns down a start. It mustn't be printed for anything else |
| `ready` | Optional. Text to wait for before anything is typed at a new console |
| `prompt` | Optional. The console's prompt, to skip at the front of a line |

An acknowledgment has to match a whole line, or the front of one if it ends in `*`. Every start has to
get its `started` line or the `refused` one. Until it does, no stop is confirmed, so a console that
passes over a start is interrupted and then hung up.

## How late keys are found
Keys carry no time, so the relay keeps asking the terminal where its cursor is. A key that follows an
answer was typed after that question, which bounds its age. A key is discarded if it could be older
than `--max-age`, if it comes in a bunch, or if it's out of rhythm. Over a slow link, `--max-age` has
to be more than twice the round trip.

There are two limits:
- If the terminal never answers, which the screen and the report say, a delay before this machine
  shows only in the rhythm. The same goes for a link in front of tmux or screen, which answer by
  themselves. A backlog that's replayed at the keyboard's own pace would then pass for a hold.
- A relay that's frozen, as by SIGSTOP, can't stop the arm until it runs again. One that's killed
  takes the console with it.

## What's proved
These hold for the relay's decisions, given the keys and the acknowledgments that it has read:
- A key that's late or came in a bunch never starts or prolongs a movement.
- A stop is ordered at the first decision that's over two repeats and 50 ms after the key was last
  seen down.
- No movement starts, in any direction, until a stop has been ordered and then confirmed.
- A stop that isn't confirmed in time is followed by the interrupt key, a hang-up and a kill, each
  when the step before has had its time.
- After an unacknowledged stop nothing starts until a reset, and a reset takes Ctrl-R and then an
  Enter that was typed after it. Nothing that the console prints lifts the lock.
- A session doesn't count as finished until its console has ended.

## What's only tested
Working out a key's age, measuring the rhythm, telling that a key is held, recognizing the
acknowledgments, the report and the screen are only tested. So is carrying out the orders, and doing
so on time. The tests in src/ use simulated time, and include generated sessions over a link that
stalls. The scripts in test/ need Python 3, and use real terminals, processes and signals.
