# Move Only While Held

`held` runs a manipulator simulator's console on a pseudo-terminal, and turns its start and stop
commands into keys that move the arm only while they're held. It's for Linux.

    stet build -o tmp/held
    tmp/held python3 demo/arm.py

demo/arm.py stands in for a simulator. Hold the space bar for a second or two, so that the relay can
measure your keyboard's rhythm. Then hold an arrow key, `w` or `s` to move, and let go to stop.
Ctrl-Z suspends. Ctrl-C quits, and prints a report like this one:

     Start  Move     Held  Overrun  Distance  Stop
    3.33 s  left   1.04 s   150 ms    7.5 mm  confirmed
    6.40 s  raise  1.04 s   640 ms   12.8 mm  confirmed after the interrupt key

A stop that isn't acknowledged is followed by the interrupt key, then a hang-up, and then a kill. The
movement keys stay locked until you press Ctrl-R and then Enter. To practice that, and keep the report:

    tmp/held --report tmp/report.txt python3 demo/arm.py --ignore stop

A console may say that it has stopped, and then report motion. Counting from the last start or reset, the
first such report gets a stop, the second the interrupt key and a lock, and the third the hang-up. If one is
read within `--reply-timeout` of a movement's confirmed stop, that movement wasn't over. Its overrun lasts
until the next confirmation or the console's end, and its row reads "confirmed, but the arm ran on". A console
that runs on silently can't be noticed, and nor can one that's hung up for quitting before it says so.

A distance has one decimal if its move's speed is 10 or more, two from 1, three from 0.1, and so on, up to nine.

The Stop column has the first of these that fits:

| Stop | What happened |
|-|-|
| NOT CONFIRMED, console ended | The console ended without confirming the stop |
| confirmed after the interrupt key | It took the interrupt key to stop the arm |
| confirmed, arm went the wrong way | The console reported another direction, at any time before it first confirmed the stop |
| confirmed, but the arm ran on | It reported motion soon after confirming the stop |
| confirmed, start refused | It turned the start down, however late, and reported no motion. Overrun and Distance are `-`, and the row is never the longest or last overrun |
| confirmed, arm stopped by itself | It reported a stop before it was told to |
| confirmed, but the start wasn't | It didn't answer the start in time, or it both turned it down and reported motion |
| confirmed | None of those |

A report path that can't be saved to is refused at the start. Checking it leaves nothing behind, and
doesn't change an earlier report. It's also refused if it's the same regular file, by any name or link, as the
program to be run or one of its arguments. A name inside a longer argument goes unnoticed, as in
`--script=arm.py`, and so does a file that the console looks up for itself, as in `python3 -m arm`.

`tmp/held --help` lists the time limits. The exit code is 1 if the keys were ever locked, 2 if the
session was refused or its console couldn't start, and 3 if the report couldn't be printed or saved.

## Steps
To line the arm up, press `1`, `2` or `3` for steps of 1, 5 or 20 mm. Each hold then moves the arm that
far and stops it, and letting go stops it sooner. `0` turns steps off, which is how a session begins. A
digit that's late or came in a bunch may shorten the step, but never lengthens it or turns steps off.

For another step, let go of the key and hold it again. A link that stalls isn't letting go, and if the
terminal's answers leave it in doubt, the key is taken to be still down. On a healthy link, half a second
off the key is enough, and so is pressing another key.

If the session had a step, the report has a column for it:

     Start  Move   Step                Held  Overrun  Distance  Stop
    2.28 s  left   5 mm              0.10 s     2 ms    0.1 mm  confirmed
    4.76 s  raise  20 mm, cut short  0.28 s   140 ms    2.8 mm  confirmed
    7.24 s  left   -                 1.04 s   150 ms    7.5 mm  confirmed

A step is full if it ran until its time was up and the console acknowledged its start, however late. For
one that ran until its time was up, Held is that time, and the overrun runs from then.

Steps have four limits:
- An answer, a click, a paste or another key's sequence never changes the step, even if the link cuts it in
  two. So a digit is ignored if it could be the rest of one, as it could straight after Esc or Alt-[. The
  terminal's next answer ends that doubt, and if it doesn't answer, so does an arrow key. A paste that the
  terminal doesn't mark as one looks just like typing.
- A step is timed and not measured, so it's only as true as the speed that the profile states. On an idle
  machine, the time from typing the start to typing the stop is right to within 5 ms.
- A frozen relay can't end a step. The arm runs on until it wakes, which the report shows as overrun.
- Where keys are only judged by rhythm, as behind tmux or screen or with a terminal that doesn't answer, a
  stall can't be told from a release. Two repeats and 50 ms of silence then count as letting go, so a hold
  can make another step after each such stall.

## Suspending
Ctrl-Z or SIGTSTP gives you your shell back, and `fg` goes on with the same console, rhythm, step, lock and
rows. The report's incidents say when it was suspended and resumed. After `bg`, the relay leaves the
terminal alone until `fg`. Where nothing could resume it, the session carries on.

A suspended relay can't stop the arm, so it stops any movement first, and waits for the confirmation. If
none comes, the usual escalation runs to its end before you get the shell.

Suspending has two limits:
- The console runs on, but nothing reads it. If it exits or reports motion, that's only dealt with after
  `fg`, and one that prints a great deal has to wait until then. An arm that runs on after the stop for
  Ctrl-Z is then an incident, but is usually read too late to change its row.
- The relay relies on SIGTTOU to hold it in the background, as an editor does. If it was started with that
  signal ignored, `bg` lets it draw over the shell.

## Your own simulator
Copy [demo/profile.json](demo/profile.json), which is the default, and pass it as `--profile`.

| Field | What it is |
|-|-|
| `stop`, `stopped` | The stop command, and the line that acknowledges it |
| `moves` | For each movement: its `name`, its `key` (such as `a` or `shift+left`), its `start` command, the `started` line that acknowledges that, and its `speed` in `unit`s a second (mm by default) |
| `refused` | Optional. The line with which the console turns down a start. It mustn't be printed for anything else |
| `ready` | Optional. Text to wait for before anything is typed at a new console |
| `prompt` | Optional. The console's prompt, to skip at the front of a line |
| `steps` | Optional. One to nine distances, each larger than the last, in each move's own unit. Each has to take from 10 ms to 60 s for every move. The digits from `1` up choose them, so no move may have one of those or `0` as its key |

An acknowledgment has to match a whole line, or the front of one if it ends in `*`. Every start has to
get its `started` line or the `refused` one. Until it does, no stop is confirmed, so a console that
passes over a start is interrupted and then hung up.

A profile is refused unless each move's key, held on an ordinary xterm, reaches the relay as that key.
These may be used:

| Key | Modifiers |
|-|-|
| Any character, such as `a`, `A` (or `shift+a`), `?` or `é` | `alt` or none. Write `?` and not `shift+/` |
| `a` to `z` but for `i` and `m`, and `\`, `]`, `^`, `_` and `space` | `ctrl` or `ctrl+alt` |
| `up`, `down`, `left`, `right`, `home`, `end`, `pageup`, `pagedown`, `insert`, `delete`, `f1` to `f20` | Any of `ctrl`, `alt` and `shift`, or none |
| `tab` | `shift`, `alt` or none |
| `backspace` | `alt` or none |
| `enter`, `space` | `alt` |

The exceptions are `ctrl+c`, `ctrl+r`, `ctrl+z` and any digits for steps, which the relay needs, and
`alt+[`, `alt+]`, `alt+_`, `alt+shift+o` and `alt+shift+p`, which like `esc` look like the front of a longer
sequence. The relay can't tell if your terminal or desktop keeps a key for itself, as many do
`shift+insert` and `alt+tab`.

## How late keys are found
Keys carry no time, so the relay keeps asking the terminal where its cursor is. A key that follows an
answer was typed after that question, which bounds its age. A key is discarded if it could be older
than `--max-age`, if it comes in a bunch, or if it's out of rhythm. Over a slow link, `--max-age` has
to be more than twice the round trip.

No key counts until the terminal has answered. For one that never does, pass `--allow-undated`.

tmux and screen answer by themselves, which hides any link in front of them. So if TMUX or STY is set and
isn't empty, the relay refuses to run without `--allow-undated`. With it, the screen and the report say
that delay in a link is only judged by rhythm.

There are three limits:
- With `--allow-undated`, a delay before this machine shows only in the rhythm until the terminal
  answers. The same always goes for a link in front of tmux or screen. A backlog that's replayed at the
  keyboard's own pace would then pass for a hold.
- A tmux or screen that those variables don't show goes unnoticed, as when you run ssh or sudo inside
  it. Such a backlog can then move the arm, while the relay says that every key's age is checked.
- A relay that's frozen, as by SIGSTOP, can't stop the arm until it runs again. One that's killed
  takes the console with it.

## What's proved
About every 5 ms, unless it's frozen or suspended, the relay decides what to tell the console. These rules
hold for those decisions, given the keys and the acknowledgments that it has read. Reading them rightly, and
deciding and acting on time, is only tested. So a "key" here may not have been pressed: a sequence that the
link cuts in two is read as several keys.

**Keys**
- A key is never taken for younger than it is, however long the link holds things up. So if it's really
  older than `--max-age`, it's found to be late. This assumes that the link keeps its order, and that
  the terminal answers only the relay's questions, each at most once. Behind tmux or screen, it covers
  only the way from there. With `--allow-undated`, it covers only the keys behind an answer.
- Without `--allow-undated`, no session runs unless TMUX and STY are both unset or empty.
- A key that's late or came in a bunch never starts or prolongs a movement.
- A stop is ordered at the first decision that's over two repeats and 50 ms after the key was last
  seen down, or that follows any other key.

**Stops**
- Before each movement, in any direction, a stop has been ordered and then confirmed. A `stopped` line
  confirms nothing while a start is unanswered, however late the console is.
- A stop that isn't confirmed in time is followed by the interrupt key, a hang-up and a kill, each
  when the one before has had its time. No key puts that off, and nor does anything else that the
  console prints.
- Motion that's reported at rest gets a stop, then the interrupt key and a lock, and then the hang-up, each at
  the next decision, unless the console has gone by then.
- A console that goes away before it's hung up locks the keys, whether the arm was moving, waiting to
  stop or at rest.
- After that, or an unacknowledged stop, nothing starts until a reset. A reset takes Ctrl-R and then an
  Enter that was typed after it. Nothing that the console prints lifts the lock.
- A session doesn't finish until its console has ended.

**Steps**
- A step is told to stop at the first decision once its time is up, or sooner, even if its start is
  unanswered. If the console has gone, it's hung up instead. Working out that time is only tested.
- Once a step has begun, its key starts nothing more until it's let go. That takes either another key, or
  two repeats and 50 ms of silence in which the keyboard, and not just the link, left out a repeat. Telling
  those apart has the same limits as the first rule under Keys.
- A key that's late or came in a bunch never lengthens the step or turns steps off.
- Only a digit changes the step, and not one that was found to be a possible piece of a sequence. Finding
  those is only tested.

**Suspending**
- Ctrl-Z asks to suspend, even if it's late or came in a bunch. From then until the session goes on, nothing
  starts, a movement is told to stop at the next decision, and no key changes the step or lifts a lock.
- The relay suspends itself only once the arm has been confirmed stopped or the console has ended, and each
  movement has its row.
- Suspending and resuming keeps the rhythm, the step, a lock and the rows, and the relay does nothing to
  the console in between. That the session then goes on with the same console is only tested.

**The report**

What's proved is each row's record and wording. That the printed table shows those rows is only tested.
- When the session ends, each movement that the relay started has one row, in order, and there are no others.
- A row's overrun ends at the first decision after the stop was confirmed or the console ended. If the same
  console reports motion within `--reply-timeout` of that, and is still there at the next decision, the
  movement is under way again, and is recorded as having run on.
- The overrun begins at the start command, or else no later than its key's last repeat was typed. That it
  doesn't begin needlessly early is only tested. For a step that ran until its time was up, it begins
  exactly then.
- A step is called full only if nothing stopped it before its time was up, and the console's first answer
  to its start acknowledged it. Any other is called cut short. Full doesn't mean that the arm went that
  far, since a console that's slow to start may hardly move it.
- A row says "confirmed" only if its own console confirmed the stop. It says more than that if the console
  reported another direction or a refusal before its first confirmation, or if the arm was recorded as having
  run on. Which of the endings it then gets is only tested.
- A row goes without its overrun only if its start was refused, its stop was confirmed, and no motion was
  recorded for it.
- With `--report`, no session runs until the path has been checked. What that check finds is only tested.

A few assumptions are only checked at run time, such as that a movement is in the profile and that
there's a console to give an order to. A wrong one would end the program, and the console with it.

## What's only tested
- Reading keys and answers from the terminal's bytes, and dating keys for `--allow-undated`.
- Which keys a profile may name, and that each moves the arm the way that the screen shows. That goes by
  a model of xterm, and not a real one.
- Measuring the rhythm, and telling that a key is held, so that the arm does move. That a reset works.
- Recognizing the acknowledgments in the console's output, and noticing that it has gone.
- Carrying out the orders, with the console's own interrupt key, and doing so on time, even if the
  terminal stalls or the relay wakes from a freeze.
- Which steps a profile may have, which digit chooses each, and ending one within 5 ms.
- That half a second off the key, or another key, allows another step, and that a sequence which the link
  cuts in two doesn't.
- That the job really is suspended and resumed, that SIGTSTP asks for it, what the shell gets, and that the
  terminal is left alone meanwhile.
- Ending in order at a signal, even while suspended, and saving the report.
- Telling whether a report can be saved or would replace the simulator, and that a refusal changes no file.
- The report's distances, incidents and layout, that a refused start has no overrun, which is the longest,
  when it has the Step column, the way it writes a time, the terminal's line, and the screen.

The tests in src/ use simulated time. They include generated sessions, in which the link stalls and the
console is slow, refuses, runs away, hangs, exits or prints its status. Those compare each start, step,
lock, reset, suspension, quit and row with what the keys and the arm really did. The scripts in test/ need
Python 3 and bash, and use real terminals, processes and signals.
