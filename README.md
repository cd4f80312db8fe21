# Move Only While Held

`held` is a Linux program for trainees who practice remote handling with a simulated arm. The simulator's
console takes a command to start the arm, and keeps it moving until it gets another to stop. `held` is a relay
that types those commands for you, so that the arm moves only while you hold a key.

A terminal never reports that a key has been released. It only repeats a key that's down. So the relay measures
the rhythm of your keyboard's repeats, and takes a key to be let go once two repeats and 50 ms have gone by
without one. The arm therefore always goes a little further than you meant, and a report shows how far.

The relay discards old repeats that were held up on their way, and waits for the console to confirm each stop
before it starts another movement. If a stop isn't confirmed, it locks the movement keys until you reset it.

## Running a session
Run these from the project's top folder, in a terminal that isn't inside tmux or screen. They need Stet and
Python 3, and demo/arm.py stands in for a simulator.

    stet build -o tmp/held
    tmp/held python3 demo/arm.py

1. Hold the space bar until the screen says "Hold a movement key to move." That measures the rhythm.
2. Hold the left arrow for about two seconds, and let go. The arm starts about half a second after the key goes
   down, so a tap moves nothing.
3. Do the same with `w`, which raises the arm. The screen lists the other movement keys.
4. Press Ctrl-C to quit.

The relay then prints a report like this one, with your own figures:

    Keyboard: a repeat every 33 ms, so 116 ms of silence is a release.
    Terminal: it answers, so every key's age is checked.
    Movement keys discarded: 0 late, 0 bunched.

     Start  Move     Held  Overrun  Distance  Stop
    3.30 s  left   1.08 s   126 ms    6.3 mm  confirmed
    6.00 s  raise  1.86 s   136 ms    2.7 mm  confirmed

    Longest overrun: raise, by 136 ms or 2.7 mm (confirmed).

To save the report as well, put `--report FILE` before the simulator's command. The session is refused if that
path can't be saved to, and checking it changes no file. It's also refused if the path leads, by any name or
link, to the profile, or to a regular file that's the simulator's program or one of its arguments.

`tmp/held --help` lists the options and time limits. The exit code is normally 0. It's 1 if the keys were ever
locked, 2 if the session was refused or its console couldn't start, and 3 if the report couldn't be printed or
saved.

## Reading the report
Each movement has a row.
- **Start** is when its start command was typed, counting from the beginning of the session.
- **Held** is how long after that its key was known to be down.
- **Overrun** is the time from then until the console confirmed the stop, or else ended. It's the most that the
  arm can have moved after you let go.
- **Distance** is how far the arm goes in that time, at the speed that the profile states. It has one decimal
  for a speed of 10 or more, two from 1, three from 0.1, and so on, up to nine.
- **Stop** says how the movement ended, with the first of these that fits.

| Stop | What happened |
|-|-|
| NOT CONFIRMED, console ended | The console ended without confirming the stop |
| confirmed after the interrupt key | It took the interrupt key to stop the arm |
| confirmed, arm went the wrong way | The console reported another direction, at any time before it first confirmed the stop |
| confirmed, but the arm ran on | It reported motion soon after confirming the stop |
| confirmed, start refused | It turned the start down, however late, and reported no motion. Overrun and Distance are `-`, and the row is never the longest or last overrun |
| confirmed, arm stopped by itself | It reported a stop before it was told to |
| confirmed, but the start wasn't | It didn't answer the start in time, or it both turned it down and reported motion |
| confirmed | The stop was confirmed, and none of the above happened |

Below the rows, a list of incidents says when the keys were locked or reset, and what else went wrong.

## When a stop fails
The console has half a second to confirm a stop, or as long as `--reply-timeout` says. If it doesn't, the relay
escalates. It types the console's interrupt key, then hangs up, and then kills it, and allows the same time for
each. The movement keys stay locked until you press Ctrl-R and then Enter, which also starts the console again if
it has ended. To practice that, and keep the report, run this and make a movement:

    tmp/held --report tmp/report.txt python3 demo/arm.py --ignore stop

A console may also say that it has stopped, and then report motion. Counting from the last start or reset, the
first such report gets a stop, the second the interrupt key and a lock, and the third the hang-up. If one is
read within the reply timeout of a movement's confirmed stop, that movement wasn't over. Its overrun then lasts
until the next confirmation or the console's end.

## Steps
To line the arm up, press `1`, `2` or `3` for steps of 1, 5 or 20 mm. Each hold then moves the arm that
far and stops it, and letting go stops it sooner. `0` turns steps off, which is how a session begins. A
digit that's late or came in a bunch may shorten the step, but never lengthens it or turns steps off.

For another step, let go of the key and hold it again. If the link from your terminal stalls, that isn't letting
go of a step's key, and where there's doubt, the key is taken to be still down. On a healthy link, half a second
off the key is enough, and so is pressing another key.

If the session had a step, the report has a column for it:

     Start  Move   Step                Held  Overrun  Distance  Stop
    2.28 s  left   5 mm              0.10 s     2 ms    0.1 mm  confirmed
    4.76 s  raise  20 mm, cut short  0.28 s   140 ms    2.8 mm  confirmed
    7.24 s  left   -                 1.04 s   150 ms    7.5 mm  confirmed

A step is full if it ran until its time was up and the console acknowledged its start, however late. For
one that ran until its time was up, Held is that time, and the overrun runs from then.

## Suspending
Ctrl-Z or SIGTSTP gives you your shell back, and `fg` goes on with the same console, rhythm, step, lock and
rows. The report's incidents say when it was suspended and resumed. After `bg`, the relay leaves the
terminal alone until `fg`. If Linux finds that nothing could resume the relay, the session carries on. Under a
nested shell with `set +m`, or under `timeout`, it can go wrong, as [Limits](#limits) says.

A suspended relay can't stop the arm, so it stops any movement first, and waits for the confirmation. If
none comes, the usual escalation runs to its end before you get the shell.

## Your own simulator
A profile gives the console's words and the movement keys. Copy [demo/profile.json](demo/profile.json), which is
the default, edit it, and pass it as `--profile`.

| Field | What it is |
|-|-|
| `stop`, `stopped` | The stop command, and the line that acknowledges it |
| `moves` | For each movement: its `name`, its `key` (such as `a` or `shift+left`), its `start` command, the `started` line that acknowledges that, and its `speed` in `unit`s a second (mm by default) |
| `refused` | Optional. The line with which the console turns down a start. It mustn't be printed for anything else |
| `ready` | Optional. Text to wait for before anything is typed at a new console |
| `prompt` | Optional. The console's prompt, to skip at the front of a line |
| `steps` | Optional. One to nine distances, each larger than the last, in each move's own unit. Each has to take from 10 ms to 60 s for every move. The digits from `1` up choose them, so no move may have one of those or `0` as its key |

Once any prompt has been skipped, an acknowledgment has to match the rest of the line, or the front of that if
it ends in `*`. Every start has to get its `started` line or the `refused` one. Until it does, no stop is
confirmed, so a console that passes over a start is interrupted and then hung up.

A profile is refused unless each move's key, held on an ordinary xterm, reaches the relay as that key.
These may be used:

| Key | Modifiers |
|-|-|
| Any character, such as `a`, `A` (or `shift+a`), `?` or `é` | `alt` or none. Write `?` and not `shift+/`, and `alt+shift+a` and not `alt+A` |
| `a` to `z` but for `i` and `m`, and `\`, `]`, `^`, `_` and `space` | `ctrl` or `ctrl+alt` |
| `up`, `down`, `left`, `right`, `home`, `end`, `pageup`, `pagedown`, `insert`, `delete`, `f1` to `f20` | Any of `ctrl`, `alt` and `shift`, or none |
| `tab` | `shift`, `alt` or none |
| `backspace` | `alt` or none |
| `enter`, `space` | `alt` |

The exceptions are `ctrl+c`, `ctrl+r`, `ctrl+z` and any digits for steps, which the relay needs, and
`alt+[`, `alt+]`, `alt+_`, `alt+shift+o` and `alt+shift+p`, which like `esc` look like the front of a longer
sequence.

## How late keys are found
A link such as ssh can hold keys up, and deliver them after you've let go. Keys carry no time, so the relay keeps
asking the terminal where its cursor is. A key that follows an answer was typed after that question, which
bounds its age. A key is discarded if it could be older than `--max-age`, if it comes in a bunch, or if it's out
of rhythm.

No key counts until the terminal has answered. For one that never does, pass `--allow-undated`.

tmux and screen answer by themselves, which hides any link in front of them. So if TMUX or STY is set and
isn't empty, the relay refuses to run without `--allow-undated`. With it, the screen and the report say
that delay in a link is only judged by rhythm.

## Limits
**Keys**
- With steps off, a click stops a held key's movement only for a moment, since the key's repeats start it again.
  A stall in the link counts as letting go, so after one, the same hold can restart a movement that was cut short.
- Steady taps of the space bar replace the rhythm. A real hold may then move nothing, while tapping a movement
  key moves the arm. Hold the space bar to measure it again.
- An answer, a click, a paste or another key's sequence never changes the step, even if the link cuts it in
  two. So a digit is ignored if it could be the rest of one, as it could straight after Esc or Alt-[. The
  terminal's next answer ends that doubt, and if it doesn't answer, so does an arrow key.
- A paste that the terminal doesn't mark as one looks just like typing.
- The relay takes over the mouse, so selecting text needs Shift in most terminals.

**The link to your terminal**
- Over a slow link, `--max-age` has to be more than twice the round trip.
- With a round trip of 600 ms, suspending or quitting can leave "1R" at the shell's prompt. And Enter half a
  second after Ctrl-R doesn't reset, so wait a second and a half between them.
- If the link loses the terminal's answers for a time, keys may not count for about as long again.
- With `--allow-undated`, a delay before this machine shows only in the rhythm until the terminal answers. The
  same always goes for a link in front of tmux or screen. A backlog that's replayed at the keyboard's own pace
  then passes for a hold. A stall passes for letting go, so a hold can make another step after each one.
- A tmux or screen that TMUX and STY don't show goes unnoticed, as when you run ssh or sudo inside it. Such a
  backlog can then move the arm, while the relay says that every key's age is checked.

**Suspending and freezing**
- Ctrl-Z leaves the terminal dead under a nested shell with `set +m`. To recover, send the relay SIGCONT from
  another terminal.
- Under `timeout`, `bg` and `fg` leave the relay stopped, until another Ctrl-Z and `fg`.
- The relay relies on SIGTTOU to hold it in the background, as an editor does. If it was started with that
  signal ignored, `bg` lets it draw over the shell.
- While the relay is suspended, the console runs on, but nothing reads it. If it exits or reports motion, that's
  only dealt with after `fg`, and one that prints a great deal has to wait until then. An arm that runs on after
  the stop for Ctrl-Z is then an incident, but is usually read too late to change its row.
- A relay that's frozen by SIGSTOP, SIGTTIN or SIGTTOU can't stop the arm or end a step. The arm runs on until
  the relay wakes, which the report shows as overrun. A relay that's killed takes the console with it.

**The console**
- A console with `stty -isig` reads the interrupt key as part of the next stop, and is hung up.
- A console that takes longer than the reply timeout to exit is killed, even at an ordinary quit.
- An arm that runs on silently can't be noticed, and nor can one whose console is hung up for quitting before it
  says so.

**Profiles**
- An acknowledgment that begins like the profile's prompt is never recognized, as with `>> STOPPED` and the
  prompt `> `.
- `alt+X` in a profile means `alt+x`. For the capital, write `alt+shift+x`.
- The relay can't tell if your terminal or desktop keeps a key for itself, as many do `shift+insert` and `alt+tab`.

**Steps and the report**
- A step is timed and not measured, so it's only as true as the speed that the profile states. On an idle
  machine, the time from typing the start to typing the stop is right to within 5 ms.
- A full step may not have gone its whole distance, since a console that's slow to start may hardly move the arm.
- An overrun may be too long by one repeat, and by the doubt about the last repeat's age. That doubt is about
  30 ms on a local terminal, and at most `--max-age`.
- The report can still replace a simulator's file whose name is inside a longer argument, as in
  `--script=arm.py`, or that the console looks up for itself, as in `python3 -m arm`.
- Checking the report's path doesn't write its contents, so a full disk may only be found at the end.
- If the report's file has other hard links, they keep the old report. Stet's library may say so on standard
  error as soon as the path is checked.

## What's proved
About every 5 ms, unless it's frozen or suspended, the relay decides what to tell the console. These rules
hold for those decisions, given the keys and the acknowledgments that it has read. Reading them rightly, and
deciding and acting on time, is only tested. So a "key" here may not have been pressed: a sequence that the
link cuts in two is read as several keys.

**Keys**
- A key is never taken for younger than it is, however long the link holds things up. So if it's really
  older than `--max-age`, it's found to be late. This assumes that the link keeps its order, and that
  the terminal answers only the relay's questions, each at most once. Behind tmux or screen, it covers
  only the way from there. With `--allow-undated`, it covers only the keys behind an answer.
- Without `--allow-undated`, no session runs unless TMUX and STY are both unset or empty.
- A key that's late or came in a bunch never starts or prolongs a movement.
- A stop is ordered at the first decision that's over two repeats and 50 ms after the key was last
  seen down, or that follows any other key.

**Stops**
- Before each movement, in any direction, a stop has been ordered and then confirmed. A `stopped` line
  confirms nothing while a start is unanswered, however late the console is.
- A stop that isn't confirmed in time is followed by the interrupt key, a hang-up and a kill, each
  when the one before has had its time. No key puts that off, and nor does anything else that the
  console prints.
- Motion that's reported at rest gets a stop, then the interrupt key and a lock, and then the hang-up, each at
  the next decision, unless the console has gone by then.
- A console that goes away before it's hung up locks the keys, whether the arm was moving, waiting to
  stop or at rest.
- After that, or an unacknowledged stop, nothing starts until a reset. A reset takes Ctrl-R and then an
  Enter that was typed after it. Nothing that the console prints lifts the lock.
- A session doesn't finish until its console has ended.

**Steps**
- A step is told to stop at the first decision once its time is up, or sooner, even if its start is
  unanswered. If the console has gone, it's hung up instead. Working out that time is only tested.
- Once a step has begun, its key starts nothing more until it's let go. That takes either another key, or
  two repeats and 50 ms of silence in which the keyboard, and not just the link, left out a repeat. Telling
  those apart has the same limits as the first rule under Keys.
- A key that's late or came in a bunch never lengthens the step or turns steps off.
- Only a digit changes the step, and not one that was found to be a possible piece of a sequence. Finding
  those is only tested.

**Suspending**
- Ctrl-Z asks to suspend, even if it's late or came in a bunch. From then until the session goes on, nothing
  starts, a movement is told to stop at the next decision, and no key changes the step or lifts a lock.
- The relay suspends itself only once the arm has been confirmed stopped or the console has ended, and each
  movement has its row.
- Suspending and resuming keeps the rhythm, the step, a lock and the rows, and the relay does nothing to
  the console in between. That the session then goes on with the same console is only tested.

**The report**

What's proved is each row's record and wording. That the printed table shows those rows is only tested.
- When the session ends, each movement that the relay started has one row, in order, and there are no others.
- A row's overrun ends at the first decision after the stop was confirmed or the console ended. If the same
  console reports motion within `--reply-timeout` of that, and is still there at the next decision, the
  movement is under way again, and is recorded as having run on.
- The overrun begins at the start command, or else no later than its key's last repeat was typed. That it
  doesn't begin needlessly early is only tested. For a step that ran until its time was up, it begins
  exactly then.
- A step is called full only if nothing stopped it before its time was up, and the console's first answer
  to its start acknowledged it. Any other is called cut short.
- A row says "confirmed" only if its own console confirmed the stop. It says more than that if the console
  reported another direction or a refusal before its first confirmation, or if the arm was recorded as having
  run on. Which of the endings it then gets is only tested.
- A row goes without its overrun only if its start was refused, its stop was confirmed, and no motion was
  recorded for it.
- With `--report`, no session runs until the path has been checked. What that check finds is only tested.

A few assumptions are only checked at run time, such as that a movement is in the profile and that
there's a console to give an order to. A wrong one would end the program, and the console with it.

## What's only tested
Tests check the following, and no proof covers it.
- Keys and answers are read rightly from the terminal's bytes, and keys are dated rightly for `--allow-undated`.
- A profile may name just the keys listed above, and each moves the arm the way that the screen shows. That goes
  by a model of xterm, and not a real one.
- The rhythm is measured and a held key is recognized, so that the arm does move. A reset works.
- The acknowledgments in the console's output are recognized, and a console that has gone is noticed.
- The orders are carried out, with the console's own interrupt key, and on time, even if the terminal stalls or
  the relay wakes from a freeze.
- A profile's steps are checked, each digit chooses the right one, and a step ends within 5 ms of its time.
- Half a second off the key, or another key, allows another step, and a sequence that the link cuts in two doesn't.
- The job really is suspended and resumed, SIGTSTP asks for that, the shell gets a usable terminal, and the relay
  leaves it alone meanwhile.
- A signal ends the session in order, even while it's suspended, and the report is saved.
- The relay can tell whether a report can be saved or would replace the profile or the simulator, and a refusal
  changes no file.
- The report has the right distances, times, incidents, longest overrun, line about the terminal and layout. It
  has the Step column just when it should, and a refused start has no overrun.
- The screen shows the session's state, and what to do next.

The tests in src/ use simulated time. They include generated sessions, in which the link stalls and the
console is slow, refuses, runs away, hangs, exits or prints its status. Those compare each start, step,
lock, reset, suspension, quit and row with what the keys and the arm really did. The scripts in test/ need
Python 3 and bash, and use real terminals, processes and signals.

## Working on the code
A change has to pass `stet prove --thorough`, and then `stet test --thorough --scripts`. [NOTES.md](NOTES.md) has
the rules that it has to keep.

Begin with src/relay.stet, which holds a session's rules and does no input or output. src/promises.stet spells
out what each of its decisions promises, and src/interlock.stet chooses what to tell the console.
src/session.stet connects them to the terminal and the simulator. The tests of the whole program are in
src/end_to_end/, with a file for each topic.
