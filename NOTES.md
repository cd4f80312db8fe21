# Notes

## Rules that must always hold
README.md's Limits has the only exceptions.
1. The arm moves only while I hold its key, and in the direction that the screen shows for that key. It's told
   to stop once two repeats and 50 ms have gone by without one.
2. A backlog of old repeats never starts or prolongs a movement. Where the relay can tell that it's behind tmux
   or screen, nothing moves unless I allowed it, and it never says that every key's age is checked.
3. The arm never starts in any direction, least of all the opposite one, until the console has confirmed that
   it stopped.
4. A console that doesn't acknowledge a stop, or that keeps reporting motion after it says that it stopped, is
   interrupted and then hung up. No movement key then does anything until I deliberately reset.
5. However the session ends, the arm isn't left moving.
6. The report lists every movement. It never shows an unconfirmed stop as confirmed, or a step as full unless it
   was. A row never reads plain "confirmed" if the console said that the arm went another way, ran on or was
   refused.
7. A session that's refused starts no console and changes no file.
8. With a step chosen, one hold starts one movement at most, and the arm is told to stop once the step's time is
   up, or sooner.
9. Only a digit that I typed changes the step, and one that's late or bunched never lengthens it or turns steps
   off.
10. The relay suspends only once the arm has been confirmed stopped or the console has ended. While it's
    suspended, it reads nothing from my terminal and writes nothing to it. It resumes with the same console,
    rhythm, step, lock and rows.

## Other rules
**Keys**
- Nothing moves until the rhythm has been measured, from 16 steady repeats or taps of the space bar at 5 to 200
  a second, whose first half keeps the same pace as the second. Any such run measures it again.
- The arm starts at a key's fourth repeat, since a first press looks just like the front of a backlog.
- A hold whose repeats fall behind the rhythm is dropped until they catch up, as if the link were late.
- A question that the terminal doesn't answer is asked again after 1 s, and then ever more slowly.
- One movement runs at a time. Any other key, a paste, a click, the wheel or the window losing the focus stops it
  at once, even if that input is late. With steps off, a key that goes on repeating then starts another.

**The console**
- Each command is one line, acknowledged by one line, in order, and a stop is acknowledged even at rest. A
  console may also print `stopped` as its status, so that line confirms a stop only if it's read after the stop
  was typed, and after the last start was answered. A report of motion in any direction counts as that answer.
- A new console has to confirm a stop before anything moves, and so does any console after a reset.
- If a start is refused or isn't acknowledged in time, or the console reports that the arm has stopped by itself
  or is going another way, a stop is typed. That key then does nothing until it's let go, or with steps off,
  until a stall or a click breaks the hold.
- A line that matches the last start's `started` is never the wrong way, even if other moves share it. A wrong
  way that's reported once the stop has been typed gets its incident, but no other stop.
- The arm should be at rest from a stop's confirmation until the next start, reset or report of motion. So
  motion that's reported while a stop is awaited doesn't count toward the interrupt key.
- The arm is taken to stop when its console ends.

**Locks and resets**
- The interrupt key is the one that the console has set on its terminal. None is typed after `stty intr undef`,
  but it still is after `stty -isig`. Either way the stop is typed again, since the key may have discarded the
  first. A confirmation then ends the escalation, but the keys stay locked.
- The keys are also locked if the console exits, closes its terminal or never becomes ready.
- A reset is possible only once the arm has been confirmed stopped or the console has ended. Any key between
  Ctrl-R and Enter cancels it, and so does SIGTSTP, or an Enter that could have been typed before Ctrl-R arrived.

**Steps**
- A step's time is rounded to the microsecond, before it's compared with its limits.
- A step's key has been let go once it has been silent for two repeats and 50 ms, and the terminal's answers
  show that the silence was at the keyboard. They have to cover all of it, or 300 ms if that's less.
- Another key counts as letting go of it, even if it's late. A paste, a click, the wheel, the window losing the
  focus, SIGTSTP and the time spent suspended don't. Nor does a repeat or an answer that the link cuts in two,
  which reads as Esc and other keys. A real Esc with nothing behind it for 50 ms looks the same.
- A step has run until its time was up if nothing had stopped it by then. So one that a frozen relay ends late
  is full, unless the console has meanwhile stopped or gone, since that may have come first. Its overrun runs
  from when its time was up, even if its key had come up before.
- A step's start is acknowledged only if the first answer to it is that move's `started` line.
- After a step that was cut short, the screen says so until its key has been let go.

**Suspending and quitting**
- Ctrl-Z and SIGTSTP also wait for a new console to confirm its first stop, and for a stalled terminal to take
  output.
- From Ctrl-Z or SIGTSTP until the relay suspends, keys are taken to be meant for the shell. They move nothing,
  choose no step and reset nothing, and the shell doesn't get them. Ctrl-C still quits, in place of suspending,
  and a relay that's quitting doesn't suspend.
- After `bg`, the shell lists the job as stopped again. "resumed" is when the relay has the terminal back.
- Where Linux won't suspend the relay, Ctrl-Z still stops a movement, and the screen is drawn again.
- After a freeze, the relay reads no keys and draws nothing until the arm has stopped or the console has ended.
- Ctrl-C, a closed terminal and any signal that would end a program and can be caught all stop the arm, with
  the usual escalation, and then hang up. Repeating one doesn't hurry that, and the report is still written.
- `kill %1`, or closing the terminal, ends a suspended session in that way without `fg`, and the report has no
  "resumed". A signal other than SIGTERM, SIGHUP or SIGQUIT waits for `fg`.

**The report**
- An overrun begins at the earliest that the last repeat which counted could have been typed, or at the start
  command if that's later.
- An arm that runs on has the reply timeout counted from each new confirmation of its stop. A report of motion
  that comes later, or from another console, is an incident and changes no row.
- The count of discarded keys leaves out those that were only out of rhythm, as every hold's first are.

**Refusing a session**
- A refusal is one line on standard error, and comes before the screen is taken over. No report is printed or
  saved. `--help` is never refused.
- A profile is refused if it takes one of the relay's keys, or if an echoed command or a start's acknowledgment
  could pass for another acknowledgment.
