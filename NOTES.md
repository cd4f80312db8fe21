# Notes

## Rules that must always hold
1. The arm moves only while I hold its key. It's told to stop once two repeats and 50 ms have gone by
   without one. The exception is a relay that's frozen by SIGSTOP, SIGTTIN or SIGTTOU, when the arm runs
   on until it wakes. No second process watches it, since that's a deliberate act and the arm is simulated.
2. A backlog of old repeats never starts or prolongs a movement. `--allow-undated` weakens this, and so
   does a tmux or screen that goes unnoticed, as README.md says.
3. The arm never starts in any direction, least of all the opposite one, until the console has
   confirmed that it stopped.
4. A stop that isn't acknowledged is followed by the interrupt key, and then by a hang-up.
5. After an unacknowledged stop, no movement key does anything until I deliberately reset.
6. However the session ends, the arm isn't left moving.
7. The report lists every movement, and never shows an unconfirmed stop as confirmed.
8. Where the relay can tell that it's behind tmux or screen, nothing moves unless I allowed it, and it
   never says that every key's age is checked.
9. A refusal starts no console and changes no file.
10. A key never moves the arm in another direction than the one that the screen shows for it.
11. With a step chosen, one hold starts one movement at most, and the arm is told to stop once the step's
    time is up, or sooner. Where keys are only judged by rhythm, a stall can pass for letting go, and a
    frozen relay can't end a step, as README.md says.
12. A late or bunched key never lengthens the step or turns steps off.
13. The report never shows a step as full unless it was.
14. Suspending and resuming loses nothing: the console, the rhythm, the step, a lock and the report's rows
    are all kept.
15. While it's suspended, the relay reads nothing from my terminal and writes nothing to it.
16. The relay suspends only once the arm has been confirmed stopped or the console has ended, since it
    can't keep rules 1 and 4 while it's suspended.
17. A console that keeps reporting motion after it says that it stopped is interrupted and then hung up, and
    the keys lock.
18. Only a digit that I typed changes the step.
19. A row never reads plain "confirmed" if the console said that the arm went another way, ran on or was refused.

## Other rules
- A profile gives the console's words. Each command is one line, acknowledged by one line, in order, and
  a stop is acknowledged even at rest. A console may also print `stopped` as its status, so that line
  confirms a stop only if it's read after the stop was typed, and after the last start was answered. A
  report of motion in any direction counts as that answer.
- A start that's never answered ends in a lock, the interrupt key and a hang-up, since a console that
  dropped it looks just like one that has yet to get to it.
- The arm is taken to stop when its console ends. The report still calls such a stop not confirmed.
- A first press moves nothing, since it looks just like the front of a backlog. The arm starts at the
  fourth repeat, which is about half a second after the key goes down.
- A terminal that doesn't answer needs `--allow-undated`, since it looks just like one whose answers are
  stuck behind a backlog.
- "How far" is both a time and a distance, which is that time at the speed that the profile states.
- Nothing moves until the rhythm has been measured, from 16 steady repeats of the space bar at 5 to
  200 a second, whose first half keeps the same pace as the second. Holding it again measures again.
- A hold whose repeats fall behind the rhythm is dropped until they catch up, as if the link were late.
- A question that the terminal doesn't answer is asked again after 1 s, and then ever more slowly. So if
  a link loses them for a time, the keys may not count for about as long again.
- One movement runs at a time. Any other key, a paste, a click, the wheel or the window losing the focus
  stops it at once, even if that input is late.
- The relay takes over the mouse, so selecting text needs Shift in most terminals.
- A new console has to confirm a stop before anything moves, and so does any console after a reset.
- The interrupt key is the one that the console has set on its terminal. If it has turned that off,
  that step only types the stop again.
- The stop is typed again after the interrupt key, which may have discarded the first. A confirmation
  then ends the escalation, but the keys stay locked.
- The keys are also locked if the console exits, closes its terminal or never becomes ready.
- A reset is possible only once the arm has been confirmed stopped or the console has ended, in which
  case it's started again. Any key between Ctrl-R and Enter cancels it.
- If a start is refused or isn't acknowledged in time, or the console reports that the arm has stopped
  by itself or is going another way, a stop is typed. That key then does nothing until it's let go.
- The arm should be at rest from a stop's confirmation until the next start, reset or report of motion. So
  motion that's reported while a stop is awaited doesn't count toward the interrupt key.
- An arm that runs on has the reply timeout counted from each new confirmation of its stop. A report that
  comes later, or from another console, is an incident and changes no row.
- Ctrl-C, a closed terminal and any signal that would end a program and can be caught all stop the arm,
  with the usual escalation, and then hang up. Repeating one doesn't hurry that, and the report is still
  written.
- After a freeze, the relay leaves the terminal alone until the arm has stopped or the console has
  ended. So it reads no keys and draws nothing until then.
- An overrun is the most that the arm can have run on. It lasts from the earliest that the last repeat
  which counted could have been typed, or the start command if that's later, until the stop was
  confirmed or else the console ended. So it may be too long by a repeat and the doubt about that
  repeat's age, which is about 30 ms on a local terminal and at most `--max-age`. But if a step ran until
  its time was up, its overrun lasts from then, even if its key had come up.
- A line that matches the last start's `started` is never the wrong way, even if other moves share it.
- A wrong way that's reported once the stop has been typed gets its incident, but no other stop.
- The count of discarded keys leaves out those that were only out of rhythm, as every hold's first are.
- A refusal is one line on standard error, and comes before the screen is taken over. No report is
  printed or saved. `--help` is never refused.
- Checking the report's path doesn't write its contents, so a full disk may only be found at the end.
- A profile is refused if it takes one of the relay's keys, or if an echoed command or a start's
  acknowledgment could pass for another acknowledgment.
- A profile may name a key that a terminal usually keeps for itself, such as `shift+insert`. The five Alt
  keys that look like the front of a sequence are refused along with `esc`.
- A step's time is rounded to the microsecond, before it's compared with its limits.
- A step's key has been let go once it has been silent for two repeats and 50 ms, and the terminal's
  answers show that the silence was at the keyboard. They have to cover all of it, or 300 ms if that's less.
- Another key counts as letting go even if it's late. A paste, a click, the wheel or the window losing the
  focus stops a step, but isn't letting go. Nor is a repeat or an answer that the link cuts in two, which
  reads as Esc and other keys. A real Esc with nothing behind it for 50 ms looks the same.
- A step has run until its time was up if nothing had stopped it by then. So one that a frozen relay ends
  late is full, and the excess is its overrun. But it's cut short if the console has meanwhile stopped or
  gone, since that may have come first.
- A step's start is acknowledged only if the first answer to it is that move's `started` line.
- After a step that was cut short, the screen says so until its key has been let go.
- Ctrl-Z and SIGTSTP stop a movement, and wait for the confirmation. If none comes, the usual escalation runs
  first, so that console may be hung up. They also wait for a new console to confirm its first stop, and
  for a stalled terminal to take output.
- From Ctrl-Z or SIGTSTP until the relay suspends, keys are taken to be meant for the shell. They move
  nothing, choose no step and reset nothing, and the shell doesn't get them. Ctrl-C still quits, in place
  of suspending, and a relay that's quitting doesn't suspend.
- SIGTSTP cancels a reset that's waiting for Enter, as Ctrl-Z does. It isn't letting go of a step's key, and
  nor is the time spent suspended.
- After `bg`, the shell lists the job as stopped again. "resumed" is when the relay has the terminal back.
- `kill %1`, or closing the terminal, ends a suspended session without `fg`. The report is then saved and
  printed as usual, with no "resumed". A signal other than SIGTERM, SIGHUP or SIGQUIT waits for `fg`.
- Where nothing could resume the relay, Ctrl-Z still stops a movement, and the screen is drawn again.
