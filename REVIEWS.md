# Reviews
Bugs 2, 4 and 5 have since been fixed, and so have two of the gaps: a console that says STOPPED and runs on, and
a report that names the simulator's script.

## 2027-01-07, at e68fa13
I ran the built program on pseudo-terminals, under bash, dash and tmux, mostly with a repeat every 33 ms.
These went as they should: Ctrl-Z held down or typed right behind `fg`, `bg` racing `fg`, two minutes in the
background, a console that dies there, and SIGSTOP or SIGKILL to the job. So did a 9 MB paste during a
movement, some thirty odd keys and broken sequences, screens from 0 by 0 to 1000 by 1000, rhythms from 6 to
190 ms, huge time limits, redirected streams, a FIFO as the report, and profiles with keys near `ctrl+z`.

### Bugs, worst first
**1. Without job control, Ctrl-Z can leave the terminal dead.**
- Input: from an interactive bash, start a second `bash`, type `set +m`, and run `held python3 demo/arm.py`.
  Move the arm, and press Ctrl-Z.
- Right: the session carries on. The ticket says so of "where nothing could resume it, as without a shell's
  job control", and README.md agrees. It does carry on if `set +m` is typed at the terminal's first shell.
- Seen: the relay left the screen and stopped, and no prompt came. `fg`, Ctrl-C, Ctrl-Z, Ctrl-\ and `echo hi`
  were only echoed, until I sent SIGCONT from outside that terminal. The same happened with no shell, under a
  launcher that gives its child a foreground process group and just waits for it to exit.

**2. A sequence that the link cuts in two changes the step, though no digit was pressed.**
- Input: press `3`, for 20 mm. Deliver one of the terminal's answers, `ESC [2;1R`, with a 100 ms stall after
  `ESC` or after `ESC [`. Later hold the left arrow for 1 s.
- Right: a step of 20 mm. The trainee chooses the step, and NOTES.md expects a link to cut an answer in two.
- Seen: the choice became 1 mm, and the hold moved the arm 1 mm. With steps off, a cut answer turned them on.
- It can also move the arm further than was chosen. Press `1`, and deliver a click, `ESC [<0;40;10M`, as `ESC`,
  an 80 ms stall, and the rest at a byte a millisecond, as a serial line would. Steps were turned off, and
  the next 1 s hold moved the arm about 50 mm in place of 1 mm.

**3. Over a slow but sound link, Ctrl-Z and Ctrl-C leave stray characters at the prompt.**
- Input: a steady round trip of 600 ms that loses nothing, with `--max-age 1500ms`, as README.md says to set
  for a slow link. Holding a key moves the arm. Press Ctrl-Z, wait for the prompt, and type `echo hi`.
- Right: `hi`. The ticket promises no stray characters on a healthy link, and neither README.md nor NOTES.md
  limits the round trip. (One test does expect the relay to give up on an answer after 300 ms.)
- Seen: `bash: 1Recho: command not found`, in 5 tries of 8. It was 1 of 8 at 400 ms, and none at 250 ms.
  Quitting left the same `1R`.

### Gaps for the owner to decide
I saw each of these. README.md or NOTES.md names the first five.
- **A full step may not have moved the arm.** A console that took 300 ms to act on a start ran a 5 mm step
  for 0 ms. The row said "5 mm", with 10.0 mm of overrun. Should so late an acknowledgment make a step full?
- **Nothing stops the arm during a suspension.** A console that set off by itself ran for all 3 s until `fg`.
  The report said "The arm wasn't moved.", with one incident and no distance.
- **Nor during a freeze.** SIGSTOP for 3 s made a 20 mm step overrun by 132 mm, as the report said.
- **A backlog can pass for a hold** behind a tmux whose TMUX is unset, or with `--allow-undated`. Repeats at
  the keyboard's pace moved the arm 50 mm while the real terminal answered nothing. Behind tmux, the report
  said that every key's age is checked. With `--allow-undated`, a 200 ms stall made two steps of one hold.
- **With SIGTTOU ignored,** `bg` draws over the shell and turns mouse reports on.
- **With steps off, a stall counts as letting go.** After the arm stopped by itself, NOTES.md says that its key
  does nothing until it's let go. With the answers held up for 500 ms, the same unbroken hold started it again.
- **Under `timeout 60 held …`,** Ctrl-Z, `bg` and `fg` leave the relay stopped, until another Ctrl-Z and `fg`.

## 2027-01-07, a second review, at a8daf22
The review above mostly tried the terminal and suspending, so I tried the console, profiles and the report.
These went as they should: consoles that use Python's or Node's readline, flood their terminal with status or
random bytes, get frozen, exit and leave a helper, or run behind `sh` or `setsid` when the relay is killed. So
did 62 kinds of movement key, odd arguments, 200 resets, a program removed before a reset, a freeze while a stop
is awaited, ending on a stalled terminal, and reports through links, to devices and with a 255-byte name.

### Bugs, worst first
They're numbered on from the three above, which are still open.

**4. With a profile in meters, the report shows overruns as no distance at all.**
- Input: the default profile with `"unit": "m"`, speeds of 0.05 and 0.02, and steps of `[0.001, 0.005, 0.02]`.
  Run `demo/arm.py --ignore stop`, and hold the left arrow for 1.5 s.
- Right: about 0.032 m, for an overrun of 639 ms. SPEC.md says that the report "shows how far each movement
  overran", README.md allows any unit, and this is more than the profile's largest step.
- Seen: `0.0 m` in the row, and "Longest overrun: left, by 639 ms or 0.0 m". An ordinary release, with 7 mm of
  overrun, read `0.0 m` too, in a table whose Step column said `0.005 m`.

**5. The report leaves out that a short step went the wrong way.**
- Input: a console that takes 50 ms over each command, and answers `MOVE LEFT` with `MOVING RIGHT`. Press `1`,
  and hold the left arrow for 1 s, three times.
- Right: each row says "confirmed, arm went the wrong way", and has an incident, as with `2` chosen or steps off.
  The ticket for steps says that acknowledgments are "as for any movement", and counts them however late.
- Seen: three rows of "left", "1 mm, cut short" and plain "confirmed", and no incidents. That reads as three
  moves to the left, though the console said each time that the arm went right.

**6. A console that has turned off its interrupt key by `-isig` gets a spoiled stop, and is hung up.**
- Input: a console that runs `stty -isig`, reads lines, and misses the first STOP of a movement but would obey
  a second. Hold the left arrow for 1 s.
- Right: it reads `STOP` again, and confirms it. NOTES.md says of the interrupt key, "If it has turned that off,
  that step only types the stop again." That's what happens after `stty intr undef`.
- Seen: it read the line `\x03STOP`, which isn't a command. It was hung up 500 ms later, and the row said
  NOT CONFIRMED, with 57.5 mm of overrun in place of 31.4 mm.

**7. An acknowledgment that begins like the prompt is never recognized.**
- Input: a profile with `"prompt": "> "` and `"stopped": ">> STOPPED"`, and a console that answers each STOP at
  once with just that line. The same goes for `"* "` and `"** STOPPED"`.
- Right: the stop is confirmed, since the whole line matches, as README.md asks. It is if the profile has no `prompt`.
- Seen: the profile was accepted, but no session could begin. After 5 s the sound console was interrupted and
  then hung up, with "locked, as a stop wasn't acknowledged" and exit code 1.

### Gaps for the owner to decide
I saw each of these. The first five follow from rules in README.md or NOTES.md.
- **A console that says STOPPED and runs on is never escalated.** One that went on printing `MOVING` ten times a
  second got 44 more stops, each an incident, but no interrupt key and no lock. `MOVE RIGHT` was typed while it
  was still going left. The row said "confirmed" and 7.0 mm, for about 180 mm, and the exit code was 0.
- **A click stops the arm only for a moment.** With steps off, the key that's still down started it again after
  about 120 ms.
- **Tapping the space bar can replace a good rhythm.** Twenty taps, 180 ms apart, did so. A real hold then moved
  nothing, with no key counted as discarded, while tapping an arrow moved the arm and overran by 21.6 mm.
- **Over a slow link, a deliberate reset is canceled.** With a 600 ms round trip and `--max-age 1500ms`, Enter
  half a second after Ctrl-R failed four times of four. It worked after 1.5 s.
- **Lost answers outlast the fault.** After 7.5 s of them, keys were discarded for 7.5 s more on a sound link.
- **An ordinary quit kills a console that's slow to exit.** One that takes 1 s to save its state at a hang-up
  never finished. The report said "killed the console", and the exit code was 0.
- **`--report` may name the simulator's own script,** which it then replaces. The profile is protected from that.
- **`alt+X` in a profile means `alt+x`,** as the screen shows, though `A` means `shift+a`.
