# Reviews

## 2027-01-07, at e68fa13
I ran the built program on pseudo-terminals, under bash, dash and tmux, mostly with a repeat every 33 ms.
These went as they should: Ctrl-Z held down or typed right behind `fg`, `bg` racing `fg`, two minutes in the
background, a console that dies there, and SIGSTOP or SIGKILL to the job. So did a 9 MB paste during a
movement, some thirty odd keys and broken sequences, screens from 0 by 0 to 1000 by 1000, rhythms from 6 to
190 ms, huge time limits, redirected streams, a FIFO as the report, and profiles with keys near `ctrl+z`.

### Bugs, worst first
**1. Without job control, Ctrl-Z can leave the terminal dead.**
- Input: from an interactive bash, start a second `bash`, type `set +m`, and run `held python3 demo/arm.py`.
  Move the arm, and press Ctrl-Z.
- Right: the session carries on. The ticket says so of "where nothing could resume it, as without a shell's
  job control", and README.md agrees. It does carry on if `set +m` is typed at the terminal's first shell.
- Seen: the relay left the screen and stopped, and no prompt came. `fg`, Ctrl-C, Ctrl-Z, Ctrl-\ and `echo hi`
  were only echoed, until I sent SIGCONT from outside that terminal. The same happened with no shell, under a
  launcher that gives its child a foreground process group and just waits for it to exit.

**2. A sequence that the link cuts in two changes the step, though no digit was pressed.**
- Input: press `3`, for 20 mm. Deliver one of the terminal's answers, `ESC [2;1R`, with a 100 ms stall after
  `ESC` or after `ESC [`. Later hold the left arrow for 1 s.
- Right: a step of 20 mm. The trainee chooses the step, and NOTES.md expects a link to cut an answer in two.
- Seen: the choice became 1 mm, and the hold moved the arm 1 mm. With steps off, a cut answer turned them on.
- It can also move the arm further than was chosen. Press `1`, and deliver a click, `ESC [<0;40;10M`, as `ESC`,
  an 80 ms stall, and the rest at a byte a millisecond, as a serial line would. Steps were turned off, and
  the next 1 s hold moved the arm about 50 mm in place of 1 mm.

**3. Over a slow but sound link, Ctrl-Z and Ctrl-C leave stray characters at the prompt.**
- Input: a steady round trip of 600 ms that loses nothing, with `--max-age 1500ms`, as README.md says to set
  for a slow link. Holding a key moves the arm. Press Ctrl-Z, wait for the prompt, and type `echo hi`.
- Right: `hi`. The ticket promises no stray characters on a healthy link, and neither README.md nor NOTES.md
  limits the round trip. (One test does expect the relay to give up on an answer after 300 ms.)
- Seen: `bash: 1Recho: command not found`, in 5 tries of 8. It was 1 of 8 at 400 ms, and none at 250 ms.
  Quitting left the same `1R`.

### Gaps for the owner to decide
I saw each of these. README.md or NOTES.md names the first five.
- **A full step may not have moved the arm.** A console that took 300 ms to act on a start ran a 5 mm step
  for 0 ms. The row said "5 mm", with 10.0 mm of overrun. Should so late an acknowledgment make a step full?
- **Nothing stops the arm during a suspension.** A console that set off by itself ran for all 3 s until `fg`.
  The report said "The arm wasn't moved.", with one incident and no distance.
- **Nor during a freeze.** SIGSTOP for 3 s made a 20 mm step overrun by 132 mm, as the report said.
- **A backlog can pass for a hold** behind a tmux whose TMUX is unset, or with `--allow-undated`. Repeats at
  the keyboard's pace moved the arm 50 mm while the real terminal answered nothing. Behind tmux, the report
  said that every key's age is checked. With `--allow-undated`, a 200 ms stall made two steps of one hold.
- **With SIGTTOU ignored,** `bg` draws over the shell and turns mouse reports on.
- **With steps off, a stall counts as letting go.** After the arm stopped by itself, NOTES.md says that its key
  does nothing until it's let go. With the answers held up for 500 ms, the same unbroken hold started it again.
- **Under `timeout 60 held …`,** Ctrl-Z, `bg` and `fg` leave the relay stopped, until another Ctrl-Z and `fg`.
