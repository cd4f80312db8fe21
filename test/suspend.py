#!/usr/bin/env python3
"""Suspends and resumes the built program, under a real shell."""
import fcntl
import os
import re
import signal
import struct
import sys
import termios
import time

sys.dont_write_bytecode = True
from shell import CTRL_Z, Job, incidents, state
from trainee import ARM, LEFT, Session

print("Ctrl-Z gives the shell back, and the session goes on after fg")
with Job(*ARM) as job:
    job.wait_for("MOVE LEFT", holding=LEFT)
    job.wait_for("STOP")
    job.wait(0.5)
    began = time.monotonic()
    job.suspend()
    assert state(*job.consoles()) not in "TZ"
    job.wait(began + 3 - time.monotonic())
    away = time.monotonic() - began
    drawn = job.resume()
    assert b"AT REST" in drawn and b"Ctrl-C quits. Ctrl-Z suspends." in drawn, drawn
    job.wait_for("MOVE UP", holding=b"w")
    code, report = job.quit()
    assert code == 0 and re.findall(r" s  (left|raise) ", report) == ["left", "raise"], report
    assert job.log() == ["STOP", "MOVE LEFT", "STOP", "MOVE UP", "STOP", "SIGHUP"], job.log()
    names, times = incidents(report)
    assert names == ["suspended", "resumed"] and abs(times[1] - times[0] - away) < 0.5, report
    assert len(job.consoles()) == 1

print("so does SIGTSTP, and fg draws the screen at its new size, with the same step")
with Job(*ARM) as job:
    job.do(b"2", b"chosen")
    os.kill(job.group, signal.SIGTSTP)
    job.suspend(b"")
    fcntl.ioctl(job.terminal, termios.TIOCSWINSZ, struct.pack("4H", 30, 100, 0, 0))
    drawn = job.resume()
    assert "─".encode() * 89 in drawn and b"[2] 5 mm (chosen)" in drawn, drawn
    job.wait_until(lambda: "MOVE LEFT" in job.log(), holding=LEFT)
    job.hold(LEFT, 1)
    code, report = job.quit()
    assert code == 0 and report.count(" s  left") == report.count("left  5 mm  0.10 s") == 1, report

print("it works before the rhythm has been measured, twice over")
with Job(*ARM, is_measured=False) as job:
    for _ in range(2):
        job.suspend()
        assert b"Hold down the space bar" in job.resume()
    job.measure()
    code, report = job.quit()
    assert code == 0 and incidents(report)[0] == ["suspended", "resumed"] * 2, report

print("a lock is kept, and a reset that was begun is canceled")
with Job(*ARM) as job:
    os.kill(int(*job.consoles()), signal.SIGKILL)
    job.do(b"", b"again")
    job.do(b"\x12", b"Enter")
    job.suspend()
    assert b"LOCKED" in job.resume()
    job.type(b"\r")
    job.wait(1)
    assert len(job.consoles()) == 1
    job.reset()
    assert len(job.consoles()) == 2 and job.quit()[0] == 1

print("after bg, it leaves the terminal alone until fg")
with Job(*ARM) as job:
    job.suspend()
    for _ in range(2):
        job.do(b"bg\r", b"&")
        job.expect_shell()
    job.resume()
    job.wait_for("MOVE LEFT", holding=LEFT)
    code, report = job.quit()
    names, times = incidents(report)
    assert code == 0 and names == ["suspended", "resumed"] and times[1] - times[0] > 1.5, report

for launcher in [[], ["sh", "-c", '"$@"; exit', "sh"]]:
    print("where nothing could resume it, the session carries on; launcher:", launcher)
    with Session(*ARM, launcher=launcher) as session:
        since = len(session.output)
        session.type(CTRL_Z)
        session.wait(1)
        assert b"AT REST" in session.output[since:].rpartition(b"\x1b[?1049h")[2]
        session.wait_for("MOVE LEFT", holding=LEFT)
        code, report = session.quit()
        assert code == 0 and "Incidents" not in report, report
