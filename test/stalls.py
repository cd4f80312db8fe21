#!/usr/bin/env python3
"""Freezes, stalls and floods the built program, which must still move the arm only while held."""
import os
import re
import signal
import sys
import termios

sys.dont_write_bytecode = True
from trainee import ARM, LEFT, RIGHT, Session

for answers in [True, False]:
    print("repeats that queue up while the relay is frozen are discarded; answers:", answers)
    with Session(*ARM, answers=answers) as session:
        session.wait_for("MOVE LEFT", holding=LEFT)
        os.kill(session.pid, signal.SIGSTOP)
        session.hold(LEFT, 1)
        session.hold(RIGHT, 1)
        os.kill(session.pid, signal.SIGCONT)
        session.wait(1)
        assert session.log() == ["STOP", "MOVE LEFT", "STOP"], session.log()
        session.wait_for("MOVE RIGHT", holding=RIGHT)
        code, report = session.quit()
        assert code == 0 and int(re.search(r"(\d+) late", report)[1]) >= 20, report
        assert int(re.search(r"left, by (\d+) ms", report)[1]) >= 2000, report

print("the terminal is made raw again after a freeze, in which a shell may have reset it")
with Session(*ARM) as session:
    os.kill(session.pid, signal.SIGSTOP)
    modes = termios.tcgetattr(session.terminal)
    modes[3] |= termios.ICANON
    termios.tcsetattr(session.terminal, termios.TCSANOW, modes)
    os.kill(session.pid, signal.SIGCONT)
    session.wait_for("MOVE LEFT", holding=LEFT)
    assert session.quit()[0] == 0

print("a terminal that takes no output stops the arm, though its key is still held")
with Session(*ARM) as session:
    session.wait_for("MOVE LEFT", holding=LEFT)
    with session.stalled():
        session.wait_for("STOP", holding=LEFT)
    session.wait_for("MOVE LEFT", holding=LEFT)
    assert session.quit()[0] == 0

print("a relay that wakes from a freeze stops the arm, though its terminal takes no output")
with Session(*ARM, "--ignore=stop") as session:
    session.wait_for("MOVE LEFT", holding=LEFT)
    with session.stalled():
        os.kill(session.pid, signal.SIGSTOP)
        session.wait(0.3)
        os.kill(session.pid, signal.SIGCONT)
        session.wait_until(lambda: "SIGINT" in session.log())
    assert session.quit()[0] == 1

print("so does one that wakes in the background, where using the terminal would freeze it again")
SHELL = ["sh", "-c", 'set -m; "$@"; echo frozen; read line; bg; read line; fg', "sh"]
with Session(*ARM, "--ignore=stop", launcher=SHELL) as session:
    session.wait_for("MOVE LEFT", holding=LEFT)
    os.kill(os.tcgetpgrp(session.terminal), signal.SIGSTOP)
    session.wait_until(lambda: b"frozen" in session.output)
    session.type(b"\n")
    session.wait_until(lambda: "SIGINT" in session.log())
    session.type(b"\n")
    session.wait_until(lambda: b"now" in session.output)
    session.reset()
    session.wait_for("MOVE RIGHT", holding=RIGHT)
    assert session.quit()[0] == 1

print("a megabyte of repeats moves nothing")
with Session(*ARM, answers=False) as session:
    for _ in range(1000):
        session.type(LEFT * 333)
        session.wait(0.001)
    code, report = session.quit()
    assert code == 0 and session.log() == ["STOP", "SIGHUP"], session.log()

print("a console that never stops printing doesn't starve the keyboard")
with Session("sh", "-c", 'yes "" & exec "$@"', "sh", *ARM, answers=False) as session:
    session.wait_for("MOVE LEFT", holding=LEFT)
    session.wait_for("STOP")
    code, report = session.quit()
    assert code == 0 and "mm  confirmed\n" in report, report
