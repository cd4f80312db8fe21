#!/usr/bin/env python3
"""Freezes, stalls and floods the built program, which must still move the arm only while held."""
import os
import re
import signal
import sys
import termios

sys.dont_write_bytecode = True
from trainee import ARM, LEFT, RIGHT, Session

for answers in [True, False]:
    print("repeats that queue up while the relay is frozen are discarded; answers:", answers)
    with Session(*ARM, answers=answers) as session:
        session.wait_for("MOVE LEFT", holding=LEFT)
        os.kill(session.pid, signal.SIGSTOP)
        session.hold(LEFT, 1)
        session.hold(RIGHT, 1)
        os.kill(session.pid, signal.SIGCONT)
        session.wait(1)
        assert session.log() == ["STOP", "MOVE LEFT", "STOP"], session.log()
        session.wait_for("MOVE RIGHT", holding=RIGHT)
        code, report = session.quit()
        assert code == 0 and int(re.search(r"(\d+) late", report)[1]) >= 20, report
        assert int(re.search(r"left, by (\d+) ms", report)[1]) >= 2000, report

print("the terminal is made raw again after a freeze, in which a shell may have reset it")
with Session(*ARM) as session:
    os.kill(session.pid, signal.SIGSTOP)
    modes = termios.tcgetattr(session.terminal)
    modes[3] |= termios.ICANON
    termios.tcsetattr(session.terminal, termios.TCSANOW, modes)
    os.kill(session.pid, signal.SIGCONT)
    session.wait_for("MOVE LEFT", holding=LEFT)
    assert session.quit()[0] == 0

print("a terminal that takes no output stops the arm, though its key is still held")
with Session(*ARM) as session:
    session.wait_for("MOVE LEFT", holding=LEFT)
    far_side = os.open(os.readlink(f"/proc/{session.pid}/fd/0"), os.O_RDWR | os.O_NOCTTY)
    termios.tcflow(far_side, termios.TCOOFF)
    session.wait_for("STOP", holding=LEFT)
    termios.tcflow(far_side, termios.TCOON)
    os.close(far_side)
    session.wait_for("MOVE LEFT", holding=LEFT)
    assert session.quit()[0] == 0

print("a megabyte of repeats moves nothing")
with Session(*ARM, answers=False) as session:
    for _ in range(1000):
        session.type(LEFT * 333)
        session.wait(0.001)
    code, report = session.quit()
    assert code == 0 and session.log() == ["STOP", "SIGHUP"], session.log()

print("a console that never stops printing doesn't starve the keyboard")
with Session("sh", "-c", 'yes "" & exec "$@"', "sh", *ARM, answers=False) as session:
    session.wait_for("MOVE LEFT", holding=LEFT)
    session.wait_for("STOP")
    code, report = session.quit()
    assert code == 0 and "mm  confirmed\n" in report, report
