#!/usr/bin/env python3
"""Makes steps with the built program, and asks the arm how far it really went."""
import re
import statistics
import sys
import time

sys.dont_write_bytecode = True
from trainee import ARM, INTERVAL, LEFT, RIGHT, Session


def choose(session, digit):
    session.wait(0.5)
    session.type(digit)
    session.wait(0.5)


def begin_step(session, key):
    starts = len(session.log())
    session.wait_until(lambda: len(session.log()) > starts, holding=key)


print("a step of 5 mm is right to within 5 ms, which is 0.25 mm")
with Session("sh", "-c", '"$@" | tee said', "sh", *ARM) as session:
    choose(session, b"2")
    for _ in range(7):
        begin_step(session, RIGHT)
        session.hold(RIGHT, 0.5)
        session.wait(0.5)
    code, report = session.quit()
    with open("session/said") as file:
        positions = [float(x) for x in re.findall(r"x=(\S+)", file.read())]
    lengths = [after - before for before, after in zip(positions, positions[1:])]
    assert code == 0 and len(lengths) == 7 and report.count("right  5 mm  0.10 s") == 7, report

    # That's only promised on an idle machine, so a busy one may spoil a few.
    assert abs(statistics.median(lengths) - 5) <= 0.25, lengths

print("a terminal that stalls again and again doesn't split a hold into several steps")
with Session(*ARM) as session:
    choose(session, b"1")
    begin_step(session, LEFT)
    for _ in range(3):
        session.hold(LEFT, 1)
        time.sleep(INTERVAL * 8)
        session.type(LEFT * 8)
        with session.stalled():
            session.hold(LEFT, 0.5)
    session.hold(LEFT, 1)
    assert session.log() == ["STOP", "MOVE LEFT", "STOP"], session.log()
    session.wait(0.5)
    begin_step(session, LEFT)
    session.wait_for("STOP")
    code, report = session.quit()
    assert code == 0 and report.count("left  1 mm  0.02 s") == 2, report
