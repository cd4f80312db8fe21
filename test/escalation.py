#!/usr/bin/env python3
"""Tries each way of stopping the arm, with real terminals, processes and signals."""
import os
import signal
import sys

sys.dont_write_bytecode = True
from trainee import ARM, LEFT, RIGHT, Session

print("an ordinary movement, and a reversal")
with Session(*ARM) as session:
    session.wait_for("MOVE LEFT", holding=LEFT)
    session.wait_for("MOVE RIGHT", holding=RIGHT)
    session.wait_for("STOP")
    code, report = session.quit()
    assert session.log() == ["STOP", "MOVE LEFT", "STOP", "MOVE RIGHT", "STOP", "SIGHUP"], session.log()
    assert code == 0 and report.count("mm  confirmed\n") == 2 and "it answers" in report, report

print("the interrupt key stops the arm, and the keys stay locked until a reset")
with Session(*ARM, "--ignore=stop") as session:
    session.wait_for("MOVE LEFT", holding=LEFT)
    session.wait_until(lambda: "SIGINT" in session.log())
    session.hold(RIGHT, 2)
    assert "MOVE RIGHT" not in session.log()
    session.reset()
    session.wait_for("MOVE RIGHT", holding=RIGHT)
    code, report = session.quit()
    assert code == 1 and report.count("mm  confirmed after the interrupt key\n") == 2, report

print("the interrupt key is the one that the console has set on its terminal")
with Session("sh", "-c", 'stty intr ^G; exec "$@"', "sh", *ARM, "--ignore=stop") as session:
    session.wait_for("MOVE LEFT", holding=LEFT)
    code, report = session.quit()
    assert "SIGINT" in session.log(), session.log()
    assert code == 1 and "mm  confirmed after the interrupt key\n" in report, report

print("a hang-up ends the console, and a reset starts another")
with Session(*ARM, "--ignore=interrupt") as session:
    session.wait_for("MOVE LEFT", holding=LEFT)
    session.wait_until(lambda: not session.is_arm_running())
    assert session.log()[-1] == "SIGHUP" and "SIGINT" in session.log(), session.log()
    session.reset()
    assert session.is_arm_running()
    code, report = session.quit()
    assert code == 1 and "NOT CONFIRMED" in report and "killed" not in report, report

print("a console that outlives its hang-up is killed, even behind a script")
with Session("sh", "-c", 'trap "" HUP INT; "$@"; exit', "sh", *ARM, "--ignore=hang-up") as session:
    session.wait_for("MOVE LEFT", holding=LEFT)
    code, report = session.quit()
    assert code == 1 and "killed the console" in report, report

print("a signal, or closing the terminal, stops the arm first")
for ending in [signal.SIGTERM, signal.SIGHUP, signal.SIGINT, signal.SIGUSR1]:
    with Session(*ARM) as session:
        session.wait_for("MOVE LEFT", holding=LEFT)
        if ending == signal.SIGHUP:
            session.close_terminal()
        else:
            os.kill(session.pid, ending)
        code, report = session.finish()
        assert session.log() == ["STOP", "MOVE LEFT", "STOP", "SIGHUP"], session.log()
        assert code == -ending and "mm  confirmed\n" in report, (code, report)

print("a second SIGINT doesn't cut the escalation short")
with Session(*ARM, "--ignore=interrupt") as session:
    session.wait_for("MOVE LEFT", holding=LEFT)
    os.kill(session.pid, signal.SIGINT)
    session.wait_until(lambda: "SIGINT" in session.log())
    os.kill(session.pid, signal.SIGINT)
    code, report = session.finish()
    assert code == -signal.SIGINT and session.log()[-1] == "SIGHUP", (code, session.log())

print("the arm dies with a relay that's killed")
with Session(*ARM, "--ignore=hang-up") as session:
    session.wait_for("MOVE LEFT", holding=LEFT)
    os.kill(session.pid, signal.SIGKILL)
    session.wait_until(lambda: not session.is_arm_running())
