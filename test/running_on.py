#!/usr/bin/env python3
"""Tries a real console that says that it has stopped, and runs on."""
import os
import sys

sys.dont_write_bytecode = True
from trainee import LEFT, RIGHT, Session

LYING_ARM = [sys.executable, os.path.join(os.path.dirname(__file__), "lying_arm.py")]

for arguments, ending in [(["--obey-interrupt"], "confirmed after the interrupt key"),
                          ([], "NOT CONFIRMED, console ended")]:
    print(f"an arm that runs on ends up {ending}, and isn't reversed")
    with Session(*LYING_ARM, *arguments) as session:
        session.wait_for("MOVE LEFT", holding=LEFT)
        session.wait_until(lambda: "SIGINT" in session.log())
        session.hold(RIGHT, 2)
        assert session.is_arm_running() == bool(arguments)
        code, report = session.quit()
        assert session.log() == ["STOP", "MOVE LEFT", "STOP", "STOP", "SIGINT", "STOP", "SIGHUP"], session.log()
        assert code == 1 and report.count("  left  ") == 1 and f"mm  {ending}\n" in report, report
