#!/usr/bin/env python3
"""Suspends the built program at awkward times, and changes things behind its back."""
import os
import re
import signal
import sys

sys.dont_write_bytecode = True
from shell import CTRL_Z, PROMPT, Job, incidents, state
from trainee import ARM, LEFT, RIGHT, Session

print("a moving arm is stopped first, and the time away isn't overrun")
with Job(*ARM, "--ignore=stop") as job:
    job.wait_for("MOVE LEFT", holding=LEFT)
    job.suspend(LEFT + CTRL_Z + LEFT + CTRL_Z)
    assert "SIGINT" in job.log() and "SIGHUP" not in job.log(), job.log()
    job.wait(2)
    assert b"LOCKED" in job.resume()
    code, report = job.quit()
    assert code == 1 and incidents(report)[0][2:] == ["suspended", "resumed", "hung up"], report
    assert int(re.search(r"left, by (\d+) ms", report)[1]) < 3000, report

print("a slow answer doesn't reach the shell, and repeats typed ahead of fg move nothing")
with Job(*ARM) as job:
    job.lag = 0.08
    for _ in range(3):
        job.wait(0.2)
        job.suspend()
        job.do(b"fg\r" + LEFT * 50, b"Console")
    assert job.quit()[0] == 0 and job.log() == ["STOP", "SIGHUP"], job.log()

print("a paste whose end goes to the shell doesn't leave the relay deaf")
with Job(*ARM) as job:
    job.type(b"\x1b[200~the front of a paste")
    job.wait(0.3)
    os.kill(job.group, signal.SIGTSTP)
    job.suspend(b"")
    job.resume()
    job.wait_for("MOVE LEFT", holding=LEFT)
    assert job.quit()[0] == 0

print("a stalled terminal puts it off, and doesn't keep a signal from ending the session")
with Session(*ARM) as session:
    session.wait_for("MOVE LEFT", holding=LEFT)
    with session.stalled():
        session.type(CTRL_Z)
        session.wait(1)
        os.kill(session.pid, signal.SIGTERM)
        session.wait_until(lambda: os.path.exists("session/report"))
    assert session.finish()[0] == -signal.SIGTERM

print("a console that ends meanwhile locks the keys, and a signal isn't lost")
with Job(*ARM) as job:
    job.suspend()
    os.kill(int(*job.consoles()), signal.SIGKILL)
    job.do(b"fg\r", b"LOCKED")
    job.suspend()
    os.kill(job.group, signal.SIGUSR1)
    job.do(b"fg\r", b"Incidents.*" + PROMPT)
    job.type(b"exit\r")
    code, report = job.finish()
    assert code == 128 + signal.SIGUSR1 and "locked, as the console went away" in report, report

print("a console that prints more than its terminal holds is still there afterward")
with Job("sh", "-c", 'yes "" & exec "$@"', "sh", *ARM) as job:
    job.suspend()
    job.wait(1)
    job.resume()
    job.wait_for("MOVE RIGHT", holding=RIGHT)
    assert job.quit()[0] == 0

for commands in [[b"kill %1\r"], [b"bg\r", b"kill %1\r"], []]:
    print("it ends in order without fg, after", commands or "its terminal is closed")
    with Job(*ARM) as job:
        job.wait_for("MOVE LEFT", holding=LEFT)
        job.suspend()
        since = len(job.output)
        for command in commands:
            job.do(command, PROMPT)
        if not commands:
            job.close_terminal()
        job.wait_until(lambda: state(job.group) == "Z")
        job.wait(0.3)
        assert not re.search(rb"\x1b(?!\[\?2004)", job.output[since:]), job.output[since:]
        assert job.log() == ["STOP", "MOVE LEFT", "STOP", "SIGHUP"], job.log()
        with open("session/report") as file:
            report = file.read()
        assert "mm  confirmed\n" in report and incidents(report)[0] == ["suspended"], report

print("a script that runs it is suspended with it")
with Job(*ARM, command="""sh -c '"$@"; exit' sh "$@" """) as job:
    job.suspend()
    job.resume()
    job.wait_for("MOVE LEFT", holding=LEFT)
    code, report = job.quit()
    assert code == 0 and incidents(report)[0] == ["suspended", "resumed"], report
