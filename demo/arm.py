"""A stand-in for a manipulator simulator's console. Its arm keeps moving until it's told to stop."""
import argparse
import os
import signal
import sys
import time

# Each direction's axis, and its speed along that in mm a second. These match profile.json.
DIRECTIONS = {
    "LEFT": ("x", -50), "RIGHT": ("x", 50),
    "IN": ("y", -50), "OUT": ("y", 50),
    "DOWN": ("z", -20), "UP": ("z", 20),
}

parser = argparse.ArgumentParser(description=__doc__)
parser.add_argument(
    "--ignore", choices=["stop", "interrupt", "hang-up"],
    help="while moving, ignore every way of stopping up to this one")
parser.add_argument("--log", help="add all that happens to this file")
options = parser.parse_args()
ways_ignored = [None, "stop", "interrupt", "hang-up"].index(options.ignore)

position = {"x": 0.0, "y": 0.0, "z": 0.0}
motion = None  # The direction, and when the arm set off in it.


def log(event):
    if options.log:
        with open(options.log, "a") as file:
            print(os.getpid(), event, file=file)


def say(line):
    os.write(1, f"{line}\n".encode())


def halt():
    global motion
    if motion:
        axis, speed = DIRECTIONS[motion[0]]
        position[axis] += speed * (time.monotonic() - motion[1])
    motion = None


def stop(way):
    if not motion or way > ways_ignored:
        halt()
        say("STOPPED at " + " ".join(f"{axis}={mm:.1f}" for axis, mm in position.items()))


def on_interrupt(*_):
    log("SIGINT")
    stop(way=2)


def on_hang_up(*_):
    log("SIGHUP")
    if not motion or ways_ignored < 3:
        os._exit(0)


signal.signal(signal.SIGINT, on_interrupt)
signal.signal(signal.SIGHUP, on_hang_up)
try:
    for line in sys.stdin:
        log(line.strip())
        words = line.split()
        if words == ["STOP"]:
            stop(way=1)
        elif len(words) == 2 and words[0] == "MOVE" and words[1] in DIRECTIONS:
            halt()
            motion = (words[1], time.monotonic())
            say(f"MOVING {words[1]}")
        else:
            say("WHAT?")
except OSError:
    pass  # The terminal has been hung up.

# The sleeps are short, since Python may put off a signal handler until one ends.
while motion:
    time.sleep(0.01)
