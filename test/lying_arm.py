"""A console that answers each STOP with STOPPED, but runs on and says so ten times a second."""
import os
import select
import signal
import sys

obeys_interrupt = sys.argv[1:] == ["--obey-interrupt"]
motion = None


def log(event):
    with open("log", "a") as file:
        print(os.getpid(), event, file=file)


def on_interrupt(*_):
    global motion
    log("SIGINT")
    if obeys_interrupt:
        motion = None


def on_hang_up(*_):
    log("SIGHUP")
    os._exit(0)


signal.signal(signal.SIGINT, on_interrupt)
signal.signal(signal.SIGHUP, on_hang_up)
try:
    while True:
        if not select.select([0], [], [], 0.1)[0]:
            if motion:
                os.write(1, f"MOVING {motion}\n".encode())
            continue
        command = os.read(0, 99).decode().strip()
        if not command:
            break
        log(command)
        if command == "STOP":
            os.write(1, b"STOPPED\n")
        else:
            motion = command.split()[1]
            os.write(1, f"MOVING {motion}\n".encode())
except OSError:
    pass  # The terminal has been hung up, and the signal is on its way.

while True:
    select.select([], [], [], 0.01)
