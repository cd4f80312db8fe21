"""Plays a trainee and their terminal, for the scripts that run the built program."""
import contextlib
import fcntl
import os
import pty
import re
import select
import shutil
import signal
import struct
import sys
import termios
import time

ARM = [sys.executable, os.path.join(os.path.dirname(__file__), "../demo/arm.py"), "--log", "log"]
LEFT, RIGHT = b"\x1b[D", b"\x1b[C"

# A slow keyboard, so that a busy machine still keeps its rhythm.
INTERVAL = 0.08
PATIENCE = 20
QUESTION = re.compile(rb"\x1b\[(\d+;\d+)H\x1b\[6n")

# The program gets a terminal of its own, even if the tests are run in tmux or screen.
for variable in ["TMUX", "STY"]:
    os.environ.pop(variable, None)


class Session:
    """Runs the program on a new terminal, in a new folder, and measures the keyboard's rhythm."""

    def __init__(self, *arguments, answers=True, launcher=(), report="report"):
        shutil.rmtree("session", ignore_errors=True)
        os.mkdir("session")
        self.answers, self.is_reading = answers, True
        self.lag = 0  # How long the terminal takes over each answer.
        self.output, self.answered, self.status = b"", 0, None
        program = os.path.abspath(os.environ["PROGRAM"])
        self.pid, self.terminal = pty.fork()
        if self.pid == 0:
            os.chdir("session")
            fcntl.ioctl(0, termios.TIOCSWINSZ, struct.pack("4H", 24, 80, 0, 0))
            options = [f"--report={report}", "--startup-timeout=20s", "--reply-timeout=1s"]
            options += [] if answers else ["--allow-undated"]
            command = [*launcher, program, *options, *arguments]
            os.execvp(command[0], command)

    def __enter__(self):
        try:
            self.begin()
        except BaseException:
            self.__exit__()
            raise
        return self

    def begin(self):
        self.wait_until(lambda: self.log() == ["STOP"])
        self.measure()

    def measure(self):
        self.wait_until(lambda: b"silence" in self.output, holding=b" ")

    def __exit__(self, *_):
        if not self.has_exited():
            os.kill(self.pid, signal.SIGKILL)
            os.waitpid(self.pid, 0)
        self.close_terminal()

    def close_terminal(self):
        if self.terminal is not None:
            os.close(self.terminal)
        self.terminal, self.is_reading = None, False

    @contextlib.contextmanager
    def stalled(self):
        """Keeps the terminal from taking any output, as Ctrl-S or a full link does."""
        far_side = os.open(os.readlink(f"/proc/{self.pid}/fd/0"), os.O_RDWR | os.O_NOCTTY)
        termios.tcflow(far_side, termios.TCOOFF)
        yield
        termios.tcflow(far_side, termios.TCOON)
        os.close(far_side)

    def type(self, keys):
        os.write(self.terminal, keys)

    def wait(self, seconds):
        """Lets time pass, while the terminal shows its output and answers its questions."""
        end = time.monotonic() + seconds
        while (left := end - time.monotonic()) > 0:
            if not select.select([self.terminal] if self.is_reading else [], [], [], left)[0]:
                return
            try:
                self.output += os.read(self.terminal, 65536)
            except OSError:
                self.is_reading = False
            for question in QUESTION.finditer(self.output, self.answered) if self.answers else []:
                self.answered = question.end()
                time.sleep(self.lag)
                self.type(b"\x1b[%sR" % question[1])

    def wait_until(self, is_done, holding=b""):
        beat = began = time.monotonic()
        while not is_done():
            assert time.monotonic() < began + PATIENCE, f"gave up: {self.log()} {self.output[-600:]}"
            if holding:
                self.type(holding)
            beat += INTERVAL
            self.wait(beat - time.monotonic())

    def hold(self, key, seconds):
        end = time.monotonic() + seconds
        self.wait_until(lambda: time.monotonic() >= end, holding=key)

    def wait_for(self, event, holding=b""):
        """Waits until `event` is the last thing that has happened to the arm."""
        self.wait_until(lambda: self.log()[-1] == event, holding)

    def reset(self):
        """Tries the reset keys until the console is asked to confirm a stop."""
        before = len(self.log())

        def try_keys():
            for key in [b"\x12", b"\r"]:
                self.wait(0.3)
                self.type(key)
            self.wait(0.3)
            return self.log()[before:] == ["STOP"]

        self.wait_until(try_keys)

    def log_lines(self):
        if not os.path.exists("session/log"):
            return []
        with open("session/log") as file:
            return [line.split(" ", 1) for line in file.read().split("\n")[:-1]]

    def log(self):
        return [event for _, event in self.log_lines()]

    def is_arm_running(self):
        try:
            with open(f"/proc/{self.log_lines()[-1][0]}/stat") as file:
                return file.read().rsplit(") ", 1)[1][0] != "Z"
        except (FileNotFoundError, ProcessLookupError):
            return False

    def has_exited(self):
        if self.status is None:
            pid, status = os.waitpid(self.pid, os.WNOHANG)
            self.status = os.waitstatus_to_exitcode(status) if pid else None
        return self.status is not None

    def finish(self):
        """Waits for the program to end, and returns its exit code and its report."""
        self.wait_until(self.has_exited)
        assert not self.is_arm_running()
        with open("session/report") as file:
            return self.status, file.read()

    def quit(self):
        self.type(b"\x03")
        return self.finish()
