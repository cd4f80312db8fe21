"""Runs the built program as a job of an interactive shell."""
import contextlib
import os
import re
import signal
import termios

from trainee import Session

PROMPT = b"prompt> "
CTRL_Z = b"\x1a"


def state(pid):
    """Returns T for a process that's stopped, and Z for one that has ended."""
    try:
        with open(f"/proc/{pid}/stat") as file:
            return file.read().rsplit(") ", 1)[1][0]
    except (FileNotFoundError, ProcessLookupError):
        return "Z"


class Job(Session):
    """The program is started by `command`, in which it and its arguments are "$@"."""

    def __init__(self, *arguments, command='"$@"', is_measured=True, **options):
        self.command, self.is_measured, self.group = command, is_measured, None
        shell = ["env", f"PS1={PROMPT.decode()}", "TERM=xterm", "HISTFILE=", "bash", "--norc", "-is"]
        super().__init__(*arguments, launcher=shell, **options)

    def begin(self):
        self.wait_to_see(PROMPT)
        self.type(self.command.encode() + b"\r")
        self.wait_until(lambda: self.log() == ["STOP"])
        self.group = os.tcgetpgrp(self.terminal)
        if self.is_measured:
            self.measure()

    def __exit__(self, *_):
        if self.group is not None:
            with contextlib.suppress(ProcessLookupError):
                os.killpg(self.group, signal.SIGKILL)
        super().__exit__()

    def wait_to_see(self, pattern, since=0):
        self.wait_until(lambda: re.search(pattern, self.output[since:], re.DOTALL))

    def do(self, keys, pattern):
        """Types the keys, waits to see the pattern, and returns all that was shown meanwhile."""
        since = len(self.output)
        self.type(keys)
        self.wait_to_see(pattern, since)
        self.wait(0.3)
        return self.output[since:]

    def suspend(self, keys=CTRL_Z):
        """Checks that the shell gets the terminal as it should."""
        self.do(keys, b"Stopped.*" + PROMPT)
        assert state(self.group) == "T"
        for mode, expected in [(1049, b"l"), (25, b"h"), (7, b"h"), (1002, b"l"), (1004, b"l")]:
            assert re.findall(rb"\x1b\[\?%d([hl])" % mode, self.output)[-1] == expected, mode
        assert re.search(PROMPT + b"$", self.output), self.output[-300:]
        self.expect_shell()

    def expect_shell(self):
        """Checks that a command is echoed and run, and that nothing else is drawn."""
        shown = re.sub(rb"\x1b\[\?2004[hl]|\r", b"", self.do(b"echo hi\r", b"\n.*hi.*" + PROMPT))
        notice = rb"(\n\[1\]\+ +Stopped[^\n]*\n)?"  # After `bg`.
        assert re.fullmatch(b"echo hi\nhi\n" + notice + PROMPT, shown), shown

    def resume(self):
        """Returns what the program draws, with a space wherever it moves the cursor."""
        drawn = self.do(b"fg\r", rb"\x1b\[\?1049h.*Console")
        assert not termios.tcgetattr(self.terminal)[3] & (termios.ICANON | termios.ECHO)
        assert b"\x1b[?1002h" in drawn
        return re.sub(rb"\x1b\[\d+;\d+H", b" ", drawn)

    def quit(self):
        self.do(b"\x03", PROMPT)
        self.type(b"exit\r")
        return self.finish()

    def consoles(self):
        return {pid for pid, _ in self.log_lines()}


def incidents(report):
    """Returns what the incidents were, and their times."""
    lines = re.findall(r"(\S+) s  (.*)", report.partition("Incidents:")[2])
    return [what for _, what in lines], [float(time) for time, _ in lines]
