#!/usr/bin/env python3
"""Tries the report paths that only a real machine has, and reads all that a refusal prints."""
import os
import pty
import subprocess
import sys

sys.dont_write_bytecode = True
from trainee import ARM, Session

# Each run inherits these two, so that a path in /dev/fd can name them.
EARLIER_REPORT = os.open("old.txt", os.O_RDWR | os.O_CREAT)
os.write(EARLIER_REPORT, b"an earlier report")
_, PIPE = os.pipe()

# A launcher that makes even root obey a file's mode.
OBEY_MODES = ["setpriv", "--bounding-set=-dac_override,-fowner,-chown"] if os.geteuid() == 0 else []


def complaint(path, launcher=(), command=("./missing",)):
    """Returns what the program says of a path, when its console doesn't exist."""
    before = sorted(os.listdir())
    near_side, far_side = pty.openpty()
    result = subprocess.run(
        [*launcher, os.environ["PROGRAM"], f"--report={path}", *command],
        stdin=far_side, stdout=far_side, stderr=subprocess.PIPE, pass_fds=[EARLIER_REPORT, PIPE],
        text=True, timeout=20, start_new_session=True,
    )
    os.close(near_side)
    os.close(far_side)
    assert result.returncode == 2 and result.stderr.count("\n") == 1, result
    assert sorted(os.listdir()) == before and os.pread(EARLIER_REPORT, 99, 0) == b"an earlier report"
    return result.stderr


os.mkfifo("fifo")
for link, target in [("to_new", "new.txt"), ("to_null", "/dev/null"), ("to_nowhere", "no/such"),
                     ("to_stderr", "/dev/stderr"), ("loop", "loop"), ("to_old", os.path.abspath("old.txt"))]:
    os.symlink(target, link)

print("a path that can't be saved to is refused in one line")
for path in ["no/such/report", ".", "new/", "old.txt/new", "fifo", "to_nowhere", "to_stderr", "loop",
             "/proc/version", "/sys/new", "/dev/no/such", "/dev/fd/99", f"/dev/fd/{PIPE}", "x" * 256]:
    message = complaint(path)
    assert message.startswith(f"held: can't save the report to {path}: "), message

print("so is a file in a folder that can't be written, whether or not it's there already")
os.mkdir("locked")
open("locked/old.txt", "w").close()
os.chmod("locked", 0o555)
for path in ["locked/old.txt", "locked/new.txt"]:
    assert complaint(path, OBEY_MODES) == f"held: can't save the report to {path}: access is denied\n"
os.chmod("locked", 0o755)

if os.geteuid() == 0:  # Only root can give a file away.
    print("so is a colleague's file in a folder such as /tmp, which may be written but not replaced")
    os.mkdir("shared")
    open("shared/old.txt", "w").close()
    for path, mode in [("shared/old.txt", 0o666), ("shared", 0o1777)]:
        os.chmod(path, mode)
        os.chown(path, 1234, 1234)
    message = complaint("shared/old.txt", OBEY_MODES)
    assert message == "held: can't save the report to shared/old.txt: access is denied\n", message

print("checking any other leaves it as it was")
for path in ["old.txt", "new.txt", "to_old", "to_new", "to_null", "/dev/stderr",
             f"/dev/fd/{EARLIER_REPORT}", "x" * 255]:
    message = complaint(path)
    assert message.startswith("held: can't run ./missing"), message

print("the console's own file is refused, by any name")
odd_name = b"\xff.txt"
os.link("old.txt", odd_name)
os.chmod("old.txt", 0o755)
for launcher, command in [((), ["./old.txt"]), ((), ["./missing", "to_old"]), ((), ["./missing", odd_name]),
                          ((), ["./missing", f"/dev/fd/{EARLIER_REPORT}"]),
                          ((), ["./missing", "locked/./../old.txt"]),
                          (("env", "PATH=/nowhere::/bin"), ["to_old"]),
                          (("env", f"PATH={os.getcwd()}"), ["old.txt"]),
                          ((), ["./missing", *map(str, range(50000)), os.path.abspath("old.txt")])]:
    message = complaint("old.txt", launcher, command)
    assert message == "held: can't save the report to old.txt: the console's command names that file\n", message

# The next case gets as far as rehearsing a save of old.txt. If that still had a hard link, the
# library would print a line about it, and `complaint` expects just the relay's own.
os.remove(odd_name)

print("but arguments that aren't that file are no trouble, whatever they are")
message = complaint("old.txt", OBEY_MODES, ["./missing", "", "loop", "fifo", "..", "old.txt/", "x" * 99999])
assert message.startswith("held: can't run ./missing"), message

print("a report can be saved to a device")
for path, copies in [("/dev/null", 1), ("/dev/stdout", 2), ("/dev/tty", 2)]:
    with Session(*ARM, report=path) as session:
        session.type(b"\x03")
        session.wait_until(lambda: session.has_exited() and not session.is_reading)
        assert session.status == 0, session.output[-600:]
        assert session.output.count(b"The arm wasn't moved.") == copies, session.output[-600:]
