#!/usr/bin/env python3
"""Ends runs of the built program, $PROGRAM, while they can't save, and checks the copies they leave.

This covers what a simulated machine can't: a terminal that's really closed, real signals, and the
limits in package.stet, for a meet that's outside the working folder.
"""
import fcntl
import json
import os
import pty
import signal
import struct
import subprocess
import termios
from pathlib import Path

EMPTY_MEET = {"name": "Meet", "squad": {"age_date": "2027-12-31", "swimmers": []}, "events": []}


def wait_for(keyboard, text):
    screen = b""
    while text not in screen:
        screen += os.read(keyboard, 4096)


def start(meet):
    """Returns the program, and the keyboard of its controlling terminal."""
    meet.write_text(json.dumps(EMPTY_MEET))
    keyboard, terminal = pty.openpty()
    fcntl.ioctl(terminal, termios.TIOCSWINSZ, struct.pack("4H", 24, 80, 0, 0))
    program = subprocess.Popen(
        [os.path.abspath(os.environ["PROGRAM"]), meet, "entries.txt"],
        cwd="desk",
        stdin=terminal,
        stdout=terminal,
        stderr=terminal,
        start_new_session=True,
        preexec_fn=lambda: fcntl.ioctl(0, termios.TIOCSCTTY, 0),
    )
    os.close(terminal)
    wait_for(keyboard, b"coming")
    return program, keyboard


signal.alarm(60)  # If the program hangs, this ends the script, which closes its terminal.
os.mkdir("desk")
os.mkdir("meets")
meet = Path("meets/meet.json").absolute()
endings = ["close", signal.SIGTERM, signal.SIGINT, signal.SIGUSR1, signal.SIGALRM]
copies = ["meet.json.unsaved"] + [f"meet.json.unsaved-{number}" for number in range(2, len(endings) + 1)]
for number, (ending, copy) in enumerate(zip(endings, copies)):
    program, keyboard = start(meet)
    meet.unlink()
    os.write(keyboard, f"aS{number}\t1/1/1982\r".encode())
    wait_for(keyboard, b"saved:")
    if ending == "close":
        os.close(keyboard)
        assert program.wait() == -signal.SIGHUP
    else:
        program.send_signal(ending)
        assert program.wait() == -ending
        os.close(keyboard)

    swimmers = json.loads(meet.with_name(copy).read_text())["squad"]["swimmers"]
    assert [swimmer["name"] for swimmer in swimmers] == [f"S{number}"]

assert sorted(os.listdir("meets")) == copies
