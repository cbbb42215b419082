#!/usr/bin/env python3
"""Ends runs of the built program, $PROGRAM, while they can't save, and checks the copies they leave.

This covers what a simulated machine can't: a terminal that's really closed, real signals, keys that
take time, and the limits in package.stet, for a meet that's outside the working folder.
"""
import fcntl
import json
import os
import pty
import random
import select
import signal
import struct
import subprocess
import termios
import time
from pathlib import Path

EMPTY_MEET = {"name": "Meet", "squad": {"age_date": "2027-12-31", "swimmers": []}, "events": []}


def large_meet(event_count=12, age_date="2027-12-31"):
    """A meet whose teams take long enough to pick that keys pile up."""
    rng = random.Random(1)
    swimmers = [
        {
            "name": f"S{number:03}",
            "born": f"{2027 - rng.randint(22, 87)}-01-01",
            "sex": ["female", "male"][number % 2],
            "times": {stroke: rng.randint(2500, 9000) for stroke in ["back", "breast", "fly", "free"]},
        }
        for number in range(200)
    ]
    events = [
        {
            "name": f"Event {number + 1}",
            "category": ["open", "mixed"][number % 2],
            "relay": ["freestyle", "medley"][number // 2 % 2],
            "entries": [{"band": f"from_{120 + team % 5 * 40}", "fixed": [None] * 4} for team in range(8)],
        }
        for number in range(event_count)
    ]
    return {"name": "Meet", "squad": {"age_date": age_date, "swimmers": swimmers}, "events": events}


def wait_for(keyboard, text):
    screen = b""
    while text not in screen:
        screen += os.read(keyboard, 4096)


def watch(keyboard, seconds):
    """Takes the program's output as a terminal would, for this long or until it ends."""
    deadline = time.monotonic() + seconds
    while (left := deadline - time.monotonic()) > 0 and select.select([keyboard], [], [], left)[0]:
        try:
            os.read(keyboard, 4096)
        except OSError:
            return  # On Linux, this is how a read says that the program has closed the terminal.


def start(meet, contents):
    """Returns the program, and the keyboard of its controlling terminal."""
    meet.write_text(json.dumps(contents))
    keyboard, terminal = pty.openpty()
    fcntl.ioctl(terminal, termios.TIOCSWINSZ, struct.pack("4H", 24, 80, 0, 0))
    program = subprocess.Popen(
        [os.path.abspath(os.environ["PROGRAM"]), meet, "entries.txt"],
        cwd="desk",
        stdin=terminal,
        stdout=terminal,
        stderr=terminal,
        start_new_session=True,
        preexec_fn=lambda: fcntl.ioctl(0, termios.TIOCSCTTY, 0),
    )
    os.close(terminal)
    wait_for(keyboard, b"coming")
    return program, keyboard


def end(program, keyboard, ending, times=1):
    if ending == "close":
        os.close(keyboard)
        assert program.wait() == -signal.SIGHUP
    else:
        for _ in range(times):
            program.send_signal(ending)
            watch(keyboard, 0.3)
        watch(keyboard, 60)
        assert program.wait() == -ending
        os.close(keyboard)


def swimmers_in(meet):
    return json.loads(meet.read_text())["squad"]["swimmers"]


def check_busy_run(contents, keys, ending, times=1):
    """Adds Zed when he can't be saved, and ends the run while it's working through the keys."""
    meet, copy = Path("meet.json").absolute(), Path("meet.json.unsaved")
    program, keyboard = start(meet, contents)
    changed = meet.read_text() + "\n"
    meet.write_text(changed)
    os.write(keyboard, b"aZed\t1/1/1945\r")
    wait_for(keyboard, b"saved:")
    os.write(keyboard, keys)
    watch(keyboard, 0.2)
    end(program, keyboard, ending, times)

    swimmers = swimmers_in(copy)
    assert len(swimmers) == 201 and swimmers[-1]["name"] == "Zed"
    assert meet.read_text() == changed
    copy.unlink()


def check_file_taken_away(put_in_its_place):
    """Saves Zed, takes the file away, and closes the window."""
    meet, copy = Path("meet.json").absolute(), Path("meet.json.unsaved")
    program, keyboard = start(meet, EMPTY_MEET)
    os.write(keyboard, b"aZed\t1/1/1982\r")
    while not swimmers_in(meet):
        watch(keyboard, 0.1)
    meet.unlink()
    put_in_its_place(meet)
    end(program, keyboard, "close")
    assert [swimmer["name"] for swimmer in swimmers_in(copy)] == ["Zed"] and not meet.is_file()
    meet.unlink(missing_ok=True)
    copy.unlink()


signal.alarm(300)  # If the program hangs, this ends the script, which closes its terminal.
os.mkdir("desk")
os.mkdir("meets")
meet = Path("meets/meet.json").absolute()
endings = ["close", signal.SIGTERM, signal.SIGINT, signal.SIGUSR1, signal.SIGALRM]
copies = ["meet.json.unsaved"] + [f"meet.json.unsaved-{number}" for number in range(2, len(endings) + 1)]
for number, (ending, copy) in enumerate(zip(endings, copies)):
    program, keyboard = start(meet, EMPTY_MEET)
    meet.unlink()
    os.write(keyboard, f"aS{number}\t1/1/1982\r".encode())
    wait_for(keyboard, b"saved:")
    end(program, keyboard, ending)
    assert [swimmer["name"] for swimmer in swimmers_in(meet.with_name(copy))] == [f"S{number}"]

assert sorted(os.listdir("meets")) == copies

check_file_taken_away(lambda meet: None)
check_file_taken_away(os.mkfifo)

for ending in ["close", signal.SIGTERM]:
    check_busy_run(large_meet(), b"\x1b[A " * 8, ending)

check_busy_run(large_meet(), b" " * 150, "close")
check_busy_run(large_meet(), b" ", signal.SIGINT, times=2)

# Any keys may be waiting. These would take minutes, and none of them deletes Zed.
rng = random.Random(1)
slow_keys = [b"\x1b[H ", b"\x1b[Hdu", b"m\t\t\x153\ru", b"\t]\t", b"w"]
for ending in endings:
    check_busy_run(large_meet(3), b" " + b"".join(rng.choices(slow_keys, k=500)), ending)

# One key may take any time. Nobody is old enough to be picked until the date is changed.
check_busy_run(large_meet(72, age_date="1950-01-01"), b"m\t\x1531/12/2027\r", "close")
