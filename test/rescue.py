#!/usr/bin/env python3
"""Ends runs of the built program whose work isn't in the meet's file, and checks the copies they leave.

Some couldn't save, and the others saved and then lost the file. This covers what a simulated machine
can't: a terminal that's really closed, real signals, keys that take time, and the limits in
package.stet, for a meet that's outside the working folder.
"""
import json
import os
import random
import signal
from pathlib import Path

from terminal import ERASE_FIELD, HOME, UP, Run

EMPTY_MEET = {"name": "Meet", "squad": {"age_date": "2027-12-31", "swimmers": []}, "events": []}
ENDINGS = ["close", signal.SIGTERM, signal.SIGINT, signal.SIGUSR1, signal.SIGALRM]


def large_meet(event_count=12, age_date="2027-12-31"):
    """A meet whose teams take long enough to pick that keys pile up."""
    rng = random.Random(1)
    swimmers = [
        {
            "name": f"S{number:03}",
            "born": f"{2027 - rng.randint(22, 87)}-01-01",
            "sex": ["female", "male"][number % 2],
            "times": {stroke: rng.randint(2500, 9000) for stroke in ["back", "breast", "fly", "free"]},
        }
        for number in range(200)
    ]
    events = [
        {
            "name": f"Event {number + 1}",
            "category": ["open", "mixed"][number % 2],
            "relay": ["freestyle", "medley"][number // 2 % 2],
            "entries": [{"band": f"from_{120 + team % 5 * 40}", "fixed": [None] * 4} for team in range(8)],
        }
        for number in range(event_count)
    ]
    return {"name": "Meet", "squad": {"age_date": age_date, "swimmers": swimmers}, "events": events}


def start(meet, contents):
    meet.write_text(json.dumps(contents))
    run = Run(meet.absolute(), folder="desk")
    run.wait_for("coming")
    return run


def end(run, ending, times=1):
    if ending == "close":
        assert run.close_window() == -signal.SIGHUP
    else:
        for _ in range(times):
            run.program.send_signal(ending)
            run.watch(0.3)
        assert run.wait_for_exit() == -ending


def names_in(meet):
    return [swimmer["name"] for swimmer in json.loads(meet.read_text())["squad"]["swimmers"]]


def check_idle_runs():
    """Ends a run that can't save in each way. Each has to leave the next copy beside the meet."""
    os.mkdir("meets")
    meet = Path("meets/meet.json")
    copies = ["meet.json.unsaved"] + [f"meet.json.unsaved-{number}" for number in range(2, len(ENDINGS) + 1)]
    for number, (ending, copy) in enumerate(zip(ENDINGS, copies)):
        run = start(meet, EMPTY_MEET)
        meet.unlink()
        run.press(f"aS{number}\t1/1/1982\r")
        run.wait_for("Not saved:")
        end(run, ending)
        assert names_in(meet.with_name(copy)) == [f"S{number}"]

    assert sorted(os.listdir("meets")) == copies


def check_file_taken_away(put_in_its_place):
    """Saves Zed, takes the file away, and closes the window."""
    meet, copy = Path("meet.json"), Path("meet.json.unsaved")
    run = start(meet, EMPTY_MEET)
    run.press("aZed\t1/1/1982\r")
    while not names_in(meet):
        run.watch(0.1)
    meet.unlink()
    put_in_its_place(meet)
    end(run, "close")
    assert names_in(copy) == ["Zed"] and not meet.is_file()
    meet.unlink(missing_ok=True)
    copy.unlink()


def check_busy_run(contents, keys, ending, times=1):
    """Adds Zed when he can't be saved, and ends the run while it's working through the keys."""
    meet, copy = Path("meet.json"), Path("meet.json.unsaved")
    run = start(meet, contents)
    changed = meet.read_text() + "\n"
    meet.write_text(changed)
    run.press("aZed\t1/1/1945\r")
    run.wait_for("Not saved:")
    run.press(keys)
    run.watch(0.2)
    end(run, ending, times)

    assert names_in(copy)[200:] == ["Zed"]
    assert meet.read_text() == changed
    copy.unlink()


def check_busy_runs():
    for ending in ["close", signal.SIGTERM]:
        check_busy_run(large_meet(), f"{UP} " * 8, ending)

    check_busy_run(large_meet(), " " * 150, "close")
    check_busy_run(large_meet(), " ", signal.SIGINT, times=2)

    # Any keys may be waiting. These would take minutes, and none of them deletes Zed.
    rng = random.Random(1)
    slow_keys = [f"{HOME} ", f"{HOME}du", f"m\t\t{ERASE_FIELD}3\ru", "\t]\t", "w"]
    for ending in ENDINGS:
        check_busy_run(large_meet(3), " " + "".join(rng.choices(slow_keys, k=500)), ending)

    # One key may take any time. Nobody is old enough to be picked until the date is changed.
    check_busy_run(large_meet(72, age_date="1950-01-01"), f"m\t{ERASE_FIELD}31/12/2027\r", "close")


def main():
    signal.alarm(300)  # If the program hangs, this ends the script, which closes its terminal.
    os.mkdir("desk")
    check_idle_runs()
    check_file_taken_away(lambda meet: None)
    check_file_taken_away(os.mkfifo)
    check_busy_runs()


if __name__ == "__main__":
    main()
