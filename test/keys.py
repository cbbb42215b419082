#!/usr/bin/env python3
"""Checks that the built program reads keys from a real terminal, even while it's busy, and draws on it.

Keep this to a few keys. Test whole screens with a Desk, from src/desk.tests.
"""
import json
import os
import random
from pathlib import Path

from meets import make_meet, share_out
from terminal import ESCAPE, Run


def check_new_meet():
    run = Run("meet.json")
    run.wait_for("The meet", seconds=10)
    run.press("State Relays\t31/12/2027\r")
    run.wait_for("Ages on 31/12/2027", seconds=10)
    run.press("q")
    assert run.wait_for_exit(seconds=10) == 0


def check_escape(meet):
    """Opens a form, cancels it and adds an event, all while the teams are being picked."""
    Path("meet.json").write_text(json.dumps(meet))
    run = Run("meet.json")
    run.wait_for("coming")
    run.press(f" \r{ESCAPE}\taFinal\rwq")
    assert run.wait_for_exit() == 0

    saved = json.loads(Path("meet.json").read_text())
    before, after = meet["squad"]["swimmers"][0], saved["squad"]["swimmers"][0]
    assert after["name"] == before["name"] and after["is_coming"] != before["is_coming"]
    assert [event["name"] for event in saved["events"][len(meet["events"]) :]] == ["Final"]


def main():
    check_new_meet()
    rng = random.Random(1)
    check_escape(share_out(rng, make_meet(rng, 200, 8)))
    assert sorted(os.listdir()) == ["entries.txt", "meet.json"]


if __name__ == "__main__":
    main()
