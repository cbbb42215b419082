#!/usr/bin/env python3
"""Has the built program, $PROGRAM, write the entries for made-up meets, and checks each sheet.

The rules are worked out afresh here, from the meet's file and the sheet's text. For the small meets
that includes trying every team. To time a larger meet, pass its number of swimmers.
"""
import fcntl
import itertools
import json
import os
import pty
import random
import re
import struct
import subprocess
import sys
import termios
import time

STROKES = ["back", "breast", "fly", "free"]
SEXES = {"open": ["female", "male", None], "women": ["female"], "men": ["male"], "mixed": ["female", "male"]}


def make_meet(rng, swimmer_count, team_count):
    swimmers = [
        {
            "name": f"S{number}",
            "born": f"{rng.randint(1935, 2010)}-{rng.randint(1, 12):02}-{rng.randint(14, 16)}",
            "sex": rng.choice(["female", "male"] * 5 + [None]),
            "is_coming": rng.random() < 0.9,
            "times": {stroke: rng.randint(2500, 9000) for stroke in STROKES if rng.random() < 0.85},
        }
        for number in range(swimmer_count)
    ]
    events = []
    for category, relay in itertools.product(SEXES, ["freestyle", "medley"]):
        unfixed = rng.sample(range(swimmer_count), swimmer_count)
        entries = [
            {
                "band": f"from_{rng.choice([72, 120, 160, 160, 200, 200, 240, 280, 320])}",
                "fixed": [unfixed.pop() if rng.random() < 0.1 else None for _ in range(4)],
            }
            for _ in range(team_count)
        ]
        events.append({"name": f"E{len(events)}", "category": category, "relay": relay, "entries": entries})
    return {"name": "Meet", "squad": {"age_date": "2027-06-15", "swimmers": swimmers}, "events": events}


def write_entries(meet):
    """Presses w and then q, on a pseudo-terminal, and returns the sheet."""
    with open("meet.json", "w") as file:
        json.dump(meet, file)
    keyboard, terminal = pty.openpty()
    fcntl.ioctl(terminal, termios.TIOCSWINSZ, struct.pack("4H", 24, 80, 0, 0))
    program = subprocess.Popen([os.environ["PROGRAM"], "meet.json", "entries.txt"], stdin=terminal, stdout=terminal)
    os.close(terminal)

    screen = b""
    while b"coming" not in screen:
        screen += os.read(keyboard, 4096)
    os.write(keyboard, b"wq")
    try:
        while os.read(keyboard, 4096):
            pass
    except OSError:
        pass  # On Linux, this is how a read says that the program has closed the terminal.
    os.close(keyboard)

    assert program.wait() == 0
    with open("entries.txt") as file:
        return file.read()


def read_teams(sheet):
    """Maps (event, entry) to its swimmers, total age, time and (swimmer, substitute) pairs."""
    teams = {}
    for line in sheet.split("NOT ENTERED")[0].splitlines():
        if found := re.match(r"E(\d+):", line):
            event = int(found[1])
        elif found := re.match(r"  Team (\d+), .* total age (\d+), entry time (\d+):(\d+)\.(\d+)", line):
            entry, age, minutes, seconds, hundredths = map(int, found.groups())
            team = teams[event, entry - 1] = ([], age, minutes * 6000 + seconds * 100 + hundredths, [])
        elif found := re.match(r"    \d \w+ +S(\d+)", line):
            team[0].append(int(found[1]))
        elif line.startswith("      for "):
            replaced, *substitutes = map(int, re.findall(r"S(\d+)", line))
            team[3].extend((replaced, substitute) for substitute in substitutes)
    return teams


def age(swimmer):
    return (20270615 - int(swimmer["born"].replace("-", ""))) // 10000


def legal_time(swimmers, event, entry, team):
    """The team's time, or None if the meet wouldn't accept it."""
    members = [swimmers[at] for at in team]
    strokes = STROKES if event["relay"] == "medley" else ["free"] * 4
    low = int(entry["band"].removeprefix("from_"))
    if len(set(team)) != 4 or not low <= sum(map(age, members)) < low // 40 * 40 + (80 if low == 72 else 40):
        return None
    if event["category"] == "mixed" and sum(member["sex"] == "female" for member in members) != 2:
        return None
    for member, stroke in zip(members, strokes):
        is_eligible = member["is_coming"] and age(member) >= 18 and member["sex"] in SEXES[event["category"]]
        if not is_eligible or stroke not in member["times"]:
            return None
    return sum(member["times"][stroke] for member, stroke in zip(members, strokes))


def check(meet, tries_every_team):
    swimmers = meet["squad"]["swimmers"]
    teams = read_teams(write_entries(meet))
    for at, event in enumerate(meet["events"]):
        taken = {swimmer for entry in event["entries"] for swimmer in entry["fixed"]}
        offered = set()
        for number, entry in enumerate(event["entries"]):
            free = [swimmer for swimmer in range(len(swimmers)) if swimmer not in taken]
            choices = [free if fixed is None else [fixed] for fixed in entry["fixed"]]
            team, total_age, total_time, substitutes = teams.get((at, number), ([], None, None, []))
            if tries_every_team:
                times = [legal_time(swimmers, event, entry, rival) for rival in itertools.product(*choices)]
                assert total_time == min(filter(None, times), default=None), (event, number)
            if team:
                assert all(swimmer in allowed for swimmer, allowed in zip(team, choices)), (event, number)
                assert total_time == legal_time(swimmers, event, entry, team), (event, number)
                assert total_age == sum(age(swimmers[swimmer]) for swimmer in team), (event, number)
            for replaced, substitute in substitutes:
                changed = [substitute if swimmer == replaced else swimmer for swimmer in team]
                assert legal_time(swimmers, event, entry, changed), (event, number)
                offered.add(substitute)
            taken.update(team)
        assert not offered & taken, event
    return len(teams)


rng = random.Random(1)
assert sum(check(make_meet(rng, 13, 3), tries_every_team=True) for _ in range(6)) >= 30

swimmer_count = int(sys.argv[1]) if len(sys.argv) > 1 else 200
start = time.monotonic()
entered = check(make_meet(rng, swimmer_count, 8), tries_every_team=False)
print(f"{entered} teams from {swimmer_count} swimmers in {time.monotonic() - start:.1f} s")
assert entered >= 30
