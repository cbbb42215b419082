#!/usr/bin/env python3
"""Has the built program write the entries for made-up meets, and checks each sheet.

The rules are worked out afresh here. Only who swims each leg is read from a sheet. Those teams are
checked, in the small meets by trying every team, and then every word of the sheet is compared with
what it should say about them. To time a larger meet, pass its number of swimmers.
"""
import itertools
import json
import os
import random
import re
import sys
import time
from pathlib import Path

from meets import BANDS, STROKES, make_edge_meet, make_meet, share_out
from terminal import RIGHT, Run

SEXES = {"open": ["female", "male", None], "women": ["female"], "men": ["male"], "mixed": ["female", "male"]}
TITLES = {"open": "Open", "women": "Women's", "men": "Men's", "mixed": "Mixed"}


def write_entries(meet, keys=""):
    """Presses the keys, w and then q, and returns the sheet."""
    Path("meet.json").write_text(json.dumps(meet))
    run = Run("meet.json")
    run.wait_for("coming")
    run.press(f"{keys}wq")
    assert run.wait_for_exit() == 0
    return Path("entries.txt").read_text()


def read_teams(sheet):
    """Maps (event, entry) to its swimmers, in the order of their legs."""
    teams = {}
    for line in sheet.splitlines():
        if found := re.match(r"E(\d+):", line):
            event = int(found[1])
        elif found := re.match(r"  Team (\d+),", line):
            team = teams[event, int(found[1]) - 1] = []
        elif found := re.match(r"    \d \w+ +S(\d+)", line):
            team.append(int(found[1]))
    return teams


def age(swimmer):
    return (20270615 - int(swimmer["born"].replace("-", ""))) // 10000


def fixed_in(event):
    return {swimmer for entry in event["entries"] for swimmer in entry["fixed"]}


def limit_of(meet, at):
    limits = [meet["squad"].get("max_relays"), meet["squad"]["swimmers"][at].get("max_relays")]
    return min(filter(None, limits), default=None)


def at_limit(meet, teams, event):
    """Those whose limit is used up outside this event, by fixed places and by these teams."""
    counted = [fixed_in(other) for other in meet["events"]]
    for (other, _), team in teams.items():
        counted[other] |= set(team)
    del counted[event]
    everyone = range(len(meet["squad"]["swimmers"]))
    return {at for at in everyone if limit_of(meet, at) and sum(at in used for used in counted) >= limit_of(meet, at)}


def strokes_of(event):
    return STROKES if event["relay"] == "medley" else ["free"] * 4


def band_title(entry):
    return "{}-{}".format(*BANDS[entry["band"]])


def clock(hundredths):
    minutes, rest = divmod(hundredths, 6000)
    return f"{minutes}:{rest / 100:05.2f}" if minutes else f"{rest / 100:.2f}"


def obstacle(swimmers, at, event, stroke):
    """Why the swimmer can't swim this stroke in the event, or None if they can."""
    swimmer = swimmers[at]
    if not swimmer["is_coming"]:
        return "isn't coming"
    if at in event.get("sitting_out", []):
        return "is sitting out"
    if age(swimmer) < 18:
        return "is under 18"
    if swimmer["sex"] not in SEXES[event["category"]]:
        return f"can't swim a {event['category']}'s relay" if swimmer["sex"] else "isn't marked F or M"
    if stroke not in swimmer["times"]:
        return f"has no {stroke} time"
    return None


def legal_time(swimmers, event, entry, team):
    """The team's time, or None if the meet wouldn't accept it."""
    members = [swimmers[at] for at in team]
    legs = list(zip(members, strokes_of(event)))
    low, high = BANDS[entry["band"]]
    if len(team) != 4 or len(set(team)) != 4 or not low <= sum(map(age, members)) <= high:
        return None
    if event["category"] == "mixed" and sum(member["sex"] == "female" for member in members) != 2:
        return None
    if any(obstacle(swimmers, at, event, stroke) for at, stroke in zip(team, strokes_of(event))):
        return None
    return sum(member["times"][stroke] for member, stroke in legs)


def left_by(swimmers, event, teams):
    """Those who aren't fixed in the event, or in one of these teams."""
    return set(range(len(swimmers))).difference(fixed_in(event), *filter(None, teams))


def choices_for(entry, free):
    return [free if fixed is None else [fixed] for fixed in entry["fixed"]]


def can_be_filled(swimmers, event, entry, free):
    """Tries every team, but gives up on a start that can't reach the band."""
    choices = [
        {at: age(swimmers[at]) for at in allowed if not obstacle(swimmers, at, event, stroke)}
        for allowed, stroke in zip(choices_for(entry, free), strokes_of(event))
    ]
    low, high = BANDS[entry["band"]]

    def can_finish(team, ages):
        rest = [allowed.values() for allowed in choices[len(team) :]]
        if not rest:
            return legal_time(swimmers, event, entry, team)
        if ages + sum(map(max, rest)) < low or ages + sum(map(min, rest)) > high:
            return False
        return any(can_finish(team + [at], ages + years) for at, years in choices[len(team)].items() if at not in team)

    return all(choices) and can_finish([], 0)


def check_teams(swimmers, event, teams, barred, tries_every_team):
    """Checks each entry's team, which is None if it has none."""
    for at, (entry, team) in enumerate(zip(event["entries"], teams)):
        choices = choices_for(entry, left_by(swimmers, event, teams[:at]) - barred)
        total_time = None
        if team:
            total_time = legal_time(swimmers, event, entry, team)
            assert total_time, (event, team)
            assert all(swimmer in allowed for swimmer, allowed in zip(team, choices)), (event, team)
        if tries_every_team:
            times = [legal_time(swimmers, event, entry, rival) for rival in itertools.product(*choices)]
            assert total_time == min(filter(None, times), default=None), (event, team)


def substitute_lines(swimmers, event, entry, team, unused, barred):
    lines, anyone_fits = [], False
    for leg, replaced in enumerate(team):
        times = {other: legal_time(swimmers, event, entry, team[:leg] + [other] + team[leg + 1 :]) for other in unused}
        anyone_fits |= any(times.values())
        if fastest := sorted(filter(times.get, sorted(unused - barred)), key=times.get)[:3]:
            lines.append(f"for S{replaced}: " + "; ".join(f"S{other}" for other in fastest))
    if not lines:
        return ["Only swimmers who are at their limit keep the band." if anyone_fits else "No substitute keeps the band."]
    return ["Any one substitute keeps the band. Each may swim only once in the event."] + lines


def team_lines(swimmers, event, number, entry, team):
    total_age = sum(age(swimmers[at]) for at in team)
    total_time = clock(legal_time(swimmers, event, entry, team))
    yield f"Team {number}, band {band_title(entry)}, total age {total_age}, entry time {total_time}"
    for leg, (at, stroke) in enumerate(zip(team, strokes_of(event)), 1):
        swimmer = swimmers[at]
        born = "/".join(reversed(swimmer["born"].split("-")))
        yield f"{leg} {stroke.title()} S{at} {born} {age(swimmer)} {clock(swimmer['times'][stroke])}"


def why_no_team(swimmers, event, entry, free):
    if can_be_filled(swimmers, event, entry, free):
        return "It needs swimmers who are at their limit."
    for at, stroke in zip(entry["fixed"], strokes_of(event)):
        if at is not None and (found := obstacle(swimmers, at, event, stroke)):
            return f"S{at} {found}."
    fixed = [swimmers[at] for at in entry["fixed"] if at is not None]
    sexes = [swimmer["sex"] for swimmer in fixed]
    if event["category"] == "mixed" and max(sexes.count("female"), sexes.count("male")) > 2:
        return "A mixed team is two women and two men."
    if len(fixed) == 4:
        return f"Their ages total {sum(map(age, fixed))}, which is outside {band_title(entry)}."
    if fixed:
        return f"No available swimmers complete the fixed places within {band_title(entry)}."
    return f"No four available swimmers fit {band_title(entry)}."


def swims_lines(meet, teams):
    swimmers = meet["squad"]["swimmers"]
    for at in sorted(range(len(swimmers)), key=str):
        swims = [f"E{event} team {entry + 1}" for (event, entry), team in sorted(teams.items()) if at in team]
        if swimmers[at]["is_coming"]:
            count = f"{len(swims)}/{limit_of(meet, at)}" if limit_of(meet, at) else len(swims)
            yield f"S{at} ({count}): {'; '.join(swims) or 'no swim'}"


def check(meet, sheet, tries_every_team):
    """Returns the band of each team that was entered."""
    swimmers = meet["squad"]["swimmers"]
    printed_teams = read_teams(sheet)
    expected, left_out, bands = ["RELAY ENTRIES", "Meet", "Ages on 15/06/2027"], [], []
    for at, event in enumerate(meet["events"]):
        teams = [printed_teams.get((at, entry)) for entry in range(len(event["entries"]))]
        above = {place: team for place, team in printed_teams.items() if place[0] < at}
        check_teams(swimmers, event, teams, at_limit(meet, above, at), tries_every_team)
        unused, barred = left_by(swimmers, event, teams), at_limit(meet, printed_teams, at)
        if any(teams):
            expected.append(f"E{at}: {TITLES[event['category']]} {event['relay']} relay")
        for number, (entry, team) in enumerate(zip(event["entries"], teams), 1):
            if team:
                expected += team_lines(swimmers, event, number, entry, team)
                expected += substitute_lines(swimmers, event, entry, team, unused, barred)
                bands.append(entry["band"])
            else:
                free = left_by(swimmers, event, teams[:number])
                left_out.append(f"E{at}, team {number}: {why_no_team(swimmers, event, entry, free)}")
    if left_out:
        expected += ["NOT ENTERED"] + left_out
    expected += ["SWIMS", *swims_lines(meet, printed_teams)]

    printed = [" ".join(line.split()) for line in sheet.splitlines() if line]
    for line, expected_line in itertools.zip_longest(printed, expected):
        assert line == expected_line, (line, expected_line)
    return bands


def check_small(meets):
    return [band for meet in meets for band in check(meet, write_entries(meet), tries_every_team=True)]


def check_large(meet):
    start = time.monotonic()
    sheet = write_entries(meet)
    seconds = time.monotonic() - start
    entered = len(check(meet, sheet, tries_every_team=False))
    print(f"{entered} teams from {len(meet['squad']['swimmers'])} swimmers in {seconds:.2f} s")
    assert entered >= 30


def check_copy(rng, meet):
    """Has the program make E1, as a medley copy of the top event, in a meet with limits."""
    events = meet["events"]
    events[1] = {**events[0], "name": "E1", "relay": "medley"}
    share_out(rng, meet)
    events[1]["sitting_out"] = events[0]["sitting_out"]
    start = time.monotonic()
    sheet = write_entries({**meet, "events": events[:1] + events[2:]}, keys=f"\tcE1\t\t{RIGHT}\r")
    print(f"started, copied an event and wrote the entries in {time.monotonic() - start:.2f} s")
    check(meet, sheet, tries_every_team=False)
    with open("meet.json") as file:
        assert json.load(file)["events"] == events


def main():
    rng = random.Random(1)
    bands = check_small(make_meet(rng, 13, 3) for _ in range(6))
    assert len(bands) >= 30

    # A squad of all ages can seldom fill the first band or the last two.
    bands += check_small([make_meet(rng, 13, 3, years=(1990, 2010), lows=(72, 120))])
    bands += check_small([make_meet(rng, 13, 3, years=(1922, 1955), lows=(280, 320, 360))])
    assert set(bands) == set(BANDS)

    assert check_small([make_edge_meet()]) == [band for band in BANDS for _ in range(2)]

    swimmer_count = int(sys.argv[1]) if len(sys.argv) > 1 else 200
    meet = make_meet(rng, swimmer_count, 8)
    check_large(meet)
    check_large(share_out(rng, meet))
    assert len(check_small(share_out(rng, make_meet(rng, 16, 2)) for _ in range(16))) >= 40
    check_copy(rng, make_meet(rng, swimmer_count, 8))

    assert sorted(os.listdir()) == ["entries.txt", "meet.json"]


if __name__ == "__main__":
    main()
