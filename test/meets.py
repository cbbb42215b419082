"""Made-up meets, as their files hold them, for the scripts in this folder."""
import itertools

STROKES = ["back", "breast", "fly", "free"]
LIMITS = [(72, 119), (120, 159), (160, 199), (200, 239), (240, 279), (280, 319), (320, 359), (360, 399)]
BANDS = {f"from_{low}": (low, high) for low, high in LIMITS}


def meet_of(swimmers, events):
    return {"name": "Meet", "squad": {"age_date": "2027-06-15", "swimmers": swimmers}, "events": events}


def make_meet(rng, swimmer_count, team_count, years=(1935, 2010), lows=(72, 120, 160, 160, 200, 200, 240, 280, 320)):
    swimmers = [
        {
            "name": f"S{number}",
            "born": f"{rng.randint(*years)}-{rng.randint(1, 12):02}-{rng.randint(14, 16)}",
            "sex": rng.choice(["female", "male"] * 5 + [None]),
            "is_coming": rng.random() < 0.9,
            "times": {stroke: rng.randint(2500, 9000) for stroke in STROKES if rng.random() < 0.85},
        }
        for number in range(swimmer_count)
    ]
    events = []
    for category, relay in itertools.product(["open", "women", "men", "mixed"], ["freestyle", "medley"]):
        unfixed = rng.sample(range(swimmer_count), swimmer_count)
        entries = [
            {
                "band": f"from_{rng.choice(lows)}",
                "fixed": [unfixed.pop() if rng.random() < 0.1 else None for _ in range(4)],
            }
            for _ in range(team_count)
        ]
        events.append({"name": f"E{len(events)}", "category": category, "relay": relay, "entries": entries})
    return meet_of(swimmers, events)


def share_out(rng, meet):
    """Adds limits that the fixed places allow, and has some swimmers sit out."""
    squad, events = meet["squad"], meet["events"]
    fixed = [at for event in events for entry in event["entries"] for at in entry["fixed"]]
    times_fixed = [fixed.count(at) for at in range(len(squad["swimmers"]))]
    squad["max_relays"] = rng.choice([None, max(2, *times_fixed)])
    for swimmer, least in zip(squad["swimmers"], times_fixed):
        swimmer["max_relays"] = rng.choice([None, max(1, least), max(2, least), 99])
    for event in events:
        event["sitting_out"] = [at for at in range(len(times_fixed)) if rng.random() < 0.1]
    return meet


def make_edge_meet():
    """Has a fixed team at each end of each band, and one that's a year beyond it."""
    swimmers, events = [], []
    for band, (low, high) in BANDS.items():
        for total in [low - 1, low, high, high + 1]:
            fixed = list(range(len(swimmers), len(swimmers) + 4))
            for leg, number in enumerate(fixed):
                born = f"{2027 - (total + leg) // 4}-06-15"
                swimmers.append({"name": f"S{number}", "born": born, "sex": None, "is_coming": True, "times": {"free": 3000}})
            entries = [{"band": band, "fixed": fixed}]
            events.append({"name": f"E{len(events)}", "category": "open", "relay": "freestyle", "entries": entries})
    return meet_of(swimmers, events)
