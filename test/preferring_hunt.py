#!/usr/bin/env python3
"""Runs the built program on 900 drafts that each rank the whole panel. It mustn't take much longer
than with no lists, and on a panel with people to spare, each draft gets its favorites."""
import json
import os
import random
import re
import resource
import subprocess

DAYS, PUZZLES = 60, 300
ROUGH = "--loss 40 --delay 15"
CALM = "--loss 0 --duplicate 0 --delay 1 --silence 0 --abandon 0"
rng = random.Random(1)


def puzzle(number):
    # Every tenth puzzle is a meta, which gives away the nine before it.
    feeders = range(number - 9, number) if number % 10 == 9 else []
    days = sorted(rng.randint(1, DAYS - 5) for _ in range(3))
    return {
        "name": f"P{number}",
        "gives_away": [f"P{feeder}" for feeder in feeders],
        "drafts": [{"day": day, "minutes": rng.randint(20, 120), "tests": 4} for day in days],
    }


def volunteer(number):
    start = rng.randrange(24)
    return {"name": f"V{number}", "hours": [{"from": f"{start}:00", "to": f"{(start + 4) % 24}:00"}]}


def rank_panel(puzzles, volunteers):
    names = [person["name"] for person in volunteers]
    for entry in puzzles:
        for draft in entry["drafts"]:
            draft["prefer"] = rng.sample(names, len(names))


def run(puzzles, volunteers, options):
    """Returns the output, and the CPU seconds that it took."""
    before = resource.getrusage(resource.RUSAGE_CHILDREN).ru_utime
    output = subprocess.run(
        [os.environ["PROGRAM"], "-", *options.split()],
        input=json.dumps({"days": DAYS, "puzzles": puzzles, "volunteers": volunteers}),
        stdout=subprocess.PIPE, text=True, check=True, timeout=60,
    ).stdout
    return output, resource.getrusage(resource.RUSAGE_CHILDREN).ru_utime - before


def check_speed(panel_size):
    puzzles = [puzzle(number) for number in range(PUZZLES)]
    volunteers = [volunteer(number) for number in range(panel_size)]
    _, usual = run(puzzles, volunteers, ROUGH)
    rank_panel(puzzles, volunteers)
    _, seconds = run(puzzles, volunteers, ROUGH)
    assert seconds < 3 * usual + 1, f"a panel of {panel_size} took {seconds:.1f} s, not {usual:.1f}"


def check_favorites():
    """Everyone is always there, and each short test is over before the next draft is ready."""
    volunteers = [
        {"name": f"V{number}", "hours": [{"from": "0:00", "to": "24:00"}]} for number in range(300)
    ]
    hours = iter(range(1, DAYS * 24))
    puzzles = [puzzle(number) for number in range(PUZZLES)]
    for entry in puzzles:
        for draft in entry["drafts"]:
            day, hour = divmod(next(hours), 24)
            draft.update(day=day + 1, at=f"{hour}:00", minutes=20)
    rank_panel(puzzles, volunteers)

    expected = []
    for entry in puzzles:
        used = []
        for draft in entry["drafts"]:
            favorites = [name for name in draft["prefer"] if name not in used][:draft["tests"]]
            expected.append(", ".join(favorites))
            used += favorites

    output, _ = run(puzzles, volunteers, CALM)
    assert re.findall(r"^  P\d+ v\d +4 +4 +(.+)", output, re.MULTILINE) == expected


for panel_size in [300, 16, 5]:
    check_speed(panel_size)
check_favorites()
