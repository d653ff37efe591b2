#!/usr/bin/env python3
"""Runs the built program on 60-day hunts whose drafts have to wait. Listing the same hours day by
day mustn't change the report, or take much longer."""
import json
import os
import random
import resource
import subprocess

DAYS = 60
rng = random.Random(1)


def puzzle(number, spoilers):
    # One draft in twenty is too long for anyone's hours, so it waits for the rest of the hunt.
    days = sorted(rng.randint(1, DAYS - 5) for _ in range(3))
    drafts = [
        {"day": day, "minutes": 300 if rng.random() < 0.05 else rng.randint(20, 120), "tests": 4}
        for day in days
    ]
    gives_away = [f"P{rng.randrange(number + 1)}"] if rng.random() < spoilers else []
    return {"name": f"P{number}", "gives_away": gives_away, "drafts": drafts}


def shift():
    start = rng.randrange(8, 20)
    return {"from": f"{start}:00", "to": f"{start + 4}:00"}


def day_by_day(daily):
    return [{**daily, "days": [day]} for day in range(1, DAYS + 1)]


def run(puzzles, panel):
    """Returns the report, and the CPU seconds that it took."""
    volunteers = [{"name": f"V{number}", "hours": hours} for number, hours in enumerate(panel)]
    before = resource.getrusage(resource.RUSAGE_CHILDREN).ru_utime
    report = subprocess.run(
        [os.environ["PROGRAM"], "-"],
        input=json.dumps({"days": DAYS, "puzzles": puzzles, "volunteers": volunteers}),
        stdout=subprocess.PIPE, text=True, check=True, timeout=60,
    ).stdout
    return report, resource.getrusage(resource.RUSAGE_CHILDREN).ru_utime - before


def compare(puzzle_count, panel_size, spoilers):
    puzzles = [puzzle(number, spoilers) for number in range(puzzle_count)]
    shifts = [shift() for _ in range(panel_size)]
    expected, usual = run(puzzles, [[daily] for daily in shifts])
    report, seconds = run(puzzles, [day_by_day(daily) for daily in shifts])
    assert report == expected, f"a panel of {panel_size} got a different report"
    assert seconds < 3 * usual + 1, f"a panel of {panel_size} took {seconds:.1f} s, not {usual:.1f}"


# Drafts mostly wait for a stand-in, for one of a few fresh solvers, or for long enough hours.
compare(100, panel_size=5, spoilers=0.8)
compare(300, panel_size=16, spoilers=0.1)
compare(300, panel_size=300, spoilers=0)
