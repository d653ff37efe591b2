#!/usr/bin/env python3
"""Times the built program on 60-day hunts whose drafts have to wait, and whose volunteers list
their hours day by day."""
import json
import os
import random
import subprocess

DAYS = 60
rng = random.Random(1)


def puzzle(number):
    # One draft in twenty is too long for anyone's hours, so it waits for the rest of the hunt.
    days = sorted(rng.randint(1, DAYS - 5) for _ in range(3))
    drafts = [
        {"day": day, "minutes": 300 if rng.random() < 0.05 else rng.randint(20, 120), "tests": 4}
        for day in days
    ]
    return {"name": f"P{number}", "drafts": drafts}


def shift():
    start = rng.randrange(8, 20)
    return {"from": f"{start}:00", "to": f"{start + 4}:00"}


def day_by_day(daily):
    return [{**daily, "days": [day]} for day in range(1, DAYS + 1)]


def run(puzzles, panel):
    volunteers = [{"name": f"V{number}", "hours": hours} for number, hours in enumerate(panel)]
    return subprocess.run(
        [os.environ["PROGRAM"], "-"],
        input=json.dumps({"days": DAYS, "puzzles": puzzles, "volunteers": volunteers}),
        stdout=subprocess.PIPE, text=True, check=True, timeout=60,
    ).stdout


run([puzzle(number) for number in range(300)], [day_by_day(shift()) for _ in range(300)])
