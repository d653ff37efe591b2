"""What the scripts here share. This file isn't run by itself."""
import json
import os
import random
import resource
import subprocess

DAYS, PUZZLES = 60, 300
ROUGH = "--loss 40 --delay 15"
rng = random.Random(1)


def draft_days():
    """Returns the days on which a puzzle's three drafts are ready."""
    return sorted(rng.randint(1, DAYS - 5) for _ in range(3))


def puzzle(number):
    # Every tenth puzzle is a meta, which gives away the nine before it.
    feeders = range(number - 9, number) if number % 10 == 9 else []
    return {
        "name": f"P{number}",
        "gives_away": [f"P{feeder}" for feeder in feeders],
        "drafts": [{"day": day, "minutes": rng.randint(20, 120), "tests": 4} for day in draft_days()],
    }


def volunteer(number, hours=None):
    """Unless they're given hours, they have four a day."""
    if hours is None:
        start = rng.randrange(24)
        hours = [{"from": f"{start}:00", "to": f"{(start + 4) % 24}:00"}]
    return {"name": f"V{number}", "hours": hours}


def run(puzzles, volunteers, options="", days=DAYS):
    """Returns the built program's output, and the CPU seconds that it took."""
    before = resource.getrusage(resource.RUSAGE_CHILDREN).ru_utime
    output = subprocess.run(
        [os.environ["PROGRAM"], "-", *options.split()],
        input=json.dumps({"days": days, "puzzles": puzzles, "volunteers": volunteers}),
        stdout=subprocess.PIPE, text=True, check=True, timeout=60,
    ).stdout
    return output, resource.getrusage(resource.RUSAGE_CHILDREN).ru_utime - before
