#!/usr/bin/env python3
"""Runs the built program on a hunt larger than any real one, and checks the report against the
timeline: 300 puzzles of three drafts each, 300 volunteers and 60 days."""
import collections
import json
import os
import random
import re
import subprocess

DAYS, PUZZLES, VOLUNTEERS = 60, 300, 300
rng = random.Random(1)


def puzzle(number):
    # Every tenth puzzle is a meta, which gives away the nine before it.
    feeders = range(number - 9, number) if number % 10 == 9 else []
    days = sorted(rng.randint(1, DAYS - 5) for _ in range(3))
    return {
        "name": f"P{number}",
        "gives_away": [f"P{feeder}" for feeder in feeders],
        "drafts": [{"day": day, "minutes": rng.randint(20, 120), "tests": 4} for day in days],
    }


def volunteer(number):
    start = rng.randrange(24)
    return {"name": f"V{number}", "hours": [{"from": f"{start}:00", "to": f"{(start + 4) % 24}:00"}]}


def check(panel_size):
    """Returns how many tests each draft got, unless it was replaced as soon as it was ready."""
    puzzles = [puzzle(number) for number in range(PUZZLES)]
    volunteers = [volunteer(number) for number in range(panel_size)]
    output = subprocess.run(
        [os.environ["PROGRAM"], "-", "--timeline", "--loss", "40", "--delay", "15"],
        input=json.dumps({"days": DAYS, "puzzles": puzzles, "volunteers": volunteers}),
        stdout=subprocess.PIPE, text=True, check=True,
    ).stdout

    reveals = {entry["name"]: [entry["name"], *entry["gives_away"]] for entry in puzzles}
    ready_on, replaced_on = {}, {}
    for entry in puzzles:
        for revision, draft in enumerate(entry["drafts"], 1):
            ready_on[f"{entry['name']} v{revision}"] = draft["day"]
            replaced_on[f"{entry['name']} v{revision - 1}"] = draft["day"]

    spoiled = set()
    offered = set()
    offers = re.findall(r"day (\d+) \S+  coordinator sends (P\d+) (v\d) to (V\d+)", output)
    assert offers
    for day, name, revision, solver in offers:
        if (name, revision, solver) not in offered:
            assert (solver, name) not in spoiled, f"{solver} wasn't fresh for {name}"
            draft = f"{name} {revision}"
            assert int(day) < replaced_on.get(draft, DAYS + 1), f"{draft} was replaced by day {day}"
        offered.add((name, revision, solver))
        spoiled.update((solver, other) for other in reveals[name])

    solved = collections.Counter(re.findall(r"finishes (P\d+ v\d)", output))
    rows = re.findall(r"^  (P\d+ v\d) +(\d+)", output, re.MULTILINE)
    assert len(rows) == 3 * PUZZLES
    for draft, count in rows:
        assert int(count) == solved[draft], f"{draft}: {solved[draft]} finished, {count} counted"
    return [int(count) for draft, count in rows if replaced_on.get(draft) != ready_on[draft]]


assert min(check(VOLUNTEERS)) >= 4, "a large panel should give every draft its tests"
assert min(check(16)) < 4, "a small panel should run out of fresh solvers"
