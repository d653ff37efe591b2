#!/usr/bin/env python3
"""Runs the built program on a hunt larger than any real one, and checks the report against the
timeline: 300 puzzles of three drafts each, 300 volunteers and 60 days."""
import collections
import re

from common import DAYS, PUZZLES, ROUGH, puzzle, run, volunteer

VOLUNTEERS = 300


def check(panel_size):
    """Returns how many tests each draft got, unless it was replaced as soon as it was ready."""
    puzzles = [puzzle(number) for number in range(PUZZLES)]
    volunteers = [volunteer(number) for number in range(panel_size)]
    output, _ = run(puzzles, volunteers, f"--timeline {ROUGH}")

    reveals = {entry["name"]: [entry["name"], *entry["gives_away"]] for entry in puzzles}
    ready_on, replaced_on = {}, {}
    for entry in puzzles:
        for revision, draft in enumerate(entry["drafts"], 1):
            ready_on[f"{entry['name']} v{revision}"] = draft["day"]
            replaced_on[f"{entry['name']} v{revision - 1}"] = draft["day"]

    spoiled = set()
    offered = set()
    offers = re.findall(r"day (\d+) \S+  coordinator sends (P\d+) (v\d) to (V\d+)", output)
    assert offers
    for day, name, revision, solver in offers:
        if (name, revision, solver) not in offered:
            assert (solver, name) not in spoiled, f"{solver} wasn't fresh for {name}"
            draft = f"{name} {revision}"
            assert int(day) < replaced_on.get(draft, DAYS + 1), f"{draft} was replaced by day {day}"
        offered.add((name, revision, solver))
        spoiled.update((solver, other) for other in reveals[name])

    solved = collections.Counter(re.findall(r"finishes (P\d+ v\d)", output))
    rows = re.findall(r"^  (P\d+ v\d) +(\d+)", output, re.MULTILINE)
    assert len(rows) == 3 * PUZZLES
    for draft, count in rows:
        assert int(count) == solved[draft], f"{draft}: {solved[draft]} finished, {count} counted"
    return [int(count) for draft, count in rows if replaced_on.get(draft) != ready_on[draft]]


assert min(check(VOLUNTEERS)) >= 4, "a large panel should give every draft its tests"
assert min(check(16)) < 4, "a small panel should run out of fresh solvers"
