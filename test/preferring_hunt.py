#!/usr/bin/env python3
"""Runs the built program on 900 drafts that each rank the whole panel. It mustn't take much longer
than with no lists, and on a panel with people to spare, each draft gets its favorites."""
import re

from common import DAYS, PUZZLES, ROUGH, puzzle, rng, run, volunteer

CALM = "--loss 0 --duplicate 0 --delay 1 --silence 0 --abandon 0"


def rank_panel(puzzles, volunteers):
    names = [person["name"] for person in volunteers]
    for entry in puzzles:
        for draft in entry["drafts"]:
            draft["prefer"] = rng.sample(names, len(names))


def check_speed(panel_size):
    puzzles = [puzzle(number) for number in range(PUZZLES)]
    volunteers = [volunteer(number) for number in range(panel_size)]
    _, usual = run(puzzles, volunteers, ROUGH)
    rank_panel(puzzles, volunteers)
    _, seconds = run(puzzles, volunteers, ROUGH)
    assert seconds < 3 * usual + 1, f"a panel of {panel_size} took {seconds:.1f} s, not {usual:.1f}"


def check_favorites():
    """Everyone is always there, and each short test is over before the next draft is ready."""
    volunteers = [volunteer(number, [{"from": "0:00", "to": "24:00"}]) for number in range(300)]
    hours = iter(range(1, DAYS * 24))
    puzzles = [puzzle(number) for number in range(PUZZLES)]
    for entry in puzzles:
        for draft in entry["drafts"]:
            day, hour = divmod(next(hours), 24)
            draft.update(day=day + 1, at=f"{hour}:00", minutes=20)
    rank_panel(puzzles, volunteers)

    expected = []
    for entry in puzzles:
        used = []
        for draft in entry["drafts"]:
            favorites = [name for name in draft["prefer"] if name not in used][:draft["tests"]]
            expected.append(", ".join(favorites))
            used += favorites

    output, _ = run(puzzles, volunteers, CALM)
    assert re.findall(r"^  P\d+ v\d +4 +4 +(.+)", output, re.MULTILINE) == expected


for panel_size in [300, 16, 5]:
    check_speed(panel_size)
check_favorites()
