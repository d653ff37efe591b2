#!/usr/bin/env python3
"""Runs the built program on 900 drafts with three told entries a puzzle, and checks the timeline
and the list of who is spoiled against the hunt. It mustn't take much longer than with no entries."""
import re

from common import DAYS, PUZZLES, ROUGH, puzzle, rng, run, volunteer

OPTIONS = f"--timeline --spoilers {ROUGH}"


def with_tellings(entry, panel_size):
    author, editor, checker = (f"V{rng.randrange(panel_size)}" for _ in range(3))
    told = [
        {"who": checker, "day": rng.randint(1, DAYS + 2), "at": "00:00"},
        {"who": editor, "day": entry["drafts"][1]["day"], "at": f"{rng.randrange(24):02}:30"},
        {"who": author, "day": 1, "at": "00:00"},
    ]
    return {**entry, "told": told}


def check(panel_size):
    puzzles = [with_tellings(puzzle(number), panel_size) for number in range(PUZZLES)]
    volunteers = [volunteer(number) for number in range(panel_size)]
    output, seconds = run(puzzles, volunteers, OPTIONS)
    _, usual = run([{**entry, "told": []} for entry in puzzles], volunteers, OPTIONS)
    assert seconds < 3 * usual + 1, f"a panel of {panel_size} took {seconds:.1f} s, not {usual:.1f}"

    reveals = {entry["name"]: [entry["name"], *entry["gives_away"]] for entry in puzzles}
    tellings = [
        ((told["day"], told["at"]), told["who"], entry["name"])
        for entry in puzzles for told in entry["told"] if told["day"] <= DAYS
    ]
    tellings.sort(key=lambda telling: telling[0])
    shown = re.findall(r"day (\d+) (\S+)  (V\d+) is told (P\d+)", output)
    assert [((int(day), at), who, name) for day, at, who, name in shown] == tellings

    told = {}
    for time, who, name in tellings:
        for other in reveals[name]:
            told.setdefault((other, who), (time, f"told {name}"))

    never = ((DAYS + 2, "00:00"), None)
    for day, at, who, name in re.findall(r"day (\d+) (\S+)  (V\d+) finishes (P\d+)", output):
        assert (int(day), at) <= told.get((name, who), never)[0], f"{who} had been told {name}"

    causes = dict(told)
    offers = re.findall(r"day (\d+) (\S+)  coordinator sends (P\d+) (v\d) to (V\d+)", output)
    assert offers
    for day, at, name, revision, who in offers:
        time = (int(day), at)
        assert time < told.get((name, who), never)[0], f"{who} was offered {name} once told"
        for other in reveals[name]:
            if time < causes.get((other, who), never)[0]:
                causes[other, who] = (time, f"sent {name} {revision}")

    pairs = [(entry["name"], person["name"]) for entry in puzzles for person in volunteers]
    rows = re.findall(r"^  (P\d+) +(V\d+) +day (\d+) (\S+) +(.+)", output, re.MULTILINE)
    listed = [((name, who), ((int(day), at), why)) for name, who, day, at, why in rows]
    assert listed == [(pair, causes[pair]) for pair in pairs if pair in causes]


for panel_size in [300, 16, 5]:
    check(panel_size)
