#!/usr/bin/env python3
"""Runs the built program on a hunt of 730 days, the most that's allowed, with the largest number
that can be typed in each of the other places. None of them may keep it from answering."""
import re

from common import run, volunteer

DAYS, HUGE = 730, 2**32 - 1

puzzles = [
    {"name": f"P{day}", "drafts": [{"day": day, "minutes": 60, "tests": 2}]}
    for day in range(10, DAYS + 1, 10)
]
odd = [
    {"name": "Long", "drafts": [{"minutes": HUGE}]},
    {"name": "Late", "told": [{"who": "V0", "day": HUGE}], "drafts": [{"day": HUGE, "minutes": 60}]},
    {"name": "Greedy", "drafts": [{"minutes": 60, "tests": HUGE}]},
]
hours = [{"from": "18:00", "to": "22:00"}, {"from": "09:00", "to": "12:00", "days": [HUGE]}]
volunteers = [volunteer(number, hours) for number in range(10)]
report, _ = run(puzzles + odd, volunteers, "--loss 0 --silence 0 --abandon 0", days=DAYS)

finished = {name: int(count) for name, count in re.findall(r"^  (\w+) v1 +(\d+)", report, re.M)}
assert finished == {**{entry["name"]: 2 for entry in puzzles}, "Long": 0, "Late": 0, "Greedy": 10}
