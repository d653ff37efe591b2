#!/usr/bin/env python3
"""Runs the built program on 60-day hunts whose drafts have to wait. Listing the same hours day by
day mustn't change the report, or take much longer. Nor must saving someone for every puzzle."""
from common import DAYS, draft_days, rng, run, volunteer


def waiting_puzzle(number, spoilers):
    # One draft in twenty is too long for anyone's hours, so it waits for the rest of the hunt.
    drafts = [
        {"day": day, "minutes": 300 if rng.random() < 0.05 else rng.randint(20, 120), "tests": 4}
        for day in draft_days()
    ]
    gives_away = [f"P{rng.randrange(number + 1)}"] if rng.random() < spoilers else []
    return {"name": f"P{number}", "gives_away": gives_away, "drafts": drafts}


def shift():
    start = rng.randrange(8, 20)
    return {"from": f"{start}:00", "to": f"{start + 4}:00"}


def day_by_day(hours):
    every_day = range(1, DAYS + 1)
    return [{**entry, "days": [day]} for entry in hours for day in entry.get("days", every_day)]


def run_with_hours(puzzles, panel):
    return run(puzzles, [volunteer(number, hours) for number, hours in enumerate(panel)])


def compare(puzzles, panel):
    expected, usual = run_with_hours(puzzles, panel)
    report, seconds = run_with_hours(puzzles, [day_by_day(hours) for hours in panel])
    assert report == expected, f"a panel of {len(panel)} got a different report"
    assert seconds < 3 * usual + 1, f"a panel of {len(panel)} took {seconds:.1f} s, not {usual:.1f}"


for puzzle_count, panel_size, spoilers in [(100, 5, 0.8), (300, 16, 0.1), (300, 300, 0)]:
    compare(
        [waiting_puzzle(number, spoilers) for number in range(puzzle_count)],
        [[shift()] for _ in range(panel_size)],
    )

# The first volunteer tests Maze, and the others are reserved for its revisions. So its spoilers wait
# for the first one, who has time for one of them each week.
maze = {"name": "Maze", "drafts": [{"day": day, "minutes": 20} for day in (1, 99, 99)]}
metas = [
    {"name": f"Meta {number}", "gives_away": ["Maze"], "drafts": [{"day": 2, "minutes": 200}]}
    for number in range(60)
]
weekly = {"from": "13:00", "to": "17:00", "days": list(range(7, DAYS, 7))}
all_day = {"from": "09:00", "to": "21:00"}
compare([maze, *metas], [[{"from": "06:00", "to": "07:00"}, weekly], [all_day], [all_day]])

# Only the last volunteer has time for each puzzle's long last draft, so the earlier drafts wait for
# the others, who come once a week. That mustn't take much longer than if nobody had to be saved.
puzzles = [waiting_puzzle(number, 0.1) for number in range(300)]
for entry in puzzles:
    entry["drafts"][2]["minutes"] = 300
panel = [[{**shift(), "days": weekly["days"]}] for _ in range(299)]
_, usual = run_with_hours(puzzles, panel)
_, seconds = run_with_hours(puzzles, [*panel, [{"from": "00:00", "to": "24:00"}]])
assert seconds < 5 * usual + 1, f"saving one volunteer took {seconds:.1f} s, not {usual:.1f}"
