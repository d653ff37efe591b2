# Fresh Eyes for Puzzles

Simulates a volunteer panel testing a puzzle hunt's drafts. A coordinator sends tests to the
volunteers' devices over a network that loses, repeats and delays messages. Devices go silent, and
solvers give up. Each offer uses up someone's ignorance of an answer, even if it's never confirmed.

    stet build
    tmp/main hunts/harbor.json

```text
Completed tests
  Draft           Finished  Wanted  Tested by
  Lighthouse v1          2       2  Bo, Di
  Lighthouse v2          2       2  Eli, Jo
  Tide Tables v1         2       2  Bo, Di
  Tide Tables v2         1       1  Cy
  Knots v1               2       2  Ivo, Bo
  Harbor Meta v1         2       2  Bo, Fay

Running out of fresh solvers
  Puzzle      Fresh  Tests needed  Still fresh
  Lighthouse      2             0  Ana, Hana

15 tests sent out: 11 finished, 4 handed back, 0 unanswered
13,011 messages sent: 2,601 lost, 1,024 duplicated
```

To watch a worse week, event by event:

    tmp/main hunts/harbor.json --timeline --seed 3 --loss 50 --silence 20 --abandon 40

`--help` lists the options. The exit code is 1 for a mistake in the hunt, and 2 for a bad option or
a file that can't be read.

## Entering a hunt
A hunt is a JSON file, or `-` for standard input.

```json
{
  "days": 3,
  "puzzles": [
    {"name": "Maze", "drafts": [{"minutes": 45, "tests": 2}, {"day": 2, "at": "12:00", "minutes": 45}]},
    {"name": "Meta", "gives_away": ["Maze"], "drafts": [{"minutes": 90}]}
  ],
  "volunteers": [
    {"name": "Ana", "hours": [{"from": "18:00", "to": "22:00"}]},
    {"name": "Bo", "hours": [{"from": "21:00", "to": "01:00", "days": [2, 3]}]}
  ]
}
```

A draft is ready on `day` (1) at `at` (00:00), takes `minutes` and wants `tests` (1) finished tests.
Hours repeat daily unless they list `days`, and run past midnight if `to` isn't after `from`.

## How it works
Devices (src/device.stet) check in every five minutes, and repeat a result until they get a receipt.
The coordinator (src/coordinator.stet) enters each offer in its ledger (src/ledger.stet) before
sending it, and reassigns a test that's handed back or unheard of for 30 minutes.

To save unspoiled people, it offers puzzles before those that give them away, and chooses like this
(src/choice.stet):
- A puzzle's last fresh solver is the last choice for any test that would spoil it.
- One fresh solver is reserved for each untried draft, even one that isn't ready yet. Another draft
  can only have them for its first test, and only if no unreserved solver has hours for it in the
  coming week. It stops waiting for last fresh solvers once one is there and has been passed over.
- Otherwise it picks whoever loses the least freshness that's in demand, and then whoever has seen
  most already.

A puzzle is reported as running out if nobody would be left after the tests that it still needs and
one more revision like its latest.

## What's proved
These hold for each node, whatever messages it gets, in any order, unless it panics.
- Every offer that the coordinator gives out is in its ledger. A volunteer counts as fresh for a
  puzzle exactly if the ledger has no test of it, or of one that gives it away, for them. Nobody is
  given a new test of a puzzle that they aren't fresh for.
- A draft's count is the number of its finished tests. A test becomes finished when its own device
  says so, unless it was handed back, and no later message undoes or repeats that.
- The coordinator's pick for a test uses up the last fresh solver of a draft that still needs tests
  only if nobody else can take the test. It uses up any puzzle's last fresh solver only if each
  other candidate is one too. Working out who is available is only tested.
- A device works only on the newest offer that it has seen, starts none twice, and keeps each
  outcome until its receipt comes.

## What's only tested
That the nodes keep the rules together is tested on generated hunts and faults, against a record of
what really happened: every finished test is counted, nobody finishes one after receiving its
answer, tests fit in people's hours, and abandoned work is reassigned. Reserving solvers, choosing
among the rest, reading the file, and the report are tested by examples. A script runs the built
program on 900 drafts, 300 volunteers and 60 days, which takes a few seconds.
