# Fresh Eyes for Puzzles

Simulates a volunteer panel testing a puzzle hunt's drafts. A coordinator sends tests to the
volunteers' devices over a network that loses, repeats and delays messages. Devices go silent, and
solvers give up. Each offer uses up someone's ignorance of an answer, even if it's never confirmed.

    stet build
    tmp/main hunts/harbor.json

```text
Completed tests
  Draft           Finished  Wanted  Tested by
  Lighthouse v1          2       2  Bo, Di
  Lighthouse v2          2       2  Eli, Gus
  Tide Tables v1         2       2  Bo, Jo
  Tide Tables v2         1       1  Eli
  Knots v1               2       2  Bo, Eli
  Harbor Meta v1         2       2  Bo, Di

Running out of fresh solvers: none

16 tests sent out: 11 finished, 5 handed back, 0 unanswered
13,026 messages sent: 2,604 lost, 1,025 duplicated
```

To watch a worse week, event by event:

    tmp/main hunts/harbor.json --timeline --seed 3 --loss 50 --silence 20 --abandon 40

`--spoilers` adds a section before the totals, with a row for each puzzle and each person who isn't
fresh for it at the end. A row gives the earliest cause, whatever became of a test that was sent.

```text
Who is spoiled
  Puzzle  Volunteer  Since        Why
  Maze    Ana        day 1 00:00  told Meta
  Maze    Bo         day 1 19:00  sent Maze v1
```

`--help` lists the options. The exit code is 1 for a mistake in the hunt, and 2 for a bad option or
a file that can't be read.

## Entering a hunt
A hunt is a JSON file, or `-` for standard input.

```json
{
  "days": 3,
  "puzzles": [
    {"name": "Maze", "drafts": [{"minutes": 45, "tests": 2}, {"day": 2, "at": "12:00", "minutes": 45}]},
    {"name": "Meta", "gives_away": ["Maze"], "drafts": [{"minutes": 90, "prefer": ["Bo", "Ana"]}],
     "told": [{"who": "Bo", "day": 3, "at": "12:00"}]}
  ],
  "volunteers": [
    {"name": "Ana", "hours": [{"from": "18:00", "to": "22:00"}]},
    {"name": "Bo", "hours": [{"from": "21:00", "to": "01:00", "days": [2, 3]}]}
  ]
}
```

A hunt lasts from 1 to 730 `days`, though drafts and `told` entries may be dated later.

A draft is ready on `day` (1) at `at` (00:00), takes `minutes` and wants `tests` (1) finished tests.
Hours repeat daily unless they list `days`, and run past midnight if `to` isn't after `from`.

Names of people and puzzles print as they were typed, but are matched without regard to case or
outer spaces. U+00AD, U+200B to U+200F, U+2060 and U+FEFF are ignored, and a name with only these
and spaces is blank. Then any run of spaces, of whatever kind, counts as one, and ‘ and ’ count as
'. Other look-alikes stay different, even Turkish case: `Işık` and `IŞIK` would be two people, who
could each test the same draft.

`prefer` names the testers who suit a draft, best first. Each of its tests, even one that's given
out again, goes to the first of them who can take it at that minute. If none can, it doesn't wait
for them, and the choice is the usual one. Someone who's being saved, as a last fresh solver or a
reserve (see below), is still saved if they're on the list. A list is for its own draft alone, and
not for its revisions, and keeps nobody back from other drafts. Every name has to be on the panel,
a repeated one counts at its first place, and an empty list is the same as none.

`told` is for authors, editors and fact-checkers who are on the panel. From `day` (1) at `at`
(00:00), the volunteer is *told the answer* of that puzzle and of those that it gives away, and
isn't fresh for them. Until then they're fresh, and can take a test that would end by that minute.

A draft is *replaced* from the minute that a later draft of its puzzle is ready, even if both become
ready together. It then needs no more tests and goes to nobody new, but a test that's already out
carries on and counts. The report marks it `(replaced)` if it got fewer tests than it wanted.

Someone *has hours for* a draft if they could still start it, once it's ready and before it's
replaced, and fit its minutes in their hours and the hunt, ending by the minute that they're told
its answer. A draft that's dated after the last day replaces nothing, and everyone has hours for it
except those who are to be told its answer.

## How it works
Devices (src/device.stet) check in every five minutes, and repeat a result until they get a receipt.
The coordinator (src/coordinator.stet) enters each offer in its ledger (src/ledger.stet) before
sending it, and reassigns a test that's handed back or unheard of for 30 minutes, unless its draft
is replaced.

Each minute it first offers one test of every *untried* draft, which has none finished or under way,
if its puzzle gives no other away. Then it offers all the tests that are still wanted, puzzles
before those that give them away. So a meta's first test follows its puzzles' further tests.

To save unspoiled people, it chooses like this (src/choice.stet):
- A puzzle's last fresh solver is the last choice for any test that would spoil it. The test waits
  while someone else has time for it now, even if they're busy or out of touch. The last fresh
  solver is found among all who are fresh, whatever their hours.
- Solvers are reserved for untried drafts, even those that aren't ready yet. Take a puzzle that the
  test would spoil for a volunteer, and its untried drafts, leaving out the one on offer and any
  that are replaced. The volunteer is reserved if they have hours for one of those drafts, and the
  fresh solvers who have hours for that one number no more than those drafts.
- A draft can only have a reserved solver for its first test, and only if nobody who's neither
  reserved nor a last fresh solver has hours for it in the coming week. Only if the reserved solver
  is a last fresh solver too does it also wait for an unreserved one, and not while one is there and
  has been passed over.
- Of those who are left, it picks the first on the draft's `prefer` list.
- Otherwise it picks whoever loses the least freshness that's in demand, and then whoever has seen
  most already. A puzzle whose answer they're to be told costs them nothing.

A puzzle is reported as running out if nobody would be left after the tests that it still needs and
one more revision like its latest. A fresh solver doesn't count toward this, though they stay in the
Fresh number and are listed as `Bo (no hours)`, if either of these is so:
- Nowhere in the hunt do their hours fit the minutes of the puzzle's latest draft, even if it's
  fully tested or dated after the last day. For a puzzle with no drafts, that's one minute.
- The latest of its drafts that isn't dated after the last day still needs tests, and they never had
  hours for it.

There's no margin for a slow network. A 60-minute test can go to someone with exactly an hour left,
even if another has more, and at the default delay about one in eight of those runs out of time and
wastes its solver. Tests lapse after 30 minutes whatever the delay, so at `--delay 600` one test can
use up eight people.

## What's proved
These hold unless the program panics. They're about the hunt as it was read, and the coordinator's
ledger of tests. Reading the file and printing the results are only tested.

Someone is *being saved* from a test if they're reserved for a puzzle that it would spoil, or are
that puzzle's last fresh solver. Anyone else who's fresh for the test is *spare*.

For the nodes together, whatever the network loses, repeats or delays (src/simulation.stet):
- Nobody counts as fresh for a puzzle once it, or one that gives it away, has reached their device.
- A test that counts was finished on its volunteer's device, before any other offer that reveals
  its answer had arrived there, and no later than the minute that they were told the answer.
- When a run ends, every test that was finished on a device is in the ledger as finished.
- Nobody spends a minute on a test outside their hours or after the last day, however late its offer
  arrives.

For the coordinator, whatever messages it gets, in any order (src/coordinator.stet):
- Every offer is in its ledger. A volunteer counts as fresh for a puzzle exactly if the ledger has
  no test of it, or of one that gives it away, for them, and they haven't yet been told its answer.
- A draft's count is the number of its finished tests, and no later message undoes or repeats one.
- A test is only given out if its draft is ready and not replaced, and wants more than are finished
  or under way.
- A test only goes to someone who's fresh for it and *available*. That means that it fits in their
  hours now, and would end by the minute that they're told its answer. They also have no test under
  way, and a check-in has arrived since their last one, within the last 15 minutes.
- No offer is sent outside its volunteer's hours, or once they've been told its answer. No test is
  due later than the minute that they're told.
- A test uses up the last fresh solver of a draft that still needs tests only if nobody else who's
  fresh for the test has time for it at that minute. It uses up any puzzle's last fresh solver only
  if each such person is one too. Being busy or out of touch makes no difference.
- A reserved solver is only used for a draft that has no test finished or under way, and only if
  nobody spare has hours for it in the coming week.
- A draft with a test finished or under way never spoils the only fresh person who has hours for an
  untried draft that isn't replaced.
- Nobody is given a draft's further test while they're spare and available for an untried draft
  that's ready, isn't replaced and gives nothing away.
- A test follows its draft's `prefer` list. Someone on it who's fresh and available only loses their
  turn if they're being saved, for a reason that doesn't apply to the one who gets the test.
- A test lapses once there has been no word of it for 30 minutes. That it doesn't lapse sooner,
  while its device keeps reporting, is only tested.
- No draft that's ready and not replaced is left short of tests while someone spare is available for
  it, whoever it prefers. That includes tests that lapsed or were handed back.

For each choice among those who are fresh and available (src/choice.stet):
- Someone spare is chosen if there is one.
- If there's anyone to choose, a draft's first test only waits for one of two reasons. Either they
  are all last fresh solvers who mustn't be used yet, or one is reserved, and someone unreserved who
  isn't available now has hours for it in the coming week.
- If there's anyone to choose who isn't a last fresh solver, a first test waits only for someone
  spare. It isn't proved that a wait ends. A test that only last fresh solvers could take can wait
  all hunt (see NOTES.md).

A device (src/device.stet) works only on the newest offer that it has seen, starts none twice, hands
a test back when it's due, and keeps each outcome until its receipt comes.

The list behind `--spoilers` (src/spoilers.stet) has exactly those who aren't fresh for a puzzle at
the end, once each and in the panel's order.

## What's only tested
- **That work gets done.** The proofs stop at entering a test in the ledger. That its offer is sent,
  that devices accept it, check in and repeat their results, and that a run ends are only tested. So
  is giving out a test when everyone who could take it is being saved, and that a `prefer` list
  makes no difference to whether it waits then.
- **Who is chosen among equals.** The price of a volunteer's freshness, and the tie after it, are
  compared with a plain model (src/model.tests) on generated hunts of up to 12 days.
- **Whole hunts** of up to three days, with generated hours and faults, are checked against a record
  of what really happened, with and without `told` entries and `prefer` lists. So are the time and
  the cause that `--spoilers` gives. An audit (src/audit.tests) goes over each offer and each wait,
  by the messages that reached the coordinator.
- **That a test isn't due too soon,** as when its solver is told some other answer, is tested by
  examples.
- **The order in which drafts are offered** is checked on generated spoiler links. That a first test
  also comes first when its solver is being saved is tested by an example.
- **Reading the file, the report and the timeline** are tested by examples, and the matching of
  names on generated spellings. The puzzles that are running out are compared with the plain model.
  That volunteers with no hours hide no warning is tested on generated hunts. Scripts run the built
  program on 900 drafts, 300 volunteers and 60 days, which takes a few seconds, even if hours are
  listed day by day, one volunteer is reserved for every puzzle, each puzzle has three `told`
  entries, or each draft ranks the whole panel. With 730 days, 900 drafts and 300 volunteers took 12
  seconds when run by hand.
