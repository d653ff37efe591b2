# Fresh Eyes for Puzzles

A puzzle hunt's editors need every draft tried by people who don't know its answer, so nobody can
test the same puzzle twice. This program simulates a volunteer panel doing that testing, so that
editors can see which drafts would get their tests and which puzzles would run out of testers.

A coordinator sends tests to the volunteers' devices over a network that loses, repeats and delays
messages. Devices go silent, and solvers give up. Each offer uses up someone's ignorance of an
answer, even if it's never confirmed, so the coordinator saves people for the drafts still to come.

## Running it
From the top of this folder, build the program and give it a hunt:

    stet build
    tmp/main hunts/harbor.json

It prints who tested each draft, and which puzzles are running out of people to test them.

```text
Completed tests
  Draft           Finished  Wanted  Tested by
  Lighthouse v1          2       2  Bo, Di
  Lighthouse v2          2       2  Eli, Gus
  Tide Tables v1         2       2  Bo, Jo
  Tide Tables v2         1       1  Eli
  Knots v1               2       2  Bo, Eli
  Harbor Meta v1         2       2  Bo, Di

Running out of fresh solvers: none

16 tests sent out: 11 finished, 5 handed back, 0 unanswered
13,026 messages sent: 2,604 lost, 1,025 duplicated
```

The same options always give the same run. This shows a rough week, event by event:

    tmp/main hunts/harbor.json --timeline --seed 3 --loss 50 --silence 20 --abandon 40

`tmp/main --help` lists the options. The exit code is 1 for a mistake in the hunt, and 2 for a bad
option or a file that can't be read.

## Entering a hunt
A hunt is a JSON file, or `-` for standard input. This one is hunts/maze.json:

```json
{
  "days": 3,
  "puzzles": [
    {"name": "Maze", "drafts": [
      {"minutes": 45},
      {"day": 2, "at": "12:00", "minutes": 45, "tests": 2}
    ]},
    {"name": "Meta", "gives_away": ["Maze"], "told": [{"who": "Di", "day": 2}], "drafts": [
      {"day": 3, "minutes": 90, "prefer": ["Bo", "Ana"]}
    ]}
  ],
  "volunteers": [
    {"name": "Ana", "hours": [{"from": "18:00", "to": "22:00"}]},
    {"name": "Bo", "hours": [{"from": "21:00", "to": "01:00", "days": [2, 3]}]},
    {"name": "Cy", "hours": [{"from": "19:00", "to": "21:00"}]},
    {"name": "Di", "hours": [{"from": "09:00", "to": "12:00"}]},
    {"name": "Eli", "hours": []}
  ]
}
```

A hunt lasts for its `days`, though drafts and `told` entries may be dated later. Wherever `day` or
`at` is left out, it's day 1 or 00:00.

- A puzzle's `drafts` are its revisions, in order. Each is ready on its `day` at its `at`, takes
  its `minutes`, and wants one finished test unless `tests` asks for more.
- `gives_away` names the puzzles whose answers come with this one. These links go one way and don't
  chain. If A gives away B, and B gives away C, someone who got A or was told it can still test C,
  unless C is listed under A too.
- `told` is for authors, editors and fact-checkers who are on the panel. From that `day` and `at`,
  the volunteer knows the answer of the puzzle and of those that it gives away. Until then they can
  take a test that would end by that minute.
- `prefer` names the testers who suit a draft, best first. Every name has to be on the panel, a
  repeated one counts at its first place, and an empty list is the same as none. A list is for its
  own draft alone, and not for its revisions, and it keeps nobody back from other drafts.
- A volunteer's `hours` repeat daily unless they list `days`, and run past midnight if `to` isn't
  after `from`.

Names of people and puzzles print as they were typed, but are matched without regard to case or
outer spaces. The invisible characters U+00AD, U+200B to U+200F, U+2060 and U+FEFF are ignored, and
a name with only these and spaces is blank, which is a mistake. Then any run of spaces, of whatever
kind, counts as one, and ‘ and ’ count as '.

## The words used here
These describe a draft:
- It's **replaced** from the minute that a later draft of its puzzle is ready, even if both become
  ready together. It then needs no more tests and goes to nobody new, but a test that's already out
  carries on and counts. A draft that's dated after the last day is never offered, and replaces
  nothing.
- It's **untried** while it has no test finished or under way. A test that it gets then is a **first
  test**, and any other is a **further test**.

These describe a volunteer:
- They're **fresh** for a puzzle until they're sent a test of it, or of one that gives it away, or
  are told its answer. After that they're **spoiled** for it. Only someone fresh is eligible to test
  it.
- They **have time** for a test if, starting now, it would fit in their hours and in the hunt, and
  end by the minute that they're told its answer.
- They're **available** for it if they have time, have no test under way, and have checked in as
  free within the last 15 minutes, and since their last test ended or lapsed.
- They **have hours for** a draft if they'd have time for it at some minute from now on, once it's
  ready and before it's replaced. Everyone has hours for a draft that's dated after the last day,
  except those who are to be told its answer.
- They're a puzzle's **last fresh solver** if nobody else on the panel is fresh for it, whatever
  anyone's hours are.
- They're **reserved** if a puzzle's untried drafts may need them. Count those drafts, even any that
  aren't ready yet, but leave out the one on offer and any that are replaced. A fresh volunteer is
  reserved if they have hours for one of them, and the fresh people who have hours for that one
  number no more than the count.
- They're **being saved** from a test if they're reserved for a puzzle that it would spoil, or are
  that puzzle's last fresh solver. Anyone else who's fresh for the test is **spare**.

## Reading the report
"Completed tests" has a row for each draft. It's marked `(replaced)` if the draft was replaced and
got fewer tests than it wanted.

A puzzle is listed as running out if nobody fresh would be left after the tests that it still needs
and one more revision like its latest (src/warning.stet). A fresh solver doesn't count toward this
if either of these is so, though they stay in the Fresh number and are marked `(no hours)`:
- Nowhere in the hunt do their hours fit the minutes of the puzzle's latest draft, even if it's
  fully tested or dated after the last day. For a puzzle with no drafts, that's one minute.
- The latest of its drafts that isn't dated after the last day still needs tests, and they never had
  hours for it.

`--spoilers` adds a row for each puzzle and each person who is spoiled for it at the end. The row
gives the earliest cause, whatever became of a test that was sent. Here Ana handed Maze v2 back:

    tmp/main hunts/maze.json --spoilers

```text
Completed tests
  Draft    Finished  Wanted  Tested by
  Maze v1         1       1  Di
  Maze v2         2       2  Cy, Bo
  Meta v1         1       1  Ana

Running out of fresh solvers
  Puzzle  Fresh  Tests needed  Still fresh
  Maze        1             0  Eli (no hours)

Who is spoiled
  Puzzle  Volunteer  Since        Why
  Maze    Ana        day 2 18:00  sent Maze v2
  Maze    Bo         day 2 21:00  sent Maze v2
  Maze    Cy         day 2 19:00  sent Maze v2
  Maze    Di         day 1 09:00  sent Maze v1
  Meta    Ana        day 3 18:00  sent Meta v1
  Meta    Di         day 2 00:00  told Meta

5 tests sent out: 4 finished, 1 handed back, 0 unanswered
4,067 messages sent: 832 lost, 337 duplicated
```

## How tests are given out
Devices (src/device.stet) check in every five minutes, and repeat a result until they get a receipt.
The coordinator (src/coordinator.stet) enters each offer in its ledger (src/ledger.stet) before
sending it. A test lapses if there's no word of it for 30 minutes. One that lapses or is handed back
is given out again like any other, unless its draft is replaced.

Each minute, the coordinator first offers one test of every untried draft whose puzzle gives no
other away. Then it offers all the tests that are still wanted, taking puzzles before those that
give them away. So a meta's first test follows its puzzles' further tests.

Of those who are fresh and available for a test, it uses someone spare before someone reserved, and
someone reserved before a last fresh solver (src/choice.stet). A last fresh solver who's reserved as
well comes later than one who isn't, and one whose puzzle still needs tests comes last of all.

If nobody spare is available, the test may wait:
- A last fresh solver isn't used while someone fresh who isn't one has time for the test, even if
  they're busy or out of touch. If the last solver's puzzle still needs tests, they aren't used
  while anyone else fresh has time for it.
- A reserved solver is only used for a draft's first test, and only if nobody spare has hours for it
  in the coming week. If they're a last fresh solver too, the test also waits for anyone fresh and
  unreserved who has such hours, unless one is available and has been passed over.

Among those who come equally early in that order, the test goes to the first on the draft's `prefer`
list. So a favorite who's being saved is passed over for someone spare, even for a first test. A
list makes no difference to whether a test waits, whoever is on it.

If none of them is on the list, the test goes to whoever has the lowest *price*, which means that
they lose the least freshness that's in demand. A puzzle whose answer they're to be told costs them
nothing. A tie goes to whoever has seen most already.

## Limits
Saving people doesn't always get a draft tested:
- If several volunteers have time for a test, and each is the last fresh solver of a puzzle that
  still needs tests, they tie. The test waits, even for the whole hunt.
- A first test that would go to someone who's both reserved and a last fresh solver can wait all
  hunt for two others who tie.
- A test can wait for someone who stays busy until it's too late, or who may not take it, as a
  reserved solver may not take a further test.
- A reserved solver's time isn't saved. They can be given an unrelated puzzle in the only hours that
  they have for the draft that they're reserved for.
- Someone with no hours still counts as fresh, so they can take away a last fresh solver's
  protection. The only person who could really give Maze its second test can then be spent on Meta.
- A test doesn't wait for someone's later hours just to keep a last fresh solver who isn't reserved.
  Meta can use them up at 17:00, though someone else could take it at 18:00.
- A puzzle doesn't wait for one that it gives away to be ready.

The start of a hunt can surprise:
- Nightly hours begin the night before the hunt. Someone who's there from 21:00 to 01:00 every day
  can be sent a test just after 00:00 on day 1.
- At the start of day 1, the first check-in can beat `prefer`, since a test doesn't wait for a
  favorite who hasn't been heard from yet.

There's no margin for a slow network:
- A 60-minute test can go to someone with exactly an hour left, even if another has more. At the
  default delay, about one in eight of those runs out of time and wastes its solver.
- Tests lapse after 30 minutes whatever the delay. At `--delay 600`, with 30 all-day volunteers and
  100 seeds, one test used up 9 people on average, and 24 at worst.

These limits apply to the hunt's file:
- A hunt lasts from 1 to 730 days. With 900 drafts and 300 volunteers, 60 days take a few seconds to
  simulate, and 730 days take 12 to 15.
- Names that only look alike are different, even in Turkish case. `Işık` and `IŞIK` would be two
  people, who could each test the same draft.

## What's proved
What follows holds unless the program panics. It's about the hunt as it was read, and the
coordinator's ledger of tests. Reading the file and printing the results are only tested.

These hold for the coordinator and the devices together, whatever the network loses, repeats or
delays (src/simulation.stet):
- Nobody counts as fresh for a puzzle once it, or one that gives it away, has reached their device.
- A test that counts was finished on its volunteer's device, before any other offer that reveals
  its answer had arrived there, and no later than the minute that they were told the answer.
- When a run ends, every test that was finished on a device is in the ledger as finished.
- Nobody spends a minute on a test outside their hours or after the last day, however late its offer
  arrives.

These hold for the coordinator, whatever messages it gets, in any order (src/coordinator.stet):
- Every offer is in its ledger. A volunteer counts as fresh for a puzzle exactly if the ledger has
  no test of it, or of one that gives it away, for them, and they haven't yet been told its answer.
- A draft's count is the number of its finished tests, and no later message undoes or repeats one.
- A test is only given out if its draft is ready and not replaced, and wants more than are finished
  or under way.
- A test only goes to someone who's fresh and available for it.
- No offer is sent outside its volunteer's hours, or once they've been told its answer. No test is
  due later than the minute that they're told.
- A test uses up the last fresh solver of a draft that still needs tests only if nobody else who's
  fresh for the test has time for it at that minute. It uses up any puzzle's last fresh solver only
  if each such person is one too. Being busy or out of touch makes no difference.
- A reserved solver is only used for a draft that has no test finished or under way, and only if
  nobody spare has hours for it in the coming week.
- A draft with a test finished or under way never spoils the only fresh person who has hours for an
  untried draft that isn't replaced.
- Nobody is given a draft's further test while they're spare and available for an untried draft
  that's ready, isn't replaced and gives nothing away.
- A test follows its draft's `prefer` list. Someone on it who's fresh and available only loses their
  turn if they're being saved, for a reason that doesn't apply to the one who gets the test.
- A test lapses once there has been no word of it for 30 minutes. That it doesn't lapse sooner,
  while its device keeps reporting, is only tested.
- No draft that's ready and not replaced is left short of tests while someone spare is available for
  it, whoever it prefers. That includes tests that lapsed or were handed back.

These hold for each choice among those who are fresh and available (src/choice.stet):
- Someone spare is chosen if there is one.
- If there's anyone to choose, a draft's first test only waits for one of two reasons. Either they
  are all last fresh solvers who mustn't be used yet, or one is reserved, and someone unreserved who
  isn't available now has hours for it in the coming week.
- If there's anyone to choose who isn't a last fresh solver, a first test waits only for someone
  spare. It isn't proved that a wait ends, and some don't (see Limits).

A device (src/device.stet) works only on the newest offer that it has seen, starts none twice, hands
a test back when it's due, and keeps each outcome until its receipt comes.

The list behind `--spoilers` (src/spoilers.stet) has exactly those who aren't fresh for a puzzle at
the end, once each and in the panel's order.

## What's only tested
- **That work gets done.** The proofs stop at entering a test in the ledger. That its offer is sent,
  that devices accept it, check in and repeat their results, and that a run ends are only tested. So
  is giving out a test when everyone who could take it is being saved, and that a `prefer` list
  makes no difference to whether it waits then.
- **Who is chosen among equals.** The price of a volunteer's freshness, and the tie after it, are
  compared with a plain model (src/model.tests) on generated hunts of up to 12 days.
- **Whole hunts** of up to three days, with generated hours and faults, are checked against a record
  of what really happened, with and without `told` entries and `prefer` lists. So are the time and
  the cause that `--spoilers` gives. An audit (src/audit.tests) goes over each offer and each wait,
  by the messages that reached the coordinator.
- **That a test isn't due too soon,** as when its solver is told some other answer, is tested by
  examples.
- **The order in which drafts are offered** is checked on generated spoiler links. That a first test
  also comes first when its solver is being saved is tested by an example.
- **Reading the file, the report and the timeline** are tested by examples, and the matching of
  names on generated spellings. The puzzles that are running out are compared with the plain model.
  That volunteers with no hours hide no warning is tested on generated hunts. Scripts run the built
  program on 900 drafts, 300 volunteers and 60 days, including hunts in which hours are listed day
  by day, one volunteer is reserved for every puzzle, each puzzle has three `told` entries, or each
  draft ranks the whole panel.

`stet prove --thorough` checks the proofs, and `stet test --thorough --scripts` runs all the tests.
A module's tests are beside it, those that run the whole command are in src/main.tests and
src/end_to_end/, and the scripts are in test/. NOTES.md has the rules that must always hold.
