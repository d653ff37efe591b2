# Reviews

## 2027-01-08, second review, at 011a300
No new bug was found. The first review's bug, below, is still there.

### What was tried
- 3,000 generated hunts of up to 20 days, on calm and rough networks, each run again in ways that
  shouldn't matter: hours cut up and listed day by day, midnight written as 24:00, repeated links
  and favorites, a `told` entry that's too late, every message doubled on a calm network, and
  without `--timeline` and `--spoilers`. Without their `prefer` lists, they were also compared with
  a build from before there were lists (59c206e). Nothing differed.
- 20,000 hunts on a calm network, searched for a harm without using the rules of choice: a draft
  that's never sent, though someone fresh sat idle and wasn't later used for a puzzle linked to it.
  Eight had one. Each was cut down and read, and the rules allow them all.
- The rates of loss, duplication, silence and abandonment, and the lengths of silences and solves,
  over a 60-day hunt. They match `--help` and NOTES.md.
- Names that look alike, misspelled and empty `days`, a byte-order mark, CRLF, UTF-16, the same hunt
  twice in one input, and a full disk for the output. Only the names gave a surprise (see below).
- 51 large hunts, with up to 365 days, heavy faults, or metas that give away everything. All but six
  took under 15 s, and none took a minute. The slowest (44 to 49 s) had `--delay 10000`, or ten
  volunteers who list 00:00 to 24:00 separately for each of 365 days.

### For the owner to decide
Each of these was seen, and isn't ruled out, but could hurt an editor. Runs have no faults unless
they say so.
- **One draft's third test comes before another's first.** Maze wants three 60-minute tests and
  Knots wants one. Three volunteers are there from 18:00 to 19:15 on the only day. All three get
  Maze. Knots gets nobody, and isn't listed as running out.
- **People who can never test hide a warning.** Ana tests Maze. Only Bo and Cy are still fresh, and
  neither has any hours in the hunt. The report says `Running out of fresh solvers: none`.
- **They also take away a last solver's protection.** Maze needs a second test, and only Ana is
  fresh for it. Meta gives Maze away and prefers her, but rightly goes to Cy. Add Zed, with no
  hours, to the panel. Now Meta takes Ana though Cy is free, and Maze never gets that test.
- **A reserve's time isn't saved.** Only Ana has hours for Maze v2, which takes 90 minutes, and only
  from 09:00 to 11:00 on day 3. Knots, an older draft, gets her at 09:00, and v2 goes untested.
- **A test waits for someone who'll be busy too long.** Ana and Bo are there from 18:00 to 20:00 on
  the only day. Ana gets Maze, which takes 120 minutes, so Bo is its last fresh solver. Meta gives
  Maze away and waits for Ana until there's no time left. Bo sits idle and Meta goes untested.
- **A second test waits all week for someone who may not take it.** Ana and Bo have the same hours.
  She's reserved for drafts that are dated after the last day, so she can't have Meta's second test.
  He's passed over because she has time, as the last fresh solver of a puzzle that needs no tests.
- **At the start of day 1, the first check-in beats `prefer`.** That's when a draft is ready by
  default. With five all-day volunteers and the default faults, the favorite was sent the test first
  in 33 of 100 seeds. With evening hours it was 83.
- **Nightly hours begin the night before the hunt.** In hunts/harbor.json, Cy's hours are 21:00 to
  01:00, and with the default faults Cy is sent Lighthouse v1 on day 1 at 00:07.
- **One person can be on the panel twice, and test a draft twice,** if the names differ by a doubled
  or no-break inner space, a zero-width space, a curly apostrophe, or Turkish case (`Işık` and
  `IŞIK`). NOTES.md says that case makes no difference, and doesn't mention that exception.

## 2027-01-08, at 50b8fb9
One bug was found.

### What was tried
- 10,000 generated hunts with spoiler links, `told` entries, `prefer` lists and odd hours, against a
  throwaway checker of the timeline, the report and `--spoilers`. Half had a rough network. In the
  rest, each choice of solver was checked too, and waits at each event and every 15 minutes. Nothing
  differed, but the checker was written after reading the code, and shares the bug below.
- Odd names, bad and cut-off JSON, repeated keys, extreme numbers and options, shifts at 00:00 and
  24:00, empty panels, a link, a folder and the program's own output as input. Nothing was wrong.
- 36 large hunts, most with 900 drafts, varying hours, links and panels. Most took under 10 s, and
  all but two under 20 s. Those two aren't realistic: 90 revisions of each puzzle (51 s), and 300
  tests of each draft (98 s).

### Bug: a first test waits all hunt for two people who are never allowed to take it
```json
{"days": 7,
 "puzzles": [
  {"name": "Maze", "told": [{"who": "Ana"}, {"who": "Cy"}], "drafts": [{"minutes": 150}]},
  {"name": "Knots", "told": [{"who": "Ana"}, {"who": "Bo"}], "drafts": [{"minutes": 150}]},
  {"name": "Tides", "told": [{"who": "Bo"}], "drafts": [{"day": 8, "minutes": 30}, {"day": 9, "minutes": 30}]},
  {"name": "Meta", "gives_away": ["Maze", "Knots", "Tides"], "drafts": [{"minutes": 60}]}],
 "volunteers": [
  {"name": "Ana", "hours": [{"from": "09:00", "to": "12:00"}]},
  {"name": "Bo", "hours": [{"from": "18:00", "to": "20:00"}]},
  {"name": "Cy", "hours": [{"from": "18:00", "to": "20:00"}]}]}
```

    tmp/main hunt.json --timeline --loss 0 --duplicate 0 --delay 1 --silence 0 --abandon 0

All three are fresh for Meta. Ana is reserved for Tides, and is nobody's last fresh solver. Bo and
Cy aren't reserved, but are the last fresh solvers of Maze and Knots, which still need tests. So
every evening they tie, and both are passed over.

**The right answer:** Ana tests Meta v1, on the morning of day 2 at the latest. NOTES.md says that
for a first test "a reserved solver is used before a last fresh solver", and that it waits "if
someone who's neither has hours", which nobody here is. README.md says that a draft "stops waiting
for last fresh solvers once one is there and has been passed over", which happens on day 1 at 18:00.
The rule that a tie waits covers the evenings, but not the mornings, when Ana alone has time.

**What it did:** `Meta v1  0  1  nobody` and `0 tests sent out`, though Ana was free on all seven
mornings. Meta isn't listed as running out. Seeds 1 to 20 with the default faults send nothing
either. Ana does get Meta on day 1 if Bo and Cy have no hours at all, or if her hours run to 19:00
and so overlap theirs.

### For the owner to decide
Each of these was seen, and is allowed by README.md or NOTES.md, but could hurt an editor.
- **The two disagree on waiting for a last fresh solver.** Ana is reserved and there in the morning.
  Bo is there in the evening, and is the last fresh solver of Maze, which still needs a test. Meta
  gives Maze away, waits for Bo and uses him up. README.md allows that, but by NOTES.md Ana gets it.
- **A draft that's dated after the last day hides a warning.** Maze is ready on day 3 of 3, and all
  four volunteers are there only on day 1, so it's listed as running out. Add a revision on day 4,
  and the report says `Running out of fresh solvers: none`, with Maze as untested as before.
- **Someone who's to be told after the last day is still saved.** In a 3-day hunt, Bo is told Maze
  on day 4. Maze v1 goes without its second test to keep him for a revision on day 5.
- **The only solver is spent before the draft that matters.** Maze v1 takes Ana though v2 is due the
  next day. Meta takes her at 17:00 though Maze, which it gives away, is ready at 18:00.
- **A tie can leave a draft untested all week,** if the only two who could take it are each the last
  fresh solver of a draft that's dated after the last day.
- **A favorite can be passed over or used up.** A reserved one loses a first test to someone spare
  (the open question in NOTES.md). Maze v1 takes Ana though v2 prefers her and two others are free.
- **Links don't chain.** If A gives away B, and B gives away C, someone who got A still tests C.
- **A slow network wastes more people than README.md's "eight" suggests.** For one 60-minute test
  and 30 volunteers at `--delay 600`, eight is about the average of 100 seeds, and the worst used
  27. At the default delay, a favorite with exactly an hour left gets that test ahead of someone
  with three, and runs out of time in 14% of runs.
