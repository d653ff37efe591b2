# Notes

## Rules that must always hold
1. Anyone who may have received a puzzle, or one that gives it away, never counts as fresh for it
   again, in any revision, even if the delivery was never confirmed. The same goes for someone who's
   told its answer, from that minute, and they're never offered the puzzle after that.
2. Each finished test counts once, however late or often it's reported.
3. A test that counts was finished by someone who hadn't been given the answer, by another test or
   by being told, however late its offer arrived.
4. A draft's last fresh solver is used only when no other eligible volunteer is available.
5. A draft with a test finished or under way never spoils the only fresh person who has hours for an
   untried draft.
6. Nobody is given a draft's further test while they're spare and available for an untried draft
   that's ready, isn't replaced and gives nothing away.
7. No draft that's ready and not replaced stays short of tests while someone spare is available for
   it. So a test that's abandoned, or whose device goes silent, goes to someone else, unless its
   draft is replaced.
8. A test is never held up just because someone that its draft prefers is busy, out of touch or
   outside their hours.
9. Nobody new is given a draft once its revision is ready.
10. Nobody is asked to test outside their hours, or works on two tests at once.
11. `--spoilers` lists exactly those who aren't fresh, even if a delivery was never confirmed.
12. Adding a volunteer with no hours never hides a warning, if the same tests are given out and
    finished.

## Other rules
- Eligible means fresh for the puzzle. Available means that the device has checked in as free in
  the last 15 minutes, and since its last test ended or lapsed, and that the draft's minutes fit in
  the volunteer's hours and in the hunt, and end by the minute that they're told its answer. In
  rule 4 the time is enough, so a last fresh solver isn't used just because someone else is busy or
  out of touch.
- A test doesn't wait for someone's later hours just to keep a last fresh solver who isn't reserved.
  So at 17:00 Meta can use up the only person who could give Maze its second test, though someone
  else could take Meta at 18:00.
- A spoiler doesn't wait for the puzzle that it gives away to be ready.
- Spoiler links go one way and don't chain. If A gives away B, and B gives away C, someone who got A
  or was told it is still fresh for C, unless C is listed under A too.
- If several volunteers have time for a test, and each is the last fresh solver of a draft that
  still needs tests, it waits, even for the whole hunt. The last fresh solver of a puzzle that needs
  no more tests is used in such a tie.
- A reserved solver is used before a last fresh solver, even that of a puzzle that needs no more
  tests. That's only for a draft's first test, and it waits if someone who's neither has hours for
  it in the coming week.
- A first test that would go to someone who's both reserved and a last fresh solver can wait all
  hunt for two others who tie.
- A test goes to the first person on its draft's `prefer` list who can take it, whatever their
  price. They have to be eligible and available, and nobody who's to be used before them may be
  available. So the list decides among the spare, or among people who are saved for the same
  reasons when one of them has to be used. A reserve outranks the list, so a reserved favorite is
  passed over for someone spare, even for a draft's first test.
- A test that waits to save someone does so with or without a `prefer` list, even if the person
  who's being saved, or the one that it waits for, is on the list.
- There's no margin for a slow network, in the hours that a test needs or in the time before it
  lapses.
- A draft counts among its puzzle's untried drafts until the minute that it's replaced, even if its
  revision will be ready at the same time as it is.
- A test that's handed back or has lapsed is given out again like any other, so it waits if everyone
  who could take it is being saved.
- A test is due 30 minutes after it would end if it began at once, or when the volunteer's hours or
  the hunt end or they're told its answer, if that's sooner. Being told another answer doesn't
  shorten it, even one that the test gives away. A test that's finished in the minute that it's due
  counts, and a device hands back what isn't finished by then. An offer isn't repeated once it's
  due, and one that arrives after that is handed back at once.
- A device that gets a newer offer hands back its current test, and never starts an older one.
- A result that comes after its test was reassigned still counts, so a draft can get more tests than
  it wanted.
- Puzzles that give each other away, or do so in a ring, can't all come before their spoilers.
  They're offered in no promised order.
- A draft may be dated after the last day. It's never offered and replaces nothing, but a solver is
  saved for it. One that's ready at 24:00 on the last day counts as such a draft.
- A `told` entry that's dated after the last day, or at 24:00 on it, has no effect, but its name
  still has to be on the panel. Of several that tell someone the same answer, the earliest counts.
- Someone who's yet to be told an answer is fresh for it: as a last fresh solver, in the supply that
  sets its price for others, and when a tie goes to whoever has seen most. Only its price to them
  is nothing.
- `--timeline` shows each `told` entry that has an effect, repeats included, after its minute's
  other lines and in the file's order.
- `--spoilers` gives each row's earliest cause. Within one minute `told` comes before `sent`, and
  then the puzzle that's first in the file. `sent` dates from the offer's first sending.
- An unconfirmed offer is still repeated after its draft is replaced, since its solver is used up.
- A name can't hold a control character, even a tab or a line break, or a mark that changes the
  direction of text, except U+200E and U+200F, which are ignored.
- A simulated solver takes from half to all of a draft's minutes. A silence lasts from 10 minutes to
  6 hours, and the solver works on through it. Nodes don't lie or lose their memory, and their
  clocks agree.
- After the last day the faults stop, and the report waits for results that are still on devices.
