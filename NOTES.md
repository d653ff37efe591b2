# Notes
README.md explains the words that these rules use.

## Rules that must always hold
1. Anyone who may have received a puzzle, or one that gives it away, never counts as fresh for it
   again, in any revision, even if the delivery was never confirmed. The same goes for someone who's
   told its answer, from that minute, and they're never offered the puzzle after that.
2. Each finished test counts once, however late or often it's reported.
3. A test that counts was finished by someone who hadn't been given the answer, by another test or
   by being told, however late its offer arrived.
4. A draft's last fresh solver is used only when no other eligible volunteer is available. Here it's
   enough that they have time for the test, even if they're busy or out of touch.
5. A draft with a test finished or under way never spoils the only fresh person who has hours for an
   untried draft.
6. Nobody is given a draft's further test while they're spare and available for an untried draft
   that's ready, isn't replaced and gives nothing away.
7. No draft that's ready and not replaced stays short of tests while someone spare is available for
   it. So a test that's abandoned, or whose device goes silent, goes to someone else, unless its
   draft is replaced.
8. A test is never held up just because someone that its draft prefers is busy, out of touch or
   outside their hours.
9. Nobody new is given a draft once its revision is ready.
10. Nobody is asked to test outside their hours, or works on two tests at once.
11. `--spoilers` lists exactly those who aren't fresh, even if a delivery was never confirmed.
12. Adding a volunteer with no hours never hides a warning, if the same tests are given out and
    finished.

## Other rules
- A draft or a `told` entry at 24:00 on the last day counts as dated after the last day. A `told`
  entry that's dated after it has no effect, but its name still has to be on the panel. Of several
  that tell someone the same answer, the earliest counts.
- A name can't hold a control character, even a tab or a line break, or a mark that changes the
  direction of text, except U+200E and U+200F, which are ignored.
- A draft counts among its puzzle's untried drafts until the minute that it's replaced, even if its
  revision will be ready at the same time as it is.
- Someone who's yet to be told an answer still counts in the supply that sets its price for others,
  and as not having seen it when a tie goes to whoever has seen most.
- Puzzles that give each other away, or do so in a ring, can't all come before their spoilers.
  They're offered in no promised order.
- A test is due 30 minutes after it would end if it began at once, or when the volunteer's hours or
  the hunt end or they're told its answer, if that's sooner. Being told another answer doesn't
  shorten it, even one that the test gives away. A test that's finished in the minute that it's due
  counts.
- An unconfirmed offer is still repeated after its draft is replaced, since its solver is used up,
  but not once it's due. One that arrives after it's due is handed back at once.
- A device that gets a newer offer hands back its current test.
- A result that comes after its test was reassigned still counts, so a draft can get more tests than
  it wanted.
- `--timeline` shows each `told` entry that has an effect, repeats included, after its minute's
  other lines and in the file's order.
- In `--spoilers`, `sent` dates from the offer's first sending. Of the causes in one minute, `told`
  comes before `sent`, and then the puzzle that's first in the file.
- A simulated solver takes from half to all of a draft's minutes. A silence lasts from 10 minutes to
  6 hours, and the solver works on through it. Nodes don't lie or lose their memory, and their
  clocks agree.
- After the last day the faults stop, and the report waits for results that are still on devices.
