# Notes

## Open questions
- **Do spoiler links chain?** Here they don't, and they go one way. If A gives away B, and B gives
  away C, someone who got A knows B's answer but hasn't seen B, so they're still fresh for C.
  Editors who disagree can list C under A too.
- **What if several volunteers are available, and each is the last fresh solver of some draft?**
  Read to the letter, the spec lets none of them be used. The test does wait while those drafts
  still need tests. A puzzle that has had all its tests would make it wait forever, so such a
  puzzle's last fresh solver is used in that tie.

## Rules that must always hold
1. Anyone who may have received a puzzle, or one that gives it away, never counts as fresh for it
   again, in any revision. That's so even if the delivery was never confirmed.
2. Each finished test counts once, however late or often it's reported.
3. A draft's last fresh solver is used only when no other eligible volunteer is available.
4. A test that counts was finished by someone who hadn't been given the answer.
5. A test that's abandoned, or whose device goes silent, goes to someone else.
6. Nobody is asked to test outside their hours, or works on two tests at once.
