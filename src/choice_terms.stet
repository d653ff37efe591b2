// The terms in which the claims about a choice are written, and the lemmas that the coordinator's
// proofs use. The terms call none of the code that they judge.
part of choice

// The test would use up the last fresh solver of some puzzle.
pub spec fn empties_a_puzzle(
  ledger: Ledger,
  draft: DraftId,
  volunteer: VolunteerId,
  now: Minute,
) -> Bool {
  any puzzle in 0..ledger.hunt.puzzles.size {
    reveals(ledger.hunt, draft, puzzle) and ledger.is_alone_fresh(volunteer, puzzle, now)
  }
}

// The test would use up the last fresh solver of a draft that still needs tests.
pub spec fn strands_a_draft(
  ledger: Ledger,
  draft: DraftId,
  volunteer: VolunteerId,
  now: Minute,
) -> Bool {
  any puzzle in 0..ledger.hunt.puzzles.size {
    reveals(ledger.hunt, draft, puzzle)
      and ledger.is_alone_fresh(volunteer, puzzle, now)
      and ledger.needs_tests(puzzle, now)
  }
}

// The test would use up someone who's fresh for a puzzle and has hours for one of its untried
// drafts, and no more fresh solvers have hours for that one than there are such drafts.
pub spec fn takes_a_reserve(
  ledger: Ledger,
  draft: DraftId,
  volunteer: VolunteerId,
  now: Minute,
) -> Bool {
  any puzzle in 0..ledger.hunt.puzzles.size {
    reveals(ledger.hunt, draft, puzzle)
      and ledger.counts_as_fresh(volunteer, puzzle, now)
      and any other in 0..ledger.hunt.drafts.size {
        is_untried_draft_of(ledger, other, puzzle, draft, now)
          and has_hours(ledger.hunt, Int(volunteer), other, now)
          and ledger.supply(other, now) <= untried_count(ledger, puzzle, draft, now)
      }
  }
}

spec fn untried_count(ledger: Ledger, puzzle: Int, besides: DraftId, now: Minute) -> Int {
  range_list(0, ledger.hunt.drafts.size)
    .count(other => is_untried_draft_of(ledger, other, puzzle, besides, now))
}

// The draft is one of the puzzle's, and is neither tried, replaced nor the one on offer.
spec fn is_untried_draft_of(
  ledger: Ledger,
  number: Int,
  puzzle: Int,
  besides: DraftId,
  now: Minute,
) -> Bool {
  draft = ledger.hunt.drafts.get(number) else return false
  Int(draft.puzzle) == puzzle
    and number != Int(besides)
    and ledger.tests_in_hand(number) == 0
    and not is_replaced(ledger.hunt, number, now)
}

pub spec fn is_spare(ledger: Ledger, draft: DraftId, volunteer: VolunteerId, now: Minute) -> Bool {
  not empties_a_puzzle(ledger, draft, volunteer, now)
    and not takes_a_reserve(ledger, draft, volunteer, now)
}

// The last fresh solver of an unfinished draft may or may not be reserved as well.
spec fn Scarcity.describes(
  self,
  ledger: Ledger,
  draft: DraftId,
  volunteer: VolunteerId,
  now: Minute,
) -> Bool {
  (self is :spare) == is_spare(ledger, draft, volunteer, now)
    and (self is :last_for_unfinished_draft
      or (self is :reserved | :last_and_reserved) == takes_a_reserve(ledger, draft, volunteer, now))
    and (self is :last_for_unfinished_draft) == strands_a_draft(ledger, draft, volunteer, now)
    and (self is :last_for_unfinished_draft | :last_and_reserved | :last_for_tested_puzzle)
      == empties_a_puzzle(ledger, draft, volunteer, now)
}

// If the draft prefers `other` to `chosen`, they're being saved for a reason that `chosen` isn't.
pub spec fn is_fair_to_list(
  ledger: Ledger,
  draft: DraftId,
  chosen: VolunteerId,
  other: VolunteerId,
  now: Minute,
) -> Bool {
  not prefers(ledger.hunt, draft, other, chosen)
    or (strands_a_draft(ledger, draft, other, now)
      and not strands_a_draft(ledger, draft, chosen, now))
    or (empties_a_puzzle(ledger, draft, other, now)
      and not empties_a_puzzle(ledger, draft, chosen, now))
    or (takes_a_reserve(ledger, draft, other, now)
      and not takes_a_reserve(ledger, draft, chosen, now))
}

// The volunteer is eligible, and has time for the test now, before they're told its answer. They
// may be busy or out of touch.
pub spec fn is_fresh_with_time(
  ledger: Ledger,
  id: DraftId,
  volunteer: VolunteerId,
  now: Minute,
) -> Bool {
  draft = ledger.hunt.drafts.get(Int(id)) else return false
  ledger.counts_as_fresh(volunteer, Int(draft.puzzle), now)
    and has_time(ledger.hunt, Int(volunteer), now, now + draft.minutes)
    and ends_untold(ledger.hunt, Int(volunteer), Int(id), now + draft.minutes)
}

// The volunteer is eligible, isn't reserved, and has hours for the test in the next seven days and
// before its draft is replaced.
pub spec fn could_stand_in(
  ledger: Ledger,
  id: DraftId,
  volunteer: VolunteerId,
  now: Minute,
) -> Bool {
  draft = ledger.hunt.drafts.get(Int(id)) else return false
  person = ledger.hunt.volunteers.get(Int(volunteer)) else return false
  until = min(now + 7 * 1440, Int(ledger.hunt.days) * 1440)
  ledger.counts_as_fresh(volunteer, Int(draft.puzzle), now)
    and not takes_a_reserve(ledger, id, volunteer, now)
    and has_hours(ledger.hunt, Int(volunteer), Int(id), now)
    and calendar.has_stretch(person.hours, draft.minutes, now, until)
}

// The volunteer is a last fresh solver, and someone who has to be used first has time for the
// test now.
spec fn is_protected(ledger: Ledger, draft: DraftId, volunteer: VolunteerId, now: Minute) -> Bool {
  empties_a_puzzle(ledger, draft, volunteer, now) and any other: VolunteerId {
    other != volunteer
      and is_fresh_with_time(ledger, draft, other, now)
      and (strands_a_draft(ledger, draft, volunteer, now)
        or not empties_a_puzzle(ledger, draft, other, now))
  }
}

// The volunteer is reserved, and either the draft has been tried or there's a stand-in to wait for.
// That has to be someone spare, unless the volunteer is a last fresh solver too and everyone who's
// available is reserved.
spec fn is_kept_in_reserve(
  ledger: Ledger,
  draft: DraftId,
  volunteer: VolunteerId,
  available: [VolunteerId],
  now: Minute,
) -> Bool {
  takes_a_reserve(ledger, draft, volunteer, now)
    and (ledger.tests_in_hand(Int(draft)) > 0 or any other: VolunteerId {
      could_stand_in(ledger, draft, other, now)
        and (is_spare(ledger, draft, other, now)
          or (empties_a_puzzle(ledger, draft, volunteer, now)
            and every present in available { takes_a_reserve(ledger, draft, present, now) }))
    })
}

// If someone isn't reserved, another fresh person has hours for each untried draft that they'd
// lose.
pub proof fn only_solver_is_reserved(
  ledger: Ledger,
  draft: DraftId,
  volunteer: VolunteerId,
  now: Minute,
) {
  claim every number, untried in ledger.hunt.drafts {
    if reveals(ledger.hunt, draft, Int(untried.puzzle))
        and is_untried_draft_of(ledger, number, Int(untried.puzzle), draft, now)
        and ledger.could_test(Int(volunteer), number, now)
        and not takes_a_reserve(ledger, draft, volunteer, now) {
      any other in 0..ledger.hunt.volunteers.size {
        other != Int(volunteer) and ledger.could_test(other, number, now)
      }
    }
  } by {
    ledger.only_solver_is_counted_alone(Int(volunteer), number, now)
  }
}

// Tests of other puzzles make nobody spare for a draft that gives nothing away.
pub proof fn nobody_becomes_spare(
  before: Ledger,
  after: Ledger,
  draft: DraftId,
  volunteer: VolunteerId,
  now: Minute,
) {
  require after.hunt == before.hunt and before.tests.is_prefix_of(after.tests)
  require Int(draft) < before.hunt.drafts.size

  spec puzzle = Int(before.hunt.drafts[draft].puzzle)

  require gives_nothing_away(before.hunt, before.hunt.drafts[draft].puzzle)
  require every number in 0..before.hunt.drafts.size {
    if is_draft_of(before.hunt, number, puzzle) {
      after.tests_in_hand(number) == before.tests_in_hand(number)
    }
  }

  claim if after.counts_as_fresh(volunteer, puzzle, now)
      and is_spare(after, draft, volunteer, now) {
    is_spare(before, draft, volunteer, now)
  }

  prove untried_count(after, puzzle, draft, now) == untried_count(before, puzzle, draft, now)
  prove every number in 0..before.hunt.drafts.size {
    after.supply(number, now) <= before.supply(number, now)
  }
}
