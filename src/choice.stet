// Chooses whose ignorance to spend on a test.
part choice_terms

import ./calendar { Minute }
import ./hunt {
  DraftId, PuzzleId, VolunteerId, ends_untold, gives_nothing_away, has_hours, has_time, is_draft_of,
  is_replaced, prefers, reveals,
}
import ./ledger { Ledger, sublist_counts_the_same }

// How far ahead to look for someone who could stand in for a volunteer who's being saved.
const lookahead = 7 * calendar.minutes_per_day

// How hard a volunteer is to replace, for the puzzles that a test would spoil, from least to most.
type Scarcity =
  | spare
  | reserved
  | last_for_tested_puzzle
  | last_and_reserved
  | last_for_unfinished_draft

// Picks one of the eligible volunteers who are available now, or none if the test should wait.
pub fn choose(
  ledger: Ledger,
  draft: DraftId,
  available: [VolunteerId],
  now: Minute,
) -> VolunteerId? {
  claim if result is some(chosen) { available.has(chosen) }
  claim if result is some(chosen) and strands_a_draft(ledger, draft, chosen, now) {
    every other: VolunteerId {
      if available.has(other) or is_fresh_with_time(ledger, draft, other, now) { other == chosen }
    }
  }

  claim if result is some(chosen) and empties_a_puzzle(ledger, draft, chosen, now) {
    every other: VolunteerId {
      if available.has(other) or is_fresh_with_time(ledger, draft, other, now) {
        empties_a_puzzle(ledger, draft, other, now)
      }
    }
  }

  // If someone who can be spared is available, the test goes to such a person, and doesn't wait.
  claim if any other in available { is_spare(ledger, draft, other, now) } {
    result is some(chosen) and is_spare(ledger, draft, chosen, now)
  }

  // Someone who's reserved is only used for a draft's first test, and only if nobody who could be
  // spared has hours for it within a week. If they're a last fresh solver too, an unreserved one is
  // waited for as well, unless one is available already.
  claim if result is some(chosen) and takes_a_reserve(ledger, draft, chosen, now) {
    ledger.tests_in_hand(Int(draft)) == 0 and every other: VolunteerId {
      if could_stand_in(ledger, draft, other, now) {
        empties_a_puzzle(ledger, draft, other, now)
          and (not empties_a_puzzle(ledger, draft, chosen, now)
            or any present in available { not takes_a_reserve(ledger, draft, present, now) })
      }
    }
  }

  // A further test waits only if a saved solver is in the way, and a first test only for a stand-in
  // who isn't here yet, or because all who are here are last fresh solvers who mustn't be used.
  claim if result is none and not available.is_empty() {
    (available.size > 1 and every other in available { strands_a_draft(ledger, draft, other, now) })
      or every present in available { is_protected(ledger, draft, present, now) }
      or (any other in available { takes_a_reserve(ledger, draft, other, now) }
        and (ledger.tests_in_hand(Int(draft)) > 0 or any other: VolunteerId {
          could_stand_in(ledger, draft, other, now) and not available.has(other)
        }))
  }

  // If anyone here isn't a last fresh solver, a first test waits only for someone spare.
  claim if result is none
      and ledger.tests_in_hand(Int(draft)) == 0
      and any present in available { not empties_a_puzzle(ledger, draft, present, now) } {
    any other: VolunteerId {
      could_stand_in(ledger, draft, other, now) and is_spare(ledger, draft, other, now)
    }
  }

  // Someone who's higher on the draft's list is only passed over in order to save them.
  claim if result is some(chosen) {
    every other in available { is_fair_to_list(ledger, draft, chosen, other, now) }
  }

  least_scarce = try available.min_by(volunteer => Int(scarcity(ledger, draft, volunteer, now)))
  least = scarcity(ledger, draft, least_scarce, now)
  if least is :last_for_unfinished_draft and available.size > 1 { return none }

  // A test that waits is asked about every minute, so that's settled before anyone is priced.
  if has_alternative(ledger, draft, least_scarce, now) { return none }
  if is_reserved(ledger, draft, least_scarce, now)
      and can_wait(ledger, draft, least, available, now) {
    return none
  }

  // The draft's list comes before price, but can't have anyone who's harder to replace than these.
  usable = available.filter(volunteer => scarcity(ledger, draft, volunteer, now) == least)
  for volunteer in ledger.hunt.drafts[draft].preferred {
    if usable.has(volunteer) { return volunteer }
  }

  usable.min_by(
    volunteer => (price(ledger, draft, volunteer, now), fresh_puzzle_count(ledger, volunteer, now))
  )
}

pub fn can_spare(ledger: Ledger, draft: DraftId, volunteer: VolunteerId, now: Minute) -> Bool {
  scarcity(ledger, draft, volunteer, now) is :spare
}

fn scarcity(ledger: Ledger, draft: DraftId, volunteer: VolunteerId, now: Minute) -> Scarcity {
  claim (result is :spare) == is_spare(ledger, draft, volunteer, now)
  claim if result is not :last_for_unfinished_draft {
    (result is :reserved | :last_and_reserved) == takes_a_reserve(ledger, draft, volunteer, now)
  }

  claim (result is :last_for_unfinished_draft) == strands_a_draft(ledger, draft, volunteer, now)
  claim (result is :last_for_unfinished_draft | :last_and_reserved | :last_for_tested_puzzle)
    == empties_a_puzzle(ledger, draft, volunteer, now)

  revealed = ledger.hunt.revealed_by(draft)
  var is_last = false
  for at, puzzle in revealed {
    invariant is_last
      == any seen in revealed[..at] { ledger.is_alone_fresh(volunteer, Int(seen), now) }

    if ledger.is_last_solver(volunteer, puzzle, now) {
      if ledger.tests_needed(puzzle, now) > 0 { return :last_for_unfinished_draft }
      is_last = true
    }
  }

  match (is_last, is_reserved(ledger, draft, volunteer, now)) {
    (false, false) => :spare
    (false, true) => :reserved
    (true, false) => :last_for_tested_puzzle
    (true, true) => :last_and_reserved
  }
}

// The puzzles that the volunteer is fresh for now, and wouldn't be after this test.
fn losses(ledger: Ledger, draft: DraftId, volunteer: VolunteerId, now: Minute) -> List<PuzzleId> {
  claim every puzzle in result {
    reveals(ledger.hunt, draft, Int(puzzle)) and ledger.counts_as_fresh(volunteer, Int(puzzle), now)
  }

  claim every number in 0..ledger.hunt.puzzles.size {
    if reveals(ledger.hunt, draft, number) and ledger.counts_as_fresh(volunteer, number, now) {
      any puzzle in result { Int(puzzle) == number }
    }
  }

  ledger.hunt.revealed_by(draft).filter(puzzle => ledger.is_fresh(volunteer, puzzle, now))
}

// Whether the test would take someone from an untried draft that few others have hours for.
fn is_reserved(ledger: Ledger, draft: DraftId, volunteer: VolunteerId, now: Minute) -> Bool {
  claim result == takes_a_reserve(ledger, draft, volunteer, now)

  losses(ledger, draft, volunteer, now).any(puzzle => {
    untried = untried_drafts(ledger, puzzle, draft, now)
    untried.any(other => {
      ledger.has_hours(volunteer, other, now) and ledger.has_few_solvers(other, untried.size, now)
    })
  })
}

fn untried_drafts(
  ledger: Ledger,
  puzzle: PuzzleId,
  besides: DraftId,
  now: Minute,
) -> List<DraftId> {
  claim result.size == untried_count(ledger, Int(puzzle), besides, now)
  claim every id in result {
    is_untried_draft_of(ledger, Int(id), Int(puzzle), besides, now)
  }

  claim every number in 0..ledger.hunt.drafts.size {
    if is_untried_draft_of(ledger, number, Int(puzzle), besides, now) {
      any id in result { Int(id) == number }
    }
  }

  drafts = ledger.drafts_of[puzzle]
  prove every id in drafts { is_draft_of(ledger.hunt, Int(id), Int(puzzle)) }
  prove drafts.count(id => is_untried_draft_of(ledger, Int(id), Int(puzzle), besides, now))
      == untried_count(ledger, Int(puzzle), besides, now) by {
    sublist_counts_the_same(
      drafts,
      id => Int(id),
      range_list(0, ledger.hunt.drafts.size),
      number => is_draft_of(ledger.hunt, number, Int(puzzle)),
      number => is_untried_draft_of(ledger, number, Int(puzzle), besides, now),
    )
  }

  drafts.filter(id => id != besides and not ledger.is_tried(id) and not ledger.is_replaced(id, now))
}

// Whether the volunteer is a last fresh solver whom the draft can do without. This goes by the
// others' hours alone, since someone who's busy or unheard of may be free in a minute.
fn has_alternative(ledger: Ledger, id: DraftId, volunteer: VolunteerId, now: Minute) -> Bool {
  claim result == is_protected(ledger, id, volunteer, now)

  own = scarcity(ledger, id, volunteer, now)
  if own is :spare | :reserved { return false }
  ledger.fresh_solvers(ledger.hunt.drafts[id].puzzle, now).any(other => {
    other != volunteer
      and ledger.hunt.has_time_for(other, id, now)
      and ledger.would_end_untold(other, id, now)
      and (own is :last_for_unfinished_draft
        or scarcity(ledger, id, other, now) is :spare | :reserved)
  })
}

// A draft can do without a reserved volunteer if it has been tried, or if someone who'd be used
// before them has hours for it coming up. `own` is the reserved volunteer's scarcity.
fn can_wait(
  ledger: Ledger,
  id: DraftId,
  own: Scarcity,
  available: [VolunteerId],
  now: Minute,
) -> Bool {
  claim result
    == (ledger.tests_in_hand(Int(id)) > 0 or any other: VolunteerId {
      could_stand_in(ledger, id, other, now)
        and (is_spare(ledger, id, other, now)
          or (own is not :reserved
            and every present in available { takes_a_reserve(ledger, id, present, now) }))
    })

  if ledger.is_tried(id) { return true }

  // Someone who's only reserved is used before any last fresh solver. And someone unreserved who's
  // here already was passed over for being one, as any other would be.
  needs_spare = own is :reserved or available.any(other => not is_reserved(ledger, id, other, now))
  hunt = ledger.hunt
  draft = hunt.drafts[id]
  until = min(now + lookahead, hunt.end())

  // Whoever has hours for the draft now had them from the start, and so is among its solvers.
  prove every other: VolunteerId {
    if could_stand_in(ledger, id, other, now) {
      has_hours(hunt, Int(other), Int(id), 0) and ledger.windows[id].solvers.has(other)
    }
  }

  ledger.windows[id].solvers.any(other => {
    ledger.is_fresh_with_hours(other, id, now)
      and not is_reserved(ledger, id, other, now)
      and (not needs_spare or scarcity(ledger, id, other, now) is :spare)
      and calendar.has_room(hunt.volunteers[other].hours, draft.minutes, now, until)
  })
}

// Each puzzle that the test would spoil costs its demand divided by its supply. Demand is one more
// than the tests that it needs, since editors may yet revise a puzzle that seems done. One whose
// answer the volunteer is to be told anyway costs nothing.
fn price(ledger: Ledger, draft: DraftId, volunteer: VolunteerId, now: Minute) -> F64 {
  total = losses(ledger, draft, volunteer, now)
    .filter(puzzle => not ledger.told[puzzle].includes(volunteer))
    .sum(puzzle => F64(ledger.tests_needed(puzzle, now) + 1) / F64(ledger.fresh_count(puzzle, now)))

  // Whole billionths, so that rounding in the sum doesn't decide a tie.
  (total * 1e9).round()
}

fn fresh_puzzle_count(ledger: Ledger, volunteer: VolunteerId, now: Minute) -> Int {
  var count = 0
  for puzzle: PuzzleId, _ in ledger.hunt.puzzles {
    if ledger.is_fresh(volunteer, puzzle, now) { count += 1 }
  }

  count
}
