// Chooses whose ignorance to spend on a test.
part choice_terms

import ./calendar { Minute }
import ./hunt {
  DraftId, PuzzleId, VolunteerId, ends_untold, gives_nothing_away, has_hours, has_time, is_draft_of,
  is_replaced, prefers, reveals,
}
import ./ledger { Ledger, sublist_counts_the_same }

// How far ahead to look for someone who could stand in for a volunteer who's being saved.
const lookahead = 7 * calendar.minutes_per_day

// How hard a volunteer is to replace, for the puzzles that a test would spoil, from least to most.
type Scarcity =
  | spare
  | reserved
  | last_for_tested_puzzle
  | last_and_reserved
  | last_for_unfinished_draft

// Picks one of the eligible volunteers who are available now, or none if the test should wait. The
// rule is to use someone spare before a reserved solver, and a reserved solver before a last fresh
// solver, and to wait while there's a way to save either. The claims go through it in that order.
pub fn choose(
  ledger: Ledger,
  draft: DraftId,
  available: [VolunteerId],
  now: Minute,
) -> VolunteerId? {
  claim if result is some(chosen) { available.has(chosen) }

  // Someone spare is used if one is available, and then the test doesn't wait.
  claim if any other in available { is_spare(ledger, draft, other, now) } {
    result is some(chosen) and is_spare(ledger, draft, chosen, now)
  }

  // A reserved solver is only used for a draft's first test, and only if nobody spare has hours for
  // it within a week. If they're a last fresh solver too, anyone unreserved is waited for, unless
  // one is available already.
  claim if result is some(chosen) and takes_a_reserve(ledger, draft, chosen, now) {
    ledger.tests_in_hand(Int(draft)) == 0 and every other: VolunteerId {
      if could_stand_in(ledger, draft, other, now) {
        empties_a_puzzle(ledger, draft, other, now)
          and (not empties_a_puzzle(ledger, draft, chosen, now)
            or any present in available { not takes_a_reserve(ledger, draft, present, now) })
      }
    }
  }

  // A last fresh solver is only used if everyone else who has time for the test is one too.
  claim if result is some(chosen) and empties_a_puzzle(ledger, draft, chosen, now) {
    every other: VolunteerId {
      if available.has(other) or is_fresh_with_time(ledger, draft, other, now) {
        empties_a_puzzle(ledger, draft, other, now)
      }
    }
  }

  // If their puzzle still needs tests, they're only used if nobody else has time for it at all.
  claim if result is some(chosen) and strands_a_draft(ledger, draft, chosen, now) {
    every other: VolunteerId {
      if available.has(other) or is_fresh_with_time(ledger, draft, other, now) { other == chosen }
    }
  }

  // The draft's list decides the rest. Someone higher on it is only passed over to be saved.
  claim if result is some(chosen) {
    every other in available { is_fair_to_list(ledger, draft, chosen, other, now) }
  }

  // A test only waits in order to save someone. Either all who are available are last fresh solvers
  // who mustn't be used, or one is reserved, and the draft has been tried or has a stand-in to
  // come.
  claim if result is none and not available.is_empty() {
    (available.size > 1 and every other in available { strands_a_draft(ledger, draft, other, now) })
      or every present in available { is_protected(ledger, draft, present, now) }
      or (any other in available { takes_a_reserve(ledger, draft, other, now) }
        and (ledger.tests_in_hand(Int(draft)) > 0 or any other: VolunteerId {
          could_stand_in(ledger, draft, other, now) and not available.has(other)
        }))
  }

  // A first test's stand-in has to be spare, unless all who are available are last fresh solvers.
  claim if result is none
      and ledger.tests_in_hand(Int(draft)) == 0
      and any present in available { not empties_a_puzzle(ledger, draft, present, now) } {
    any other: VolunteerId {
      could_stand_in(ledger, draft, other, now) and is_spare(ledger, draft, other, now)
    }
  }

  least_scarce = try available.min_by(volunteer => Int(scarcity(ledger, draft, volunteer, now)))
  least = scarcity(ledger, draft, least_scarce, now)

  // A test that waits is asked about every minute, so that's settled before anyone is priced.
  if should_wait(ledger, draft, least_scarce, least, available, now) { return none }

  // The draft's list comes before price, but can't have anyone who's harder to replace than these.
  usable = available.filter(volunteer => scarcity(ledger, draft, volunteer, now) == least)
  for volunteer in ledger.hunt.drafts[draft].preferred {
    if usable.has(volunteer) { return volunteer }
  }

  usable.min_by(
    volunteer => (price(ledger, draft, volunteer, now), fresh_puzzle_count(ledger, volunteer, now))
  )
}

// Whether the test waits, and doesn't go to the volunteer, who's the easiest to replace of those
// who are available. `least` is their scarcity.
fn should_wait(
  ledger: Ledger,
  draft: DraftId,
  volunteer: VolunteerId,
  least: Scarcity,
  available: [VolunteerId],
  now: Minute,
) -> Bool {
  proved require least.describes(ledger, draft, volunteer, now)
  claim result
    == ((strands_a_draft(ledger, draft, volunteer, now) and available.size > 1)
      or is_protected(ledger, draft, volunteer, now)
      or is_kept_in_reserve(ledger, draft, volunteer, available, now))

  match least {
    :spare => false
    :reserved => ledger.is_tried(draft) or has_stand_in(ledger, draft, :spare, now)
    :last_for_tested_puzzle => has_alternative(ledger, draft, :not_last, now)
    :last_and_reserved => has_alternative(ledger, draft, :not_last, now)
      or can_keep_last_reserve(ledger, draft, available, now)
    :last_for_unfinished_draft => available.size > 1
      or has_alternative(ledger, draft, :anyone_but(volunteer), now)
      or (is_reserved(ledger, draft, volunteer, now)
        and can_keep_last_reserve(ledger, draft, available, now))
  }
}

// Whether the draft can do without a reserved volunteer who's a last fresh solver too. Anyone
// unreserved is worth waiting for, unless one is here already. That one was passed over for being
// a last fresh solver, as any other would be.
fn can_keep_last_reserve(
  ledger: Ledger,
  draft: DraftId,
  available: [VolunteerId],
  now: Minute,
) -> Bool {
  if ledger.is_tried(draft) { return true }
  is_one_passed_over = available.any(other => not is_reserved(ledger, draft, other, now))
  has_stand_in(ledger, draft, if is_one_passed_over { :spare } else { :unreserved }, now)
}

// Who would be used before a last fresh solver.
type Alternative = not_last | anyone_but(VolunteerId)

// Whether such a person is fresh for the test, and has time for it now. This goes by their hours
// alone, since someone who's busy or unheard of may be free in a minute.
fn has_alternative(ledger: Ledger, id: DraftId, wanted: Alternative, now: Minute) -> Bool {
  claim result == any other: VolunteerId {
    is_fresh_with_time(ledger, id, other, now) and match wanted {
      :not_last => not empties_a_puzzle(ledger, id, other, now)
      :anyone_but(saved) => other != saved
    }
  }

  ledger.fresh_solvers(ledger.hunt.drafts[id].puzzle, now).any(other => {
    ledger.hunt.has_time_for(other, id, now)
      and ledger.would_end_untold(other, id, now)
      and match wanted {
        :not_last => scarcity(ledger, id, other, now) is :spare | :reserved
        :anyone_but(saved) => other != saved
      }
  })
}

// Who would be used before a reserved solver.
type StandIn = spare | unreserved

// Whether such a person is fresh for the test, and has hours for it in the coming week.
fn has_stand_in(ledger: Ledger, id: DraftId, wanted: StandIn, now: Minute) -> Bool {
  claim result == any other: VolunteerId {
    could_stand_in(ledger, id, other, now)
      and (wanted is :unreserved or is_spare(ledger, id, other, now))
  }

  hunt = ledger.hunt
  draft = hunt.drafts[id]
  until = min(now + lookahead, hunt.end())

  // Whoever has hours for the draft now had them from the start, and so is among its solvers.
  prove every other: VolunteerId {
    if could_stand_in(ledger, id, other, now) {
      has_hours(hunt, Int(other), Int(id), 0) and ledger.windows[id].solvers.has(other)
    }
  }

  ledger.windows[id].solvers.any(other => {
    ledger.is_fresh_with_hours(other, id, now)
      and not is_reserved(ledger, id, other, now)
      and (wanted is :unreserved or can_spare(ledger, id, other, now))
      and calendar.has_room(hunt.volunteers[other].hours, draft.minutes, now, until)
  })
}

pub fn can_spare(ledger: Ledger, draft: DraftId, volunteer: VolunteerId, now: Minute) -> Bool {
  scarcity(ledger, draft, volunteer, now) is :spare
}

fn scarcity(ledger: Ledger, draft: DraftId, volunteer: VolunteerId, now: Minute) -> Scarcity {
  claim result.describes(ledger, draft, volunteer, now)

  revealed = ledger.hunt.revealed_by(draft)
  var is_last = false
  for at, puzzle in revealed {
    invariant is_last
      == any seen in revealed[..at] { ledger.is_alone_fresh(volunteer, Int(seen), now) }

    if ledger.is_last_solver(volunteer, puzzle, now) {
      if ledger.tests_needed(puzzle, now) > 0 { return :last_for_unfinished_draft }
      is_last = true
    }
  }

  match (is_last, is_reserved(ledger, draft, volunteer, now)) {
    (false, false) => :spare
    (false, true) => :reserved
    (true, false) => :last_for_tested_puzzle
    (true, true) => :last_and_reserved
  }
}

// The puzzles that the volunteer is fresh for now, and wouldn't be after this test.
fn losses(ledger: Ledger, draft: DraftId, volunteer: VolunteerId, now: Minute) -> List<PuzzleId> {
  claim every puzzle in result {
    reveals(ledger.hunt, draft, Int(puzzle)) and ledger.counts_as_fresh(volunteer, Int(puzzle), now)
  }

  claim every number in 0..ledger.hunt.puzzles.size {
    if reveals(ledger.hunt, draft, number) and ledger.counts_as_fresh(volunteer, number, now) {
      any puzzle in result { Int(puzzle) == number }
    }
  }

  ledger.hunt.revealed_by(draft).filter(puzzle => ledger.is_fresh(volunteer, puzzle, now))
}

// Whether the test would take someone from an untried draft that few others have hours for.
fn is_reserved(ledger: Ledger, draft: DraftId, volunteer: VolunteerId, now: Minute) -> Bool {
  claim result == takes_a_reserve(ledger, draft, volunteer, now)

  losses(ledger, draft, volunteer, now).any(puzzle => {
    untried = untried_drafts(ledger, puzzle, draft, now)
    untried.any(other => {
      ledger.has_hours(volunteer, other, now) and ledger.has_few_solvers(other, untried.size, now)
    })
  })
}

fn untried_drafts(
  ledger: Ledger,
  puzzle: PuzzleId,
  besides: DraftId,
  now: Minute,
) -> List<DraftId> {
  claim result.size == untried_count(ledger, Int(puzzle), besides, now)
  claim every id in result {
    is_untried_draft_of(ledger, Int(id), Int(puzzle), besides, now)
  }

  claim every number in 0..ledger.hunt.drafts.size {
    if is_untried_draft_of(ledger, number, Int(puzzle), besides, now) {
      any id in result { Int(id) == number }
    }
  }

  drafts = ledger.drafts_of[puzzle]
  prove every id in drafts { is_draft_of(ledger.hunt, Int(id), Int(puzzle)) }
  prove drafts.count(id => is_untried_draft_of(ledger, Int(id), Int(puzzle), besides, now))
      == untried_count(ledger, Int(puzzle), besides, now) by {
    sublist_counts_the_same(
      drafts,
      id => Int(id),
      range_list(0, ledger.hunt.drafts.size),
      number => is_draft_of(ledger.hunt, number, Int(puzzle)),
      number => is_untried_draft_of(ledger, number, Int(puzzle), besides, now),
    )
  }

  drafts.filter(id => id != besides and not ledger.is_tried(id) and not ledger.is_replaced(id, now))
}

// Each puzzle that the test would spoil costs its demand divided by its supply. Demand is one more
// than the tests that it needs, since editors may yet revise a puzzle that seems done. One whose
// answer the volunteer is to be told anyway costs nothing.
fn price(ledger: Ledger, draft: DraftId, volunteer: VolunteerId, now: Minute) -> F64 {
  total = losses(ledger, draft, volunteer, now)
    .filter(puzzle => not ledger.told[puzzle].includes(volunteer))
    .sum(puzzle => F64(ledger.tests_needed(puzzle, now) + 1) / F64(ledger.fresh_count(puzzle, now)))

  // Whole billionths, so that rounding in the sum doesn't decide a tie.
  (total * 1e9).round()
}

fn fresh_puzzle_count(ledger: Ledger, volunteer: VolunteerId, now: Minute) -> Int {
  var count = 0
  for puzzle: PuzzleId, _ in ledger.hunt.puzzles {
    if ledger.is_fresh(volunteer, puzzle, now) { count += 1 }
  }

  count
}
