// Which puzzles are running out of fresh solvers when the hunt is over. report.tests checks this
// through the rows that are printed.
import ./calendar
import ./hunt { Hunt, Positive, PuzzleId, VolunteerId }
import ./ledger { Ledger }

// A puzzle that's running out.
pub data Warning { puzzle: PuzzleId, fresh: List<FreshSolver>, tests_needed: Int }

// Someone whose hours are no use to the puzzle is fresh, but doesn't count.
pub data FreshSolver { volunteer: VolunteerId, counts: Bool }

// What one more revision of a puzzle would ask for.
data Revision { minutes: Positive, tests_wanted: Positive }

// A puzzle is running out if nobody who counts would be left after the tests that it still needs,
// and those of one more revision.
pub fn puzzles_running_out(ledger: Ledger) -> List<Warning> {
  hunt = ledger.hunt
  longest = longest_stretches(hunt)
  var warnings = List<Warning>()
  for puzzle: PuzzleId, _ in hunt.puzzles {
    next = next_revision(ledger, puzzle)
    fresh = ledger.fresh_solvers(puzzle, hunt.end()).map(volunteer => FreshSolver {
      volunteer,
      counts: longest[volunteer] >= next.minutes and suits_current_draft(ledger, volunteer, puzzle),
    })

    tests_needed = ledger.tests_needed(puzzle, hunt.end())
    if fresh.count(solver => solver.counts) <= tests_needed + next.tests_wanted {
      warnings.push(Warning { puzzle, fresh, tests_needed })
    }
  }

  warnings
}

// It's taken to be like the latest draft, even one that's dated after the last day. With no draft
// to go by, it's the smallest that there can be.
fn next_revision(ledger: Ledger, puzzle: PuzzleId) -> Revision {
  id = ledger.drafts_of[puzzle].last() else return Revision { minutes: 1, tests_wanted: 1 }
  latest = ledger.hunt.drafts[id]
  Revision { minutes: latest.minutes, tests_wanted: latest.tests_wanted }
}

// The current draft is the latest that's dated in the hunt. If it still needs tests, the volunteer
// has to have had hours for it.
fn suits_current_draft(ledger: Ledger, volunteer: VolunteerId, puzzle: PuzzleId) -> Bool {
  hunt = ledger.hunt
  drafts = ledger.drafts_of[puzzle]
  current = drafts.last_where(id => hunt.drafts[id].ready_at < hunt.end()) else return true
  ledger.finished[current] >= hunt.drafts[current].tests_wanted
    or ledger.has_hours(volunteer, current, now: 0)
}

// The most minutes that each volunteer could work without a break, anywhere in the hunt.
fn longest_stretches(hunt: Hunt) -> SideTable<VolunteerId, Int> {
  SideTable.filled_by(hunt.volunteers, person => {
    stretches = calendar.stretches(person.hours, hunt.end())
    stretches.map(stretch => stretch.until - stretch.from).max() else 0
  })
}
