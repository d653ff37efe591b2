// Who isn't fresh for a puzzle when the hunt is over, since when, and why.
import ./calendar { Minute }
import ./hunt { DraftId, Hunt, PuzzleId, VolunteerId }
import ./ledger { Ledger }

pub type Cause = told(PuzzleId) | sent(DraftId)

pub data Spoiling { volunteer: VolunteerId, since: Minute, cause: Cause }

// Each spoiled volunteer's earliest cause, in the panel's order.
pub fn who_is_spoiled(ledger: Ledger, puzzle: PuzzleId) -> List<Spoiling> {
  proved require Int(puzzle) < ledger.hunt.puzzles.size

  // It has one row for each person who isn't fresh at the end, and no others.
  claim every volunteer: VolunteerId {
    (any row in result { row.volunteer == volunteer })
      == (Int(volunteer) < ledger.hunt.volunteers.size
        and not ledger.counts_as_fresh(volunteer, Int(puzzle), Int(ledger.hunt.days) * 1440))
  }

  claim every later in 0..result.size {
    every earlier in 0..later {
      Int(result[earlier].volunteer) < Int(result[later].volunteer)
    }
  }

  hunt = ledger.hunt
  causes = all_causes(ledger, puzzle)
  var earliest = List<Spoiling>()
  for volunteer: VolunteerId, _ in hunt.volunteers {
    invariant every row in earliest { Int(row.volunteer) < Int(volunteer) }

    own = causes.filter(spoiling => spoiling.volunteer == volunteer)
    if own.min_by(spoiling => spoiling.rank(hunt)) is some(first) { earliest.push(first) }
  }

  earliest
}

fn all_causes(ledger: Ledger, puzzle: PuzzleId) -> List<Spoiling> {
  proved require Int(puzzle) < ledger.hunt.puzzles.size
  claim every volunteer: VolunteerId {
    (any row in result { row.volunteer == volunteer })
      != ledger.counts_as_fresh(volunteer, Int(puzzle), Int(ledger.hunt.days) * 1440)
  }

  hunt = ledger.hunt
  told = hunt.tellings_of(puzzle).map(telling => {
    Spoiling { volunteer: telling.volunteer, since: telling.at, cause: :told(telling.puzzle) }
  })

  sent = ledger.tests
    .filter(test => ledger.hunt.gives_answer(hunt.drafts[test.draft].puzzle, puzzle))
    .map(test => Spoiling {
      volunteer: test.volunteer,
      since: test.sent_at,
      cause: :sent(test.draft),
    })

  told + sent
}

// Within one minute, being told comes before being sent a test, and then the file's order decides.
fn Spoiling.rank(self, hunt: Hunt) -> (Minute, Int, Int) {
  match @cause {
    :told(puzzle) => (@since, 0, Int(puzzle))
    :sent(draft) => (@since, 1, Int(hunt.drafts[draft].puzzle))
  }
}
