// What the editors enter: puzzles, their drafts, spoiler links and the volunteer panel.
import ./calendar { Day, Minute, Shift }

pub type PuzzleId = index of Hunt.puzzles
pub type DraftId = index of Hunt.drafts
pub type VolunteerId = index of Hunt.volunteers
pub type Positive = u32 where it >= 1

pub data Hunt { days: Day, puzzles: List<Puzzle>, drafts: List<Draft>, volunteers: List<Volunteer> }

pub data Puzzle { name: Text, gives_away: List<PuzzleId> }

// One revision of a puzzle. All of a puzzle's drafts have the same answer.
pub data Draft {
  puzzle: PuzzleId,
  revision: Int,
  ready_at: Minute,
  minutes: Positive,  // how long a solver is given
  tests_wanted: Positive,
}

pub data Volunteer { name: Text, hours: List<Shift> }

// The puzzles whose answers someone may know once they have received this draft.
pub fn Hunt.revealed_by(self, draft: DraftId) -> List<PuzzleId> {
  puzzle = @drafts[draft].puzzle
  @puzzles[puzzle].gives_away + [puzzle]
}

// The midnight that ends the last day.
pub fn Hunt.end(self) -> Minute { calendar.start_of_day(Int(@days) + 1) }
