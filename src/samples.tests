// Small hunts for the other modules' tests.
import ./calendar { ClockTime, Minute, Shift }
import ./hunt { Draft, DraftId, Hunt, Positive, Puzzle, PuzzleId, Volunteer, VolunteerId }

pub const ana = VolunteerId(0)
pub const bo = VolunteerId(1)
pub const cy = VolunteerId(2)
pub const di = VolunteerId(3)

pub const maze = PuzzleId(0)
pub const rebus = PuzzleId(1)
pub const meta = PuzzleId(2)

pub const maze_v1 = DraftId(0)
pub const rebus_v1 = DraftId(1)
pub const meta_v1 = DraftId(2)

pub fn daily(from: Int, to: Int) -> Shift {
  Shift { from: ClockTime { minutes: from }, to: ClockTime { minutes: to } }
}

pub fn draft_of(
  puzzle: PuzzleId,
  revision: Int = 1,
  ready_at: Minute = 0,
  tests_wanted: Positive = 1,
) -> Draft {
  Draft { puzzle, revision, ready_at, minutes: 60, tests_wanted }
}

// Meta gives away Maze, and Rebus stands alone. Each has one draft, which wants one test of an
// hour. The volunteers, of whom there are up to four, are always available.
pub fn small_hunt(panel_size: Size) -> Hunt {
  names: List<Text> = ["Ana", "Bo", "Cy", "Di"]
  Hunt {
    days: 2,
    puzzles: [
      Puzzle { name: "Maze", gives_away: [] },
      Puzzle { name: "Rebus", gives_away: [] },
      Puzzle { name: "Meta", gives_away: [maze] },
    ],
    drafts: [draft_of(maze), draft_of(rebus), draft_of(meta)],
    volunteers: names[..panel_size].map(name => Volunteer { name, hours: [daily(0, 1440)] }),
  }
}
