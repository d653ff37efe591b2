// Small hunts for the other modules' tests, both fixed and generated.
import random { Rng }
import ./calendar { ClockTime, Day, Minute, Shift }
import ./hunt { Draft, DraftId, Hunt, Positive, Puzzle, PuzzleId, Telling, Volunteer, VolunteerId }

pub const ana = VolunteerId(0)
pub const bo = VolunteerId(1)
pub const cy = VolunteerId(2)
pub const di = VolunteerId(3)

pub const maze = PuzzleId(0)
pub const rebus = PuzzleId(1)
pub const meta = PuzzleId(2)

pub const maze_v1 = DraftId(0)
pub const rebus_v1 = DraftId(1)
pub const meta_v1 = DraftId(2)

pub fn daily(from: Int, to: Int) -> Shift {
  Shift { from: ClockTime { minutes: from }, to: ClockTime { minutes: to } }
}

pub fn draft_of(
  puzzle: PuzzleId,
  revision: Int = 1,
  ready_at: Minute = 0,
  tests_wanted: Positive = 1,
) -> Draft {
  Draft { puzzle, revision, ready_at, minutes: 60, tests_wanted }
}

// Meta gives away Maze, and Rebus stands alone. Each has one draft, which wants one test of an
// hour. The volunteers, of whom there are up to four, are always available.
pub fn small_hunt(panel_size: Size) -> Hunt {
  names: List<Text> = ["Ana", "Bo", "Cy", "Di"]
  Hunt {
    days: 2,
    puzzles: [
      Puzzle { name: "Maze", gives_away: [] },
      Puzzle { name: "Rebus", gives_away: [] },
      Puzzle { name: "Meta", gives_away: [maze] },
    ],
    drafts: [draft_of(maze), draft_of(rebus), draft_of(meta)],
    volunteers: names[..panel_size].map(name => Volunteer { name, hours: [daily(0, 1440)] }),
  }
}

// Spoiler links may repeat, form cycles or lead from a puzzle to itself. Some drafts and shifts are
// dated after the last day.
pub fn random_hunt(edit rng: Rng, max_days: Int) -> Hunt {
  days = rng.between(1, max_days)
  var hunt = Hunt { days, puzzles: [], drafts: [], volunteers: [] }
  puzzle_count = rng.between(0, 6)
  for number in 0..puzzle_count {
    gives_away = List.filled_by(rng.below(5), _ => PuzzleId(rng.below(puzzle_count)))
    hunt.puzzles.push(Puzzle { name: "P{number}", gives_away })
    for revision in 1..=rng.between(1, 3) {
      ready_at = rng.below(days * 1440 + 200)
      draft = draft_of(PuzzleId(number), revision, ready_at, Positive(rng.between(1, 3)))
      hunt.drafts.push(Draft { ..draft, minutes: Positive(rng.between(1, 120)) })
    }
  }

  for number in 0..rng.between(0, 8) {
    hours = List.filled_by(rng.below(4), _ => random_shift(edit rng, days))
    hunt.volunteers.push(Volunteer { name: "V{number}", hours })
  }

  hunt
}

// Each puzzle is revised in the course of the hunt, and most people are only there for a few hours
// of one day. Times are on the half hour, so that many tests only just fit.
pub fn random_sparse_hunt(edit rng: Rng) -> Hunt {
  var hunt = Hunt { ..small_hunt(0), drafts: [] }
  for id: PuzzleId, edit puzzle in hunt.puzzles {
    puzzle.gives_away = [maze, rebus, meta].filter(other => other != id and rng.below(3) == 0)
    dates = List.filled_by(rng.between(1, 3), _ => rng.below(110) * 30).sorted()
    for earlier, ready_at in dates {
      draft = draft_of(id, earlier + 1, ready_at, Positive(rng.between(1, 3)))
      hunt.drafts.push(Draft { ..draft, minutes: Positive(rng.between(1, 4) * 30) })
    }
  }

  for number in 0..rng.between(2, 8) {
    start = rng.below(40) * 30
    var shift = daily(start, start + rng.between(1, 8) * 30)
    if rng.below(3) > 0 { shift.days = [Day(rng.between(1, 2))] }
    hunt.volunteers.push(Volunteer { name: "V{number}", hours: [shift] })
  }

  hunt
}

// The entries come in any order of time, and some repeat or are dated after the last day. Most are
// within a minute of a half hour, as the ends of many shifts and tests are.
pub fn with_tellings(take hunt: Hunt, edit rng: Rng) -> Hunt {
  if hunt.volunteers.is_empty() { return hunt }
  for puzzle: PuzzleId, _ in hunt.puzzles {
    for _ in 0..rng.below(4) {
      volunteer = VolunteerId(rng.below(hunt.volunteers.size))
      half_hour = rng.below(Int(hunt.days) * 48 + 4) * 30
      at = match rng.below(6) {
        0 => 0
        1 => hunt.drafts[rng.below(hunt.drafts.size)].ready_at + rng.below(150)
        2 => half_hour + 29
        else => half_hour + rng.below(2)
      }

      hunt.tellings.push(Telling { puzzle, volunteer, at })
    }
  }

  hunt
}

// A draft's list may be empty, or name someone twice.
pub fn with_preferences(take hunt: Hunt, edit rng: Rng) -> Hunt {
  panel_size = hunt.volunteers.size
  if panel_size == 0 { return hunt }
  for edit draft in hunt.drafts {
    draft.preferred = List.filled_by(rng.below(5), _ => VolunteerId(rng.below(panel_size)))
  }

  hunt
}

// Its days, if it lists any, may be out of order or repeated.
fn random_shift(edit rng: Rng, last_day: Int) -> Shift {
  shift = daily(rng.below(25) * 60, rng.below(25) * 60)
  if rng.below(2) == 0 { return shift }
  Shift { ..shift, days: List.filled_by(rng.below(4), _ => Day(rng.between(1, last_day + 1))) }
}

// Reads someone's hours off the clock, without the calendar module.
pub fn is_within_hours(volunteer: Volunteer, minute: Minute) -> Bool {
  (today, clock) = (minute / 1440 + 1, minute % 1440)
  volunteer.hours.any(shift => {
    (from, to) = (shift.from.minutes, shift.to.minutes)
    if from < to { return begins_on(shift, today) and from <= clock < to }
    (begins_on(shift, today) and clock >= from) or (begins_on(shift, today - 1) and clock < to)
  })
}

fn begins_on(shift: Shift, day: Int) -> Bool {
  days = shift.days else return true
  days.any(listed => listed == day)
}
