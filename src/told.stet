// When each volunteer is first told each answer. Every choice asks about it, and it follows from
// the hunt alone, so it's worked out once.
import ./calendar { Minute }
import ./hunt { Hunt, PuzzleId, VolunteerId, is_told }

// For one puzzle's answer. It has none for those who are never told.
pub data Told { at: SideTable<VolunteerId, Minute?> }

pub fn Told.knows(self, volunteer: VolunteerId, now: Minute) -> Bool {
  @at[volunteer] is some(at) and at <= now
}

// The minute at which the volunteer is told, or `limit` if that comes sooner.
pub fn Told.fresh_until(self, volunteer: VolunteerId, limit: Minute) -> Minute {
  min(@at[volunteer] else limit, limit)
}

pub fn Told.includes(self, volunteer: VolunteerId) -> Bool { @at[volunteer] is not none }

pub spec fn Told.matches(self, hunt: Hunt, puzzle: Int) -> Bool {
  @at.items.size == hunt.volunteers.size
    and every volunteer, time in @at.items { is_time_told(hunt, volunteer, puzzle, time) }
}

spec fn is_time_told(hunt: Hunt, volunteer: Int, puzzle: Int, time: Minute?) -> Bool {
  is_told(hunt, volunteer, puzzle, Int(hunt.days) * 1440) == (time is not none) and every now: Int {
    is_told(hunt, volunteer, puzzle, now) == (time is some(at) and at <= now)
  }
}

pub fn Told.new(hunt: Hunt, puzzle: PuzzleId) -> Told {
  claim result.matches(hunt, Int(puzzle))

  tellings = hunt.tellings_of(puzzle)
  items = List.filled_by(hunt.volunteers.size, number => {
    tellings.filter(telling => Int(telling.volunteer) == number).min_by(telling => telling.at)?.at
  })

  Told { at: SideTable { items } }
}
