// The time in which a draft can be given out, and to whom. Every choice asks about it, and it
// follows from the hunt alone, so it's worked out once.
import ./calendar { Minute, Stretch }
import ./hunt {
  Draft, DraftId, Hunt, PuzzleId, VolunteerId, can_start, has_hours, has_time, is_replaced,
}
import ./told { Told }

pub data Window {
  replaced_at: Minute?,
  is_after_hunt: Bool,
  last_starts: SideTable<VolunteerId, Minute?>,
  solvers: List<VolunteerId> = [],  // those who ever have hours for the draft
}

pub fn Window.is_closed(self, now: Minute) -> Bool { @replaced_at is some(at) and at <= now }

// `told` is for the draft's puzzle.
pub fn Window.is_open_to(self, volunteer: VolunteerId, told: Told, now: Minute) -> Bool {
  (@is_after_hunt and not told.includes(volunteer))
    or (@last_starts[volunteer] is some(last) and now <= last)
}

pub spec fn Window.matches(self, hunt: Hunt, number: Int) -> Bool {
  draft = hunt.drafts.get(number) else return false
  is_replacement_time(hunt, number, @replaced_at)
    and @is_after_hunt == (draft.ready_at >= Int(hunt.days) * 1440)
    and @last_starts.items.size == hunt.volunteers.size
    and every volunteer, last in @last_starts.items { is_last_start(hunt, volunteer, number, last) }
    and @solvers.map(id => Int(id)) == solvers_among(hunt, number, hunt.volunteers.size)
}

spec fn is_replacement_time(hunt: Hunt, draft: Int, time: Minute?) -> Bool {
  every now: Int {
    is_replaced(hunt, draft, now) == (time is some(at) and at <= now)
  }
}

spec fn is_last_start(hunt: Hunt, volunteer: Int, draft: Int, last: Minute?) -> Bool {
  (if last is some(at) { can_start(hunt, volunteer, draft, at) }) and every start: Int {
    if can_start(hunt, volunteer, draft, start) { last is some(at) and start <= at }
  }
}

spec fn solvers_among(hunt: Hunt, draft: Int, panel_size: Int) -> [Int] {
  range_list(0, panel_size).filter(volunteer => has_hours(hunt, volunteer, draft, 0))
}

pub fn windows(hunt: Hunt, told: SideTable<PuzzleId, Told>) -> SideTable<DraftId, Window> {
  proved require every puzzle, times in told.items { times.matches(hunt, puzzle) }
  claim result.items.size == hunt.drafts.size
  claim every draft, window in result.items { window.matches(hunt, draft) }

  panel = hunt.volunteers.map(person => calendar.stretches(person.hours, hunt.end()))
  SideTable {
    items: List.filled_by(hunt.drafts.size, number => {
      Window(hunt, DraftId(number), panel, told[hunt.drafts[number].puzzle])
    }),
  }
}

// `panel` has each volunteer's hours.
fn Window.new(hunt: Hunt, id: DraftId, panel: [List<Stretch>], told: Told) -> Window {
  proved require told.matches(hunt, Int(hunt.drafts[id].puzzle))
  proved require panel.size == hunt.volunteers.size
  proved require every volunteer, hours in panel { are_hours_of(hours, hunt, volunteer) }
  claim result.matches(hunt, Int(id))

  replaced_at = next_revision_at(hunt, id)
  var window = Window {
    replaced_at,
    is_after_hunt: hunt.drafts[id].ready_at >= hunt.end(),
    last_starts: SideTable(),
  }

  for volunteer: VolunteerId, _ in hunt.volunteers {
    invariant window.last_starts.items.size == Int(volunteer)
    invariant window.solvers.map(solver => Int(solver))
      == solvers_among(hunt, Int(id), Int(volunteer))

    limit = told.fresh_until(volunteer, hunt.end())
    last = last_start(panel[Int(volunteer)], hunt.drafts[id], replaced_at, limit)
    prove is_last_start(hunt, Int(volunteer), Int(id), last)
    window.last_starts.push(last)
    if window.is_open_to(volunteer, told, 0) { window.solvers.push(volunteer) }
  }

  window
}

spec fn are_hours_of(hours: [Stretch], hunt: Hunt, volunteer: Int) -> Bool {
  every from: Int {
    every until: Int {
      if from < until {
        (from >= 0 and has_time(hunt, volunteer, from, until))
          == calendar.fits_in(hours, from, until)
      }
    }
  }
}

fn next_revision_at(hunt: Hunt, id: DraftId) -> Minute? {
  claim is_replacement_time(hunt, Int(id), result)

  draft = hunt.drafts[id]
  hunt.drafts
    .filter(later => later.puzzle == draft.puzzle and later.revision > draft.revision)
    .filter(later => later.ready_at < hunt.end())
    .min_by(later => later.ready_at)?.ready_at
}

// A test has to start before its draft is replaced, but may end after. It has to end by `limit`.
fn last_start(hours: [Stretch], draft: Draft, replaced_at: Minute?, limit: Minute) -> Minute? {
  claim if result is some(start) { is_start_in(hours, draft, replaced_at, limit, start) }
  claim every start: Int {
    if is_start_in(hours, draft, replaced_at, limit, start) {
      result is some(last) and start <= last
    }
  }

  var last: Minute? = none
  for stretch in hours {
    var start = min(stretch.until, limit) - draft.minutes
    if replaced_at is some(at) { start = min(start, at - 1) }
    if start >= max(stretch.from, draft.ready_at) { last = max(start, last else start) }
  }

  last
}

spec fn is_start_in(
  hours: [Stretch],
  draft: Draft,
  replaced_at: Minute?,
  limit: Minute,
  start: Int,
) -> Bool {
  start >= draft.ready_at
    and not (replaced_at is some(at) and at <= start)
    and start + draft.minutes <= limit
    and calendar.fits_in(hours, start, start + draft.minutes)
}
