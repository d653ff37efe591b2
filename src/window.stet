// The time in which a draft can be given out, and to whom. Every choice asks about it, and it
// follows from the hunt alone, so it's worked out once.
import ./calendar { Minute, Stretch }
import ./hunt { Draft, DraftId, Hunt, VolunteerId, can_start, is_replaced }

pub data Window { replaced_at: Minute?, last_starts: SideTable<VolunteerId, Minute?> }

pub fn Window.is_closed(self, now: Minute) -> Bool { @replaced_at is some(at) and at <= now }

pub spec fn Window.matches(self, hunt: Hunt, draft: Int) -> Bool {
  every now: Int { @is_closed(now) == is_replaced(hunt, draft, now) }
    and @last_starts.items.size == hunt.volunteers.size
    and every volunteer, last in @last_starts.items { is_last_start(hunt, volunteer, draft, last) }
}

spec fn is_last_start(hunt: Hunt, volunteer: Int, draft: Int, last: Minute?) -> Bool {
  (if last is some(at) { can_start(hunt, volunteer, draft, at) }) and every start: Int {
    if can_start(hunt, volunteer, draft, start) { last is some(at) and start <= at }
  }
}

pub fn windows(hunt: Hunt) -> SideTable<DraftId, Window> {
  claim result.items.size == hunt.drafts.size
  claim every draft, window in result.items { window.matches(hunt, draft) }

  panel = hunt.volunteers.map(person => calendar.stretches(person.hours, hunt.end()))
  SideTable.filled_by(hunt.drafts, draft => {
    replaced_at = next_revision_at(hunt, draft)
    Window {
      replaced_at,
      last_starts: SideTable.filled_by(panel, hours => last_start(hours, draft, replaced_at)),
    }
  })
}

fn next_revision_at(hunt: Hunt, draft: Draft) -> Minute? {
  hunt.drafts
    .filter(later => later.puzzle == draft.puzzle and later.revision > draft.revision)
    .filter(later => later.ready_at < hunt.end())
    .min_by(later => later.ready_at)?.ready_at
}

// A test has to start before its draft is replaced, but may end after.
fn last_start(hours: [Stretch], draft: Draft, replaced_at: Minute?) -> Minute? {
  var last: Minute? = none
  for stretch in hours {
    var start = stretch.until - draft.minutes
    if replaced_at is some(at) { start = min(start, at - 1) }
    if start >= max(stretch.from, draft.ready_at) { last = max(start, last else start) }
  }

  last
}
