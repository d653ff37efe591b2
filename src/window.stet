// The time in which a draft can be given out, and to whom. Every choice asks about it, and it
// follows from the hunt alone, so it's worked out once.
import ./calendar { Minute, Stretch }
import ./hunt { Draft, DraftId, Hunt, VolunteerId, can_start, has_hours, is_replaced }

pub data Window {
  replaced_at: Minute?,
  is_after_hunt: Bool,
  last_starts: SideTable<VolunteerId, Minute?>,
  solvers: List<VolunteerId> = [],  // those who ever have hours for the draft
}

pub fn Window.is_closed(self, now: Minute) -> Bool { @replaced_at is some(at) and at <= now }

pub fn Window.is_open_to(self, volunteer: VolunteerId, now: Minute) -> Bool {
  @is_after_hunt or (@last_starts[volunteer] is some(last) and now <= last)
}

pub spec fn Window.matches(self, hunt: Hunt, draft: Int) -> Bool {
  every now: Int { @is_closed(now) == is_replaced(hunt, draft, now) }
    and @last_starts.items.size == hunt.volunteers.size
    and every volunteer: VolunteerId {
      every now: Int {
        if Int(volunteer) < hunt.volunteers.size {
          @is_open_to(volunteer, now) == has_hours(hunt, Int(volunteer), draft, now)
        }
      }
    }
    and @solvers.map(id => Int(id)) == range_list(0, hunt.volunteers.size)
      .filter(volunteer => has_hours(hunt, volunteer, draft, 0))
}

pub fn windows(hunt: Hunt) -> SideTable<DraftId, Window> {
  claim result.items.size == hunt.drafts.size
  claim every draft, window in result.items { window.matches(hunt, draft) }

  panel = hunt.volunteers.map(person => calendar.stretches(person.hours, hunt.end()))
  SideTable {
    items: List.filled_by(hunt.drafts.size, number => Window(hunt, DraftId(number), panel)),
  }
}

// `panel` has each volunteer's hours.
fn Window.new(hunt: Hunt, id: DraftId, panel: [List<Stretch>]) -> Window {
  draft = hunt.drafts[id]
  replaced_at = next_revision_at(hunt, draft)
  var window = Window {
    replaced_at,
    is_after_hunt: draft.ready_at >= hunt.end(),
    last_starts: SideTable.filled_by(panel, hours => last_start(hours, draft, replaced_at)),
  }

  for volunteer: VolunteerId, _ in hunt.volunteers {
    if window.is_open_to(volunteer, 0) { window.solvers.push(volunteer) }
  }

  window
}

fn next_revision_at(hunt: Hunt, draft: Draft) -> Minute? {
  hunt.drafts
    .filter(later => later.puzzle == draft.puzzle and later.revision > draft.revision)
    .filter(later => later.ready_at < hunt.end())
    .min_by(later => later.ready_at)?.ready_at
}

// A test has to start before its draft is replaced, but may end after.
fn last_start(hours: [Stretch], draft: Draft, replaced_at: Minute?) -> Minute? {
  var last: Minute? = none
  for stretch in hours {
    var start = stretch.until - draft.minutes
    if replaced_at is some(at) { start = min(start, at - 1) }
    if start >= max(stretch.from, draft.ready_at) { last = max(start, last else start) }
  }

  last
}
