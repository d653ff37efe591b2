// The time in which a draft can be given out. Every choice asks about it, and it follows from the
// hunt alone, so it's worked out once.
import ./calendar { Minute }
import ./hunt { Draft, DraftId, Hunt, is_replaced }

pub data Window { replaced_at: Minute? }

pub fn Window.is_closed(self, now: Minute) -> Bool { @replaced_at is some(at) and at <= now }

pub spec fn Window.matches(self, hunt: Hunt, draft: Int) -> Bool {
  every now: Int { @is_closed(now) == is_replaced(hunt, draft, now) }
}

pub fn windows(hunt: Hunt) -> SideTable<DraftId, Window> {
  claim result.items.size == hunt.drafts.size
  claim every draft, window in result.items { window.matches(hunt, draft) }

  SideTable.filled_by(hunt.drafts, draft => Window { replaced_at: replaced_at(hunt, draft) })
}

fn replaced_at(hunt: Hunt, draft: Draft) -> Minute? {
  hunt.drafts
    .filter(later => later.puzzle == draft.puzzle and later.revision > draft.revision)
    .filter(later => later.ready_at < hunt.end())
    .min_by(later => later.ready_at)?.ready_at
}
