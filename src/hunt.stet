// What the editors enter: puzzles, their drafts, spoiler links, the volunteer panel and who is told
// which answers.
import graph
import ./calendar { Minute, Shift }

pub type PuzzleId = index of Hunt.puzzles
pub type DraftId = index of Hunt.drafts
pub type VolunteerId = index of Hunt.volunteers
pub type Positive = u32 where it >= 1

// Every minute of a hunt is simulated, so its length has a limit, though a date has none.
pub type Length = AtLeastOne where it <= 730

// Length's two limits are on separate types, so that a mistake names just the one that it breaks.
// Positive won't do here, since a number that doesn't fit would be refused with a u32's range.
type AtLeastOne = Int where it >= 1

pub data Hunt {
  days: Length,
  puzzles: List<Puzzle>,
  drafts: List<Draft>,
  volunteers: List<Volunteer>,
  tellings: List<Telling> = [],
}

pub data Puzzle { name: Text, gives_away: List<PuzzleId> }

// One revision of a puzzle. All of a puzzle's drafts have the same answer.
pub data Draft {
  puzzle: PuzzleId,
  revision: Int,
  ready_at: Minute,
  minutes: Positive,  // how long a solver is given
  tests_wanted: Positive,
  preferred: List<VolunteerId> = [],  // the testers that its editors would like, best first
}

pub data Volunteer { name: Text, hours: List<Shift> }

// One of a puzzle's `told` entries. It has no effect unless it comes before the hunt ends.
pub data Telling { puzzle: PuzzleId, volunteer: VolunteerId, at: Minute }

// Whether knowing the source's answer means knowing that of the puzzle with this number.
pub spec fn gives_answer(hunt: Hunt, source: PuzzleId, puzzle: Int) -> Bool {
  known = hunt.puzzles.get(Int(source)) else return false
  Int(source) == puzzle or any other in known.gives_away { Int(other) == puzzle }
}

pub fn Hunt.gives_answer(self, source: PuzzleId, puzzle: PuzzleId) -> Bool {
  claim result == gives_answer(self, source, Int(puzzle))

  @puzzles[source].gives_away.has(puzzle) or source == puzzle
}

// A draft reveals the answers that its puzzle gives, which are its own and those that it gives
// away.
pub spec fn reveals(hunt: Hunt, draft: DraftId, puzzle: Int) -> Bool {
  sent = hunt.drafts.get(Int(draft)) else return false
  gives_answer(hunt, sent.puzzle, puzzle)
}

// The puzzles whose answers someone may know once they have received this draft.
pub fn Hunt.revealed_by(self, draft: DraftId) -> List<PuzzleId> {
  puzzle = @drafts[draft].puzzle
  @puzzles[puzzle].gives_away + [puzzle]
}

// By now the volunteer has been told the puzzle, or one that gives it away, in an entry that isn't
// dated after the last day.
pub spec fn is_told(hunt: Hunt, volunteer: Int, puzzle: Int, now: Int) -> Bool {
  any telling in hunt.tellings {
    Int(telling.volunteer) == volunteer
      and gives_answer(hunt, telling.puzzle, puzzle)
      and telling.at <= now
      and telling.at < Int(hunt.days) * 1440
  }
}

pub spec fn gives_nothing_away(hunt: Hunt, source: PuzzleId) -> Bool {
  known = hunt.puzzles.get(Int(source)) else return false
  every other in known.gives_away { other == source }
}

pub fn Hunt.gives_nothing_away(self, puzzle: PuzzleId) -> Bool {
  claim result == gives_nothing_away(self, puzzle)

  @puzzles[puzzle].gives_away.all(other => other == puzzle)
}

// The entries that tell someone this puzzle's answer, and have an effect.
pub fn Hunt.tellings_of(self, puzzle: PuzzleId) -> List<Telling> {
  @tellings.filter(telling => telling.at < @end() and @gives_answer(telling.puzzle, puzzle))
}

pub spec fn draft_numbers(hunt: Hunt, puzzle: Int) -> [Int] {
  range_list(0, hunt.drafts.size).filter(number => is_draft_of(hunt, number, puzzle))
}

pub spec fn is_draft_of(hunt: Hunt, number: Int, puzzle: Int) -> Bool {
  hunt.drafts.get(number) is some(draft) and Int(draft.puzzle) == puzzle
}

pub fn Hunt.drafts_of(self, puzzle: PuzzleId) -> List<DraftId> {
  claim result.map(id => Int(id)) == draft_numbers(self, Int(puzzle))

  List.filled_by(@drafts.size, number => DraftId(number)).filter(id => @drafts[id].puzzle == puzzle)
}

// The draft's list names `better`, and either names `worse` only after that or not at all.
pub spec fn prefers(hunt: Hunt, id: DraftId, better: VolunteerId, worse: VolunteerId) -> Bool {
  draft = hunt.drafts.get(Int(id)) else return false
  any place, named in draft.preferred {
    named == better and not draft.preferred[..place + 1].has(worse)
  }
}

// The midnight that ends the last day.
pub fn Hunt.end(self) -> Minute { calendar.start_of_day(Int(@days) + 1) }

// No two drafts of a puzzle share a revision number, so only one of them is ever on offer.
pub spec fn has_distinct_revisions(drafts: [Draft]) -> Bool {
  every first, one in drafts {
    every second, other in drafts {
      first == second or one.puzzle != other.puzzle or one.revision != other.revision
    }
  }
}

// A later draft of the same puzzle is ready by now, and isn't dated after the last day.
pub spec fn is_replaced(hunt: Hunt, number: Int, now: Int) -> Bool {
  draft = hunt.drafts.get(number) else return false
  any later in hunt.drafts {
    later.puzzle == draft.puzzle
      and later.revision > draft.revision
      and later.ready_at <= now
      and later.ready_at < Int(hunt.days) * 1440
  }
}

// Every minute from `from` to `until` is in the volunteer's hours, and in the hunt.
pub spec fn has_time(hunt: Hunt, volunteer: Int, from: Int, until: Int) -> Bool {
  person = hunt.volunteers.get(volunteer) else return false
  until <= Int(hunt.days) * 1440 and calendar.is_on_duty_throughout(person.hours, from, until)
}

// Work on the draft that ends at this minute ends by the one at which the volunteer is told its
// answer, if they ever are.
pub spec fn ends_untold(hunt: Hunt, volunteer: Int, number: Int, end: Int) -> Bool {
  draft = hunt.drafts.get(number) else return false
  not is_told(hunt, volunteer, Int(draft.puzzle), end - 1)
}

// At this minute the draft is ready and not replaced, and it fits in the volunteer's hours and ends
// by the time that they're told its answer.
pub spec fn can_start(hunt: Hunt, volunteer: Int, number: Int, start: Int) -> Bool {
  draft = hunt.drafts.get(number) else return false
  start >= max(0, draft.ready_at)
    and not is_replaced(hunt, number, start)
    and has_time(hunt, volunteer, start, start + draft.minutes)
    and ends_untold(hunt, volunteer, number, start + draft.minutes)
}

// The volunteer could still start the draft. Everyone has hours for one that's dated after the last
// day, unless they're to be told its answer.
pub spec fn has_hours(hunt: Hunt, volunteer: Int, number: Int, now: Int) -> Bool {
  draft = hunt.drafts.get(number) else return false
  end = Int(hunt.days) * 1440
  (draft.ready_at >= end and not is_told(hunt, volunteer, Int(draft.puzzle), end))
    or any start: Int { start >= now and can_start(hunt, volunteer, number, start) }
}

// Whether a test that began now would fit in the volunteer's hours, and in the hunt.
pub fn Hunt.has_time_for(self, volunteer: VolunteerId, draft: DraftId, now: Minute) -> Bool {
  claim result == has_time(self, Int(volunteer), now, now + @drafts[draft].minutes)

  end = now + @drafts[draft].minutes
  end <= @end() and calendar.available_until(@volunteers[volunteer].hours, now, end) == end
}

// Someone can test both a puzzle and one that gives it away, but only in that order. A puzzle
// reaches fewer others by one-way links than its spoilers do, unless such links form a ring.
pub fn Hunt.drafts_before_their_spoilers(self) -> List<DraftId> {
  claim every draft: DraftId {
    if Int(draft) < @drafts.size { result.has(draft) }
  }

  reach = List.filled_by(@puzzles.size, number => {
    graph.reachable([PuzzleId(number)], puzzle => @one_way_links(puzzle)).size
  })

  List
    .filled_by(@drafts.size, number => DraftId(number))
    .sorted_by(id => (reach[Int(@drafts[id].puzzle)], @drafts[id].ready_at))
}

// No order helps two puzzles that give each other away.
fn Hunt.one_way_links(self, from: PuzzleId) -> List<PuzzleId> {
  @puzzles[from].gives_away.filter(to => not @puzzles[to].gives_away.has(from))
}

pub fn Hunt.draft_name(self, id: DraftId) -> Text {
  draft = @drafts[id]
  "{@puzzles[draft.puzzle].name} v{draft.revision}"
}
