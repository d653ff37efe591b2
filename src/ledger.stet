// The record of every test that has been sent out. Who is fresh, and how many tests a draft has
// had, both follow from it and the hunt. Someone is spoiled for a puzzle if they aren't fresh for
// it, either because they were sent a test that reveals it or because they were told its answer.
import ./calendar { Minute }
import ./hunt {
  DraftId, Hunt, PuzzleId, VolunteerId, draft_numbers, ends_untold, has_hours, is_draft_of,
  is_replaced, is_told, reveals,
}
import ./told { Told }
import ./window { Window, windows }

// Ids rise in the order that tests are opened.
pub type TestId = index of Ledger.tests

pub type Status =
  | under_way
  | lapsed  // The device went silent. It may yet report.
  | handed_back
  | finished

pub data Test { draft: DraftId, volunteer: VolunteerId, sent_at: Minute, status: Status }

pub type Ledger {
  pub readonly hunt: Hunt,
  pub readonly tests: List<Test>,
  pub readonly changes: List<(TestId, Status)> = [],  // each change of status, in order
  pub readonly recipients: SideTable<PuzzleId, Set<VolunteerId>>,  // of a test that reveals it
  pub readonly finished: SideTable<DraftId, Int>,
  pub readonly under_way: SideTable<DraftId, Int>,

  // These follow from the hunt. They're kept since every waiting draft needs them every minute.
  pub readonly drafts_of: SideTable<PuzzleId, List<DraftId>>,
  pub readonly windows: SideTable<DraftId, Window>,
  pub readonly told: SideTable<PuzzleId, Told>,
}
  claim @recipients.items.size == @hunt.puzzles.size
  claim @finished.items.size == @hunt.drafts.size and @under_way.items.size == @hunt.drafts.size
  claim @windows.items.size == @hunt.drafts.size and @drafts_of.items.size == @hunt.puzzles.size
  claim every puzzle, drafts in @drafts_of.items {
    drafts.map(id => Int(id)) == draft_numbers(@hunt, puzzle)
  }
  claim every draft, window in @windows.items { window.matches(@hunt, draft) }
  claim @told.items.size == @hunt.puzzles.size
  claim every puzzle, told in @told.items { told.matches(@hunt, puzzle) }

  // A puzzle's recipients are exactly those who were sent a test that reveals it, whatever became
  // of that test.
  claim every puzzle in 0..@recipients.items.size {
    every volunteer: VolunteerId {
      @recipients.items[puzzle].has(volunteer) == any sent in @tests {
        sent.volunteer == volunteer and reveals(@hunt, sent.draft, puzzle)
      }
    }
  }

  // Every recipient is on the panel.
  claim every recipients in @recipients.items {
    recipients.size + count_outside(recipients, @hunt.volunteers.size) == @hunt.volunteers.size
  }

  // Each test counts once, toward its own draft.
  claim every draft in 0..@finished.items.size {
    @finished.items[draft] == tally(@tests, draft, :finished)
  }
  claim every draft in 0..@under_way.items.size {
    @under_way.items[draft] == tally(@tests, draft, :under_way)
  }

  // Nobody is sent a puzzle after a test that revealed it.
  claim every later in 0..@tests.size {
    every earlier in 0..later { not spoils_test(@hunt, @tests[earlier], @tests[later]) }
  }

spec fn spoils_test(hunt: Hunt, earlier: Test, later: Test) -> Bool {
  draft = hunt.drafts.get(Int(later.draft)) else return false
  earlier.volunteer == later.volunteer and reveals(hunt, earlier.draft, Int(draft.puzzle))
}

spec fn tally(tests: [Test], draft: Int, status: Status) -> Int {
  tests.count(sent => Int(sent.draft) == draft and sent.status == status)
}

spec fn count_outside(recipients: Set<VolunteerId>, panel_size: Size) -> Int {
  range_list(0, panel_size).count(number => is_outside(recipients, number))
}

spec fn is_outside(recipients: Set<VolunteerId>, number: Int) -> Bool {
  every id: VolunteerId {
    if Int(id) == number { not recipients.has(id) }
  }
}

pub fn Ledger.new(take hunt: Hunt) -> Ledger {
  claim result.tests.is_empty() and result.hunt == hunt

  told: SideTable<PuzzleId, Told> = SideTable {
    items: List.filled_by(hunt.puzzles.size, number => Told(hunt, PuzzleId(number))),
  }

  Ledger {
    tests: [],
    recipients: SideTable.filled(hunt.puzzles, Set<VolunteerId>()),
    finished: SideTable.filled(hunt.drafts, 0),
    under_way: SideTable.filled(hunt.drafts, 0),
    drafts_of: SideTable {
      items: List.filled_by(hunt.puzzles.size, number => hunt.drafts_of(PuzzleId(number))),
    },
    windows: windows(hunt, told),
    told,
    hunt,
  }
}

pub fn Ledger.is_replaced(self, draft: DraftId, now: Minute) -> Bool {
  claim result == is_replaced(@hunt, Int(draft), now)

  @windows[draft].is_closed(now)
}

pub fn Ledger.has_hours(self, volunteer: VolunteerId, draft: DraftId, now: Minute) -> Bool {
  claim result == has_hours(@hunt, Int(volunteer), Int(draft), now)

  @windows[draft].is_open_to(volunteer, @told[@hunt.drafts[draft].puzzle], now)
}

// Whether a test that began now would end by the minute that the volunteer is told its answer.
pub fn Ledger.would_end_untold(self, volunteer: VolunteerId, id: DraftId, now: Minute) -> Bool {
  claim result == ends_untold(@hunt, Int(volunteer), Int(id), now + @hunt.drafts[id].minutes)

  draft = @hunt.drafts[id]
  not @told[draft.puzzle].knows(volunteer, now + draft.minutes - 1)
}

pub fn Ledger.is_fresh(self, volunteer: VolunteerId, puzzle: PuzzleId, now: Minute) -> Bool {
  claim result
    == (not is_told(@hunt, Int(volunteer), Int(puzzle), now) and every sent in @tests {
      not (sent.volunteer == volunteer and reveals(@hunt, sent.draft, Int(puzzle)))
    })

  not @recipients[puzzle].has(volunteer) and not @told[puzzle].knows(volunteer, now)
}

pub spec fn Ledger.counts_as_fresh(self, volunteer: VolunteerId, puzzle: Int, now: Minute) -> Bool {
  recipients = @recipients.items.get(puzzle) else return false
  not recipients.has(volunteer) and not is_told(@hunt, Int(volunteer), puzzle, now)
}

pub fn Ledger.fresh_count(self, puzzle: PuzzleId, now: Minute) -> Int {
  claim result == @fresh_among(@hunt.volunteers.size, Int(puzzle), now)

  var count = @hunt.volunteers.size - @recipients[puzzle].size
  for volunteer: VolunteerId, _ in @hunt.volunteers {
    invariant count
      == @hunt.volunteers.size
        - @recipients[puzzle].size
        - count_outside(@recipients[puzzle], Int(volunteer))
        + @fresh_among(Int(volunteer), Int(puzzle), now)

    if @told[puzzle].knows(volunteer, now) and not @recipients[puzzle].has(volunteer) { count -= 1 }
  }

  count
}

spec fn Ledger.fresh_among(self, panel_size: Size, puzzle: Int, now: Minute) -> Int {
  recipients = @recipients.items.get(puzzle) else return 0
  range_list(0, panel_size)
    .count(number => is_outside(recipients, number) and not is_told(@hunt, number, puzzle, now))
}

// Whether no more than `limit` people are fresh for the draft, and still have hours for it.
pub fn Ledger.has_few_solvers(self, draft: DraftId, limit: Size, now: Minute) -> Bool {
  claim result == (@supply(Int(draft), now) <= limit)

  solvers = @windows[draft].solvers
  prove solvers.count(volunteer => @could_test(Int(volunteer), Int(draft), now))
      == @supply(Int(draft), now) by {
    sublist_counts_the_same(
      solvers,
      id => Int(id),
      range_list(0, @hunt.volunteers.size),
      volunteer => has_hours(@hunt, volunteer, Int(draft), 0),
      volunteer => @could_test(volunteer, Int(draft), now),
    )
  }

  var count = 0
  for at, volunteer in solvers {
    invariant count <= limit
    invariant count == solvers[..at].count(seen => @could_test(Int(seen), Int(draft), now))

    if @is_fresh_with_hours(volunteer, draft, now) { count += 1 }
    if count > limit { return false }
  }

  true
}

// A count can be taken over a sublist of the ids, if that has every number that passes the test.
pub proof fn sublist_counts_the_same<T: Exact>(
  ids: [T],
  number_of: fn(T) -> Int,
  numbers: [Int],
  is_listed: fn(Int) -> Bool,
  test: fn(Int) -> Bool,
) {
  require ids.map(number_of) == numbers.filter(is_listed)
  require every number in numbers { is_listed(number) or not test(number) }
  claim ids.count(id => test(number_of(id))) == numbers.count(test)
}

pub fn Ledger.is_fresh_with_hours(
  self,
  volunteer: VolunteerId,
  draft: DraftId,
  now: Minute,
) -> Bool {
  claim result == @could_test(Int(volunteer), Int(draft), now)

  @has_hours(volunteer, draft, now) and @is_fresh(volunteer, @hunt.drafts[draft].puzzle, now)
}

// How many people on the panel are fresh for the draft, and still have hours for it.
pub spec fn Ledger.supply(self, draft: Int, now: Minute) -> Int {
  range_list(0, @hunt.volunteers.size).count(volunteer => @could_test(volunteer, draft, now))
}

pub proof fn Ledger.only_solver_is_counted_alone(self, volunteer: Int, draft: Int, now: Minute) {
  claim @supply(draft, now) <= 1 or any other in 0..@hunt.volunteers.size {
    other != volunteer and @could_test(other, draft, now)
  }
}

pub spec fn Ledger.could_test(self, volunteer: Int, number: Int, now: Minute) -> Bool {
  draft = @hunt.drafts.get(number) else return false
  recipients = @recipients.items.get(Int(draft.puzzle)) else return false
  is_outside(recipients, volunteer)
    and not is_told(@hunt, volunteer, Int(draft.puzzle), now)
    and has_hours(@hunt, volunteer, number, now)
}

pub fn Ledger.fresh_solvers(self, puzzle: PuzzleId, now: Minute) -> List<VolunteerId> {
  claim every volunteer: VolunteerId {
    result.has(volunteer)
      == (Int(volunteer) < @hunt.volunteers.size and @counts_as_fresh(volunteer, Int(puzzle), now))
  }

  var fresh = List<VolunteerId>()
  for volunteer: VolunteerId, _ in @hunt.volunteers {
    if @is_fresh(volunteer, puzzle, now) { fresh.push(volunteer) }
  }

  fresh
}

pub fn Ledger.is_last_solver(self, volunteer: VolunteerId, puzzle: PuzzleId, now: Minute) -> Bool {
  claim result == @is_alone_fresh(volunteer, Int(puzzle), now)

  if not @is_fresh(volunteer, puzzle, now) { return false }
  for other: VolunteerId, _ in @hunt.volunteers {
    if other != volunteer and @is_fresh(other, puzzle, now) { return false }
  }

  true
}

// Everyone on the panel is spoiled for the puzzle, except this volunteer.
pub spec fn Ledger.is_alone_fresh(self, volunteer: VolunteerId, puzzle: Int, now: Minute) -> Bool {
  @counts_as_fresh(volunteer, puzzle, now) and every other: VolunteerId {
    if Int(other) < @hunt.volunteers.size and other != volunteer {
      not @counts_as_fresh(other, puzzle, now)
    }
  }
}

// Whether a test of the draft is finished or under way.
pub fn Ledger.is_tried(self, draft: DraftId) -> Bool {
  claim result == (@tests_in_hand(Int(draft)) > 0)

  @finished[draft] + @under_way[draft] > 0
}

pub spec fn Ledger.tests_in_hand(self, draft: Int) -> Int {
  tally(@tests, draft, :finished) + tally(@tests, draft, :under_way)
}

// How many more tests have to finish, over the puzzle's drafts that aren't replaced, even those
// that aren't ready.
pub fn Ledger.tests_needed(self, puzzle: PuzzleId, now: Minute) -> Int {
  claim (result > 0) == @needs_tests(Int(puzzle), now)

  drafts = @drafts_of[puzzle]
  prove every number in 0..@hunt.drafts.size {
    if is_draft_of(@hunt, number, Int(puzzle)) {
      draft_numbers(@hunt, Int(puzzle)).has(number) and any id in drafts { Int(id) == number }
    }
  }

  var needed = 0
  for at, id in drafts {
    invariant needed >= 0
      and (needed > 0)
        == any seen in drafts[..at] { @is_unfinished_draft_of(Int(seen), Int(puzzle), now) }

    if @is_replaced(id, now) { continue }

    // A late result can take a draft past the tests that it wanted.
    needed += max(@hunt.drafts[id].tests_wanted - @finished[id], 0)
  }

  needed
}

pub spec fn Ledger.needs_tests(self, puzzle: Int, now: Minute) -> Bool {
  any draft in 0..@hunt.drafts.size { @is_unfinished_draft_of(draft, puzzle, now) }
}

spec fn Ledger.is_unfinished_draft_of(self, number: Int, puzzle: Int, now: Minute) -> Bool {
  draft = @hunt.drafts.get(number) else return false
  finished = @finished.items.get(number) else return false
  Int(draft.puzzle) == puzzle
    and finished < draft.tests_wanted
    and not is_replaced(@hunt, number, now)
}

spec fn names(puzzles: [PuzzleId], number: Int) -> Bool {
  any puzzle in puzzles { Int(puzzle) == number }
}

fn add_recipient(
  edit recipients: SideTable<PuzzleId, Set<VolunteerId>>,
  puzzles: [PuzzleId],
  volunteer: VolunteerId,
) {
  claim recipients.items.size == (old recipients).items.size
  claim every number in 0..recipients.items.size {
    recipients.items[number].size + Int((old recipients).items[number].has(volunteer))
      == (old recipients).items[number].size + Int(recipients.items[number].has(volunteer))
  }

  claim every number in 0..recipients.items.size {
    every other: VolunteerId {
      recipients.items[number].has(other)
        == ((old recipients).items[number].has(other)
          or (other == volunteer and names(puzzles, number)))
    }
  }

  for puzzle in puzzles { recipients[puzzle].add(volunteer) }
}

proof fn recipient_counts_once(
  before: Set<VolunteerId>,
  after: Set<VolunteerId>,
  volunteer: VolunteerId,
  panel_size: Size,
) {
  require Int(volunteer) < panel_size
  require every other: VolunteerId { other == volunteer or after.has(other) == before.has(other) }
  claim count_outside(after, panel_size) + Int(after.has(volunteer))
    == count_outside(before, panel_size) + Int(before.has(volunteer))
}

// Records a test that's about to be sent. It uses up the volunteer's freshness at once, since a
// delivery that's never confirmed may still have arrived.
pub fn Ledger.open(edit self, draft: DraftId, volunteer: VolunteerId, now: Minute) -> TestId {
  proved require Int(volunteer) < @hunt.volunteers.size
  proved require @is_fresh(volunteer, @hunt.drafts[draft].puzzle, now)
  claim @tests == old @tests + [Test { draft, volunteer, sent_at: now, status: :under_way }]
  claim Int(result) == (old @tests).size and @hunt == old @hunt

  spec before = @recipients.items
  add_recipient(edit @recipients, @hunt.revealed_by(draft), volunteer)
  prove every number, after in @recipients.items {
    after.size + count_outside(after, @hunt.volunteers.size) == @hunt.volunteers.size
  } by {
    recipient_counts_once(before[number], after, volunteer, @hunt.volunteers.size)
  }

  id = TestId(@tests.size)
  @tests.push(Test { draft, volunteer, sent_at: now, status: :under_way })
  @under_way[draft] += 1
  id
}

// Records news of a test. One that has ended stays as it ended, so repeated and stale news is
// harmless.
pub fn Ledger.update(edit self, id: TestId, status: Status) {
  spec was = old @tests[id]
  claim if was.status is :finished | :handed_back or was.status == status {
    @tests == old @tests and @changes == old @changes
  } else {
    @tests == (old @tests).with_item_at(Int(id), Test { ..was, status })
      and @changes == old @changes + [(id, status)]
  }

  claim @hunt == old @hunt

  before = @tests[id]
  if before.status is :finished | :handed_back or before.status == status { return }
  @tests[id].status = status
  @changes.push((id, status))
  if before.status is :under_way { @under_way[before.draft] -= 1 }
  if status is :under_way { @under_way[before.draft] += 1 }
  if status is :finished { @finished[before.draft] += 1 }
}
