// A slow, plain version of the rules for choosing a solver, as README.md and NOTES.md give them.
// It works everything out from the hunt and the list of tests, and calls none of the code that it
// checks.
import ./calendar { Minute }
import ./hunt { DraftId, Hunt, PuzzleId, VolunteerId }
import ./ledger { Test }
import ./samples { is_within_hours }

pub data Model { hunt: Hunt, tests: List<Test> = [] }

pub fn Model.reveals(self, draft: DraftId, puzzle: PuzzleId) -> Bool {
  seen = @hunt.drafts[draft].puzzle
  seen == puzzle or @hunt.puzzles[seen].gives_away.has(puzzle)
}

// The first minute at which the volunteer is told the puzzle's answer, if that's in the hunt.
pub fn Model.told_at(self, volunteer: VolunteerId, puzzle: PuzzleId) -> Minute? {
  @hunt.tellings
    .filter(entry => entry.volunteer == volunteer and entry.at / 1440 < @hunt.days)
    .filter(entry => entry.puzzle == puzzle or @hunt.puzzles[entry.puzzle].gives_away.has(puzzle))
    .map(entry => entry.at)
    .min()
}

pub fn Model.is_fresh(self, volunteer: VolunteerId, puzzle: PuzzleId, now: Minute) -> Bool {
  if @told_at(volunteer, puzzle) is some(told) and now >= told { return false }
  not @tests.any(sent => sent.volunteer == volunteer and @reveals(sent.draft, puzzle))
}

pub fn Model.fresh(self, puzzle: PuzzleId, now: Minute) -> List<VolunteerId> {
  List
    .filled_by(@hunt.volunteers.size, number => VolunteerId(number))
    .filter(volunteer => @is_fresh(volunteer, puzzle, now))
}

fn Model.fresh_puzzles(self, volunteer: VolunteerId, now: Minute) -> List<PuzzleId> {
  List
    .filled_by(@hunt.puzzles.size, number => PuzzleId(number))
    .filter(puzzle => @is_fresh(volunteer, puzzle, now))
}

fn Model.current_drafts(self, puzzle: PuzzleId, now: Minute) -> List<DraftId> {
  List
    .filled_by(@hunt.drafts.size, number => DraftId(number))
    .filter(draft => @hunt.drafts[draft].puzzle == puzzle and not @is_replaced(draft, now))
}

// This goes by the order in which the drafts are listed, and not by their revision numbers.
pub fn Model.is_replaced(self, draft: DraftId, now: Minute) -> Bool {
  @hunt.drafts[Int(draft) + 1..].any(later => {
    is_in_hunt = later.ready_at / 1440 < @hunt.days
    later.puzzle == @hunt.drafts[draft].puzzle and is_in_hunt and later.ready_at <= now
  })
}

pub fn Model.finished_or_under_way(self, draft: DraftId) -> Int {
  @tests.count(sent => sent.draft == draft and sent.status is :finished | :under_way)
}

pub fn Model.tests_needed(self, puzzle: PuzzleId, now: Minute) -> Int {
  @current_drafts(puzzle, now).sum(draft => {
    finished = @tests.count(sent => sent.draft == draft and sent.status is :finished)
    max(@hunt.drafts[draft].tests_wanted - finished, 0)
  })
}

fn Model.losses(self, draft: DraftId, volunteer: VolunteerId, now: Minute) -> List<PuzzleId> {
  @fresh_puzzles(volunteer, now).filter(puzzle => @reveals(draft, puzzle))
}

pub fn Model.is_last(self, draft: DraftId, volunteer: VolunteerId, now: Minute) -> Bool {
  @losses(draft, volunteer, now).any(puzzle => @fresh(puzzle, now).size == 1)
}

pub fn Model.is_last_needed(self, draft: DraftId, volunteer: VolunteerId, now: Minute) -> Bool {
  @losses(draft, volunteer, now)
    .any(puzzle => @fresh(puzzle, now).size == 1 and @tests_needed(puzzle, now) > 0)
}

pub fn Model.is_reserved(self, draft: DraftId, volunteer: VolunteerId, now: Minute) -> Bool {
  @losses(draft, volunteer, now).any(puzzle => {
    untried = @current_drafts(puzzle, now)
      .filter(other => other != draft and @finished_or_under_way(other) == 0)
    untried.any(other => {
      solvers = @fresh_with_hours(other, now)
      solvers.has(volunteer) and solvers.size <= untried.size
    })
  })
}

// Those whom the draft doesn't name share the place after its last.
fn Model.place_on_list(self, draft: DraftId, volunteer: VolunteerId) -> Int {
  preferred = @hunt.drafts[draft].preferred
  preferred.find(volunteer) else preferred.size
}

// In 840ths, which is exact for a panel of up to eight.
fn Model.price(self, draft: DraftId, volunteer: VolunteerId, now: Minute) -> Int {
  @losses(draft, volunteer, now)
    .filter(puzzle => @told_at(volunteer, puzzle) is none)
    .sum(puzzle => 840 * (@tests_needed(puzzle, now) + 1) / @fresh(puzzle, now).size)
}

// The first minute at which the volunteer could start the draft, and finish it within the horizon
// and by the time that they're told its answer.
fn Model.first_start(
  self,
  draft: DraftId,
  volunteer: VolunteerId,
  from: Minute,
  horizon: Int,
) -> Minute? {
  told = @told_at(volunteer, @hunt.drafts[draft].puzzle)
  var stretch = 0
  for minute in from..min(from + horizon, Int(@hunt.days) * 1440) {
    if told is some(at) and minute >= at { return none }
    stretch = if is_within_hours(@hunt.volunteers[volunteer], minute) { stretch + 1 } else { 0 }
    if stretch == @hunt.drafts[draft].minutes { return minute + 1 - stretch }
  }

  none
}

pub fn Model.has_hours(self, draft: DraftId, volunteer: VolunteerId, now: Minute) -> Bool {
  (ready_at, length) = (@hunt.drafts[draft].ready_at, Int(@hunt.days) * 1440)
  if ready_at >= length {
    return @told_at(volunteer, @hunt.drafts[draft].puzzle) is none
  }

  start = @first_start(draft, volunteer, max(now, ready_at), horizon: length) else return false
  not @is_replaced(draft, start)
}

pub fn Model.fresh_with_hours(self, draft: DraftId, now: Minute) -> List<VolunteerId> {
  @fresh(@hunt.drafts[draft].puzzle, now).filter(volunteer => @has_hours(draft, volunteer, now))
}

pub fn Model.choose(self, draft: DraftId, available: [VolunteerId], now: Minute) -> VolunteerId? {
  best = try available.min_by(
    volunteer => (
      @is_last_needed(draft, volunteer, now),
      @is_last(draft, volunteer, now),
      @is_reserved(draft, volunteer, now),
      @place_on_list(draft, volunteer),
      @price(draft, volunteer, now),
      @fresh_puzzles(volunteer, now).size,
    )
  )

  others = @fresh(@hunt.drafts[draft].puzzle, now).filter(other => {
    is_on_duty = @first_start(draft, other, now, horizon: @hunt.drafts[draft].minutes) is not none
    other != best and (is_on_duty or available.has(other))
  })

  if @is_last_needed(draft, best, now) and not others.is_empty() { return none }
  if @is_last(draft, best, now) and others.any(other => not @is_last(draft, other, now)) {
    return none
  }

  if not @is_reserved(draft, best, now) { return best }
  if @finished_or_under_way(draft) > 0 { return none }

  is_one_passed_over = available.any(other => not @is_reserved(draft, other, now))
  waits_for_last = @is_last(draft, best, now) and not is_one_passed_over
  has_stand_in = @fresh_with_hours(draft, now)
    .filter(other => not @is_reserved(draft, other, now))
    .filter(other => waits_for_last or not @is_last(draft, other, now))
    .any(other => @first_start(draft, other, now, horizon: 7 * 1440) is not none)

  if has_stand_in { none } else { best }
}
