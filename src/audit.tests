// Goes over a hunt a minute at a time, and checks each test that was given out, and each that was
// left waiting. It judges the coordinator only by the messages that reached it, so it suits any
// network.
import ./calendar { Minute }
import ./hunt { DraftId, Hunt, Volunteer, VolunteerId }
import ./ledger { Test, TestId }
import ./model { Model }
import ./protocol { Offer, ToCoordinator }
import ./samples { is_within_hours }
import ./simulation { Event }

type Audit {
  model: Model,
  time_left: SideTable<VolunteerId, List<Int>>,
  checked_in_at: SideTable<VolunteerId, Minute?>,  // none if they've had a test since
  last_word: List<Minute> = [],                    // for each test
  excused: Map<DraftId, (List<VolunteerId>, Minute)> = Map(),
}

// Returns the tests that the coordinator should have on record at the end.
pub fn audit_assignments(hunt: Hunt, events: [(Minute, VolunteerId, Event)]) -> List<Test> {
  var audit = Audit {
    model: Model { hunt },
    time_left: SideTable.filled_by(hunt.volunteers, volunteer => time_left(hunt, volunteer)),
    checked_in_at: SideTable.filled(hunt.volunteers, none),
  }

  var next = 0
  for now in 0..=max(hunt.end(), events.last()?.0 else 0) {
    var offers = List<(VolunteerId, Offer)>()
    while events.get(next) is some((at, volunteer, event)) and at == now {
      if event is :heard(message) { audit.hear(volunteer, message, now) }
      if event is :sent(offer) and Int(offer.id) >= audit.model.tests.size {
        offers.push((volunteer, offer))
      }

      next += 1
    }

    audit.lapse_silent_tests(now)
    for (volunteer, offer) in offers.sorted_by(sent => Int(sent.1.id)) {
      audit.check_offer(volunteer, offer, now)
    }

    // One draft's offer can end another's reason to wait, so that one gets another minute,
    // unless someone spare is available for it.
    if offers.is_empty() {
      audit.check_waiting_drafts(now)
    } else {
      audit.check_nobody_is_spare(now)
    }
  }

  audit.model.tests
}

// For each minute of the hunt, how long the volunteer could work without a break.
fn time_left(hunt: Hunt, volunteer: Volunteer) -> List<Int> {
  var left = List.filled(Int(hunt.days) * 1440 + 1, 0)
  for minute in reverse 0..left.size - 1 {
    if is_within_hours(volunteer, minute) { left[minute] = left[minute + 1] + 1 }
  }

  left
}

fn Audit.is_busy(self, volunteer: VolunteerId) -> Bool {
  @model.tests.any(sent => sent.volunteer == volunteer and sent.status is :under_way)
}

fn Audit.hear(edit self, from: VolunteerId, message: ToCoordinator, now: Minute) {
  match message {
    :free => if not @is_busy(from) { @checked_in_at[from] = now }
    :working(id) => {
      @last_word[Int(id)] = now
      if @model.tests[Int(id)].status is :lapsed and not @is_busy(from) {
        @model.tests[Int(id)].status = :under_way
        @checked_in_at[from] = none
        @excused.clear()
      }
    }
    :ended(id, outcome) => {
      @model.tests[Int(id)].status = if outcome is :finished { :finished } else { :handed_back }
      @excused.clear()
    }
  }
}

fn Audit.lapse_silent_tests(edit self, now: Minute) {
  for number, edit sent in @model.tests {
    if sent.status is :under_way and now - @last_word[number] >= 30 {
      sent.status = :lapsed
      @excused.clear()
    }
  }
}

fn Audit.wants_solver(self, id: DraftId, now: Minute) -> Bool {
  draft = @model.hunt.drafts[id]
  draft.ready_at <= now
    and not @model.is_replaced(id, now)
    and @model.finished_or_under_way(id) < draft.tests_wanted
}

// Those who are eligible and available.
fn Audit.candidates(self, id: DraftId, now: Minute) -> List<VolunteerId> {
  draft = @model.hunt.drafts[id]
  var found = List<VolunteerId>()
  for volunteer: VolunteerId, _ in @model.hunt.volunteers {
    has_time = @time_left[volunteer].get(now) is some(left) and left >= draft.minutes
    is_free = @checked_in_at[volunteer] is some(at) and now - at < 15
    is_told_too_soon =
      @model.told_at(volunteer, draft.puzzle) is some(told) and told < now + draft.minutes
    if has_time
        and is_free
        and not is_told_too_soon
        and @model.is_fresh(volunteer, draft.puzzle, now) {
      found.push(volunteer)
    }
  }

  found
}

fn Audit.check_offer(edit self, volunteer: VolunteerId, offer: Offer, now: Minute) {
  draft = offer.draft
  candidates = @candidates(draft, now)
  expect offer.id == TestId(@model.tests.size) and @wants_solver(draft, now)
  expect candidates.has(volunteer) and not @is_busy(volunteer)
  expected = @model.choose(draft, candidates, now)
  expect expected is not none

  // Generated spoiler links can repeat, which upsets prices, but no price decides for a list.
  if @model.hunt.drafts[draft].preferred.any(named => named == volunteer or named == expected) {
    expect expected == volunteer
  }

  // A last fresh solver is used only when there's nobody else.
  if @model.is_last_needed(draft, volunteer, now) { expect candidates == [volunteer] }
  if @model.is_last(draft, volunteer, now) {
    expect candidates.all(other => @model.is_last(draft, other, now))
  }

  // A further test never spoils the only fresh person who has hours for an untried draft.
  if @model.finished_or_under_way(draft) > 0 {
    for id: DraftId, other in @model.hunt.drafts {
      is_untried = @model.finished_or_under_way(id) == 0 and not @model.is_replaced(id, now)
      if is_untried and @model.reveals(draft, other.puzzle) {
        expect @model.fresh_with_hours(id, now) != [volunteer]
      }
    }
  }

  if not @is_owed_first_test(draft, now) { @check_first_tests_are_out(now) }

  @model.tests.push(Test { draft, volunteer, sent_at: now, status: :under_way })
  @last_word.push(now)
  @checked_in_at[volunteer] = none
  @excused.clear()
}

fn Audit.is_owed_first_test(self, draft: DraftId, now: Minute) -> Bool {
  puzzle = @model.hunt.drafts[draft].puzzle
  @wants_solver(draft, now)
    and @model.finished_or_under_way(draft) == 0
    and @model.hunt.puzzles[puzzle].gives_away.all(other => other == puzzle)
}

fn Audit.spare_candidates(self, draft: DraftId, now: Minute) -> List<VolunteerId> {
  @candidates(draft, now).filter(volunteer => {
    not @model.is_last(draft, volunteer, now) and not @model.is_reserved(draft, volunteer, now)
  })
}

// No further test, and no spoiler, goes out while someone spare could take a first test that's
// owed.
fn Audit.check_first_tests_are_out(self, now: Minute) {
  for draft: DraftId, _ in @model.hunt.drafts {
    if @is_owed_first_test(draft, now) { expect @spare_candidates(draft, now) == [] }
  }
}

fn Audit.check_nobody_is_spare(self, now: Minute) {
  for draft: DraftId, _ in @model.hunt.drafts {
    if @wants_solver(draft, now) { expect @spare_candidates(draft, now) == [] }
  }
}

// A test that's new, handed back or unanswered waits only if everyone who could take it is being
// saved. The model is slow, so an excuse lasts an hour unless the tests or the candidates change.
fn Audit.check_waiting_drafts(edit self, now: Minute) {
  for number in 0..@model.hunt.drafts.size {
    draft = DraftId(number)
    if not @wants_solver(draft, now) { continue }
    candidates = @candidates(draft, now)
    if candidates.is_empty() { continue }
    if @excused.get(draft) is some((same, at)) and same == candidates and now - at < 60 { continue }

    expect @model.choose(draft, candidates, now) is none
    @excused[draft] = (candidates, now)
  }
}
