// Whole hunts, with every device acting at once. The checks go by what really happened, and use
// none of the code's own rules.
import ./audit { audit_assignments }
import ./calendar { Shift }
import ./hunt { Draft, DraftId, Positive, PuzzleId, Telling }
import ./ledger { Ledger, Status }
import ./model { Model }
import ./samples {
  ana, bo, daily, draft_of, is_within_hours, maze, meta, random_hunt, random_sparse_hunt, rebus,
  small_hunt, with_preferences, with_tellings,
}
import ./spoilers { Cause, Spoiling, who_is_spoiled }

data Entry { at: Minute, volunteer: VolunteerId, offer: Offer }

data History {
  first_sent: List<Entry> = [],
  received: List<Entry> = [],
  acceptable: List<Entry> = [],
  started: List<Entry> = [],
  solved: List<Entry> = [],
}

fn reveals_to(hunt: Hunt, entry: Entry, volunteer: VolunteerId, puzzle: PuzzleId) -> Bool {
  seen = hunt.drafts[entry.offer.draft].puzzle
  entry.volunteer == volunteer and (seen == puzzle or hunt.puzzles[seen].gives_away.has(puzzle))
}

fn History.check_event(edit self, hunt: Hunt, at: Minute, volunteer: VolunteerId, event: Event) {
  // Repeating an offer asks for the test again.
  if event is :sent(_) { expect is_within_hours(hunt.volunteers[volunteer], at) }

  // Nobody is offered or accepts a puzzle from the minute that they're told it, or finishes it
  // later.
  if event is :sent(offer) | :started(offer) | :solved(offer)
      and Model { hunt }.told_at(volunteer, hunt.drafts[offer.draft].puzzle) is some(told) {
    expect offer.due <= told and (at < told or (at == told and event is :solved(_)))
  }

  match event {
    :sent(offer) => if @first_sent.all(
      entry => entry.offer != offer or entry.volunteer != volunteer
    ) {
      draft = hunt.drafts[offer.draft]
      expect not @first_sent.any(entry => reveals_to(hunt, entry, volunteer, draft.puzzle))
      expect draft.ready_at <= at and at + draft.minutes <= offer.due <= Int(hunt.days) * 1440
      for minute in at..offer.due { expect is_within_hours(hunt.volunteers[volunteer], minute) }
      @first_sent.push(Entry { at, volunteer, offer })
    }
    :received(offer) => {
      is_newest = @received.all(entry => entry.volunteer != volunteer or entry.offer.id < offer.id)
      if is_newest and at < offer.due { @acceptable.push(Entry { at, volunteer, offer }) }
      @received.push(Entry { at, volunteer, offer })
    }
    :started(offer) => {
      expect is_within_hours(hunt.volunteers[volunteer], at)
      @started.push(Entry { at, volunteer, offer })
    }
    :solved(offer) => {
      puzzle = hunt.drafts[offer.draft].puzzle
      expect @received.all(
        entry => entry.offer == offer or not reveals_to(hunt, entry, volunteer, puzzle)
      )
      expect @solved.all(entry => entry.offer != offer) and at <= offer.due
      expect @started.any(entry => entry.offer == offer)
      @solved.push(Entry { at, volunteer, offer })
    }
    :told(_) | :went_silent | :came_back | :heard(_) | :recorded(_, _) => {}
  }
}

// Each person's causes are gone through in the order that settles a tie, and only an earlier one
// displaces another.
fn History.first_causes(self, hunt: Hunt, puzzle: PuzzleId) -> List<Spoiling> {
  var rows = List<Spoiling>()
  for volunteer: VolunteerId, _ in hunt.volunteers {
    var since = hunt.end(), cause: Cause? = none
    for source: PuzzleId, known in hunt.puzzles {
      if source != puzzle and not known.gives_away.has(puzzle) { continue }
      for entry in hunt.tellings {
        if entry.puzzle == source and entry.volunteer == volunteer and entry.at < since {
          since = entry.at
          cause = :told(source)
        }
      }
    }

    for entry in @first_sent {
      if reveals_to(hunt, entry, volunteer, puzzle) and entry.at < since {
        since = entry.at
        cause = :sent(entry.offer.draft)
      }
    }

    if cause is some(first) { rows.push(Spoiling { volunteer, since, cause: first }) }
  }

  rows
}

// Runs a hunt, checks the rules as it goes and at its end, and returns the coordinator's ledger.
fn audited_run(hunt: Hunt, conditions: Conditions, seed: Int) -> Ledger {
  var history = History {}, events = List<(Minute, VolunteerId, Event)>()
  ended = run(hunt, conditions, seed, (at, volunteer, event) => {
    history.check_event(hunt, at, volunteer, event)
    events.push((at, volunteer, event))
  })

  expect history.started == history.acceptable

  ledger = ended.coordinator.ledger
  expect ledger.tests == audit_assignments(hunt, events)
  for draft: DraftId, _ in hunt.drafts {
    expect ledger.finished[draft] == history.solved.count(entry => entry.offer.draft == draft)
  }

  for puzzle: PuzzleId, _ in hunt.puzzles {
    fresh = fresh_after(hunt, history.first_sent, puzzle)
      .filter(volunteer => Model { hunt }.told_at(volunteer, puzzle) is none)
    expect ledger.fresh_solvers(puzzle, hunt.end()) == fresh
      and ledger.fresh_count(puzzle, hunt.end()) == fresh.size
    spoiled = who_is_spoiled(ledger, puzzle)
    expect spoiled == history.first_causes(hunt, puzzle)
    expect spoiled.size + fresh.size == hunt.volunteers.size
      and not spoiled.any(row => fresh.has(row.volunteer))
  }

  ledger
}

// A one-day hunt with a small panel that's always there. Such a panel is soon down to its last
// fresh solvers, and often has a choice between them.
fn always_there_hunt(edit rng: Rng) -> Hunt {
  volunteers = small_hunt(rng.between(2, 4)).volunteers
  Hunt { ..random_hunt(edit rng, max_days: 1), volunteers }
}

fn random_conditions(edit rng: Rng) -> Conditions {
  faults = Faults {
    loss: rng.below(80),
    duplication: rng.below(101),
    max_delay: Positive(1 << rng.below(9)),
  }

  Conditions { faults, silence: rng.below(50), abandonment: rng.below(60) }
}

test "the rules hold in any hunt, under any conditions" (seed: u32) {
  set_time_limit(120s)
  var rng = random.new(seed)
  hunt = random_hunt(edit rng, max_days: 3)
  _ = audited_run(hunt, random_conditions(edit rng), seed)
}

test "the rules hold for a small panel that's always there, under any conditions" (seed: u32) {
  set_time_limit(120s)
  var rng = random.new(seed)
  for _ in 0..5 {
    hunt = always_there_hunt(edit rng)
    _ = audited_run(hunt, random_conditions(edit rng), seed)
  }
}

test "the rules hold when few people have hours for each revision, under any conditions" (
  seed: u32,
) {
  set_time_limit(120s)
  var rng = random.new(seed)
  for conditions in [Conditions {}, Conditions { abandonment: 30 }, random_conditions(edit rng)] {
    _ = audited_run(random_sparse_hunt(edit rng), conditions, seed)
  }
}

test "the rules hold when people are told answers, under any conditions" (seed: u32) {
  set_time_limit(120s)
  var rng = random.new(seed)
  always_there = always_there_hunt(edit rng)
  for hunt in [always_there, random_hunt(edit rng, max_days: 2), random_sparse_hunt(edit rng)] {
    conditions = if rng.below(3) == 0 { Conditions {} } else { random_conditions(edit rng) }
    _ = audited_run(with_tellings(hunt, edit rng), conditions, seed)
  }
}

test "the rules hold when drafts prefer testers, under any conditions" (seed: u32) {
  set_time_limit(120s)
  var rng = random.new(seed)
  always_there = always_there_hunt(edit rng)
  sparse = with_tellings(random_sparse_hunt(edit rng), edit rng)
  for hunt in [always_there, random_hunt(edit rng, max_days: 2), sparse] {
    conditions = if rng.below(3) == 0 { Conditions {} } else { random_conditions(edit rng) }
    _ = audited_run(with_preferences(hunt, edit rng), conditions, seed)
  }
}

test "the rules hold when drafts that are ready together compete for a panel" (seed: u32) {
  set_time_limit(120s)
  var rng = random.new(seed)
  for conditions in [Conditions {}, Conditions { abandonment: 30 }, random_conditions(edit rng)] {
    var hunt = always_there_hunt(edit rng)
    for edit draft in hunt.drafts { draft.ready_at = draft.revision * 400 }
    for edit puzzle in hunt.puzzles { puzzle.gives_away.truncate(rng.below(2)) }
    _ = audited_run(hunt, conditions, seed)
  }
}

// Ana's check-in takes up to 20 minutes, and so do her offer and her result.
test "a test counts if it's finished in the minute that its solver is told, and not a minute later" {
  var hunt = Hunt {
    ..small_hunt(1),
    days: 1,
    drafts: [Draft { ..draft_of(maze, ready_at: 60), minutes: 1 }],
  }

  conditions = Conditions { faults: Faults { max_delay: 20 } }
  seed = each(0..10)
  var solved_at: Minute? = none
  _ = run(hunt, conditions, seed, (at, _, event) => {
    if event is :solved(_) { solved_at = at }
  })

  at = solved_at else panic("there's time for the test")
  hunt.tellings = [Telling { puzzle: meta, volunteer: ana, at }]
  expect audited_run(hunt, conditions, seed).finished.items == [1]
  hunt.tellings[0].at -= 1
  expect audited_run(hunt, conditions, seed).tests.map(sent => sent.status) == [Status.handed_back]
}

fn fresh_after(hunt: Hunt, sent: [Entry], puzzle: PuzzleId) -> List<VolunteerId> {
  List
    .filled_by(hunt.volunteers.size, number => VolunteerId(number))
    .filter(volunteer => not sent.any(entry => reveals_to(hunt, entry, volunteer, puzzle)))
}

fn is_last_after(hunt: Hunt, sent: [Entry], volunteer: VolunteerId, puzzle: PuzzleId) -> Bool {
  (hunt.puzzles[puzzle].gives_away + [puzzle]).any(
    lost => fresh_after(hunt, sent, lost) == [volunteer]
  )
}

// Only the hours that the editors entered count here. Being busy or unheard of is no excuse.
fn audit_last_solvers(hunt: Hunt, conditions: Conditions, seed: Int) {
  var sent = List<Entry>()
  _ = run(hunt, conditions, seed, (at, volunteer, event) => {
    if event is :sent(offer) and sent.all(entry => entry.offer != offer) {
      sent.push(Entry { at, volunteer, offer })
    }
  })

  sent.sort_by(entry => Int(entry.offer.id))
  for position, entry in sent {
    earlier = sent[..position]
    draft = hunt.drafts[entry.offer.draft]
    if not is_last_after(hunt, earlier, entry.volunteer, draft.puzzle) { continue }

    minutes = List.filled_by(draft.minutes, offset => entry.at + offset)
    for other in fresh_after(hunt, earlier, draft.puzzle) {
      has_time = minutes.all(minute => is_within_hours(hunt.volunteers[other], minute))
      expect not has_time or is_last_after(hunt, earlier, other, draft.puzzle)
    }
  }
}

// Few hunts offer this choice, so each run tries several, with a small panel that's always there.
test "a last fresh solver is never used while someone who isn't one has hours for the test" (
  seed: u32,
) {
  set_time_limit(120s)
  var rng = random.new(seed)
  for conditions in [Conditions { abandonment: 30 }, random_conditions(edit rng)] {
    audit_last_solvers(random_hunt(edit rng, max_days: 3), conditions, seed)
    for _ in 0..10 {
      audit_last_solvers(always_there_hunt(edit rng), conditions, seed)
    }
  }
}

test "the rules hold at the extremes" {
  faults = Faults { loss: each(0, 100), duplication: each(0, 100), max_delay: each(1, 5000) }
  _ = audited_run(
    small_hunt(3),
    Conditions { faults, silence: each(0, 100), abandonment: each(0, 100) },
    1,
  )
}

test "when nothing goes wrong, nobody's freshness is wasted" (seed: u32) {
  ledger = audited_run(small_hunt(4), Conditions {}, seed)
  expect ledger.finished.items == [1, 1, 1] and ledger.tests.size == 3
}

test "work is reassigned until it's done or nobody fresh is left" (seed: u32) {
  faults = Faults { loss: 40, duplication: 20, max_delay: 20 }
  hunt = small_hunt(4)
  ledger = audited_run(hunt, Conditions { faults, silence: 20, abandonment: 50 }, seed)
  for id: DraftId, draft in hunt.drafts {
    expect ledger.finished[id] >= 1 or ledger.fresh_count(draft.puzzle, hunt.end()) == 0
  }
}

// The drafts are ready by the second morning or never, so there's time for every test.
test "saving people never leaves a latest draft untested while someone could try it" (seed: u32) {
  set_time_limit(120s)
  var rng = random.new(seed)
  rough = Conditions { faults: Faults { loss: 20, max_delay: 10 }, silence: 5, abandonment: 30 }
  for round in 0..10 {
    var hunt = Hunt { ..always_there_hunt(edit rng), days: 3 }
    for edit draft in hunt.drafts {
      if rng.below(3) == 0 { draft.ready_at = 3 * 1440 }
    }

    // Most rounds have a perfect network, since a device that drops out can end a deadlock.
    conditions = if round < 2 { rough } else { Conditions { abandonment: 30 } }
    ended = run(hunt, conditions, seed, (_, _, _) => {})
    model = Model { hunt, tests: ended.coordinator.ledger.tests }
    for id: DraftId, draft in hunt.drafts {
      if draft.ready_at >= hunt.end() or model.finished_or_under_way(id) > 0 { continue }
      if model.is_replaced(id, hunt.end()) { continue }

      // The spec lets nobody be used if several are left, and each is a draft's last fresh solver.
      fresh = model.fresh(draft.puzzle, hunt.end())
      expect fresh.size != 1
        and fresh.all(volunteer => model.is_last_needed(id, volunteer, hunt.end()))
    }
  }
}

// After day 1, Bo is Maze's last fresh solver, and Ana and Cy are reserved for Rebus's revisions.
test "a spoiler is tested even if everyone is being saved for something" {
  var hunt = small_hunt(3)
  hunt.puzzles[meta].gives_away = [maze, rebus]
  hunt.drafts = [
    draft_of(maze, tests_wanted: 2),
    draft_of(rebus),
    draft_of(meta, ready_at: 1440),
    draft_of(rebus, 2, ready_at: 9000),
    draft_of(rebus, 3, ready_at: 9000),
  ]

  ledger = audited_run(hunt, Conditions {}, 1)
  expect ledger.finished.items == [2, 1, 1, 0, 0] and ledger.fresh_count(maze, hunt.end()) == 1
}

test "a test that everyone abandons goes round the whole panel once" {
  hunt = Hunt { ..small_hunt(4), drafts: [draft_of(maze)] }
  ledger = audited_run(hunt, Conditions { abandonment: 100 }, 1)
  expect ledger.tests.map(sent => sent.status) == List.filled(4, Status.handed_back)
}

test "a first draft that wants the whole panel still leaves someone for its revision" {
  drafts: List<Draft> = [draft_of(maze, tests_wanted: 4), draft_of(maze, 2, ready_at: 2000)]
  expect audited_run(Hunt { ..small_hunt(4), drafts }, Conditions {}, 1).finished.items == [3, 1]
}

// Maze wants two long tests. Bo does one on day 1, which leaves Ana as its last fresh solver. She
// has time for it on day 3, but on day 2, when Meta is ready, only for something shorter.
fn maze_waits_for_ana() -> Hunt {
  var hunt = Hunt { ..small_hunt(2), days: 3 }
  hunt.drafts = [
    Draft { ..draft_of(maze, tests_wanted: 2), minutes: 180 },
    draft_of(meta, ready_at: 1440),
  ]

  hunt.volunteers[bo].hours = [daily(600, 900)]
  hunt.volunteers[ana].hours = [
    Shift { ..daily(600, 720), days: [2] },
    Shift { ..daily(600, 900), days: [3] },
  ]

  hunt
}

test "a last fresh solver isn't used because the other volunteer was just given something else" {
  var hunt = maze_waits_for_ana()
  hunt.drafts.push(draft_of(rebus, ready_at: 1440))
  expect audited_run(hunt, Conditions {}, 1).finished.items == [2, 1, 1]
}

test "a last fresh solver isn't used because the other volunteer's check-ins were lost" {
  ledger =
    audited_run(maze_waits_for_ana(), Conditions { faults: Faults { loss: 50 } }, each(0..20))
  expect ledger.tests.first_where(sent => sent.draft == DraftId(1))?.volunteer == bo
}
