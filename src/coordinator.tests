import ./hunt { Draft, PuzzleId, Telling }
import ./samples {
  ana, bo, cy, daily, di, draft_of, maze, maze_v1, meta, rebus, rebus_v1, small_hunt,
}

// Ana and Bo, with just Maze to test.
fn maze_hunt() -> Hunt { Hunt { ..small_hunt(2), drafts: [draft_of(maze)] } }

fn Coordinator.hear(edit self, from: VolunteerId, message: ToCoordinator, now: Minute) {
  _ = @receive(from, message, now)
}

// Has these volunteers check in, and returns who is then sent which draft, oldest test first.
fn Coordinator.offers_when_free(
  edit self,
  free: [VolunteerId],
  now: Minute,
) -> List<(VolunteerId, DraftId)> {
  for volunteer in free { @hear(volunteer, :free, now) }
  @tick(now).sorted_by(sent => Int(sent.1.id)).map(sent => (sent.0, sent.1.draft))
}

const anas_offer = Offer { id: TestId(0), draft: maze_v1, due: 90 }

fn after_offer_to_ana() -> Coordinator {
  var coordinator = Coordinator(maze_hunt())
  coordinator.hear(ana, :free, 0)
  expect coordinator.tick(0) == [(ana, anas_offer)]
  coordinator
}

test "nothing is offered to a device that hasn't checked in lately" {
  var coordinator = Coordinator(maze_hunt())
  expect coordinator.tick(0).is_empty()
  coordinator.hear(ana, :free, 1)
  expect coordinator.tick(16).is_empty()
}

test "a test waits until its draft is ready, and it fits in someone's hours" {
  var hunt = maze_hunt()
  hunt.drafts[maze_v1].ready_at = 600
  hunt.volunteers[ana].hours = [daily(0, 659)]
  hunt.volunteers[bo].hours = [daily(0, 660)]
  var coordinator = Coordinator(hunt)
  for volunteer in [ana, bo] { coordinator.hear(volunteer, :free, 599) }
  expect coordinator.tick(599).is_empty()
  expect coordinator.tick(600) == [(bo, Offer { id: TestId(0), draft: maze_v1, due: 660 })]
}

fn ana_is_told(puzzle: PuzzleId, at: Minute) -> Hunt {
  Hunt { ..maze_hunt(), tellings: [Telling { puzzle, volunteer: ana, at }] }
}

test "nobody is offered a puzzle once they're told it, or one that gives it away" {
  var coordinator = Coordinator(ana_is_told(each(maze, meta), 600))
  expect coordinator.offers_when_free([ana], each(600, 601)).is_empty()
}

test "a test is only offered if it would end by the minute that its solver is told the answer" {
  var in_time = Coordinator(ana_is_told(each(maze, meta), 600)), too_late = copy in_time
  expect in_time.offers_when_free([ana], 540) == [(ana, maze_v1)]
  expect too_late.offers_when_free([ana], 541).is_empty()
}

test "a test is due when its solver is told its answer, but not one that it gives away" {
  var hunt = ana_is_told(maze, 70)
  (puzzle, due) = each((maze, 70), (meta, 90))
  hunt.drafts = [draft_of(puzzle)]
  var coordinator = Coordinator(hunt)
  coordinator.hear(ana, :free, 0)
  expect coordinator.tick(0).map(sent => sent.1.due) == [due]
}

test "an unconfirmed offer isn't repeated once its volunteer is told the answer" {
  var hunt = ana_is_told(maze, 10)
  hunt.drafts[maze_v1].minutes = 8
  var coordinator = Coordinator(hunt)
  coordinator.hear(ana, :free, 0)
  expect [0, 5, 10, 15].map(now => coordinator.tick(now).size) == [1, 1, 0, 0]
}

test "an unconfirmed offer is repeated, then goes to someone else, and its volunteer stays spoiled" {
  var coordinator = after_offer_to_ana()
  expect coordinator.tick(24).is_empty()
  expect coordinator.tick(25) == [(ana, anas_offer)]
  expect coordinator.tick(30).is_empty()
  coordinator.hear(ana, :free, 31)
  expect coordinator.tick(31).is_empty()
  coordinator.hear(bo, :free, 32)
  expect coordinator.tick(32) == [(bo, Offer { id: TestId(1), draft: maze_v1, due: 122 })]
}

test "an unconfirmed offer isn't repeated once its volunteer's hours are over" {
  var hunt = maze_hunt()
  hunt.drafts[maze_v1].minutes = 8
  hunt.volunteers[ana].hours = [daily(0, 10)]
  var coordinator = Coordinator(hunt)
  coordinator.hear(ana, :free, 0)
  expect [0, 5, 10, 15].map(now => coordinator.tick(now).size) == [1, 1, 0, 0]
}

test "an accepted test lapses after half an hour of silence, and resumes when its device does" {
  var coordinator = after_offer_to_ana()
  coordinator.hear(ana, :working(anas_offer.id), 20)
  expect coordinator.tick(49).is_empty() and coordinator.ledger.under_way[maze_v1] == 1
  expect coordinator.tick(50).is_empty() and coordinator.ledger.under_way[maze_v1] == 0
  coordinator.hear(ana, :working(anas_offer.id), 55)
  coordinator.hear(bo, :free, 55)
  expect coordinator.tick(55).is_empty() and coordinator.ledger.is_fresh(bo, maze, 55)
}

test "a test that's handed back goes to someone else, despite stale news of it" {
  var coordinator = after_offer_to_ana()
  coordinator.hear(ana, :ended(anas_offer.id, :handed_back), 10)
  coordinator.hear(ana, :working(anas_offer.id), 10)
  for volunteer in [ana, bo] { coordinator.hear(volunteer, :free, 10) }
  expect coordinator.tick(10).map(sent => sent.0) == [bo]
}

test "a late result and its replacement count once each, and every copy gets a receipt" {
  var coordinator = after_offer_to_ana()
  coordinator.hear(bo, :free, 30)
  _ = coordinator.tick(30)
  for _ in 0..2 {
    expect coordinator.receive(bo, :ended(TestId(1), :finished), 50) == :receipt(TestId(1))
    expect coordinator.receive(ana, :ended(TestId(0), :finished), 50) == :receipt(TestId(0))
  }

  expect coordinator.ledger.finished[maze_v1] == 2
}

fn revised_at(minute: Minute) -> Hunt {
  Hunt { ..maze_hunt(), drafts: [draft_of(maze), draft_of(maze, 2, ready_at: minute)] }
}

test "a draft is replaced from the minute that its revision is ready, even if they're ready together" {
  (ready_at, now, draft) = each((600, 599, maze_v1), (600, 600, DraftId(1)), (0, 0, DraftId(1)))
  var coordinator = Coordinator(revised_at(ready_at))
  expect coordinator.offers_when_free([ana], now) == [(ana, draft)]
}

test "a replaced draft's offer is repeated, goes to nobody else when it lapses, and counts late" {
  var coordinator = Coordinator(Hunt { ..revised_at(1), volunteers: small_hunt(3).volunteers })
  coordinator.hear(ana, :free, 0)
  for now in [0, 5] { expect coordinator.tick(now) == [(ana, anas_offer)] }
  for volunteer in [bo, cy] { coordinator.hear(volunteer, :free, 30) }
  expect coordinator.tick(30).map(sent => (sent.0, sent.1.draft)) == [(bo, DraftId(1))]
  for _ in 0..2 {
    coordinator.hear(ana, :ended(anas_offer.id, :finished), 2000)
  }

  expect coordinator.ledger.finished.items == [1, 0]
}

test "a result for someone else's test, or an unknown one, is ignored" {
  var coordinator = after_offer_to_ana()
  expect coordinator.receive(bo, :ended(TestId(each(0, 9)), :finished), 5) is none
  expect coordinator.ledger.finished[maze_v1] == 0
}

// Maze and Meta give each other away, so Maze can come first. Bo and Cy are reserved, as the only
// two with hours for Meta v2, until Ana takes Meta v1. Ana's hours are too short for Maze.
test "someone who's freed by a later draft's offer gets an earlier draft in the same minute" {
  var hunt = small_hunt(4)
  hunt.puzzles[maze].gives_away = [meta]
  hunt.drafts = [
    draft_of(maze, tests_wanted: 2),
    Draft { ..draft_of(meta, ready_at: 10), minutes: 20 },
    draft_of(meta, 2, ready_at: 1440),
  ]

  hunt.volunteers[ana].hours = [daily(0, 30)]
  var coordinator = Coordinator(hunt)
  coordinator.hear(di, :free, 0)
  expect coordinator.tick(0).size == 1
  coordinator.hear(di, :working(TestId(0)), 1)
  for volunteer in [ana, bo] { coordinator.hear(volunteer, :free, 9) }
  expect coordinator.tick(9).is_empty()
  expect coordinator.tick(10).map(sent => (sent.0, sent.1.draft))
    == [(ana, DraftId(1)), (bo, maze_v1)]
}

test "a volunteer gets a puzzle before the one that gives it away" {
  var coordinator = Coordinator(Hunt { ..small_hunt(1), drafts: [draft_of(meta), draft_of(maze)] })
  coordinator.hear(ana, :free, 0)
  expect coordinator.tick(0).map(sent => sent.1.draft) == [DraftId(1)]
}

// Maze wants three tests, and comes before Rebus.
fn maze_and_rebus() -> Hunt {
  Hunt { ..small_hunt(4), drafts: [draft_of(maze, tests_wanted: 3), draft_of(rebus)] }
}

test "each untried draft is offered just one test before the further ones" {
  var hunt = maze_and_rebus()
  hunt.drafts[rebus_v1].tests_wanted = 2
  var coordinator = Coordinator(hunt)
  expect coordinator.offers_when_free([ana, bo, cy, di], 0)
    == [(ana, maze_v1), (bo, rebus_v1), (cy, maze_v1), (di, maze_v1)]
}

test "a spoiler's first test follows further tests, whichever puzzle it gives away" {
  var hunt = maze_and_rebus()
  hunt.puzzles[rebus].gives_away = [each(maze, meta)]
  var coordinator = Coordinator(hunt)
  expect coordinator.offers_when_free([ana, bo], 0) == [(ana, maze_v1), (bo, maze_v1)]
}

test "a draft whose only test was handed back comes before further tests again" {
  var coordinator = Coordinator(maze_and_rebus())
  expect coordinator.offers_when_free([ana, bo], 0) == [(ana, maze_v1), (bo, rebus_v1)]
  coordinator.hear(bo, :ended(TestId(1), :handed_back), 1)
  expect coordinator.offers_when_free([cy], 1) == [(cy, rebus_v1)]
}

test "a first test comes before further tests even if it takes its own last fresh solver" {
  var hunt = maze_and_rebus()
  hunt.tellings = [ana, cy, di].map(volunteer => Telling { puzzle: rebus, volunteer, at: 0 })
  var coordinator = Coordinator(hunt)
  expect coordinator.offers_when_free([ana, bo], 0) == [(ana, maze_v1), (bo, rebus_v1)]
}

test "a first test that has to wait doesn't hold up another draft's further tests" {
  var hunt = maze_and_rebus()
  hunt.drafts[rebus_v1].minutes = 120
  for volunteer in [ana, bo] { hunt.volunteers[volunteer].hours = [daily(0, 60)] }
  var coordinator = Coordinator(hunt)
  expect coordinator.offers_when_free([ana, bo], 0) == [(ana, maze_v1), (bo, maze_v1)]
}

fn maze_prefers(preferred: [VolunteerId]) -> Hunt {
  Hunt { ..small_hunt(4), drafts: [Draft { ..draft_of(maze), preferred }] }
}

test "a test doesn't wait for a preferred tester who's out of touch" {
  var coordinator = Coordinator(maze_prefers([bo]))
  coordinator.hear(bo, :free, 0)
  (now, solver) = each((14, bo), (15, ana))
  expect coordinator.offers_when_free([ana], now) == [(solver, maze_v1)]
}

test "a test doesn't wait for a preferred tester who's busy" {
  var hunt = maze_prefers([bo])
  hunt.drafts[maze_v1].ready_at = 1
  hunt.drafts.push(draft_of(rebus))
  var coordinator = Coordinator(hunt)
  expect coordinator.offers_when_free([bo], 0) == [(bo, rebus_v1)]
  expect coordinator.offers_when_free([ana, bo], 1) == [(ana, maze_v1)]
}

test "a preferred tester needs time for the test, before their hours end or they're told, and no more" {
  var hunt = maze_prefers([bo])
  if each(true, false) {
    hunt.volunteers[bo].hours = [daily(0, 60)]
  } else {
    hunt.tellings = [Telling { puzzle: meta, volunteer: bo, at: 60 }]
  }

  var coordinator = Coordinator(hunt)
  (now, solver) = each((0, bo), (1, ana))
  expect coordinator.offers_when_free([ana, bo], now) == [(solver, maze_v1)]
}

test "a test that lapses goes to the next person on its draft's list" {
  var coordinator = Coordinator(maze_prefers([di, cy]))
  expect coordinator.offers_when_free([ana, bo, cy, di], 0) == [(di, maze_v1)]
  expect coordinator.offers_when_free([ana, bo, cy, di], 30) == [(cy, maze_v1)]
}
