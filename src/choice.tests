import random { Rng }
import ./calendar { Shift }
import ./hunt { Hunt, Positive, Puzzle, Telling }
import ./ledger { Status }
import ./model { Model }
import ./samples {
  ana, bo, cy, daily, di, draft_of, maze, maze_v1, meta, meta_v1, random_hunt, random_sparse_hunt,
  rebus, rebus_v1, small_hunt, with_preferences, with_tellings,
}

fn Ledger.waste(edit self, draft: DraftId, volunteer: VolunteerId) {
  @update(@open(draft, volunteer, 0), :handed_back)
}

fn Ledger.finish(edit self, draft: DraftId, volunteer: VolunteerId) {
  @update(@open(draft, volunteer, 0), :finished)
}

test "nobody is chosen if nobody is available" {
  expect choose(Ledger(small_hunt(2)), maze_v1, [], 0) is none
}

test "a spoiler goes to someone who already knows what it gives away" {
  var ledger = Ledger(small_hunt(4))
  ledger.finish(rebus_v1, ana)
  ledger.finish(maze_v1, cy)
  expect choose(ledger, meta_v1, [ana, bo, cy, di], 0) == cy
}

test "in a tie, the volunteer who has seen least is saved" {
  var ledger = Ledger(small_hunt(3))
  ledger.finish(maze_v1, bo)
  expect choose(ledger, rebus_v1, [ana, bo, cy], 0) == bo
}

test "a draft gets its own last fresh solver" {
  var ledger = Ledger(small_hunt(2))
  ledger.waste(maze_v1, bo)
  expect choose(ledger, maze_v1, [ana], 0) == ana
}

test "a spoiler takes a draft's last fresh solver only once nobody else has hours for it" {
  var hunt = small_hunt(2)
  hunt.volunteers[bo].hours = [daily(600, 660)]
  var ledger = Ledger(hunt)
  ledger.waste(maze_v1, bo)
  expect choose(ledger, meta_v1, [ana, bo], 600) == bo
  expect choose(ledger, meta_v1, [ana], 1440 + 600) is none
  expect choose(ledger, meta_v1, [ana], 1440 + 601) == ana
}

test "a spoiler doesn't wait for later hours to keep a last fresh solver who isn't reserved" {
  var hunt = small_hunt(2)
  hunt.drafts[maze_v1].tests_wanted = 2
  hunt.volunteers[bo].hours = [daily(18 * 60, 20 * 60)]
  var ledger = Ledger(hunt)
  ledger.finish(maze_v1, bo)
  expect choose(ledger, meta_v1, [ana], 17 * 60) == ana
}

test "someone is a last fresh solver from the minute that the only other is told the answer" {
  var hunt = small_hunt(2)
  hunt.drafts = [draft_of(meta)]
  hunt.tellings = [Telling { puzzle: maze, volunteer: bo, at: 600 }]
  expect choose(Ledger(hunt), DraftId(0), [ana], 599) == ana
  expect choose(Ledger(hunt), DraftId(0), [ana], 600) is none
}

test "a last fresh solver isn't kept for the sake of someone who'd be told before finishing" {
  var hunt = Hunt { ..small_hunt(2), drafts: [draft_of(meta)] }
  hunt.tellings = [
    Telling { puzzle: maze, volunteer: bo, at: 0 },
    Telling { puzzle: meta, volunteer: bo, at: 660 },
  ]

  expect choose(Ledger(hunt), DraftId(0), [ana], 600) is none
  expect choose(Ledger(hunt), DraftId(0), [ana], 601) == ana
}

test "someone who's to be told an answer can't be the one saved for a draft after the last day" {
  var hunt = small_hunt(3)
  hunt.drafts = [draft_of(maze, tests_wanted: 3), draft_of(maze, 2, ready_at: hunt.end())]
  hunt.tellings = [Telling { puzzle: maze, volunteer: cy, at: hunt.end() - 1 }]
  var ledger = Ledger(hunt)
  ledger.finish(maze_v1, ana)
  expect choose(ledger, maze_v1, [bo], 0) is none
  expect choose(ledger, maze_v1, [bo, cy], 0) == cy
}

test "a spoiler doesn't wait for its puzzle to be ready" {
  var hunt = small_hunt(1)
  hunt.drafts[maze_v1].ready_at = 1
  expect choose(Ledger(hunt), meta_v1, [ana], 0) == ana
}

test "a spoiler waits if it has to choose between the last solvers of two unfinished drafts" {
  var hunt = small_hunt(2)
  hunt.puzzles[meta].gives_away = [maze, rebus]
  var ledger = Ledger(hunt)
  ledger.waste(maze_v1, bo)
  ledger.waste(rebus_v1, ana)
  expect choose(ledger, meta_v1, [ana, bo], 0) is none
  ledger.finish(rebus_v1, bo)
  expect choose(ledger, meta_v1, [ana, bo], 0) == bo
}

test "a spoiler doesn't wait for puzzles that have had all their tests" {
  var hunt = small_hunt(2)
  hunt.puzzles[meta].gives_away = [maze, rebus]
  var ledger = Ledger(hunt)
  ledger.finish(maze_v1, bo)
  ledger.finish(rebus_v1, ana)
  expect choose(ledger, meta_v1, [ana, bo], 0) == ana
}

test "a replaced draft needs no tests, so a spoiler doesn't wait for it" {
  var hunt = small_hunt(3)
  hunt.puzzles[meta].gives_away = [maze, rebus]
  hunt.drafts.push(draft_of(rebus, 2, ready_at: 1000))
  hunt.volunteers[cy].hours = []
  var ledger = Ledger(hunt)
  for volunteer in [bo, cy] { ledger.waste(maze_v1, volunteer) }
  ledger.waste(rebus_v1, ana)
  ledger.finish(DraftId(3), cy)
  expect choose(ledger, meta_v1, [ana, bo], 999) is none
  expect choose(ledger, meta_v1, [ana, bo], 1000) == bo
}

test "a draft's further tests leave one fresh solver for each later revision" {
  var hunt = small_hunt(4)
  hunt.drafts[maze_v1].tests_wanted = 4
  hunt.drafts += [draft_of(maze, 2, ready_at: 1000), draft_of(maze, 3, ready_at: 2000)]
  var ledger = Ledger(hunt)
  ledger.finish(maze_v1, ana)
  expect choose(ledger, maze_v1, [bo, cy, di], 0) == bo
  ledger.finish(maze_v1, bo)
  expect choose(ledger, maze_v1, [cy, di], 0) is none
}

test "a spoiler's further tests leave one fresh solver for each draft that it gives away" {
  var hunt = small_hunt(4)
  hunt.drafts[meta_v1].tests_wanted = 4
  hunt.drafts.push(draft_of(maze, 2, ready_at: 1000))
  var ledger = Ledger(hunt)
  ledger.finish(meta_v1, ana)
  expect choose(ledger, meta_v1, [bo, cy, di], 0) == bo
  ledger.finish(meta_v1, bo)
  expect choose(ledger, meta_v1, [cy, di], 0) is none
}

test "a first test waits for a stand-in who could finish it within a week, and no longer" {
  var hunt = small_hunt(3)
  hunt.days = 10
  hunt.drafts.push(draft_of(maze, 2, ready_at: 1000))
  hunt.volunteers[cy].hours = [Shift { ..daily(600, 660), days: [8] }]
  var ledger = Ledger(hunt)
  ledger.waste(maze_v1, cy)
  expect choose(ledger, meta_v1, [ana, bo], 660) is none
  expect choose(ledger, meta_v1, [ana, bo], 659) == ana
}

test "a first test doesn't wait for a stand-in who could only start after its draft is replaced" {
  var hunt = Hunt { ..small_hunt(2), drafts: [draft_of(maze), draft_of(maze, 2, ready_at: 660)] }
  hunt.drafts[1].minutes = 120
  hunt.volunteers[bo].hours = [daily(659, 719)]
  expect choose(Ledger(hunt), maze_v1, [ana], 0) is none
  hunt.volunteers[bo].hours = [daily(660, 720)]
  expect choose(Ledger(hunt), maze_v1, [ana], 0) == ana
}

test "a solver is reserved from the minute that nobody else could still start the draft" {
  var hunt = small_hunt(3)
  hunt.drafts[meta_v1].tests_wanted = 2
  hunt.volunteers[bo].hours = [Shift { ..daily(600, 720), days: [1] }]
  var ledger = Ledger(hunt)
  ledger.finish(meta_v1, cy)
  expect choose(ledger, meta_v1, [ana], 660) == ana
  expect choose(ledger, meta_v1, [ana], 661) is none
}

// Meta gives away Maze and Rebus. Ana would lose only Maze by it, and Bo only Rebus.
fn maze_or_rebus(maze_tests: Positive, rebus_tests: Positive) -> Ledger {
  var hunt = small_hunt(4)
  hunt.puzzles[meta].gives_away = [maze, rebus]
  hunt.drafts[maze_v1].tests_wanted = maze_tests
  hunt.drafts[rebus_v1].tests_wanted = rebus_tests
  var ledger = Ledger(hunt)
  ledger.waste(rebus_v1, ana)
  ledger.waste(maze_v1, bo)
  ledger
}

test "a spoiler spends the freshness that fewer tests need" {
  expect choose(maze_or_rebus(2, 1), meta_v1, [ana, bo], 0) == bo
  expect choose(maze_or_rebus(1, 2), meta_v1, [bo, ana], 0) == ana
}

test "a spoiler spends the freshness that more people have" {
  var ledger = maze_or_rebus(1, 1)
  ledger.waste(maze_v1, cy)
  expect choose(ledger, meta_v1, [ana, bo], 0) == bo
}

test "a spoiler goes to someone who's to be told what it gives away, if that's in the hunt" {
  var hunt = small_hunt(3)
  hunt.tellings = [Telling { puzzle: maze, volunteer: bo, at: hunt.end() - 1 }]
  expect choose(Ledger(hunt), meta_v1, [ana, bo], 0) == bo
  hunt.tellings[0].at += 1
  expect choose(Ledger(hunt), meta_v1, [ana, bo], 0) == ana
}

test "a last fresh solver is saved, even if the test would cost them nothing" {
  var hunt = small_hunt(2)
  hunt.tellings = [
    Telling { puzzle: maze, volunteer: bo, at: 0 },
    Telling { puzzle: meta, volunteer: ana, at: 600 },
  ]

  expect choose(Ledger(hunt), meta_v1, [ana, bo], 0) == bo
}

const knots = PuzzleId(3)
const knots_v1 = DraftId(3)

// Meta gives away Maze, Rebus and Knots.
fn hunt_with_knots(panel_size: Size) -> Hunt {
  var hunt = small_hunt(panel_size)
  hunt.puzzles.push(Puzzle { name: "Knots", gives_away: [] })
  hunt.puzzles[meta].gives_away = [maze, rebus, knots]
  hunt.drafts.push(draft_of(knots))
  hunt
}

// Ana would lose 2/3 + 3/3, and Bo 5/3.
test "prices that are equal tie, however their sums are rounded" {
  var hunt = hunt_with_knots(4)
  hunt.drafts[rebus_v1].tests_wanted = 2
  hunt.drafts[knots_v1].tests_wanted = 4
  var ledger = Ledger(hunt)
  ledger.waste(knots_v1, ana)
  ledger.waste(maze_v1, bo)
  ledger.waste(rebus_v1, bo)
  expect choose(ledger, meta_v1, [ana, bo], 0) == bo
}

// Bo is the last fresh solver of Maze, which has had its test. Ana and Cy are reserved for the two
// drafts of Knots.
fn with_everyone_saved(take hunt: Hunt) -> Ledger {
  require hunt.volunteers.size == 3

  hunt.drafts.push(draft_of(knots, 2, ready_at: 1000))
  var ledger = Ledger(hunt)
  ledger.finish(maze_v1, ana)
  ledger.finish(maze_v1, cy)
  ledger.waste(knots_v1, bo)
  ledger
}

test "a first test takes a reserved solver, whether or not a last fresh solver is here" {
  ledger = with_everyone_saved(hunt_with_knots(3))
  expect choose(ledger, meta_v1, [ana, cy], 0) == ana
  expect choose(ledger, meta_v1, [ana, bo, cy], 0) == ana
}

test "a last fresh solver is used only once the test no longer fits in anyone else's hours" {
  var hunt = hunt_with_knots(3)
  for other in [ana, cy] { hunt.volunteers[other].hours = [daily(0, 60)] }
  ledger = with_everyone_saved(hunt)
  expect choose(ledger, meta_v1, [bo], 0) is none
  expect choose(ledger, meta_v1, [bo], 1) == bo
}

// Ana is the last for Rebus, and Bo, whose price is higher, for Maze and three more puzzles.
test "of two last fresh solvers, the one who isn't reserved as well is used" {
  var hunt = hunt_with_knots(3)
  hunt.volunteers[cy].hours = []
  for name in ["Cipher", "Riddle", "Anagram"] {
    extra = PuzzleId(hunt.puzzles.size)
    hunt.puzzles.push(Puzzle { name, gives_away: [] })
    for spoiler in [maze, meta] { hunt.puzzles[spoiler].gives_away.push(extra) }
  }

  var ledger = with_everyone_saved(hunt)
  ledger.finish(rebus_v1, bo)
  ledger.finish(rebus_v1, cy)
  expect choose(ledger, meta_v1, [ana, bo], 0) == bo
  expect choose(ledger, meta_v1, [ana], 0) is none
}

test "the first preferred person who's available is chosen, though another has seen more or loses less" {
  var hunt = small_hunt(4)
  hunt.drafts[meta_v1].preferred = [di, cy, bo]
  var ledger = Ledger(hunt)
  ledger.finish(each(maze_v1, rebus_v1), bo)
  expect choose(ledger, meta_v1, [ana, bo, cy], 0) == cy
}

test "if nobody preferred is available, the choice is the usual one" {
  var hunt = small_hunt(4)
  hunt.drafts[meta_v1].preferred = [di]
  var ledger = Ledger(hunt)
  ledger.finish(maze_v1, cy)
  expect choose(ledger, meta_v1, [ana, bo, cy], 0) == cy
}

test "a last fresh solver is saved, even if the draft prefers them" {
  var hunt = small_hunt(3)
  hunt.drafts[maze_v1].tests_wanted = each(2, 3)
  hunt.drafts[meta_v1].preferred = [ana, cy]
  var ledger = Ledger(hunt)
  for volunteer in [bo, cy] { ledger.finish(maze_v1, volunteer) }
  expect choose(ledger, meta_v1, [ana, bo, cy], 0) == cy
  expect choose(ledger, meta_v1, [ana, bo], 0) == bo
  expect choose(ledger, meta_v1, [ana], 0) is none
}

test "the only solver with hours for a revision is saved, even if the draft prefers them" {
  var hunt = small_hunt(3)
  hunt.drafts = [draft_of(maze, tests_wanted: 3), draft_of(maze, 2, ready_at: 1440)]
  hunt.drafts[maze_v1].preferred = [ana, cy]
  for other in [bo, cy] { hunt.volunteers[other].hours[0].days = [1] }
  var ledger = Ledger(hunt)
  expect choose(ledger, maze_v1, [ana, bo, cy], 0) == cy
  ledger.finish(maze_v1, cy)
  expect choose(ledger, maze_v1, [ana, bo], 0) == bo
  ledger.finish(maze_v1, bo)
  expect choose(ledger, maze_v1, [ana], 0) is none
}

test "when a reserved solver has to be used, it's the one that the draft prefers" {
  var hunt = hunt_with_knots(3)
  hunt.drafts[meta_v1].preferred = [bo, cy]
  expect choose(with_everyone_saved(hunt), meta_v1, [ana, bo, cy], 0) == cy
}

test "a list settles a tie between last fresh solvers only if their puzzles have had their tests" {
  var hunt = small_hunt(2)
  hunt.puzzles[meta].gives_away = [maze, rebus]
  hunt.drafts[meta_v1].preferred = [bo]
  var ledger = Ledger(hunt)
  tests = [ledger.open(maze_v1, bo, 0), ledger.open(rebus_v1, ana, 0)]
  expect choose(ledger, meta_v1, [ana, bo], 0) is none
  for id in tests { ledger.update(id, :finished) }
  expect choose(ledger, meta_v1, [ana, bo], 0) == bo
}

// The kinds of generated hunt that the choice is compared on.
type Variety = plain | sparse | told | preferring

fn Variety.two_hunts(self, edit rng: Rng) -> List<Hunt> {
  match self {
    :plain => [plain_hunt(edit rng), plain_hunt(edit rng)]
    :sparse => [random_sparse_hunt(edit rng), random_sparse_hunt(edit rng)]
    :told => [
      with_tellings(plain_hunt(edit rng), edit rng),
      with_tellings(random_sparse_hunt(edit rng), edit rng),
    ]
    :preferring => [
      with_preferences(plain_hunt(edit rng), edit rng),
      with_preferences(with_tellings(random_sparse_hunt(edit rng), edit rng), edit rng),
    ]
  }
}

// Few hunts offer a close choice, so each run goes through ten, a test at a time.
test "the choice agrees with a plain model, as a panel is used up" (seed: u32) {
  set_time_limit(120s)
  variety = each(Variety.all)
  var rng = random.new(seed)
  for _ in 0..5 {
    for hunt in variety.two_hunts(edit rng) {
      var ledger = Ledger(hunt)
      for _ in 0..hunt.drafts.size * 3 { compare_and_send(edit ledger, edit rng) }
    }
  }
}

test "a test waits with a list exactly if it would wait without one" (seed: u32) {
  set_time_limit(120s)
  var rng = random.new(seed)
  for hunt in [random_hunt(edit rng, max_days: 3), random_sparse_hunt(edit rng)] {
    var plain = Ledger(hunt), listed = Ledger(with_preferences(hunt, edit rng))
    for _ in 0..hunt.drafts.size * 3 {
      draft = DraftId(rng.below(hunt.drafts.size))
      now = rng.below(hunt.end())
      available = plain.fresh_solvers(hunt.drafts[draft].puzzle, now).filter(_ => rng.below(3) > 0)
      chosen = choose(listed, draft, available, now)
      expect (chosen is none) == (choose(plain, draft, available, now) is none)

      volunteer = chosen else continue
      plain.finish(draft, volunteer)
      listed.finish(draft, volunteer)
    }
  }
}

// Reading a hunt drops the links that repeat or lead back to their own puzzle, and prices rely on
// it.
fn plain_hunt(edit rng: Rng) -> Hunt {
  var hunt = random_hunt(edit rng, max_days: 12)
  for id: PuzzleId, edit puzzle in hunt.puzzles {
    puzzle.gives_away = Set.of(puzzle.gives_away).filter(target => target != id).keys()
  }

  hunt
}

fn compare_and_send(edit ledger: Ledger, edit rng: Rng) {
  model = Model { hunt: ledger.hunt, tests: ledger.tests }
  draft = DraftId(rng.below(model.hunt.drafts.size))
  now = rng.below(model.hunt.end())
  available = model.fresh(model.hunt.drafts[draft].puzzle, now).filter(_ => rng.below(3) > 0)
  expect choose(ledger, draft, available, now) == model.choose(draft, available, now)

  volunteer = rng.choice(available) else return
  ledger.update(ledger.open(draft, volunteer, now), Status.all[rng.below(Status.all.size)])
}
