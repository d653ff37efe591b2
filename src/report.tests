import random { Rng }
import ./calendar { Day, Shift }
import ./hunt { Draft, Hunt, Volunteer, VolunteerId }
import ./model { Model }
import ./samples {
  ana, bo, cy, daily, draft_of, is_within_hours, maze, maze_v1, meta, meta_v1, random_sparse_hunt,
  rebus, small_hunt, with_tellings,
}

test "the report has finished tests, scarce puzzles and totals" {
  var ledger = Ledger(small_hunt(4))
  ledger.update(ledger.open(maze_v1, ana, 0), :lapsed)
  ledger.update(ledger.open(maze_v1, bo, 0), :handed_back)
  ledger.update(ledger.open(meta_v1, cy, 0), :finished)
  expect report(ledger) == """
    Completed tests
      Draft     Finished  Wanted  Tested by
      Maze v1          0       1  nobody
      Rebus v1         0       1  nobody
      Meta v1          1       1  Cy

    Running out of fresh solvers
      Puzzle  Fresh  Tests needed  Still fresh
      Maze        1             1  Di

    3 tests sent out: 1 finished, 1 handed back, 1 unanswered

    """
}

test "a draft is marked as replaced if it's short of tests, and a revision was ready before the end" {
  var hunt = small_hunt(2)
  hunt.drafts = [draft_of(maze), draft_of(maze, 2, ready_at: hunt.end())]
  expect not report(Ledger(hunt)).contains("(replaced)")

  hunt.drafts[1].ready_at -= 1
  var ledger = Ledger(hunt)
  expect report(ledger).contains("Maze v1         0       1  nobody (replaced)\n")
  ledger.update(ledger.open(maze_v1, ana, 0), :finished)
  expect not report(ledger).contains("(replaced)")
}

test "a puzzle is running out if its tests and one more revision would take everyone" {
  expect warned_puzzles(Ledger(small_hunt(2))).has("Maze")
  expect not warned_puzzles(Ledger(small_hunt(3))).has("Maze")
}

test "a puzzle with no draft yet is running out when one fresh solver is left" {
  expect warned_puzzles(Ledger(Hunt { ..small_hunt(1), drafts: [] })).has("Maze")
  expect not warned_puzzles(Ledger(Hunt { ..small_hunt(2), drafts: [] })).has("Maze")
}

test "a puzzle with no draft yet counts a solver who has one minute in the hunt" {
  var hunt = Hunt { ..small_hunt(2), drafts: [] }
  hunt.volunteers[bo].hours = [Shift { ..daily(1439, 60), days: [2] }]
  expect warnings(Ledger(hunt)) == []
  hunt.volunteers[bo].hours[0].days = [3]
  expect warnings(Ledger(hunt))[0] == "Maze 2 0 Ana, Bo (no hours)"
}

test "a solver's hours have to fit the latest draft without a break, even if it's after the hunt" {
  var hunt = small_hunt(2)
  hunt.drafts = [Draft { ..draft_of(maze), minutes: 10 }, draft_of(maze, 2, ready_at: hunt.end())]
  hunt.volunteers[ana].hours = [daily(1410, 1440), daily(0, 30)]
  hunt.volunteers[bo].hours = [daily(600, 659), daily(660, 719)]
  expect warnings(Ledger(hunt)) == ["Maze 2 2 Ana, Bo (no hours)"]
}

// Whether the volunteer counts toward the puzzle's warning, if they're fresh for it.
fn counts_in_model(model: Model, volunteer: VolunteerId, puzzle: PuzzleId) -> Bool {
  hunt = model.hunt
  minutes = hunt.drafts.last_where(draft => draft.puzzle == puzzle)?.minutes else 1
  on_duty =
    List.filled_by(hunt.end(), minute => is_within_hours(hunt.volunteers[volunteer], minute))
  if on_duty.split_where(is_on => not is_on).all(stretch => stretch.size < minutes) { return false }

  current = hunt.drafts.find_last_where(draft => {
    draft.puzzle == puzzle and draft.ready_at / 1440 < hunt.days
  }) else return true

  finished = model.tests.count(sent => Int(sent.draft) == current and sent.status is :finished)
  finished >= hunt.drafts[current].tests_wanted or model.has_hours(DraftId(current), volunteer, 0)
}

// The puzzle's row under "Running out", with single spaces, or none if it shouldn't have one.
fn expected_row(model: Model, puzzle: PuzzleId) -> Text? {
  wanted = model.hunt.drafts.last_where(draft => draft.puzzle == puzzle)?.tests_wanted else 1
  fresh = model.fresh(puzzle, model.hunt.end())
  counted = fresh.filter(volunteer => counts_in_model(model, volunteer, puzzle))
  needed = model.tests_needed(puzzle, model.hunt.end())
  if counted.size - needed - wanted > 0 { return none }

  listed = fresh.map(id => if counted.has(id) { "V{Int(id)}" } else { "V{Int(id)} (no hours)" })
  still_fresh = if fresh.is_empty() { "nobody" } else { listed.join(", ") }
  "{model.hunt.puzzles[puzzle].name} {fresh.size} {needed} {still_fresh}"
}

fn warnings(ledger: Ledger) -> List<Text> {
  rows = running_out(ledger).lines().map(line => line.words().list().join(" "))
  rows.last_items(max(rows.size - 2, 0))
}

// One puzzle may have no drafts, and some people may have no hours, or only a minute.
fn random_report_hunt(edit rng: Rng) -> Hunt {
  var hunt = random_sparse_hunt(edit rng)
  if rng.below(2) == 0 { hunt = with_tellings(hunt, edit rng) }
  if rng.below(3) == 0 { hunt.drafts.retain(draft => draft.puzzle != rebus) }
  for edit person in hunt.volunteers {
    match rng.below(12) {
      0 => person.hours = []
      1 => person.hours = [Shift { ..daily(1439, 60), days: [Day(rng.between(2, 3))] }]
      else => {}
    }
  }

  hunt
}

fn send_any_test(edit ledger: Ledger, edit rng: Rng) {
  draft = DraftId(rng.below(ledger.hunt.drafts.size))
  fresh = ledger.fresh_solvers(ledger.hunt.drafts[draft].puzzle, ledger.hunt.end())
  volunteer = rng.choice(fresh) else return
  ledger.update(
    ledger.open(draft, volunteer, 0),
    if rng.below(3) > 0 { :finished } else { :lapsed },
  )
}

test "the puzzles that are running out agree with a plain model, as a panel is used up" (
  seed: u32,
) {
  set_time_limit(120s)
  var rng = random.new(seed)
  var ledger = Ledger(random_report_hunt(edit rng))
  for _ in 0..10 {
    model = Model { hunt: ledger.hunt, tests: ledger.tests }
    expect warnings(ledger) == [maze, rebus, meta].filter_map(puzzle => expected_row(model, puzzle))
    send_any_test(edit ledger, edit rng)
  }
}

fn warned_puzzles(ledger: Ledger) -> List<Text> { warnings(ledger).map(row => copy row.cut(' ').0) }

test "adding volunteers with no hours hides no warning, if the tests are the same" (seed: u32) {
  var rng = random.new(seed)
  var ledger = Ledger(random_report_hunt(edit rng))
  var larger = ledger.hunt
  larger.volunteers.grow_by(rng.between(1, 9), Volunteer { name: "Zed", hours: [] })
  for _ in 0..10 {
    var padded = Ledger(larger)
    for sent in ledger.tests {
      padded.update(padded.open(sent.draft, sent.volunteer, 0), sent.status)
    }

    expect warned_puzzles(padded) == warned_puzzles(ledger)
    send_any_test(edit ledger, edit rng)
  }
}
