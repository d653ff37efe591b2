import random
import ./hunt { Hunt }
import ./model { Model }
import ./samples {
  ana, bo, cy, draft_of, maze, maze_v1, meta, meta_v1, random_sparse_hunt, rebus, small_hunt,
}

test "the report has finished tests, scarce puzzles and totals" {
  var ledger = Ledger(small_hunt(4))
  ledger.update(ledger.open(maze_v1, ana, 0), :lapsed)
  ledger.update(ledger.open(maze_v1, bo, 0), :handed_back)
  ledger.update(ledger.open(meta_v1, cy, 0), :finished)
  expect report(ledger) == """
    Completed tests
      Draft     Finished  Wanted  Tested by
      Maze v1          0       1  nobody
      Rebus v1         0       1  nobody
      Meta v1          1       1  Cy

    Running out of fresh solvers
      Puzzle  Fresh  Tests needed  Still fresh
      Maze        1             1  Di

    3 tests sent out: 1 finished, 1 handed back, 1 unanswered

    """
}

test "a draft is marked as replaced if it's short of tests, and a revision was ready before the end" {
  var hunt = small_hunt(2)
  hunt.drafts = [draft_of(maze), draft_of(maze, 2, ready_at: hunt.end())]
  expect not report(Ledger(hunt)).contains("(replaced)")

  hunt.drafts[1].ready_at -= 1
  var ledger = Ledger(hunt)
  expect report(ledger).contains("Maze v1         0       1  nobody (replaced)\n")
  ledger.update(ledger.open(maze_v1, ana, 0), :finished)
  expect not report(ledger).contains("(replaced)")
}

test "a puzzle is running out if its tests and one more revision would take everyone" {
  expect is_running_out(Ledger(small_hunt(2)), maze)
  expect not is_running_out(Ledger(small_hunt(3)), maze)
}

test "a puzzle with no draft yet is running out when one fresh solver is left" {
  expect is_running_out(Ledger(Hunt { ..small_hunt(1), drafts: [] }), maze)
  expect not is_running_out(Ledger(Hunt { ..small_hunt(2), drafts: [] }), maze)
}

// The puzzle's row under "Running out", with single spaces, or none if it shouldn't have one.
fn expected_row(model: Model, puzzle: PuzzleId) -> Text? {
  latest = model.hunt.drafts.find_last_where(draft => draft.puzzle == puzzle) else panic("no draft")
  wanted = model.hunt.drafts[latest].tests_wanted
  fresh = model.fresh(puzzle, model.hunt.end())
  is_done =
    model.tests.count(sent => Int(sent.draft) == latest and sent.status is :finished) >= wanted
  counted = if is_done { fresh } else { model.fresh_with_hours(DraftId(latest), 0) }
  needed = model.tests_needed(puzzle, model.hunt.end())
  if counted.size - needed - wanted > 0 { return none }

  listed = fresh.map(id => if counted.has(id) { "V{Int(id)}" } else { "V{Int(id)} (no hours)" })
  still_fresh = if fresh.is_empty() { "nobody" } else { listed.join(", ") }
  "{model.hunt.puzzles[puzzle].name} {fresh.size} {needed} {still_fresh}"
}

test "the puzzles that are running out agree with a plain model, as a panel is used up" (
  seed: u32,
) {
  var rng = random.new(seed)
  var ledger = Ledger(random_sparse_hunt(edit rng))
  for _ in 0..10 {
    model = Model { hunt: ledger.hunt, tests: ledger.tests }
    rows = running_out(ledger).lines().map(line => line.words().list().join(" "))
    expect rows.last_items(max(rows.size - 2, 0))
      == [maze, rebus, meta].filter_map(puzzle => expected_row(model, puzzle))

    draft = DraftId(rng.below(model.hunt.drafts.size))
    volunteer =
      rng.choice(model.fresh(model.hunt.drafts[draft].puzzle, model.hunt.end())) else continue
    ledger.update(
      ledger.open(draft, volunteer, 0),
      if rng.below(3) > 0 { :finished } else { :lapsed },
    )
  }
}
