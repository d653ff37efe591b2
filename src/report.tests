import ./hunt { Hunt }
import ./samples { ana, bo, cy, draft_of, maze, maze_v1, meta_v1, small_hunt }

test "the report has finished tests, scarce puzzles and totals" {
  var ledger = Ledger(small_hunt(4))
  ledger.update(ledger.open(maze_v1, ana), :lapsed)
  ledger.update(ledger.open(maze_v1, bo), :handed_back)
  ledger.update(ledger.open(meta_v1, cy), :finished)
  expect report(ledger) == """
    Completed tests
      Draft     Finished  Wanted  Tested by
      Maze v1          0       1  nobody
      Rebus v1         0       1  nobody
      Meta v1          1       1  Cy

    Running out of fresh solvers
      Puzzle  Fresh  Tests needed  Still fresh
      Maze        1             1  Di

    3 tests sent out: 1 finished, 1 handed back, 1 unanswered

    """
}

test "a draft is marked as replaced if it's short of tests, and a revision was ready before the end" {
  var hunt = small_hunt(2)
  hunt.drafts = [draft_of(maze), draft_of(maze, 2, ready_at: hunt.end())]
  expect not report(Ledger(hunt)).contains("(replaced)")

  hunt.drafts[1].ready_at -= 1
  var ledger = Ledger(hunt)
  expect report(ledger).contains("Maze v1         0       1  nobody (replaced)\n")
  ledger.update(ledger.open(maze_v1, ana), :finished)
  expect not report(ledger).contains("(replaced)")
}

test "a puzzle is running out if its tests and one more revision would take everyone" {
  expect is_running_out(Ledger(small_hunt(2)), maze)
  expect not is_running_out(Ledger(small_hunt(3)), maze)
}

test "a puzzle with no draft yet is running out when one fresh solver is left" {
  expect is_running_out(Ledger(Hunt { ..small_hunt(1), drafts: [] }), maze)
  expect not is_running_out(Ledger(Hunt { ..small_hunt(2), drafts: [] }), maze)
}
