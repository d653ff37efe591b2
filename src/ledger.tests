import ./hunt { Telling }
import ./samples { ana, bo, maze, maze_v1, meta, meta_v1, rebus, small_hunt }

test "sending a test uses up its volunteer, whatever becomes of it" {
  var ledger = Ledger(small_hunt(2))
  id = ledger.open(maze_v1, ana, 0)
  ledger.update(id, each(Status.all))
  expect not ledger.is_fresh(ana, maze, 0)
  expect ledger.is_fresh(bo, maze, 0) and ledger.fresh_count(maze, 0) == 1
}

test "a spoiler link goes one way, and doesn't chain" {
  var hunt = small_hunt(2)
  hunt.puzzles[maze].gives_away = [rebus]
  var ledger = Ledger(hunt)
  _ = ledger.open(meta_v1, ana, 0)
  _ = ledger.open(maze_v1, bo, 0)
  expect not ledger.is_fresh(ana, maze, 0) and ledger.is_fresh(ana, rebus, 0)
  expect ledger.is_fresh(bo, meta, 0) and not ledger.is_fresh(bo, rebus, 0)
}

test "someone is fresh until the earliest entry that tells them an answer, and links don't chain" {
  var hunt = small_hunt(2)
  hunt.puzzles[maze].gives_away = [rebus]
  hunt.tellings = [
    Telling { puzzle: meta, volunteer: ana, at: 900 },
    Telling { puzzle: meta, volunteer: ana, at: 600 },
  ]

  ledger = Ledger(hunt)
  puzzle = each(maze, meta)
  expect ledger.is_fresh(ana, puzzle, 599) and ledger.fresh_count(puzzle, 599) == 2
  expect not ledger.is_fresh(ana, puzzle, 600) and ledger.fresh_count(puzzle, 600) == 1
  expect ledger.fresh_solvers(rebus, 900) == [ana, bo]
}

test "an entry has no effect from 24:00 on the last day" {
  var hunt = small_hunt(2)
  hunt.tellings = [
    Telling { puzzle: maze, volunteer: ana, at: hunt.end() - 1 },
    Telling { puzzle: maze, volunteer: bo, at: hunt.end() },
  ]

  expect Ledger(hunt).fresh_solvers(maze, hunt.end() + each(0, 9000)) == [bo]
}

test "someone who tests a puzzle and is then told it is only used up once" {
  hunt = Hunt { ..small_hunt(2), tellings: [Telling { puzzle: maze, volunteer: ana, at: 600 }] }
  var ledger = Ledger(hunt)
  _ = ledger.open(maze_v1, ana, 0)
  expect ledger.fresh_count(maze, each(599, 600)) == 1
}

test "a result counts once, even if it comes late and is repeated" {
  var ledger = Ledger(small_hunt(1))
  id = ledger.open(maze_v1, ana, 0)
  ledger.update(id, :lapsed)
  expect ledger.under_way[maze_v1] == 0
  ledger.update(id, :finished)
  ledger.update(id, each(Status.all))
  expect ledger.changes == [(id, Status.lapsed), (id, Status.finished)]
  expect ledger.finished[maze_v1] == 1 and ledger.under_way[maze_v1] == 0
}
