import ./samples { ana, bo, maze, maze_v1, meta, meta_v1, rebus, small_hunt }

test "sending a test uses up its volunteer, whatever becomes of it" {
  var ledger = Ledger(small_hunt(2))
  id = ledger.open(maze_v1, ana)
  ledger.update(id, each(Status.all))
  expect not ledger.is_fresh(ana, maze)
  expect ledger.is_fresh(bo, maze) and ledger.fresh_count(maze) == 1
}

test "a spoiler link goes one way, and doesn't chain" {
  var hunt = small_hunt(2)
  hunt.puzzles[maze].gives_away = [rebus]
  var ledger = Ledger(hunt)
  _ = ledger.open(meta_v1, ana)
  _ = ledger.open(maze_v1, bo)
  expect not ledger.is_fresh(ana, maze) and ledger.is_fresh(ana, rebus)
  expect ledger.is_fresh(bo, meta) and not ledger.is_fresh(bo, rebus)
}

test "a result counts once, even if it comes late and is repeated" {
  var ledger = Ledger(small_hunt(1))
  id = ledger.open(maze_v1, ana)
  expect ledger.update(id, :lapsed) and ledger.under_way[maze_v1] == 0
  expect ledger.update(id, :finished)
  expect not ledger.update(id, each(Status.all))
  expect ledger.finished[maze_v1] == 1 and ledger.under_way[maze_v1] == 0
}
