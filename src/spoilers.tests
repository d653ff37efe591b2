import ./hunt { Telling }
import ./ledger { Status }
import ./samples { ana, bo, maze, maze_v1, meta, meta_v1, rebus, small_hunt }

test "whoever was sent a test is listed, whatever became of it" {
  var ledger = Ledger(small_hunt(2))
  ledger.update(ledger.open(meta_v1, bo, 5), each(Status.all))
  expect who_is_spoiled(ledger, each(maze, meta))
    == [Spoiling { volunteer: bo, since: 5, cause: :sent(meta_v1) }]
}

test "the earliest cause is given, and in a tie the puzzle that's first in the file" {
  var hunt = small_hunt(2)
  hunt.tellings = [
    Telling { puzzle: meta, volunteer: bo, at: 600 },
    Telling { puzzle: maze, volunteer: bo, at: 600 },
    Telling { puzzle: maze, volunteer: ana, at: 601 },
    Telling { puzzle: meta, volunteer: ana, at: 600 },
  ]

  expect who_is_spoiled(Ledger(hunt), maze) == [
    Spoiling { volunteer: ana, since: 600, cause: :told(meta) },
    Spoiling { volunteer: bo, since: 600, cause: :told(maze) },
  ]
}

test "within one minute, being told comes before being sent a puzzle that's earlier in the file" {
  var hunt = small_hunt(1)
  hunt.puzzles[maze].gives_away = [rebus]
  hunt.tellings = [Telling { puzzle: rebus, volunteer: ana, at: 600 }]
  (sent_at, cause) = each((599, Cause.sent(maze_v1)), (600, Cause.told(rebus)))
  var ledger = Ledger(hunt)
  _ = ledger.open(maze_v1, ana, sent_at)
  expect who_is_spoiled(ledger, rebus) == [Spoiling { volunteer: ana, since: sent_at, cause }]
}
