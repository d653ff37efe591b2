import ./samples {
  ana, bo, cy, daily, di, draft_of, maze, maze_v1, meta, meta_v1, rebus, rebus_v1, small_hunt,
}

fn Ledger.waste(edit self, draft: DraftId, volunteer: VolunteerId) {
  @update(@open(draft, volunteer), :handed_back)
}

fn Ledger.finish(edit self, draft: DraftId, volunteer: VolunteerId) {
  @update(@open(draft, volunteer), :finished)
}

test "nobody is chosen if nobody is available" {
  expect choose(Ledger(small_hunt(2)), maze_v1, [], 0) is none
}

test "a spoiler goes to someone who already knows what it gives away" {
  var ledger = Ledger(small_hunt(4))
  ledger.finish(rebus_v1, ana)
  ledger.finish(maze_v1, cy)
  expect choose(ledger, meta_v1, [ana, bo, cy, di], 0) == cy
}

test "in a tie, the volunteer who has seen least is saved" {
  var ledger = Ledger(small_hunt(3))
  ledger.finish(maze_v1, bo)
  expect choose(ledger, rebus_v1, [ana, bo, cy], 0) == bo
}

test "a draft gets its own last fresh solver" {
  var ledger = Ledger(small_hunt(2))
  ledger.waste(maze_v1, bo)
  expect choose(ledger, maze_v1, [ana], 0) == ana
}

test "a spoiler takes a draft's last fresh solver only once nobody else has hours for it" {
  var hunt = small_hunt(2)
  hunt.volunteers[bo].hours = [daily(600, 660)]
  var ledger = Ledger(hunt)
  ledger.waste(maze_v1, bo)
  expect choose(ledger, meta_v1, [ana, bo], 600) == bo
  expect choose(ledger, meta_v1, [ana], 1440 + 600) is none
  expect choose(ledger, meta_v1, [ana], 1440 + 601) == ana
}

test "a spoiler waits if it has to choose between the last solvers of two unfinished drafts" {
  var hunt = small_hunt(2)
  hunt.puzzles[meta].gives_away = [maze, rebus]
  var ledger = Ledger(hunt)
  ledger.waste(maze_v1, bo)
  ledger.waste(rebus_v1, ana)
  expect choose(ledger, meta_v1, [ana, bo], 0) is none
  ledger.finish(rebus_v1, bo)
  expect choose(ledger, meta_v1, [ana, bo], 0) == bo
}

test "a spoiler doesn't wait for puzzles that have had all their tests" {
  var hunt = small_hunt(2)
  hunt.puzzles[meta].gives_away = [maze, rebus]
  var ledger = Ledger(hunt)
  ledger.finish(maze_v1, bo)
  ledger.finish(rebus_v1, ana)
  expect choose(ledger, meta_v1, [ana, bo], 0) == ana
}

test "a draft's further tests leave one fresh solver for each later revision" {
  var hunt = small_hunt(4)
  hunt.drafts[maze_v1].tests_wanted = 4
  hunt.drafts += [draft_of(maze, 2, ready_at: 1000), draft_of(maze, 3, ready_at: 2000)]
  var ledger = Ledger(hunt)
  ledger.finish(maze_v1, ana)
  expect choose(ledger, maze_v1, [bo, cy, di], 0) == bo
  ledger.finish(maze_v1, bo)
  expect choose(ledger, maze_v1, [cy, di], 0) is none
}
