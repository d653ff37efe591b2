import ./samples { maze, maze_v1, meta, meta_v1, rebus, rebus_v1, small_hunt }

test "a puzzle comes before its spoiler, though both share their answers with a third" {
  var hunt = small_hunt(1)
  hunt.puzzles[rebus].gives_away = [maze, meta]
  for puzzle in [maze, meta] { hunt.puzzles[puzzle].gives_away.push(rebus) }
  hunt.drafts[maze_v1].ready_at = 1
  expect hunt.drafts_before_their_spoilers().filter(draft => draft != rebus_v1)
    == [maze_v1, meta_v1]
}
