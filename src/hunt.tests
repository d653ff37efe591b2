import random
import ./samples { draft_of, maze, maze_v1, meta, meta_v1, rebus, rebus_v1, small_hunt }

test "a puzzle comes before its spoiler, though both share their answers with a third" {
  var hunt = small_hunt(1)
  hunt.puzzles[rebus].gives_away = [maze, meta]
  for puzzle in [maze, meta] { hunt.puzzles[puzzle].gives_away.push(rebus) }
  hunt.drafts[maze_v1].ready_at = 1
  expect hunt.drafts_before_their_spoilers().filter(draft => draft != rebus_v1)
    == [maze_v1, meta_v1]
}

// The links are drawn to fit a hidden order, so there's always a right answer.
test "every puzzle comes before its spoilers, unless it gives them away too" (seed: u32) {
  var rng = random.new(seed)
  var hidden = List.filled_by(rng.between(2, 7), number => PuzzleId(number))
  rng.shuffle(edit hidden)
  var hunt = Hunt {
    days: 1,
    puzzles: List.filled(hidden.size, Puzzle { name: "P", gives_away: [] }),
    drafts: (hidden + hidden).map(puzzle => draft_of(puzzle, ready_at: rng.below(3))),
    volunteers: [],
  }

  for at, later in hidden {
    for earlier in hidden[..at] {
      if rng.below(2) == 0 { continue }
      hunt.puzzles[later].gives_away.push(earlier)
      if rng.below(2) == 0 { hunt.puzzles[earlier].gives_away.push(later) }
    }
  }

  order = hunt.drafts_before_their_spoilers().map(draft => hunt.drafts[draft].puzzle)
  for at, later in order {
    for earlier in order[..at] {
      is_spoiled = hunt.puzzles[earlier].gives_away.has(later)
      expect not is_spoiled or hunt.puzzles[later].gives_away.has(earlier)
    }
  }
}
