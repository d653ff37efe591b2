// Reads the JSON file in which editors enter a hunt.
import json { Json }
import ./calendar { ClockTime, Day, Shift }
import ./hunt {
  Draft, Hunt, Length, Positive, Puzzle, PuzzleId, Telling, Volunteer, VolunteerId,
  has_distinct_revisions,
}
import ./names { Name, NameIndex }

data HuntEntry is Json {
  days: Length,
  puzzles: List<PuzzleEntry>,
  volunteers: List<VolunteerEntry>,
}

data PuzzleEntry {
  name: Name,
  gives_away: List<Name> = [],
  told: List<ToldEntry> = [],
  drafts: List<DraftEntry>,
}

data VolunteerEntry { name: Name, hours: List<Shift> }
data ToldEntry { who: Name, day: Day = 1, at: ClockTime = ClockTime { minutes: 0 } }

data DraftEntry {
  day: Day = 1,
  at: ClockTime = ClockTime { minutes: 0 },
  minutes: Positive,
  tests: Positive = 1,
  prefer: List<Name> = [],
}

pub type Mistake =
  | repeated_name(Text)
  | unknown_puzzle(spoiler: Text, target: Text)
  | unknown_volunteer(puzzle: Text, who: Text)
  | unknown_preferred(puzzle: Text, revision: Int, who: Text)
  | draft_out_of_order(puzzle: Text, revision: Int)

Mistake is Shown {
  fn text(self) -> Text {
    match self {
      :repeated_name(name) => "\"{name}\" is listed twice"
      :unknown_puzzle(spoiler, target) =>
        "\"{spoiler}\" gives away \"{target}\", which isn't a puzzle"
      :unknown_volunteer(puzzle, who) => "\"{puzzle}\" is told to \"{who}\", who isn't on the panel"
      :unknown_preferred(puzzle, revision, who) =>
        "draft {revision} of \"{puzzle}\" prefers \"{who}\", who isn't on the panel"
      :draft_out_of_order(puzzle, revision) =>
        "draft {revision} of \"{puzzle}\" is ready before the one that it revises"
    }
  }
}

pub fn parse(bytes: [u8]) -> Hunt {
  claim if succeeds { has_distinct_revisions(result.drafts) }

  entry = json.decode_strict<HuntEntry>(bytes)
  puzzles = index_names(entry.puzzles.map(puzzle => puzzle.name))
  panel = index_names(entry.volunteers.map(volunteer => volunteer.name))

  var drafts = List<Draft>(), tellings = List<Telling>()
  for number, puzzle in entry.puzzles {
    invariant has_distinct_revisions(drafts)
      and every draft in drafts { Int(draft.puzzle) < number }

    drafts.append(puzzle.to_drafts(PuzzleId(number), panel))
    tellings.append(puzzle.to_tellings(PuzzleId(number), panel))
  }

  Hunt {
    days: entry.days,
    puzzles: entry.puzzles.map(puzzle => puzzle.to_puzzle(puzzles)),
    drafts,
    volunteers: entry.volunteers.map(volunteer => Volunteer {
      name: volunteer.name,
      hours: volunteer.hours,
    }),
    tellings,
  }
}

fn index_names(names: [Name]) -> NameIndex {
  var index = NameIndex()
  for name in names {
    if not index.add(name) { fail Mistake.repeated_name(name) }
  }

  index
}

fn PuzzleEntry.to_puzzle(self, puzzles: NameIndex) -> Puzzle {
  var gives_away = List<PuzzleId>()
  for target in @gives_away {
    number = puzzles.find(target) else fail Mistake.unknown_puzzle(@name, target)
    if puzzles.find(@name) != number { gives_away.push_unique(PuzzleId(number)) }
  }

  Puzzle { name: @name, gives_away }
}

fn PuzzleEntry.to_drafts(self, puzzle: PuzzleId, panel: NameIndex) -> List<Draft> {
  claim if succeeds {
    every earlier, draft in result { draft.puzzle == puzzle and draft.revision == earlier + 1 }
  }

  var drafts = List<Draft>()
  for entry in @drafts {
    revision = drafts.size + 1
    ready_at = calendar.minute_at(entry.day, entry.at)
    if drafts.last() is some(previous) and ready_at < previous.ready_at {
      fail Mistake.draft_out_of_order(@name, revision)
    }

    var preferred = List<VolunteerId>()
    for who in entry.prefer {
      number = panel.find(who) else fail Mistake.unknown_preferred(@name, revision, who)
      preferred.push_unique(VolunteerId(number))
    }

    drafts.push(Draft {
      puzzle,
      revision,
      ready_at,
      minutes: entry.minutes,
      tests_wanted: entry.tests,
      preferred,
    })
  }

  drafts
}

fn PuzzleEntry.to_tellings(self, puzzle: PuzzleId, panel: NameIndex) -> List<Telling> {
  @told.map(entry => {
    number = panel.find(entry.who) else fail Mistake.unknown_volunteer(@name, entry.who)
    at = calendar.minute_at(entry.day, entry.at)
    Telling { puzzle, volunteer: VolunteerId(number), at }
  })
}
