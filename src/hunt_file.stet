// Reads the JSON file in which editors enter a hunt.
import json { Json }
import unicode
import ./calendar { ClockTime, Day, Shift }
import ./hunt {
  Draft, Hunt, Length, Positive, Puzzle, PuzzleId, Telling, Volunteer, VolunteerId,
  has_distinct_revisions,
}

type Name = Text where is_name(it), "can't be blank or hold control characters"

fn is_name(text: Str) -> Bool {
  text.chars.any(char => not is_ignored(char) and not char.is_space())
    and text.chars.all(char => is_ignored(char) or not char.is_unsafe_to_print())
}

// These can't be seen, and come along when a name is pasted.
fn is_ignored(char: Char) -> Bool {
  char is '\u{ad}' | '\u{200b}'..='\u{200f}' | '\u{2060}' | '\u{feff}'
}

// Names with the same key are the same name. One person listed twice would count as fresh twice.
fn key_of(name: Name) -> Text {
  var plain = ""
  for char in name.chars {
    if not is_ignored(char) {
      plain.push_char(if char is '‘' | '’' { '\'' } else { char })
    }
  }

  unicode.name_key(unicode.words(plain).join(" "))
}

data HuntEntry is Json {
  days: Length,
  puzzles: List<PuzzleEntry>,
  volunteers: List<VolunteerEntry>,
}

data PuzzleEntry {
  name: Name,
  gives_away: List<Name> = [],
  told: List<ToldEntry> = [],
  drafts: List<DraftEntry>,
}

data VolunteerEntry { name: Name, hours: List<Shift> }
data ToldEntry { who: Name, day: Day = 1, at: ClockTime = ClockTime { minutes: 0 } }

data DraftEntry {
  day: Day = 1,
  at: ClockTime = ClockTime { minutes: 0 },
  minutes: Positive,
  tests: Positive = 1,
  prefer: List<Name> = [],
}

pub type Mistake =
  | repeated_name(Text)
  | unknown_puzzle(spoiler: Text, target: Text)
  | unknown_volunteer(puzzle: Text, who: Text)
  | unknown_preferred(puzzle: Text, revision: Int, who: Text)
  | draft_out_of_order(puzzle: Text, revision: Int)

Mistake is Shown {
  fn text(self) -> Text {
    match self {
      :repeated_name(name) => "\"{name}\" is listed twice"
      :unknown_puzzle(spoiler, target) =>
        "\"{spoiler}\" gives away \"{target}\", which isn't a puzzle"
      :unknown_volunteer(puzzle, who) => "\"{puzzle}\" is told to \"{who}\", who isn't on the panel"
      :unknown_preferred(puzzle, revision, who) =>
        "draft {revision} of \"{puzzle}\" prefers \"{who}\", who isn't on the panel"
      :draft_out_of_order(puzzle, revision) =>
        "draft {revision} of \"{puzzle}\" is ready before the one that it revises"
    }
  }
}

pub fn parse(bytes: [u8]) -> Hunt {
  claim if succeeds { has_distinct_revisions(result.drafts) }

  entry = json.decode_strict<HuntEntry>(bytes)
  puzzle_numbers = number_names(entry.puzzles.map(puzzle => puzzle.name))
  volunteer_numbers = number_names(entry.volunteers.map(volunteer => volunteer.name))

  var drafts = List<Draft>(), tellings = List<Telling>()
  for number, puzzle in entry.puzzles {
    invariant has_distinct_revisions(drafts)
      and every draft in drafts { Int(draft.puzzle) < number }

    drafts.append(puzzle.to_drafts(PuzzleId(number), volunteer_numbers))
    tellings.append(puzzle.to_tellings(PuzzleId(number), volunteer_numbers))
  }

  Hunt {
    days: entry.days,
    puzzles: entry.puzzles.map(puzzle => puzzle.to_puzzle(puzzle_numbers)),
    drafts,
    volunteers: entry.volunteers.map(volunteer => Volunteer {
      name: volunteer.name,
      hours: volunteer.hours,
    }),
    tellings,
  }
}

// Maps each name's key to its position.
fn number_names(names: [Name]) -> Map<Text, Int> {
  var numbers = Map<Text, Int>()
  for number, name in names {
    key = key_of(name)
    if numbers.has(key) { fail Mistake.repeated_name(name) }
    numbers[key] = number
  }

  numbers
}

fn PuzzleEntry.to_puzzle(self, numbers: Map<Text, Int>) -> Puzzle {
  var gives_away = List<PuzzleId>()
  for target in @gives_away {
    key = key_of(target)
    number = numbers.get(key) else fail Mistake.unknown_puzzle(@name, target)
    if key != key_of(@name) { gives_away.push_unique(PuzzleId(number)) }
  }

  Puzzle { name: @name, gives_away }
}

fn PuzzleEntry.to_drafts(self, puzzle: PuzzleId, panel: Map<Text, Int>) -> List<Draft> {
  claim if succeeds {
    every earlier, draft in result { draft.puzzle == puzzle and draft.revision == earlier + 1 }
  }

  var drafts = List<Draft>()
  for entry in @drafts {
    revision = drafts.size + 1
    ready_at = calendar.start_of_day(entry.day) + entry.at.minutes
    if drafts.last() is some(previous) and ready_at < previous.ready_at {
      fail Mistake.draft_out_of_order(@name, revision)
    }

    var preferred = List<VolunteerId>()
    for who in entry.prefer {
      key = key_of(who)
      number = panel.get(key) else fail Mistake.unknown_preferred(@name, revision, who)
      preferred.push_unique(VolunteerId(number))
    }

    drafts.push(Draft {
      puzzle,
      revision,
      ready_at,
      minutes: entry.minutes,
      tests_wanted: entry.tests,
      preferred,
    })
  }

  drafts
}

fn PuzzleEntry.to_tellings(self, puzzle: PuzzleId, panel: Map<Text, Int>) -> List<Telling> {
  @told.map(entry => {
    key = key_of(entry.who)
    number = panel.get(key) else fail Mistake.unknown_volunteer(@name, entry.who)
    at = calendar.start_of_day(entry.day) + entry.at.minutes
    Telling { puzzle, volunteer: VolunteerId(number), at }
  })
}
