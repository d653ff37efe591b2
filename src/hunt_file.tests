import random { Rng }
import ./samples { ana, bo, daily, draft_of }

const sample = `
  {
    "days": 3,
    "puzzles": [
      {"name": "Meta", "gives_away": ["Maze"], "drafts": [{"minutes": 60}]},
      {"name": "Maze", "drafts": [
        {"day": 2, "at": "09:30", "minutes": 60, "tests": 2}, {"day": 3, "minutes": 60}
      ]}
    ],
    "volunteers": [
      {"name": "Ana", "hours": [{"from": "18:00", "to": "22:00", "days": [2]}]},
      {"name": "Bo", "hours": []}
    ]
  }
  `

fn complaint(original: Str, replacement: Str) -> Text {
  _ = parse(sample.replace(original, replacement)) catch e { return "{e}" }
  "accepted"
}

test "a hunt is read with its defaults" {
  expect parse(sample) == Hunt {
    days: 3,
    puzzles: [
      Puzzle { name: "Meta", gives_away: [PuzzleId(1)] },
      Puzzle { name: "Maze", gives_away: [] },
    ],
    drafts: [
      draft_of(PuzzleId(0)),
      draft_of(PuzzleId(1), 1, 2010, 2),
      draft_of(PuzzleId(1), 2, 2880),
    ],
    volunteers: [
      Volunteer { name: "Ana", hours: [Shift { ..daily(1080, 1320), days: [2] }] },
      Volunteer { name: "Bo", hours: [] },
    ],
  }
}

test "a link that's repeated, or leads back to its own puzzle, adds nothing" {
  expect parse(sample.replace(`["Maze"]`, `["Maze", "maze", "Meta"]`)) == parse(sample)
}

test "told entries are read in the file's order, with a draft's defaults" {
  told =
    `"told": [{"who": "BO ", "day": 2, "at": "12:00"}, {"who": "Ana"}, {"who": "Bo", "day": 3}]`
  expect parse(sample.replace(`"name": "Maze"`, `"name": "Maze", ` + told)).tellings == [
    Telling { puzzle: PuzzleId(1), volunteer: bo, at: 2160 },
    Telling { puzzle: PuzzleId(1), volunteer: ana, at: 0 },
    Telling { puzzle: PuzzleId(1), volunteer: bo, at: 2880 },
  ]
}

fn told_complaint(entry: Str) -> Text {
  complaint(`"gives_away": ["Maze"]`, `"told": [` + entry + "]")
}

test told_complaint {
  `{"who": "Zed"}`               => `"Meta" is told to "Zed", who isn't on the panel`
  `{"who": "Bo", "day": 0}`      => `"puzzles[0].told[0].day": must be at least 1`
  `{"who": "Bo", "at": "24:01"}` => `"puzzles[0].told[0].at": must be a time from 00:00 to 24:00`
}

fn with_preferred(names: Str) -> Text {
  sample.replace(`"tests": 2`, `"tests": 2, "prefer": ` + names)
}

test "a preferred name counts at its first place, and for its own draft alone" {
  drafts = parse(with_preferred(`["BO ", "Ana", "Bo"]`)).drafts
  expect drafts[1].preferred == [bo, ana]
  expect drafts[0].preferred.is_empty() and drafts[2].preferred.is_empty()
}

test "an empty list of preferred testers is the same as none" {
  expect parse(with_preferred("[]")) == parse(sample)
}

fn prefer_complaint(names: Str) -> Text { complaint(`"day": 3`, `"day": 3, "prefer": ` + names) }

test prefer_complaint {
  `["Ana", "Zed"]` => `draft 2 of "Maze" prefers "Zed", who isn't on the panel`
  `[" "]`          => `"puzzles[1].drafts[1].prefer[0]": can't be blank or hold control characters`
}

fn days_complaint(days: Int) -> Text { complaint(`"days": 3`, `"days": ` + "{days}") }

test days_complaint {
  0            => `"days": must be at least 1`
  730          => "accepted"
  731          => `"days": must be at most 730`
  202701081200 => `"days": must be at most 730`
}

test "drafts, told entries and hours may be dated past the longest hunt" {
  expect complaint(`"day": 3`, `"day": 20270108`) == "accepted"
  expect told_complaint(`{"who": "Bo", "day": 20270108}`) == "accepted"
  expect complaint("[2]", "[20270108]") == "accepted"
}

test complaint {
  `"Bo"`, `"ANA "`           => `"ANA " is listed twice`
  `"Meta"`, `"maze"`         => `"Maze" is listed twice`
  `["Maze"]`, `["Maize"]`    => `"Meta" gives away "Maize", which isn't a puzzle`
  `"day": 3`, `"day": 1`     => `draft 2 of "Maze" is ready before the one that it revises`
  `gives_away`, `spoils`     => `"puzzles[0]": line 4: the name at column 22 isn't allowed here`
  `"tests": 2`, `"tests": 0` => `"puzzles[1].drafts[0].tests": must be at least 1`
  `22:00`, `25:00`           => `"volunteers[0].hours[0].to": must be a time from 00:00 to 24:00`
  `"Bo"`, `" "`              => `"volunteers[1].name": can't be blank or hold control characters`
  `"Bo"`, `"B\no"`           => `"volunteers[1].name": can't be blank or hold control characters`
}

const invisibles = "\u{ad}\u{200b}\u{200c}\u{200d}\u{200e}\u{200f}\u{2060}\u{feff}"
const spaces = " \u{a0}\u{1680}\u{2000}\u{2003}\u{2009}\u{200a}\u{202f}\u{205f}\u{3000}"

fn some_of(chars: Str, at_least: Int, edit rng: Rng) -> Text {
  choices = chars.char_list()
  List.filled_by(at_least + rng.below(2), _ => "{choices[rng.below(choices.size)]}").join("")
}

// The name as it might be pasted from somewhere else.
fn disguised(name: Str, edit rng: Rng) -> Text {
  var pasted = some_of(invisibles + spaces, 0, edit rng)
  for char in name.chars {
    pasted += match char {
      ' ' => some_of(spaces, 1, edit rng) + some_of(invisibles + spaces, 0, edit rng)
      '\'' => ["'", "‘", "’"][rng.below(3)]
      'ë' => if rng.below(2) == 0 { "Ë" } else { "e{some_of(invisibles, 0, edit rng)}\u{308}" }
      else => "{char}"
    }

    pasted += some_of(invisibles, 0, edit rng)
  }

  pasted + some_of(invisibles + spaces, 0, edit rng)
}

// Each capital letter stands for a name, and they're in every place where one can be.
fn with_names(puzzle: Str, person: Str, edit rng: Rng, other: Str = "other") -> Text {
  outline = `
    {
      "days": 1,
      "puzzles": [
        {"name": "P", "gives_away": ["P"], "told": [{"who": "V"}], "drafts": []},
        {"name": "O", "gives_away": ["P"], "drafts": [{"minutes": 5, "prefer": ["V", "V"]}]}
      ],
      "volunteers": [{"name": "O", "hours": []}, {"name": "V", "hours": []}]
    }
    `
  outline.char_list()
    .map(char => match char {
      'P' => disguised(puzzle, edit rng)
      'V' => disguised(person, edit rng)
      'O' => disguised(other, edit rng)
      else => "{char}"
    })
    .join("")
}

const title = "Noël's Maze"
const solver = "Zoë O'Neil"

test "a name means the same wherever it's written, however it was pasted" (seed: u32) {
  var rng = random.new(seed)
  hunt = parse(with_names(title, solver, edit rng))
  expect hunt.puzzles.map(puzzle => puzzle.gives_away) == [[], [PuzzleId(0)]]
  expect hunt.tellings.map(telling => telling.volunteer) == [bo]
  expect hunt.drafts[0].preferred == [bo]
}

test "no puzzle or person can be listed twice, however their name was pasted" (seed: u32) {
  var rng = random.new(seed)
  for other in [title, solver] {
    expect parse(with_names(title, solver, edit rng, other)) fails Mistake.repeated_name(_)
  }
}

test "a name with nothing to see is blank" (seed: u32) {
  var rng = random.new(seed)
  name = some_of(invisibles + spaces, rng.below(4), edit rng)
  expect complaint("Bo", name) == `"volunteers[1].name": can't be blank or hold control characters`
}

test "a name is kept as it was typed" {
  name = " O’Neil\u{a0} \u{200b}\u{200e}"
  hunt = parse(sample.replace("Bo", name).replace("Meta", name))
  expect hunt.volunteers[bo].name == name and hunt.puzzles[0].name == name
}

test "other look-alikes are different names" {
  (one, other) = each(
    ("Işık", "IŞIK"),
    ("Ana Li", "AnaLi"),
    ("Ana Li", "Ana\u{200b}Li"),
    ("O'Neil", "O\u{2bc}Neil"),
    ("No1", "No\u{ff11}"),
  )
  expect parse(sample.replace("Ana", one).replace("Bo", other)).volunteers.size == 2
}

test "a name can't hold a tab, a line separator or a change of direction" {
  expect complaint("Bo", "B" + each(`\t`, `\u2028`, `\u202e`) + "o")
    == `"volunteers[1].name": can't be blank or hold control characters`
}
