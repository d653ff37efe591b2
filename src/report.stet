// What the coordinator tells the editors when the hunt's testing is over.
import unicode { Align }
import ./calendar
import ./hunt { DraftId, PuzzleId, VolunteerId }
import ./ledger { Ledger, Status }
import ./spoilers { who_is_spoiled }

pub fn report(ledger: Ledger, with_spoilers: Bool = false) -> Text {
  var sections: List<Text> = [completed_tests(ledger), running_out(ledger)]
  if with_spoilers { sections.push(spoiled(ledger)) }
  sections.push(totals(ledger))
  sections.join("\n")
}

fn completed_tests(ledger: Ledger) -> Text {
  var rows: List<List<Text>> = [["Draft", "Finished", "Wanted", "Tested by"]]
  for id: DraftId, draft in ledger.hunt.drafts {
    testers = ledger.tests
      .filter(sent => sent.draft == id and sent.status is :finished)
      .map(sent => ledger.hunt.volunteers[sent.volunteer].name)
    is_cut_short = ledger.is_replaced(id, ledger.hunt.end()) and testers.size < draft.tests_wanted
    rows.push([
      ledger.hunt.draft_name(id),
      "{ledger.finished[id]}",
      "{draft.tests_wanted}",
      listed(testers) + if is_cut_short { " (replaced)" } else { "" },
    ])
  }

  section("Completed tests", rows, [Align.left, :right, :right])
}

fn running_out(ledger: Ledger) -> Text {
  longest = longest_stretches(ledger)
  var rows: List<List<Text>> = [["Puzzle", "Fresh", "Tests needed", "Still fresh"]]
  for id: PuzzleId, puzzle in ledger.hunt.puzzles {
    if not is_running_out(ledger, longest, id) { continue }
    fresh = ledger.fresh_solvers(id, ledger.hunt.end()).map(volunteer => {
      ledger.hunt.volunteers[volunteer].name
        + if counts_for(ledger, longest, volunteer, id) { "" } else { " (no hours)" }
    })

    needed = ledger.tests_needed(id, ledger.hunt.end())
    rows.push([puzzle.name, "{fresh.size}", "{needed}", listed(fresh)])
  }

  section("Running out of fresh solvers", rows, [Align.left, :right, :right])
}

// Whether nobody would be left after the tests that the puzzle still needs, and one more revision
// that wants as many as its latest draft.
fn is_running_out(ledger: Ledger, longest: SideTable<VolunteerId, Int>, puzzle: PuzzleId) -> Bool {
  latest = ledger.drafts_of[puzzle].last()
  next_revision = if latest is some(id) { Int(ledger.hunt.drafts[id].tests_wanted) } else { 1 }
  solvers = ledger.fresh_solvers(puzzle, ledger.hunt.end())
    .count(volunteer => counts_for(ledger, longest, volunteer, puzzle))
  solvers <= ledger.tests_needed(puzzle, ledger.hunt.end()) + next_revision
}

// The most minutes that each volunteer could work without a break, anywhere in the hunt.
fn longest_stretches(ledger: Ledger) -> SideTable<VolunteerId, Int> {
  SideTable.filled_by(ledger.hunt.volunteers, person => {
    stretches = calendar.stretches(person.hours, ledger.hunt.end())
    stretches.map(stretch => stretch.until - stretch.from).max() else 0
  })
}

// A fresh solver only counts if their hours are long enough for the puzzle's latest draft. While
// the latest one that's dated in the hunt needs tests, they also have to have had hours for that.
fn counts_for(
  ledger: Ledger,
  longest: SideTable<VolunteerId, Int>,
  volunteer: VolunteerId,
  puzzle: PuzzleId,
) -> Bool {
  hunt = ledger.hunt
  drafts = ledger.drafts_of[puzzle]
  minutes = if drafts.last() is some(latest) { Int(hunt.drafts[latest].minutes) } else { 1 }
  if longest[volunteer] < minutes { return false }

  current = drafts.last_where(id => hunt.drafts[id].ready_at < hunt.end()) else return true
  ledger.finished[current] >= hunt.drafts[current].tests_wanted
    or ledger.has_hours(volunteer, current, now: 0)
}

fn spoiled(ledger: Ledger) -> Text {
  hunt = ledger.hunt
  var rows: List<List<Text>> = [["Puzzle", "Volunteer", "Since", "Why"]]
  for id: PuzzleId, puzzle in hunt.puzzles {
    for spoiling in who_is_spoiled(ledger, id) {
      why = match spoiling.cause {
        :told(source) => "told {hunt.puzzles[source].name}"
        :sent(draft) => "sent {hunt.draft_name(draft)}"
      }

      name = hunt.volunteers[spoiling.volunteer].name
      rows.push([puzzle.name, name, calendar.describe(spoiling.since), why])
    }
  }

  section("Who is spoiled", rows, [])
}

fn totals(ledger: Ledger) -> Text {
  sent = ledger.tests.size.with_noun("test", "tests")
  finished = count(ledger, :finished)
  handed_back = count(ledger, :handed_back)
  unanswered = ledger.tests.size - finished - handed_back
  "{sent} sent out: {finished} finished, {handed_back} handed back, {unanswered} unanswered\n"
}

fn count(ledger: Ledger, status: Status) -> Int {
  ledger.tests.count(sent => sent.status == status)
}

fn listed(names: [Text]) -> Text {
  if names.is_empty() { "nobody" } else { names.join(", ") }
}

// The first row has the headings. Columns past the end of `alignments` are aligned left.
fn section(title: Str, rows: [List<Text>], alignments: [Align]) -> Text {
  if rows.size == 1 { return "{title}: none\n" }
  table = unicode.format_table(rows, alignments)
  "{title}\n" + table.lines().map(line => "  {line}\n").join("")
}
