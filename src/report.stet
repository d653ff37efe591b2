// What the coordinator tells the editors when the hunt's testing is over.
import unicode { Align }
import ./calendar
import ./hunt { DraftId, PuzzleId }
import ./ledger { Ledger, Status }
import ./spoilers { who_is_spoiled }
import ./warning { Warning, puzzles_running_out }

pub fn report(ledger: Ledger, with_spoilers: Bool = false) -> Text {
  var sections: List<Text> = [completed_tests(ledger), running_out(ledger)]
  if with_spoilers { sections.push(spoiled(ledger)) }
  sections.push(totals(ledger))
  sections.join("\n")
}

fn completed_tests(ledger: Ledger) -> Text {
  var rows: List<List<Text>> = [["Draft", "Finished", "Wanted", "Tested by"]]
  for id: DraftId, draft in ledger.hunt.drafts {
    testers = ledger.tests
      .filter(sent => sent.draft == id and sent.status is :finished)
      .map(sent => ledger.hunt.volunteers[sent.volunteer].name)
    is_cut_short = ledger.is_replaced(id, ledger.hunt.end()) and testers.size < draft.tests_wanted
    rows.push([
      ledger.hunt.draft_name(id),
      "{ledger.finished[id]}",
      "{draft.tests_wanted}",
      listed(testers) + if is_cut_short { " (replaced)" } else { "" },
    ])
  }

  section("Completed tests", rows, [Align.left, :right, :right])
}

fn running_out(ledger: Ledger) -> Text {
  hunt = ledger.hunt
  var rows: List<List<Text>> = [["Puzzle", "Fresh", "Tests needed", "Still fresh"]]
  for Warning { puzzle, fresh, tests_needed } in puzzles_running_out(ledger) {
    names = fresh.map(solver => {
      hunt.volunteers[solver.volunteer].name + if solver.counts { "" } else { " (no hours)" }
    })

    rows.push([hunt.puzzles[puzzle].name, "{fresh.size}", "{tests_needed}", listed(names)])
  }

  section("Running out of fresh solvers", rows, [Align.left, :right, :right])
}

fn spoiled(ledger: Ledger) -> Text {
  hunt = ledger.hunt
  var rows: List<List<Text>> = [["Puzzle", "Volunteer", "Since", "Why"]]
  for id: PuzzleId, puzzle in hunt.puzzles {
    for spoiling in who_is_spoiled(ledger, id) {
      why = match spoiling.cause {
        :told(source) => "told {hunt.puzzles[source].name}"
        :sent(draft) => "sent {hunt.draft_name(draft)}"
      }

      name = hunt.volunteers[spoiling.volunteer].name
      rows.push([puzzle.name, name, calendar.describe(spoiling.since), why])
    }
  }

  section("Who is spoiled", rows, [])
}

fn totals(ledger: Ledger) -> Text {
  sent = ledger.tests.size.with_noun("test", "tests")
  finished = count(ledger, :finished)
  handed_back = count(ledger, :handed_back)
  unanswered = ledger.tests.size - finished - handed_back
  "{sent} sent out: {finished} finished, {handed_back} handed back, {unanswered} unanswered\n"
}

fn count(ledger: Ledger, status: Status) -> Int {
  ledger.tests.count(sent => sent.status == status)
}

fn listed(names: [Text]) -> Text {
  if names.is_empty() { "nobody" } else { names.join(", ") }
}

// The first row has the headings. Columns past the end of `alignments` are aligned left.
fn section(title: Str, rows: [List<Text>], alignments: [Align]) -> Text {
  if rows.size == 1 { return "{title}: none\n" }
  table = unicode.format_table(rows, alignments)
  "{title}\n" + table.lines().map(line => "  {line}\n").join("")
}
