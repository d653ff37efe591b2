// These run the real main on a simulated machine.
import server/scenarios { CommandResult, run_command }

// Ana alone has to do Maze before Meta, which gives it away.
const solo_hunt = `
  {
    "days": 1,
    "puzzles": [
      {"name": "Meta", "gives_away": ["Maze"], "drafts": [{"minutes": 1}]},
      {"name": "Maze", "drafts": [{"minutes": 1}]}
    ],
    "volunteers": [{"name": "Ana", "hours": [{"from": "09:00", "to": "12:00"}]}]
  }
  `

const calm = "--loss 0 --duplicate 0 --delay 1 --silence 0"

fn with_tool(scene: fn()) {
  scenarios.run(main, autostart: false, files: [("solo.json", solo_hunt)], scene)
}

test "a hunt is simulated and reported" with scenarios {
  with_tool(() => {
    stdout = """
      Completed tests
        Draft    Finished  Wanted  Tested by
        Meta v1         1       1  Ana
        Maze v1         1       1  Ana

      Running out of fresh solvers
        Puzzle  Fresh  Tests needed  Still fresh
        Meta        0             0  nobody
        Maze        0             0  nobody

      2 tests sent out: 2 finished, 0 handed back, 0 unanswered
      297 messages sent: 0 lost, 0 duplicated

      """
    expect run_command("solo.json {calm} --abandon 0") == CommandResult { stdout }
  })
}

test "a seed repeats its run, from a file or from standard input" with scenarios {
  with_tool(() => {
    first = run_command("solo.json --seed 7")
    expect run_command("- --seed 7", input: solo_hunt) == first
    expect run_command("solo.json --seed 8") != first
  })
}

test "a mistake in the hunt exits with 1, and one in the command with 2" with scenarios {
  with_tool(() => {
    expect run_command("-", input: solo_hunt.replace("Meta", "Maze"))
      == CommandResult { exit_code: 1, stderr: "fresh-eyes: \"Maze\" is listed twice\n" }
    expect run_command("x")
      == CommandResult { exit_code: 2, stderr: "fresh-eyes: \"x\": no such file or folder\n" }
    expect run_command("solo.json --loss 101") == CommandResult {
      exit_code: 2,
      stderr: "fresh-eyes: --loss must be 0 to 100 (see --help)\n",
    }
  })
}

test "the timeline shows an abandoned test being handed back" with scenarios {
  with_tool(() => {
    expect run_command("solo.json {calm} --abandon 100 --timeline").stdout.lines()[..4] == [
      "day 1 09:00  coordinator sends Maze v1 to Ana",
      "day 1 09:01  Ana receives Maze v1",
      "day 1 09:01  Ana accepts Maze v1, due day 1 09:31",
      "day 1 09:32  coordinator marks Ana's test of Maze v1 as handed back",
    ]
  })
}

test "the timeline doesn't show anyone accepting an offer that came after their hours"
    with scenarios {
  with_tool(() => {
    command = "- --loss 0 --duplicate 0 --delay 60 --silence 0 --timeline"
    stdout = run_command(command, input: solo_hunt.replace("12:00", "09:01")).stdout
    expect stdout.contains("Ana receives Maze v1")
    expect not stdout.contains("Ana accepts")
    expect stdout.contains("1 test sent out: 0 finished, 1 handed back")
  })
}
