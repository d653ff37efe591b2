// These run the real main on a simulated machine. This file tests the command itself, and has the
// helpers for end_to_end/, where each of the rules has a file.
import server/scenarios { CommandResult, run_command }

// Ana alone has to do Maze before Meta, which gives it away.
pub const solo_hunt = `
  {
    "days": 1,
    "puzzles": [
      {"name": "Meta", "gives_away": ["Maze"], "drafts": [{"minutes": 1}]},
      {"name": "Maze", "drafts": [{"minutes": 1}]}
    ],
    "volunteers": [{"name": "Ana", "hours": [{"from": "09:00", "to": "12:00"}]}]
  }
  `

pub const calm = "--loss 0 --duplicate 0 --delay 1 --silence 0"

pub fn with_tool(scene: fn()) {
  scenarios.run(main, autostart: false, files: [("solo.json", solo_hunt)], scene)
}

test "a hunt is simulated and reported" with scenarios {
  with_tool(() => {
    stdout = """
      Completed tests
        Draft    Finished  Wanted  Tested by
        Meta v1         1       1  Ana
        Maze v1         1       1  Ana

      Running out of fresh solvers
        Puzzle  Fresh  Tests needed  Still fresh
        Meta        0             0  nobody
        Maze        0             0  nobody

      2 tests sent out: 2 finished, 0 handed back, 0 unanswered
      297 messages sent: 0 lost, 0 duplicated

      """
    expect run_command("solo.json {calm} --abandon 0") == CommandResult { stdout }
  })
}

test "a seed repeats its run, from a file or from standard input" with scenarios {
  with_tool(() => {
    first = run_command("solo.json --seed 7")
    expect run_command("- --seed 7", input: solo_hunt) == first
    expect run_command("solo.json --seed 8") != first
  })
}

test "a mistake in the hunt exits with 1, and one in the command with 2" with scenarios {
  with_tool(() => {
    expect run_command("-", input: solo_hunt.replace("Meta", "Maze"))
      == CommandResult { exit_code: 1, stderr: "fresh-eyes: \"Maze\" is listed twice\n" }
    expect run_command("x")
      == CommandResult { exit_code: 2, stderr: "fresh-eyes: \"x\": no such file or folder\n" }
    expect run_command("solo.json --loss 101") == CommandResult {
      exit_code: 2,
      stderr: "fresh-eyes: --loss must be 0 to 100 (see --help)\n",
    }
  })
}

pub fn expect_calm_report(hunt: Str, stdout: Str, abandon: Percent = 0, option: Str = "") {
  with_tool(() => {
    expect run_command("- {calm} --abandon {abandon} {option}", input: hunt)
      == CommandResult { stdout }
  })
}

const harbor_hunt: [u8] = embed "../hunts/harbor.json"
const maze_hunt: [u8] = embed "../hunts/maze.json"
const readme: [u8] = embed "../README.md"

test "README.md shows its sample hunt as it is, and its reports as they're printed" with scenarios {
  expect readme.contains("```json\n{maze_hunt.utf8_lossy()}```")
  (hunt, command) = each((harbor_hunt, "-"), (maze_hunt, "- --spoilers"))
  with_tool(() => {
    stdout = run_command(command, input: hunt.utf8_lossy()).stdout
    expect readme.contains("```text\n{stdout}```")
  })
}

// A change to the rules may change this run.
test "the sample hunt is reported exactly, in README.md's rough week" with scenarios {
  stdout = """
    Completed tests
      Draft           Finished  Wanted  Tested by
      Lighthouse v1          2       2  Bo, Cy
      Lighthouse v2          1       2  Gus
      Tide Tables v1         2       2  Ivo, Bo
      Tide Tables v2         0       1  nobody
      Knots v1               2       2  Di, Ivo
      Harbor Meta v1         2       2  Fay, Ana

    Running out of fresh solvers
      Puzzle       Fresh  Tests needed  Still fresh
      Lighthouse       0             1  nobody
      Tide Tables      0             1  nobody

    23 tests sent out: 9 finished, 12 handed back, 2 unanswered
    9,029 messages sent: 4,455 lost, 434 duplicated

    """
  with_tool(() => {
    command = "- --seed 3 --loss 50 --silence 20 --abandon 40"
    expect run_command(command, input: harbor_hunt.utf8_lossy()) == CommandResult { stdout }
  })
}
