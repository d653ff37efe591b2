// What `--timeline` and `--spoilers` add to the report.
import server/scenarios { run_command }
import ../main { calm, expect_calm_report, solo_hunt, with_tool }

test "the timeline shows an abandoned test being handed back" with scenarios {
  with_tool(() => {
    expect run_command("solo.json {calm} --abandon 100 --timeline").stdout.lines()[..4] == [
      "day 1 09:00  coordinator sends Maze v1 to Ana",
      "day 1 09:01  Ana receives Maze v1",
      "day 1 09:01  Ana accepts Maze v1, due day 1 09:31",
      "day 1 09:32  coordinator marks Ana's test of Maze v1 as handed back",
    ]
  })
}

test "the timeline doesn't show anyone accepting an offer that came after their hours"
    with scenarios {
  with_tool(() => {
    command = "- --loss 0 --duplicate 0 --delay 60 --silence 0 --timeline"
    stdout = run_command(command, input: solo_hunt.replace("12:00", "09:01")).stdout
    expect stdout.contains("Ana receives Maze v1")
    expect not stdout.contains("Ana accepts")
    expect stdout.contains("1 test sent out: 0 finished, 1 handed back")
  })
}

test "the timeline has each entry that has an effect, after its minute's other lines"
    with scenarios {
  hunt = `
    {
      "days": 2,
      "puzzles": [
        {"name": "Meta", "drafts": [], "told": [
          {"who": "Ana", "day": 2, "at": "24:00"}, {"who": "Bo", "at": "24:00"},
          {"who": "BO", "at": "09:00"}, {"who": "ana ", "at": "09:00"}, {"who": "Bo", "at": "09:00"}
        ]},
        {"name": "Maze", "drafts": [{"minutes": 1}], "told": [
          {"who": "Bo", "day": 2, "at": "23:59"}, {"who": "Bo", "at": "09:00"}, {"who": "Ana", "day": 3}
        ]}
      ],
      "volunteers": [
        {"name": "Ana", "hours": [{"from": "09:00", "to": "12:00"}]},
        {"name": "Bo", "hours": []}
      ]
    }
    `
  with_tool(() => {
    stdout = run_command("- {calm} --abandon 0 --timeline", input: hunt).stdout
    expect stdout.lines().filter(line => line.contains("told") or line.contains("sends")) == [
      "day 1 09:00  coordinator sends Maze v1 to Ana",
      "day 1 09:00  Bo is told Meta",
      "day 1 09:00  Ana is told Meta",
      "day 1 09:00  Bo is told Meta",
      "day 1 09:00  Bo is told Maze",
      "day 2 00:00  Bo is told Meta",
      "day 2 23:59  Bo is told Maze",
    ]
  })
}

test "the list of who is spoiled gives each person's earliest cause" with scenarios {
  hunt = `
    {
      "days": 1,
      "puzzles": [
        {
          "name": "Maze",
          "told": [{"who": "Ana", "at": "18:10"}, {"who": "Bo", "at": "21:00"}, {"who": "Bo", "at": "19:00"}],
          "drafts": []
        },
        {"name": "Meta", "gives_away": ["Maze"], "drafts": [{"tests": 2, "minutes": 60}]}
      ],
      "volunteers": [
        {"name": "Ana", "hours": [{"from": "18:00", "to": "20:00"}]},
        {"name": "Bo", "hours": [{"from": "19:00", "to": "21:00"}]},
        {"name": "Cy", "hours": [{"from": "09:00", "to": "09:30"}]}
      ]
    }
    `
  stdout = """
    Completed tests
      Draft    Finished  Wanted  Tested by
      Meta v1         2       2  Ana, Bo

    Running out of fresh solvers
      Puzzle  Fresh  Tests needed  Still fresh
      Maze        1             0  Cy
      Meta        1             0  Cy (no hours)

    Who is spoiled
      Puzzle  Volunteer  Since        Why
      Maze    Ana        day 1 18:00  sent Meta v1
      Maze    Bo         day 1 19:00  told Maze
      Meta    Ana        day 1 18:00  sent Meta v1
      Meta    Bo         day 1 19:00  sent Meta v1

    2 tests sent out: 2 finished, 0 handed back, 0 unanswered
    873 messages sent: 0 lost, 0 duplicated

    """
  expect_calm_report(hunt, stdout, option: "--spoilers")
}

test "asking who is spoiled changes nothing else in a run" with scenarios {
  with_tool(() => {
    command = "solo.json --timeline --seed {each(1..5)}"
    (before, some(rest)) = run_command("{command} --spoilers").stdout.cut_text("Who is spoiled\n")
      else panic("no section")
    (_, some(after)) = rest.cut_text("\n\n") else panic("no blank line")
    expect run_command(command).stdout == before + after
  })
}
