// Reading a hunt: its mistakes, and when two names are the same.
import server/scenarios { CommandResult, run_command }
import ../main { expect_calm_report, with_tool }

test "a date that's typed for the number of days is a mistake" with scenarios {
  hunt = `
    {
      "days": 20270108,
      "puzzles": [
        {"name": "Maze", "drafts": [{"minutes": 60}]}
      ],
      "volunteers": [
        {"name": "Ana", "hours": [{"from": "18:00", "to": "20:00"}]}
      ]
    }
    `
  stderr = "fresh-eyes: \"days\": must be at most 730\n"
  with_tool(() => {
    expect run_command("-", input: hunt) == CommandResult { exit_code: 1, stderr }
  })
}

test "telling someone who isn't on the panel is a mistake, even after the last day" with scenarios {
  hunt = `
    {
      "days": 1,
      "puzzles": [
        {"name": "Maze", "told": [{"who": "Zed", "day": 5}], "drafts": [{"minutes": 30}]}
      ],
      "volunteers": [
        {"name": "Ana", "hours": [{"from": "18:00", "to": "20:00"}]}
      ]
    }
    `
  stderr = "fresh-eyes: \"Maze\" is told to \"Zed\", who isn't on the panel\n"
  with_tool(() => {
    expect run_command("-", input: hunt) == CommandResult { exit_code: 1, stderr }
  })
}

test "preferring someone who isn't on the panel is a mistake, even after the last day"
    with scenarios {
  hunt = `
    {
      "days": 1,
      "puzzles": [
        {"name": "Maze", "drafts": [{"minutes": 30}, {"day": 5, "minutes": 30, "prefer": ["Ana", "Zed"]}]}
      ],
      "volunteers": [
        {"name": "Ana", "hours": [{"from": "18:00", "to": "22:00"}]},
        {"name": "Bo", "hours": [{"from": "18:00", "to": "22:00"}]}
      ]
    }
    `
  stderr = "fresh-eyes: draft 2 of \"Maze\" prefers \"Zed\", who isn't on the panel\n"
  with_tool(() => {
    expect run_command("-", input: hunt) == CommandResult { exit_code: 1, stderr }
  })
}

test "a name that's pasted again with odd spaces is listed twice" with scenarios {
  hunt = `
    {
      "days": 1,
      "puzzles": [
        {"name": "Maze", "drafts": [{"minutes": 30, "tests": 2}]}
      ],
      "volunteers": [
        {"name": "Ana Li", "hours": [{"from": "18:00", "to": "20:00"}]},
        {"name": "Ana\u00a0 Li\u200b", "hours": [{"from": "18:00", "to": "20:00"}]}
      ]
    }
    `
  stderr = "fresh-eyes: \"Ana\u{a0} Li\u{200b}\" is listed twice\n"
  with_tool(() => {
    expect run_command("-", input: hunt) == CommandResult { exit_code: 1, stderr }
  })
}

test "a told entry names someone, whichever apostrophe it has" with scenarios {
  hunt = `
    {
      "days": 1,
      "puzzles": [
        {"name": "Maze", "told": [{"who": "O\u2019Neil"}], "drafts": [{"minutes": 30, "tests": 2}]}
      ],
      "volunteers": [
        {"name": "O'Neil", "hours": [{"from": "18:00", "to": "20:00"}]},
        {"name": "Bo", "hours": [{"from": "18:00", "to": "20:00"}]}
      ]
    }
    `
  stdout = """
    Completed tests
      Draft    Finished  Wanted  Tested by
      Maze v1         1       2  Bo

    Running out of fresh solvers
      Puzzle  Fresh  Tests needed  Still fresh
      Maze        0             1  nobody

    1 test sent out: 1 finished, 0 handed back, 0 unanswered
    581 messages sent: 0 lost, 0 duplicated

    """
  expect_calm_report(hunt, stdout)
}

test "names that differ in Turkish case are two people" with scenarios {
  hunt = `
    {
      "days": 1,
      "puzzles": [
        {"name": "Maze", "drafts": [{"minutes": 30, "tests": 2}]}
      ],
      "volunteers": [
        {"name": "Işık", "hours": [{"from": "18:00", "to": "20:00"}]},
        {"name": "IŞIK", "hours": [{"from": "18:00", "to": "20:00"}]}
      ]
    }
    `
  stdout = """
    Completed tests
      Draft    Finished  Wanted  Tested by
      Maze v1         2       2  Işık, IŞIK

    Running out of fresh solvers
      Puzzle  Fresh  Tests needed  Still fresh
      Maze        0             0  nobody

    2 tests sent out: 2 finished, 0 handed back, 0 unanswered
    585 messages sent: 0 lost, 0 duplicated

    """
  expect_calm_report(hunt, stdout)
}

test "a draft that's ready before the one that it revises is a mistake" with scenarios {
  hunt = `
    {
      "days": 3,
      "puzzles": [
        {"name": "Maze", "drafts": [{"day": 2, "minutes": 30}, {"day": 1, "minutes": 30}]}
      ],
      "volunteers": [
        {"name": "Ana", "hours": [{"from": "18:00", "to": "20:00"}]}
      ]
    }
    `
  stderr = "fresh-eyes: draft 2 of \"Maze\" is ready before the one that it revises\n"
  with_tool(() => {
    expect run_command("-", input: hunt) == CommandResult { exit_code: 1, stderr }
  })
}
