// The puzzles that are reported as running out of fresh solvers.
import server/scenarios
import ../main { expect_calm_report }

test "a puzzle is running out if its fresh solvers never had hours for its latest draft"
    with scenarios {
  hunt = `
    {
      "days": 2,
      "puzzles": [
        {"name": "Maze", "drafts": [{"day": 2, "minutes": 60, "tests": 2}]},
        {"name": "Rebus", "drafts": [{"minutes": 30}]}
      ],
      "volunteers": [
        {"name": "Ana", "hours": [{"from": "18:00", "to": "20:00"}]},
        {"name": "Bo", "hours": [{"from": "09:00", "to": "11:00", "days": [1]}]},
        {"name": "Cy", "hours": [{"from": "12:00", "to": "12:45"}]},
        {"name": "Di", "hours": [{"from": "09:00", "to": "11:00", "days": [1]}]},
        {"name": "Eli", "hours": [{"from": "10:00", "to": "11:00", "days": [1]}]}
      ]
    }
    `
  stdout = """
    Completed tests
      Draft     Finished  Wanted  Tested by
      Maze v1          1       2  Ana
      Rebus v1         1       1  Bo

    Running out of fresh solvers
      Puzzle  Fresh  Tests needed  Still fresh
      Maze        4             1  Bo (no hours), Cy (no hours), Di (no hours), Eli (no hours)

    2 tests sent out: 2 finished, 0 handed back, 0 unanswered
    2,888 messages sent: 0 lost, 0 duplicated

    """
  expect_calm_report(hunt, stdout)
}

test "a tested puzzle is running out if its fresh solvers' hours are too short, or they have none"
    with scenarios {
  hunt = `
    {
      "days": 3,
      "puzzles": [
        {"name": "Maze", "drafts": [{"minutes": 60}]}
      ],
      "volunteers": [
        {"name": "Ana", "hours": [{"from": "18:00", "to": "20:00"}]},
        {"name": "Bo", "hours": []},
        {"name": "Cy", "hours": [{"from": "18:00", "to": "18:30"}]}
      ]
    }
    `
  stdout = """
    Completed tests
      Draft    Finished  Wanted  Tested by
      Maze v1         1       1  Ana

    Running out of fresh solvers
      Puzzle  Fresh  Tests needed  Still fresh
      Maze        2             0  Bo (no hours), Cy (no hours)

    1 test sent out: 1 finished, 0 handed back, 0 unanswered
    2,597 messages sent: 0 lost, 0 duplicated

    """
  expect_calm_report(hunt, stdout)
}

test "a revision after the last day doesn't hide that nobody had hours for the draft before it"
    with scenarios {
  hunt = `
    {
      "days": 3,
      "puzzles": [
        {"name": "Maze", "drafts": [{"day": 3, "minutes": 60}, {"day": 4, "minutes": 60}]}
      ],
      "volunteers": [
        {"name": "Ana", "hours": [{"from": "09:00", "to": "12:00", "days": [1]}]},
        {"name": "Bo", "hours": [{"from": "09:00", "to": "12:00", "days": [1]}]},
        {"name": "Cy", "hours": [{"from": "09:00", "to": "12:00", "days": [1]}]},
        {"name": "Di", "hours": [{"from": "09:00", "to": "12:00", "days": [1]}]}
      ]
    }
    `
  stdout = """
    Completed tests
      Draft    Finished  Wanted  Tested by
      Maze v1         0       1  nobody
      Maze v2         0       1  nobody

    Running out of fresh solvers
      Puzzle  Fresh  Tests needed  Still fresh
      Maze        4             2  Ana (no hours), Bo (no hours), Cy (no hours), Di (no hours)

    0 tests sent out: 0 finished, 0 handed back, 0 unanswered
    3,456 messages sent: 0 lost, 0 duplicated

    """
  expect_calm_report(hunt, stdout)
}
