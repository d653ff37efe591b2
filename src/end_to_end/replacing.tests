// A draft is replaced once its revision is ready.
import server/scenarios
import ../main { expect_calm_report }

test "the only solver gets the revision, and not the draft that it replaces" with scenarios {
  hunt = `
    {
      "days": 2,
      "puzzles": [
        {"name": "Maze", "drafts": [{"minutes": 30}, {"day": 2, "minutes": 30}]}
      ],
      "volunteers": [
        {"name": "Ana", "hours": [{"from": "18:00", "to": "20:00", "days": [2]}]}
      ]
    }
    `
  stdout = """
    Completed tests
      Draft    Finished  Wanted  Tested by
      Maze v1         0       1  nobody (replaced)
      Maze v2         1       1  Ana

    Running out of fresh solvers
      Puzzle  Fresh  Tests needed  Still fresh
      Maze        0             0  nobody

    1 test sent out: 1 finished, 0 handed back, 0 unanswered
    580 messages sent: 0 lost, 0 duplicated

    """
  expect_calm_report(hunt, stdout)
}

test "a test that's under way when its draft is replaced counts, and is that draft's last"
    with scenarios {
  hunt = `
    {
      "days": 1,
      "puzzles": [
        {"name": "Maze", "drafts": [{"minutes": 30, "tests": 2}, {"at": "18:10", "minutes": 30}]}
      ],
      "volunteers": [
        {"name": "Ana", "hours": [{"from": "18:00", "to": "19:00"}]},
        {"name": "Bo", "hours": [{"from": "19:00", "to": "21:00"}]},
        {"name": "Cy", "hours": [{"from": "19:00", "to": "21:00"}]},
        {"name": "Di", "hours": [{"from": "19:00", "to": "21:00"}]}
      ]
    }
    `
  stdout = """
    Completed tests
      Draft    Finished  Wanted  Tested by
      Maze v1         1       2  Ana (replaced)
      Maze v2         1       1  Bo

    Running out of fresh solvers: none

    2 tests sent out: 2 finished, 0 handed back, 0 unanswered
    1,161 messages sent: 0 lost, 0 duplicated

    """
  expect_calm_report(hunt, stdout)
}

test "a replaced draft that's handed back goes to nobody else, and needs no more tests"
    with scenarios {
  hunt = `
    {
      "days": 1,
      "puzzles": [
        {"name": "Maze", "drafts": [{"minutes": 30}, {"at": "18:10", "minutes": 30}]}
      ],
      "volunteers": [
        {"name": "Ana", "hours": [{"from": "18:00", "to": "19:00"}]},
        {"name": "Bo", "hours": [{"from": "20:00", "to": "21:00"}]},
        {"name": "Cy", "hours": [{"from": "22:00", "to": "23:00"}]}
      ]
    }
    `
  stdout = """
    Completed tests
      Draft    Finished  Wanted  Tested by
      Maze v1         0       1  nobody (replaced)
      Maze v2         0       1  nobody

    Running out of fresh solvers
      Puzzle  Fresh  Tests needed  Still fresh
      Maze        0             1  nobody

    3 tests sent out: 0 finished, 3 handed back, 0 unanswered
    876 messages sent: 0 lost, 0 duplicated

    """
  expect_calm_report(hunt, stdout, abandon: 100)
}

test "a draft that's dated after the last day replaces nothing, and has a solver saved for it"
    with scenarios {
  hunt = `
    {
      "days": 1,
      "puzzles": [
        {"name": "Maze", "drafts": [{"minutes": 30, "tests": 3}, {"day": 2, "minutes": 30}]}
      ],
      "volunteers": [
        {"name": "Ana", "hours": [{"from": "18:00", "to": "19:00"}]},
        {"name": "Bo", "hours": [{"from": "19:00", "to": "20:00"}]},
        {"name": "Cy", "hours": [{"from": "20:00", "to": "21:00", "days": [1]}]}
      ]
    }
    `
  stdout = """
    Completed tests
      Draft    Finished  Wanted  Tested by
      Maze v1         2       3  Ana, Bo
      Maze v2         0       1  nobody

    Running out of fresh solvers
      Puzzle  Fresh  Tests needed  Still fresh
      Maze        1             2  Cy

    2 tests sent out: 2 finished, 0 handed back, 0 unanswered
    873 messages sent: 0 lost, 0 duplicated

    """
  expect_calm_report(hunt, stdout)
}
