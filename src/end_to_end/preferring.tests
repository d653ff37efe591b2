// A draft's list of preferred testers.
import server/scenarios
import ../main { expect_calm_report }

test "a draft's tests go down its list, and then to the usual choice" with scenarios {
  hunt = `
    {
      "days": 1,
      "puzzles": [
        {"name": "Maze", "drafts": [{"minutes": 30, "tests": 3, "prefer": ["Eli", " cy ", "Eli"]}]}
      ],
      "volunteers": [
        {"name": "Ana", "hours": [{"from": "18:00", "to": "22:00"}]},
        {"name": "Bo", "hours": [{"from": "18:00", "to": "22:00"}]},
        {"name": "Cy", "hours": [{"from": "18:00", "to": "22:00"}]},
        {"name": "Di", "hours": [{"from": "18:00", "to": "22:00"}]},
        {"name": "Eli", "hours": [{"from": "18:00", "to": "22:00"}]}
      ]
    }
    `
  stdout = """
    Completed tests
      Draft    Finished  Wanted  Tested by
      Maze v1         3       3  Eli, Cy, Ana

    Running out of fresh solvers
      Puzzle  Fresh  Tests needed  Still fresh
      Maze        2             0  Bo, Di

    3 tests sent out: 3 finished, 0 handed back, 0 unanswered
    1,454 messages sent: 0 lost, 0 duplicated

    """
  expect_calm_report(hunt, stdout)
}

test "a preferred tester comes before someone whom the test would cost nothing" with scenarios {
  hunt = `
    {
      "days": 2,
      "puzzles": [
        {"name": "Maze", "told": [{"who": "Bo", "day": 2}], "drafts": [
          {"minutes": 30, "prefer": ["Di"]}
        ]}
      ],
      "volunteers": [
        {"name": "Ana", "hours": [{"from": "18:00", "to": "22:00"}]},
        {"name": "Bo", "hours": [{"from": "18:00", "to": "22:00"}]},
        {"name": "Cy", "hours": [{"from": "18:00", "to": "22:00"}]},
        {"name": "Di", "hours": [{"from": "18:00", "to": "22:00"}]}
      ]
    }
    `
  stdout = """
    Completed tests
      Draft    Finished  Wanted  Tested by
      Maze v1         1       1  Di

    Running out of fresh solvers: none

    1 test sent out: 1 finished, 0 handed back, 0 unanswered
    2,308 messages sent: 0 lost, 0 duplicated

    """
  expect_calm_report(hunt, stdout)
}

test "a test doesn't wait for preferred testers who have no time for it now" with scenarios {
  hunt = `
    {
      "days": 1,
      "puzzles": [
        {"name": "Maze", "drafts": [{"minutes": 60, "prefer": ["Di", "Eli", "Cy"]}]},
        {"name": "Knots", "drafts": [{"minutes": 60, "prefer": ["Di"]}]}
      ],
      "volunteers": [
        {"name": "Ana", "hours": [{"from": "18:00", "to": "22:00"}]},
        {"name": "Bo", "hours": [{"from": "18:00", "to": "22:00"}]},
        {"name": "Cy", "hours": [{"from": "18:00", "to": "22:00"}]},
        {"name": "Di", "hours": [{"from": "18:10", "to": "22:00"}]},
        {"name": "Eli", "hours": [{"from": "18:00", "to": "18:45"}]}
      ]
    }
    `
  stdout = """
    Completed tests
      Draft     Finished  Wanted  Tested by
      Maze v1          1       1  Cy
      Knots v1         1       1  Ana

    Running out of fresh solvers: none

    2 tests sent out: 2 finished, 0 handed back, 0 unanswered
    1,449 messages sent: 0 lost, 0 duplicated

    """
  expect_calm_report(hunt, stdout)
}

test "a test that's handed back goes to the next person on the list" with scenarios {
  hunt = `
    {
      "days": 1,
      "puzzles": [
        {"name": "Maze", "drafts": [{"minutes": 60, "prefer": ["Eli", "Cy"]}]}
      ],
      "volunteers": [
        {"name": "Ana", "hours": [{"from": "18:00", "to": "21:00"}]},
        {"name": "Bo", "hours": [{"from": "18:00", "to": "21:00"}]},
        {"name": "Cy", "hours": [{"from": "18:00", "to": "21:00"}]},
        {"name": "Di", "hours": [{"from": "18:00", "to": "21:00"}]},
        {"name": "Eli", "hours": [{"from": "18:00", "to": "21:00"}]}
      ]
    }
    `
  stdout = """
    Completed tests
      Draft    Finished  Wanted  Tested by
      Maze v1         0       1  nobody

    Running out of fresh solvers: none

    Who is spoiled
      Puzzle  Volunteer  Since        Why
      Maze    Cy         day 1 19:31  sent Maze v1
      Maze    Eli        day 1 18:00  sent Maze v1

    2 tests sent out: 0 finished, 2 handed back, 0 unanswered
    1,448 messages sent: 0 lost, 0 duplicated

    """
  expect_calm_report(hunt, stdout, abandon: 100, option: "--spoilers")
}

test "a revision doesn't inherit its draft's list" with scenarios {
  hunt = `
    {
      "days": 3,
      "puzzles": [
        {"name": "Maze", "drafts": [
          {"minutes": 30, "prefer": ["Eli", "Di"]},
          {"day": 2, "minutes": 30},
          {"day": 3, "minutes": 30, "prefer": []}
        ]}
      ],
      "volunteers": [
        {"name": "Ana", "hours": [{"from": "18:00", "to": "22:00"}]},
        {"name": "Bo", "hours": [{"from": "18:00", "to": "22:00"}]},
        {"name": "Cy", "hours": [{"from": "18:00", "to": "22:00"}]},
        {"name": "Di", "hours": [{"from": "18:00", "to": "22:00"}]},
        {"name": "Eli", "hours": [{"from": "18:00", "to": "22:00"}]},
        {"name": "Fay", "hours": [{"from": "18:00", "to": "22:00"}]}
      ]
    }
    `
  stdout = """
    Completed tests
      Draft    Finished  Wanted  Tested by
      Maze v1         1       1  Eli
      Maze v2         1       1  Ana
      Maze v3         1       1  Bo

    Running out of fresh solvers: none

    3 tests sent out: 3 finished, 0 handed back, 0 unanswered
    5,199 messages sent: 0 lost, 0 duplicated

    """
  expect_calm_report(hunt, stdout)
}

test "a list doesn't keep anyone back from another draft" with scenarios {
  hunt = `
    {
      "days": 1,
      "puzzles": [
        {"name": "Maze", "drafts": [{"minutes": 30}]},
        {"name": "Knots", "drafts": [{"minutes": 30, "prefer": ["Ana", "Di"]}]}
      ],
      "volunteers": [
        {"name": "Ana", "hours": [{"from": "18:00", "to": "22:00"}]},
        {"name": "Bo", "hours": [{"from": "18:00", "to": "22:00"}]},
        {"name": "Cy", "hours": [{"from": "18:00", "to": "22:00"}]},
        {"name": "Di", "hours": [{"from": "18:00", "to": "22:00"}]}
      ]
    }
    `
  stdout = """
    Completed tests
      Draft     Finished  Wanted  Tested by
      Maze v1          1       1  Ana
      Knots v1         1       1  Di

    Running out of fresh solvers: none

    2 tests sent out: 2 finished, 0 handed back, 0 unanswered
    1,161 messages sent: 0 lost, 0 duplicated

    """
  expect_calm_report(hunt, stdout)
}
