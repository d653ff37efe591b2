// Volunteers who are told an answer.
import server/scenarios
import ../main { expect_calm_report }

test "being told spoils a puzzle and those that it gives away, and no more" with scenarios {
  hunt = `
    {
      "days": 1,
      "puzzles": [
        {"name": "Knots", "drafts": [{"minutes": 30}]},
        {"name": "Maze", "gives_away": ["Knots"], "drafts": [{"at": "19:00", "minutes": 30}]},
        {
          "name": "Meta",
          "gives_away": ["Maze"],
          "told": [{"who": " ana"}],
          "drafts": [{"at": "20:00", "minutes": 30}]
        }
      ],
      "volunteers": [
        {"name": "Ana", "hours": [{"from": "18:00", "to": "22:00"}]},
        {"name": "Bo", "hours": [{"from": "19:00", "to": "22:00"}]}
      ]
    }
    `
  stdout = """
    Completed tests
      Draft     Finished  Wanted  Tested by
      Knots v1         1       1  Ana
      Maze v1          1       1  Bo
      Meta v1          1       1  Bo

    Running out of fresh solvers
      Puzzle  Fresh  Tests needed  Still fresh
      Knots       0             0  nobody
      Maze        0             0  nobody
      Meta        0             0  nobody

    Who is spoiled
      Puzzle  Volunteer  Since        Why
      Knots   Ana        day 1 18:00  sent Knots v1
      Knots   Bo         day 1 19:00  sent Maze v1
      Maze    Ana        day 1 00:00  told Meta
      Maze    Bo         day 1 19:00  sent Maze v1
      Meta    Ana        day 1 00:00  told Meta
      Meta    Bo         day 1 20:00  sent Meta v1

    3 tests sent out: 3 finished, 0 handed back, 0 unanswered
    589 messages sent: 0 lost, 0 duplicated

    """
  expect_calm_report(hunt, stdout, option: "--spoilers")
}

test "entries that are dated after the last day, or at 24:00 on it, spoil nobody" with scenarios {
  hunt = `
    {
      "days": 1,
      "puzzles": [
        {
          "name": "Maze",
          "told": [{"who": "Ana", "day": 2}, {"who": "Ana", "at": "24:00"}],
          "drafts": [{"minutes": 30}]
        }
      ],
      "volunteers": [
        {"name": "Ana", "hours": [{"from": "18:00", "to": "18:20"}]}
      ]
    }
    `
  stdout = """
    Completed tests
      Draft    Finished  Wanted  Tested by
      Maze v1         0       1  nobody

    Running out of fresh solvers
      Puzzle  Fresh  Tests needed  Still fresh
      Maze        1             1  Ana (no hours)

    Who is spoiled: none

    0 tests sent out: 0 finished, 0 handed back, 0 unanswered
    288 messages sent: 0 lost, 0 duplicated

    """
  expect_calm_report(hunt, stdout, option: "--spoilers")
}

test "a test has to end by the time that its solver is told, and is due then" with scenarios {
  hunt = `
    {
      "days": 1,
      "puzzles": [
        {"name": "Knots", "told": [{"who": "Ana", "at": "18:40"}], "drafts": [{"minutes": 41}]},
        {"name": "Maze", "told": [{"who": "Ana", "at": "18:40"}], "drafts": [{"minutes": 30}]}
      ],
      "volunteers": [
        {"name": "Ana", "hours": [{"from": "18:00", "to": "20:00"}]}
      ]
    }
    `
  stdout = """
    day 1 18:00  coordinator sends Maze v1 to Ana
    day 1 18:01  Ana receives Maze v1
    day 1 18:01  Ana accepts Maze v1, due day 1 18:40
    day 1 18:21  Ana finishes Maze v1
    day 1 18:22  coordinator marks Ana's test of Maze v1 as finished
    day 1 18:40  Ana is told Knots
    day 1 18:40  Ana is told Maze
    Completed tests
      Draft     Finished  Wanted  Tested by
      Knots v1         0       1  nobody
      Maze v1          1       1  Ana

    Running out of fresh solvers
      Puzzle  Fresh  Tests needed  Still fresh
      Knots       0             1  nobody
      Maze        0             0  nobody

    1 test sent out: 1 finished, 0 handed back, 0 unanswered
    292 messages sent: 0 lost, 0 duplicated

    """
  expect_calm_report(hunt, stdout, option: "--timeline")
}

test "someone who'll soon be told the answer is used first" with scenarios {
  hunt = `
    {
      "days": 2,
      "puzzles": [
        {
          "name": "Maze",
          "told": [{"who": "Bo", "day": 2, "at": "12:00"}],
          "drafts": [{"minutes": 30}]
        }
      ],
      "volunteers": [
        {"name": "Ana", "hours": [{"from": "18:00", "to": "20:00"}]},
        {"name": "Bo", "hours": [{"from": "18:00", "to": "20:00"}]}
      ]
    }
    `
  stdout = """
    Completed tests
      Draft    Finished  Wanted  Tested by
      Maze v1         1       1  Bo

    Running out of fresh solvers
      Puzzle  Fresh  Tests needed  Still fresh
      Maze        1             0  Ana

    1 test sent out: 1 finished, 0 handed back, 0 unanswered
    1,157 messages sent: 0 lost, 0 duplicated

    """
  expect_calm_report(hunt, stdout)
}
