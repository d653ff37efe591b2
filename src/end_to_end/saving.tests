// Saving reserved solvers and last fresh solvers.
import server/scenarios
import ../main { expect_calm_report }

test "a first draft waits for someone else, if only one solver has hours for its revision"
    with scenarios {
  hunt = `
    {
      "days": 3,
      "puzzles": [
        {"name": "Maze", "drafts": [{"minutes": 30}, {"day": 3, "minutes": 30}]}
      ],
      "volunteers": [
        {"name": "Ana", "hours": [{"from": "18:00", "to": "20:00"}]},
        {"name": "Bo", "hours": [{"from": "19:00", "to": "21:00", "days": [1]}]},
        {"name": "Cy", "hours": [{"from": "19:00", "to": "21:00", "days": [1]}]},
        {"name": "Di", "hours": [{"from": "19:00", "to": "21:00", "days": [1]}]}
      ]
    }
    `
  stdout = """
    Completed tests
      Draft    Finished  Wanted  Tested by
      Maze v1         1       1  Bo
      Maze v2         1       1  Ana

    Running out of fresh solvers: none

    2 tests sent out: 2 finished, 0 handed back, 0 unanswered
    3,466 messages sent: 0 lost, 0 duplicated

    """
  expect_calm_report(hunt, stdout)
}

test "a spoiler waits for someone else, if only one solver has hours long enough for its puzzle"
    with scenarios {
  hunt = `
    {
      "days": 2,
      "puzzles": [
        {"name": "Maze", "drafts": [{"day": 2, "minutes": 90}]},
        {"name": "Meta", "gives_away": ["Maze"], "drafts": [{"minutes": 30}]}
      ],
      "volunteers": [
        {"name": "Ana", "hours": [{"from": "18:00", "to": "20:00"}]},
        {"name": "Bo", "hours": [{"from": "19:00", "to": "20:00"}]},
        {"name": "Cy", "hours": [{"from": "19:00", "to": "20:00"}]}
      ]
    }
    `
  stdout = """
    Completed tests
      Draft    Finished  Wanted  Tested by
      Maze v1         1       1  Ana
      Meta v1         1       1  Bo

    Running out of fresh solvers
      Puzzle  Fresh  Tests needed  Still fresh
      Maze        1             0  Cy (no hours)

    2 tests sent out: 2 finished, 0 handed back, 0 unanswered
    1,738 messages sent: 0 lost, 0 duplicated

    """
  expect_calm_report(hunt, stdout)
}

test "a second test doesn't take the only solver who has hours for the revision" with scenarios {
  hunt = `
    {
      "days": 2,
      "puzzles": [
        {"name": "Maze", "drafts": [{"minutes": 30, "tests": 2}, {"day": 2, "minutes": 30}]}
      ],
      "volunteers": [
        {"name": "Ana", "hours": [{"from": "18:00", "to": "20:00"}]},
        {"name": "Bo", "hours": [{"from": "09:00", "to": "10:00", "days": [1]}]},
        {"name": "Cy", "hours": [{"from": "09:00", "to": "09:15"}]}
      ]
    }
    `
  stdout = """
    Completed tests
      Draft    Finished  Wanted  Tested by
      Maze v1         1       2  Bo (replaced)
      Maze v2         1       1  Ana

    Running out of fresh solvers
      Puzzle  Fresh  Tests needed  Still fresh
      Maze        1             0  Cy (no hours)

    2 tests sent out: 2 finished, 0 handed back, 0 unanswered
    1,737 messages sent: 0 lost, 0 duplicated

    """
  expect_calm_report(hunt, stdout)
}

test "a first draft waits for someone else, if the others will be told before its revision ends"
    with scenarios {
  hunt = `
    {
      "days": 3,
      "puzzles": [
        {
          "name": "Maze",
          "told": [{"who": "Bo", "day": 2}, {"who": "Cy", "day": 3, "at": "19:29"}],
          "drafts": [{"minutes": 30}, {"day": 3, "minutes": 30}]
        }
      ],
      "volunteers": [
        {"name": "Ana", "hours": [{"from": "18:00", "to": "22:00"}]},
        {"name": "Bo", "hours": [{"from": "19:00", "to": "22:00"}]},
        {"name": "Cy", "hours": [{"from": "19:00", "to": "22:00"}]}
      ]
    }
    `
  stdout = """
    Completed tests
      Draft    Finished  Wanted  Tested by
      Maze v1         1       1  Bo
      Maze v2         1       1  Ana

    Running out of fresh solvers
      Puzzle  Fresh  Tests needed  Still fresh
      Maze        0             0  nobody

    2 tests sent out: 2 finished, 0 handed back, 0 unanswered
    2,602 messages sent: 0 lost, 0 duplicated

    """
  expect_calm_report(hunt, stdout)
}

test "someone who's to be told isn't saved for a draft after the last day" with scenarios {
  hunt = `
    {
      "days": 2,
      "puzzles": [
        {
          "name": "Maze",
          "told": [{"who": "Bo", "at": "12:00"}],
          "drafts": [{"day": 3, "minutes": 30}]
        },
        {
          "name": "Meta",
          "gives_away": ["Maze"],
          "told": [{"who": "Cy", "day": 2}],
          "drafts": [{"minutes": 30}]
        },
        {"name": "Rebus", "told": [{"who": "Ana", "day": 3}], "drafts": []}
      ],
      "volunteers": [
        {"name": "Ana", "hours": [{"from": "18:00", "to": "20:00", "days": [1]}]},
        {"name": "Bo", "hours": [{"from": "19:00", "to": "20:00", "days": [1]}]},
        {"name": "Cy", "hours": [{"from": "09:00", "to": "09:10"}]}
      ]
    }
    `
  stdout = """
    Completed tests
      Draft    Finished  Wanted  Tested by
      Maze v1         0       1  nobody
      Meta v1         0       1  nobody

    Running out of fresh solvers
      Puzzle  Fresh  Tests needed  Still fresh
      Maze        1             1  Ana
      Meta        1             1  Ana

    Who is spoiled
      Puzzle  Volunteer  Since        Why
      Maze    Bo         day 1 12:00  told Maze
      Maze    Cy         day 2 00:00  told Meta
      Meta    Bo         day 1 19:00  sent Meta v1
      Meta    Cy         day 2 00:00  told Meta

    1 test sent out: 0 finished, 1 handed back, 0 unanswered
    1,732 messages sent: 0 lost, 0 duplicated

    """
  expect_calm_report(hunt, stdout, abandon: 100, option: "--spoilers")
}

test "a reserved solver gets a first test that two last fresh solvers tie for" with scenarios {
  hunt = `
    {
      "days": 7,
      "puzzles": [
        {"name": "Maze", "told": [{"who": "Ana"}, {"who": "Cy"}], "drafts": [{"minutes": 150}]},
        {"name": "Knots", "told": [{"who": "Ana"}, {"who": "Bo"}], "drafts": [{"minutes": 150}]},
        {
          "name": "Tides",
          "told": [{"who": "Bo"}],
          "drafts": [{"day": 8, "minutes": 30}, {"day": 9, "minutes": 30}]
        },
        {"name": "Meta", "gives_away": ["Maze", "Knots", "Tides"], "drafts": [{"minutes": 60}]}
      ],
      "volunteers": [
        {"name": "Ana", "hours": [{"from": "09:00", "to": "12:00"}]},
        {"name": "Bo", "hours": [{"from": "18:00", "to": "20:00"}]},
        {"name": "Cy", "hours": [{"from": "18:00", "to": "20:00"}]}
      ]
    }
    `
  stdout = """
    Completed tests
      Draft     Finished  Wanted  Tested by
      Maze v1          0       1  nobody
      Knots v1         0       1  nobody
      Tides v1         0       1  nobody
      Tides v2         0       1  nobody
      Meta v1          1       1  Ana

    Running out of fresh solvers
      Puzzle  Fresh  Tests needed  Still fresh
      Maze        1             1  Bo (no hours)
      Knots       1             1  Cy (no hours)
      Tides       1             2  Cy

    1 test sent out: 1 finished, 0 handed back, 0 unanswered
    6,052 messages sent: 0 lost, 0 duplicated

    """
  expect_calm_report(hunt, stdout)
}

test "a reserved solver gets a first test that would use up a last fresh solver" with scenarios {
  hunt = `
    {
      "days": 3,
      "puzzles": [
        {"name": "Maze", "told": [{"who": "Ana"}, {"who": "Cy"}], "drafts": [{"minutes": 150}]},
        {
          "name": "Tides",
          "told": [{"who": "Bo"}],
          "drafts": [{"day": 8, "minutes": 30}, {"day": 9, "minutes": 30}]
        },
        {"name": "Meta", "gives_away": ["Maze", "Tides"], "drafts": [{"minutes": 60}]}
      ],
      "volunteers": [
        {"name": "Ana", "hours": [{"from": "09:00", "to": "12:00"}]},
        {"name": "Bo", "hours": [{"from": "18:00", "to": "20:00"}]},
        {"name": "Cy", "hours": [{"from": "12:00", "to": "12:30"}]}
      ]
    }
    `
  stdout = """
    Completed tests
      Draft     Finished  Wanted  Tested by
      Maze v1          0       1  nobody
      Tides v1         0       1  nobody
      Tides v2         0       1  nobody
      Meta v1          1       1  Ana

    Running out of fresh solvers
      Puzzle  Fresh  Tests needed  Still fresh
      Maze        1             1  Bo (no hours)
      Tides       1             2  Cy
      Meta        2             0  Bo, Cy (no hours)

    1 test sent out: 1 finished, 0 handed back, 0 unanswered
    2,596 messages sent: 0 lost, 0 duplicated

    """
  expect_calm_report(hunt, stdout)
}

test "a reserved solver who's a last fresh solver too waits all hunt for two others who tie"
    with scenarios {
  hunt = `
    {
      "days": 3,
      "puzzles": [
        {"name": "Maze", "told": [{"who": "Ana"}, {"who": "Cy"}], "drafts": [{"minutes": 150}]},
        {"name": "Knots", "told": [{"who": "Ana"}, {"who": "Bo"}], "drafts": [{"minutes": 150}]},
        {"name": "Rebus", "told": [{"who": "Bo"}, {"who": "Cy"}], "drafts": []},
        {
          "name": "Tides",
          "told": [{"who": "Bo"}],
          "drafts": [{"day": 8, "minutes": 30}, {"day": 9, "minutes": 30}]
        },
        {
          "name": "Meta",
          "gives_away": ["Maze", "Knots", "Rebus", "Tides"],
          "drafts": [{"minutes": 60}]
        }
      ],
      "volunteers": [
        {"name": "Ana", "hours": [{"from": "09:00", "to": "12:00"}]},
        {"name": "Bo", "hours": [{"from": "18:00", "to": "20:00"}]},
        {"name": "Cy", "hours": [{"from": "18:00", "to": "20:00"}]}
      ]
    }
    `
  stdout = """
    Completed tests
      Draft     Finished  Wanted  Tested by
      Maze v1          0       1  nobody
      Knots v1         0       1  nobody
      Tides v1         0       1  nobody
      Tides v2         0       1  nobody
      Meta v1          0       1  nobody

    Running out of fresh solvers
      Puzzle  Fresh  Tests needed  Still fresh
      Maze        1             1  Bo (no hours)
      Knots       1             1  Cy (no hours)
      Rebus       1             0  Ana
      Tides       2             2  Ana, Cy

    0 tests sent out: 0 finished, 0 handed back, 0 unanswered
    2,592 messages sent: 0 lost, 0 duplicated

    """
  expect_calm_report(hunt, stdout)
}

test "someone with no hours is fresh, and so takes away a last fresh solver's protection"
    with scenarios {
  hunt = `
    {
      "days": 2,
      "puzzles": [
        {"name": "Maze", "told": [{"who": "Cy"}], "drafts": [{"minutes": 90, "tests": 2}]},
        {
          "name": "Meta",
          "gives_away": ["Maze"],
          "drafts": [{"at": "18:00", "minutes": 30, "prefer": ["Ana"]}]
        }
      ],
      "volunteers": [
        {
          "name": "Ana",
          "hours": [{"from": "18:00", "to": "19:00", "days": [1]}, {"from": "18:00", "to": "21:00", "days": [2]}]
        },
        {"name": "Bo", "hours": [{"from": "09:00", "to": "12:00"}]},
        {"name": "Cy", "hours": [{"from": "18:00", "to": "19:00"}]},
        {"name": "Zed", "hours": []}
      ]
    }
    `
  stdout = """
    Completed tests
      Draft    Finished  Wanted  Tested by
      Maze v1         1       2  Bo
      Meta v1         1       1  Ana

    Running out of fresh solvers
      Puzzle  Fresh  Tests needed  Still fresh
      Maze        1             1  Zed (no hours)

    Who is spoiled
      Puzzle  Volunteer  Since        Why
      Maze    Ana        day 1 18:00  sent Meta v1
      Maze    Bo         day 1 09:00  sent Maze v1
      Maze    Cy         day 1 00:00  told Maze
      Meta    Ana        day 1 18:00  sent Meta v1

    2 tests sent out: 2 finished, 0 handed back, 0 unanswered
    2,314 messages sent: 0 lost, 0 duplicated

    """
  expect_calm_report(hunt, stdout, option: "--spoilers")
}
