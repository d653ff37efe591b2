// Which tests are offered, and when.
import server/scenarios
import ../main { expect_calm_report }

test "one draft's further tests wait for another's first, and a meta follows both" with scenarios {
  hunt = `
    {
      "days": 1,
      "puzzles": [
        {"name": "Maze", "drafts": [{"minutes": 60, "tests": 3}]},
        {"name": "Knots", "drafts": [{"minutes": 60}]},
        {"name": "Meta", "gives_away": ["Maze"], "drafts": [{"minutes": 60}]}
      ],
      "volunteers": [
        {"name": "Ana", "hours": [{"from": "18:00", "to": "19:05"}]},
        {"name": "Bo", "hours": [{"from": "18:00", "to": "19:05"}]},
        {"name": "Cy", "hours": [{"from": "18:00", "to": "19:05"}]}
      ]
    }
    `
  stdout = """
    Completed tests
      Draft     Finished  Wanted  Tested by
      Maze v1          2       3  Ana, Cy
      Knots v1         1       1  Bo
      Meta v1          0       1  nobody

    Running out of fresh solvers
      Puzzle  Fresh  Tests needed  Still fresh
      Maze        1             1  Bo

    3 tests sent out: 3 finished, 0 handed back, 0 unanswered
    877 messages sent: 0 lost, 0 duplicated

    """
  expect_calm_report(hunt, stdout)
}
