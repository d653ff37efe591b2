// Which tests are offered, and when.
import server/scenarios { CommandResult, run_command }
import ../main { expect_calm_report, with_tool }

test "one draft's further tests wait for another's first, and a meta follows both" with scenarios {
  hunt = `
    {
      "days": 1,
      "puzzles": [
        {"name": "Maze", "drafts": [{"minutes": 60, "tests": 3}]},
        {"name": "Knots", "drafts": [{"minutes": 60}]},
        {"name": "Meta", "gives_away": ["Maze"], "drafts": [{"minutes": 60}]}
      ],
      "volunteers": [
        {"name": "Ana", "hours": [{"from": "18:00", "to": "19:05"}]},
        {"name": "Bo", "hours": [{"from": "18:00", "to": "19:05"}]},
        {"name": "Cy", "hours": [{"from": "18:00", "to": "19:05"}]}
      ]
    }
    `
  stdout = """
    Completed tests
      Draft     Finished  Wanted  Tested by
      Maze v1          2       3  Ana, Cy
      Knots v1         1       1  Bo
      Meta v1          0       1  nobody

    Running out of fresh solvers
      Puzzle  Fresh  Tests needed  Still fresh
      Maze        1             1  Bo

    3 tests sent out: 3 finished, 0 handed back, 0 unanswered
    877 messages sent: 0 lost, 0 duplicated

    """
  expect_calm_report(hunt, stdout)
}

test "nightly hours begin the night before the hunt, and shifts that touch are one stretch"
    with scenarios {
  hunt = `
    {
      "days": 1,
      "puzzles": [
        {"name": "Maze", "drafts": [{"minutes": 45}]},
        {"name": "Knots", "drafts": [{"minutes": 100}]}
      ],
      "volunteers": [
        {"name": "Ana", "hours": [{"from": "21:00", "to": "01:00"}]},
        {
          "name": "Bo",
          "hours": [{"from": "10:00", "to": "11:00"}, {"from": "09:00", "to": "10:00"}]
        }
      ]
    }
    `
  stdout = """
    Completed tests
      Draft     Finished  Wanted  Tested by
      Maze v1          1       1  Ana
      Knots v1         1       1  Bo

    Running out of fresh solvers
      Puzzle  Fresh  Tests needed  Still fresh
      Maze        1             0  Bo
      Knots       1             0  Ana

    Who is spoiled
      Puzzle  Volunteer  Since        Why
      Maze    Ana        day 1 00:01  sent Maze v1
      Knots   Bo         day 1 09:00  sent Knots v1

    2 tests sent out: 2 finished, 0 handed back, 0 unanswered
    586 messages sent: 0 lost, 0 duplicated

    """
  expect_calm_report(hunt, stdout, option: "--spoilers")
}

test "an offer that arrives as it lapses still counts, and so does its replacement" with scenarios {
  hunt = `
    {
      "days": 1,
      "puzzles": [
        {"name": "Maze", "drafts": [{"minutes": 60}]}
      ],
      "volunteers": [
        {"name": "Ana", "hours": [{"from": "18:00", "to": "21:00"}]},
        {"name": "Bo", "hours": [{"from": "18:00", "to": "21:00"}]},
        {"name": "Cy", "hours": [{"from": "18:00", "to": "21:00"}]}
      ]
    }
    `
  stdout = """
    day 1 05:39  Bo goes silent
    day 1 11:01  Bo is back in touch
    day 1 18:00  coordinator sends Maze v1 to Ana
    day 1 18:05  coordinator sends Maze v1 to Ana
    day 1 18:10  coordinator sends Maze v1 to Ana
    day 1 18:15  coordinator sends Maze v1 to Ana
    day 1 18:20  coordinator sends Maze v1 to Ana
    day 1 18:25  coordinator sends Maze v1 to Ana
    day 1 18:30  Ana receives Maze v1
    day 1 18:30  Ana accepts Maze v1, due day 1 19:30
    day 1 18:30  coordinator marks Ana's test of Maze v1 as unanswered
    day 1 18:30  coordinator sends Maze v1 to Bo
    day 1 18:32  Bo receives Maze v1
    day 1 18:32  Bo accepts Maze v1, due day 1 20:00
    day 1 18:32  coordinator marks Ana's test of Maze v1 as under way again
    day 1 18:49  Cy goes silent
    day 1 19:25  Ana finishes Maze v1
    day 1 19:29  coordinator marks Ana's test of Maze v1 as finished
    day 1 19:30  Bo finishes Maze v1
    day 1 19:34  coordinator marks Bo's test of Maze v1 as finished
    day 1 19:38  Ana goes silent
    day 1 21:10  Cy is back in touch
    day 1 22:33  Ana is back in touch
    Completed tests
      Draft    Finished  Wanted  Tested by
      Maze v1         2       1  Ana, Bo

    Running out of fresh solvers
      Puzzle  Fresh  Tests needed  Still fresh
      Maze        1             0  Cy

    Who is spoiled
      Puzzle  Volunteer  Since        Why
      Maze    Ana        day 1 18:00  sent Maze v1
      Maze    Bo         day 1 18:30  sent Maze v1

    2 tests sent out: 2 finished, 0 handed back, 0 unanswered
    752 messages sent: 139 lost, 62 duplicated

    """
  with_tool(() => {
    command = "- --timeline --spoilers --seed 459 --silence 10"
    expect run_command(command, input: hunt) == CommandResult { stdout }
  })
}

test "nothing is offered if every check-in is lost" with scenarios {
  hunt = `
    {
      "days": 1,
      "puzzles": [
        {"name": "Maze", "drafts": [{"minutes": 30}]}
      ],
      "volunteers": [
        {"name": "Ana", "hours": [{"from": "18:00", "to": "20:00"}]}
      ]
    }
    `
  stdout = """
    Completed tests
      Draft    Finished  Wanted  Tested by
      Maze v1         0       1  nobody

    Running out of fresh solvers
      Puzzle  Fresh  Tests needed  Still fresh
      Maze        1             1  Ana

    0 tests sent out: 0 finished, 0 handed back, 0 unanswered
    288 messages sent: 288 lost, 0 duplicated

    """
  with_tool(() => {
    command = "- --loss 100 --silence 0"
    expect run_command(command, input: hunt) == CommandResult { stdout }
  })
}
