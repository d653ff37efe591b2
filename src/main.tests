// These run the real main on a simulated machine. This file tests the command itself, and has the
// helpers for end_to_end/, where each of the rules has a file.
import server/scenarios { CommandResult, run_command }

// Ana alone has to do Maze before Meta, which gives it away.
const solo_hunt = `
  {
    "days": 1,
    "puzzles": [
      {"name": "Meta", "gives_away": ["Maze"], "drafts": [{"minutes": 1}]},
      {"name": "Maze", "drafts": [{"minutes": 1}]}
    ],
    "volunteers": [{"name": "Ana", "hours": [{"from": "09:00", "to": "12:00"}]}]
  }
  `

const calm = "--loss 0 --duplicate 0 --delay 1 --silence 0"

fn with_tool(scene: fn()) {
  scenarios.run(main, autostart: false, files: [("solo.json", solo_hunt)], scene)
}

test "a hunt is simulated and reported" with scenarios {
  with_tool(() => {
    stdout = """
      Completed tests
        Draft    Finished  Wanted  Tested by
        Meta v1         1       1  Ana
        Maze v1         1       1  Ana

      Running out of fresh solvers
        Puzzle  Fresh  Tests needed  Still fresh
        Meta        0             0  nobody
        Maze        0             0  nobody

      2 tests sent out: 2 finished, 0 handed back, 0 unanswered
      297 messages sent: 0 lost, 0 duplicated

      """
    expect run_command("solo.json {calm} --abandon 0") == CommandResult { stdout }
  })
}

test "a seed repeats its run, from a file or from standard input" with scenarios {
  with_tool(() => {
    first = run_command("solo.json --seed 7")
    expect run_command("- --seed 7", input: solo_hunt) == first
    expect run_command("solo.json --seed 8") != first
  })
}

test "a mistake in the hunt exits with 1, and one in the command with 2" with scenarios {
  with_tool(() => {
    expect run_command("-", input: solo_hunt.replace("Meta", "Maze"))
      == CommandResult { exit_code: 1, stderr: "fresh-eyes: \"Maze\" is listed twice\n" }
    expect run_command("x")
      == CommandResult { exit_code: 2, stderr: "fresh-eyes: \"x\": no such file or folder\n" }
    expect run_command("solo.json --loss 101") == CommandResult {
      exit_code: 2,
      stderr: "fresh-eyes: --loss must be 0 to 100 (see --help)\n",
    }
  })
}

test "the timeline shows an abandoned test being handed back" with scenarios {
  with_tool(() => {
    expect run_command("solo.json {calm} --abandon 100 --timeline").stdout.lines()[..4] == [
      "day 1 09:00  coordinator sends Maze v1 to Ana",
      "day 1 09:01  Ana receives Maze v1",
      "day 1 09:01  Ana accepts Maze v1, due day 1 09:31",
      "day 1 09:32  coordinator marks Ana's test of Maze v1 as handed back",
    ]
  })
}

test "the timeline doesn't show anyone accepting an offer that came after their hours"
    with scenarios {
  with_tool(() => {
    command = "- --loss 0 --duplicate 0 --delay 60 --silence 0 --timeline"
    stdout = run_command(command, input: solo_hunt.replace("12:00", "09:01")).stdout
    expect stdout.contains("Ana receives Maze v1")
    expect not stdout.contains("Ana accepts")
    expect stdout.contains("1 test sent out: 0 finished, 1 handed back")
  })
}

pub fn expect_calm_report(hunt: Str, stdout: Str, abandon: Percent = 0, option: Str = "") {
  with_tool(() => {
    expect run_command("- {calm} --abandon {abandon} {option}", input: hunt)
      == CommandResult { stdout }
  })
}

test "a puzzle is running out if its fresh solvers never had hours for its latest draft"
    with scenarios {
  hunt = `
    {
      "days": 2,
      "puzzles": [
        {"name": "Maze", "drafts": [{"day": 2, "minutes": 60, "tests": 2}]},
        {"name": "Rebus", "drafts": [{"minutes": 30}]}
      ],
      "volunteers": [
        {"name": "Ana", "hours": [{"from": "18:00", "to": "20:00"}]},
        {"name": "Bo", "hours": [{"from": "09:00", "to": "11:00", "days": [1]}]},
        {"name": "Cy", "hours": [{"from": "12:00", "to": "12:45"}]},
        {"name": "Di", "hours": [{"from": "09:00", "to": "11:00", "days": [1]}]},
        {"name": "Eli", "hours": [{"from": "10:00", "to": "11:00", "days": [1]}]}
      ]
    }
    `
  stdout = """
    Completed tests
      Draft     Finished  Wanted  Tested by
      Maze v1          1       2  Ana
      Rebus v1         1       1  Bo

    Running out of fresh solvers
      Puzzle  Fresh  Tests needed  Still fresh
      Maze        4             1  Bo (no hours), Cy (no hours), Di (no hours), Eli (no hours)

    2 tests sent out: 2 finished, 0 handed back, 0 unanswered
    2,888 messages sent: 0 lost, 0 duplicated

    """
  expect_calm_report(hunt, stdout)
}

test "telling someone who isn't on the panel is a mistake, even after the last day" with scenarios {
  hunt = `
    {
      "days": 1,
      "puzzles": [
        {"name": "Maze", "told": [{"who": "Zed", "day": 5}], "drafts": [{"minutes": 30}]}
      ],
      "volunteers": [
        {"name": "Ana", "hours": [{"from": "18:00", "to": "20:00"}]}
      ]
    }
    `
  stderr = "fresh-eyes: \"Maze\" is told to \"Zed\", who isn't on the panel\n"
  with_tool(() => {
    expect run_command("-", input: hunt) == CommandResult { exit_code: 1, stderr }
  })
}

test "someone who'll soon be told the answer is used first" with scenarios {
  hunt = `
    {
      "days": 2,
      "puzzles": [
        {
          "name": "Maze",
          "told": [{"who": "Bo", "day": 2, "at": "12:00"}],
          "drafts": [{"minutes": 30}]
        }
      ],
      "volunteers": [
        {"name": "Ana", "hours": [{"from": "18:00", "to": "20:00"}]},
        {"name": "Bo", "hours": [{"from": "18:00", "to": "20:00"}]}
      ]
    }
    `
  stdout = """
    Completed tests
      Draft    Finished  Wanted  Tested by
      Maze v1         1       1  Bo

    Running out of fresh solvers
      Puzzle  Fresh  Tests needed  Still fresh
      Maze        1             0  Ana

    1 test sent out: 1 finished, 0 handed back, 0 unanswered
    1,157 messages sent: 0 lost, 0 duplicated

    """
  expect_calm_report(hunt, stdout)
}

test "a test has to end by the time that its solver is told, and is due then" with scenarios {
  hunt = `
    {
      "days": 1,
      "puzzles": [
        {"name": "Knots", "told": [{"who": "Ana", "at": "18:40"}], "drafts": [{"minutes": 41}]},
        {"name": "Maze", "told": [{"who": "Ana", "at": "18:40"}], "drafts": [{"minutes": 30}]}
      ],
      "volunteers": [
        {"name": "Ana", "hours": [{"from": "18:00", "to": "20:00"}]}
      ]
    }
    `
  stdout = """
    day 1 18:00  coordinator sends Maze v1 to Ana
    day 1 18:01  Ana receives Maze v1
    day 1 18:01  Ana accepts Maze v1, due day 1 18:40
    day 1 18:21  Ana finishes Maze v1
    day 1 18:22  coordinator marks Ana's test of Maze v1 as finished
    day 1 18:40  Ana is told Knots
    day 1 18:40  Ana is told Maze
    Completed tests
      Draft     Finished  Wanted  Tested by
      Knots v1         0       1  nobody
      Maze v1          1       1  Ana

    Running out of fresh solvers
      Puzzle  Fresh  Tests needed  Still fresh
      Knots       0             1  nobody
      Maze        0             0  nobody

    1 test sent out: 1 finished, 0 handed back, 0 unanswered
    292 messages sent: 0 lost, 0 duplicated

    """
  expect_calm_report(hunt, stdout, option: "--timeline")
}

test "the timeline has each entry that has an effect, after its minute's other lines"
    with scenarios {
  hunt = `
    {
      "days": 2,
      "puzzles": [
        {"name": "Meta", "drafts": [], "told": [
          {"who": "Ana", "day": 2, "at": "24:00"}, {"who": "Bo", "at": "24:00"},
          {"who": "BO", "at": "09:00"}, {"who": "ana ", "at": "09:00"}, {"who": "Bo", "at": "09:00"}
        ]},
        {"name": "Maze", "drafts": [{"minutes": 1}], "told": [
          {"who": "Bo", "day": 2, "at": "23:59"}, {"who": "Bo", "at": "09:00"}, {"who": "Ana", "day": 3}
        ]}
      ],
      "volunteers": [
        {"name": "Ana", "hours": [{"from": "09:00", "to": "12:00"}]},
        {"name": "Bo", "hours": []}
      ]
    }
    `
  with_tool(() => {
    stdout = run_command("- {calm} --abandon 0 --timeline", input: hunt).stdout
    expect stdout.lines().filter(line => line.contains("told") or line.contains("sends")) == [
      "day 1 09:00  coordinator sends Maze v1 to Ana",
      "day 1 09:00  Bo is told Meta",
      "day 1 09:00  Ana is told Meta",
      "day 1 09:00  Bo is told Meta",
      "day 1 09:00  Bo is told Maze",
      "day 2 00:00  Bo is told Meta",
      "day 2 23:59  Bo is told Maze",
    ]
  })
}

test "being told spoils a puzzle and those that it gives away, and no more" with scenarios {
  hunt = `
    {
      "days": 1,
      "puzzles": [
        {"name": "Knots", "drafts": [{"minutes": 30}]},
        {"name": "Maze", "gives_away": ["Knots"], "drafts": [{"at": "19:00", "minutes": 30}]},
        {
          "name": "Meta",
          "gives_away": ["Maze"],
          "told": [{"who": " ana"}],
          "drafts": [{"at": "20:00", "minutes": 30}]
        }
      ],
      "volunteers": [
        {"name": "Ana", "hours": [{"from": "18:00", "to": "22:00"}]},
        {"name": "Bo", "hours": [{"from": "19:00", "to": "22:00"}]}
      ]
    }
    `
  stdout = """
    Completed tests
      Draft     Finished  Wanted  Tested by
      Knots v1         1       1  Ana
      Maze v1          1       1  Bo
      Meta v1          1       1  Bo

    Running out of fresh solvers
      Puzzle  Fresh  Tests needed  Still fresh
      Knots       0             0  nobody
      Maze        0             0  nobody
      Meta        0             0  nobody

    Who is spoiled
      Puzzle  Volunteer  Since        Why
      Knots   Ana        day 1 18:00  sent Knots v1
      Knots   Bo         day 1 19:00  sent Maze v1
      Maze    Ana        day 1 00:00  told Meta
      Maze    Bo         day 1 19:00  sent Maze v1
      Meta    Ana        day 1 00:00  told Meta
      Meta    Bo         day 1 20:00  sent Meta v1

    3 tests sent out: 3 finished, 0 handed back, 0 unanswered
    589 messages sent: 0 lost, 0 duplicated

    """
  expect_calm_report(hunt, stdout, option: "--spoilers")
}

test "the list of who is spoiled gives each person's earliest cause" with scenarios {
  hunt = `
    {
      "days": 1,
      "puzzles": [
        {
          "name": "Maze",
          "told": [{"who": "Ana", "at": "18:10"}, {"who": "Bo", "at": "21:00"}, {"who": "Bo", "at": "19:00"}],
          "drafts": []
        },
        {"name": "Meta", "gives_away": ["Maze"], "drafts": [{"tests": 2, "minutes": 60}]}
      ],
      "volunteers": [
        {"name": "Ana", "hours": [{"from": "18:00", "to": "20:00"}]},
        {"name": "Bo", "hours": [{"from": "19:00", "to": "21:00"}]},
        {"name": "Cy", "hours": [{"from": "09:00", "to": "09:30"}]}
      ]
    }
    `
  stdout = """
    Completed tests
      Draft    Finished  Wanted  Tested by
      Meta v1         2       2  Ana, Bo

    Running out of fresh solvers
      Puzzle  Fresh  Tests needed  Still fresh
      Maze        1             0  Cy
      Meta        1             0  Cy (no hours)

    Who is spoiled
      Puzzle  Volunteer  Since        Why
      Maze    Ana        day 1 18:00  sent Meta v1
      Maze    Bo         day 1 19:00  told Maze
      Meta    Ana        day 1 18:00  sent Meta v1
      Meta    Bo         day 1 19:00  sent Meta v1

    2 tests sent out: 2 finished, 0 handed back, 0 unanswered
    873 messages sent: 0 lost, 0 duplicated

    """
  expect_calm_report(hunt, stdout, option: "--spoilers")
}

test "entries that are dated after the last day, or at 24:00 on it, spoil nobody" with scenarios {
  hunt = `
    {
      "days": 1,
      "puzzles": [
        {
          "name": "Maze",
          "told": [{"who": "Ana", "day": 2}, {"who": "Ana", "at": "24:00"}],
          "drafts": [{"minutes": 30}]
        }
      ],
      "volunteers": [
        {"name": "Ana", "hours": [{"from": "18:00", "to": "18:20"}]}
      ]
    }
    `
  stdout = """
    Completed tests
      Draft    Finished  Wanted  Tested by
      Maze v1         0       1  nobody

    Running out of fresh solvers
      Puzzle  Fresh  Tests needed  Still fresh
      Maze        1             1  Ana (no hours)

    Who is spoiled: none

    0 tests sent out: 0 finished, 0 handed back, 0 unanswered
    288 messages sent: 0 lost, 0 duplicated

    """
  expect_calm_report(hunt, stdout, option: "--spoilers")
}

test "asking who is spoiled changes nothing else in a run" with scenarios {
  with_tool(() => {
    command = "solo.json --timeline --seed {each(1..5)}"
    (before, some(rest)) = run_command("{command} --spoilers").stdout.cut_text("Who is spoiled\n")
      else panic("no section")
    (_, some(after)) = rest.cut_text("\n\n") else panic("no blank line")
    expect run_command(command).stdout == before + after
  })
}

test "preferring someone who isn't on the panel is a mistake, even after the last day"
    with scenarios {
  hunt = `
    {
      "days": 1,
      "puzzles": [
        {"name": "Maze", "drafts": [{"minutes": 30}, {"day": 5, "minutes": 30, "prefer": ["Ana", "Zed"]}]}
      ],
      "volunteers": [
        {"name": "Ana", "hours": [{"from": "18:00", "to": "22:00"}]},
        {"name": "Bo", "hours": [{"from": "18:00", "to": "22:00"}]}
      ]
    }
    `
  stderr = "fresh-eyes: draft 2 of \"Maze\" prefers \"Zed\", who isn't on the panel\n"
  with_tool(() => {
    expect run_command("-", input: hunt) == CommandResult { exit_code: 1, stderr }
  })
}

test "a draft's tests go down its list, and then to the usual choice" with scenarios {
  hunt = `
    {
      "days": 1,
      "puzzles": [
        {"name": "Maze", "drafts": [{"minutes": 30, "tests": 3, "prefer": ["Eli", " cy ", "Eli"]}]}
      ],
      "volunteers": [
        {"name": "Ana", "hours": [{"from": "18:00", "to": "22:00"}]},
        {"name": "Bo", "hours": [{"from": "18:00", "to": "22:00"}]},
        {"name": "Cy", "hours": [{"from": "18:00", "to": "22:00"}]},
        {"name": "Di", "hours": [{"from": "18:00", "to": "22:00"}]},
        {"name": "Eli", "hours": [{"from": "18:00", "to": "22:00"}]}
      ]
    }
    `
  stdout = """
    Completed tests
      Draft    Finished  Wanted  Tested by
      Maze v1         3       3  Eli, Cy, Ana

    Running out of fresh solvers
      Puzzle  Fresh  Tests needed  Still fresh
      Maze        2             0  Bo, Di

    3 tests sent out: 3 finished, 0 handed back, 0 unanswered
    1,454 messages sent: 0 lost, 0 duplicated

    """
  expect_calm_report(hunt, stdout)
}

test "a preferred tester comes before someone whom the test would cost nothing" with scenarios {
  hunt = `
    {
      "days": 2,
      "puzzles": [
        {"name": "Maze", "told": [{"who": "Bo", "day": 2}], "drafts": [
          {"minutes": 30, "prefer": ["Di"]}
        ]}
      ],
      "volunteers": [
        {"name": "Ana", "hours": [{"from": "18:00", "to": "22:00"}]},
        {"name": "Bo", "hours": [{"from": "18:00", "to": "22:00"}]},
        {"name": "Cy", "hours": [{"from": "18:00", "to": "22:00"}]},
        {"name": "Di", "hours": [{"from": "18:00", "to": "22:00"}]}
      ]
    }
    `
  stdout = """
    Completed tests
      Draft    Finished  Wanted  Tested by
      Maze v1         1       1  Di

    Running out of fresh solvers: none

    1 test sent out: 1 finished, 0 handed back, 0 unanswered
    2,308 messages sent: 0 lost, 0 duplicated

    """
  expect_calm_report(hunt, stdout)
}

test "a test doesn't wait for preferred testers who have no time for it now" with scenarios {
  hunt = `
    {
      "days": 1,
      "puzzles": [
        {"name": "Maze", "drafts": [{"minutes": 60, "prefer": ["Di", "Eli", "Cy"]}]},
        {"name": "Knots", "drafts": [{"minutes": 60, "prefer": ["Di"]}]}
      ],
      "volunteers": [
        {"name": "Ana", "hours": [{"from": "18:00", "to": "22:00"}]},
        {"name": "Bo", "hours": [{"from": "18:00", "to": "22:00"}]},
        {"name": "Cy", "hours": [{"from": "18:00", "to": "22:00"}]},
        {"name": "Di", "hours": [{"from": "18:10", "to": "22:00"}]},
        {"name": "Eli", "hours": [{"from": "18:00", "to": "18:45"}]}
      ]
    }
    `
  stdout = """
    Completed tests
      Draft     Finished  Wanted  Tested by
      Maze v1          1       1  Cy
      Knots v1         1       1  Ana

    Running out of fresh solvers: none

    2 tests sent out: 2 finished, 0 handed back, 0 unanswered
    1,449 messages sent: 0 lost, 0 duplicated

    """
  expect_calm_report(hunt, stdout)
}

test "a revision doesn't inherit its draft's list" with scenarios {
  hunt = `
    {
      "days": 3,
      "puzzles": [
        {"name": "Maze", "drafts": [
          {"minutes": 30, "prefer": ["Eli", "Di"]},
          {"day": 2, "minutes": 30},
          {"day": 3, "minutes": 30, "prefer": []}
        ]}
      ],
      "volunteers": [
        {"name": "Ana", "hours": [{"from": "18:00", "to": "22:00"}]},
        {"name": "Bo", "hours": [{"from": "18:00", "to": "22:00"}]},
        {"name": "Cy", "hours": [{"from": "18:00", "to": "22:00"}]},
        {"name": "Di", "hours": [{"from": "18:00", "to": "22:00"}]},
        {"name": "Eli", "hours": [{"from": "18:00", "to": "22:00"}]},
        {"name": "Fay", "hours": [{"from": "18:00", "to": "22:00"}]}
      ]
    }
    `
  stdout = """
    Completed tests
      Draft    Finished  Wanted  Tested by
      Maze v1         1       1  Eli
      Maze v2         1       1  Ana
      Maze v3         1       1  Bo

    Running out of fresh solvers: none

    3 tests sent out: 3 finished, 0 handed back, 0 unanswered
    5,199 messages sent: 0 lost, 0 duplicated

    """
  expect_calm_report(hunt, stdout)
}

test "a list doesn't keep anyone back from another draft" with scenarios {
  hunt = `
    {
      "days": 1,
      "puzzles": [
        {"name": "Maze", "drafts": [{"minutes": 30}]},
        {"name": "Knots", "drafts": [{"minutes": 30, "prefer": ["Ana", "Di"]}]}
      ],
      "volunteers": [
        {"name": "Ana", "hours": [{"from": "18:00", "to": "22:00"}]},
        {"name": "Bo", "hours": [{"from": "18:00", "to": "22:00"}]},
        {"name": "Cy", "hours": [{"from": "18:00", "to": "22:00"}]},
        {"name": "Di", "hours": [{"from": "18:00", "to": "22:00"}]}
      ]
    }
    `
  stdout = """
    Completed tests
      Draft     Finished  Wanted  Tested by
      Maze v1          1       1  Ana
      Knots v1         1       1  Di

    Running out of fresh solvers: none

    2 tests sent out: 2 finished, 0 handed back, 0 unanswered
    1,161 messages sent: 0 lost, 0 duplicated

    """
  expect_calm_report(hunt, stdout)
}

test "a test that's handed back goes to the next person on the list" with scenarios {
  hunt = `
    {
      "days": 1,
      "puzzles": [
        {"name": "Maze", "drafts": [{"minutes": 60, "prefer": ["Eli", "Cy"]}]}
      ],
      "volunteers": [
        {"name": "Ana", "hours": [{"from": "18:00", "to": "21:00"}]},
        {"name": "Bo", "hours": [{"from": "18:00", "to": "21:00"}]},
        {"name": "Cy", "hours": [{"from": "18:00", "to": "21:00"}]},
        {"name": "Di", "hours": [{"from": "18:00", "to": "21:00"}]},
        {"name": "Eli", "hours": [{"from": "18:00", "to": "21:00"}]}
      ]
    }
    `
  stdout = """
    Completed tests
      Draft    Finished  Wanted  Tested by
      Maze v1         0       1  nobody

    Running out of fresh solvers: none

    Who is spoiled
      Puzzle  Volunteer  Since        Why
      Maze    Cy         day 1 19:31  sent Maze v1
      Maze    Eli        day 1 18:00  sent Maze v1

    2 tests sent out: 0 finished, 2 handed back, 0 unanswered
    1,448 messages sent: 0 lost, 0 duplicated

    """
  expect_calm_report(hunt, stdout, abandon: 100, option: "--spoilers")
}

test "a tested puzzle is running out if its fresh solvers' hours are too short, or they have none"
    with scenarios {
  hunt = `
    {
      "days": 3,
      "puzzles": [
        {"name": "Maze", "drafts": [{"minutes": 60}]}
      ],
      "volunteers": [
        {"name": "Ana", "hours": [{"from": "18:00", "to": "20:00"}]},
        {"name": "Bo", "hours": []},
        {"name": "Cy", "hours": [{"from": "18:00", "to": "18:30"}]}
      ]
    }
    `
  stdout = """
    Completed tests
      Draft    Finished  Wanted  Tested by
      Maze v1         1       1  Ana

    Running out of fresh solvers
      Puzzle  Fresh  Tests needed  Still fresh
      Maze        2             0  Bo (no hours), Cy (no hours)

    1 test sent out: 1 finished, 0 handed back, 0 unanswered
    2,597 messages sent: 0 lost, 0 duplicated

    """
  expect_calm_report(hunt, stdout)
}

test "a revision after the last day doesn't hide that nobody had hours for the draft before it"
    with scenarios {
  hunt = `
    {
      "days": 3,
      "puzzles": [
        {"name": "Maze", "drafts": [{"day": 3, "minutes": 60}, {"day": 4, "minutes": 60}]}
      ],
      "volunteers": [
        {"name": "Ana", "hours": [{"from": "09:00", "to": "12:00", "days": [1]}]},
        {"name": "Bo", "hours": [{"from": "09:00", "to": "12:00", "days": [1]}]},
        {"name": "Cy", "hours": [{"from": "09:00", "to": "12:00", "days": [1]}]},
        {"name": "Di", "hours": [{"from": "09:00", "to": "12:00", "days": [1]}]}
      ]
    }
    `
  stdout = """
    Completed tests
      Draft    Finished  Wanted  Tested by
      Maze v1         0       1  nobody
      Maze v2         0       1  nobody

    Running out of fresh solvers
      Puzzle  Fresh  Tests needed  Still fresh
      Maze        4             2  Ana (no hours), Bo (no hours), Cy (no hours), Di (no hours)

    0 tests sent out: 0 finished, 0 handed back, 0 unanswered
    3,456 messages sent: 0 lost, 0 duplicated

    """
  expect_calm_report(hunt, stdout)
}

test "a name that's pasted again with odd spaces is listed twice" with scenarios {
  hunt = `
    {
      "days": 1,
      "puzzles": [
        {"name": "Maze", "drafts": [{"minutes": 30, "tests": 2}]}
      ],
      "volunteers": [
        {"name": "Ana Li", "hours": [{"from": "18:00", "to": "20:00"}]},
        {"name": "Ana\u00a0 Li\u200b", "hours": [{"from": "18:00", "to": "20:00"}]}
      ]
    }
    `
  stderr = "fresh-eyes: \"Ana\u{a0} Li\u{200b}\" is listed twice\n"
  with_tool(() => {
    expect run_command("-", input: hunt) == CommandResult { exit_code: 1, stderr }
  })
}

test "a told entry names someone, whichever apostrophe it has" with scenarios {
  hunt = `
    {
      "days": 1,
      "puzzles": [
        {"name": "Maze", "told": [{"who": "O\u2019Neil"}], "drafts": [{"minutes": 30, "tests": 2}]}
      ],
      "volunteers": [
        {"name": "O'Neil", "hours": [{"from": "18:00", "to": "20:00"}]},
        {"name": "Bo", "hours": [{"from": "18:00", "to": "20:00"}]}
      ]
    }
    `
  stdout = """
    Completed tests
      Draft    Finished  Wanted  Tested by
      Maze v1         1       2  Bo

    Running out of fresh solvers
      Puzzle  Fresh  Tests needed  Still fresh
      Maze        0             1  nobody

    1 test sent out: 1 finished, 0 handed back, 0 unanswered
    581 messages sent: 0 lost, 0 duplicated

    """
  expect_calm_report(hunt, stdout)
}

test "a date that's typed for the number of days is a mistake" with scenarios {
  hunt = `
    {
      "days": 20270108,
      "puzzles": [
        {"name": "Maze", "drafts": [{"minutes": 60}]}
      ],
      "volunteers": [
        {"name": "Ana", "hours": [{"from": "18:00", "to": "20:00"}]}
      ]
    }
    `
  stderr = "fresh-eyes: \"days\": must be at most 730\n"
  with_tool(() => {
    expect run_command("-", input: hunt) == CommandResult { exit_code: 1, stderr }
  })
}

const harbor_hunt: [u8] = embed "../hunts/harbor.json"

// A change to the rules may change this run.
test "the sample hunt is reported exactly, in README.md's rough week" with scenarios {
  stdout = """
    Completed tests
      Draft           Finished  Wanted  Tested by
      Lighthouse v1          2       2  Bo, Cy
      Lighthouse v2          1       2  Gus
      Tide Tables v1         2       2  Ivo, Bo
      Tide Tables v2         0       1  nobody
      Knots v1               2       2  Di, Ivo
      Harbor Meta v1         2       2  Fay, Ana

    Running out of fresh solvers
      Puzzle       Fresh  Tests needed  Still fresh
      Lighthouse       0             1  nobody
      Tide Tables      0             1  nobody

    23 tests sent out: 9 finished, 12 handed back, 2 unanswered
    9,029 messages sent: 4,455 lost, 434 duplicated

    """
  with_tool(() => {
    command = "- --seed 3 --loss 50 --silence 20 --abandon 40"
    expect run_command(command, input: harbor_hunt.utf8_lossy()) == CommandResult { stdout }
  })
}
