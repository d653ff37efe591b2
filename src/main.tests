// These run the real main on a simulated machine. This file tests the command itself, and has the
// helpers for end_to_end/, where each of the rules has a file.
import server/scenarios { CommandResult, run_command }

// Ana alone has to do Maze before Meta, which gives it away.
const solo_hunt = `
  {
    "days": 1,
    "puzzles": [
      {"name": "Meta", "gives_away": ["Maze"], "drafts": [{"minutes": 1}]},
      {"name": "Maze", "drafts": [{"minutes": 1}]}
    ],
    "volunteers": [{"name": "Ana", "hours": [{"from": "09:00", "to": "12:00"}]}]
  }
  `

const calm = "--loss 0 --duplicate 0 --delay 1 --silence 0"

fn with_tool(scene: fn()) {
  scenarios.run(main, autostart: false, files: [("solo.json", solo_hunt)], scene)
}

test "a hunt is simulated and reported" with scenarios {
  with_tool(() => {
    stdout = """
      Completed tests
        Draft    Finished  Wanted  Tested by
        Meta v1         1       1  Ana
        Maze v1         1       1  Ana

      Running out of fresh solvers
        Puzzle  Fresh  Tests needed  Still fresh
        Meta        0             0  nobody
        Maze        0             0  nobody

      2 tests sent out: 2 finished, 0 handed back, 0 unanswered
      297 messages sent: 0 lost, 0 duplicated

      """
    expect run_command("solo.json {calm} --abandon 0") == CommandResult { stdout }
  })
}

test "a seed repeats its run, from a file or from standard input" with scenarios {
  with_tool(() => {
    first = run_command("solo.json --seed 7")
    expect run_command("- --seed 7", input: solo_hunt) == first
    expect run_command("solo.json --seed 8") != first
  })
}

test "a mistake in the hunt exits with 1, and one in the command with 2" with scenarios {
  with_tool(() => {
    expect run_command("-", input: solo_hunt.replace("Meta", "Maze"))
      == CommandResult { exit_code: 1, stderr: "fresh-eyes: \"Maze\" is listed twice\n" }
    expect run_command("x")
      == CommandResult { exit_code: 2, stderr: "fresh-eyes: \"x\": no such file or folder\n" }
    expect run_command("solo.json --loss 101") == CommandResult {
      exit_code: 2,
      stderr: "fresh-eyes: --loss must be 0 to 100 (see --help)\n",
    }
  })
}

test "the timeline shows an abandoned test being handed back" with scenarios {
  with_tool(() => {
    expect run_command("solo.json {calm} --abandon 100 --timeline").stdout.lines()[..4] == [
      "day 1 09:00  coordinator sends Maze v1 to Ana",
      "day 1 09:01  Ana receives Maze v1",
      "day 1 09:01  Ana accepts Maze v1, due day 1 09:31",
      "day 1 09:32  coordinator marks Ana's test of Maze v1 as handed back",
    ]
  })
}

test "the timeline doesn't show anyone accepting an offer that came after their hours"
    with scenarios {
  with_tool(() => {
    command = "- --loss 0 --duplicate 0 --delay 60 --silence 0 --timeline"
    stdout = run_command(command, input: solo_hunt.replace("12:00", "09:01")).stdout
    expect stdout.contains("Ana receives Maze v1")
    expect not stdout.contains("Ana accepts")
    expect stdout.contains("1 test sent out: 0 finished, 1 handed back")
  })
}

pub fn expect_calm_report(hunt: Str, stdout: Str, abandon: Percent = 0, option: Str = "") {
  with_tool(() => {
    expect run_command("- {calm} --abandon {abandon} {option}", input: hunt)
      == CommandResult { stdout }
  })
}

test "a puzzle is running out if its fresh solvers never had hours for its latest draft"
    with scenarios {
  hunt = `
    {
      "days": 2,
      "puzzles": [
        {"name": "Maze", "drafts": [{"day": 2, "minutes": 60, "tests": 2}]},
        {"name": "Rebus", "drafts": [{"minutes": 30}]}
      ],
      "volunteers": [
        {"name": "Ana", "hours": [{"from": "18:00", "to": "20:00"}]},
        {"name": "Bo", "hours": [{"from": "09:00", "to": "11:00", "days": [1]}]},
        {"name": "Cy", "hours": [{"from": "12:00", "to": "12:45"}]},
        {"name": "Di", "hours": [{"from": "09:00", "to": "11:00", "days": [1]}]},
        {"name": "Eli", "hours": [{"from": "10:00", "to": "11:00", "days": [1]}]}
      ]
    }
    `
  stdout = """
    Completed tests
      Draft     Finished  Wanted  Tested by
      Maze v1          1       2  Ana
      Rebus v1         1       1  Bo

    Running out of fresh solvers
      Puzzle  Fresh  Tests needed  Still fresh
      Maze        4             1  Bo (no hours), Cy (no hours), Di (no hours), Eli (no hours)

    2 tests sent out: 2 finished, 0 handed back, 0 unanswered
    2,888 messages sent: 0 lost, 0 duplicated

    """
  expect_calm_report(hunt, stdout)
}

test "telling someone who isn't on the panel is a mistake, even after the last day" with scenarios {
  hunt = `
    {
      "days": 1,
      "puzzles": [
        {"name": "Maze", "told": [{"who": "Zed", "day": 5}], "drafts": [{"minutes": 30}]}
      ],
      "volunteers": [
        {"name": "Ana", "hours": [{"from": "18:00", "to": "20:00"}]}
      ]
    }
    `
  stderr = "fresh-eyes: \"Maze\" is told to \"Zed\", who isn't on the panel\n"
  with_tool(() => {
    expect run_command("-", input: hunt) == CommandResult { exit_code: 1, stderr }
  })
}

test "the timeline has each entry that has an effect, after its minute's other lines"
    with scenarios {
  hunt = `
    {
      "days": 2,
      "puzzles": [
        {"name": "Meta", "drafts": [], "told": [
          {"who": "Ana", "day": 2, "at": "24:00"}, {"who": "Bo", "at": "24:00"},
          {"who": "BO", "at": "09:00"}, {"who": "ana ", "at": "09:00"}, {"who": "Bo", "at": "09:00"}
        ]},
        {"name": "Maze", "drafts": [{"minutes": 1}], "told": [
          {"who": "Bo", "day": 2, "at": "23:59"}, {"who": "Bo", "at": "09:00"}, {"who": "Ana", "day": 3}
        ]}
      ],
      "volunteers": [
        {"name": "Ana", "hours": [{"from": "09:00", "to": "12:00"}]},
        {"name": "Bo", "hours": []}
      ]
    }
    `
  with_tool(() => {
    stdout = run_command("- {calm} --abandon 0 --timeline", input: hunt).stdout
    expect stdout.lines().filter(line => line.contains("told") or line.contains("sends")) == [
      "day 1 09:00  coordinator sends Maze v1 to Ana",
      "day 1 09:00  Bo is told Meta",
      "day 1 09:00  Ana is told Meta",
      "day 1 09:00  Bo is told Meta",
      "day 1 09:00  Bo is told Maze",
      "day 2 00:00  Bo is told Meta",
      "day 2 23:59  Bo is told Maze",
    ]
  })
}

test "the list of who is spoiled gives each person's earliest cause" with scenarios {
  hunt = `
    {
      "days": 1,
      "puzzles": [
        {
          "name": "Maze",
          "told": [{"who": "Ana", "at": "18:10"}, {"who": "Bo", "at": "21:00"}, {"who": "Bo", "at": "19:00"}],
          "drafts": []
        },
        {"name": "Meta", "gives_away": ["Maze"], "drafts": [{"tests": 2, "minutes": 60}]}
      ],
      "volunteers": [
        {"name": "Ana", "hours": [{"from": "18:00", "to": "20:00"}]},
        {"name": "Bo", "hours": [{"from": "19:00", "to": "21:00"}]},
        {"name": "Cy", "hours": [{"from": "09:00", "to": "09:30"}]}
      ]
    }
    `
  stdout = """
    Completed tests
      Draft    Finished  Wanted  Tested by
      Meta v1         2       2  Ana, Bo

    Running out of fresh solvers
      Puzzle  Fresh  Tests needed  Still fresh
      Maze        1             0  Cy
      Meta        1             0  Cy (no hours)

    Who is spoiled
      Puzzle  Volunteer  Since        Why
      Maze    Ana        day 1 18:00  sent Meta v1
      Maze    Bo         day 1 19:00  told Maze
      Meta    Ana        day 1 18:00  sent Meta v1
      Meta    Bo         day 1 19:00  sent Meta v1

    2 tests sent out: 2 finished, 0 handed back, 0 unanswered
    873 messages sent: 0 lost, 0 duplicated

    """
  expect_calm_report(hunt, stdout, option: "--spoilers")
}

test "asking who is spoiled changes nothing else in a run" with scenarios {
  with_tool(() => {
    command = "solo.json --timeline --seed {each(1..5)}"
    (before, some(rest)) = run_command("{command} --spoilers").stdout.cut_text("Who is spoiled\n")
      else panic("no section")
    (_, some(after)) = rest.cut_text("\n\n") else panic("no blank line")
    expect run_command(command).stdout == before + after
  })
}

test "preferring someone who isn't on the panel is a mistake, even after the last day"
    with scenarios {
  hunt = `
    {
      "days": 1,
      "puzzles": [
        {"name": "Maze", "drafts": [{"minutes": 30}, {"day": 5, "minutes": 30, "prefer": ["Ana", "Zed"]}]}
      ],
      "volunteers": [
        {"name": "Ana", "hours": [{"from": "18:00", "to": "22:00"}]},
        {"name": "Bo", "hours": [{"from": "18:00", "to": "22:00"}]}
      ]
    }
    `
  stderr = "fresh-eyes: draft 2 of \"Maze\" prefers \"Zed\", who isn't on the panel\n"
  with_tool(() => {
    expect run_command("-", input: hunt) == CommandResult { exit_code: 1, stderr }
  })
}

test "a tested puzzle is running out if its fresh solvers' hours are too short, or they have none"
    with scenarios {
  hunt = `
    {
      "days": 3,
      "puzzles": [
        {"name": "Maze", "drafts": [{"minutes": 60}]}
      ],
      "volunteers": [
        {"name": "Ana", "hours": [{"from": "18:00", "to": "20:00"}]},
        {"name": "Bo", "hours": []},
        {"name": "Cy", "hours": [{"from": "18:00", "to": "18:30"}]}
      ]
    }
    `
  stdout = """
    Completed tests
      Draft    Finished  Wanted  Tested by
      Maze v1         1       1  Ana

    Running out of fresh solvers
      Puzzle  Fresh  Tests needed  Still fresh
      Maze        2             0  Bo (no hours), Cy (no hours)

    1 test sent out: 1 finished, 0 handed back, 0 unanswered
    2,597 messages sent: 0 lost, 0 duplicated

    """
  expect_calm_report(hunt, stdout)
}

test "a revision after the last day doesn't hide that nobody had hours for the draft before it"
    with scenarios {
  hunt = `
    {
      "days": 3,
      "puzzles": [
        {"name": "Maze", "drafts": [{"day": 3, "minutes": 60}, {"day": 4, "minutes": 60}]}
      ],
      "volunteers": [
        {"name": "Ana", "hours": [{"from": "09:00", "to": "12:00", "days": [1]}]},
        {"name": "Bo", "hours": [{"from": "09:00", "to": "12:00", "days": [1]}]},
        {"name": "Cy", "hours": [{"from": "09:00", "to": "12:00", "days": [1]}]},
        {"name": "Di", "hours": [{"from": "09:00", "to": "12:00", "days": [1]}]}
      ]
    }
    `
  stdout = """
    Completed tests
      Draft    Finished  Wanted  Tested by
      Maze v1         0       1  nobody
      Maze v2         0       1  nobody

    Running out of fresh solvers
      Puzzle  Fresh  Tests needed  Still fresh
      Maze        4             2  Ana (no hours), Bo (no hours), Cy (no hours), Di (no hours)

    0 tests sent out: 0 finished, 0 handed back, 0 unanswered
    3,456 messages sent: 0 lost, 0 duplicated

    """
  expect_calm_report(hunt, stdout)
}

test "a name that's pasted again with odd spaces is listed twice" with scenarios {
  hunt = `
    {
      "days": 1,
      "puzzles": [
        {"name": "Maze", "drafts": [{"minutes": 30, "tests": 2}]}
      ],
      "volunteers": [
        {"name": "Ana Li", "hours": [{"from": "18:00", "to": "20:00"}]},
        {"name": "Ana\u00a0 Li\u200b", "hours": [{"from": "18:00", "to": "20:00"}]}
      ]
    }
    `
  stderr = "fresh-eyes: \"Ana\u{a0} Li\u{200b}\" is listed twice\n"
  with_tool(() => {
    expect run_command("-", input: hunt) == CommandResult { exit_code: 1, stderr }
  })
}

test "a told entry names someone, whichever apostrophe it has" with scenarios {
  hunt = `
    {
      "days": 1,
      "puzzles": [
        {"name": "Maze", "told": [{"who": "O\u2019Neil"}], "drafts": [{"minutes": 30, "tests": 2}]}
      ],
      "volunteers": [
        {"name": "O'Neil", "hours": [{"from": "18:00", "to": "20:00"}]},
        {"name": "Bo", "hours": [{"from": "18:00", "to": "20:00"}]}
      ]
    }
    `
  stdout = """
    Completed tests
      Draft    Finished  Wanted  Tested by
      Maze v1         1       2  Bo

    Running out of fresh solvers
      Puzzle  Fresh  Tests needed  Still fresh
      Maze        0             1  nobody

    1 test sent out: 1 finished, 0 handed back, 0 unanswered
    581 messages sent: 0 lost, 0 duplicated

    """
  expect_calm_report(hunt, stdout)
}

test "a date that's typed for the number of days is a mistake" with scenarios {
  hunt = `
    {
      "days": 20270108,
      "puzzles": [
        {"name": "Maze", "drafts": [{"minutes": 60}]}
      ],
      "volunteers": [
        {"name": "Ana", "hours": [{"from": "18:00", "to": "20:00"}]}
      ]
    }
    `
  stderr = "fresh-eyes: \"days\": must be at most 730\n"
  with_tool(() => {
    expect run_command("-", input: hunt) == CommandResult { exit_code: 1, stderr }
  })
}

const harbor_hunt: [u8] = embed "../hunts/harbor.json"

// A change to the rules may change this run.
test "the sample hunt is reported exactly, in README.md's rough week" with scenarios {
  stdout = """
    Completed tests
      Draft           Finished  Wanted  Tested by
      Lighthouse v1          2       2  Bo, Cy
      Lighthouse v2          1       2  Gus
      Tide Tables v1         2       2  Ivo, Bo
      Tide Tables v2         0       1  nobody
      Knots v1               2       2  Di, Ivo
      Harbor Meta v1         2       2  Fay, Ana

    Running out of fresh solvers
      Puzzle       Fresh  Tests needed  Still fresh
      Lighthouse       0             1  nobody
      Tide Tables      0             1  nobody

    23 tests sent out: 9 finished, 12 handed back, 2 unanswered
    9,029 messages sent: 4,455 lost, 434 duplicated

    """
  with_tool(() => {
    command = "- --seed 3 --loss 50 --silence 20 --abandon 40"
    expect run_command(command, input: harbor_hunt.utf8_lossy()) == CommandResult { stdout }
  })
}
