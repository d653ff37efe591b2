{
  "days": 3,
  "puzzles": [
    {"name": "Maze", "drafts": [
      {"minutes": 45},
      {"day": 2, "at": "12:00", "minutes": 45, "tests": 2}
    ]},
    {"name": "Meta", "gives_away": ["Maze"], "told": [{"who": "Di", "day": 2}], "drafts": [
      {"day": 3, "minutes": 90, "prefer": ["Bo", "Ana"]}
    ]}
  ],
  "volunteers": [
    {"name": "Ana", "hours": [{"from": "18:00", "to": "22:00"}]},
    {"name": "Bo", "hours": [{"from": "21:00", "to": "01:00", "days": [2, 3]}]},
    {"name": "Cy", "hours": [{"from": "19:00", "to": "21:00"}]},
    {"name": "Di", "hours": [{"from": "09:00", "to": "12:00"}]},
    {"name": "Eli", "hours": []}
  ]
}
