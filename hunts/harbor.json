{
  "days": 5,
  "puzzles": [
    {"name": "Lighthouse", "drafts": [
      {"day": 1, "minutes": 45, "tests": 2},
      {"day": 3, "at": "12:00", "minutes": 45, "tests": 2}
    ]},
    {"name": "Tide Tables", "drafts": [
      {"day": 1, "minutes": 60, "tests": 2},
      {"day": 4, "minutes": 60}
    ]},
    {"name": "Knots", "drafts": [{"day": 1, "minutes": 30, "tests": 2}]},
    {"name": "Harbor Meta", "gives_away": ["Lighthouse", "Tide Tables"], "drafts": [
      {"day": 2, "minutes": 90, "tests": 2}
    ]}
  ],
  "volunteers": [
    {"name": "Ana", "hours": [{"from": "18:00", "to": "22:00"}]},
    {"name": "Bo", "hours": [{"from": "09:00", "to": "12:00"}, {"from": "19:00", "to": "21:00"}]},
    {"name": "Cy", "hours": [{"from": "21:00", "to": "01:00"}]},
    {"name": "Di", "hours": [{"from": "09:00", "to": "17:00", "days": [1, 2, 5]}]},
    {"name": "Eli", "hours": [{"from": "12:00", "to": "13:00"}]},
    {"name": "Fay", "hours": [{"from": "17:00", "to": "23:00"}]},
    {"name": "Gus", "hours": [{"from": "10:00", "to": "20:00", "days": [3, 4, 5]}]},
    {"name": "Hana", "hours": [{"from": "18:00", "to": "21:00"}]},
    {"name": "Ivo", "hours": [{"from": "09:00", "to": "11:00"}]},
    {"name": "Jo", "hours": [{"from": "14:00", "to": "18:00"}]}
  ]
}
