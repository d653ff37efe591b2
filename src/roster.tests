import ./samples { ana, bo, daily, small_hunt }

test "a roster lasts until someone's hours begin" {
  var hunt = small_hunt(2)
  hunt.volunteers[ana].hours = [daily(540, 600)]
  hunt.volunteers[bo].hours = [daily(720, 780)]
  duties: List<Duty> = [Duty { volunteer: ana, ends_at: 600 }]
  expect Roster(hunt, 540) == Roster { from: 540, until: 720, duties }
  expect Roster(hunt, 780) == Roster { from: 780, until: 1440 + 540 }
}
