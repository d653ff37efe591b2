type Hour = Int where 0 <= it <= 24
type EarlyDay = u32 where 1 <= it <= 3
type EarlyMinute = Int where 0 <= it <= 4 * 1440
type FewShifts = List<(Hour, Hour, List<EarlyDay>?)> where it.size <= 3

fn hours(from: Hour, to: Hour, take days: List<Day>? = none) -> Shift {
  Shift { from: ClockTime { minutes: from * 60 }, to: ClockTime { minutes: to * 60 }, days }
}

test describe {
  0    => "day 1 00:00"
  1439 => "day 1 23:59"
  1985 => "day 2 09:05"
}

test "a shift includes its first minute, and not its end" {
  shifts = [hours(9, 12)]
  expect available_until(shifts, 539, 9999) == 539
  expect available_until(shifts, 540, 9999) == 720
  expect available_until(shifts, 540, 600) == 600
  expect available_until(shifts, 720, 9999) == 720
}

test "shifts join up, even across midnight" {
  expect available_until([hours(12, 14), hours(9, 12)], 600, 9999) == 14 * 60
  expect available_until([hours(22, 2, [1])], 23 * 60, 9999) == 26 * 60
  expect available_until([hours(22, 2, [1])], 47 * 60, 9999) == 47 * 60
  expect available_until([hours(0, 24)], 0, 9999) == 9999
}

test "availability matches a timetable that's filled in by the hour" (
  drawn: FewShifts,
  now: EarlyMinute,
) {
  var timetable = Set<Int>(), shifts = List<Shift>()
  for (from, to, days) in drawn {
    shifts.push(hours(from, to, days.map(listed => listed.map(day => Day(day)))))
    length = if to > from { to - from } else { to + 24 - from }
    for day in 0..8 {
      if days is some(listed) and listed.all(other => other != day) { continue }
      for hour in 0..length { timetable.add((day - 1) * 24 + from + hour) }
    }
  }

  var expected: Int = now
  while expected < now + 2000 and timetable.has(expected / 60) { expected += 1 }
  expect available_until(shifts, now, now + 2000) == expected
}

test "there's room only for a stretch that's unbroken and ends in time" {
  shifts = [hours(9, 10), hours(11, 12), hours(23, 1, [2])]
  expect has_room(shifts, 60, 541, 720) and not has_room(shifts, 60, 541, 719)
  expect not has_room(shifts, 61, 0, 2 * 1440)
  expect has_room(shifts, 120, 0, 3 * 1440) and not has_room(shifts, 121, 0, 9 * 1440)
  expect has_room(shifts, 30, 2 * 1440 + 30, 2 * 1440 + 60)
}

test "stretches join the shifts that touch, and are cut off at both ends of the hunt" {
  found = stretches([hours(12, 14, [2]), hours(9, 12, [2]), hours(23, 1)], 2 * 1440)
  expect found.map(stretch => (stretch.from / 60, stretch.until / 60))
    == [(0, 1), (23, 25), (33, 38), (47, 48)]
}

test "every time on the clock reads back, and nothing else is a time" {
  for minutes in 0..=1440 {
    expect ClockTime.read("{ClockTime { minutes }}")?.minutes == minutes
  }

  expect ClockTime.read("9:05")?.minutes == 545
  expect ClockTime.read(each("", "9", ":30", "9:5", "24:01", "12:60", "-1:00", "09:00:00")) is none
}
