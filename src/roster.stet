// Who is within their hours, and until when. Every waiting draft asks that every minute, so it's
// worked out once and kept until the next shift could begin.
import ./calendar { Minute }
import ./hunt { Hunt, VolunteerId, has_time }

pub data Duty { volunteer: VolunteerId, ends_at: Minute }

// The default covers no minute.
pub data Roster { from: Minute = 0, until: Minute = 0, duties: List<Duty> = [] }

pub fn Roster.covers(self, now: Minute) -> Bool { @from <= now < @until }

// In each minute that it covers, the roster has exactly those who have time for a test of any
// length.
pub spec fn Roster.matches(self, hunt: Hunt) -> Bool {
  every volunteer: VolunteerId { @is_right_about(hunt, volunteer) }
}

spec fn Roster.is_right_about(self, hunt: Hunt, volunteer: VolunteerId) -> Bool {
  every now in @from..@until {
    every end: Int {
      if now < end {
        has_time(hunt, Int(volunteer), now, end)
          == any duty in @duties { duty.volunteer == volunteer and end <= duty.ends_at }
      }
    }
  }
}

pub fn Roster.new(hunt: Hunt, now: Minute) -> Roster {
  claim result.covers(now) and result.matches(hunt)

  var roster = Roster { from: now, until: now + calendar.minutes_per_day }
  for number, person in hunt.volunteers {
    ends_at = calendar.available_until(person.hours, now, hunt.end())
    if now < ends_at {
      roster.duties.push(Duty { volunteer: VolunteerId(number), ends_at })
    }

    roster.until = min(roster.until, calendar.next_possible_start(person.hours, now))
  }

  roster
}
