// Time in a hunt, and the hours in which a volunteer is available.
import json { Json }

// Minutes since the midnight that begins day 1.
pub type Minute = Int

pub const minutes_per_day = 24 * 60

pub type Day = u32 where it >= 1

// A time on the clock, from 00:00 to 24:00.
pub data ClockTime { minutes: Int } where 0 <= minutes <= minutes_per_day

ClockTime is Shown {
  fn text(self) -> Text {
    "{(@minutes / 60).zero_pad(2)}:{(@minutes % 60).zero_pad(2)}"
  }
}

pub ClockTime is FromText {
  misfit = "must be a time from 00:00 to 24:00"

  fn read(text: Str) -> ClockTime? {
    (hour_digits, some(minute_digits)) = text.cut(':') else return none
    if hour_digits.size > 2 or minute_digits.size != 2 { return none }
    hour = try hour_digits.parse_digits(10)
    minute = try minute_digits.parse_digits(10)
    is_valid = (hour < 24 and minute < 60) or (hour == 24 and minute == 0)
    if is_valid { ClockTime { minutes: Int(hour * 60 + minute) } } else { none }
  }
}

pub fn start_of_day(day: Int) -> Minute { (day - 1) * minutes_per_day }

pub fn minute_at(day: Day, time: ClockTime) -> Minute { start_of_day(day) + time.minutes }

pub fn day_of(minute: Minute) -> Int { minute.floor_div(minutes_per_day) + 1 }

pub fn describe(minute: Minute) -> Text {
  clock = ClockTime { minutes: minute.floor_mod(minutes_per_day) }
  "day {day_of(minute)} {clock}"
}

// Hours that begin on each of `days`, or on every day if that's none. If `to` isn't after `from`,
// they end on the next day.
pub data Shift { from: ClockTime, to: ClockTime, days: List<Day>? = none }

pub Shift is Json

spec fn Shift.includes(self, day: Int, minute: Int) -> Bool {
  since_midnight = minute - (day - 1) * 1440
  end = if @from.minutes < @to.minutes { @to.minutes } else { @to.minutes + 1440 }
  @from.minutes <= since_midnight < end
    and if @days is some(days) {
      any listed in days { listed == day }
    } else {
      true
    }
}

pub spec fn is_on_duty(shifts: [Shift], minute: Int) -> Bool {
  any shift in shifts {
    any day: Int { shift.includes(day, minute) }
  }
}

pub spec fn is_on_duty_throughout(shifts: [Shift], from: Int, until: Int) -> Bool {
  every minute in from..until { is_on_duty(shifts, minute) }
}

pub spec fn has_stretch(shifts: [Shift], minutes: Int, from: Int, until: Int) -> Bool {
  any start in from..=until - minutes { is_on_duty_throughout(shifts, start, start + minutes) }
}

// When the shift that begins on `day` ends, if there is one and it includes `minute`.
fn Shift.end_around(self, day: Int, minute: Minute) -> Minute? {
  claim (result is not none) == @includes(day, minute)
  claim if result is some(end) {
    end > minute and every later in minute..end { @includes(day, later) }
  }

  if @days is some(days) and not days.any(listed => listed == day) { return none }
  last_day = if @to.minutes > @from.minutes { day } else { day + 1 }
  start = start_of_day(day) + @from.minutes
  end = start_of_day(last_day) + @to.minutes
  if start <= minute < end { end } else { none }
}

fn end_of_shift_around(shifts: [Shift], minute: Minute) -> Minute? {
  claim (result is not none) == is_on_duty(shifts, minute)
  claim if result is some(end) { end > minute and is_on_duty_throughout(shifts, minute, end) }

  today = day_of(minute)
  for at, shift in shifts {
    invariant every seen in shifts[..at] {
      not seen.includes(today, minute) and not seen.includes(today - 1, minute)
    }

    for day in [today, today - 1] {
      if shift.end_around(day, minute) is some(end) { return end }
    }
  }

  none
}

// The first minute from `now` on that's outside all the shifts, or `limit` if that comes sooner.
// Shifts that touch or overlap make one stretch.
pub fn available_until(shifts: [Shift], now: Minute, limit: Minute) -> Minute {
  claim min(now, limit) <= result <= limit and is_on_duty_throughout(shifts, now, result)
  claim result == limit or not is_on_duty(shifts, result)

  var reached = now
  while reached < limit {
    reached = end_of_shift_around(shifts, reached) else return reached
  }

  limit
}

// The next time that the clock shows the start of a shift, whichever days that shift lists.
pub fn next_possible_start(shifts: [Shift], now: Minute) -> Minute {
  claim result > now and every minute in now..result {
    if is_on_duty(shifts, minute) { is_on_duty_throughout(shifts, now, minute) }
  }

  var soonest = now + minutes_per_day
  for at, shift in shifts {
    invariant soonest > now and every seen in shifts[..at] {
      every day: Int { not (now < (day - 1) * 1440 + seen.from.minutes < soonest) }
    }

    latest_start = now - (now - shift.from.minutes).floor_mod(minutes_per_day)
    soonest = min(soonest, latest_start + minutes_per_day)
  }

  soonest
}

pub data Stretch { from: Minute, until: Minute }

// Each unbroken stretch of the shifts, from the start of day 1 up to `limit`.
pub fn stretches(shifts: [Shift], limit: Minute) -> List<Stretch> {
  claim every start: Int {
    every end: Int {
      if start < end {
        fits_in(result, start, end)
          == (0 <= start and end <= limit and is_on_duty_throughout(shifts, start, end))
      }
    }
  }

  var found = List<Stretch>(), from = 0
  while from < limit {
    invariant from >= 0 and every stretch in found {
      0 <= stretch.from
        and stretch.until <= limit
        and is_on_duty_throughout(shifts, stretch.from, stretch.until)
    }

    invariant every start in 0..from {
      every end: Int {
        if start < end <= limit and is_on_duty_throughout(shifts, start, end) {
          fits_in(found, start, end)
        }
      }
    }

    until = available_until(shifts, from, limit)
    if from < until { found.push(Stretch { from, until }) }
    from = next_possible_start(shifts, until)
  }

  found
}

pub spec fn fits_in(found: [Stretch], from: Int, until: Int) -> Bool {
  any stretch in found { stretch.from <= from and until <= stretch.until }
}

// A stretch can be moved back to the start of the shift that it begins in, so only those are tried.
spec fn fits_from(
  shifts: [Shift],
  shift: Shift,
  day: Int,
  minutes: Int,
  from: Int,
  until: Int,
) -> Bool {
  start = max(from, (day - 1) * 1440 + shift.from.minutes)
  shift.includes(day, start)
    and start + minutes <= until
    and is_on_duty_throughout(shifts, start, start + minutes)
}

// Whether the shifts have an unbroken stretch of this many minutes between `from` and `until`.
pub fn has_room(shifts: [Shift], minutes: Int, from: Minute, until: Minute) -> Bool {
  proved require minutes > 0
  claim result == has_stretch(shifts, minutes, from, until)

  for day in day_of(from) - 1..day_of(until) + 1 {
    invariant every earlier in day_of(from) - 1..day {
      every shift in shifts { not fits_from(shifts, shift, earlier, minutes, from, until) }
    }

    for shift in shifts {
      start = max(from, start_of_day(day) + shift.from.minutes)
      if shift.end_around(day, start) is none { continue }
      end = start + minutes
      if end <= until and available_until(shifts, start, end) == end { return true }
    }
  }

  false
}
