// What a guide needs to know about one pharmacy on one date.

import ./calendar { Calendar }
import ./hours { Hours, Minute, covers, is_merged, midnight }

// The hours are those of the date alone, from 00:00 to 24:00.
pub data Door {
  open: Hours,
  without_duty: Hours,
  runs_on: Size,  // For how many minutes it's open without a break from the next date's 00:00.
}

pub spec fn Door.is_tidy(self) -> Bool {
  is_merged(@open) and is_merged(@without_duty) and every span in @open { span.end <= midnight }
}

// What `shuts_at` has to return, found a minute at a time.
pub spec fn Door.first_shut(self, minute: Int) -> Int {
  decreases midnight - minute
  claim if minute <= midnight { result >= minute }

  if minute >= midnight { return midnight + @runs_on }
  if covers(@open, minute) { @first_shut(minute + 1) } else { minute }
}

pub spec fn Door.agrees_with(self, calendar: Calendar, without_duty: Calendar, day: Int) -> Bool {
  @is_tidy() and every minute in 0..midnight {
    covers(@open, minute) == calendar.is_open_at(day, minute)
      and covers(@without_duty, minute) == without_duty.is_open_at(day, minute)
      and @first_shut(minute) == calendar.first_shut(day, minute)
  }
}

// Returns a Door for each date, and one more for what's left of the last night. `without_duty` is
// the same pharmacy's calendar if it had no duties.
pub fn through_year(calendar: Calendar, without_duty: Calendar) -> List<Door> {
  require without_duty.regular.size == calendar.regular.size
  claim result.size == calendar.regular.size + 1
  claim every day in 0..result.size { result[day].agrees_with(calendar, without_duty, day) }

  size = calendar.regular.size
  after = Door { open: calendar.left_over(), without_duty: without_duty.left_over(), runs_on: 0 }
  var doors: List<Door> = [after], runs_on: Size = after.shuts_at(0)
  for day in reverse 0..size {
    invariant runs_on == calendar.first_shut(day, 0) and doors.size == size + 1 - day
    invariant every at in 0..doors.size { doors[at].agrees_with(calendar, without_duty, size - at) }

    door = Door { open: calendar.hours_on(day), without_duty: without_duty.hours_on(day), runs_on }
    prove every minute in 0..midnight {
      door.first_shut(minute) == calendar.first_shut(day, minute)
    } by {
      shuts_with_calendar(door, calendar, day, minute)
    }

    runs_on = door.shuts_at(0)
    doors.push(door)
  }

  doors.reversed()
}

pub spec fn agree_with(
  doors: [List<Frozen<Door>>],
  calendars: [Calendar],
  without_duty: [Calendar],
) -> Bool {
  every day in 0..doors.size {
    doors[day].size == calendars.size == without_duty.size and every at in 0..calendars.size {
      doors[day][at].agrees_with(calendars[at], without_duty[at], day)
    }
  }
}

// Returns each pharmacy's door for each of the year's dates, and for the one after them. Equal
// doors are shared. When few are open, each town's guide looks at all of them, and that's several
// times quicker if they fit in the cache.
pub fn by_date(
  calendars: [Calendar],
  without_duty: [Calendar],
  day_count: Size,
) -> List<List<Frozen<Door>>> {
  require without_duty.size == calendars.size,
    every each in calendars { each.regular.size == day_count }
  claim result.size == day_count + 1 and agree_with(result, calendars, without_duty)

  var doors = List.filled(day_count + 1, List<Frozen<Door>>()), seen = Map<Door, Frozen<Door>>()
  for at, calendar in calendars {
    invariant doors.size == day_count + 1 and every key, value in seen { value.value == key }
    invariant every day in 0..doors.size {
      doors[day].size == at and every other in 0..at {
        doors[day][other].agrees_with(calendars[other], without_duty[other], day)
      }
    }

    for day, each in through_year(calendar, without_duty[at]) {
      invariant doors.size == day_count + 1 and every key, value in seen { value.value == key }
      invariant every date in 0..doors.size {
        doors[date].size == (if date < day { at + 1 } else { at })
          and every other in 0..doors[date].size {
            doors[date][other].agrees_with(calendars[other], without_duty[other], date)
          }
      }

      doors[day].push(seen.get_or_insert_by(each, () => Frozen.of(each)))
    }
  }

  doors
}

// Returns the first minute, from this one on, in which the door is shut. It's counted from this
// date's 00:00, and may be many days later.
pub fn Door.shuts_at(self, minute: Minute) -> Int {
  proved require @is_tidy()
  claim result == @first_shut(minute)

  (is_open, until) = hours.state_at(@open, minute)
  if not is_open { return minute }
  if until == midnight { midnight + @runs_on } else { until }
}

// The rest is the proof of `through_year`.

proof fn shuts_with_calendar(door: Door, calendar: Calendar, day: Int, from: Int) {
  require 0 <= from < midnight, door.runs_on == calendar.first_shut(day + 1, 0)
  require every minute in 0..midnight {
    covers(door.open, minute) == calendar.is_open_at(day, minute)
  }

  decreases midnight - from
  claim door.first_shut(from) == calendar.first_shut(day, from)

  if from + 1 < midnight { shuts_with_calendar(door, calendar, day, from + 1) }
}
