// What a guide needs to know about one pharmacy on one date.

import ./calendar { Calendar }
import ./hours { Hours, Minute, midnight }

// The hours are those of the date alone, from 00:00 to 24:00.
pub data Door {
  open: Hours,
  without_duty: Hours,
  runs_on: Int,  // For how many minutes it's open without a break from the next date's 00:00.
}

// Returns a Door for each date. `without_duty` is the same pharmacy's calendar if it had no duties.
pub fn through_year(calendar: Calendar, without_duty: Calendar) -> List<Door> {
  var doors = List<Door>(), runs_on: Int = calendar.night_ends(calendar.regular.size)
  for day in reverse 0..calendar.regular.size {
    door = Door { open: calendar.hours_on(day), without_duty: without_duty.hours_on(day), runs_on }
    runs_on = door.shuts_at(0)
    doors.push(door)
  }

  doors.reversed()
}

// Returns the first minute, from this one on, in which the door is shut. It's counted from this
// date's 00:00, and may be many days later.
pub fn Door.shuts_at(self, minute: Minute) -> Int {
  (is_open, until) = hours.state_at(@open, minute)
  if not is_open { return minute }
  if until == midnight { midnight + @runs_on } else { until }
}
