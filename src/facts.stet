// All that a town's pages state, worked out once and in no language. Each edition only words it.
// This file has the Survey, from which the parts in facts/ work out closed days and guides.

part facts/closed_days, facts/closed_day_rules, facts/guides, facts/guide_rules

import ./alternatives { Nearby }
import ./calendar { Calendar }
import ./directory { Directory, are_consistent }
import ./door { Door }
import ./hours { midnight }
import ./timetable { Timetable }
import ./travel { Chain, Roads, is_quickest, leads }
import ./year { Day, Year }

// A directory, with each pharmacy's calendar for one year.
pub type Survey {
  pub readonly directory: Directory,
  year: Year,
  calendars: List<Calendar>,
  without_duty: ProofOnly<List<Calendar>>,
  doors: List<List<Frozen<Door>>>,  // For each date and one more, and then for each pharmacy.
  roads: Roads,
}
  claim @calendars.size == @directory.pharmacies.size
  claim every calendar in @calendars { calendar.regular.size == @year.size() }
  claim every at in 0..@calendars.size {
    @calendars[at] == @directory.pharmacies[at].timetable.calendar(@year)
  }
  claim every at, pharmacy in @directory.pharmacies {
    pharmacy.timetable.is_stated_by(@calendars[at], @year)
  }
  claim @without_duty.size == @calendars.size
  claim every at, pharmacy in @directory.pharmacies {
    Timetable { ..pharmacy.timetable, duties: [] }.is_stated_by(@without_duty[at], @year)
  }
  claim @doors.size == @year.size() + 1 and door.agree_with(@doors, @calendars, @without_duty)
  claim @roads.links == @directory.links

pub fn Survey.new(take directory: Directory, year: Year) -> Survey {
  proved require are_consistent(directory.pharmacies)
  claim identical(result.directory, old directory) and result.year == year

  calendars = directory.pharmacies.map(pharmacy => pharmacy.timetable.calendar(year))
  without_duty =
    directory.pharmacies.map(pharmacy => pharmacy.timetable.without_duty().calendar(year))
  doors = door.by_date(calendars, without_duty, year.size())
  roads = Roads.new(directory.towns.size, directory.links)
  Survey { directory, year, calendars, without_duty: proof_only(without_duty), doors, roads }
}

spec fn Survey.is_measured_from(self, nearby: Nearby, town: Size) -> Bool {
  nearby.times.size == @directory.pharmacies.size and every at, pharmacy in @directory.pharmacies {
    is_quickest(nearby.times[at], @directory.links, town, pharmacy.town)
  }
}

fn Survey.nearby(self, town: Size) -> Nearby {
  claim @is_measured_from(result, town)

  times = @roads.times_from(town)
  Nearby.new(@directory.pharmacies.map(pharmacy => times[pharmacy.town]))
}
