// All that a town's pages state, worked out once and in no language. Each edition only words it.

part facts/closed_days, facts/closed_day_rules

import ./alternatives { Nearby }
import ./calendar { Calendar }
import ./directory { Directory, are_consistent }
import ./door { Door }
import ./guide { Destination, Stretch }
import ./hours { midnight }
import ./timetable { Timetable }
import ./travel { Chain, Roads, is_quickest, leads }
import ./year { Day, Year }

// Where to go at each hour of these dates.
pub data Guide { days: List<Day>, stretches: List<Stretch> }

// A directory, with each pharmacy's calendar for one year.
pub type Survey {
  pub readonly directory: Directory,
  year: Year,
  calendars: List<Calendar>,
  without_duty: ProofOnly<List<Calendar>>,
  doors: List<List<Frozen<Door>>>,  // For each date and one more, and then for each pharmacy.
  roads: Roads,
}
  claim @calendars.size == @directory.pharmacies.size
  claim every calendar in @calendars { calendar.regular.size == @year.size() }
  claim every at in 0..@calendars.size {
    @calendars[at] == @directory.pharmacies[at].timetable.calendar(@year)
  }
  claim every at, pharmacy in @directory.pharmacies {
    pharmacy.timetable.is_stated_by(@calendars[at], @year)
  }
  claim @without_duty.size == @calendars.size
  claim every at, pharmacy in @directory.pharmacies {
    Timetable { ..pharmacy.timetable, duties: [] }.is_stated_by(@without_duty[at], @year)
  }
  claim @doors.size == @year.size() + 1 and door.agree_with(@doors, @calendars, @without_duty)
  claim @roads.links == @directory.links

pub fn Survey.new(take directory: Directory, year: Year) -> Survey {
  proved require are_consistent(directory.pharmacies)
  claim identical(result.directory, old directory) and result.year == year

  calendars = directory.pharmacies.map(pharmacy => pharmacy.timetable.calendar(year))
  without_duty =
    directory.pharmacies.map(pharmacy => pharmacy.timetable.without_duty().calendar(year))
  doors = door.by_date(calendars, without_duty, year.size())
  roads = Roads.new(directory.towns.size, directory.links)
  Survey { directory, year, calendars, without_duty: proof_only(without_duty), doors, roads }
}

spec fn Survey.is_measured_from(self, nearby: Nearby, town: Size) -> Bool {
  nearby.times.size == @directory.pharmacies.size and every at, pharmacy in @directory.pharmacies {
    is_quickest(nearby.times[at], @directory.links, town, pharmacy.town)
  }
}

fn Survey.nearby(self, town: Size) -> Nearby {
  claim @is_measured_from(result, town)

  times = @roads.times_from(town)
  Nearby.new(@directory.pharmacies.map(pharmacy => times[pharmacy.town]))
}

spec fn Survey.is_open_at(self, pharmacy: Int, day: Int, minute: Int) -> Bool {
  0 <= pharmacy < @calendars.size and @calendars[pharmacy].is_open_at(day, minute)
}

// Whether the door is open in this minute, the trip takes as long as it says, and the minute is
// marked exactly if the door would be shut without its duties.
spec fn Survey.is_true_destination(
  self,
  found: Destination,
  town: Size,
  day: Int,
  minute: Int,
) -> Bool {
  @is_open_at(found.pharmacy, day, minute)
    and is_quickest(
      found.minutes,
      @directory.links,
      town,
      @directory.pharmacies[found.pharmacy].town,
    )
    and found.is_duty == not @without_duty[found.pharmacy].is_open_at(day, minute)
}

// Whether nobody is sent further than some way to an open door, or nowhere although there's such a
// way.
spec fn Survey.is_nearest_destination(
  self,
  choice: Destination?,
  town: Size,
  day: Int,
  minute: Int,
) -> Bool {
  every other, pharmacy in @directory.pharmacies {
    every chain: Chain {
      if @is_open_at(other, day, minute)
          and leads(chain.journeys, @directory.links, town, pharmacy.town) {
        choice is some(found) and found.minutes <= chain.minutes()
      }
    }
  }
}

// Whether of the open ones that are equally near, it stays open longest, and then is listed first.
spec fn Survey.destination_wins_ties(
  self,
  found: Destination,
  town: Size,
  day: Day,
  minute: Int,
) -> Bool {
  found.pharmacy < @calendars.size and every other, pharmacy in @directory.pharmacies {
    if @is_open_at(other, day, minute)
        and is_quickest(found.minutes, @directory.links, town, pharmacy.town) {
      longer_by = @calendars[found.pharmacy].first_shut(day, minute)
        - @calendars[other].first_shut(day, minute)
      longer_by > 0 or (longer_by == 0 and found.pharmacy <= other)
    }
  }
}

spec fn Survey.is_best_destination(
  self,
  choice: Destination?,
  town: Size,
  day: Day,
  minute: Int,
) -> Bool {
  @is_nearest_destination(choice, town, day, minute)
    and (choice is not some(found)
      or (@is_true_destination(found, town, day, minute)
        and @destination_wins_ties(found, town, day, minute)))
}

// Whether what a stretch says is still true in this minute of the next date, and sends nobody
// further than they need to go. After the last date, a calendar is only open for what's left of
// that night.
spec fn Survey.still_holds(self, choice: Destination?, town: Size, day: Day, minute: Int) -> Bool {
  choice is some(found)
    and @is_true_destination(found, town, day + 1, minute)
    and @is_nearest_destination(choice, town, day + 1, minute)
}

// Whether it holds in each minute past midnight, and only ends then if it no longer holds or has
// lasted 24 hours.
spec fn Survey.ends_with_its_night(self, stretch: Stretch, town: Size, day: Day) -> Bool {
  end = stretch.span.end - midnight
  (every minute in 0..end { @still_holds(stretch.destination, town, day, minute) })
    and if 0 <= end < stretch.span.start { not @still_holds(stretch.destination, town, day, end) }
}

spec fn Survey.is_guide(self, stretches: [Stretch], town: Size, day: Day) -> Bool {
  guide.divide_a_date(stretches)
    and (every stretch in stretches {
      every minute in stretch.span.start..min(stretch.span.end, midnight) {
        @is_best_destination(stretch.destination, town, day, minute)
      }
    })
    and every stretch in stretches { @ends_with_its_night(stretch, town, day) }
}

proof fn doors_tell_what_is_best(
  survey: Survey,
  nearby: Nearby,
  choice: Destination?,
  town: Size,
  day: Day,
  minute: Int,
) {
  require survey.is_measured_from(nearby, town), day < survey.doors.size, 0 <= minute < midnight
  require guide.is_best_by_doors(choice, nearby.times, survey.doors[day], minute)
  claim survey.is_best_destination(choice, town, day, minute)
}

proof fn doors_tell_what_holds(
  survey: Survey,
  nearby: Nearby,
  choice: Destination?,
  town: Size,
  day: Day,
  minute: Int,
) {
  require survey.is_measured_from(nearby, town), day + 1 < survey.doors.size, 0 <= minute < midnight
  claim guide.still_holds_by_doors(choice, nearby.times, survey.doors[day + 1], minute)
    == survey.still_holds(choice, town, day, minute)
}

fn Survey.stretches(self, nearby: Nearby, day: Day) -> List<Stretch> {
  proved require nearby.times.size == @calendars.size
  require day < @year.size()
  claim every town: Size {
    if @is_measured_from(nearby, town) { @is_guide(result, town, day) }
  }

  found = guide.stretches(nearby, @doors[day], @doors[day + 1])
  prove every town: Size {
    if @is_measured_from(nearby, town) { @is_guide(found, town, day) }
  } by {
    prove every stretch in found {
      every minute in stretch.span.start..min(stretch.span.end, midnight) {
        @is_best_destination(stretch.destination, town, day, minute)
      }
    } by {
      doors_tell_what_is_best(self, nearby, stretch.destination, town, day, minute)
    }

    prove every stretch in found { @ends_with_its_night(stretch, town, day) } by {
      prove every minute in 0..midnight {
        guide.still_holds_by_doors(stretch.destination, nearby.times, @doors[day + 1], minute)
          == @still_holds(stretch.destination, town, day, minute)
      } by {
        doors_tell_what_holds(self, nearby, stretch.destination, town, day, minute)
      }
    }
  }

  found
}

pub fn Survey.guide(self, town: Size, day: Day) -> List<Stretch> {
  require day < @year.size()
  claim @is_guide(result, town, day)

  @stretches(@nearby(town), day)
}

// Dates that have the same stretches share a guide.
pub fn Survey.guides(self, town: Size) -> List<Guide> {
  // No date is left out, and each has the very stretches that the command prints for it.
  claim every day in 0..@year.size() {
    any each in result { each.days.has(day) }
  }

  claim every each in result {
    every day in each.days { day < @year.size() and each.stretches == @guide(town, day) }
  }

  // No two are the same, and they're in order of their first dates.
  claim every each in result { each.days.size > 0 and each.days.is_sorted() }
  claim every i in 0..result.size {
    every j in i + 1..result.size {
      result[i].stretches != result[j].stretches and result[i].days[0] < result[j].days[0]
    }
  }

  nearby = @nearby(town)
  var guides = List<Guide>()
  for day in 0..@year.size() {
    invariant every each in guides {
      each.days.size > 0 and each.days.is_sorted() and every earlier in each.days { earlier < day }
    }

    stretches = @stretches(nearby, day)
    if guides.find_where(each => each.stretches == stretches) is some(same) {
      guides[same].days.push(day)
    } else {
      guides.push(Guide { days: [day], stretches })
    }
  }

  guides
}
