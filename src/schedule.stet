// A pharmacy's year as it's printed: a usual week, its seasons, single dates and duty. It's the
// same in every language.

part seasons

import ./calendar { Calendar }
import ./hours { Hours, Minute }
import ./timetable { Timetable }
import ./week { Clause, Week }
import ./year { Day, Weekday, Year, runs }

// On these dates, the weekdays that the clauses name have other hours than usual.
pub data Season { days: List<Day>, clauses: List<Clause> }

pub data Weekly { usual: List<Clause> = [], seasons: List<Season> = [] }

pub spec fn Weekly.hides_no_night(self) -> Bool {
  (every clause in @usual { clause.hides_no_night() }) and every season in @seasons {
    every clause in season.clauses { clause.hides_no_night() }
  }
}

// Hours for a list of dates, whatever their weekdays are.
pub data Dated { days: List<Day>, hours: Hours }

pub data Schedule {
  weekly: Weekly = Weekly {},
  holidays: List<Dated> = [],  // These and `other_dates` replace the weekly hours.
  other_dates: List<Dated> = [],
  duties: List<Dated> = [],  // These add to them.
  carried_over: Minute = 0,
}

fn Weekly.hours_on(self, year: Year, day: Day) -> Hours {
  weekday = year.weekday(day)
  season = @seasons.first_where(each => each.days.has(day))
  if season is some(found) and week.hours_on(found.clauses, weekday) is some(open) { return open }
  week.hours_on(@usual, weekday) else []
}

fn Weekly.expand(self, year: Year) -> List<Hours> {
  claim result.size == year.size()

  year.days().map(day => @hours_on(year, day))
}

fn look_up(lines: [Dated], day: Day) -> Hours? {
  lines.first_where(line => line.days.has(day))?.hours
}

// What a schedule means.
pub fn Schedule.expand(self, year: Year) -> Calendar {
  weekly = @weekly.expand(year)
  Calendar {
    carried_over: @carried_over,
    regular: year.days().map(day => {
      look_up(@other_dates, day) else look_up(@holidays, day) else weekly[day]
    }),
    duty: year.days().map(day => look_up(@duties, day) else []),
  }
}

// Returns a short schedule that means exactly what the timetable does. Seasons are chosen by rules
// of thumb, but can't make it wrong, since `complete` lists whatever dates they miss.
pub fn condense(timetable: Timetable, year: Year) -> Schedule {
  claim result.expand(year) == timetable.calendar(year)
  claim if timetable.is_consistent() { timetable.is_stated_by(result.expand(year), year) }
  claim result.weekly.hides_no_night()

  calendar = timetable.calendar(year)
  holidays = year.days().filter(day => timetable.holidays.has(year.date(day)))
  complete(choose_weekly(timetable, calendar, holidays, year), calendar, holidays, year)
}

// Adds the dates on which `weekly` is wrong, and the duty.
fn complete(take weekly: Weekly, calendar: Calendar, holidays: [Day], year: Year) -> Schedule {
  require calendar.regular.size == year.size()
  claim result.expand(year) == calendar

  stated = weekly.expand(year)
  wrong = year.days().filter(day => stated[day] != calendar.regular[day])

  // A fortnight's closure is one range, which doesn't stop for a Sunday or a holiday.
  listed = bridged(wrong.filter(day => not holidays.has(day)), (gap, next) => {
    calendar.regular[gap] == calendar.regular[next]
      and calendar.regular[gap] == calendar.regular[gap - 1]
  })

  Schedule {
    weekly,
    holidays: group(wrong.filter(day => not listed.has(day)), calendar.regular),
    other_dates: group(listed, calendar.regular),
    duties: group(year.days().filter(day => not calendar.duty[day].is_empty()), calendar.duty),
    carried_over: calendar.carried_over,
  }
}

// Fills each gap in these ascending days if all of its days pass `may_join`, which is also given
// the day after the gap.
fn bridged(days: [Day], may_join: fn(Day, Day) -> Bool) -> List<Day> {
  var joined = List<Day>()
  for day in days {
    if joined.last() is some(last) {
      var from = day
      while from > last + 1 and may_join(from - 1, day) { from -= 1 }
      if from == last + 1 {
        for gap in from..day { joined.push(gap) }
      }
    }

    joined.push(day)
  }

  joined
}

// Makes one line for each of the hours that these days have.
fn group(days: [Day], open: [Hours]) -> List<Dated> {
  claim every day: Day {
    if days.has(day) { look_up(result, day) == open[day] } else { look_up(result, day) is none }
  }

  var kinds = List<Hours>()
  for at, day in days {
    invariant every earlier in days[..at] { kinds.has(open[earlier]) }

    kinds.push_unique(open[day])
  }

  kinds.map(kind => Dated { days: days.filter(day => open[day] == kind), hours: kind })
}
