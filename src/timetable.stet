// What the editor supplies for one pharmacy, and the calendar that follows from it.

part timetable_rules

import time { Date }
import ./calendar { Calendar }
import ./hours { Hours, covers, midnight }
import ./week { Week }
import ./year { Day, Weekday, Year, weekday_of }

// It includes both dates.
pub data Period { first: Date, last: Date } where first <= last

fn Period.has(self, date: Date) -> Bool { @first <= date <= @last }

fn Period.is_inside(self, outer: Period) -> Bool {
  self != outer and outer.has(@first) and outer.has(@last)
}

// The days that a row names. A holiday counts as a day of its own, and not as its weekday.
pub data Days { weekdays: List<Weekday>, holidays: Bool = false }

// Reads days such as "mon-wed fri", "sun holiday" or "daily", which includes holidays.
pub fn Days.parse(text: Str) -> Days? {
  if text == "daily" { return Days { weekdays: copy Weekday.all, holidays: true } }
  if text.is_blank() { return none }

  var days = Days { weekdays: [] }
  for word in text.replace(",", " ").replace("–", "-").words() {
    if word == "holiday" {
      days.holidays = true
      continue
    }

    (from, to) = word.cut('-')
    first = Int(try Weekday.from_name(from))
    last = Int(try Weekday.from_name(to else from))
    for step in 0..=(last - first).floor_mod(7) {
      days.weekdays.push_unique(Weekday.all[(first + step) % 7])
    }
  }

  if days.holidays or not days.weekdays.is_empty() { days } else { none }
}

// A row of weekly hours, or with a period, a seasonal change.
pub data Row { period: Period?, days: Days, hours: Hours }

// Whether both rows name the same day, and neither is the narrower one.
pub fn Row.clashes_with(self, other: Row) -> Bool {
  shares_day = (@days.holidays and other.days.holidays)
    or @days.weekdays.any(day => other.days.weekdays.has(day))
  shares_day and match (@period, other.period) {
    (none, none) => true
    (some(a), some(b)) =>
      a.first <= b.last and b.first <= a.last and not a.is_inside(b) and not b.is_inside(a)
    else => false
  }
}

pub fn Row.is_in_force(self, date: Date) -> Bool { @period is not some(period) or period.has(date) }

// A row that closes a weekday closes a holiday on it too, or a pharmacy that's away for two weeks
// would still be listed with its holiday hours.
fn Row.applies_on(self, date: Date, is_holiday: Bool) -> Bool {
  if not @is_in_force(date) { return false }
  names_weekday = @days.weekdays.has(weekday_of(date))
  if is_holiday { @days.holidays or (names_weekday and @hours.is_empty()) } else { names_weekday }
}

// Whether a row names weekdays, and yet applies on no date of its period, which has to be a slip.
pub fn Row.is_idle(self, holidays: Set<Date>) -> Bool {
  period = @period else return false
  for number in Int(period.first.day_number())..=period.last.day_number() {
    date = Date.from_day_number(number)
    if @days.weekdays.is_empty() or @applies_on(date, holidays.has(date)) { return false }
  }

  true
}

// Whether a row names only holidays, and its period has none. That's only known if it lies wholly
// in this year, since another year's holidays may not have been entered.
pub fn Row.lacks_holiday(self, holidays: Set<Date>, year: Year) -> Bool {
  period = @period else return false
  @days.weekdays.is_empty()
    and period.first.year == year.number == period.last.year
    and not holidays.any(date => period.has(date))
}

// How many dates it's in force on. Weekly hours outlast any period.
pub fn Row.length(self) -> Int {
  @period.map(period => time.days_between(period.first, period.last) + 1) else Int.max_value()
}

// Of two rows that apply on a date, the shorter one counts. They can only be equally long on a
// holiday, if one gives holiday hours and the other closes the weekday.
fn Row.overrides(self, other: Row) -> Bool {
  if @length() != other.length() { return @length() < other.length() }
  if @period == other.period { @days.holidays } else { other.days.holidays }
}

// Duty that begins on each date of a period.
pub data Duty { period: Period, hours: Hours }

pub data Timetable { rows: List<Row> = [], duties: List<Duty> = [], holidays: Set<Date> = Set() }

pub fn Timetable.without_duty(self) -> Timetable { Timetable { ..self, duties: [] } }

spec fn prevails(best: Row, rows: [Row], applies: fn(Row) -> Bool) -> Bool {
  every other in rows {
    if applies(other) and other != best { best.overrides(other) }
  }
}

// Whether of any two equally long rows that apply, just one names holidays.
spec fn Timetable.ties_are_settled(self, applies: fn(Row) -> Bool) -> Bool {
  every a in @rows {
    every b in @rows {
      if applies(a) and applies(b) and a != b and a.length() == b.length() {
        a.days.holidays != b.days.holidays
      }
    }
  }
}

fn Timetable.hours_where(self, applies: fn(Row) -> Bool) -> Hours {
  claim if not any row in @rows { applies(row) } { result.is_empty() }
  claim if @ties_are_settled(applies) and any row in @rows { applies(row) } {
    any best in @rows {
      applies(best) and result == best.hours and prevails(best, @rows, applies)
    }
  }

  var chosen: read Row? = none
  for at, row in @rows {
    invariant if chosen is none {
      every earlier in @rows[..at] { not applies(earlier) }
    }

    invariant if chosen is some(best) {
      @rows.has(best)
        and applies(best)
        and (not @ties_are_settled(applies) or prevails(best, @rows[..at], applies))
    }

    if applies(row) and (chosen is not some(best) or row.overrides(best)) { chosen = row }
  }

  chosen?.hours else []  // A day that no row names is closed.
}

fn Timetable.regular_on(self, date: Date) -> Hours {
  claim if @is_consistent() {
    every minute: Int { covers(result, minute) == @rows_cover(date, minute) }
  }

  is_holiday = @holidays.has(date)
  @hours_where(row => row.applies_on(date, is_holiday))
}

fn Timetable.duty_on(self, date: Date) -> Hours {
  claim every minute: Int { covers(result, minute) == @duties_cover(date, minute) }

  hours.merged(@duties.filter(duty => duty.period.has(date)).flat_map(duty => duty.hours))
}

pub fn Timetable.calendar(self, year: Year) -> Calendar {
  claim result.regular.size == year.size()
  claim if @is_consistent() { @is_stated_by(result, year) }

  prove every date: Date {
    if date.year == year.number {
      date.day_of_year() <= year.size() and year.date(date.day_of_year() - 1) == date
    }
  } by {
    prove year.day_of(date) == date.day_of_year() - 1
  }

  Calendar {
    carried_over: hours.overrun(@regular_on(year.eve()) + @duty_on(year.eve())),
    regular: year.days().map(day => @regular_on(year.date(day))),
    duty: year.days().map(day => @duty_on(year.date(day))),
  }
}

fn Timetable.week_where(self, is_in_force: fn(Row) -> Bool) -> Week {
  Weekday.all.map(
    weekday => @hours_where(row => is_in_force(row) and row.days.weekdays.has(weekday))
  )
}

// The hours that have no dates.
pub fn Timetable.plain_week(self) -> Week { @week_where(row => row.period is none) }

// Consecutive days for which the rows in force give the same week.
pub data Phase { days: List<Day>, week: Week }

// Splits the year wherever the week changes.
pub fn Timetable.phases(self, year: Year) -> List<Phase> {
  var found = List<Phase>()
  for day in year.days() {
    date = year.date(day)
    is_new =
      day == 0 or @rows.any(row => row.is_in_force(date) != row.is_in_force(year.date(day - 1)))
    if is_new {
      week = @week_where(row => row.is_in_force(date))
      if found.last()?.week != week { found.push(Phase { days: [], week }) }
    }

    found[found.size - 1].days.push(day)
  }

  found
}
