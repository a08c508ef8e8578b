// What the editor's rows mean, in the words of README.md and NOTES.md. The calendar is proved to
// agree with this, so it must not share helpers with the code that makes the calendar.
part of timetable

// Weekly hours have no period, and hold on every date.
spec fn includes(period: Period?, date: Date) -> Bool {
  period is not some(dates) or dates.first <= date <= dates.last
}

spec fn lies_inside(inner: Period?, outer: Period?) -> Bool {
  inner is some(a)
    and (outer is not some(b) or (a != b and b.first <= a.first and a.last <= b.last))
}

spec fn is_shorter(period: Period?, other: Period?) -> Bool {
  period is some(a)
    and (other is not some(b)
      or time.days_between(a.first, a.last) < time.days_between(b.first, b.last))
}

spec fn Row.names_weekday_of(self, date: Date) -> Bool {
  any weekday in @days.weekdays { Int(weekday) + 1 == date.weekday() }
}

// A holiday doesn't get its weekday's hours.
spec fn Timetable.is_named_by(self, row: Row, date: Date) -> Bool {
  includes(row.period, date)
    and if @holidays.has(date) { row.days.holidays } else { row.names_weekday_of(date) }
}

spec fn Row.closes_weekday_of(self, date: Date) -> Bool {
  includes(@period, date) and @names_weekday_of(date) and @hours.is_empty()
}

// A row counts on the dates that it names, unless a row for a period inside its own names them too.
// A row that closes a weekday closes a holiday on it, unless the holiday's hours are for the same
// period or a shorter one.
spec fn Timetable.counts(self, row: Row, date: Date) -> Bool {
  @is_named_by(row, date)
    and (every other in @rows {
      not (@is_named_by(other, date) and lies_inside(other.period, row.period))
    })
    and every other in @rows {
      if @holidays.has(date) and other.closes_weekday_of(date) {
        row.period == other.period or is_shorter(row.period, other.period)
      }
    }
}

spec fn Timetable.rows_cover(self, date: Date, minute: Int) -> Bool {
  any row in @rows { @counts(row, date) and covers(row.hours, minute) }
}

spec fn Timetable.duties_cover(self, date: Date, minute: Int) -> Bool {
  any duty in @duties { includes(duty.period, date) and covers(duty.hours, minute) }
}

// Whether the editor supplied this minute of an opening that begins on this date. It's counted from
// the date's 00:00, so it may be past midnight. Duty adds to any other hours.
spec fn Timetable.supplies(self, date: Date, minute: Int) -> Bool {
  @rows_cover(date, minute) or @duties_cover(date, minute)
}

// Whether the calendar has exactly the supplied minutes on each date of the year, and what's left
// of the night before it.
pub spec fn Timetable.is_stated_by(self, calendar: Calendar, year: Year) -> Bool {
  (every date: Date {
    every minute: Int {
      if date.year == year.number {
        calendar.begun_on_covers(date.day_of_year() - 1, minute) == @supplies(date, minute)
      }
    }
  })
    and every minute in 0..midnight {
      (minute < calendar.carried_over)
        == @supplies(Date { year: year.number - 1, month: 12, day: 31 }, midnight + minute)
    }
}

// Whether there are no two rows that would be refused together.
pub spec fn Timetable.is_consistent(self) -> Bool {
  every i in 0..@rows.size {
    every j in i + 1..@rows.size { not @rows[i].clashes_with(@rows[j]) }
  }
}

// Whether each row whose period lies wholly in this year names some date, or closes its weekday.
pub spec fn Timetable.has_a_date_for_each_row(self, year: Year) -> Bool {
  every row in @rows {
    if row.period is some(period) and period.first.year == year.number == period.last.year {
      any date: Date { @is_named_by(row, date) or row.closes_weekday_of(date) }
    }
  }
}

// The rest is what must never happen, whatever the rules above say.

// Someone who comes at night finds the door open for the whole of a duty, even in a closure.
pub proof fn no_duty_is_lost(timetable: Timetable, year: Year, duty: Duty, day: Day, minute: Int) {
  require timetable.duties.has(duty), day < year.size()
  require duty.period.first <= year.date(day) <= duty.period.last, covers(duty.hours, minute)
  claim if minute < midnight {
    timetable.calendar(year).is_open_at(day, minute)
  } else {
    timetable.calendar(year).is_open_at(day + 1, minute - midnight)
  }
}

// A pharmacy that's away is only listed as open for its duty, even on a holiday, unless another
// dated row says so.
pub proof fn no_closure_is_lost(timetable: Timetable, year: Year, away: Row, day: Day) {
  require timetable.is_consistent(), timetable.rows.has(away), day < year.size()
  require away.period is not none, away.closes_weekday_of(year.date(day))
  require every row in timetable.rows {
    row == away or row.period is none or not includes(row.period, year.date(day))
  }

  claim if timetable.calendar(year) returns calendar {
    every minute: Int {
      if calendar.begun_on_covers(day, minute) { timetable.duties_cover(year.date(day), minute) }
    }
  }

  prove every minute: Int { not timetable.rows_cover(year.date(day), minute) }
}

// A pharmacy keeps its weekly hours on a date that isn't a holiday or in a season.
pub proof fn no_weekly_hours_are_lost(timetable: Timetable, year: Year, weekly: Row, day: Day) {
  require timetable.is_consistent(), timetable.rows.has(weekly), day < year.size()
  require weekly.period is none, weekly.days.weekdays.has(year.weekday(day))
  require not timetable.holidays.has(year.date(day))
  require every row in timetable.rows {
    row.period is none or not includes(row.period, year.date(day))
  }

  claim every minute: Int {
    if covers(weekly.hours, minute) { timetable.calendar(year).begun_on_covers(day, minute) }
  }

  prove timetable.counts(weekly, year.date(day))
}
