import ./fixtures { SampleTimetable, date_of, day_of, duty, hours_of, row, this_year }
import ./timetable { Row }

fn days(first: Str, last: Str) -> List<Day> {
  this_year.days().filter(day => day_of(first) <= day <= day_of(last))
}

fn with_changes(changes: List<Row>) -> Schedule {
  holidays = Set.of([date_of("2027-05-06"), date_of("2027-08-01")])
  condense(Timetable { rows: changes + [row("mon-sat", "08:00-18:00")], holidays }, this_year)
}

test "only the holidays that change something are listed" {
  schedule = with_changes([])
  expect schedule.holidays == [Dated { days: [day_of("05-06")], hours: [] }]
  expect schedule.weekly.seasons.is_empty() and schedule.other_dates.is_empty()
}

test "adjoining rows make one season, which names only what changes and passes over a single date" {
  schedule = with_changes([
    row("sat", "closed", "2027-07-01..2027-07-31"),
    row("sat", "closed", "2027-08-01..2027-08-31"),
    row("daily", "08:00-12:00", "2027-07-14"),
  ])
  expect schedule.weekly.seasons
    == [Season { days: days("07-01", "08-31"), clauses: [Clause { days: [:sat], hours: [] }] }]
  expect schedule.other_dates == [Dated { days: [day_of("07-14")], hours: hours_of("08:00-12:00") }]
}

test "a closure is one range, through its Sundays and holidays" {
  schedule = with_changes([row("daily", "closed", "2027-05-03..2027-05-15")])
  expect schedule.other_dates == [Dated { days: days("05-03", "05-15"), hours: [] }]
  expect schedule.weekly.seasons.is_empty() and schedule.holidays.is_empty()
}

test "the longer part of the year is the usual one" {
  schedule = with_changes([row("sat", "closed", "2027-03-01..2027-12-31")])
  expect week.hours_on(schedule.weekly.usual, :sat) == []
  expect schedule.weekly.seasons.map(season => season.days) == [days("01-01", "02-28")]
}

test "duty keeps its hours past midnight" {
  timetable = Timetable { duties: [duty("2026-12-31..2027-01-02", "18:30-08:00")] }
  schedule = condense(timetable, this_year)
  expect schedule.duties == [Dated { days: [0, 1], hours: hours_of("18:30-08:00") }]
  expect schedule.carried_over == 480
}

test "any timetable comes back, and no date is in two lines" (sample: SampleTimetable) {
  timetable = sample.timetable()
  schedule = condense(timetable, this_year)
  expect schedule.expand(this_year) == timetable.calendar(this_year)

  dated = (schedule.holidays + schedule.other_dates).flat_map(line => line.days)
  seasonal = schedule.weekly.seasons.flat_map(season => season.days)
  expect Set.of(dated).size == dated.size and Set.of(seasonal).size == seasonal.size
}

// Two seasons with the same days, so that a short row can have the very week of either.
table Seasons   | weekdays: Str | summer: Str              | winter: Str {
  longer_winter | "mon-fri"     | "2027-07-01..2027-08-31" | "2027-10-01..2028-04-10"
  longer_summer | "mon-fri"     | "2027-05-01..2027-08-31" | "2027-11-01..2027-12-31"
  mostly_winter | "mon-fri"     | "2027-10-01..2027-11-15" | "2026-10-01..2027-08-31"
  a_fortnight   | "mon-fri"     | "2027-07-05..2027-07-16" | "2027-10-01..2028-04-10"
  saturdays     | "sat"         | "2027-07-01..2027-08-31" | "2027-10-01..2028-04-10"
}

const summer_hours = "08:00-12:00"
const winter_hours = "08:00-19:00"

fn Seasons.rows(self) -> List<Row> {
  [row(@weekdays, summer_hours, @summer), row(@weekdays, winter_hours, @winter)]
}

fn short_row(weekdays: Str, open: Str, first: Day, last: Day) -> Row {
  row(weekdays, open, "{this_year.date(first)}..{this_year.date(last)}")
}

test "a row of under a week leaves each season its line, whichever's hours it has" {
  set_time_limit(120s)
  seasons = each(Seasons.all)
  first = 10 * each(0..36) + 1
  last = first + each(0, 2, 5)

  // If the row takes dates from so short a season, the rest may be shorter as a list.
  if seasons is :a_fortnight and first <= day_of("07-16") and day_of("07-05") <= last { return }

  added = short_row(seasons.weekdays, each(summer_hours, winter_hours), first, last)
  before = with_changes(seasons.rows()).weekly
  after = with_changes(seasons.rows() + [added]).weekly

  expect before.seasons.size == 2 and after.usual == before.usual
  for season in before.seasons {
    kept = after.seasons.first_where(
      other => other.clauses == season.clauses and other.days.size > 6
    ) else panic("a season has lost its line")

    // A row can only move a season's end if it touches that end.
    if runs(season.days)
        .any(((from, to)) => { first - 1 <= from <= last + 1 or first - 1 <= to <= last + 1 }) {
      expect this_year.days()
        .all(day => first <= day <= last or kept.days.has(day) == season.days.has(day))
    } else {
      expect kept.days == season.days
    }
  }
}

test "a season keeps its line if another one runs on through a few of its days" {
  // Of the summer's hours in March, just three days are left, and winter is on both sides.
  schedule = with_changes([
    row("mon-fri", summer_hours, "2027-07-01..2027-08-31"),
    row("mon-fri", winter_hours, "2027-01-01..2027-03-01"),
    row("mon-fri", summer_hours, "2027-03-02..2027-03-11"),
    row("mon-fri", winter_hours, "2027-03-05..2027-03-11"),
    row("mon-fri", winter_hours, "2027-03-12..2027-04-10"),
  ])
  expect schedule.weekly.seasons.map(season => season.days)
    == [days("01-01", "04-10"), days("07-01", "08-31")]
  expect schedule.other_dates
    == [Dated { days: days("03-02", "03-04"), hours: hours_of(summer_hours) }]
}

test "a row of under a week lengthens a season that it adjoins, or leaves a gap with the weekly hours" {
  schedule = with_changes([
    row("mon-fri", summer_hours, "2027-07-01..2027-08-31"),
    row("mon-fri", summer_hours, "2027-09-01..2027-09-03"),
    row("mon-fri", "08:00-18:00", "2027-07-14"),
  ])
  expect schedule.weekly.seasons.map(season => season.days)
    == [days("07-01", "07-13") + days("07-15", "09-03")]
  expect schedule.other_dates.is_empty()
}

test "a year that's given a week at a time still has its usual week" {
  rows = List.filled_by(52, at => short_row("mon-fri", summer_hours, 3 + 7 * at, 7 + 7 * at))
  schedule = condense(Timetable { rows }, this_year)
  expect week.hours_on(schedule.weekly.usual, :wed) == hours_of(summer_hours)
  expect schedule.other_dates == [Dated { days: days("01-01", "01-01"), hours: [] }]
}
