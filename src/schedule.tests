import ./fixtures { SampleTimetable, date_of, day_of, duty, hours_of, row, this_year }
import ./timetable { Row }

fn days(first: Str, last: Str) -> List<Day> {
  this_year.days().filter(day => day_of(first) <= day <= day_of(last))
}

fn with_changes(changes: List<Row>) -> Schedule {
  holidays = Set.of([date_of("2027-05-06"), date_of("2027-08-01")])
  condense(Timetable { rows: changes + [row("mon-sat", "08:00-18:00")], holidays }, this_year)
}

test "only the holidays that change something are listed" {
  schedule = with_changes([])
  expect schedule.holidays == [Dated { days: [day_of("05-06")], hours: [] }]
  expect schedule.weekly.seasons.is_empty() and schedule.other_dates.is_empty()
}

test "adjoining rows make one season, which names only what changes and passes over a single date" {
  schedule = with_changes([
    row("sat", "closed", "2027-07-01..2027-07-31"),
    row("sat", "closed", "2027-08-01..2027-08-31"),
    row("daily", "08:00-12:00", "2027-07-14"),
  ])
  expect schedule.weekly.seasons
    == [Season { days: days("07-01", "08-31"), clauses: [Clause { days: [:sat], hours: [] }] }]
  expect schedule.other_dates == [Dated { days: [day_of("07-14")], hours: hours_of("08:00-12:00") }]
}

test "a closure is one range, through its Sundays and holidays" {
  schedule = with_changes([row("daily", "closed", "2027-05-03..2027-05-15")])
  expect schedule.other_dates == [Dated { days: days("05-03", "05-15"), hours: [] }]
  expect schedule.weekly.seasons.is_empty() and schedule.holidays.is_empty()
}

test "the longer part of the year is the usual one" {
  schedule = with_changes([row("sat", "closed", "2027-03-01..2027-12-31")])
  expect week.hours_on(schedule.weekly.usual, :sat) == []
  expect schedule.weekly.seasons.map(season => season.days) == [days("01-01", "02-28")]
}

test "duty keeps its hours past midnight" {
  timetable = Timetable { duties: [duty("2026-12-31..2027-01-02", "18:30-08:00")] }
  schedule = condense(timetable, this_year)
  expect schedule.duties == [Dated { days: [0, 1], hours: hours_of("18:30-08:00") }]
  expect schedule.carried_over == 480
}

test "any timetable comes back, and no date is in two lines" (sample: SampleTimetable) {
  timetable = sample.timetable()
  schedule = condense(timetable, this_year)
  expect schedule.expand(this_year) == timetable.calendar(this_year)

  dated = (schedule.holidays + schedule.other_dates).flat_map(line => line.days)
  seasonal = schedule.weekly.seasons.flat_map(season => season.days)
  expect Set.of(dated).size == dated.size and Set.of(seasonal).size == seasonal.size
}
