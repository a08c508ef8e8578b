test "days, dates and weekdays agree" (year: Year) {
  for day in year.days() {
    expect year.day_of(year.date(day)) == day
    expect year.weekday(day) == weekday_of(year.date(day))
  }

  expect year.date(year.size() - 1) == Date { year: year.number, month: 12, day: 31 }
  expect year.day_of(year.eve()) is none
}

expect Year { number: 2027 }.weekday(0) == :fri
expect Year { number: 2028 }.size() == 366
expect Year { number: 2100 }.size() == 365

test runs {
  []                 => []
  [1, 2, 3, 5, 7, 8] => [(1, 3), (5, 5), (7, 8)]
}
