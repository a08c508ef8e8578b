// The calendar year that an edition covers.

import time { Date }

pub type Weekday = mon | tue | wed | thu | fri | sat | sun

pub fn weekday_of(date: Date) -> Weekday {
  claim Int(result) + 1 == date.weekday()

  Weekday.all[date.weekday() - 1]
}

// A date, as the number of days since 1 January of the edition's year.
pub type Day = Int where 0 <= it < 366

// Year 0 is left out, since a year's first night begins in the year before it.
pub type YearNumber = Int where 1 <= it <= 9999

pub data Year { number: YearNumber }

pub fn Year.size(self) -> Int {
  claim 365 <= result <= 366

  if time.days_in_month(@number, 2) == 29 { 366 } else { 365 }
}

pub fn Year.days(self) -> List<Day> {
  claim result.size == @size(), every at in 0..result.size { result[at] == at }

  var days = List<Day>()
  for day in 0..@size() { days.push(day) }
  days
}

fn Year.first(self) -> Date { Date { year: @number, month: 1, day: 1 } }

// The last date of the year before.
pub fn Year.eve(self) -> Date { Date { year: @number - 1, month: 12, day: 31 } }

pub fn Year.date(self, day: Day) -> Date {
  claim result.day_number() == @eve().day_number() + 1 + day
  claim if day < @size() { result.year == @number and result.day_of_year() == day + 1 }

  date = Date.from_day_number(@first().day_number() + day)
  proof time.date_round_trip_from_day(@first().day_number() + day)
  proof time.epoch_day_is_monotonic(date, @first())
  date
}

pub fn Year.weekday(self, day: Day) -> Weekday {
  claim if day < @size() { result == weekday_of(@date(day)) }

  Weekday.all[(@first().weekday() - 1 + day) % 7]
}

// Returns none for a date in another year.
pub fn Year.day_of(self, date: Date) -> Day? {
  claim (result is not none) == (date.year == @number)
  claim if result is some(day) { day < @size() and @date(day) == date }

  proof time.epoch_day_round_trip(date)
  if date.year == @number { date.day_of_year() - 1 } else { none }
}

// Splits ascending numbers into runs of consecutive ones, and returns each run's first and last.
pub fn runs(numbers: [Int]) -> List<(Int, Int)> {
  var found = List<(Int, Int)>()
  for number in numbers {
    if found.last() is some((first, last)) and number == last + 1 {
      found[found.size - 1] = (first, number)
    } else {
      found.push((number, number))
    }
  }

  found
}
