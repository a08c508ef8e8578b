// Shorthand that several modules' tests share.

import time { Date }
import ./directory { Directory }
import ./hours { Hours }
import ./phrases { Language, Phrases }
import ./timetable { Days, Duty, Period, Row, Timetable }
import ./year { Day, Weekday, Year }

pub const this_year = Year { number: 2027 }

pub fn hours_of(text: Str) -> Hours {
  hours.parse(text) catch _ { panic("a test's hours are valid") }
}

// Hours that are often one change away from each other, so that generated weeks have exceptions.
pub table Sample | text: Str {
  closed         | "closed"
  whole_day      | "08:00-18:30"
  late_evening   | "08:00-20:00"
  late_start     | "09:15-18:30"
  morning        | "08:00-12:00"
  afternoon      | "13:30-18:30"
  lunch_break    | "08:00-12:00 13:30-18:30"
  around_clock   | "00:00-24:00"
  until_noon     | "00:00-12:00"
  from_noon      | "12:00-24:00"
  night          | "18:30-08:00"
  day_and_night  | "08:00-08:00"
}

pub fn Sample.hours(self) -> Hours { hours_of(@text) }

pub fn week_of(samples: [Sample; 7]) -> List<Hours> { samples.map(sample => sample.hours()) }

pub fn date_of(text: Str) -> Date { Date.parse(text) else panic("a test's date is valid") }

// Takes a date of this year, such as "12-24".
pub fn day_of(text: Str) -> Day {
  this_year.day_of(date_of("2027-{text}")) else panic("it's in this year")
}

// Takes a date, or two with ".." between them.
fn period_of(text: Str) -> Period {
  (first, last) = text.cut_text("..")
  Period { first: date_of(first), last: date_of(last else first) }
}

pub fn row(days: Str, open: Str, period: Str = "") -> Row {
  Row {
    period: if period.is_empty() { none } else { period_of(period) },
    days: Days.parse(days) else panic("a test's days are valid"),
    hours: hours_of(open),
  }
}

pub fn duty(period: Str, open: Str) -> Duty {
  Duty { period: period_of(period), hours: hours_of(open) }
}

// A period that may begin before this year, or end after it.
pub data SamplePeriod { start: Int, length: u8 } where -20 <= start < 370

fn SamplePeriod.period(self) -> Period {
  first = this_year.date(0).day_number() + @start
  Period { first: Date.from_day_number(first), last: Date.from_day_number(first + @length) }
}

pub data SampleTimetable {
  week: [Sample; 7],
  on_holidays: Sample,
  seasons: List<(SamplePeriod, [Bool; 8], Sample)>,
  duties: List<(SamplePeriod, Sample)>,
  holidays: List<Day>,
} where seasons.size <= 4 and duties.size <= 4

pub fn SampleTimetable.timetable(self) -> Timetable {
  var rows = Weekday.all.map(day => {
    Row { period: none, days: Days { weekdays: [day] }, hours: @week[Int(day)].hours() }
  })

  rows.push(row("holiday", @on_holidays.text))
  for (dates, named, sample) in @seasons {
    days = Days { weekdays: Weekday.all.filter(day => named[Int(day)]), holidays: named[7] }
    rows.push(Row { period: dates.period(), days, hours: sample.hours() })
  }

  Timetable {
    rows,
    duties: @duties.map(((dates, sample)) => Duty {
      period: dates.period(),
      hours: sample.hours(),
    }),
    holidays: Set.of(@holidays.map(day => this_year.date(day))),
  }
}

pub const example = embed "../example/"

// A change to the example's files.
pub type Edit =
  | add_row(file: Text, row: Text)
  | only_row(file: Text, row: Text)     // It takes the place of all the file's rows.
  | replace(before: Text, after: Text)  // This applies to every file.

pub fn example_file(name: Str, edits: [Edit] = []) -> Text {
  found = example.first_where(each => each.0 == name) else panic("the example has that file")
  var text: Text = found.1.utf8() else panic("the example is UTF-8")
  for change in edits {
    match change {
      :add_row(file, line) => if file == name { text.add("{line}\n") }
      :only_row(file, line) => if file == name { text = "{text.lines()[0]}\n{line}\n" }
      :replace(before, after) => text = text.replace(before, after)
    }
  }

  text
}

pub fn example_directory(edits: [Edit] = []) -> Directory {
  Directory.load(this_year, name => example_file(name, edits))
}

pub fn phrases_of(language: Language, edits: [Edit] = []) -> Phrases {
  Phrases.parse(language, example_file(language.file(), edits))
}

// A timetable that needs every kind of line.
pub fn village_timetable() -> Timetable {
  Timetable {
    rows: [
      row("mon-wed fri", "08:00-12:00 13:30-18:30"),
      row("thu", "08:00-12:00"),
      row("sat", "08:00-16:00"),
      row("sat", "closed", "2027-07-01..2027-08-31"),
      row("daily", "08:00-14:00", "2027-12-24"),
    ],
    duties: [
      duty("2026-12-31..2027-01-02", "18:30-08:00"),
      duty("2027-01-11..2027-01-17", "18:30-08:00"),
      duty("2027-06-28..2027-07-04", "18:30-08:00"),
    ],
    holidays: Set.of([date_of("2027-01-01"), date_of("2027-05-06"), date_of("2027-05-17")]),
  }
}
