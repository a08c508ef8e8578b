import ./fixtures { SampleTimetable, day_of, hours_of, phrases_of, this_year, village_timetable }
import ./phrases { Language }
import ./schedule { condense }
import ./wording { Writer }

test "every kind of line reads back in each language" {
  phrases = phrases_of(each(Language.all))
  stated = condense(village_timetable(), this_year)
  lines = Writer { phrases, year: this_year }.schedule(stated)
  expect schedule(lines, phrases, this_year) == stated
}

test "any timetable's calendar comes back from its printed lines" (
  sample: SampleTimetable,
  language: Language,
) {
  phrases = phrases_of(language)
  timetable = sample.timetable()
  lines = Writer { phrases, year: this_year }.schedule(condense(timetable, this_year))
  expect schedule(lines, phrases, this_year).expand(this_year) == timetable.calendar(this_year)
}

test "any dates and hours read back" (days: Set<Day>, spans: List<Span>, language: Language) {
  phrases = phrases_of(language)
  leap_year = Year { number: 2028 }
  writer = Writer { phrases, year: leap_year }
  expect hours(writer.hours(spans), phrases, leap_year) == spans

  in_order = days.keys().sorted()
  if not days.is_empty() {
    expect dates(writer.dates(in_order), phrases, leap_year) == in_order
  }
}

fn read_german(text: Str) -> Schedule {
  schedule(text.lines().map(line => copy line), phrases_of(:de), this_year)
}

test "duty that's printed for Saturday night opens Sunday morning" {
  stated = read_german("täglich geschlossen\nNotfalldienst 18:30–08:00 am Folgetag: 27. Februar")
  calendar = stated.expand(this_year)
  expect calendar.hours_on(day_of("02-27")) == hours_of("18:30-24:00")
  expect calendar.hours_on(day_of("02-28")) == hours_of("00:00-08:00")
}

test "an afternoon or a morning is still read after hours that it's no longer printed for" {
  stated = read_german("täglich 00:00–24:00 ausser Sonntag nachmittags ausser Montag vormittags")
  calendar = stated.expand(this_year)
  expect calendar.hours_on(day_of("01-03")) == hours_of("00:00-12:00")
  expect calendar.hours_on(day_of("01-04")) == hours_of("12:00-24:00")
}

test "a line that makes no sense is refused" {
  line = each(
    "Montag 18:00–08:00",
    "Montag 08:00–25:00",
    "Freitag–Montag geschlossen",
    "Montag 08:00–18:00 ausser Dienstag nachmittags",
    "Montag 14:00–18:00 ausser Montag vormittags",
    "29. Februar: geschlossen",
    "9.–3. Mai: geschlossen",
    "2. Januar: zusätzlich von der Vornacht her bis 08:00 geöffnet",
    "täglich geschlossen!",
  )
  expect read_german(line) fails Unreadable.unknown_line(_)
}

test "a day that's stated twice or not at all is refused" {
  expect read_german("Montag–Samstag 08:00–18:00") fails :incomplete_week
  expect read_german("täglich geschlossen\nMontag 08:00–18:00") fails :stated_twice(_)
  expect read_german(
    "täglich geschlossen\n3. Mai: geschlossen\n1.–4. Mai: 08:00–12:00"
  ) fails :stated_twice(_)
}
