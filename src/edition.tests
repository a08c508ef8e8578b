import ./fixtures { hours_of, phrases_of, this_year, village_timetable }

fn german_with(before: Str, after: Str) -> Edition {
  Edition { phrases: phrases_of(:de, [:replace(before, after)]), year: this_year }
}

test "a phrase that makes one day look like several is refused" {
  stated = schedule.condense(village_timetable(), this_year)
  expect german_with("Samstag", "Sa").schedule(stated)[1] == "Sa 08:00–16:00"
  expect german_with("Samstag", "Montag–Freitag").schedule(stated) fails Mistake { .. }
}

test "a phrase that makes one date look like another is refused" {
  edition = german_with("first_of_month,1.", "first_of_month,2.")
  expect edition.dates([0, 9]) == "2., 10. Januar"
  expect edition.dates([1, 9]) fails Mistake { file: "phrases/de.csv", .. }
}

test "a phrase that makes closed look open is refused" {
  expect german_with("geschlossen", "08:00–12:00").hours(hours_of("08:00-12:00")) fails Mistake {
    ..,
  }
}
