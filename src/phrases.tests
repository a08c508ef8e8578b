import ./fixtures { example_file, phrases_of }

test "each of the example's tables is complete" {
  expect phrases_of(each(Language.all)).say(:overnight, ["a", "b"]).starts_with("a–b ")
}

fn german_with(before: Str, after: Str) -> Phrases { phrases_of(:de, [:replace(before, after)]) }

test "a language chooses the order of its placeholders" {
  expect german_with(`{days} {month}`, `{month}: {days}`).say(:date, ["3.", "Mai"]) == "Mai: 3."
}

fn mistake(before: Str, after: Str) -> Text {
  _ = german_with(before, after) catch e { return e.describe() }
  "none"
}

test mistake {
  "sun,Sonntag\n", ""  => "phrases/de.csv: sun is missing"
  "sun,", "sat,"       => "phrases/de.csv, line 8: sat is given twice"
  "Sonntag", "Samstag" => "phrases/de.csv, line 8: a reader couldn't tell sun from sat"
  " am Folgetag", ""   => "phrases/de.csv, line 31: a reader couldn't tell overnight from span"
  "Sonntag", ""        => "phrases/de.csv, line 8: text is empty"
  "sun,", "so,"        => `phrases/de.csv, line 8: phrase is "so", but has to be a phrase's name`
}

test "the guide's phrases are required like any other" {
  name = each("guide_title", "guide_note", "on_duty", "all_shut")
  line = example_file("phrases/de.csv").lines().first_where(each => each.starts_with(name))
    else panic("the example has it")
  expect mistake("{line}\n", "") == "phrases/de.csv: {name} is missing"
}

test "a placeholder can't be dropped, repeated, misspelled or left open" {
  wrong =
    each(`{hour}`, `{hour}:{minute}{minute}`, `{hour}:{min}`, `{hour}:{minute`, `{hour}}{minute}`)
  expect mistake(`{hour}:{minute}`, wrong).ends_with(`{hour} and {minute}, used once, and no other`)
}
