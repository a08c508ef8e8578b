import ./fixtures { date_of, example_directory, example_file, this_year }

test "a town has its own name wherever a language gives no other" {
  expect example_directory().towns[2].names == ["Ilanz", "Ilanz", "Ilanz", "Glion"]
}

test "a holiday holds in the country, a canton or a town" {
  pharmacies = example_directory().pharmacies
  keeping = ["2027-08-01", "2027-03-26", "2027-03-19"].map(date => {
    pharmacies
      .filter(each => each.timetable.holidays.has(date_of(date)))
      .map(each => each.id)
      .join(" ")
  })

  expect keeping[0] == "calanda plessur rein oberalp viamala castelli"
  expect keeping[1] == "calanda plessur rein oberalp viamala"
  expect keeping[2] == "oberalp castelli"
}

test "a journey's time holds for the way back, unless that has its own" {
  expect example_directory().links.has(Link { from: 1, to: 0, minutes: 9 })

  links = example_directory([:add_row("travel.csv", "domat,chur,12")]).links
  expect links.filter(link => link.from + link.to == 1)
    == [Link { from: 0, to: 1, minutes: 9 }, Link { from: 1, to: 0, minutes: 12 }]
}

fn mistake(file: Str, row: Str) -> Text {
  _ = example_directory([:add_row(file, row)]) catch e {
    expect e.file == file and e.line == example_file(file).count("\n") + 1
    return e.message
  }

  "none"
}

test mistake {
  "towns.csv", "../x,GR,X,,,,"                                  => `id is "../x", but has to be made of a-z, 0-9 and -`
  "towns.csv", "chur,GR,X,,,,"                                  => "the id chur is used twice"
  "towns.csv", "x,Gr,X,,,,"                                     => `canton is "Gr", but has to be a canton's code, such as GR`
  "towns.csv", "x,GR,,,,,"                                      => "name is empty"
  "pharmacies.csv", "x,bern,X,,"                                => `town is "bern", but has to be an id from towns.csv`
  "holidays.csv", "2027-02-29,CH,"                              => `date is "2027-02-29", but has to be a date, like 2027-08-01`
  "holidays.csv", "2027-01-02,Chur,"                            =>
    `place is "Chur", but has to be CH, a canton's code or an id from towns.csv`
  "holidays.csv", "2027-01-02,BE,"                              => "none"
  "hours.csv", "x,mon,closed,,"                                 => `pharmacy is "x", but has to be an id from pharmacies.csv`
  "hours.csv", "rein,So,closed,,"                               => `days is "So", but has to be like mon-wed fri, holiday or daily`
  "hours.csv", "rein,sun,8-12,,"                                =>
    `hours is "8-12", but has to be like 08:00-12:00 13:30-18:30, or closed`
  "hours.csv", "rein,thu,14:00-18:00,,"                         => "line 11 gives hours for some of the same days"
  "hours.csv", "rein,sun,closed,,2027-03-01"                    => `from is "", but has to be a date, like 2027-08-01`
  "hours.csv", "rein,sun,closed,2027-03-02,2027-03-01"          => "the period ends before it begins"
  "hours.csv", "rein,thu,10:00-12:00,2027-05-06,"               =>
    "these days don't occur on these dates (a holiday needs holiday or daily)"
  "hours.csv", "rein,holiday,10:00-12:00,2027-09-01,2027-09-30" => "the period has no holiday in this pharmacy's town"
  "hours.csv", "rein,sun holiday,closed,2027-09-01,2027-09-30"  => "none"
  "duty.csv", "rein,closed,2027-03-01,"                         =>
    `hours is "closed", but has to be the hours of a duty, like 18:30-08:00`
  "travel.csv", "chur,domat,10"                                 => "this journey is given twice"
  "travel.csv", "chur,ilanz,-5"                                 => `minutes is "-5", but has to be a whole number of minutes`
  "travel.csv", "chur,chur,5"                                   => `minutes is "5", but has to be 0 within a town`
}

// A few dates around each end of the year, so that periods and holidays often meet.
type NearDate = Int where 0 <= it < 8

fn near_date(at: NearDate) -> Text {
  dates = "2026-12-30 2026-12-31 2027-01-01 2027-01-02 2027-12-30 2027-12-31 2028-01-01 2028-01-02"
  copy dates.words().list()[at]
}

test "a holiday row is refused just if it lies in the year, and its town has no holiday then" {
  first: NearDate = each(0..8)
  last: NearDate = each(first..8)
  holiday: NearDate = each(0..8)
  (place, is_kept_in_ilanz) =
    each(("CH", true), ("GR", true), ("ilanz", true), ("TI", false), ("chur", false))
  open = each("closed", "10:00-12:00")

  refusal = {
    _ = example_directory([
      :only_row("holidays.csv", "{near_date(holiday)},{place},"),
      :only_row("hours.csv", "rein,holiday,{open},{near_date(first)},{near_date(last)}"),
    ])

    ""
  } catch e {
    e.describe()
  }

  is_in_year = near_date(first).starts_with("2027") and near_date(last).starts_with("2027")
  has_holiday = is_kept_in_ilanz and first <= holiday <= last
  expect refusal
    == if is_in_year and not has_holiday {
      "hours.csv, line 2: the period has no holiday in this pharmacy's town"
    } else {
      ""
    }
}

// What a cell of hours.csv or duty.csv is read as, or why it's refused.
type Reading = read_as(Hours) | refused(Text)

fn read_cell(file: Str, cell: Str) -> Reading {
  row = if file == "duty.csv" { "rein,{cell},2027-03-06," } else { "rein,sun,{cell},," }
  directory = example_directory([:only_row(file, row)]) catch e {
    expect e.file == file and e.line == 2
    return :refused(e.message.trim_prefix("hours is \"{cell}\", but has to be "))
  }

  rein = directory.pharmacies[2].timetable
  :read_as(if file == "duty.csv" { rein.duties[0].hours } else { rein.rows[0].hours })
}

// Times are whole hours here.
type Opening { from: Int, to: Int }

fn Opening.has(self, hour: Int) -> Bool {
  if @to > @from { @from <= hour < @to } else { @from <= hour < 24 + @to }
}

test "a cell of up to three openings is refused just if midnight gives it two meanings" {
  file = each("hours.csv", "duty.csv")
  digits = each(1, 2)
  var openings = List<Opening>()
  for _ in 0..each(1..=3) {
    openings.push(Opening { from: each(0, 8, 18), to: each(0, 8, 18, 24) })
  }

  cell =
    openings.map(one => "{one.from.zero_pad(digits)}:00-{one.to.zero_pad(digits)}:00").join(" ")

  var is_split = false
  for at, earlier in openings {
    if earlier.to is 0 | 24 and openings[at + 1..].any(later => later.from == 0) { is_split = true }
  }

  reading = read_cell(file, cell)
  if openings.has(Opening { from: 0, to: 0 }) {
    closed = if file == "hours.csv" { ", or closed" } else { "" }
    expect reading == :refused("00:00-24:00 for the whole day{closed}")
  } else if is_split {
    expect reading == :refused(
      "written with a night as one opening, like 18:30-08:00, or else the morning first"
    )
  } else {
    :read_as(open) = reading else panic("{cell} has only one meaning")
    for hour in 0..48 {
      expect open.any(span => span.start <= 60 * hour < span.end)
        == openings.any(one => one.has(hour))
    }
  }
}
