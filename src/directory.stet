// All that the editor supplies about towns and pharmacies, read from its files and checked.

import time { Date }
import ./hours { Hours }
import ./phrases { Language }
import ./sheet { Row }
import ./timetable { Days, Duty, Period, Timetable }
import ./year { Year }

// It names a page, so it has to be a safe file name and address anywhere.
pub type Id = Text where not it.is_empty() and it.bytes.all(c => c is 'a'..='z' | '0'..='9' | '-')

pub data Town { id: Id, canton: Text, names: List<Text> } where names.size == Language.all.size

pub fn Town.name(self, language: Language) -> Str { @names[Int(language)] }

// Towns and pharmacies are referred to by their positions in the Directory.
pub data Pharmacy {
  id: Id,
  town: Size,
  name: Text,
  address: Text,
  phone: Text,
  timetable: Timetable,
}

// A journey in one direction.
pub data Link { from: Size, to: Size, minutes: u32 }

pub data Directory { towns: List<Town>, pharmacies: List<Pharmacy>, links: List<Link> }

pub fn Directory.has_holidays(self, year: Year) -> Bool {
  @pharmacies.any(each => each.timetable.holidays.any(date => date.year == year.number))
}

const cantons = "AG AI AR BE BL BS FR GE GL GR JU LU NE NW OW SG SH SO SZ TG TI UR VD VS ZG ZH"

fn is_canton(text: Str) -> Bool { cantons.words().any(code => code == text) }

// Whether no pharmacy has two rows of hours that clash.
pub spec fn are_consistent(pharmacies: [Pharmacy]) -> Bool {
  every pharmacy in pharmacies { pharmacy.timetable.is_consistent() }
}

// `file` returns the text of the file with that name.
pub fn Directory.load<E>(year: Year, file: fn(Str) -> Text fails E) -> Directory {
  claim if succeeds { are_consistent(result.pharmacies) }

  // No row for this year is accepted and then ignored because its period has none of its days.
  claim if succeeds {
    every pharmacy in result.pharmacies { pharmacy.timetable.has_a_date_for_each_row(year) }
  }

  (towns, town_ids) = read_towns(file("towns.csv"))
  holidays = read_holidays(file("holidays.csv"), towns, town_ids)
  (listed, pharmacy_ids) = read_pharmacies(file("pharmacies.csv"), town_ids, holidays)

  var pharmacies = listed
  add_hours(edit pharmacies, file("hours.csv"), pharmacy_ids, year)
  add_duty(edit pharmacies, file("duty.csv"), pharmacy_ids)
  Directory { towns, pharmacies, links: read_links(file("travel.csv"), town_ids) }
}

// The position of each id in a file.
type Ids { file: Text, positions: Map<Text, Size> = Map() }

fn Ids.add(edit self, row: Row) -> Id {
  id = Id.of(row.get("id")) else fail row.invalid("id", "made of a-z, 0-9 and -")
  if @positions.has(id) { fail row.mistake("the id {id} is used twice") }
  @positions[id] = @positions.size
  id
}

fn Ids.find(self, row: Row, column: Str) -> Size {
  @positions.get(row.get(column)) else fail row.invalid(column, "an id from {@file}")
}

fn read_towns(text: Str) -> (List<Town>, Ids) {
  var towns = List<Town>(), ids = Ids { file: "towns.csv" }
  for row in sheet.rows("towns.csv", text, ["id", "canton", "name", "de", "fr", "it", "rm"]) {
    id = ids.add(row)
    if not is_canton(row.get("canton")) {
      fail row.invalid("canton", "a canton's code, such as GR")
    }

    name = row.filled("name")
    names = Language.all.map(language => {
      copy if row.get(language.name).is_empty() { name } else { row.get(language.name) }
    })

    towns.push(Town { id, canton: row.get("canton"), names })
  }

  (towns, ids)
}

// Returns each town's holidays.
fn read_holidays(text: Str, towns: [Town], town_ids: Ids) -> List<Set<Date>> {
  var holidays = towns.map(_ => Set<Date>())
  for row in sheet.rows("holidays.csv", text, ["date", "place"]) {
    date = read_date(row, "date")
    place = row.get("place")
    if place != "CH" and not is_canton(place) and not town_ids.positions.has(place) {
      fail row.invalid("place", "CH, a canton's code or an id from towns.csv")
    }

    for at, town in towns {
      if place == "CH" or place == town.canton or place == town.id { holidays[at].add(date) }
    }
  }

  holidays
}

fn read_pharmacies(text: Str, town_ids: Ids, holidays: [Set<Date>]) -> (List<Pharmacy>, Ids) {
  var pharmacies = List<Pharmacy>(), ids = Ids { file: "pharmacies.csv" }
  for row in sheet.rows("pharmacies.csv", text, ["id", "town", "name", "address", "phone"]) {
    town = town_ids.find(row, "town")
    pharmacies.push(Pharmacy {
      id: ids.add(row),
      town,
      name: row.filled("name"),
      address: row.get("address"),
      phone: row.get("phone"),
      timetable: Timetable { holidays: holidays[town] },
    })
  }

  (pharmacies, ids)
}

fn add_hours(edit pharmacies: List<Pharmacy>, text: Str, ids: Ids, year: Year) {
  proved require every pharmacy in pharmacies { pharmacy.timetable.rows.is_empty() }
  claim every pharmacy in pharmacies { pharmacy.timetable.has_a_date_for_each_row(year) }

  var lines = pharmacies.map(_ => List<Int>())
  for row in sheet.rows("hours.csv", text, ["pharmacy", "days", "hours", "from", "to"]) {
    invariant every pharmacy in pharmacies { pharmacy.timetable.has_a_date_for_each_row(year) }

    at = ids.find(row, "pharmacy")
    is_dated = not row.get("from").is_empty() or not row.get("to").is_empty()
    added = timetable.Row {
      period: if is_dated { read_period(row) } else { none },
      days: Days.parse(row.get("days"))
        else fail row.invalid("days", "like mon-wed fri, holiday or daily"),
      hours: read_hours(row, may_be_closed: true),
    }

    edit so_far = pharmacies[at].timetable
    if so_far.rows.find_where(other => other.clashes_with(added)) is some(other) {
      fail row.mistake("line {lines[at][other]} gives hours for some of the same days")
    }

    if added.is_idle(so_far.holidays) {
      fail row.mistake("these days don't occur on these dates (a holiday needs holiday or daily)")
    }

    if added.lacks_holiday(so_far.holidays, year) {
      fail row.mistake("the period has no holiday in this pharmacy's town")
    }

    so_far.rows.push(added)
    lines[at].push(row.line)
  }
}

fn add_duty(edit pharmacies: List<Pharmacy>, text: Str, ids: Ids) {
  for row in sheet.rows("duty.csv", text, ["pharmacy", "hours", "from", "to"]) {
    duty = Duty { period: read_period(row), hours: read_hours(row, may_be_closed: false) }
    if duty.hours.is_empty() {
      fail row.invalid("hours", "the hours of a duty, like 18:30-08:00")
    }

    pharmacies[ids.find(row, "pharmacy")].timetable.duties.push(duty)
  }
}

// A time holds for the way back too, unless that has a row of its own.
fn read_links(text: Str, town_ids: Ids) -> List<Link> {
  var given = Map<(Size, Size), u32>()
  for row in sheet.rows("travel.csv", text, ["from", "to", "minutes"]) {
    from = town_ids.find(row, "from")
    to = town_ids.find(row, "to")
    minutes =
      read_minutes(row.get("minutes")) else fail row.invalid("minutes", "a whole number of minutes")
    if from == to and minutes != 0 { fail row.invalid("minutes", "0 within a town") }
    if given.has((from, to)) { fail row.mistake("this journey is given twice") }
    given[(from, to)] = minutes
  }

  var links = List<Link>()
  for (from, to), minutes in given {
    links.push(Link { from, to, minutes })
    if not given.has((to, from)) { links.push(Link { from: to, to: from, minutes }) }
  }

  links
}

fn read_minutes(text: Str) -> u32? { u32.of(try text.to_u64()) }

fn read_hours(row: Row, may_be_closed: Bool) -> Hours {
  hours.parse(row.get("hours")) catch e {
    fail row.invalid("hours", match e {
      :malformed => "like 08:00-12:00 13:30-18:30, or closed"
      :midnight_to_midnight if may_be_closed => "00:00-24:00 for the whole day, or closed"
      :midnight_to_midnight => "00:00-24:00 for the whole day"
      :split_night =>
        "written with a night as one opening, like 18:30-08:00, or else the morning first"
    })
  }
}

fn read_date(row: Row, column: Str) -> Date {
  Date.parse(row.get(column)) else fail row.invalid(column, "a date, like 2027-08-01")
}

// With no `to`, it's a single date.
fn read_period(row: Row) -> Period {
  first = read_date(row, "from")
  last = if row.get("to").is_empty() { first } else { read_date(row, "to") }
  if last < first { fail row.mistake("the period ends before it begins") }
  Period { first, last }
}
