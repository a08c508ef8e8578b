import ./fixtures { date_of, day_of, duty, hours_of, row, this_year }

test Days.parse {
  "mon-wed, fri" => Days { weekdays: [:mon, :tue, :wed, :fri], holidays: false }
  "sat-mon"      => Days { weekdays: [:sat, :sun, :mon], holidays: false }
  "sun holiday"  => Days { weekdays: [:sun], holidays: true }
  "daily"        => Days { weekdays: [:mon, :tue, :wed, :thu, :fri, :sat, :sun], holidays: true }
  ""             => none
  ","            => none
  "mon-"         => none
  "monday"       => none
}

fn open_on(timetable: Timetable, date: Str) -> Text {
  hours.format(timetable.calendar(this_year).hours_on(day_of(date)))
}

test "the narrowest period counts, whatever the rows' order" {
  var rows: List<Row> = [
    row("mon-sat", "08:00-18:00"),
    row("sat", "08:00-12:00", "2027-07-01..2027-08-31"),
    row("daily", "closed", "2027-07-12..2027-07-25"),
  ]
  if each(false, true) { rows.reverse() }

  timetable = Timetable { rows }
  expect open_on(timetable, "06-26") == "08:00-18:00"
  expect open_on(timetable, "07-02") == "08:00-18:00"
  expect open_on(timetable, "07-03") == "08:00-12:00"
  expect open_on(timetable, "07-04") == "closed"
  expect open_on(timetable, "07-17") == "closed"
  expect open_on(timetable, "07-26") == "08:00-18:00"
}

test "a holiday is closed unless a row opens it, and a closure overrides that" {
  var timetable = Timetable {
    rows: [row("mon-sat", "08:00-18:00"), row("sun", "closed")],
    holidays: Set.of([date_of("2027-05-06"), date_of("2027-08-01")]),
  }

  expect open_on(timetable, "05-06") == "closed"

  timetable.rows.push(row("holiday", "10:00-12:00"))
  expect open_on(timetable, "05-06") == "10:00-12:00"
  expect open_on(timetable, "08-01") == "10:00-12:00"

  timetable.rows.push(row("mon-sat", "closed", "2027-05-03..2027-05-08"))
  expect open_on(timetable, "05-06") == "closed"
}

// Ascension Day's hours, if a closure of 3 to 8 May meets holiday hours for this period.
fn during_closure(period: Str) -> Text {
  rows: List<Row> = [
    row("mon-sat", "closed", "2027-05-03..2027-05-08"),
    row("holiday", "10:00-12:00", period),
  ]
  holidays = Set.of([date_of("2027-05-06")])
  open = open_on(Timetable { rows, holidays }, "05-06")
  expect open_on(Timetable { rows: rows.reversed(), holidays }, "05-06") == open
  open
}

test during_closure {
  "2027-05-03..2027-05-08" => "10:00-12:00"  // The same period.
  "2027-05-06..2027-05-10" => "10:00-12:00"  // A shorter one.
  "2027-05-06..2027-05-11" => "closed"       // Another that's just as long.
  "2027-05-01..2027-05-06" => "closed"
  "2027-05-03..2027-05-09" => "closed"
}

test "duty adds to any day, and the night before the year counts" {
  timetable = Timetable {
    rows: [row("mon-fri", "08:00-18:00")],
    duties: [duty("2026-12-28..2027-01-01", "18:00-08:00"), duty("2027-01-01", "12:00-14:00")],
    holidays: Set.of([date_of("2027-01-01")]),
  }

  expect open_on(timetable, "01-01") == "00:00-08:00 12:00-14:00 18:00-24:00"
  expect open_on(timetable, "01-02") == "00:00-08:00"
  expect open_on(timetable, "01-03") == "closed"
}

test "regular hours carry over into the year too" {
  expect open_on(Timetable { rows: [row("thu", "20:00-02:00")] }, "01-01") == "00:00-02:00"
}

fn clash(days: Str, period: Str) -> Bool {
  summer = row("mon-fri holiday", "08:00-12:00", "2027-07-01..2027-08-31")
  other = row(days, "closed", period)
  expect summer.clashes_with(other) == other.clashes_with(summer)
  summer.clashes_with(other)
}

test clash {
  "fri", "2027-07-01..2027-08-31"     => true
  "holiday", "2027-08-31..2027-09-30" => true
  "sat", "2027-07-01..2027-08-31"     => false
  "fri", "2027-07-01..2027-08-30"     => false
  "fri", "2027-09-01..2027-09-30"     => false
  "fri", ""                           => false
}

expect row("mon-fri", "08:00-12:00").clashes_with(row("thu", "14:00-18:00"))

test "a season splits the year in three" {
  rows: List<Row> = [row("mon-sat", "08:00-18:00"), row("sat", "closed", "2027-07-01..2027-08-31")]
  phases = Timetable { rows }.phases(this_year)
  expect phases.map(phase => phase.days[0]) == [0, day_of("07-01"), day_of("09-01")]
  expect phases.map(phase => phase.week[5].size) == [1, 0, 1]
  expect phases[1].week[0] == hours_of("08:00-18:00")
}
