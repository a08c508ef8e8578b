import ./fixtures { Sample, hours_of, week_of }

const weekdays: List<Weekday> = [:mon, :tue, :wed, :thu, :fri]

test "weekdays, with an exception for Thursday afternoon" {
  usual = Sample.lunch_break
  week = week_of([usual, usual, usual, :morning, usual, :late_evening, :closed])
  expect condense(week, Weekday.all) == [
    Clause {
      days: weekdays,
      hours: usual.hours(),
      exceptions: [Exception { days: [:thu], change: :no_afternoon }],
    },
    Clause { days: [:sat], hours: hours_of("08:00-20:00") },
    Clause { days: [:sun], hours: [] },
  ]
}

test "a day gets its own clause if an exception would be no shorter" {
  usual = Sample.whole_day
  week = week_of([usual, usual, usual, usual, usual, :late_evening, :closed])
  expect condense(week, Weekday.all).all(clause => clause.exceptions.is_empty())
}

test "more days than are needed are stated only if that's shorter" {
  week = week_of([:closed; 7])
  expect condense(week, [:sat]) == [Clause { days: [:sat], hours: [] }]
  expect condense(week, weekdays) == [Clause { days: copy Weekday.all, hours: [] }]
  expect condense(week, []).is_empty()
}

fn changed(change: Change, text: Str) -> Text? {
  hours.format(try change.applied_to(hours_of(text)))
}

test changed {
  :no_afternoon, "08:00-12:15 13:30-18:30"   => "08:00-12:15"
  :no_morning, "08:00-12:15 13:30-18:30"     => "13:30-18:30"
  :no_afternoon, "08:00-18:30"               => "08:00-12:00"
  :no_morning, "08:00-18:30"                 => "12:00-18:30"
  :no_afternoon, "08:00-17:00 19:00-21:00"   => none
  :no_afternoon, "08:00-02:00"               => none
  :no_morning, "13:00-18:00"                 => none
  :opens_at(540), "08:00-12:00 13:30-18:30"  => "09:00-12:00 13:30-18:30"
  :opens_at(720), "08:00-12:00 13:30-18:30"  => none
  :closes_at(960), "08:00-12:00 13:30-18:30" => "08:00-12:00 13:30-16:00"
  :closes_at(1320), "18:30-08:00"            => none
  :closes_at(960), "closed"                  => none
}

// The shortest statement of these days, by trying every clause that the first could belong to.
fn slow_shortest(week: Week, chosen: [Weekday], left_out: [Weekday], undecided: [Weekday]) -> Int? {
  next = undecided.first() else {
    length = try chosen
      .filter_map(day => clause_around(week[Int(day)], week, chosen))
      .map(clause => clause.length())
      .min()
    if left_out.is_empty() { return length }
    return length + (try slow_shortest(week, left_out[..1], [], left_out[1..]))
  }

  with_it = slow_shortest(week, chosen + [next], left_out, undecided[1..])
  without_it = slow_shortest(week, chosen, left_out + [next], undecided[1..])
  [with_it, without_it].filter_map(length => length).min()
}

test "any week is stated exactly, and no other split is shorter" (samples: [Sample; 7]) {
  week = week_of(samples)
  clauses = condense(week, Weekday.all)
  for day in Weekday.all {
    expect hours_on(clauses, day) == week[Int(day)]
    expect clauses.count(clause => clause.days.has(day)) == 1
  }

  expect clauses.sum(clause => clause.length()) == slow_shortest(week, [:mon], [], Weekday.all[1..])
}

test "half a day is named just if it keeps within 06:00 to 19:00, or else stated by the clock" {
  (opens, is_early) = each(("00:00", true), ("05:59", true), ("06:00", false), ("08:00", false))
  (closes, is_late) = each(("18:30", false), ("19:00", false), ("19:01", true), ("24:00", true))
  resumes = each("12:00", "13:30")
  (morning, afternoon) = ("{opens}-12:00", "{resumes}-{closes}")
  (half, named, by_clock, is_too_long) = each(
    (morning, Change.no_afternoon, Change.closes_at(noon), is_late),
    (afternoon, Change.no_morning, Change.opens_at(noon), is_early),
  )

  usual = hours_of("{morning} {afternoon}")
  week = Weekday.all.map(day => if day == :thu { hours_of(half) } else { usual })
  clauses = condense(week, Weekday.all)
  if is_too_long and resumes == "13:30" {
    // A time can't take away a whole opening, so the day needs a clause of its own.
    expect clauses == [
      Clause { days: Weekday.all.filter(day => day != :thu), hours: usual },
      Clause { days: [:thu], hours: hours_of(half) },
    ]
  } else {
    exception = Exception { days: [:thu], change: if is_too_long { by_clock } else { named } }
    expect clauses == [Clause { days: copy Weekday.all, hours: usual, exceptions: [exception] }]
  }
}
