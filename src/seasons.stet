// Chooses a schedule's usual week and its seasons. These are rules of thumb, which decide how the
// hours are worded but can't change them.
part of schedule

import ./timetable { Phase, Row }

// A week, and the days that could share its line.
data Candidate { week: Week, days: List<Day> }

// The commonest week is the usual one. Each other week becomes a season if that's shorter than
// listing its dates.
fn choose_weekly(timetable: Timetable, calendar: Calendar, holidays: [Day], year: Year) -> Weekly {
  phases = timetable.phases(year)
  brief = BriefDays.find(phases, timetable.rows, year)
  candidates = brief.candidates(phases).sorted_by(candidate => -candidate.days.size)
  usual = candidates[0]

  var best = Weekly { usual: week.condense(usual.week, Weekday.all) }
  var best_cost = complete(best, calendar, holidays, year).cost(brief)
  var taken = Set.of(usual.days + brief.gaps(phases, usual.week, timetable.plain_week()))
  for candidate in candidates[1..] {
    season = candidate.season(usual.week, taken, year) else continue
    trial = Weekly { ..best, seasons: (best.seasons + [season]).sorted_by(each => each.days[0]) }
    cost = complete(trial, calendar, holidays, year).cost(brief)
    if cost < best_cost {
      best = trial
      best_cost = cost
      taken.extend(season.days)
    }
  }

  best
}

// Makes a season of the days that aren't taken, or returns none if they all have the usual hours.
fn Candidate.season(self, usual: Week, taken: Set<Day>, year: Year) -> Season? {
  free = @days.filter(day => not taken.has(day))
  changed =
    free.map(day => year.weekday(day)).filter(weekday => @week[Int(weekday)] != usual[Int(weekday)])
  if changed.is_empty() { return none }

  // A season goes on through a short break, such as a date with hours of its own.
  days = bridged(free, (gap, next) => is_under_a_week(next - gap) and not taken.has(gap))
  Season { days, clauses: week.condense(@week, changed) }
}

fn is_under_a_week(day_count: Int) -> Bool { day_count < 7 }

// Of two schedules with the same hours, the one that costs less is printed.
fn Schedule.cost(self, brief: BriefDays) -> Int { @length() + brief.surcharge(@other_dates) }

// The words in the lines that depend on the choice of seasons.
fn Schedule.length(self) -> Int {
  @weekly.seasons.sum(season => season.length())
    + (@holidays + @other_dates).sum(line => line.length())
}

fn Season.length(self) -> Int {
  dates_length(@days) + @clauses.sum(clause => clause.length())
}

fn Dated.length(self) -> Int { dates_length(@days) + week.hours_length(@hours) }

// A date is two words, and a range is two dates.
fn dates_length(days: [Day]) -> Int {
  runs(days).sum(((first, last)) => if first == last { 2 } else { 4 })
}

// The rest is the rule for short rows. A row of under a week, such as one for Christmas Eve, may
// happen to have a season's hours. It mustn't join that season's line, or cost the season its line.

// The days that owe their week to short rows.
type BriefDays { days: Set<Day> }

fn is_short(row: Row) -> Bool {
  not row.days.weekdays.is_empty() and is_under_a_week(row.length())
}

// A phase is brief if it lasts under a week, and a short row is in force on each of its days. So
// what's left of a long season isn't brief, and nor is a season that a short row lengthens.
fn BriefDays.find(phases: [Phase], rows: [Row], year: Year) -> BriefDays {
  var days = Set<Day>()
  for phase in phases {
    is_brief = is_under_a_week(phase.days.size) and phase.days.all(day => {
      date = year.date(day)
      rows.any(row => row.is_in_force(date) and is_short(row))
    })

    if is_brief { days.extend(phase.days) }
  }

  BriefDays { days }
}

fn BriefDays.has_phase(self, phase: Phase) -> Bool { @days.has(phase.days[0]) }

// Phases with the same week make one candidate, but the brief ones among them make another.
fn BriefDays.candidates(self, phases: [Phase]) -> List<Candidate> {
  phases
    .group_by(phase => (phase.week, @has_phase(phase)))
    .map((_, alike) => Candidate { week: alike[0].week, days: alike.flat_map(each => each.days) })
}

// The days on which short rows bring back the weekly hours, if those are the usual week. They need
// no line, so a season stops for them and doesn't go on through.
fn BriefDays.gaps(self, phases: [Phase], usual: Week, weekly_hours: Week) -> List<Day> {
  phases
    .filter(phase => @has_phase(phase) and phase.week == weekly_hours and phase.week == usual)
    .flat_map(phase => phase.days)
}

// A line that brief days share with others is charged for its hours a second time, as if they had a
// line of their own. Otherwise a short season would be cheaper as more dates in their line.
fn BriefDays.surcharge(self, lines: [Dated]) -> Int {
  shared = lines.filter(line => 0 < line.days.count(day => @days.has(day)) < line.days.size)
  shared.sum(line => week.hours_length(line.hours))
}
