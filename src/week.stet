// Finds the shortest way to state a week, such as "Monday to Friday 08:00-18:30, except Thursday
// afternoon". Nothing here knows a language, so every edition gets the same clauses.

import ./hours { Hours, Minute, Span, covers, midnight, noon }
import ./year { Weekday }

// The hours of each weekday, from Monday.
pub type Week = List<Hours> where it.size == 7

pub type Change = opens_at(Minute) | closes_at(Int) | no_morning | no_afternoon

pub data Exception { days: List<Weekday>, change: Change }

// These days have these hours, apart from the exceptions.
pub data Clause { days: List<Weekday>, hours: Hours, exceptions: List<Exception> = [] }

// Whether each minute that an "afternoon" could take away is before 19:00, and each that a
// "morning" could is from 06:00 on. A reader would expect the door to be open at any other.
pub spec fn Clause.hides_no_night(self) -> Bool {
  every exception in @exceptions {
    every minute: Int {
      if covers(@hours, minute) {
        (exception.change != :no_afternoon or minute < 19 * 60)
          and (exception.change != :no_morning or minute >= 6 * 60)
      }
    }
  }
}

// A break that begins after this isn't a midday break.
const latest_lunch = 13 * 60

// Splits a day at its midday break, or at noon if it has none. Returns none if a reader couldn't be
// sure what its morning and its afternoon are.
fn halves(day: Hours) -> (Span, Span)? {
  match day {
    [whole] if whole.start < noon < whole.end <= midnight =>
      (Span { start: whole.start, end: noon }, Span { start: noon, end: whole.end })
    [first, second]
      if first.start < noon <= second.start and first.end <= latest_lunch => if second.end
          <= midnight {
            (first, second)
          } else {
            none
          }
    else => none
  }
}

// Returns none if the change makes no sense for these hours.
pub fn Change.applied_to(self, day: Hours) -> Hours? {
  first = try day.first()
  last = try day.last()
  match self {
    :opens_at(start) if start < first.end <= midnight => [Span { ..first, start }] + day[1..]
    :closes_at(end) if last.start < end <= midnight and last.end <= midnight =>
      day[..day.size - 1] + [Span { ..last, end }]
    :opens_at(_) | :closes_at(_) => none
    :no_morning => [(try halves(day)).1]
    :no_afternoon => [(try halves(day)).0]
  }
}

// Returns the hours that the first clause to name this day gives it.
pub fn hours_on(clauses: [Clause], day: Weekday) -> Hours? {
  clause = try clauses.first_where(each => each.days.has(day))
  exception = clause.exceptions.first_where(each => each.days.has(day)) else return clause.hours
  exception.change.applied_to(clause.hours)
}

// Lengths count what a reader has to take in: each name, number, time or keyword is one word.
pub fn hours_length(day: Hours) -> Int { max(2 * day.size, 1) }

// "Daily" is one word, and a run of any length is two.
fn days_length(days: [Weekday]) -> Int {
  if days.size == 7 { return 1 }
  year.runs(days.map(day => Int(day))).sum(((first, last)) => if first == last { 1 } else { 2 })
}

table change_length(change: Change) -> Int {
  :opens_at(_) or :closes_at(_) => 2
  :no_morning or :no_afternoon  => 1
}

pub fn Clause.length(self) -> Int {
  days_length(@days)
    + hours_length(@hours)
    + @exceptions.sum(each => days_length(each.days) + change_length(each.change))
}

// Of two statements with the same length, the one with fewer exceptions is easier to read. A week
// has fewer than seven of those, so they only break ties.
fn Clause.cost(self) -> Int { 7 * @length() + @exceptions.size }

// A reader takes a morning to begin no sooner than the first, and an afternoon to end by the
// second.
const morning_begins = 6 * 60
const afternoon_ends = 19 * 60

// This only limits what's printed. `applied_to` allows more, so that older lines can still be read.
fn Change.would_mislead(self, usual: Hours) -> Bool {
  match self {
    :no_morning => usual.any(span => span.start < morning_begins)
    :no_afternoon => usual.any(span => span.end > afternoon_ends)
    :opens_at(_) | :closes_at(_) => false
  }
}

fn change_between(usual: Hours, other: Hours) -> Change? {
  claim if result is some(change) { not change.would_mislead(usual) }

  first = try other.first()
  last = try other.last()
  changes: List<Change> = [:no_afternoon, :no_morning, :opens_at(first.start), :closes_at(last.end)]
  changes.first_where(
    change => change.applied_to(usual) == other and not change.would_mislead(usual)
  )
}

// States these days as exceptions to `usual`, or returns none if one of them is too different.
fn clause_around(usual: Hours, week: Week, days: [Weekday]) -> Clause? {
  claim if result is some(clause) { clause.hides_no_night() }

  var exceptions = List<Exception>()
  for day in days {
    if week[Int(day)] == usual { continue }
    change = try change_between(usual, week[Int(day)])
    if exceptions.find_where(each => each.change == change) is some(at) {
      exceptions[at].days.push(day)
    } else {
      exceptions.push(Exception { days: [day], change })
    }
  }

  // "Except" comes last, where it can't be taken to cover a later exception too.
  exceptions.sort_by(each => each.change is :no_morning | :no_afternoon)
  Clause { days: copy days, hours: usual, exceptions }
}

// A set of weekdays, with a bit for each.
type DayBits = Int where 0 <= it < 128

fn days_in(bits: DayBits) -> List<Weekday> {
  Weekday.all.filter(day => (bits >> Int(day)) & 1 == 1)
}

// Returns the shortest single clause for exactly these days.
fn best_clause(week: Week, days: [Weekday]) -> Clause? {
  claim if result is some(clause) { clause.hides_no_night() }

  var choices = List<Hours>()
  for day in days { choices.push_unique(week[Int(day)]) }
  choices.filter_map(usual => clause_around(usual, week, days)).min_by(clause => clause.cost())
}

// The cheapest statement of a set of days: its cost, and the days of its first clause.
data Split { cost: Int, first: DayBits }

// Returns the shortest clauses that state at least the `needed` days, in the order of their days.
// It tries every way to split the days among clauses.
pub fn condense(week: Week, needed: [Weekday]) -> List<Clause> {
  claim every clause in result { clause.hides_no_night() }
  tested claim every day in needed { hours_on(result, day) is not none }
  tested claim every day in Weekday.all {
    if hours_on(result, day) is some(stated) { stated == week[Int(day)] }
  }

  clauses = List.filled_by(128, bits => best_clause(week, days_in(bits)))
  costs = clauses.map(clause => clause.map(each => each.cost()))
  var best = [Split { cost: 0, first: 0 }].list()
  for bits in 1..128 { best.push(best_split(bits, costs, best)) }

  wanted = Weekday.all.sum(day => if needed.has(day) { 1 << Int(day) } else { 0 })
  var rest = wanted
  for bits, split in best {
    if bits & wanted == wanted and split.cost < best[rest].cost { rest = bits }
  }

  var chosen = List<Clause>()
  while rest != 0 {
    chosen.push(clauses[best[rest].first] else panic("a split only uses clauses that exist"))
    rest -= best[rest].first
  }

  chosen
}

// `costs` has each set's cost as one clause, and `best` has the answer for each smaller set.
fn best_split(bits: DayBits, costs: [Int?], best: [Split]) -> Split {
  earliest = bits & -bits
  var splits = List<Split>()
  for first in 1..=bits {
    if first & bits == first and first & earliest != 0 and costs[first] is some(cost) {
      splits.push(Split { cost: cost + best[bits - first].cost, first })
    }
  }

  splits.min_by(split => split.cost) else panic("one day can always be a clause")
}
