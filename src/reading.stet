// Reads a printed schedule back, knowing only the year and the language's phrases.

import time { Date }
import ./hours { Hours, Minute, Span, clock_time, midnight }
import ./phrases { Phrase, Phrases, month_names, weekday_names }
import ./schedule { Dated, Schedule, Season }
import ./week { Change, Clause, Exception }
import ./year { Day, Weekday, Year }

pub type Unreadable = unknown_line(Text) | stated_twice(Text) | incomplete_week

pub fn Unreadable.describe(self) -> Text {
  match self {
    :unknown_line(line) => "this isn't a line of a schedule: {line}"
    :stated_twice(line) => "this line names a day that's stated already: {line}"
    :incomplete_week => "the usual week doesn't name all seven days"
  }
}

type Line =
  | usual(Clause)
  | season(Season)
  | holidays(Dated)
  | other_dates(Dated)
  | duty(Dated)
  | carried_over(Minute)

pub fn schedule(lines: [Text], phrases: Phrases, year: Year) -> Schedule {
  var found = Schedule {}
  for text in lines {
    line =
      whole(text, phrases, year, reader => reader.line()) else fail Unreadable.unknown_line(text)
    match line {
      :usual(clause) => found.weekly.usual.push(clause)
      :season(season) => found.weekly.seasons.push(season)
      :holidays(dated) => found.holidays.push(dated)
      :other_dates(dated) => found.other_dates.push(dated)
      :duty(dated) => found.duties.push(dated)
      :carried_over(until) if found.carried_over == 0 => found.carried_over = until
      :carried_over(_) => fail Unreadable.stated_twice(text)
    }

    if names_a_day_twice(found) { fail Unreadable.stated_twice(text) }
  }

  if found.weekly.usual.sum(clause => clause.days.size) != 7 { fail Unreadable.incomplete_week }
  found
}

pub fn dates(text: Str, phrases: Phrases, year: Year) -> List<Day>? {
  whole(text, phrases, year, reader => reader.dates())
}

pub fn hours(text: Str, phrases: Phrases, year: Year) -> Hours? {
  whole(text, phrases, year, reader => reader.hours())
}

fn has_repeats<T: Key + Copy + Owned>(items: [T]) -> Bool { Set.of(items).size != items.size }

fn names_a_day_twice(found: Schedule) -> Bool {
  has_repeats(found.weekly.usual.flat_map(clause => clause.days))
    or has_repeats(found.weekly.seasons.flat_map(season => season.days))
    or found.weekly.seasons.any(season => has_repeats(season.clauses.flat_map(each => each.days)))
    or has_repeats((found.holidays + found.other_dates).flat_map(line => line.days))
    or has_repeats(found.duties.flat_map(line => line.days))
}

// A method that returns none may have moved `at`. Only `longest` and `list` go back and try again.
type Reader { text: Str, at: Size = 0, phrases: read Phrases, year: Year }

fn whole<T: Owned>(text: Str, phrases: Phrases, year: Year, part: fn(edit Reader) -> T?) -> T? {
  var reader = Reader { text, phrases, year }
  value = try part(edit reader)
  if reader.at == text.size { value } else { none }
}

fn Reader.eat(edit self, words: Str) -> Bool {
  is_next = @text.bytes[@at..].starts_with(words)
  if is_next { @at += words.size }
  is_next
}

// Reads a phrase, and has `hole` read each of its placeholders.
fn Reader.phrase(edit self, phrase: Phrase, hole: fn(edit Reader, Size) -> Bool) -> Bool {
  phrases = @phrases
  for piece in phrases.template(phrase) {
    is_read = match piece {
      :words(words) => @eat(words)
      :hole(position) => hole(edit self, position)
    }

    if not is_read { return false }
  }

  true
}

fn Reader.word(edit self, phrase: Phrase) -> Bool { @phrase(phrase, (_reader, _) => false) }

fn Reader.one<A: Owned>(edit self, phrase: Phrase, read_a: fn(edit Reader) -> A?) -> A? {
  var a: A? = none
  is_read = @phrase(phrase, (reader, _) => {
    a = read_a(edit reader)
    a is not none
  })

  if is_read { a } else { none }
}

fn Reader.two<A: Owned, B: Owned>(
  edit self,
  phrase: Phrase,
  read_a: fn(edit Reader) -> A?,
  read_b: fn(edit Reader) -> B?,
) -> (A, B)? {
  var a: A? = none, b: B? = none
  is_read = @phrase(phrase, (reader, position) => {
    if position == 0 { a = read_a(edit reader) } else { b = read_b(edit reader) }
    if position == 0 { a is not none } else { b is not none }
  })

  if is_read { (try a, try b) } else { none }
}

// Tries each choice from the same place, and keeps the one that reads furthest.
fn Reader.longest<T: Owned>(
  edit self,
  choices: [Phrase],
  attempt: fn(edit Reader, Phrase) -> T?,
) -> T? {
  start = @at
  var best: T? = none, end = start
  for choice in choices {
    @at = start
    value = attempt(edit self, choice)
    if value is not none and @at > end {
      best = value
      end = @at
    }
  }

  @at = end
  best
}

// Reads as many items as there are, each after the separator.
fn Reader.more<T: Owned>(edit self, separator: Str, item: fn(edit Reader) -> T?) -> List<T> {
  var items = List<T>()
  loop {
    start = @at
    value = if @eat(separator) { item(edit self) } else { none }
    items.push(value else {
      @at = start
      return items
    })
  }
}

fn Reader.list<T: Owned>(edit self, separator: Str, item: fn(edit Reader) -> T?) -> List<T>? {
  var items: List<T> = [try item(edit self)]
  items.append(@more(separator, item))
  items
}

// Returns the position of the name that comes next.
fn Reader.name(edit self, names: [Phrase]) -> Size? {
  @longest(names, (reader, name) => if reader.word(name) { names.find(name) } else { none })
}

// Every number in a schedule has one or two digits.
fn Reader.number(edit self) -> Int? {
  digits = @text.bytes[@at..].first_items(2)
  size = digits.find_where(byte => not byte.is_digit()) else digits.size
  @at += size
  Int(try digits[..size].parse_digits(10))
}

fn Reader.line(edit self) -> Line? {
  @longest([:clause, :season, :holidays, :other_dates, :duty, :carried_over], (reader, kind) => {
    reader.line_of(kind)
  })
}

fn Reader.line_of(edit self, kind: Phrase) -> Line? {
  match kind {
    :clause => :usual(try @clause())
    :season => {
      (days, clauses) = try @two(kind, r => r.dates(), r => r.clauses())
      :season(Season { days, clauses })
    }
    :holidays => :holidays(try @dated(kind))
    :other_dates => :other_dates(try @dated(kind))
    :duty => :duty(try @dated(kind))
    else => {
      (days, until) = try @two(kind, r => r.dates(), r => r.time())
      if days == [0] { :carried_over(try Minute.of(until)) } else { none }
    }
  }
}

fn Reader.dated(edit self, kind: Phrase) -> Dated? {
  (days, open) = try @two(kind, r => r.dates(), r => r.hours())
  Dated { days, hours: open }
}

fn Reader.clauses(edit self) -> List<Clause>? { @list("; ", r => r.clause()) }

fn Reader.clause(edit self) -> Clause? {
  (days, open) = try @two(:clause, r => r.weekdays(), r => r.hours())
  exceptions = @more(" ", r => r.exception())
  excepted = exceptions.flat_map(each => each.days)
  makes_sense = excepted.all(day => days.has(day))
    and not has_repeats(excepted)
    and exceptions.all(each => each.change.applied_to(open) is not none)
  if makes_sense { Clause { days, hours: open, exceptions } } else { none }
}

fn Reader.exception(edit self) -> Exception? {
  @longest([:opens_at, :closes_at, :no_morning, :no_afternoon], (reader, kind) => {
    if kind is :no_morning | :no_afternoon {
      days = try reader.one(kind, r => r.weekdays())
      return Exception {
        days,
        change: if kind == :no_morning { :no_morning } else { :no_afternoon },
      }
    }

    (days, at) = try reader.two(kind, r => r.weekdays(), r => r.time())
    change: Change = if kind == :opens_at { :opens_at(try Minute.of(at)) } else { :closes_at(at) }
    Exception { days, change }
  })
}

fn Reader.weekdays(edit self) -> List<Weekday>? {
  (try @list(", ", r => r.weekday_range())).flat_map(
    ((first, last)) => copy Weekday.all[first..=last]
  )
}

fn Reader.weekday_range(edit self) -> (Size, Size)? {
  @longest([:daily, :weekday_range] + weekday_names, (reader, kind) => {
    if kind == :weekday_range {
      range = try reader.two(kind, r => r.name(weekday_names), r => r.name(weekday_names))
      return if range.0 < range.1 { range } else { none }
    }

    if not reader.word(kind) { return none }
    if weekday_names.find(kind) is some(day) { (day, day) } else { (0, 6) }
  })
}

fn Reader.hours(edit self) -> Hours? {
  @longest([:closed, :span], (reader, kind) => {
    if kind == :span { return reader.list(", ", r => r.span()) }
    if reader.word(:closed) { [] } else { none }
  })
}

fn Reader.span(edit self) -> Span? {
  @longest([:span, :overnight], (reader, kind) => {
    (start, clock) = try reader.two(kind, r => r.time(), r => r.time())
    end = if kind == :overnight { midnight + clock } else { clock }
    if start < end < 2 * midnight { Span { start: try Minute.of(start), end } } else { none }
  })
}

fn Reader.time(edit self) -> Int? {
  (hour, minute) = try @two(:time, r => r.number(), r => r.number())
  clock_time(hour, minute)
}

fn Reader.dates(edit self) -> List<Day>? {
  (try @list(", ", r => r.date_group())).flat_map(days => days)
}

fn Reader.date_group(edit self) -> List<Day>? {
  @longest([:date, :date_range], (reader, kind) => {
    if kind == :date_range {
      (first, last) = try reader.two(kind, r => r.date(), r => r.date())
      return through(first, last)
    }

    (ranges, month) =
      try reader.two(kind, r => r.list(", ", each => each.day_range()), r => r.name(month_names))
    var days = List<Day>()
    for (first, last) in ranges {
      days.append(try through(try reader.day(month, first), try reader.day(month, last)))
    }

    days
  })
}

fn through(first: Day, last: Day) -> List<Day>? {
  if first <= last { List.filled_by(last - first + 1, at => Day(first + at)) } else { none }
}

fn Reader.day(self, month_position: Size, number: Int) -> Day? {
  @year.day_of(try Date.of(@year.number, month_position + 1, number))
}

fn Reader.date(edit self) -> Day? {
  (number, month) = try @two(:date, r => r.day_of_month(), r => r.name(month_names))
  @day(month, number)
}

fn Reader.day_range(edit self) -> (Int, Int)? {
  @longest([:day_range, :day_of_month], (reader, kind) => {
    if kind == :day_range {
      return reader.two(kind, r => r.day_of_month(), r => r.day_of_month())
    }

    reader.day_of_month().map(number => (number, number))
  })
}

fn Reader.day_of_month(edit self) -> Int? {
  @longest([:first_of_month, :day_of_month], (reader, kind) => {
    if kind == :day_of_month { return reader.one(kind, r => r.number()) }
    if reader.word(kind) { 1 } else { none }
  })
}
