// Prints a schedule in one language. reading.stet undoes this.

import time { Date }
import ./hours { Span, midnight }
import ./phrases { Phrases, month_names, weekday_names }
import ./schedule { Schedule }
import ./week { Clause, Exception }
import ./year { Day, Weekday, Year }

pub data Writer { phrases: read Phrases, year: Year }

// Each line overrides the ones before it on the dates that it names, apart from duty, which adds.
pub fn Writer.schedule(self, schedule: Schedule) -> List<Text> {
  var lines = schedule.weekly.usual.map(clause => @clause(clause))
  for season in schedule.weekly.seasons {
    clauses = season.clauses.map(clause => @clause(clause)).join("; ")
    lines.push(@phrases.say(:season, [@dates(season.days), clauses]))
  }

  for line in schedule.holidays {
    lines.push(@phrases.say(:holidays, [@dates(line.days), @hours(line.hours)]))
  }

  for line in schedule.other_dates {
    lines.push(@phrases.say(:other_dates, [@dates(line.days), @hours(line.hours)]))
  }

  for line in schedule.duties {
    lines.push(@phrases.say(:duty, [@dates(line.days), @hours(line.hours)]))
  }

  if schedule.carried_over > 0 {
    lines.push(@phrases.say(:carried_over, [@dates([0]), @time(schedule.carried_over)]))
  }

  lines
}

fn Writer.clause(self, clause: Clause) -> Text {
  var text = @phrases.say(:clause, [@weekdays(clause.days), @hours(clause.hours)])
  for exception in clause.exceptions { text.add(" {@exception(exception)}") }
  text
}

fn Writer.exception(self, exception: Exception) -> Text {
  days = @weekdays(exception.days)
  match exception.change {
    :opens_at(start) => @phrases.say(:opens_at, [days, @time(start)])
    :closes_at(end) => @phrases.say(:closes_at, [days, @time(end)])
    :no_morning => @phrases.say(:no_morning, [days])
    :no_afternoon => @phrases.say(:no_afternoon, [days])
  }
}

// Three or more in a row are a range, and two are listed.
fn ranges(numbers: [Int]) -> List<(Int, Int)> {
  var found = List<(Int, Int)>()
  for (first, last) in year.runs(numbers) {
    if last == first + 1 {
      found.extend([(first, first), (last, last)])
    } else {
      found.push((first, last))
    }
  }

  found
}

fn Writer.weekdays(self, days: [Weekday]) -> Text {
  if days.size == 7 { return @phrases.say(:daily) }

  ranges(days.map(day => Int(day)))
    .map(((first, last)) => {
      from = @phrases.say(weekday_names[first])
      if first == last { return from }
      @phrases.say(:weekday_range, [from, @phrases.say(weekday_names[last])])
    })
    .join(", ")
}

pub fn Writer.hours(self, spans: [Span]) -> Text {
  if spans.is_empty() { return @phrases.say(:closed) }

  spans
    .map(span => {
      if span.end > midnight {
        @phrases.say(:overnight, [@time(span.start), @time(span.end - midnight)])
      } else {
        @phrases.say(:span, [@time(span.start), @time(span.end)])
      }
    })
    .join(", ")
}

fn Writer.time(self, minute: Int) -> Text {
  @phrases.say(:time, [(minute / 60).zero_pad(2), (minute % 60).zero_pad(2)])
}

// Dates in the same month share its name, as in "3, 10-14 May, 28 June - 4 July".
pub fn Writer.dates(self, days: [Day]) -> Text {
  date_ranges = ranges(days).map(((first, last)) => (@year.date(first), @year.date(last)))
  var parts = List<Text>()
  for chunk in date_ranges.chunks_by(((first, last)) => (first.month, last.month)) {
    (first, last) = chunk[0]
    if first.month != last.month {
      parts.push(@phrases.say(:date_range, [@date(first), @date(last)]))
    } else {
      numbers = chunk.map(((from, to)) => @days_of_month(from.day, to.day)).join(", ")
      parts.push(@phrases.say(:date, [numbers, @phrases.say(month_names[first.month - 1])]))
    }
  }

  parts.join(", ")
}

fn Writer.date(self, date: Date) -> Text {
  @phrases.say(:date, [@day_of_month(date.day), @phrases.say(month_names[date.month - 1])])
}

fn Writer.days_of_month(self, first: Int, last: Int) -> Text {
  if first == last { return @day_of_month(first) }
  @phrases.say(:day_range, [@day_of_month(first), @day_of_month(last)])
}

fn Writer.day_of_month(self, number: Int) -> Text {
  if number == 1 {
    @phrases.say(:first_of_month)
  } else {
    @phrases.say(:day_of_month, ["{number}"])
  }
}
