// When one pharmacy is open, day by day through a year. This is what a printed schedule has to give
// back, and what alternatives are chosen from.

import ./hours { Hours, Minute, Span, covers, midnight }
import ./year { Day }

pub data Calendar {
  carried_over: Minute,  // Until when the last night of the year before lasts, or else 0.
  regular: List<Hours>,  // For each day.
  duty: List<Hours>,     // For each day, in addition to the regular hours.
} where regular.size == duty.size

// Whether an opening or a duty that begins on this date includes this minute, which may be past
// midnight.
pub spec fn Calendar.begun_on_covers(self, day: Int, minute: Int) -> Bool {
  0 <= day < @regular.size and (covers(@regular[day], minute) or covers(@duty[day], minute))
}

// Whether the door is open at this time of day on this date.
pub spec fn Calendar.is_open_at(self, day: Int, minute: Int) -> Bool {
  0 <= minute < midnight
    and (@begun_on_covers(day, minute)
      or @begun_on_covers(day - 1, midnight + minute)
      or (day == 0 and minute < @carried_over))
}

// The claims' own statement of daytime. It mustn't use `daytime_begins` and `daytime_ends`, or a
// slip in those would change the claims too.
pub spec fn is_daytime(minute: Int) -> Bool { 9 * 60 <= minute < 17 * 60 }

pub spec fn Calendar.has_daytime_hours(self, day: Int) -> Bool {
  any minute: Int { is_daytime(minute) and @is_open_at(day, minute) }
}

pub spec fn Calendar.open_minutes(self, day: Int) -> Int {
  range_list(0, midnight).count(minute => @is_open_at(day, minute))
}

// The first minute, from this one on, in which the door is shut. It's counted from this date's
// 00:00. After the year's last date, the door is only open for what's left of that night.
pub spec fn Calendar.first_shut(self, day: Int, minute: Int) -> Int {
  decreases (@regular.size + 1 - day, midnight - minute)
  claim result >= minute

  if not @is_open_at(day, minute) { return minute }
  if minute + 1 < midnight {
    @first_shut(day, minute + 1)
  } else {
    midnight + @first_shut(day + 1, 0)
  }
}

// Until when the night before this date lasts, or else 0. The date may be one past the last.
pub fn Calendar.night_before_ends(self, day: Size) -> Minute {
  if day == 0 { return @carried_over }
  max(hours.overrun(@regular[day - 1]), hours.overrun(@duty[day - 1]))
}

// What's left of the year's last night, as hours of the date after it.
pub fn Calendar.left_over(self) -> Hours {
  claim every minute: Int { covers(result, minute) == @is_open_at(@regular.size, minute) }

  end = @night_before_ends(@regular.size)
  if end > 0 { [Span { start: 0, end }] } else { [] }
}

// Whether an opening or a duty begins on this date.
pub fn Calendar.opens_on(self, day: Day) -> Bool {
  claim result == any minute in 0..midnight { @begun_on_covers(day, minute) }

  prove if day < @regular.size and @regular[day].size > 0 {
    @begun_on_covers(day, @regular[day][0].start)
  }

  prove if day < @regular.size and @duty[day].size > 0 {
    @begun_on_covers(day, @duty[day][0].start)
  }

  not @regular[day].is_empty() or not @duty[day].is_empty()
}

pub fn Calendar.is_open_on(self, day: Day) -> Bool {
  require day < @regular.size
  claim result == any minute in 0..midnight { @is_open_at(day, minute) }

  @opens_on(day) or @night_before_ends(day) > 0
}

// Night duty usually ends by the first of these, and begins no sooner than the second.
const daytime_begins = 9 * 60
const daytime_ends = 17 * 60

// If it isn't, this date is a closed day.
pub fn Calendar.is_open_by_day(self, day: Day) -> Bool {
  require day < @regular.size
  claim result == @has_daytime_hours(day)

  prove is_daytime(daytime_begins)  // A night that lasts past it is open in that minute.
  @night_before_ends(day) > daytime_begins or is_by_day(@regular[day]) or is_by_day(@duty[day])
}

fn is_by_day(open: Hours) -> Bool {
  claim result == any minute: Int { is_daytime(minute) and covers(open, minute) }

  prove every span in open {
    if span.start < daytime_ends and span.end > daytime_begins {
      covers(open, max(span.start, daytime_begins))
    }
  }

  open.any(span => span.start < daytime_ends and span.end > daytime_begins)
}

// Returns the open minutes of this date alone, from 00:00 to 24:00.
pub fn Calendar.hours_on(self, day: Day) -> Hours {
  claim every minute: Int { covers(result, minute) == @is_open_at(day, minute) }
  claim hours.is_merged(result)
  claim hours.minutes_in(result) == @open_minutes(day)

  var spans =
    (@regular[day] + @duty[day]).map(span => Span { ..span, end: min(span.end, midnight) })
  end = @night_before_ends(day)
  if end > 0 { spans.push(Span { start: 0, end }) }
  open = hours.merged(spans)

  prove every span in open { covers(open, span.end - 1) }
  proof hours.spans_add_up(open, midnight)
  open
}
