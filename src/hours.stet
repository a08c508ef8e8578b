// The hours of one day, by the clock on the wall. An opening belongs to the day on which it begins,
// so its minutes are counted from that day's midnight, and go on past 1,440 into the next day.

pub const midnight = 1440
pub const noon = 720

// A time of day, from 00:00 to 23:59.
pub type Minute = Int where 0 <= it < midnight

// One unbroken opening. It includes the minute `start`, and not the minute `end`.
pub data Span { start: Minute, end: Int } where start < end < 2 * midnight

// A day with no spans is closed.
pub type Hours = List<Span>

pub spec fn covers(spans: [Span], minute: Int) -> Bool {
  any span in spans { span.start <= minute < span.end }
}

// Whether the spans are in order, with a break between any two.
pub spec fn is_merged(spans: [Span]) -> Bool {
  every i in 0..spans.size {
    every j in i + 1..spans.size { spans[i].end < spans[j].start }
  }
}

// Returns the same minutes in order, in as few spans as possible, so that equal hours compare
// equal.
pub fn merged(spans: [Span]) -> Hours {
  claim every minute: Int { covers(result, minute) == covers(spans, minute) }
  claim is_merged(result)

  sorted = spans.sorted_by(each => each.start)
  var joined = List<Span>()
  for at, span in sorted {
    invariant every minute: Int { covers(joined, minute) == covers(sorted[..at], minute) }
    invariant if joined.size > 0 {
      at > 0 and joined[joined.size - 1].start <= sorted[at - 1].start
    }

    if joined.last() is some(last) and span.start <= last.end {
      joined[joined.size - 1] = Span { start: last.start, end: max(last.end, span.end) }
    } else {
      joined.push(span)
    }
  }

  joined
}

pub fn minutes_in(spans: [Span]) -> Int { spans.sum(span => span.end - span.start) }

pub spec fn minutes_before(spans: [Span], end: Int) -> Int {
  range_list(0, end).count(minute => covers(spans, minute))
}

// Adding up the lengths of merged spans counts each open minute once.
pub proof fn spans_add_up(spans: [Span], end: Int) {
  require is_merged(spans), end >= 0, every span in spans { span.end <= end }
  claim minutes_before(spans, end) == spans.sum(span => span.end - span.start)

  if spans.last() is some(last) {
    earlier = spans[..spans.size - 1]
    spans_add_up(earlier, last.start)
    range_list_join(0, last.end, end)
    count_same(
      range_list(0, last.start),
      minute => covers(spans, minute),
      minute => covers(earlier, minute),
    )
    prove range_list(last.start, last.end).count(minute => covers(spans, minute))
      == last.end - last.start
  }
}

// Returns the time on the next day until which these hours last, or 0 if they end by midnight.
pub fn overrun(spans: [Span]) -> Minute {
  claim every minute in 0..midnight { (minute < result) == covers(spans, midnight + minute) }

  var until: Minute = 0
  for span in spans { until = max(until, span.end - midnight) }
  until
}

// Returns whether a date's merged hours cover this minute, and until when that stays so.
pub fn state_at(spans: [Span], minute: Minute) -> (Bool, Int) {
  proved require is_merged(spans)
  claim minute < result.1
  claim every later in minute..result.1 { covers(spans, later) == result.0 }
  claim if result.0 { covers(spans, result.1 - 1) and not covers(spans, result.1) }
  claim if not result.0 { result.1 == midnight or covers(spans, result.1) }

  for span in spans {
    if minute < span.start { return (false, span.start) }
    if minute < span.end { return (true, span.end) }
  }

  (false, midnight)
}

pub type Unclear =
  | malformed
  | midnight_to_midnight  // 00:00-00:00 could be the whole day, or none of it.
  | split_night  // In 18:30-24:00 00:00-08:00, the morning could be this day's or the next's.

// Reads hours as the editor writes them: "closed", or spans such as "08:00-12:00 13:30-18:30". A
// span that doesn't end after it starts ends on the next day.
pub fn parse(text: Str) -> Hours {
  if text == "closed" { return [] }

  var spans = List<Span>()
  for word in text.replace(",", " ").replace("–", "-").words() {
    (start, end) = parse_times(word) else fail Unclear.malformed
    if start == 0 and end == 0 { fail Unclear.midnight_to_midnight }
    spans.push(Span { start, end: if end > start { end } else { end + midnight } })
  }

  if spans.is_empty() { fail Unclear.malformed }
  if spans.find_where(span => span.end == midnight) is some(evening)
      and spans[evening + 1..].any(span => span.start == 0) {
    fail Unclear.split_night
  }

  merged(spans)
}

fn parse_times(word: Str) -> (Minute, Int)? {
  (first, some(second)) = word.cut('-') else return none
  (try Minute.of(try parse_time(first)), try parse_time(second))
}

fn parse_time(text: Str) -> Int? {
  (hour, some(minute)) = text.cut(':') else return none
  if hour.size > 2 or minute.size != 2 { return none }
  clock_time(Int(try hour.parse_digits(10)), Int(try minute.parse_digits(10)))
}

// Returns the minutes since midnight of a time from 00:00 to 24:00.
pub fn clock_time(hour: Int, minute: Int) -> Int? {
  claim if result is some(time) { 0 <= time <= midnight }

  is_valid = (0 <= hour < 24 and 0 <= minute < 60) or (hour == 24 and minute == 0)
  if is_valid { hour * 60 + minute } else { none }
}

// Writes hours as `parse` reads them.
pub fn format(spans: [Span]) -> Text {
  if spans.is_empty() { return "closed" }
  spans.map(span => "{format_time(span.start)}-{format_time(span.end)}").join(" ")
}

fn format_time(minute: Int) -> Text {
  time = if minute > midnight { minute - midnight } else { minute }
  "{(time / 60).zero_pad(2)}:{(time % 60).zero_pad(2)}"
}
