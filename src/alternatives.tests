import ./fixtures { hours_of }

// A pharmacy with these hours on a Saturday, which is day 0, and on the Sunday.
fn weekend(saturday: Str, sunday: Str) -> Calendar {
  Calendar { carried_over: 0, regular: [hours_of(saturday), hours_of(sunday)], duty: [[], []] }
}

fn on_sunday(times: List<Int?>, calendars: [Calendar]) -> Advice {
  Nearby.new(times).advise(calendars, 1, 0)
}

test "the nearest open pharmacy wins over a nearer closed one and a further open one" {
  (closed, open) = (weekend("08:00-16:00", "closed"), weekend("closed", "10:00-12:00"))
  expect on_sunday([0, 30, 5, 20], [closed, open, closed, open])
    == Advice { nearest: Suggestion { pharmacy: 3, minutes: 20, hours: hours_of("10:00-12:00") } }
}

test "a tie goes to the one that's open longest, and then to the first" {
  calendars =
    ["closed", "10:00-12:00", "08:00-20:00", "08:00-20:00"].map(open => weekend("closed", open))
  expect on_sunday([0, 9, 9, 9], calendars).nearest?.pharmacy == 2
}

test "a tie counts the night before, but not the minutes after midnight" {
  closed = weekend("closed", "closed")
  into_monday = weekend("closed", "16:00-08:00")
  after_a_night = weekend("18:30-08:00", "10:00-10:01")
  expect on_sunday([0, 9, 9], [closed, into_monday, after_a_night]).nearest?.pharmacy == 2
}

test "a tie for the second suggestion is settled in the same way" {
  (short, long) = each(("10:00-12:00", "08:00-20:00"), ("18:00-19:00", "18:00-22:00"))
  calendars = [weekend("closed", "closed"), weekend("18:30-08:00", "closed")]
    + [short, long, long].map(open => weekend("closed", open))
  expect on_sunday([0, 5, 9, 9, 9], calendars).other_times?.pharmacy == 3
}

test "the end of a night is followed by one that opens later, and is no alternative to itself" {
  night = weekend("18:30-08:00", "closed")
  expect on_sunday([0, 5, 7, 20], [night, night, night, weekend("closed", "10:00-12:00")])
    == Advice {
      nearest: Suggestion { pharmacy: 1, minutes: 5, hours: hours_of("00:00-08:00") },
      other_times: Suggestion { pharmacy: 3, minutes: 20, hours: hours_of("10:00-12:00") },
    }
}

test "night duty is followed by the nearest that opens by day, or else by one that opens at all" {
  closed = weekend("closed", "closed")
  ending = weekend("18:30-08:00", "closed")
  nights = weekend("18:30-08:00", "17:00-09:00")
  by_day = weekend("closed", "16:00-18:00")
  expect on_sunday([0, 5, 20], [closed, nights, by_day]).other_times?.pharmacy == 2
  expect on_sunday([0, 5, 7, 20], [closed, ending, nights, by_day]).other_times?.pharmacy == 3
  expect on_sunday([0, 5, 7], [closed, ending, nights]).other_times?.pharmacy == 2
  expect on_sunday([0, 5, 7], [closed, nights, nights]).other_times is none
  expect on_sunday([0, 5, 7], [closed, by_day, nights]).other_times is none
}

test "the end of a night is followed by the nearest that opens at all, or else by nothing" {
  closed = weekend("closed", "closed")
  ending = weekend("18:30-08:00", "closed")
  evening = weekend("closed", "18:00-20:00")
  expect on_sunday([0, 5, 30, 7], [closed, ending, evening, evening]).other_times?.pharmacy == 3
  expect on_sunday([0, 5, 7, none], [closed, ending, ending, evening]).other_times is none
}

test "a night is open by day only if it lasts past 09:00, however it's written" {
  (end, second) = each(("09:00", Size.of(3)), ("09:01", none), ("10:00", none))
  night = each(weekend("18:00-{end}", "closed"), weekend("18:00-24:00", "00:00-{end}"))
  calendars = [weekend("closed", "closed"), night, night, weekend("closed", "16:00-18:00")]
  advice = on_sunday([0, 5, 7, 20], calendars)
  expect advice.nearest?.pharmacy == 1 and advice.other_times?.pharmacy == second
}

test "a reader is told of the pharmacy whose duty lasts all day, until another's begins" {
  closed = weekend("closed", "closed")
  (until_evening, from_evening) =
    (weekend("18:00-18:00", "closed"), weekend("closed", "18:00-18:00"))
  expect on_sunday([0, 5, 7], [closed, from_evening, until_evening]).other_times
    == Suggestion { pharmacy: 2, minutes: 7, hours: hours_of("00:00-18:00") }

  // Nor are they sent past it to one that's further away.
  calendars = [closed, from_evening, until_evening, weekend("closed", "10:00-12:00")]
  expect on_sunday([0, 5, 7, 85], calendars).other_times?.pharmacy == 2
  expect on_sunday([0, 9, 7, 85], calendars).other_times is none
}

test "a pharmacy that can't be reached isn't suggested" {
  calendars = [weekend("closed", "closed"), weekend("closed", "10:00-12:00")]
  expect on_sunday([0, none], calendars) == Advice { nearest: none }
}
