import ./calendar { Calendar }
import ./fixtures { Sample, hours_of }

fn doors_of(open: [Str]) -> List<Frozen<Door>> {
  open.map(text => Frozen.of(Door {
    open: hours_of(text),
    without_duty: hours_of(text),
    runs_on: 0,
  }))
}

// Takes each pharmacy's hours on one date, none of which is duty. All are closed on the next.
fn guide(times: List<Int?>, open: [Str]) -> List<Text> {
  guide_before(times, open, List.filled(open.size, "closed"))
}

fn guide_before(times: List<Int?>, open: [Str], next_open: [Str]) -> List<Text> {
  stretches(Nearby.new(times), doors_of(open), doors_of(next_open)).map(stretch => {
    name = stretch.destination.map(found => "{found.pharmacy}") else "none"
    "{hours.format([stretch.span])} {name}"
  })
}

test "a date with nothing open in reach is one stretch" {
  expect guide([], []) == ["00:00-24:00 none"]
  expect guide([0, none], ["closed", "00:00-24:00"]) == ["00:00-24:00 none"]
}

test "a nearer door wins even for a single minute" {
  expect guide([9, 8], ["00:00-24:00", "00:00-00:01 12:00-12:01 23:59-24:00"]) == [
    "00:00-00:01 1",
    "00:01-12:00 0",
    "12:00-12:01 1",
    "12:01-23:59 0",
    "23:59-24:00 1",
  ]
}

test "a tie goes to the one that stays open longest from that minute, and then to the first" {
  expect guide([5, 5, 5], ["11:00-18:00", "08:00-12:00", "10:00-18:00"])
    == ["00:00-08:00 none", "08:00-10:00 1", "10:00-11:00 2", "11:00-18:00 0", "18:00-24:00 none"]
}

// The last stretch, if the one pharmacy that's open in the evening is 9 minutes away, and open
// until 09:00. Another is `minutes` away, and has these hours on the next date.
fn night_with(minutes: Int?, next_open: Str) -> Text {
  guide_before([minutes, 9], ["closed", "18:30-24:00"], [next_open, "00:00-09:00"])[1]
}

test night_with {
  8, "closed"                  => "18:30-09:00 1"
  8, "09:01-12:00"             => "18:30-09:00 1"
  8, "08:59-12:00"             => "18:30-08:59 1"  // Nobody is sent past a nearer open door.
  8, "00:01-00:02 08:00-12:00" => "18:30-00:01 1"
  8, "00:00-12:00"             => "18:30-24:00 1"
  9, "00:00-12:00"             => "18:30-09:00 1"  // It wins the tie, but it isn't nearer.
  10, "00:00-12:00"            => "18:30-09:00 1"
  none, "00:00-12:00"          => "18:30-09:00 1"
}

test "a stretch lasts 24 hours at most" {
  expect guide_before([0], ["00:00-24:00"], ["00:00-24:00"]) == ["00:00-24:00 0"]
  expect guide_before([0], ["00:01-24:00"], ["00:00-24:00"])[1] == "00:01-00:01 0"
  expect guide_before([0], ["23:59-24:00"], ["00:00-24:00"])[1] == "23:59-23:59 0"
}

test "a last stretch with no pharmacy ends at 24:00" {
  expect guide_before([0], ["00:00-23:59"], [each("00:00-08:00", "08:00-12:00")])
    == ["00:00-23:59 0", "23:59-24:00 none"]
}

// A pharmacy in a year of three days. Its travel time is none, 0 or 1, so that there are many ties.
data SamplePharmacy { time: Bool?, regular: [Sample; 3], duty: [Sample?; 3] }

type SamplePharmacies = List<SamplePharmacy> where it.size <= 5

fn SamplePharmacy.minutes(self) -> Int? {
  @time.map(is_far => if is_far { 1 } else { 0 })
}

fn SamplePharmacy.calendar(self, has_duty: Bool) -> Calendar {
  Calendar {
    carried_over: 0,
    regular: @regular.map(sample => sample.hours()),
    duty: @duty.map(sample => if has_duty and sample is some(open) { open.hours() } else { [] }),
  }
}

// For each minute of the year, for how many minutes the door is open from then on.
fn minutes_left(calendar: Calendar) -> List<Int> {
  var left = List.filled(4 * midnight + 1, 0)
  for day in 0..3 {
    for span in calendar.regular[day] + calendar.duty[day] {
      for minute in span.start..span.end { left[day * midnight + minute] = 1 }
    }
  }

  for at in reverse 0..4 * midnight { left[at] *= 1 + left[at + 1] }
  left
}

// Each pharmacy that can be reached and is open in this minute of the year.
fn open_at(at: Int, times: [Int?], left: [List<Int>], regular: [List<Int>]) -> List<Destination> {
  var open = List<Destination>()
  for pharmacy, time in times {
    if left[pharmacy][at] > 0 and time is some(minutes) {
      open.push(Destination { pharmacy, minutes, is_duty: regular[pharmacy][at] == 0 })
    }
  }

  open
}

test "stretches agree with asking every pharmacy in every minute" (pharmacies: SamplePharmacies) {
  left = pharmacies.map(each => minutes_left(each.calendar(true)))
  regular = pharmacies.map(each => minutes_left(each.calendar(false)))
  doors = pharmacies.map(each => door.through_year(each.calendar(true), each.calendar(false)))
  nearby = Nearby.new(pharmacies.map(each => each.minutes()))
  for day in 0..3 {
    found = stretches(
      nearby,
      doors.map(days => Frozen.of(days[day])),
      doors.map(days => Frozen.of(days[day + 1])),
    )
    var at = day * midnight
    for number, stretch in found {
      expect day * midnight + stretch.span.start == at
      expect number == 0 or stretch.destination != found[number - 1].destination
      for _ in stretch.span.start..min(stretch.span.end, midnight) {
        open = open_at(at, nearby.times, left, regular)
        expect stretch.destination
          == open.min_by(each => (each.minutes, -left[each.pharmacy][at], each.pharmacy))
        at += 1
      }
    }

    expect at == (day + 1) * midnight

    last = found[found.size - 1]
    while last.destination is some(night) and at < (day + 1) * midnight + last.span.start {
      open = open_at(at, nearby.times, left, regular)
      if not open.has(night) or open.any(each => each.minutes < night.minutes) { break }
      at += 1
    }

    expect day * midnight + last.span.end == at
  }
}
