import ./calendar { Calendar }
import ./fixtures { Sample, hours_of }

// Takes each pharmacy's hours on one date, none of which is duty.
fn guide(times: List<Int?>, open: [Str]) -> List<Text> {
  doors = open.map(text => Frozen.of(Door {
    open: hours_of(text),
    without_duty: hours_of(text),
    runs_on: 0,
  }))

  stretches(Nearby.new(times), doors).map(stretch => {
    name = stretch.destination.map(found => "{found.pharmacy}") else "none"
    "{hours.format([stretch.span])} {name}"
  })
}

test "a date with nothing open in reach is one stretch" {
  expect guide([], []) == ["00:00-24:00 none"]
  expect guide([0, none], ["closed", "00:00-24:00"]) == ["00:00-24:00 none"]
}

test "a nearer door wins even for a single minute" {
  expect guide([9, 8], ["00:00-24:00", "00:00-00:01 12:00-12:01 23:59-24:00"]) == [
    "00:00-00:01 1",
    "00:01-12:00 0",
    "12:00-12:01 1",
    "12:01-23:59 0",
    "23:59-24:00 1",
  ]
}

test "a tie goes to the one that stays open longest from that minute, and then to the first" {
  expect guide([5, 5, 5], ["11:00-18:00", "08:00-12:00", "10:00-18:00"])
    == ["00:00-08:00 none", "08:00-10:00 1", "10:00-11:00 2", "11:00-18:00 0", "18:00-24:00 none"]
}

// A pharmacy in a year of three days. Its travel time is none, 0 or 1, so that there are many ties.
data SamplePharmacy { time: Bool?, regular: [Sample; 3], duty: [Sample?; 3] }

type SamplePharmacies = List<SamplePharmacy> where it.size <= 5

fn SamplePharmacy.minutes(self) -> Int? {
  @time.map(is_far => if is_far { 1 } else { 0 })
}

fn SamplePharmacy.calendar(self, has_duty: Bool) -> Calendar {
  Calendar {
    carried_over: 0,
    regular: @regular.map(sample => sample.hours()),
    duty: @duty.map(sample => if has_duty and sample is some(open) { open.hours() } else { [] }),
  }
}

// For each minute of the year, for how many minutes the door is open from then on.
fn minutes_left(calendar: Calendar) -> List<Int> {
  var left = List.filled(4 * midnight + 1, 0)
  for day in 0..3 {
    for span in calendar.regular[day] + calendar.duty[day] {
      for minute in span.start..span.end { left[day * midnight + minute] = 1 }
    }
  }

  for at in reverse 0..4 * midnight { left[at] *= 1 + left[at + 1] }
  left
}

test "stretches agree with asking every pharmacy in every minute" (pharmacies: SamplePharmacies) {
  left = pharmacies.map(each => minutes_left(each.calendar(true)))
  regular = pharmacies.map(each => minutes_left(each.calendar(false)))
  doors = pharmacies.map(each => door.through_year(each.calendar(true), each.calendar(false)))
  nearby = Nearby.new(pharmacies.map(each => each.minutes()))
  for day in 0..3 {
    found = stretches(nearby, doors.map(days => Frozen.of(days[day])))
    var at = day * midnight
    for number, stretch in found {
      expect day * midnight + stretch.span.start == at
      expect number == 0 or stretch.destination != found[number - 1].destination
      for _ in stretch.span.start..stretch.span.end {
        var open = List<Destination>()
        for pharmacy, each in pharmacies {
          if left[pharmacy][at] > 0 and each.minutes() is some(minutes) {
            open.push(Destination { pharmacy, minutes, is_duty: regular[pharmacy][at] == 0 })
          }
        }

        expect stretch.destination
          == open.min_by(each => (each.minutes, -left[each.pharmacy][at], each.pharmacy))
        at += 1
      }
    }

    expect at == (day + 1) * midnight
  }
}
