// Divides a date into stretches, each with the pharmacy to go to from one town.
//
// The specs here that end in `_by_doors` say what this code does with the doors and travel times
// that it's given, right or wrong. Survey has the same rules in terms of the editor's calendars and
// journeys, and proves them from these. Both are needed, so don't merge them.

import ./alternatives { Nearby }
import ./door { Door }
import ./hours { Minute, Span, covers, midnight }

// `minutes` is the travel time.
pub data Destination { pharmacy: Size, minutes: Int, is_duty: Bool }

// It has no destination if no open pharmacy can be reached. A date's last one may end after
// midnight.
pub data Stretch { span: Span, destination: Destination? }

// Whether every minute of a date is in exactly one stretch, they're in order, no two could be
// joined, and none lasts more than 24 hours.
pub spec fn divide_a_date(stretches: [Stretch]) -> Bool {
  divide(stretches, midnight)
    and every stretch in stretches { stretch.span.end - stretch.span.start <= 24 * 60 }
}

spec fn divide(stretches: [Stretch], end: Int) -> Bool {
  (every minute in 0..end {
    any stretch in stretches { stretch.span.start <= minute < stretch.span.end }
  })
    and (every i in 0..stretches.size {
      every j in i + 1..stretches.size { stretches[i].span.end <= stretches[j].span.start }
    })
    and every i in 1..stretches.size { stretches[i - 1].destination != stretches[i].destination }
}

// Whether it's open in this minute, and has its true travel time and mark.
spec fn Destination.is_truthful(self, times: [Int?], doors: [Frozen<Door>], minute: Int) -> Bool {
  @pharmacy < doors.size
    and @pharmacy < times.size
    and times[@pharmacy] == @minutes
    and covers(doors[@pharmacy].open, minute)
    and @is_duty == not covers(doors[@pharmacy].without_duty, minute)
}

// Whether it's nearer than the other, or else stays open longer, or else isn't listed after it.
spec fn Destination.wins_over(
  self,
  other: Int,
  minutes: Int,
  doors: [Frozen<Door>],
  minute: Int,
) -> Bool {
  if @minutes != minutes { return @minutes < minutes }
  if not (@pharmacy < doors.size and 0 <= other < doors.size) { return false }
  longer_by = doors[@pharmacy].first_shut(minute) - doors[other].first_shut(minute)
  longer_by > 0 or (longer_by == 0 and @pharmacy <= other)
}

pub spec fn is_best_by_doors(
  choice: Destination?,
  times: [Int?],
  doors: [Frozen<Door>],
  minute: Int,
) -> Bool {
  (choice is not some(found) or found.is_truthful(times, doors, minute))
    and every other in 0..min(times.size, doors.size) {
      if covers(doors[other].open, minute) and times[other] is some(minutes) {
        choice is some(found) and found.wins_over(other, minutes, doors, minute)
      }
    }
}

// Whether it's open in this minute with the same mark, and no nearer one is. Ties don't count.
pub spec fn still_holds_by_doors(
  choice: Destination?,
  times: [Int?],
  doors: [Frozen<Door>],
  minute: Int,
) -> Bool {
  choice is some(found)
    and found.is_truthful(times, doors, minute)
    and every other in 0..min(times.size, doors.size) {
      if covers(doors[other].open, minute) and times[other] is some(minutes) {
        found.minutes <= minutes
      }
    }
}

// Whether a stretch that reaches midnight goes on for just as long as it holds, up to 24 hours.
pub spec fn Stretch.ends_with_its_night_by_doors(
  self,
  times: [Int?],
  next_doors: [Frozen<Door>],
) -> Bool {
  end = @span.end - midnight
  (every minute in 0..end {
    still_holds_by_doors(@destination, times, next_doors, minute)
  })
    and if 0 <= end < @span.start {
      not still_holds_by_doors(@destination, times, next_doors, end)
    }
}

// `doors` has each pharmacy's door on the date, and `next_doors` on the date after it.
pub fn stretches(
  nearby: Nearby,
  doors: [Frozen<Door>],
  next_doors: [Frozen<Door>],
) -> List<Stretch> {
  proved require doors.size == nearby.times.size and every door in doors { door.is_tidy() }
  proved require next_doors.size == doors.size and every door in next_doors { door.is_tidy() }
  claim divide_a_date(result)
  claim every stretch in result {
    every minute in stretch.span.start..min(stretch.span.end, midnight) {
      is_best_by_doors(stretch.destination, nearby.times, doors, minute)
    }
  }

  claim every stretch in result {
    stretch.ends_with_its_night_by_doors(nearby.times, next_doors)
  }

  var found = until_midnight(nearby, doors)
  edit last = found[found.size - 1]
  if last.destination is some(destination) {
    // It lasts 24 hours at most.
    last.span.end = midnight + min(runs_on_until(destination, nearby, next_doors), last.span.start)
  }

  found
}

// Returns the time on the next date at which its door shuts, its mark changes or a nearer door
// opens. That's 0 if it can't run on past midnight at all.
fn runs_on_until(destination: Destination, nearby: Nearby, next_doors: [Frozen<Door>]) -> Int {
  proved require next_doors.size == nearby.times.size
  proved require every door in next_doors { door.is_tidy() }
  proved require destination.pharmacy < nearby.times.size
    and nearby.times[destination.pharmacy] == destination.minutes
  claim 0 <= result <= midnight
  claim every minute in 0..result {
    still_holds_by_doors(destination, nearby.times, next_doors, minute)
  }

  claim if result < midnight {
    not still_holds_by_doors(destination, nearby.times, next_doors, result)
  }

  door = next_doors[destination.pharmacy]
  (is_open, open_until) = hours.state_at(door.open, 0)
  (is_regular, marked_until) = hours.state_at(door.without_duty, 0)
  if not is_open or is_regular == destination.is_duty { return 0 }

  var end = min(open_until, marked_until)
  for at, route in nearby.routes {
    invariant 0 <= end <= min(open_until, marked_until)
    invariant every i in 0..at {
      every minute in 0..end {
        not covers(next_doors[nearby.routes[i].pharmacy].open, minute)
      }
    }

    if route.minutes >= destination.minutes { break }
    if next_doors[route.pharmacy].open.first() is some(opening) { end = min(end, opening.start) }
  }

  end
}

fn until_midnight(nearby: Nearby, doors: [Frozen<Door>]) -> List<Stretch> {
  proved require doors.size == nearby.times.size and every door in doors { door.is_tidy() }
  claim divide(result, midnight) and every stretch in result { stretch.span.end <= midnight }
  claim result.size > 0 and result[result.size - 1].span.end == midnight
  claim every stretch in result {
    every minute in stretch.span.start..stretch.span.end {
      is_best_by_doors(stretch.destination, nearby.times, doors, minute)
    }
  }

  var found = List<Stretch>(), start = 0
  while start < midnight {
    // The stretches so far divide the time up to `start`.
    invariant 0 <= start <= midnight and divide(found, start)

    // None of them reaches beyond it.
    invariant every stretch in found { stretch.span.end <= start }

    // The last of them reaches just that far.
    invariant start == if found.size == 0 { 0 } else { found[found.size - 1].span.end }

    // Each is right in all of its minutes.
    invariant every stretch in found {
      every minute in stretch.span.start..stretch.span.end {
        is_best_by_doors(stretch.destination, nearby.times, doors, minute)
      }
    }

    (destination, end) = choose(nearby, doors, start)
    if found.last() is some(last) and last.destination == destination {
      found[found.size - 1].span.end = end
    } else {
      found.push(Stretch { span: Span { start, end }, destination })
    }

    start = end
  }

  found
}

// Whether the door neither opens nor shuts from `start` until `end`.
spec fn is_steady(door: Door, start: Int, end: Int) -> Bool {
  every minute in start..end {
    covers(door.open, minute) == covers(door.open, start)
      and (not covers(door.open, start) or door.first_shut(minute) == door.first_shut(start))
  }
}

// Returns where to go in this minute, and a time before which that can't change: the next at which
// its mark changes, or a door that's no further away opens or shuts.
fn choose(nearby: Nearby, doors: [Frozen<Door>], minute: Minute) -> (Destination?, Int) {
  proved require doors.size == nearby.times.size and every door in doors { door.is_tidy() }
  claim minute < result.1 <= midnight
  claim every later in minute..result.1 { is_best_by_doors(result.0, nearby.times, doors, later) }

  routes = nearby.routes
  var best: Destination? = none, best_shuts_at: Int = minute, end = midnight
  for at, route in routes {
    invariant if best is none { best_shuts_at == minute }
    invariant if best is some(found) {
      found.pharmacy < doors.size
        and best_shuts_at == doors[found.pharmacy].first_shut(minute)
        and is_steady(doors[found.pharmacy].value, minute, end)
        and (every later in minute..end { found.is_truthful(nearby.times, doors, later) })
        and every i in at..routes.size {
          found.minutes < routes[i].minutes
            or (found.minutes == routes[i].minutes and found.pharmacy < routes[i].pharmacy)
        }
    }

    invariant every i in 0..at { is_steady(doors[routes[i].pharmacy].value, minute, end) }
    invariant every i in 0..at {
      if covers(doors[routes[i].pharmacy].open, minute) {
        best is some(found)
          and found.wins_over(routes[i].pharmacy, routes[i].minutes, doors, minute)
      }
    }

    if best is some(found) and found.minutes < route.minutes { break }

    door = doors[route.pharmacy]
    (is_open, until) = hours.state_at(door.open, minute)
    end = min(end, until)
    prove is_steady(door.value, minute, end)

    if is_open and door.shuts_at(minute) > best_shuts_at {
      (is_regular, marked_until) = hours.state_at(door.without_duty, minute)
      best = Destination {
        pharmacy: route.pharmacy,
        minutes: route.minutes,
        is_duty: not is_regular,
      }

      best_shuts_at = door.shuts_at(minute)
      end = min(end, marked_until)
    }
  }

  (best, end)
}
