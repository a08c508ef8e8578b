// Divides a date into stretches, each with the pharmacy to go to from one town.

import ./alternatives { Nearby }
import ./door { Door }
import ./hours { Minute, Span, midnight }

// `minutes` is the travel time.
pub data Destination { pharmacy: Size, minutes: Int, is_duty: Bool }

// It has no destination if no open pharmacy can be reached.
pub data Stretch { span: Span, destination: Destination? }

// `doors` has each pharmacy's door on the date.
pub fn stretches(nearby: Nearby, doors: [Frozen<Door>]) -> List<Stretch> {
  var found = List<Stretch>(), start = 0
  while start < midnight {
    (destination, end) = choose(nearby, doors, start)
    if found.last() is some(last) and last.destination == destination {
      found[found.size - 1].span.end = end
    } else {
      found.push(Stretch { span: Span { start, end }, destination })
    }

    start = end
  }

  found
}

// Returns where to go in this minute, and a time before which that can't change: the next at which
// its mark changes, or a door that's no further away opens or shuts.
fn choose(nearby: Nearby, doors: [Frozen<Door>], minute: Minute) -> (Destination?, Int) {
  var best: Destination? = none, best_shuts_at: Int = minute, end = midnight
  for route in nearby.routes {
    if best is some(found) and found.minutes < route.minutes { break }

    door = doors[route.pharmacy]
    (is_open, until) = hours.state_at(door.open, minute)
    end = min(end, until)
    if is_open and door.shuts_at(minute) > best_shuts_at {
      (is_regular, marked_until) = hours.state_at(door.without_duty, minute)
      best = Destination {
        pharmacy: route.pharmacy,
        minutes: route.minutes,
        is_duty: not is_regular,
      }

      best_shuts_at = door.shuts_at(minute)
      end = min(end, marked_until)
    }
  }

  (best, end)
}
