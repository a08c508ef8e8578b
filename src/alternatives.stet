// Chooses the pharmacy to go to on a closed day.

import ./calendar { Calendar, is_daytime }
import ./hours { Hours, covers, midnight, minutes_in }
import ./year { Day }

pub data Route { pharmacy: Size, minutes: Int }

// The pharmacies as seen from one town.
pub type Nearby {
  pub readonly times: List<Int?>,  // For each pharmacy, or none if it can't be reached.
  // The same, with the nearest first, and otherwise in their order.
  pub readonly routes: List<Route>,
}
  claim every route in @routes {
    route.pharmacy < @times.size and @times[route.pharmacy] == route.minutes
  }
  claim every pharmacy in 0..@times.size {
    if @times[pharmacy] is not none {
      any route in @routes { route.pharmacy == pharmacy }
    }
  }
  claim every i in 0..@routes.size {
    every j in i + 1..@routes.size {
      @routes[i].minutes < @routes[j].minutes
        or (@routes[i].minutes == @routes[j].minutes and @routes[i].pharmacy < @routes[j].pharmacy)
    }
  }

pub fn Nearby.new(take times: List<Int?>) -> Nearby {
  claim result.times == old times

  var routes = List<Route>()
  for pharmacy, time in times {
    invariant every i in 0..routes.size {
      every j in i + 1..routes.size { routes[i].pharmacy < routes[j].pharmacy }
    }

    if time is some(minutes) { routes.push(Route { pharmacy, minutes }) }
  }

  routes.sort_by(route => route.minutes)
  Nearby { times, routes }
}

// `hours` are those of the date alone, from 00:00 to 24:00.
pub data Suggestion { pharmacy: Size, minutes: Int, hours: Hours }

// If the nearest open pharmacy is only open at night, `other_times` is a second one to go to.
pub data Advice { nearest: Suggestion?, other_times: Suggestion? = none }

type Need = any_open_minute | an_opening | daytime

// What's left of the night before is open minutes, but it isn't an opening of this date.
spec fn offers(calendar: Calendar, day: Day, need: Need) -> Bool {
  match need {
    :any_open_minute => any minute in 0..midnight { calendar.is_open_at(day, minute) }
    :an_opening => any minute in 0..midnight { calendar.begun_on_covers(day, minute) }
    :daytime => calendar.has_daytime_hours(day)
  }
}

fn meets(calendar: Calendar, day: Day, need: Need) -> Bool {
  claim result == offers(calendar, day, need)

  match need {
    :any_open_minute => calendar.is_open_on(day)
    :an_opening => calendar.opens_on(day)
    :daytime => calendar.is_open_by_day(day)
  }
}

spec fn improves_on(second: Calendar, first: Calendar, day: Day, need: Need) -> Bool {
  offers(second, day, need) and not offers(first, day, need)
}

spec fn have_day(calendars: [Calendar], day: Day) -> Bool {
  every calendar in calendars { day < calendar.regular.size }
}

// It's another pharmacy, it's open on that date, and its hours and travel time are the true ones.
spec fn Nearby.is_truthful(
  self,
  found: Suggestion,
  calendars: [Calendar],
  day: Day,
  closed: Size?,
) -> Bool {
  found.pharmacy < calendars.size
    and found.pharmacy != closed
    and found.pharmacy < @times.size
    and @times[found.pharmacy] == found.minutes
    and (any minute in 0..midnight { calendars[found.pharmacy].is_open_at(day, minute) })
    and every minute in 0..midnight {
      covers(found.hours, minute) == calendars[found.pharmacy].is_open_at(day, minute)
    }
}

spec fn Suggestion.shows_daytime_hours(self) -> Bool {
  any minute: Int { is_daytime(minute) and covers(@hours, minute) }
}

// Whether `found` is nearer than the other pharmacy. If they're equally near, the one that's open
// longest on that date wins, and then the one that's listed first.
spec fn wins_over(
  found: Suggestion,
  other: Int,
  minutes: Int,
  calendars: [Calendar],
  day: Day,
) -> Bool {
  if found.minutes != minutes { return found.minutes < minutes }
  if not (found.pharmacy < calendars.size and 0 <= other < calendars.size) { return false }
  longer_by = calendars[found.pharmacy].open_minutes(day) - calendars[other].open_minutes(day)
  longer_by > 0 or (longer_by == 0 and found.pharmacy <= other)
}

fn Nearby.nearest(self, calendars: [Calendar], day: Day, closed: Size?, need: Need) -> Suggestion? {
  proved require calendars.size == @times.size and have_day(calendars, day)
  claim if result is some(found) {
    @is_truthful(found, calendars, day, closed) and offers(calendars[found.pharmacy], day, need)
  }

  claim every other in 0..calendars.size {
    if other != closed and offers(calendars[other], day, need) and @times[other] is some(minutes) {
      result is some(found) and wins_over(found, other, minutes, calendars, day)
    }
  }

  var best: Suggestion? = none
  for at, route in @routes {
    invariant if best is some(found) {
      @is_truthful(found, calendars, day, closed)
        and offers(calendars[found.pharmacy], day, need)
        and minutes_in(found.hours) == calendars[found.pharmacy].open_minutes(day)
        and every i in at..@routes.size {
          found.minutes < @routes[i].minutes
            or (found.minutes == @routes[i].minutes and found.pharmacy < @routes[i].pharmacy)
        }
    }

    invariant every i in 0..at {
      if @routes[i].pharmacy != closed and offers(calendars[@routes[i].pharmacy], day, need) {
        best is some(found)
          and wins_over(found, @routes[i].pharmacy, @routes[i].minutes, calendars, day)
      }
    }

    if best is some(found) and found.minutes < route.minutes { break }
    if route.pharmacy == closed or not meets(calendars[route.pharmacy], day, need) { continue }

    open = calendars[route.pharmacy].hours_on(day)
    if best is not some(found) or minutes_in(open) > minutes_in(found.hours) {
      best = Suggestion { pharmacy: route.pharmacy, minutes: route.minutes, hours: open }
    }
  }

  best
}

// `closed` is the pharmacy that needs an alternative, or none in a town that has no pharmacy.
pub fn Nearby.advise(self, calendars: [Calendar], day: Day, closed: Size?) -> Advice {
  proved require calendars.size == @times.size and have_day(calendars, day)

  // Nobody is sent to a shut door, or given the wrong hours or travel time.
  claim if result.nearest is some(found) { @is_truthful(found, calendars, day, closed) }
  claim if result.other_times is some(found) { @is_truthful(found, calendars, day, closed) }

  // Which comes first: of all within reach that are open for even a minute, none is nearer or wins
  // a tie with it.
  claim every other in 0..calendars.size {
    if other != closed
        and @times[other] is some(minutes)
        and offers(calendars[other], day, :any_open_minute) {
      result.nearest is some(first) and wins_over(first, other, minutes, calendars, day)
    }
  }

  // When there has to be a second: nobody is left with only night hours if another is open by day,
  // nor with just the end of a night if another opens at all. They go no further than they need to.
  claim every other in 0..calendars.size {
    if other != closed
        and @times[other] is some(minutes)
        and offers(calendars[other], day, :daytime) {
      (result.other_times else result.nearest) is some(found)
        and found.shows_daytime_hours()
        and found.minutes <= minutes
    }
  }

  claim every other in 0..calendars.size {
    if other != closed
        and @times[other] is some(minutes)
        and offers(calendars[other], day, :an_opening) {
      (result.other_times else result.nearest) is some(found)
        and (offers(calendars[found.pharmacy], day, :daytime)
          or (offers(calendars[found.pharmacy], day, :an_opening) and found.minutes <= minutes))
    }
  }

  // When there mustn't be: once a reader has been shown daytime hours, or if it would offer neither
  // those nor an opening that the first lacks.
  claim if result.nearest is some(first) and first.shows_daytime_hours() {
    result.other_times is none
  }

  claim if result.other_times is some(second) {
    result.nearest is some(first)
      and (improves_on(calendars[second.pharmacy], calendars[first.pharmacy], day, :daytime)
        or improves_on(calendars[second.pharmacy], calendars[first.pharmacy], day, :an_opening))
  }

  // Which comes second: it competes with those that are open by day if it is, and otherwise with
  // those that open at all. Ties are settled as for the first.
  claim if result.other_times is some(second) {
    every other in 0..calendars.size {
      if other != closed
          and @times[other] is some(minutes)
          and (offers(calendars[other], day, :daytime)
            or offers(calendars[other], day, :an_opening)) {
        wins_over(second, other, minutes, calendars, day)
          or improves_on(calendars[second.pharmacy], calendars[other], day, :daytime)
      }
    }
  }

  nearest = @nearest(calendars, day, closed, :any_open_minute) else return Advice { nearest: none }
  calendar = calendars[nearest.pharmacy]
  if calendar.is_open_by_day(day) { return Advice { nearest } }

  by_day = @nearest(calendars, day, closed, :daytime)
  if by_day is not none or calendar.opens_on(day) { return Advice { nearest, other_times: by_day } }
  Advice { nearest, other_times: @nearest(calendars, day, closed, :an_opening) }
}
