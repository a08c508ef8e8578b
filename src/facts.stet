// All that a town's pages state, worked out once and in no language. Each edition only words it.

import ./alternatives { Advice, Nearby, Suggestion }
import ./calendar { Calendar }
import ./directory { Directory, are_consistent }
import ./door { Door }
import ./guide { Destination, Stretch }
import ./hours { midnight }
import ./schedule { Schedule }
import ./timetable { Timetable }
import ./travel { Chain, Roads, is_quickest, leads }
import ./year { Day, Year }

// Where to go on these dates.
pub data Referral { days: List<Day>, advice: Advice }

pub data Listing { pharmacy: Size, schedule: Schedule, closed_days: List<Referral> }

spec fn Listing.lists_as_closed(self, day: Day) -> Bool {
  any referral in @closed_days { referral.days.has(day) }
}

pub type Facts = listings(List<Listing>) | no_pharmacy(List<Referral>)

// Where to go at each hour of these dates.
pub data Guide { days: List<Day>, stretches: List<Stretch> }

// Whether there's a closed day with no alternative.
pub fn Facts.has_dead_end(self) -> Bool {
  match self {
    :listings(listings) =>
      listings.any(each => each.closed_days.any(row => row.advice.nearest is none))
    :no_pharmacy(referrals) => referrals.any(each => each.advice.nearest is none)
  }
}

// A directory, with each pharmacy's calendar for one year.
pub type Survey {
  pub readonly directory: Directory,
  year: Year,
  calendars: List<Calendar>,
  without_duty: ProofOnly<List<Calendar>>,
  doors: List<List<Frozen<Door>>>,  // For each date and one more, and then for each pharmacy.
  roads: Roads,
}
  claim @calendars.size == @directory.pharmacies.size
  claim every calendar in @calendars { calendar.regular.size == @year.size() }
  claim every at in 0..@calendars.size {
    @calendars[at] == @directory.pharmacies[at].timetable.calendar(@year)
  }
  claim every at, pharmacy in @directory.pharmacies {
    pharmacy.timetable.is_stated_by(@calendars[at], @year)
  }
  claim @without_duty.size == @calendars.size
  claim every at, pharmacy in @directory.pharmacies {
    Timetable { ..pharmacy.timetable, duties: [] }.is_stated_by(@without_duty[at], @year)
  }
  claim @doors.size == @year.size() + 1 and door.agree_with(@doors, @calendars, @without_duty)
  claim @roads.links == @directory.links

pub fn Survey.new(take directory: Directory, year: Year) -> Survey {
  proved require are_consistent(directory.pharmacies)
  claim identical(result.directory, old directory) and result.year == year

  calendars = directory.pharmacies.map(pharmacy => pharmacy.timetable.calendar(year))
  without_duty =
    directory.pharmacies.map(pharmacy => pharmacy.timetable.without_duty().calendar(year))
  doors = door.by_date(calendars, without_duty, year.size())
  roads = Roads.new(directory.towns.size, directory.links)
  Survey { directory, year, calendars, without_duty: proof_only(without_duty), doors, roads }
}

spec fn Survey.is_measured_from(self, nearby: Nearby, town: Size) -> Bool {
  nearby.times.size == @directory.pharmacies.size and every at, pharmacy in @directory.pharmacies {
    is_quickest(nearby.times[at], @directory.links, town, pharmacy.town)
  }
}

fn Survey.nearby(self, town: Size) -> Nearby {
  claim @is_measured_from(result, town)

  times = @roads.times_from(town)
  Nearby.new(@directory.pharmacies.map(pharmacy => times[pharmacy.town]))
}

// Whether these are the town's own pharmacies, all of them and in their order.
spec fn Survey.are_its_pharmacies(self, listings: [Listing], town: Size) -> Bool {
  (every listing in listings { @directory.pharmacies.get(listing.pharmacy)?.town == town })
    and (every i in 1..listings.size { listings[i - 1].pharmacy < listings[i].pharmacy })
    and every at, pharmacy in @directory.pharmacies {
      if pharmacy.town == town {
        any listing in listings { listing.pharmacy == at }
      }
    }
}

// Whether a reader in this town who follows the suggestion finds an open door, after as long a trip
// as it says.
spec fn Survey.is_true_suggestion(self, found: Suggestion, town: Size, day: Day) -> Bool {
  @is_open_on(found.pharmacy, day)
    and @directory.pharmacies.get(found.pharmacy) is some(pharmacy)
    and is_quickest(found.minutes, @directory.links, town, pharmacy.town)
}

spec fn Survey.is_open_on(self, pharmacy: Int, day: Day) -> Bool {
  0 <= pharmacy < @calendars.size
    and any minute in 0..midnight { @calendars[pharmacy].is_open_at(day, minute) }
}

// Whether nobody is sent to a shut door, or further than some way to an open one, or nowhere
// although there is such a way.
spec fn Survey.is_sound_advice(self, advice: Advice, town: Size, day: Day, closed: Size?) -> Bool {
  (advice.nearest is not some(first) or @is_true_suggestion(first, town, day))
    and (advice.other_times is not some(second) or @is_true_suggestion(second, town, day))
    and every other, pharmacy in @directory.pharmacies {
      every chain: Chain {
        if other != closed
            and @is_open_on(other, day)
            and leads(chain.journeys, @directory.links, town, pharmacy.town) {
          advice.nearest is some(found) and found.minutes <= chain.minutes()
        }
      }
    }
}

spec fn Survey.are_sound_referrals(self, referrals: [Referral], town: Size, closed: Size?) -> Bool {
  every referral in referrals {
    every day in referral.days { @is_sound_advice(referral.advice, town, day, closed) }
  }
}

pub fn Survey.facts(self, town: Size) -> Facts {
  claim (result is :listings(_)) == any pharmacy in @directory.pharmacies { pharmacy.town == town }
  claim if result is :listings(listings) { @are_its_pharmacies(listings, town) }

  // Each has its own schedule, and its own closed days as seen from this town.
  claim if result is :listings(listings) {
    every listing in listings {
      listing.schedule.expand(@year) == @calendars[listing.pharmacy]
        and listing.closed_days == @referrals(@nearby(town), listing.pharmacy)
        and @are_sound_referrals(listing.closed_days, town, listing.pharmacy)
    }
  }

  // So each schedule gives back exactly the minutes that the editor supplied.
  claim if result is :listings(listings) {
    every listing in listings {
      @directory.pharmacies[listing.pharmacy].timetable.is_stated_by(
        listing.schedule.expand(@year),
        @year,
      )
    }
  }

  // No "afternoon" in them takes away an evening, and no "morning" a night.
  claim if result is :listings(listings) {
    every listing in listings { listing.schedule.weekly.hides_no_night() }
  }

  // A date is listed as closed exactly if those minutes leave the door shut from 09:00 to 17:00.
  claim if result is :listings(listings) {
    every listing in listings {
      every day in 0..@year.size() {
        listing.lists_as_closed(day) == every minute in 9 * 60..17 * 60 {
          not listing.schedule.expand(@year).is_open_at(day, minute)
        }
      }
    }
  }

  claim if result is :no_pharmacy(referrals) {
    referrals == @referrals(@nearby(town), none) and @are_sound_referrals(referrals, town, none)
  }

  nearby = @nearby(town)
  var listings = List<Listing>()
  for at, pharmacy in @directory.pharmacies {
    invariant every listing in listings {
      listing.pharmacy < at and @directory.pharmacies[listing.pharmacy].town == town
    }

    invariant every earlier in 0..at {
      if @directory.pharmacies[earlier].town == town {
        any listing in listings { listing.pharmacy == earlier }
      }
    }

    if pharmacy.town != town { continue }
    listings.push(Listing {
      pharmacy: at,
      schedule: schedule.condense(pharmacy.timetable, @year),
      closed_days: @referrals(nearby, at),
    })
  }

  if listings.is_empty() { :no_pharmacy(@referrals(nearby, none)) } else { :listings(listings) }
}

// With no pharmacy, every day is a closed day.
fn Survey.is_closed(self, pharmacy: Size?, day: Day) -> Bool {
  claim result
    == (pharmacy is not some(at)
      or not any minute in 9 * 60..17 * 60 { @calendars[at].is_open_at(day, minute) })

  pharmacy is not some(at) or not @calendars[at].is_open_by_day(day)
}

// Dates that have the same advice share a referral.
fn Survey.referrals(self, nearby: Nearby, pharmacy: Size?) -> List<Referral> {
  proved require nearby.times.size == @calendars.size
  require pharmacy is not some(at) or at < @calendars.size

  // No closed day is left out.
  claim every day in 0..@year.size() {
    if @is_closed(pharmacy, day) {
      any referral in result { referral.days.has(day) }
    }
  }

  // Each date that's listed is a closed day, and has the advice for that very date.
  claim every referral in result {
    every day in referral.days {
      day < @year.size()
        and @is_closed(pharmacy, day)
        and referral.advice == nearby.advise(@calendars, day, pharmacy)
    }
  }

  claim every town: Size {
    if @is_measured_from(nearby, town) { @are_sound_referrals(result, town, pharmacy) }
  }

  var referrals = List<Referral>()
  for day in 0..@year.size() {
    if not @is_closed(pharmacy, day) { continue }
    advice = nearby.advise(@calendars, day, pharmacy)
    if referrals.find_where(referral => referral.advice == advice) is some(same) {
      referrals[same].days.push(day)
    } else {
      referrals.push(Referral { days: [day], advice })
    }
  }

  referrals
}

spec fn Survey.is_open_at(self, pharmacy: Int, day: Int, minute: Int) -> Bool {
  0 <= pharmacy < @calendars.size and @calendars[pharmacy].is_open_at(day, minute)
}

// Whether the door is open in this minute, the trip takes as long as it says, and the minute is
// marked exactly if the door would be shut without its duties.
spec fn Survey.is_true_destination(
  self,
  found: Destination,
  town: Size,
  day: Int,
  minute: Int,
) -> Bool {
  @is_open_at(found.pharmacy, day, minute)
    and is_quickest(
      found.minutes,
      @directory.links,
      town,
      @directory.pharmacies[found.pharmacy].town,
    )
    and found.is_duty == not @without_duty[found.pharmacy].is_open_at(day, minute)
}

// Whether nobody is sent further than some way to an open door, or nowhere although there's such a
// way.
spec fn Survey.is_nearest_destination(
  self,
  choice: Destination?,
  town: Size,
  day: Int,
  minute: Int,
) -> Bool {
  every other, pharmacy in @directory.pharmacies {
    every chain: Chain {
      if @is_open_at(other, day, minute)
          and leads(chain.journeys, @directory.links, town, pharmacy.town) {
        choice is some(found) and found.minutes <= chain.minutes()
      }
    }
  }
}

// Whether of the open ones that are equally near, it stays open longest, and then is listed first.
spec fn Survey.destination_wins_ties(
  self,
  found: Destination,
  town: Size,
  day: Day,
  minute: Int,
) -> Bool {
  found.pharmacy < @calendars.size and every other, pharmacy in @directory.pharmacies {
    if @is_open_at(other, day, minute)
        and is_quickest(found.minutes, @directory.links, town, pharmacy.town) {
      longer_by = @calendars[found.pharmacy].first_shut(day, minute)
        - @calendars[other].first_shut(day, minute)
      longer_by > 0 or (longer_by == 0 and found.pharmacy <= other)
    }
  }
}

spec fn Survey.is_best_destination(
  self,
  choice: Destination?,
  town: Size,
  day: Day,
  minute: Int,
) -> Bool {
  @is_nearest_destination(choice, town, day, minute)
    and (choice is not some(found)
      or (@is_true_destination(found, town, day, minute)
        and @destination_wins_ties(found, town, day, minute)))
}

// Whether what a stretch says is still true in this minute of the next date, and sends nobody
// further than they need to go. After the last date, a calendar is only open for what's left of
// that night.
spec fn Survey.still_holds(self, choice: Destination?, town: Size, day: Day, minute: Int) -> Bool {
  choice is some(found)
    and @is_true_destination(found, town, day + 1, minute)
    and @is_nearest_destination(choice, town, day + 1, minute)
}

// Whether it holds in each minute past midnight, and only ends then if it no longer holds or has
// lasted 24 hours.
spec fn Survey.ends_with_its_night(self, stretch: Stretch, town: Size, day: Day) -> Bool {
  end = stretch.span.end - midnight
  (every minute in 0..end { @still_holds(stretch.destination, town, day, minute) })
    and if 0 <= end < stretch.span.start { not @still_holds(stretch.destination, town, day, end) }
}

spec fn Survey.is_guide(self, stretches: [Stretch], town: Size, day: Day) -> Bool {
  guide.divide_a_date(stretches)
    and (every stretch in stretches {
      every minute in stretch.span.start..min(stretch.span.end, midnight) {
        @is_best_destination(stretch.destination, town, day, minute)
      }
    })
    and every stretch in stretches { @ends_with_its_night(stretch, town, day) }
}

proof fn doors_tell_what_is_best(
  survey: Survey,
  nearby: Nearby,
  choice: Destination?,
  town: Size,
  day: Day,
  minute: Int,
) {
  require survey.is_measured_from(nearby, town), day < survey.doors.size, 0 <= minute < midnight
  require guide.is_best_by_doors(choice, nearby.times, survey.doors[day], minute)
  claim survey.is_best_destination(choice, town, day, minute)
}

proof fn doors_tell_what_holds(
  survey: Survey,
  nearby: Nearby,
  choice: Destination?,
  town: Size,
  day: Day,
  minute: Int,
) {
  require survey.is_measured_from(nearby, town), day + 1 < survey.doors.size, 0 <= minute < midnight
  claim guide.still_holds_by_doors(choice, nearby.times, survey.doors[day + 1], minute)
    == survey.still_holds(choice, town, day, minute)
}

fn Survey.stretches(self, nearby: Nearby, day: Day) -> List<Stretch> {
  proved require nearby.times.size == @calendars.size
  require day < @year.size()
  claim every town: Size {
    if @is_measured_from(nearby, town) { @is_guide(result, town, day) }
  }

  found = guide.stretches(nearby, @doors[day], @doors[day + 1])
  prove every town: Size {
    if @is_measured_from(nearby, town) { @is_guide(found, town, day) }
  } by {
    prove every stretch in found {
      every minute in stretch.span.start..min(stretch.span.end, midnight) {
        @is_best_destination(stretch.destination, town, day, minute)
      }
    } by {
      doors_tell_what_is_best(self, nearby, stretch.destination, town, day, minute)
    }

    prove every stretch in found { @ends_with_its_night(stretch, town, day) } by {
      prove every minute in 0..midnight {
        guide.still_holds_by_doors(stretch.destination, nearby.times, @doors[day + 1], minute)
          == @still_holds(stretch.destination, town, day, minute)
      } by {
        doors_tell_what_holds(self, nearby, stretch.destination, town, day, minute)
      }
    }
  }

  found
}

pub fn Survey.guide(self, town: Size, day: Day) -> List<Stretch> {
  require day < @year.size()
  claim @is_guide(result, town, day)

  @stretches(@nearby(town), day)
}

// Dates that have the same stretches share a guide.
pub fn Survey.guides(self, town: Size) -> List<Guide> {
  // No date is left out, and each has the very stretches that the command prints for it.
  claim every day in 0..@year.size() {
    any each in result { each.days.has(day) }
  }

  claim every each in result {
    every day in each.days { day < @year.size() and each.stretches == @guide(town, day) }
  }

  // No two are the same, and they're in order of their first dates.
  claim every each in result { each.days.size > 0 and each.days.is_sorted() }
  claim every i in 0..result.size {
    every j in i + 1..result.size {
      result[i].stretches != result[j].stretches and result[i].days[0] < result[j].days[0]
    }
  }

  nearby = @nearby(town)
  var guides = List<Guide>()
  for day in 0..@year.size() {
    invariant every each in guides {
      each.days.size > 0 and each.days.is_sorted() and every earlier in each.days { earlier < day }
    }

    stretches = @stretches(nearby, day)
    if guides.find_where(each => each.stretches == stretches) is some(same) {
      guides[same].days.push(day)
    } else {
      guides.push(Guide { days: [day], stretches })
    }
  }

  guides
}
