// All that a town's page states, worked out once and in no language. Each edition only words it.

import ./alternatives { Advice, Nearby }
import ./calendar { Calendar }
import ./directory { Directory }
import ./schedule { Schedule }
import ./travel { Roads }
import ./year { Day, Year }

// Where to go on these dates.
pub data Referral { days: List<Day>, advice: Advice }

pub data Listing { pharmacy: Size, schedule: Schedule, closed_days: List<Referral> }

pub type Facts = listings(List<Listing>) | no_pharmacy(List<Referral>)

// Whether there's a closed day with no alternative.
pub fn Facts.has_dead_end(self) -> Bool {
  match self {
    :listings(listings) =>
      listings.any(each => each.closed_days.any(row => row.advice.nearest is none))
    :no_pharmacy(referrals) => referrals.any(each => each.advice.nearest is none)
  }
}

// A directory, with each pharmacy's calendar for one year.
pub type Survey {
  pub readonly directory: Directory,
  year: Year,
  calendars: List<Calendar>,
  roads: Roads,
}
  claim @calendars.size == @directory.pharmacies.size
  claim every calendar in @calendars { calendar.regular.size == @year.size() }

pub fn Survey.new(take directory: Directory, year: Year) -> Survey {
  calendars = directory.pharmacies.map(pharmacy => pharmacy.timetable.calendar(year))
  roads = Roads.new(directory.towns.size, directory.links)
  Survey { directory, year, calendars, roads }
}

// If there are none, the files are probably another year's.
pub fn Survey.has_holidays(self) -> Bool {
  @directory.pharmacies.any(each => each.timetable.holidays.any(date => date.year == @year.number))
}

pub fn Survey.facts(self, town: Size) -> Facts {
  times = @roads.times_from(town)
  nearby = Nearby.new(@directory.pharmacies.map(pharmacy => times[pharmacy.town]))

  var listings = List<Listing>()
  for at, pharmacy in @directory.pharmacies {
    if pharmacy.town != town { continue }
    listings.push(Listing {
      pharmacy: at,
      schedule: schedule.condense(pharmacy.timetable, @year),
      closed_days: @referrals(nearby, at),
    })
  }

  if listings.is_empty() { :no_pharmacy(@referrals(nearby, none)) } else { :listings(listings) }
}

// With no pharmacy, every day is a closed day.
fn Survey.is_closed(self, pharmacy: Size?, day: Day) -> Bool {
  pharmacy is not some(at) or not @calendars[at].opens_on(day)
}

// Dates that have the same advice share a referral.
fn Survey.referrals(self, nearby: Nearby, pharmacy: Size?) -> List<Referral> {
  proved require nearby.times.size == @calendars.size
  require pharmacy is not some(at) or at < @calendars.size

  // No closed day is left out.
  claim every day in 0..@year.size() {
    if @is_closed(pharmacy, day) {
      any referral in result { referral.days.has(day) }
    }
  }

  // Each date that's listed is a closed day, and has the advice for that very date.
  claim every referral in result {
    every day in referral.days {
      day < @year.size()
        and @is_closed(pharmacy, day)
        and referral.advice == nearby.advise(@calendars, day, pharmacy)
    }
  }

  var referrals = List<Referral>()
  for day in 0..@year.size() {
    if not @is_closed(pharmacy, day) { continue }
    advice = nearby.advise(@calendars, day, pharmacy)
    if referrals.find_where(referral => referral.advice == advice) is some(same) {
      referrals[same].days.push(day)
    } else {
      referrals.push(Referral { days: [day], advice })
    }
  }

  referrals
}
