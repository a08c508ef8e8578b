// The facts of a town's page: its pharmacies' schedules, and where to go on each closed day.
part of facts

import ../alternatives { Advice }
import ../schedule { Schedule }

// Where to go on these dates.
pub data Referral { days: List<Day>, advice: Advice }

pub data Listing { pharmacy: Size, schedule: Schedule, closed_days: List<Referral> }

pub type Facts = listings(List<Listing>) | no_pharmacy(List<Referral>)

// Whether there's a closed day with no alternative.
pub fn Facts.has_dead_end(self) -> Bool {
  match self {
    :listings(listings) =>
      listings.any(each => each.closed_days.any(row => row.advice.nearest is none))
    :no_pharmacy(referrals) => referrals.any(each => each.advice.nearest is none)
  }
}

pub fn Survey.facts(self, town: Size) -> Facts {
  claim (result is :listings(_)) == any pharmacy in @directory.pharmacies { pharmacy.town == town }
  claim if result is :listings(listings) { @are_its_pharmacies(listings, town) }

  // Each has its own schedule, and its own closed days as seen from this town.
  claim if result is :listings(listings) {
    every listing in listings {
      listing.schedule.expand(@year) == @calendars[listing.pharmacy]
        and listing.closed_days == @referrals(@nearby(town), listing.pharmacy)
        and @are_sound_referrals(listing.closed_days, town, listing.pharmacy)
    }
  }

  // So each schedule gives back exactly the minutes that the editor supplied.
  claim if result is :listings(listings) {
    every listing in listings {
      @directory.pharmacies[listing.pharmacy].timetable.is_stated_by(
        listing.schedule.expand(@year),
        @year,
      )
    }
  }

  // No "afternoon" in them takes away an evening, and no "morning" a night.
  claim if result is :listings(listings) {
    every listing in listings { listing.schedule.weekly.hides_no_night() }
  }

  // A date is listed as closed exactly if those minutes leave the door shut from 09:00 to 17:00.
  claim if result is :listings(listings) {
    every listing in listings {
      every day in 0..@year.size() {
        listing.lists_as_closed(day) == not listing.schedule.expand(@year).has_daytime_hours(day)
      }
    }
  }

  claim if result is :no_pharmacy(referrals) {
    referrals == @referrals(@nearby(town), none) and @are_sound_referrals(referrals, town, none)
  }

  nearby = @nearby(town)
  var listings = List<Listing>()
  for at, pharmacy in @directory.pharmacies {
    invariant every listing in listings {
      listing.pharmacy < at and @directory.pharmacies[listing.pharmacy].town == town
    }

    invariant every earlier in 0..at {
      if @directory.pharmacies[earlier].town == town {
        any listing in listings { listing.pharmacy == earlier }
      }
    }

    if pharmacy.town != town { continue }
    listings.push(Listing {
      pharmacy: at,
      schedule: schedule.condense(pharmacy.timetable, @year),
      closed_days: @referrals(nearby, at),
    })
  }

  if listings.is_empty() { :no_pharmacy(@referrals(nearby, none)) } else { :listings(listings) }
}

// With no pharmacy, every day is a closed day.
fn Survey.is_closed(self, pharmacy: Size?, day: Day) -> Bool {
  claim result == (pharmacy is not some(at) or not @calendars[at].has_daytime_hours(day))

  pharmacy is not some(at) or not @calendars[at].is_open_by_day(day)
}

// Dates that have the same advice share a referral.
fn Survey.referrals(self, nearby: Nearby, pharmacy: Size?) -> List<Referral> {
  proved require nearby.times.size == @calendars.size
  require pharmacy is not some(at) or at < @calendars.size

  // No closed day is left out.
  claim every day in 0..@year.size() {
    if @is_closed(pharmacy, day) {
      any referral in result { referral.days.has(day) }
    }
  }

  // Each date that's listed is a closed day, and has the advice for that very date.
  claim every referral in result {
    every day in referral.days {
      day < @year.size()
        and @is_closed(pharmacy, day)
        and referral.advice == nearby.advise(@calendars, day, pharmacy)
    }
  }

  claim every town: Size {
    if @is_measured_from(nearby, town) { @are_sound_referrals(result, town, pharmacy) }
  }

  var referrals = List<Referral>()
  for day in 0..@year.size() {
    if not @is_closed(pharmacy, day) { continue }
    advice = nearby.advise(@calendars, day, pharmacy)
    if referrals.find_where(referral => referral.advice == advice) is some(same) {
      referrals[same].days.push(day)
    } else {
      referrals.push(Referral { days: [day], advice })
    }
  }

  referrals
}
