// The terms of the claims in closed_days.stet. Nothing here runs.
part of facts

import ../alternatives { Suggestion }

spec fn Listing.lists_as_closed(self, day: Day) -> Bool {
  any referral in @closed_days { referral.days.has(day) }
}

// Whether these are the town's own pharmacies, all of them and in their order.
spec fn Survey.are_its_pharmacies(self, listings: [Listing], town: Size) -> Bool {
  (every listing in listings { @directory.pharmacies.get(listing.pharmacy)?.town == town })
    and (every i in 1..listings.size { listings[i - 1].pharmacy < listings[i].pharmacy })
    and every at, pharmacy in @directory.pharmacies {
      if pharmacy.town == town {
        any listing in listings { listing.pharmacy == at }
      }
    }
}

// Whether a reader in this town who follows the suggestion finds an open door, after as long a trip
// as it says.
spec fn Survey.is_true_suggestion(self, found: Suggestion, town: Size, day: Day) -> Bool {
  @is_open_on(found.pharmacy, day)
    and @directory.pharmacies.get(found.pharmacy) is some(pharmacy)
    and is_quickest(found.minutes, @directory.links, town, pharmacy.town)
}

spec fn Survey.is_open_on(self, pharmacy: Int, day: Day) -> Bool {
  0 <= pharmacy < @calendars.size
    and any minute in 0..midnight { @calendars[pharmacy].is_open_at(day, minute) }
}

// Whether nobody is sent to a shut door, or further than some way to an open one, or nowhere
// although there is such a way.
spec fn Survey.is_sound_advice(self, advice: Advice, town: Size, day: Day, closed: Size?) -> Bool {
  (advice.nearest is not some(first) or @is_true_suggestion(first, town, day))
    and (advice.other_times is not some(second) or @is_true_suggestion(second, town, day))
    and every other, pharmacy in @directory.pharmacies {
      every chain: Chain {
        if other != closed
            and @is_open_on(other, day)
            and leads(chain.journeys, @directory.links, town, pharmacy.town) {
          advice.nearest is some(found) and found.minutes <= chain.minutes()
        }
      }
    }
}

spec fn Survey.are_sound_referrals(self, referrals: [Referral], town: Size, closed: Size?) -> Bool {
  every referral in referrals {
    every day in referral.days { @is_sound_advice(referral.advice, town, day, closed) }
  }
}
