// What a guide promises its reader, in terms of the calendars and the journeys. Nothing here runs.
//
// guide.stet has similar specs, ending in `_by_doors`, which trust the doors and travel times that
// were worked out for speed. These mention neither, so they would also catch a wrong door, another
// date's doors or another town's times. That's why `still_holds` and `ends_with_its_night` are
// stated twice, and mustn't be merged.
part of facts

import ../guide { Destination }

spec fn Survey.is_open_at(self, pharmacy: Int, day: Int, minute: Int) -> Bool {
  0 <= pharmacy < @calendars.size and @calendars[pharmacy].is_open_at(day, minute)
}

// Whether the door is open in this minute, the trip takes as long as it says, and the minute is
// marked exactly if the door would be shut without its duties.
spec fn Survey.is_true_destination(
  self,
  found: Destination,
  town: Size,
  day: Int,
  minute: Int,
) -> Bool {
  @is_open_at(found.pharmacy, day, minute)
    and is_quickest(
      found.minutes,
      @directory.links,
      town,
      @directory.pharmacies[found.pharmacy].town,
    )
    and found.is_duty == not @without_duty[found.pharmacy].is_open_at(day, minute)
}

// Whether nobody is sent further than some way to an open door, or nowhere although there's such a
// way.
spec fn Survey.is_nearest_destination(
  self,
  choice: Destination?,
  town: Size,
  day: Int,
  minute: Int,
) -> Bool {
  every other, pharmacy in @directory.pharmacies {
    every chain: Chain {
      if @is_open_at(other, day, minute)
          and leads(chain.journeys, @directory.links, town, pharmacy.town) {
        choice is some(found) and found.minutes <= chain.minutes()
      }
    }
  }
}

// Whether of the open ones that are equally near, it stays open longest, and then is listed first.
spec fn Survey.destination_wins_ties(
  self,
  found: Destination,
  town: Size,
  day: Day,
  minute: Int,
) -> Bool {
  found.pharmacy < @calendars.size and every other, pharmacy in @directory.pharmacies {
    if @is_open_at(other, day, minute)
        and is_quickest(found.minutes, @directory.links, town, pharmacy.town) {
      longer_by = @calendars[found.pharmacy].first_shut(day, minute)
        - @calendars[other].first_shut(day, minute)
      longer_by > 0 or (longer_by == 0 and found.pharmacy <= other)
    }
  }
}

spec fn Survey.is_best_destination(
  self,
  choice: Destination?,
  town: Size,
  day: Day,
  minute: Int,
) -> Bool {
  @is_nearest_destination(choice, town, day, minute)
    and (choice is not some(found)
      or (@is_true_destination(found, town, day, minute)
        and @destination_wins_ties(found, town, day, minute)))
}

// Whether what a stretch says is still true in this minute of the next date, and sends nobody
// further than they need to go. After the last date, a calendar is only open for what's left of
// that night.
spec fn Survey.still_holds(self, choice: Destination?, town: Size, day: Day, minute: Int) -> Bool {
  choice is some(found)
    and @is_true_destination(found, town, day + 1, minute)
    and @is_nearest_destination(choice, town, day + 1, minute)
}

// Whether it holds in each minute past midnight, and only ends then if it no longer holds or has
// lasted 24 hours.
spec fn Survey.ends_with_its_night(self, stretch: Stretch, town: Size, day: Day) -> Bool {
  end = stretch.span.end - midnight
  (every minute in 0..end { @still_holds(stretch.destination, town, day, minute) })
    and if 0 <= end < stretch.span.start { not @still_holds(stretch.destination, town, day, end) }
}

spec fn Survey.is_guide(self, stretches: [Stretch], town: Size, day: Day) -> Bool {
  guide.divide_a_date(stretches)
    and (every stretch in stretches {
      every minute in stretch.span.start..min(stretch.span.end, midnight) {
        @is_best_destination(stretch.destination, town, day, minute)
      }
    })
    and every stretch in stretches { @ends_with_its_night(stretch, town, day) }
}

// The rest proves these rules from guide.stet's.

proof fn doors_tell_what_is_best(
  survey: Survey,
  nearby: Nearby,
  choice: Destination?,
  town: Size,
  day: Day,
  minute: Int,
) {
  require survey.is_measured_from(nearby, town), day < survey.doors.size, 0 <= minute < midnight
  require guide.is_best_by_doors(choice, nearby.times, survey.doors[day], minute)
  claim survey.is_best_destination(choice, town, day, minute)
}

proof fn doors_tell_what_holds(
  survey: Survey,
  nearby: Nearby,
  choice: Destination?,
  town: Size,
  day: Day,
  minute: Int,
) {
  require survey.is_measured_from(nearby, town), day + 1 < survey.doors.size, 0 <= minute < midnight
  claim guide.still_holds_by_doors(choice, nearby.times, survey.doors[day + 1], minute)
    == survey.still_holds(choice, town, day, minute)
}

proof fn doors_give_a_guide(
  survey: Survey,
  nearby: Nearby,
  stretches: [Stretch],
  town: Size,
  day: Day,
) {
  require survey.is_measured_from(nearby, town), day + 1 < survey.doors.size
  require guide.divide_a_date(stretches)
  require every stretch in stretches {
    every minute in stretch.span.start..min(stretch.span.end, midnight) {
      guide.is_best_by_doors(stretch.destination, nearby.times, survey.doors[day], minute)
    }
  }

  require every stretch in stretches {
    stretch.ends_with_its_night_by_doors(nearby.times, survey.doors[day + 1])
  }

  claim survey.is_guide(stretches, town, day)

  prove every stretch in stretches {
    every minute in stretch.span.start..min(stretch.span.end, midnight) {
      survey.is_best_destination(stretch.destination, town, day, minute)
    }
  } by {
    doors_tell_what_is_best(survey, nearby, stretch.destination, town, day, minute)
  }

  prove every stretch in stretches { survey.ends_with_its_night(stretch, town, day) } by {
    prove every minute in 0..midnight {
      guide.still_holds_by_doors(stretch.destination, nearby.times, survey.doors[day + 1], minute)
        == survey.still_holds(stretch.destination, town, day, minute)
    } by {
      doors_tell_what_holds(survey, nearby, stretch.destination, town, day, minute)
    }
  }
}
