# Notes

## Open questions about the spec
1. **Is a pharmacy "open on that date" if it only finishes the night before, as from 00:00 to 08:00?**
   Taken as yes, since one open minute makes the sentence true. But that's no help to someone who
   reads the page at noon. So a suggestion always shows its hours on that date, and such a one is
   followed by the nearest pharmacy that opens later that day.
2. **Is such a date a "closed day" for the pharmacy itself?** Taken as yes: a closed day is a date on
   which no opening and no duty begins. Its own last hours of the night aren't an alternative.
3. **Does the editor give a travel time for every pair of towns?** Taken as no. A time holds for the
   way back too, unless that has its own. The quickest chain of journeys counts, even where a slower
   direct one is given.

## Rules that must always hold
1. A printed schedule gives back exactly the minutes that the editor supplied, including duty that
   runs past midnight.
2. All four editions state the same facts.
3. Nobody is sent to a pharmacy that's shut on that date.
4. No pharmacy that's open on that date is nearer than the one suggested.
5. Every closed day has an alternative, or says that none can be reached.
6. A run that fails or is cut short never leaves a mix of old and new pages.

## Other rules
- Hours are by the clock on the wall, so the two nights on which the clocks change are like any other.
- An opening belongs to the day on which it begins, and runs to its end even into a holiday.
- A row that closes a weekday also closes a holiday that falls on it, unless a row for the same
  period or a shorter one gives holiday hours.
- A dated row whose weekdays don't occur in its period, or only as holidays, is refused as a slip.
- A run stops at the first mistake in the files, and names its file and line.
- Pharmacies in the same town are 0 minutes apart. Of those that are equally near, the one that's open
  longest on that date is suggested, and then the first in pharmacies.csv.
- A pharmacy that no chain of journeys leads to is never suggested.
- On a disk that can't swap two folders in one step, a build leaves no pages for a moment.
- A build warns, and still succeeds, if the year has no holidays or a closed day has no alternative.
