# Notes

## Open questions about the spec
None.

## Rules that must always hold
1. A printed schedule gives back exactly the minutes that the editor supplied, including duty that
   runs past midnight.
2. No printed "afternoon" takes away a minute after 19:00, and no "morning" one before 06:00.
3. All four editions state the same facts, and the `guide` command states the same as their guides.
4. Nobody is sent to a pharmacy that's shut on that date, and a pharmacy is never its own alternative.
   For a closed day, no other that's open on that date is nearer than the first one suggested.
5. A date is listed among a pharmacy's closed days exactly if its door is shut from 09:00 to 17:00,
   however the editor wrote the hours. Each has an alternative, or says that no other can be reached.
6. In a date's guide, every minute from 00:00 to 24:00 is in exactly one stretch. A stretch's pharmacy
   is open in each of its minutes, past midnight too, and none that's open then is nearer. It names
   none only if no open one can be reached.
7. A run that fails or is cut short never leaves a mix of old and new pages.
8. A build never removes or moves a file that it's made from, however that file is reached. Nor does
   it replace a folder that no build made. But anything else that's put among a year's pages, even in
   a folder of its own, is removed by the next build.
9. A correction that has been published is never undone by a build that began before it.

## Other rules

The editor's files:
- A run stops at the first mistake in the files, and names its file and line.
- Hours are by the clock on the wall, so the two nights on which the clocks change are like any other.
- An opening belongs to the day on which it begins, and runs to its end even into a holiday.
- A row that closes a weekday also closes a holiday that falls on it, unless a row for the same
  period or a shorter one gives holiday hours.
- A dated row whose weekdays don't occur in its period, or only as holidays, is refused as a slip,
  whichever year it's for.
- Two rows for the same weekday can clash even if that weekday doesn't occur where their periods
  overlap.
- Pharmacies in the same town are 0 minutes apart.

Schedules:
- The commonest week is printed as the usual one. Any other gets a season's line if that's shorter than
  listing its dates.
- A row of under a week doesn't join a season's line or take it away by having the same hours. It's
  listed after the holidays, unless a season's line of its own is shorter. But one that adjoins a season
  and gives the same week lengthens it, and one that brings back the weekly hours, where those are the
  usual week, leaves a gap in its season.
- Weeks needn't be found in rows of single dates. A year of those prints the right hours, but may list
  each Saturday by its date.
- Where rule 2 forbids "afternoon" or "morning", the week takes the shortest of the other forms, such
  as "(Sunday until 12:00)". `expand` reads both words even after such hours, as taking away everything
  after or before midday.

Closed days and guides:
- A door that shuts at 09:00 or opens at 17:00 is shut from 09:00 to 17:00.
- Where no open pharmacy can be reached, the page of a town with no pharmacy says `all_shut`, and a
  pharmacy's closed day says `none_open`. The build warns of it, and still succeeds.
- A guide page's calendar begins its weeks on Monday, and heads each month with its dates, as in
  "1.–31 da schaner". Weekdays keep their first two letters, or more if two would then look alike.
- A phrase that only misleads in a text that `show` or `guide` doesn't print doesn't stop them.
- A date in the year 0 is a wrong option.

Builds:
- Builds get their turns in no set order, and each waits as long as it has to. It publishes the files
  as they are when its turn comes, or stops if they have a mistake by then.
- Only where a file really lies can stop a build. A link among the pages is removed like anything else,
  even if a file is reached through it.
- On a disk that can't swap two folders in one step, a build leaves no pages for a moment. If it
  fails just then, it puts the old ones back. If it's killed or can't do that, the next build does so
  before it writes anything.
