# Notes

## Open questions about the spec
None.

## Rules that must always hold
1. A printed schedule gives back exactly the minutes that the editor supplied, including duty that
   runs past midnight.
2. All four editions state the same facts.
3. Nobody is sent to a pharmacy that's shut on that date.
4. For a closed day, no other pharmacy that's open on that date is nearer than the first one
   suggested. A pharmacy is never its own alternative.
5. A date is listed among a pharmacy's closed days exactly if its door is shut from 09:00 to 17:00,
   however the editor wrote the hours. Each has an alternative, or says that no other can be reached.
6. A run that fails or is cut short never leaves a mix of old and new pages.
7. A build never removes or moves a file that it's made from, however that file is reached. Nor does
   it replace a folder that no build made. But anything else that's put among a year's pages, even in
   a folder of its own, is removed by the next build.
8. No printed "afternoon" takes away a minute after 19:00, and no "morning" one before 06:00.
9. In a date's guide, every minute from 00:00 to 24:00 is in exactly one stretch. A stretch's pharmacy
   is open in each of its minutes, past midnight too, and none that's open then is nearer. It names
   none only if no open one can be reached.
10. The four guide pages and the `guide` command state the same facts.
11. Running on past midnight never changes the pharmacy or the mark of a minute from 00:00 to 24:00.
12. A correction that has been published is never undone by a build that began before it.

## Other rules
- Hours are by the clock on the wall, so the two nights on which the clocks change are like any other.
- An opening belongs to the day on which it begins, and runs to its end even into a holiday.
- Any open minute makes a pharmacy open on that date, and any from 09:00 to 17:00 makes it open by
  day. A suggestion always shows its hours on that date.
- A suggestion that isn't open by day is followed, under "at other times", by the nearest that is. If
  there's none, one that only finishes the night before is followed by the nearest that opens at all.
  Otherwise nothing follows. This is the one exception to "none that's open is nearer".
- A door that shuts at 09:00 or opens at 17:00 is shut from 09:00 to 17:00.
- A row that closes a weekday also closes a holiday that falls on it, unless a row for the same
  period or a shorter one gives holiday hours.
- "Except … afternoon" is only printed after hours that end by 19:00, and "except … morning" only
  after hours that begin at 06:00 or later, in seasons too. Otherwise the week takes the shortest of
  the other forms, such as "(Sunday until 12:00)". `expand` still reads both after longer hours, as
  taking away everything after or before midday.
- A dated row whose weekdays don't occur in its period, or only as holidays, is refused as a slip.
- A dated row that names only `holiday` is refused if its period lies wholly in the year asked for and
  has no holiday of that pharmacy's town. If any of it lies outside that year, it's accepted.
- Two rows clash if they name the same weekday and their periods overlap, with neither inside the
  other, even if that weekday doesn't occur in the overlap.
- Weeks needn't be found in rows of single dates. A year of those prints the right hours, but may list
  each Saturday by its date.
- The commonest week is printed as the usual one. Any other gets a season's line if that's shorter than
  listing its dates.
- A row of under a week doesn't join a season's line or take it away by having the same hours. It's
  listed after the holidays, unless a season's line of its own is shorter. But one that adjoins a season
  and gives the same week lengthens it, and one that brings back the weekly hours, where those are the
  usual week, leaves a gap in its season.
- A run stops at the first mistake in the files, and names its file and line.
- Pharmacies in the same town are 0 minutes apart. Of those that are equally near, the one that's open
  longest on that date is suggested for a closed day, and then the first in pharmacies.csv.
- In a guide, a tie goes to the one that stays open longest from that minute without a break, past
  midnight too, and then to the first in pharmacies.csv. Of the next year, only what's left of the last
  night counts. So a guide may move on from a pharmacy that's still open.
- A guide marks a minute as duty if that door would be shut without its duties, also in what's left of
  the night before the year.
- Up to 24:00, a stretch is a longest run of minutes with the same pharmacy and the same mark, or with
  none.
- A date's last stretch runs on past midnight until its door shuts, its mark changes, a nearer pharmacy
  opens or it has lasted 24 hours. One with no pharmacy ends at 24:00. It makes no difference on which
  date the hours after midnight begin.
- A pharmacy that's equally near doesn't end a stretch after midnight, even if it wins the tie in the
  next date's guide, which still begins at 00:00.
- After 31 December, only what's left of the last night counts: for the door, for the mark, and for
  whether a nearer one is open.
- On a page, dates share a guide only if their last stretches also end at the same time.
- `guide` refuses a phrase table that would make one of its own times read wrongly. As with `show`, a
  phrase that only misleads in some other text doesn't stop it. A date in the year 0 is a wrong option.
- A guide page's calendar begins its weeks on Monday, and heads each month with its dates, as in
  "1.–31 da schaner". Weekdays keep their first two letters, or more if two would then look alike.
- Where no open pharmacy can be reached, the page of a town with no pharmacy says `all_shut`, and a
  pharmacy's closed day says `none_open`.
- Journeys chain, and the quickest chain counts, even where a slower direct one is given. A time holds
  for the way back too, unless that has its own.
- A pharmacy that no chain of journeys leads to is never suggested.
- Builds for the same output take turns, in no set order, and each waits as long as it has to. It
  publishes the files as they are when its turn comes, or stops if they have a mistake by then.
- Only where a file really lies can stop a build. A link among the pages is removed like anything else,
  even if a file is reached through it. A link that leaves FOLDER isn't read at all, so it exits with 2
  wherever it leads.
- On a disk that can't swap two folders in one step, a build leaves no pages for a moment. If it
  fails just then, it puts the old ones back. If it's killed or can't do that, the next build does so
  before it writes anything.
- A build warns, and still succeeds, if a closed day has no alternative.
