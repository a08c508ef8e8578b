# Opening Hours In Four Languages

Turns an editor's CSV files into a Swiss pharmacy directory for one year, with a page for each town in
German, French, Italian and Romansh. Each schedule is condensed to a few lines, and each closed day
names the nearest other pharmacy that's open, with its hours and the travel time. A closed day is a
date on which the door is shut from 09:00 to 17:00, even if it's open at night. Each town also has a
guide, which says where to go at any hour of any date.

## Running it

    stet build -o tmp/opening-hours
    tmp/opening-hours build example --year 2027 --out tmp/site

Open tmp/site/2027/index.html. Each build replaces that year's whole folder, so keep nothing else in it.
It also uses and removes .2027.draft and .2027.old beside that folder. It stops if one of the three
holds the editor's files, or isn't empty and wasn't made by a build.
2,100 towns and 1,800 pharmacies take about twelve seconds on four cores. With varied hours and duty,
their pages take about 2 GB, and a build needs room for the old ones beside the new.

`show` prints one schedule. `expand` turns printed lines back into each date's hours, using only the
phrase table. If the year's last night runs past midnight, it adds a line for what's left of that.

    $ tmp/opening-hours show example rein --year 2027 --language de
    Montag–Freitag 08:00–12:00, 13:30–18:30 ausser Donnerstag nachmittags
    Samstag 08:00–16:00
    Sonntag geschlossen
    1. Juli bis 31. August: Samstag geschlossen
    Feiertage (1. Januar, 26., 29. März, 6., 17. Mai, 25. Dezember): geschlossen
    Notfalldienst 18:30–08:00 am Folgetag: 11.–16. Januar, 28. Juni bis 4. Juli

    $ tmp/opening-hours show example rein --year 2027 --language rm |
        tmp/opening-hours expand example --year 2027 --language rm | sed -n 16,17p
    2027-01-16 00:00-16:00 18:30-24:00
    2027-01-17 00:00-08:00

`guide` prints a town's guide for one date: each stretch of the day, with the nearest pharmacy that's
open then, which may be the town's own. The same is on the town's guide page, such as
2027/de/guides/ilanz.html, below a calendar of the year. Dates that have the same guide share it there.

    $ tmp/opening-hours guide example ilanz --date 2027-01-14 --language de
    00:00–08:00 Apoteca dil Rein · Via d’Exempel 3 · Ilanz · 081 000 00 03 · Notfalldienst
    08:00–12:00 Apoteca dil Rein · Via d’Exempel 3 · Ilanz · 081 000 00 03
    12:00–14:00 Calanda-Apotheke · Beispielgasse 1 · Chur (35 Min. entfernt) · 081 000 00 01
    14:00–18:00 Apoteca Oberalp · Via d’Exempel 12 · Disentis (33 Min. entfernt) · 081 000 00 04
    18:00–18:30 Calanda-Apotheke · Beispielgasse 1 · Chur (35 Min. entfernt) · 081 000 00 01
    18:30–08:00 am Folgetag Apoteca dil Rein · Via d’Exempel 3 · Ilanz · 081 000 00 03 · Notfalldienst

The last stretch runs on past midnight until its door shuts, its duty mark changes or a nearer pharmacy
opens, and lasts 24 hours at most. The next date's guide begins at 00:00 all the same.

The program exits with 1 for a mistake in the input or an unknown town or pharmacy, 2 for a wrong option
or a file that can't be read, and 3 if the pages can't be written.

## The editor's files

Start from a copy of example/. Its pharmacies are made up, and no native speaker has checked its
phrases. The files are UTF-8, with commas or semicolons. Other columns than these are ignored.

| File | Columns | Notes |
|-|-|-|
| towns.csv | id, canton, name, de, fr, it, rm | An id is made of a-z, 0-9 and `-`. Fill in a language only if it has another name. |
| pharmacies.csv | id, town, name, address, phone | Pages list them in this order. |
| hours.csv | pharmacy, days, hours, from, to | Weekly hours have no dates, and a seasonal change has. |
| holidays.csv | date, place | The place is `CH`, a canton's code or a town's id. |
| duty.csv | pharmacy, hours, from, to | A duty begins on each of these dates, in addition to any other hours. |
| travel.csv | from, to, minutes | Neighbouring towns are enough. A time holds for the way back too, unless that has a row. |
| phrases/de.csv, fr.csv, it.csv, rm.csv | phrase, text | Each needs all of the example's phrases, with each `{placeholder}` once, in any order. |

- **Hours** are `closed`, or like `08:00-12:00 13:30-18:30`. An end that isn't after its start is on
  the next day, as in `18:30-08:00` and `08:00-08:00`.
- **Days** are like `mon-wed fri`, `sun holiday` or `daily`, which includes holidays. A holiday doesn't
  get its weekday's hours, and a day that no row names is closed. `holiday` means the town's dates in
  holidays.csv, so to close on any other date, write `daily`.
- **Dates** are like `2027-07-01`, and include both ends. For a single date, leave `to` empty. Include
  the last night of the year before, if it runs into this one.
- **A season** changes only the days that it names. One period may lie inside another, and then the
  shorter one counts. Any other two rows for the same day are refused.

## What's proved, checked and tested

**Proved,** from the rows, holidays and journeys as they've been read, up to the facts that a page is
made from:
- Each date's hours are exactly what the weekly hours, seasons, holidays and duty give, by the rules
  above and in NOTES.md. So is what's left of the night before the year. Rows that clash are refused.
- A row whose period lies wholly in the year is refused if that period has none of the days that it
  names, such as a `holiday` row with no holiday.
- A condensed schedule expands to exactly those hours, with duty and the minutes past midnight.
- "Except … afternoon" only follows hours that end by 19:00, and "except … morning" only hours that
  begin at 06:00 or later, in the usual week and in seasons.
- A travel time is that of the quickest real chain of journeys, even if some take 0 minutes. A town
  has no time only if no chain leads there.
- A town lists exactly its own pharmacies, in order, each with its own schedule.
- A date is among a pharmacy's closed days exactly if its door is shut from 09:00 to 17:00, counting
  duty and the night before. Every closed day gets the advice for that very date, measured from that
  town. In a town with no pharmacy, every day does.
- A pharmacy that's suggested for a closed day is another one, it's open on that date, and its hours
  and travel time are its true ones.
- No other open pharmacy that can be reached is nearer than the first suggestion, and there is a
  suggestion whenever such a one exists.
- If the first is shut from 09:00 to 17:00, the nearest that's open at some time between them follows
  it. If there's none, and the first only finishes the night before, the nearest that opens at all
  follows. In no other case is there a second suggestion.
- Of those that are equally near, the one with the most open minutes on that date is suggested, and
  then the first in pharmacies.csv. That holds for both suggestions.
- In a guide, every minute of the date is in exactly one stretch. The stretches are in order, and no two
  in a row have the same pharmacy and mark, or both have none.
- A stretch's pharmacy is open in each of its minutes, past midnight too, its travel time is the true
  one, and none that's open then is nearer. It names none only if no open one can be reached.
- Up to 24:00, of those that are equally near, it's the one that stays open longest from that minute
  without a break, up to the end of the year's last night, and then the first in pharmacies.csv.
- A minute is marked as duty exactly if that door would be shut without its duties, also in what's left
  of the night before the year.
- A date's last stretch goes on past midnight exactly until its door shuts, its mark changes, a nearer
  pharmacy is open or it has lasted 24 hours. One with no pharmacy ends at 24:00. After 31 December,
  only what's left of the last night counts as open.
- A town's guides cover every date, each with the stretches that are worked out for the `guide`
  command. Dates with the same stretches share one guide, and guides are in order of their first dates.
- All four editions of a town's page and of its guide page are given the same facts, which are that
  town's.

The proofs are about runs that finish. They don't rule out a crash, or that good files are refused,
and they stop before any wording.

**Checked on every run:** each schedule, list of dates and set of hours is read back from its printed
text in each language. If one comes back different, the build stops and the old pages stay. `guide`
checks its times in the same way before it prints any.

**Only tested:**
- Reading the files. That includes what a cell of days or hours means, which pharmacy a row belongs
  to, which holidays a town has, that a time holds for the way back, and that a `holiday` row is
  accepted if it has a holiday or reaches into another year.
- That a phrase such as "except Thursday afternoon" means to a reader what it means to the proof, and
  that each page prints all of its facts in the right places, the same in all four editions. The
  scripts in test/, which need Python 3, compare the built pages with an independent model.
- That `guide` takes the town and the date that were asked for, that it and the guide pages word each
  stretch rightly and alike, and that each date in the calendar leads to its guide. The same scripts
  check those. The calendar's style is made to fit a phone, but no test lays it out in a browser.
- That a week has no shorter split into clauses. Seasons are chosen by rules of thumb.
- That a build leaves alone the editor's files, and any folder that no build made.
- That a failed or interrupted build leaves all the old pages or all the new ones. This is tested on
  simulated disks, including ones that can't swap two folders. There, a build that's killed at the
  wrong moment leaves no pages until the next one puts the old ones back.

Nothing can check that a translation is right. NOTES.md has the finer rules.
