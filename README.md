# Opening Hours In Four Languages

This program makes a Swiss pharmacy directory for one year from an editor's CSV files. It writes a web
page for each town in German, French, Italian and Romansh.

A town's page states each pharmacy's opening hours in a few lines. For each closed day, it names the
nearest other pharmacy that's open, with its hours and the travel time. A closed day is a date on which
the door is shut from 09:00 to 17:00, even if it's open at night. Each town also has a guide, which says
where to go at any hour of any date.

## Making the directory

Run these from the project's folder. The first compiles the program, and the second makes the pages for
2027 from the files in example/.

    stet build -o tmp/opening-hours
    tmp/opening-hours build example --year 2027 --out tmp/site

The build prints nothing if all is well. Open tmp/site/2027/index.html to read the pages. Each build
replaces that year's whole folder, so keep nothing else in it.

To make your own directory, copy example/, change the files as "The editor's files" describes, and name
your copy in place of `example`. This page and `--help` call that folder FOLDER.

## Looking at one schedule or guide

`show` prints one schedule. `expand` turns printed lines back into each date's hours, using only the
phrase table. If the year's last night runs past midnight, it adds a line for what's left of that.

    $ tmp/opening-hours show example rein --year 2027 --language de
    Montag–Freitag 08:00–12:00, 13:30–18:30 ausser Donnerstag nachmittags
    Samstag 08:00–16:00
    Sonntag geschlossen
    1. Juli bis 31. August: Samstag geschlossen
    Feiertage (1. Januar, 26., 29. März, 6., 17. Mai, 25. Dezember): geschlossen
    Notfalldienst 18:30–08:00 am Folgetag: 11.–16. Januar, 28. Juni bis 4. Juli

    $ tmp/opening-hours show example rein --year 2027 --language rm |
        tmp/opening-hours expand example --year 2027 --language rm | sed -n 16,17p
    2027-01-16 00:00-16:00 18:30-24:00
    2027-01-17 00:00-08:00

`guide` prints a town's guide for one date: each stretch of the day, with the nearest pharmacy that's
open then, which may be the town's own. The same is on the town's guide page, such as
2027/de/guides/ilanz.html, below a calendar of the year. Dates that have the same guide share it there.

    $ tmp/opening-hours guide example ilanz --date 2027-01-14 --language de
    00:00–08:00 Apoteca dil Rein · Via d’Exempel 3 · Ilanz · 081 000 00 03 · Notfalldienst
    08:00–12:00 Apoteca dil Rein · Via d’Exempel 3 · Ilanz · 081 000 00 03
    12:00–14:00 Calanda-Apotheke · Beispielgasse 1 · Chur (35 Min. entfernt) · 081 000 00 01
    14:00–18:00 Apoteca Oberalp · Via d’Exempel 12 · Disentis (33 Min. entfernt) · 081 000 00 04
    18:00–18:30 Calanda-Apotheke · Beispielgasse 1 · Chur (35 Min. entfernt) · 081 000 00 01
    18:30–08:00 am Folgetag Apoteca dil Rein · Via d’Exempel 3 · Ilanz · 081 000 00 03 · Notfalldienst

The last stretch runs on past midnight until its door shuts, its duty mark changes or a nearer pharmacy
opens, and lasts 24 hours at most. It makes no difference on which date the hours after midnight begin.
The next date's guide begins at 00:00 all the same, and may name another pharmacy that's just as near.

## The editor's files

FOLDER has the files below. They're UTF-8, with commas or semicolons, and any other columns are ignored.
The example's pharmacies are made up, and no native speaker has checked its phrases.

| File | Columns | Notes |
|-|-|-|
| towns.csv | id, canton, name, de, fr, it, rm | An id is made of a-z, 0-9 and `-`. Fill in a language only if it has another name. |
| pharmacies.csv | id, town, name, address, phone | Pages list them in this order. |
| hours.csv | pharmacy, days, hours, from, to | Weekly hours have no dates, and a seasonal change has. |
| holidays.csv | date, place | The place is `CH`, a canton's code or a town's id. |
| duty.csv | pharmacy, hours, from, to | A duty begins on each of these dates, in addition to any other hours. |
| travel.csv | from, to, minutes | Neighbouring towns are enough. A time holds for the way back too, unless that has a row. |
| phrases/de.csv, fr.csv, it.csv, rm.csv | phrase, text | Each needs all of the example's phrases, with each `{placeholder}` once, in any order. |

- **Hours** are `closed`, or like `08:00-12:00 13:30-18:30`. An end that isn't after its start is on
  the next day, as in `18:30-08:00` and `08:00-08:00`. Two forms could be read two ways, so they're
  refused, in hours and duty alike:
  - An opening from 00:00 to 00:00. Write `00:00-24:00` for the whole day, or in hours.csv `closed`.
  - A cell in which an opening that ends at midnight, as 24:00 or 00:00, comes anywhere before one that
    begins at 00:00. Write a night as one opening, `18:30-08:00`, or if both are on the same day, put
    the morning first: `00:00-08:00 18:30-24:00`.
- **Days** are like `mon-wed fri`, `sun holiday` or `daily`, which includes holidays. A holiday doesn't
  get its weekday's hours, and a day that no row names is closed. `holiday` means the town's dates in
  holidays.csv, so to close on any other date, write `daily`.
- **Dates** are like `2027-07-01`, and include both ends. For a single date, leave `to` empty. Include
  the last night of the year before, if it runs into this one.
- **A season** changes only the days that it names. One period may lie inside another, and then the
  shorter one counts. Any other two rows for the same day are refused.

## Errors and warnings

The program exits with 1 for a mistake in the input or an unknown town or pharmacy, 2 for a wrong option
or a file that can't be read, and 3 if the pages can't be written. A link that leaves FOLDER is refused
with exit 2, wherever it leads.

If no pharmacy has a holiday in the year, as with last year's files, a `build`, `show` or `guide` that
succeeds warns of it on standard error.

## The output folder

Beside the year's folder, such as 2027, a build uses and removes .2027.draft and .2027.old. It exits
with 3 and changes nothing if one of the three holds a file that it reads, even through a link, or isn't
empty and wasn't made by a build.

Builds for the same output take turns, and the pages that are left show every edit that was saved before
any successful one began.

A build of 2,100 towns and 1,800 pharmacies takes about ten seconds on four cores, though some files
make it take a minute or more. How much room the pages need depends on the files too. At that size they
have measured from 0.5 GB to 5.4 GB, and a build needs room for the old ones beside the new.

## What's proved, checked and tested

**Proved.** The proofs start from the rows, holidays and journeys as they've been read, and stop before
anything is put into words. They don't rule out a crash, or that good files are refused.

Hours and schedules:
- Each date's hours are exactly what the weekly hours, seasons, holidays and duty give, by the rules
  above and in NOTES.md. So is what's left of the night before the year.
- No two rows that clash are accepted. Nor is a row whose period lies wholly in the year and has none
  of the days that it names, such as a `holiday` row with no holiday.
- A condensed schedule gives back exactly those hours, with duty and the minutes past midnight.
- "Except … afternoon" only follows hours that end by 19:00, and "except … morning" only hours that
  begin at 06:00 or later, in the usual week and in seasons.

Towns:
- A travel time is that of the quickest chain of journeys, even if some take 0 minutes. A town is out
  of reach only if no chain leads there. Suggestions and guides give these times, from the reader's
  town, and leave out any pharmacy that's out of reach.
- A town lists exactly its own pharmacies, in order, each with its own schedule.
- All four editions of a town's page and of its guide page are given the same facts, which are that
  town's.

Closed days:
- A date is among a pharmacy's closed days exactly if its door is shut from 09:00 to 17:00, counting
  duty and the night before. In a town with no pharmacy, every date is a closed day.
- If another pharmacy is open on a closed day, the nearest such one is suggested first. One open
  minute is enough, even if it's only the end of the night before.
- If that one is shut from 09:00 to 17:00, the nearest that's open at some time between them follows
  it, under "at other times". If there's none, and the first only finishes the night before, the
  nearest that opens at all follows. In no other case is there a second suggestion.
- Each suggestion is another pharmacy that's open on that date, and has its true hours from 00:00 to
  24:00. Of those that are equally near, it's the one with the most open minutes on that date, and then
  the first in pharmacies.csv.

Guides:
- Every minute of a date is in exactly one stretch. The stretches are in order, and each differs from
  the one before in its pharmacy or its duty mark.
- A stretch's pharmacy is open in each of its minutes, past midnight too, and none that's open then is
  nearer. A stretch names no pharmacy only if none is open.
- Up to 24:00, a tie goes to the one that stays open longest from that minute without a break, past
  midnight too, and then to the first in pharmacies.csv. So a guide may move on from a pharmacy that's
  still open.
- A minute is marked as duty exactly if that door would be shut without its duties, also in what's left
  of the night before the year.
- A date's last stretch goes on past midnight exactly until its door shuts, its mark changes, a nearer
  pharmacy is open or it has lasted 24 hours. One with no pharmacy ends at 24:00.
- A town's guide page is given every date, each with the same stretches as the `guide` command. Dates
  share one guide if they have the same stretches, down to when the last one ends. Guides are in order
  of their first dates.

These rules for guides leave out all hours that begin in the next year, even if the files have them. So
after midnight on 31 December, a nearer pharmacy may be open, or a door may stay open longer than the
guide says.

**Checked on every run.** Each schedule, list of dates and set of hours is read back from its printed
text in each language. If one comes back different, the build stops and the old pages stay. `guide`
checks its times in the same way before it prints any. The text is read with the same phrase table
that wrote it, so this catches an ambiguous phrase, but not a wrong one, such as "Dienstag" for `mon`.

**Only tested.** No proof covers the following.
- Reading the files is only tested. That includes what a cell of days or hours means, which hours are
  refused, which pharmacy a row belongs to, which holidays a town has, that a time holds for the way
  back, and that a `holiday` row is accepted if its town has a holiday then or it reaches into another
  year. It also includes that no row is skipped, so that a bad one stops the run.
- A phrase such as "except Thursday afternoon" means to a reader what it means to the proof, and each
  page prints all of its facts in the right places, the same in all four editions. The scripts in test/,
  which need Python 3, compare the built pages with an independent model.
- `guide` takes the town and the date that were asked for, it and the guide pages word each stretch
  rightly and alike, and each date in the calendar leads to its guide. The same scripts check those. The
  calendar's style is made to fit a phone, but no test lays it out in a browser.
- A week has no shorter split into clauses, and a season keeps its line if a row of a few days has the
  same hours. Seasons are chosen by rules of thumb.
- `build`, `show` and `guide` warn of a year with no holidays.
- A build leaves alone the files that it reads, also through links, and replaces no folder that it
  didn't make. It refuses a link that leaves FOLDER.
- Builds that overlap all succeed, and none undoes a correction.
- A failed or interrupted build leaves all the old pages or all the new ones. This is tested on
  simulated disks, including ones that can't swap two folders. There, a build that's killed at the
  wrong moment leaves no pages until the next one puts the old ones back.

`stet prove --thorough` checks the proofs, and `stet test --thorough --scripts` runs the tests.
Nothing can check that a translation is right. NOTES.md has the finer rules.
