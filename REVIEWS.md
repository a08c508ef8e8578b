# Reviews

## 2027-01-07, of commit 34cdc77

One bug, which loses data but needs an unusual setup. No wrong schedule, suggestion or guide was found.

### Bug: a build deletes an input file that it reads through a link

    cp -r example d
    opening-hours build d --year 2027 --out d/site
    mv d/duty.csv d/site/2027/                # say, to offer the rota for download
    ln -s site/2027/duty.csv d/duty.csv
    opening-hours build d --year 2027 --out d/site

- **Right:** the second build stops, and duty.csv stays. README.md says that a build stops if the
  year's folder "holds the editor's files", and rule 7 in NOTES.md that it "never removes or moves the
  files that it's made from". It does stop if all of `d` is in there, even through a link.
- **Seen:** it reads the file, prints nothing and exits with 0. The only copy of duty.csv is gone. If
  phrases/ is linked in the same way, all four phrase tables are lost.

### For the owner to decide

Each of these was seen and could hurt a user, but is documented, or could fairly be wanted. A is a
pharmacy 35 minutes away, and B is the town's own.

1. **A night can still seem to end at 24:00,** which the last ticket set out to cure.
   - A has duty 18:30-09:00, and B 00:00-00:30 on the next date. The guide says "18:30–24:00 A", with
     nothing after it. This is the open question in NOTES.md: the ticket's words give "18:30–09:00".
   - A is open 08:00-24:00, and has duty 18:30-08:00. The guide says "08:00–24:00 A", because the mark
     changes at midnight.
2. **31 December's guide ignores what begins on 1 January,** even if the files have it. With A on duty
   18:30-08:00 that night, and B 00:00-24:00 on 2028-01-01, it sends readers to A until 08:00, while
   the guide for 1 January sends them to B. If A's night is written as two rows, it ends at 24:00.
3. **`guide` doesn't warn of a year with no holidays,** as `build` does. With the example's files,
   `guide example ilanz --date 2028-12-25 --language de` sends readers to Apoteca dil Rein on Christmas
   Day. A single holiday in that year, such as 2028-01-01, silences `build` too.
4. **A closed day's only suggestion may shut just after 09:00.** Add `oberalp,18:30-09:15,2027-04-10,`
   to the example's duty.csv. For Sunday 11 April, Ilanz's page names only Oberalp, 33 minutes away,
   with "00:00–09:15". Calanda, which is 35 minutes away and open 10:00–12:00, is no longer named.
5. **Rows that are missing draw no warning.** A pharmacy with no row in hours.csv is published as
   "täglich geschlossen". A duty.csv that's cut short just after a row's last comma turns that week of
   duty into one night. Two rows in a row with a ditto mark (`"`) as their note are one row in CSV, so
   the second duty is lost.
6. **A folder that someone adds to the pages,** such as site/2027/photos, is deleted by the next build.
   README.md says to keep nothing there, but rule 7 promises to spare "a folder that no build made".

### Also tried, with nothing found

- 400 made-up directories against the Python model in test/: every page in four languages, `guide`,
  and `show` piped into `expand`. They had times on the rules' edges (00:01, 06:00, 09:00, 12:00, 17:00,
  19:00, 23:59), up to three openings a day, overlapping duties, duty at New Year, and leap years.
- Files with a byte order mark, CRLF, semicolons, other encodings, repeated rows, no rows, odd dates,
  times and days, and HTML in names. The years 1 and 9999, and the largest travel time.
- 20 reworded phrase tables. The two that were ambiguous were refused, and the rest read back rightly.
- `expand` on its own output, and on a schedule that's doubled, reversed, empty or in another language.
- 107 builds killed at random moments, a failing write, four builds at once, and links in place of the
  output folder, the year's folder and FOLDER. The pages were never mixed or lost. A disk that can't
  swap folders wasn't tried, and no page was seen in a browser.
- 2,100 towns and 1,800 pharmacies build in 13 s on four cores. With hours given for each date or each
  week that's 18 s, and with a time for every pair of towns 39 s and 1.1 GB.

## 2027-01-07, of commit e861c5a

A second look at the same code, where the review above didn't go. One more bug, which needs builds that
overlap. No single run gave wrong hours, a wrong suggestion or a wrong guide.

### Bug: an earlier build can put outdated pages over those of a later one

At Switzerland's size a build takes 12 s or more. An editor who corrects a file twice in that time, or
a script that builds on each save, has two builds waiting for the first. Here `flock` stands in for it:

    cp -r example d
    opening-hours build d --year 2027 --out site
    flock site sleep 3 & sleep 0.1
    opening-hours build d --year 2027 --out site &
    sleep 2.5
    sed -i 's/^rein\(.*2027-01-16\)/oberalp\1/' d/duty.csv    # Oberalp takes over a week's duty
    opening-hours build d --year 2027 --out site
    wait
    grep 'Notfalldienst.*11.–16. Januar' site/2027/de/towns/*.html

- **Right:** the duty is on Disentis's page. The last build began after the correction, and succeeded.
  No rule in NOTES.md says so, but no owner would want a published correction to be undone.
- **Seen:** in 10 of 20 runs the duty is still on Ilanz's page, so readers go to a shut door for six
  nights. Both builds exit with 0 and print nothing. With no `flock`, and three builds of
  test/switzerland.py's directory begun 4 s apart with an edit before each, the last edit was missing
  from the pages in 6 of 6 runs.

### For the owner to decide

Each was seen, but is documented or could fairly be wanted. The rows are added to the example's files.

1. **A row for one date can turn a season into a long list of dates.** Give `viamala` the `mon-fri`
   hours 08:00-19:00 from 2027-10-01 to 2028-04-10, and 08:00-12:00 in July and August. That prints
   "1. Juli bis 31. August: Montag–Freitag 08:00–12:00". Add `viamala,mon-fri,08:00-12:00,2027-12-24,`
   and it's "1., 2., 5.–9., 12.–16., 19.–23., 26.–30. Juli, 2.–6., 9.–13., 16.–20., 23.–27., 30.,
   31. August, 24. Dezember: 08:00–12:00". The hours are right, and README.md says that seasons go by
   rules of thumb, but SPEC.md asks for short phrases.
2. **Three likely slips are published with no warning,** each read just as README.md says.
   - A night that's split at midnight, `oberalp,18:30-24:00 00:00-08:00,2027-03-06,`, puts the morning
     on 6 March. The guide sends readers there a night early, and says that none is open on the 7th.
   - `viamala,sun,00:00-00:00,,`, meant as closed, sends Thusis there all Sunday, "00:00–24:00".
   - `viamala,mon-fri,09:00-17:00,2027-09-01,`, meant as "from then on", changes 1 September alone,
     although it names five weekdays.
3. **A guide may name a duty while an ordinary door in the same town is open.** With
   `plessur,08:00-08:00,2027-03-07,`, Chur's guide says to ring Plessur all Sunday, and never names
   Calanda, which is open 10:00–12:00. That's the tie rule.
4. **A file that's a link to somewhere outside FOLDER is refused,** as when two years share phrases/.
   The run exits with 2, says "access is denied", and tells the editor to change package.stet. README.md
   doesn't mention it.
5. **The pages can need 5.4 GB, where README.md says about 2 GB,** and twice that during a build. That
   was 2,100 towns and 1,800 pharmacies, each with its own times, three seasons and 20 nights of duty.

### Also tried, with nothing found

- A disk that can't swap folders, imitated with strace, and one that can. In 2,294 builds, one file
  operation after another was made to fail or to kill the run. The pages were always all old or all new,
  or missing just where README.md says so, and the next build always put things right. A sync that
  takes 400 s doesn't fail a build.
- 8,000 directories with a damaged file or phrase table, and 8,000 damaged schedules for `expand`. None
  panicked. Where a build succeeded, a schedule expanded alike in two languages.
- Lone CRs and an unclosed quote (both refused), line numbers after blank lines and cells of several
  lines, and apostrophes and control characters in names. `--out` with `..`, quotes, a line break or
  bytes that aren't UTF-8. A full or closed standard output exits with 101, and says why.
- The owner's 28 cases. All pass, but for the four old ones that the ticket replaces.
- Switzerland's size with no duty takes 31 s, as in 5 above 37 s, and with five years of rows for each
  date 61 s and 2.6 GB of memory. Only unlikely files took minutes: all pharmacies in five towns (140 s),
  and each with different hours on every date (294 s).
- Still not tried: a page in a browser, since none is installed.
