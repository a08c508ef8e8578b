# Reviews

## 2027-01-07, of commit 34cdc77

One bug, which loses data but needs an unusual setup. No wrong schedule, suggestion or guide was found.

### Bug: a build deletes an input file that it reads through a link

    cp -r example d
    opening-hours build d --year 2027 --out d/site
    mv d/duty.csv d/site/2027/                # say, to offer the rota for download
    ln -s site/2027/duty.csv d/duty.csv
    opening-hours build d --year 2027 --out d/site

- **Right:** the second build stops, and duty.csv stays. README.md says that a build stops if the
  year's folder "holds the editor's files", and rule 7 in NOTES.md that it "never removes or moves the
  files that it's made from". It does stop if all of `d` is in there, even through a link.
- **Seen:** it reads the file, prints nothing and exits with 0. The only copy of duty.csv is gone. If
  phrases/ is linked in the same way, all four phrase tables are lost.

### For the owner to decide

Each of these was seen and could hurt a user, but is documented, or could fairly be wanted. A is a
pharmacy 35 minutes away, and B is the town's own.

1. **A night can still seem to end at 24:00,** which the last ticket set out to cure.
   - A has duty 18:30-09:00, and B 00:00-00:30 on the next date. The guide says "18:30–24:00 A", with
     nothing after it. This is the open question in NOTES.md: the ticket's words give "18:30–09:00".
   - A is open 08:00-24:00, and has duty 18:30-08:00. The guide says "08:00–24:00 A", because the mark
     changes at midnight.
2. **31 December's guide ignores what begins on 1 January,** even if the files have it. With A on duty
   18:30-08:00 that night, and B 00:00-24:00 on 2028-01-01, it sends readers to A until 08:00, while
   the guide for 1 January sends them to B. If A's night is written as two rows, it ends at 24:00.
3. **`guide` doesn't warn of a year with no holidays,** as `build` does. With the example's files,
   `guide example ilanz --date 2028-12-25 --language de` sends readers to Apoteca dil Rein on Christmas
   Day. A single holiday in that year, such as 2028-01-01, silences `build` too.
4. **A closed day's only suggestion may shut just after 09:00.** Add `oberalp,18:30-09:15,2027-04-10,`
   to the example's duty.csv. For Sunday 11 April, Ilanz's page names only Oberalp, 33 minutes away,
   with "00:00–09:15". Calanda, which is 35 minutes away and open 10:00–12:00, is no longer named.
5. **Rows that are missing draw no warning.** A pharmacy with no row in hours.csv is published as
   "täglich geschlossen". A duty.csv that's cut short just after a row's last comma turns that week of
   duty into one night. Two rows in a row with a ditto mark (`"`) as their note are one row in CSV, so
   the second duty is lost.
6. **A folder that someone adds to the pages,** such as site/2027/photos, is deleted by the next build.
   README.md says to keep nothing there, but rule 7 promises to spare "a folder that no build made".

### Also tried, with nothing found

- 400 made-up directories against the Python model in test/: every page in four languages, `guide`,
  and `show` piped into `expand`. They had times on the rules' edges (00:01, 06:00, 09:00, 12:00, 17:00,
  19:00, 23:59), up to three openings a day, overlapping duties, duty at New Year, and leap years.
- Files with a byte order mark, CRLF, semicolons, other encodings, repeated rows, no rows, odd dates,
  times and days, and HTML in names. The years 1 and 9999, and the largest travel time.
- 20 reworded phrase tables. The two that were ambiguous were refused, and the rest read back rightly.
- `expand` on its own output, and on a schedule that's doubled, reversed, empty or in another language.
- 107 builds killed at random moments, a failing write, four builds at once, and links in place of the
  output folder, the year's folder and FOLDER. The pages were never mixed or lost. A disk that can't
  swap folders wasn't tried, and no page was seen in a browser.
- 2,100 towns and 1,800 pharmacies build in 13 s on four cores. With hours given for each date or each
  week that's 18 s, and with a time for every pair of towns 39 s and 1.1 GB.
