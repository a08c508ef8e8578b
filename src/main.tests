// These tests run the real main on a simulated machine, with the editor's files in the folder "in".
import server/scenarios {
  CommandResult, main_host, read_file, remove_file, run_command, write_file,
}
import ./fixtures { day_of, example, example_file, phrases_of, this_year }
import ./year { Day }

pub const build_command = "build in --year 2027 --out site"
pub const show_command = "show in a --year 2027 --language de"
pub const guide_command = "guide in chur --date 2027-03-10 --language de"

pub const chur = "chur,GR,Chur,,Coire,Coira,Cuira"
pub const pharmacy_a = "a,chur,Apotheke A,Gasse 1,081 000 00 01"

// The rows of a small directory's files. A test gives just the files that it's about.
pub data Rows {
  towns: List<Text> = [chur],
  pharmacies: List<Text> = [pharmacy_a],
  hours: List<Text> = ["a,mon-sat,08:00-18:30,,"],
  holidays: List<Text> = ["2027-12-25,CH"],
  duty: List<Text> = [],
  travel: List<Text> = [],
}

// The phrases are the example's.
pub fn Rows.write(self, folder: Str) {
  write_csv("{folder}/towns.csv", "id,canton,name,de,fr,it,rm", @towns)
  write_csv("{folder}/pharmacies.csv", "id,town,name,address,phone", @pharmacies)
  write_csv("{folder}/hours.csv", "pharmacy,days,hours,from,to", @hours)
  write_csv("{folder}/holidays.csv", "date,place", @holidays)
  write_csv("{folder}/duty.csv", "pharmacy,hours,from,to", @duty)
  write_csv("{folder}/travel.csv", "from,to,minutes", @travel)
  for language in Language.all {
    write_file("{folder}/{language.file()}", example_file(language.file()))
  }
}

fn write_csv(path: Str, header: Str, rows: [Text]) {
  write_file(path, "{header}\n" + rows.map(row => "{row}\n").join(""))
}

pub fn with_empty_disk(scene: fn()) { scenarios.run(main, autostart: false, scene) }

pub fn with_rows(rows: Rows, scene: fn()) {
  with_empty_disk(() => {
    rows.write("in")
    scene()
  })
}

pub fn with_example(scene: fn()) {
  names = example.map(file => "in/{file.0}")
  files = List.filled_by(names.size, at => (names[at][..], example[at].1))
  scenarios.run(main, autostart: false, files: files, scene)
}

// Replaces some text in one of the editor's files, which has to have it.
pub fn edit_file(name: Str, before: Str, after: Str) {
  text = read_file("in/{name}") else panic("the editor has that file")
  expect text.contains(before)
  write_file("in/{name}", text.replace(before, after))
}

pub fn files_in(folder: Str) -> Map<Text, List<u8>> {
  main_host().edit_disk(disk => {
    Map.of_pairs(disk.files.filter_map((path, contents) => {
      (copy try path.strip_prefix(folder), copy contents)
    }))
  })
}

pub fn expect_guide(arguments: Str, stdout: Str) {
  expect run_command("guide in {arguments}") == CommandResult { stdout }
}

pub fn no_holidays_warning(year: Str) -> Text {
  "opening-hours: warning: no pharmacy has a holiday in {year}\n"
}

test "show prints a schedule" with scenarios {
  with_example(() => {
    expect run_command("show in calanda --year 2027 --language rm").stdout == """
      glindesdi–gievgia 08:00–18:30
      venderdi 08:00–20:00
      sonda 08:00–17:00
      dumengia 10:00–12:00
      firads (1. da schaner, 26, 29 da mars, 6, 17 da matg, 25 da december): 10:00–12:00

      """
  })
}

test "what show prints expands to the same minutes in every language" with scenarios {
  with_example(() => {
    expansions = Language.all.map(language => {
      options = "--year 2027 --language {language.name}"
      run_command(
        "expand in {options}",
        input: run_command("show in plessur {options}").stdout,
      ).stdout
    })

    expect expansions.all(each => each == expansions[0])

    lines = expansions[0].lines()
    expect lines.size == 366
    expect lines[0] == "2027-01-01 00:00-08:00 18:30-24:00"
    expect lines[3] == "2027-01-04 00:00-08:00 13:30-18:30"
    expect lines[9] == "2027-01-10 closed"
    expect lines[364] == "2027-12-31 00:00-12:15 13:30-24:00"
    expect lines[365] == "2028-01-01 00:00-08:00"
  })
}

test "a mistake exits with 1, and a missing file or a wrong option with 2" with scenarios {
  with_example(() => {
    options = "--year 2027 --language de"
    expect run_command("show in nobody {options}")
      == CommandResult { exit_code: 1, stderr: "opening-hours: pharmacies.csv has no id nobody\n" }
    expect run_command("expand in {options}", input: "immer offen") == CommandResult {
      exit_code: 1,
      stderr: "opening-hours: this isn't a line of a schedule: immer offen\n",
    }

    write_file("in/duty.csv", "pharmacy,hours,from,to\nrein,18:30-08:00,2027-03-02,2027-03-01\n")
    expect run_command("show in rein {options}") == CommandResult {
      exit_code: 1,
      stderr: "opening-hours: duty.csv, line 2: the period ends before it begins\n",
    }

    remove_file("in/duty.csv")
    expect run_command("show in rein {options}") == CommandResult {
      exit_code: 2,
      stderr: "opening-hours: in/duty.csv: no such file or folder\n",
    }

    expect run_command("show in rein --year 2027 --language en").exit_code == 2
    expect run_command("show in rein --year 0 --language de").exit_code == 2
  })
}

test "a year without holidays gets a warning" with scenarios {
  with_example(() => {
    expect run_command("build in --year 2028 --out site")
      == CommandResult { stderr: "opening-hours: warning: no pharmacy has a holiday in 2028\n" }
  })
}

// The dates and the advice in each row of the closed days on Chur's German page.
fn closed_days_in_chur() -> List<(List<Day>, Text)> {
  page = read_file("site/2027/de/towns/chur.html") else panic("it was built")
  page.lines().filter_map(line => {
    (dates, advice) = (try line.strip_prefix("<tr><td>")).cut_text("</td><td>")
    days = reading.dates(dates, phrases_of(:de), this_year) else panic("a page's dates can be read")
    (days, copy try (try advice).strip_suffix("</td></tr>"))
  })
}

fn sundays() -> List<Day> {
  this_year.days().filter(day => this_year.weekday(day) == :sun)
}

test "a Sunday is a closed day unless a duty lasts past 09:00" with scenarios {
  rows = Rows {
    towns: [chur, "ilanz,GR,Ilanz,,,,"],
    pharmacies: [pharmacy_a, "b,ilanz,B,,"],
    hours: ["a,mon-sat,08:00-18:30,,", "b,daily,09:00-18:00,,"],
    duty: [
      "a,18:30-08:00,2027-01-11,2027-01-17",
      "a,18:00-18:00,2027-01-23,",
      "a,18:30-09:00,2027-01-30,",
    ],
    travel: ["chur,ilanz,30"],
  }

  with_rows(rows, () => {
    expect run_command(build_command) == CommandResult {}

    [(days, advice)] = closed_days_in_chur() else panic("each date has the same advice")
    expect days.has(day_of("01-17")) and days.has(day_of("01-31"))
    expect days == (sundays().filter(day => day != day_of("01-24")) + [day_of("12-25")]).sorted()
    expect advice
      == "<p><a href='./ilanz.html#b'>B</a>, Ilanz (30 Min. entfernt)"
        + "<br><span class='hours'>09:00–18:00</span></p>"
  })
}

test "a pharmacy that opens at 17:00 is closed that day, and isn't its own alternative"
    with scenarios {
  with_rows(Rows { hours: ["a,mon-sat holiday,08:00-18:30,,", "a,sun,17:00-22:00,,"] }, () => {
    expect run_command(build_command) == CommandResult {
      stderr: "opening-hours: warning: on some dates, no open pharmacy can be reached from chur\n",
    }

    expect closed_days_in_chur()
      == [(sundays(), "<p>Keine andere erreichbare Apotheke ist offen.</p>")]
  })
}

fn holiday_row_refusal(line: Int) -> CommandResult {
  message = "the period has no holiday in this pharmacy's town"
  CommandResult { exit_code: 1, stderr: "opening-hours: hours.csv, line {line}: {message}\n" }
}

test "a closure for a holiday that isn't one is refused" with scenarios {
  with_rows(Rows { hours: ["a,mon-sat,08:00-18:30,,", "a,holiday,closed,2027-12-24,"] }, () => {
    expect run_command(each(show_command, build_command)) == holiday_row_refusal(3)
  })
}

test "hours for another canton's holiday are refused, and the old pages stay" with scenarios {
  with_rows(Rows {}, () => {
    expect run_command(build_command).exit_code == 0
    before = read_file("site/2027/de/towns/chur.html")

    edited = Rows {
      hours: [
        "a,mon-sat,08:00-18:30,,",
        "a,holiday,10:00-12:00,2027-12-20,2027-12-31",
        "a,holiday,10:00-12:00,2027-06-01,2027-06-30",
      ],
      holidays: ["2027-12-25,CH", "2027-06-29,TI"],
    }

    edited.write("in")
    expect run_command(build_command) == holiday_row_refusal(4)
    expect read_file("site/2027/de/towns/chur.html") == before
  })
}

test "a holiday row is accepted if it has a holiday, or reaches into another year" with scenarios {
  rows = Rows {
    hours: [
      "a,mon-sat,08:00-18:30,,",
      "a,holiday,10:00-12:00,2027-12-20,2027-12-26",
      "a,holiday,closed,2027-12-30,2028-01-02",
      "a,holiday,closed,2028-04-17,",
    ],
  }

  with_rows(rows, () => {
    expect run_command(show_command) == CommandResult {
      stdout: "Montag–Samstag 08:00–18:30\nSonntag geschlossen\nFeiertage (25. Dezember): 10:00–12:00\n",
    }
  })
}

fn refused_at(file: Str, line: Int, cell: Str, expected: Str) -> CommandResult {
  message = "{file}, line {line}: hours is \"{cell}\", but has to be {expected}"
  CommandResult { exit_code: 1, stderr: "opening-hours: {message}\n" }
}

const night_advice =
  "written with a night as one opening, like 18:30-08:00, or else the morning first"

test "a Sunday from 00:00 to 00:00 is refused" with scenarios {
  with_rows(Rows { hours: ["a,mon-sat,08:00-18:30,,", "a,sun,00:00-00:00,,"] }, () => {
    expect run_command(each(guide_command, show_command, build_command))
      == refused_at("hours.csv", 3, "00:00-00:00", "00:00-24:00 for the whole day, or closed")
  })
}

test "a duty that's split at midnight is refused" with scenarios {
  night = "18:30-24:00 00:00-08:00"
  rows = Rows {
    duty: ["a,18:30-08:00,2027-03-05,", "a,18:30-08:00,2027-03-12,", "a,{night},2027-03-06,"],
  }

  with_rows(rows, () => {
    expect run_command(each(guide_command, show_command, build_command))
      == refused_at("duty.csv", 4, night, night_advice)
  })
}

test "a split night is refused even with another opening between its halves" with scenarios {
  open = "20:00-00:00 10:00-12:00 00:00-02:00"
  with_rows(Rows { hours: ["a,mon-sat,08:00-18:30,,", "a,sun,{open},,"] }, () => {
    expect run_command(show_command) == refused_at("hours.csv", 3, open, night_advice)
  })
}

test "hours that touch midnight are read if they can only mean one thing" with scenarios {
  rows = Rows {
    hours: ["a,mon-sat,08:00-18:30,,", "a,sun,10:00-12:00 20:00-00:00,,"],
    duty: [
      "a,00:00-08:00 18:30-24:00,2027-03-07,",
      "a,00:00-24:00,2027-03-14,",
      "a,08:00-08:00,2027-03-21,",
    ],
  }

  with_rows(rows, () => {
    expect_guide(
      "chur --date 2027-03-07 --language de",
      """
        00:00–08:00 Apotheke A · Gasse 1 · Chur · 081 000 00 01 · Notfalldienst
        08:00–10:00 Keine erreichbare Apotheke ist offen.
        10:00–12:00 Apotheke A · Gasse 1 · Chur · 081 000 00 01
        12:00–18:30 Keine erreichbare Apotheke ist offen.
        18:30–20:00 Apotheke A · Gasse 1 · Chur · 081 000 00 01 · Notfalldienst
        20:00–24:00 Apotheke A · Gasse 1 · Chur · 081 000 00 01

        """,
    )
  })
}

// What `show` prints in German for these rows of hours.csv.
fn expect_shown(rows: List<Text>, lines: [Str]) {
  with_rows(Rows { hours: rows }, () => {
    expect run_command(show_command) == CommandResult { stdout: "{lines.join("\n")}\n" }
  })
}

test "an afternoon doesn't hide an evening" with scenarios {
  expect_shown(
    ["a,mon-sat holiday,00:00-24:00,,", "a,sun,00:00-12:00,,"],
    ["täglich 00:00–24:00 (Sonntag bis 12:00)"],
  )
}

test "a morning may begin at 06:00, but an afternoon can't end at 19:01" with scenarios {
  expect_shown(
    ["a,mon,12:00-19:01,,", "a,tue wed fri,06:00-19:01,,", "a,thu,06:00-12:00,,"],
    [
      "Montag–Freitag 06:00–19:01 (Donnerstag bis 12:00) ausser Montag vormittags",
      "Samstag, Sonntag geschlossen",
    ],
  )
}

test "an afternoon may end at 19:00, but a morning can't begin at 05:59" with scenarios {
  expect_shown(
    ["a,tue,12:00-19:00,,", "a,mon wed fri,05:59-19:00,,", "a,thu,05:59-12:00,,"],
    [
      "Montag–Freitag 05:59–19:00 (Dienstag ab 12:00) ausser Donnerstag nachmittags",
      "Samstag, Sonntag geschlossen",
    ],
  )
}

test "a row of a few days with the summer's hours leaves both seasons their lines" with scenarios {
  (period, dates) =
    each(("2027-12-24,", "24. Dezember"), ("2027-11-02,2027-11-04", "2.–4. November"))
  rows = Rows {
    hours: [
      "a,mon-fri,08:00-18:30,,",
      "a,mon-fri,08:00-19:00,2027-10-01,2028-04-10",
      "a,mon-fri,08:00-12:00,2027-07-01,2027-08-31",
      "a,{each("daily", "mon-fri")},08:00-12:00,{period}",
    ],
    holidays: ["2027-12-25,CH", "2027-01-01,CH"],
  }

  with_rows(rows, () => {
    expect run_command(show_command) == CommandResult {
      stdout: """
        Montag–Freitag 08:00–18:30
        Samstag, Sonntag geschlossen
        1. Juli bis 31. August: Montag–Freitag 08:00–12:00
        1. Oktober bis 31. Dezember: Montag–Freitag 08:00–19:00
        Feiertage (1. Januar): geschlossen
        {dates}: 08:00–12:00

        """,
    }
  })
}

test "a guide exits with 1 for an unknown town, and with 2 for a date that doesn't exist"
    with scenarios {
  with_rows(Rows {}, () => {
    expect run_command("guide in davos --date 2027-03-10 --language de")
      == CommandResult { exit_code: 1, stderr: "opening-hours: towns.csv has no id davos\n" }

    date = each("2027-02-29", "2027-13-01", "0000-06-01", "10000-01-01", "14.1.2027")
    result = run_command("guide in chur --date {date} --language de")
    expect result.exit_code == 2 and result.stdout == "" and result.stderr.contains("--date")
  })
}

test "a guide for Christmas warns if the holidays are last year's" with scenarios {
  with_rows(Rows {}, () => {
    expect run_command("guide in chur --date 2028-12-25 --language de") == CommandResult {
      stdout: """
        00:00–08:00 Keine erreichbare Apotheke ist offen.
        08:00–18:30 Apotheke A · Gasse 1 · Chur · 081 000 00 01
        18:30–24:00 Keine erreichbare Apotheke ist offen.

        """,
      stderr: no_holidays_warning("2028"),
    }
  })
}

test "show warns if the year's only holiday is where there's no pharmacy" with scenarios {
  with_rows(Rows { holidays: ["2026-12-25,CH", "2027-06-29,TI"] }, () => {
    expect run_command(show_command) == CommandResult {
      stdout: "Montag–Samstag 08:00–18:30\nSonntag geschlossen\n",
      stderr: no_holidays_warning("2027"),
    }
  })
}

test "each command that reads the holidays warns once, just if no pharmacy has one" with scenarios {
  date = each("2026-12-31", "2027-01-01", "2027-12-31", "2028-01-01")
  place = each("CH", "chur", "TI", "lugano", "VS", "sion", "ZH")
  has_holiday = date.starts_with("2027") and place is "CH" | "chur" | "TI" | "lugano"
  rows = Rows {
    towns: [chur, "lugano,TI,Lugano,,,,", "sion,VS,Sion,,,,"],
    pharmacies: [pharmacy_a, "b,lugano,B,,"],
    hours: ["a,daily,08:00-18:30,,", "b,daily,08:00-18:30,,"],
    holidays: ["{date},{place}"],
    travel: ["chur,sion,200"],
  }

  with_rows(rows, () => {
    for command in [build_command, show_command, guide_command] {
      result = run_command(command)
      expect result.exit_code == 0
      expect result.stderr == if has_holiday { "" } else { no_holidays_warning("2027") }
    }
  })
}

test "a show or a guide that fails gives no warning" with scenarios {
  with_rows(Rows {}, () => {
    command = each("show in x --year 2028", "guide in x --date 2028-12-25")
    result = run_command("{command} --language de")
    expect result.exit_code == 1 and not result.stderr.contains("warning")
  })
}

test "a guide refuses the rows that show does, for the date's year" with scenarios {
  with_rows(Rows { hours: ["a,mon-sat,08:00-18:30,,", "a,holiday,closed,2027-12-24,"] }, () => {
    expect run_command(guide_command) == holiday_row_refusal(3)
    expect run_command(guide_command.replace("2027", "2028")).exit_code == 0
  })
}

test "a guide prints nothing if any of its times would be misread" with scenarios {
  with_rows(Rows {}, () => {
    edit_file("phrases/de.csv", "geschlossen", "18:30–24:00")
    result = run_command(guide_command)
    expect result.exit_code == 1 and result.stdout == ""
    expect result.stderr.starts_with("opening-hours: phrases/de.csv: with these phrases")
  })
}
