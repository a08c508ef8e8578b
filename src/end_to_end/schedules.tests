// What `show` prints, and what `expand` makes of it.

import server/scenarios { CommandResult, run_command, write_file }
import ../fixtures { example_file, this_year }
import ../main { Rows, chur, show_command, with_empty_disk, with_example, with_rows }
import ../phrases { Language }

test "show prints a schedule" with scenarios {
  with_example(() => {
    expect run_command("show in calanda --year 2027 --language rm").stdout == """
      glindesdi–gievgia 08:00–18:30
      venderdi 08:00–20:00
      sonda 08:00–17:00
      dumengia 10:00–12:00
      firads (1. da schaner, 26, 29 da mars, 6, 17 da matg, 25 da december): 10:00–12:00

      """
  })
}

test "a schedule has its own town's holidays and the night before the year, and ignores notes"
    with scenarios {
  rows = Rows {
    towns: [chur, "domat,GR,Domat/Ems,,,,Domat"],
    holidays: ["2027-01-01,CH", "2027-03-26,GR", "2027-06-29,TI", "2027-11-11,domat"],
    duty: ["a,18:30-08:00,2026-12-31,2027-01-02"],
  }

  with_semicolons = """
    note;pharmacy;days;hours;from;to
    ;a;mon-fri;08:00-18:30;;
    ;a;sat;08:00-12:00;;
    summer, as last year;a;sat;closed;2027-07-01;2027-08-31

    """

  with_rows(rows, () => {
    write_file("in/hours.csv", with_semicolons)
    expect run_command("show in a --year 2027 --language fr") == CommandResult {
      stdout: """
        du lundi au samedi 08h00–18h30 sauf samedi après-midi
        dimanche fermé
        du 1er juillet au 31 août : samedi fermé
        jours fériés (1er janvier, 26 mars) : fermé
        service de garde 18h30–08h00 le lendemain : 1er, 2 janvier
        1er janvier : aussi ouvert depuis la veille jusqu’à 08h00

        """,
    }
  })
}

// What `show` prints in German for these rows of hours.csv.
fn expect_shown(rows: List<Text>, lines: [Str]) {
  with_rows(Rows { hours: rows }, () => {
    expect run_command(show_command) == CommandResult { stdout: "{lines.join("\n")}\n" }
  })
}

test "an afternoon doesn't hide an evening" with scenarios {
  expect_shown(
    ["a,mon-sat holiday,00:00-24:00,,", "a,sun,00:00-12:00,,"],
    ["täglich 00:00–24:00 (Sonntag bis 12:00)"],
  )
}

test "a morning may begin at 06:00, but an afternoon can't end at 19:01" with scenarios {
  expect_shown(
    ["a,mon,12:00-19:01,,", "a,tue wed fri,06:00-19:01,,", "a,thu,06:00-12:00,,"],
    [
      "Montag–Freitag 06:00–19:01 (Donnerstag bis 12:00) ausser Montag vormittags",
      "Samstag, Sonntag geschlossen",
    ],
  )
}

test "an afternoon may end at 19:00, but a morning can't begin at 05:59" with scenarios {
  expect_shown(
    ["a,tue,12:00-19:00,,", "a,mon wed fri,05:59-19:00,,", "a,thu,05:59-12:00,,"],
    [
      "Montag–Freitag 05:59–19:00 (Dienstag ab 12:00) ausser Donnerstag nachmittags",
      "Samstag, Sonntag geschlossen",
    ],
  )
}

test "a row of a few days with the summer's hours leaves both seasons their lines" with scenarios {
  (period, dates) =
    each(("2027-12-24,", "24. Dezember"), ("2027-11-02,2027-11-04", "2.–4. November"))
  rows = Rows {
    hours: [
      "a,mon-fri,08:00-18:30,,",
      "a,mon-fri,08:00-19:00,2027-10-01,2028-04-10",
      "a,mon-fri,08:00-12:00,2027-07-01,2027-08-31",
      "a,{each("daily", "mon-fri")},08:00-12:00,{period}",
    ],
    holidays: ["2027-12-25,CH", "2027-01-01,CH"],
  }

  with_rows(rows, () => {
    expect run_command(show_command) == CommandResult {
      stdout: """
        Montag–Freitag 08:00–18:30
        Samstag, Sonntag geschlossen
        1. Juli bis 31. August: Montag–Freitag 08:00–12:00
        1. Oktober bis 31. Dezember: Montag–Freitag 08:00–19:00
        Feiertage (1. Januar): geschlossen
        {dates}: 08:00–12:00

        """,
    }
  })
}

test "a season's line shows the gap and the extra days that short rows give it" with scenarios {
  expect_shown(
    [
      "a,mon-fri,08:00-18:30,,",
      "a,mon-fri,08:00-12:00,2027-07-01,2027-08-31",
      "a,mon-fri,08:00-12:00,2027-09-01,2027-09-03",
      "a,mon-fri,08:00-18:30,2027-07-14,",
    ],
    [
      "Montag–Freitag 08:00–18:30",
      "Samstag, Sonntag geschlossen",
      "1.–13. Juli, 15. Juli bis 3. September: Montag–Freitag 08:00–12:00",
    ],
  )
}

test "what show prints expands to the same minutes in every language" with scenarios {
  with_example(() => {
    expansions = Language.all.map(language => {
      options = "--year 2027 --language {language.name}"
      run_command(
        "expand in {options}",
        input: run_command("show in plessur {options}").stdout,
      ).stdout
    })

    expect expansions.all(each => each == expansions[0])

    lines = expansions[0].lines()
    expect lines.size == 366
    expect lines[0] == "2027-01-01 00:00-08:00 18:30-24:00"
    expect lines[3] == "2027-01-04 00:00-08:00 13:30-18:30"
    expect lines[9] == "2027-01-10 closed"
    expect lines[364] == "2027-12-31 00:00-12:15 13:30-24:00"
    expect lines[365] == "2028-01-01 00:00-08:00"
  })
}

test "expand reads every kind of line, with no file but the phrase table" with scenarios {
  printed = """
    Montag–Freitag 08:00–12:00, 13:30–18:30 ausser Donnerstag nachmittags
    Samstag 08:00–16:00
    Sonntag geschlossen

    1. Juli bis 31. August: Samstag geschlossen
    Feiertage (1. Januar): geschlossen
    24. Dezember: 08:00–14:00
    Notfalldienst 18:30–08:00 am Folgetag: 30., 31. Dezember
    1. Januar: zusätzlich von der Vornacht her bis 07:00 geöffnet

    """

  lines = this_year.days().map(day => {
    date = this_year.date(day)
    open = match (date.month, date.day, this_year.weekday(day)) {
      (1, 1, _) => "00:00-07:00"
      (12, 24, _) => "08:00-14:00"
      (12, 30, _) => "08:00-12:00 18:30-24:00"
      (12, 31, _) => "00:00-12:00 13:30-24:00"
      (7 | 8, _, :sat) | (_, _, :sun) => "closed"
      (_, _, :sat) => "08:00-16:00"
      (_, _, :thu) => "08:00-12:00"
      else => "08:00-12:00 13:30-18:30"
    }

    "{date} {open}\n"
  })

  with_empty_disk(() => {
    write_file("in/phrases/de.csv", example_file("phrases/de.csv"))
    expect run_command("expand in --year 2027 --language de", input: printed)
      == CommandResult { stdout: lines.join("") + "2028-01-01 00:00-08:00\n" }
  })
}
