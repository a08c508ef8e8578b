// What `show` prints, and what `expand` makes of it.

import server/scenarios { CommandResult, run_command }
import ../main { Rows, show_command, with_example, with_rows }
import ../phrases { Language }

test "show prints a schedule" with scenarios {
  with_example(() => {
    expect run_command("show in calanda --year 2027 --language rm").stdout == """
      glindesdi–gievgia 08:00–18:30
      venderdi 08:00–20:00
      sonda 08:00–17:00
      dumengia 10:00–12:00
      firads (1. da schaner, 26, 29 da mars, 6, 17 da matg, 25 da december): 10:00–12:00

      """
  })
}

// What `show` prints in German for these rows of hours.csv.
fn expect_shown(rows: List<Text>, lines: [Str]) {
  with_rows(Rows { hours: rows }, () => {
    expect run_command(show_command) == CommandResult { stdout: "{lines.join("\n")}\n" }
  })
}

test "an afternoon doesn't hide an evening" with scenarios {
  expect_shown(
    ["a,mon-sat holiday,00:00-24:00,,", "a,sun,00:00-12:00,,"],
    ["täglich 00:00–24:00 (Sonntag bis 12:00)"],
  )
}

test "a morning may begin at 06:00, but an afternoon can't end at 19:01" with scenarios {
  expect_shown(
    ["a,mon,12:00-19:01,,", "a,tue wed fri,06:00-19:01,,", "a,thu,06:00-12:00,,"],
    [
      "Montag–Freitag 06:00–19:01 (Donnerstag bis 12:00) ausser Montag vormittags",
      "Samstag, Sonntag geschlossen",
    ],
  )
}

test "an afternoon may end at 19:00, but a morning can't begin at 05:59" with scenarios {
  expect_shown(
    ["a,tue,12:00-19:00,,", "a,mon wed fri,05:59-19:00,,", "a,thu,05:59-12:00,,"],
    [
      "Montag–Freitag 05:59–19:00 (Dienstag ab 12:00) ausser Donnerstag nachmittags",
      "Samstag, Sonntag geschlossen",
    ],
  )
}

test "a row of a few days with the summer's hours leaves both seasons their lines" with scenarios {
  (period, dates) =
    each(("2027-12-24,", "24. Dezember"), ("2027-11-02,2027-11-04", "2.–4. November"))
  rows = Rows {
    hours: [
      "a,mon-fri,08:00-18:30,,",
      "a,mon-fri,08:00-19:00,2027-10-01,2028-04-10",
      "a,mon-fri,08:00-12:00,2027-07-01,2027-08-31",
      "a,{each("daily", "mon-fri")},08:00-12:00,{period}",
    ],
    holidays: ["2027-12-25,CH", "2027-01-01,CH"],
  }

  with_rows(rows, () => {
    expect run_command(show_command) == CommandResult {
      stdout: """
        Montag–Freitag 08:00–18:30
        Samstag, Sonntag geschlossen
        1. Juli bis 31. August: Montag–Freitag 08:00–12:00
        1. Oktober bis 31. Dezember: Montag–Freitag 08:00–19:00
        Feiertage (1. Januar): geschlossen
        {dates}: 08:00–12:00

        """,
    }
  })
}

test "what show prints expands to the same minutes in every language" with scenarios {
  with_example(() => {
    expansions = Language.all.map(language => {
      options = "--year 2027 --language {language.name}"
      run_command(
        "expand in {options}",
        input: run_command("show in plessur {options}").stdout,
      ).stdout
    })

    expect expansions.all(each => each == expansions[0])

    lines = expansions[0].lines()
    expect lines.size == 366
    expect lines[0] == "2027-01-01 00:00-08:00 18:30-24:00"
    expect lines[3] == "2027-01-04 00:00-08:00 13:30-18:30"
    expect lines[9] == "2027-01-10 closed"
    expect lines[364] == "2027-12-31 00:00-12:15 13:30-24:00"
    expect lines[365] == "2028-01-01 00:00-08:00"
  })
}
