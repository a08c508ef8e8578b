// The warning of a year with no holidays.

import server/scenarios { CommandResult, run_command }
import ../main {
  Rows, build_command, chur, guide_command, no_holidays_warning, pharmacy_a, show_command,
  with_example, with_rows,
}

test "a year without holidays gets a warning" with scenarios {
  with_example(() => {
    expect run_command("build in --year 2028 --out site")
      == CommandResult { stderr: "opening-hours: warning: no pharmacy has a holiday in 2028\n" }
  })
}

test "a guide for Christmas warns if the holidays are last year's" with scenarios {
  with_rows(Rows {}, () => {
    expect run_command("guide in chur --date 2028-12-25 --language de") == CommandResult {
      stdout: """
        00:00–08:00 Keine erreichbare Apotheke ist offen.
        08:00–18:30 Apotheke A · Gasse 1 · Chur · 081 000 00 01
        18:30–24:00 Keine erreichbare Apotheke ist offen.

        """,
      stderr: no_holidays_warning("2028"),
    }
  })
}

test "show warns if the year's only holiday is where there's no pharmacy" with scenarios {
  with_rows(Rows { holidays: ["2026-12-25,CH", "2027-06-29,TI"] }, () => {
    expect run_command(show_command) == CommandResult {
      stdout: "Montag–Samstag 08:00–18:30\nSonntag geschlossen\n",
      stderr: no_holidays_warning("2027"),
    }
  })
}

test "each command that reads the holidays warns once, just if no pharmacy has one" with scenarios {
  date = each("2026-12-31", "2027-01-01", "2027-12-31", "2028-01-01")
  place = each("CH", "chur", "TI", "lugano", "VS", "sion", "ZH")
  has_holiday = date.starts_with("2027") and place is "CH" | "chur" | "TI" | "lugano"
  rows = Rows {
    towns: [chur, "lugano,TI,Lugano,,,,", "sion,VS,Sion,,,,"],
    pharmacies: [pharmacy_a, "b,lugano,B,,"],
    hours: ["a,daily,08:00-18:30,,", "b,daily,08:00-18:30,,"],
    holidays: ["{date},{place}"],
    travel: ["chur,sion,200"],
  }

  with_rows(rows, () => {
    for command in [build_command, show_command, guide_command] {
      result = run_command(command)
      expect result.exit_code == 0
      expect result.stderr == if has_holiday { "" } else { no_holidays_warning("2027") }
    }
  })
}

test "a show or a guide that fails gives no warning" with scenarios {
  with_rows(Rows {}, () => {
    command = each("show in x --year 2028", "guide in x --date 2028-12-25")
    result = run_command("{command} --language de")
    expect result.exit_code == 1 and not result.stderr.contains("warning")
  })
}
