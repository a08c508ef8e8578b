// Options, rows and phrases that stop a run, and the nearest ones that don't.

import server/scenarios { CommandResult, read_file, remove_file, run_command, write_file }
import ../main {
  Rows, build_command, edit_file, expect_guide, guide_command, show_command, with_example,
  with_rows,
}

test "a mistake exits with 1, and a missing file or a wrong option with 2" with scenarios {
  with_example(() => {
    options = "--year 2027 --language de"
    expect run_command("show in nobody {options}")
      == CommandResult { exit_code: 1, stderr: "opening-hours: pharmacies.csv has no id nobody\n" }
    expect run_command("expand in {options}", input: "immer offen") == CommandResult {
      exit_code: 1,
      stderr: "opening-hours: this isn't a line of a schedule: immer offen\n",
    }

    write_file("in/duty.csv", "pharmacy,hours,from,to\nrein,18:30-08:00,2027-03-02,2027-03-01\n")
    expect run_command("show in rein {options}") == CommandResult {
      exit_code: 1,
      stderr: "opening-hours: duty.csv, line 2: the period ends before it begins\n",
    }

    remove_file("in/duty.csv")
    expect run_command("show in rein {options}") == CommandResult {
      exit_code: 2,
      stderr: "opening-hours: in/duty.csv: no such file or folder\n",
    }

    expect run_command("show in rein --year 2027 --language en").exit_code == 2
    expect run_command("show in rein --year 0 --language de").exit_code == 2
  })
}

test "a guide exits with 1 for an unknown town, and with 2 for a date that doesn't exist"
    with scenarios {
  with_rows(Rows {}, () => {
    expect run_command("guide in davos --date 2027-03-10 --language de")
      == CommandResult { exit_code: 1, stderr: "opening-hours: towns.csv has no id davos\n" }

    date = each("2027-02-29", "2027-13-01", "0000-06-01", "10000-01-01", "14.1.2027")
    result = run_command("guide in chur --date {date} --language de")
    expect result.exit_code == 2 and result.stdout == "" and result.stderr.contains("--date")
  })
}

test "expand refuses a week that lacks a day" with scenarios {
  with_rows(Rows {}, () => {
    result =
      run_command("expand in --year 2027 --language de", input: "Montag–Samstag 08:00–18:30\n")
    expect result.exit_code == 1 and result.stdout == "" and result.stderr.contains("seven days")
  })
}

test "seasons that overlap on a weekday are refused, with both of their lines" with scenarios {
  rows = Rows {
    hours: [
      "a,mon-sat,08:00-18:30,,",
      "a,sat,08:00-12:00,2027-07-01,2027-08-31",
      "a,fri sat,closed,2027-08-15,2027-09-15",
    ],
  }

  with_rows(rows, () => {
    expect run_command(show_command) == CommandResult {
      exit_code: 1,
      stderr: "opening-hours: hours.csv, line 4: line 3 gives hours for some of the same days\n",
    }
  })
}

fn holiday_row_refusal(line: Int) -> CommandResult {
  message = "the period has no holiday in this pharmacy's town"
  CommandResult { exit_code: 1, stderr: "opening-hours: hours.csv, line {line}: {message}\n" }
}

test "a closure for a holiday that isn't one is refused" with scenarios {
  with_rows(Rows { hours: ["a,mon-sat,08:00-18:30,,", "a,holiday,closed,2027-12-24,"] }, () => {
    expect run_command(each(show_command, build_command)) == holiday_row_refusal(3)
  })
}

test "hours for another canton's holiday are refused, and the old pages stay" with scenarios {
  with_rows(Rows {}, () => {
    expect run_command(build_command).exit_code == 0
    before = read_file("site/2027/de/towns/chur.html")

    edited = Rows {
      hours: [
        "a,mon-sat,08:00-18:30,,",
        "a,holiday,10:00-12:00,2027-12-20,2027-12-31",
        "a,holiday,10:00-12:00,2027-06-01,2027-06-30",
      ],
      holidays: ["2027-12-25,CH", "2027-06-29,TI"],
    }

    edited.write("in")
    expect run_command(build_command) == holiday_row_refusal(4)
    expect read_file("site/2027/de/towns/chur.html") == before
  })
}

test "a guide refuses the rows that show does, for the date's year" with scenarios {
  with_rows(Rows { hours: ["a,mon-sat,08:00-18:30,,", "a,holiday,closed,2027-12-24,"] }, () => {
    expect run_command(guide_command) == holiday_row_refusal(3)
    expect run_command(guide_command.replace("2027", "2028")).exit_code == 0
  })
}

test "a holiday row is accepted if it has a holiday, or reaches into another year" with scenarios {
  rows = Rows {
    hours: [
      "a,mon-sat,08:00-18:30,,",
      "a,holiday,10:00-12:00,2027-12-20,2027-12-26",
      "a,holiday,closed,2027-12-30,2028-01-02",
      "a,holiday,closed,2028-04-17,",
    ],
  }

  with_rows(rows, () => {
    expect run_command(show_command) == CommandResult {
      stdout: "Montag–Samstag 08:00–18:30\nSonntag geschlossen\nFeiertage (25. Dezember): 10:00–12:00\n",
    }
  })
}

fn refused_at(file: Str, line: Int, cell: Str, expected: Str) -> CommandResult {
  message = "{file}, line {line}: hours is \"{cell}\", but has to be {expected}"
  CommandResult { exit_code: 1, stderr: "opening-hours: {message}\n" }
}

const night_advice =
  "written with a night as one opening, like 18:30-08:00, or else the morning first"

test "a Sunday from 00:00 to 00:00 is refused" with scenarios {
  with_rows(Rows { hours: ["a,mon-sat,08:00-18:30,,", "a,sun,00:00-00:00,,"] }, () => {
    expect run_command(each(guide_command, show_command, build_command))
      == refused_at("hours.csv", 3, "00:00-00:00", "00:00-24:00 for the whole day, or closed")
  })
}

test "a duty that's split at midnight is refused" with scenarios {
  night = "18:30-24:00 00:00-08:00"
  rows = Rows {
    duty: ["a,18:30-08:00,2027-03-05,", "a,18:30-08:00,2027-03-12,", "a,{night},2027-03-06,"],
  }

  with_rows(rows, () => {
    expect run_command(each(guide_command, show_command, build_command))
      == refused_at("duty.csv", 4, night, night_advice)
  })
}

test "a split night is refused even with another opening between its halves" with scenarios {
  open = "20:00-00:00 10:00-12:00 00:00-02:00"
  with_rows(Rows { hours: ["a,mon-sat,08:00-18:30,,", "a,sun,{open},,"] }, () => {
    expect run_command(show_command) == refused_at("hours.csv", 3, open, night_advice)
  })
}

test "hours that touch midnight are read if they can only mean one thing" with scenarios {
  rows = Rows {
    hours: ["a,mon-sat,08:00-18:30,,", "a,sun,10:00-12:00 20:00-00:00,,"],
    duty: [
      "a,00:00-08:00 18:30-24:00,2027-03-07,",
      "a,00:00-24:00,2027-03-14,",
      "a,08:00-08:00,2027-03-21,",
    ],
  }

  with_rows(rows, () => {
    expect_guide(
      "chur --date 2027-03-07 --language de",
      """
        00:00–08:00 Apotheke A · Gasse 1 · Chur · 081 000 00 01 · Notfalldienst
        08:00–10:00 Keine erreichbare Apotheke ist offen.
        10:00–12:00 Apotheke A · Gasse 1 · Chur · 081 000 00 01
        12:00–18:30 Keine erreichbare Apotheke ist offen.
        18:30–20:00 Apotheke A · Gasse 1 · Chur · 081 000 00 01 · Notfalldienst
        20:00–24:00 Apotheke A · Gasse 1 · Chur · 081 000 00 01

        """,
    )
  })
}

test "a guide prints nothing if any of its times would be misread" with scenarios {
  with_rows(Rows {}, () => {
    edit_file("phrases/de.csv", "geschlossen", "18:30–24:00")
    result = run_command(guide_command)
    expect result.exit_code == 1 and result.stdout == ""
    expect result.stderr.starts_with("opening-hours: phrases/de.csv: with these phrases")
  })
}
