// Which dates a town's page lists as closed, and where it sends a reader.

import server/scenarios { CommandResult, read_file, run_command }
import ../fixtures { day_of, phrases_of, this_year }
import ../main { Rows, build_command, chur, pharmacy_a, with_rows }
import ../reading
import ../year { Day }

// The dates and the advice in each row of the closed days on Chur's German page.
fn closed_days_in_chur() -> List<(List<Day>, Text)> {
  page = read_file("site/2027/de/towns/chur.html") else panic("it was built")
  page.lines().filter_map(line => {
    (dates, advice) = (try line.strip_prefix("<tr><td>")).cut_text("</td><td>")
    days = reading.dates(dates, phrases_of(:de), this_year) else panic("a page's dates can be read")
    (days, copy try (try advice).strip_suffix("</td></tr>"))
  })
}

fn sundays() -> List<Day> {
  this_year.days().filter(day => this_year.weekday(day) == :sun)
}

test "a Sunday is a closed day unless a duty lasts past 09:00" with scenarios {
  rows = Rows {
    towns: [chur, "ilanz,GR,Ilanz,,,,"],
    pharmacies: [pharmacy_a, "b,ilanz,B,,"],
    hours: ["a,mon-sat,08:00-18:30,,", "b,daily,09:00-18:00,,"],
    duty: [
      "a,18:30-08:00,2027-01-11,2027-01-17",
      "a,18:00-18:00,2027-01-23,",
      "a,18:30-09:00,2027-01-30,",
    ],
    travel: ["chur,ilanz,30"],
  }

  with_rows(rows, () => {
    expect run_command(build_command) == CommandResult {}

    [(days, advice)] = closed_days_in_chur() else panic("each date has the same advice")
    expect days.has(day_of("01-17")) and days.has(day_of("01-31"))
    expect days == (sundays().filter(day => day != day_of("01-24")) + [day_of("12-25")]).sorted()
    expect advice
      == "<p><a href='./ilanz.html#b'>B</a>, Ilanz (30 Min. entfernt)"
        + "<br><span class='hours'>09:00–18:00</span></p>"
  })
}

test "a pharmacy that opens at 17:00 is closed that day, and isn't its own alternative"
    with scenarios {
  with_rows(Rows { hours: ["a,mon-sat holiday,08:00-18:30,,", "a,sun,17:00-22:00,,"] }, () => {
    expect run_command(build_command) == CommandResult {
      stderr: "opening-hours: warning: on some dates, no open pharmacy can be reached from chur\n",
    }

    expect closed_days_in_chur()
      == [(sundays(), "<p>Keine andere erreichbare Apotheke ist offen.</p>")]
  })
}
