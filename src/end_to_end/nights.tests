// How far past midnight a guide's last stretch runs on.

import server/scenarios { read_file, run_command }
import ../main { Rows, build_command, chur, expect_guide, pharmacy_a, with_rows }

// Domat has no pharmacy, and is 9 minutes from Chur.
const two_towns = Rows { towns: [chur, "domat,GR,Domat/Ems,,,,Domat"], travel: ["chur,domat,9"] }

test "a night runs on until the door shuts" with scenarios {
  with_rows(Rows { ..two_towns, duty: ["a,18:30-07:00,2027-03-09,"] }, () => {
    expect_guide(
      "domat --date 2027-03-09 --language de",
      """
        00:00–08:00 Keine erreichbare Apotheke ist offen.
        08:00–18:30 Apotheke A · Gasse 1 · Chur (9 Min. entfernt) · 081 000 00 01
        18:30–07:00 am Folgetag Apotheke A · Gasse 1 · Chur (9 Min. entfernt) · 081 000 00 01 · Notfalldienst

        """,
    )
  })
}

test "a night's duty ends where the regular hours begin" with scenarios {
  with_rows(Rows { duty: ["a,18:30-09:00,2027-03-09,"] }, () => {
    expect_guide(
      "chur --date 2027-03-09 --language fr",
      """
        00h00–08h00 Aucune pharmacie accessible n’est ouverte.
        08h00–18h30 Apotheke A · Gasse 1 · Coire · 081 000 00 01
        18h30–08h00 le lendemain Apotheke A · Gasse 1 · Coire · 081 000 00 01 · service de garde

        """,
    )
  })
}

test "a regular night ends where a duty takes over" with scenarios {
  rows = Rows { ..two_towns, hours: ["a,fri,17:00-02:00,,"], duty: ["a,02:00-06:00,2027-03-13,"] }
  with_rows(rows, () => {
    expect_guide(
      "domat --date 2027-03-12 --language it",
      """
        00.00–17.00 Nessuna farmacia raggiungibile è aperta.
        17.00–02.00 del giorno dopo Apotheke A · Gasse 1 · Coira (a 9 min) · 081 000 00 01

        """,
    )
  })
}

test "a weekend's duty is told 24 hours at a time, and on both dates" with scenarios {
  rows = Rows {
    ..two_towns,
    duty: ["a,18:30-08:00,2027-03-13,2027-03-14", "a,08:00-18:30,2027-03-14,"],
  }

  with_rows(rows, () => {
    expect_guide(
      "domat --date 2027-03-13 --language rm",
      """
        00:00–08:00 Nagina apoteca cuntanschibla n’è averta.
        08:00–18:30 Apotheke A · Gasse 1 · Cuira (a 9 min) · 081 000 00 01
        18:30–18:30 il di suenter Apotheke A · Gasse 1 · Cuira (a 9 min) · 081 000 00 01 · servetsch da pichet

        """,
    )
    expect_guide(
      "domat --date 2027-03-14 --language de",
      "00:00–24:00 Apotheke A · Gasse 1 · Chur (9 Min. entfernt) · 081 000 00 01 · Notfalldienst\n",
    )
  })
}

test "a stretch whose mark changes at midnight ends there" with scenarios {
  rows = Rows { hours: ["a,mon-sat,08:00-24:00,,"], duty: ["a,00:00-06:00,2027-03-10,"] }
  with_rows(rows, () => {
    expect_guide(
      "chur --date 2027-03-09 --language de",
      """
        00:00–08:00 Keine erreichbare Apotheke ist offen.
        08:00–24:00 Apotheke A · Gasse 1 · Chur · 081 000 00 01

        """,
    )
  })
}

test "a night runs on into a duty that begins on the next date" with scenarios {
  with_rows(Rows { duty: ["a,20:00-24:00,2027-03-09,", "a,00:00-00:30,2027-03-10,"] }, () => {
    expect_guide(
      "chur --date 2027-03-09 --language de",
      """
        00:00–08:00 Keine erreichbare Apotheke ist offen.
        08:00–18:30 Apotheke A · Gasse 1 · Chur · 081 000 00 01
        18:30–20:00 Keine erreichbare Apotheke ist offen.
        20:00–00:30 am Folgetag Apotheke A · Gasse 1 · Chur · 081 000 00 01 · Notfalldienst

        """,
    )
  })
}

test "the next year's hours and duty neither end nor lengthen the last night" with scenarios {
  with_rows(Rows { duty: ["a,18:30-09:00,2027-12-31,", "a,09:00-12:00,2028-01-01,"] }, () => {
    expect_guide(
      "chur --date 2027-12-31 --language de",
      """
        00:00–08:00 Keine erreichbare Apotheke ist offen.
        08:00–18:30 Apotheke A · Gasse 1 · Chur · 081 000 00 01
        18:30–09:00 am Folgetag Apotheke A · Gasse 1 · Chur · 081 000 00 01 · Notfalldienst

        """,
    )
  })
}

test "a night ends when a nearer pharmacy opens" with scenarios {
  rows = Rows {
    ..two_towns,
    pharmacies: [pharmacy_a, "b,domat,Apotheke B,,"],
    hours: ["b,wed,07:00-12:00,,"],
    duty: ["a,18:30-08:00,2027-03-09,"],
  }

  with_rows(rows, () => {
    expect_guide(
      "domat --date 2027-03-09 --language de",
      """
        00:00–18:30 Keine erreichbare Apotheke ist offen.
        18:30–07:00 am Folgetag Apotheke A · Gasse 1 · Chur (9 Min. entfernt) · 081 000 00 01 · Notfalldienst

        """,
    )
  })
}

test "a night elsewhere ends at the very minute at which the town's own pharmacy opens"
    with scenarios {
  rows = Rows {
    ..two_towns,
    pharmacies: [pharmacy_a, "b,domat,Apotheke B,,081 000 00 02"],
    hours: ["a,mon-sat,08:00-18:30,,", "b,tue wed,07:15-12:00,,"],
    duty: ["a,18:30-08:00,2027-03-09,"],
  }

  with_rows(rows, () => {
    expect_guide(
      "domat --date 2027-03-09 --language it",
      """
        00.00–07.15 Nessuna farmacia raggiungibile è aperta.
        07.15–12.00 Apotheke B · Domat/Ems · 081 000 00 02
        12.00–18.30 Apotheke A · Gasse 1 · Coira (a 9 min) · 081 000 00 01
        18.30–07.15 del giorno dopo Apotheke A · Gasse 1 · Coira (a 9 min) · 081 000 00 01 · servizio di turno

        """,
    )
  })
}

test "dates share a guide on a page only if their nights end at the same time" with scenarios {
  rows = Rows {
    ..two_towns,
    duty: ["a,18:30-07:00,2027-03-09,", "a,18:30-08:00,2027-03-16,", "a,18:30-07:00,2027-03-23,"],
  }

  with_rows(rows, () => {
    expect run_command(build_command).exit_code == 0
    page = read_file("site/2027/de/guides/chur.html") else panic("it was built")
    for (dates, end) in [("9., 23. März", "07:00"), ("16. März", "08:00")] {
      section = page.cut_text("<h2>{dates}</h2>").1?.cut_text("</section>").0
      expect section?.contains("<b>18:30–{end} am Folgetag</b>") == true
    }
  })
}
