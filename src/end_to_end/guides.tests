// What `guide` prints. Where a date's last stretch ends is in nights.tests.

import server/scenarios { CommandResult, run_command }
import ../main {
  Rows, chur, expect_guide, no_holidays_warning, pharmacy_a, with_example, with_rows,
}

test "a guide leads through a closed afternoon, and back for the night's duty" with scenarios {
  with_example(() => {
    expect_guide(
      "ilanz --date 2027-01-14 --language de",
      """
        00:00–08:00 Apoteca dil Rein · Via d’Exempel 3 · Ilanz · 081 000 00 03 · Notfalldienst
        08:00–12:00 Apoteca dil Rein · Via d’Exempel 3 · Ilanz · 081 000 00 03
        12:00–14:00 Calanda-Apotheke · Beispielgasse 1 · Chur (35 Min. entfernt) · 081 000 00 01
        14:00–18:00 Apoteca Oberalp · Via d’Exempel 12 · Disentis (33 Min. entfernt) · 081 000 00 04
        18:00–18:30 Calanda-Apotheke · Beispielgasse 1 · Chur (35 Min. entfernt) · 081 000 00 01
        18:30–08:00 am Folgetag Apoteca dil Rein · Via d’Exempel 3 · Ilanz · 081 000 00 03 · Notfalldienst

        """,
    )
  })
}

test "a town with no pharmacy has a guide too" with scenarios {
  with_example(() => {
    expect_guide(
      "domat --date 2027-01-01 --language fr",
      """
        00h00–08h00 Plessur Apotheke & Drogerie · Musterplatz 7 · Coire (à 9 min) · 081 000 00 02 · service de garde
        08h00–10h00 Aucune pharmacie accessible n’est ouverte.
        10h00–12h00 Calanda-Apotheke · Beispielgasse 1 · Coire (à 9 min) · 081 000 00 01
        12h00–18h30 Aucune pharmacie accessible n’est ouverte.
        18h30–08h00 le lendemain Plessur Apotheke & Drogerie · Musterplatz 7 · Coire (à 9 min) · 081 000 00 02 · service de garde

        """,
    )
  })
}

test "a guide follows the quickest chain there, and leaves out empty details" with scenarios {
  rows = Rows {
    towns: [
      chur,
      "masans,GR,Masans,,,,",
      "domat,GR,Domat/Ems,,,,Domat",
      "ilanz,GR,Ilanz,,,,Glion",
      "thusis,GR,Thusis,,,Tosana,Tusaun",
      "samnaun,GR,Samnaun,,,,Samignun",
    ],
    pharmacies: [
      "a,chur,Apoteca A,Via 1,",
      "b,masans,Apoteca B,Via 2,081 000 00 02",
      "c,ilanz,Apoteca C,,",
      "d,thusis,Apoteca D,Via 4,081 000 00 04",
      "e,samnaun,Apoteca E,Via 5,081 000 00 05",
    ],
    hours: [
      "a,mon-fri,08:00-18:00,,",
      "b,mon-fri,14:00-18:01,,",
      "c,daily,07:00-21:00,,",
      "d,daily,06:00-22:00,,",
      "e,daily,00:00-24:00,,",
    ],
    holidays: ["2027-12-25,CH", "2028-12-25,CH"],
    travel: [
      "chur,masans,0",
      "chur,domat,9",
      "domat,ilanz,26",
      "chur,ilanz,50",
      "chur,thusis,36",
      "thusis,chur,20",
    ],
  }

  with_rows(rows, () => {
    expect_guide(
      "chur --date 2028-02-29 --language rm",
      """
        00:00–06:00 Nagina apoteca cuntanschibla n’è averta.
        06:00–07:00 Apoteca D · Via 4 · Tusaun (a 36 min) · 081 000 00 04
        07:00–08:00 Apoteca C · Glion (a 35 min)
        08:00–14:00 Apoteca A · Via 1 · Cuira
        14:00–18:01 Apoteca B · Via 2 · Masans (a 0 min) · 081 000 00 02
        18:01–21:00 Apoteca C · Glion (a 35 min)
        21:00–22:00 Apoteca D · Via 4 · Tusaun (a 36 min) · 081 000 00 04
        22:00–24:00 Nagina apoteca cuntanschibla n’è averta.

        """,
    )
  })
}

test "a guide's tie goes to the door that stays open longest, past midnight too" with scenarios {
  rows = Rows {
    pharmacies: [
      pharmacy_a,
      "b,chur,Apotheke B,Gasse 2,081 000 00 02",
      "c,chur,Apotheke C,Gasse 3,081 000 00 03",
      "d,chur,Apotheke D,Gasse 4,081 000 00 04",
    ],
    hours: [
      "a,mon-fri,08:00-12:00 13:30-18:30,,",
      "b,mon-fri,10:00-18:30,,",
      "c,wed,18:00-09:00,,",
      "d,thu,08:00-12:00,,",
    ],
    duty: ["d,20:00-08:00,2027-03-10,"],
  }

  with_rows(rows, () => {
    expect_guide(
      "chur --date 2027-03-10 --language de",
      """
        00:00–08:00 Keine erreichbare Apotheke ist offen.
        08:00–10:00 Apotheke A · Gasse 1 · Chur · 081 000 00 01
        10:00–13:30 Apotheke B · Gasse 2 · Chur · 081 000 00 02
        13:30–18:00 Apotheke A · Gasse 1 · Chur · 081 000 00 01
        18:00–20:00 Apotheke C · Gasse 3 · Chur · 081 000 00 03
        20:00–08:00 am Folgetag Apotheke D · Gasse 4 · Chur · 081 000 00 04 · Notfalldienst

        """,
    )
  })
}

test "on the year's last date, a tie counts what's left of the night" with scenarios {
  rows = Rows {
    pharmacies: [pharmacy_a, "b,chur,Apotheke B,Gasse 2,081 000 00 02"],
    duty: ["a,18:30-08:00,2027-12-31,", "b,21:00-08:30,2027-12-31,"],
  }

  with_rows(rows, () => {
    expect_guide(
      "chur --date 2027-12-31 --language de",
      """
        00:00–08:00 Keine erreichbare Apotheke ist offen.
        08:00–18:30 Apotheke A · Gasse 1 · Chur · 081 000 00 01
        18:30–21:00 Apotheke A · Gasse 1 · Chur · 081 000 00 01 · Notfalldienst
        21:00–08:30 am Folgetag Apotheke B · Gasse 2 · Chur · 081 000 00 02 · Notfalldienst

        """,
    )
  })
}

test "only minutes that need a duty are marked, also in the night before the year" with scenarios {
  rows = Rows {
    pharmacies: ["a,chur,Apotheke A,,081 000 00 01"],
    hours: ["a,thu,08:00-02:00,,", "a,fri,08:00-12:00 13:30-18:30,,"],
    duty: ["a,18:30-08:00,2026-12-31,", "a,08:00-22:00,2027-01-01,"],
  }

  with_rows(rows, () => {
    expect_guide(
      "chur --date 2027-01-01 --language it",
      """
        00.00–02.00 Apotheke A · Coira · 081 000 00 01
        02.00–08.00 Apotheke A · Coira · 081 000 00 01 · servizio di turno
        08.00–12.00 Apotheke A · Coira · 081 000 00 01
        12.00–13.30 Apotheke A · Coira · 081 000 00 01 · servizio di turno
        13.30–18.30 Apotheke A · Coira · 081 000 00 01
        18.30–22.00 Apotheke A · Coira · 081 000 00 01 · servizio di turno
        22.00–24.00 Nessuna farmacia raggiungibile è aperta.

        """,
    )
  })
}

test "the first and the last date that there can be have a guide" with scenarios {
  with_rows(Rows { pharmacies: ["a,chur,A,,"], hours: ["a,daily,08:00-08:00,,"] }, () => {
    (date, year) = each(("0001-01-01", "1"), ("9999-12-31", "9999"), ("2028-12-31", "2028"))
    expect run_command("guide in chur --date {date} --language de")
      == CommandResult { stdout: "00:00–24:00 A · Chur\n", stderr: no_holidays_warning(year) }
  })
}
