import ./fixtures { phrases_of, row, this_year, village_timetable }
import ./phrases { Language }
import ./timetable { Timetable }

fn printed(timetable: Timetable, language: Language) -> Text {
  phrases = phrases_of(language)
  Writer { phrases, year: this_year }.schedule(schedule.condense(timetable, this_year)).join("\n")
}

test "every kind of line, in German" {
  expect printed(village_timetable(), :de) == """
    Montag–Freitag 08:00–12:00, 13:30–18:30 ausser Donnerstag nachmittags
    Samstag 08:00–16:00
    Sonntag geschlossen
    1. Juli bis 31. August: Samstag geschlossen
    Feiertage (1. Januar, 6., 17. Mai): geschlossen
    24. Dezember: 08:00–14:00
    Notfalldienst 18:30–08:00 am Folgetag: 1., 2., 11.–17. Januar, 28. Juni bis 4. Juli
    1. Januar: zusätzlich von der Vornacht her bis 08:00 geöffnet
    """
}

test "every kind of line, in French" {
  expect printed(village_timetable(), :fr) == """
    du lundi au vendredi 08h00–12h00, 13h30–18h30 sauf jeudi après-midi
    samedi 08h00–16h00
    dimanche fermé
    du 1er juillet au 31 août : samedi fermé
    jours fériés (1er janvier, 6, 17 mai) : fermé
    24 décembre : 08h00–14h00
    service de garde 18h30–08h00 le lendemain : 1er, 2, 11–17 janvier, du 28 juin au 4 juillet
    1er janvier : aussi ouvert depuis la veille jusqu’à 08h00
    """
}

test "several exceptions, in Italian" {
  timetable = Timetable {
    rows: [
      row("mon", "14:00-18:30"),
      row("tue wed sat", "08:00-12:00 14:00-18:30"),
      row("thu", "08:00-12:00 14:00-21:00"),
      row("fri", "09:00-12:00 14:00-18:30"),
    ],
  }

  expect printed(timetable, :it) == """
    da lunedì a sabato 08.00–12.00, 14.00–18.30 (giovedì fino alle 21.00) (venerdì dalle 09.00) tranne lunedì mattina
    domenica chiuso
    """
}

test "a pharmacy that never closes, in Romansh" {
  expect printed(Timetable { rows: [row("daily", "00:00-24:00")] }, :rm) == "mintga di 00:00–24:00"
}

test "a season's long days are cut short by the clock, in each language" {
  timetable = Timetable {
    rows: [
      row("daily", "08:00-18:00"),
      row("mon", "12:00-24:00", "2027-07-01..2027-08-31"),
      row("tue-sat", "00:00-24:00", "2027-07-01..2027-08-31"),
      row("sun", "00:00-12:00", "2027-07-01..2027-08-31"),
    ],
  }

  expect Language.all.map(language => copy printed(timetable, language).lines()[1]) == [
    "1. Juli bis 31. August: täglich 00:00–24:00 (Montag ab 12:00) (Sonntag bis 12:00)",
    "du 1er juillet au 31 août : tous les jours 00h00–24h00 (lundi dès 12h00) (dimanche jusqu’à 12h00)",
    "1° luglio – 31 agosto: tutti i giorni 00.00–24.00 (lunedì dalle 12.00) (domenica fino alle 12.00)",
    "1. da fanadur fin 31 d’avust: mintga di 00:00–24:00 (glindesdi a partir da las 12:00) (dumengia fin las 12:00)",
  ]
}
