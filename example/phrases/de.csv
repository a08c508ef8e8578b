phrase,text
mon,Montag
tue,Dienstag
wed,Mittwoch
thu,Donnerstag
fri,Freitag
sat,Samstag
sun,Sonntag
daily,täglich
weekday_range,{from}–{to}
jan,Januar
feb,Februar
mar,März
apr,April
may,Mai
jun,Juni
jul,Juli
aug,August
sep,September
oct,Oktober
nov,November
dec,Dezember
first_of_month,1.
day_of_month,{number}.
day_range,{from}–{to}
date,{days} {month}
date_range,{from} bis {to}
time,{hour}:{minute}
closed,geschlossen
span,{from}–{to}
overnight,{from}–{to} am Folgetag
opens_at,({days} ab {time})
closes_at,({days} bis {time})
no_morning,ausser {days} vormittags
no_afternoon,ausser {days} nachmittags
clause,{days} {hours}
season,{dates}: {clauses}
holidays,Feiertage ({dates}): {hours}
other_dates,{dates}: {hours}
duty,Notfalldienst {hours}: {dates}
carried_over,{date}: zusätzlich von der Vornacht her bis {time} geöffnet
language_name,Deutsch
index_title,Apotheken {year}
town_title,{town}: Apotheken {year}
all_towns,Alle Orte
legend,"Eine spätere Zeile geht an den genannten Tagen vor. Der Notfalldienst gilt zusätzlich. Der Vormittag endet mit der Mittagspause, ohne Pause um 12 Uhr."
closed_days,Ausweichapotheken an geschlossenen Tagen
no_pharmacy,In diesem Ort gibt es keine Apotheke.
dates_heading,Daten
nearest_heading,Nächste offene Apotheke
travel_time,{minutes} Min. entfernt
other_times,Zu anderen Zeiten:
none_open,Keine andere erreichbare Apotheke ist offen.
guide_title,{town}: Wohin zu welcher Zeit ({year})
guide_note,Es zählt die Zeit Ihrer Ankunft. Rufen Sie beim Notfalldienst zuerst an.
on_duty,Notfalldienst
all_shut,Keine erreichbare Apotheke ist offen.
