phrase,text
mon,lunedì
tue,martedì
wed,mercoledì
thu,giovedì
fri,venerdì
sat,sabato
sun,domenica
daily,tutti i giorni
weekday_range,da {from} a {to}
jan,gennaio
feb,febbraio
mar,marzo
apr,aprile
may,maggio
jun,giugno
jul,luglio
aug,agosto
sep,settembre
oct,ottobre
nov,novembre
dec,dicembre
first_of_month,1°
day_of_month,{number}
day_range,{from}–{to}
date,{days} {month}
date_range,{from} – {to}
time,{hour}.{minute}
closed,chiuso
span,{from}–{to}
overnight,{from}–{to} del giorno dopo
opens_at,({days} dalle {time})
closes_at,({days} fino alle {time})
no_morning,tranne {days} mattina
no_afternoon,tranne {days} pomeriggio
clause,{days} {hours}
season,{dates}: {clauses}
holidays,giorni festivi ({dates}): {hours}
other_dates,{dates}: {hours}
duty,servizio di turno {hours}: {dates}
carried_over,{date}: aperto anche dalla notte precedente fino alle {time}
language_name,Italiano
index_title,Farmacie {year}
town_title,{town}: farmacie {year}
all_towns,Tutte le località
legend,"Ogni riga prevale sulle precedenti nei giorni indicati. Il servizio di turno si aggiunge. La mattina finisce con la pausa di mezzogiorno o, senza pausa, alle 12."
closed_days,Dove andare nei giorni di chiusura
no_pharmacy,In questa località non ci sono farmacie.
dates_heading,Date
nearest_heading,Farmacia aperta più vicina
travel_time,a {minutes} min
other_times,In altri orari:
none_open,Nessun’altra farmacia raggiungibile è aperta.
guide_title,"{town}: dove andare, ora per ora ({year})"
guide_note,"Conta l’ora del vostro arrivo. Per il servizio di turno, telefonate prima."
on_duty,servizio di turno
all_shut,Nessuna farmacia raggiungibile è aperta.
