phrase,text
mon,lundi
tue,mardi
wed,mercredi
thu,jeudi
fri,vendredi
sat,samedi
sun,dimanche
daily,tous les jours
weekday_range,du {from} au {to}
jan,janvier
feb,février
mar,mars
apr,avril
may,mai
jun,juin
jul,juillet
aug,août
sep,septembre
oct,octobre
nov,novembre
dec,décembre
first_of_month,1er
day_of_month,{number}
day_range,{from}–{to}
date,{days} {month}
date_range,du {from} au {to}
time,{hour}h{minute}
closed,fermé
span,{from}–{to}
overnight,{from}–{to} le lendemain
opens_at,({days} dès {time})
closes_at,({days} jusqu’à {time})
no_morning,sauf {days} matin
no_afternoon,sauf {days} après-midi
clause,{days} {hours}
season,{dates} : {clauses}
holidays,jours fériés ({dates}) : {hours}
other_dates,{dates} : {hours}
duty,service de garde {hours} : {dates}
carried_over,{date} : aussi ouvert depuis la veille jusqu’à {time}
language_name,Français
index_title,Pharmacies {year}
town_title,{town} : pharmacies {year}
all_towns,Toutes les localités
legend,"Chaque ligne l’emporte sur les précédentes pour les jours indiqués. Le service de garde s’y ajoute. Le matin finit à la pause de midi ou, sans pause, à 12 heures."
closed_days,Où aller les jours de fermeture
no_pharmacy,Cette localité n’a pas de pharmacie.
dates_heading,Dates
nearest_heading,Pharmacie ouverte la plus proche
travel_time,à {minutes} min
other_times,À d’autres heures :
none_open,Aucune autre pharmacie accessible n’est ouverte.
guide_title,"{town} : où aller, heure par heure ({year})"
guide_note,"L’heure qui compte est celle de votre arrivée. Pour le service de garde, téléphonez d’abord."
on_duty,service de garde
all_shut,Aucune pharmacie accessible n’est ouverte.
