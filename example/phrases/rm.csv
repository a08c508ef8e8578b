phrase,text
mon,glindesdi
tue,mardi
wed,mesemna
thu,gievgia
fri,venderdi
sat,sonda
sun,dumengia
daily,mintga di
weekday_range,{from}–{to}
jan,da schaner
feb,da favrer
mar,da mars
apr,d’avrigl
may,da matg
jun,da zercladur
jul,da fanadur
aug,d’avust
sep,da settember
oct,d’october
nov,da november
dec,da december
first_of_month,1.
day_of_month,{number}
day_range,{from}–{to}
date,{days} {month}
date_range,{from} fin {to}
time,{hour}:{minute}
closed,serrà
span,{from}–{to}
overnight,{from}–{to} il di suenter
opens_at,({days} a partir da las {time})
closes_at,({days} fin las {time})
no_morning,cun excepziun da {days} avantmezdi
no_afternoon,cun excepziun da {days} suentermezdi
clause,{days} {hours}
season,{dates}: {clauses}
holidays,firads ({dates}): {hours}
other_dates,{dates}: {hours}
duty,servetsch da pichet {hours}: {dates}
carried_over,{date}: er avert da la notg avant fin las {time}
language_name,Rumantsch
index_title,Apotecas {year}
town_title,{town}: apotecas {year}
all_towns,Tut ils lieus
legend,"Mintga lingia ha la precedenza envers las lingias avant per ils dis inditgads. Il servetsch da pichet vala supplementarmain. L’avantmezdi finescha cun la pausa da mezdi u, senza pausa, a las 12."
closed_days,Nua ir ils dis ch’igl è serrà
no_pharmacy,En quest lieu na datti nagina apoteca.
dates_heading,Datas
nearest_heading,Proxima apoteca averta
travel_time,a {minutes} min
other_times,Ad autras uras:
none_open,Nagina autra apoteca cuntanschibla n’è averta.
guide_title,"{town}: nua ir, ura per ura ({year})"
guide_note,"Decisiva è l’ura da Vossa arrivada. Per il servetsch da pichet, telefonai l’emprim."
on_duty,servetsch da pichet
all_shut,Nagina apoteca cuntanschibla n’è averta.
