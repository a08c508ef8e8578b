pharmacy,days,hours,from,to
calanda,mon-thu,08:00-18:30,,
calanda,fri,08:00-20:00,,
calanda,sat,08:00-17:00,,
calanda,sun holiday,10:00-12:00,,
plessur,mon,13:30-18:30,,
plessur,tue-fri,08:00-12:15 13:30-18:30,,
plessur,sat,08:00-16:00,,
plessur,daily,08:00-14:00,2027-12-24,
rein,mon-wed fri,08:00-12:00 13:30-18:30,,
rein,thu,08:00-12:00,,
rein,sat,08:00-16:00,,
rein,sat,closed,2027-07-01,2027-08-31
oberalp,mon-fri,08:30-12:00 14:00-18:00,,
oberalp,sat,08:30-17:00,2026-12-19,2027-04-04
oberalp,sun,16:00-18:00,2026-12-19,2027-04-04
oberalp,sat,08:30-17:00,2027-12-18,2028-04-02
oberalp,sun,16:00-18:00,2027-12-18,2028-04-02
oberalp,daily,closed,2027-11-08,2027-11-21
viamala,mon-fri,08:00-12:00 13:30-18:30,,
viamala,sat,08:00-12:00,,
castelli,mon-sat,08:00-19:00,,
