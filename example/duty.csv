pharmacy,hours,from,to
plessur,18:30-08:00,2026-12-28,2027-01-03
rein,18:30-08:00,2027-01-11,2027-01-16
viamala,18:30-08:00,2027-02-22,2027-02-28
rein,18:30-08:00,2027-06-28,2027-07-04
castelli,08:00-08:00,2027-08-01,
plessur,18:30-08:00,2027-12-27,2028-01-02
