date,place,note
2027-01-01,CH,New Year's Day
2027-01-06,TI,Epiphany
2027-03-19,TI,St Joseph's Day
2027-03-19,disentis,St Joseph's Day
2027-03-26,GR,Good Friday
2027-03-29,CH,Easter Monday
2027-05-01,TI,Labour Day
2027-05-06,CH,Ascension
2027-05-17,CH,Whit Monday
2027-05-27,TI,Corpus Christi
2027-05-27,disentis,Corpus Christi
2027-05-27,domat,Corpus Christi
2027-06-29,TI,St Peter and St Paul
2027-08-01,CH,National Day
2027-08-15,TI,Assumption
2027-11-01,TI,All Saints' Day
2027-11-01,disentis,All Saints' Day
2027-12-08,TI,Immaculate Conception
2027-12-25,CH,Christmas Day
2027-12-26,CH,St Stephen's Day
