id,canton,name,de,fr,it,rm
chur,GR,Chur,,Coire,Coira,Cuira
domat,GR,Domat/Ems,,,,Domat
ilanz,GR,Ilanz,,,,Glion
disentis,GR,Disentis,,,,Mustér
thusis,GR,Thusis,,,Tosana,Tusaun
bellinzona,TI,Bellinzona,,Bellinzone,,Blinzuna
