from,to,minutes
chur,domat,9
domat,ilanz,26
ilanz,disentis,33
domat,thusis,17
thusis,bellinzona,70
disentis,bellinzona,85
