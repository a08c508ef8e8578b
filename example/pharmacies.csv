id,town,name,address,phone
calanda,chur,Calanda-Apotheke,Beispielgasse 1,081 000 00 01
plessur,chur,Plessur Apotheke & Drogerie,Musterplatz 7,081 000 00 02
rein,ilanz,Apoteca dil Rein,Via d’Exempel 3,081 000 00 03
oberalp,disentis,Apoteca Oberalp,Via d’Exempel 12,081 000 00 04
viamala,thusis,Viamala-Apotheke,Musterstrasse 20,081 000 00 05
castelli,bellinzona,Farmacia dei Tre Castelli,Via Esempio 5,091 000 00 06
