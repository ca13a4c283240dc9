name,region,town,age,hours,income
Ada,north,Ashby,34,38,41000
Ben,north,Ashby,36,,
Cleo,north,Ashby,33,40,
Dev,north,Elmton,17,12,6000
Esi,north,Elmton,15,,
Finn,north,Elmton,9,0,0
Gus,north,Elmton,41,40,45500
Hana,south,Oakley,58,20,27000
Ivo,,,60,,
Jo,south,Oakley,12,30,
Kit,south,Oakley,55,25,
