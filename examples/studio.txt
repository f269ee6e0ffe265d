kiln scale=C,max_temp=1260,max_rate=300,max_cooling=200
controller steps=6,max_hold=99:59

managed from=20,to=700,rate=240
managed from=700,to=1100,rate=160
managed from=1100,to=1230,rate=50
managed from=1230,to=900,rate=180

free days=mon-fri,from=18:00,to=23:00
free days=sat-sun,from=7:00,to=23:30
