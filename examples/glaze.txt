# A cone 6 glaze, with a slow cool.
rate=60,target=100,hold=30
rate=140,target=400
rate=150,target=600
rate=160,target=1000
rate=120,target=1100
rate=60,target=1222,hold=10m,protected,attended
rate=150,target=1000
rate=140,target=900,hold=20
rate=60,target=760
