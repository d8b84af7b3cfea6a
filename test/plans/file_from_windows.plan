# Saved on Windows
lineup: cleo, BEN, Ana
Route: 40m   # to the tank
time: 1.5 h
handover: 1.5 s
fill: 2 s

slow: stairs, 10 m to 20 m, 60%
slow: mud, 15 m to 25 m, 30%
person: Ana, loaded 1.1 m/s, empty 1.6 m/s
person: Ben, loaded 0.5 m/s, empty 1.3 m/s
person: Cleo, loaded 1.6 m/s, empty 1.9 m/s
change: 65 min, Cleo, loaded 1.2 m/s, empty 1.7 m/s
lineup: Cleo, Ben, Ana
