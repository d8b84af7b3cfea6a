# Four volunteers carry water from a tap, up a flight of stairs, to a tank.
route: 30 m
slow: stairs, 12 m to 16 m, 50%

time: 10 min
handover: 1 s
fill: 2 s
pour: 1.5 s

person: Ana, loaded 1.1 m/s, empty 1.6 m/s
person: Ben, loaded 0.5 m/s, empty 1.3 m/s
person: Cleo, loaded 1.6 m/s, empty 1.9 m/s
person: Dev, loaded 0.8 m/s, empty 1.5 m/s
