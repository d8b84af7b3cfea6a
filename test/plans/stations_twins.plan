route: 10 m
time: 2 min
handover: 1 s
fill: 1 s
pour: 1 s
person: Ana, loaded 1 m/s, empty 1 m/s
person: Ben, loaded 1 m/s, empty 1 m/s
stations: 2 m
stations: even
