route: 10 m
time: 30 s
handover: 1 s
fill: 1 s
pour: 1 s
person: Ana, loaded 1 m/s, empty 1 m/s
person: Ben, loaded 2 m/s, empty 2 m/s
start: 10 m, 10 m
