start: 6 m
route: 10 m
time: 37 s
handover: 1 s
fill: 2 s
pour: 3 s
person: Ana, loaded 1 m/s, empty 2 m/s
