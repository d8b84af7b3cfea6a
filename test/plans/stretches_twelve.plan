route: 60 m
time: 30 min
handover: 1 s
fill: 2 s
pour: 1.5 s
person: Ana, loaded 1.1 m/s, empty 1.6 m/s
person: Ben, loaded 0.5 m/s, empty 1.3 m/s
person: Cleo, loaded 1.6 m/s, empty 1.9 m/s
slow: flight 1, 20 m to 23 m, 45%
slow: landing 1, 23 m to 26 m, 80%
slow: flight 2, 26 m to 29 m, 45%
slow: landing 2, 29 m to 32 m, 80%
slow: flight 3, 32 m to 35 m, 45%
slow: landing 3, 35 m to 38 m, 80%
slow: flight 4, 38 m to 41 m, 45%
slow: landing 4, 41 m to 44 m, 80%
slow: flight 5, 44 m to 47 m, 45%
slow: landing 5, 47 m to 50 m, 80%
slow: flight 6, 50 m to 53 m, 45%
slow: landing 6, 53 m to 56 m, 80%
