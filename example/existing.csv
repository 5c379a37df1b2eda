101.2,100.8,100.0
100.6,100.0,99.4
100.0,99.3,98.7
