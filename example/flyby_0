1: 1 2 3 4 5 6 7 8
2: 11 12 13 14 15
