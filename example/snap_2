1: 1 2 3 4 5 6 7 8
2: 20 21 22
