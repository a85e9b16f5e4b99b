1: 1 2 3 4 5
2: 6 7 8 9
