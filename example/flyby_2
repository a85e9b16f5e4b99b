1: 1 2 3 4 5 6 7 11 12 13
