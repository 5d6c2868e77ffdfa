# NUMBER POINT POINT...
100 1 2 3 4
101 1 5 99 3
