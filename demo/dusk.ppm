P3
# The background: a sunset behind hills.
48 27
31
5 6 16  5 6 16  5 6 16  5 6 16  5 6 16  5 6 16  5 6 16  5 6 16  5 6 16  5 6 16  5 6 16  5 6 16  5 6 16  5 6 16  5 6 16  5 6 16  5 6 16  5 6 16  5 6 16  5 6 16  5 6 16  5 6 16  5 6 16  5 6 16  5 6 16  5 6 16  5 6 16  5 6 16  5 6 16  5 6 16  5 6 16  5 6 16  5 6 16  5 6 16  5 6 16  5 6 16  5 6 16  5 6 16  5 6 16  5 6 16  5 6 16  5 6 16  5 6 16  5 6 16  5 6 16  5 6 16  5 6 16  5 6 16
6 6 16  6 6 16  6 6 16  6 6 16  6 6 16  6 6 16  6 6 16  6 6 16  6 6 16  6 6 16  6 6 16  6 6 16  6 6 16  6 6 16  6 6 16  6 6 16  6 6 16  6 6 16  6 6 16  6 6 16  6 6 16  6 6 16  6 6 16  6 6 16  6 6 16  6 6 16  6 6 16  6 6 16  6 6 16  6 6 16  6 6 16  6 6 16  6 6 16  6 6 16  6 6 16  6 6 16  6 6 16  6 6 16  6 6 16  6 6 16  6 6 16  6 6 16  6 6 16  6 6 16  6 6 16  6 6 16  6 6 16  6 6 16
7 6 15  7 6 15  7 6 15  7 6 15  7 6 15  7 6 15  7 6 15  7 6 15  7 6 15  7 6 15  7 6 15  7 6 15  7 6 15  7 6 15  7 6 15  7 6 15  7 6 15  7 6 15  7 6 15  7 6 15  7 6 15  7 6 15  7 6 15  7 6 15  7 6 15  7 6 15  7 6 15  7 6 15  7 6 15  7 6 15  7 6 15  7 6 15  7 6 15  7 6 15  7 6 15  7 6 15  7 6 15  7 6 15  7 6 15  7 6 15  7 6 15  7 6 15  7 6 15  7 6 15  7 6 15  7 6 15  7 6 15  7 6 15
9 6 15  9 6 15  9 6 15  9 6 15  9 6 15  9 6 15  9 6 15  9 6 15  9 6 15  9 6 15  9 6 15  9 6 15  9 6 15  9 6 15  9 6 15  9 6 15  9 6 15  9 6 15  9 6 15  9 6 15  9 6 15  9 6 15  9 6 15  9 6 15  9 6 15  9 6 15  9 6 15  9 6 15  9 6 15  9 6 15  9 6 15  9 6 15  9 6 15  9 6 15  9 6 15  9 6 15  9 6 15  9 6 15  9 6 15  9 6 15  9 6 15  9 6 15  9 6 15  9 6 15  9 6 15  9 6 15  9 6 15  9 6 15
10 6 15  10 6 15  10 6 15  10 6 15  10 6 15  10 6 15  10 6 15  10 6 15  10 6 15  10 6 15  10 6 15  10 6 15  10 6 15  10 6 15  10 6 15  10 6 15  10 6 15  10 6 15  10 6 15  10 6 15  10 6 15  10 6 15  10 6 15  10 6 15  10 6 15  10 6 15  10 6 15  10 6 15  10 6 15  10 6 15  10 6 15  10 6 15  10 6 15  10 6 15  10 6 15  10 6 15  10 6 15  10 6 15  10 6 15  10 6 15  10 6 15  10 6 15  10 6 15  10 6 15  10 6 15  10 6 15  10 6 15  10 6 15
11 7 15  11 7 15  11 7 15  11 7 15  11 7 15  11 7 15  11 7 15  11 7 15  11 7 15  11 7 15  11 7 15  11 7 15  11 7 15  11 7 15  11 7 15  11 7 15  11 7 15  11 7 15  11 7 15  11 7 15  11 7 15  11 7 15  11 7 15  11 7 15  11 7 15  11 7 15  11 7 15  11 7 15  11 7 15  11 7 15  11 7 15  11 7 15  11 7 15  11 7 15  11 7 15  11 7 15  11 7 15  11 7 15  11 7 15  11 7 15  11 7 15  11 7 15  11 7 15  11 7 15  11 7 15  11 7 15  11 7 15  11 7 15
12 7 14  12 7 14  12 7 14  12 7 14  12 7 14  12 7 14  12 7 14  12 7 14  12 7 14  12 7 14  12 7 14  12 7 14  12 7 14  12 7 14  12 7 14  12 7 14  12 7 14  12 7 14  12 7 14  12 7 14  12 7 14  12 7 14  12 7 14  12 7 14  12 7 14  12 7 14  12 7 14  12 7 14  12 7 14  12 7 14  12 7 14  12 7 14  12 7 14  12 7 14  12 7 14  12 7 14  12 7 14  12 7 14  12 7 14  12 7 14  12 7 14  12 7 14  12 7 14  12 7 14  12 7 14  12 7 14  12 7 14  12 7 14
13 7 14  13 7 14  13 7 14  13 7 14  13 7 14  13 7 14  13 7 14  13 7 14  13 7 14  13 7 14  13 7 14  13 7 14  13 7 14  13 7 14  13 7 14  13 7 14  13 7 14  13 7 14  13 7 14  13 7 14  13 7 14  13 7 14  13 7 14  13 7 14  13 7 14  13 7 14  13 7 14  13 7 14  13 7 14  13 7 14  13 7 14  13 7 14  13 7 14  13 7 14  13 7 14  13 7 14  13 7 14  13 7 14  13 7 14  13 7 14  13 7 14  13 7 14  13 7 14  13 7 14  13 7 14  13 7 14  13 7 14  13 7 14
14 7 14  14 7 14  14 7 14  14 7 14  14 7 14  14 7 14  14 7 14  14 7 14  14 7 14  14 7 14  14 7 14  14 7 14  14 7 14  14 7 14  14 7 14  14 7 14  14 7 14  14 7 14  14 7 14  14 7 14  14 7 14  14 7 14  14 7 14  14 7 14  14 7 14  14 7 14  14 7 14  14 7 14  14 7 14  14 7 14  14 7 14  14 7 14  14 7 14  14 7 14  14 7 14  14 7 14  14 7 14  14 7 14  14 7 14  14 7 14  14 7 14  14 7 14  14 7 14  14 7 14  14 7 14  14 7 14  14 7 14  14 7 14
16 8 14  16 8 14  16 8 14  16 8 14  16 8 14  16 8 14  16 8 14  16 8 14  16 8 14  16 8 14  16 8 14  16 8 14  16 8 14  16 8 14  16 8 14  16 8 14  16 8 14  16 8 14  16 8 14  16 8 14  16 8 14  16 8 14  16 8 14  16 8 14  16 8 14  16 8 14  16 8 14  16 8 14  16 8 14  16 8 14  16 8 14  16 8 14  16 8 14  16 8 14  16 8 14  16 8 14  16 8 14  16 8 14  16 8 14  16 8 14  16 8 14  16 8 14  16 8 14  16 8 14  16 8 14  16 8 14  16 8 14  16 8 14
17 8 13  17 8 13  17 8 13  17 8 13  17 8 13  17 8 13  17 8 13  17 8 13  17 8 13  17 8 13  17 8 13  17 8 13  17 8 13  17 8 13  17 8 13  17 8 13  17 8 13  17 8 13  17 8 13  17 8 13  17 8 13  17 8 13  17 8 13  17 8 13  17 8 13  17 8 13  17 8 13  17 8 13  17 8 13  17 8 13  17 8 13  17 8 13  17 8 13  17 8 13  17 8 13  17 8 13  17 8 13  17 8 13  17 8 13  17 8 13  17 8 13  17 8 13  17 8 13  17 8 13  17 8 13  17 8 13  17 8 13  17 8 13
18 8 13  18 8 13  18 8 13  18 8 13  18 8 13  18 8 13  18 8 13  18 8 13  18 8 13  18 8 13  18 8 13  18 8 13  18 8 13  18 8 13  18 8 13  18 8 13  18 8 13  18 8 13  18 8 13  18 8 13  18 8 13  18 8 13  18 8 13  18 8 13  18 8 13  18 8 13  18 8 13  18 8 13  18 8 13  18 8 13  18 8 13  18 8 13  18 8 13  18 8 13  18 8 13  18 8 13  18 8 13  18 8 13  18 8 13  18 8 13  18 8 13  18 8 13  18 8 13  18 8 13  18 8 13  18 8 13  18 8 13  18 8 13
19 9 13  19 9 13  19 9 13  19 9 13  19 9 13  19 9 13  19 9 13  19 9 13  19 9 13  19 9 13  19 9 13  19 9 13  19 9 13  19 9 13  19 9 13  19 9 13  19 9 13  19 9 13  19 9 13  19 9 13  19 9 13  19 9 13  19 9 13  19 9 13  19 9 13  19 9 13  19 9 13  19 9 13  19 9 13  19 9 13  19 9 13  19 9 13  19 9 13  19 9 13  19 9 13  19 9 13  19 9 13  19 9 13  19 9 13  19 9 13  19 9 13  19 9 13  19 9 13  19 9 13  19 9 13  19 9 13  19 9 13  19 9 13
20 9 12  20 9 12  20 9 12  20 9 12  20 9 12  20 9 12  20 9 12  20 9 12  20 9 12  20 9 12  20 9 12  20 9 12  20 9 12  20 9 12  20 9 12  20 9 12  20 9 12  20 9 12  20 9 12  20 9 12  20 9 12  20 9 12  20 9 12  20 9 12  20 9 12  20 9 12  20 9 12  20 9 12  20 9 12  20 9 12  20 9 12  20 9 12  20 9 12  20 9 12  20 9 12  20 9 12  20 9 12  20 9 12  20 9 12  20 9 12  20 9 12  20 9 12  20 9 12  20 9 12  20 9 12  20 9 12  20 9 12  20 9 12
22 10 12  22 10 12  22 10 12  22 10 12  22 10 12  22 10 12  22 10 12  22 10 12  22 10 12  22 10 12  22 10 12  22 10 12  22 10 12  22 10 12  22 10 12  22 10 12  22 10 12  22 10 12  22 10 12  22 10 12  22 10 12  22 10 12  22 10 12  22 10 12  22 10 12  22 10 12  22 10 12  22 10 12  22 10 12  22 10 12  22 10 12  22 10 12  22 10 12  22 10 12  22 10 12  22 10 12  22 10 12  22 10 12  22 10 12  22 10 12  22 10 12  22 10 12  22 10 12  22 10 12  22 10 12  22 10 12  22 10 12  22 10 12
23 11 12  23 11 12  23 11 12  23 11 12  23 11 12  23 11 12  23 11 12  23 11 12  23 11 12  23 11 12  23 11 12  23 11 12  23 11 12  23 11 12  23 11 12  23 11 12  23 11 12  23 11 12  23 11 12  23 11 12  23 11 12  23 11 12  23 11 12  23 11 12  23 11 12  23 11 12  23 11 12  23 11 12  23 11 12  23 11 12  23 11 12  23 11 12  23 11 12  23 11 12  31 29 18  31 29 18  31 29 18  23 11 12  23 11 12  23 11 12  23 11 12  23 11 12  23 11 12  23 11 12  23 11 12  23 11 12  23 11 12  23 11 12
24 11 12  24 11 12  24 11 12  24 11 12  24 11 12  24 11 12  24 11 12  24 11 12  24 11 12  24 11 12  24 11 12  24 11 12  24 11 12  24 11 12  24 11 12  24 11 12  24 11 12  24 11 12  24 11 12  24 11 12  24 11 12  24 11 12  24 11 12  24 11 12  24 11 12  24 11 12  24 11 12  24 11 12  24 11 12  24 11 12  24 11 12  24 11 12  31 29 18  31 29 18  31 29 18  31 29 18  31 29 18  31 29 18  31 29 18  24 11 12  24 11 12  24 11 12  24 11 12  24 11 12  24 11 12  24 11 12  24 11 12  24 11 12
25 12 11  25 12 11  25 12 11  25 12 11  25 12 11  25 12 11  25 12 11  25 12 11  25 12 11  25 12 11  25 12 11  25 12 11  25 12 11  25 12 11  25 12 11  25 12 11  25 12 11  25 12 11  25 12 11  25 12 11  25 12 11  25 12 11  25 12 11  25 12 11  25 12 11  25 12 11  25 12 11  25 12 11  25 12 11  25 12 11  25 12 11  25 12 11  31 29 18  31 29 18  31 29 18  31 29 18  31 29 18  31 29 18  31 29 18  25 12 11  25 12 11  25 12 11  25 12 11  25 12 11  25 12 11  25 12 11  25 12 11  25 12 11
26 13 11  26 13 11  26 13 11  26 13 11  26 13 11  26 13 11  26 13 11  26 13 11  26 13 11  26 13 11  26 13 11  26 13 11  26 13 11  26 13 11  26 13 11  26 13 11  26 13 11  26 13 11  26 13 11  26 13 11  26 13 11  26 13 11  26 13 11  26 13 11  26 13 11  26 13 11  26 13 11  26 13 11  26 13 11  26 13 11  26 13 11  31 29 18  31 29 18  31 29 18  31 29 18  31 29 18  31 29 18  31 29 18  31 29 18  31 29 18  26 13 11  26 13 11  26 13 11  26 13 11  26 13 11  26 13 11  26 13 11  26 13 11
27 13 11  27 13 11  27 13 11  27 13 11  27 13 11  27 13 11  27 13 11  27 13 11  27 13 11  27 13 11  27 13 11  27 13 11  27 13 11  27 13 11  27 13 11  27 13 11  27 13 11  27 13 11  27 13 11  27 13 11  27 13 11  27 13 11  27 13 11  27 13 11  27 13 11  27 13 11  27 13 11  27 13 11  27 13 11  27 13 11  27 13 11  31 29 18  31 29 18  31 29 18  31 29 18  31 29 18  31 29 18  31 29 18  31 29 18  31 29 18  27 13 11  27 13 11  27 13 11  27 13 11  27 13 11  27 13 11  27 13 11  27 13 11
29 14 11  29 14 11  29 14 11  29 14 11  29 14 11  29 14 11  29 14 11  29 14 11  29 14 11  29 14 11  29 14 11  29 14 11  29 14 11  29 14 11  29 14 11  29 14 11  29 14 11  29 14 11  29 14 11  29 14 11  29 14 11  29 14 11  29 14 11  29 14 11  29 14 11  29 14 11  29 14 11  29 14 11  29 14 11  29 14 11  29 14 11  31 29 18  31 29 18  31 29 18  31 29 18  31 29 18  31 29 18  31 29 18  31 29 18  31 29 18  29 14 11  29 14 11  29 14 11  29 14 11  29 14 11  29 14 11  29 14 11  29 14 11
30 15 10  30 15 10  30 15 10  30 15 10  30 15 10  30 15 10  30 15 10  30 15 10  30 15 10  30 15 10  30 15 10  30 15 10  30 15 10  30 15 10  30 15 10  30 15 10  2 4 7  2 4 7  2 4 7  2 4 7  2 4 7  2 4 7  2 4 7  2 4 7  2 4 7  2 4 7  2 4 7  2 4 7  2 4 7  30 15 10  30 15 10  30 15 10  31 29 18  31 29 18  31 29 18  31 29 18  31 29 18  31 29 18  31 29 18  30 15 10  30 15 10  30 15 10  30 15 10  30 15 10  30 15 10  30 15 10  30 15 10  30 15 10
31 16 10  31 16 10  31 16 10  31 16 10  31 16 10  31 16 10  31 16 10  31 16 10  31 16 10  31 16 10  31 16 10  31 16 10  31 16 10  2 4 7  2 4 7  2 4 7  2 4 7  2 4 7  2 4 7  2 4 7  2 4 7  2 4 7  2 4 7  2 4 7  2 4 7  2 4 7  2 4 7  2 4 7  2 4 7  2 4 7  2 4 7  2 4 7  31 29 18  31 29 18  31 29 18  31 29 18  31 29 18  31 29 18  31 29 18  31 16 10  31 16 10  31 16 10  31 16 10  31 16 10  31 16 10  31 16 10  31 16 10  31 16 10
31 17 10  31 17 10  31 17 10  31 17 10  31 17 10  31 17 10  31 17 10  31 17 10  31 17 10  31 17 10  2 4 7  2 4 7  2 4 7  2 4 7  2 4 7  2 4 7  2 4 7  2 4 7  2 4 7  2 4 7  2 4 7  2 4 7  2 4 7  2 4 7  2 4 7  2 4 7  2 4 7  2 4 7  2 4 7  2 4 7  2 4 7  2 4 7  2 4 7  2 4 7  2 4 7  31 29 18  31 29 18  31 17 10  31 17 10  31 17 10  31 17 10  31 17 10  31 17 10  31 17 10  31 17 10  31 17 10  31 17 10  31 17 10
2 4 7  2 4 7  2 4 7  2 4 7  2 4 7  2 4 7  2 4 7  2 4 7  2 4 7  2 4 7  2 4 7  2 4 7  2 4 7  2 4 7  2 4 7  2 4 7  2 4 7  2 4 7  2 4 7  2 4 7  2 4 7  2 4 7  2 4 7  2 4 7  2 4 7  2 4 7  2 4 7  2 4 7  2 4 7  2 4 7  2 4 7  2 4 7  2 4 7  2 4 7  2 4 7  2 4 7  2 4 7  2 4 7  2 4 7  2 4 7  2 4 7  2 4 7  2 4 7  2 4 7  2 4 7  2 4 7  2 4 7  2 4 7
2 4 7  2 4 7  2 4 7  2 4 7  2 4 7  2 4 7  2 4 7  2 4 7  2 4 7  2 4 7  2 4 7  2 4 7  2 4 7  2 4 7  2 4 7  2 4 7  2 4 7  2 4 7  2 4 7  2 4 7  2 4 7  2 4 7  2 4 7  2 4 7  2 4 7  2 4 7  2 4 7  2 4 7  2 4 7  2 4 7  2 4 7  2 4 7  2 4 7  2 4 7  2 4 7  2 4 7  2 4 7  2 4 7  2 4 7  2 4 7  2 4 7  2 4 7  2 4 7  2 4 7  2 4 7  2 4 7  2 4 7  2 4 7
2 4 7  2 4 7  2 4 7  2 4 7  2 4 7  2 4 7  2 4 7  2 4 7  2 4 7  2 4 7  2 4 7  2 4 7  2 4 7  2 4 7  2 4 7  2 4 7  2 4 7  2 4 7  2 4 7  2 4 7  2 4 7  2 4 7  2 4 7  2 4 7  2 4 7  2 4 7  2 4 7  2 4 7  2 4 7  2 4 7  2 4 7  2 4 7  2 4 7  2 4 7  2 4 7  2 4 7  2 4 7  2 4 7  2 4 7  2 4 7  2 4 7  2 4 7  2 4 7  2 4 7  2 4 7  2 4 7  2 4 7  2 4 7
