P2
# A matte.
13 4
1
0 0 0 0 1 1 1 1 0 0 0 0 0
0 0 1 1 1 1 1 1 1 1 0 0 0
0 1 1 1 1 1 1 1 1 1 1 1 0
1 1 1 1 1 1 1 1 1 1 1 1 1
