P2
# A new drawing for frame 5, with a wider tail.
9 5
1
0 0 0 0 0 0 0 0 0
0 0 0 0 0 0 0 0 0
0 0 1 1 0 1 1 0 0
0 1 1 1 1 1 1 1 0
1 1 0 1 1 1 0 1 1
