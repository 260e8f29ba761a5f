P2
# The bird's matte at frame 3.
9 5
1
0 0 0 0 0 0 0 0 0
0 0 0 0 0 0 0 0 0
1 1 1 1 0 1 1 1 1
0 0 0 1 1 1 0 0 0
0 0 0 0 1 0 0 0 0
