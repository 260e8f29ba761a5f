P2
# The bird's matte at frame 5.
9 5
1
0 0 0 0 0 0 0 0 0
0 0 0 0 0 0 0 0 0
0 0 1 1 0 1 1 0 0
0 1 1 1 1 1 1 1 0
1 1 0 0 1 0 0 1 1
