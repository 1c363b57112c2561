Best placement: A [0] B [0] C
Output: 0.800000 carts a period
Today's placement: 0+1, 0.800000 carts a period
Gain from moving: none
Today's placement can't be kept: it has 1 space, and the room holds 0
Best repair improvement: B, +0.016327 carts a period

Each station's time, with the best placement
Station  Working  Broken  Blocked  Starved
A         80.00%   0.00%   20.00%    0.00%
B         80.00%  20.00%    0.00%    0.00%
C         80.00%   0.00%    0.00%   20.00%

If one station's repairs took 10.00% less time, with the best placement
Station  Restart  Improved    Output       Gain
A        100.00%   100.00%  0.800000  +0.000000
B         20.00%    22.22%  0.816327  +0.016327
C        100.00%   100.00%  0.800000  +0.000000

Every placement of 0 spaces, best first
Spaces    Output  Mean blocked  Mean starved
0+0     0.800000         6.67%         6.67%

The best placement of each number of spaces, from none to 0
Spaces    Output  Mean blocked  Mean starved
0+0     0.800000         6.67%         6.67%
