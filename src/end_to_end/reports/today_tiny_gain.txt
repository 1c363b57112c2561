Best placement: Cutting [1] Sanding [0] Finishing
Output: 0.800000 carts a period
Today's placement: 0+1, 0.800000 carts a period
Gain from moving: +0.000000 carts a period
Best repair improvement: Sanding, +0.016327 carts a period

Each station's time, with the best placement
Station    Working  Broken  Blocked  Starved
Cutting     80.00%   0.00%   20.00%    0.00%
Sanding     80.00%  20.00%    0.00%    0.00%
Finishing   80.00%   0.00%    0.00%   20.00%

If one station's repairs took 10.00% less time, with the best placement
Station    Restart  Improved    Output       Gain
Cutting     50.00%    55.56%  0.800000  +0.000000
Sanding     20.00%    22.22%  0.816326  +0.016327
Finishing  100.00%   100.00%  0.800000  +0.000000

Every placement of 1 space, best first
Spaces    Output  Mean blocked  Mean starved
1+0     0.800000         6.67%         6.67%
0+1     0.800000         6.67%         6.67%

The best placement of each number of spaces, from none to 1
Spaces    Output  Mean blocked  Mean starved
0+0     0.800000         6.67%         6.67%
1+0     0.800000         6.67%         6.67%
