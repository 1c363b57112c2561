Best placement: Cutting [2] Sanding [0] Finishing
Output: 0.800000 carts a period
Left unused: 1 space, which would add no output
Today's placement: 2+0, 0.800000 carts a period
Gain from moving: none, so keep today's placement
Best repair improvement: Sanding, +0.016327 carts a period

Each station's time, with the best placement
Station    Working  Broken  Blocked  Starved
Cutting     80.00%   0.00%   20.00%    0.00%
Sanding     80.00%  20.00%    0.00%    0.00%
Finishing   80.00%   0.00%    0.00%   20.00%

If one station's repairs took 10.00% less time, with the best placement
Station    Restart  Improved    Output       Gain
Cutting    100.00%   100.00%  0.800000  +0.000000
Sanding     20.00%    22.22%  0.816327  +0.016327
Finishing  100.00%   100.00%  0.800000  +0.000000

Every placement of 3 spaces, best first
Spaces    Output  Mean blocked  Mean starved
0+3     0.800000         6.67%         6.67%
1+2     0.800000         6.67%         6.67%
2+1     0.800000         6.67%         6.67%
3+0     0.800000         6.67%         6.67%

The best placement of each number of spaces, from none to 3
Spaces    Output  Mean blocked  Mean starved
0+0     0.800000         6.67%         6.67%
0+1     0.800000         6.67%         6.67%
0+2     0.800000         6.67%         6.67%
0+3     0.800000         6.67%         6.67%
