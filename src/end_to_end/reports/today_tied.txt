Best placement: Cutting [2] Sanding [1] Finishing
Output: 0.616980 carts a period
Today's placement: 2+1, 0.616980 carts a period
Gain from moving: none, so keep today's placement
Best repair improvement: Sanding, +0.009092 carts a period

Each station's time, with the best placement
Station    Working  Broken  Blocked  Starved
Cutting     61.70%  15.42%   22.88%    0.00%
Sanding     61.70%  15.42%   12.34%   10.54%
Finishing   61.70%  15.42%    0.00%   22.88%

If one station's repairs took 10.00% less time, with the best placement
Station    Restart  Improved    Output       Gain
Cutting     20.00%    22.22%  0.625571  +0.008591
Sanding     20.00%    22.22%  0.626071  +0.009092
Finishing   20.00%    22.22%  0.625883  +0.008904

Every placement of 3 spaces, best first
Spaces    Output  Mean blocked  Mean starved
1+2     0.616980        11.06%        11.82%
2+1     0.616980        11.74%        11.14%
0+3     0.613208        10.60%        12.75%
3+0     0.613208        12.67%        10.68%

The best placement of each number of spaces, from none to 3
Spaces    Output  Mean blocked  Mean starved
0+0     0.578228        13.80%        13.93%
0+1     0.592530        12.49%        13.45%
1+1     0.606089        12.07%        12.17%
1+2     0.616980        11.06%        11.82%
