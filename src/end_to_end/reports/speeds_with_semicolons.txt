Best placement: Cutting [1] Sanding [2] Finishing
Output: 0.630355 carts a period
Best repair improvement: Sanding, +0.028981 carts a period
Best speed improvement: Sanding, +0.041215 carts a period
Bottleneck: Sanding, 0.711111 carts a period on its own

Each station's time, with the best placement
Station    Working  Broken  Blocked  Starved
Cutting     70.04%   5.60%   24.36%    0.00%
Sanding     78.79%   9.85%    6.02%    5.34%
Finishing   84.05%   1.40%    0.00%   14.55%

If one station's repairs took 50.00% less time, with the best placement
Station    Restart  Improved    Output       Gain
Cutting     25.00%    50.00%  0.645712  +0.015357
Sanding     40.00%    80.00%  0.659337  +0.028981
Finishing   60.00%   100.00%  0.633022  +0.002667

If one station's carts took 12.50% less time, with the best placement
Station     Speed  Improved    Output       Gain
Cutting    90.00%   100.00%  0.640105  +0.009749
Sanding    80.00%    91.43%  0.671570  +0.041215
Finishing  75.00%    85.71%  0.658457  +0.028102

Every placement of 3 spaces, best first
Spaces    Output  Mean blocked  Mean starved
1+2     0.630355        10.13%         6.63%
2+1     0.619562        11.79%         6.39%
0+3     0.617373         9.56%         8.91%
3+0     0.581100        15.61%         7.65%

The best placement of each number of spaces, from none to 3
Spaces    Output  Mean blocked  Mean starved
0+0     0.544340        16.32%        11.80%
0+1     0.588269        12.25%        10.06%
1+1     0.610917        11.95%         7.37%
1+2     0.630355        10.13%         6.63%
