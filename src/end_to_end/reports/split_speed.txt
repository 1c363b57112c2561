Best placement: Cutting [1] Sanding [0] Finishing
Output: 0.593464 carts a period
Best repair improvement: Sanding, +0.008559 carts a period
Best speed improvement: Cutting, +0.047331 carts a period
Bottleneck: Cutting, 0.694444 carts a period on its own

Each station's time, with the best placement
Station    Working  Broken  Blocked  Starved
Cutting     79.13%   6.33%   14.54%    0.00%
Sanding     59.35%  14.84%    5.25%   20.56%
Finishing   59.35%   5.93%    0.00%   34.72%

If one station's repairs took 10.00% less time, with the best placement
Station    Restart  Improved    Output       Gain
Cutting     25.00%    27.78%  0.597122  +0.003659
Sanding     20.00%    22.22%  0.602023  +0.008559
Finishing   30.00%    33.33%  0.596699  +0.003235

If one station's carts took 10.00% less time, with the best placement
Station      Speed  Improved    Output       Gain
Cutting     75.00%    83.33%  0.640794  +0.047331
Sanding    100.00%   100.00%  0.593464  +0.000000
Finishing  100.00%   100.00%  0.593464  +0.000000

Every placement of 1 space, best first
Spaces    Output  Mean blocked  Mean starved
1+0     0.593464         6.60%        18.43%
0+1     0.579292         6.59%        20.23%

The best placement of each number of spaces, from none to 1
Spaces    Output  Mean blocked  Mean starved
0+0     0.568811         7.67%        20.47%
1+0     0.593464         6.60%        18.43%
