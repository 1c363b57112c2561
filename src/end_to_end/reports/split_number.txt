Best placement: Cutting [2] Sanding [0] Finishing
Output: 0.047617 carts a period
Best repair improvement: Cutting, +0.005011 carts a period

Each station's time, with the best placement
Station    Working  Broken  Blocked  Starved
Cutting      4.76%  95.23%    0.00%    0.00%
Sanding      4.76%   1.19%    0.05%   94.00%
Finishing    4.76%   0.48%    0.00%   94.76%

If one station's repairs took 10.00% less time, with the best placement
Station    Restart  Improved    Output       Gain
Cutting      5.00%     5.56%  0.052629  +0.005011
Sanding     20.00%    22.22%  0.047618  +0.000001
Finishing   30.00%    33.33%  0.047617  +0.000000

Every placement of 2 spaces, best first
Spaces    Output  Mean blocked  Mean starved
2+0     0.047617         0.02%        62.92%
1+1     0.047606         0.01%        62.94%
0+2     0.047525         0.07%        62.94%

The best placement of each number of spaces, from none to 2
Spaces    Output  Mean blocked  Mean starved
0+0     0.047502         0.10%        62.93%
1+0     0.047605         0.03%        62.92%
2+0     0.047617         0.02%        62.92%
