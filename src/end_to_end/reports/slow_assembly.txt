Best placement: Cutting [0] Sanding [2] Assembly [0] Finishing
Output: 0.560913 carts a period
Best repair improvement: Sanding, +0.006900 carts a period
Best speed improvement: Assembly, +0.044449 carts a period
Bottleneck: Assembly, 0.653595 carts a period on its own

Each station's time, with the best placement
Station    Working  Broken  Blocked  Starved
Cutting     56.09%   4.49%   39.42%    0.00%
Sanding     56.09%  14.02%   25.54%    4.35%
Assembly    84.14%   1.68%    4.73%    9.45%
Finishing   56.09%   5.61%    0.00%   38.30%

If one station's repairs took 10.00% less time, with the best placement
Station    Restart  Improved    Output       Gain
Cutting     25.00%    27.78%  0.562954  +0.002042
Sanding     20.00%    22.22%  0.567813  +0.006900
Assembly    50.00%    55.56%  0.561793  +0.000880
Finishing   30.00%    33.33%  0.563859  +0.002946

If one station's carts took 10.00% less time, with the best placement
Station      Speed  Improved    Output       Gain
Cutting    100.00%   100.00%  0.560913  +0.000000
Sanding    100.00%   100.00%  0.560913  +0.000000
Assembly    66.67%    74.07%  0.605362  +0.044449
Finishing  100.00%   100.00%  0.560913  +0.000000

Every placement of 2 spaces, best first
Spaces    Output  Mean blocked  Mean starved
0+2+0   0.560913        17.42%        13.02%
0+1+1   0.555217        17.29%        13.87%
1+1+0   0.550769        18.36%        13.34%
1+0+1   0.540264        18.52%        14.48%
0+0+2   0.539020        17.97%        15.20%
2+0+0   0.535166        19.50%        14.14%

The best placement of each number of spaces, from none to 2
Spaces    Output  Mean blocked  Mean starved
0+0+0   0.524221        19.53%        15.46%
0+1+0   0.545651        18.30%        14.04%
0+2+0   0.560913        17.42%        13.02%
