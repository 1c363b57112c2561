Best placement: Cutting [1] Sanding [1] Finishing
Output: 0.723254 carts a period
Best repair improvement: Sanding, +0.013120 carts a period
Best speed improvement: none adds output
Bottleneck: Sanding, 0.800000 carts a period on its own

Each station's time, with the best placement
Station    Working  Broken  Blocked  Starved
Cutting     72.33%   5.79%   21.89%    0.00%
Sanding     72.33%  18.08%    5.27%    4.32%
Finishing   72.33%   7.23%    0.00%   20.44%

If one station's repairs took 10.00% less time, with the best placement
Station    Restart  Improved    Output       Gain
Cutting     25.00%    27.78%  0.727208  +0.003954
Sanding     20.00%    22.22%  0.736375  +0.013120
Finishing   30.00%    33.33%  0.728197  +0.004943

If one station's carts took 10.00% less time, with the best placement
Station      Speed  Improved    Output       Gain
Cutting    100.00%   100.00%  0.723254  +0.000000
Sanding    100.00%   100.00%  0.723254  +0.000000
Finishing  100.00%   100.00%  0.723254  +0.000000

Every placement of 2 spaces, best first
Spaces    Output  Mean blocked  Mean starved
1+1     0.723254         9.05%         8.26%
0+2     0.723140         8.63%         8.69%
2+0     0.718537         9.76%         8.08%

The best placement of each number of spaces, from none to 2
Spaces    Output  Mean blocked  Mean starved
0+0     0.702800        10.27%         9.38%
0+1     0.714534         9.33%         8.98%
1+1     0.723254         9.05%         8.26%
