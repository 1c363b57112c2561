Best placement: Cut; trim [1] Sand [0] Finish
Output: 0.757402 carts a period
Best repair improvement: Sand, +0.018231 carts a period

Each station's time, with the best placement
Station    Working  Broken  Blocked  Starved
Cut; trim   75.74%   6.06%   18.20%    0.00%
Sand        75.74%  18.94%    0.71%    4.62%
Finish      75.74%   0.76%    0.00%   23.50%

If one station's repairs took 12.50% less time, with the best placement
Station    Restart  Improved    Output       Gain
Cut; trim   25.00%    28.57%  0.762962  +0.005559
Sand        20.00%    22.86%  0.775633  +0.018231
Finish     100.00%   100.00%  0.757402  +0.000000

Every placement of 1 space, best first
Spaces    Output  Mean blocked  Mean starved
1+0     0.757402         6.30%         9.37%
0+1     0.752709         6.26%         9.94%

The best placement of each number of spaces, from none to 1
Spaces    Output  Mean blocked  Mean starved
0+0     0.748049         6.64%        10.08%
1+0     0.757402         6.30%         9.37%
