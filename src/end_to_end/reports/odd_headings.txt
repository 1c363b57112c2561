Best placement: Cutting [0] Sand�ing [1] Finishing
Output: 0.714534 carts a period
Best repair improvement: none adds output

Each station's time, with the best placement
Station    Working  Broken  Blocked  Starved
Cutting     71.45%   5.72%   22.83%    0.00%
Sand�ing    71.45%  17.86%    5.15%    5.54%
Finishing   71.45%   7.15%    0.00%   21.40%

If one station's repairs took 0.00% less time, with the best placement
Station    Restart  Improved    Output       Gain
Cutting     25.00%    25.00%  0.714534  +0.000000
Sand�ing    20.00%    20.00%  0.714534  +0.000000
Finishing   30.00%    30.00%  0.714534  +0.000000

Every placement of 1 space, best first
Spaces    Output  Mean blocked  Mean starved
0+1     0.714534         9.33%         8.98%
1+0     0.711799         9.98%         8.64%

The best placement of each number of spaces, from none to 1
Spaces    Output  Mean blocked  Mean starved
0+0     0.702800        10.27%         9.38%
0+1     0.714534         9.33%         8.98%
