Best placement: Cắt [0] Chà nhám [0] Sơn
Output: 0.714286 carts a period
Left unused: 1 space, which would add no output
Best repair improvement: Chà nhám, +0.119048 carts a period

Each station's time, with the best placement
Station   Working  Broken  Blocked  Starved
Cắt        71.43%   0.00%   28.57%    0.00%
Chà nhám   71.43%  28.57%    0.00%    0.00%
Sơn        71.43%   0.00%    0.00%   28.57%

If one station's repairs took 50.00% less time, with the best placement
Station   Restart  Improved    Output       Gain
Cắt       100.00%   100.00%  0.714286  +0.000000
Chà nhám   25.00%    50.00%  0.833333  +0.119048
Sơn       100.00%   100.00%  0.714286  +0.000000

Every placement of 1 space, best first
Spaces    Output  Mean blocked  Mean starved
0+1     0.714286         9.52%         9.52%
1+0     0.714286         9.52%         9.52%

The best placement of each number of spaces, from none to 1
Spaces    Output  Mean blocked  Mean starved
0+0     0.714286         9.52%         9.52%
0+1     0.714286         9.52%         9.52%
