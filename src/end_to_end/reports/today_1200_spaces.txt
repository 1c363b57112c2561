Best placement: Cutting [0] Sanding [0] Finishing
Output: 1.000000 carts a period
Left unused: 1 space, which would add no output
Today's placement: 600+600, 1.000000 carts a period
Gain from moving: none
Today's placement can't be kept: it has 1200 spaces, and the room holds 1
Best repair improvement: none adds output

Each station's time, with the best placement
Station    Working  Broken  Blocked  Starved
Cutting    100.00%   0.00%    0.00%    0.00%
Sanding    100.00%   0.00%    0.00%    0.00%
Finishing  100.00%   0.00%    0.00%    0.00%

If one station's repairs took 10.00% less time, with the best placement
Station    Restart  Improved    Output       Gain
Cutting    100.00%   100.00%  1.000000  +0.000000
Sanding    100.00%   100.00%  1.000000  +0.000000
Finishing  100.00%   100.00%  1.000000  +0.000000

Every placement of 1 space, best first
Spaces    Output  Mean blocked  Mean starved
0+1     1.000000         0.00%         0.00%
1+0     1.000000         0.00%         0.00%

The best placement of each number of spaces, from none to 1
Spaces    Output  Mean blocked  Mean starved
0+0     1.000000         0.00%         0.00%
0+1     1.000000         0.00%         0.00%
