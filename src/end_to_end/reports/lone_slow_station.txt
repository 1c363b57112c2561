Best placement: Cutting [0] Sanding [0] Finishing
Output: 0.500000 carts a period
Left unused: 1 space, which would add no output
Best repair improvement: none adds output
Best speed improvement: Sanding, +0.055556 carts a period
Bottleneck: Sanding, 0.500000 carts a period on its own

Each station's time, with the best placement
Station    Working  Broken  Blocked  Starved
Cutting     50.00%   0.00%   50.00%    0.00%
Sanding    100.00%   0.00%    0.00%    0.00%
Finishing   50.00%   0.00%    0.00%   50.00%

If one station's repairs took 10.00% less time, with the best placement
Station    Restart  Improved    Output       Gain
Cutting    100.00%   100.00%  0.500000  +0.000000
Sanding    100.00%   100.00%  0.500000  +0.000000
Finishing  100.00%   100.00%  0.500000  +0.000000

If one station's carts took 10.00% less time, with the best placement
Station      Speed  Improved    Output       Gain
Cutting    100.00%   100.00%  0.500000  +0.000000
Sanding     50.00%    55.56%  0.555556  +0.055556
Finishing  100.00%   100.00%  0.500000  +0.000000

Every placement of 1 space, best first
Spaces    Output  Mean blocked  Mean starved
0+1     0.500000        16.67%        16.67%
1+0     0.500000        16.67%        16.67%

The best placement of each number of spaces, from none to 1
Spaces    Output  Mean blocked  Mean starved
0+0     0.500000        16.67%        16.67%
0+1     0.500000        16.67%        16.67%

Exact fractions
Output = 1/2
Bottleneck output = 1/2
Cutting working = 1/2
Cutting broken = 0
Cutting blocked = 1/2
Cutting starved = 0
Output with Cutting improved = 1/2
Output with Cutting faster = 1/2
Sanding working = 1
Sanding broken = 0
Sanding blocked = 0
Sanding starved = 0
Output with Sanding improved = 1/2
Output with Sanding faster = 5/9
Finishing working = 1/2
Finishing broken = 0
Finishing blocked = 0
Finishing starved = 1/2
Output with Finishing improved = 1/2
Output with Finishing faster = 1/2
0+1 output = 1/2
0+1 mean blocked = 1/6
0+1 mean starved = 1/6
1+0 output = 1/2
1+0 mean blocked = 1/6
1+0 mean starved = 1/6
0+0 output = 1/2
0+0 mean blocked = 1/6
0+0 mean starved = 1/6
