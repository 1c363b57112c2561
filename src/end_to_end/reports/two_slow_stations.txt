Best placement: Cutting [0] Sanding [0] Finishing
Output: 0.375000 carts a period
Best repair improvement: none adds output
Best speed improvement: Cutting, +0.059783 carts a period
Bottleneck: Cutting, 0.500000 carts a period on its own

Each station's time, with the best placement
Station    Working  Broken  Blocked  Starved
Cutting     75.00%   0.00%   25.00%    0.00%
Sanding     37.50%   0.00%   25.00%   37.50%
Finishing   75.00%   0.00%    0.00%   25.00%

If one station's repairs took 10.00% less time, with the best placement
Station    Restart  Improved    Output       Gain
Cutting    100.00%   100.00%  0.375000  +0.000000
Sanding    100.00%   100.00%  0.375000  +0.000000
Finishing  100.00%   100.00%  0.375000  +0.000000

If one station's carts took 25.00% less time, with the best placement
Station      Speed  Improved    Output       Gain
Cutting     50.00%    66.67%  0.434783  +0.059783
Sanding    100.00%   100.00%  0.375000  +0.000000
Finishing   50.00%    66.67%  0.434783  +0.059783

Every placement of 0 spaces, best first
Spaces    Output  Mean blocked  Mean starved
0+0     0.375000        16.67%        20.83%

The best placement of each number of spaces, from none to 0
Spaces    Output  Mean blocked  Mean starved
0+0     0.375000        16.67%        20.83%

Exact fractions
Output = 3/8
Bottleneck output = 1/2
Cutting working = 3/4
Cutting broken = 0
Cutting blocked = 1/4
Cutting starved = 0
Output with Cutting improved = 3/8
Output with Cutting faster = 10/23
Sanding working = 3/8
Sanding broken = 0
Sanding blocked = 1/4
Sanding starved = 3/8
Output with Sanding improved = 3/8
Output with Sanding faster = 3/8
Finishing working = 3/4
Finishing broken = 0
Finishing blocked = 0
Finishing starved = 1/4
Output with Finishing improved = 3/8
Output with Finishing faster = 10/23
0+0 output = 3/8
0+0 mean blocked = 1/6
0+0 mean starved = 5/24
