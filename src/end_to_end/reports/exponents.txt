Best placement: Cut [0] Sand; fine [0] Finish
Output: 0.799975 carts a period
Best repair improvement: Sand; fine, +0.033331 carts a period

Each station's time, with the best placement
Station     Working  Broken  Blocked  Starved
Cut          80.00%   0.00%   20.00%    0.00%
Sand; fine   80.00%  20.00%    0.00%    0.00%
Finish       80.00%   0.00%    0.00%   20.00%

If one station's repairs took 20.00% less time, with the best placement
Station     Restart  Improved    Output       Gain
Cut          25.00%    31.25%  0.799980  +0.000005
Sand; fine   20.00%    25.00%  0.833306  +0.033331
Finish      100.00%   100.00%  0.799975  +0.000000

Every placement of 0 spaces, best first
Spaces    Output  Mean blocked  Mean starved
0+0     0.799975         6.67%         6.67%

The best placement of each number of spaces, from none to 0
Spaces    Output  Mean blocked  Mean starved
0+0     0.799975         6.67%         6.67%

Exact fractions
Output = 800000/1000031
Cut working = 800000/1000031
Cut broken = 32/1000031
Cut blocked = 199999/1000031
Cut starved = 0
Output with Cut improved = 4500000/5625139
Sand; fine working = 800000/1000031
Sand; fine broken = 200000/1000031
Sand; fine blocked = 0
Sand; fine starved = 31/1000031
Output with Sand; fine improved = 437500/525017
Finish working = 800000/1000031
Finish broken = 0
Finish blocked = 0
Finish starved = 200031/1000031
Output with Finish improved = 800000/1000031
0+0 output = 800000/1000031
0+0 mean blocked = 199999/3000093
0+0 mean starved = 200062/3000093
