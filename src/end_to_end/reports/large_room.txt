Best placement: Cutting [0] Sanding [0] Assembly [0] Finishing
Output: 0.714286 carts a period
Left unused: 10 spaces, which would add no output
Best repair improvement: Sanding, +0.021008 carts a period

Each station's time, with the best placement
Station    Working  Broken  Blocked  Starved
Cutting     71.43%   0.00%   28.57%    0.00%
Sanding     71.43%  28.57%    0.00%    0.00%
Assembly    71.43%   0.00%    0.00%   28.57%
Finishing   71.43%   0.00%    0.00%   28.57%

If one station's repairs took 10.00% less time, with the best placement
Station    Restart  Improved    Output       Gain
Cutting    100.00%   100.00%  0.714286  +0.000000
Sanding     25.00%    27.78%  0.735294  +0.021008
Assembly   100.00%   100.00%  0.714286  +0.000000
Finishing  100.00%   100.00%  0.714286  +0.000000

Every placement of 10 spaces, best first
Spaces    Output  Mean blocked  Mean starved
0+0+10  0.714286         7.14%        14.29%
0+1+9   0.714286         7.14%        14.29%
0+2+8   0.714286         7.14%        14.29%
0+3+7   0.714286         7.14%        14.29%
0+4+6   0.714286         7.14%        14.29%
0+5+5   0.714286         7.14%        14.29%
0+6+4   0.714286         7.14%        14.29%
0+7+3   0.714286         7.14%        14.29%
0+8+2   0.714286         7.14%        14.29%
0+9+1   0.714286         7.14%        14.29%
0+10+0  0.714286         7.14%        14.29%
1+0+9   0.714286         7.14%        14.29%
1+1+8   0.714286         7.14%        14.29%
1+2+7   0.714286         7.14%        14.29%
1+3+6   0.714286         7.14%        14.29%
1+4+5   0.714286         7.14%        14.29%
1+5+4   0.714286         7.14%        14.29%
1+6+3   0.714286         7.14%        14.29%
1+7+2   0.714286         7.14%        14.29%
1+8+1   0.714286         7.14%        14.29%
1+9+0   0.714286         7.14%        14.29%
2+0+8   0.714286         7.14%        14.29%
2+1+7   0.714286         7.14%        14.29%
2+2+6   0.714286         7.14%        14.29%
2+3+5   0.714286         7.14%        14.29%
2+4+4   0.714286         7.14%        14.29%
2+5+3   0.714286         7.14%        14.29%
2+6+2   0.714286         7.14%        14.29%
2+7+1   0.714286         7.14%        14.29%
2+8+0   0.714286         7.14%        14.29%
3+0+7   0.714286         7.14%        14.29%
3+1+6   0.714286         7.14%        14.29%
3+2+5   0.714286         7.14%        14.29%
3+3+4   0.714286         7.14%        14.29%
3+4+3   0.714286         7.14%        14.29%
3+5+2   0.714286         7.14%        14.29%
3+6+1   0.714286         7.14%        14.29%
3+7+0   0.714286         7.14%        14.29%
4+0+6   0.714286         7.14%        14.29%
4+1+5   0.714286         7.14%        14.29%
4+2+4   0.714286         7.14%        14.29%
4+3+3   0.714286         7.14%        14.29%
4+4+2   0.714286         7.14%        14.29%
4+5+1   0.714286         7.14%        14.29%
4+6+0   0.714286         7.14%        14.29%
5+0+5   0.714286         7.14%        14.29%
5+1+4   0.714286         7.14%        14.29%
5+2+3   0.714286         7.14%        14.29%
5+3+2   0.714286         7.14%        14.29%
5+4+1   0.714286         7.14%        14.29%
5+5+0   0.714286         7.14%        14.29%
6+0+4   0.714286         7.14%        14.29%
6+1+3   0.714286         7.14%        14.29%
6+2+2   0.714286         7.14%        14.29%
6+3+1   0.714286         7.14%        14.29%
6+4+0   0.714286         7.14%        14.29%
7+0+3   0.714286         7.14%        14.29%
7+1+2   0.714286         7.14%        14.29%
7+2+1   0.714286         7.14%        14.29%
7+3+0   0.714286         7.14%        14.29%
8+0+2   0.714286         7.14%        14.29%
8+1+1   0.714286         7.14%        14.29%
8+2+0   0.714286         7.14%        14.29%
9+0+1   0.714286         7.14%        14.29%
9+1+0   0.714286         7.14%        14.29%
10+0+0  0.714286         7.14%        14.29%

The best placement of each number of spaces, from none to 10
Spaces    Output  Mean blocked  Mean starved
0+0+0   0.714286         7.14%        14.29%
0+0+1   0.714286         7.14%        14.29%
0+0+2   0.714286         7.14%        14.29%
0+0+3   0.714286         7.14%        14.29%
0+0+4   0.714286         7.14%        14.29%
0+0+5   0.714286         7.14%        14.29%
0+0+6   0.714286         7.14%        14.29%
0+0+7   0.714286         7.14%        14.29%
0+0+8   0.714286         7.14%        14.29%
0+0+9   0.714286         7.14%        14.29%
0+0+10  0.714286         7.14%        14.29%
