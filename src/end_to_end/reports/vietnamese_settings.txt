Best placement: Cắt [0] Chà nhám [2] Lắp, dán [0] Sơn
Output: 0.723393 carts a period
Best repair improvement: Chà nhám, +0.013101 carts a period

Each station's time, with the best placement
Station   Working  Broken  Blocked  Starved
Cắt        72.34%   5.79%   21.87%    0.00%
Chà nhám   72.34%  18.08%    3.97%    5.61%
Lắp, dán   72.34%   1.45%    5.76%   20.45%
Sơn        72.34%   6.03%    0.00%   21.63%

If one station's repairs took 10.00% less time, with the best placement
Station   Restart  Improved    Output       Gain
Cắt        25.00%    27.78%  0.727464  +0.004071
Chà nhám   20.00%    22.22%  0.736494  +0.013101
Lắp, dán   50.00%    55.56%  0.724205  +0.000812
Sơn        30.00%    33.33%  0.727241  +0.003848

Every placement of 2 spaces, best first
Spaces    Output  Mean blocked  Mean starved
0+2+0   0.723393         7.90%        11.92%
1+1+0   0.723051         8.24%        11.62%
0+1+1   0.722538         7.58%        12.34%
1+0+1   0.720944         7.99%        12.10%
0+0+2   0.719555         7.47%        12.78%
2+0+0   0.717338         8.83%        11.67%

The best placement of each number of spaces, from none to 2
Spaces    Output  Mean blocked  Mean starved
0+0+0   0.701517         9.17%        13.08%
0+1+0   0.714332         8.42%        12.40%
0+2+0   0.723393         7.90%        11.92%
