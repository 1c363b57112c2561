Best placement: Cắt [0] Chà nhám [1] Sơn bóng
Output: 0.714534 carts a period
Best repair improvement: Chà nhám, +0.012839 carts a period

Each station's time, with the best placement
Station   Working  Broken  Blocked  Starved
Cắt        71.45%   5.72%   22.83%    0.00%
Chà nhám   71.45%  17.86%    5.15%    5.54%
Sơn bóng   71.45%   7.15%    0.00%   21.40%

If one station's repairs took 10.00% less time, with the best placement
Station   Restart  Improved    Output       Gain
Cắt        25.00%    27.78%  0.718531  +0.003997
Chà nhám   20.00%    22.22%  0.727373  +0.012839
Sơn bóng   30.00%    33.33%  0.719386  +0.004853

Every placement of 1 space, best first
Spaces    Output  Mean blocked  Mean starved
0+1     0.714534         9.33%         8.98%
1+0     0.711799         9.98%         8.64%

The best placement of each number of spaces, from none to 1
Spaces    Output  Mean blocked  Mean starved
0+0     0.702800        10.27%         9.38%
0+1     0.714534         9.33%         8.98%
