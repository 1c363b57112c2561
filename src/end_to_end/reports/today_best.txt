Best placement: Cutting [2] Sanding [2] Finishing
Output: 0.738219 carts a period
Today's placement: 2+2, 0.738219 carts a period
Gain from moving: none, so keep today's placement
Best repair improvement: Sanding, +0.013558 carts a period

Each station's time, with the best placement
Station    Working  Broken  Blocked  Starved
Cutting     73.82%   5.91%   20.27%    0.00%
Sanding     73.82%  18.46%    4.23%    3.49%
Finishing   73.82%   7.38%    0.00%   18.80%

If one station's repairs took 10.00% less time, with the best placement
Station    Restart  Improved    Output       Gain
Cutting     25.00%    27.78%  0.742021  +0.003801
Sanding     20.00%    22.22%  0.751777  +0.013558
Finishing   30.00%    33.33%  0.742981  +0.004762

Every placement of 4 spaces, best first
Spaces    Output  Mean blocked  Mean starved
2+2     0.738219         8.17%         7.43%
1+3     0.738106         7.85%         7.76%
3+1     0.734887         8.69%         7.29%
0+4     0.734538         7.72%         8.30%
4+0     0.727625         9.47%         7.34%

The best placement of each number of spaces, from none to 4
Spaces    Output  Mean blocked  Mean starved
0+0     0.702800        10.27%         9.38%
0+1     0.714534         9.33%         8.98%
1+1     0.723254         9.05%         8.26%
1+2     0.731714         8.37%         7.97%
2+2     0.738219         8.17%         7.43%
