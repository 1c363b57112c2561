Best placement: Cutting [1] Sanding [2] Assembly [1] Finishing
Output: 0.733389 carts a period
Today's placement: 1+1+2, 0.732295 carts a period
Gain from moving: +0.001095 carts a period
Best repair improvement: Sanding, +0.013340 carts a period

Each station's time, with the best placement
Station    Working  Broken  Blocked  Starved
Cutting     73.34%   5.87%   20.79%    0.00%
Sanding     73.34%  18.33%    3.91%    4.42%
Assembly    73.34%   1.47%    5.42%   19.77%
Finishing   73.34%   7.33%    0.00%   19.33%

If one station's repairs took 10.00% less time, with the best placement
Station    Restart  Improved    Output       Gain
Cutting     25.00%    27.78%  0.737381  +0.003992
Sanding     20.00%    22.22%  0.746729  +0.013340
Assembly    50.00%    55.56%  0.734198  +0.000809
Finishing   30.00%    33.33%  0.737744  +0.004354

Every placement of 4 spaces, best first
Spaces    Output  Mean blocked  Mean starved
1+2+1   0.733389         7.53%        10.88%
1+3+0   0.733253         7.94%        10.48%
2+2+0   0.732309         8.24%        10.29%
1+1+2   0.732295         7.28%        11.25%
2+1+1   0.731917         7.86%        10.72%
0+3+1   0.730936         7.36%        11.32%
0+4+0   0.730581         7.78%        10.94%
0+2+2   0.730468         7.07%        11.66%
2+0+2   0.729513         7.67%        11.17%
1+0+3   0.729318         7.20%        11.66%
0+1+3   0.728947         6.91%        11.99%
3+1+0   0.727615         8.71%        10.35%
3+0+1   0.726073         8.37%        10.85%
0+0+4   0.725461         6.92%        12.37%
4+0+0   0.718389         9.38%        10.69%

The best placement of each number of spaces, from none to 4
Spaces    Output  Mean blocked  Mean starved
0+0+0   0.693814         9.89%        12.93%
0+1+0   0.707635         9.10%        12.18%
0+2+0   0.717559         8.53%        11.64%
1+2+0   0.725961         8.37%        10.87%
1+2+1   0.733389         7.53%        10.88%
