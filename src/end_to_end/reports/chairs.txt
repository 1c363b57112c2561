Best placement: Cutting [0] Sanding [2] Assembly [0] Finishing
Output: 0.717559 carts a period
Best repair improvement: Sanding, +0.012850 carts a period

Each station's time, with the best placement
Station    Working  Broken  Blocked  Starved
Cutting     71.76%   5.74%   22.50%    0.00%
Sanding     71.76%  17.94%    4.74%    5.56%
Assembly    71.76%   1.44%    6.86%   19.95%
Finishing   71.76%   7.18%    0.00%   21.07%

If one station's repairs took 10.00% less time, with the best placement
Station    Restart  Improved    Output       Gain
Cutting     25.00%    27.78%  0.721548  +0.003989
Sanding     20.00%    22.22%  0.730409  +0.012850
Assembly    50.00%    55.56%  0.718370  +0.000811
Finishing   30.00%    33.33%  0.722138  +0.004579

Every placement of 2 spaces, best first
Spaces    Output  Mean blocked  Mean starved
0+2+0   0.717559         8.53%        11.64%
0+1+1   0.716967         8.14%        12.10%
1+1+0   0.716237         8.93%        11.39%
1+0+1   0.714501         8.60%        11.91%
0+0+2   0.714281         7.97%        12.57%
2+0+0   0.709486         9.57%        11.50%

The best placement of each number of spaces, from none to 2
Spaces    Output  Mean blocked  Mean starved
0+0+0   0.693814         9.89%        12.93%
0+1+0   0.707635         9.10%        12.18%
0+2+0   0.717559         8.53%        11.64%
